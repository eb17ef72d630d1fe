// Finds the best schedule a day at a time. One table has today's states, and their moves fill the
// other with tomorrow's. Then the two change places.
import big { Nat }
import ./month { Days, Month }
import ./moves { Moves }
import ./outlook { Outlook }
import ./schedule { Schedule }
import ./state { Key, State }
import ./state_table { StateTable, min_capacity }
import ./tally { Field, Layout, Tally }

// If it isn't complete, a better schedule may exist, the count may be too low, and the search
// needed a larger table than it had.
pub data Plan {
  best: Schedule?,
  schedule_count: Nat,
  is_complete: Bool,
  largest_table: Size,  // in states
  table_bytes: Int,     // for two tables of that size
}

pub data TooLittleMemory { least_bytes: Int }

// The memory limit is in bytes, and each table may have half of it.
pub fn plan(month: Month, memory_limit: Size) -> Plan {
  claim if succeeds and result.best is some(best) { best.is_valid(month) }

  // The search is compiled for a few sizes of tally, so that its slots have a fixed size.
  layout = Layout(month)
  found = match layout.words {
    1 => search<1>(month, layout, memory_limit)
    2 => search<2>(month, layout, memory_limit)
    3 | 4 => search<4>(month, layout, memory_limit)
    5..=8 => search<8>(month, layout, memory_limit)
    else => search<31>(month, layout, memory_limit)
  }

  if found.best is some(best) and not best.is_valid(month) {
    panic("the search chose a schedule that breaks a limit")
  }

  found
}

type Search<words> {
  month: read Month,
  max_capacity: Size,
  today: StateTable<words>,
  tomorrow: StateTable<words>,
  outlook: Outlook? = none,  // It's only worked out if states have to be dropped.
  has_dropped: Bool = false,
}

fn search<words>(month: Month, layout: Layout, memory_limit: Size) -> Plan {
  max_capacity = state_table.capacity_within(memory_limit / 2, words)
  if max_capacity < min_capacity {
    fail TooLittleMemory { least_bytes: bytes_for_two(0, words) }
  }

  var run = Search {
    month,
    max_capacity,
    today: state_table.new<words>(state_table.hash(1)),
    tomorrow: state_table.new<words>(state_table.hash(2)),
  }

  run.today.reset(1)
  _ = run.today.add(moves.first_state(month.limits).key(), tally.empty_history<words>())

  var most_states = run.today.size
  for day, field in layout.fields {
    run.advance(day, field)
    most_states = max(most_states, run.today.size)
  }

  // Every valid schedule ends in the same state.
  last = run.today.first()
  largest_table = if run.has_dropped { max_capacity } else { most_states }
  Plan {
    best: last.map(kept => unpack_schedule(month, layout, kept)),
    schedule_count: last.map(kept => kept.history_count()) else Nat.zero(),
    is_complete: not run.has_dropped,
    largest_table,
    table_bytes: bytes_for_two(largest_table, words),
  }
}

// Guesses how large tomorrow's table has to be, and starts the day again if it was too small.
fn Search.advance(edit self, day: Days, field: Field) {
  moves = Moves(@month, day)

  // Rounding to a power of two lets most days reuse the table's memory.
  var capacity = 1 << u64(@today.size + @today.size / 2).bit_width()
  loop {
    @tomorrow.reset(min(capacity, @max_capacity))
    if @try_fill(day, moves, field) { break }
    capacity *= 4
  }

  swap(edit @today, edit @tomorrow)
}

// Returns false if tomorrow's table is too small, and the memory limit allows a larger one.
fn Search.try_fill(edit self, day: Days, moves: Moves, field: Field) -> Bool {
  @today.all((key, kept) => {
    var fits = true
    moves.each_move(State.of_key(key), (choice, score, next) => {
      while fits and not @tomorrow.add(next.key(), kept.extended(field, choice, score)) {
        fits = @tomorrow.capacity == @max_capacity
        if fits {
          @has_dropped = true
          if @outlook is none { @outlook = Outlook(@month) }
          outlook = @outlook else panic("it was just set")
          @tomorrow.drop_worse_half(
            (held, total) => outlook.best_total(day + 1, State.of_key(held).worked, total)
          )
        }
      }
    })

    fits
  })
}

fn bytes_for_two(states: Size, words: state_table.TallyWords) -> Int {
  2 * state_table.bytes_for(max(states, min_capacity), words)
}

fn unpack_schedule<words>(month: Month, layout: Layout, kept: Tally<words>) -> Schedule {
  Schedule {
    shifts: List.filled_by(layout.fields.size, day => {
      choice = kept.choice(layout.fields[day])
      if choice == 0 { none } else { some(month.offers[day][choice - 1]) }
    }),
  }
}
