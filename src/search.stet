// Finds the best schedule a day at a time. One table has today's states, and their moves fill the
// other with tomorrow's. Then the two change places.
import big { Nat }
import ./month { Days, Month }
import ./moves { Moves }
import ./outlook { Outlook }
import ./schedule { Schedule }
import ./state { Key, State }
import ./state_table { StateTable, min_capacity }
import ./tally { Field, Layout, Tally }

// If it isn't complete, a better schedule may exist, the count may be too low, and the search
// needed a larger table than it had.
pub data Plan {
  best: Schedule?,
  schedule_count: Nat,
  is_complete: Bool,
  largest_table: Size,  // in states
  table_bytes: Int,     // for two tables of that size
}

pub data TooLittleMemory { least_bytes: Int }

// The memory limit is in bytes, and each table may have half of it.
pub fn plan(month: Month, memory_limit: Size) -> Plan {
  claim if succeeds and result.best is some(best) { best.is_valid(month) }
  claim if succeeds and result.is_complete { StateTable.drop_worse_half never called }

  // The search is compiled for a few sizes of tally, so that its slots have a fixed size.
  layout = Layout(month)
  found = match layout.words {
    1 => search<1>(month, layout, memory_limit)
    2 => search<2>(month, layout, memory_limit)
    3 | 4 => search<4>(month, layout, memory_limit)
    5..=8 => search<8>(month, layout, memory_limit)
    else => search<31>(month, layout, memory_limit)
  }

  if found.best is some(best) and not best.is_valid(month) {
    panic("the search chose a schedule that breaks a limit")
  }

  found
}

fn search<words>(month: Month, layout: Layout, memory_limit: Size) -> Plan {
  max_capacity = state_table.capacity_within(memory_limit / 2, words)
  if max_capacity < min_capacity {
    fail TooLittleMemory { least_bytes: bytes_for_two(0, words) }
  }

  var budget = Budget { month, max_capacity }
  var today = state_table.new<words>(state_table.hash(1))
  var tomorrow = state_table.new<words>(state_table.hash(2))
  today.reset(1)
  _ = today.add(moves.first_state(month.limits).key(), tally.empty_history<words>())

  var most_states = today.size
  for index, choices in moves.of_month(month) {
    fill(
      edit tomorrow,
      today,
      Day { index, field: layout.fields[index], moves: choices },
      edit budget,
    )
    swap(edit today, edit tomorrow)
    most_states = max(most_states, today.size)
  }

  // Every valid schedule ends in the same state.
  last = today.first()
  largest_table = if budget.has_dropped { max_capacity } else { most_states }
  Plan {
    best: last.map(kept => unpack_schedule(month, layout, kept)),
    schedule_count: last.map(kept => kept.history_count()) else Nat.zero(),
    is_complete: not budget.has_dropped,
    largest_table,
    table_bytes: bytes_for_two(largest_table, words),
  }
}

data Day { index: Days, field: Field, moves: Moves }

// Guesses how large tomorrow's table has to be, and starts the day again if it was too small.
fn fill<words>(
  edit tomorrow: StateTable<words>,
  today: StateTable<words>,
  day: Day,
  edit budget: Budget,
) {
  // Rounding to a power of two lets most days reuse the table's memory.
  var capacity = 1 << u64(today.size + today.size / 2).bit_width()
  loop {
    tomorrow.reset(min(capacity, budget.max_capacity))
    if try_fill(edit tomorrow, today, day, edit budget) { return }
    capacity *= 4
  }
}

// A large table isn't in the cache, so moves wait in a batch while their slots are fetched.
const batch_size = 64

// Returns false if tomorrow's table is too small, and the memory limit allows a larger one.
fn try_fill<words>(
  edit tomorrow: StateTable<words>,
  today: StateTable<words>,
  day: Day,
  edit budget: Budget,
) -> Bool {
  var batch = List<(Key, Tally<words>)>()
  fits = today.all((key, kept) => {
    day.moves.each_move(State.of_key(key), (choice, score, next) => {
      tomorrow.prefetch(next.key())
      batch.push((next.key(), kept.extended(day.field, choice, score)))
    })

    batch.size < batch_size or add_batch(edit tomorrow, edit batch, day, edit budget)
  })

  fits and add_batch(edit tomorrow, edit batch, day, edit budget)
}

fn add_batch<words>(
  edit tomorrow: StateTable<words>,
  edit batch: List<(Key, Tally<words>)>,
  day: Day,
  edit budget: Budget,
) -> Bool {
  for (key, added) in batch {
    while not tomorrow.add(key, added) {
      if tomorrow.capacity < budget.max_capacity { return false }
      budget.drop_states(edit tomorrow, day.index + 1)
    }
  }

  batch.clear()
  true
}

// What the memory limit allows, and what it has cost.
type Budget {
  month: read Month,
  max_capacity: Size,
  has_dropped: Bool = false,
  outlook: Outlook? = none,  // It's only worked out if states have to be dropped.
}

fn Budget.drop_states<words>(edit self, edit states: StateTable<words>, day: Days) {
  outlook = @outlook.take() else Outlook(@month)
  states.drop_worse_half((key, score) => outlook.best_total(day, State.of_key(key).worked, score))
  @outlook = outlook
  @has_dropped = true
}

fn bytes_for_two(states: Size, words: state_table.TallyWords) -> Int {
  2 * state_table.bytes_for(max(states, min_capacity), words)
}

fn unpack_schedule<words>(month: Month, layout: Layout, kept: Tally<words>) -> Schedule {
  Schedule {
    shifts: List.filled_by(layout.fields.size, day => {
      choice = kept.choice(layout.fields[day])
      if choice == 0 { none } else { some(month.offers[day][choice - 1]) }
    }),
  }
}
