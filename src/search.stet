// Finds the best schedule a day at a time. One table has today's states, and their moves fill the
// other with tomorrow's. Then the two change places.
import big { Nat }
import ./month { Month }
import ./moves { Moves }
import ./schedule { Schedule }
import ./state { State }
import ./state_table { StateTable }
import ./tally { Field, Layout, Tally }

pub data Plan {
  best: Schedule?,
  schedule_count: Nat,
  largest_table: Size,  // in states
}

pub fn plan(month: Month) -> Plan {
  claim if result.best is some(best) { best.is_valid(month) }

  // The search is compiled for a few sizes of tally, so that its slots have a fixed size.
  layout = Layout(month)
  found = match layout.words {
    1 => search<1>(month, layout)
    2 => search<2>(month, layout)
    3 | 4 => search<4>(month, layout)
    5..=8 => search<8>(month, layout)
    else => search<31>(month, layout)
  }

  if found.best is some(best) and not best.is_valid(month) {
    panic("the search chose a schedule that breaks a limit")
  }

  found
}

fn search<words>(month: Month, layout: Layout) -> Plan {
  var today = state_table.new<words>(0), tomorrow = state_table.new<words>(state_table.hash(1))
  today.reset(1)
  _ = today.add(moves.first_state(month.limits).key(), tally.empty_history<words>())

  var largest_table = today.size
  for day, field in layout.fields {
    fill(edit tomorrow, today, Moves(month, day), field)
    swap(edit today, edit tomorrow)
    largest_table = max(largest_table, today.size)
  }

  // Every valid schedule ends in the same state.
  last = today.first()
  Plan {
    best: last.map(kept => unpack_schedule(month, layout, kept)),
    schedule_count: last.map(kept => kept.history_count()) else Nat.zero(),
    largest_table,
  }
}

// Guesses how large tomorrow's table has to be, and starts the day again if it was too small.
fn fill<words>(
  edit tomorrow: StateTable<words>,
  today: StateTable<words>,
  moves: Moves,
  field: Field,
) {
  // Rounding to a power of two lets most days reuse the table's memory.
  var capacity = 1 << u64(today.size + today.size / 2).bit_width()
  loop {
    tomorrow.reset(capacity)
    if try_fill(edit tomorrow, today, moves, field) { return }
    capacity *= 4
  }
}

fn try_fill<words>(
  edit tomorrow: StateTable<words>,
  today: StateTable<words>,
  moves: Moves,
  field: Field,
) -> Bool {
  today.all((key, kept) => {
    var fits = true
    moves.each_move(State.of_key(key), (choice, score, next) => {
      fits = fits and tomorrow.add(next.key(), kept.extended(field, choice, score))
    })

    fits
  })
}

fn unpack_schedule<words>(month: Month, layout: Layout, kept: Tally<words>) -> Schedule {
  Schedule {
    shifts: List.filled_by(layout.fields.size, day => {
      choice = kept.choice(layout.fields[day])
      if choice == 0 { none } else { some(month.offers[day][choice - 1]) }
    }),
  }
}
