// The number of ways to finish the month from a state. Only claims use this.
//
// A table stands for the sum, over its states, of their histories times their endings. Each day's
// table stands for the same number, and the first has one history and the last one ending.
import ./month { Month, month_minutes }
import ./moves { Moves, state_after }
import ./rules
import ./state { Key, State }

// The rest of a month, from the start of this day.
pub spec data Future { days: List<Moves>, day: Int }

pub spec fn Future.later(self) -> Future { Future { days: @days, day: @day + 1 } }

pub spec fn Future.endings(self, from: State) -> Int {
  decreases (@days.size - @day, 1, 0)
  claim result >= 0

  if 0 <= @day < @days.size { @endings_below(from, @days[@day].shifts.size + 1) } else { 1 }
}

// Those that begin with a choice below this one.
pub spec fn Future.endings_below(self, from: State, choice: Int) -> Int {
  require 0 <= @day < @days.size
  decreases (@days.size - @day, 0, choice)
  claim result >= 0

  if choice <= 0 { return 0 }
  fewer = @endings_below(from, choice - 1)
  if @days[@day].next(from, choice - 1) is some(to) { fewer + @later().endings(to) } else { fewer }
}

// It's 0 for the key of an empty slot.
pub spec fn Future.endings_of(self, key: Key) -> Int {
  claim result >= 0

  if key == 0 { return 0 }
  is_key = key & 0xffff <= month_minutes and (key >> 16) & 0xffff <= month_minutes
  if is_key { @endings(State.of_key(key)) } else { 1 }
}

pub proof fn key_has_its_endings(future: Future, state: State) {
  claim future.endings_of(state.key()) == future.endings(state)
}

// The first state has an ending for each valid schedule.
pub proof fn are_the_schedules(month: Month, days: [Moves]) {
  require moves.are_of(month, days)
  claim Future { days, day: 0 }.endings(moves.first_state(month)) == rules.schedule_count(month)

  agree(month, days, [])
}

spec fn are_offered(month: Month, begun: [Int]) -> Bool {
  begun.size <= month.offers.size
    and every day in 0..begun.size { 0 <= begun[day] <= month.offers[day].size }
}

proof fn agree(month: Month, days: [Moves], begun: [Int]) {
  require moves.are_of(month, days), are_offered(month, begun)
  decreases (month.offers.size - begun.size, 1, 0)

  spec state = state_after(month, days, begun, begun.size)
  claim rules.valid_endings(month, begun)
    == if state is some(from) { Future { days, day: begun.size }.endings(from) } else { 0 }

  if begun.size == days.size {
    moves.allow_just_the_valid(month, days, rules.pattern_of(month, begun))
  } else {
    agree_below(month, days, begun, month.offers[begun.size].size + 1)
  }
}

proof fn agree_below(month: Month, days: [Moves], begun: [Int], choice: Int) {
  require moves.are_of(month, days), are_offered(month, begun), begun.size < days.size
  require choice <= month.offers[begun.size].size + 1
  decreases (month.offers.size - begun.size, 0, choice)

  spec state = state_after(month, days, begun, begun.size)
  claim rules.valid_endings_below(month, begun, choice)
    == if state is some(from) {
      Future { days, day: begun.size }.endings_below(from, choice)
    } else {
      0
    }

  if choice <= 0 { return }
  agree_below(month, days, begun, choice - 1)
  agree(month, days, begun + [choice - 1])
}
