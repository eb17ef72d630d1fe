// Finds the best schedule and the number of valid ones, within a memory limit.
import big { Nat }
import ./breach { Breach }
import ./ceiling { Ceiling }
import ./contenders
import ./count
import ./month { Days, Month }
import ./moves
import ./past { Cut }
import ./rules { Pattern }
import ./schedule { Schedule }
import ./state_table { StateTable, TallyWords, min_capacity }
import ./tally { Layout, Tally }
import ./walk { Ending, Route }

// If it isn't complete, a better schedule may exist, the count may be too low, and the search
// needed a larger table than it had.
pub data Plan {
  best: Schedule?,
  schedule_count: Nat,
  is_complete: Bool,
  largest_table: Size,     // in states
  table_bytes: Int,        // the least memory limit that drops no state, or else what was used
  breach: Breach? = none,  // why there's no schedule, or if it's excused, why rows are left out
  first_day_shown: Days = 0,
}

// It names a booking that leaves no valid schedule.
pub spec fn Plan.is_ruled_out(self) -> Bool { @breach is some(found) and not found.is_excused }

// No valid schedule scores more than the plan's. If it has none, there's none.
pub spec fn Plan.is_best_of(self, month: Month) -> Bool {
  every other: Schedule {
    if rules.obeys(month, other.shifts) {
      @best is some(best) and best.exact_score() >= other.exact_score()
    }
  }
}

proof fn best_ending_is_best<words>(month: Month, ending: Ending<words>, found: Plan) {
  require every pattern: Pattern {
    if pattern.is_valid(month) { ending.matches(pattern) }
  }

  require found.best?.exact_score() == ending.last?.score
  claim found.is_best_of(month)

  prove every other: Schedule {
    if rules.obeys(month, other.shifts) { ending.matches(rules.pattern_for(month, other.shifts)) }
  }
}

// The count is never too high, and it's exact if the plan is complete.
pub spec fn Plan.is_count_of(self, month: Month) -> Bool {
  count = @schedule_count.value()
  if @is_complete {
    count == rules.schedule_count(month)
  } else {
    count <= rules.schedule_count(month)
  }
}

pub data TooLittleMemory { least_bytes: Int }

// The memory limit is in bytes, and each table may have half of it.
pub fn plan(month: Month, memory_limit: Size) -> Plan {
  claim if succeeds and result.best is some(best) {
    best.is_valid(month) and rules.obeys(month, best.shifts)
  }

  claim if succeeds and result.is_complete { StateTable.drop_worse_half never called }
  claim if succeeds and result.is_complete { result.is_best_of(month) }
  claim if succeeds { result.is_count_of(month) }
  claim if succeeds and result.is_ruled_out() { result.is_complete and result.best is none }
  claim if succeeds and result.best is not none {
    past.is_first_day_shown(month, result.first_day_shown)
  }

  // It doesn't get out of those by refusing, or by calling a plan incomplete for no reason.
  claim if memory_limit >= 3 * 1024 { succeeds }
  claim if succeeds and not result.is_complete { StateTable.drop_worse_half.calls.size > 0 }
  claim if succeeds { Log.line.calls.size == Int(not result.is_complete) }

  // The search is compiled for a few sizes of tally, so that its slots have a fixed size.
  found = match Layout(month).words {
    1 => search<1>(month, memory_limit)
    2 => search<2>(month, memory_limit)
    3 | 4 => search<4>(month, memory_limit)
    5..=8 => search<8>(month, memory_limit)
    else => search<31>(month, memory_limit)
  }

  if found.best is some(best) and not best.is_valid(month) {
    panic("the search chose a schedule that breaks a limit")
  }

  found
}

fn search<words>(month: Month, memory_limit: Size) -> Plan {
  claim if succeeds and result.is_complete { StateTable.drop_worse_half never called }
  claim if succeeds and result.is_complete { result.is_best_of(month) }
  claim if succeeds { result.is_count_of(month) }
  claim if succeeds and result.is_ruled_out() { result.is_complete and result.best is none }
  claim if succeeds and result.best is not none {
    past.is_first_day_shown(month, result.first_day_shown)
  }

  claim if memory_limit >= 3 * 1024 { succeeds }
  claim if succeeds and not result.is_complete { StateTable.drop_worse_half.calls.size > 0 }
  claim if succeeds { Log.line.calls.size == Int(not result.is_complete) }

  // No table of slots is ever given more than half of the limit.
  claim before StateTable<words>.reset(_, capacity) {
    2 * state_table.bytes_for(capacity, words) <= memory_limit
  }

  // States are only dropped from a table that has no room for one more within the limit.
  claim before StateTable<words>.drop_worse_half(states, _) {
    2 * state_table.bytes_for(states.size + 1, words) > memory_limit
  }

  // The plain search, which may drop states, never runs unless the quick one gave way.
  claim before quick_search<words>(route) { route.memory_limit == memory_limit }
  claim before plain_search<words>(_) { last quick_search<words> returned none }

  max_capacity = capacity_of_two(memory_limit, words)
    else fail TooLittleMemory { least_bytes: bytes_for_two(0, words) }

  if breach.first(month) is some(found) { return ruled_out_by(found, month, words) }

  // A search holds every shift to every limit, so it's only given the days that will be shown.
  cut = past.cut_off(month)
  with_past(quick_or_plain<words>(cut.remainder, max_capacity, memory_limit), cut, month)
}

// No search is needed, so the table is the smallest.
fn ruled_out_by(found: Breach, month: Month, words: TallyWords) -> Plan {
  proved require every pattern: Pattern { not rules.obeys(month, pattern.shifts) }
  claim result.is_complete, result.best is none, result.is_best_of(month), result.is_count_of(month)

  proof rules.counts_nothing(month, [])
  prove every other: Schedule { not rules.obeys(month, other.shifts) } by {
    prove not rules.obeys(month, rules.pattern_for(month, other.shifts).shifts)
  }

  Plan {
    best: none,
    schedule_count: Nat.zero(),
    is_complete: true,
    largest_table: 1,
    table_bytes: bytes_for_two(1, words),
    breach: found,
  }
}

// Turns the remainder's plan into the whole month's. An excused booking is only named beside a
// schedule.
fn with_past(found: Plan, cut: Cut, month: Month) -> Plan {
  proved require cut.is_of(month), found.is_count_of(cut.remainder)
  proved require not found.is_complete or found.is_best_of(cut.remainder)
  claim result.is_complete == found.is_complete, not result.is_ruled_out()
  claim result.is_count_of(month)
  claim if result.is_complete { result.is_best_of(month) }
  claim result.first_day_shown == cut.days

  whole = Plan {
    ..found,
    best: found.best.map(later => past.put_back(month, cut.days, later)),
    breach: if found.best is none { none } else { cut.excused },
    first_day_shown: cut.days,
  }

  proof past.keeps_the_count(month, cut.days, cut.remainder)
  prove every other: Schedule {
    if whole.is_complete and rules.obeys(month, other.shifts) {
      whole.best is some(best) and best.exact_score() >= other.exact_score()
    }
  } by {
    past.loses_no_schedule(month, cut.days, cut.remainder, other.shifts)
  }

  whole
}

fn quick_or_plain<words>(month: Month, max_capacity: Size, memory_limit: Size) -> Plan {
  proved require month.days_over == 0, rules.offers_are_clear(month)
  claim result.is_count_of(month)
  claim if result.is_complete { result.is_best_of(month) }

  days = moves.of_month(month)
  layout = Layout(month)
  route = Route { month, days, layout, max_capacity, memory_limit }
  quick_search<words>(route) else plain_search<words>(route)
}

// Counts the schedules, and then looks for the best among the contenders. It never drops a state.
// Returns none if it doesn't fit in the memory limit, or if the plain search is cheaper.
fn quick_search<words>(route: Route) -> Plan? {
  proved require route.is_sound()
  claim if result is some(found) {
    found.is_complete
      and found.is_best_of(route.month)
      and found.is_count_of(route.month)
      and found.breach is none
  }

  claim StateTable.drop_worse_half.calls.size == 0, Log.line.calls.size == 0

  // The ceiling and the contenders' two tables fit in the limit together.
  claim before StateTable<words>.reset(_, capacity) {
    last ceiling.gain_count returned gains
      and ceiling.bytes_for(gains) + 2 * state_table.bytes_for(capacity, words)
        <= route.memory_limit
  }

  // It only gives way if one of its parts doesn't fit, or if the plain search is known to need
  // less memory than the ceiling, and to try fewer moves than the ceiling has gains.
  claim if result is none {
    last count.of_month(memory_limit: route.memory_limit) returned none
      or contenders.best<words> failed
      or (last count.of_month returned some(counted)
        and last ceiling.gain_count returned gains
        and (ceiling.bytes_for(gains) + bytes_for_two(0, words) > route.memory_limit
          or (ceiling.bytes_for(gains) > bytes_for_two(counted.largest_table, words)
            and gains > counted.largest_table * route.month.offers.sum(day => day.size))))
  }

  // The contenders are given all that the ceiling leaves.
  claim before contenders.best<words>(given, _, _, _) {
    last ceiling.gain_count returned gains
      and ceiling.bytes_for(gains) + 2 * state_table.bytes_for(given.max_capacity + 1, words)
        > route.memory_limit
  }

  month = route.month
  counted = try count.of_month(month, route.days, route.memory_limit)
  gains = ceiling.gain_count(month, route.days)
  if is_plain_cheaper(month, counted.largest_table, gains, words) { return none }

  ceiling_bytes = ceiling.bytes_for(gains)
  max_capacity = try capacity_of_two(try Size.of(route.memory_limit - ceiling_bytes), words)
  ending = if counted.schedules.is_zero() {
    prove every pattern: Pattern { not pattern.is_valid(month) } by {
      rules.is_counted(month, pattern)
    }

    Ending<words> { last: none, most_states: 0 }
  } else {
    bound = Ceiling(month, route.days)
    dive_above = contenders.dive_threshold(bound, words)
    contenders.best<words>(
      Route { ..route, max_capacity },
      bound,
      counted.largest_table,
      dive_above,
    ) catch _ {
      return none
    }
  }

  quick_bytes = max(counted.table_bytes, ceiling_bytes + bytes_for_two(ending.most_states, words))
  found = Plan {
    best: ending.last.map(kept => unpack_schedule(month, route.layout, kept)),
    schedule_count: counted.schedules,
    is_complete: true,
    largest_table: counted.largest_table,
    table_bytes: min(quick_bytes, bytes_for_two(counted.largest_table, words)),
  }

  proof best_ending_is_best(month, ending, found)
  found
}

// Up to this many bytes, it doesn't matter if the plain search would need fewer.
const small_bytes = 4 << 20

// Says whether the whole plain search would need less memory and less work than a ceiling with this
// many gains. That can't be judged before the count has found the largest table, since sheets that
// begin nearly empty may fill up.
fn is_plain_cheaper(month: Month, largest_table: Size, gains: Int, words: TallyWords) -> Bool {
  plain_bytes = bytes_for_two(largest_table, words)
  plain_moves = largest_table * month.offers.sum(day => day.size)
  ceiling.bytes_for(gains) > max(small_bytes, plain_bytes) and gains > plain_moves
}

// Keeps every state in a slot of its own, and drops the less promising ones if they don't fit.
fn plain_search<words>(route: Route) -> Plan {
  proved require route.is_sound(), route.goal is none
  claim if result.is_complete { StateTable.drop_worse_half never called }
  claim if result.is_complete { result.is_best_of(route.month) }
  claim result.is_count_of(route.month), result.breach is none
  claim if not result.is_complete { StateTable.drop_worse_half.calls.size > 0 }
  claim Log.line.calls.size == Int(not result.is_complete)

  ending = walk.run<words>(route) catch _ { panic("only a walk with a goal gives up") }

  largest_table = if ending.losses.has_dropped { route.max_capacity } else { ending.most_states }
  found = Plan {
    best: ending.last.map(kept => unpack_schedule(route.month, route.layout, kept)),
    schedule_count: ending.last.map(kept => kept.history_count()) else Nat.zero(),
    is_complete: not ending.losses.has_dropped,
    largest_table,
    table_bytes: bytes_for_two(largest_table, words),
  }

  proof if found.is_complete { best_ending_is_best(route.month, ending, found) }
  found
}

// The most states that each of two tables can hold in this many bytes. Returns none if that's too
// few for a table.
fn capacity_of_two(bytes: Size, words: TallyWords) -> Size? {
  capacity = state_table.capacity_within(bytes / 2, words)
  if capacity < min_capacity { none } else { some(capacity) }
}

fn bytes_for_two(states: Size, words: TallyWords) -> Int {
  2 * state_table.bytes_for(max(states, min_capacity), words)
}

fn unpack_schedule<words>(month: Month, layout: Layout, kept: Tally<words>) -> Schedule {
  claim result.exact_score() == kept.score

  unpacked = Schedule {
    shifts: List.filled_by(layout.fields.size, day => {
      choice = kept.choice(layout.fields[day])
      if choice == 0 { none } else { some(month.offers[day][choice - 1]) }
    }),
  }

  if unpacked.score() != kept.score { panic("the search's score isn't that of its schedule") }
  unpacked
}
