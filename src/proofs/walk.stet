// Why a walk loses no schedule but those that it refuses or drops.
part of walk

// The history has the state that the pattern has at the start of this day, and no lower score.
spec fn keeps_up(route: Route, pattern: Pattern, day: Int, key: Key, score: Int) -> Bool {
  state_after(route.month, route.days, pattern.choices, day) is some(state)
    and key == state.key()
    and score >= rules.score(pattern.shifts, day)
}

spec fn is_in_slots<words>(route: Route, pattern: Pattern, day: Int, slots: [Slot<words>]) -> Bool {
  any slot in slots { keeps_up(route, pattern, day, slot.key, slot.tally.score) }
}

spec fn is_in_batch<words>(
  route: Route,
  pattern: Pattern,
  day: Int,
  batch: [(Key, Tally<words>)],
) -> Bool {
  any queued in batch { keeps_up(route, pattern, day, queued.0, queued.1.score) }
}

// The pattern is in a table or a batch for this day, or else the losses allow for it.
spec fn is_accounted_for<words>(
  route: Route,
  pattern: Pattern,
  day: Int,
  losses: Losses,
  slots: [Slot<words>],
  batch: [(Key, Tally<words>)],
) -> Bool {
  losses.may_include(route, pattern)
    or is_in_slots(route, pattern, day, slots)
    or is_in_batch(route, pattern, day, batch)
}

spec fn Losses.includes(self, earlier: Losses) -> Bool {
  @best_refused >= earlier.best_refused and (@has_dropped or not earlier.has_dropped)
}

spec fn Losses.only_refuses_more(self, earlier: Losses) -> Bool {
  @best_refused >= earlier.best_refused and @has_dropped == earlier.has_dropped
}

// They have a drop just if they had one before this call, or it has made one. That's only in a walk
// with no goal. This call has warned just if it made the first.
spec fn Losses.tell_of_drops(self, route: Route, earlier: Losses) -> Bool {
  (route.goal is none or not @has_dropped)
    and @has_dropped == (earlier.has_dropped or StateTable.drop_worse_half.calls.size > 0)
    and Log.line.calls.size == Int(@has_dropped and not earlier.has_dropped)
}

// They're among the day's shifts, and a valid schedule that takes another is among the losses.
spec fn has_needed_shifts(route: Route, day: Int, losses: Losses, shifts: [Shift]) -> Bool {
  offered = route.days.get(day)?.shifts else return false
  (route.goal is not none or shifts == offered)
    and (every shift in shifts { offered.has(shift) })
    and every pattern: Pattern {
      if pattern.is_valid(route.month)
          and offered.get((pattern.choices.get(day) else 0) - 1) is some(shift) {
        losses.may_include(route, pattern) or shifts.has(shift)
      }
    }
}

// The pattern makes this move, from a history that has no more than this score.
spec fn Move.is_made_by(self, route: Route, pattern: Pattern, score: Int) -> Bool {
  pattern.choices.get(@day) == @choice
    and state_after(route.month, route.days, pattern.choices, @day + 1) == @to
    and rules.score(pattern.shifts, @day + 1) <= score + @score
}

// The pattern's choice on this day leads on from this state and score.
spec fn is_next(route: Route, pattern: Pattern, day: Int, from: State, score: Int) -> Bool {
  choices = route.days.get(day) else return false
  choice = pattern.choices.get(day) else return false
  to = choices.next(from, choice) else return false
  state_after(route.month, route.days, pattern.choices, day + 1) == to
    and rules.score(pattern.shifts, day + 1)
      <= score + (choices.shifts.get(choice - 1)?.score else 0)
}

proof fn choice_keeps_up(route: Route, pattern: Pattern, day: Int, key: Key, score: Int) {
  require route.is_sound(), 0 <= day < route.days.size
  require pattern.is_valid(route.month), keeps_up(route, pattern, day, key, score)
  claim is_next(route, pattern, day, State.of_key(key), score)

  moves.has_state(route.month, route.days, pattern, day + 1)
}

spec fn Route.future(self, day: Int) -> Future { Future { days: @days, day } }

spec fn batch_schedules<words>(future: Future, batch: [(Key, Tally<words>)]) -> Int {
  batch.sum(queued => queued.1.histories() * future.endings_of(queued.0))
}

// A walk with no goal still has all of these schedules, or else it has dropped some.
spec fn Losses.leave(self, route: Route, left: Int, all: Int) -> Bool {
  route.goal is not none or left == all or (@has_dropped and left <= all)
}

proof fn last_day_has_one_ending<words>(route: Route, slots: [Slot<words>]) {
  claim schedules(route.future(route.days.size), slots) == state_table.histories(slots)

  if slots.size > 0 { last_day_has_one_ending(route, slots[..slots.size - 1]) }
}
