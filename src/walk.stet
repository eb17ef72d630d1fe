// Goes through a month a day at a time. One table has today's states, and their moves fill the
// other with tomorrow's. Then the two change places.
part proofs/walk

import ./ceiling { Ceiling }
import ./endings { Future }
import ./month { Days, Month }
import ./moves { Moves, Shift, state_after }
import ./outlook { Outlook }
import ./rules { Pattern }
import ./state { Key, State }
import ./state_table { Slot, StateTable, no_key, schedules }
import ./tally { Field, Layout, Tally }
import ./warning

// With a goal, a walk keeps only the histories whose ceilings reach it.
pub data Route {
  month: read Month,
  days: [Moves],
  layout: read Layout,
  max_capacity: Size,  // of each table, in states
  memory_limit: Size,  // the user's, in bytes, for the whole search
  goal: Goal? = none,
}

pub spec fn Route.is_sound(self) -> Bool {
  moves.are_of(@month, @days) and (@goal is not some(goal) or goal.ceiling.is_for(@month, @days))
}

pub data Goal { ceiling: read Ceiling, reach: Int }

// `last` has the best of the valid schedules that were kept, and their number.
pub data Ending<words> { last: Tally<words>?, most_states: Size, losses: Losses = Losses {} }

pub const none_refused = Int.min_value()

// What a walk has left out.
pub data Losses {
  best_refused: Int = none_refused,  // the highest ceiling that fell short of the goal
  has_dropped: Bool = false,         // for want of memory
}

pub spec fn Losses.may_include(self, route: Route, pattern: Pattern) -> Bool {
  @has_dropped or (route.goal is some(goal) and goal.ceiling.is_above(@best_refused, pattern))
}

pub spec fn Ending.matches(self, pattern: Pattern) -> Bool {
  @last is some(best) and best.score >= pattern.score()
}

// A table was full, in a walk with a goal. Dropping a contender could lose the best schedule.
pub data Overflow {}

// If a table is full and can't grow, a walk with no goal drops its worse half.
pub fn run<words>(route: Route) -> Ending<words> {
  proved require route.is_sound()

  // No valid schedule scores more, unless states were dropped or a ceiling that high was refused.
  claim if succeeds {
    every pattern: Pattern {
      if pattern.is_valid(route.month) {
        result.matches(pattern) or result.losses.may_include(route, pattern)
      }
    }
  }

  // With no goal, it counts every valid schedule, or fewer if states were dropped.
  claim if succeeds and route.goal is none {
    counted = result.last?.histories() else 0
    all = rules.schedule_count(route.month)
    counted == all or (result.losses.has_dropped and counted <= all)
  }

  claim if fails { route.goal is not none }
  claim route.goal is none or StateTable.drop_worse_half.calls.size == 0
  claim if succeeds and result.losses.has_dropped {
    route.goal is none and StateTable.drop_worse_half.calls.size > 0
  }

  claim if fails or not result.losses.has_dropped { StateTable.drop_worse_half.calls.size == 0 }
  claim Log.line.calls.size == Int(succeeds and result.losses.has_dropped)
  claim before StateTable<words>.reset(_, capacity) { capacity <= max(route.max_capacity, 1) }
  claim before StateTable<words>.drop_worse_half(states, _) {
    route.goal is none and states.size == route.max_capacity
  }

  var today = state_table.new<words>(state_table.hash(1))
  var tomorrow = state_table.new<words>(state_table.hash(2))
  today.reset(1)
  _ = today.add(moves.first_state(route.month).key(), tally.empty_history<words>())

  proof endings.are_the_schedules(route.month, route.days)
  proof endings.key_has_its_endings(route.future(0), moves.first_state(route.month))
  var most_states = today.size, walker = Walker {}
  for day in 0..route.days.size {
    invariant walker.losses.tell_of_drops(route, Losses {})
    invariant walker.losses.leave(
      route,
      schedules(route.future(day), today.slots),
      rules.schedule_count(route.month),
    )
    invariant every pattern: Pattern {
      if pattern.is_valid(route.month) {
        is_accounted_for(route, pattern, day, walker.losses, today.slots, [])
      }
    }

    spec losses = walker.losses

    // This guesses how large tomorrow's table has to be, and starts the day again if it was too
    // small. Rounding to a power of two lets most days reuse the table's memory.
    var capacity = 1 << u64(today.size + today.size / 2).bit_width()
    loop {
      invariant walker.losses.includes(losses), walker.losses.tell_of_drops(route, Losses {})

      tomorrow.reset(min(capacity, route.max_capacity))
      if walker.try_fill(edit tomorrow, today, route, day) { break }
      capacity *= 4
    }

    swap(edit today, edit tomorrow)
    most_states = max(most_states, today.size)
  }

  proof last_day_has_one_ending(route, today.slots)
  Ending { last: today.merged(), most_states, losses: walker.losses }
}

type Walker {
  losses: Losses = Losses {},
  outlook: Outlook? = none,  // It's only worked out if states have to be dropped.
}

// A large table isn't in the cache, so moves wait in a batch while their slots are fetched.
const batch_size = 64

type Batch<words> = List<(Key, Tally<words>)>

data Move { day: Days, field: Field, choice: Size, score: i32, to: State }

// Returns false if tomorrow's table is too small, and the memory limit allows a larger one.
fn Walker.try_fill<words>(
  edit self,
  edit tomorrow: StateTable<words>,
  today: StateTable<words>,
  route: Route,
  day: Days,
) -> Bool {
  proved require route.is_sound()
  proved require route.goal is none or not @losses.has_dropped
  claim route.goal is none or StateTable.drop_worse_half.calls.size == 0
  claim @losses.includes(old @losses),
    @losses.tell_of_drops(route, old @losses),
    succeeds or route.goal is not none
  claim if succeeds and result {
    every pattern: Pattern {
      if pattern.is_valid(route.month) and is_in_slots(route, pattern, day, today.slots) {
        is_accounted_for(route, pattern, day + 1, @losses, tomorrow.slots, [])
      }
    }
  }

  proved require every slot in tomorrow.slots { slot.key == no_key }
  claim if succeeds and result {
    @losses.leave(
      route,
      schedules(route.future(day + 1), tomorrow.slots),
      schedules(route.future(day), today.slots),
    )
  }

  shifts = @losses.admitted_shifts(route, day)
  var batch = Batch<words>()
  spec admitted = @losses
  for at, slot in today.slots {
    invariant @losses.includes(admitted), @losses.tell_of_drops(route, old @losses)
    invariant @losses.leave(
      route,
      schedules(route.future(day + 1), tomorrow.slots)
        + batch_schedules(route.future(day + 1), batch),
      schedules(route.future(day), today.slots[..at]),
    )
    invariant every pattern: Pattern {
      if pattern.is_valid(route.month) and is_in_slots(route, pattern, day, today.slots[..at]) {
        is_accounted_for(route, pattern, day + 1, @losses, tomorrow.slots, batch)
      }
    }

    if slot.key == no_key { continue }
    @losses.queue_moves(edit batch, tomorrow, route, day, shifts, slot)
    if batch.size < batch_size { continue }
    if not @add_batch(edit tomorrow, edit batch, route, day) { return false }
  }

  @add_batch(edit tomorrow, edit batch, route, day)
}

// Leaves out the offers that no contender could take.
fn Losses.admitted_shifts(edit self, route: Route, day: Days) -> List<Shift> {
  proved require route.is_sound()
  claim @only_refuses_more(old self), has_needed_shifts(route, day, self, result)

  goal = route.goal else return copy route.days[day].shifts
  var admitted = List<Shift>()
  for index, shift in route.days[day].shifts {
    if @admits(goal, goal.ceiling.with_offer(day, index)) { admitted.push(shift) }
  }

  admitted
}

inline fn Losses.admits(edit self, goal: Goal, reach: Int) -> Bool {
  if reach < goal.reach { @best_refused = max(@best_refused, reach) }
  reach >= goal.reach
}

inline fn Losses.queue_moves<words>(
  edit self,
  edit batch: Batch<words>,
  tomorrow: StateTable<words>,
  route: Route,
  day: Days,
  shifts: [Shift],
  slot: Slot<words>,
) {
  proved require route.is_sound(), has_needed_shifts(route, day, self, shifts)
  claim @only_refuses_more(old self), (old batch).is_prefix_of(batch)
  claim every pattern: Pattern {
    if pattern.is_valid(route.month) and keeps_up(route, pattern, day, slot.key, slot.tally.score) {
      @may_include(route, pattern) or is_in_batch(route, pattern, day + 1, batch)
    }
  }

  spec future = route.future(day + 1)
  claim route.goal is not none
    or batch_schedules(future, batch)
      == batch_schedules(future, old batch) + slot.schedules(route.future(day))
  proved require slot.key != no_key

  choices = route.days[day]
  field = route.layout.fields[day]
  from = State.of_key(slot.key)
  prove every pattern: Pattern {
    if pattern.is_valid(route.month) and keeps_up(route, pattern, day, slot.key, slot.tally.score) {
      is_next(route, pattern, day, from, slot.tally.score)
    }
  } by {
    choice_keeps_up(route, pattern, day, slot.key, slot.tally.score)
  }

  if choices.try_day_off(from) is some(to) {
    @queue(edit batch, tomorrow, route, slot.tally, Move { day, field, choice: 0, score: 0, to })
  }

  for at, shift in shifts {
    invariant route.goal is not none
      or batch_schedules(future, batch)
        == batch_schedules(future, old batch)
          + slot.tally.histories() * route.future(day).endings_below(from, at + 1)
    invariant @only_refuses_more(old self), (old batch).is_prefix_of(batch)
    invariant every pattern: Pattern {
      if pattern.is_valid(route.month)
          and keeps_up(route, pattern, day, slot.key, slot.tally.score)
          and (pattern.choices[day] == 0
            or any done in shifts[..at] { done.choice == pattern.choices[day] }) {
        @may_include(route, pattern) or is_in_batch(route, pattern, day + 1, batch)
      }
    }

    to = choices.try_shift(from, shift) else continue
    @queue(edit batch, tomorrow, route, slot.tally, Move {
      day,
      field,
      choice: shift.choice,
      score: shift.score,
      to,
    })
  }
}

inline fn Losses.queue<words>(
  edit self,
  edit batch: Batch<words>,
  tomorrow: StateTable<words>,
  route: Route,
  kept: Tally<words>,
  move: Move,
) {
  proved require route.is_sound()
  claim @only_refuses_more(old self), (old batch).is_prefix_of(batch)
  claim every pattern: Pattern {
    if pattern.is_valid(route.month) and move.is_made_by(route, pattern, kept.score) {
      @may_include(route, pattern) or is_in_batch(route, pattern, move.day + 1, batch)
    }
  }

  spec future = route.future(move.day + 1)
  claim route.goal is not none
    or batch_schedules(future, batch)
      == batch_schedules(future, old batch) + kept.histories() * future.endings(move.to)

  proof endings.key_has_its_endings(future, move.to)
  if route.goal is some(goal) {
    reach = goal.ceiling.after(move.day, move.choice, move.to, kept.score + move.score)
    if not @admits(goal, reach) { return }
  }

  tomorrow.prefetch(move.to.key())

  // Copying a tally just after it was changed would stall, so it's changed in the batch.
  batch.push((move.to.key(), kept))
  batch[batch.size - 1].1.extend(move.field, move.choice, move.score)
}

fn Walker.add_batch<words>(
  edit self,
  edit tomorrow: StateTable<words>,
  edit batch: Batch<words>,
  route: Route,
  day: Days,
) -> Bool {
  proved require route.goal is none or not @losses.has_dropped
  claim route.goal is none or StateTable.drop_worse_half.calls.size == 0
  claim @losses.includes(old @losses),
    @losses.tell_of_drops(route, old @losses),
    succeeds or route.goal is not none
  claim if succeeds and result {
    batch.is_empty() and every pattern: Pattern {
      if is_accounted_for(route, pattern, day + 1, old @losses, old tomorrow.slots, old batch) {
        is_accounted_for(route, pattern, day + 1, @losses, tomorrow.slots, [])
      }
    }
  }

  spec future = route.future(day + 1)
  claim if succeeds and result {
    @losses.leave(
      route,
      schedules(future, tomorrow.slots),
      schedules(future, old tomorrow.slots) + batch_schedules(future, old batch),
    )
  }

  for at, (key, added) in batch {
    invariant @losses.leave(
      route,
      schedules(future, tomorrow.slots),
      schedules(future, old tomorrow.slots) + batch_schedules(future, batch[..at]),
    )
    invariant @losses.includes(old @losses), @losses.tell_of_drops(route, old @losses)
    invariant every pattern: Pattern {
      if is_accounted_for(route, pattern, day + 1, old @losses, old tomorrow.slots, batch[..at]) {
        is_accounted_for(route, pattern, day + 1, @losses, tomorrow.slots, [])
      }
    }

    spec before = tomorrow.slots
    spec losses = @losses
    while not tomorrow.add(key, added) {
      invariant @losses.tell_of_drops(route, old @losses),
        schedules(future, tomorrow.slots) <= schedules(future, before)
      invariant @losses.includes(losses), @losses.has_dropped or tomorrow.slots == before

      if tomorrow.capacity < route.max_capacity { return false }
      if route.goal is not none { fail Overflow {} }
      @drop_states(edit tomorrow, route, day + 1)
    }
  }

  batch.clear()
  true
}

fn Walker.drop_states<words>(edit self, edit states: StateTable<words>, route: Route, day: Days) {
  claim @losses.has_dropped,
    @losses.includes(old @losses),
    StateTable.drop_worse_half.calls.size == 1,
    Log.line.calls.size == Int(not old @losses.has_dropped)
  claim every future: Future {
    schedules(future, states.slots) <= schedules(future, old states.slots)
  }

  if not @losses.has_dropped { warning.give(route.memory_limit) }

  outlook = @outlook.take() else Outlook(route.month)
  states.drop_worse_half((key, score) => outlook.best_total(day, State.of_key(key).worked, score))
  @outlook = outlook
  @losses.has_dropped = true
}
