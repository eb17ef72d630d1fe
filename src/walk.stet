// Goes through a month a day at a time. One table has today's states, and their moves fill the
// other with tomorrow's. Then the two change places.
import ./ceiling { Ceiling }
import ./month { Days, Month }
import ./moves { Moves, Shift }
import ./outlook { Outlook }
import ./state { Key, State }
import ./state_table { StateTable, no_key }
import ./tally { Field, Layout, Tally }

// With a goal, a walk keeps only the histories whose ceilings reach it.
pub data Route {
  month: read Month,
  days: [Moves],
  layout: read Layout,
  max_capacity: Size,
  goal: Goal? = none,
}

pub data Goal { ceiling: read Ceiling, reach: Int }

// Every valid schedule ends in the same state, so the last table has at most one tally.
pub data Ending<words> { last: Tally<words>?, most_states: Size, losses: Losses = Losses {} }

pub const none_refused = Int.min_value()

// What a walk has left out.
pub data Losses {
  best_refused: Int = none_refused,  // the highest ceiling that fell short of the goal
  has_dropped: Bool = false,         // for want of memory
}

// If a table is full and can't grow, its worse half is dropped, unless `before_dropping` fails.
pub fn run<words, E>(route: Route, before_dropping: fn() fails E) -> Ending<words> {
  claim if succeeds and not result.losses.has_dropped { StateTable.drop_worse_half never called }
  claim before StateTable<words>.reset(_, capacity) { capacity <= max(route.max_capacity, 1) }
  claim before StateTable<words>.drop_worse_half(states, _) { states.size == route.max_capacity }

  var today = state_table.new<words>(state_table.hash(1))
  var tomorrow = state_table.new<words>(state_table.hash(2))
  today.reset(1)
  _ = today.add(moves.first_state(route.month.limits).key(), tally.empty_history<words>())

  var most_states = today.size, walker = Walker {}
  for day in 0..route.days.size {
    // This guesses how large tomorrow's table has to be, and starts the day again if it was too
    // small. Rounding to a power of two lets most days reuse the table's memory.
    var capacity = 1 << u64(today.size + today.size / 2).bit_width()
    loop {
      tomorrow.reset(min(capacity, route.max_capacity))
      if walker.try_fill(edit tomorrow, today, route, day, before_dropping) { break }
      capacity *= 4
    }

    swap(edit today, edit tomorrow)
    most_states = max(most_states, today.size)
  }

  Ending { last: today.first(), most_states, losses: walker.losses }
}

type Walker {
  losses: Losses = Losses {},
  outlook: Outlook? = none,  // It's only worked out if states have to be dropped.
}

// A large table isn't in the cache, so moves wait in a batch while their slots are fetched.
const batch_size = 64

type Batch<words> = List<(Key, Tally<words>)>

data Move { day: Days, choice: Size, score: i32, to: State }

// Returns false if tomorrow's table is too small, and the memory limit allows a larger one.
fn Walker.try_fill<words, E>(
  edit self,
  edit tomorrow: StateTable<words>,
  today: StateTable<words>,
  route: Route,
  day: Days,
  before_dropping: fn() fails E,
) -> Bool {
  choices = route.days[day]
  field = route.layout.fields[day]
  shifts = @losses.admitted_shifts(route, day)
  var batch = Batch<words>()
  for slot in today.slots {
    if slot.key == no_key { continue }
    from = State.of_key(slot.key)
    if choices.try_day_off(from) is some(to) {
      move = Move { day, choice: 0, score: 0, to }
      @losses.queue(edit batch, tomorrow, route.goal, field, slot.tally, move)
    }

    for shift in shifts {
      to = choices.try_shift(from, shift) else continue
      move = Move { day, choice: shift.choice, score: shift.score, to }
      @losses.queue(edit batch, tomorrow, route.goal, field, slot.tally, move)
    }

    if batch.size < batch_size { continue }
    if not @add_batch(edit tomorrow, edit batch, route, day, before_dropping) { return false }
  }

  @add_batch(edit tomorrow, edit batch, route, day, before_dropping)
}

// Leaves out the offers that no contender could take.
fn Losses.admitted_shifts(edit self, route: Route, day: Days) -> List<Shift> {
  goal = route.goal else return copy route.days[day].shifts
  var admitted = List<Shift>()
  for index, shift in route.days[day].shifts {
    if @admits(goal, goal.ceiling.with_offer(day, index)) { admitted.push(shift) }
  }

  admitted
}

inline fn Losses.admits(edit self, goal: Goal, reach: Int) -> Bool {
  if reach < goal.reach { @best_refused = max(@best_refused, reach) }
  reach >= goal.reach
}

inline fn Losses.queue<words>(
  edit self,
  edit batch: Batch<words>,
  tomorrow: StateTable<words>,
  goal: Goal?,
  field: Field,
  kept: Tally<words>,
  move: Move,
) {
  if goal is some(aim) {
    reach = aim.ceiling.after(move.day, move.choice, move.to, kept.score + move.score)
    if not @admits(aim, reach) { return }
  }

  tomorrow.prefetch(move.to.key())

  // Copying a tally just after it was changed would stall, so it's changed in the batch.
  batch.push((move.to.key(), kept))
  batch[batch.size - 1].1.extend(field, move.choice, move.score)
}

fn Walker.add_batch<words, E>(
  edit self,
  edit tomorrow: StateTable<words>,
  edit batch: Batch<words>,
  route: Route,
  day: Days,
  before_dropping: fn() fails E,
) -> Bool {
  for (key, added) in batch {
    while not tomorrow.add(key, added) {
      if tomorrow.capacity < route.max_capacity { return false }
      before_dropping()
      @drop_states(edit tomorrow, route.month, day + 1)
    }
  }

  batch.clear()
  true
}

fn Walker.drop_states<words>(edit self, edit states: StateTable<words>, month: Month, day: Days) {
  outlook = @outlook.take() else Outlook(month)
  states.drop_worse_half((key, score) => outlook.best_total(day, State.of_key(key).worked, score))
  @outlook = outlook
  @losses.has_dropped = true
}
