// The choices that a worker has on each day, and the state that each of them leads to.
part proofs/moves

import ./month {
  Days, Limits, Minutes, Month, Offer, ShiftLength, day_minutes, max_days, month_minutes,
}
import ./rules { Pattern }
import ./state { State }
import ./trail

// An offer, with its times counted from the start of the month.
pub data Shift {
  choice: Size,
  start: Minutes,
  length: ShiftLength,
  is_night: Bool,
  is_booked: Bool,
  score: i32,
  ready_after: Minutes,
}

// The most that the offers from some day onward could use up.
data Supply {
  minutes: Minutes = 0,
  nights: Days = 0,
  days_in_row: Days = 0,
  nights_in_row: Days = 0,
}

// One day's choices. Choice 0 is a day off, and choice n is the day's nth offer.
pub type Moves {
  limits: Limits,
  rested: State,  // has the allowances for a new run
  pub readonly shifts: List<Shift>,
  pub readonly is_booked: Bool,  // so a day off isn't allowed
  later: Supply,                 // from tomorrow on
  ready_tomorrow: Minutes,
  ready_after_break: Minutes,  // for a break that begins today
  work_owes_break: Bool,
}

// Returns each day's moves. They judge every day, so none may be over. They know nothing of leave,
// so no booking may take any of it.
pub fn of_month(month: Month) -> List<Moves> {
  proved require month.days_over == 0, rules.offers_are_clear(month)
  claim are_of(month, result)

  limits = month.limits
  var days = List<Moves>(), later = Supply {}, later_starts = List<Minutes>()
  for day, offers in reverse month.offers {
    // The starts of all later offers are what times are rounded up to.
    invariant lists_starts(month, day, later_starts)
    invariant days.size == month.offers.size - day
    invariant every at, moves in days { moves.is_of(month, month.offers.size - 1 - at) }
    invariant days.size == 0 or later.covers(month.offers[day], days[days.size - 1].later)
    invariant every at in 1..days.size {
      days[at].later.covers(month.offers[month.offers.size - at], days[at - 1].later)
    }

    invariant (days.first()?.later else later).minutes == 0

    is_booked = month.is_booked(day)
    shifts = List.filled_by(offers.size, index => {
      offer = offers[index]
      start = day * day_minutes + offer.start
      ready_after = first_start(later_starts, start + offer.length + limits.rest)
      Shift {
        choice: index + 1,
        start,
        length: offer.length,
        is_night: offer.is_night,
        is_booked,
        score: offer.score,
        ready_after,
      }
    })

    starts = shifts.map(shift => shift.start).sorted()
    proof lists_day_before(month, day, shifts, starts, later_starts)
    days.push(Moves {
      limits,
      rested: rested_state(limits),
      shifts,
      is_booked,
      later,
      ready_tomorrow: first_start(later_starts, 0),
      ready_after_break: first_start(later_starts, (day + limits.days_off) * day_minutes),
      work_owes_break: limits.days_off > 1 and not later_starts.is_empty(),
    })

    prove days[days.size - 1].is_of(month, day)
    later = later.with_day_before(offers)
    later_starts.replace_range(0, 0, starts)
  }

  days.reverse()
  days
}

// How last month leaves the worker.
pub fn first_state(month: Month) -> State {
  limits = month.limits
  past = trail.of(month.last_month) else return rested_state(limits)
  break_ends = if past.days_off == 0 { 0 } else { (limits.days_off - past.days_off) * day_minutes }
  State {
    ready: max(past.ended + limits.rest, break_ends).clamp(0, month_minutes),
    worked: 0,
    nights_left: limits.nights,
    days_in_row_left: run_left(limits.days_in_row, past.days_in_row),
    nights_in_row_left: run_left(limits.nights_in_row, past.nights_in_row),
    owes_break: past.days_off == 0 and limits.days_off > 1,
  }
}

// A worker who has used up nothing, and owes nothing.
pub fn rested_state(limits: Limits) -> State {
  State {
    ready: 0,
    worked: 0,
    nights_left: limits.nights,
    days_in_row_left: run_left(limits.days_in_row, 0),
    nights_in_row_left: run_left(limits.nights_in_row, 0),
    owes_break: false,
  }
}

// Last month's run may be over the limit already, and this month can't use more days than it has.
fn run_left(limit: Int, run: Int) -> Days { (limit - run).clamp(0, max_days) }

pub spec fn Moves.next(self, from: State, choice: Int) -> State? {
  if choice == 0 { @try_day_off(from) } else { @try_shift(from, try @shifts.get(choice - 1)) }
}

// The state at the start of a day, or none if an earlier choice isn't allowed.
pub spec fn state_after(month: Month, days: [Moves], choices: [Int], day: Int) -> State? {
  if day <= 0 { return first_state(month) }
  if day > days.size or day > choices.size { return none }
  days[day - 1].next(try state_after(month, days, choices, day - 1), choices[day - 1])
}

// The moves lead to the end of the month just if the schedule is valid.
pub proof fn allow_just_the_valid(month: Month, days: [Moves], pattern: Pattern) {
  require are_of(month, days), pattern.is_of(month)
  claim (state_after(month, days, pattern.choices, days.size) is not none)
    == pattern.is_valid(month)

  follows_history(month, days, pattern, days.size)
}

// If two histories have the same key at the start of some day, then any way of finishing the month
// is valid after both of them, or after neither.
pub proof fn same_key_same_future(
  month: Month,
  days: [Moves],
  day: Int,
  one: Pattern,
  other: Pattern,
) {
  require are_of(month, days), 0 <= day <= days.size
  require one.is_of(month), other.is_of(month), one.choices[day..] == other.choices[day..]
  require state_after(month, days, one.choices, day) is some(first)
    and state_after(month, days, other.choices, day) is some(second)
    and first.key() == second.key()
  claim one.is_valid(month) == other.is_valid(month)

  stay_together(month, days, one.choices, other.choices, day, days.size)

  // They end in the same state or in none, and that decides whether each is valid.
  allow_just_the_valid(month, days, one)
  allow_just_the_valid(month, days, other)
}

// A valid schedule has a state on every day. That never has more minutes than were worked, and only
// has fewer once it has reached the target.
pub proof fn has_state(month: Month, days: [Moves], pattern: Pattern, day: Int) {
  require are_of(month, days), pattern.is_valid(month), 0 <= day <= days.size
  decreases days.size - day

  spec worked = rules.worked(pattern.shifts, day)
  claim state_after(month, days, pattern.choices, day) is some(state)
    and min(worked, month.limits.min_worked) <= state.worked <= worked

  follows_history(month, days, pattern, day)
  if day < days.size { has_state(month, days, pattern, day + 1) }
}

// Each of these returns the state that a choice leads to, or none if the limits don't allow it.
// After the last day, every valid schedule is in the same state, and no other has a state at all.
pub inline fn Moves.try_choice(self, from: State, choice: Int) -> State? {
  if choice == 0 { @try_day_off(from) } else { @try_shift(from, @shifts[choice - 1]) }
}

pub inline fn Moves.try_day_off(self, from: State) -> State? {
  if not @is_booked and @is_on_target(from.worked) { @after_day_off(from) } else { none }
}

pub inline fn Moves.try_shift(self, from: State, shift: Shift) -> State? {
  if @allows(from, shift) { @after_shift(from, shift) } else { none }
}

inline fn Moves.allows(self, from: State, shift: Shift) -> Bool {
  shift.start >= from.ready
    and has_room_for(from, shift)
    and @is_on_target(from.worked + shift.length)
}

// Says whether the limits on days and nights leave room for this kind of shift.
pub inline fn has_room_for(from: State, shift: Shift) -> Bool {
  from.days_in_row_left > 0
    and (not shift.is_night or (from.nights_left > 0 and from.nights_in_row_left > 0))
}

inline fn Moves.is_on_target(self, worked: Int) -> Bool {
  (least, most) = @possible_minutes()
  least <= worked <= most
}

// The least and the most minutes, by the end of the day, from which the target could still be met.
pub inline fn Moves.possible_minutes(self) -> (Int, Int) {
  (@limits.min_worked - @later.minutes, @limits.max_worked)
}

// The least and the most minutes, by the end of the day, from which it can't be missed.
pub inline fn Moves.safe_minutes(self) -> (Int, Int) {
  (@limits.min_worked, @limits.max_worked - @later.minutes)
}

pub inline fn Moves.after_day_off(self, from: State) -> State {
  @trim(State {
    ..from,
    ready: max(from.ready, if from.owes_break { @ready_after_break } else { @ready_tomorrow }),
    days_in_row_left: @rested.days_in_row_left,
    nights_in_row_left: @rested.nights_in_row_left,
    owes_break: false,
  })
}

pub inline fn Moves.after_shift(self, from: State, shift: Shift) -> State {
  @trim(State {
    ready: shift.ready_after,
    worked: from.worked + shift.length,
    nights_left: from.nights_left - Int(shift.is_night),
    days_in_row_left: from.days_in_row_left - 1,
    nights_in_row_left: if shift.is_night {
      from.nights_in_row_left - 1
    } else {
      @rested.nights_in_row_left
    },
    owes_break: @work_owes_break,
  })
}

// Forgets any allowance that the rest of the month couldn't use, so that more histories merge.
inline fn Moves.trim(self, state: State) -> State {
  (least_safe, most_safe) = @safe_minutes()
  nights_left = min(state.nights_left, @later.nights)
  State {
    ..state,
    worked: if least_safe <= state.worked <= most_safe { least_safe } else { state.worked },
    nights_left,
    days_in_row_left: min(state.days_in_row_left, @later.days_in_row),
    nights_in_row_left: min(min(state.nights_in_row_left, @later.nights_in_row), nights_left),
  }
}

fn Supply.with_day_before(self, offers: [Offer]) -> Supply {
  claim result.covers(offers, self)

  has_night = offers.any(offer => offer.is_night)
  Supply {
    minutes: @minutes + (offers.map(offer => Int(offer.length)).max() else 0),
    nights: @nights + Int(has_night),
    days_in_row: if offers.is_empty() { 0 } else { @days_in_row + 1 },
    nights_in_row: if has_night { @nights_in_row + 1 } else { 0 },
  }
}

// Rounds a time up to the next start of a shift, or to the end of the longest month if there's
// none. Rests that end between the same two starts rule out the same shifts, so they merge.
fn first_start(starts: [Minutes], earliest: Int) -> Minutes {
  claim if is_in_order(starts) {
    every start in starts {
      start == month_minutes or (start >= result) == (start >= earliest)
    }
  }

  claim result == month_minutes or (result >= earliest and starts.has(result))

  starts.get(starts.partition_point(start => start < earliest)) else month_minutes
}
