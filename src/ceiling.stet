// A score that no way of finishing a history can beat, and that the best way usually comes close
// to.
//
// It solves an easier problem, which has no target hours. In place of the target, each minute
// worked costs a price, and the minutes that the target allows are refunded at the same price. No
// valid schedule loses by that, so any price gives a true ceiling. This is known as Lagrangian
// relaxation.
//
// Nor does the easier problem have bookings. Each earns a bonus instead, which is taken off again,
// since every valid schedule earns them all.
//
// This file sets a ceiling up and answers questions about it. The work is done in ceiling/.
part ceiling/jobs, ceiling/price, ceiling/gains
part proofs/ceiling, proofs/relaxation, proofs/valid_gains

import ./month { Days, Limits, Minutes, Month, ShiftLength, day_minutes, month_minutes }
import ./moves { Moves, Shift, state_after }
import ./rules { Pattern }
import ./state { State }

pub type Ceiling {
  limits: Limits,
  allowances: Allowances,
  jobs: List<Job>,
  places: List<List<Size>>,  // of each day's offers
  bonuses: List<Int>,        // from each day on
  opening: Opening,
  price: Price = free,
  blocks: List<Size>,  // where each place's gains begin
  gains: List<Int>,
  regrets: List<Int>,  // for each job, what could always be gained by taking another in its place
  month: ProofOnly<Month>,
  days: ProofOnly<List<Moves>>,
}

// It has been worked out for this month and its moves.
pub spec fn Ceiling.is_for(self, month: Month, days: [Moves]) -> Bool {
  @is_sound() and identical(@month, month) and identical(@days, days)
}

// The most gains that a month needs, which is a block for each time at which jobs start.
pub fn gain_count(month: Month, days: [Moves]) -> Int {
  claim result >= 0

  allowances = Allowances(month.limits, moves.first_state(month), days.size)
  starts = days.sum(day => Set.of(day.shifts.map(shift => shift.start)).size)
  (starts + 1) * allowances.block_size()
}

const gain_bytes = 8  // Each is an Int.

pub fn bytes_for(gains: Int) -> Int { gains * gain_bytes }

pub fn Ceiling.new(month: Month, days: [Moves]) -> Ceiling {
  proved require moves.are_of(month, days)
  claim result.is_for(month, days)

  limits = month.limits
  proof shifts_are_in_their_days(month, days)
  (unlinked, places) = list_jobs(days)
  jobs = link_jobs(unlinked, limits.days_off)
  first = moves.first_state(month)
  allowances = Allowances(limits, first, days.size)
  var ceiling = Ceiling {
    limits,
    allowances,
    bonuses: list_bonuses(days),
    opening: Opening(first, allowances.cost, jobs, limits.days_off),
    blocks: List.filled(jobs.size + 1, 0),
    regrets: List.filled(jobs.size, 0),
    gains: List.filled(gain_count(month, days), 0),
    jobs,
    places,
    month: proof_only(month),
    days: proof_only(days),
  }

  ceiling.find_price()
  ceiling
}

pub fn Ceiling.bytes(self) -> Size { bytes_for(@gains.size) }

// Ceilings are counted in parts of a point, which saves a division for each move.
pub fn Ceiling.parts_per_point(self) -> Int {
  claim if @is_sound() { result > 0 }

  @price.minutes
}

// No valid schedule scores more.
pub fn Ceiling.of_month(self) -> Int {
  claim if @is_sound() { @is_above_all(result) }

  spec gain = @exact_opening_gain()
  prove every pattern: Pattern {
    if @is_sound() and pattern.is_valid(@month) { @is_above(@exact_total(0, 0, 0, gain), pattern) }
  } by {
    opening_gain_is_enough(self, pattern, -1)
  }

  @total(0, 0, 0, @opening_gain())
}

pub spec fn Ceiling.is_above(self, reach: Int, pattern: Pattern) -> Bool {
  reach >= pattern.score() * @parts_per_point()
}

pub spec fn Ceiling.is_above_all(self, reach: Int) -> Bool {
  every pattern: Pattern {
    if pattern.is_valid(@month) { @is_above(reach, pattern) }
  }
}

// The valid schedule makes this choice on this day, and then has this state and at most this score.
pub spec fn Ceiling.leads_to(
  self,
  pattern: Pattern,
  day: Int,
  choice: Int,
  state: State,
  score: Int,
) -> Bool {
  pattern.is_valid(@month)
    and pattern.choices.get(day) == choice
    and state_after(@month, @days, pattern.choices, day + 1) == state
    and rules.score(pattern.shifts, day + 1) <= score
}

// No valid schedule scores more, if it begins with a history whose choice on this day left it with
// this state and score.
pub inline fn Ceiling.after(self, day: Size, choice: Size, state: State, score: Int) -> Int {
  claim every pattern: Pattern {
    if @is_sound() and @leads_to(pattern, day, choice, state, score) { @is_above(result, pattern) }
  }

  room = room_in(state, @allowances.cost)
  gain = if choice == 0 {
    @fresh_gain(first_from(@jobs, state.ready), room)
  } else {
    @gain_after(@jobs[@places[day][choice - 1]], room)
  }

  prove every pattern: Pattern {
    if @is_sound() and @leads_to(pattern, day, choice, state, score) {
      @is_above(@exact_total(day + 1, score, state.worked, gain), pattern)
    }
  } by {
    if choice == 0 {
      fresh_gain_is_enough(self, pattern, day + 1, state, first_from(@jobs, state.ready))
    } else {
      gain_after_covers(self, pattern, day, state, gain)
    }

    price_loses_nothing(self, pattern, day + 1, state, score, gain)
  }

  @total(day + 1, score, state.worked, gain)
}

// No valid schedule scores more, if it takes the offer that has this index on this day.
pub fn Ceiling.with_offer(self, day: Size, index: Size) -> Int {
  claim every pattern: Pattern {
    if @is_sound() and pattern.is_valid(@month) and pattern.choices.get(day) == index + 1 {
      @is_above(result, pattern)
    }
  }

  spec gain = @exact_opening_gain()
  prove every pattern: Pattern {
    if @is_sound() and pattern.is_valid(@month) {
      @is_above(@exact_total(0, 0, 0, gain - @regret_on(pattern, day)), pattern)
    }
  } by {
    opening_gain_is_enough(self, pattern, day)
  }

  @of_month() - @regrets[@places[day][index]]
}

inline fn Ceiling.total(self, day: Size, score: Int, worked: Minutes, gain: Int) -> Int {
  target = if @price.points > 0 { @limits.max_worked } else { @limits.min_worked }
  @price.gain(score - @bonuses[day], worked - target) + gain
}
