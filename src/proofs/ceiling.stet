// Why the blocks of gains are never below the answers to the easier problem.
part of ceiling

spec fn Ceiling.problem(self) -> Problem {
  Problem { jobs: @jobs, allowances: @allowances, price: @price, days_off: @limits.days_off }
}

pub spec fn Ceiling.is_sound(self) -> Bool {
  opaque
  @is_laid_out() and @is_solved_from(0) and @price.minutes > 0
}

// Only the price and what's worked out from it differ.
spec fn Ceiling.has_same_problem(self, other: Ceiling) -> Bool {
  identical(self, Ceiling {
    ..other,
    price: @price,
    blocks: @blocks,
    gains: @gains,
    regrets: @regrets,
  })
}

spec fn Ceiling.is_laid_out(self) -> Bool {
  lists_month(@month, @days, @jobs, @places)
    and are_linked(@jobs, @limits.days_off)
    and @limits == @month.limits
    and @allowances.most == room_in(moves.rested_state(@limits), @allowances.cost)
    and are_bonuses(@bonuses, @days)
    and @opens_with(moves.first_state(@month))
    and @regrets.size == @jobs.size
    and @blocks.size == @jobs.size + 1
    and @blocks[@jobs.size] == 0
    and every nights in 0..@allowances.most.nights + 1 { gain_at(@gains, nights) >= 0 }
}

spec fn are_bonuses(bonuses: [Int], days: [Moves]) -> Bool {
  bonuses.size == days.size + 1 and bonuses[days.size] == 0 and every day in 0..days.size {
    bonuses[day] == bonuses[day + 1] + bonus_if(days[day].is_booked)
  }
}

spec fn Ceiling.opens_with(self, first: State) -> Bool {
  rested = first_break_ends(first, @limits.days_off)
  @opening.room == room_in(first, @allowances.cost)
    and is_first_from(@jobs, max(first.ready, rested), @opening.after_break)
    and if any job in @jobs { first.ready <= job.start < day_minutes } {
      is_first_from(@jobs, first.ready, @opening.same_run)
    } else {
      @opening.same_run == @jobs.size
    }
}

spec fn Ceiling.is_solved_from(self, first: Int) -> Bool {
  (every place in max(first, 0)..@blocks.size { bounds(@problem(), @gains, @blocks[place], place) })
    and every place in max(first, 0)..@regrets.size {
      @regrets[place] == 0 or @problem().has_rival(place, @regrets[place])
    }
}

// The list of jobs

spec fn lists_month(month: Month, days: [Moves], jobs: [Job], places: [List<Size>]) -> Bool {
  moves.are_of(month, days)
    and places.size == days.size
    and every day in 0..days.size { are_placed(jobs, places[day], days[day].shifts) }
}

spec fn are_in_their_days(days: [Moves]) -> Bool {
  every day in 0..days.size {
    every shift in days[day].shifts {
      day * day_minutes <= shift.start < (day + 1) * day_minutes <= shift.ready_after
    }
  }
}

proof fn shifts_are_in_their_days(month: Month, days: [Moves]) {
  require moves.are_of(month, days)
  claim are_in_their_days(days)
}

spec fn are_placed(jobs: [Job], places: [Size], shifts: [Shift]) -> Bool {
  places.size == shifts.size and every index in 0..shifts.size {
    places[index] < jobs.size and jobs[places[index]].is_like(Job(shifts[index]))
  }
}

spec fn Job.is_like(self, other: Job) -> Bool {
  @start == other.start
    and @length == other.length
    and @score == other.score
    and @is_night == other.is_night
    and @ready_after == other.ready_after
}

spec fn is_first_from(jobs: [Job], time: Int, first: Int) -> Bool {
  0 <= first <= jobs.size
    and every place in 0..jobs.size { (jobs[place].start >= time) == (place >= first) }
}

spec fn are_linked(jobs: [Job], days_off: Days) -> Bool {
  are_in_order(jobs) and every place in 0..jobs.size { is_linked(jobs, place, days_off) }
}

spec fn is_linked(jobs: [Job], place: Int, days_off: Days) -> Bool {
  require 0 <= place < jobs.size

  job = jobs[place]
  is_last = place + 1 == jobs.size or jobs[place + 1].day() != job.day()
  rested = (job.day() + 1 + max(days_off, 1)) * day_minutes
  job.same_day == (if is_last { jobs.size } else { place + 1 })
    and is_first_from(jobs, max(job.ready_after, rested), job.after_break)
    and if job.ready_after < (job.day() + 2) * day_minutes {
      is_first_from(jobs, job.ready_after, job.same_run)
    } else {
      job.same_run == jobs.size
    }
}

spec fn is_later_that_day(jobs: [Job], first: Int, job: Job) -> Bool {
  0 <= first < jobs.size
    and job.day() == jobs[first].day()
    and any place in first..jobs.size { jobs[place] == job }
}

// The blocks

spec fn gain_at(gains: [Int], at: Int) -> Int { gains.get(at) else 0 }

spec fn are_same_below(before: [Int], after: [Int], end: Int) -> Bool {
  before.size == after.size and every at in 0..min(end, before.size) { before[at] == after[at] }
}

spec fn bounds(problem: Problem, gains: [Int], block: Int, first: Int) -> Bool {
  opaque
  bounds_day(problem, gains, block, first) and bounds_runs(problem, gains, block, first)
}

// The block's gain for each room covers the jobs from the first to the end of its day.
spec fn bounds_day(problem: Problem, gains: [Int], block: Int, first: Int) -> Bool {
  first < 0 or every place in first..problem.jobs.size {
    problem.jobs[place].day() != problem.jobs[first].day()
      or bounds_job(problem, gains, block, place)
  }
}

spec fn bounds_job(problem: Problem, gains: [Int], block: Int, place: Int) -> Bool {
  every room: Room {
    if room.is_within(problem.allowances.most) {
      problem.gains_at_most(place, room, gain_at(gains, block + problem.allowances.index(room)))
    }
  }
}

// Its gain for a new run covers every job from the first on.
spec fn bounds_runs(problem: Problem, gains: [Int], block: Int, first: Int) -> Bool {
  most = problem.allowances.most
  every nights in 0..most.nights + 1 {
    gain = gain_at(gains, block + nights)
    gain >= 0 and every place in first..problem.jobs.size {
      problem.gains_at_most(place, Room { ..most, nights }, gain)
    }
  }
}

proof fn index_is_in_block(allowances: Allowances, room: Room) {
  require room.is_within(allowances.most)
  claim room.nights <= allowances.index(room) < allowances.block_size()
  claim room.days_in_row == 0 or allowances.index(room) > allowances.most.nights
  claim allowances.most.nights < allowances.block_size()
}

proof fn stays_bound(problem: Problem, before: [Int], after: [Int], block: Int, first: Int) {
  require 0 <= block, bounds(problem, before, block, first)
  require are_same_below(before, after, block + problem.allowances.block_size())
  claim bounds(problem, after, block, first)
}

// Each later place has a block below this one, unless it's on the same day and has this one.
spec fn Ceiling.can_fill(self, block: Int, place: Int) -> Bool {
  0 <= place < @jobs.size < @blocks.size and every later in place + 1..@blocks.size {
    @blocks[later] + @allowances.block_size() <= block
      or (@blocks[later] == block and @jobs.get(later)?.day() == @jobs[place].day())
  }
}

proof fn bounds_later_jobs(problem: Problem, gains: [Int], block: Int, first: Int, later: Int) {
  require 0 <= first <= later < problem.jobs.size, bounds(problem, gains, block, first)
  require problem.jobs[later].day() == problem.jobs[first].day()
  claim bounds(problem, gains, block, later)
}

proof fn shares_block(problem: Problem, gains: [Int], block: Int, place: Int, regret: Int) {
  require are_in_order(problem.jobs), problem.has_rival(place, regret)
  require bounds(problem, gains, block, place + 1)
  claim bounds(problem, gains, block, place)

  if range_list(0, problem.jobs.size).find_where(other => problem.is_rival(other, place, regret))
      is some(rival) {
    prove problem.jobs[place + 1].day() == problem.jobs[place].day()
    prove every room: Room {
      if room.is_within(problem.allowances.most) and problem.best_with(place, room) is some(gain) {
        problem.best_with(rival, room) is some(more) and more >= gain
      }
    } by {
      rival_gains_more(problem, rival, place, regret, room)
    }
  }
}

// What can be gained after a job is at most the gain for going on with its run, or for a new one.
proof fn gain_after_is_enough(ceiling: Ceiling, place: Int, room: Room, bound: Int) {
  spec problem = ceiling.problem()
  spec job = ceiling.jobs[place]

  require ceiling.is_laid_out(), 0 <= place < ceiling.jobs.size, ceiling.is_solved_from(place + 1)
  require room.is_within(ceiling.allowances.most)
  require place < job.same_run <= ceiling.jobs.size, place < job.after_break <= ceiling.jobs.size
  require bound >= gain_at(ceiling.gains, ceiling.blocks[job.after_break] + room.nights)
  require room.days_in_row == 0
    or bound
      >= gain_at(ceiling.gains, ceiling.blocks[job.same_run] + ceiling.allowances.index(room))

  claim problem.best(place + 1, problem.standing_after(job, room)) <= bound

  prove bounds_day(problem, ceiling.gains, ceiling.blocks[job.same_run], job.same_run)
  best_is_at_most(problem, place + 1, problem.standing_after(job, room), bound)
}

proof fn links_lead_on(jobs: [Job], place: Int, days_off: Days) {
  require are_linked(jobs, days_off), 0 <= place < jobs.size
  claim place < jobs[place].same_day <= jobs.size
  claim place < jobs[place].same_run <= jobs.size
  claim place < jobs[place].after_break <= jobs.size
  claim jobs.get(jobs[place].same_run)?.day() != jobs[place].day()
  claim jobs.get(jobs[place].after_break)?.day() != jobs[place].day()
}

// The block began as a copy of the one at `from`, and its gains have only gone up.
spec fn is_raised(problem: Problem, before: [Int], gains: [Int], block: Int, from: Int) -> Bool {
  are_same_below(before, gains, block) and every at in 0..problem.allowances.block_size() {
    gain_at(gains, block + at) >= gain_at(before, from + at)
  }
}

// The block covers the job for each room that comes before the one with these runs.
spec fn is_filled(
  problem: Problem,
  gains: [Int],
  block: Int,
  place: Int,
  days: Int,
  nights: Int,
) -> Bool {
  every room: Room {
    if room.is_within(problem.allowances.most)
        and (room.days_in_row < days
          or (room.days_in_row == days and room.nights_in_row < nights)) {
      problem.gains_at_most(place, room, gain_at(gains, block + problem.allowances.index(room)))
    }
  }
}

spec fn is_raised_by(
  before: [Int],
  after: [Int],
  to: Int,
  size: Int,
  gain: Int,
  in_run: Int,
  fresh: Int,
) -> Bool {
  are_same_below(before, after, to)
    and (every at in 0..before.size { after[at] >= before[at] })
    and every i in 0..size {
      gain_at(after, to + i) >= gain + max(gain_at(before, in_run + i), gain_at(before, fresh + i))
    }
}

proof fn fills_rooms(
  ceiling: Ceiling,
  before: [Int],
  after: [Int],
  block: Int,
  place: Int,
  room: Room,
  next: Room,
) {
  spec problem = ceiling.problem()
  spec allowances = ceiling.allowances
  spec job = ceiling.jobs[place]

  require ceiling.is_laid_out(), 0 <= place < ceiling.jobs.size, ceiling.is_solved_from(place + 1)
  require place < job.same_run <= ceiling.jobs.size, place < job.after_break <= ceiling.jobs.size
  require ceiling.blocks[job.same_run] + allowances.block_size() <= block
  require ceiling.blocks[job.after_break] + allowances.block_size() <= block
  require are_same_below(ceiling.gains, before, block)
  require room.nights == Int(job.is_night), allowances.after(room, job) == next
  require is_filled(problem, before, block, place, room.days_in_row, room.nights_in_row)
  require is_raised_by(
    before,
    after,
    block + allowances.index(room),
    allowances.most.nights + 1 - room.nights,
    ceiling.price.exact_gain(job.score, job.length),
    if next.days_in_row == 0 { 0 } else { ceiling.blocks[job.same_run] + allowances.index(next) },
    ceiling.blocks[job.after_break] + next.nights,
  )

  claim is_filled(problem, after, block, place, room.days_in_row, room.nights_in_row + 1)

  prove every other: Room {
    if other.is_within(allowances.most) and other == Room { ..room, nights: other.nights } {
      problem.gains_at_most(place, other, gain_at(after, block + allowances.index(other)))
    }
  } by {
    if allowances.after(other, job) is some(left) {
      more = other.nights - room.nights
      index_is_in_block(allowances, left)
      bound = gain_at(after, block + allowances.index(room) + more)
        - ceiling.price.exact_gain(job.score, job.length)
      gain_after_is_enough(ceiling, place, left, bound)
    }
  }
}

proof fn bounds_the_day(ceiling: Ceiling, gains: [Int], block: Int, place: Int) {
  spec problem = ceiling.problem()
  spec next = ceiling.jobs[place].same_day

  require ceiling.is_laid_out(), 0 <= place < ceiling.jobs.size, ceiling.is_solved_from(place + 1)
  require place < next <= ceiling.jobs.size
  require is_raised(problem, ceiling.gains, gains, block, ceiling.blocks[next])
  require is_filled(problem, gains, block, place, ceiling.allowances.most.days_in_row + 1, 0)

  claim bounds_day(problem, gains, block, place)

  prove bounds_day(problem, ceiling.gains, ceiling.blocks[next], next)
}

// The first `count` gains for a new run are in place, and no others have changed.
spec fn has_runs(
  allowances: Allowances,
  before: [Int],
  after: [Int],
  block: Int,
  next: Int,
  count: Int,
) -> Bool {
  before.size == after.size
    and (every at in 0..before.size { block <= at < block + count or before[at] == after[at] })
    and every nights in 0..min(count, allowances.most.nights + 1) {
      today = gain_at(before, block + allowances.index(Room { ..allowances.most, nights }))
      gain_at(after, block + nights) >= max(today, gain_at(before, next + nights))
    }
}

proof fn bounds_new_runs(ceiling: Ceiling, before: [Int], after: [Int], block: Int, place: Int) {
  spec problem = ceiling.problem()
  spec allowances = ceiling.allowances

  require ceiling.is_laid_out(), 0 <= place < ceiling.jobs.size, ceiling.is_solved_from(place + 1)
  require bounds_day(problem, before, block, place)
  require every nights in 0..allowances.most.nights + 1 {
    gain_at(before, ceiling.blocks[place + 1] + nights)
      >= gain_at(ceiling.gains, ceiling.blocks[place + 1] + nights)
  }

  require has_runs(
    allowances,
    before,
    after,
    block,
    ceiling.blocks[place + 1],
    allowances.most.nights + 1,
  )

  claim bounds(problem, after, block, place)

  prove bounds_runs(problem, ceiling.gains, ceiling.blocks[place + 1], place + 1)
}
