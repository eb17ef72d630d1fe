// The easier problem that the ceiling solves, and why no valid schedule gains more than its answer.
part of ceiling

spec data Problem { jobs: List<Job>, allowances: Allowances, price: Price, days_off: Days }

// Where a worker stands. A job that starts before `run_ends` goes on with the run, and has this
// room. One that starts when the worker is `rested` begins another.
spec data Standing { ready: Int, run_ends: Int, rested: Int, room: Room }

spec fn Problem.standing_after(self, job: Job, room: Room) -> Standing {
  Standing {
    ready: job.ready_after,
    run_ends: (job.day() + 2) * day_minutes,
    rested: (job.day() + 1 + max(@days_off, 1)) * day_minutes,
    room,
  }
}

spec fn Problem.fresh_room(self, room: Room) -> Room {
  Room { ..@allowances.most, nights: room.nights }
}

// Returns none if the job starts too soon.
spec fn Problem.room_for(self, standing: Standing, job: Job) -> Room? {
  if job.start < standing.ready { return none }
  if job.start < standing.run_ends { return standing.room }
  if job.start >= standing.rested { some(@fresh_room(standing.room)) } else { none }
}

spec fn Price.exact_gain(self, score: Int, minutes: Int) -> Int {
  score * @minutes - @points * minutes
}

// The most that can be gained from the jobs from this place on.
spec fn Problem.best(self, place: Int, standing: Standing) -> Int {
  decreases (@jobs.size - place, 1)
  claim result >= 0

  if not 0 <= place < @jobs.size { return 0 }
  without = @best(place + 1, standing)
  room = @room_for(standing, @jobs[place]) else return without
  max(without, @best_with(place, room) else 0)
}

// The same, if the job in that place is taken. It's none if there's no room for it.
spec fn Problem.best_with(self, place: Int, room: Room) -> Int? {
  decreases (@jobs.size - place, 0)

  if not 0 <= place < @jobs.size { return none }
  job = @jobs[place]
  next = try @allowances.after(room, job)
  @price.exact_gain(job.score, job.length) + @best(place + 1, @standing_after(job, next))
}

spec fn Problem.gains_at_most(self, place: Int, room: Room, bound: Int) -> Bool {
  @best_with(place, room) is not some(gain) or gain <= bound
}

spec fn Room.is_within(self, other: Room) -> Bool {
  @days_in_row <= other.days_in_row
    and @nights_in_row <= other.nights_in_row
    and @nights <= other.nights
}

// Each job also makes the worker wait at least until the next day.
spec fn are_in_order(jobs: [Job]) -> Bool {
  (every job in jobs { job.ready_after >= (job.day() + 1) * day_minutes })
    and every later in 0..jobs.size {
      every place in 0..later { jobs[place].start <= jobs[later].start }
    }
}

proof fn best_is_at_most(problem: Problem, first: Int, standing: Standing, bound: Int) {
  require 0 <= first, 0 <= bound
  require every place in first..problem.jobs.size {
    problem.room_for(standing, problem.jobs[place]) is not some(room)
      or problem.gains_at_most(place, room, bound)
  }

  decreases problem.jobs.size - first
  claim problem.best(first, standing) <= bound

  if first < problem.jobs.size { best_is_at_most(problem, first + 1, standing, bound) }
}

proof fn best_is_at_least(problem: Problem, first: Int, standing: Standing, place: Int) {
  require 0 <= first <= place < problem.jobs.size
  decreases place - first
  claim if problem.room_for(standing, problem.jobs[place]) is some(room) {
    problem.gains_at_most(place, room, problem.best(first, standing))
  }

  if first < place { best_is_at_least(problem, first + 1, standing, place) }
}

proof fn early_jobs_add_nothing(problem: Problem, first: Int, standing: Standing) {
  require 0 <= first <= problem.jobs.size
  require every place in 0..first { problem.jobs[place].start < standing.ready }
  claim problem.best(0, standing) == problem.best(first, standing)

  if first > 0 { early_jobs_add_nothing(problem, first - 1, standing) }
}

proof fn more_room_gains_more(problem: Problem, place: Int, worse: Standing, better: Standing) {
  require worse.run_ends == better.run_ends, worse.rested == better.rested
  require worse.ready >= better.ready, worse.room.is_within(better.room)
  decreases problem.jobs.size - place
  claim problem.best(place, worse) <= problem.best(place, better)

  if not 0 <= place < problem.jobs.size { return }
  job = problem.jobs[place]
  more_room_gains_more(problem, place + 1, worse, better)
  if problem.room_for(worse, job) is some(less)
      and problem.room_for(better, job) is some(more)
      and problem.allowances.after(less, job) is some(less_next)
      and problem.allowances.after(more, job) is some(more_next) {
    more_room_gains_more(
      problem,
      place + 1,
      problem.standing_after(job, less_next),
      problem.standing_after(job, more_next),
    )
  }
}

spec fn Price.is_gained_by(self, regret: Int, rival: Job, job: Job) -> Bool {
  rival.can_replace(job)
    and 0 <= regret
    and regret == @exact_gain(rival.score, rival.length) - @exact_gain(job.score, job.length)
}

spec fn Problem.is_rival(self, rival: Int, place: Int, regret: Int) -> Bool {
  0 <= place < rival < @jobs.size
    and @jobs[rival].day() == @jobs[place].day()
    and @price.is_gained_by(regret, @jobs[rival], @jobs[place])
}

spec fn Problem.has_rival(self, place: Int, regret: Int) -> Bool {
  any rival in 0..@jobs.size { @is_rival(rival, place, regret) }
}

proof fn rival_gains_more(problem: Problem, rival: Int, place: Int, regret: Int, room: Room) {
  require are_in_order(problem.jobs), problem.is_rival(rival, place, regret)
  require room.is_within(problem.allowances.most)
  claim if problem.best_with(place, room) is some(gain) {
    problem.best_with(rival, room) is some(more) and more >= gain + regret
  }

  if problem.allowances.after(room, problem.jobs[place]) is some(less)
      and problem.allowances.after(room, problem.jobs[rival]) is some(more) {
    worse = problem.standing_after(problem.jobs[place], less)
    early_jobs_add_nothing(problem, place + 1, worse)
    more_room_gains_more(
      problem,
      rival + 1,
      worse,
      problem.standing_after(problem.jobs[rival], more),
    )
  }
}
