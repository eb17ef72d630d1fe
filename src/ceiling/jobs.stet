// Lays out the month's shifts as one list of jobs, and links each to those that could follow it.
part of ceiling

// It's more than any two schedules' scores can differ by, so skipping a booking never pays.
const bonus = 1 << 37

inline fn bonus_if(is_booked: Bool) -> Int {
  if is_booked { bonus } else { 0 }
}

// A shift, and where the next one is looked for. Those are places in the list of jobs, which is in
// the order of their starts. The end of the list stands for no shift.
data Job {
  start: Minutes,
  length: ShiftLength,
  score: Int,  // with any bonus
  is_night: Bool,
  ready_after: Minutes,
  same_day: Size = 0,     // the next job, if it's on this one's day
  same_run: Size = 0,     // the first that could be worked tomorrow
  after_break: Size = 0,  // the first that could begin another run
}

inline fn Job.new(shift: Shift) -> Job {
  Job {
    start: shift.start,
    length: shift.length,
    score: shift.score + bonus_if(shift.is_booked),
    is_night: shift.is_night,
    ready_after: shift.ready_after,
  }
}

inline fn Job.day(self) -> Int { @start / day_minutes }

fn list_bonuses(days: [Moves]) -> List<Int> {
  claim are_bonuses(result, days)

  var bonuses = List.filled(days.size + 1, 0)
  for day in reverse 0..days.size {
    bonuses[day] = bonuses[day + 1] + bonus_if(days[day].is_booked)
  }

  bonuses
}

fn list_jobs(days: [Moves]) -> (List<Job>, List<List<Size>>) {
  proved require are_in_their_days(days)
  claim are_in_order(result.0), result.1.size == days.size
  claim every day in 0..days.size { are_placed(result.0, result.1[day], days[day].shifts) }

  var jobs = List<Job>(), places = List<List<Size>>()
  for day, moves in days {
    invariant every job in jobs { job.start < day * day_minutes }

    places.push(add_jobs(edit jobs, moves.shifts))
  }

  (jobs, places)
}

// Adds a day's shifts in the order of their starts, and returns the place of each.
fn add_jobs(edit jobs: List<Job>, shifts: [Shift]) -> List<Size> {
  spec first = old jobs.size
  claim jobs.size == first + shifts.size, jobs[..first] == old jobs
  claim are_placed(jobs, result, shifts)
  claim every place in first..jobs.size {
    any shift in shifts { jobs[place] == Job(shift) }
  }

  claim every later in first..jobs.size {
    every place in first..later { jobs[place].start <= jobs[later].start }
  }

  order = shifts.sorted_indexes((a, b) => a.start < b.start)
  var places = List<Size>.filled(shifts.size, 0)
  for rank, index in order {
    invariant jobs.size == first + rank, jobs[..first] == old jobs, places.size == shifts.size
    invariant every done in 0..rank {
      places[order[done]] == first + done and jobs[first + done] == Job(shifts[order[done]])
    }

    places[index] = jobs.size
    jobs.push(Job(shifts[index]))
  }

  places
}

fn link_jobs(jobs: [Job], days_off: Days) -> List<Job> {
  proved require are_in_order(jobs)
  claim result.size == jobs.size
  claim every place in 0..jobs.size { result[place].is_like(jobs[place]) }
  claim are_in_order(result), every place in 0..jobs.size { is_linked(result, place, days_off) }

  List.filled_by(jobs.size, place => {
    job = jobs[place]
    ready = first_from(jobs, job.ready_after)
    Job {
      ..job,
      same_day: if jobs.get(place + 1)?.day() == job.day() { place + 1 } else { jobs.size },
      same_run: if job.ready_after < (job.day() + 2) * day_minutes { ready } else { jobs.size },
      after_break: max(ready, first_from(jobs, (job.day() + 1 + max(days_off, 1)) * day_minutes)),
    }
  })
}

inline fn first_from(jobs: [Job], time: Int) -> Size {
  claim if are_in_order(jobs) { is_first_from(jobs, time, result) }

  jobs.partition_point(job => job.start < time)
}

// The room that last month leaves, and where the first shift is looked for, as after a job.
data Opening { room: Room, same_run: Size, after_break: Size }

fn Opening.new(first: State, cost: Room, jobs: [Job], days_off: Days) -> Opening {
  ready = first_from(jobs, first.ready)
  Opening {
    room: room_in(first, cost),
    same_run: if jobs.get(ready)?.day() == 0 { ready } else { jobs.size },
    after_break: max(ready, first_from(jobs, first_break_ends(first, days_off))),
  }
}

// If the month begins with a day off.
fn first_break_ends(first: State, days_off: Days) -> Int {
  if first.owes_break { max(days_off, 1) * day_minutes } else { day_minutes }
}
