// Why a valid schedule is one answer to the easier problem, and loses nothing by the price.
part of ceiling

// What the schedule gains from this day on, with the bonuses for its bookings.
spec fn Ceiling.gain_from(self, pattern: Pattern, day: Int) -> Int {
  shifts = pattern.shifts
  @price.exact_gain(
    rules.score(shifts, shifts.size) - rules.score(shifts, day) + (@bonuses.get(day) else 0),
    rules.worked(shifts, shifts.size) - rules.worked(shifts, day),
  )
}

// The standing allows whatever the state does, at the start of this day.
spec fn Ceiling.allows_as_much(self, standing: Standing, state: State, day: Int) -> Bool {
  room = room_in(state, @allowances.cost)
  standing.ready <= state.ready
    and standing.room.is_within(@allowances.most)
    and if standing.run_ends == (day + 1) * day_minutes {
      room.is_within(standing.room)
        and (standing.rested == (day + 1) * day_minutes
          or (standing.rested == (day + max(@limits.days_off, 1)) * day_minutes
            and (state.owes_break or moves.has_no_offers(@month, day))))
    } else {
      standing.run_ends <= day * day_minutes
        and room.is_within(@problem().fresh_room(standing.room))
        and (min(standing.rested, month_minutes) <= state.ready or moves.has_no_offers(@month, day))
    }
}

// The regret of the offer that the schedule takes on this day.
spec fn Ceiling.regret_on(self, pattern: Pattern, day: Int) -> Int {
  if not 0 <= day < min(@places.size, pattern.choices.size) { return 0 }
  place = @places[day].get(pattern.choices[day] - 1) else return 0
  @regrets.get(place) else 0
}

proof fn shift_is_allowed(
  ceiling: Ceiling,
  standing: Standing,
  state: State,
  day: Int,
  index: Int,
  next: State,
) {
  spec problem = ceiling.problem()

  require ceiling.is_laid_out(),
    0 <= day < ceiling.days.size,
    0 <= index < ceiling.days[day].shifts.size
  require ceiling.allows_as_much(standing, state, day),
    ceiling.days[day].next(state, index + 1) == next

  claim ceiling.jobs.get(ceiling.places[day][index]) is some(job)
    and job.day() == day
    and problem.room_for(standing, job) is some(room)
    and room.is_within(ceiling.allowances.most)
    and ceiling.allowances.after(room, job) is some(left)
    and ceiling.allows_as_much(problem.standing_after(job, left), next, day + 1)
}

// Taking a job gains no more than the best does, even with the job's regret.
proof fn job_is_no_better(
  ceiling: Ceiling,
  standing: Standing,
  place: Int,
  day: Int,
  room: Room,
  left: Room,
) {
  spec problem = ceiling.problem()
  spec job = ceiling.jobs[place]

  require are_in_order(ceiling.jobs),
    ceiling.is_solved_from(0),
    0 <= place < ceiling.jobs.size == ceiling.regrets.size
  require job.day() == day,
    standing.run_ends == (day + 1) * day_minutes or standing.run_ends <= day * day_minutes
  require problem.room_for(standing, job) == room, room.is_within(ceiling.allowances.most)
  require ceiling.allowances.after(room, job) == left

  spec regret = ceiling.regrets[place]
  claim regret >= 0
  claim ceiling.price.exact_gain(job.score, job.length)
      + problem.best(0, problem.standing_after(job, left))
      + regret
    <= problem.best(0, standing)

  early_jobs_add_nothing(problem, place + 1, problem.standing_after(job, left))
  best_is_at_least(problem, 0, standing, place)
  if range_list(0, ceiling.jobs.size).find_where(other => problem.is_rival(other, place, regret))
      is some(rival) {
    rival_gains_more(problem, rival, place, regret, room)
    best_is_at_least(problem, 0, standing, rival)
  }
}

proof fn gains_no_more(
  ceiling: Ceiling,
  pattern: Pattern,
  day: Int,
  standing: Standing,
  regret_day: Int,
) {
  require ceiling.is_laid_out(),
    ceiling.is_solved_from(0),
    pattern.is_valid(ceiling.month),
    0 <= day <= ceiling.days.size
  require state_after(ceiling.month, ceiling.days, pattern.choices, day) is some(state)
    and ceiling.allows_as_much(standing, state, day)
  decreases ceiling.days.size - day

  claim ceiling.gain_from(pattern, day)
      + (if regret_day >= day { ceiling.regret_on(pattern, regret_day) } else { 0 })
    <= ceiling.problem().best(0, standing)

  if day == ceiling.days.size { return }
  problem = ceiling.problem()
  moves.has_state(ceiling.month, ceiling.days, pattern, day + 1)
  if state_after(ceiling.month, ceiling.days, pattern.choices, day) is some(state)
      and state_after(ceiling.month, ceiling.days, pattern.choices, day + 1) is some(next) {
    index = pattern.choices[day] - 1
    if index < 0 {
      gains_no_more(ceiling, pattern, day + 1, standing, regret_day)
      prove ceiling.gain_from(pattern, day) == ceiling.gain_from(pattern, day + 1)
    } else {
      shift_is_allowed(ceiling, standing, state, day, index, next)
      place = ceiling.places[day][index]
      job = ceiling.jobs[place]
      job_is_the_offer(ceiling, pattern, day)
      if problem.room_for(standing, job) is some(room)
          and ceiling.allowances.after(room, job) is some(left) {
        gains_no_more(ceiling, pattern, day + 1, problem.standing_after(job, left), regret_day)
        job_is_no_better(ceiling, standing, place, day, room, left)
      }
    }
  }
}

proof fn job_is_the_offer(ceiling: Ceiling, pattern: Pattern, day: Int) {
  require ceiling.is_laid_out(),
    pattern.is_of(ceiling.month),
    0 <= day < ceiling.days.size,
    pattern.choices[day] > 0

  spec job = ceiling.jobs[ceiling.places[day][pattern.choices[day] - 1]]
  claim ceiling.gain_from(pattern, day)
    == ceiling.price.exact_gain(job.score, job.length) + ceiling.gain_from(pattern, day + 1)

  prove rules.score(pattern.shifts, day + 1) - ceiling.bonuses[day + 1]
    == rules.score(pattern.shifts, day) - ceiling.bonuses[day] + job.score
  prove rules.worked(pattern.shifts, day + 1) == rules.worked(pattern.shifts, day) + job.length
}

spec fn Ceiling.exact_total(self, day: Int, score: Int, worked: Int, gain: Int) -> Int {
  target = if @price.points > 0 { @limits.max_worked } else { @limits.min_worked }
  @price.exact_gain(score - (@bonuses.get(day) else 0), worked - target) + gain
}

// The refund for the target hours is at least what a valid schedule pays for its minutes.
proof fn price_loses_nothing(
  ceiling: Ceiling,
  pattern: Pattern,
  day: Int,
  state: State,
  score: Int,
  gain: Int,
) {
  require moves.are_of(ceiling.month, ceiling.days), ceiling.limits == ceiling.month.limits
  require pattern.is_valid(ceiling.month), 0 <= day <= ceiling.days.size
  require state_after(ceiling.month, ceiling.days, pattern.choices, day) == state
  require score >= rules.score(pattern.shifts, day), gain >= ceiling.gain_from(pattern, day)
  claim ceiling.is_above(ceiling.exact_total(day, score, state.worked, gain), pattern)

  moves.has_state(ceiling.month, ceiling.days, pattern, day)
  later = rules.worked(pattern.shifts, pattern.shifts.size) - rules.worked(pattern.shifts, day)
  prove ceiling.limits.min_worked <= state.worked + later <= ceiling.limits.max_worked
}

proof fn room_only_shrinks(ceiling: Ceiling, choices: [Int], day: Int) {
  require moves.are_of(ceiling.month, ceiling.days)

  spec limits = ceiling.month.limits
  claim if state_after(ceiling.month, ceiling.days, choices, day) is some(state) {
    state.nights_left <= limits.nights
      and state.days_in_row_left <= limits.days_in_row
      and state.nights_in_row_left <= limits.nights_in_row
  }

  if day > 0 { room_only_shrinks(ceiling, choices, day - 1) }
}

spec fn Ceiling.exact_opening_gain(self) -> Int {
  room = @opening.room
  in_run = (@blocks.get(@opening.same_run) else 0) + @allowances.index(room)
  fresh = (@blocks.get(@opening.after_break) else 0) + room.nights
  max(gain_at(@gains, if room.days_in_row == 0 { 0 } else { in_run }), gain_at(@gains, fresh))
}

// For a worker at the start of the month.
proof fn opening_gain_is_enough(ceiling: Ceiling, pattern: Pattern, regret_day: Int) {
  require ceiling.is_laid_out(), ceiling.is_solved_from(0), pattern.is_valid(ceiling.month)
  claim ceiling.gain_from(pattern, 0) + ceiling.regret_on(pattern, regret_day)
    <= ceiling.exact_opening_gain()

  problem = ceiling.problem()
  first = moves.first_state(ceiling.month)
  opening = ceiling.opening
  standing = Standing {
    ready: first.ready,
    run_ends: day_minutes,
    rested: first_break_ends(first, ceiling.limits.days_off),
    room: opening.room,
  }

  gains_no_more(ceiling, pattern, 0, standing, regret_day)
  prove bounds_day(problem, ceiling.gains, ceiling.blocks[opening.same_run], opening.same_run)
  best_is_at_most(problem, 0, standing, ceiling.exact_opening_gain())
}

// For a worker whose next shift begins a run.
proof fn fresh_gain_is_enough(
  ceiling: Ceiling,
  pattern: Pattern,
  day: Int,
  state: State,
  first: Int,
) {
  require ceiling.is_laid_out(),
    ceiling.is_solved_from(0),
    pattern.is_valid(ceiling.month),
    0 <= day <= ceiling.days.size
  require state_after(ceiling.month, ceiling.days, pattern.choices, day) == state
  require is_first_from(ceiling.jobs, state.ready, first)
  claim ceiling.gain_from(pattern, day) <= gain_at(
    ceiling.gains,
    ceiling.blocks[first] + room_in(state, ceiling.allowances.cost).nights,
  )

  room = room_in(state, ceiling.allowances.cost)
  standing = Standing { ready: state.ready, run_ends: 0, rested: 0, room }
  room_only_shrinks(ceiling, pattern.choices, day)
  gains_no_more(ceiling, pattern, day, standing, -1)
  best_is_at_most(
    ceiling.problem(),
    0,
    standing,
    gain_at(ceiling.gains, ceiling.blocks[first] + room.nights),
  )
}

// For a worker who has just taken a job.
proof fn gain_after_covers(ceiling: Ceiling, pattern: Pattern, day: Int, state: State, gain: Int) {
  require ceiling.is_laid_out(),
    ceiling.is_solved_from(0),
    pattern.is_valid(ceiling.month),
    0 <= day < ceiling.days.size
  require pattern.choices[day] > 0,
    state_after(ceiling.month, ceiling.days, pattern.choices, day + 1) == state

  spec place = ceiling.places[day][pattern.choices[day] - 1]
  spec job = ceiling.jobs[place]
  spec room = room_in(state, ceiling.allowances.cost)

  require gain >= gain_at(ceiling.gains, (ceiling.blocks.get(job.after_break) else 0) + room.nights)
  require room.days_in_row == 0
    or gain >= gain_at(
      ceiling.gains,
      (ceiling.blocks.get(job.same_run) else 0) + ceiling.allowances.index(room),
    )

  claim ceiling.gain_from(pattern, day + 1) <= gain

  standing = ceiling.problem().standing_after(job, room)
  room_only_shrinks(ceiling, pattern.choices, day + 1)
  prove job.is_like(Job(ceiling.days[day].shifts[pattern.choices[day] - 1])), job.day() == day
  gains_no_more(ceiling, pattern, day + 1, standing, -1)
  early_jobs_add_nothing(ceiling.problem(), place + 1, standing)
  gain_after_is_enough(ceiling, place, room, gain)
}
