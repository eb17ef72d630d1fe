// Works out the most that can be gained from each job on, at one price, and keeps it in blocks.
part of ceiling

// What's left of the limits on days and nights, or what a shift uses of them.
data Room { days_in_row: Days, nights_in_row: Days, nights: Days }

// A limit that can't be reached stays at 1 and is never used up, which saves a dimension of gains.
data Allowances { most: Room, cost: Room }
  where cost.days_in_row <= 1 and cost.nights_in_row <= 1 and cost.nights <= 1

fn Allowances.new(limits: Limits, first: State, days: Size) -> Allowances {
  claim result.most == room_in(moves.rested_state(limits), result.cost)

  days_in_row = Int(first.days_in_row_left < days)
  nights = Int(limits.nights < days)
  nights_in_row = Int(first.nights_in_row_left < min(min(limits.days_in_row, limits.nights), days))
  cost = Room { days_in_row, nights_in_row, nights }
  Allowances { most: room_in(moves.rested_state(limits), cost), cost }
}

inline fn room_in(state: State, cost: Room) -> Room {
  Room {
    days_in_row: if cost.days_in_row == 0 { 1 } else { state.days_in_row_left },
    nights_in_row: if cost.nights_in_row == 0 { 1 } else { state.nights_in_row_left },
    nights: if cost.nights == 0 { 1 } else { state.nights_left },
  }
}

// Returns none if there's no room for the job.
inline fn Allowances.after(self, room: Room, job: Job) -> Room? {
  if room.days_in_row == 0 { return none }
  days_in_row = room.days_in_row - @cost.days_in_row
  if not job.is_night {
    return Room { ..room, days_in_row, nights_in_row: @most.nights_in_row }
  }

  if room.nights_in_row == 0 or room.nights == 0 { return none }
  Room {
    days_in_row,
    nights_in_row: room.nights_in_row - @cost.nights_in_row,
    nights: room.nights - @cost.nights,
  }
}

// Each place has a block of gains, with one for each Room. It's the most that can be gained by
// going on with a job from that place to the end of its day, or else by stopping. The rooms with no
// days left have no use for theirs, so the first few hold the gains of a new run, for each number
// of nights. That may begin with any job from the place on.
inline fn Allowances.index(self, room: Room) -> Int {
  (room.days_in_row * (@most.nights_in_row + 1) + room.nights_in_row) * (@most.nights + 1)
    + room.nights
}

inline fn Allowances.block_size(self) -> Size { @index(@most) + 1 }

inline fn Ceiling.opening_gain(self) -> Int {
  room = @opening.room
  max(@gains[@run_gain_at(@opening.same_run, room)], @fresh_gain(@opening.after_break, room))
}

inline fn Ceiling.gain_after(self, job: Job, room: Room) -> Int {
  max(@gains[@run_gain_at(job.same_run, room)], @fresh_gain(job.after_break, room))
}

// The first block is all zeros, and belongs to the end of the list.
inline fn Ceiling.run_gain_at(self, place: Size, room: Room) -> Int {
  if room.days_in_row == 0 { 0 } else { @blocks[place] + @allowances.index(room) }
}

inline fn Ceiling.fresh_gain(self, place: Size, room: Room) -> Int {
  @gains[@blocks[place] + room.nights]
}

// Works out the gains at this price, and returns the totals of a schedule that gains most.
fn Ceiling.solve(edit self, price: Price) -> Totals {
  proved require @is_laid_out()
  claim @is_laid_out(), @has_same_problem(old self), @price == price
  claim @is_solved_from(0)

  @price = price
  var rivals = List<Job>(), last_block = 0
  for place in reverse 0..@jobs.size {
    invariant @is_solved_from(place), @blocks[place] == last_block
    invariant every rival in rivals { is_later_that_day(@jobs, place, rival) }
    invariant rivals.is_empty() or @can_fill(last_block, place)

    spec before = self
    job = @jobs[place]
    if job.same_day == @jobs.size { rivals.clear() }

    regret = price.regret(job, rivals.last_items(max_rivals))

    // Most jobs add nothing to the later ones of their day, and can share their block. Those that
    // start together share one too, since a worker who's ready for one is ready for them all.
    @regrets[place] = max(regret, 0)
    if regret < 0 {
      if rivals.last()?.start != job.start { last_block += @allowances.block_size() }
      rivals.push(job)
      @fill_block(last_block, place)
    }

    @blocks[place] = last_block
    proof if regret >= 0 {
      shares_block(before.problem(), before.gains, last_block, place, regret)
    }

    prove every later in place + 1..@blocks.size {
      bounds(@problem(), @gains, @blocks[later], later)
    } by {
      if regret < 0 and @blocks[later] == last_block {
        bounds_later_jobs(@problem(), @gains, last_block, place, later)
      } else {
        stays_bound(@problem(), before.gains, @gains, @blocks[later], later)
      }
    }
  }

  @best_totals()
}

// Comparing a job with fewer of the day's later ones is quicker, and only costs a chance to save
// work.
const max_rivals = 16

// The most that a rival gains over the job, among those that can replace it. It's -1 if none does
// as well.
inline fn Price.regret(self, job: Job, rivals: [Job]) -> Int {
  claim result == -1 or any rival in rivals { @is_gained_by(result, rival, job) }

  var regret = -1
  for rival in rivals {
    difference = @gain(rival.score - job.score, rival.length - job.length)
    regret = max(regret, if rival.can_replace(job) { difference } else { -1 })
  }

  regret
}

// Says whether this job, which starts no earlier than the other, rules out nothing that it allows.
inline fn Job.can_replace(self, other: Job) -> Bool {
  (@ready_after <= other.ready_after) & (@is_night <= other.is_night)
}

simd fn Ceiling.fill_block(edit self, block: Size, place: Size) {
  proved require @is_laid_out(), place < @jobs.size, @is_solved_from(place + 1)
  proved require @can_fill(block, place)
  claim identical(self, Ceiling { ..old self, gains: @gains })
  claim are_same_below(old @gains, @gains, block), bounds(@problem(), @gains, block, place)

  spec problem = @problem()
  job = @jobs[place]
  proof links_lead_on(@jobs, place, @limits.days_off)
  allowances = @allowances
  most = allowances.most
  gain = @price.gain(job.score, job.length)
  @gains.copy_items(@blocks[job.same_day], block, allowances.block_size())

  // Each pass handles every number of nights that leaves room for the job.
  least_nights = Int(job.is_night)
  size = most.nights + 1 - least_nights
  for days_in_row in 1..most.days_in_row + 1 {
    for nights_in_row in 0..most.nights_in_row + 1 {
      invariant is_filled(problem, @gains, block, place, days_in_row, nights_in_row)

      room = Room { days_in_row, nights_in_row, nights: least_nights }
      next = allowances.after(room, job) else continue
      (to, in_run) = (allowances.index(room), @run_gain_at(job.same_run, next))
      fresh = @blocks[job.after_break] + next.nights
      spec earlier = @gains
      @gains.edit_split(block, (edit later, edit own) => {
        raise(
          edit own[to..to + size],
          gain,
          later[in_run..in_run + size],
          later[fresh..fresh + size],
        )
      })

      proof fills_rooms(old self, earlier, @gains, block, place, room, next)
    }
  }

  proof bounds_the_day(old self, @gains, block, place)
  spec filled = @gains
  @start_runs(block, place)
  proof bounds_new_runs(old self, filled, @gains, block, place)
}

inline fn raise(edit best: [Int], gain: Int, in_run: [Int], fresh: [Int]) {
  require in_run.size == best.size, fresh.size == best.size
  claim best.size == old best.size
  claim every i in 0..best.size {
    best[i] == max((old best)[i], gain + max(in_run[i], fresh[i]))
  }

  for i in 0..best.size { best[i] = max(best[i], gain + max(in_run[i], fresh[i])) }
}

inline fn Ceiling.start_runs(edit self, block: Size, place: Size) {
  proved require place + 1 < @blocks.size
  proved require @blocks[place + 1] == block
    or @blocks[place + 1] + @allowances.block_size() <= block
  claim identical(self, Ceiling { ..old self, gains: @gains })
  claim has_runs(
    @allowances,
    old @gains,
    @gains,
    block,
    @blocks[place + 1],
    @allowances.most.nights + 1,
  )

  most = @allowances.most
  for nights in 0..most.nights + 1 {
    room = Room { ..most, nights }
    today = @gains[block + @allowances.index(room)]
    @gains[block + nights] = max(today, @fresh_gain(place + 1, room))
  }
}

// Goes through the jobs in order, and takes each that leaves just the gain that's still to be had.
fn Ceiling.best_totals(self) -> Totals {
  most = @allowances.most
  var totals = Totals {}, room = @opening.room, left = @opening_gain()
  var same_run = @opening.same_run, after_break = @opening.after_break
  for place, job in @jobs {
    if place >= after_break {
      room = Room { ..most, nights: room.nights }
    } else if place == same_run {
      same_run = job.same_day
    } else {
      continue
    }

    next = @allowances.after(room, job) else continue
    gain = @price.gain(job.score, job.length)
    if gain + @gain_after(job, next) != left { continue }
    totals = Totals { score: totals.score + job.score, minutes: totals.minutes + job.length }
    (room, left, same_run, after_break) = (next, left - gain, job.same_run, job.after_break)
  }

  totals
}
