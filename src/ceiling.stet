// A score that no way of finishing a history can beat, and that the best way usually comes close
// to.
//
// It solves an easier problem, which has no target hours. In place of the target, each minute
// worked costs a price, and the minutes that the target allows are refunded at the same price. No
// valid schedule loses by that, so any price gives a true ceiling. This is known as Lagrangian
// relaxation.
//
// Nor does the easier problem have bookings. Each earns a bonus instead, which is taken off again,
// since every valid schedule earns them all.
part proofs/ceiling, proofs/relaxation, proofs/valid_gains

import ./month { Days, Limits, Minutes, Month, ShiftLength, day_minutes, month_minutes }
import ./moves { Moves, Shift, state_after }
import ./rules { Pattern }
import ./state { State }

// It's more than any two schedules' scores can differ by, so skipping a booking never pays.
const bonus = 1 << 37

inline fn bonus_if(is_booked: Bool) -> Int {
  if is_booked { bonus } else { 0 }
}

// This many points for this many minutes. Gains are multiplied by `minutes`, to keep them whole.
data Price { points: Int, minutes: Minutes }

// A shift, and where the next one is looked for. Those are places in the list of jobs, which is in
// the order of their starts. The end of the list stands for no shift.
data Job {
  start: Minutes,
  length: ShiftLength,
  score: Int,  // with any bonus
  is_night: Bool,
  ready_after: Minutes,
  same_day: Size = 0,     // the next job, if it's on this one's day
  same_run: Size = 0,     // the first that could be worked tomorrow
  after_break: Size = 0,  // the first that could begin another run
}

// What's left of the limits on days and nights, or what a shift uses of them.
data Room { days_in_row: Days, nights_in_row: Days, nights: Days }

// A limit that can't be reached stays at 1 and is never used up, which saves a dimension of gains.
data Allowances { most: Room, cost: Room }
  where cost.days_in_row <= 1 and cost.nights_in_row <= 1 and cost.nights <= 1

fn Allowances.new(limits: Limits, first: State, days: Size) -> Allowances {
  claim result.most == room_in(moves.rested_state(limits), result.cost)

  days_in_row = Int(first.days_in_row_left < days)
  nights = Int(limits.nights < days)
  nights_in_row = Int(first.nights_in_row_left < min(min(limits.days_in_row, limits.nights), days))
  cost = Room { days_in_row, nights_in_row, nights }
  Allowances { most: room_in(moves.rested_state(limits), cost), cost }
}

inline fn room_in(state: State, cost: Room) -> Room {
  Room {
    days_in_row: if cost.days_in_row == 0 { 1 } else { state.days_in_row_left },
    nights_in_row: if cost.nights_in_row == 0 { 1 } else { state.nights_in_row_left },
    nights: if cost.nights == 0 { 1 } else { state.nights_left },
  }
}

// Returns none if there's no room for the job.
inline fn Allowances.after(self, room: Room, job: Job) -> Room? {
  if room.days_in_row == 0 { return none }
  days_in_row = room.days_in_row - @cost.days_in_row
  if not job.is_night {
    return Room { ..room, days_in_row, nights_in_row: @most.nights_in_row }
  }

  if room.nights_in_row == 0 or room.nights == 0 { return none }
  Room {
    days_in_row,
    nights_in_row: room.nights_in_row - @cost.nights_in_row,
    nights: room.nights - @cost.nights,
  }
}

// Each place has a block of gains, with one for each Room. It's the most that can be gained by
// going on with a job from that place to the end of its day, or else by stopping. The rooms with no
// days left have no use for theirs, so the first few hold the gains of a new run, for each number
// of nights. That may begin with any job from the place on.
inline fn Allowances.index(self, room: Room) -> Int {
  (room.days_in_row * (@most.nights_in_row + 1) + room.nights_in_row) * (@most.nights + 1)
    + room.nights
}

inline fn Allowances.block_size(self) -> Size { @index(@most) + 1 }

// The room that last month leaves, and where the first shift is looked for, as after a job.
data Opening { room: Room, same_run: Size, after_break: Size }

fn Opening.new(first: State, cost: Room, jobs: [Job], days_off: Days) -> Opening {
  ready = first_from(jobs, first.ready)
  Opening {
    room: room_in(first, cost),
    same_run: if jobs.get(ready)?.day() == 0 { ready } else { jobs.size },
    after_break: max(ready, first_from(jobs, first_break_ends(first, days_off))),
  }
}

// If the month begins with a day off.
fn first_break_ends(first: State, days_off: Days) -> Int {
  if first.owes_break { max(days_off, 1) * day_minutes } else { day_minutes }
}

pub type Ceiling {
  limits: Limits,
  allowances: Allowances,
  jobs: List<Job>,
  places: List<List<Size>>,  // of each day's offers
  bonuses: List<Int>,        // from each day on
  opening: Opening,
  price: Price = free,
  blocks: List<Size>,  // where each place's gains begin
  gains: List<Int>,
  regrets: List<Int>,  // for each job, what could always be gained by taking another in its place
  month: ProofOnly<Month>,
  days: ProofOnly<List<Moves>>,
}

// It has been worked out for this month and its moves.
pub spec fn Ceiling.is_for(self, month: Month, days: [Moves]) -> Bool {
  @is_sound() and identical(@month, month) and identical(@days, days)
}

// The most memory that a month's gains take, which is a block for each time at which jobs start.
pub fn bytes_for(month: Month, days: [Moves]) -> Int {
  claim result >= 0

  allowances = Allowances(month.limits, moves.first_state(month), days.size)
  starts = days.sum(day => Set.of(day.shifts.map(shift => shift.start)).size)
  (starts + 1) * 8 * allowances.block_size()
}

pub fn Ceiling.new(month: Month, days: [Moves]) -> Ceiling {
  proved require moves.are_of(month, days)
  claim result.is_for(month, days)

  limits = month.limits
  proof shifts_are_in_their_days(month, days)
  (unlinked, places) = list_jobs(days)
  jobs = link_jobs(unlinked, limits.days_off)
  first = moves.first_state(month)
  allowances = Allowances(limits, first, days.size)
  var ceiling = Ceiling {
    limits,
    allowances,
    bonuses: list_bonuses(days),
    opening: Opening(first, allowances.cost, jobs, limits.days_off),
    blocks: List.filled(jobs.size + 1, 0),
    regrets: List.filled(jobs.size, 0),
    gains: List.filled(bytes_for(month, days) / 8, 0),
    jobs,
    places,
    month: proof_only(month),
    days: proof_only(days),
  }

  ceiling.find_price()
  ceiling
}

fn list_bonuses(days: [Moves]) -> List<Int> {
  claim are_bonuses(result, days)

  var bonuses = List.filled(days.size + 1, 0)
  for day in reverse 0..days.size {
    bonuses[day] = bonuses[day + 1] + bonus_if(days[day].is_booked)
  }

  bonuses
}

fn list_jobs(days: [Moves]) -> (List<Job>, List<List<Size>>) {
  proved require are_in_their_days(days)
  claim are_in_order(result.0), result.1.size == days.size
  claim every day in 0..days.size { are_placed(result.0, result.1[day], days[day].shifts) }

  var jobs = List<Job>(), places = List<List<Size>>()
  for day, moves in days {
    invariant every job in jobs { job.start < day * day_minutes }

    places.push(add_jobs(edit jobs, moves.shifts))
  }

  (jobs, places)
}

// Adds a day's shifts in the order of their starts, and returns the place of each.
fn add_jobs(edit jobs: List<Job>, shifts: [Shift]) -> List<Size> {
  spec first = old jobs.size
  claim jobs.size == first + shifts.size, jobs[..first] == old jobs
  claim are_placed(jobs, result, shifts)
  claim every place in first..jobs.size {
    any shift in shifts { jobs[place] == Job(shift) }
  }

  claim every later in first..jobs.size {
    every place in first..later { jobs[place].start <= jobs[later].start }
  }

  order = shifts.sorted_indexes((a, b) => a.start < b.start)
  var places = List<Size>.filled(shifts.size, 0)
  for rank, index in order {
    invariant jobs.size == first + rank, jobs[..first] == old jobs, places.size == shifts.size
    invariant every done in 0..rank {
      places[order[done]] == first + done and jobs[first + done] == Job(shifts[order[done]])
    }

    places[index] = jobs.size
    jobs.push(Job(shifts[index]))
  }

  places
}

inline fn Job.new(shift: Shift) -> Job {
  Job {
    start: shift.start,
    length: shift.length,
    score: shift.score + bonus_if(shift.is_booked),
    is_night: shift.is_night,
    ready_after: shift.ready_after,
  }
}

inline fn Job.day(self) -> Int { @start / day_minutes }

fn link_jobs(jobs: [Job], days_off: Days) -> List<Job> {
  proved require are_in_order(jobs)
  claim result.size == jobs.size
  claim every place in 0..jobs.size { result[place].is_like(jobs[place]) }
  claim are_in_order(result), every place in 0..jobs.size { is_linked(result, place, days_off) }

  List.filled_by(jobs.size, place => {
    job = jobs[place]
    ready = first_from(jobs, job.ready_after)
    Job {
      ..job,
      same_day: if jobs.get(place + 1)?.day() == job.day() { place + 1 } else { jobs.size },
      same_run: if job.ready_after < (job.day() + 2) * day_minutes { ready } else { jobs.size },
      after_break: max(ready, first_from(jobs, (job.day() + 1 + max(days_off, 1)) * day_minutes)),
    }
  })
}

inline fn first_from(jobs: [Job], time: Int) -> Size {
  claim if are_in_order(jobs) { is_first_from(jobs, time, result) }

  jobs.partition_point(job => job.start < time)
}

// Returns the ceiling at a price that's lower by about one part in this many.
pub fn Ceiling.at_lower_price(self, parts: Int) -> Ceiling {
  proved require @is_sound()

  var other = copy self
  _ = other.solve(Price { ..@price, points: @price.points - max(@price.points.abs() / parts, 1) })
  other
}

pub fn Ceiling.bytes(self) -> Size { 8 * @gains.size }

// Ceilings are counted in parts of a point, which saves a division for each move.
pub fn Ceiling.parts_per_point(self) -> Int {
  claim if @is_sound() { result > 0 }

  @price.minutes
}

// No valid schedule scores more.
pub fn Ceiling.of_month(self) -> Int {
  claim if @is_sound() { @is_above_all(result) }

  spec gain = @exact_opening_gain()
  prove every pattern: Pattern {
    if @is_sound() and pattern.is_valid(@month) { @is_above(@exact_total(0, 0, 0, gain), pattern) }
  } by {
    opening_gain_is_enough(self, pattern, -1)
  }

  @total(0, 0, 0, @opening_gain())
}

pub spec fn Ceiling.is_above(self, reach: Int, pattern: Pattern) -> Bool {
  reach >= pattern.score() * @parts_per_point()
}

pub spec fn Ceiling.is_above_all(self, reach: Int) -> Bool {
  every pattern: Pattern {
    if pattern.is_valid(@month) { @is_above(reach, pattern) }
  }
}

// The valid schedule makes this choice on this day, and then has this state and at most this score.
pub spec fn Ceiling.leads_to(
  self,
  pattern: Pattern,
  day: Int,
  choice: Int,
  state: State,
  score: Int,
) -> Bool {
  pattern.is_valid(@month)
    and pattern.choices.get(day) == choice
    and state_after(@month, @days, pattern.choices, day + 1) == state
    and rules.score(pattern.shifts, day + 1) <= score
}

// No valid schedule scores more, if it begins with a history whose choice on this day left it with
// this state and score.
pub inline fn Ceiling.after(self, day: Size, choice: Size, state: State, score: Int) -> Int {
  claim every pattern: Pattern {
    if @is_sound() and @leads_to(pattern, day, choice, state, score) { @is_above(result, pattern) }
  }

  room = room_in(state, @allowances.cost)
  gain = if choice == 0 {
    @fresh_gain(first_from(@jobs, state.ready), room)
  } else {
    @gain_after(@jobs[@places[day][choice - 1]], room)
  }

  prove every pattern: Pattern {
    if @is_sound() and @leads_to(pattern, day, choice, state, score) {
      @is_above(@exact_total(day + 1, score, state.worked, gain), pattern)
    }
  } by {
    if choice == 0 {
      fresh_gain_is_enough(self, pattern, day + 1, state, first_from(@jobs, state.ready))
    } else {
      gain_after_covers(self, pattern, day, state, gain)
    }

    price_loses_nothing(self, pattern, day + 1, state, score, gain)
  }

  @total(day + 1, score, state.worked, gain)
}

// No valid schedule scores more, if it takes the offer that has this index on this day.
pub fn Ceiling.with_offer(self, day: Size, index: Size) -> Int {
  claim every pattern: Pattern {
    if @is_sound() and pattern.is_valid(@month) and pattern.choices.get(day) == index + 1 {
      @is_above(result, pattern)
    }
  }

  spec gain = @exact_opening_gain()
  prove every pattern: Pattern {
    if @is_sound() and pattern.is_valid(@month) {
      @is_above(@exact_total(0, 0, 0, gain - @regret_on(pattern, day)), pattern)
    }
  } by {
    opening_gain_is_enough(self, pattern, day)
  }

  @of_month() - @regrets[@places[day][index]]
}

inline fn Ceiling.total(self, day: Size, score: Int, worked: Minutes, gain: Int) -> Int {
  target = if @price.points > 0 { @limits.max_worked } else { @limits.min_worked }
  @price.gain(score - @bonuses[day], worked - target) + gain
}

inline fn Ceiling.opening_gain(self) -> Int {
  room = @opening.room
  max(@gains[@run_gain_at(@opening.same_run, room)], @fresh_gain(@opening.after_break, room))
}

inline fn Ceiling.gain_after(self, job: Job, room: Room) -> Int {
  max(@gains[@run_gain_at(job.same_run, room)], @fresh_gain(job.after_break, room))
}

// The first block is all zeros, and belongs to the end of the list.
inline fn Ceiling.run_gain_at(self, place: Size, room: Room) -> Int {
  if room.days_in_row == 0 { 0 } else { @blocks[place] + @allowances.index(room) }
}

inline fn Ceiling.fresh_gain(self, place: Size, room: Room) -> Int {
  @gains[@blocks[place] + room.nights]
}

const free = Price { points: 0, minutes: 1 }

// Ignores the scores, and pays for every minute.
const longest = Price { points: -1, minutes: 0 }

// The search for a price may stop anywhere. It seldom needs more than eight rounds.
const max_rounds = 16

data Totals { score: Int = 0, minutes: Int = 0 }

inline fn Price.gain(self, score: Int, minutes: Int) -> Int { score * @minutes - @points * minutes }

// Looks for the price that gives the lowest ceiling. It keeps a schedule on each side of the edge
// of the target, and tries the price at which they tie, until that finds no better schedule.
fn Ceiling.find_price(edit self) {
  proved require @is_laid_out()
  claim @is_sound(), @has_same_problem(old self)

  best = @solve(free)
  if @limits.min_worked <= best.minutes <= @limits.max_worked { return }
  is_over = best.minutes > @limits.max_worked
  edge = if is_over { @limits.max_worked } else { @limits.min_worked - 1 }
  var short = if is_over { Totals {} } else { best }
  var long = if is_over { best } else { @solve(longest) }
  if long.minutes <= edge {
    _ = @solve(free)  // Nothing meets the target.
    return
  }

  for round in 0..max_rounds {
    invariant @is_laid_out(), @has_same_problem(old self), short.minutes <= edge < long.minutes
    invariant round == 0 or @is_sound()

    price = Price { points: long.score - short.score, minutes: long.minutes - short.minutes }
    found = @solve(price)
    if price.gain(found.score, found.minutes) == price.gain(long.score, long.minutes) { return }
    if found.minutes > edge { long = found } else { short = found }
  }
}

// Works out the gains at this price, and returns the totals of a schedule that gains most.
fn Ceiling.solve(edit self, price: Price) -> Totals {
  proved require @is_laid_out()
  claim @is_laid_out(), @has_same_problem(old self), @price == price
  claim @is_solved_from(0)

  @price = price
  var rivals = List<Job>(), last_block = 0
  for place in reverse 0..@jobs.size {
    invariant @is_solved_from(place), @blocks[place] == last_block
    invariant every rival in rivals { is_later_that_day(@jobs, place, rival) }
    invariant rivals.is_empty() or @can_fill(last_block, place)

    spec before = self
    job = @jobs[place]
    if job.same_day == @jobs.size { rivals.clear() }

    regret = price.regret(job, rivals.last_items(max_rivals))

    // Most jobs add nothing to the later ones of their day, and can share their block. Those that
    // start together share one too, since a worker who's ready for one is ready for them all.
    @regrets[place] = max(regret, 0)
    if regret < 0 {
      if rivals.last()?.start != job.start { last_block += @allowances.block_size() }
      rivals.push(job)
      @fill_block(last_block, place)
    }

    @blocks[place] = last_block
    proof if regret >= 0 {
      shares_block(before.problem(), before.gains, last_block, place, regret)
    }

    prove every later in place + 1..@blocks.size {
      bounds(@problem(), @gains, @blocks[later], later)
    } by {
      if regret < 0 and @blocks[later] == last_block {
        bounds_later_jobs(@problem(), @gains, last_block, place, later)
      } else {
        stays_bound(@problem(), before.gains, @gains, @blocks[later], later)
      }
    }
  }

  @best_totals()
}

// The most that a rival gains over the job, among those that can replace it. It's -1 if none does
// as well.
inline fn Price.regret(self, job: Job, rivals: [Job]) -> Int {
  claim result == -1 or any rival in rivals { @is_gained_by(result, rival, job) }

  var regret = -1
  for rival in rivals {
    difference = @gain(rival.score - job.score, rival.length - job.length)
    regret = max(regret, if rival.can_replace(job) { difference } else { -1 })
  }

  regret
}

// Comparing a job with fewer of the day's later ones is quicker, and only costs a chance to save
// work.
const max_rivals = 16

// Says whether this job, which starts no earlier than the other, rules out nothing that it allows.
inline fn Job.can_replace(self, other: Job) -> Bool {
  (@ready_after <= other.ready_after) & (@is_night <= other.is_night)
}

simd fn Ceiling.fill_block(edit self, block: Size, place: Size) {
  proved require @is_laid_out(), place < @jobs.size, @is_solved_from(place + 1)
  proved require @can_fill(block, place)
  claim identical(self, Ceiling { ..old self, gains: @gains })
  claim are_same_below(old @gains, @gains, block), bounds(@problem(), @gains, block, place)

  spec problem = @problem()
  job = @jobs[place]
  proof links_lead_on(@jobs, place, @limits.days_off)
  allowances = @allowances
  most = allowances.most
  gain = @price.gain(job.score, job.length)
  @gains.copy_items(@blocks[job.same_day], block, allowances.block_size())

  // Each pass handles every number of nights that leaves room for the job.
  least_nights = Int(job.is_night)
  size = most.nights + 1 - least_nights
  for days_in_row in 1..most.days_in_row + 1 {
    for nights_in_row in 0..most.nights_in_row + 1 {
      invariant is_filled(problem, @gains, block, place, days_in_row, nights_in_row)

      room = Room { days_in_row, nights_in_row, nights: least_nights }
      next = allowances.after(room, job) else continue
      (to, in_run) = (allowances.index(room), @run_gain_at(job.same_run, next))
      fresh = @blocks[job.after_break] + next.nights
      spec earlier = @gains
      @gains.edit_split(block, (edit later, edit own) => {
        raise(
          edit own[to..to + size],
          gain,
          later[in_run..in_run + size],
          later[fresh..fresh + size],
        )
      })

      proof fills_rooms(old self, earlier, @gains, block, place, room, next)
    }
  }

  proof bounds_the_day(old self, @gains, block, place)
  spec filled = @gains
  @start_runs(block, place)
  proof bounds_new_runs(old self, filled, @gains, block, place)
}

inline fn raise(edit best: [Int], gain: Int, in_run: [Int], fresh: [Int]) {
  require in_run.size == best.size, fresh.size == best.size
  claim best.size == old best.size
  claim every i in 0..best.size {
    best[i] == max((old best)[i], gain + max(in_run[i], fresh[i]))
  }

  for i in 0..best.size { best[i] = max(best[i], gain + max(in_run[i], fresh[i])) }
}

inline fn Ceiling.start_runs(edit self, block: Size, place: Size) {
  proved require place + 1 < @blocks.size
  proved require @blocks[place + 1] == block
    or @blocks[place + 1] + @allowances.block_size() <= block
  claim identical(self, Ceiling { ..old self, gains: @gains })
  claim has_runs(
    @allowances,
    old @gains,
    @gains,
    block,
    @blocks[place + 1],
    @allowances.most.nights + 1,
  )

  most = @allowances.most
  for nights in 0..most.nights + 1 {
    room = Room { ..most, nights }
    today = @gains[block + @allowances.index(room)]
    @gains[block + nights] = max(today, @fresh_gain(place + 1, room))
  }
}

// Goes through the jobs in order, and takes each that leaves just the gain that's still to be had.
fn Ceiling.best_totals(self) -> Totals {
  most = @allowances.most
  var totals = Totals {}, room = @opening.room, left = @opening_gain()
  var same_run = @opening.same_run, after_break = @opening.after_break
  for place, job in @jobs {
    if place >= after_break {
      room = Room { ..most, nights: room.nights }
    } else if place == same_run {
      same_run = job.same_day
    } else {
      continue
    }

    next = @allowances.after(room, job) else continue
    gain = @price.gain(job.score, job.length)
    if gain + @gain_after(job, next) != left { continue }
    totals = Totals { score: totals.score + job.score, minutes: totals.minutes + job.length }
    (room, left, same_run, after_break) = (next, left - gain, job.same_run, job.after_break)
  }

  totals
}
