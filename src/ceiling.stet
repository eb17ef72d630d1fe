// A score that no way of finishing a history can beat, and that the best way usually comes close
// to.
//
// It solves an easier problem, which has no target hours. In place of the target, each minute
// worked costs a price, and the minutes that the target allows are refunded at the same price. No
// valid schedule loses by that, so any price gives a true ceiling. This is known as Lagrangian
// relaxation.
import ./month { Days, Limits, Minutes, ShiftLength, day_minutes }
import ./moves { Moves }
import ./state { State }

// This many points for this many minutes. Gains are multiplied by `minutes`, to keep them whole.
data Price { points: Int, minutes: Minutes }

// A shift, and where the next one is looked for. Those are places in the list of jobs, which is in
// the order of their starts. The end of the list stands for no shift.
data Job {
  start: Minutes,
  length: ShiftLength,
  score: i32,
  is_night: Bool,
  ready_after: Minutes,
  same_day: Size,     // the next job, if it's on this one's day
  same_run: Size,     // the first that could be worked tomorrow
  after_break: Size,  // the first that could begin another run
}

// What's left of the limits on days and nights, or what a shift uses of them.
data Room { days_in_row: Days, nights_in_row: Days, nights: Days }

// A limit that can't be reached stays at 1 and is never used up, which saves a dimension of gains.
data Allowances { most: Room, cost: Room }

fn Allowances.new(limits: Limits, days: Size) -> Allowances {
  days_in_row = Int(limits.days_in_row < days)
  nights = Int(limits.nights < days)
  nights_in_row = Int(limits.nights_in_row < min(min(limits.days_in_row, limits.nights), days))
  cost = Room { days_in_row, nights_in_row, nights }
  Allowances { most: room_in(moves.first_state(limits), cost), cost }
}

inline fn room_in(state: State, cost: Room) -> Room {
  Room {
    days_in_row: if cost.days_in_row == 0 { 1 } else { state.days_in_row_left },
    nights_in_row: if cost.nights_in_row == 0 { 1 } else { state.nights_in_row_left },
    nights: if cost.nights == 0 { 1 } else { state.nights_left },
  }
}

// Returns none if there's no room for the job.
inline fn Allowances.after(self, room: Room, job: Job) -> Room? {
  if room.days_in_row == 0 { return none }
  days_in_row = room.days_in_row - @cost.days_in_row
  if not job.is_night {
    return Room { ..room, days_in_row, nights_in_row: @most.nights_in_row }
  }

  if room.nights_in_row == 0 or room.nights == 0 { return none }
  Room {
    days_in_row,
    nights_in_row: room.nights_in_row - @cost.nights_in_row,
    nights: room.nights - @cost.nights,
  }
}

// Each place has a block of gains, with one for each Room. It's the most that can be gained by
// going on with a job from that place to the end of its day, or else by stopping. The rooms with no
// days left have no use for theirs, so the first few hold the gains of a new run, for each number
// of nights. That may begin with any job from the place on.
inline fn Allowances.index(self, room: Room) -> Int {
  (room.days_in_row * (@most.nights_in_row + 1) + room.nights_in_row) * (@most.nights + 1)
    + room.nights
}

inline fn Allowances.block_size(self) -> Size { @index(@most) + 1 }

pub type Ceiling {
  limits: Limits,
  allowances: Allowances,
  jobs: List<Job>,
  places: List<List<Size>>,  // of each day's offers
  price: Price = free,
  blocks: List<Size>,  // where each place's gains begin
  gains: List<Int>,
  regrets: List<Int>,  // for each job, what could always be gained by taking another in its place
}

// The most memory that a month's gains take.
pub fn bytes_for(limits: Limits, days: [Moves]) -> Int {
  (days.sum(moves => moves.shifts.size) + 1) * 8 * Allowances(limits, days.size).block_size()
}

pub fn Ceiling.new(limits: Limits, days: [Moves]) -> Ceiling {
  (jobs, places) = list_jobs(limits, days)
  var ceiling = Ceiling {
    limits,
    allowances: Allowances(limits, days.size),
    blocks: List.filled(jobs.size + 1, 0),
    regrets: List.filled(jobs.size, 0),
    gains: List.filled(bytes_for(limits, days) / 8, 0),
    jobs,
    places,
  }

  ceiling.find_price()
  ceiling
}

fn list_jobs(limits: Limits, days: [Moves]) -> (List<Job>, List<List<Size>>) {
  orders = days.map(moves => moves.shifts.sorted_indexes((a, b) => a.start < b.start))
  var starts = List<Minutes>()
  for day, order in orders {
    for index in order { starts.push(days[day].shifts[index].start) }
  }

  var jobs = List<Job>(), places = List<List<Size>>()
  for day, order in orders {
    var day_places = List<Size>.filled(order.size, 0)
    break_ends = (day + 1 + max(limits.days_off, 1)) * day_minutes
    rested = starts.partition_point(start => start < break_ends)
    for rank, index in order {
      shift = days[day].shifts[index]
      ready = starts.partition_point(start => start < shift.ready_after)
      day_places[index] = jobs.size
      jobs.push(Job {
        start: shift.start,
        length: shift.length,
        score: shift.score,
        is_night: shift.is_night,
        ready_after: shift.ready_after,
        same_day: if rank + 1 < order.size { jobs.size + 1 } else { starts.size },
        same_run: if shift.ready_after < (day + 2) * day_minutes { ready } else { starts.size },
        after_break: max(ready, rested),
      })
    }

    places.push(day_places)
  }

  (jobs, places)
}

// Ceilings are counted in parts of a point, which saves a division for each move.
pub fn Ceiling.parts_per_point(self) -> Int { @price.minutes }

// No valid schedule scores more.
pub fn Ceiling.of_month(self) -> Int { @total(0, 0, @fresh_gain(0, @allowances.most)) }

// No valid schedule scores more, if it begins with a history whose choice on this day left it with
// this state and score.
pub inline fn Ceiling.after(self, day: Size, choice: Size, state: State, score: Int) -> Int {
  room = room_in(state, @allowances.cost)
  gain = if choice == 0 {
    @fresh_gain(@jobs.partition_point(job => job.start < state.ready), room)
  } else {
    @gain_after(@jobs[@places[day][choice - 1]], room)
  }

  @total(score, state.worked, gain)
}

// No valid schedule scores more, if it takes the offer that has this index on this day.
pub fn Ceiling.with_offer(self, day: Size, index: Size) -> Int {
  @of_month() - @regrets[@places[day][index]]
}

inline fn Ceiling.total(self, score: Int, worked: Minutes, gain: Int) -> Int {
  target = if @price.points > 0 { @limits.max_worked } else { @limits.min_worked }
  @price.gain(score, worked - target) + gain
}

inline fn Ceiling.gain_after(self, job: Job, room: Room) -> Int {
  max(@gains[@run_gain_at(job, room)], @fresh_gain(job.after_break, room))
}

// The first block is all zeros, and belongs to the end of the list.
inline fn Ceiling.run_gain_at(self, job: Job, room: Room) -> Int {
  if room.days_in_row == 0 { 0 } else { @blocks[job.same_run] + @allowances.index(room) }
}

inline fn Ceiling.fresh_gain(self, place: Size, room: Room) -> Int {
  @gains[@blocks[place] + room.nights]
}

const free = Price { points: 0, minutes: 1 }

// Ignores the scores, and pays for every minute.
const longest = Price { points: -1, minutes: 0 }

// The search for a price may stop anywhere. It seldom needs more than eight rounds.
const max_rounds = 16

data Totals { score: Int = 0, minutes: Int = 0 }

inline fn Price.gain(self, score: Int, minutes: Int) -> Int { score * @minutes - @points * minutes }

// Looks for the price that gives the lowest ceiling. It keeps a schedule on each side of the edge
// of the target, and tries the price at which they tie, until that finds no better schedule.
fn Ceiling.find_price(edit self) {
  best = @solve(free)
  if @limits.min_worked <= best.minutes <= @limits.max_worked { return }
  is_over = best.minutes > @limits.max_worked
  edge = if is_over { @limits.max_worked } else { @limits.min_worked - 1 }
  var short = if is_over { Totals {} } else { best }
  var long = if is_over { best } else { @solve(longest) }
  if long.minutes <= edge {
    _ = @solve(free)  // Nothing meets the target.
    return
  }

  for _ in 0..max_rounds {
    price = Price { points: long.score - short.score, minutes: long.minutes - short.minutes }
    found = @solve(price)
    if price.gain(found.score, found.minutes) == price.gain(long.score, long.minutes) { return }
    if found.minutes > edge { long = found } else { short = found }
  }
}

// Works out the gains at this price, and returns the totals of a schedule that gains most.
fn Ceiling.solve(edit self, price: Price) -> Totals {
  @price = price
  var rivals = List<Job>(), last_block = 0
  for place in reverse 0..@jobs.size {
    job = @jobs[place]
    if job.same_day == @jobs.size { rivals.clear() }

    var regret = -1
    for rival in rivals.last_items(max_rivals) {
      difference = price.gain(rival.score - Int(job.score), rival.length - job.length)
      regret = max(regret, if rival.can_replace(job) { difference } else { -1 })
    }

    // Most jobs add nothing to the later ones of their day, and can share their block.
    @regrets[place] = max(regret, 0)
    if regret < 0 {
      rivals.push(job)
      last_block += @allowances.block_size()
      @fill_block(last_block, place)
    }

    @blocks[place] = last_block
  }

  @best_totals()
}

// Comparing a job with fewer of the day's later ones is quicker, and only costs a chance to save
// work.
const max_rivals = 16

// Says whether this job, which starts no earlier than the other, rules out nothing that it allows.
inline fn Job.can_replace(self, other: Job) -> Bool {
  (@ready_after <= other.ready_after) & (@is_night <= other.is_night)
}

simd fn Ceiling.fill_block(edit self, block: Size, place: Size) {
  job = @jobs[place]
  allowances = @allowances
  most = allowances.most
  gain = @price.gain(job.score, job.length)
  @gains.copy_items(@blocks[job.same_day], block, allowances.block_size())

  // Each pass handles every number of nights that leaves room for the job.
  least_nights = Int(job.is_night)
  size = most.nights + 1 - least_nights
  for days_in_row in 1..=most.days_in_row {
    for nights_in_row in 0..=most.nights_in_row {
      room = Room { days_in_row, nights_in_row, nights: least_nights }
      next = allowances.after(room, job) else continue
      (to, in_run) = (allowances.index(room), @run_gain_at(job, next))
      fresh = @blocks[job.after_break] + next.nights
      @gains.edit_split(block, (edit later, edit own) => {
        raise(
          edit own[to..to + size],
          gain,
          later[in_run..in_run + size],
          later[fresh..fresh + size],
        )
      })
    }
  }

  @start_runs(block, place)
}

inline fn raise(edit best: [Int], gain: Int, in_run: [Int], fresh: [Int]) {
  require in_run.size == best.size, fresh.size == best.size

  for i in 0..best.size { best[i] = max(best[i], gain + max(in_run[i], fresh[i])) }
}

inline fn Ceiling.start_runs(edit self, block: Size, place: Size) {
  most = @allowances.most
  for nights in 0..=most.nights {
    room = Room { ..most, nights }
    today = @gains[block + @allowances.index(room)]
    @gains[block + nights] = max(today, @fresh_gain(place + 1, room))
  }
}

// Goes through the jobs in order, and takes each that leaves just the gain that's still to be had.
fn Ceiling.best_totals(self) -> Totals {
  most = @allowances.most
  var totals = Totals {}, room = most, left = @fresh_gain(0, most)
  var same_run = @jobs.size, after_break = 0
  for place, job in @jobs {
    if place >= after_break {
      room = Room { ..most, nights: room.nights }
    } else if place == same_run {
      same_run = job.same_day
    } else {
      continue
    }

    next = @allowances.after(room, job) else continue
    gain = @price.gain(job.score, job.length)
    if gain + @gain_after(job, next) != left { continue }
    totals = Totals { score: totals.score + job.score, minutes: totals.minutes + job.length }
    (room, left, same_run, after_break) = (next, left - gain, job.same_run, job.after_break)
  }

  totals
}
