// A score that no way of finishing a history can beat, and that the best way usually comes close
// to.
//
// It solves an easier problem, which has no target hours and no limit on nights in a row. In place
// of the target, each minute worked costs a price, and the minutes that the target allows are
// refunded at the same price. No valid schedule loses by that, so any price gives a true ceiling.
// This is known as Lagrangian relaxation.
import ./month { Days, Limits, Minutes, ShiftLength, day_minutes }
import ./moves { Moves }
import ./state { State }

// This many points for this many minutes. Gains are multiplied by `minutes`, to keep them whole.
data Price { points: Int, minutes: Minutes }

// A shift, and where the next one is looked for. Those are places in the list of jobs, which is in
// the order of their starts. The end of the list stands for no shift.
data Job {
  start: Minutes,
  length: ShiftLength,
  score: i32,
  nights: Days,       // that it uses up
  same_day: Size,     // the next job, if it's on this one's day
  same_run: Size,     // the first that could be worked tomorrow
  after_break: Size,  // the first that could begin another run
}

// A limit that can't be reached in this month isn't tracked, which saves a dimension of the gains.
data Allowance { most: Days, cost: Days }

fn Allowance.new(limit: Days, days: Size) -> Allowance {
  if limit < days { Allowance { most: limit, cost: 1 } } else { Allowance { most: 1, cost: 0 } }
}

pub type Ceiling {
  limits: Limits,
  run: Allowance,
  nights: Allowance,
  jobs: List<Job>,
  places: List<List<Size>>,  // of each day's offers
  price: Price,

  // The most that can be gained, for each place, number of days left in the run, and number of
  // nights left, by starting with a job from that place to the end of its day.
  run_gains: List<Int>,

  // The same for a new run, which may start with any job from that place on.
  fresh_gains: List<Int>,
}

// The memory that a month's ceiling takes.
pub fn bytes_for(limits: Limits, days: [Moves]) -> Int {
  levels = (Allowance(limits.days_in_row, days.size).most + 2)
    * (Allowance(limits.nights, days.size).most + 1)
  (days.sum(moves => moves.shifts.size) + 1) * 8 * levels
}

pub fn Ceiling.new(limits: Limits, days: [Moves]) -> Ceiling {
  run = Allowance(limits.days_in_row, days.size)
  nights = Allowance(limits.nights, days.size)
  (jobs, places) = list_jobs(limits, days, nights.cost)
  fresh_size = (jobs.size + 1) * (nights.most + 1)
  var ceiling = Ceiling {
    limits,
    run,
    nights,
    jobs,
    places,
    price: free,
    run_gains: List.filled(fresh_size * (run.most + 1), 0),
    fresh_gains: List.filled(fresh_size, 0),
  }

  ceiling.find_price()
  ceiling
}

fn list_jobs(limits: Limits, days: [Moves], night_cost: Days) -> (List<Job>, List<List<Size>>) {
  orders = days.map(moves => moves.shifts.sorted_indexes((a, b) => a.start < b.start))
  var starts = List<Minutes>()
  for day, order in orders {
    for index in order { starts.push(days[day].shifts[index].start) }
  }

  var jobs = List<Job>(), places = List<List<Size>>()
  for day, order in orders {
    var day_places = List<Size>.filled(order.size, 0)
    break_ends = (day + 1 + max(limits.days_off, 1)) * day_minutes
    rested = starts.partition_point(start => start < break_ends)
    for rank, index in order {
      shift = days[day].shifts[index]
      ready = starts.partition_point(start => start < shift.ready_after)
      day_places[index] = jobs.size
      jobs.push(Job {
        start: shift.start,
        length: shift.length,
        score: shift.score,
        nights: if shift.is_night { night_cost } else { 0 },
        same_day: if rank + 1 < order.size { jobs.size + 1 } else { starts.size },
        same_run: if shift.ready_after < (day + 2) * day_minutes { ready } else { starts.size },
        after_break: max(ready, rested),
      })
    }

    places.push(day_places)
  }

  (jobs, places)
}

// No valid schedule scores more.
pub fn Ceiling.of_month(self) -> Int { @total(0, 0, @fresh_gain(0, @nights.most)) }

// No valid schedule scores more, if it begins with a history whose choice on this day left it with
// this state and score.
pub inline fn Ceiling.after(self, day: Size, choice: Size, state: State, score: Int) -> Int {
  nights = if @nights.cost == 0 { @nights.most } else { state.nights_left }
  gain = if choice == 0 {
    @fresh_gain(@jobs.partition_point(job => job.start < state.ready), nights)
  } else {
    run = if @run.cost == 0 { @run.most } else { state.days_in_row_left }
    @gain_after(@jobs[@places[day][choice - 1]], run, nights)
  }

  @total(score, state.worked, gain)
}

inline fn Ceiling.total(self, score: Int, worked: Minutes, gain: Int) -> Int {
  target = if @price.points > 0 { @limits.max_worked } else { @limits.min_worked }
  score + (gain + @price.points * (target - worked)).floor_div(@price.minutes)
}

inline fn Ceiling.gain_after(self, job: Job, run: Int, nights: Int) -> Int {
  in_run = @run_gains[(job.same_run * (@run.most + 1) + run) * (@nights.most + 1) + nights]
  max(in_run, @fresh_gain(job.after_break, nights))
}

inline fn Ceiling.fresh_gain(self, place: Size, nights: Int) -> Int {
  @fresh_gains[place * (@nights.most + 1) + nights]
}

const free = Price { points: 0, minutes: 1 }

// Ignores the scores, and pays for every minute.
const longest = Price { points: -1, minutes: 0 }

// Rounds only make the ceiling lower, and there are seldom more than eight.
const max_rounds = 16

data Totals { score: Int = 0, minutes: Int = 0 }

inline fn Price.gain(self, score: Int, minutes: Int) -> Int { score * @minutes - @points * minutes }

// Looks for the price that gives the lowest ceiling. It keeps a schedule on each side of the edge
// of the target, and tries the price at which they tie, until that finds no better schedule.
fn Ceiling.find_price(edit self) {
  best = @solve(free)
  if @limits.min_worked <= best.minutes <= @limits.max_worked { return }
  is_over = best.minutes > @limits.max_worked
  edge = if is_over { @limits.max_worked } else { @limits.min_worked - 1 }
  var short = if is_over { Totals {} } else { best }
  var long = if is_over { best } else { @solve(longest) }
  if long.minutes <= edge {
    _ = @solve(free)  // Nothing meets the target.
    return
  }

  for _ in 0..max_rounds {
    price = Price { points: long.score - short.score, minutes: long.minutes - short.minutes }
    found = @solve(price)
    if price.gain(found.score, found.minutes) == price.gain(long.score, long.minutes) { return }
    if found.minutes > edge { long = found } else { short = found }
  }
}

// Works out the gains at this price, and returns the totals of a schedule that gains most.
simd fn Ceiling.solve(edit self, price: Price) -> Totals {
  @price = price
  width = @nights.most + 1
  block = (@run.most + 1) * width
  for place, job in reverse @jobs {
    gain = price.gain(job.score, job.length)
    @run_gains.copy_items(job.same_day * block, place * block, block)
    for run in 1..=@run.most {
      for nights in job.nights..width {
        taken = gain + @gain_after(job, run - @run.cost, nights - job.nights)
        edit most = @run_gains[place * block + run * width + nights]
        most = max(most, taken)
      }
    }

    for nights in 0..width {
      today = @run_gains[(place + 1) * block - width + nights]
      @fresh_gains[place * width + nights] = max(today, @fresh_gain(place + 1, nights))
    }
  }

  @best_totals()
}

// Goes through the jobs in order, and takes each that leaves just the gain that's still to be had.
fn Ceiling.best_totals(self) -> Totals {
  var totals = Totals {}, run = @run.most, nights = @nights.most
  var left = @fresh_gain(0, nights), same_run = @jobs.size, after_break = 0
  for place, job in @jobs {
    is_in_run = place == same_run
    if is_in_run { same_run = job.same_day }
    days_left = if place >= after_break { @run.most } else if is_in_run { run } else { 0 }
    if days_left == 0 or nights < job.nights { continue }
    gain = @price.gain(job.score, job.length)
    if gain + @gain_after(job, days_left - @run.cost, nights - job.nights) != left { continue }
    totals = Totals { score: totals.score + job.score, minutes: totals.minutes + job.length }
    (run, nights, left) = (days_left - @run.cost, nights - job.nights, left - gain)
    (same_run, after_break) = (job.same_run, job.after_break)
  }

  totals
}
