// Months to test with, and the slow way to find their schedules.
import big { Nat }
import random
import ./month { Days, Limits, Month, Offer, day_minutes }
import ./moves { Moves }
import ./schedule { Schedule }
import ./tally { Layout, Tally }
import ./walk { Route }

// No test's month needs this many states, or bytes.
pub const plenty = 1 << 30

// A month that's short enough to try every schedule. Its times are multiples of four hours, give or
// take a minute, so that limits are often met exactly or just missed.
pub fn small_month(seed: u64) -> Month {
  var rng = random.new(seed), limits = Limits {}
  days = rng.between(1, 7)
  if rng.chance(0.6) { limits.rest = rng.below(14) * 240 }
  if rng.chance(0.5) { limits.days_in_row = rng.below(5) }
  if rng.chance(0.5) { limits.days_off = rng.below(4) }
  if rng.chance(0.5) { limits.nights = rng.below(4) }
  if rng.chance(0.5) { limits.nights_in_row = rng.below(3) }
  if rng.chance(0.5) {
    limits.min_worked = max(rng.below(days * 2) * 240 - rng.below(2), 0)
  }

  if rng.chance(0.5) {
    limits.max_worked = limits.min_worked + rng.below(days * 2) * 240
  }

  var offers = List.filled(days, List<Offer>())
  for edit day in offers {
    for index in 0..rng.below(4) {
      day.push(Offer {
        start: rng.below(6) * 240 + Int(rng.chance(0.2)),
        length: rng.between(1, if rng.chance(0.8) { 3 } else { 6 }) * 240 - Int(rng.chance(0.2)),
        is_night: rng.chance(0.4),
        score: i32(rng.between(-2, 3)),
        label: "offer {index + 1}",
      })
    }
  }

  with_surroundings(edit rng, Month { limits, offers })
}

// A month that's too long to try every schedule, but has few enough states for the plain search.
// Its limits needn't be multiples of its shifts' lengths, and its scores may tie or be huge.
pub fn long_month(seed: u64) -> Month {
  var rng = random.new(seed), limits = Limits {}
  days = rng.between(8, 31)
  step = [60, 180, 240, 480][rng.below(4)]
  if rng.chance(0.7) {
    limits.rest = rng.below(if rng.chance(0.8) { 17 } else { 80 }) * 60
  }

  if rng.chance(0.5) { limits.days_in_row = rng.between(1, 4) }
  if rng.chance(0.5) { limits.days_off = rng.below(4) }
  if rng.chance(0.5) { limits.nights = rng.below(4) }
  if rng.chance(0.5) { limits.nights_in_row = rng.between(1, 2) }
  if rng.chance(0.7) { limits.min_worked = rng.below(days * step) }
  if rng.chance(0.7) {
    limits.max_worked = limits.min_worked + rng.below(days * step)
  }

  most_score = [0, 2, 100, Int(i32.max_value())][rng.below(4)]
  least_score = if rng.chance(0.5) { -most_score } else { 0 }
  var offers = List.filled(days, List<Offer>())
  for edit day in offers {
    for index in 0..rng.below(5) {
      day.push(Offer {
        start: rng.below(24) * 60,
        length: rng.between(1, 3) * step,
        is_night: rng.chance(0.3),
        score: i32(rng.between(least_score, most_score)),
        label: "offer {index + 1}",
      })
    }
  }

  with_surroundings(edit rng, Month { limits, offers })
}

// Half of the months follow another, whose shifts may overlap or break any limit. Some have
// bookings, which may break one too.
fn with_surroundings(edit rng: random.Rng, take month: Month) -> Month {
  if rng.chance(0.5) {
    days = if rng.chance(0.7) { rng.between(1, 5) } else { 31 }
    busy = [0.1, 0.6, 1.0][rng.below(3)]
    for _ in 0..days {
      shift = Offer {
        start: rng.below(6) * 240,
        length: rng.between(1, 6) * 240 - Int(rng.chance(0.2)),
        is_night: rng.chance(0.6),
      }

      month.last_month.push(if rng.chance(busy) { some(shift) } else { none })
    }
  }

  booked_share = [0.0, 0.0, 1.5, 3.0][rng.below(4)] / F64(month.offers.size + 2)
  for day in 0..month.offers.size {
    if month.offers[day].is_empty() or not rng.chance(booked_share) { continue }
    month.offers[day].truncate(1)
    month.booked_days.push(day)
  }

  month
}

// A small month that's partly over. Most of its past days were worked, whatever the limits say.
pub fn replanned_month(seed: u64) -> Month {
  var rng = random.new(~seed), month = small_month(seed)
  days_over = rng.below(month.offers.size)
  for day in 0..days_over {
    if not month.is_booked(day) { month.offers[day].truncate(Int(rng.chance(0.8))) }
  }

  booked_days = List
    .filled_by(month.offers.size, day => Days(day))
    .filter(day => month.is_booked(day) or (day < days_over and not month.offers[day].is_empty()))
  Month { ..month, booked_days, days_over }
}

// Every day has the same offers, and the last of them scores most.
pub fn even_month(limits: Limits, offers_a_day: Size) -> Month {
  offers =
    List.filled_by(offers_a_day, index => Offer { start: 360, length: 480, score: i32(index + 1) })
  Month { limits, offers: List.filled(31, offers) }
}

// Every list of choices for these days, in the order that breaks ties. Choice 0 is a day off.
pub fn all_choices(offers: [List<Offer>]) -> List<List<Int>> {
  var lists: List<List<Int>> = [[]]
  for day in offers {
    lists = lists.flat_map(list => List.filled_by(day.size + 1, choice => list + [Int(choice)]))
  }

  lists
}

pub fn schedule_of(month: Month, choices: [Int]) -> Schedule {
  Schedule {
    shifts: List.filled_by(choices.size, day => copy month.offers[day].get(choices[day] - 1)),
  }
}

// It owns what a Route borrows.
pub data Prepared { month: Month, days: List<Moves>, layout: Layout }

pub fn Prepared.new(month: Month) -> Prepared {
  Prepared { month, days: moves.of_month(month), layout: Layout(month) }
}

pub fn Prepared.route(self, max_capacity: Size = plenty, memory_limit: Size = plenty) -> Route {
  Route { month: @month, days: @days, layout: @layout, max_capacity, memory_limit }
}

pub fn Prepared.choices_in(self, kept: Tally<2>) -> List<Int> {
  @layout.fields.map(field => Int(kept.choice(field)))
}

// What the plain search finds, by keeping every state in a slot of its own.
pub data Findings { choices: List<Int>?, score: Int?, schedules: Nat, largest_table: Size }

pub fn plain_findings(month: Month) -> Findings {
  prepared = Prepared(month)
  ending = walk.run<2>(prepared.route())
  expect not ending.losses.has_dropped
  Findings {
    choices: ending.last.map(kept => prepared.choices_in(kept)),
    score: ending.last?.score,
    schedules: ending.last.map(kept => kept.history_count()) else Nat.zero(),
    largest_table: ending.most_states,
  }
}
