import ./month { Days, Limits, Offer }
import ./samples {
  Prepared, all_choices, even_month, long_month, plenty, replanned_month, schedule_of, small_month,
}

fn exact_plan(month: Month) -> Plan {
  found = plan(month, plenty)
  expect found.is_complete
  found
}

fn quick_plan(month: Month, memory_limit: Size) -> Plan? {
  prepared = Prepared(month)
  quick_search<2>(prepared.route(memory_limit: memory_limit))
}

// Returns the best schedule and the count. The schedules come in the order that breaks ties.
fn try_every_schedule(month: Month) -> (Schedule?, Nat) {
  var best: Schedule? = none, count: u64 = 0
  for choices in all_choices(month.offers) {
    schedule = schedule_of(month, choices)
    if not schedule.is_valid(month) { continue }
    count += 1
    if best is not some(so_far) or schedule.score() > so_far.score() { best = schedule }
  }

  (best, Nat.from_u64(count))
}

test "it agrees with trying every schedule" (seed: u64) {
  month = if each(true, false) { small_month(seed) } else { replanned_month(seed) }
  found = exact_plan(month)
  expect (found.best, found.schedule_count) == try_every_schedule(month)
}

test "the quick search gives the plain one's plan, in no more memory" (seed: u64) {
  month = long_month(seed)
  prepared = Prepared(month)
  plain = plain_search<2>(prepared.route())
  quick = quick_plan(month, plenty) else panic("these months are small")
  expect quick == Plan { ..plain, table_bytes: min(plain.table_bytes, quick.table_bytes) }
}

test "the widest tally gives the same answer" (seed: u64) {
  month = small_month(seed)
  wide = search<31>(month, plenty)
  expect wide == Plan { ..exact_plan(month), table_bytes: wide.table_bytes }
}

test "the memory that a plan reports is enough, and a byte less isn't" (seed: u64) {
  month = small_month(seed)
  exact = exact_plan(month)
  expect plan(month, exact.table_bytes) == exact
  if exact.largest_table > min_capacity {
    expect not plan(month, exact.table_bytes - 1).is_complete
  } else {
    expect plan(month, exact.table_bytes - 1) fails TooLittleMemory { least_bytes: 192 }
  }
}

test "that's also so where the quick search needs less than the plain one" {
  offers = List.filled_by(16, day => List.filled_by(3, index => {
    Offer { start: 360, length: 420 + (day * 7 + index * 17) % 60, score: i32((day + index) % 5) }
  }))

  month = Month { limits: Limits { min_worked: 60 * 60, max_worked: 64 * 60 }, offers }
  exact = exact_plan(month)
  expect exact.table_bytes < bytes_for_two(exact.largest_table, 1)
  expect plan(month, exact.table_bytes) == exact
  expect not plan(month, exact.table_bytes - 1).is_complete
}

test "the quick search gives way if the contenders don't fit, though the count does" {
  // Every minute scores a point, so nearly every history is a contender.
  offers = List.filled_by(12, day => List.filled_by(3, index => {
    length = 420 + (day * 7 + index * 17) % 60
    Offer { start: 360, length, score: i32(length) }
  }))

  month = Month { limits: Limits { min_worked: 40 * 60, max_worked: 44 * 60 }, offers }
  counted = count.of_month(month, moves.of_month(month), plenty)
  limit = Size(counted?.table_bytes else 0)
  expect quick_plan(month, plenty) is not none and quick_plan(month, limit) is none
  expect not plan(month, limit).is_complete
}

test "it also gives way if the sheets don't fit, as when the few possible totals are far apart" {
  offers = List.filled_by(31, day => List.filled_by(12, index => {
    Offer { start: index * 100, length: if day + index == 0 { 1 } else { 1440 } }
  }))

  month = Month {
    limits: Limits { days_in_row: 20, min_worked: 500 * 60, max_worked: 510 * 60 },
    offers,
  }

  exact = exact_plan(month)
  expect exact.best is not none and exact.table_bytes == bytes_for_two(exact.largest_table, 4)
  expect quick_plan(month, exact.table_bytes) is none
  expect plan(month, exact.table_bytes) == exact
}

test "no state is dropped if the sheets fit, though they were nearly empty for two weeks" {
  // Shifts last 4, 8 or 12 hours at first, and then any number of minutes.
  offers = List.filled_by(31, day => List.filled_by(3, index => {
    extra = if day < 14 { 0 } else { (day * 7 + index * 17) % 60 }
    Offer {
      start: 360 + index * 480,
      length: (1 + (day + index) % 3) * 240 + extra,
      is_night: index == 2,
      score: i32((day * 37 + index * 59) % 100),
    }
  }))

  limits = Limits {
    rest: 11 * 60,
    days_in_row: 6,
    nights: 8,
    nights_in_row: 3,
    min_worked: 150 * 60,
    max_worked: 170 * 60,
  }

  found = plan(Month { limits, offers }, 32 << 20)
  expect found.is_complete and found.table_bytes < 16 << 20
}

test "with any less memory, the plan is incomplete and promises nothing false" (seed: u64) {
  month = small_month(seed)
  exact = exact_plan(month)
  for limit in 192..exact.table_bytes by 64 {
    found = plan(month, limit)
    expect not found.is_complete and found.table_bytes <= limit
    expect found.largest_table < exact.largest_table
    expect found.schedule_count.compare(exact.schedule_count) <= 0
    expect found.schedule_count.is_zero() == (found.best is none)
    if found.best is some(best) {
      expect best.is_valid(month)
        and exact.best is some(optimal)
        and best.score() <= optimal.score()
    }
  }
}

test "with no limits every schedule counts, at each size of tally" {
  offers_a_day = each(0, 1, 3, 4, 15, 16, 127, 128, 1000)
  found = exact_plan(even_month(Limits {}, offers_a_day))
  expect found.schedule_count == Nat.from_u64(u64(offers_a_day + 1)).pow(31)
  expect found.best?.score() == 31 * offers_a_day and found.largest_table == 1
}

test "twenty shifts in a month can be chosen in 31-choose-20 ways" {
  found = exact_plan(even_month(Limits { min_worked: 20 * 480, max_worked: 20 * 480 }, 9))
  expect found.schedule_count == Nat.from_u64(84_672_315).mul(Nat.from_u64(9).pow(20))
  expect found.largest_table == 12
}

test "the longest month, with the longest shifts and the most extreme scores" {
  score = each(i32.min_value(), i32.max_value())
  offer = Offer { start: 1439, length: 1440, is_night: true, score }
  found =
    exact_plan(Month { limits: Limits { min_worked: 744 * 60 }, offers: List.filled(31, [offer]) })
  expect found.best?.score() == 31 * Int(score) and found.schedule_count == Nat.from_u64(1)
}

test "the longest rest, or the longest break, leaves one shift or one run" {
  expect exact_plan(even_month(Limits { rest: 744 * 60 }, 1)).schedule_count == Nat.from_u64(1 + 31)
  expect exact_plan(even_month(Limits { days_off: 31 }, 1)).schedule_count
    == Nat.from_u64(1 + 31 * 32 / 2)
}

test "a run may last through two whole months, unless a limit is given" {
  night = Offer { start: 1320, length: 480, is_night: true, score: 1 }
  (limits, best) =
    each((Limits {}, 31), (Limits { days_in_row: 31 }, 30), (Limits { nights_in_row: 31 }, 30))

  month = Month { limits, offers: List.filled(31, [night]), last_month: List.filled(31, night) }
  found = exact_plan(month)
  expect found.best?.score() == best and found.schedule_count == Nat.from_u64(1 << best)
}

test "a run that's too long may last through all that's over of both months" {
  night = Offer { start: 1320, length: 480, is_night: true, score: 1 }
  (limits, best) = each((Limits {}, 31), (Limits { days_in_row: 31 }, 30))
  found = exact_plan(Month {
    limits,
    offers: List.filled(31, [night]),
    booked_days: List.filled_by(30, day => Days(day)),
    last_month: List.filled(31, night),
    days_over: 30,
  })

  expect found.best?.score() == best
}

test "the longest rest after last month's latest end leaves no shift" {
  last_month: List<Offer?> = [Offer { start: 1439, length: 1440 }]
  month = Month { ..even_month(Limits { rest: 744 * 60 }, 1), last_month }
  expect exact_plan(month).schedule_count == Nat.from_u64(1)
}
