import ./month_file
import ./samples { all_choices, schedule_of, small_month }
import ./state { Key }

// Returns none if one of the choices isn't allowed.
fn key_after(month: Month, days: [Moves], choices: [Int]) -> Key? {
  var key = first_state(month).key()
  for day, choice in choices {
    key = (try days[day].try_choice(State.of_key(key), choice)).key()
  }

  key
}

test "the moves allow just the valid schedules, and those end in one state" (seed: u64) {
  month = small_month(seed)
  days = of_month(month)
  var last_keys = Set<Key>()
  for choices in all_choices(month.offers) {
    key = key_after(month, days, choices)
    expect (key is not none) == schedule_of(month, choices).is_valid(month)
    if key is some(last) { last_keys.add(last) }
  }

  expect last_keys.size <= 1
}

test "histories with the same key can be finished in the same ways" (seed: u64) {
  month = small_month(seed)
  days = of_month(month)
  for day in 1..days.size {
    futures = all_choices(month.offers[day..])
    var seen = Map<Key, List<Bool>>()
    for history in all_choices(month.offers[..day]) {
      key = key_after(month, days, history) else continue
      allowed = futures.map(future => schedule_of(month, history + future).is_valid(month))
      expect seen.get_or_insert(key, allowed) == allowed
    }
  }
}

const three_days = """
  shift 1 06-14 day 0
  shift 1 07-16 night 0
  shift 2 06-14 night 0
  shift 2 15-23 day 0
  shift 3 06-14 day 0
  """

fn first_offers_merge(limits: Str) -> Bool {
  month = month_file.parse("days 3\n{limits}\n{three_days}")
  days = of_month(month)
  key_after(month, days, [1]) == key_after(month, days, [2])
}

test "histories merge when their differences can't matter any more" {
  expect first_offers_merge(each("", "rest 14", "rest 17", "nights 2", "hours 8 25"))
  expect not first_offers_merge(each("rest 14:01", "nights 1", "hours 8 24:59", "hours 8:01 25"))
}
