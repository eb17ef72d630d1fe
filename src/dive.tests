import ./month { Limits, Month, Offer }
import ./samples { Prepared, long_month, plain_findings, small_month }

// Returns the choices that a dive finds, if it's told that no schedule scores more than this.
fn choices_at(month: Month, highest: Int) -> List<Int>? {
  prepared = Prepared(month)
  ceiling = Ceiling(month, prepared.days)
  route = prepared.route(max_capacity: 0, memory_limit: 0)  // A dive has no tables.
  prepared.choices_in(try best<2>(route, ceiling, highest * ceiling.parts_per_point()))
}

test "given the best score, it finds the schedule that wins the tie, and otherwise no other" (
  seed: u64,
) {
  month = if each(true, false) { small_month(seed) } else { long_month(seed) }
  plain = plain_findings(month)
  score = plain.score else return
  expect choices_at(month, score) == plain.choices
  expect choices_at(month, score + 1) is not some(found) or found == plain.choices
}

test "if it gives up on the first histories, it doesn't settle for a later one" {
  // Only day 1 has an odd length that can be worked, so no history that has it off meets the
  // target.
  var offers = List.filled_by(31, day => List.filled_by(6, index => {
    Offer { start: 360, length: 2 * (180 + (day * 7 + index * 31) % 180) }
  }))

  offers[0].push(Offer { start: 360, length: 481 })
  offers[30].push(Offer { start: 0, length: 481, is_night: true })
  limits = Limits { days_in_row: 6, nights: 0, min_worked: 10_001, max_worked: 10_001 }
  expect choices_at(Month { limits, offers }, 0) is none
}
