import ./month { Month }
import ./samples { Prepared, long_month, plain_findings, plenty, small_month }

// Returns the best schedule's choices, and the size of the tables that it says it needs.
fn best_within(month: Month, max_capacity: Size, dive_above: Size) -> (List<Int>?, Size) {
  prepared = Prepared(month)
  ceiling = Ceiling(month, prepared.days)
  all_states = plain_findings(month).largest_table
  ending = best<2>(prepared.route(max_capacity), ceiling, all_states, dive_above)
  (ending.last.map(kept => prepared.choices_in(kept)), ending.most_states)
}

fn scored_by_minutes(take month: Month) -> Month {
  for edit offers in month.offers {
    for edit offer in offers { offer.score = i32(offer.length) }
  }

  month
}

test "however soon it dives, it chooses as the plain search does, in the tables it reports" (
  seed: u64,
) {
  drawn = if each(true, false) { small_month(seed) } else { long_month(seed) }
  month = if each(true, false) { scored_by_minutes(drawn) } else { drawn }
  choices = plain_findings(month).choices else return
  dive_above = each(2, 20)
  (found, states) = best_within(month, plenty, dive_above)
  expect found == choices and best_within(month, states, dive_above) == (found, states)
  if states > 1 {
    expect best_within(month, states - 1, dive_above) fails walk.Overflow {}
  }
}
