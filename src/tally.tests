import ./month { Limits, Offer }

fn layout_of(days: Size, offers_a_day: Size) -> Layout {
  offers = List.filled(offers_a_day, Offer { start: 0, length: 1 })
  Layout(Month { limits: Limits {}, offers: List.filled(days, offers) })
}

fn tally_of(layout: Layout, choices: [Size], score: i32) -> Tally<2> {
  var tally = empty_history<2>()
  for day, choice in choices { tally.extend(layout.fields[day], choice, score) }
  tally
}

test "a history takes as few words as its fields fit in" {
  expect layout_of(31, 0).words == 1 and layout_of(31, 3).words == 1
  expect layout_of(31, 4).words == 2 and layout_of(30, 15).words == 2
  expect layout_of(31, 15).words == 3
}

test "each day's choice reads back" (bytes: [u8; 30]) {
  layout = layout_of(30, 15)
  choices = bytes.map(byte => Size(byte % 16))
  tally = tally_of(layout, choices, -2)
  expect layout.fields.map(field => tally.choice(field)) == choices and tally.score == -60
}

test "a merge keeps the higher score, or else the earlier choices" (
  first: [Bool; 30],
  second: [Bool; 30],
  shared_days: u8,
  scores: (Bool, Bool),
) {
  layout = layout_of(30, 15)
  ours = first.map(choice => Size(Int(choice)))
  theirs = List.filled_by(30, day => if day < shared_days % 30 {
    ours[day]
  } else {
    Size(Int(second[day]))
  })

  var tally = tally_of(layout, ours, i32(Int(scores.0)))
  tally.merge(tally_of(layout, theirs, i32(Int(scores.1))))
  are_ours_better = if scores.0 == scores.1 { ours < theirs } else { scores.0 }
  expect layout.fields.map(field => tally.choice(field))
    == if are_ours_better { ours } else { theirs }
  expect tally.history_count() == Nat.from_u64(2)
}

test "a count carries from word to word, up to every history that the words can hold" {
  var tally = empty_history<3>()
  for doublings in 1..=3 * word_bits {
    tally.merge(tally)
    expect tally.history_count() == Nat.from_u64(1).shl(doublings)
  }
}
