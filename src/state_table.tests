import big { Nat }
import sim
import ./month { Limits, Month }

fn one_history(score: i32) -> Tally<1> {
  layout = tally.Layout(Month { limits: Limits {}, offers: [[]] })
  var history = tally.empty_history<1>()
  history.extend(layout.fields[0], 0, score)
  history
}

// The best score and the count for each key.
type Contents = Map<Key, (Int, Nat)>

fn contents(states: StateTable<1>) -> Contents {
  var found = Contents()
  _ = states.all((key, kept) => {
    expect not found.has(key)
    found[key] = (kept.score, kept.history_count())
    true
  })

  expect found.size == states.size
  found
}

type Step = reset(u8) | carry_on

// Keys and capacities are small, so that keys repeat, tables fill and probes wrap around.
test "it holds what a Map would, up to its capacity" (
  seed: u64,
  rounds: List<(Step, List<(u8, i8)>)>,
) {
  var states = new<1>(seed), model = Contents()
  for (step, additions) in rounds {
    if step is :reset(capacity) {
      states.reset(capacity % 16)
      model = Contents()
    }

    for (byte, score) in additions {
      key = Key(byte % 24 + 1)
      fits = model.has(key) or model.size < states.capacity
      expect states.add(key, one_history(score)) == fits
      if not fits { continue }
      (best, count) = model.get(key) else (Int(score), Nat.zero())
      model[key] = (max(best, score), count.add(Nat.from_u64(1)))
    }

    expect contents(states) == model
    expect (states.merged() is none) == model.is_empty()
  }
}

fn filled_table(seed: u64, scores: [i32]) -> StateTable<1> {
  var states = new<1>(seed)
  states.reset(scores.size)
  for index, score in scores { expect states.add(Key(index + 1), one_history(score)) }
  states
}

test "a drop keeps the better keys whole, and they can still be found" (seed: u64, more: List<i8>) {
  var states = filled_table(seed, ([i8(0), 0] + more).map(score => i32(score % 4)))
  before = contents(states)
  states.drop_worse_half((_, score) => score)
  after = contents(states)
  expect 0 < after.size < before.size
  for key, kept in after {
    expect before.get(key) == kept
    expect before.all((other, dropped) => after.has(other) or dropped.0 <= kept.0)
    expect states.add(key, one_history(0)) and states.size == after.size
  }
}

fn bytes_taken<words>(capacity: Size) -> Int {
  var states = new<words>(1)
  sim.bytes_allocated(() => states.reset(capacity))
}

test "a table takes just the bytes that are reckoned for it" {
  capacity = each(1, 2, 3, 1000)
  expect bytes_taken<1>(capacity) == bytes_for(capacity, 1)
  expect bytes_taken<2>(capacity) == bytes_for(capacity, 2)
  expect bytes_taken<4>(capacity) == bytes_for(capacity, 4)
  expect bytes_taken<8>(capacity) == bytes_for(capacity, 8)
  expect bytes_taken<31>(capacity) == bytes_for(capacity, 31)
}

test "a large table loses about half, even if every rank is the same" {
  spread = each(1, 1000)
  var states =
    filled_table(each(u64(0), hash(1)), List.filled_by(10_000, index => i32(index % spread)))
  states.drop_worse_half((_, score) => score)
  expect 4000 < states.size < 6000
}
