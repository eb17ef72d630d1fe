// Goes through a month a day at a time. One table has today's states, and their moves fill the
// other with tomorrow's. Then the two change places.
import ./month { Days, Limits }
import ./moves { Moves }
import ./state { Key, State }
import ./state_table { StateTable }
import ./tally { Layout, Tally }

pub data Route { limits: Limits, days: [Moves], layout: read Layout, max_capacity: Size }

// Every valid schedule ends in the same state, so the last table has at most one tally.
pub data Ending<words> { last: Tally<words>?, most_states: Size }

// A move is made only if `keeps` accepts its day, its choice, and the state and score that it leads
// to. `make_room` is called with a table that's full and can't grow, and the day that it's for.
pub fn run<words, E>(
  route: Route,
  keeps: fn(Days, Size, State, Int) -> Bool,
  make_room: fn(edit StateTable<words>, Days) fails E,
) -> Ending<words> {
  var today = state_table.new<words>(state_table.hash(1))
  var tomorrow = state_table.new<words>(state_table.hash(2))
  today.reset(1)
  _ = today.add(moves.first_state(route.limits).key(), tally.empty_history<words>())

  var most_states = today.size
  for day in 0..route.days.size {
    // This guesses how large tomorrow's table has to be, and starts the day again if it was too
    // small. Rounding to a power of two lets most days reuse the table's memory.
    var capacity = 1 << u64(today.size + today.size / 2).bit_width()
    loop {
      tomorrow.reset(min(capacity, route.max_capacity))
      if try_fill(edit tomorrow, today, route, day, keeps, make_room) { break }
      capacity *= 4
    }

    swap(edit today, edit tomorrow)
    most_states = max(most_states, today.size)
  }

  Ending { last: today.first(), most_states }
}

// A large table isn't in the cache, so moves wait in a batch while their slots are fetched.
const batch_size = 64

// Returns false if tomorrow's table is too small, and the memory limit allows a larger one.
fn try_fill<words, E>(
  edit tomorrow: StateTable<words>,
  today: StateTable<words>,
  route: Route,
  day: Days,
  keeps: fn(Days, Size, State, Int) -> Bool,
  make_room: fn(edit StateTable<words>, Days) fails E,
) -> Bool {
  choices = route.days[day]
  field = route.layout.fields[day]
  var batch = List<(Key, Tally<words>)>()
  fits = today.all((key, kept) => {
    choices.each_move(State.of_key(key), (choice, score, next) => {
      if keeps(day, choice, next, kept.score + score) {
        tomorrow.prefetch(next.key())

        // Copying a tally just after it was changed would stall, so it's changed in the batch.
        batch.push((next.key(), kept))
        batch[batch.size - 1].1.extend(field, choice, score)
      }
    })

    batch.size < batch_size or add_batch(edit tomorrow, edit batch, route, day, make_room)
  })

  fits and add_batch(edit tomorrow, edit batch, route, day, make_room)
}

fn add_batch<words, E>(
  edit tomorrow: StateTable<words>,
  edit batch: List<(Key, Tally<words>)>,
  route: Route,
  day: Days,
  make_room: fn(edit StateTable<words>, Days) fails E,
) -> Bool {
  for (key, added) in batch {
    while not tomorrow.add(key, added) {
      if tomorrow.capacity < route.max_capacity { return false }
      make_room(edit tomorrow, day + 1)
    }
  }

  batch.clear()
  true
}
