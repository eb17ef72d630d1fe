// Counts the valid schedules a day at a time, in two alternating tables of sheets. It goes through
// just the states that the plain search does, but moves a whole row of them at once.
import big { Nat }
import parallel
import ./month { Limits, Minutes }
import ./moves { Moves, Shift }
import ./rows { Shape, Source, Span, Term, chunk }
import ./sheet_table { SheetTable }
import ./state { Key, State }

pub data Count {
  schedules: Nat,
  largest_table: Size,  // in states
  table_bytes: Int,     // for two tables of the largest size
}

// Each table may have half of the memory limit. Returns none if that isn't enough, or if
// is_wasteful objects to the most bytes and states that a table has had so far.
pub fn of_month(
  limits: Limits,
  days: [Moves],
  memory_limit: Size,
  is_wasteful: fn(Int, Size) -> Bool,
) -> Count? {
  step = step_minutes(days)
  var today = first_table(limits), tomorrow = sheet_table.new(), links = List<Link>()
  var most_states = 1, most_bytes = 0
  for index, moves in days {
    day = Day(moves, index, step)
    try link(edit tomorrow, edit links, today, day, memory_limit / 2)
    (states, bytes) = try fill(edit tomorrow, links, today, day, memory_limit / 2)
    (most_states, most_bytes) = (max(most_states, states), max(most_bytes, bytes))
    if is_wasteful(most_bytes, most_states) { return none }
    swap(edit today, edit tomorrow)
  }

  Count { schedules: last_count(today), largest_table: most_states, table_bytes: 2 * most_bytes }
}

// Every total of minutes is a multiple of this, so it's the distance between two lanes.
fn step_minutes(days: [Moves]) -> Int {
  var step = 0
  for moves in days {
    for shift in moves.shifts {
      if step == 0 or shift.length % step != 0 { step = step.gcd(shift.length) }
    }
  }

  max(step, 1)
}

fn first_table(limits: Limits) -> SheetTable {
  var first = sheet_table.new()
  first.add_row(first.cover(moves.first_state(limits).key(), Span { low: 0, high: 1 }), 0)
  words = first.lay_out(1)
  first.reserve(words, words)
  first.words[first.row_start(0, 0)] = 1
  first
}

// Every valid schedule ends in the same state, so there's at most one row, and it has one lane.
fn last_count(last: SheetTable) -> Nat {
  sheet = last.sheets.first() else return Nat.zero()
  rows.count_at(last.words[last.starts[0]..last.starts[1]], sheet.span, sheet.span.low)
}

// Shifts of one kind that leave the worker ready at the same time, and so feed the same rows.
data Bundle { last: Shift, shortest: Int, longest: Int, first_member: Size, end_member: Size }

// A shift's start, and its length in lanes.
data Member { start: Minutes, lanes: Int }

type Day {
  moves: read Moves,
  bundles: List<Bundle>,
  members: List<Member>,
  possible: Span,
  safe: Span,
  tomorrow_ends: Int,
}

fn Day.new(moves: Moves, index: Int, step: Int) -> Day {
  var bundles = List<Bundle>(), members = List<Member>()
  shifts = moves.shifts.sorted_by(shift => (shift.is_night, shift.ready_after, shift.start))
  for alike in shifts.chunks_by(shift => (shift.is_night, shift.ready_after)) {
    first_member = members.size
    var shortest = Int.max_value(), longest = 0
    for shift in alike {
      lanes = shift.length / step
      (shortest, longest) = (min(shortest, lanes), max(longest, lanes))
      members.push(Member { start: shift.start, lanes })
    }

    bundles.push(Bundle {
      last: alike[alike.size - 1],
      shortest,
      longest,
      first_member,
      end_member: members.size,
    })
  }

  Day {
    moves,
    bundles,
    members,
    possible: lanes_between(moves.possible_minutes(), step),
    safe: lanes_between(moves.safe_minutes(), step),
    tomorrow_ends: (index + 2) * month.day_minutes,
  }
}

fn lanes_between(minutes: (Int, Int), step: Int) -> Span {
  Span { low: minutes.0.ceil_div(step), high: minutes.1.floor_div(step) + 1 }
}

// A way from one of today's sheets to a row of tomorrow's.
data Link { to: u32, ready: u16, from: u32, bundle: i32 }

const day_off: i32 = -1

// Finds tomorrow's sheets and rows, and what feeds each. Returns none if they can't fit.
fn link(
  edit tomorrow: SheetTable,
  edit links: List<Link>,
  today: SheetTable,
  day: Day,
  max_bytes: Size,
) -> ()? {
  tomorrow.reset()
  links.clear()
  for from, sheet in today.sheets {
    state = State.of_key(sheet.key)
    span = sheet.span
    add_link(edit tomorrow, edit links, day, from, day_off, day.moves.after_day_off(state), span)

    ready = today.ready_times[sheet.first_row]
    for index, bundle in day.bundles {
      if bundle.last.start < ready or not moves.has_room_for(state, bundle.last) { continue }
      moved = Span { low: span.low + bundle.shortest, high: span.high + bundle.longest }
      add_link(
        edit tomorrow,
        edit links,
        day,
        from,
        i32(index),
        day.moves.after_shift(state, bundle.last),
        moved,
      )
    }

    if links.size * link_bytes > max_bytes { return none }
  }

  links.sort_by_int(link => (Int(link.to) << 16) | Int(link.ready))
  for link in links { tomorrow.add_row(link.to, link.ready) }
  ()
}

inline fn add_link(
  edit tomorrow: SheetTable,
  edit links: List<Link>,
  day: Day,
  from: Size,
  bundle: i32,
  next: State,
  moved: Span,
) {
  var span = moved.overlap(day.possible)
  if span.is_empty() { return }
  if day.safe.has(span.low) { span.low = day.safe.low }
  if day.safe.has(span.high - 1) { span.high = day.safe.low + 1 }

  // A day off ends any wait that's over by tomorrow night, but a longer one has to be in the key.
  ready = if next.ready < day.tomorrow_ends { 0 } else { next.ready }
  to = tomorrow.cover(State { ..next, ready, worked: 0 }.key(), span)
  links.push(Link { to: u32(to), ready: u16(next.ready), from: u32(from), bundle })
}

// Enough for a link, and for the sheet, slots and row that it may add, in lists that have doubled.
const link_bytes = 192

// Returns tomorrow's states and bytes, or none if it doesn't fit.
fn fill(
  edit tomorrow: SheetTable,
  links: [Link],
  today: SheetTable,
  day: Day,
  max_bytes: Size,
) -> (Size, Int)? {
  by_sheet = links.chunks_by(link => link.to)
  var planes = today.planes
  loop {
    size = tomorrow.lay_out(planes)
    bytes = 4 * size + links.size * link_bytes
    if bytes > max_bytes { return none }
    tomorrow.reserve(size, max_bytes / 4)
    var words = tomorrow.words.take()
    filled = parallel.map_parts(edit words, tomorrow.starts, (index, edit part) => {
      shape = Shape { span: tomorrow.sheets[index].span, pool: day.safe, planes }
      fill_sheet(edit part, shape, by_sheet[index], today, day)
    })

    tomorrow.words = words
    if not filled.has(none) { return (filled.sum(states => states else 0), bytes) }
    planes += 1
  }
}

// Returns the number of states in the sheet, or none if a count needs another plane.
fn fill_sheet(edit words: [u32], shape: Shape, links: [Link], today: SheetTable, day: Day) -> Int? {
  source = Source { words: today.words, planes: today.planes }
  row_size = shape.planes * shape.span.stride()
  var terms = List<Term>(), at = 0, states = 0
  terms.reserve(32)
  for index, link in links {
    add_terms(edit terms, link, today, day)
    if links.get(index + 1)?.ready == link.ready { continue }
    states += try words.edit_split(at, (edit before, edit rest) => {
      rows.add_up(edit rest[..row_size], shape, before.last_items(row_size), source, terms)
    })

    at += row_size
    terms.clear()
  }

  states
}

inline fn add_terms(edit terms: List<Term>, link: Link, today: SheetTable, day: Day) {
  sheet = today.sheets[link.from]
  if link.bundle == day_off {
    return terms.push(Term(today.row_start(link.from, sheet.row_count - 1), sheet.span, 0))
  }

  times = today.times_of(sheet)
  bundle = day.bundles[link.bundle]
  for member in day.members[bundle.first_member..bundle.end_member] {
    ready_rows = times.partition_point(ready => ready <= member.start)
    if ready_rows > 0 {
      terms.push(Term(today.row_start(link.from, ready_rows - 1), sheet.span, member.lanes))
    }
  }
}
