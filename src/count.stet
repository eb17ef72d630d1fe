// Counts the valid schedules a day at a time, in two alternating tables of sheets. It goes through
// just the states that the plain search does, but moves a whole row of them at once.
import big { Nat }
import parallel
import ./links { Day, Link, link_bytes }
import ./month { Limits }
import ./moves { Moves }
import ./rows { Shape, Source, Span, Term }
import ./sheet_table { SheetTable }

pub data Count {
  schedules: Nat,
  largest_table: Size,  // in states
  table_bytes: Int,     // for two tables of the largest size
}

// Each table may have half of the memory limit. Returns none if that isn't enough, or if
// is_wasteful objects to the most bytes and states that a table has had so far.
pub fn of_month(
  limits: Limits,
  days: [Moves],
  memory_limit: Size,
  is_wasteful: fn(Int, Size) -> Bool,
) -> Count? {
  step = links.step_minutes(days)
  var today = first_table(limits), tomorrow = sheet_table.new(), found = List<Link>()
  var most_states = 1, most_bytes = 0
  for index in 0..days.size {
    day = Day(days, index, step)
    try links.find(edit tomorrow, edit found, today, day, memory_limit / 2)
    (states, bytes) = try fill(edit tomorrow, found, today, day, memory_limit / 2)
    (most_states, most_bytes) = (max(most_states, states), max(most_bytes, bytes))
    if is_wasteful(most_bytes, most_states) { return none }
    swap(edit today, edit tomorrow)
  }

  Count { schedules: last_count(today), largest_table: most_states, table_bytes: 2 * most_bytes }
}

fn first_table(limits: Limits) -> SheetTable {
  var first = sheet_table.new()
  _ = first.row_for(first.cover(moves.first_state(limits).key(), Span { low: 0, high: 1 }), 0)
  words = first.lay_out(1)
  first.reserve(words, words)
  first.words[first.row_start(0, 0)] = 1
  first
}

// Every valid schedule ends in the same state, so there's at most one row, and it has one lane.
fn last_count(last: SheetTable) -> Nat {
  sheet = last.sheets.first() else return Nat.zero()
  rows.count_at(last.words[last.starts[0]..last.starts[1]], sheet.span, sheet.span.low)
}

// Returns tomorrow's states and bytes, or none if it doesn't fit.
fn fill(
  edit tomorrow: SheetTable,
  found: [Link],
  today: SheetTable,
  day: Day,
  max_bytes: Size,
) -> (Size, Int)? {
  by_sheet = found.chunks_by(link => link.to)
  var planes = today.planes
  loop {
    size = tomorrow.lay_out(planes)
    bytes = 4 * size + found.size * link_bytes
    if bytes > max_bytes { return none }
    tomorrow.reserve(size, max_bytes / 4)
    var words = tomorrow.words.take()
    filled = parallel.map_parts(edit words, tomorrow.starts, (index, edit part) => {
      shape = Shape { span: tomorrow.sheets[index].span, pool: day.safe, planes }
      fill_sheet(edit part, shape, by_sheet[index], today, day)
    })

    tomorrow.words = words
    if not filled.has(none) { return (filled.sum(states => states else 0), bytes) }
    planes += 1
  }
}

// Returns the number of states in the sheet, or none if a count needs another plane.
fn fill_sheet(edit words: [u32], shape: Shape, found: [Link], today: SheetTable, day: Day) -> Int? {
  source = Source { words: today.words, planes: today.planes }
  row_size = shape.planes * shape.span.stride()
  var terms = List<Term>(), base: Size? = none, states = 0
  terms.reserve(32)
  for index, link in found {
    links.add_terms(edit terms, link, today, day)
    if found.get(index + 1)?.ready == link.ready { continue }
    at = link.row * row_size
    states += try rows.add_up(edit words, at, base, shape, source, terms)
    base = at
    terms.clear()
  }

  states
}
