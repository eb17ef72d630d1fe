// Counts the valid schedules a day at a time, in two alternating tables of sheets. It goes through
// just the states that the plain search does, but moves a whole row of them at once.
import big { Nat }
import parallel
import ./links { Day, Link, link_bytes }
import ./month { Limits, Month }
import ./moves { Moves }
import ./rows { Shape, Source, Span, Term }
import ./sheet_table { SheetTable }

pub data Count {
  schedules: Nat,
  largest_table: Size,  // in states
  table_bytes: Int,     // for two tables of the largest size
}

// Each table may have half of the memory limit. Returns none if that isn't enough, or if
// is_wasteful objects to the most bytes and states that a table has had so far.
pub fn of_month(
  month: Month,
  days: [Moves],
  memory_limit: Size,
  is_wasteful: fn(Int, Size) -> Bool,
) -> Count? {
  proved require moves.are_of(month, days)
  claim if result is some(counted) { days.is_empty() or counted.table_bytes <= memory_limit }

  // Words are only written once they've been found to fit, beside the links.
  claim before try_fill(tomorrow, found, _, _) {
    2 * (4 * tomorrow.used_words() + link_bytes * found.size) <= memory_limit
  }

  step = links.step_minutes(days)
  var today = first_table(month.limits), tomorrow = sheet_table.new(), found = List<Link>()
  var most_states = 1, peak = Peak {}
  max_bytes = memory_limit / 2
  for index in 0..days.size {
    invariant every sheet in today.sheets { sheet.span.low >= 0 }

    day = Day(proof_only(month), days, index, step)
    try links.find(edit tomorrow, edit found, today, day, (max_bytes - 4 * peak.words) / link_bytes)
    peak.links = max(peak.links, found.size)
    states = try fill(edit tomorrow, found, today, day, (max_bytes - link_bytes * peak.links) / 4)
    peak.words = max(peak.words, tomorrow.used_words())
    most_states = max(most_states, states)
    if is_wasteful(peak.bytes(), most_states) { return none }
    swap(edit today, edit tomorrow)
  }

  Count { schedules: last_count(today), largest_table: most_states, table_bytes: 2 * peak.bytes() }
}

// The most that any day has needed so far. Lists keep their memory from day to day, so the two add
// up even if they're from different days.
data Peak { words: Size = 0, links: Size = 0 }

fn Peak.bytes(self) -> Int { 4 * @words + link_bytes * @links }

fn first_table(limits: Limits) -> SheetTable {
  var first = sheet_table.new()
  _ = first.row_for(first.cover(moves.first_state(limits).key(), Span { low: 0, high: 1 }), 0)
  words = first.lay_out(1)
  first.reserve(words, words)
  first.words[first.row_start(0, 0)] = 1
  first
}

// Every valid schedule ends in the same state, so there's at most one row, and it has one lane.
fn last_count(last: SheetTable) -> Nat {
  sheet = last.sheets.first() else return Nat.zero()
  rows.count_at(last.words[last.starts[0]..last.starts[1]], sheet.span, sheet.span.low)
}

// Returns tomorrow's states, or none if it doesn't fit.
fn fill(
  edit tomorrow: SheetTable,
  found: [Link],
  today: SheetTable,
  day: Day,
  max_words: Size,
) -> Size? {
  claim result is none or tomorrow.used_words() <= max_words

  var planes = today.planes
  loop {
    size = tomorrow.lay_out(planes)
    if size > max_words { return none }
    tomorrow.reserve(size, max_words)
    if try_fill(edit tomorrow, found, today, day) is some(states) { return states }
    planes += 1
  }
}

// Sheets are filled on all cores, in batches of about this many words. A small table is one batch,
// which needs no other threads.
const batch_words = 1 << 15

// Returns the number of states, or none if a count needs another plane.
fn try_fill(edit tomorrow: SheetTable, found: [Link], today: SheetTable, day: Day) -> Int? {
  by_sheet = found.chunks_by(link => link.to)
  var words = tomorrow.words.take()
  starts = tomorrow.starts[..]
  firsts = batch_firsts(starts)
  bounds = firsts.map(first => starts[first])

  // allow(slow-guard): there's one bound for each batch, and a batch takes far longer.
  filled = parallel.map_parts(edit words, bounds, (batch, edit part) => {
    var terms = List<Term>(), states = 0
    for index in firsts[batch]..firsts[batch + 1] {
      shape = Shape { span: tomorrow.sheets[index].span, pool: day.safe, planes: tomorrow.planes }
      edit sheet = part[starts[index] - bounds[batch]..]
      states += try fill_sheet(edit sheet, edit terms, shape, by_sheet[index], today, day)
    }

    some(states)
  })

  tomorrow.words = words
  var total = 0
  for states in filled { total += try states }
  total
}

// Returns the first sheet of each batch, and then the number of sheets.
fn batch_firsts(starts: [Int]) -> List<Int> {
  var firsts: List<Int> = [0], batch_start = starts[0]
  for index in 1..starts.size {
    if index + 1 < starts.size and starts[index] - batch_start < batch_words { continue }
    firsts.push(index)
    batch_start = starts[index]
  }

  firsts
}

// Returns the sheet's states, or none if a count needs another plane. `terms` is an empty list to
// use.
fn fill_sheet(
  edit words: [u32],
  edit terms: List<Term>,
  shape: Shape,
  found: [Link],
  today: SheetTable,
  day: Day,
) -> Int? {
  source = Source { words: today.words, planes: today.planes }
  row_size = shape.planes * shape.span.stride()
  var base: Size? = none, states = 0
  for index, link in found {
    links.add_terms(edit terms, link, today, day)
    if found.get(index + 1)?.ready == link.ready { continue }
    at = link.row * row_size
    states += try rows.add_up(edit words, at, base, shape, source, terms)
    base = at
    terms.clear()
  }

  states
}
