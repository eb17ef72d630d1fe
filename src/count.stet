// Counts the valid schedules a day at a time, in two alternating tables of sheets. It goes through
// just the states that the plain search does, but moves a whole row of them at once.
part proofs/count

import big { Nat }
import parallel
import ./endings
import ./lanes { Stage }
import ./links { Day, Link, link_bytes }
import ./month { Month, day_minutes, month_minutes }
import ./moves { Moves }
import ./parcels { Parcel, Target, arrivals }
import ./rows { Row, Shape, Span, Term }
import ./rules
import ./sheet_table { SheetTable, between, has_margin, row_in }
import ./state { State }

pub data Count {
  schedules: Nat,
  largest_table: Size,  // in states
  table_bytes: Int,     // for two tables of the largest size
}

// Each table may have half of the memory limit. Returns none if that isn't enough.
pub fn of_month(month: Month, days: [Moves], memory_limit: Size) -> Count? {
  proved require moves.are_of(month, days)
  claim if result is some(counted) { counted.schedules.value() == rules.schedule_count(month) }
  claim if result is some(counted) { counted.table_bytes <= memory_limit }

  // It only gives up on a day that's too large for its half, with nothing kept from earlier days.
  claim if result is none {
    any try_day(tomorrow, found, _, _, _, _) returned none {
      2 * (4 * tomorrow.used_words() + link_bytes * found.size) > memory_limit
    }
  }

  // Words are only written once they've been found to fit, beside the links.
  claim before try_fill(tomorrow, found, _, _) {
    2 * (4 * tomorrow.used_words() + link_bytes * found.size) <= memory_limit
  }

  step = links.step_minutes(days)
  var today = first_table(month), tomorrow = sheet_table.new(), found = List<Link>()
  var most_states = 1, most_bytes = 0, todays_peak = Peak {}, peak = Peak {}
  max_bytes = memory_limit / 2
  proof first_table_has_every_schedule(Stage { month, days, step, day: 0 }, today)
  for index in 0..days.size {
    // Each day's table stands for every valid schedule, once.
    invariant parcels.schedules(Stage { month, days, step, day: index }, today, today.sheets.size)
      == rules.schedule_count(month)

    // Each table keeps to its half of the limit, with all that it has kept from earlier days.
    invariant todays_peak.bytes() <= max_bytes, peak.bytes() <= max_bytes, most_bytes <= max_bytes

    day = Day(proof_only(month), days, index, step)
    var states = try_day(edit tomorrow, edit found, edit peak, today, day, max_bytes)
    if states is none {
      // The day may fit without the memory that's left from earlier ones.
      (tomorrow, found, peak) = (sheet_table.new(), List<Link>(), Peak {})
      states = try_day(edit tomorrow, edit found, edit peak, today, day, max_bytes)
    }

    most_states = max(most_states, try states)
    most_bytes = max(most_bytes, Peak { words: tomorrow.used_words(), links: found.size }.bytes())
    swap(edit today, edit tomorrow)
    swap(edit todays_peak, edit peak)
  }

  Count {
    schedules: last_count(today, proof_only(Stage { month, days, step, day: days.size })),
    largest_table: most_states,
    table_bytes: 2 * most_bytes,
  }
}

// The most that a table has needed since it was made. Lists keep their memory from day to day, so
// the two add up even if they're from different days.
data Peak { words: Size = 0, links: Size = 0 }

fn Peak.bytes(self) -> Int { 4 * @words + link_bytes * @links }

// Makes tomorrow's table, and returns its states. Returns none if its peak wouldn't fit.
fn try_day(
  edit tomorrow: SheetTable,
  edit found: List<Link>,
  edit peak: Peak,
  today: SheetTable,
  day: Day,
  max_bytes: Size,
) -> Size? {
  proved require today.is_filled(), has_margin(tomorrow.words), peak.bytes() <= max_bytes
  claim if result is not none {
    tomorrow.is_filled()
      and has_real_states(tomorrow, day.stage.step)
      and parcels.schedules(day.stage.later(), tomorrow, tomorrow.sheets.size)
        == parcels.schedules(day.stage, today, today.sheets.size)
  }

  claim if result is not none {
    peak.words == max(old peak.words, tomorrow.used_words())
      and peak.links == max(old peak.links, found.size)
      and peak.bytes() <= max_bytes
  }

  claim if result is none {
    4 * max(old peak.words, tomorrow.used_words()) + link_bytes * max(old peak.links, found.size)
      > max_bytes
  }

  try links.find(edit tomorrow, edit found, today, day, (max_bytes - 4 * peak.words) / link_bytes)
  proof links_lead_to_real_states(day, found, today, tomorrow)
  peak.links = max(peak.links, found.size)
  states = try fill(edit tomorrow, found, today, day, (max_bytes - link_bytes * peak.links) / 4)
  peak.words = max(peak.words, tomorrow.used_words())
  states
}

fn first_table(month: Month) -> SheetTable {
  claim result.is_filled(), has_one_history(result, moves.first_state(month))

  // As on any other day, a wait is only in the key if a day off doesn't end it.
  state = moves.first_state(month)
  key = State { ..state, ready: if state.ready < day_minutes { 0 } else { state.ready } }.key()
  var first = sheet_table.new()
  _ = first.row_for(first.cover(key, Span { low: 0, high: 1 }), state.ready)
  words = first.lay_out(1)
  first.reserve(words, words)
  first.words[first.starts[0]] = 1
  first
}

// At the end of the month, each history is a valid schedule.
fn last_count(last: SheetTable, stage: ProofOnly<Stage>) -> Nat {
  proved require last.is_filled(),
    stage.day == stage.days.size,
    stage.step >= 1,
    has_real_states(last, stage.step)
  claim result.value() == parcels.schedules(stage, last, last.sheets.size)

  var total = Nat.zero()
  for index, sheet in last.sheets {
    invariant total.value() == parcels.schedules(stage, last, index)

    spec earlier = total.value()
    spec row = last.row(index, sheet.row_count - 1)
    for lane in sheet.span.low..sheet.span.high {
      invariant sheet.state() is some(state)
        and total.value() == earlier + parcels.row_schedules(stage, state, row, none, lane)

      total = total.add(last.count_at(index, sheet.row_count - 1, lane))
    }
  }

  total
}

// Returns tomorrow's states, or none if it doesn't fit.
fn fill(
  edit tomorrow: SheetTable,
  found: [Link],
  today: SheetTable,
  day: Day,
  max_words: Size,
) -> Size? {
  proved require today.is_filled(),
    has_margin(tomorrow.words),
    day.are_links(found, today.sheets, tomorrow)
  claim result is none or (tomorrow.used_words() <= max_words and tomorrow.is_filled())
  claim result is not none or tomorrow.used_words() > max_words
  claim tomorrow.sheets == old tomorrow.sheets
  claim result is none or stands_for(tomorrow, found, today, day)

  var planes = today.planes
  loop {
    invariant planes >= today.planes,
      has_margin(tomorrow.words),
      day.are_links(found, today.sheets, tomorrow)

    size = tomorrow.lay_out(planes)
    if size > max_words { return none }
    tomorrow.reserve(size, max_words)
    if try_fill(edit tomorrow, found, today, day) is some(states) { return states }
    planes += 1
  }
}

// Sheets are filled on all cores, in batches of about this many words. A small table is one batch,
// which needs no other threads.
const batch_words = 1 << 15

// Returns the number of states, or none if a count needs another plane.
fn try_fill(edit tomorrow: SheetTable, found: [Link], today: SheetTable, day: Day) -> Int? {
  proved require today.is_filled(),
    day.are_links(found, today.sheets, tomorrow),
    has_margin(tomorrow.words)
  proved require tomorrow.is_laid_out(),
    today.planes <= tomorrow.planes,
    tomorrow.used_words() <= tomorrow.words.size
  claim tomorrow.differs_in_words(old tomorrow), has_margin(tomorrow.words)
  claim result is none or (tomorrow.is_filled() and stands_for(tomorrow, found, today, day))

  var words = tomorrow.words.take()
  filling = Filling {
    tomorrow,
    today,
    day,
    found,
    first_links: first_links(found, tomorrow.sheets.size),
  }

  states = filling.fill_all(edit words)
  spec filled = filling
  tomorrow.words = words
  proof if states is not none {
    sheets_fill_the_table(filled, tomorrow)
    sheets_stand_for_their_links(filled, tomorrow, tomorrow.sheets.size)
    prove filled.first_links[tomorrow.sheets.size] == found.size
  }

  states
}

// All that's read while tomorrow's words are written.
data Filling {
  tomorrow: read SheetTable,
  today: read SheetTable,
  day: read Day,
  found: [Link],
  first_links: List<Size>,  // each sheet's, and then the number of links
}

fn first_links(found: [Link], sheets: Size) -> List<Size> {
  proved require every later in 0..found.size {
    every at in 0..later { found[at].to <= found[later].to }
  }

  claim result.size == sheets + 1, are_first_links(result, found)

  var firsts = List<Size>(), at: Size = 0
  for index in 0..sheets + 1 {
    while at < found.size and found[at].to < index { at += 1 }
    firsts.push(at)
  }

  firsts
}

fn Filling.fill_all(self, edit words: List<u32>) -> Int? {
  proved require @is_ready(), @tomorrow.used_words() <= words.size, has_margin(words)
  claim words.size == old words.size, has_margin(words)
  claim result is none or every index in 0..@tomorrow.sheets.size { @has_sheet(words, 0, index) }

  firsts = batch_firsts(@tomorrow.starts)
  bounds = firsts.map(first => @tomorrow.starts[first])

  // allow(slow-guard): there's one bound for each batch, and a batch takes far longer.
  filled = parallel.map_parts(edit words, bounds, (batch, edit part) => {
    @fill_batch(edit part, firsts[batch], firsts[batch + 1])
  })

  prove every batch in 0..filled.size {
    filled[batch] is none or every index in firsts[batch]..firsts[batch + 1] {
      @has_sheet(words[bounds[batch]..bounds[batch + 1]], bounds[batch], index)
    }
  }

  var total = 0
  for states in filled { total += try states }
  prove every index in 0..@tomorrow.sheets.size { @has_sheet(words, 0, index) } by {
    every_sheet_is_in_a_batch(firsts, index, firsts.size - 1)
  }

  total
}

fn Filling.fill_batch(self, edit part: [u32], first: Int, end: Int) -> Int? {
  proved require @is_ready()
  claim result is none
    or every index in first..end { @has_sheet(part, @tomorrow.starts.get(first) else 0, index) }

  starts = @tomorrow.starts[..]
  var terms = List<Term>(), states = 0
  for index in first..end {
    invariant terms.is_empty(),
      every done in first..index { @has_sheet(part, @tomorrow.starts.get(first) else 0, done) }

    shape = Shape { span: @tomorrow.sheets[index].span, pool: @day.safe, planes: @tomorrow.planes }
    own = @found[@first_links[index]..@first_links[index + 1]]
    proof sheet_has_links(@found, @first_links, @today, @tomorrow, @day, index)
    edit sheet = part[starts[index] - starts[first]..starts[index + 1] - starts[first]]
    states += try fill_sheet(edit sheet, edit terms, shape, own, @today, @day)
  }

  states
}

// Returns the first sheet of each batch, and then the number of sheets.
fn batch_firsts(starts: [Int]) -> List<Int> {
  claim result.size > 0, result[0] == 0, result[result.size - 1] == starts.size - 1
  claim every later in 0..result.size {
    every batch in 0..later { result[batch] < result[later] }
  }

  var firsts: List<Int> = [0], batch_start = starts[0]
  for index in 1..starts.size {
    if index + 1 < starts.size and starts[index] - batch_start < batch_words { continue }
    firsts.push(index)
    batch_start = starts[index]
  }

  firsts
}

// Returns the sheet's states, or none if a count needs another plane. `terms` is an empty list to
// use.
fn fill_sheet(
  edit words: [u32],
  edit terms: List<Term>,
  shape: Shape,
  found: [Link],
  today: SheetTable,
  day: Day,
) -> Int? {
  proved require today.is_filled(), feed_in_turn(found, today, day), terms.is_empty()
  proved require 0 <= shape.span.low < shape.span.high,
    today.planes <= shape.planes,
    shape.pool == day.safe
  proved require words.size == row_count(found) * shape.size()
  claim if result is not none {
    terms.is_empty() and are_made(words, shape, row_count(found), found, today, day)
  }

  source = today.source()
  row_size = shape.planes * shape.span.stride()
  var base: Size? = none, states = 0
  spec var latest = -1
  for index, link in found {
    invariant if base is some(from) {
      from == latest * row_size and latest >= 0
    } else {
      latest == -1
    }

    invariant shape.row_at(words, base).is_padded()
    invariant every lane in shape.span.low..shape.span.high {
      shape.row_at(words, base).count(lane) + rows.landing(source, terms, day.safe, lane)
        == brought(day, today, found[..index], lane)
    }

    invariant if index < found.size {
      latest <= found[index].row <= latest + 1
        and are_made(words, shape, found[index].row, found, today, day)
    } else {
      terms.is_empty() and are_made(words, shape, row_count(found), found, today, day)
    }

    links.add_terms(edit terms, link, today, day)
    if found.get(index + 1)?.ready == link.ready { continue }
    at = link.row * row_size
    proof rows_are_in_order(found, index, found.size - 1)
    proof mul_monotonic(link.row + 1, row_count(found), row_size)
    spec before = words
    states += try rows.add_up(edit words, at, base, shape, source, terms)
    proof stay_made(before, words, shape, link.row, found, today, day)
    proof if found.get(index + 1)?.row != link.row {
      last_link_makes_row(day, today, found, index, shape.row_at(words, at))
    }

    base = at
    spec latest = Int(link.row)
    terms.clear()
  }

  states
}
