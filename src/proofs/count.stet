// Why tomorrow's sheets hold just what the links bring them.
part of count

// Each sheet's links begin at its place in `firsts`.
spec fn are_first_links(firsts: [Size], found: [Link]) -> Bool {
  every index in 0..firsts.size {
    firsts[index] <= found.size
      and every at in 0..found.size { (at < firsts[index]) == (found[at].to < index) }
  }
}

spec fn links_of(found: [Link], firsts: [Size], index: Int) -> [Link] {
  (start, end) = (firsts.get(index) else 0, firsts.get(index + 1) else 0)
  if start <= end <= found.size { found[start..end] } else { [] }
}

// These are one sheet's links, and they feed each of its rows in turn.
spec fn feed_in_turn(found: [Link], today: SheetTable, day: Day) -> Bool {
  found.size > 0
    and (every at in 0..found.size {
      found[at].to == found[0].to
        and links.follows_on(found, at)
        and day.can_read(found[at], today.sheets)
    })
}

spec fn row_count(found: [Link]) -> Int { (found.last()?.row else 0) + 1 }

proof fn sheet_has_links(
  found: [Link],
  firsts: [Size],
  today: SheetTable,
  tomorrow: SheetTable,
  day: Day,
  index: Int,
) {
  require day.are_links(found, today.sheets, tomorrow), are_first_links(firsts, found)
  require firsts.size == tomorrow.sheets.size + 1, 0 <= index < tomorrow.sheets.size

  spec own = links_of(found, firsts, index)
  claim firsts[index] < firsts[index + 1], every link in own { link.to == index }
  claim feed_in_turn(own, today, day), row_count(own) == tomorrow.sheets[index].row_count
}

proof fn rows_are_in_order(found: [Link], at: Int, later: Int) {
  require 0 <= at <= later < found.size
  require every each in 0..found.size {
    found[each].to == found[0].to and links.follows_on(found, each)
  }

  claim found[at].row <= found[later].row

  if at < later { rows_are_in_order(found, at, later - 1) }
}

spec fn all_parcels(day: Day, today: SheetTable, found: [Link]) -> [Parcel] {
  last = found.last() else return []
  all_parcels(day, today, found[..found.size - 1]) + day.parcels(today, last)
}

// What the links bring to a lane, whichever rows they feed.
spec fn brought(day: Day, today: SheetTable, found: [Link], lane: Int) -> Int {
  found.sum(link => arrivals(day.parcels(today, link), link.row, lane))
}

// The row has all that the links bring to it, or to the rows before it.
spec fn is_made(row: Row, number: Int, found: [Link], today: SheetTable, day: Day) -> Bool {
  row.is_padded() and every lane in row.span.low..row.span.high {
    row.count(lane) == arrivals(all_parcels(day, today, found), number, lane)
  }
}

// The first so many rows of a sheet are made.
spec fn are_made(
  words: [u32],
  shape: Shape,
  count: Int,
  found: [Link],
  today: SheetTable,
  day: Day,
) -> Bool {
  opaque
  every row in 0..count { is_made(row_in(words, shape, row), row, found, today, day) }
}

proof fn stay_made(
  before: [u32],
  words: [u32],
  shape: Shape,
  count: Int,
  found: [Link],
  today: SheetTable,
  day: Day,
) {
  require are_made(before, shape, count, found, today, day)
  require rows.are_same_outside(before, words, count * shape.size(), words.size)
  claim are_made(words, shape, count, found, today, day)

  prove every row in 0..count { row_in(words, shape, row) == row_in(before, shape, row) }
}

// The sheet with this index is made, in words that begin with tomorrow's word at `offset`.
spec fn Filling.has_sheet(self, words: [u32], offset: Int, index: Int) -> Bool {
  own = between(
    words,
    (@tomorrow.starts.get(index) else 0) - offset,
    (@tomorrow.starts.get(index + 1) else 0) - offset,
  )
  count = @tomorrow.sheets.get(index)?.row_count else 0
  are_made(
    own,
    Shape { ..@tomorrow.shape_of(index), pool: @day.safe },
    count,
    links_of(@found, @first_links, index),
    @today,
    @day,
  )
}

spec fn Filling.is_ready(self) -> Bool {
  @today.is_filled()
    and @tomorrow.is_laid_out()
    and @today.planes <= @tomorrow.planes
    and @day.are_links(@found, @today.sheets, @tomorrow)
    and @first_links.size == @tomorrow.sheets.size + 1
    and are_first_links(@first_links, @found)
}

proof fn every_sheet_is_in_a_batch(firsts: [Int], index: Int, batch: Int) {
  require 0 <= batch < firsts.size, firsts[0] <= index < firsts[batch]
  claim any each in 0..batch { firsts[each] <= index < firsts[each + 1] }

  if firsts[batch - 1] > index { every_sheet_is_in_a_batch(firsts, index, batch - 1) }
}

proof fn brings_up_to(day: Day, today: SheetTable, found: [Link], end: Int, row: Int, lane: Int) {
  require 0 <= end <= found.size
  require every at in 0..found.size { (found[at].row <= row) == (at < end) }
  claim arrivals(all_parcels(day, today, found), row, lane)
    == brought(day, today, found[..end], lane)

  if found.size > 0 {
    brings_up_to(day, today, found[..found.size - 1], min(end, found.size - 1), row, lane)
  }
}

// A row is made once the last of its links has been added.
proof fn last_link_makes_row(day: Day, today: SheetTable, found: [Link], at: Int, row: Row) {
  require feed_in_turn(found, today, day), 0 <= at < found.size, row.is_padded()
  require found.get(at + 1)?.row != found[at].row
  require every lane in row.span.low..row.span.high {
    row.count(lane) == brought(day, today, found[..at + 1], lane)
  }

  claim is_made(row, found[at].row, found, today, day)

  prove every other in 0..found.size { (found[other].row <= found[at].row) == (other <= at) } by {
    if other <= at { rows_are_in_order(found, other, at) }
  }

  prove every lane in row.span.low..row.span.high {
    row.count(lane) == arrivals(all_parcels(day, today, found), found[at].row, lane)
  } by {
    brings_up_to(day, today, found, at + 1, found[at].row, lane)
  }
}

proof fn links_stand_for_their_parcels(day: Day, today: SheetTable, found: [Link], target: Target) {
  require every link in found { day.reaches(link, today, target) }
  claim target.schedules(all_parcels(day, today, found)) == day.schedules(today, found)
  claim every parcel in all_parcels(day, today, found) {
    0 <= parcel.row < (target.table.sheets.get(target.index)?.row_count else 0)
  }

  if found.last() is some(last) {
    links_stand_for_their_parcels(day, today, found[..found.size - 1], target)
    links.link_stands_for_its_parcels(day, today, last, target)
  }
}

proof fn sheets_fill_the_table(filling: Filling, table: SheetTable) {
  require filling.is_ready(), table.differs_in_words(filling.tomorrow), has_margin(table.words)
  require table.starts[table.sheets.size] <= table.words.size
  require every index in 0..table.sheets.size { filling.has_sheet(table.words, 0, index) }
  claim table.is_filled()
}

proof fn sheets_stand_for_their_links(filling: Filling, table: SheetTable, count: Int) {
  require filling.is_ready(),
    table.differs_in_words(filling.tomorrow),
    0 <= count <= table.sheets.size
  require every index in 0..table.sheets.size { filling.has_sheet(table.words, 0, index) }
  claim parcels.schedules(filling.day.stage.later(), table, count)
    == filling.day.schedules(filling.today, filling.found[..filling.first_links[count]])

  if count == 0 { return }
  index = count - 1
  own = links_of(filling.found, filling.first_links, index)
  sheets_stand_for_their_links(filling, table, index)
  sheet_has_links(
    filling.found, filling.first_links, filling.today, filling.tomorrow, filling.day, index,
  )
  prove filling.day.feeds(own[0], filling.today.sheets, filling.tomorrow),
    filling.has_sheet(table.words, 0, index)
  if table.sheets[index].state() is some(state) {
    target = Target { stage: filling.day.stage.later(), table, index, state }
    links_stand_for_their_parcels(filling.day, filling.today, own, target)
    parcels.sheet_stands_for_its_parcels(target, all_parcels(filling.day, filling.today, own))
  }
}

spec fn stands_for(tomorrow: SheetTable, found: [Link], today: SheetTable, day: Day) -> Bool {
  parcels.schedules(day.stage.later(), tomorrow, tomorrow.sheets.size)
    == day.schedules(today, found)
}

// The first day and the last

// Each lane's minutes fit in a state, and so does each key.
spec fn has_real_states(table: SheetTable, step: Int) -> Bool {
  every sheet in table.sheets {
    sheet.state() is not none and (sheet.span.high - 1) * step <= month_minutes
  }
}

proof fn links_lead_to_real_states(
  day: Day,
  found: [Link],
  today: SheetTable,
  tomorrow: SheetTable,
) {
  require day.are_links(found, today.sheets, tomorrow)
  claim has_real_states(tomorrow, day.stage.step)
}

spec fn has_one_history(table: SheetTable, state: State) -> Bool {
  table.sheets.size == 1
    and table.sheets[0].state()
      == State { ..state, ready: if state.ready < day_minutes { 0 } else { state.ready } }
    and table.sheets[0].span == Span { low: 0, high: 1 }
    and table.sheets[0].row_count == 1
    and table.has_rows(0)
    and table.time_of(0, 0) == state.ready
    and table.row(0, 0).count(0) == 1
}

proof fn first_table_has_every_schedule(stage: Stage, table: SheetTable) {
  require stage.is_sound(), stage.day == 0, has_one_history(table, moves.first_state(stage.month))
  claim parcels.schedules(stage, table, 1) == rules.schedule_count(stage.month)

  state = moves.first_state(stage.month)
  parcels.sheet_stands_for_its_parcels(
    Target { stage, table, index: 0, state: stage.sheet_for(state) },
    [Parcel { row: 0, lane: 0, count: 1 }],
  )
  lanes.row_has_its_endings(stage, state, state.ready, 0)
  endings.are_the_schedules(stage.month, stage.days)
}
