// Why tomorrow's sheets hold just what the links bring them.
part of count

// Each sheet's links begin at its place in `firsts`.
spec fn are_first_links(firsts: [Size], found: [Link]) -> Bool {
  every index in 0..firsts.size {
    firsts[index] <= found.size
      and every at in 0..found.size { (at < firsts[index]) == (found[at].to < index) }
  }
}

spec fn links_of(found: [Link], firsts: [Size], index: Int) -> [Link] {
  (start, end) = (firsts.get(index) else 0, firsts.get(index + 1) else 0)
  if start <= end <= found.size { found[start..end] } else { [] }
}

// These are one sheet's links, and they feed each of its rows in turn.
spec fn feed_in_turn(found: [Link], today: SheetTable, day: Day) -> Bool {
  found.size > 0
    and (every at in 0..found.size {
      found[at].to == found[0].to
        and links.follows_on(found, at)
        and day.can_read(found[at], today.sheets)
    })
}

spec fn row_count(found: [Link]) -> Int { (found.last()?.row else 0) + 1 }

proof fn sheet_has_links(
  found: [Link],
  firsts: [Size],
  today: SheetTable,
  tomorrow: SheetTable,
  day: Day,
  index: Int,
) {
  require day.are_links(found, today.sheets, tomorrow), are_first_links(firsts, found)
  require firsts.size == tomorrow.sheets.size + 1, 0 <= index < tomorrow.sheets.size

  spec own = links_of(found, firsts, index)
  claim firsts[index] < firsts[index + 1], every link in own { link.to == index }
  claim feed_in_turn(own, today, day), row_count(own) == tomorrow.sheets[index].row_count

  prove firsts[index] < firsts[index + 1]
  prove every at in 0..own.size { links.follows_on(own, at) } by {
    prove links.follows_on(found, firsts[index] + at)
  }
}

proof fn rows_are_in_order(found: [Link], at: Int, later: Int) {
  require 0 <= at <= later < found.size
  require every each in 0..found.size {
    found[each].to == found[0].to and links.follows_on(found, each)
  }

  claim found[at].row <= found[later].row

  if at < later { rows_are_in_order(found, at, later - 1) }
}

// So far, this only says that the row can be read.
spec fn is_made(row: Row, _found: [Link], _today: SheetTable, _day: Day) -> Bool { row.is_padded() }

// The first so many rows of a sheet are made.
spec fn are_made(
  words: [u32],
  shape: Shape,
  count: Int,
  found: [Link],
  today: SheetTable,
  day: Day,
) -> Bool {
  opaque
  every row in 0..count { is_made(row_in(words, shape, row), found, today, day) }
}

proof fn stay_made(
  before: [u32],
  words: [u32],
  shape: Shape,
  count: Int,
  found: [Link],
  today: SheetTable,
  day: Day,
) {
  require are_made(before, shape, count, found, today, day)
  require rows.are_same_outside(before, words, count * shape.size(), words.size)
  claim are_made(words, shape, count, found, today, day)

  prove every row in 0..count { row_in(words, shape, row) == row_in(before, shape, row) } by {
    mul_monotonic(row + 1, count, shape.size())
  }
}

// The sheet with this index is made, in words that begin with tomorrow's word at `offset`.
spec fn Filling.has_sheet(self, words: [u32], offset: Int, index: Int) -> Bool {
  own = between(
    words,
    (@tomorrow.starts.get(index) else 0) - offset,
    (@tomorrow.starts.get(index + 1) else 0) - offset,
  )
  count = @tomorrow.sheets.get(index)?.row_count else 0
  are_made(
    own,
    Shape { ..@tomorrow.shape_of(index), pool: @day.safe },
    count,
    links_of(@found, @first_links, index),
    @today,
    @day,
  )
}

spec fn Filling.is_ready(self) -> Bool {
  @today.is_filled()
    and @tomorrow.is_laid_out()
    and @today.planes <= @tomorrow.planes
    and @day.are_links(@found, @today.sheets, @tomorrow)
    and @first_links.size == @tomorrow.sheets.size + 1
    and are_first_links(@first_links, @found)
}

proof fn every_sheet_is_in_a_batch(firsts: [Int], index: Int, batch: Int) {
  require 0 <= batch < firsts.size, firsts[0] <= index < firsts[batch]
  claim any each in 0..batch { firsts[each] <= index < firsts[each + 1] }

  if firsts[batch - 1] > index { every_sheet_is_in_a_batch(firsts, index, batch - 1) }
}
