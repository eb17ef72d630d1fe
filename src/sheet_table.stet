// A flat hash table from keys to sheets. A sheet stands for all the states that differ only in the
// minutes worked and in which of the day's shifts the worker is first ready for. It has a row for
// each such time, and the rows of all the sheets are kept end to end in one list.
part proofs/sheet_table

import big { Nat }
import ./month { Minutes, month_minutes }
import ./rows { Planes, Row, Shape, Source, Span, Term, chunk }
import ./state { Key, State }
import ./state_table { hash }

// Each row counts the histories that are ready by its time, including those in the rows before it.
// So whenever a shift starts, a single row has all the histories that may take it.
pub data Sheet {
  key: Key,
  span: Span,  // of every row
  first_row: Size = 0,
  row_count: Size = 0,
}

// It's none if the key isn't a state's.
pub spec fn Sheet.state(self) -> State? {
  is_key = @key & 0xffff <= month_minutes and (@key >> 16) & 0xffff <= month_minutes
  if is_key { some(State.of_key(@key)) } else { none }
}

const no_sheet = -1

pub type SheetTable {
  slots: List<Int> = List.filled(4, no_sheet),
  pub readonly sheets: List<Sheet> = [],
  pub readonly ready_times: List<Minutes> = [],  // for each row
  pub readonly starts: List<Int> = [],           // each sheet's first word, and then the end
  pub readonly planes: Planes = 1,
  pub words: List<u32> = [],
}

pub spec fn SheetTable.time_of(self, index: Int, row: Int) -> Int {
  @ready_times.get((@sheets.get(index)?.first_row else 0) + row) else 0
}

// The sheet has some rows, in the order of their times.
pub spec fn SheetTable.has_rows(self, index: Int) -> Bool {
  sheet = @sheets.get(index) else return false
  end = sheet.first_row + sheet.row_count
  sheet.first_row < end <= @ready_times.size and every later in sheet.first_row..end {
    every row in sheet.first_row..later { @ready_times[row] <= @ready_times[later] }
  }
}

pub spec fn SheetTable.differs_in_words(self, other: SheetTable) -> Bool {
  identical(self, SheetTable { ..other, words: @words })
}

pub fn new() -> SheetTable { SheetTable {} }

// Empties the table, and keeps its memory.
pub fn SheetTable.reset(edit self) {
  claim @sheets.is_empty(), @ready_times.is_empty(), @words == old @words

  @slots.fill(no_sheet)
  @sheets.clear()
  @ready_times.clear()
}

// Returns the index of the key's sheet, which is added or widened to cover the span.
pub fn SheetTable.cover(edit self, key: Key, span: Span) -> Size {
  spec before = old @sheets
  claim @ready_times == old @ready_times, @words == old @words
  claim if result < before.size {
    was = before[result]
    hull = Span { low: min(was.span.low, span.low), high: max(was.span.high, span.high) }
    was.key == key and @sheets == before.with_item_at(result, Sheet { ..was, span: hull })
  } else {
    result == before.size and @sheets == before + [Sheet { key, span }]
  }

  at = @find_slot(key)
  index = @slots[at]
  if index != no_sheet {
    edit covered = @sheets[index].span
    covered = Span { low: min(covered.low, span.low), high: max(covered.high, span.high) }
    return index
  }

  @slots[at] = @sheets.size
  @sheets.push(Sheet { key, span })
  if 2 * @sheets.size > @slots.size {
    @slots = List.filled(2 * @slots.size, no_sheet)
    for number, sheet in @sheets { @slots[@find_slot(sheet.key)] = number }
  }

  @sheets.size - 1
}

// Returns the slot that holds the key, or else the empty one where it belongs.
inline fn SheetTable.find_slot(self, key: Key) -> Int {
  var at = Int(hash(key).mul_high(u64(@slots.size)))
  while @slots[at] != no_sheet and @sheets[@slots[at]].key != key {
    at = (at + 1) & (@slots.size - 1)
  }

  at
}

// Returns the number of the sheet's row for this time, which is added if it's new. Calls have to
// come in the order of sheets, and then of times.
pub inline fn SheetTable.row_for(edit self, index: Size, ready: Minutes) -> Size {
  edit sheet = @sheets[index]
  if sheet.row_count == 0 { sheet.first_row = @ready_times.size }
  if sheet.row_count == 0 or @ready_times.last() != ready {
    sheet.row_count += 1
    @ready_times.push(ready)
  }

  sheet.row_count - 1
}

pub inline fn SheetTable.times_of(self, sheet: Sheet) -> [Minutes] {
  @ready_times[sheet.first_row..sheet.first_row + sheet.row_count]
}

// Decides where each row goes, and returns the number of words that the rows need.
pub fn SheetTable.lay_out(edit self, planes: Planes) -> Size {
  claim result == @used_words(), @is_laid_out()
  claim identical(self, SheetTable { ..old self, starts: @starts, planes })

  @planes = planes
  var end = chunk
  @starts.clear()
  @starts.push(end)
  for index, sheet in @sheets {
    invariant @starts.size == index + 1, @starts[0] == chunk, @starts[index] == end

    end += sheet.row_count * planes * sheet.span.stride()
    @starts.push(end)
  }

  end
}

pub fn SheetTable.used_words(self) -> Size { @starts.last() else 0 }

// Makes room for the rows, which are left as they were or as zeros. A page costs nothing until
// it's written, and then a good deal, so the list grows in leaps to avoid starting again.
pub fn SheetTable.reserve(edit self, words: Size, max_words: Size) {
  claim @differs_in_words(old self)
  claim min(words, max_words) <= @words.size <= max(old @words.size, max_words)
  claim @words == old @words or every word in @words { word == 0 }

  if words <= @words.size { return }
  @words = []  // The old words are freed before the new ones are made.
  size = if words < 1 << 14 { 4 * words } else { max(2 * words, 1 << 23) }
  @words = List.filled(min(size, max_words), 0)
}

pub fn SheetTable.count_at(self, index: Size, row: Size, lane: Int) -> Nat {
  proved require @is_filled(),
    index < @sheets.size,
    row < @sheets[index].row_count,
    @sheets[index].span.holds(lane)
  claim result.value() == @row(index, row).count(lane)

  proof row_is_in_place(self, index, row)
  span = @sheets[index].span
  size = @planes * span.stride()
  start = @starts[index] + row * size
  prove size / span.stride() == @planes
  rows.count_at(@words[start..start + size], span, lane)
}

pub inline fn SheetTable.source(self) -> Source { Source { words: @words, planes: @planes } }

// One of a sheet's rows, moved by this many lanes.
pub inline fn SheetTable.term(self, index: Size, row: Size, moved_by: Int) -> Term {
  proved require @is_filled(), index < @sheets.size, row < @sheets[index].row_count
  claim result.is_padded(@source())
  claim every pool: Span {
    every lane in 0..2 * month_minutes {
      result.landing(@source(), pool, lane)
        == @row(index, row).landing(moved_by, pool, lane, @sheets[index].span.high)
    }
  }

  span = @sheets[index].span
  term = Term(@starts[index] + row * @planes * span.stride(), span, moved_by)
  proof {
    row_is_in_place(self, index, row)
    row_follows_zeros(self, index, row)
    rows.term_is_padded(term, @source(), @first_word(index, row), @shape_of(index), moved_by)
  }

  prove every pool: Span {
    every lane in 0..2 * month_minutes {
      term.landing(@source(), pool, lane)
        == @row(index, row).landing(moved_by, pool, lane, span.high)
    }
  } by {
    rows.term_lands_as_its_row(
      term,
      @source(),
      @first_word(index, row),
      @shape_of(index),
      moved_by,
      pool,
      lane,
    )
  }

  term
}
