// Why a chunk that hangs over the end of a row reads only zeros.
part of sheet_table

pub spec fn SheetTable.shape_of(self, index: Int) -> Shape {
  Shape { span: @sheets.get(index)?.span else rows.no_lanes, pool: rows.no_lanes, planes: @planes }
}

pub spec fn SheetTable.is_laid_out(self) -> Bool {
  @starts.size == @sheets.size + 1
    and @starts[0] == chunk
    and (every later in 0..@starts.size {
      every index in 0..later { @starts[index] <= @starts[later] }
    })
    and every index in 0..@sheets.size {
      @starts[index + 1] == @starts[index] + @sheets[index].row_count * @shape_of(index).size()
    }
}

pub spec fn has_margin(words: [u32]) -> Bool {
  every at in 0..min(chunk, words.size) { words[at] == 0 }
}

pub spec fn between(words: [u32], start: Int, end: Int) -> [u32] {
  if 0 <= start <= end <= words.size { words[start..end] } else { [] }
}

pub spec fn SheetTable.words_of(self, index: Int) -> [u32] {
  between(@words, @starts.get(index) else 0, @starts.get(index + 1) else 0)
}

pub spec fn row_in(words: [u32], shape: Shape, row: Int) -> Row {
  shape.row_at(words, row * shape.size())
}

pub spec fn SheetTable.row(self, index: Int, row: Int) -> Row {
  row_in(@words_of(index), @shape_of(index), row)
}

// Its rows are ready to be read.
pub spec fn SheetTable.is_filled(self) -> Bool {
  @is_laid_out()
    and @starts[@sheets.size] <= @words.size
    and has_margin(@words)
    and every index in 0..@sheets.size {
      sheet = @sheets[index]
      @has_rows(index)
        and 0 <= sheet.span.low < sheet.span.high
        and every row in 0..sheet.row_count { @row(index, row).is_padded() }
    }
}

pub spec fn SheetTable.first_word(self, index: Int, row: Int) -> Int {
  (@starts.get(index) else 0) + row * @shape_of(index).size()
}

pub proof fn row_is_in_place(table: SheetTable, index: Int, row: Int) {
  require table.is_filled(),
    0 <= index < table.sheets.size,
    0 <= row < table.sheets[index].row_count

  spec start = table.first_word(index, row)
  claim chunk <= start <= table.words.size - table.shape_of(index).size()
  claim table.row(index, row) == table.shape_of(index).row_at(table.words, start)
}

// Before a row, there's the end of another or else the margin.
pub proof fn row_follows_zeros(table: SheetTable, index: Int, row: Int) {
  require table.is_filled(),
    0 <= index < table.sheets.size,
    0 <= row < table.sheets[index].row_count
  claim rows.follows_zeros(table.words, table.first_word(index, row))

  if row > 0 {
    row_is_in_place(table, index, row - 1)
    rows.row_ends_in_zeros(table.words, table.first_word(index, row - 1), table.shape_of(index))
  } else if index > 0 {
    last = table.sheets[index - 1].row_count - 1
    row_is_in_place(table, index - 1, last)
    rows.row_ends_in_zeros(
      table.words,
      table.first_word(index - 1, last),
      table.shape_of(index - 1),
    )
  }
}

// How many of the sheet's first so many rows have times up to this one.
pub spec fn SheetTable.rows_by(self, index: Int, time: Int, count: Int) -> Int {
  claim 0 <= result <= max(count, 0), result == 0 or @time_of(index, result - 1) <= time
  claim every row in result..count { @time_of(index, row) > time }

  if count <= 0 or @time_of(index, count - 1) <= time {
    max(count, 0)
  } else {
    @rows_by(index, time, count - 1)
  }
}

// The row with the histories that are ready by this time. It has no words if there are none.
pub spec fn SheetTable.row_by(self, index: Int, time: Int) -> Row {
  @row(index, @rows_by(index, time, @sheets.get(index)?.row_count else 0) - 1)
}
