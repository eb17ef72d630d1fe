// Why words that wrap and carry add up to the exact counts.
part of rows

const word_base = 1 << 32

spec fn word_at(words: [u32], at: Int) -> Int { words.get(at) else 0 }

// The count whose lowest word is at `at`, without the planes below this one.
spec fn count_from(words: [u32], at: Int, stride: Int, plane: Int, planes: Int) -> Int {
  decreases planes - plane
  claim result >= 0, words.size > 0 or result == 0

  if plane >= planes { return 0 }
  word_at(words, at + plane * stride) + word_base * count_from(words, at, stride, plane + 1, planes)
}

spec fn Term.word(self, source: Source, lane: Int, plane: Int) -> Int {
  claim 0 <= result < word_base

  is_inside = @start <= @origin + lane < @end and plane < source.planes
  if is_inside { word_at(source.words, @origin + lane + plane * @stride) } else { 0 }
}

spec fn Term.count_from(self, source: Source, lane: Int, plane: Int) -> Int {
  if not @start <= @origin + lane < @end { return 0 }
  count_from(source.words, @origin + lane, @stride, plane, source.planes)
}

spec fn Term.words_in(self, source: Source, low: Int, high: Int, plane: Int) -> Int {
  decreases high - low
  claim result >= 0, plane < source.planes or result == 0

  if low >= high {
    0
  } else {
    @words_in(source, low, high - 1, plane) + @word(source, high - 1, plane)
  }
}

spec fn Term.counts_in(self, source: Source, low: Int, high: Int, plane: Int) -> Int {
  decreases high - low
  claim plane < source.planes or result == 0

  if low >= high {
    0
  } else {
    @counts_in(source, low, high - 1, plane) + @count_from(source, high - 1, plane)
  }
}

spec fn words_in(source: Source, terms: [Term], lanes: Span, plane: Int) -> Int {
  claim result >= 0

  terms.sum(term => term.words_in(source, lanes.low, lanes.high, plane))
}

spec fn counts_in(source: Source, terms: [Term], lanes: Span, plane: Int) -> Int {
  terms.sum(term => term.counts_in(source, lanes.low, lanes.high, plane))
}

proof fn term_splits(term: Term, source: Source, low: Int, high: Int, plane: Int) {
  decreases high - low
  claim term.counts_in(source, low, high, plane)
    == term.words_in(source, low, high, plane)
      + word_base * term.counts_in(source, low, high, plane + 1)

  if low < high { term_splits(term, source, low, high - 1, plane) }
}

proof fn counts_split(source: Source, terms: [Term], lanes: Span, plane: Int) {
  claim counts_in(source, terms, lanes, plane)
    == words_in(source, terms, lanes, plane)
      + word_base * counts_in(source, terms, lanes, plane + 1)
  claim plane < source.planes or counts_in(source, terms, lanes, plane) == 0

  if terms.last() is some(last) {
    counts_split(source, terms[..terms.size - 1], lanes, plane)
    term_splits(last, source, lanes.low, lanes.high, plane)
  }
}

// Long addition, of the terms to the words of a base row. It's done for the pool, or for the rest.
spec data Addition {
  base: List<u32>,
  shape: Shape,
  source: Source,
  terms: List<Term>,
  is_pooling: Bool,
}

// The lanes of the terms that land this far into the row.
spec fn Addition.feeders(self, offset: Int) -> Span {
  lane = @shape.span.low + offset
  is_fed = @shape.span.holds(lane) and @shape.pool.holds(lane) == @is_pooling
  if is_fed { @shape.pool.feeders(lane) } else { no_lanes }
}

spec fn Addition.column(self, offset: Int, plane: Int) -> Int {
  claim result >= 0

  word_at(@base, offset + plane * @shape.span.stride())
    + words_in(@source, @terms, @feeders(offset), plane)
}

spec fn Addition.carry_into(self, offset: Int, plane: Int) -> Int {
  claim result >= 0, result == 0 or not @feeders(offset).is_empty()

  if plane <= 0 { return 0 }
  (@carry_into(offset, plane - 1) + @column(offset, plane - 1)) / word_base
}

spec fn Addition.digit(self, offset: Int, plane: Int) -> Int {
  (@carry_into(offset, plane) + @column(offset, plane)) % word_base
}

// The row at `at` has its digits before `first`, and from there to `end` in the planes below this
// one. No other word has changed.
spec fn Addition.has_reached(
  self,
  before: [u32],
  words: [u32],
  at: Int,
  first: Int,
  end: Int,
  plane: Int,
) -> Bool {
  opaque
  stride = @shape.span.stride()
  are_same_outside(before, words, at, at + @shape.planes * stride)
    and every each in 0..@shape.planes {
      every offset in 0..stride {
        is_done = offset < first or (offset < end and each < plane)
        word_at(words, at + offset + each * stride)
          == if is_done {
            @digit(offset, each)
          } else {
            word_at(before, at + offset + each * stride)
          }
      }
    }
}

spec fn Addition.is_written(self, words: [u32], at: Int) -> Bool {
  stride = @shape.span.stride()
  0 <= at <= at + @shape.planes * stride <= words.size and every offset in 0..stride {
    @carry_into(offset, @shape.planes) == 0 and every plane in 0..@shape.planes {
      word_at(words, at + offset + plane * stride) == @digit(offset, plane)
    }
  }
}

proof fn planes_are_apart(stride: Int, planes: Int, plane: Int) {
  require 0 <= stride, 0 <= plane < planes
  claim 0 <= plane * stride, plane * stride + stride <= planes * stride
  claim every other in 0..plane {
    0 <= other * stride and other * stride + stride <= plane * stride
  }

  claim every other in plane + 1..planes { plane * stride + stride <= other * stride }
}

proof fn reaches_next_plane(
  sum: Addition,
  before: [u32],
  earlier: [u32],
  words: [u32],
  at: Int,
  first: Int,
  end: Int,
  plane: Int,
) {
  spec stride = sum.shape.span.stride()

  require 0 <= first <= end <= stride, 0 <= plane < sum.shape.planes
  require sum.has_reached(before, earlier, at, first, end, plane)
  require are_same_outside(earlier, words, at + first + plane * stride, at + end + plane * stride)
  require every offset in first..end {
    word_at(words, at + offset + plane * stride) == sum.digit(offset, plane)
  }

  claim sum.has_reached(before, words, at, first, end, plane + 1)
}

proof fn digits_add_up(sum: Addition, row: [u32], offset: Int, plane: Int) {
  spec stride = sum.shape.span.stride()
  spec planes = sum.shape.planes

  require 0 <= plane <= planes, sum.source.planes <= planes, sum.carry_into(offset, planes) == 0
  require every each in 0..planes {
    word_at(row, offset + each * stride) == sum.digit(offset, each)
  }

  decreases planes - plane

  claim count_from(row, offset, stride, plane, planes)
    == count_from(sum.base, offset, stride, plane, planes)
      + counts_in(sum.source, sum.terms, sum.feeders(offset), plane)
      + sum.carry_into(offset, plane)

  counts_split(sum.source, sum.terms, sum.feeders(offset), plane)
  if plane < planes { digits_add_up(sum, row, offset, plane + 1) }
}

spec fn Addition.base_row(self) -> Row {
  Row { words: @base, span: @shape.span, planes: @shape.planes }
}

// The row is the sum.
spec fn Addition.gives(self, row: Row) -> Bool {
  row.is_padded() and every lane in @shape.span.low..@shape.span.high {
    row.count(lane)
      == @base_row().count(lane) + counts_in(@source, @terms, @feeders(lane - @shape.span.low), 0)
  }
}

proof fn written_row_is_the_sum(sum: Addition, words: [u32], at: Int) {
  require sum.is_written(words, at),
    sum.source.planes <= sum.shape.planes,
    sum.base_row().is_padded()
  require not sum.shape.span.is_empty()
  claim sum.gives(sum.shape.row_at(words, at))

  row = sum.shape.row_at(words, at)
  stride = sum.shape.span.stride()
  prove every plane in 0..sum.shape.planes {
    every offset in 0..stride {
      word_at(row.words, offset + plane * stride) == sum.digit(offset, plane)
    }
  } by {
    planes_are_apart(stride, sum.shape.planes, plane)
  }

  prove row.is_padded()
  prove every lane in sum.shape.span.low..sum.shape.span.high {
    row.count(lane)
      == sum.base_row().count(lane)
        + counts_in(sum.source, sum.terms, sum.feeders(lane - sum.shape.span.low), 0)
  } by {
    digits_add_up(sum, row.words, lane - sum.shape.span.low, 0)
  }
}

// The words of the base row haven't been written yet, where the next digits need them.
proof fn base_is_intact(
  sum: Addition,
  before: [u32],
  words: [u32],
  at: Int,
  from: Int,
  first: Int,
  end: Int,
  plane: Int,
) {
  spec stride = sum.shape.span.stride()

  require 0 <= first <= end <= stride, 0 <= plane < sum.shape.planes
  require sum.has_reached(before, words, at, first, end, plane)
  require 0 <= from, from == at or from + sum.shape.planes * stride <= at
  require at + sum.shape.planes * stride <= before.size,
    sum.base == sum.shape.row_at(before, from).words

  claim every offset in first..end {
    word_at(words, from + offset + plane * stride) == word_at(sum.base, offset + plane * stride)
  }

  planes_are_apart(stride, sum.shape.planes, plane)
}

proof fn outside_lanes_add_nothing(term: Term, source: Source, low: Int, high: Int, plane: Int) {
  spec start = max(low, term.start - term.origin)

  decreases high - low

  claim term.words_in(source, low, high, plane)
    == term.words_in(source, start, min(high, term.end - term.origin), plane)

  if low < high {
    outside_lanes_add_nothing(term, source, low, high - 1, plane)
  }
}

spec fn lane_words(source: Source, terms: [Term], lane: Int, plane: Int) -> Int {
  terms.sum(term => term.word(source, lane, plane))
}

proof fn column_of_a_lane(sum: Addition, offset: Int, plane: Int) {
  require not sum.is_pooling

  spec lane = sum.shape.span.low + offset
  spec is_kept = sum.shape.span.holds(lane) and not sum.shape.pool.holds(lane)
  claim sum.feeders(offset).is_empty() == not is_kept
  claim words_in(sum.source, sum.terms, sum.feeders(offset), plane)
    == if is_kept { lane_words(sum.source, sum.terms, lane, plane) } else { 0 }
}

// Pooling changes one lane, so every other has its digits already.
proof fn other_lanes_stay(sum: Addition, words: [u32], at: Int) {
  spec stride = sum.shape.span.stride()

  require sum.is_pooling,
    0 <= at <= words.size - sum.shape.size(),
    sum.base == sum.shape.row_at(words, at).words

  claim every plane in 0..sum.shape.planes {
    every offset in 0..stride {
      offset == sum.shape.pool.low - sum.shape.span.low
        or word_at(words, at + offset + plane * stride) == sum.digit(offset, plane)
    }
  }
}

pub spec fn follows_zeros(words: [u32], start: Int) -> Bool {
  every at in start - chunk..start { word_at(words, at) == 0 }
}

pub proof fn row_ends_in_zeros(words: [u32], start: Int, shape: Shape) {
  require 0 <= start <= words.size - shape.size(),
    shape.row_at(words, start).is_padded(),
    not shape.span.is_empty()
  claim follows_zeros(words, start + shape.size())
}

proof fn plane_ends_in_zeros(words: [u32], start: Int, shape: Shape, plane: Int) {
  spec stride = shape.span.stride()

  require 0 <= start <= words.size - shape.size(), shape.row_at(words, start).is_padded()
  require not shape.span.is_empty(), 0 <= plane < shape.planes

  spec first = start + plane * stride
  claim every at in first + shape.span.high - shape.span.low..first + stride {
    word_at(words, at) == 0
  }
}

// It's the row that begins at `start`, moved by this many lanes.
pub spec fn Term.is_row(self, start: Int, span: Span, moved_by: Int) -> Bool {
  @origin == start - span.low - moved_by
    and @start == start
    and @end == start + span.high - span.low
    and @stride == span.stride()
}

pub proof fn term_is_padded(term: Term, source: Source, start: Int, shape: Shape, moved_by: Int) {
  require term.is_row(start, shape.span, moved_by),
    shape.planes == source.planes,
    not shape.span.is_empty()
  require 0 <= start <= source.words.size - shape.size()
  require shape.row_at(source.words, start).is_padded(), follows_zeros(source.words, start)
  claim term.is_padded(source)

  prove every plane in 0..source.planes {
    every at in term.start - chunk..term.end + chunk {
      term.start <= at < term.end or word_at(source.words, at + plane * term.stride) == 0
    }
  } by {
    if plane > 0 { plane_ends_in_zeros(source.words, start, shape, plane - 1) }
  }
}

// What the row's lanes below `end` bring to those from `low` to `high`, once they're moved.
spec fn Row.moved_into(self, moved_by: Int, low: Int, high: Int, end: Int) -> Int {
  decreases end - @span.low
  claim low < high or result == 0

  if end <= @span.low { return 0 }
  @moved_into(moved_by, low, high, end - 1)
    + if low <= end - 1 + moved_by < high { @count(end - 1) } else { 0 }
}

proof fn row_has_the_same_count(words: [u32], start: Int, shape: Shape, offset: Int, plane: Int) {
  spec stride = shape.span.stride()

  require 0 <= start <= words.size - shape.size(), 0 <= offset < stride, 0 <= plane
  decreases shape.planes - plane

  claim count_from(words, start + offset, stride, plane, shape.planes)
    == count_from(shape.row_at(words, start).words, offset, stride, plane, shape.planes)

  if plane < shape.planes {
    row_has_the_same_count(words, start, shape, offset, plane + 1)
  }
}

proof fn term_has_the_counts(
  term: Term,
  source: Source,
  start: Int,
  shape: Shape,
  moved_by: Int,
  low: Int,
  high: Int,
) {
  require term.is_row(start, shape.span, moved_by), shape.planes == source.planes
  require 0 <= start <= source.words.size - shape.size()
  decreases high - low
  claim term.counts_in(source, low, high, 0)
    == shape.row_at(source.words, start).moved_into(moved_by, low, high, shape.span.high)

  if low >= high { return }
  term_has_the_counts(term, source, start, shape, moved_by, low, high - 1)
  if shape.span.holds(high - 1 - moved_by) {
    row_has_the_same_count(source.words, start, shape, high - 1 - moved_by - shape.span.low, 0)
  }
}

pub proof fn term_lands_as_its_row(
  term: Term,
  source: Source,
  start: Int,
  shape: Shape,
  moved_by: Int,
  pool: Span,
  lane: Int,
) {
  require term.is_row(start, shape.span, moved_by), shape.planes == source.planes
  require 0 <= start <= source.words.size - shape.size(),
    -2 * month_minutes <= lane < 2 * month_minutes
  claim term.landing(source, pool, lane)
    == shape.row_at(source.words, start).landing(moved_by, pool, lane, shape.span.high)

  term_has_the_counts(
    term,
    source,
    start,
    shape,
    moved_by,
    pool.feeders(lane).low,
    pool.feeders(lane).high,
  )
}
