// Rows of counts, and the vector loop that adds them up.
//
// A row has a lane for each total of hours in some range, so taking a shift moves a whole row along
// by the shift's length. A count has a 32-bit word in each of the row's planes, lowest first.
part proofs/rows

import big { Nat }
import cpu/simd512
import ./month { max_days, month_minutes }

// Lanes are added this many at a time. Every plane has at least this many zeros on each side, so a
// chunk that hangs over an end needs no care. A list of rows has to begin with them too.
pub const chunk = 64

// A total of minutes, in steps. It may be out of the month's range until it has been tested.
pub type Lane = Int where -2 * month_minutes <= it <= 2 * month_minutes

// Every day multiplies the count by less than 2^56.
pub type Planes = Int where 1 <= it <= 2 * max_days

// The lanes from low up to, but not including, high.
pub data Span { low: Lane, high: Lane }

pub inline fn Span.is_empty(self) -> Bool { @low >= @high }

pub inline fn Span.has(self, lane: Int) -> Bool { @low <= lane < @high }

pub spec fn Span.is_within(self, other: Span) -> Bool { other.low <= @low and @high <= other.high }

// The same, for a claim's numbers.
pub spec fn Span.holds(self, lane: Int) -> Bool { @low <= lane < @high }

pub inline fn Span.overlap(self, other: Span) -> Span {
  Span { low: max(@low, other.low), high: min(@high, other.high) }
}

// The words in one plane of a row, with the zeros after them.
pub inline fn Span.stride(self) -> Stride { max(@high - @low, 0).round_up(chunk) + chunk }

type Place = Int where -(1 << 56) <= it <= 1 << 56
type Stride = Int where 0 <= it <= 5 * month_minutes

// A row to add, once it has been moved. Lane n comes from the word at origin + n.
pub type Term { origin: Place, start: Place, end: Place, stride: Stride }

// The row's first word is at `start`.
pub inline fn Term.new(start: Int, span: Span, moved_by: Int) -> Term {
  claim result.is_row(start, span, moved_by)

  Term {
    origin: start - span.low - moved_by,
    start,
    end: start + span.high - span.low,
    stride: span.stride(),
  }
}

// The words that terms are read from.
pub data Source { words: [u32], planes: Planes }

// The lanes of a row that's being made. Whatever lands in the pool is counted in its first lane.
pub data Shape { span: Span, pool: Span, planes: Planes }

// A row's words, for the claims. With no words, every count is 0.
pub spec data Row { words: List<u32>, span: Span, planes: Planes }

pub spec fn Shape.size(self) -> Int { @planes * @span.stride() }

pub spec fn Shape.row_at(self, words: [u32], at: Int?) -> Row {
  found = if at is some(start) and 0 <= start <= start + @size() <= words.size {
    words[start..start + @size()]
  } else {
    []
  }

  Row { words: found, span: @span, planes: @planes }
}

pub spec fn Row.count(self, lane: Int) -> Int {
  if @span.low <= lane < @span.high {
    count_from(@words, lane - @span.low, @span.stride(), 0, @planes)
  } else {
    0
  }
}

pub spec fn Row.is_padded(self) -> Bool {
  every plane in 0..@planes {
    every offset in @span.high - @span.low..@span.stride() {
      word_at(@words, offset + plane * @span.stride()) == 0
    }
  }
}

// Each of its planes has a chunk of zeros on either side.
pub spec fn Term.is_padded(self, source: Source) -> Bool {
  @start <= @end and every plane in 0..source.planes {
    every at in @start - chunk..@end + chunk {
      @start <= at < @end or word_at(source.words, at + plane * @stride) == 0
    }
  }
}

// The lanes whose counts land in this one, if the span is a pool.
pub spec fn Span.feeders(self, lane: Int) -> Span {
  if not -2 * month_minutes <= lane < 2 * month_minutes { return no_lanes }
  if not @holds(lane) { return Span { low: lane, high: lane + 1 } }
  if lane == @low { self } else { no_lanes }
}

pub spec fn Span.pooled(self, lane: Int) -> Int {
  if @holds(lane) { @low } else { lane }
}

// What lands in a lane, from some terms, from one, or from a moved row's lanes below `end`.
pub spec fn landing(source: Source, terms: [Term], pool: Span, lane: Int) -> Int {
  terms.sum(term => term.landing(source, pool, lane))
}

pub spec fn Term.landing(self, source: Source, pool: Span, lane: Int) -> Int {
  @counts_in(source, pool.feeders(lane).low, pool.feeders(lane).high, 0)
}

pub spec fn Row.landing(self, moved_by: Int, pool: Span, lane: Int, end: Int) -> Int {
  decreases end - @span.low
  claim @words.size > 0 or result == 0

  if end <= @span.low { return 0 }
  @landing(moved_by, pool, lane, end - 1)
    + if pool.pooled(end - 1 + moved_by) == lane { @count(end - 1) } else { 0 }
}

pub const no_lanes = Span { low: 0, high: 0 }

pub spec fn are_same_outside(before: [u32], after: [u32], start: Int, end: Int) -> Bool {
  before.size == after.size
    and every at in 0..before.size { start <= at < end or before[at] == after[at] }
}

// The row has room, its base doesn't overlap it in part, and all that's read is padded.
pub spec fn can_add(
  words: [u32],
  at: Int,
  base: Size?,
  shape: Shape,
  source: Source,
  terms: [Term],
) -> Bool {
  not shape.span.is_empty()
    and source.planes <= shape.planes
    and 0 <= at <= words.size - shape.size()
    and (base is not some(from) or from == at or from + shape.size() <= at)
    and shape.row_at(words, base).is_padded()
    and every term in terms { term.is_padded(source) }
}

// Each count is exactly the base's, plus those of the terms that land in its lane.
pub spec fn Row.is_sum(self, base: Row, pool: Span, source: Source, terms: [Term]) -> Bool {
  every lane in @span.low..@span.high {
    @count(lane) == base.count(lane) + landing(source, terms, pool, lane)
  }
}

// Sets the row that begins at `at` to the terms plus the row at `base`, if there is one. That has
// the same shape, and may be the same row. Returns how many lanes the terms added to, or none if a
// count needs another plane.
pub fn add_up(
  edit words: [u32],
  at: Size,
  base: Size?,
  shape: Shape,
  source: Source,
  terms: [Term],
) -> Int? {
  proved require can_add(words, at, base, shape, source, terms)
  claim are_same_outside(old words, words, at, at + shape.size())
  claim if result is not none {
    row = shape.row_at(words, at)
    row.is_padded() and row.is_sum(shape.row_at(old words, base), shape.pool, source, terms)
  }

  lanes = try add_lanes(edit words, at, base, shape, source, terms)
  if shape.pool.is_empty() or not shape.span.has(shape.pool.low) { return lanes }
  lanes + try add_pool(edit words, at, shape, source, terms)
}

// The lanes in the widest vector.
const vector = 16

type Chunk = [u32; chunk]

// Leaves out what lands in the pool.
simd fn add_lanes(
  edit words: [u32],
  at: Size,
  base: Size?,
  shape: Shape,
  source: Source,
  terms: [Term],
) -> Int? {
  require terms.size < u32.max_value()
  proved require can_add(words, at, base, shape, source, terms)
  spec before = old words
  spec addition = Addition {
    base: shape.row_at(before, base).words,
    shape,
    source,
    terms,
    is_pooling: false,
  }

  claim are_same_outside(before, words, at, at + shape.size())
  claim result is none or addition.gives(shape.row_at(words, at))

  simd512.enable()
  Shape { span, pool, planes } = shape
  stride = span.stride()
  var reached = [u32(0); vector], lost = [u32(0); vector]
  for index in 0..stride / chunk - 1 {
    invariant addition.has_reached(before, words, at, index * chunk, index * chunk, 0)
    invariant (any k in 0..vector { lost[k] != 0 })
      or every offset in 0..index * chunk { addition.carry_into(offset, planes) == 0 }

    done = index * chunk
    first = span.low + done
    is_whole = first + chunk <= span.high and (first + chunk <= pool.low or first >= pool.high)
    var carry = [u32(0); chunk], added = [u32(0); chunk]
    for plane in 0..planes {
      invariant addition.has_reached(before, words, at, done, done + chunk, plane)
      invariant every k in 0..chunk { carry[k] == addition.carry_into(done + k, plane) }

      var sum = copy carry
      carry = [0; chunk]
      add_terms(edit sum, edit carry, source, terms, first, plane)
      if not is_whole { keep_lanes(edit sum, edit carry, span, pool, first) }
      prove every k in 0..chunk {
        carry[k] <= terms.size
          and sum[k] + word_base * carry[k]
            == addition.carry_into(done + k, plane)
              + words_in(source, terms, addition.feeders(done + k), plane)
      } by {
        column_of_a_lane(addition, done + k, plane)
      }

      for k in 0..chunk { added[k] |= sum[k] }
      offset = plane * stride + done
      if base is some(from) {
        proof base_is_intact(addition, before, words, at, from, done, done + chunk, plane)
        add_chunk(edit sum, edit carry, words[from + offset..from + offset + chunk])
      }

      prove every k in 0..chunk {
        sum[k] + word_base * carry[k]
          == addition.carry_into(done + k, plane) + addition.column(done + k, plane)
      }

      spec earlier = words
      edit out = words[at + offset..at + offset + chunk]
      for k in 0..chunk { out[k] = sum[k] }
      proof reaches_next_plane(addition, before, earlier, words, at, done, done + chunk, plane)
    }

    for k in 0..vector {
      reached[k] += min(added[k], 1)
        + min(added[k + 16], 1)
        + min(added[k + 32], 1)
        + min(added[k + 48], 1)
    }

    note_carries(edit lost, carry)
  }

  for plane in 0..planes {
    invariant addition.has_reached(before, words, at, stride - chunk, stride, plane)

    spec earlier = words
    words[at + (plane + 1) * stride - chunk..at + (plane + 1) * stride].fill(0)
    proof reaches_next_plane(addition, before, earlier, words, at, stride - chunk, stride, plane)
  }

  if lost.any(carry => carry != 0) { return none }
  proof written_row_is_the_sum(addition, words, at)
  Int(reached.sum())
}

// Adds one plane of the terms, for a chunk of lanes from `first` on.
inline fn add_terms(
  edit sum: Chunk,
  edit carry: Chunk,
  source: Source,
  terms: [Term],
  first: Int,
  plane: Size,
) {
  proved require terms.size < u32.max_value(), every k in 0..chunk { carry[k] == 0 }
  proved require every term in terms { term.is_padded(source) }
  claim every k in 0..chunk {
    carry[k] <= terms.size
      and sum[k] + word_base * carry[k]
        == (old sum)[k] + lane_words(source, terms, first + k, plane)
  }

  if plane >= source.planes { return }
  for term in terms {
    // A chunk that's wholly outside the term reads the zeros beside it.
    from = min(max(term.origin + first, term.start - chunk), term.end) + plane * term.stride
    prove every k in 0..chunk {
      word_at(source.words, from + k) == term.word(source, first + k, plane)
    }

    add_chunk(edit sum, edit carry, source.words[from..from + chunk])
  }
}

// Clears the lanes that are past the span's end, or in the pool.
inline fn keep_lanes(edit sum: Chunk, edit carry: Chunk, span: Span, pool: Span, first: Int) {
  claim every k in 0..chunk {
    if first + k < span.high and not pool.holds(first + k) {
      sum[k] == (old sum)[k] and carry[k] == (old carry)[k]
    } else {
      sum[k] == 0 and carry[k] == 0
    }
  }

  for k in 0..chunk {
    lane = i32(first) + i32(k)
    is_kept = (lane < i32(span.high)) & ((lane < i32(pool.low)) | (lane >= i32(pool.high)))
    sum[k] = if is_kept { sum[k] } else { 0 }
    carry[k] = if is_kept { carry[k] } else { 0 }
  }
}

inline fn note_carries(edit lost: [u32; vector], carry: Chunk) {
  claim (any k in 0..vector { lost[k] != 0 })
    or ((every k in 0..vector { (old lost)[k] == 0 }) and every k in 0..chunk { carry[k] == 0 })

  for k in 0..vector {
    lost[k] |= carry[k] | carry[k + 16] | carry[k + 32] | carry[k + 48]
  }
}

// A sum is meant to wrap, since what it loses is carried to the next plane. A carry can't, since it
// goes up by at most one for each term.
inline fn add_chunk(edit sum: Chunk, edit carry: Chunk, words: [u32]) {
  require words.size == chunk
  proved require every k in 0..chunk { carry[k] < u32.max_value() }
  claim every k in 0..chunk {
    carry[k] <= (old carry)[k] + 1
      and sum[k] + word_base * carry[k] == (old sum)[k] + word_base * (old carry)[k] + words[k]
  }

  for k in 0..chunk {
    sum[k] = sum[k] +% words[k]
    carry[k] = if sum[k] < words[k] { carry[k] +% 1 } else { carry[k] }
  }
}

// Returns 1 if anything landed in the pool, and otherwise 0.
fn add_pool(edit words: [u32], at: Size, shape: Shape, source: Source, terms: [Term]) -> Int? {
  proved require can_add(words, at, at, shape, source, terms)
  proved require not shape.pool.is_empty(), shape.span.has(shape.pool.low)
  spec before = old words
  spec addition = Addition {
    base: shape.row_at(before, at).words,
    shape,
    source,
    terms,
    is_pooling: true,
  }

  claim are_same_outside(before, words, at, at + shape.size())
  claim result is none or addition.gives(shape.row_at(words, at))

  offset = shape.pool.low - shape.span.low
  proof other_lanes_stay(addition, before, at)
  var carry: i128 = 0, is_reached = false
  for plane in 0..shape.planes {
    invariant carry == addition.carry_into(offset, plane)

    var sum = carry + pooled_words(shape.pool, source, terms, plane)
    is_reached = is_reached or sum != 0
    proof base_is_intact(addition, before, words, at, at, offset, offset + 1, plane)
    spec earlier = words
    edit word = words[at + offset + plane * shape.span.stride()]
    sum += i128(word)
    word = u32.wrap(sum)
    carry = sum >> 32
    proof reaches_next_plane(addition, before, earlier, words, at, offset, offset + 1, plane)
  }

  if carry != 0 { return none }
  proof written_row_is_the_sum(addition, words, at)
  Int(is_reached)
}

inline fn pooled_words(pool: Span, source: Source, terms: [Term], plane: Size) -> i128 {
  claim result == words_in(source, terms, pool, plane)

  if plane >= source.planes { return 0 }
  var sum: i128 = 0
  for term in terms {
    start = max(term.origin + pool.low, term.start)
    end = min(term.origin + pool.high, term.end)
    spec earlier = sum
    for at in start..end {
      invariant sum == earlier + term.words_in(source, start - term.origin, at - term.origin, plane)

      sum += i128(source.words[at + plane * term.stride])
    }

    proof outside_lanes_add_nothing(term, source, pool.low, pool.high, plane)
  }

  sum
}

pub fn count_at(row: [u32], span: Span, lane: Int) -> Nat {
  spec planes = row.size / span.stride()
  claim result.value() == count_from(row, lane - span.low, span.stride(), 0, planes)

  var count = Nat.zero()
  for plane in reverse 0..row.size / span.stride() {
    count = count.shl(32).add(Nat.from_u64(row[plane * span.stride() + lane - span.low]))
  }

  count
}
