// Rows of counts, and the vector loop that adds them up.
//
// A row has a lane for each total of hours in some range, so taking a shift moves a whole row along
// by the shift's length. A count has a 32-bit word in each of the row's planes, lowest first.
import big { Nat }
import cpu/simd512
import ./month { max_days, month_minutes }

// Lanes are added this many at a time. Every plane has at least this many zeros on each side, so a
// chunk that hangs over an end needs no care. A list of rows has to begin with them too.
pub const chunk = 64

// A total of minutes, in steps. It may be out of the month's range until it has been tested.
pub type Lane = Int where -2 * month_minutes <= it <= 2 * month_minutes

// Every day multiplies the count by less than 2^56.
pub type Planes = Int where 1 <= it <= 2 * max_days

// The lanes from low up to, but not including, high.
pub data Span { low: Lane, high: Lane }

pub inline fn Span.is_empty(self) -> Bool { @low >= @high }

pub inline fn Span.has(self, lane: Int) -> Bool { @low <= lane < @high }

pub spec fn Span.is_within(self, other: Span) -> Bool { other.low <= @low and @high <= other.high }

pub inline fn Span.overlap(self, other: Span) -> Span {
  Span { low: max(@low, other.low), high: min(@high, other.high) }
}

// The words in one plane of a row, with the zeros after them.
pub inline fn Span.stride(self) -> Stride { (@high - @low).round_up(chunk) + chunk }

type Place = Int where -(1 << 56) <= it <= 1 << 56
type Stride = Int where 0 <= it <= 5 * month_minutes

// A row to add, once it has been moved. Lane n comes from the word at origin + n.
pub type Term { origin: Place, start: Place, end: Place, stride: Stride }

// The row's first word is at `start`.
pub inline fn Term.new(start: Int, span: Span, moved_by: Int) -> Term {
  Term {
    origin: start - span.low - moved_by,
    start,
    end: start + span.high - span.low,
    stride: span.stride(),
  }
}

// The words that terms are read from.
pub data Source { words: [u32], planes: Planes }

// The lanes of a row that's being made. Whatever lands in the pool is counted in its first lane.
pub data Shape { span: Span, pool: Span, planes: Planes }

// Sets the row that begins at `at` to the terms plus the row at `base`, if there is one. That has
// the same shape, and may be the same row. Returns how many lanes the terms added to, or none if a
// count needs another plane.
pub fn add_up(
  edit words: [u32],
  at: Size,
  base: Size?,
  shape: Shape,
  source: Source,
  terms: [Term],
) -> Int? {
  lanes = try add_lanes(edit words, at, base, shape, source, terms)
  if shape.pool.is_empty() or not shape.span.has(shape.pool.low) { return lanes }
  lanes + try add_pool(edit words[at..], shape, source, terms)
}

// The lanes in the widest vector.
const vector = 16

type Chunk = [u32; chunk]

// Leaves out what lands in the pool.
simd fn add_lanes(
  edit words: [u32],
  at: Size,
  base: Size?,
  shape: Shape,
  source: Source,
  terms: [Term],
) -> Int? {
  require terms.size < u32.max_value()

  simd512.enable()
  Shape { span, pool, planes } = shape
  stride = span.stride()
  var reached = [u32(0); vector], lost = [u32(0); vector]
  for first in span.low..span.high by chunk {
    is_whole = first + chunk <= span.high and (first + chunk <= pool.low or first >= pool.high)
    var carry = [u32(0); chunk], added = [u32(0); chunk]
    for plane in 0..planes {
      var sum = copy carry
      carry = [0; chunk]
      if plane < source.planes {
        for term in terms {
          // A chunk that's wholly outside the term reads the zeros beside it.
          from = min(max(term.origin + first, term.start - chunk), term.end) + plane * term.stride
          add_chunk(edit sum, edit carry, source.words[from..from + chunk])
        }
      }

      if not is_whole {
        for k in 0..chunk {
          lane = i32(first) + i32(k)
          is_kept = (lane < i32(span.high)) & ((lane < i32(pool.low)) | (lane >= i32(pool.high)))
          sum[k] = if is_kept { sum[k] } else { 0 }
          carry[k] = if is_kept { carry[k] } else { 0 }
        }
      }

      for k in 0..chunk { added[k] |= sum[k] }
      offset = plane * stride + first - span.low
      if base is some(from) {
        add_chunk(edit sum, edit carry, words[from + offset..from + offset + chunk])
      }

      edit out = words[at + offset..at + offset + chunk]
      for k in 0..chunk { out[k] = sum[k] }
    }

    for k in 0..vector {
      reached[k] += min(added[k], 1)
        + min(added[k + 16], 1)
        + min(added[k + 32], 1)
        + min(added[k + 48], 1)
      lost[k] |= carry[k] | carry[k + 16] | carry[k + 32] | carry[k + 48]
    }
  }

  for plane in 1..=planes {
    words[at + plane * stride - chunk..at + plane * stride].fill(0)
  }

  if lost.any(carry => carry != 0) { none } else { Int(reached.sum()) }
}

// A sum is meant to wrap, since what it loses is carried to the next plane. A carry can't, since it
// goes up by at most one for each term.
inline fn add_chunk(edit sum: Chunk, edit carry: Chunk, words: [u32]) {
  require words.size == chunk

  for k in 0..chunk {
    sum[k] = sum[k] +% words[k]
    carry[k] = if sum[k] < words[k] { carry[k] +% 1 } else { carry[k] }
  }
}

// Returns 1 if anything landed in the pool, and otherwise 0.
fn add_pool(edit row: [u32], shape: Shape, source: Source, terms: [Term]) -> Int? {
  var carry: i128 = 0, is_reached = false
  for plane in 0..shape.planes {
    var sum = carry
    if plane < source.planes {
      for term in terms {
        start = max(term.origin + shape.pool.low, term.start)
        end = min(term.origin + shape.pool.high, term.end)
        for at in start..end { sum += i128(source.words[at + plane * term.stride]) }
      }
    }

    is_reached = is_reached or sum != 0
    edit word = row[plane * shape.span.stride() + shape.pool.low - shape.span.low]
    sum += i128(word)
    word = u32.wrap(sum)
    carry = sum >> 32
  }

  if carry != 0 { none } else { Int(is_reached) }
}

pub fn count_at(row: [u32], span: Span, lane: Int) -> Nat {
  var count = Nat.zero()
  for plane in reverse 0..row.size / span.stride() {
    count = count.shl(32).add(Nat.from_u64(row[plane * span.stride() + lane - span.low]))
  }

  count
}
