import random

// Counts that are often zero, and often about to carry.
fn any_word(edit rng: random.Rng) -> u32 {
  match rng.below(8) {
    0..=3 => 0
    4 => u32.max_value()
    5 => 1 << 31
    else => u32(rng.below(3))
  }
}

fn any_span(edit rng: random.Rng) -> Span {
  low = rng.below(160)
  Span { low, high: low + rng.between(1, 140) }
}

// The highest plane is usually small, so that most sums fit.
fn any_row(edit rng: random.Rng, span: Span, planes: Size) -> List<u32> {
  var row = List.filled(planes * span.stride(), u32(0))
  for plane in 0..planes {
    is_small = plane == planes - 1 and rng.chance(0.8)
    for lane in 0..span.high - span.low {
      word = any_word(edit rng)
      row[plane * span.stride() + lane] = if is_small { word % 4 } else { word }
    }
  }

  row
}

test "rows add up as big numbers do, one lane at a time" (seed: u64) {
  var rng = random.new(seed)
  source_planes = rng.between(1, 3)
  shape = Shape {
    span: any_span(edit rng),
    pool: if rng.chance(0.5) { any_span(edit rng) } else { Span { low: 50, high: rng.below(51) } },
    planes: source_planes + rng.below(2),
  }

  var words = List.filled(chunk, u32(0)), terms = List<Term>(), added = Map<Int, Nat>()
  for _ in 0..rng.below(5) {
    span = any_span(edit rng)
    moved_by = rng.below(80)
    row = any_row(edit rng, span, source_planes)
    terms.push(Term(words.size, span, moved_by))
    words.extend(row)
    for from in span.low..span.high {
      lane = if shape.pool.has(from + moved_by) { shape.pool.low } else { from + moved_by }
      count = count_at(row, span, from)
      if shape.span.has(lane) and not count.is_zero() {
        added[lane] = count.add(added.get(lane) else Nat.zero())
      }
    }
  }

  base = if rng.chance(0.5) { any_row(edit rng, shape.span, shape.planes) } else { List<u32>() }
  expected = List.filled_by(shape.span.stride(), index => {
    lane = shape.span.low + index
    before = if base.is_empty() { Nat.zero() } else { count_at(base, shape.span, lane) }
    before.add(added.get(lane) else Nat.zero())
  })

  // A table's words are reused, so a new row begins with rubbish.
  row_size = shape.planes * shape.span.stride()
  var sheet = base + List.filled(row_size, u32(7))
  at = if rng.chance(0.5) { 0 } else { base.size }
  source = Source { words, planes: source_planes }
  lanes = add_up(edit sheet, at, if base.is_empty() { none } else { 0 }, shape, source, terms)
  row = sheet[at..at + row_size]
  if expected.any(count => count.bit_length() > 32 * shape.planes) {
    expect lanes is none
  } else {
    expect lanes == added.size
    for index, count in expected {
      expect count_at(row, shape.span, shape.span.low + index) == count
    }
  }
}

test "a carry runs through every plane, and is noticed if it leaves the last" {
  span = Span { low: 5, high: 6 }
  pool = each(span, Span { low: 0, high: 0 })
  planes = each(2, 3)
  var words = List.filled(chunk + 4 * span.stride(), u32(0))
  for plane in 0..2 { words[chunk + plane * span.stride()] = u32.max_value() }
  words[chunk + 2 * span.stride()] = 1
  terms = [Term(chunk, span, 0), Term(chunk + 2 * span.stride(), span, 0)]

  var row = List.filled(planes * span.stride(), u32(0))
  lanes =
    add_up(edit row, 0, none, Shape { span, pool, planes }, Source { words, planes: 2 }, terms)
  if planes == 2 {
    expect lanes is none
  } else {
    expect lanes == 1 and count_at(row, span, 5) == Nat.from_u64(1).shl(64)
  }
}
