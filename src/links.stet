// Works out which sheets and rows tomorrow has, and which of today's rows add up to each of them.
part proofs/links

import ./lanes
import ./month { Minutes, day_minutes, month_minutes }
import ./moves { Moves, Shift }
import ./rows { Span, Term }
import ./sheet_table { SheetTable }
import ./state { State }

// Every total of minutes is a multiple of this, so it's the distance between two lanes.
pub fn step_minutes(days: [Moves]) -> Int {
  claim lanes.divides(result, days)

  var step = 0
  for day, moves in days {
    invariant step >= 0, every done in days[..day] { divides_all(step, done.shifts) }

    for at, shift in moves.shifts {
      invariant step >= 0, every done in days[..day] { divides_all(step, done.shifts) }
      invariant divides_all(step, moves.shifts[..at])

      if step == 0 or shift.length % step != 0 {
        divisor = step.gcd(shift.length)
        proof if step > 0 { divisor_divides_too(divisor, step) }
        step = divisor
      }
    }
  }

  max(step, 1)
}

// Shifts of one kind that leave the worker ready at the same time, and so feed the same rows.
data Bundle { last: Shift, shortest: Int, longest: Int, first_member: Size, end_member: Size }

// A shift's start, and its length in lanes.
data Member { start: Minutes, lanes: Int }

pub type Day {
  moves: read Moves,
  bundles: List<Bundle>,
  members: List<Member>,
  possible: Span,
  pub readonly safe: Span,
  tomorrow_ends: Int,
  last_tomorrow: List<Shift>,  // of each kind
}

pub fn Day.new(days: [Moves], index: Size, step: Int) -> Day {
  moves = days[index]
  var bundles = List<Bundle>(), members = List<Member>()
  shifts = moves.shifts.sorted_by(shift => (shift.is_night, shift.ready_after, shift.start))
  for alike in shifts.chunks_by(shift => (shift.is_night, shift.ready_after)) {
    first_member = members.size
    var shortest = Int.max_value(), longest = 0
    for shift in alike {
      length = shift.length / step
      (shortest, longest) = (min(shortest, length), max(longest, length))
      members.push(Member { start: shift.start, lanes: length })
    }

    bundles.push(Bundle {
      last: alike[alike.size - 1],
      shortest,
      longest,
      first_member,
      end_member: members.size,
    })
  }

  Day {
    moves,
    bundles,
    members,
    possible: lanes_between(moves.possible_minutes(), step),
    safe: lanes_between(moves.safe_minutes(), step),
    tomorrow_ends: (index + 2) * day_minutes,
    last_tomorrow: if days.get(index + 1) is some(next) {
      last_of_each_kind(next.shifts)
    } else {
      []
    },
  }
}

fn last_of_each_kind(shifts: [Shift]) -> List<Shift> {
  [false, true].filter_map(is_night => {
    copy shifts.filter(shift => shift.is_night == is_night).max_by(shift => shift.start)
  })
}

fn lanes_between(minutes: (Int, Int), step: Int) -> Span {
  claim every lane: Int {
    (result.low <= lane < result.high) == (minutes.0 <= lane * step <= minutes.1)
  }

  require step > 0

  Span { low: minutes.0.ceil_div(step), high: minutes.1.floor_div(step) + 1 }
}

// A way from one of today's sheets to a row of tomorrow's.
pub data Link { from: u32, bundle: i32, to: u32, ready: u16, row: u16 = 0 }

const day_off: i32 = -1

// Finds tomorrow's sheets and rows, and what feeds each. Returns none if they can't fit.
pub fn find(
  edit tomorrow: SheetTable,
  edit links: List<Link>,
  today: SheetTable,
  day: Day,
  max_links: Size,
) -> ()? {
  claim result is none or links.size <= max_links

  tomorrow.reset()
  links.clear()
  for from, sheet in today.sheets {
    state = State.of_key(sheet.key)
    span = sheet.span
    add_link(edit tomorrow, edit links, day, from, day_off, day.moves.after_day_off(state), span)

    ready = today.ready_times[sheet.first_row]
    for index, bundle in day.bundles {
      if bundle.last.start < ready or not moves.has_room_for(state, bundle.last) { continue }
      moved = Span { low: span.low + bundle.shortest, high: span.high + bundle.longest }
      add_link(
        edit tomorrow,
        edit links,
        day,
        from,
        i32(index),
        day.moves.after_shift(state, bundle.last),
        moved,
      )
    }

    if links.size > max_links { return none }
  }

  sort(edit links)
  for edit link in links {
    // Histories that can take none of tomorrow's shifts share a row, since only their sum is read.
    state = State.of_key(tomorrow.sheets[link.to].key)
    can_work =
      day.last_tomorrow.any(shift => shift.start >= link.ready and moves.has_room_for(state, shift))
    link.row = u16(tomorrow.row_for(link.to, if can_work { link.ready } else { month_minutes }))
  }

  ()
}

// Sorts by sheet, and then by the time when the worker is ready.
fn sort(edit links: List<Link>) {
  links.sort_by_int(link => (Int(link.to) << 16) | Int(link.ready))
}

inline fn add_link(
  edit tomorrow: SheetTable,
  edit links: List<Link>,
  day: Day,
  from: Size,
  bundle: i32,
  next: State,
  moved: Span,
) {
  var span = moved.overlap(day.possible)
  if span.is_empty() { return }
  if day.safe.has(span.low) { span.low = day.safe.low }
  if day.safe.has(span.high - 1) { span.high = day.safe.low + 1 }

  // A day off ends any wait that's over by tomorrow night, but a longer one has to be in the key.
  ready = if next.ready < day.tomorrow_ends { 0 } else { next.ready }
  to = tomorrow.cover(State { ..next, ready, worked: 0 }.key(), span)
  links.push(Link { to: u32(to), ready: u16(next.ready), from: u32(from), bundle })
}

// Enough for a link, and for the sheet, slots and row that it may add, in lists that have doubled.
pub const link_bytes = 192

pub inline fn add_terms(edit terms: List<Term>, link: Link, today: SheetTable, day: Day) {
  sheet = today.sheets[link.from]
  if link.bundle == day_off {
    return terms.push(Term(today.row_start(link.from, sheet.row_count - 1), sheet.span, 0))
  }

  times = today.times_of(sheet)
  bundle = day.bundles[link.bundle]
  for member in day.members[bundle.first_member..bundle.end_member] {
    ready_rows = times.partition_point(ready => ready <= member.start)
    if ready_rows > 0 {
      terms.push(Term(today.row_start(link.from, ready_rows - 1), sheet.span, member.lanes))
    }
  }
}
