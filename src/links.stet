// Works out which sheets and rows tomorrow has, and which of today's rows add up to each of them.
part proofs/links, proofs/transfer

import ./lanes { Stage }
import ./month { Minutes, Month, day_minutes, month_minutes }
import ./moves { Moves, Shift }
import ./parcels { Parcel, Target, arrivals, by_shifts, schedules_by, time_for }
import ./rows { Row, Span, Term }
import ./sheet_table { Sheet, SheetTable }
import ./state { State }

// Every total of minutes is a multiple of this, so it's the distance between two lanes.
pub fn step_minutes(days: [Moves]) -> Int {
  claim lanes.divides(result, days)

  var step = 0
  for day, moves in days {
    invariant step >= 0, every done in days[..day] { divides_all(step, done.shifts) }

    for shift in moves.shifts {
      if step == 0 or shift.length % step != 0 {
        divisor = step.gcd(shift.length)
        step = divisor
      }
    }
  }

  max(step, 1)
}

// Shifts of one kind that leave the worker ready at the same time, and so feed the same rows.
data Bundle { last: Shift, shortest: Int, longest: Int, first_member: Size, end_member: Size }

// A shift's start, and its length in lanes.
data Member { start: Minutes, lanes: Int }

pub type Day {
  moves: read Moves,
  bundles: List<Bundle>,
  members: List<Member>,
  possible: Span,
  pub readonly safe: Span,
  tomorrow_ends: Int,
  last_tomorrow: List<Shift>,  // of each kind
  pub readonly stage: ProofOnly<Stage>,
  shifts: ProofOnly<List<Shift>>,  // one for each member
}
  claim @is_sound()

pub fn Day.new(month: ProofOnly<Month>, days: [Moves], index: Size, step: Int) -> Day {
  proved require Stage { month, days, step, day: index }.is_sound()
  claim identical(result.stage, Stage { month, days, step, day: index })

  moves = days[index]
  shifts = moves.shifts.sorted_by(shift => (shift.is_night, shift.ready_after, shift.start))
  members = shifts.map(shift => Member { start: shift.start, lanes: shift.length / step })
  Day {
    moves,
    bundles: bundles_of(shifts, members),
    members,
    possible: lanes_between(moves.possible_minutes(), step),
    safe: lanes_between(moves.safe_minutes(), step),
    tomorrow_ends: (index + 2) * day_minutes,
    last_tomorrow: if days.get(index + 1) is some(next) {
      last_of_each_kind(next.shifts)
    } else {
      []
    },
    stage: proof_only(Stage { month, days, step, day: index }),
    shifts: proof_only(shifts),
  }
}

fn bundles_of(shifts: [Shift], members: [Member]) -> List<Bundle> {
  require members.size == shifts.size
  claim are_bundled(result, shifts, members, shifts.size)

  var bundles = List<Bundle>()
  for index, shift in shifts {
    invariant are_bundled(bundles, shifts, members, index)

    length = members[index].lanes
    if edit bundles.last() is some(bundle) and is_alike(bundle.last, shift) {
      if shift.start >= bundle.last.start { bundle.last = shift }
      (bundle.shortest, bundle.longest) =
        (min(bundle.shortest, length), max(bundle.longest, length))
      bundle.end_member += 1
    } else {
      bundles.push(Bundle {
        last: shift,
        shortest: length,
        longest: length,
        first_member: index,
        end_member: index + 1,
      })
    }
  }

  bundles
}

inline fn is_alike(one: Shift, other: Shift) -> Bool {
  one.is_night == other.is_night and one.ready_after == other.ready_after
}

fn last_of_each_kind(shifts: [Shift]) -> List<Shift> {
  claim has_last_of_each_kind(result, shifts)

  var lasts = List<Shift>()
  for shift in shifts {
    if edit lasts.first_where(last => last.is_night == shift.is_night) is some(last) {
      if shift.start > last.start { last = shift }
    } else {
      lasts.push(shift)
    }
  }

  lasts
}

fn lanes_between(minutes: (Int, Int), step: Int) -> Span {
  claim are_lanes_between(result, minutes, step)
  require step > 0

  Span { low: minutes.0.ceil_div(step), high: minutes.1.floor_div(step) + 1 }
}

// A way from one of today's sheets to a row of tomorrow's.
pub data Link { from: u32, bundle: i32, to: u32, ready: u16, row: u16 = 0 }

const day_off: i32 = -1

// Finds tomorrow's sheets and rows, and what feeds each. Returns none if they can't fit.
pub fn find(
  edit tomorrow: SheetTable,
  edit links: List<Link>,
  today: SheetTable,
  day: Day,
  max_links: Size,
) -> ()? {
  proved require today.is_filled()
  claim result is none
    or day.schedules(today, links) == parcels.schedules(day.stage, today, today.sheets.size)
  claim (result is none) == (links.size > max_links)
  claim result is none or day.are_links(links, today.sheets, tomorrow)
  claim tomorrow.words == old tomorrow.words

  tomorrow.reset()
  links.clear()
  for from, sheet in today.sheets {
    invariant day.schedules(today, links) == parcels.schedules(day.stage, today, from)
    invariant day.are_unsorted_links(links, today.sheets, tomorrow.sheets), links.size <= max_links
    invariant tomorrow.ready_times.is_empty(), tomorrow.words == old tomorrow.words

    state = State.of_key(sheet.key)
    if day.moves.is_booked {
      proof link_is_needless(day, today, from, day_off)
    } else {
      off = day.moves.after_day_off(state)
      add_link(edit tomorrow, edit links, proof_only(today), day, from, day_off, off, sheet.span)
    }

    ready = today.ready_times[sheet.first_row]
    for index, bundle in day.bundles {
      invariant day.schedules(today, links)
        == parcels.schedules(day.stage, today, from)
          + schedules_by(day.stage, today, from, none)
          + by_shifts(day.stage, today, from, day.shifts_before(index))
      invariant day.are_unsorted_links(links, today.sheets, tomorrow.sheets)
      invariant tomorrow.ready_times.is_empty(), tomorrow.words == old tomorrow.words

      proof bundles_add_up(day, today, from, index)
      if bundle.last.start < ready or not moves.has_room_for(state, bundle.last) {
        proof link_is_needless(day, today, from, index)
        continue
      }

      moved = Span { low: sheet.span.low + bundle.shortest, high: sheet.span.high + bundle.longest }
      next = day.moves.after_shift(state, bundle.last)
      add_link(edit tomorrow, edit links, proof_only(today), day, from, i32(index), next, moved)
    }

    proof bundles_have_every_shift(day, today, from)
    if links.size > max_links { return none }
  }

  spec unsorted = links
  sort(edit links)
  proof permutation_sum(links, unsorted, link => day.link_schedules(today, link.from, link.bundle))
  prove day.are_unsorted_links(links, today.sheets, tomorrow.sheets)
  spec sorted = links
  spec sheets = tomorrow.sheets
  give_rows(edit tomorrow, edit links, day)
  proof rows_change_no_schedules(day, today, sorted, links)
  proof rows_complete_links(day, sorted, links, today.sheets, sheets, tomorrow)
  ()
}

fn give_rows(edit tomorrow: SheetTable, edit links: List<Link>, day: Day) {
  proved require are_sorted(links), tomorrow.ready_times.is_empty()
  proved require every sheet in tomorrow.sheets { sheet.row_count == 0 }
  claim differ_in_rows(old links, links, old tomorrow.sheets, tomorrow.sheets),
    tomorrow.words == old tomorrow.words
  claim day.have_rows(links, tomorrow, links.size)

  for at in 0..links.size {
    invariant differ_in_rows(old links, links, old tomorrow.sheets, tomorrow.sheets),
      tomorrow.words == old tomorrow.words
    invariant day.have_rows(links, tomorrow, at), is_latest_row(links, tomorrow, at)

    link = links[at]
    time = day.row_time(State.of_key(tomorrow.sheets[link.to].key), link.ready)
    links[at].row = u16(tomorrow.row_for(link.to, time))
  }
}

// Histories that can take none of tomorrow's shifts share a row, since only their sum is read.
inline fn Day.row_time(self, sheet: State, ready: u16) -> Minutes {
  claim result == @exact_row_time(sheet, ready)

  can_work = @last_tomorrow.any(shift => shift.start >= ready and moves.has_room_for(sheet, shift))
  if can_work { ready } else { month_minutes }
}

// Sorts by sheet, and then by the time when the worker is ready.
fn sort(edit links: List<Link>) {
  claim are_sorted(links), is_permutation(links, old links)

  links.sort_by_int(link => (Int(link.to) << 16) | Int(link.ready))
}

inline fn add_link(
  edit tomorrow: SheetTable,
  edit links: List<Link>,
  today: ProofOnly<SheetTable>,
  day: Day,
  from: Size,
  bundle: i32,
  next: State,
  moved: Span,
) {
  proved require day.are_unsorted_links(links, today.sheets, tomorrow.sheets), today.is_filled()
  proved require today.sheets.get(from) is some(sheet)
    and day.next(sheet, bundle) == next
    and day.moves_within(sheet, bundle, moved)
  claim day.are_unsorted_links(links, today.sheets, tomorrow.sheets)
  claim day.schedules(today, links)
    == day.schedules(today, old links) + day.link_schedules(today, from, bundle)
  claim tomorrow.ready_times == old tomorrow.ready_times, tomorrow.words == old tomorrow.words

  var span = moved.overlap(day.possible)
  if span.is_empty() {
    proof link_is_needless(day, today, from, bundle)
    return
  }

  if day.safe.has(span.low) { span.low = day.safe.low }
  if day.safe.has(span.high - 1) { span.high = day.safe.low + 1 }

  // A day off ends any wait that's over by tomorrow night, but a longer one has to be in the key.
  ready = if next.ready < day.tomorrow_ends { 0 } else { next.ready }
  to = tomorrow.cover(State { ..next, ready, worked: 0 }.key(), span)
  links.push(Link { to: u32(to), ready: u16(next.ready), from: u32(from), bundle })
}

// Enough for a link, and for the sheet, slots and row that it may add, in lists that have doubled.
pub const link_bytes = 192

pub inline fn add_terms(edit terms: List<Term>, link: Link, today: SheetTable, day: Day) {
  proved require today.is_filled(), day.can_read(link, today.sheets)
  proved require every term in terms { term.is_padded(today.source()) }
  claim every term in terms { term.is_padded(today.source()) }

  claim every lane in 0..2 * month_minutes {
    rows.landing(today.source(), terms, day.safe, lane)
      == rows.landing(today.source(), old terms, day.safe, lane)
        + arrivals(day.parcels(today, link), link.row, lane)
  }

  sheet = today.sheets[link.from]
  if link.bundle == day_off {
    proof parcels_land_as_the_row(
      day,
      today.row_by(link.from, month_minutes),
      none,
      link.row,
      sheet.span.high,
    )
    return terms.push(today.term(link.from, sheet.row_count - 1, 0))
  }

  times = today.times_of(sheet)
  bundle = day.bundles[link.bundle]
  spec shifts = day.shifts_of(link.bundle)
  for at, member in day.members[bundle.first_member..bundle.end_member] {
    invariant every term in terms { term.is_padded(today.source()) }
    invariant every lane in 0..2 * month_minutes {
      rows.landing(today.source(), terms, day.safe, lane)
        == rows.landing(today.source(), old terms, day.safe, lane)
          + arrivals(day.shift_parcels(today, link, shifts[..at]), link.row, lane)
    }

    ready_rows = times.partition_point(ready => ready <= member.start)
    prove today.has_rows(link.from),
      ready_rows == today.rows_by(link.from, member.start, sheet.row_count)
    proof parcels_land_as_the_row(
      day,
      today.row_by(link.from, member.start),
      shifts[at],
      link.row,
      sheet.span.high,
    )
    if ready_rows > 0 {
      terms.push(today.term(link.from, ready_rows - 1, member.lanes))
    }
  }
}
