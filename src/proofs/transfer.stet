// Why a day's links stand for just the schedules that today's sheets do.
part of links

// The shifts that a link stands for. A day off has none.
spec fn Day.shifts_of(self, bundle: Int) -> [Shift] {
  found = @bundles.get(bundle) else return []
  if found.first_member <= found.end_member <= @shifts.size {
    @shifts[found.first_member..found.end_member]
  } else {
    []
  }
}

// The shifts of the bundles before this one.
spec fn Day.shifts_before(self, bundle: Int) -> [Shift] {
  @shifts[..min(@bundles.get(bundle - 1)?.end_member else 0, @shifts.size)]
}

spec fn Day.is_move_of(self, bundle: Int, move: Shift?) -> Bool {
  if move is some(shift) { @shifts_of(bundle).has(shift) } else { bundle == day_off }
}

spec fn Day.lanes_of(self, move: Shift?) -> Int { (move?.length else 0) / max(@stage.step, 1) }

spec fn Day.link_schedules(self, today: SheetTable, from: Int, bundle: Int) -> Int {
  if bundle == day_off { return schedules_by(@stage, today, from, none) }
  by_shifts(@stage, today, from, @shifts_of(bundle))
}

pub spec fn Day.schedules(self, today: SheetTable, links: [Link]) -> Int {
  links.sum(link => @link_schedules(today, link.from, link.bundle))
}

// A move's endings are those of the lane that it lands in.
proof fn move_lands(
  day: Day,
  sheet: Sheet,
  bundle: Int,
  move: Shift?,
  lane: Int,
  state: State,
  next: State,
) {
  require sheet.state() == state,
    day.next(sheet, bundle) == next,
    day.is_move_of(bundle, move),
    lane >= 0

  spec moved = lane + day.lanes_of(move)
  claim day.shortest(bundle) <= day.lanes_of(move) <= day.longest(bundle)
  claim day.stage.endings_by(state, lane, move)
    == if day.possible.holds(moved) {
      day.stage.later().endings(next, day.safe.pooled(moved))
    } else {
      0
    }

  step = day.stage.step
  worked = lane * step + (move?.length else 0)
  prove move is not some(shift) or day.moves.shifts.has(shift)
  prove day.shortest(bundle) <= day.lanes_of(move) <= day.longest(bundle)
  prove worked == moved * step, lane * step >= 0
  lane_is_between(day.possible, day.moves.possible_minutes(), step, moved)
  lane_is_between(day.safe, day.moves.safe_minutes(), step, moved)
  lane_is_between(day.safe, day.moves.safe_minutes(), step, day.safe.low)
  if day.safe.holds(moved) {
    least = State { ..next, worked: day.moves.safe_minutes().0 }
    lanes.pooled_totals_end_alike(day.stage.later(), least, State {
      ..next,
      worked: day.safe.low * step,
    })
  }
}

proof fn lane_is_between(span: Span, minutes: (Int, Int), step: Int, lane: Int) {
  require step >= 1, are_lanes_between(span, minutes, step)
  claim span.holds(lane) == (minutes.0 <= lane * step <= minutes.1)
}

// No history can take the bundle's shifts, or none that does can meet the target hours.
spec fn Day.leads_nowhere(self, today: SheetTable, from: Int, bundle: Int) -> Bool {
  sheet = today.sheets.get(from) else return false
  state = sheet.state() else return false
  if bundle == day_off and @moves.is_booked { return true }
  if @bundles.get(bundle) is some(found)
      and (found.last.start < today.time_of(from, 0) or not moves.has_room_for(state, found.last)) {
    return true
  }

  @next(sheet, bundle) is not none
    and max(sheet.span.low + @shortest(bundle), @possible.low)
      >= min(sheet.span.high + @longest(bundle), @possible.high)
}

proof fn move_has_no_schedules(day: Day, today: SheetTable, from: Int, bundle: Int, move: Shift?) {
  require today.is_filled(), day.leads_nowhere(today, from, bundle), day.is_move_of(bundle, move)
  claim schedules_by(day.stage, today, from, move) == 0

  sheet = today.sheets[from]
  row = today.row_by(from, time_for(move))
  if sheet.state() is some(state) {
    prove every lane in sheet.span.low..sheet.span.high {
      row.count(lane) == 0 or day.stage.endings_by(state, lane, move) == 0
    } by {
      if day.next(sheet, bundle) is some(next) {
        move_lands(day, sheet, bundle, move, lane, state, next)
      }
    }

    parcels.row_stands_for_nothing(day.stage, state, row, move, sheet.span.high)
  }
}

proof fn link_is_needless(day: Day, today: SheetTable, from: Int, bundle: Int) {
  require today.is_filled(), day.leads_nowhere(today, from, bundle)
  claim day.link_schedules(today, from, bundle) == 0

  if bundle == day_off { move_has_no_schedules(day, today, from, bundle, none) }
  prove every shift in day.shifts_of(bundle) {
    schedules_by(day.stage, today, from, shift) == 0
  } by {
    move_has_no_schedules(day, today, from, bundle, shift)
  }
}

proof fn bundles_add_up(day: Day, today: SheetTable, from: Int, bundle: Int) {
  require 0 <= bundle < day.bundles.size
  claim by_shifts(day.stage, today, from, day.shifts_before(bundle + 1))
    == by_shifts(day.stage, today, from, day.shifts_before(bundle))
      + day.link_schedules(today, from, bundle)
}

proof fn bundles_have_every_shift(day: Day, today: SheetTable, from: Int) {
  claim by_shifts(day.stage, today, from, day.shifts_before(day.bundles.size))
    == by_shifts(day.stage, today, from, day.stage.shifts())

  permutation_sum(
    day.shifts,
    day.stage.shifts(),
    shift => schedules_by(day.stage, today, from, shift),
  )
}

// What a link brings

spec fn Day.row_parcels(self, row: Row, move: Shift?, to_row: Int, end: Int) -> [Parcel] {
  decreases end - row.span.low
  claim every parcel in result { parcel.row == to_row }

  if end <= row.span.low { return [] }
  last = Parcel {
    row: to_row,
    lane: @safe.pooled(end - 1 + @lanes_of(move)),
    count: row.count(end - 1),
  }

  @row_parcels(row, move, to_row, end - 1) + [last]
}

spec fn Day.move_parcels(self, today: SheetTable, link: Link, move: Shift?) -> [Parcel] {
  row = today.row_by(link.from, time_for(move))
  @row_parcels(row, move, link.row, row.span.high)
}

spec fn Day.shift_parcels(self, today: SheetTable, link: Link, shifts: [Shift]) -> [Parcel] {
  claim every parcel in result { parcel.row == link.row }

  last = shifts.last() else return []
  @shift_parcels(today, link, shifts[..shifts.size - 1]) + @move_parcels(today, link, last)
}

pub spec fn Day.parcels(self, today: SheetTable, link: Link) -> [Parcel] {
  claim every parcel in result { parcel.row == link.row }

  if link.bundle == day_off {
    @move_parcels(today, link, none)
  } else {
    @shift_parcels(today, link, @shifts_of(link.bundle))
  }
}

proof fn parcels_land_as_the_row(day: Day, row: Row, move: Shift?, to_row: Int, end: Int) {
  decreases end - row.span.low
  claim every lane in 0..2 * month_minutes {
    arrivals(day.row_parcels(row, move, to_row, end), to_row, lane)
      == row.landing(day.lanes_of(move), day.safe, lane, end)
  }

  if end > row.span.low { parcels_land_as_the_row(day, row, move, to_row, end - 1) }
}

// The link feeds the target.
pub spec fn Day.reaches(self, link: Link, today: SheetTable, target: Target) -> Bool {
  today.is_filled()
    and @feeds(link, today.sheets, target.table)
    and target.index == link.to
    and identical(target.stage, @stage.later())
    and target.table.sheets[link.to].state() == target.state
    and @can_have(target.table.sheets[link.to])
}

proof fn row_parcels_agree(
  day: Day,
  today: SheetTable,
  link: Link,
  target: Target,
  move: Shift?,
  state: State,
  end: Int,
) {
  spec sheet = today.sheets[link.from]
  spec row = today.row_by(link.from, time_for(move))

  require day.reaches(link, today, target), day.is_move_of(link.bundle, move)
  require sheet.state() == state, end <= sheet.span.high
  decreases end - sheet.span.low

  claim target.schedules(day.row_parcels(row, move, link.row, end))
    == parcels.row_schedules(day.stage, state, row, move, end)

  if end <= sheet.span.low { return }
  row_parcels_agree(day, today, link, target, move, state, end - 1)
  lane = day.safe.pooled(end - 1 + day.lanes_of(move))
  if day.next(sheet, link.bundle) is some(next) {
    move_lands(day, sheet, link.bundle, move, end - 1, state, next)
    lanes.row_has_its_endings(target.stage, next, target.table.time_of(link.to, link.row), lane)
    prove target.has_lane(lane) == day.possible.holds(end - 1 + day.lanes_of(move))
    prove target.endings(link.row, lane) == day.stage.endings_by(state, end - 1, move)
  }
}

proof fn move_parcels_agree(day: Day, today: SheetTable, link: Link, target: Target, move: Shift?) {
  require day.reaches(link, today, target), day.is_move_of(link.bundle, move)
  claim target.schedules(day.move_parcels(today, link, move))
    == schedules_by(day.stage, today, link.from, move)

  sheet = today.sheets[link.from]
  if sheet.state() is some(state) {
    row_parcels_agree(day, today, link, target, move, state, sheet.span.high)
  }
}

proof fn shift_parcels_agree(
  day: Day,
  today: SheetTable,
  link: Link,
  target: Target,
  shifts: [Shift],
) {
  require day.reaches(link, today, target),
    every shift in shifts { day.is_move_of(link.bundle, shift) }
  claim target.schedules(day.shift_parcels(today, link, shifts))
    == by_shifts(day.stage, today, link.from, shifts)

  if shifts.last() is some(last) {
    shift_parcels_agree(day, today, link, target, shifts[..shifts.size - 1])
    move_parcels_agree(day, today, link, target, last)
  }
}

pub proof fn link_stands_for_its_parcels(day: Day, today: SheetTable, link: Link, target: Target) {
  require day.reaches(link, today, target)
  claim target.schedules(day.parcels(today, link)) == day.schedules(today, [link])

  if link.bundle == day_off {
    move_parcels_agree(day, today, link, target, none)
  } else {
    shift_parcels_agree(day, today, link, target, day.shifts_of(link.bundle))
  }
}

proof fn rows_change_no_schedules(day: Day, today: SheetTable, before: [Link], links: [Link]) {
  require links.size == before.size
  require every at in 0..links.size {
    links[at].from == before[at].from and links[at].bundle == before[at].bundle
  }

  claim day.schedules(today, links) == day.schedules(today, before)

  if links.size > 0 {
    rows_change_no_schedules(day, today, before[..links.size - 1], links[..links.size - 1])
  }
}
