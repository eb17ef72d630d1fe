// The number of schedules that a table of sheets stands for. Only claims use this.
//
// Each count that a move brings to a sheet is a parcel. A sheet stands for as many schedules as its
// parcels do, however they were added up.
import ./lanes { Stage }
import ./month { month_minutes }
import ./moves { Shift }
import ./rows { Row }
import ./sheet_table { SheetTable }
import ./state { State }

// A move is a shift, or none for a day off. A history has to be ready by this time to make it.
pub spec fn time_for(move: Shift?) -> Int { move?.start else month_minutes }

// The schedules that go on with this move from the row's lanes below `end`.
pub spec fn row_schedules(stage: Stage, sheet: State, row: Row, move: Shift?, end: Int) -> Int {
  decreases end - row.span.low

  if end <= row.span.low { return 0 }
  row_schedules(stage, sheet, row, move, end - 1)
    + row.count(end - 1) * stage.endings_by(sheet, end - 1, move)
}

pub spec fn schedules_by(stage: Stage, table: SheetTable, index: Int, move: Shift?) -> Int {
  sheet = table.sheets.get(index) else return 0
  state = sheet.state() else return 0
  row_schedules(stage, state, table.row_by(index, time_for(move)), move, sheet.span.high)
}

pub spec fn by_shifts(stage: Stage, table: SheetTable, index: Int, shifts: [Shift]) -> Int {
  shifts.sum(shift => schedules_by(stage, table, index, shift))
}

pub spec fn sheet_schedules(stage: Stage, table: SheetTable, index: Int) -> Int {
  schedules_by(stage, table, index, none) + by_shifts(stage, table, index, stage.shifts())
}

// Those of the first so many sheets.
pub spec fn schedules(stage: Stage, table: SheetTable, count: Int) -> Int {
  if count <= 0 {
    0
  } else {
    schedules(stage, table, count - 1) + sheet_schedules(stage, table, count - 1)
  }
}

pub proof fn row_stands_for_nothing(stage: Stage, sheet: State, row: Row, move: Shift?, end: Int) {
  require every lane in row.span.low..end {
    row.count(lane) == 0 or stage.endings_by(sheet, lane, move) == 0
  }

  decreases end - row.span.low
  claim row_schedules(stage, sheet, row, move, end) == 0

  if end > row.span.low { row_stands_for_nothing(stage, sheet, row, move, end - 1) }
}

pub spec data Parcel { row: Int, lane: Int, count: Int }

// Each row has the parcels of the rows before it too.
pub spec fn arrivals(parcels: [Parcel], row: Int, lane: Int) -> Int {
  parcels.sum(parcel => if parcel.row <= row and parcel.lane == lane { parcel.count } else { 0 })
}

// One of tomorrow's sheets.
pub spec data Target { stage: Stage, table: SheetTable, index: Int, state: State }

pub spec fn Target.has_lane(self, lane: Int) -> Bool {
  @table.sheets.get(@index) is some(sheet) and sheet.span.holds(lane)
}

pub spec fn Target.endings(self, row: Int, lane: Int) -> Int {
  if @has_lane(lane) {
    @stage.endings_in_row(@state, @table.time_of(@index, row), lane)
  } else {
    0
  }
}

pub spec fn Target.schedules(self, parcels: [Parcel]) -> Int {
  parcels.sum(parcel => parcel.count * @endings(parcel.row, parcel.lane))
}

pub spec fn Target.holds(self, parcels: [Parcel]) -> Bool {
  sheet = @table.sheets.get(@index) else return false
  sheet.state() == @state
    and @table.has_rows(@index)
    and (every parcel in parcels { 0 <= parcel.row < sheet.row_count })
    and every row in 0..sheet.row_count {
      every lane in sheet.span.low..sheet.span.high {
        @table.row(@index, row).count(lane) == arrivals(parcels, row, lane)
      }
    }
}

pub proof fn sheet_stands_for_its_parcels(target: Target, parcels: [Parcel]) {
  require target.holds(parcels)
  claim sheet_schedules(target.stage, target.table, target.index) == target.schedules(parcels)

  moves_agree(target, parcels, target.stage.shifts())
  all_moves_are_the_endings(target, parcels)
}

// The schedules that go on with this move from the parcels in the lanes below `end`.
spec fn Target.by_move(self, parcels: [Parcel], move: Shift?, end: Int) -> Int {
  parcels.sum(parcel => if parcel.lane < end {
    parcel.count * @endings_by(parcel, move)
  } else {
    0
  })
}

spec fn Target.endings_by(self, parcel: Parcel, move: Shift?) -> Int {
  can_move = @has_lane(parcel.lane) and @table.time_of(@index, parcel.row) <= time_for(move)
  if can_move { @stage.endings_by(@state, parcel.lane, move) } else { 0 }
}

proof fn lane_agrees(target: Target, parcels: [Parcel], move: Shift?, row: Int, lane: Int) {
  require target.has_lane(lane)
  require every parcel in parcels {
    (parcel.row <= row) == (target.table.time_of(target.index, parcel.row) <= time_for(move))
  }

  claim target.by_move(parcels, move, lane + 1)
    == target.by_move(parcels, move, lane)
      + arrivals(parcels, row, lane) * target.stage.endings_by(target.state, lane, move)

  if parcels.size > 0 {
    lane_agrees(target, parcels[..parcels.size - 1], move, row, lane)
  }
}

proof fn move_agrees(target: Target, parcels: [Parcel], move: Shift?, end: Int) {
  require target.holds(parcels)

  spec sheet = target.table.sheets[target.index]

  require end <= sheet.span.high
  decreases end - sheet.span.low

  claim row_schedules(
    target.stage,
    target.state,
    target.table.row_by(target.index, time_for(move)),
    move,
    end,
  ) == target.by_move(parcels, move, end)

  if end <= sheet.span.low { return }
  row = target.table.rows_by(target.index, time_for(move), sheet.row_count) - 1
  move_agrees(target, parcels, move, end - 1)
  lane_agrees(target, parcels, move, row, end - 1)
}

spec fn Target.by_moves(self, parcels: [Parcel], shifts: [Shift]) -> Int {
  parcels.sum(parcel => parcel.count * @endings_by_any(parcel, shifts))
}

spec fn Target.endings_by_any(self, parcel: Parcel, shifts: [Shift]) -> Int {
  @endings_by(parcel, none) + shifts.sum(shift => @endings_by(parcel, shift))
}

proof fn one_more_move(target: Target, parcels: [Parcel], shifts: [Shift], end: Int) {
  require every parcel in parcels { parcel.lane < end or not target.has_lane(parcel.lane) }
  claim target.by_moves(parcels, shifts)
    == if shifts.last() is some(last) {
      target.by_moves(parcels, shifts[..shifts.size - 1]) + target.by_move(parcels, last, end)
    } else {
      target.by_move(parcels, none, end)
    }

  if parcels.size > 0 {
    one_more_move(target, parcels[..parcels.size - 1], shifts, end)
  }
}

proof fn moves_agree(target: Target, parcels: [Parcel], shifts: [Shift]) {
  require target.holds(parcels)
  claim schedules_by(target.stage, target.table, target.index, none)
      + by_shifts(target.stage, target.table, target.index, shifts)
    == target.by_moves(parcels, shifts)

  end = target.table.sheets[target.index].span.high
  one_more_move(target, parcels, shifts, end)
  move_agrees(target, parcels, shifts.last(), end)
  if shifts.size > 0 { moves_agree(target, parcels, shifts[..shifts.size - 1]) }
}

proof fn all_moves_are_the_endings(target: Target, parcels: [Parcel]) {
  claim target.by_moves(parcels, target.stage.shifts()) == target.schedules(parcels)

  if parcels.last() is some(last) {
    all_moves_are_the_endings(target, parcels[..parcels.size - 1])
    prove target.endings_by_any(last, target.stage.shifts()) == target.endings(last.row, last.lane)
  }
}
