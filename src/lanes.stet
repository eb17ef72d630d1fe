// What a count in a sheet stands for, and why the count's merges lose nothing. Only claims use
// this.
import ./endings { Future }
import ./month { Month, day_minutes, month_minutes }
import ./moves { Moves, Shift }
import ./state { State }

// The start of a day, in a month whose totals of minutes are in lanes this far apart.
pub spec data Stage { month: Month, days: List<Moves>, step: Int, day: Int }

pub spec fn Stage.is_sound(self) -> Bool {
  moves.are_of(@month, @days) and 0 <= @day <= @days.size and divides(@step, @days)
}

pub spec fn divides(step: Int, days: [Moves]) -> Bool {
  step >= 1 and every day in days {
    every shift in day.shifts { shift.length % step == 0 }
  }
}

pub spec fn Stage.later(self) -> Stage { Stage { ..self, day: @day + 1 } }

pub spec fn Stage.future(self) -> Future { Future { days: @days, day: @day } }

pub spec fn Stage.shifts(self) -> [Shift] {
  if 0 <= @day < @days.size { @days[@day].shifts } else { [] }
}

// It's none if no state has that many minutes.
pub spec fn Stage.in_lane(self, state: State, lane: Int) -> State? {
  worked = lane * @step
  if 0 <= worked <= month_minutes { some(State { ..state, worked }) } else { none }
}

pub spec fn Stage.endings(self, state: State, lane: Int) -> Int {
  if @in_lane(state, lane) is some(from) { @future().endings(from) } else { 0 }
}

// The endings that begin with this shift, however early it starts, or else with a day off.
pub spec fn Stage.endings_by(self, state: State, lane: Int, move: Shift?) -> Int {
  from = @in_lane(state, lane) else return 0
  today = @days.get(@day) else return 1
  next = if move is some(shift) {
    today.try_shift(State { ..from, ready: 0 }, shift)
  } else {
    today.try_day_off(from)
  }

  if next is some(to) { @later().future().endings(to) } else { 0 }
}

// The endings of a history in a sheet's row for this time.
pub spec fn Stage.endings_in_row(self, sheet: State, time: Int, lane: Int) -> Int {
  @endings_by(sheet, lane, none)
    + @shifts().sum(shift => if shift.start >= time { @endings_by(sheet, lane, shift) } else { 0 })
}

// The state in the key of a history's sheet.
pub spec fn Stage.sheet_for(self, state: State) -> State {
  State {
    ..state,
    ready: if state.ready < (@day + 1) * day_minutes { 0 } else { state.ready },
    worked: 0,
  }
}

// The row for this time lets a history take just the shifts that it could anyway.
pub spec fn Stage.is_row_for(self, state: State, time: Int) -> Bool {
  every shift in @shifts() {
    not moves.has_room_for(state, shift) or (shift.start >= time) == (shift.start >= state.ready)
  }
}

// Totals of minutes that are pooled have the same choices, and each leads them to the same state.
pub proof fn pooled_totals_merge(month: Month, days: [Moves], day: Int, one: State, other: State) {
  require moves.are_of(month, days),
    1 <= day < days.size,
    other == State { ..one, worked: other.worked }

  spec safe = days[day - 1].safe_minutes()

  require safe.0 <= one.worked <= safe.1, safe.0 <= other.worked <= safe.1

  claim every choice in 0..days[day].shifts.size + 1 {
    days[day].next(one, choice) == days[day].next(other, choice)
  }
}

pub proof fn pooled_totals_end_alike(stage: Stage, one: State, other: State) {
  require stage.is_sound(), stage.day >= 1, other == State { ..one, worked: other.worked }

  spec safe = stage.days[stage.day - 1].safe_minutes()

  require safe.0 <= one.worked <= safe.1, safe.0 <= other.worked <= safe.1

  claim stage.future().endings(one) == stage.future().endings(other)

  if stage.day < stage.days.size {
    pooled_totals_merge(stage.month, stage.days, stage.day, one, other)
  }
}

// A history's sheet and row leave it the choices that its own state does, and those lead to the
// same states.
pub proof fn shared_rows_merge(stage: Stage, state: State, time: Int) {
  require stage.is_sound(), stage.day < stage.days.size, stage.is_row_for(state, time)

  spec today = stage.days[stage.day]
  spec sheet = State { ..stage.sheet_for(state), worked: state.worked }
  claim today.try_day_off(sheet) == today.try_day_off(state)
  claim every shift in today.shifts {
    today.try_shift(state, shift)
      == if shift.start >= time {
        today.try_shift(State { ..sheet, ready: 0 }, shift)
      } else {
        none
      }
  }
}

pub proof fn row_has_its_endings(stage: Stage, state: State, time: Int, lane: Int) {
  require stage.is_sound(), stage.is_row_for(state, time)
  claim stage.endings_in_row(stage.sheet_for(state), time, lane) == stage.endings(state, lane)

  if stage.day < stage.days.size and stage.in_lane(state, lane) is some(from) {
    row_has_first_endings(stage, from, time, lane, stage.shifts().size)
  }
}

proof fn row_has_first_endings(stage: Stage, state: State, time: Int, lane: Int, count: Int) {
  require stage.is_sound(), stage.day < stage.days.size, stage.is_row_for(state, time)
  require state.worked == lane * stage.step, 0 <= count <= stage.shifts().size

  spec sheet = stage.sheet_for(state)
  claim stage.future().endings_below(state, count + 1)
    == stage.endings_by(sheet, lane, none)
      + stage.shifts()[..count]
        .sum(shift => if shift.start >= time { stage.endings_by(sheet, lane, shift) } else { 0 })

  if count > 0 { row_has_first_endings(stage, state, time, lane, count - 1) }
}
