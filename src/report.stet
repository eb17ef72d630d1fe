// Writes a plan for a person to read.
import big { Nat }
import ./month { Days, Month, Offer, day_minutes }
import ./rules
import ./schedule { Schedule }
import ./search { Plan }

pub table Verdict | heading: Str               | exit_code: u8 {
  optimal         | "Optimal schedule"         | 0
  impossible      | "No valid schedule exists" | 1
  unsure          | "Best schedule found (states were dropped, so a better one may exist)" | 3
  none_found      | "No schedule found (states were dropped, so one may exist)" | 3
}

pub fn verdict(plan: Plan) -> Verdict {
  claim (result is :optimal | :impossible) == plan.is_complete
  claim (result is :optimal | :unsure) == (plan.best is not none)

  if plan.is_complete {
    if plan.best is none { :impossible } else { :optimal }
  } else {
    if plan.best is none { :none_found } else { :unsure }
  }
}

// A report begins with its verdict. A later line may have any word, in a shift's label.
pub spec fn says_optimal(out: [u8]) -> Bool { "Optimal".bytes.is_prefix_of(out) }

pub spec fn says_impossible(out: [u8]) -> Bool { "No valid".bytes.is_prefix_of(out) }

// It ends with the count, and then the line about the largest table.
pub spec fn says_exact_count(out: [u8], plan: Plan) -> Bool {
  ends_with(out, "\nvalid schedules: {digits(plan.schedule_count)}\n{table_line(plan)}")
}

pub spec fn says_incomplete_count(out: [u8], plan: Plan) -> Bool {
  ends_with(
    out,
    "\nvalid schedules: at least {digits(plan.schedule_count)} (incomplete)\n{table_line(plan)}",
  )
}

spec fn digits(count: Nat) -> Text { "{count}".with_commas() }

pub spec fn is_true(out: [u8], plan: Plan, month: Month) -> Bool {
  count = plan.schedule_count.value()
  all = rules.schedule_count(month)
  (plan.best is not some(best) or rules.obeys(month, best.shifts))
    and (not says_optimal(out) or (plan.best is not none and plan.is_best_of(month)))
    and (not says_impossible(out) or (plan.best is none and plan.is_best_of(month)))
    and (not plan.is_ruled_out() or says_impossible(out))
    and ((says_exact_count(out, plan) and count == all)
      or (says_incomplete_count(out, plan) and count <= all))
}

spec fn ends_with(out: [u8], end: [u8]) -> Bool {
  end.size <= out.size and out[out.size - end.size..] == end
}

pub fn text(plan: Plan, month: Month) -> Text {
  claim says_optimal(result) == (plan.is_complete and plan.best is not none)
  claim says_impossible(result) == (plan.is_complete and plan.best is none)
  claim if plan.is_complete {
    says_exact_count(result, plan)
  } else {
    says_incomplete_count(result, plan)
  }

  var out = "{verdict(plan).heading}\n\n"
  if plan.breach is some(found) {
    verb = if found.is_excused { "broke" } else { "breaks" }
    out.add("The shift booked on day {found.day + 1} {verb}: {found.limit.word}\n\n")
  }

  if plan.best is some(best) { add_schedule(edit out, best, plan.first_day_shown, month) }

  count = "{plan.schedule_count}".with_commas()
  if plan.is_complete {
    out.add("valid schedules: {count}\n")
  } else {
    out.add("valid schedules: at least {count} (incomplete)\n")
  }

  out + table_line(plan)
}

fn table_line(plan: Plan) -> Text {
  states = plan.largest_table.with_noun("state", "states")
  if plan.is_complete {
    "largest table:   {states} (needs --memory {plan.table_bytes.ceil_div(1024)}K)\n"
  } else {
    "largest table:   more than {states} (needs more --memory)\n"
  }
}

fn add_schedule(edit out: Text, schedule: Schedule, first_day: Days, month: Month) {
  claim (old out).bytes.is_prefix_of(out), ends_with(out, "\n")

  out.add("day  shift        kind   score\n")
  for day in first_day..schedule.shifts.size {
    shift = schedule.shifts[day]
    day_off = if month.leave_days.has(Days(day)) { "leave" } else { "off" }
    out.add(
      "{"{day + 1}".pad_start(3)}  {if shift is some(offer) { describe(offer) } else { day_off }}\n"
    )
  }

  out.add("\nscore:           {schedule.score()}\n")
  out.add("hours:           {clock(schedule.worked_minutes())}\n")
  out.add("nights:          {schedule.night_count()}\n")
  if not month.booked_days.is_empty() {
    out.add("booked days:     {month.booked_days.map(day => "{day + 1}").join(" ")}\n")
  }
}

fn describe(offer: Offer) -> Text {
  times = "{clock(offer.start)}-{clock((offer.start + offer.length) % day_minutes)}"
  kind = if offer.is_night { "night" } else { "day  " }
  "{times}  {kind}  {"{offer.score}".pad_start(5)}  {offer.label}".trim_end()
}

fn clock(minutes: Int) -> Text { "{(minutes / 60).zero_pad(2)}:{(minutes % 60).zero_pad(2)}" }
