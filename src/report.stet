// Writes a plan for a person to read.
import ./month { Offer, day_minutes }
import ./schedule { Schedule }
import ./search { Plan }

pub fn text(plan: Plan) -> Text {
  var out = ""
  if plan.best is some(best) {
    out.add("Optimal schedule\n\n")
    add_schedule(edit out, best)
  } else {
    out.add("No valid schedule exists\n\n")
  }

  out.add("valid schedules: {"{plan.schedule_count}".with_commas()}\n")
  out.add("largest table:   {plan.largest_table.with_noun("state", "states")}\n")
  out
}

fn add_schedule(edit out: Text, schedule: Schedule) {
  out.add("day  shift        kind   score\n")
  for day, shift in schedule.shifts {
    out.add(
      "{"{day + 1}".pad_start(3)}  {if shift is some(offer) { describe(offer) } else { "off" }}\n"
    )
  }

  out.add("\nscore:           {schedule.score()}\n")
  out.add("hours:           {clock(schedule.worked_minutes())}\n")
  out.add("nights:          {schedule.night_count()}\n")
}

fn describe(offer: Offer) -> Text {
  times = "{clock(offer.start)}-{clock((offer.start + offer.length) % day_minutes)}"
  kind = if offer.is_night { "night" } else { "day  " }
  "{times}  {kind}  {"{offer.score}".pad_start(5)}  {offer.label}".trim_end()
}

fn clock(minutes: Int) -> Text { "{(minutes / 60).zero_pad(2)}:{(minutes % 60).zero_pad(2)}" }
