// These tests run the real main on a simulated machine. So do those in cases/, which has a file for
// each subject and uses the helpers here.
import server/scenarios { CommandResult, run_command, start_command }
import ./breach
import ./month { Month, Offer, max_days }
import ./samples { all_choices, schedule_of, small_month }

with scenarios

// This is README.md's first example.
pub const long_weekend: Str = embed "../examples/long_weekend.txt"

const best_weekend = """
  Optimal schedule

  day  shift        kind   score
    1  off
    2  06:00-14:00  day        4  Berth 4
    3  22:00-06:30  night      4
    4  off

  score:           8
  hours:           16:30
  nights:          1
  valid schedules: 7
  largest table:   4 states (needs --memory 1K)

  """

pub fn with_tool(scene: fn()) {
  scenarios.run(main, autostart: false, files: [("weekend", long_weekend)], scene)
}

// Gives the program this input, on a new machine.
pub fn run(input: Str, arguments: Str = "") -> CommandResult {
  var ended = CommandResult {}
  with_tool(() => { ended = run_command(arguments, input: input) })
  ended
}

pub fn success(stdout: Str) -> CommandResult { CommandResult { stdout } }

pub fn no_schedule(reason: Str = "") -> CommandResult {
  paragraph = if reason.is_empty() { "" } else { "{reason}\n\n" }
  totals = "valid schedules: 0\nlargest table:   1 state (needs --memory 1K)\n"
  CommandResult { exit_code: 1, stdout: "No valid schedule exists\n\n{paragraph}{totals}" }
}

pub fn refusal(message: Str) -> CommandResult {
  CommandResult { exit_code: 2, stderr: "dockplan: {message}\n" }
}

// Lets the cases read a size as `--memory` does.
pub fn memory_in(size: Str) -> Size? { parse_memory(size) }

pub fn clock(minutes: Int) -> Text { "{(minutes / 60).zero_pad(2)}:{(minutes % 60).zero_pad(2)}" }

// The words of an offer, which are the same in the input and in the output.
fn words_of(offer: Offer) -> Text {
  times = "{clock(offer.start)}-{clock((offer.start + offer.length) % 1440)}"
  "{times} {if offer.is_night { "night" } else { "day" }} {offer.score} {offer.label}"
}

pub fn input_for(month: Month) -> Text {
  limits = month.limits
  var input = """
    days {month.offers.size}
    rest {clock(limits.rest)}
    days-off {limits.days_off}
    nights {limits.nights}
    hours {clock(limits.min_worked)} {clock(limits.max_worked)}
    """

  if limits.days_in_row <= max_days { input.add("\ndays-in-row {limits.days_in_row}") }
  if limits.nights_in_row <= max_days { input.add("\nnights-in-row {limits.nights_in_row}") }
  for day, offers in month.offers {
    word = if month.is_booked(day) { "booked" } else { "shift" }
    for offer in offers { input.add("\n{word} {day + 1} {words_of(offer)}") }
  }

  for day, shift in month.last_month {
    if shift is some(offer) { input.add("\nworked {day + 1} {words_of(offer)}") }
  }

  if not month.last_month.is_empty() { input.add("\nlast-month {month.last_month.size}") }

  input
}

test "it plans a month from a file or from standard input" {
  with_tool(() => {
    expect run_command("weekend") == success(best_weekend)
    expect run_command("", input: long_weekend) == success(best_weekend)
    expect run_command("-", input: long_weekend) == success(best_weekend)
  })
}

// Reading the month and printing the schedule's lines are the two ends that no claim covers.
test "from input to output, it agrees with trying every schedule" (seed: u64) {
  month = small_month(seed)
  valid = all_choices(month.offers)
    .map(choices => schedule_of(month, choices))
    .filter(each => each.is_valid(month))
  var expected: List<Text> = ["No valid schedule exists"]
  if valid.map(each => each.score()).max() is some(most)
      and valid.first_where(each => each.score() == most) is some(best) {
    expected = ["Optimal schedule", "day shift kind score"]
    for day, shift in best.shifts {
      expected.push("{day + 1} {if shift is some(offer) { words_of(offer) } else { "off" }}")
    }

    expected.push("score: {most}")
    expected.push("hours: {clock(best.worked_minutes())}")
    expected.push("nights: {best.night_count()}")
    if not month.booked_days.is_empty() {
      expected.push("booked days: {month.booked_days.map(day => "{day + 1}").join(" ")}")
    }
  }

  if breach.first(month) is some(found) {
    expected.push("The shift booked on day {found.day + 1} breaks: {found.limit.word}")
  }

  expected.push("valid schedules: {valid.size.with_commas()}")
  ended = run(input_for(month))
  lines = ended.stdout.lines()
    .filter(line => not line.is_empty())
    .map(line => line.words().list().join(" "))
  expect lines[..lines.size - 1] == expected and ended.exit_code == Int(valid.is_empty())
}

test "it says so when no schedule is valid" {
  expect run("days 1\nhours 9 10\nshift 1 6-14 day 1") == no_schedule()
}

test "bad input is refused" {
  with_tool(() => {
    expect run_command("x") == refusal("\"x\": no such file or folder")
    expect run_command("", input: "days 2\nshift 3 6-14 day 1")
      == refusal("line 2: that day isn't in the month")
    scenarios.write_file("binary", [u8(0xff)])
    expect run_command("binary") == refusal("the input isn't UTF-8")
  })
}

test "it prints its help" {
  expect run("", each("--help", "-h")) == success("""
    usage: dockplan [options] [FILE]
    Finds a dockworker's best shift pattern among a month of offers.
      FILE           the month to plan, or else standard input
      --memory SIZE  the most that the two tables may take, such as 64M (1G by default)
      -h, --help

    """)
}

test "lost output is an error" {
  with_tool(() => {
    process = start_command(each("weekend", "weekend --memory 192", "--help", "-h", "weekend -h"))
    process.close_output()
    expect process.wait_for_exit(1m) == 4
    expect process.stderr().contains("dockplan: output was lost: ")
  })
}
