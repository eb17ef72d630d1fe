// These tests run the real main on a simulated machine.
import random
import server/scenarios { CommandResult, run_command, start_command }
import ./breach
import ./month { Month, Offer, max_days }
import ./samples { all_choices, schedule_of, small_month }

with scenarios

const long_weekend = """
  days 4
  rest 11
  nights 1
  hours 16 24
  shift 1 06:00-14:00 day 2 Berth 4
  shift 1 22:00-06:00 night 5 Reefer yard
  shift 2 06:00-14:00 day 4 Berth 4
  shift 3 22:00-06:30 night 4
  shift 4 14:00-22:00 day -1 Lashing
  """

const best_weekend = """
  Optimal schedule

  day  shift        kind   score
    1  off
    2  06:00-14:00  day        4  Berth 4
    3  22:00-06:30  night      4
    4  off

  score:           8
  hours:           16:30
  nights:          1
  valid schedules: 7
  largest table:   4 states (needs --memory 1K)

  """

fn with_tool(scene: fn()) {
  scenarios.run(main, autostart: false, files: [("weekend", long_weekend)], scene)
}

// Gives the program this input, on a new machine.
fn run(input: Str, arguments: Str = "") -> CommandResult {
  var ended = CommandResult {}
  with_tool(() => { ended = run_command(arguments, input: input) })
  ended
}

fn success(stdout: Str) -> CommandResult { CommandResult { stdout } }

fn no_schedule(reason: Str = "") -> CommandResult {
  paragraph = if reason.is_empty() { "" } else { "{reason}\n\n" }
  totals = "valid schedules: 0\nlargest table:   1 state (needs --memory 1K)\n"
  CommandResult { exit_code: 1, stdout: "No valid schedule exists\n\n{paragraph}{totals}" }
}

fn refusal(message: Str) -> CommandResult {
  CommandResult { exit_code: 2, stderr: "dockplan: {message}\n" }
}

test "it plans a month from a file or from standard input" {
  with_tool(() => {
    expect run_command("weekend") == success(best_weekend)
    expect run_command("", input: long_weekend) == success(best_weekend)
    expect run_command("-", input: long_weekend) == success(best_weekend)
  })
}

fn clock(minutes: Int) -> Text { "{(minutes / 60).zero_pad(2)}:{(minutes % 60).zero_pad(2)}" }

// The words of an offer, which are the same in the input and in the output.
fn words_of(offer: Offer) -> Text {
  times = "{clock(offer.start)}-{clock((offer.start + offer.length) % 1440)}"
  "{times} {if offer.is_night { "night" } else { "day" }} {offer.score} {offer.label}"
}

fn input_for(month: Month) -> Text {
  limits = month.limits
  var input = """
    days {month.offers.size}
    rest {clock(limits.rest)}
    days-off {limits.days_off}
    nights {limits.nights}
    hours {clock(limits.min_worked)} {clock(limits.max_worked)}
    """

  if limits.days_in_row <= max_days { input.add("\ndays-in-row {limits.days_in_row}") }
  if limits.nights_in_row <= max_days { input.add("\nnights-in-row {limits.nights_in_row}") }
  for day, offers in month.offers {
    word = if month.is_booked(day) { "booked" } else { "shift" }
    for offer in offers { input.add("\n{word} {day + 1} {words_of(offer)}") }
  }

  for day, shift in month.last_month {
    if shift is some(offer) { input.add("\nworked {day + 1} {words_of(offer)}") }
  }

  if not month.last_month.is_empty() { input.add("\nlast-month {month.last_month.size}") }

  input
}

// Reading the month and printing the schedule's lines are the two ends that no claim covers.
test "from input to output, it agrees with trying every schedule" (seed: u64) {
  month = small_month(seed)
  valid = all_choices(month.offers)
    .map(choices => schedule_of(month, choices))
    .filter(each => each.is_valid(month))
  var expected: List<Text> = ["No valid schedule exists"]
  if valid.map(each => each.score()).max() is some(most)
      and valid.first_where(each => each.score() == most) is some(best) {
    expected = ["Optimal schedule", "day shift kind score"]
    for day, shift in best.shifts {
      expected.push("{day + 1} {if shift is some(offer) { words_of(offer) } else { "off" }}")
    }

    expected.push("score: {most}")
    expected.push("hours: {clock(best.worked_minutes())}")
    expected.push("nights: {best.night_count()}")
    if not month.booked_days.is_empty() {
      expected.push("booked days: {month.booked_days.map(day => "{day + 1}").join(" ")}")
    }
  }

  if breach.first(month) is some(found) {
    expected.push("The shift booked on day {found.day + 1} breaks: {found.limit.word}")
  }

  expected.push("valid schedules: {valid.size.with_commas()}")
  ended = run(input_for(month))
  lines = ended.stdout.lines()
    .filter(line => not line.is_empty())
    .map(line => line.words().list().join(" "))
  expect lines[..lines.size - 1] == expected and ended.exit_code == Int(valid.is_empty())
}

test "two berths at the same time and score are two offers, and the number is shown" {
  input = "days 1\nshift 1 06:00-14:00 day 2 Berth #4\nshift 1 06:00-14:00 day 2 Berth #5\n"
  expect run(input) == success("""
    Optimal schedule

    day  shift        kind   score
      1  06:00-14:00  day        2  Berth #4

    score:           2
    hours:           08:00
    nights:          0
    valid schedules: 3
    largest table:   1 state (needs --memory 1K)

    """)
}

test "in a label, only a # by itself begins a comment" {
  input = """
    #April
    days 5 #short
    rest 11#law
    shift 1 06:00-14:00 day 1 #4 crane # ask at gate #2
    shift 2 06:00-14:00 day 2 Bay#2 4# #
    shift 3 06:00-14:00 day 3#note Berth 9
    shift 4 06:00-14:00 day 4 Berth # 4
    shift 5 06:00-14:00 day 5 # no label

    """

  expect run(input) == success("""
    Optimal schedule

    day  shift        kind   score
      1  06:00-14:00  day        1  #4 crane
      2  06:00-14:00  day        2  Bay#2 4#
      3  06:00-14:00  day        3
      4  06:00-14:00  day        4  Berth
      5  06:00-14:00  day        5

    score:           15
    hours:           40:00
    nights:          0
    valid schedules: 32
    largest table:   1 state (needs --memory 1K)

    """)
}

test "a comment doesn't make a repeated offer a new one" {
  shift = "shift 1 06:00-14:00 day 2 Berth #4"
  expect run("days 1\n{shift} # first\n{shift} # second\n")
    == refusal("line 3: this was already given")
}

// Up to four words, about half of which have a # somewhere.
fn draw_words(edit rng: random.Rng) -> List<Text> {
  pieces = ["#", "#", "#", "4", "Bay", "shift", ":", "-", "\"", "\\", "/", ";", "é", "\u{a0}"]
  var words = List.filled(rng.below(5), Text())
  for edit word in words {
    for _ in 0..rng.between(1, 3) { word.add(pieces[rng.below(pieces.size)]) }
  }

  words
}

test "a label is shown with every word that was written before its comment" (seed: u64) {
  var rng = random.new(seed), input = "days 31", expected = List<Text>()
  for day in 1..=31 {
    label = draw_words(edit rng).filter(word => word != "#")
    var words: List<Text> = [["shift", "booked"][rng.below(2)], "{day}", "6-14", "day", "1"] + label
    if rng.chance(0.5) { words += ["#"] + draw_words(edit rng) }
    input.add(["\n", "\r\n", " \n", "\n\t"][rng.below(4)])
    for index, word in words {
      if index > 0 { input.add([" ", "\t", " \t "][rng.below(3)]) }
      input.add(word)
    }

    expected.push("06:00-14:00  day        1  {label.join(" ")}".trim_end())
  }

  ended = run(input)
  expect ended.exit_code == 0
  for day, row in expected { expect ended.stdout.lines()[3 + day][5..] == row }
}

test "it says so when no schedule is valid" {
  expect run("days 1\nhours 9 10\nshift 1 6-14 day 1") == no_schedule()
}

fn warning(size: Str) -> Text {
  "dockplan: states are being dropped, so the result won't be exact and may take many minutes; "
    + "try --memory {size} or more\n"
}

test "it warns that states are being dropped" {
  input = """
    days 3
    hours 10 24
    shift 1 06:00-14:00 day 1
    shift 1 06:00-14:01 day 2
    shift 1 06:00-14:02 day 3
    shift 2 06:00-14:00 day 1
    shift 2 06:00-14:04 day 2
    shift 2 06:00-14:08 day 3
    shift 2 06:00-14:12 day 4
    shift 3 06:00-14:00 day 1
    shift 3 06:00-14:16 day 2
    shift 3 06:00-14:32 day 3

    """

  expect run(input, "--memory 1K") == CommandResult {
    exit_code: 3,
    stderr: warning("4K"),
    stdout: """
      Best schedule found (states were dropped, so a better one may exist)

      day  shift        kind   score
        1  off
        2  06:00-14:12  day        4
        3  06:00-14:32  day        3

      score:           7
      hours:           16:44
      nights:          0
      valid schedules: at least 14 (incomplete)
      largest table:   more than 11 states (needs more --memory)

      """,
  }
}

test "at any limit, it warns once if the count is marked, and otherwise says nothing" (seed: u64) {
  input = input_for(small_month(seed))
  for (memory, more) in [("192", "768"), ("400", "1600"), ("1K", "4K"), ("1G", "4G")] {
    ended = run(input, "--memory {memory}")
    expect ended.stderr == if ended.stdout.contains("(incomplete)") { warning(more) } else { "" }
  }
}

test "the size in the warning is read by --memory as four times the limit" (seed: u64) {
  var rng = random.new(seed), input = "days 12\nhours 24 36"
  for day in 1..=12 {
    for _ in 0..2 {
      input.add("\nshift {day} 0-{clock(rng.between(1, 480))} day {input.size}")
    }
  }

  unit = [1, 64, 256, 1024][rng.below(4)]
  limit = rng.between(192, 2048).round_up(unit)
  stderr = run(input, "--memory {limit}").stderr
  size = stderr.cut_text("try --memory ").1?.cut(' ').0 else ""
  expect stderr == warning(size) and parse_memory(size) == 4 * limit
}

test "a schedule isn't called optimal if states were dropped" {
  with_tool(() => {
    ended = run_command("weekend --memory 192")
    expect ended.exit_code == 3 and not ended.stdout.lower_ascii().contains("optimal")
    expect ended.stdout.starts_with("Best schedule found (states were dropped")
    expect ended.stdout.contains("valid schedules: at least ")
    expect ended.stdout.ends_with(
      " (incomplete)\nlargest table:   more than 2 states (needs more --memory)\n"
    )
  })
}

// Day 1's short shifts score more, but leave too little rest for the shift that they need on day 2.
const trap = """
  days 2
  rest 11
  hours 10 10
  shift 1 00:00-10:00 day 0
  shift 1 20:00-22:00 day 5
  shift 1 20:00-23:00 day 5
  shift 1 19:00-23:00 day 5
  shift 2 00:00-08:00 day 5
  shift 2 00:00-07:00 day 5
  shift 2 00:00-06:00 day 5
  """

test "a month isn't called impossible if its only schedule was dropped" {
  expect run(trap).stdout.contains("valid schedules: 1\n")
  expect run(trap, "--memory 192") == CommandResult {
    exit_code: 3,
    stderr: warning("768"),
    stdout: """
      No schedule found (states were dropped, so one may exist)

      valid schedules: at least 0 (incomplete)
      largest table:   more than 2 states (needs more --memory)

      """,
  }
}

test "a bad memory limit is refused" {
  with_tool(() => {
    expect run_command("weekend --memory lots")
      == refusal("--memory takes a size, such as 500K, 64M or 2G")
    expect run_command("weekend --memory 191") == refusal("--memory has to be at least 192 bytes")
  })
}

test "bad input is refused" {
  with_tool(() => {
    expect run_command("x") == refusal("\"x\": no such file or folder")
    expect run_command("", input: "days 2\nshift 3 6-14 day 1")
      == refusal("line 2: that day isn't in the month")
    scenarios.write_file("binary", [u8(0xff)])
    expect run_command("binary") == refusal("the input isn't UTF-8")
  })
}

test "a time without a colon isn't taken for a number of hours" {
  expect run("days 1\nshift 1 0000-0015 day 2\n")
    == refusal("line 2: expected times from 00:00 to 23:59, as in 22:00-06:00")
  shifts = "shift 1 06:00-14:00 day 2\nshift 2 06:00-14:00 day 2\n"
  expect run("days 2\nrest 0030\n{shifts}")
    == refusal("line 2: expected hours from 0 to 744, as in `rest 11` or `rest 10:30`")
  expect run("days 1\nhours 0 024:00\nshift 1 06:00-14:00 day 2\n") == refusal(
    "line 2: expected the least and the most hours, from 0 to 744, as in `hours 150 162:30`"
  )
}

test "hours may be padded to two digits" {
  input = "days 2\nrest 08\nhours 00 150:30\nshift 1 6-14 day 2\nshift 2 00-06:30 night 3\n"
  expect run(input) == success("""
    Optimal schedule

    day  shift        kind   score
      1  06:00-14:00  day        2
      2  00:00-06:30  night      3

    score:           5
    hours:           14:30
    nights:          1
    valid schedules: 4
    largest table:   1 state (needs --memory 1K)

    """)
}

test "it prints its help" {
  expect run("", each("--help", "-h")) == success("""
    usage: dockplan [options] [FILE]
    Finds a dockworker's best shift pattern among a month of offers.
      FILE           the month to plan, or else standard input
      --memory SIZE  the most that the two tables may take, such as 64M (1G by default)
      -h, --help

    """)
}

test "lost output is an error" {
  with_tool(() => {
    process = start_command(each("weekend", "weekend --memory 192", "--help", "-h", "weekend -h"))
    process.close_output()
    expect process.wait_for_exit(1m) == 4
    expect process.stderr().contains("dockplan: output was lost: ")
  })
}

test "rest is owed from last month's shifts, which add to no total" {
  input = """
    days 2
    rest 11
    nights 1
    hours 8 16
    last-month 31
    worked 31  22:00-06:00  night      9  Reefer yard
    shift 1 16:59-23:59 day 9 Lashing
    shift 1 17:00-01:00 day 3 Berth 4
    shift 2 22:00-06:00 night 4 Reefer yard
    """

  expect run(input) == success("""
    Optimal schedule

    day  shift        kind   score
      1  17:00-01:00  day        3  Berth 4
      2  22:00-06:00  night      4  Reefer yard

    score:           7
    hours:           16:00
    nights:          1
    valid schedules: 3
    largest table:   2 states (needs --memory 1K)

    """)
}

test "after too long a run last month, the worker just needs a break" {
  input = """
    days 3
    days-in-row 2
    days-off 2
    worked 30 06:00-14:00 day
    worked 29 06:00-14:00 day
    worked 28 06:00-14:00 day
    worked 26 06:00-14:00 day
    last-month 30
    shift 1 06:00-14:00 day 9
    shift 2 06:00-14:00 day 8
    shift 3 06:00-14:00 day 1
    """

  expect run(input) == success("""
    Optimal schedule

    day  shift        kind   score
      1  off
      2  off
      3  06:00-14:00  day        1

    score:           1
    hours:           08:00
    nights:          0
    valid schedules: 2
    largest table:   1 state (needs --memory 1K)

    """)
}

test "runs go on from last month, and no shift overlaps its last" {
  input = """
    days 2
    nights-in-row 2
    days-in-row 3
    last-month 28
    worked 27 22:00-06:00 night
    worked 28 22:00-06:00 night
    shift 1 22:00-06:00 night 9
    shift 1 05:00-13:00 day 8
    shift 1 06:00-14:00 day 5
    shift 2 22:00-06:00 night 4
    """

  expect run(input) == success("""
    Optimal schedule

    day  shift        kind   score
      1  06:00-14:00  day        5
      2  off

    score:           5
    hours:           08:00
    nights:          0
    valid schedules: 3
    largest table:   2 states (needs --memory 1K)

    """)
}

test "a day that last month didn't have is refused" {
  input = "days 2\nworked 31 22:00-06:00 night\nlast-month 30\nshift 1 06:00-14:00 day 1\n"
  expect run(input) == refusal("line 2: that day isn't in last month")
}

test "a booking is its day's only choice, whatever its score" {
  input = """
    days 4
    rest 11
    hours 16 24
    shift 1 22:00-06:00 night 9 Reefer yard
    shift 1 06:00-14:00 day 2 Quay crane
    booked 2 06:00-14:00 day -3 Berth #4
    shift 2 06:00-14:00 day -3 Berth #4
    shift 2 14:00-22:00 day 8 Lashing
    shift 3 14:00-22:00 day 5 Lashing
    shift 4 06:00-14:00 day 4 Quay crane
    shift 4 14:00-22:00 day 1 Lashing
    """

  expect run(input) == success("""
    Optimal schedule

    day  shift        kind   score
      1  06:00-14:00  day        2  Quay crane
      2  06:00-14:00  day       -3  Berth #4
      3  14:00-22:00  day        5  Lashing
      4  off

    score:           4
    hours:           24:00
    nights:          0
    booked days:     2
    valid schedules: 8
    largest table:   4 states (needs --memory 1K)

    """)
}

test "in mid-month, each earlier day has its booking or is a day off" {
  input = """
    days 7
    days-off 2
    from 4
    shift 1 06:00-14:00 day 9
    shift 2 06:00-14:00 day 9
    booked 5 06:00-14:00 day 2 Quay crane
    booked 3 06:00-14:20 day 1 Ro-ro deck
    shift 4 06:00-14:00 day -1 Lashing
    shift 6 06:00-14:00 day 3
    shift 7 06:00-14:00 day 0
    """

  expect run(input) == success("""
    Optimal schedule

    day  shift        kind   score
      1  off
      2  off
      3  06:00-14:20  day        1  Ro-ro deck
      4  06:00-14:00  day       -1  Lashing
      5  06:00-14:00  day        2  Quay crane
      6  06:00-14:00  day        3
      7  off

    score:           5
    hours:           32:20
    nights:          0
    booked days:     3 5
    valid schedules: 3
    largest table:   2 states (needs --memory 1K)

    """)
}

test "the first booking that breaks a limit is named" {
  input = """
    days 4
    rest 11
    nights-in-row 1
    nights 0
    last-month 31
    worked 31 22:00-06:00 night
    booked 3 06:00-14:00 day 1
    booked 2 22:00-06:00 night 1
    booked 1 22:00-06:00 night 1
    shift 4 06:00-14:00 day 1
    """

  expect run(input) == no_schedule("The shift booked on day 1 breaks: nights-in-row")
}

test "a booking breaks days-off if the day before it is over" {
  input = """
    days 4
    days-off 2
    from 3
    booked 1 06:00-14:00 day 1
    shift 2 06:00-14:00 day 5
    booked 3 06:00-14:00 day 1
    shift 4 06:00-14:00 day 1
    """

  expect run(input) == no_schedule("The shift booked on day 3 breaks: days-off")
}

test "a booking that breaks a limit needs no search, so no state is dropped" {
  input = "{long_weekend}\nbooked 4 00:00-00:00 day 1\nbooked 3 22:00-06:00 night 1"
  expect run(input, "--memory 192") == no_schedule("The shift booked on day 4 breaks: rest")
}

test "a shift may end as leave begins, but not run into it" {
  input = """
    days 4
    leave 3
    shift 2 22:00-06:00 night 9 Reefer yard
    shift 2 16:00-00:01 day 5
    shift 2 16:00-00:00 day 3
    shift 3 06:00-14:00 day 8 Quay crane
    shift 4 06:00-14:00 day -1
    """

  expect run(input) == success("""
    Optimal schedule

    day  shift        kind   score
      1  off
      2  16:00-00:00  day        3
      3  leave
      4  off

    score:           3
    hours:           08:00
    nights:          0
    valid schedules: 4
    largest table:   1 state (needs --memory 1K)

    """)
}

test "no rest is owed before or after leave" {
  input = """
    days 4
    rest 11
    shift 1 15:00-23:00 day 2 Lashing
    shift 2 00:00-08:00 night 7
    shift 3 23:59-06:00 night 7
    shift 4 00:00-08:00 night 4 Berth #4
    leave 2 3 # wedding
    """

  expect run(input) == success("""
    Optimal schedule

    day  shift        kind   score
      1  15:00-23:00  day        2  Lashing
      2  leave
      3  leave
      4  00:00-08:00  night      4  Berth #4

    score:           6
    hours:           16:00
    nights:          1
    valid schedules: 4
    largest table:   1 state (needs --memory 1K)

    """)
}

test "a day of leave is a day off for every limit" {
  input = """
    days 4
    days-off 2
    days-in-row 2
    leave 2 2
    shift 1 06:00-14:00 day 5
    shift 2 06:00-14:00 day 9
    shift 3 06:00-14:00 day 4
    shift 4 06:00-14:00 day 3
    """

  expect run(input) == success("""
    Optimal schedule

    day  shift        kind   score
      1  06:00-14:00  day        5
      2  leave
      3  off
      4  06:00-14:00  day        3

    score:           8
    hours:           16:00
    nights:          0
    valid schedules: 6
    largest table:   2 states (needs --memory 1K)

    """)
}

test "leave is shown even before `from`, however its lines overlap" {
  input = """
    days 11
    leave 9 11
    from 3
    leave 1
    leave 8 10
    leave 1
    shift 2 06:00-14:00 day 9
    shift 7 06:00-14:00 day 1
    shift 7 08:00-08:00 day 6
    shift 10 06:00-14:00 day 9
    """

  expect run(input) == success("""
    Optimal schedule

    day  shift        kind   score
      1  leave
      2  off
      3  off
      4  off
      5  off
      6  off
      7  06:00-14:00  day        1
      8  leave
      9  leave
     10  leave
     11  leave

    score:           1
    hours:           08:00
    nights:          0
    valid schedules: 2
    largest table:   1 state (needs --memory 1K)

    """)
}

test "leave doesn't lower the target hours" {
  input = """
    days 2
    hours 16 24
    leave 2
    shift 1 06:00-14:00 day 1
    shift 2 06:00-14:00 day 1
    """

  expect run(input) == no_schedule()
}

test "bad leave is refused, and so is a repeated offer during it" {
  expect run("days 5\nshift 1 06:00-14:00 day 1\nleave 4 2\n")
    == refusal("line 3: the last day of leave is before the first")
  expect run("days 5\nleave 4 6\nshift 1 06:00-14:00 day 1\n")
    == refusal("line 2: that day isn't in the month")
  expect run("days 2\nleave 1\nshift 1 06:00-14:00 day 1\nshift 1 06:00-14:00 day 1\n")
    == refusal("line 4: this was already given")
}

test "a booking during leave leaves no valid schedule, and is named" {
  (day, times) = each((1, "22:00-06:00"), (2, "06:00-14:00"))
  input = "days 3\nleave 2\nbooked {day} {times} day 5\nshift 3 06:00-14:00 day 1\n"
  expect run(input) == no_schedule("The shift booked on day {day} breaks: leave")
}

test "last month isn't judged, even if it runs into leave, but its rest is still owed" {
  input = """
    days 2
    rest 24
    leave 1
    last-month 31
    worked 31 22:00-06:00 night
    shift 2 05:59-14:00 day 9
    shift 2 06:00-14:00 day 1
    """

  expect run(input) == success("""
    Optimal schedule

    day  shift        kind   score
      1  leave
      2  06:00-14:00  day        1

    score:           1
    hours:           08:00
    nights:          0
    valid schedules: 2
    largest table:   1 state (needs --memory 1K)

    """)
}

test "a shift that ran over in the past is named, and the rest of the month is planned" {
  input = """
    days 6
    rest 11
    booked 1 14-22:30 day 1
    booked 2 9-17 day 1
    from 4
    shift 5 6-14 day 3
    """

  expect run(input) == success("""
    Optimal schedule

    The shift booked on day 2 broke: rest

    day  shift        kind   score
      4  off
      5  06:00-14:00  day        3
      6  off

    score:           5
    hours:           24:30
    nights:          0
    booked days:     1 2
    valid schedules: 2
    largest table:   1 state (needs --memory 1K)

    """)
}

test "after too long a run in the past, the worker just needs a break" {
  input = """
    days 6
    days-in-row 2
    days-off 2
    from 4
    booked 1 6-14 day 1
    booked 2 6-14 day 1
    booked 3 6-14 day 1
    shift 4 6-14 day 9
    shift 5 6-14 day 8
    shift 6 6-14 day 2 Lashing
    """

  expect run(input) == success("""
    Optimal schedule

    The shift booked on day 3 broke: days-in-row

    day  shift        kind   score
      4  off
      5  off
      6  06:00-14:00  day        2  Lashing

    score:           5
    hours:           32:00
    nights:          0
    booked days:     1 2 3
    valid schedules: 2
    largest table:   1 state (needs --memory 1K)

    """)
}

test "rest runs from the latest end of any past booking, and they all count toward the hours" {
  input = """
    days 3
    rest 11
    hours 40 40
    from 3
    booked 1 23-23 night 1
    booked 2 6-14 day 1
    shift 3 09:59-17:59 day 9
    shift 3 10-18 day 2 Berth #4
    """

  expect run(input) == success("""
    Optimal schedule

    The shift booked on day 2 broke: rest

    day  shift        kind   score
      3  10:00-18:00  day        2  Berth #4

    score:           4
    hours:           40:00
    nights:          1
    booked days:     1 2
    valid schedules: 1
    largest table:   1 state (needs --memory 1K)

    """)
}

test "a past booking that ran into leave is named, and isn't shown" {
  input = """
    days 4
    leave 3
    from 3
    booked 2 22-6 night 1
    shift 3 14-22 day 9
    shift 4 6-14 day 3
    """

  expect run(input) == success("""
    Optimal schedule

    The shift booked on day 2 broke: leave

    day  shift        kind   score
      3  leave
      4  06:00-14:00  day        3

    score:           4
    hours:           16:00
    nights:          1
    booked days:     2
    valid schedules: 2
    largest table:   1 state (needs --memory 1K)

    """)
}

test "past bookings are still judged by the month's nights" {
  input = """
    days 4
    nights 2
    nights-in-row 1
    from 4
    booked 1 22-6 night 1
    booked 2 22-6 night 1
    booked 3 22-6 night 1
    shift 4 14-22 day 3
    """

  expect run(input) == no_schedule("The shift booked on day 3 breaks: nights")
}

test "`leave next` closes the last day's offers that run into next month, and has no row" {
  input = """
    days 2
    leave next
    last-month 31
    worked 31 22-6 night
    leave 1
    shift 2 22-6 night 9
    shift 2 16:00-00:01 day 5
    shift 2 16-0 day 3
    leave next # again
    """

  expect run(input) == success("""
    Optimal schedule

    day  shift        kind   score
      1  leave
      2  16:00-00:00  day        3

    score:           3
    hours:           08:00
    nights:          0
    valid schedules: 2
    largest table:   1 state (needs --memory 1K)

    """)
}

test "a booking that runs into next month's leave is named" {
  input = """
    days 2
    from 2
    booked 2 22-6 night 5
    leave next
    """

  expect run(input) == no_schedule("The shift booked on day 2 breaks: leave")
}

test "`next` beside a day is refused, and so is the day after the month's end" {
  expect run("days 2\nleave {each("next 2", "2 next", "next next")}\n") == refusal(
    "line 2: expected one day of the month or two, as in `leave 8` or `leave 8 14`, or `leave next`"
  )
  expect run("days 2\nshift 2 22-6 night 5\nleave {each("3", "2 3")}\n")
    == refusal("line 3: that day isn't in the month")
}
