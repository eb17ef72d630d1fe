// How the command reads files, times, labels and comments.
import random
import server/scenarios { run_command }
import ../main { refusal, run, success, with_tool }

with scenarios

test "a file may have a byte-order mark and CR LF, and a tie goes to the earlier offer" {
  april = """
    days 3
    hours 16 16
    shift 1 6-14 day 480 Quay crane
    shift 2 14-22 day 480 Lashing
    shift 2 6-14 day 480 Berth #4
    shift 3 14-22 day 480 Reefer yard
    shift 3 6-14 day 480 Quay crane

    """

  with_tool(() => {
    scenarios.write_file("april.txt", "\u{feff}" + april.replace("\n", "\r\n"))
    expect run_command("april.txt") == success("""
      Optimal schedule

      day  shift        kind   score
        1  off
        2  14:00-22:00  day      480  Lashing
        3  14:00-22:00  day      480  Reefer yard

      score:           960
      hours:           16:00
      nights:          0
      valid schedules: 8
      largest table:   2 states (needs --memory 1K)

      """)
  })
}

test "a time without a colon isn't taken for a number of hours" {
  expect run("days 1\nshift 1 0000-0015 day 2\n")
    == refusal("line 2: expected times from 00:00 to 23:59, as in 22:00-06:00")
  shifts = "shift 1 06:00-14:00 day 2\nshift 2 06:00-14:00 day 2\n"
  expect run("days 2\nrest 0030\n{shifts}")
    == refusal("line 2: expected hours from 0 to 744, as in `rest 11` or `rest 10:30`")
  expect run("days 1\nhours 0 024:00\nshift 1 06:00-14:00 day 2\n") == refusal(
    "line 2: expected the least and the most hours, from 0 to 744, as in `hours 150 162:30`"
  )
}

test "hours may be padded to two digits" {
  input = "days 2\nrest 08\nhours 00 150:30\nshift 1 6-14 day 2\nshift 2 00-06:30 night 3\n"
  expect run(input) == success("""
    Optimal schedule

    day  shift        kind   score
      1  06:00-14:00  day        2
      2  00:00-06:30  night      3

    score:           5
    hours:           14:30
    nights:          1
    valid schedules: 4
    largest table:   1 state (needs --memory 1K)

    """)
}

test "two berths at the same time and score are two offers, and the number is shown" {
  input = "days 1\nshift 1 06:00-14:00 day 2 Berth #4\nshift 1 06:00-14:00 day 2 Berth #5\n"
  expect run(input) == success("""
    Optimal schedule

    day  shift        kind   score
      1  06:00-14:00  day        2  Berth #4

    score:           2
    hours:           08:00
    nights:          0
    valid schedules: 3
    largest table:   1 state (needs --memory 1K)

    """)
}

test "in a label, only a # by itself begins a comment" {
  input = """
    #April
    days 5 #short
    rest 11#law
    shift 1 06:00-14:00 day 1 #4 crane # ask at gate #2
    shift 2 06:00-14:00 day 2 Bay#2 4# #
    shift 3 06:00-14:00 day 3#note Berth 9
    shift 4 06:00-14:00 day 4 Berth # 4
    shift 5 06:00-14:00 day 5 # no label

    """

  expect run(input) == success("""
    Optimal schedule

    day  shift        kind   score
      1  06:00-14:00  day        1  #4 crane
      2  06:00-14:00  day        2  Bay#2 4#
      3  06:00-14:00  day        3
      4  06:00-14:00  day        4  Berth
      5  06:00-14:00  day        5

    score:           15
    hours:           40:00
    nights:          0
    valid schedules: 32
    largest table:   1 state (needs --memory 1K)

    """)
}

test "a comment doesn't make a repeated offer a new one" {
  shift = "shift 1 06:00-14:00 day 2 Berth #4"
  expect run("days 1\n{shift} # first\n{shift} # second\n")
    == refusal("line 3: this was already given")
}

// Up to four words, about half of which have a # somewhere.
fn draw_words(edit rng: random.Rng) -> List<Text> {
  pieces = ["#", "#", "#", "4", "Bay", "shift", ":", "-", "\"", "\\", "/", ";", "é", "\u{a0}"]
  var words = List.filled(rng.below(5), Text())
  for edit word in words {
    for _ in 0..rng.between(1, 3) { word.add(pieces[rng.below(pieces.size)]) }
  }

  words
}

test "a label is shown with every word that was written before its comment" (seed: u64) {
  var rng = random.new(seed), input = "days 31", expected = List<Text>()
  for day in 1..=31 {
    label = draw_words(edit rng).filter(word => word != "#")
    var words: List<Text> = [["shift", "booked"][rng.below(2)], "{day}", "6-14", "day", "1"] + label
    if rng.chance(0.5) { words += ["#"] + draw_words(edit rng) }
    input.add(["\n", "\r\n", " \n", "\n\t"][rng.below(4)])
    for index, word in words {
      if index > 0 { input.add([" ", "\t", " \t "][rng.below(3)]) }
      input.add(word)
    }

    expected.push("06:00-14:00  day        1  {label.join(" ")}".trim_end())
  }

  ended = run(input)
  expect ended.exit_code == 0
  for day, row in expected { expect ended.stdout.lines()[3 + day][5..] == row }
}
