// What the command does when its states don't fit in --memory.
import random
import server/scenarios { CommandResult, run_command }
import ../main { clock, input_for, memory_in, refusal, run, with_tool }
import ../samples { small_month }

with scenarios

fn warning(size: Str) -> Text {
  "dockplan: states are being dropped, so the result won't be exact and may take many minutes; "
    + "try --memory {size} or more\n"
}

test "it warns that states are being dropped" {
  input = """
    days 3
    hours 10 24
    shift 1 06:00-14:00 day 1
    shift 1 06:00-14:01 day 2
    shift 1 06:00-14:02 day 3
    shift 2 06:00-14:00 day 1
    shift 2 06:00-14:04 day 2
    shift 2 06:00-14:08 day 3
    shift 2 06:00-14:12 day 4
    shift 3 06:00-14:00 day 1
    shift 3 06:00-14:16 day 2
    shift 3 06:00-14:32 day 3

    """

  expect run(input, "--memory 1K") == CommandResult {
    exit_code: 3,
    stderr: warning("4K"),
    stdout: """
      Best schedule found (states were dropped, so a better one may exist)

      day  shift        kind   score
        1  off
        2  06:00-14:12  day        4
        3  06:00-14:32  day        3

      score:           7
      hours:           16:44
      nights:          0
      valid schedules: at least 14 (incomplete)
      largest table:   more than 11 states (needs more --memory)

      """,
  }
}

test "at any limit, it warns once if the count is marked, and otherwise says nothing" (seed: u64) {
  input = input_for(small_month(seed))
  for (memory, more) in [("192", "768"), ("400", "1600"), ("1K", "4K"), ("1G", "4G")] {
    ended = run(input, "--memory {memory}")
    expect ended.stderr == if ended.stdout.contains("(incomplete)") { warning(more) } else { "" }
  }
}

test "the size in the warning is read by --memory as four times the limit" (seed: u64) {
  var rng = random.new(seed), input = "days 12\nhours 24 36"
  for day in 1..=12 {
    for _ in 0..2 {
      input.add("\nshift {day} 0-{clock(rng.between(1, 480))} day {input.size}")
    }
  }

  unit = [1, 64, 256, 1024][rng.below(4)]
  limit = rng.between(192, 2048).round_up(unit)
  stderr = run(input, "--memory {limit}").stderr
  size = stderr.cut_text("try --memory ").1?.cut(' ').0 else ""
  expect stderr == warning(size) and memory_in(size) == 4 * limit
}

test "a schedule isn't called optimal if states were dropped" {
  with_tool(() => {
    ended = run_command("weekend --memory 192")
    expect ended.exit_code == 3 and not ended.stdout.lower_ascii().contains("optimal")
    expect ended.stdout.starts_with("Best schedule found (states were dropped")
    expect ended.stdout.contains("valid schedules: at least ")
    expect ended.stdout.ends_with(
      " (incomplete)\nlargest table:   more than 2 states (needs more --memory)\n"
    )
  })
}

// Day 1's short shifts score more, but leave too little rest for the shift that they need on day 2.
const trap = """
  days 2
  rest 11
  hours 10 10
  shift 1 00:00-10:00 day 0
  shift 1 20:00-22:00 day 5
  shift 1 20:00-23:00 day 5
  shift 1 19:00-23:00 day 5
  shift 2 00:00-08:00 day 5
  shift 2 00:00-07:00 day 5
  shift 2 00:00-06:00 day 5
  """

test "a month isn't called impossible if its only schedule was dropped" {
  expect run(trap).stdout.contains("valid schedules: 1\n")
  expect run(trap, "--memory 192") == CommandResult {
    exit_code: 3,
    stderr: warning("768"),
    stdout: """
      No schedule found (states were dropped, so one may exist)

      valid schedules: at least 0 (incomplete)
      largest table:   more than 2 states (needs more --memory)

      """,
  }
}

test "a bad memory limit is refused" {
  with_tool(() => {
    expect run_command("weekend --memory lots")
      == refusal("--memory takes a size, such as 500K, 64M or 2G")
    expect run_command("weekend --memory 191") == refusal("--memory has to be at least 192 bytes")
  })
}

test "a limit that's too small is refused even if a booking breaks a limit" {
  expect run("days 1\nnights 0\nbooked 1 22-6 night 1\n", "--memory 191")
    == refusal("--memory has to be at least 192 bytes")
}
