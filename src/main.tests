// These tests run the real main on a simulated machine.
import server/scenarios { CommandResult, run_command, start_command }

const long_weekend = """
  days 4
  rest 11
  nights 1
  hours 16 24
  shift 1 06:00-14:00 day 2 Berth 4
  shift 1 22:00-06:00 night 5 Reefer yard
  shift 2 06:00-14:00 day 4 Berth 4
  shift 3 22:00-06:30 night 4
  shift 4 14:00-22:00 day -1 Lashing
  """

const best_weekend = """
  Optimal schedule

  day  shift        kind   score
    1  off
    2  06:00-14:00  day        4  Berth 4
    3  22:00-06:30  night      4
    4  off

  score:           8
  hours:           16:30
  nights:          1
  valid schedules: 7
  largest table:   4 states

  """

fn with_tool(scene: fn()) {
  scenarios.run(main, autostart: false, files: [("weekend", long_weekend)], scene)
}

fn refusal(message: Str) -> CommandResult {
  CommandResult { exit_code: 2, stderr: "dockplan: {message}\n" }
}

test "it plans a month from a file or from standard input" with scenarios {
  with_tool(() => {
    expect run_command("weekend") == CommandResult { stdout: best_weekend }
    expect run_command("", input: long_weekend) == CommandResult { stdout: best_weekend }
    expect run_command("-", input: long_weekend) == CommandResult { stdout: best_weekend }
  })
}

test "it says so when no schedule is valid" with scenarios {
  with_tool(() => {
    expect run_command("", input: "days 1\nhours 9 10\nshift 1 6-14 day 1") == CommandResult {
      exit_code: 1,
      stdout: "No valid schedule exists\n\nvalid schedules: 0\nlargest table:   1 state\n",
    }
  })
}

test "bad input is refused" with scenarios {
  with_tool(() => {
    expect run_command("x") == refusal("\"x\": no such file or folder")
    expect run_command("", input: "days 2\nshift 3 6-14 day 1")
      == refusal("line 2: that day isn't in the month")
    scenarios.write_file("binary", [u8(0xff)])
    expect run_command("binary") == refusal("the input isn't UTF-8")
  })
}

test "lost output is an error" with scenarios {
  with_tool(() => {
    process = start_command("weekend")
    process.close_output()
    expect process.wait_for_exit(1m) == 4
  })
}
