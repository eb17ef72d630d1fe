// dockplan [FILE]
//
// Reads a month of offers and limits, and prints the worker's best schedule.
import cli
import io
import ./month_file
import ./report
import ./search

// Finds a dockworker's best shift pattern among a month of offers.
data Options {
  file: cli.FileOrDash?,  // the month to plan, or else standard input
}

Options is cli.Cli { file as "FILE" }

table Exit    | code: u8 {
  optimal     | 0
  no_schedule | 1
  bad_input   | 2
  output_lost | 4
}

fn main() -> u8 {
  options = cli.read<Options>("dockplan") catch e { return cli.report(e) }
  input = io.reader_or_stdin(options.file?.path()).read_all() catch e {
    return io.report(Exit.bad_input.code, "dockplan: {e}")
  }

  text = input.utf8() else return io.report(Exit.bad_input.code, "dockplan: the input isn't UTF-8")
  month = month_file.parse(text) catch e {
    return io.report(Exit.bad_input.code, "dockplan: line {e.line_number}: {e.problem.message}")
  }

  plan = search.plan(month)
  io.write_stdout(report.text(plan)) catch e {
    return io.report(Exit.output_lost.code, "dockplan: output was lost: {e}")
  }

  if plan.best is none { Exit.no_schedule.code } else { Exit.optimal.code }
}
