// dockplan [--memory SIZE] [FILE]
//
// Reads a month of offers and limits, and prints the worker's best schedule.
import cli
import cores
import io
import settings { SizeBase }
import ./month_file
import ./report
import ./rules
import ./schedule { Schedule }
import ./search
import ./state_table { StateTable }

// Finds a dockworker's best shift pattern among a month of offers.
data Options {
  file: cli.FileOrDash?,  // the month to plan, or else standard input
  memory: Text = "1G",    // the most that the two tables may take, such as 64M
}

Options is cli.Cli { file as "FILE", memory as "--memory SIZE" }

// The other exit codes are in report.Verdict.
const bad_input: u8 = 2
const output_lost: u8 = 4

fn parse_memory(text: Str) -> Size? { Size.of(try SizeBase.binary.parse_size(text)) }

spec fn asked_for_help() -> Bool {
  any cli.read<Options> failed stop { stop.reason is :help }
}

fn main() -> u8 {
  // Apart from --help, it prints only the report. If any state was dropped, neither that nor the
  // exit code promises anything, and the count is marked.
  claim never uses Stdout except [io.write_stdout, cli.read, cli.report]
  claim before io.write_stdout(out) {
    if StateTable.drop_worse_half called {
      not report.says_optimal(out)
        and not report.says_impossible(out)
        and last search.plan returned plan
        and report.says_incomplete_count(out, plan)
    }
  }

  claim if result <= 1 { StateTable.drop_worse_half never called }

  // It has warned by the time that a state is dropped. When it prints, it has warned once if the
  // count is marked, and otherwise not at all.
  claim never uses Log except [Log.line]
  claim before StateTable.drop_worse_half(_, _) { Log.line.calls.size == 1 }
  claim before io.write_stdout(out) {
    if not asked_for_help() {
      last search.plan returned plan
        and ((report.says_exact_count(out, plan) and Log.line.calls.size == 0)
          or (report.says_incomplete_count(out, plan) and Log.line.calls.size == 1))
    }
  }

  // What it prints is true of the month that it read, and so is the exit code.
  claim before io.write_stdout(out) {
    if asked_for_help() {
      search.plan never called
    } else {
      last month_file.parse returned month
        and last search.plan returned plan
        and report.is_true(out, plan, month)
    }
  }

  claim if result == 1 {
    last month_file.parse returned month
      and every schedule: Schedule { not rules.obeys(month, schedule.shifts) }
  }

  // Any output that's lost gives exit code 4. The library can't see to that, so it prints nothing.
  claim (result == output_lost) == (io.write_stdout failed)
  claim before cli.read<Options>(prints_help: prints_help) { not prints_help }
  claim before cli.report(error) { error.reason is not :help }

  // The search is held to the limit that was read.
  claim before search.plan(_, limit) { last parse_memory returned some(given) and limit == given }

  options = cli.read<Options>("dockplan", prints_help: false) catch e {
    if e.reason is not :help { return cli.report(e) }
    return print(e.help.map(line => "{line}\n").join(""), 0)
  }

  memory_limit = parse_memory(options.memory)
    else return io.report(bad_input, "dockplan: --memory takes a size, such as 500K, 64M or 2G")

  input = io.reader_or_stdin(options.file?.path()).read_all() catch e {
    return io.report(bad_input, "dockplan: {e}")
  }

  text = input.utf8() else return io.report(bad_input, "dockplan: the input isn't UTF-8")
  month = month_file.parse(text) catch e {
    return io.report(bad_input, "dockplan: line {e.line_number}: {e.problem.message}")
  }

  // Otherwise the start of each table is in small pages, whose faults take a tenth of the time.
  cores.use_huge_pages()
  plan = search.plan(month, memory_limit) catch e {
    return io.report(bad_input, "dockplan: --memory has to be at least {e.least_bytes} bytes")
  }

  print(report.text(plan, month), report.verdict(plan).exit_code)
}

// Returns the exit code that it's given, unless the output is lost.
fn print(output: Str, exit_code: u8) -> u8 {
  io.write_stdout(output) catch e {
    return io.report(output_lost, "dockplan: output was lost: {e}")
  }

  exit_code
}
