// bufplan [FILE]
//
// Reads a list of buffers from the file, or from standard input if there's none.
import cli
import io
import system
import ./pipeline { Pipeline }
import ./planner
import ./report

// Gives fixed offsets to buffers with known lifetimes, so that they fit one small region.
// Each line of FILE is: NAME SIZE ALIGNMENT FIRST LAST [overwrites INPUT...]
data Options {
  file: cli.FileOrDash?,
  effort: u32 = 10,  // how long to search: 10 takes up to about a second, and 0 skips it
}

Options is cli.Cli { file as "FILE", effort as "--effort N" }

table Exit     | code: u8 {
  invalid_list | 1
  unreadable   | 2
  output_lost  | 3
}

type Failure { exit: Exit, message: Text }

fn read_pipeline(file: cli.FileOrDash?) -> Pipeline fails Failure {
  list = io.reader_or_stdin(file?.path()).read_all() catch e {
    fail Failure { exit: :unreadable, message: "{e}" }
  }

  pipeline.parse(list) catch e {
    fail Failure { exit: :invalid_list, message: "line {e.line_number}: {e.problem.message()}" }
  }
}

fn print(text: Str) fails Failure {
  io.write_stdout(text) catch e {
    fail Failure { exit: :output_lost, message: "the output is incomplete: {e}" }
  }
}

fn run(options: Options) fails Failure {
  given = read_pipeline(options.file)
  outcome = planner.find_plan(given, options.effort)
  print(report.of_outcome(given.buffers, outcome))
}

fn main() -> u8 {
  options = cli.read<Options>("bufplan") catch e { return cli.report(e) }
  run(options) catch failure {
    return io.report(failure.exit.code, "bufplan: {system.unquoted_line(failure.message)}")
  }

  0
}
