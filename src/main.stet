// bufplan [--base ADDRESS] [--effort N] [--fit N] [--no-run] [FILE]
//
// Reads a list of buffers from the file, or from standard input if there's none. It prints a plan
// for them, and then runs the plan.
import cli
import io
import system
import ./addresses { Base }
import ./pipeline { ByteCount, Pipeline }
import ./plan { Plan }
import ./planner
import ./reader
import ./rehearsal { Damage }
import ./report

// Gives fixed offsets to buffers with known lifetimes, so that they fit one small region.
// Each line of FILE is: NAME SIZE ALIGNMENT FIRST LAST [at OFFSET] [overwrites INPUT...]
data Options {
  file: cli.FileOrDash?,
  base: Base?,       // print addresses, for a region that starts here (decimal, or 0x and hex)
  effort: u32 = 10,  // how long to search: 10 takes up to two or three seconds, and 0 skips it
  fit: ByteCount?,   // say whether the plan fits a region of N bytes, and exit with 5 if it doesn't
  no_run: Bool,      // don't run the plan with patterned bytes
}

Options is cli.Cli {
  file as "FILE", base as "--base ADDRESS", effort as "--effort N", fit as "--fit N"
}

table Exit        | code: u8 {
  invalid_list    | 1
  unreadable      | 2
  misaligned_base | 2
  output_lost     | 3
  run_failed      | 4
  does_not_fit    | 5
}

type Failure { exit: Exit, message: Text }

fn read_pipeline(file: cli.FileOrDash?) -> Pipeline fails Failure {
  claim if succeeds { not result.buffers.is_empty() }

  list = io.reader_or_stdin(file?.path()).read_all() catch e {
    fail Failure { exit: :unreadable, message: "{e}" }
  }

  given = reader.parse(list) catch e {
    fail Failure { exit: :invalid_list, message: "line {e.line_number}: {e.problem.message()}" }
  }

  // A program that writes the list and fails may leave just this.
  if given.buffers.is_empty() {
    fail Failure { exit: :invalid_list, message: "the list has no buffers" }
  }

  given
}

fn print(text: Str) fails Failure {
  io.write_stdout(text) catch e {
    fail Failure { exit: :output_lost, message: "the output is incomplete: {e}" }
  }
}

// Returns only the chosen plan, so that the others are freed before it's run.
fn print_plan(given: Pipeline, options: Options) -> Plan fails Failure {
  proved require not given.buffers.is_empty()

  outcome = planner.find_plan(given, options.effort)
  print(report.of_outcome(given.buffers, outcome, options.fit, options.base))
  outcome.chosen.plan
}

fn run(options: Options, rehearse: fn(Pipeline, Plan) -> Int fails Damage) fails Failure {
  given = read_pipeline(options.file)
  if options.base is some(base) and base.find_misaligned(given.buffers) is some(buffer) {
    fail Failure { exit: :misaligned_base, message: report.of_misaligned(base, buffer) }
  }

  chosen = print_plan(given, options)
  if not options.no_run {
    intact_bytes = rehearse(given, chosen) catch damage {
      fail Failure { exit: :run_failed, message: report.of_damage(given.buffers, damage) }
    }

    print(report.of_run(intact_bytes))
  }

  if options.fit is some(region) and chosen.size > region {
    fail Failure { exit: :does_not_fit, message: report.of_misfit(chosen.size, region) }
  }
}

// No list leads to a run that finds damage, so the tests pass a `rehearse` that causes some.
fn command(rehearse: fn(Pipeline, Plan) -> Int fails Damage) -> u8 {
  options = cli.read<Options>("bufplan") catch e { return cli.report(e) }
  run(options, rehearse) catch failure {
    return io.report(failure.exit.code, "bufplan: {system.unquoted_line(failure.message)}")
  }

  0
}

fn main() -> u8 {
  claim if io.write_stdout failed _ { result == 3 }
  claim if rehearsal.run failed _ { result == 4 }
  claim before report.of_run(intact_bytes) { rehearsal.run returned intact_bytes }

  // A plan that's printed has at least one buffer, and a list that has none exits with 1.
  claim before report.of_outcome(buffers, _, _, _) { not buffers.is_empty() }
  claim after reader.parse returned given {
    if given.buffers.is_empty() { result == 1 }
  }

  // With --fit, it only succeeds if it has made a plan, and every buffer ends inside the region.
  claim after cli.read<Options> returned options {
    if result == 0 and options.fit is some(region) {
      planner.find_plan returned _ and every planner.find_plan(given, _) returned outcome {
        plan.ends_by(given.buffers, outcome.chosen.plan, region)
      }
    }
  }

  // The table gets the base that was given, and every address that it has to print is aligned.
  claim before report.of_outcome(buffers, outcome, _, base) {
    (every cli.read<Options> returned options { base == options.base })
      and if base is some(start) { addresses.are_aligned(buffers, outcome.chosen.plan, start) }
  }

  command((given, chosen) => rehearsal.run(given, chosen))
}
