// These tests run the real main on a simulated machine. Those here are about its input, its output
// and its exit codes. The others are in command/, by subject, and share these helpers.
import tasks
import server/scenarios { CommandResult, run_command, start_command }

const three_stages = """
  raw   100 4 0 1
  gray   60 4 1 2
  edges 100 4 2 3 overwrites gray
  """

const reports = embed "command/reports/"

// All that the command should print for one list, from the file command/reports/NAME.txt.
pub fn saved_report(name: Str) -> Text {
  (_, bytes) = reports.first_where(file => file.0 == "{name}.txt") else panic("the file exists")
  bytes.utf8_lossy()
}

const three_stages_plan = saved_report("three_stages").cut_text("run: ").0

const lost_output = "bufplan: the output is incomplete: \"standard output\": it's closed\n"

pub const no_buffers = CommandResult { exit_code: 1, stderr: "bufplan: the list has no buffers\n" }

// The machine has the list `three_stages` in the file "in".
pub fn with_tool(scene: fn()) {
  scenarios.run(main, autostart: false, files: [("in", three_stages)], scene)
}

// Expects exactly the saved report, and first that it has `key_lines`, which the test is about. If
// the command fails, the file ends with its exit code and its message.
pub fn expect_report(name: Str, args: Str, list: Str, key_lines: Str) {
  with_tool(() => {
    ran = run_command(args, input: list)
    var printed = copy ran.stdout
    if ran.exit_code != 0 or not ran.stderr.is_empty() {
      printed.add("[exit code {ran.exit_code}]\n{ran.stderr}")
    }

    for line in key_lines.lines() { expect printed.lines().has(line) }
    expect printed == saved_report(name)
  })
}

pub fn number_in(line: Str, column: Int) -> Int {
  line.words().get(column)?.to_int() else panic("the column holds a number")
}

fn main_with_slow_run() -> u8 {
  command((given, chosen) => {
    _ = tasks.sleep(10s)
    rehearsal.run(given, chosen)
  })
}

// Runs the plan with its second buffer a byte too low.
fn main_with_damage() -> u8 {
  command((given, chosen) => {
    var moved = copy chosen
    moved.offsets[1] -= 1
    rehearsal.run(given, moved)
  })
}

test "the list comes from a file or from standard input" with scenarios {
  with_tool(() => {
    expected = CommandResult { stdout: saved_report("three_stages") }
    expect run_command("in") == expected
    expect run_command("", input: three_stages) == expected
    expect run_command("-", input: three_stages) == expected
  })
}

test "a mistake in the list exits with 1, and a missing file or a wrong option with 2"
    with scenarios {
  with_tool(() => {
    expect run_command("", input: "\na 1 1 2 1") == CommandResult {
      exit_code: 1,
      stderr: "bufplan: line 2: the last step is before the first\n",
    }

    expect run_command("x")
      == CommandResult { exit_code: 2, stderr: "bufplan: \"x\": no such file or folder\n" }
    expect run_command(each("--effort x in", "--fast in", "in in")).exit_code == 2
    expect run_command("--help").stdout.contains("usage")
  })
}

test "--no-run plans a region that would take too long to run" with scenarios {
  with_tool(() => {
    expect run_command("--no-run", input: "a {1 << 59} 1 0 0").stdout
      .ends_with("plan: {1 << 59} bytes (largest first), optimal\n")
  })
}

test "output that's lost exits with 3" with scenarios {
  with_tool(() => {
    process = start_command(each("in", "--no-run in"))
    process.close_output()
    expect process.wait_for_exit(1m) == 3
    expect process.stderr() == lost_output
  })
}

test "losing only the run's last line exits with 3" with scenarios {
  scenarios.run(main_with_slow_run, autostart: false, files: [("in", three_stages)], () => {
    process = start_command("in")
    expect process.wait_for_exit(1s) is none and process.stdout() == three_stages_plan
    process.close_output()
    expect process.wait_for_exit(1m) == 3
    expect process.stderr() == lost_output
  })
}

test "a run that finds damage names it and exits with 4" with scenarios {
  scenarios.run(main_with_damage, autostart: false, files: [("in", three_stages)], () => {
    expect run_command("in") == CommandResult {
      exit_code: 4,
      stdout: three_stages_plan,
      stderr: "bufplan: the run failed: raw had lost its byte at offset 99 by step 1\n",
    }

    expect run_command("--no-run in") == CommandResult { stdout: three_stages_plan }
  })
}

test "damage and lost output come before a plan that doesn't fit" with scenarios {
  scenarios.run(main_with_damage, autostart: false, files: [("in", three_stages)], () => {
    expect run_command("--fit 159 in").exit_code == 4

    process = start_command("--fit 159 --no-run in")
    process.close_output()
    expect process.wait_for_exit(1m) == 3
  })
}
