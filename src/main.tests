// These tests run the real main on a simulated machine.
import tasks
import server/scenarios { CommandResult, run_command, start_command }
import ./samples { Sketch }

const three_stages = """
  raw   100 4 0 1
  gray   60 4 1 2
  edges 100 4 2 3 overwrites gray
  """

const three_stages_report = """
  buffer  offset  size  align  first  last  overwrites
  raw          0   100      4      0     1
  gray       100    60      4      1     2
  edges        0   100      4      2     3

  tried                  bytes
  largest first            160
  longest life first       160
  most byte-steps first    160
  busiest step first       160
  earliest first           160
  bottom up                160

  lower bound: 160 bytes, at step 1
  plan: 160 bytes (largest first), optimal
  run: passed, 260 bytes written and read back

  """

fn with_tool(scene: fn()) {
  scenarios.run(main, autostart: false, files: [("in", three_stages)], scene)
}

test "the list comes from a file or from standard input" with scenarios {
  with_tool(() => {
    expected = CommandResult { stdout: three_stages_report }
    expect run_command("in") == expected
    expect run_command("", input: three_stages) == expected
    expect run_command("-", input: three_stages) == expected
  })
}

test "an output that takes its input's bytes names it" with scenarios {
  with_tool(() => {
    printed = run_command("", input: "a 8 1 0 1\nb 8 1 1 2 overwrites a").stdout
    expect printed.lines()[2] == "b            0     8      1      1     2  a"
  })
}

test "a plan above the bound says by how much, and isn't called optimal" with scenarios {
  with_tool(() => {
    printed = run_command("--effort 1", input: "a 4 5 0 0\nb 4 5 0 0").stdout
    expect printed.contains("plan: 9 bytes (largest first), 1 byte (12.50%) above the bound\n")
    expect not printed.contains("optimal")
  })
}

test "--no-run plans a region that would take too long to run" with scenarios {
  with_tool(() => {
    expect run_command("--no-run", input: "a {1 << 59} 1 0 0").stdout
      .ends_with("plan: {1 << 59} bytes (largest first), optimal\n")
  })
}

test "an empty list needs no bytes" with scenarios {
  with_tool(() => {
    expect run_command("", input: "# nothing").stdout
      .contains("lower bound: 0 bytes\nplan: 0 bytes (largest first), optimal\n")
  })
}

fn number_in(line: Str, column: Int) -> Int {
  line.words().get(column)?.to_int() else panic("the column holds a number")
}

// The claims stop short of the text, so this reads the plan back from what's printed.
test "the printed plan keeps the rules" (sketches: List<Sketch>) with scenarios {
  buffers = samples.of_sketches(sketches).buffers
  with_tool(() => {
    ran = run_command("--effort 0", input: samples.list_of(sketches))
    expect ran.exit_code == 0
    [table, tried, summary] = ran.stdout.split_text("\n\n") else panic("there are three parts")

    offsets = table.lines()[1..].map(line => number_in(line, 1))
    var size = 0
    for id, buffer in buffers {
      expect offsets[id] % buffer.alignment == 0
      for other in 0..id {
        expect not samples.clash(buffers, id, offsets[id], other, offsets[other])
      }

      size = max(size, offsets[id] + buffer.size)
    }

    expect number_in(summary.lines()[1], 1) == size
    expect tried.lines()[1..].map(line => number_in(line, line.words().count() - 1)).min() == size
    expect summary.contains("optimal") == (number_in(summary.lines()[0], 2) == size)
  })
}

test "a mistake in the list exits with 1, and a missing file or a wrong option with 2"
    with scenarios {
  with_tool(() => {
    expect run_command("", input: "\na 1 1 2 1") == CommandResult {
      exit_code: 1,
      stderr: "bufplan: line 2: the last step is before the first\n",
    }

    expect run_command("x")
      == CommandResult { exit_code: 2, stderr: "bufplan: \"x\": no such file or folder\n" }
    expect run_command(each("--effort x in", "--fast in", "in in")).exit_code == 2
    expect run_command("--help").stdout.contains("usage")
  })
}

test "output that's lost exits with 3" with scenarios {
  with_tool(() => {
    process = start_command(each("in", "--no-run in"))
    process.close_output()
    expect process.wait_for_exit(1m) == 3
    expect process.stderr() == lost_output
  })
}

const lost_output = "bufplan: the output is incomplete: \"standard output\": it's closed\n"
const three_stages_plan = three_stages_report.cut_text("run: ").0

fn main_with_slow_run() -> u8 {
  command((given, chosen) => {
    _ = tasks.sleep(10s)
    rehearsal.run(given, chosen)
  })
}

test "so does losing only the run's last line" with scenarios {
  scenarios.run(main_with_slow_run, autostart: false, files: [("in", three_stages)], () => {
    process = start_command("in")
    expect process.wait_for_exit(1s) is none and process.stdout() == three_stages_plan
    process.close_output()
    expect process.wait_for_exit(1m) == 3
    expect process.stderr() == lost_output
  })
}

// Runs the plan with its second buffer a byte too low.
fn main_with_damage() -> u8 {
  command((given, chosen) => {
    var moved = copy chosen
    moved.offsets[1] -= 1
    rehearsal.run(given, moved)
  })
}

test "a run that finds damage names it and exits with 4" with scenarios {
  scenarios.run(main_with_damage, autostart: false, files: [("in", three_stages)], () => {
    expect run_command("in") == CommandResult {
      exit_code: 4,
      stdout: three_stages_plan,
      stderr: "bufplan: the run failed: raw had lost its byte at offset 99 by step 1\n",
    }

    expect run_command("--no-run in") == CommandResult { stdout: three_stages_plan }
  })
}
