// These tests run the real main on a simulated machine.
import server/scenarios { CommandResult, run_command, start_command }

const three_stages = """
  raw   100 4 0 1
  gray   60 4 1 2
  edges 100 4 2 3
  """

fn with_tool(scene: fn()) {
  scenarios.run(main, autostart: false, files: [("in", three_stages)], scene)
}

test "the list comes from a file or from standard input" with scenarios {
  with_tool(() => {
    expected = CommandResult { stdout: "lower bound: 160 bytes\n" }
    expect run_command("in") == expected
    expect run_command("", input: three_stages) == expected
    expect run_command("-", input: three_stages) == expected
  })
}

test "a mistake in the list exits with 1, and a missing file with 2" with scenarios {
  with_tool(() => {
    expect run_command("", input: "\na 1 1 2 1") == CommandResult {
      exit_code: 1,
      stderr: "bufplan: line 2: the last step is before the first\n",
    }

    expect run_command("x")
      == CommandResult { exit_code: 2, stderr: "bufplan: \"x\": no such file or folder\n" }
    expect run_command("--help").stdout.contains("usage")
  })
}

test "output that's lost exits with 3" with scenarios {
  with_tool(() => {
    process = start_command("in")
    process.close_output()
    expect process.wait_for_exit(1m) == 3
  })
}
