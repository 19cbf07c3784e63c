// The plan that the command prints, and its verdict.
import server/scenarios { run_command }
import /src/main { no_buffers, number_in, with_tool }
import /src/plain_rules
import /src/samples { Sketch }

test "an output that takes its input's bytes names it" with scenarios {
  with_tool(() => {
    printed = run_command("", input: "a 8 1 0 1\nb 8 1 1 2 overwrites a").stdout
    expect printed.lines()[2] == "b            0     8      1      1     2  a"
  })
}

test "a plan above the bound says by how much, and isn't called optimal" with scenarios {
  with_tool(() => {
    printed = run_command("--effort 1", input: "a 4 5 0 0\nb 4 5 0 0").stdout
    expect printed.contains("plan: 9 bytes (largest first), 1 byte (12.50%) above the bound\n")
    expect not printed.contains("optimal")
  })
}

// The claims stop short of the text, so this reads the plan back from what's printed.
test "the printed plan keeps the rules" (sketches: List<Sketch>) with scenarios {
  buffers = samples.of_sketches(sketches).buffers
  with_tool(() => {
    ran = run_command("--effort 0", input: samples.list_of(sketches))
    if buffers.is_empty() {
      expect ran == no_buffers
      return
    }

    expect ran.exit_code == 0
    [table, tried, summary] = ran.stdout.split_text("\n\n") else panic("there are three parts")

    offsets = table.lines()[1..].map(line => number_in(line, 1))
    var size = 0
    for id, buffer in buffers {
      expect offsets[id] % buffer.alignment == 0
      for other in 0..id {
        expect not plain_rules.clash(buffers, id, offsets[id], other, offsets[other])
      }

      size = max(size, offsets[id] + buffer.size)
    }

    expect number_in(summary.lines()[1], 1) == size
    expect tried.lines()[1..].map(line => number_in(line, line.words().count() - 1)).min() == size
    expect summary.contains("optimal") == (number_in(summary.lines()[0], 2) == size)
  })
}
