// The option --fit.
import server/scenarios { run_command }
import /src/main { expect_report, no_buffers, number_in, with_tool }
import /src/samples { Sketch }

test "--fit takes a whole number from 0 to 2^60" with scenarios {
  with_tool(() => {
    for wrong in ["-1", "{(1 << 60) + 1}", "99999999999999999999", "1.5", "4K", "0x10", "1e3", ""] {
      refused = run_command("in --fit {wrong}")
      expect refused.exit_code == 2 and refused.stdout.is_empty()
    }

    expect run_command("--fit {1 << 60} in").stdout
      .contains("with {(1 << 60) - 160} bytes to spare")
    expect run_command("--fit 0 in").exit_code == 5
    expect run_command("--fit 0", input: "unused 0 1 0 0").stdout
      .contains("fit: yes, with 0 bytes to spare\n")
  })
}

test "a plan that doesn't fit is printed and run, and a pinned bound lists nothing" with scenarios {
  list = """
    shown 64 16 0 1 at 32
    next 64 64 1 2 overwrites shown
    """

  expect_report("fit_not_found", "--fit 96", list, """
    lower bound: 96 bytes, at the end of shown
    fit: not found, the plan is 96 bytes over
    run: passed, 128 bytes written and read back
    [exit code 5]
    """)
}

test "a bound above the region makes it impossible, and shows what to shrink" with scenarios {
  list = """
    early 10 1 0 1
    b 100 64 2 3
    a 100 64 2 2
    c 228 64 2 4
    none 0 1 2 2
    """

  expect_report("fit_impossible", "--no-run --fit 483", list, """
    fit: impossible, the bound is 1 byte over
    alive at step 2: c 228, b 100, a 100, none 0
    """)
}

// This goes by the printed offsets and the printed bound, since the claims stop short of the text.
test "--fit changes no plan, and succeeds exactly when every buffer ends inside" (
  sketches: List<Sketch>,
  seed: u8,
) with scenarios {
  buffers = samples.with_pins(samples.of_sketches(sketches.first_items(12)), seed, 3).buffers
  list = samples.list_of_buffers(buffers)
  with_tool(() => {
    if buffers.is_empty() {
      expect run_command("--fit {seed}", input: list) == no_buffers
      return
    }

    plain = run_command("--effort 0 --no-run", input: list).stdout
    lines = plain.lines()
    least = number_in(lines[lines.size - 2], 2)
    var size = 0
    for id, buffer in buffers {
      offset = number_in(lines[id + 1], 1)
      expect (buffer.pin else offset) == offset
      size = max(size, offset + buffer.size)
    }

    for region in [max(least - 1, 0), least, max(size - 1, 0), size] {
      ran = run_command("--effort 0 --no-run --fit {region}", input: list)
      added = ran.stdout.strip_prefix(plain) else panic("the plan is printed as it was")
      expect ran.exit_code == if size <= region { 0 } else { 5 }
      expect added.starts_with("fit: yes") == (size <= region)
      expect added.starts_with("fit: impossible") == (least > region)
      expect added.contains("\nalive at step") == (size > region and plain.contains(", at step"))
    }
  })
}
