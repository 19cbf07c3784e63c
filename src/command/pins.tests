// What the command does with pinned buffers.
import server/scenarios { CommandResult, run_command }
import /src/main { expect_report, with_tool }

test "pins that overlap or aren't aligned are mistakes in the list" with scenarios {
  with_tool(() => {
    expect run_command("", input: "in 64 16 0 3 at 0\nout 64 16 3 4 at 16 overwrites in\n")
      == CommandResult { exit_code: 1, stderr: "bufplan: line 2: out overlaps in at step 3\n" }
    expect run_command("", input: "dma 64 64 0 1 at 96\n") == CommandResult {
      exit_code: 1,
      stderr: "bufplan: line 1: the offset 96 isn't a multiple of the alignment 64\n",
    }
  })
}

test "a plan that uses a pinned buffer's bytes afterward fits exactly" with scenarios {
  list = """
    camera 100 4 0 1 at 200
    work 200 4 1 2
    frame 300 4 3 3
    """

  expect_report("fits_exactly", "--fit 300", list, """
    frame        0   300      4      3     3
    fit: yes, with 0 bytes to spare
    """)
}

test "pinning every buffer checks a plan that exists" with scenarios {
  list = """
    in 40 8 0 1 at 0
    out 48 8 1 2 at 0 overwrites in
    lut 16 8 0 2 at 64
    spare 0 8 0 0 at 0
    tail 80 8 3 3 at 0
    """

  expect_report("all_pinned", "--fit 81", list, """
    plan: 80 bytes (largest first), optimal
    fit: yes, with 1 byte to spare
    """)
}

test "the first of the highest pinned ends is the bound, however far out it is" with scenarios {
  list = """
    raw 64 16 0 1
    shown 64 16 1 2 at 32 overwrites raw
    at 8 8 3 3 at 1125899906842624
    twin 8 8 4 4 at 1125899906842624
    """

  expect_report("highest_pinned_end", "", list, """
    lower bound: 1125899906842632 bytes, at the end of at
    """)
}

test "the bound doesn't count a hole that a pin forces" with scenarios {
  list = """
    mailbox 10 1 0 9 at 50
    tile 90 1 4 5
    """

  expect_report("hole_below_pin", "--effort 0 --fit 120", list, """
    lower bound: 100 bytes, at step 4
    fit: not found, the plan is 30 bytes over
    """)
}

test "a pin whose last step is far in the future reserves its range" with scenarios {
  list = """
    mailbox 4096 1 0 1000000000 at 4096
    a 4096 1 10 10
    b 4096 1 10 10
    """

  expect_report("reserved_range", "-", list, "b          8192  4096      1     10          10")
}

test "the search improves on every greedy order around a pin" with scenarios {
  list = """
    a 5 1 0 2
    b 7 1 3 4
    c 3 1 2 3
    d 7 1 2 3
    e 4 1 4 5
    f 7 1 5 7
    port 2 1 0 7 at 0
    """

  expect_report("search_around_pin", "", list, "plan: 19 bytes (search 1), optimal")
}

test "the search improves on every greedy order in a region of over 4 GB" with scenarios {
  list = """
    a 21474836480 4294967296 0 2
    b 30064771072 4294967296 3 4
    c 12884901888 4294967296 2 3
    d 30064771072 4294967296 2 3
    e 17179869184 4294967296 4 5
    f 30064771072 4294967296 5 7
    port 8589934592 4294967296 0 7 at 0
    """

  expect_report("search_over_4_gb", "--no-run", list, "plan: 81604378624 bytes (search 1), optimal")
}
