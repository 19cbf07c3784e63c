// The command keeps a chain whole where a pin would split it.
import server/scenarios
import /src/main { expect_report }

test "a small pin doesn't double a pipeline that works in place" with scenarios {
  list = """
    s0 1000000 64 0 1
    s1 1000000 64 1 2 overwrites s0
    s2 1000000 64 2 3 overwrites s1
    s3 1000000 64 3 4 overwrites s2
    s4 1000000 64 4 5 overwrites s3
    status 128 64 5 5 at 0
    """

  expect_report("chain_above_pin", "", list, "plan: 1000128 bytes (search 1), optimal")
}

test "a pin that leaves an input where its output isn't aligned doesn't double the plan"
    with scenarios {
  list = """
    header 100 4 0 0 at 0
    in 1000000 4 0 1
    out 1000000 64 1 2 overwrites in
    """

  expect_report("chain_realigned", "--fit 1048576", list, """
    in         128  1000000      4      0     1
    out        128  1000000     64      1     2  in
    fit: yes, with 48448 bytes to spare
    """)
}

test "each of several chains finds the offset that suits it" with scenarios {
  list = """
    head1 100 4 0 0 at 0
    in1 1000000 4 0 1
    out1 1000000 64 1 2 overwrites in1
    raw 999872 256 10 11
    gray 999872 8 11 12 overwrites raw
    edges 999872 8 12 13 overwrites gray
    status 200 4 13 13 at 0
    """

  expect_report("several_chains", "", list, """
    in1        128  1000000      4      0     1
    raw        256   999872    256     10    11
    """)
}

test "a chain's offset is a multiple of all its alignments" with scenarios {
  list = """
    header 100 4 0 0 at 0
    in 1000 4 0 1
    out 1000 6 1 2 overwrites in
    """

  expect_report("chain_of_two_alignments", "", list, """
    in         108  1000      4      0     1
    out        108  1000      6      1     2  in
    """)
}
