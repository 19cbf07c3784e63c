// How padding and overwriting count toward the lower bound that the command prints.
import server/scenarios
import /src/main { expect_report }

test "padding that no plan can avoid counts toward the bound" with scenarios {
  list = """
    a 100 64 0 0
    b 100 64 0 0
    c 100 64 0 0
    """

  expect_report("padding", "", list, "lower bound: 356 bytes, at step 0")
}

test "the order that leaves the most padding on top is optimal" with scenarios {
  list = """
    # A 1917 x 1079 crop.
    raw 4136886 64 0 1
    rgb 6205329 64 1 4
    luma 2068443 64 2 3
    blurred 2068443 64 3 4 overwrites luma
    sharpened 6205329 64 4 5 overwrites rgb
    """

  expect_report("padding_on_top", "", list, "plan: 10342225 bytes (earliest first), optimal")
}

test "a buffer that fits in the padding adds nothing, and nor does an empty one" with scenarios {
  list = """
    a 100 64 0 0
    b 100 64 0 0
    table 20 4 0 0
    unused 0 4096 0 0
    """

  expect_report("inside_padding", "", list, """
    table      100    20      4      0     0
    lower bound: 228 bytes, at step 0
    """)
}

test "padding can make a step the busiest, and the earlier of two is named" with scenarios {
  list = """
    big 120 1 0 0
    a 10 64 1 1
    b 10 64 1 1
    c 10 64 1 1
    later 138 1 2 2
    """

  expect_report("padded_step", "", list, "lower bound: 138 bytes, at step 1")
}

test "an output that's less aligned than its input saves nothing in the input's unit"
    with scenarios {
  list = """
    in 100 64 0 1
    out 100 1 1 2 overwrites in
    kept 100 64 1 1
    """

  expect_report("less_aligned_output", "", list, "lower bound: 228 bytes, at step 1")
}

test "the step after a heavily padded input has ended can be the busiest" with scenarios {
  list = """
    seed 1 64 0 1
    out 128 64 1 2 overwrites seed
    c 100 64 1 2
    d 100 64 1 2
    """

  expect_report("after_padded_input", "", list, "lower bound: 356 bytes, at step 2")
}

test "an alignment of 12 counts for the units up to 4" with scenarios {
  list = """
    a 5 12 0 0
    b 5 12 0 0
    """

  expect_report("alignment_of_12", "--effort 0", list, "lower bound: 13 bytes, at step 0")
}

test "the bound doesn't look for the best pairing where outputs compete" with scenarios {
  list = """
    a 100 1 0 1
    b 100 1 0 1
    c 100 1 0 1
    x 100 1 1 2 overwrites a
    y 100 1 1 2 overwrites a
    z 100 1 1 2 overwrites b c
    """

  expect_report("competing_outputs", "--effort 0", list, """
    lower bound: 300 bytes, at step 0
    plan: 400 bytes (largest first), 100 bytes (33.34%) above the bound
    """)
}
