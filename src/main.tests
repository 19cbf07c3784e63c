// These tests run the real main on a simulated machine.
import tasks
import server/scenarios { CommandResult, run_command, start_command }
import ./samples { Sketch }

const three_stages = """
  raw   100 4 0 1
  gray   60 4 1 2
  edges 100 4 2 3 overwrites gray
  """

const reports = embed "command/reports/"

// All that the command should print for one list, from the file command/reports/NAME.txt.
fn saved_report(name: Str) -> Text {
  (_, bytes) = reports.first_where(file => file.0 == "{name}.txt") else panic("the file exists")
  bytes.utf8_lossy()
}

fn with_tool(scene: fn()) {
  scenarios.run(main, autostart: false, files: [("in", three_stages)], scene)
}

// Expects exactly the saved report, and first that it has `key_lines`, which the test is about. If
// the command fails, the file ends with its exit code and its message.
fn expect_report(name: Str, args: Str, list: Str, key_lines: Str) {
  with_tool(() => {
    ran = run_command(args, input: list)
    var printed = copy ran.stdout
    if ran.exit_code != 0 or not ran.stderr.is_empty() {
      printed.add("[exit code {ran.exit_code}]\n{ran.stderr}")
    }

    for line in key_lines.lines() { expect printed.lines().has(line) }
    expect printed == saved_report(name)
  })
}

test "the list comes from a file or from standard input" with scenarios {
  with_tool(() => {
    expected = CommandResult { stdout: saved_report("three_stages") }
    expect run_command("in") == expected
    expect run_command("", input: three_stages) == expected
    expect run_command("-", input: three_stages) == expected
  })
}

test "an output that takes its input's bytes names it" with scenarios {
  with_tool(() => {
    printed = run_command("", input: "a 8 1 0 1\nb 8 1 1 2 overwrites a").stdout
    expect printed.lines()[2] == "b            0     8      1      1     2  a"
  })
}

test "a plan above the bound says by how much, and isn't called optimal" with scenarios {
  with_tool(() => {
    printed = run_command("--effort 1", input: "a 4 5 0 0\nb 4 5 0 0").stdout
    expect printed.contains("plan: 9 bytes (largest first), 1 byte (12.50%) above the bound\n")
    expect not printed.contains("optimal")
  })
}

test "--no-run plans a region that would take too long to run" with scenarios {
  with_tool(() => {
    expect run_command("--no-run", input: "a {1 << 59} 1 0 0").stdout
      .ends_with("plan: {1 << 59} bytes (largest first), optimal\n")
  })
}

const no_buffers = CommandResult { exit_code: 1, stderr: "bufplan: the list has no buffers\n" }

test "a list with no buffer is refused" with scenarios {
  with_tool(() => {
    list = each("", "\n", "# nothing", "\u{FEFF} \r\n# a 8 1 0 1\n\n")
    expect run_command(each("", "--fit 1024", "--no-run --base 64"), input: list) == no_buffers
  })
}

test "a list of empty buffers is accepted, even with no LF at its end" with scenarios {
  with_tool(() => {
    ran = run_command("--fit 0", input: "unused 0 1 0 1")
    expect ran.exit_code == 0 and ran.stdout.contains("fit: yes, with 0 bytes to spare\n")
  })
}

test "a comment that could hide a buffer is refused, and lines are counted by LF" with scenarios {
  (list, message) = each(
    ("b 8 1 0 1\n# inputs\u{2028}a 8 1 0 1\n", "line 2: a word follows U+2028"),
    ("b 8 1 0 1 # kept\u{C}a 8 1 0 1\n", "line 1: a word follows U+000C"),
    ("#\u{2029}\n\u{C}\n#\u{B} \u{85}a 8 1 0 1", "line 3: a word follows U+000B"),
  )

  with_tool(() => {
    expect run_command("", input: list) == CommandResult {
      exit_code: 1,
      stderr: "bufplan: {message} in a comment, but lines must end in LF or CR LF\n",
    }
  })
}

test "a comment may end in a break of any kind" with scenarios {
  list = "# page one\u{C}\n\u{C}\n# café \u{2028} \nunused 0 1 0 1"
  expect_report("comment_breaks", "", list, "unused       0     0      1      0     1")
}

fn number_in(line: Str, column: Int) -> Int {
  line.words().get(column)?.to_int() else panic("the column holds a number")
}

// The claims stop short of the text, so this reads the plan back from what's printed.
test "the printed plan keeps the rules" (sketches: List<Sketch>) with scenarios {
  buffers = samples.of_sketches(sketches).buffers
  with_tool(() => {
    ran = run_command("--effort 0", input: samples.list_of(sketches))
    if buffers.is_empty() {
      expect ran == no_buffers
      return
    }

    expect ran.exit_code == 0
    [table, tried, summary] = ran.stdout.split_text("\n\n") else panic("there are three parts")

    offsets = table.lines()[1..].map(line => number_in(line, 1))
    var size = 0
    for id, buffer in buffers {
      expect offsets[id] % buffer.alignment == 0
      for other in 0..id {
        expect not samples.clash(buffers, id, offsets[id], other, offsets[other])
      }

      size = max(size, offsets[id] + buffer.size)
    }

    expect number_in(summary.lines()[1], 1) == size
    expect tried.lines()[1..].map(line => number_in(line, line.words().count() - 1)).min() == size
    expect summary.contains("optimal") == (number_in(summary.lines()[0], 2) == size)
  })
}

test "a mistake in the list exits with 1, and a missing file or a wrong option with 2"
    with scenarios {
  with_tool(() => {
    expect run_command("", input: "\na 1 1 2 1") == CommandResult {
      exit_code: 1,
      stderr: "bufplan: line 2: the last step is before the first\n",
    }

    expect run_command("x")
      == CommandResult { exit_code: 2, stderr: "bufplan: \"x\": no such file or folder\n" }
    expect run_command(each("--effort x in", "--fast in", "in in")).exit_code == 2
    expect run_command("--help").stdout.contains("usage")
  })
}

test "output that's lost exits with 3" with scenarios {
  with_tool(() => {
    process = start_command(each("in", "--no-run in"))
    process.close_output()
    expect process.wait_for_exit(1m) == 3
    expect process.stderr() == lost_output
  })
}

const lost_output = "bufplan: the output is incomplete: \"standard output\": it's closed\n"
const three_stages_plan = saved_report("three_stages").cut_text("run: ").0

fn main_with_slow_run() -> u8 {
  command((given, chosen) => {
    _ = tasks.sleep(10s)
    rehearsal.run(given, chosen)
  })
}

test "so does losing only the run's last line" with scenarios {
  scenarios.run(main_with_slow_run, autostart: false, files: [("in", three_stages)], () => {
    process = start_command("in")
    expect process.wait_for_exit(1s) is none and process.stdout() == three_stages_plan
    process.close_output()
    expect process.wait_for_exit(1m) == 3
    expect process.stderr() == lost_output
  })
}

// Runs the plan with its second buffer a byte too low.
fn main_with_damage() -> u8 {
  command((given, chosen) => {
    var moved = copy chosen
    moved.offsets[1] -= 1
    rehearsal.run(given, moved)
  })
}

test "a run that finds damage names it and exits with 4" with scenarios {
  scenarios.run(main_with_damage, autostart: false, files: [("in", three_stages)], () => {
    expect run_command("in") == CommandResult {
      exit_code: 4,
      stdout: three_stages_plan,
      stderr: "bufplan: the run failed: raw had lost its byte at offset 99 by step 1\n",
    }

    expect run_command("--no-run in") == CommandResult { stdout: three_stages_plan }
  })
}

test "padding that no plan can avoid counts toward the bound" with scenarios {
  list = """
    a 100 64 0 0
    b 100 64 0 0
    c 100 64 0 0
    """

  expect_report("padding", "", list, "lower bound: 356 bytes, at step 0")
}

test "the order that leaves the most padding on top is optimal" with scenarios {
  list = """
    # A 1917 x 1079 crop.
    raw 4136886 64 0 1
    rgb 6205329 64 1 4
    luma 2068443 64 2 3
    blurred 2068443 64 3 4 overwrites luma
    sharpened 6205329 64 4 5 overwrites rgb
    """

  expect_report("padding_on_top", "", list, "plan: 10342225 bytes (earliest first), optimal")
}

test "a buffer that fits in the padding adds nothing, and nor does an empty one" with scenarios {
  list = """
    a 100 64 0 0
    b 100 64 0 0
    table 20 4 0 0
    unused 0 4096 0 0
    """

  expect_report("inside_padding", "", list, """
    table      100    20      4      0     0
    lower bound: 228 bytes, at step 0
    """)
}

test "padding can make a step the busiest, and the earlier of two is named" with scenarios {
  list = """
    big 120 1 0 0
    a 10 64 1 1
    b 10 64 1 1
    c 10 64 1 1
    later 138 1 2 2
    """

  expect_report("padded_step", "", list, "lower bound: 138 bytes, at step 1")
}

test "an output that's less aligned than its input saves nothing in the input's unit"
    with scenarios {
  list = """
    in 100 64 0 1
    out 100 1 1 2 overwrites in
    kept 100 64 1 1
    """

  expect_report("less_aligned_output", "", list, "lower bound: 228 bytes, at step 1")
}

test "the step after a heavily padded input has ended can be the busiest" with scenarios {
  list = """
    seed 1 64 0 1
    out 128 64 1 2 overwrites seed
    c 100 64 1 2
    d 100 64 1 2
    """

  expect_report("after_padded_input", "", list, "lower bound: 356 bytes, at step 2")
}

test "an alignment of 12 counts for the units up to 4" with scenarios {
  list = """
    a 5 12 0 0
    b 5 12 0 0
    """

  expect_report("alignment_of_12", "--effort 0", list, "lower bound: 13 bytes, at step 0")
}

test "the bound doesn't look for the best pairing where outputs compete" with scenarios {
  list = """
    a 100 1 0 1
    b 100 1 0 1
    c 100 1 0 1
    x 100 1 1 2 overwrites a
    y 100 1 1 2 overwrites a
    z 100 1 1 2 overwrites b c
    """

  expect_report("competing_outputs", "--effort 0", list, """
    lower bound: 300 bytes, at step 0
    plan: 400 bytes (largest first), 100 bytes (33.34%) above the bound
    """)
}

test "the first of the highest pinned ends is the bound, however far out it is" with scenarios {
  list = """
    raw 64 16 0 1
    shown 64 16 1 2 at 32 overwrites raw
    at 8 8 3 3 at 1125899906842624
    twin 8 8 4 4 at 1125899906842624
    """

  expect_report("highest_pinned_end", "", list, """
    lower bound: 1125899906842632 bytes, at the end of at
    """)
}

test "pins that overlap or aren't aligned are mistakes in the list" with scenarios {
  with_tool(() => {
    expect run_command("", input: "in 64 16 0 3 at 0\nout 64 16 3 4 at 16 overwrites in\n")
      == CommandResult { exit_code: 1, stderr: "bufplan: line 2: out overlaps in at step 3\n" }
    expect run_command("", input: "dma 64 64 0 1 at 96\n") == CommandResult {
      exit_code: 1,
      stderr: "bufplan: line 1: the offset 96 isn't a multiple of the alignment 64\n",
    }
  })
}

test "a plan that uses a pinned buffer's bytes afterward fits exactly" with scenarios {
  list = """
    camera 100 4 0 1 at 200
    work 200 4 1 2
    frame 300 4 3 3
    """

  expect_report("fits_exactly", "--fit 300", list, """
    frame        0   300      4      3     3
    fit: yes, with 0 bytes to spare
    """)
}

test "pinning every buffer checks a plan that exists" with scenarios {
  list = """
    in 40 8 0 1 at 0
    out 48 8 1 2 at 0 overwrites in
    lut 16 8 0 2 at 64
    spare 0 8 0 0 at 0
    tail 80 8 3 3 at 0
    """

  expect_report("all_pinned", "--fit 81", list, """
    plan: 80 bytes (largest first), optimal
    fit: yes, with 1 byte to spare
    """)
}

test "a plan that doesn't fit is printed and run, and a pinned bound lists nothing" with scenarios {
  list = """
    shown 64 16 0 1 at 32
    next 64 64 1 2 overwrites shown
    """

  expect_report("fit_not_found", "--fit 96", list, """
    lower bound: 96 bytes, at the end of shown
    fit: not found, the plan is 96 bytes over
    run: passed, 128 bytes written and read back
    [exit code 5]
    """)
}

test "a bound above the region makes it impossible, and shows what to shrink" with scenarios {
  list = """
    early 10 1 0 1
    b 100 64 2 3
    a 100 64 2 2
    c 228 64 2 4
    none 0 1 2 2
    """

  expect_report("fit_impossible", "--no-run --fit 483", list, """
    fit: impossible, the bound is 1 byte over
    alive at step 2: c 228, b 100, a 100, none 0
    """)
}

test "the bound doesn't count a hole that a pin forces" with scenarios {
  list = """
    mailbox 10 1 0 9 at 50
    tile 90 1 4 5
    """

  expect_report("hole_below_pin", "--effort 0 --fit 120", list, """
    lower bound: 100 bytes, at step 4
    fit: not found, the plan is 30 bytes over
    """)
}

test "a small pin doesn't double a pipeline that works in place" with scenarios {
  list = """
    s0 1000000 64 0 1
    s1 1000000 64 1 2 overwrites s0
    s2 1000000 64 2 3 overwrites s1
    s3 1000000 64 3 4 overwrites s2
    s4 1000000 64 4 5 overwrites s3
    status 128 64 5 5 at 0
    """

  expect_report("chain_above_pin", "", list, "plan: 1000128 bytes (search 1), optimal")
}

test "nor does one that leaves an input where its output isn't aligned" with scenarios {
  list = """
    header 100 4 0 0 at 0
    in 1000000 4 0 1
    out 1000000 64 1 2 overwrites in
    """

  expect_report("chain_realigned", "--fit 1048576", list, """
    in         128  1000000      4      0     1
    out        128  1000000     64      1     2  in
    fit: yes, with 48448 bytes to spare
    """)
}

test "each of several chains finds the offset that suits it" with scenarios {
  list = """
    head1 100 4 0 0 at 0
    in1 1000000 4 0 1
    out1 1000000 64 1 2 overwrites in1
    raw 999872 256 10 11
    gray 999872 8 11 12 overwrites raw
    edges 999872 8 12 13 overwrites gray
    status 200 4 13 13 at 0
    """

  expect_report("several_chains", "", list, """
    in1        128  1000000      4      0     1
    raw        256   999872    256     10    11
    """)
}

test "a chain's offset is a multiple of all its alignments" with scenarios {
  list = """
    header 100 4 0 0 at 0
    in 1000 4 0 1
    out 1000 6 1 2 overwrites in
    """

  expect_report("chain_of_two_alignments", "", list, """
    in         108  1000      4      0     1
    out        108  1000      6      1     2  in
    """)
}

test "--fit takes a whole number from 0 to 2^60" with scenarios {
  with_tool(() => {
    for wrong in ["-1", "{(1 << 60) + 1}", "99999999999999999999", "1.5", "4K", "0x10", "1e3", ""] {
      refused = run_command("in --fit {wrong}")
      expect refused.exit_code == 2 and refused.stdout.is_empty()
    }

    expect run_command("--fit {1 << 60} in").stdout
      .contains("with {(1 << 60) - 160} bytes to spare")
    expect run_command("--fit 0 in").exit_code == 5
    expect run_command("--fit 0", input: "unused 0 1 0 0").stdout
      .contains("fit: yes, with 0 bytes to spare\n")
  })
}

test "damage and lost output come before a plan that doesn't fit" with scenarios {
  scenarios.run(main_with_damage, autostart: false, files: [("in", three_stages)], () => {
    expect run_command("--fit 159 in").exit_code == 4

    process = start_command("--fit 159 --no-run in")
    process.close_output()
    expect process.wait_for_exit(1m) == 3
  })
}

// This goes by the printed offsets and the printed bound, since the claims stop short of the text.
test "--fit changes no plan, and succeeds exactly when every buffer ends inside" (
  sketches: List<Sketch>,
  seed: u8,
) with scenarios {
  buffers = samples.with_pins(samples.of_sketches(sketches.first_items(12)), seed, 3).buffers
  list = samples.list_of_buffers(buffers)
  with_tool(() => {
    if buffers.is_empty() {
      expect run_command("--fit {seed}", input: list) == no_buffers
      return
    }

    plain = run_command("--effort 0 --no-run", input: list).stdout
    lines = plain.lines()
    least = number_in(lines[lines.size - 2], 2)
    var size = 0
    for id, buffer in buffers {
      offset = number_in(lines[id + 1], 1)
      expect (buffer.pin else offset) == offset
      size = max(size, offset + buffer.size)
    }

    for region in [max(least - 1, 0), least, max(size - 1, 0), size] {
      ran = run_command("--effort 0 --no-run --fit {region}", input: list)
      added = ran.stdout.strip_prefix(plain) else panic("the plan is printed as it was")
      expect ran.exit_code == if size <= region { 0 } else { 5 }
      expect added.starts_with("fit: yes") == (size <= region)
      expect added.starts_with("fit: impossible") == (least > region)
      expect added.contains("\nalive at step") == (size > region and plain.contains(", at step"))
    }
  })
}

test "--base prints addresses in place of offsets" with scenarios {
  list = """
    frame 153600 32 0 1
    gray 76800 16 1 2
    edges 76800 16 2 3 overwrites gray
    """

  expect_report("addresses", "--base 0x20000000", list, """
    buffer     address    size  align  first  last  overwrites
    gray    0x20025800   76800     16      1     2
    """)
}

test "a base may be decimal, and an empty buffer lies at it" with scenarios {
  list = """
    a 100 4 0 0
    b 20 4 0 0
    unused 0 1 0 0
    """

  expect_report("decimal_base", "--base 4096", list, "unused  0x00001000     0      1      0     0")
}

test "a base of 0 prints addresses too" with scenarios {
  list = """
    a 171 1 0 1
    b 5 1 1 2
    """

  expect_report("base_of_0", "--base 0", list, "b       0x000000ab     5      1      1     2")
}

test "pins and --fit still count from the region's start" with scenarios {
  list = """
    mailbox 256 4 0 3 at 1024
    line 1024 32 0 1
    sums 512 32 2 3
    """

  expect_report("base_with_pin", "--base 0x2407F000 --fit 2048", list, """
    mailbox  0x2407f400   256      4      0     3
    fit: yes, with 768 bytes to spare
    """)
}

test "an address past 32 bits widens the column" with scenarios {
  list = """
    low 256 64 0 0
    high 128 64 0 0
    """

  expect_report("base_near_4_gb", "--base 0xffffff00 --fit 300", list, """
    low      0xffffff00   256     64      0     0
    high    0x100000000   128     64      0     0
    """)
}

test "an address may be above the highest base" with scenarios {
  list = """
    a 16 16 0 0
    b 8 8 0 0
    """

  expect_report("highest_base", "--base 0x1000000000000000 --no-run", list, """
    b       0x1000000000000010     8      8      0     0
    """)
}

test "a base that isn't a whole number from 0 to 2^60 is a wrong option" with scenarios {
  too_high = [
    "1152921504606846977", "0x1000000000000001", "0x10000000000000000", "99999999999999999999",
  ]
  malformed = [
    "0x", "12k", "", "-1", "+8", "0x+8", "0x-0", "0X10", "ff", "0xg", "0x0x8", "1_0", "1.0",
  ]
  with_tool(() => {
    for wrong in too_high[..] + malformed {
      expect run_command("--base={wrong}", input: "a 8 1 0 0\n") == CommandResult {
        exit_code: 2,
        stderr: "bufplan: --base must be a whole number from 0 to 2^60, in decimal or as 0x and hexadecimal digits (see --help)\n",
      }
    }

    expect run_command("--help").stdout.contains("--base ADDRESS")
  })
}

fn expect_misaligned(base: Str, list: Str, complaint: Str) {
  expect run_command("--base {base}", input: list)
    == CommandResult { exit_code: 2, stderr: "bufplan: --base {complaint}\n" }
}

test "a base that would misalign a buffer is refused, and the strictest is named" with scenarios {
  with_tool(() => {
    list = "a 8 16 0 0\nb 8 64 1 1\nc 8 64 2 2 at 64\nd 8 4 3 3"
    expect_misaligned("0x20000004", list, "0x20000004 isn't a multiple of 64, the alignment of b")
    expect run_command("--base 0x20000040", input: list).exit_code == 0

    odd = "tile 8 64 0 0\nrgb 8 12 0 0"
    expect_misaligned("256", odd, "0x00000100 isn't a multiple of 12, the alignment of rgb")
    expect run_command("--base 192", input: odd).exit_code == 0

    empty = "unused 0 8 0 0"
    expect_misaligned("4", empty, "0x00000004 isn't a multiple of 8, the alignment of unused")
    expect run_command("--base 1", input: "unused 0 1 0 0").exit_code == 0
    expect run_command("--base 1", input: "a 8 8 0 0\nb 8 8 1 0").exit_code == 1
  })
}

// This goes by what's printed with and without the base. Sketches' alignments all divide 12.
test "--base only adds to each offset, and is refused just if an address would be misaligned" (
  sketches: List<Sketch>,
  seed: u8,
  near: Base,
) with scenarios {
  buffers = samples.with_pins(samples.of_sketches(sketches.first_items(12)), seed, 3).buffers
  list = samples.list_of_buffers(buffers)
  with_tool(() => {
    if buffers.is_empty() {
      expect run_command("--base {near.address}", input: list) == no_buffers
      return
    }

    plain = run_command("--effort 0 --fit 30", input: list)
    plain_lines = plain.stdout.lines()
    for base in [near.address, near.address / 12 * 12] {
      ran = run_command("--effort 0 --fit 30 --base {base}", input: list)
      expected = List.filled_by(buffers.size, id => base + number_in(plain_lines[id + 1], 1))
      var are_aligned = true
      for id, buffer in buffers {
        if expected[id] % buffer.alignment != 0 { are_aligned = false }
      }

      if not are_aligned {
        expect ran.exit_code == 2 and ran.stdout.is_empty() and ran.stderr.contains("base")
        continue
      }

      expect ran.exit_code == plain.exit_code and ran.stderr == plain.stderr
      lines = ran.stdout.lines()
      expect lines[buffers.size + 1..] == plain_lines[buffers.size + 1..]
      for id, address in expected {
        (cells, plain_cells) = (lines[id + 1].words().list(), plain_lines[id + 1].words().list())
        expect cells[1].strip_prefix("0x")?.parse_digits(16) == address
        expect cells[0] == plain_cells[0] and cells[2..] == plain_cells[2..]
      }
    }
  })
}
