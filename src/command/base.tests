// The option --base.
import server/scenarios { CommandResult, run_command }
import /src/addresses { Base }
import /src/main { expect_report, no_buffers, number_in, with_tool }
import /src/samples { Sketch }

fn expect_misaligned(base: Str, list: Str, complaint: Str) {
  expect run_command("--base {base}", input: list)
    == CommandResult { exit_code: 2, stderr: "bufplan: --base {complaint}\n" }
}

test "--base prints addresses in place of offsets" with scenarios {
  list = """
    frame 153600 32 0 1
    gray 76800 16 1 2
    edges 76800 16 2 3 overwrites gray
    """

  expect_report("addresses", "--base 0x20000000", list, """
    buffer     address    size  align  first  last  overwrites
    gray    0x20025800   76800     16      1     2
    """)
}

test "a base may be decimal, and an empty buffer lies at it" with scenarios {
  list = """
    a 100 4 0 0
    b 20 4 0 0
    unused 0 1 0 0
    """

  expect_report("decimal_base", "--base 4096", list, "unused  0x00001000     0      1      0     0")
}

test "a base of 0 prints addresses, and not offsets" with scenarios {
  list = """
    a 171 1 0 1
    b 5 1 1 2
    """

  expect_report("base_of_0", "--base 0", list, "b       0x000000ab     5      1      1     2")
}

test "pins and --fit still count from the region's start" with scenarios {
  list = """
    mailbox 256 4 0 3 at 1024
    line 1024 32 0 1
    sums 512 32 2 3
    """

  expect_report("base_with_pin", "--base 0x2407F000 --fit 2048", list, """
    mailbox  0x2407f400   256      4      0     3
    fit: yes, with 768 bytes to spare
    """)
}

test "an address past 32 bits widens the column" with scenarios {
  list = """
    low 256 64 0 0
    high 128 64 0 0
    """

  expect_report("base_near_4_gb", "--base 0xffffff00 --fit 300", list, """
    low      0xffffff00   256     64      0     0
    high    0x100000000   128     64      0     0
    """)
}

test "an address may be above the highest base" with scenarios {
  list = """
    a 16 16 0 0
    b 8 8 0 0
    """

  expect_report("highest_base", "--base 0x1000000000000000 --no-run", list, """
    b       0x1000000000000010     8      8      0     0
    """)
}

test "addresses line up after names that aren't ASCII" with scenarios {
  list = """
    画像画像 300 4 0 1
    café 200 4 1 2 overwrites 画像画像
    lut 16 16 0 2
    """

  expect_report("wide_names", "--base 0x1000", list, """
    画像画像  0x00001010   300      4      0     1
    café      0x00001010   200      4      1     2  画像画像
    """)
}

test "a base that isn't a whole number from 0 to 2^60 is a wrong option" with scenarios {
  too_high = [
    "1152921504606846977", "0x1000000000000001", "0x10000000000000000", "99999999999999999999",
  ]
  malformed = [
    "0x", "12k", "", "-1", "+8", "0x+8", "0x-0", "0X10", "ff", "0xg", "0x0x8", "1_0", "1.0",
  ]
  with_tool(() => {
    for wrong in too_high[..] + malformed {
      expect run_command("--base={wrong}", input: "a 8 1 0 0\n") == CommandResult {
        exit_code: 2,
        stderr: "bufplan: --base must be a whole number from 0 to 2^60, in decimal or as 0x and hexadecimal digits (see --help)\n",
      }
    }

    expect run_command("--help").stdout.contains("--base ADDRESS")
  })
}

test "a base that would misalign a buffer is refused, and the strictest is named" with scenarios {
  with_tool(() => {
    list = "a 8 16 0 0\nb 8 64 1 1\nc 8 64 2 2 at 64\nd 8 4 3 3"
    expect_misaligned("0x20000004", list, "0x20000004 isn't a multiple of 64, the alignment of b")
    expect run_command("--base 0x20000040", input: list).exit_code == 0

    odd = "tile 8 64 0 0\nrgb 8 12 0 0"
    expect_misaligned("256", odd, "0x00000100 isn't a multiple of 12, the alignment of rgb")
    expect run_command("--base 192", input: odd).exit_code == 0

    empty = "unused 0 8 0 0"
    expect_misaligned("4", empty, "0x00000004 isn't a multiple of 8, the alignment of unused")
    expect run_command("--base 1", input: "unused 0 1 0 0").exit_code == 0
    expect run_command("--base 1", input: "a 8 8 0 0\nb 8 8 1 0").exit_code == 1
  })
}

test "of the alignments that a base misses, the first of the largest is named" with scenarios {
  list = "lut 16 16 0 1\nline 64 32 0 1\nframe 256 64 1 2\nspare 64 64 2 2\n"
  complaint = "0x20000010 isn't a multiple of 64, the alignment of frame"
  with_tool(() => expect_misaligned("0x20000010", list, complaint))
}

// This goes by what's printed with and without the base. Sketches' alignments all divide 12.
test "--base only adds to each offset, and is refused just if an address would be misaligned" (
  sketches: List<Sketch>,
  seed: u8,
  near: Base,
) with scenarios {
  buffers = samples.with_pins(samples.of_sketches(sketches.first_items(12)), seed, 3).buffers
  list = samples.list_of_buffers(buffers)
  with_tool(() => {
    if buffers.is_empty() {
      expect run_command("--base {near.address}", input: list) == no_buffers
      return
    }

    plain = run_command("--effort 0 --fit 30", input: list)
    plain_lines = plain.stdout.lines()
    for base in [near.address, near.address / 12 * 12] {
      ran = run_command("--effort 0 --fit 30 --base {base}", input: list)
      expected = List.filled_by(buffers.size, id => base + number_in(plain_lines[id + 1], 1))
      var are_aligned = true
      for id, buffer in buffers {
        if expected[id] % buffer.alignment != 0 { are_aligned = false }
      }

      if not are_aligned {
        expect ran.exit_code == 2 and ran.stdout.is_empty() and ran.stderr.contains("base")
        continue
      }

      expect ran.exit_code == plain.exit_code and ran.stderr == plain.stderr
      lines = ran.stdout.lines()
      expect lines[buffers.size + 1..] == plain_lines[buffers.size + 1..]
      for id, address in expected {
        (cells, plain_cells) = (lines[id + 1].words().list(), plain_lines[id + 1].words().list())
        expect cells[1].strip_prefix("0x")?.parse_digits(16) == address
        expect cells[0] == plain_cells[0] and cells[2..] == plain_cells[2..]
      }
    }
  })
}
