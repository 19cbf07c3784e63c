// Which lists the command accepts, and what it says about the others.
import server/scenarios { CommandResult, run_command }
import /src/main { expect_report, no_buffers, with_tool }

test "a list with no buffer is refused" with scenarios {
  with_tool(() => {
    list = each("", "\n", "# nothing", "\u{FEFF} \r\n# a 8 1 0 1\n\n")
    expect run_command(each("", "--fit 1024", "--no-run --base 64"), input: list) == no_buffers
  })
}

test "a list of empty buffers is accepted, even with no LF at its end" with scenarios {
  with_tool(() => {
    ran = run_command("--fit 0", input: "unused 0 1 0 1")
    expect ran.exit_code == 0 and ran.stdout.contains("fit: yes, with 0 bytes to spare\n")
  })
}

test "a comment that could hide a buffer is refused, and lines are counted by LF" with scenarios {
  (list, message) = each(
    ("b 8 1 0 1\n# inputs\u{2028}a 8 1 0 1\n", "line 2: a word follows U+2028"),
    ("b 8 1 0 1 # kept\u{C}a 8 1 0 1\n", "line 1: a word follows U+000C"),
    ("#\u{2029}\n\u{C}\n#\u{B} \u{85}a 8 1 0 1", "line 3: a word follows U+000B"),
  )

  with_tool(() => {
    expect run_command("", input: list) == CommandResult {
      exit_code: 1,
      stderr: "bufplan: {message} in a comment, but lines must end in LF or CR LF\n",
    }
  })
}

test "a comment may end in a break of any kind" with scenarios {
  list = "# page one\u{C}\n\u{C}\n# café \u{2028} \nunused 0 1 0 1"
  expect_report("comment_breaks", "", list, "unused       0     0      1      0     1")
}
