// Which lists the command accepts, and what it says about the others.
import server/scenarios { CommandResult, run_command, write_file }
import /src/main { expect_report, no_buffers, saved_report, with_tool }

fn expect_mistake(list: Str, message: Str) {
  with_tool(() => {
    expect run_command("", input: list)
      == CommandResult { exit_code: 1, stderr: "bufplan: {message}\n" }
  })
}

test "a file may have a byte order mark, CR LF, tabs and a repeated input" with scenarios {
  list = "\u{FEFF}# Saved with CR LF.\r\n"
    + "blurred\t600 8 20 35 overwrites gray gray # in place\r\n"
    + "\r\ngray\t800 8 10 20\r\nkernel\t36 4 15 20\r\n"
  with_tool(() => {
    write_file("blur.txt", list)
    expect run_command("blur.txt") == CommandResult { stdout: saved_report("windows_file") }
  })
}

test "a list with no buffer is refused" with scenarios {
  with_tool(() => {
    list = each("", "\n", "# nothing", "\u{FEFF} \r\n# a 8 1 0 1\n\n")
    expect run_command(each("", "--fit 1024", "--no-run --base 64"), input: list) == no_buffers
  })
}

test "a list of empty buffers is accepted, even with no LF at its end" with scenarios {
  with_tool(() => {
    ran = run_command("--fit 0", input: "unused 0 1 0 1")
    expect ran.exit_code == 0 and ran.stdout.contains("fit: yes, with 0 bytes to spare\n")
  })
}

test "a comment that could hide a buffer is refused, and lines are counted by LF" with scenarios {
  (list, message) = each(
    ("b 8 1 0 1\n# inputs\u{2028}a 8 1 0 1\n", "line 2: a word follows U+2028"),
    ("b 8 1 0 1 # kept\u{C}a 8 1 0 1\n", "line 1: a word follows U+000C"),
    ("#\u{2029}\n\u{C}\n#\u{B} \u{85}a 8 1 0 1", "line 3: a word follows U+000B"),
  )

  expect_mistake(list, "{message} in a comment, but lines must end in LF or CR LF")
}

test "a comment may end in a break of any kind" with scenarios {
  list = "# page one\u{C}\n\u{C}\n# café \u{2028} \nunused 0 1 0 1"
  expect_report("comment_breaks", "", list, "unused       0     0      1      0     1")
}

test "a mistake in a line is named before an earlier line's unknown input" with scenarios {
  list = "out 8 1 1 2 overwrites missing\na 8 1 0 1\na 8 1 2 3\n"
  expect_mistake(list, "line 3: there's already a buffer named a")
}

test "an input that can't be overwritten is named before pins that overlap" with scenarios {
  list = "in 8 1 0 2 at 0\nout 8 1 1 3 at 0 overwrites in\n"
  expect_mistake(list, "line 2: can't overwrite in at step 1, because its last step is 2")
}
