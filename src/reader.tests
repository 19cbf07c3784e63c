import sim
import ./plain_reader
import ./samples { Sketch }

fn problem_in(list: [u8]) -> Text {
  _ = parse(list) catch e { return "{e.line_number}: {e.problem.message()}" }
  "none"
}

test "a list with comments, blank lines and an input that's listed after its output" {
  list = "# name size alignment first last\r\n\nout\t8 4 1 2 overwrites in in # why\nin 0 3 0 1"
  expect parse(list).buffers == [
    Buffer { name: "out", size: 8, alignment: 4, first: 1, last: 2, overwrites: [1] },
    Buffer { name: "in", size: 0, alignment: 3, first: 0, last: 1 },
  ]
}

expect parse("").buffers.is_empty()
expect parse(concat([byte_order_mark, "a 1 1 0 0"])).buffers[0].name == "a"

test "a line of the wrong shape is refused" {
  line = each("a", "a 1 1 0", "a 1 1 0 0 overwrites", "a 1 1 0 0 b", "a 1 1 0 0 over b")
  expect parse("\n{line}") fails InvalidLine { line_number: 2, problem: :wrong_shape }
}

test "lines that end in a carriage return alone aren't taken for one long comment" {
  expect parse("# name size alignment first last\ra 8 1 0 1\rb 8 1 1 2\r") fails InvalidLine {
    line_number: 1,
    problem: :inner_carriage_return,
  }
}

test "a number that's out of range is refused" {
  size = each("-1", "1.5", "4K", "1152921504606846977", "99999999999999999999")
  expect problem_in("a {size} 1 0 0")
    == "1: the size must be a whole number from 0 to 1152921504606846976"
  expect parse("a 1 0 0 0") fails InvalidLine { problem: :bad_number("alignment", _, _), .. }
  expect parse("a 1 1 -1 0") fails InvalidLine { problem: :bad_number("first step", _, _), .. }
  expect parse("a 1 1 0 x") fails InvalidLine { problem: :bad_number("last step", _, _), .. }
  expect problem_in("a 1 1 3 2") == "1: the last step is before the first"
}

test "sizes that could overflow an offset are refused" {
  expect problem_in("a {max_bytes - 1} 1 0 0") == "none"
  expect parse("a {max_bytes - 1} 1 0 0\nb 0 1 0 0") fails InvalidLine {
    line_number: 2,
    problem: :too_many_bytes,
  }
}

test "a line may pin its buffer, and a buffer may be named at" {
  buffers = parse("at 8 4 0 1 at 12\nb 8 4 1 2 at 0 overwrites at\nc 8 4 1 2 overwrites at").buffers
  expect buffers.map(buffer => buffer.pin else -1) == [12, 0, -1]
  expect buffers.map(buffer => buffer.overwrites) == [[], [0], [0]]
}

test "a pin has one offset, and comes before the inputs" {
  ending = each("at", "at 0 0", "at 0 at 0", "at 0 overwrites", "at overwrites a", "AT 0")
  expect parse("a 1 1 0 0\nb 1 1 0 0 {ending}") fails InvalidLine { problem: :wrong_shape, .. }
  expect problem_in("a 1 1 0 0\nb 1 1 0 0 overwrites a at 0") == "2: there's no buffer named at"
}

test "a pinned offset is a whole number that meets the alignment, and is 0 for an empty buffer" {
  offset = each("-1", "1.5", "0x40", "1152921504606846977", "99999999999999999999")
  expect problem_in("a 1 1 0 0 at {offset}")
    == "1: the offset must be a whole number from 0 to 1152921504606846976"
  expect problem_in("a 1 12 0 0 at 36\nb 0 8 0 0 at 0") == "none"
  expect problem_in("a 1 12 0 0 at 16") == "1: the offset 16 isn't a multiple of the alignment 12"
  expect problem_in("a 0 8 0 0 at 8") == "1: a buffer of size 0 can only be pinned at 0"
}

test "the highest pinned offset counts toward the limit on sizes, wherever it's listed" {
  high = "high 1 1 0 0 at {max_bytes - 5}"
  expect problem_in("{high}\nlow 2 1 1 1 at 99") == "none"
  expect parse(
    each("{high}\nlow 3 1 1 1 at 99", "{high}\nfree 3 1 1 1", "free 3 1 1 1\n{high}")
  ) fails InvalidLine { line_number: 2, problem: :too_many_bytes_with_pin }
}

test "pinned buffers that share a step can touch, but can't overlap" {
  expect problem_in("a 8 1 0 3 at 8\nb 8 1 2 5 at {each(0, 16)}") == "none"
  expect problem_in("a 8 1 0 3 at 8\nb 8 1 4 5 at 8\nempty 0 1 0 5 at 0\nc 8 1 0 5 at 0") == "none"
  expect problem_in("a 8 1 0 3 at 8\nb 8 1 2 5 at {each(1, 8, 15)}") == "2: b overlaps a at step 2"
}

test "of two pins that overlap, the one listed later is named first, even if it starts earlier" {
  list = "late 8 1 7 9 at 0\nfree 8 1 0 9\nother 8 1 1 1 at 8\n\n# Line 5.\nearly 8 1 0 8 at 0"
  expect problem_in(list) == "6: early overlaps late at step 7"
}

test "a pinned output overwrites a pinned input exactly, and only one does" {
  list = "out 4 1 1 2 at 0 overwrites in\nin 8 1 0 1 at 0"
  expect problem_in(list) == "none"
  expect problem_in("{list}\ntwin 4 1 1 2 at 0 overwrites in") == "3: twin overlaps out at step 1"
  expect problem_in("{list}\ntwin 4 1 1 2 at 4 overwrites in") == "3: twin overlaps in at step 1"
}

test "pins that often collide are read as the plain version reads them" (
  sketches: List<Sketch>,
  multiples: List<u8?>,
) {
  var buffers = copy samples.of_sketches(sketches).buffers
  for id, multiple in multiples.first_items(buffers.size) {
    if buffers[id].size > 0 and multiple is some(times) {
      buffers[id].pin = Int(times % 8) * buffers[id].alignment
    }
  }

  expect_plain_reading(samples.list_of_buffers(buffers))
}

test "a name is printable and unique" {
  expect problem_in([0xFF]) == "1: the line isn't UTF-8"
  expect problem_in(concat([[u8(27)], "a 1 1 0 0"])) == "1: the name has a control character"
  expect problem_in("é 1 1 0 0\né 1 1 1 1") == "2: there's already a buffer named é"
}

test "an output only overwrites an input that ends at its first step" {
  expect problem_in("a 1 1 0 0\nb 1 1 0 1 overwrites a") == "none"
  expect problem_in("b 1 1 0 1 overwrites a") == "1: there's no buffer named a"
  expect problem_in("a 1 1 0 2\nb 1 1 1 3 overwrites a")
    == "2: can't overwrite a at step 1, because its last step is 2"
  expect problem_in("a 1 1 0 0\nb 1 1 1 3 overwrites a")
    == "2: can't overwrite a at step 1, because its last step is 0"
}

test "a buffer can't be both an output and an input of one step" {
  list = each(
    "a 1 1 0 0 overwrites a",
    "b 1 1 0 0 overwrites a\na 1 1 0 0 overwrites b",
    "in 1 1 0 1\na 1 1 1 1 overwrites in\nout 1 1 1 2 overwrites a",
  )

  expect parse(list) fails InvalidLine { problem: :input_is_output("a"), .. }
}

test "damaged input is read or refused, and never panics" (position: u16, new_byte: u8?) {
  var list = copy "a 16 4 0 1 # input\nb 8 8 1 2 overwrites a\n".bytes
  at = Int(position) % list.size
  if new_byte is some(byte) { list[at] = byte } else { list.truncate(at) }
  _ = problem_in(list)
}

fn expect_plain_reading(list: [u8]) {
  found = ("{parse(list).buffers}") catch e { "{e}" }
  expected = ("{plain_reader.parse(list)}") catch e { "{e}" }
  expect found == expected
}

test "any byte anywhere in a list is read as the plain version reads it" {
  pin = each("", " at 16")
  var list = concat(["é 1 4 0 1#\r\nb 8 8 1 2{pin} overwrites é \n"])
  for at in 0..list.size {
    original = list[at]
    for byte in 0..256 {
      list[at] = u8(byte)
      expect_plain_reading(list)
    }

    list[at] = original
    expect_plain_reading(list[..at])
  }
}

test "generated lists are read as the plain version reads them" (line_count: u8) {
  has_pins = each(false, true)
  var list = ""
  for _ in 0..line_count % 5 {
    list.add("{sim.one_of(["a", "b", "c", "d", "é"])} 8 1 {Sim.below(2)} {Sim.below(2) + 1}")
    if has_pins {
      list.add(sim.one_of(["", " at 0", " at 0", "\tat  8", " at {max_bytes - 20}", " at"]))
    }

    list.add(sim.one_of(["", "", " overwrites a", "\toverwrites  b a b ", " overwrites", " x"]))
    list.add(sim.one_of(["\n", "\r\n", " # c\n", "\n\n", "\n \n"]))
  }

  expect_plain_reading(list)
}

// All that Unicode says must end a line.
table LineEnding      | text: Str {
  lf                  | "\n"
  cr_lf               | "\r\n"
  cr                  | "\r"
  vertical_tab        | "\u{B}"
  form_feed           | "\u{C}"
  next_line           | "\u{85}"
  line_separator      | "\u{2028}"
  paragraph_separator | "\u{2029}"
}

data Line { has_buffer: Bool, has_comment: Bool, ending: LineEnding }

// This goes by what an editor would show, and not by the plain version.
test "a list is never accepted with a buffer missing" (lines: List<Line>) {
  var list = "", names = List<Text>()
  for at, line in lines {
    if line.has_buffer {
      names.push("b{at}")
      list.add("b{at} 8 1 0 0")
    }

    if line.has_comment { list.add(" # x 8 1 0 0") }
    list.add(line.ending.text)
  }

  buffers = parse(list).buffers catch _ {
    expect lines.any(line => not line.ending.text.ends_with("\n"))
    return
  }

  expect buffers.map(buffer => buffer.name) == names
}

// The last ones only share bytes with a line ending, or aren't UTF-8.
fn comment_words() -> List<List<u8>> {
  texts = ["a", "#", "\u{A0}", "Å", "…", "\u{2027}", "\u{3028}"]
  texts.map(text => copy text.bytes) + [[0x85], [0xE2, 0x80]]
}

test "a comment is refused exactly when an editor might show a word of it on a later line" (
  piece_count: u8,
) {
  endings = LineEnding.all.filter(ending => ending is not :lf | :cr_lf)
  var comment = List<u8>(), is_on_a_later_line = false, hides_a_word = false
  for _ in 0..piece_count % 7 {
    match Sim.below(3) {
      0 => comment.extend(sim.one_of([" ", "\t"]))
      1 => {
        ending = sim.one_of(endings)

        // After a CR, anything but ASCII whitespace is a word.
        if comment.has('\r') and ending is not :cr | :form_feed { hides_a_word = true }
        comment.extend(ending.text)
        is_on_a_later_line = true
      }
      else => {
        comment.extend(sim.one_of(comment_words()))
        hides_a_word = is_on_a_later_line
      }
    }
  }

  list = concat(["a 8 1 0 0\nb 8 1 0 0 #", comment, "\nc 8 1 0 0"])
  expect_plain_reading(list)
  if hides_a_word {
    expect parse(list) fails InvalidLine { line_number: 2, .. }
  } else {
    expect parse(list).buffers.size == 3
  }
}
