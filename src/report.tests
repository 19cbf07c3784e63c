import ./greedy
import ./mistakes { InvalidLine }
import ./pipeline { Pipeline }
import ./reader { parse }
import ./samples { Sketch }

fn plain_offset_table(buffers: [Buffer], plan: Plan, base: Base?) -> Text {
  place = if base is none { "offset" } else { "address" }
  var rows: List<List<Text>> = [["buffer", place, "size", "align", "first", "last", "overwrites"]]
  for id, buffer in buffers {
    offset = plan.offsets[id]
    var row: List<Text> = [buffer.name]
    for number in [offset, buffer.size, buffer.alignment, buffer.first, buffer.last] {
      row.push("{number}")
    }

    if base is some(start) { row[1] = plain_address(start.address + offset) }
    if plan.input_under(buffers, id) is some(input) { row.push(buffers[input].name) }
    rows.push(row)
  }

  unicode.format_table(rows, [:left, :right, :right, :right, :right, :right, :left])
}

fn plain_address(address: Int) -> Text {
  var digits = "", rest = address
  while rest > 0 or digits.size < 8 {
    digits = "{Char("0123456789abcdef"[rest % 16])}{digits}"
    rest /= 16
  }

  "0x{digits}"
}

fn expect_plain_table(sample: Pipeline, base: Base? = none) {
  found = greedy.place_all(sample, :earliest)
  expect offset_table(sample.buffers, found, base)
    == plain_offset_table(sample.buffers, found, base)
}

test "the table agrees with the plain version" (sketches: List<Sketch>) {
  expect_plain_table(samples.of_sketches(sketches, each(1, 99_999)))
}

test "the table agrees with the plain version for numbers of any magnitude" (seed: u32) {
  expect_plain_table(samples.varied(seed, 10, 54))
}

test "the table agrees with the plain version with any base" (seed: u32, base: Base) {
  expect_plain_table(samples.varied(seed, 10, each(4, 54)), base)
}

test "the table agrees with the plain version where addresses gain a digit" {
  base = Base { address: (1 << each(28..=60)) - each(0..=3) }
  expect_plain_table(parse("a 1 1 0 0\nb 1 1 0 0\nc 1 1 0 0"), base)
}

test "the table agrees with the plain version for any name" (name: Text) {
  expect_plain_table(parse("{name} 1 1 0 0\nout 1 1 0 0 overwrites {name}") catch _ { return })
}

test "the table agrees with the plain version for wide, combining and invisible characters" {
  name =
    each("é", "画像画像画像", "e\u{301}", "\u{301}", "a\u{200B}", "👩‍👩‍👧", "🇸🇪", "\u{A0}", "a\u{3000}")
  expect_plain_table(parse("{name} 1 1 0 0\nout 1 1 0 {Int.max_value()} overwrites {name}"))
}

test "the marks that the plain version leaves out can't be in a name" {
  mark = each("\u{200E}", "\u{200F}", "\u{61C}", "\u{202A}", "\u{202E}", "\u{2066}", "\u{2069}")
  expect parse("a{mark} 1 1 0 0") fails InvalidLine { problem: :unprintable_name, .. }
}

test "digits are counted on both sides of every power of two and of ten" {
  edges = powers_of_ten + List.filled_by(63, bit => 1 << bit)
  for number in edges + edges.map(edge => edge - 1) + [Int.max_value()] {
    expect digit_count(number) == "{number}".size
  }
}
