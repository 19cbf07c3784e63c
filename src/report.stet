// The text that the command prints.
import unicode
import ./addresses { Base }
import ./pipeline { Buffer, ByteCount, Step }
import ./plan { Plan }
import ./planner { Outcome }
import ./reader
import ./rehearsal { Damage }

pub fn of_outcome(buffers: [Buffer], outcome: Outcome, region: ByteCount?, base: Base?) -> Text {
  var text = offset_table(buffers, outcome.chosen.plan, base)
  text.add("\n{attempt_table(outcome)}\n{summary(buffers, outcome)}")
  if region is some(size) { text.add(fit_lines(buffers, outcome, size)) }
  text
}

pub fn of_misaligned(base: Base, buffer: Buffer) -> Text {
  "--base {base} isn't a multiple of {buffer.alignment}, the alignment of {buffer.name}"
}

pub fn of_misfit(plan_size: Int, region: Int) -> Text {
  "the plan takes {bytes(plan_size)}, and doesn't fit in {bytes(region)}"
}

pub fn of_run(intact_bytes: Int) -> Text {
  "run: passed, {bytes(intact_bytes)} written and read back\n"
}

pub fn of_damage(buffers: [Buffer], damage: Damage) -> Text {
  name = buffers[damage.id].name
  "the run failed: {name} had lost its byte at offset {damage.address} by step {damage.step}"
}

// Each row has a name, a place and these numbers. A place is an offset, or with a base an address.
const number_titles: [Str; 4] = ["size", "align", "first", "last"]
const column_gap = 2

fn numbers(buffer: Buffer) -> [Int; 4] {
  [buffer.size, buffer.alignment, buffer.first, buffer.last]
}

// The width of each column, with the gap before it.
type Widths { name: Int, place: Int, numbers: [Int; 4] }

// Lays the table out as `unicode.format_table` would, without making a text for each number.
fn offset_table(buffers: [Buffer], plan: Plan, base: Base?) -> Text {
  widths = measure(buffers, plan, base)
  var table = "buffer".pad_end(widths.name)
  table.add(place_title(base).pad_start(widths.place))
  for column, title in number_titles { table.add(title.pad_start(widths.numbers[column])) }
  table.add("  overwrites\n")

  blanks = " ".repeat(widths.name + widths.place + widths.numbers.sum())
  for id, buffer in buffers {
    table.add(buffer.name)
    table.add(blanks[..widths.name - display_width(buffer.name)])
    add_place(edit table, plan.offsets[id], base, widths.place, blanks)
    for column, number in numbers(buffer) {
      add_number(edit table, number, widths.numbers[column], blanks)
    }

    if plan.input_under(buffers, id) is some(input) { table.add("  {buffers[input].name}") }
    table.push('\n')
  }

  table
}

fn measure(buffers: [Buffer], plan: Plan, base: Base?) -> Widths {
  var name_width = "buffer".size, highest_offset: ByteCount = 0, largest = [0; 4]
  for id, buffer in buffers {
    name_width = max(name_width, display_width(buffer.name))
    highest_offset = max(highest_offset, plan.offsets[id])
    for column, number in numbers(buffer) { largest[column] = max(largest[column], number) }
  }

  var number_widths = [0; 4]
  for column, title in number_titles {
    number_widths[column] = column_width(title, digit_count(largest[column]))
  }

  place_width = column_width(place_title(base), place_size(highest_offset, base))
  Widths { name: name_width, place: place_width, numbers: number_widths }
}

fn column_width(title: Str, widest_cell: Int) -> Int { column_gap + max(title.size, widest_cell) }

fn place_title(base: Base?) -> Str {
  if base is none { "offset" } else { "address" }
}

fn place_size(offset: ByteCount, base: Base?) -> Int {
  match base {
    some(start) => start.address_text(offset).size
    none => digit_count(offset)
  }
}

fn add_place(edit table: Text, offset: ByteCount, base: Base?, width: Int, blanks: Str) {
  match base {
    some(start) => table.add(start.address_text(offset).pad_start(width))
    none => add_number(edit table, offset, width, blanks)
  }
}

// `blanks` has at least `width` spaces.
inline fn add_number(edit table: Text, number: Int, width: Int, blanks: Str) {
  table.add(blanks[..width - digit_count(number)])
  table.add_int(number)
}

// A name has no control characters.
fn display_width(name: Str) -> Int {
  if name.bytes.is_ascii() { name.size } else { unicode.display_width(name) }
}

const powers_of_ten = List.filled_by(19, exponent => Int(10).pow(exponent))

// A bit is worth a little over 1233/4096 of a digit.
fn digit_count(number: Int) -> Int {
  claim result == "{number}".size

  at_least = u64(number).bit_width() * 1233 / 4096
  max(1, at_least + Int(number >= powers_of_ten[at_least]))
}

fn attempt_table(outcome: Outcome) -> Text {
  var rows: List<List<Text>> = [["tried", "bytes"]]
  for attempt in outcome.attempts { rows.push([attempt.method, "{attempt.plan.size}"]) }
  unicode.format_table(rows, [:left, :right])
}

fn summary(buffers: [Buffer], outcome: Outcome) -> Text {
  size = outcome.chosen.plan.size
  source = match outcome.bound.source {
    :step(step) => "step {step}"
    :pinned(id) => "the end of {buffers[id].name}"
  }

  """
    lower bound: {bytes(outcome.lower_bound())}, at {source}
    plan: {bytes(size)} ({outcome.chosen.method}), {verdict(outcome)}

    """
}

fn verdict(outcome: Outcome) -> Text {
  claim (result == "optimal") == outcome.is_optimal()

  if outcome.is_optimal() { return "optimal" }
  excess = outcome.chosen.plan.size - outcome.lower_bound()
  "{bytes(excess)} ({percent(excess, outcome.lower_bound())}) above the bound"
}

fn fit_lines(buffers: [Buffer], outcome: Outcome, region: ByteCount) -> Text {
  var text = match outcome.fit_in(region) {
    :yes(spare) => return "fit: yes, with {bytes(spare)} to spare\n"
    :impossible(over) => "fit: impossible, the bound is {bytes(over)} over\n"
    :not_found(over) => "fit: not found, the plan is {bytes(over)} over\n"
  }

  if outcome.bound.source is :step(step) { text.add(alive_line(buffers, step)) }
  text
}

// Shows what to shrink. The largest comes first, and equal sizes stay in the order of the list.
fn alive_line(buffers: [Buffer], step: Step) -> Text {
  alive = buffers.filter(buffer => buffer.first <= step <= buffer.last)
  entries = alive.sorted_by(buffer => -buffer.size).map(buffer => "{buffer.name} {buffer.size}")
  "alive at step {step}: {entries.join(", ")}\n"
}

// Rounds up, so that a plan that misses the bound never shows 0.00%.
fn percent(part: Int, whole: Int) -> Text {
  hundredths = (i128(part) * 10_000 + whole - 1) / whole
  "{hundredths / 100}.{Int(hundredths % 100).zero_pad(2)}%"
}

fn bytes(count: i128) -> Text {
  if count == 1 { "1 byte" } else { "{count} bytes" }
}

expect percent(1, 4) == "25.00%" and percent(1, 1 << 60) == "0.01%" and percent(3, 2) == "150.00%"

expect of_damage(reader.parse("a 8 1 0 3").buffers, Damage { id: 0, step: 3, address: 5 })
  == "the run failed: a had lost its byte at offset 5 by step 3"
