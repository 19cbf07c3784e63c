// A pipeline's buffers, and the list that they're read from. It has a line for each buffer:
//
//   NAME SIZE ALIGNMENT FIRST LAST [overwrites INPUT...]
//
// A # starts a comment.

// No plan is larger than all sizes and alignments together. Keeping that total under this limit
// leaves room to add a few offsets and sizes in an Int.
pub const max_bytes = 1 << 60

pub type ByteCount = Int where 0 <= it <= max_bytes
pub type Alignment = Int where 1 <= it <= max_bytes
pub type Step = Int where it >= 0

// A buffer's position in the list.
pub type Id = Size

// A buffer is alive from its first step to its last, including both.
pub data Buffer {
  name: Text,
  size: ByteCount,
  alignment: Alignment,
  first: Step,
  last: Step,
  overwrites: List<Id> = [],  // The inputs that it may overwrite.
} where first <= last

// A life, with time counted in buffers: `from` of them start before it, and `to` before it's over.
// So two buffers share a step exactly when their spans overlap.
pub data Span { from: Size, to: Size }

// An input that may be overwritten ends at its output's first step, and no buffer is both such an
// input and such an output at one step.
pub type Pipeline {
  pub readonly buffers: List<Buffer>,
  pub readonly by_first: List<Id>,
  pub readonly by_last: List<Id>,
  pub readonly spans: List<Span>,
}

fn Pipeline.new(take buffers: List<Buffer>) -> Pipeline {
  by_first = ids_by(buffers, buffer => buffer.first)
  by_last = ids_by(buffers, buffer => buffer.last)
  var spans = List.filled(buffers.size, Span { from: 0, to: 0 }), from: Size = 0, to: Size = 0
  for position, id in by_first {
    if buffers[by_first[from]].first < buffers[id].first { from = position }
    spans[id].from = from
  }

  for id in by_last {
    while to < buffers.size and buffers[by_first[to]].first <= buffers[id].last { to += 1 }
    spans[id].to = to
  }

  Pipeline { buffers, by_first, by_last, spans }
}

// Returns the buffers' ids, smallest key first. Ties stay in the order of the list.
pub fn ids_by(buffers: [Buffer], key: fn(Buffer) -> Int) -> List<Id> {
  var ids = List.filled_by(buffers.size, id => Size(id))
  ids.sort_by_int(id => key(buffers[id]))
  ids
}

pub data InvalidLine { line_number: Int, problem: Problem }

pub type Problem =
  | not_utf8
  | wrong_shape
  | unprintable_name
  | bad_number(field: Text, low: Int, high: Int)
  | ends_before_it_starts
  | too_many_bytes
  | repeated_name(Text)
  | unknown_input(Text)
  | input_ends_elsewhere(name: Text, last: Step, first: Step)
  | input_is_output(Text)

pub fn Problem.message(self) -> Text {
  match self {
    :not_utf8 => "the line isn't UTF-8"
    :wrong_shape => "expected NAME SIZE ALIGNMENT FIRST LAST [overwrites INPUT...]"
    :unprintable_name => "the name has a control character"
    :bad_number(field, low, high) => "the {field} must be a whole number from {low} to {high}"
    :ends_before_it_starts => "the last step is before the first"
    :too_many_bytes => "the sizes and alignments add up to more than {max_bytes} bytes"
    :repeated_name(name) => "there's already a buffer named {name}"
    :unknown_input(name) => "there's no buffer named {name}"
    :input_ends_elsewhere(name, last, first) =>
      "can't overwrite {name} at step {first}, because its last step is {last}"
    :input_is_output(name) => "can't overwrite {name}, which is an output of the same step"
  }
}

const byte_order_mark: [u8] = [0xEF, 0xBB, 0xBF]

// A line whose inputs haven't been looked up yet, since they may be listed after it.
type Entry { line_number: Int, buffer: Buffer, inputs: List<Text> }

pub fn parse(list: [u8]) -> Pipeline fails InvalidLine {
  var entries = List<Entry>(), ids = Map<Text, Id>(), total_bytes = 0
  for index, line in (list.strip_prefix(byte_order_mark) else list).lines() {
    line_number = index + 1
    parsed = parse_line(line, line_number) catch problem {
      fail InvalidLine { line_number, problem }
    }

    entry = parsed else continue
    name = entry.buffer.name
    if ids.has(name) {
      fail InvalidLine { line_number, problem: :repeated_name(name) }
    }

    total_bytes += entry.buffer.size + entry.buffer.alignment
    if total_bytes > max_bytes { fail InvalidLine { line_number, problem: :too_many_bytes } }

    ids[name] = entries.size
    entries.push(entry)
  }

  buffers = entries.map(entry => {
    overwrites = find_inputs(entry, entries, ids) catch problem {
      fail InvalidLine { line_number: entry.line_number, problem }
    }

    Buffer { ..entry.buffer, overwrites }
  })

  Pipeline(buffers)
}

// Returns none if the line is blank or only has a comment.
fn parse_line(line: [u8], line_number: Int) -> Entry? fails Problem {
  text = line.cut('#').0.utf8() else fail :not_utf8
  words = text.words().list()
  if words.is_empty() { return none }
  if words.size < 5 or words.size == 6 { fail :wrong_shape }
  if words.size > 6 and words[5] != "overwrites" { fail :wrong_shape }

  name = words[0]
  if name.char_list().any(c => c.is_unsafe_to_print()) { fail :unprintable_name }
  size = parse_number(words[1], "size", 0, max_bytes)
  alignment = parse_number(words[2], "alignment", 1, max_bytes)
  first = parse_number(words[3], "first step", 0, Int.max_value())
  last = parse_number(words[4], "last step", 0, Int.max_value())
  if last < first { fail :ends_before_it_starts }

  var inputs = List<Text>()
  for at in 6..words.size { inputs.push(words[at]) }
  Entry { line_number, buffer: Buffer { name, size, alignment, first, last }, inputs }
}

fn parse_number(word: Str, field: Str, low: Int, high: Int) -> Int fails Problem {
  if word.parse_digits(10) is some(number) and low <= number <= high { return number }
  fail :bad_number(field, low, high)
}

// Returns the inputs that the entry may overwrite, sorted and without repeats.
fn find_inputs(output: Entry, entries: [Entry], ids: Map<Text, Id>) -> List<Id> fails Problem {
  step = output.buffer.first
  var found = List<Id>()
  for name in output.inputs {
    id = ids.get(name) else fail :unknown_input(name)
    input = entries[id]
    if input.buffer.last != step { fail :input_ends_elsewhere(name, input.buffer.last, step) }
    if input.buffer.first == step and not input.inputs.is_empty() { fail :input_is_output(name) }
    found.push(id)
  }

  found.sort()
  found.dedup()
  found
}
