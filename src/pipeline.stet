// A pipeline's buffers, and the list that they're read from. It has a line for each buffer:
//
//   NAME SIZE ALIGNMENT FIRST LAST [at OFFSET] [overwrites INPUT...]
//
// A # starts a comment.
import ./pins

// No plan is larger than all sizes and alignments together, on top of the highest pinned offset.
// Keeping that total under this limit leaves room to add a few offsets and sizes in an Int.
pub const max_bytes = 1 << 60

pub type ByteCount = Int where 0 <= it <= max_bytes
pub type Alignment = Int where 1 <= it <= max_bytes
pub type Step = Int where it >= 0

// A buffer's position in the list.
pub type Id = Size

// A buffer is alive from its first step to its last, including both.
pub data Buffer {
  name: Text,
  size: ByteCount,
  alignment: Alignment,
  first: Step,
  last: Step,
  pin: ByteCount? = none,     // The offset that it must have.
  overwrites: List<Id> = [],  // The inputs that it may overwrite.
} where first <= last and (size > 0 or (pin else 0) == 0)

// A life, with time counted in buffers: `from` of them start before it, and `to` before it's over.
// So two buffers share a step exactly when their spans overlap.
pub data Span { from: Size, to: Size }

pub type Pipeline {
  pub readonly buffers: List<Buffer>,
  pub readonly by_first: List<Id>,
  pub readonly by_last: List<Id>,
  pub readonly spans: List<Span>,
}
  claim every output in @buffers {
    every input in output.overwrites { can_be_input(@buffers, input, output.first) }
  }
  claim pins.get_along(@buffers)
  // Each order has every buffer once, earliest first.
  claim has_each_once(@by_first, @buffers.size) and has_each_once(@by_last, @buffers.size)
  claim is_in_order(@by_first, id => @buffers[id].first)
  claim is_in_order(@by_last, id => @buffers[id].last)
  // A span counts the buffers that start before its own, and those that start by its last step.
  claim @spans.size == @buffers.size
  claim every id, span in @spans {
    start_by(@buffers, @by_first, span.from, @buffers[id].first - 1)
      and start_by(@buffers, @by_first, span.to, @buffers[id].last)
  }

pub spec fn has_each_once(ids: [Id], count: Int) -> Bool {
  ids.size == count
    and (every id in ids { id < count })
    and (every id in 0..count { ids.has(id) })
    and is_permutation(ids, range_list(0, count))
}

pub spec fn is_in_order(ids: [Id], key: fn(Id) -> Int) -> Bool {
  every later in 0..ids.size {
    every earlier in 0..later { key(ids[earlier]) <= key(ids[later]) }
  }
}

// Whether the buffers that start by this step are exactly the first `count` of the order.
pub spec fn start_by(buffers: [Buffer], order: [Id], count: Int, step: Int) -> Bool {
  count <= order.size
    and every position, id in order { (position < count) == (buffers[id].first <= step) }
}

// An input that may be overwritten ends at its output's first step, and no buffer is both such an
// input and such an output at one step.
pub spec fn can_be_input(buffers: [Buffer], id: Id, step: Int) -> Bool {
  id < buffers.size
    and buffers[id].last == step
    and (buffers[id].first < step or buffers[id].overwrites.is_empty())
}

// Two buffers share a step exactly when their spans overlap.
pub proof fn spans_overlap_when_lives_do(pipeline: Pipeline, a: Id, b: Id) {
  require a < pipeline.buffers.size, b < pipeline.buffers.size
  claim (pipeline.spans[a].from < pipeline.spans[b].to)
    == (pipeline.buffers[a].first <= pipeline.buffers[b].last)
}

fn Pipeline.new(take buffers: List<Buffer>) -> Pipeline {
  proved require every output in buffers {
    every input in output.overwrites { can_be_input(buffers, input, output.first) }
  }

  proved require pins.get_along(buffers)

  by_first = ids_by(buffers, buffer => buffer.first)
  by_last = ids_by(buffers, buffer => buffer.last)
  var spans = List.filled(buffers.size, Span { from: 0, to: 0 }), from: Size = 0, to: Size = 0
  for position, id in by_first {
    invariant from <= max(position - 1, 0)
    invariant position == 0
      or start_by(buffers, by_first, from, buffers[by_first[position - 1]].first - 1)
    invariant every done in by_first[..position] {
      start_by(buffers, by_first, spans[done].from, buffers[done].first - 1)
    }

    if buffers[by_first[from]].first < buffers[id].first { from = position }
    spans[id].from = from
  }

  for position, id in by_last {
    invariant to <= buffers.size
    invariant to == 0
      or (position > 0 and buffers[by_first[to - 1]].first <= buffers[by_last[position - 1]].last)
    invariant every other, span in spans {
      start_by(buffers, by_first, span.from, buffers[other].first - 1)
    }

    invariant every done in by_last[..position] {
      start_by(buffers, by_first, spans[done].to, buffers[done].last)
    }

    while to < buffers.size and buffers[by_first[to]].first <= buffers[id].last { to += 1 }
    spans[id].to = to
  }

  Pipeline { buffers, by_first, by_last, spans }
}

pub fn Pipeline.pin_count(self) -> Int { @buffers.count(buffer => buffer.pin is not none) }

// Whether no pinned buffer ends above this.
pub fn Pipeline.pins_end_by(self, limit: Int) -> Bool {
  @buffers.all(buffer => not (buffer.pin is some(offset) and offset + buffer.size > limit))
}

// Returns the buffers' ids, smallest key first. Ties stay in the order of the list.
pub fn ids_by(buffers: [Buffer], key: fn(Buffer) -> Int) -> List<Id> {
  claim has_each_once(result, buffers.size)
  claim is_in_order(result, id => key(buffers[id]))

  var ids = List.filled_by(buffers.size, id => Size(id))
  ids.sort_by_int(id => key(buffers[id]))
  ids
}

pub data InvalidLine { line_number: Int, problem: Problem }

pub type Problem =
  | not_utf8
  | inner_carriage_return
  | break_in_comment(Char)
  | wrong_shape
  | unprintable_name
  | bad_number(field: Text, low: Int, high: Int)
  | ends_before_it_starts
  | misaligned_pin(offset: Int, alignment: Int)
  | empty_pinned_elsewhere
  | too_many_bytes
  | too_many_bytes_with_pin
  | repeated_name(Text)
  | unknown_input(Text)
  | input_ends_elsewhere(name: Text, last: Step, first: Step)
  | input_is_output(Text)
  | pins_overlap(later: Text, earlier: Text, step: Step)

pub fn Problem.message(self) -> Text {
  match self {
    :not_utf8 => "the line isn't UTF-8"
    :inner_carriage_return => "lines must end in LF or CR LF, and not in CR alone"
    :break_in_comment(c) => {
      code = Int(c).hex(4).upper_ascii()
      "a word follows U+{code} in a comment, but lines must end in LF or CR LF"
    }
    :wrong_shape => "expected NAME SIZE ALIGNMENT FIRST LAST [at OFFSET] [overwrites INPUT...]"
    :unprintable_name => "the name has a control character"
    :bad_number(field, low, high) => "the {field} must be a whole number from {low} to {high}"
    :ends_before_it_starts => "the last step is before the first"
    :misaligned_pin(offset, alignment) =>
      "the offset {offset} isn't a multiple of the alignment {alignment}"
    :empty_pinned_elsewhere => "a buffer of size 0 can only be pinned at 0"
    :too_many_bytes => "the sizes and alignments add up to more than {max_bytes} bytes"
    :too_many_bytes_with_pin => "the sizes and alignments add up to more than {max_bytes} bytes with the highest pinned offset"
    :repeated_name(name) => "there's already a buffer named {name}"
    :unknown_input(name) => "there's no buffer named {name}"
    :input_ends_elsewhere(name, last, first) =>
      "can't overwrite {name} at step {first}, because its last step is {last}"
    :input_is_output(name) => "can't overwrite {name}, which is an output of the same step"
    :pins_overlap(later, earlier, step) => "{later} overlaps {earlier} at step {step}"
  }
}

const byte_order_mark: [u8] = [0xEF, 0xBB, 0xBF]
const shortest_line = "a 0 1 0 0\n"

// A buffer whose inputs haven't been looked up yet, since they may be listed after it.
type Output { id: Id, line_number: Int, inputs: Str }

// What a line says. `inputs` is empty, or has the words after "overwrites".
type Entry { name: Str, buffer: Buffer, inputs: Str }

pub fn parse(list: [u8]) -> Pipeline fails InvalidLine {
  var buffers = List<Buffer>(), outputs = List<Output>(), ids = Map<Str, Id>()
  var pin_lines = Map<Id, Int>()
  most_buffers = min(list.count(byte => byte == '\n'), list.size / shortest_line.size) + 1
  buffers.reserve(most_buffers)
  ids.reserve(most_buffers)

  var line_number = 0, total_bytes = 0, highest_pin = 0
  for line in (list.strip_prefix(byte_order_mark) else list).split('\n') {
    line_number += 1
    parsed = parse_line(line) catch problem { fail InvalidLine { line_number, problem } }
    Entry { name, buffer, inputs } = take (parsed else continue)
    id = buffers.size
    if ids.get_or_insert(name, id) != id {
      fail InvalidLine { line_number, problem: :repeated_name(name) }
    }

    total_bytes += buffer.size + buffer.alignment
    if total_bytes > max_bytes { fail InvalidLine { line_number, problem: :too_many_bytes } }

    highest_pin = max(highest_pin, buffer.pin else 0)
    if total_bytes + highest_pin > max_bytes {
      fail InvalidLine { line_number, problem: :too_many_bytes_with_pin }
    }

    if not inputs.is_empty() { outputs.push(Output { id, line_number, inputs }) }
    if buffer.pin is not none { pin_lines[id] = line_number }
    buffers.push(buffer)
  }

  var is_output = List.filled(buffers.size, false)
  for at, output in outputs {
    invariant every earlier in outputs[..at] { is_output.get(earlier.id) == true }

    is_output[output.id] = true
  }

  for output in outputs {
    invariant every id, buffer in buffers { is_output[id] or buffer.overwrites.is_empty() }
    invariant every buffer in buffers {
      every input in buffer.overwrites { is_ready(buffers, is_output, input, buffer.first) }
    }

    buffers[output.id].overwrites = find_inputs(output, buffers, ids, is_output) catch problem {
      fail InvalidLine { line_number: output.line_number, problem }
    }
  }

  if pins.find_overlap(buffers) is some(found) {
    fail InvalidLine {
      line_number: pin_lines.get(found.later) else panic("only pinned buffers overlap"),
      problem: :pins_overlap(buffers[found.later].name, buffers[found.earlier].name, found.step),
    }
  }

  Pipeline(buffers)
}

// Returns none if the line is blank or only has a comment.
fn parse_line(line: [u8]) -> Entry? fails Problem {
  claim if succeeds and result is some(entry) { entry.buffer.overwrites.is_empty() }

  (fields, comment) = line.cut('#')
  var rest = fields.utf8() else fail :not_utf8

  // An editor would show several lines here, and a comment on one mustn't hide the rest.
  if line.trim().has('\r') { fail :inner_carriage_return }
  if comment is some(text) and break_before_word(text) is some(c) { fail :break_in_comment(c) }

  name = take_word(edit rest)
  if name.is_empty() { return none }

  size_word = take_word(edit rest)
  alignment_word = take_word(edit rest)
  first_word = take_word(edit rest)
  last_word = take_word(edit rest)
  var keyword = take_word(edit rest), pin_word: Str? = none
  if keyword == "at" {
    pin_word = take_word(edit rest)
    keyword = take_word(edit rest)
  }

  inputs = rest.trim()
  if last_word.is_empty() or pin_word == "" { fail :wrong_shape }
  if not keyword.is_empty() and (keyword != "overwrites" or inputs.is_empty()) { fail :wrong_shape }

  for c in name.chars {
    if c.is_unsafe_to_print() { fail :unprintable_name }
  }

  size = parse_number(size_word, "size", 0, max_bytes)
  alignment = parse_number(alignment_word, "alignment", 1, max_bytes)
  first = parse_number(first_word, "first step", 0, Int.max_value())
  last = parse_number(last_word, "last step", 0, Int.max_value())
  if last < first { fail :ends_before_it_starts }

  pin = pin_word.map(word => parse_pin(word, size, alignment))
  Entry { name, buffer: Buffer { name, size, alignment, first, last, pin }, inputs }
}

// Returns the first character at which some editors would start a new line, if a word follows it.
// A comment needn't be UTF-8.
fn break_before_word(comment: [u8]) -> Char? {
  var first_break: Char? = none
  for c in comment.utf8_lossy().chars {
    match c {
      '\u{B}' | '\u{C}' | '\u{85}' | '\u{2028}' | '\u{2029}' => first_break = first_break else c
      ' ' | '\t' | '\r' => {}
      else => if first_break is not none { return first_break }
    }
  }

  none
}

fn parse_pin(word: Str, size: Int, alignment: Int) -> ByteCount fails Problem {
  offset = parse_number(word, "offset", 0, max_bytes)
  if offset % alignment != 0 { fail :misaligned_pin(offset, alignment) }
  if size == 0 and offset != 0 { fail :empty_pinned_elsewhere }
  offset
}

// Returns an empty word if there are no more.
inline fn take_word(edit rest: Str) -> Str {
  text = rest.trim_start()
  var end = 0
  while end < text.size and not text[end].is_space() { end += 1 }
  rest = text[end..]
  text[..end]
}

fn parse_number(word: Str, field: Str, low: Int, high: Int) -> Int fails Problem {
  if word.parse_digits(10) is some(number) and low <= number <= high { return number }
  fail :bad_number(field, low, high)
}

// Returns the inputs that the output may overwrite, sorted and without repeats.
fn find_inputs(output: Output, buffers: [Buffer], ids: Map<Str, Id>, is_output: [Bool]) -> List<Id>
    fails Problem {
  claim if succeeds {
    every id in result { is_ready(buffers, is_output, id, buffers[output.id].first) }
  }

  step = buffers[output.id].first
  var found = List<Id>()
  for name in output.inputs.words() {
    invariant every id in found { is_ready(buffers, is_output, id, step) }

    id = ids.get(name) else fail :unknown_input(name)
    input = buffers[id]
    if input.last != step { fail :input_ends_elsewhere(name, input.last, step) }
    if input.first == step and is_output[id] { fail :input_is_output(name) }
    found.push(id)
  }

  found.sort()
  found.dedup()
  found
}

// What `can_be_input` will say once every output has been given its inputs.
spec fn is_ready(buffers: [Buffer], is_output: [Bool], id: Id, step: Int) -> Bool {
  id < buffers.size
    and buffers[id].last == step
    and (buffers[id].first < step or is_output.get(id) == false)
}
