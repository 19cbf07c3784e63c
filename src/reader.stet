// Reads a pipeline from its list, which has a line for each buffer:
//
//   NAME SIZE ALIGNMENT FIRST LAST [at OFFSET] [overwrites INPUT...]
//
// A # starts a comment.
import ./mistakes { InvalidLine, Problem }
import ./pins
import ./pipeline { Buffer, ByteCount, Id, Pipeline, max_bytes }

const byte_order_mark: [u8] = [0xEF, 0xBB, 0xBF]
const shortest_line = "a 0 1 0 0\n"

// A buffer whose inputs haven't been looked up yet, since they may be listed after it.
type Output { id: Id, line_number: Int, inputs: Str }

// What a line says. `inputs` is empty, or has the words after "overwrites".
type Entry { name: Str, buffer: Buffer, inputs: Str }

// The lines that have been read so far. None of the buffers has its inputs yet.
type Listing {
  buffers: List<Buffer> = [],
  ids: Map<Str, Id> = Map(),
  outputs: List<Output> = [],
  pin_lines: Map<Id, Int> = Map(),
  totals: Totals = Totals {},
}

// What counts toward `max_bytes`: all sizes and alignments, and the highest pinned offset.
type Totals { bytes: Int = 0, highest_pin: Int = 0 }

// Each step covers the whole list before the next begins, which decides the mistake that's named.
pub fn parse(list: [u8]) -> Pipeline fails InvalidLine {
  var listing = read_lines(list)
  resolve_inputs(edit listing.buffers, listing.outputs, listing.ids)
  check_pins(listing.buffers, listing.pin_lines)
  Pipeline(take listing.buffers)
}

fn read_lines(list: [u8]) -> Listing fails InvalidLine {
  claim if succeeds { have_no_inputs(result.buffers) }

  var listing = Listing {}, line_number = 0
  most_buffers = min(list.count(byte => byte == '\n'), list.size / shortest_line.size) + 1
  listing.buffers.reserve(most_buffers)
  listing.ids.reserve(most_buffers)

  for line in (list.strip_prefix(byte_order_mark) else list).split('\n') {
    line_number += 1
    parsed = parse_line(line) catch problem { fail InvalidLine { line_number, problem } }
    entry = take (parsed else continue)
    listing.add(entry, line_number) catch problem { fail InvalidLine { line_number, problem } }
  }

  listing
}

spec fn have_no_inputs(buffers: [Buffer]) -> Bool {
  every buffer in buffers { buffer.overwrites.is_empty() }
}

fn Listing.add(edit self, take entry: Entry, line_number: Int) fails Problem {
  proved require have_no_inputs(@buffers) and entry.buffer.overwrites.is_empty()
  claim have_no_inputs(@buffers)

  Entry { name, buffer, inputs } = take entry
  id = @buffers.size
  if @ids.get_or_insert(name, id) != id { fail :repeated_name(name) }
  @totals.add(buffer)

  if not inputs.is_empty() { @outputs.push(Output { id, line_number, inputs }) }
  if buffer.pin is not none { @pin_lines[id] = line_number }
  @buffers.push(buffer)
}

fn Totals.add(edit self, buffer: Buffer) fails Problem {
  @bytes += buffer.size + buffer.alignment
  if @bytes > max_bytes { fail :too_many_bytes }

  @highest_pin = max(@highest_pin, buffer.pin else 0)
  if @bytes + @highest_pin > max_bytes { fail :too_many_bytes_with_pin }
}

// Returns none if the line is blank or only has a comment.
fn parse_line(line: [u8]) -> Entry? fails Problem {
  claim if succeeds and result is some(entry) { entry.buffer.overwrites.is_empty() }

  (fields, comment) = line.cut('#')
  var rest = fields.utf8() else fail :not_utf8
  check_breaks(line, comment)

  name = take_word(edit rest)
  if name.is_empty() { return none }

  size_word = take_word(edit rest)
  alignment_word = take_word(edit rest)
  first_word = take_word(edit rest)
  last_word = take_word(edit rest)
  var keyword = take_word(edit rest), pin_word: Str? = none
  if keyword == "at" {
    pin_word = take_word(edit rest)
    keyword = take_word(edit rest)
  }

  inputs = rest.trim()
  if last_word.is_empty() or pin_word == "" { fail :wrong_shape }
  if not keyword.is_empty() and (keyword != "overwrites" or inputs.is_empty()) { fail :wrong_shape }

  for c in name.chars {
    if c.is_unsafe_to_print() { fail :unprintable_name }
  }

  size = parse_number(size_word, "size", 0, max_bytes)
  alignment = parse_number(alignment_word, "alignment", 1, max_bytes)
  first = parse_number(first_word, "first step", 0, Int.max_value())
  last = parse_number(last_word, "last step", 0, Int.max_value())
  if last < first { fail :ends_before_it_starts }

  pin = pin_word.map(word => parse_pin(word, size, alignment))
  Entry { name, buffer: Buffer { name, size, alignment, first, last, pin }, inputs }
}

// Some editors start a new line at characters that don't end one here, so a comment could hide what
// they show as the next line. There are two kinds, each with its own rule and message:
//
// - A CR may be the line ending of the whole file. It's refused between any two words of the line,
//   even outside a comment, and only ASCII whitespace isn't a word.
// - The other breaks are only looked for in the comment, and are refused if a word follows. More
//   breaks aren't a word there, even those that aren't ASCII whitespace.
fn check_breaks(line: [u8], comment: [u8]?) fails Problem {
  if line.trim().has('\r') { fail :inner_carriage_return }
  if comment is some(text) and break_before_word(text) is some(c) { fail :break_in_comment(c) }
}

// Returns the comment's first break other than a CR, if a word follows it. A comment needn't be
// UTF-8.
fn break_before_word(comment: [u8]) -> Char? {
  var first_break: Char? = none
  for c in comment.utf8_lossy().chars {
    match c {
      '\u{B}' | '\u{C}' | '\u{85}' | '\u{2028}' | '\u{2029}' => first_break = first_break else c
      ' ' | '\t' | '\r' => {}
      else => if first_break is not none { return first_break }
    }
  }

  none
}

fn parse_pin(word: Str, size: Int, alignment: Int) -> ByteCount fails Problem {
  offset = parse_number(word, "offset", 0, max_bytes)
  if offset % alignment != 0 { fail :misaligned_pin(offset, alignment) }
  if size == 0 and offset != 0 { fail :empty_pinned_elsewhere }
  offset
}

// Returns an empty word if there are no more.
inline fn take_word(edit rest: Str) -> Str {
  text = rest.trim_start()
  var end = 0
  while end < text.size and not text[end].is_space() { end += 1 }
  rest = text[end..]
  text[..end]
}

fn parse_number(word: Str, field: Str, low: Int, high: Int) -> Int fails Problem {
  if word.parse_digits(10) is some(number) and low <= number <= high { return number }
  fail :bad_number(field, low, high)
}

// Gives each output the inputs that its line names.
fn resolve_inputs(edit buffers: List<Buffer>, outputs: [Output], ids: Map<Str, Id>)
    fails InvalidLine {
  proved require have_no_inputs(buffers)
  claim if succeeds {
    every output in buffers {
      every input in output.overwrites { pipeline.can_be_input(buffers, input, output.first) }
    }
  }

  var is_output = List.filled(buffers.size, false)
  for at, output in outputs {
    invariant every earlier in outputs[..at] { is_output.get(earlier.id) == true }

    is_output[output.id] = true
  }

  for output in outputs {
    invariant every id, buffer in buffers { is_output[id] or buffer.overwrites.is_empty() }
    invariant every buffer in buffers {
      every input in buffer.overwrites { is_ready(buffers, is_output, input, buffer.first) }
    }

    buffers[output.id].overwrites = find_inputs(output, buffers, ids, is_output) catch problem {
      fail InvalidLine { line_number: output.line_number, problem }
    }
  }
}

// Returns the inputs that the output may overwrite, sorted and without repeats.
fn find_inputs(output: Output, buffers: [Buffer], ids: Map<Str, Id>, is_output: [Bool]) -> List<Id>
    fails Problem {
  claim if succeeds {
    every id in result { is_ready(buffers, is_output, id, buffers[output.id].first) }
  }

  step = buffers[output.id].first
  var found = List<Id>()
  for name in output.inputs.words() {
    invariant every id in found { is_ready(buffers, is_output, id, step) }

    id = ids.get(name) else fail :unknown_input(name)
    input = buffers[id]
    if input.last != step { fail :input_ends_elsewhere(name, input.last, step) }
    if input.first == step and is_output[id] { fail :input_is_output(name) }
    found.push(id)
  }

  found.sort()
  found.dedup()
  found
}

// What `can_be_input` will say once every output has been given its inputs.
spec fn is_ready(buffers: [Buffer], is_output: [Bool], id: Id, step: Int) -> Bool {
  id < buffers.size
    and buffers[id].last == step
    and (buffers[id].first < step or is_output.get(id) == false)
}

fn check_pins(buffers: [Buffer], pin_lines: Map<Id, Int>) fails InvalidLine {
  claim succeeds == pins.get_along(buffers)

  found = pins.find_overlap(buffers) else return
  fail InvalidLine {
    line_number: pin_lines.get(found.later) else panic("only pinned buffers overlap"),
    problem: :pins_overlap(buffers[found.later].name, buffers[found.earlier].name, found.step),
  }
}
