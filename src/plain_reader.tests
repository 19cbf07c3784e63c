// The plain version of reading a list, which copies every word.
import ./mistakes { InvalidLine, Problem }
import ./pipeline { Buffer, Id, max_bytes }
import ./plain_rules

const byte_order_mark: [u8] = [0xEF, 0xBB, 0xBF]

// A line whose inputs haven't been looked up yet, since they may be listed after it.
type Entry { line_number: Int, buffer: Buffer, inputs: List<Text> }

pub fn parse(list: [u8]) -> List<Buffer> fails InvalidLine {
  var entries = List<Entry>(), ids = Map<Text, Id>(), total_bytes = 0
  for index, line in (list.strip_prefix(byte_order_mark) else list).lines() {
    line_number = index + 1
    parsed = parse_line(line, line_number) catch problem {
      fail InvalidLine { line_number, problem }
    }

    entry = parsed else continue
    name = entry.buffer.name
    if ids.has(name) {
      fail InvalidLine { line_number, problem: :repeated_name(name) }
    }

    total_bytes += entry.buffer.size + entry.buffer.alignment
    if total_bytes > max_bytes { fail InvalidLine { line_number, problem: :too_many_bytes } }

    ids[name] = entries.size
    entries.push(entry)
    if entries.any(other => total_bytes + (other.buffer.pin else 0) > max_bytes) {
      fail InvalidLine { line_number, problem: :too_many_bytes_with_pin }
    }
  }

  buffers = entries.map(entry => {
    overwrites = find_inputs(entry, entries, ids) catch problem {
      fail InvalidLine { line_number: entry.line_number, problem }
    }

    Buffer { ..entry.buffer, overwrites }
  })

  check_pins(buffers, entries)
  buffers
}

// Any overlapping pair may be named. This looks at them in the order that the program does.
fn check_pins(buffers: [Buffer], entries: [Entry]) fails InvalidLine {
  ids = List.filled_by(buffers.size, id => id).sorted_by(id => buffers[id].first)
  for rank, a in ids {
    for b in ids[rank + 1..] {
      (some(a_offset), some(b_offset)) = (buffers[a].pin, buffers[b].pin) else continue
      if not plain_rules.clash(buffers, a, a_offset, b, b_offset) { continue }

      (later, earlier) = (entries[max(a, b)], entries[min(a, b)])
      step = max(later.buffer.first, earlier.buffer.first)
      problem = Problem.pins_overlap(later.buffer.name, earlier.buffer.name, step)
      fail InvalidLine { line_number: later.line_number, problem }
    }
  }
}

// Returns none if the line is blank or only has a comment.
fn parse_line(line: [u8], line_number: Int) -> Entry? fails Problem {
  text = line.cut('#').0.utf8() else fail :not_utf8
  shown_lines = line.split('\r').filter(part => not part.trim().is_empty())
  if shown_lines.size > 1 { fail :inner_carriage_return }
  if line.cut('#').1 is some(comment) { check_comment(comment) }

  words = text.words().list()
  if words.is_empty() { return none }

  is_pinned = words.get(5) == "at"
  fixed_words = if is_pinned { 7 } else { 5 }
  if words.size < fixed_words or words.size == fixed_words + 1 { fail :wrong_shape }
  if words.size > fixed_words and words[fixed_words] != "overwrites" { fail :wrong_shape }

  name = words[0]
  if name.char_list().any(c => c.is_unsafe_to_print()) { fail :unprintable_name }
  size = parse_number(words[1], "size", 0, max_bytes)
  alignment = parse_number(words[2], "alignment", 1, max_bytes)
  first = parse_number(words[3], "first step", 0, Int.max_value())
  last = parse_number(words[4], "last step", 0, Int.max_value())
  if last < first { fail :ends_before_it_starts }

  var buffer = Buffer { name, size, alignment, first, last }
  if is_pinned {
    offset = parse_number(words[6], "offset", 0, max_bytes)
    if offset / alignment * alignment != offset { fail :misaligned_pin(offset, alignment) }
    if size == 0 and offset > 0 { fail :empty_pinned_elsewhere }
    buffer.pin = offset
  }

  var inputs = List<Text>()
  for at in fixed_words + 1..words.size { inputs.push(words[at]) }
  Entry { line_number, buffer, inputs }
}

const breaks: [Char] = ['\u{2028}', '\u{2029}', '\u{85}', '\u{C}', '\u{B}']

fn check_comment(comment: [u8]) fails Problem {
  for at in 0..comment.size {
    found = breaks.first_where(c => comment[at..].starts_with("{c}")) else continue
    var rest = copy comment[at..]
    for c in breaks { rest = rest.replace("{c}", " ") }
    if rest.words().count() > 0 { fail :break_in_comment(found) }
  }
}

fn parse_number(word: Str, field: Str, low: Int, high: Int) -> Int fails Problem {
  if word.parse_digits(10) is some(number) and low <= number <= high { return number }
  fail :bad_number(field, low, high)
}

// Returns the inputs that the entry may overwrite, sorted and without repeats.
fn find_inputs(output: Entry, entries: [Entry], ids: Map<Text, Id>) -> List<Id> fails Problem {
  step = output.buffer.first
  var found = List<Id>()
  for name in output.inputs {
    id = ids.get(name) else fail :unknown_input(name)
    input = entries[id]
    if input.buffer.last != step { fail :input_ends_elsewhere(name, input.buffer.last, step) }
    if input.buffer.first == step and not input.inputs.is_empty() { fail :input_is_output(name) }
    found.push(id)
  }

  found.sort()
  found.dedup()
  found
}
