// The mistakes that a line of a list can have, and the message for each.
import ./pipeline { Step, max_bytes }

pub data InvalidLine { line_number: Int, problem: Problem }

pub type Problem =
  | not_utf8
  | inner_carriage_return
  | break_in_comment(Char)
  | wrong_shape
  | unprintable_name
  | bad_number(field: Text, low: Int, high: Int)
  | ends_before_it_starts
  | misaligned_pin(offset: Int, alignment: Int)
  | empty_pinned_elsewhere
  | too_many_bytes
  | too_many_bytes_with_pin
  | repeated_name(Text)
  | unknown_input(Text)
  | input_ends_elsewhere(name: Text, last: Step, first: Step)
  | input_is_output(Text)
  | pins_overlap(later: Text, earlier: Text, step: Step)

pub fn Problem.message(self) -> Text {
  match self {
    :not_utf8 => "the line isn't UTF-8"
    :inner_carriage_return => "lines must end in LF or CR LF, and not in CR alone"
    :break_in_comment(c) => {
      code = Int(c).hex(4).upper_ascii()
      "a word follows U+{code} in a comment, but lines must end in LF or CR LF"
    }
    :wrong_shape => "expected NAME SIZE ALIGNMENT FIRST LAST [at OFFSET] [overwrites INPUT...]"
    :unprintable_name => "the name has a control character"
    :bad_number(field, low, high) => "the {field} must be a whole number from {low} to {high}"
    :ends_before_it_starts => "the last step is before the first"
    :misaligned_pin(offset, alignment) =>
      "the offset {offset} isn't a multiple of the alignment {alignment}"
    :empty_pinned_elsewhere => "a buffer of size 0 can only be pinned at 0"
    :too_many_bytes => "the sizes and alignments add up to more than {max_bytes} bytes"
    :too_many_bytes_with_pin => "the sizes and alignments add up to more than {max_bytes} bytes with the highest pinned offset"
    :repeated_name(name) => "there's already a buffer named {name}"
    :unknown_input(name) => "there's no buffer named {name}"
    :input_ends_elsewhere(name, last, first) =>
      "can't overwrite {name} at step {first}, because its last step is {last}"
    :input_is_output(name) => "can't overwrite {name}, which is an output of the same step"
    :pins_overlap(later, earlier, step) => "{later} overlaps {earlier} at step {step}"
  }
}
