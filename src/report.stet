// The text that the command prints.
import unicode
import ./pipeline { Buffer }
import ./plan { Plan }
import ./planner { Outcome }

pub fn of_outcome(buffers: [Buffer], outcome: Outcome) -> Text {
  "{offset_table(buffers, outcome.chosen.plan)}\n{attempt_table(outcome)}\n{summary(outcome)}"
}

fn offset_table(buffers: [Buffer], plan: Plan) -> Text {
  var rows: List<List<Text>> = [
    ["buffer", "offset", "size", "align", "first", "last", "overwrites"],
  ]
  for id, buffer in buffers {
    offset = plan.offsets[id]
    var row: List<Text> = [buffer.name]
    for number in [offset, buffer.size, buffer.alignment, buffer.first, buffer.last] {
      row.push("{number}")
    }

    if plan.input_under(buffers, id) is some(input) { row.push(buffers[input].name) }
    rows.push(row)
  }

  unicode.format_table(rows, [:left, :right, :right, :right, :right, :right, :left])
}

fn attempt_table(outcome: Outcome) -> Text {
  var rows: List<List<Text>> = [["tried", "bytes"]]
  for attempt in outcome.attempts { rows.push([attempt.method, "{attempt.plan.size}"]) }
  unicode.format_table(rows, [:left, :right])
}

fn summary(outcome: Outcome) -> Text {
  size = outcome.chosen.plan.size
  source = if outcome.busiest is some(load) { ", at step {load.step}" } else { "" }
  verdict = if outcome.is_optimal() {
    "optimal"
  } else {
    excess = size - outcome.lower_bound()
    "{bytes(excess)} ({percent(excess, outcome.lower_bound())}) above the bound"
  }

  """
    lower bound: {bytes(outcome.lower_bound())}{source}
    plan: {bytes(size)} ({outcome.chosen.method}), {verdict}

    """
}

// Rounds up, so that a plan that misses the bound never shows 0.00%.
fn percent(part: Int, whole: Int) -> Text {
  hundredths = (i128(part) * 10_000 + whole - 1) / whole
  "{hundredths / 100}.{Int(hundredths % 100).zero_pad(2)}%"
}

fn bytes(count: i128) -> Text {
  if count == 1 { "1 byte" } else { "{count} bytes" }
}

expect percent(1, 4) == "25.00%" and percent(1, 1 << 60) == "0.01%" and percent(3, 2) == "150.00%"
