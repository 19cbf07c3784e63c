// The text that the command prints.
import unicode
import ./pipeline { Buffer }
import ./plan { Plan }
import ./planner { Outcome }
import ./rehearsal { Damage }

pub fn of_outcome(buffers: [Buffer], outcome: Outcome) -> Text {
  "{offset_table(buffers, outcome.chosen.plan)}\n{attempt_table(outcome)}\n{summary(outcome)}"
}

pub fn of_run(intact_bytes: Int) -> Text {
  "run: passed, {bytes(intact_bytes)} written and read back\n"
}

pub fn of_damage(buffers: [Buffer], damage: Damage) -> Text {
  name = buffers[damage.id].name
  "the run failed: {name} had lost its byte at offset {damage.address} by step {damage.step}"
}

fn offset_table(buffers: [Buffer], plan: Plan) -> Text {
  var rows: List<List<Text>> = [
    ["buffer", "offset", "size", "align", "first", "last", "overwrites"],
  ]
  for id, buffer in buffers {
    offset = plan.offsets[id]
    var row: List<Text> = [buffer.name]
    for number in [offset, buffer.size, buffer.alignment, buffer.first, buffer.last] {
      row.push("{number}")
    }

    if plan.input_under(buffers, id) is some(input) { row.push(buffers[input].name) }
    rows.push(row)
  }

  unicode.format_table(rows, [:left, :right, :right, :right, :right, :right, :left])
}

fn attempt_table(outcome: Outcome) -> Text {
  var rows: List<List<Text>> = [["tried", "bytes"]]
  for attempt in outcome.attempts { rows.push([attempt.method, "{attempt.plan.size}"]) }
  unicode.format_table(rows, [:left, :right])
}

fn summary(outcome: Outcome) -> Text {
  size = outcome.chosen.plan.size
  source = if outcome.busiest is some(load) { ", at step {load.step}" } else { "" }
  verdict = if outcome.is_optimal() {
    "optimal"
  } else {
    excess = size - outcome.lower_bound()
    "{bytes(excess)} ({percent(excess, outcome.lower_bound())}) above the bound"
  }

  """
    lower bound: {bytes(outcome.lower_bound())}{source}
    plan: {bytes(size)} ({outcome.chosen.method}), {verdict}

    """
}

// Rounds up, so that a plan that misses the bound never shows 0.00%.
fn percent(part: Int, whole: Int) -> Text {
  hundredths = (i128(part) * 10_000 + whole - 1) / whole
  "{hundredths / 100}.{Int(hundredths % 100).zero_pad(2)}%"
}

fn bytes(count: i128) -> Text {
  if count == 1 { "1 byte" } else { "{count} bytes" }
}

expect percent(1, 4) == "25.00%" and percent(1, 1 << 60) == "0.01%" and percent(3, 2) == "150.00%"

expect of_damage(pipeline.parse("a 8 1 0 3").buffers, Damage { id: 0, step: 3, address: 5 })
  == "the run failed: a had lost its byte at offset 5 by step 3"
