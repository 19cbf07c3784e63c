// The plain version of a step's load, which looks at every buffer.
import ./pipeline { Buffer }

pub fn load_at(buffers: [Buffer], step: Int) -> Int {
  var highest = 0
  for power in 0..=62 {
    highest = max(highest, unit_load_at(buffers, 1 << power, step))
  }

  highest
}

pub fn unit_load_at(buffers: [Buffer], unit: Int, step: Int) -> Int {
  is_taken = buffers.map(b => b.first <= step <= b.last and b.alignment % unit == 0)
  rounded = buffers.map(buffer => (buffer.size + unit - 1) / unit * unit)
  var alive_bytes = 0, most_added = 0, by_outputs = 0, best_for_input = List.filled(buffers.size, 0)
  for id, buffer in buffers {
    if not is_taken[id] { continue }

    alive_bytes += rounded[id]
    most_added = max(most_added, rounded[id] - buffer.size)
    if buffer.first != step { continue }

    var best_for_output = 0
    for input in buffer.overwrites {
      if not is_taken[input] { continue }

      saved = min(rounded[id], rounded[input])
      best_for_output = max(best_for_output, saved)
      best_for_input[input] = max(best_for_input[input], saved)
    }

    by_outputs += best_for_output
  }

  alive_bytes - min(by_outputs, best_for_input.sum()) - most_added
}
