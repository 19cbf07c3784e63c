// The plain version of a step's load, which looks at every buffer.
import ./pipeline { Buffer }

pub fn load_at(buffers: [Buffer], step: Int) -> Int {
  var alive_bytes = 0, by_outputs = 0, best_for_input = List.filled(buffers.size, 0)
  for buffer in buffers {
    if buffer.first <= step <= buffer.last { alive_bytes += buffer.size }
    if buffer.first != step { continue }

    var best_for_output = 0
    for input in buffer.overwrites {
      saved = min(buffer.size, buffers[input].size)
      best_for_output = max(best_for_output, saved)
      best_for_input[input] = max(best_for_input[input], saved)
    }

    by_outputs += best_for_output
  }

  alive_bytes - min(by_outputs, best_for_input.sum())
}
