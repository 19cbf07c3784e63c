// The lower bound: no plan is smaller than what the busiest step needs by itself.
import ./pipeline { Buffer, Id, Pipeline, Step }

// What the buffers that are alive at a step need, if overwriting saves all that it can.
pub data Load { step: Step, bytes: Int }

// Returns the earliest of the busiest steps, or none if there are no buffers.
pub fn busiest_step(pipeline: Pipeline) -> Load? {
  by_position = loads(pipeline)
  position = try by_position.find_max_by(bytes => bytes)
  Load { step: pipeline.buffers[pipeline.by_first[position]].first, bytes: by_position[position] }
}

pub fn lower_bound(pipeline: Pipeline) -> Int { busiest_step(pipeline)?.bytes else 0 }

// Returns the load at each buffer's first step, earliest first. The load only falls in between.
pub fn loads(pipeline: Pipeline) -> List<Int> {
  buffers = pipeline.buffers
  by_first = pipeline.by_first
  by_last = pipeline.by_last

  var found = List<Int>(), alive_bytes = 0, ended = 0
  var best_for_input = List.filled(buffers.size, 0)
  found.reserve(buffers.size)
  while found.size < buffers.size {
    step = buffers[by_first[found.size]].first
    var started = found.size
    while started < buffers.size and buffers[by_first[started]].first == step {
      alive_bytes += buffers[by_first[started]].size
      started += 1
    }

    while buffers[by_last[ended]].last < step {
      alive_bytes -= buffers[by_last[ended]].size
      ended += 1
    }

    saved = most_saved(buffers, by_first[found.size..started], edit best_for_input)
    while found.size < started { found.push(alive_bytes - saved) }
  }

  found
}

// Returns a limit on the bytes that one step's outputs can share with its inputs. An output can
// overwrite only one input, and an input can be overwritten by only one output. So if each output
// gets its best input, that's a limit, and the same goes for each input and its best output.
//
// A buffer is only an input at its last step, so `best_for_input` never needs clearing.
fn most_saved(buffers: [Buffer], outputs: [Id], edit best_for_input: [Int]) -> Int {
  var by_outputs = 0, by_inputs = 0
  for output in outputs {
    var best_for_output = 0
    for input in buffers[output].overwrites {
      saved = min(buffers[output].size, buffers[input].size)
      best_for_output = max(best_for_output, saved)
      if saved > best_for_input[input] {
        by_inputs += saved - replace(edit best_for_input[input], saved)
      }
    }

    by_outputs += best_for_output
  }

  min(by_outputs, by_inputs)
}
