// The lower bound: no plan is smaller than what the busiest step needs by itself.
part proofs/packing

import ./pipeline { Buffer, Id, Pipeline, Step }
import ./plan { Plan }

// What the buffers that are alive at a step need, if overwriting saves all that it can.
pub data Load { step: Step, bytes: Int }

// An output can overwrite only one input, and an input can be overwritten by only one output. So if
// each output gets its best input, that's a limit on what's saved, and the same goes for each input
// and its best output.
pub spec fn load_at(buffers: [Buffer], step: Int) -> Int {
  ids = range_list(0, buffers.size)
  by_outputs = ids.sum(id => saved_as_output(buffers, id, step))
  by_inputs = ids.sum(id => saved_as_input(buffers, id, step))
  ids.sum(id => alive_size(buffers, id, step)) - min(by_outputs, by_inputs)
}

spec fn alive_size(buffers: [Buffer], id: Int, step: Int) -> Int {
  buffer = buffers.get(id) else return 0
  if buffer.first <= step <= buffer.last { buffer.size } else { 0 }
}

spec fn saved_as_output(buffers: [Buffer], id: Int, step: Int) -> Int {
  buffer = buffers.get(id) else return 0
  if buffer.first == step { best_with_inputs(buffers, id, buffer.overwrites) } else { 0 }
}

spec fn saved_as_input(buffers: [Buffer], id: Int, step: Int) -> Int {
  buffer = buffers.get(id) else return 0
  if buffer.last == step { best_with_outputs(buffers, id, range_list(0, buffers.size)) } else { 0 }
}

spec fn best_with_inputs(buffers: [Buffer], output: Int, inputs: [Int]) -> Int {
  claim result >= 0, every input in inputs { saving(buffers, output, input) <= result }

  last = inputs.last() else return 0
  max(best_with_inputs(buffers, output, inputs[..inputs.size - 1]), saving(buffers, output, last))
}

spec fn best_with_outputs(buffers: [Buffer], input: Int, outputs: [Int]) -> Int {
  claim result >= 0, every output in outputs { saving(buffers, output, input) <= result }
  claim result == 0 or any output in outputs { saving(buffers, output, input) == result }

  last = outputs.last() else return 0
  max(best_with_outputs(buffers, input, outputs[..outputs.size - 1]), saving(buffers, last, input))
}

// The bytes that two buffers share if one overwrites the other, or 0 if it may not.
spec fn saving(buffers: [Buffer], output: Int, input: Int) -> Int {
  if 0 <= output < buffers.size
      and 0 <= input < buffers.size
      and buffers[output].overwrites.has(input) {
    min(buffers[output].size, buffers[input].size)
  } else {
    0
  }
}

// Returns the earliest of the busiest steps, or none if there are no buffers.
pub fn busiest_step(pipeline: Pipeline) -> Load? {
  by_position = loads(pipeline)
  position = try by_position.find_max_by(bytes => bytes)
  Load { step: pipeline.buffers[pipeline.by_first[position]].first, bytes: by_position[position] }
}

pub fn lower_bound(pipeline: Pipeline) -> Int { busiest_step(pipeline)?.bytes else 0 }

// Returns the load at each buffer's first step, earliest first. The load only falls in between.
pub fn loads(pipeline: Pipeline) -> List<Int> {
  buffers = pipeline.buffers
  by_first = pipeline.by_first
  by_last = pipeline.by_last

  var found = List<Int>(), alive_bytes = 0, ended = 0
  var best_for_input = List.filled(buffers.size, 0)
  found.reserve(buffers.size)
  while found.size < buffers.size {
    step = buffers[by_first[found.size]].first
    var started = found.size
    while started < buffers.size and buffers[by_first[started]].first == step {
      alive_bytes += buffers[by_first[started]].size
      started += 1
    }

    while buffers[by_last[ended]].last < step {
      alive_bytes -= buffers[by_last[ended]].size
      ended += 1
    }

    saved = most_saved(buffers, by_first[found.size..started], edit best_for_input)
    while found.size < started { found.push(alive_bytes - saved) }
  }

  found
}

// Returns a limit on the bytes that one step's outputs can share with its inputs. An output can
// overwrite only one input, and an input can be overwritten by only one output. So if each output
// gets its best input, that's a limit, and the same goes for each input and its best output.
//
// A buffer is only an input at its last step, so `best_for_input` never needs clearing.
fn most_saved(buffers: [Buffer], outputs: [Id], edit best_for_input: [Int]) -> Int {
  var by_outputs = 0, by_inputs = 0
  for output in outputs {
    var best_for_output = 0
    for input in buffers[output].overwrites {
      saved = min(buffers[output].size, buffers[input].size)
      best_for_output = max(best_for_output, saved)
      if saved > best_for_input[input] {
        by_inputs += saved - replace(edit best_for_input[input], saved)
      }
    }

    by_outputs += best_for_output
  }

  min(by_outputs, by_inputs)
}
