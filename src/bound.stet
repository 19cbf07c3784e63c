// The lower bound: no plan is smaller than what the busiest step needs by itself.
part proofs/packing, proofs/sweep

import ./pipeline { Buffer, Id, Pipeline, Step, start_by }
import ./plan { Plan }

// What the buffers that are alive at a step need, if overwriting saves all that it can.
pub data Load { step: Step, bytes: Int }

// An output can overwrite only one input, and an input can be overwritten by only one output. So if
// each output gets its best input, that's a limit on what's saved, and the same goes for each input
// and its best output.
pub spec fn load_at(buffers: [Buffer], step: Int) -> Int {
  ids = range_list(0, buffers.size)
  by_outputs = ids.sum(id => saved_as_output(buffers, id, step))
  by_inputs = ids.sum(id => saved_as_input(buffers, id, step))
  ids.sum(id => alive_size(buffers, id, step)) - min(by_outputs, by_inputs)
}

spec fn alive_size(buffers: [Buffer], id: Int, step: Int) -> Int {
  buffer = buffers.get(id) else return 0
  if buffer.first <= step <= buffer.last { buffer.size } else { 0 }
}

spec fn saved_as_output(buffers: [Buffer], id: Int, step: Int) -> Int {
  buffer = buffers.get(id) else return 0
  if buffer.first == step { best_with_inputs(buffers, id, buffer.overwrites) } else { 0 }
}

spec fn saved_as_input(buffers: [Buffer], id: Int, step: Int) -> Int {
  buffer = buffers.get(id) else return 0
  if buffer.last == step { best_with_outputs(buffers, id, range_list(0, buffers.size)) } else { 0 }
}

spec fn best_with_inputs(buffers: [Buffer], output: Int, inputs: [Int]) -> Int {
  claim result >= 0, every input in inputs { saving(buffers, output, input) <= result }

  last = inputs.last() else return 0
  max(best_with_inputs(buffers, output, inputs[..inputs.size - 1]), saving(buffers, output, last))
}

spec fn best_with_outputs(buffers: [Buffer], input: Int, outputs: [Int]) -> Int {
  claim result >= 0, every output in outputs { saving(buffers, output, input) <= result }
  claim result == 0 or any output in outputs { saving(buffers, output, input) == result }

  last = outputs.last() else return 0
  max(best_with_outputs(buffers, input, outputs[..outputs.size - 1]), saving(buffers, last, input))
}

// The bytes that two buffers share if one overwrites the other, or 0 if it may not.
spec fn saving(buffers: [Buffer], output: Int, input: Int) -> Int {
  if 0 <= output < buffers.size
      and 0 <= input < buffers.size
      and buffers[output].overwrites.has(input) {
    min(buffers[output].size, buffers[input].size)
  } else {
    0
  }
}

// Returns the earliest of the busiest steps, or none if there are no buffers.
pub fn busiest_step(pipeline: Pipeline) -> Load? {
  claim (result is none) == pipeline.buffers.is_empty()
  claim if result is some(load) { load.bytes == load_at(pipeline.buffers, load.step) }
  claim if result is some(load) { is_lower_bound(pipeline.buffers, load.bytes) }
  claim if result is some(load) {
    every step: Step { load_at(pipeline.buffers, step) <= load.bytes }
  }

  // Of the steps at which a buffer starts, the earlier ones are less busy.
  claim if result is some(load) {
    every buffer in pipeline.buffers {
      buffer.first >= load.step or load_at(pipeline.buffers, buffer.first) < load.bytes
    }
  }

  by_position = loads(pipeline)
  position = try by_position.find_max_by(bytes => bytes)
  load = Load {
    step: pipeline.buffers[pipeline.by_first[position]].first,
    bytes: by_position[position],
  }

  proof a_load_is_a_lower_bound(pipeline.buffers, load.step)
  prove every step: Step { load_at(pipeline.buffers, step) <= load.bytes } by {
    loads_peak_at_a_start(pipeline.buffers, step, load.step)
  }

  load
}

pub fn lower_bound(pipeline: Pipeline) -> Int { busiest_step(pipeline)?.bytes else 0 }

// No sound plan is smaller, however it was found.
pub spec fn is_lower_bound(buffers: [Buffer], bytes: Int) -> Bool {
  every found: Plan {
    if plan.is_sound(buffers, found) { bytes <= found.size }
  }
}

// Returns the load at each buffer's first step, earliest first. The load only falls in between.
pub fn loads(pipeline: Pipeline) -> List<Int> {
  claim result.size == pipeline.buffers.size
  claim every position, id in pipeline.by_first {
    result[position] == load_at(pipeline.buffers, pipeline.buffers[id].first)
  }

  buffers = pipeline.buffers
  by_first = pipeline.by_first
  by_last = pipeline.by_last

  var found = List<Int>(), alive_bytes = 0, ended = 0
  var best_for_input = List.filled(buffers.size, 0)
  found.reserve(buffers.size)
  spec var swept = -1
  while found.size < buffers.size {
    invariant start_by(buffers, by_first, found.size, swept)
    invariant 0 <= ended <= buffers.size
    invariant every at in 0..ended { buffers[by_last[at]].last < swept }
    invariant alive_bytes
      == total_size(buffers, by_first[..found.size]) - total_size(buffers, by_last[..ended])
    invariant best_for_input.size == buffers.size
    invariant every best in best_for_input { best >= 0 }
    invariant every id in 0..buffers.size { buffers[id].last <= swept or best_for_input[id] == 0 }
    invariant every at, bytes in found { bytes == load_at(buffers, buffers[by_first[at]].first) }

    step = buffers[by_first[found.size]].first
    var started = found.size
    while started < buffers.size and buffers[by_first[started]].first == step {
      invariant found.size <= started <= buffers.size
      invariant every at in found.size..started { buffers[by_first[at]].first == step }
      invariant alive_bytes
        == total_size(buffers, by_first[..started]) - total_size(buffers, by_last[..ended])

      alive_bytes += buffers[by_first[started]].size
      started += 1
    }

    while buffers[by_last[ended]].last < step {
      invariant 0 <= ended <= buffers.size
      invariant every at in 0..ended { buffers[by_last[at]].last < step }
      invariant alive_bytes
        == total_size(buffers, by_first[..started]) - total_size(buffers, by_last[..ended])

      alive_bytes -= buffers[by_last[ended]].size
      ended += 1
    }

    spec before = best_for_input
    saved = most_saved(buffers, by_first[found.size..started], edit best_for_input)
    proof alive_is_started_less_ended(pipeline, step, started, ended)
    proof outputs_are_together(pipeline, step, found.size, started)
    proof inputs_have_no_other_outputs(pipeline, step, found.size, started)
    prove every id in 0..buffers.size {
      best_for_input[id] == before[id] + saved_as_input(buffers, id, step)
    }

    proof sums_differ(before, best_for_input, id => saved_as_input(buffers, id, step))
    prove alive_bytes - saved == load_at(buffers, step)
    spec swept = step
    spec start = found.size
    while found.size < started {
      invariant start <= found.size <= started
      invariant every at, bytes in found { bytes == load_at(buffers, buffers[by_first[at]].first) }

      found.push(alive_bytes - saved)
    }
  }

  found
}

// Returns a limit on the bytes that one step's outputs can share with its inputs.
//
// A buffer is only an input at its last step, so `best_for_input` never needs clearing.
fn most_saved(buffers: [Buffer], outputs: [Id], edit best_for_input: [Int]) -> Int {
  proved require best_for_input.size == buffers.size, every best in best_for_input { best >= 0 }
  claim every id in 0..buffers.size {
    best_for_input[id] == max((old best_for_input)[id], best_with_outputs(buffers, id, outputs))
  }

  claim result == min(saved_by(buffers, outputs), best_for_input.sum() - (old best_for_input).sum())

  var by_outputs = 0, by_inputs = 0
  for done, output in outputs {
    invariant by_outputs == saved_by(buffers, outputs[..done])

    var best_for_output = 0
    spec before = best_for_input
    inputs = buffers[output].overwrites
    for seen, input in inputs {
      invariant best_for_output == best_with_inputs(buffers, output, inputs[..seen])
      invariant by_inputs == best_for_input.sum() - (old best_for_input).sum()
      invariant every id in 0..buffers.size {
        best_for_input[id]
          == max(before[id], if inputs[..seen].has(id) { saving(buffers, output, id) } else { 0 })
      }

      saved = min(buffers[output].size, buffers[input].size)
      best_for_output = max(best_for_output, saved)
      if saved > best_for_input[input] {
        by_inputs += saved - replace(edit best_for_input[input], saved)
      }
    }

    by_outputs += best_for_output
  }

  min(by_outputs, by_inputs)
}
