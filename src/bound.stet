// The lower bound: no plan is smaller than what the busiest step needs by itself, or ends below a
// pinned buffer.
part proofs/packing, proofs/skipping, proofs/sweep

import ./pipeline { Alignment, Buffer, Id, Pipeline, Step, start_by }
import ./plan { Plan }

// What the buffers that are alive at a step need, if overwriting saves all that it can.
pub data Load { step: Step, bytes: Int }

// What sets the bound: a step's load, or the end of a pinned buffer.
pub type Source = step(Step) | pinned(Id)

pub data Bound { bytes: Int, source: Source }

// The units are the powers of two. No alignment is a multiple of one that's above 2^60.
const unit_count = 61

// A step has a load for each unit, and the highest counts.
pub spec fn load_at(buffers: [Buffer], step: Int) -> Int { highest_load(buffers, step, unit_count) }

// So stopping at `unit_count` misses nothing.
pub proof fn every_unit_counts(buffers: [Buffer], power: Size, step: Int) {
  claim unit_load_at(buffers, 1 << power, step) <= load_at(buffers, step)

  if power >= unit_count {
    a_unit_above_every_alignment_has_no_load(buffers, 1 << power, step)
  }
}

// The highest of a step's loads for the first `count` units.
spec fn highest_load(buffers: [Buffer], step: Int, count: Int) -> Int {
  claim result >= 0, every power in 0..count { unit_load_at(buffers, 1 << power, step) <= result }
  claim result == 0 or any power in 0..count { unit_load_at(buffers, 1 << power, step) == result }

  if count <= 0 { return 0 }
  max(highest_load(buffers, step, count - 1), unit_load_at(buffers, 1 << (count - 1), step))
}

// Buffers whose offsets are multiples of a unit can't start in each other's padding, so each takes
// up whole units. Only the topmost needs no padding after it.
spec fn unit_load_at(buffers: [Buffer], unit: Int, step: Int) -> Int {
  require unit >= 1

  sizes = rounded_sizes(buffers, unit)
  needed_at(buffers, sizes, step) - most_added(buffers, sizes, step, buffers.size)
}

// Any other buffer may fit in that padding. A size of 0 leaves it out, and out of any saving too.
spec fn rounded_sizes(buffers: [Buffer], unit: Int) -> [Int] {
  require unit >= 1

  buffers.map(buffer => if buffer.alignment % unit == 0 {
    buffer.size.ceil_div(unit) * unit
  } else {
    0
  })
}

// The most that these sizes add to any of the first `count` buffers, of those that are alive.
spec fn most_added(buffers: [Buffer], sizes: [Int], step: Int, count: Int) -> Int {
  claim result >= 0, every id in 0..count { added_at(buffers, sizes, id, step) <= result }
  claim result == 0 or any id in 0..count { added_at(buffers, sizes, id, step) == result }

  if count <= 0 { return 0 }
  max(most_added(buffers, sizes, step, count - 1), added_at(buffers, sizes, count - 1, step))
}

spec fn added_at(buffers: [Buffer], sizes: [Int], id: Int, step: Int) -> Int {
  buffer = buffers.get(id) else return 0
  if buffer.first <= step <= buffer.last { (sizes.get(id) else 0) - buffer.size } else { 0 }
}

// The bytes that a step needs if the buffers have these sizes.
//
// An output can overwrite only one input, and an input can be overwritten by only one output. So if
// each output gets its best input, that's a limit on what's saved, and the same goes for each input
// and its best output.
pub spec fn needed_at(buffers: [Buffer], sizes: [Int], step: Int) -> Int {
  ids = range_list(0, buffers.size)
  by_outputs = ids.sum(id => saved_as_output(buffers, sizes, id, step))
  by_inputs = ids.sum(id => saved_as_input(buffers, sizes, id, step))
  ids.sum(id => alive_size(buffers, sizes, id, step)) - min(by_outputs, by_inputs)
}

spec fn alive_size(buffers: [Buffer], sizes: [Int], id: Int, step: Int) -> Int {
  buffer = buffers.get(id) else return 0
  if buffer.first <= step <= buffer.last { sizes.get(id) else 0 } else { 0 }
}

spec fn saved_as_output(buffers: [Buffer], sizes: [Int], id: Int, step: Int) -> Int {
  buffer = buffers.get(id) else return 0
  if buffer.first == step { best_with_inputs(buffers, sizes, id, buffer.overwrites) } else { 0 }
}

spec fn saved_as_input(buffers: [Buffer], sizes: [Int], id: Int, step: Int) -> Int {
  buffer = buffers.get(id) else return 0
  if buffer.last == step {
    best_with_outputs(buffers, sizes, id, range_list(0, buffers.size))
  } else {
    0
  }
}

spec fn best_with_inputs(buffers: [Buffer], sizes: [Int], output: Int, inputs: [Int]) -> Int {
  claim result >= 0, every input in inputs { saving(buffers, sizes, output, input) <= result }

  last = inputs.last() else return 0
  earlier = best_with_inputs(buffers, sizes, output, inputs[..inputs.size - 1])
  max(earlier, saving(buffers, sizes, output, last))
}

spec fn best_with_outputs(buffers: [Buffer], sizes: [Int], input: Int, outputs: [Int]) -> Int {
  claim result >= 0, every output in outputs { saving(buffers, sizes, output, input) <= result }
  claim result == 0 or any output in outputs { saving(buffers, sizes, output, input) == result }

  last = outputs.last() else return 0
  earlier = best_with_outputs(buffers, sizes, input, outputs[..outputs.size - 1])
  max(earlier, saving(buffers, sizes, last, input))
}

// The bytes that two buffers share if one overwrites the other, or 0 if it may not.
spec fn saving(buffers: [Buffer], sizes: [Int], output: Int, input: Int) -> Int {
  if 0 <= output < buffers.size
      and 0 <= input < buffers.size
      and buffers[output].overwrites.has(input) {
    min(sizes.get(output) else 0, sizes.get(input) else 0)
  } else {
    0
  }
}

// Returns the earliest of the busiest steps at which a buffer is alive, or none if there are no
// buffers.
pub fn busiest_step(pipeline: Pipeline) -> Load? {
  claim (result is none) == pipeline.buffers.is_empty()
  claim if result is some(load) { load.bytes == load_at(pipeline.buffers, load.step) }
  claim if result is some(load) { is_lower_bound(pipeline.buffers, load.bytes) }
  claim if result is some(load) {
    every step: Step { load_at(pipeline.buffers, step) <= load.bytes }
  }

  // A buffer is alive at the step, and any earlier step that has one is less busy.
  claim if result is some(load) { is_in_use(pipeline.buffers, load.step) }
  claim if result is some(load) {
    every step in 0..load.step {
      if is_in_use(pipeline.buffers, step) { load_at(pipeline.buffers, step) < load.bytes }
    }
  }

  steps = turning_points(pipeline.buffers)
  by_position = loads(pipeline, steps)
  position = try by_position.find_max_by(bytes => bytes)
  load = Load { step: steps[position], bytes: by_position[position] }

  proof a_load_is_a_lower_bound(pipeline.buffers, load.step)
  prove every step: Step { load_at(pipeline.buffers, step) <= load.bytes } by {
    loads_peak_at_a_turning_point(pipeline.buffers, steps, step, load.bytes)
  }

  prove every step in 0..load.step {
    if is_in_use(pipeline.buffers, step) { load_at(pipeline.buffers, step) < load.bytes }
  } by {
    loads_peak_at_a_turning_point(pipeline.buffers, steps, step, load.bytes - 1)
  }

  prove is_in_use(pipeline.buffers, steps[0])
  prove if not is_in_use(pipeline.buffers, load.step) { load.bytes == 0 } by {
    an_idle_step_has_no_load(pipeline.buffers, load.step)
  }

  load
}

spec fn is_in_use(buffers: [Buffer], step: Int) -> Bool {
  any buffer in buffers { buffer.first <= step <= buffer.last }
}

// Returns none if there are no buffers. A tie goes to the step, and then to the first in the list.
pub fn of(pipeline: Pipeline) -> Bound? {
  spec buffers = pipeline.buffers

  claim (result is none) == buffers.is_empty()
  claim if result is some(found) { is_lower_bound(buffers, found.bytes) }
  claim if result is some(found) {
    (every step: Step { load_at(buffers, step) <= found.bytes })
      and every buffer in buffers { pinned_end(buffer) <= found.bytes }
  }

  // A step that's named is the busiest.
  claim if result is some(Bound { bytes, source: :step(step) }) {
    busiest_step(pipeline) == Load { step, bytes } and bytes == load_at(buffers, step)
  }

  // A buffer that's named ends above every load, and above all that are listed before it.
  claim if result is some(Bound { bytes, source: :pinned(id) }) {
    id < buffers.size
      and buffers[id].pin is not none
      and pinned_end(buffers[id]) == bytes
      and (every step: Step { load_at(buffers, step) < bytes })
      and every earlier in buffers[..id] { pinned_end(earlier) < bytes }
  }

  busiest = try busiest_step(pipeline)
  var highest = Bound { bytes: busiest.bytes, source: :step(busiest.step) }
  for id, buffer in pipeline.buffers {
    invariant every earlier in buffers[..id] { pinned_end(earlier) <= highest.bytes }
    invariant match highest.source {
      :step(step) => step == busiest.step and highest.bytes == busiest.bytes
      :pinned(named) => named < id
        and buffers[named].pin is not none
        and pinned_end(buffers[named]) == highest.bytes
        and highest.bytes > busiest.bytes
        and every earlier in buffers[..named] { pinned_end(earlier) < highest.bytes }
    }

    if buffer.pin is some(offset) and offset + buffer.size > highest.bytes {
      highest = Bound { bytes: offset + buffer.size, source: :pinned(id) }
    }
  }

  highest
}

// Returns 0 for a buffer that isn't pinned.
spec fn pinned_end(buffer: Buffer) -> Int {
  if buffer.pin is some(offset) { offset + buffer.size } else { 0 }
}

// The bound's bytes, or 0 if there are no buffers.
pub fn lower_bound(pipeline: Pipeline) -> Int { of(pipeline)?.bytes else 0 }

// No sound plan is smaller, however it was found.
pub spec fn is_lower_bound(buffers: [Buffer], bytes: Int) -> Bool {
  every found: Plan {
    if plan.is_sound(buffers, found) { bytes <= found.size }
  }
}

// Returns the load at each buffer's first step, earliest first, without counting any padding. That
// load only falls in between.
pub fn unpadded_loads(pipeline: Pipeline) -> List<Int> {
  spec buffers = pipeline.buffers

  claim result.size == buffers.size
  claim every position, id in pipeline.by_first {
    result[position]
      == needed_at(buffers, buffers.map(buffer => Int(buffer.size)), buffers[id].first)
  }

  sizes = pipeline.buffers.map(buffer => Int(buffer.size))
  bytes_needed(pipeline, sizes, pipeline.by_first.map(id => pipeline.buffers[id].first))
}

// Returns the steps at which the load can change, earliest first. It can rise when a buffer has
// just ended, if that was an input whose padding was left off the top.
fn turning_points(buffers: [Buffer]) -> List<Step> {
  claim result.is_sorted(), has_turning_points(buffers, result)
  claim every step in result {
    any buffer in buffers { buffer.first == step or buffer.last + 1 == step }
  }

  var steps = List<Step>()
  for buffer in buffers {
    invariant every step in steps {
      any other in buffers { other.first == step or other.last + 1 == step }
    }

    steps.push(buffer.first)
    if buffer.last < Int.max_value() { steps.push(buffer.last + 1) }
  }

  steps.sort()
  steps.dedup()
  steps
}

spec fn has_turning_points(buffers: [Buffer], steps: [Step]) -> Bool {
  every buffer in buffers {
    steps.has(buffer.first) and (buffer.last == Int.max_value() or steps.has(buffer.last + 1))
  }
}

// Returns the load at each of these steps.
fn loads(pipeline: Pipeline, steps: [Step]) -> List<Int> {
  proved require steps.is_sorted()
  claim result.size == steps.size
  claim every at, step in steps { result[at] == load_at(pipeline.buffers, step) }

  var highest = List.filled(steps.size, 0)
  for power in 0..unit_count {
    // Each step has its highest load for the units so far.
    invariant every at, step in steps { highest[at] == highest_load(pipeline.buffers, step, power) }

    unit = 1 << power
    if pipeline.buffers.all(buffer => buffer.alignment < unit) {
      prove every step in steps { unit_load_at(pipeline.buffers, unit, step) <= 0 } by {
        a_unit_above_every_alignment_has_no_load(pipeline.buffers, unit, step)
      }

      continue
    }

    for at, bytes in unit_loads(pipeline, unit, steps) { highest[at] = max(highest[at], bytes) }
  }

  highest
}

// Returns the load for one unit at each of these steps.
fn unit_loads(pipeline: Pipeline, unit: Alignment, steps: [Step]) -> List<Int> {
  proved require steps.is_sorted()
  claim result.size == steps.size
  claim every at, step in steps { result[at] == unit_load_at(pipeline.buffers, unit, step) }

  sizes = pipeline.buffers.map(buffer => {
    if buffer.alignment % unit == 0 { buffer.size.round_up(unit) } else { 0 }
  })

  prove sizes == rounded_sizes(pipeline.buffers, unit)
  needed = bytes_needed(pipeline, sizes, steps)
  padding = most_padding(pipeline, sizes, steps)
  List.filled_by(steps.size, at => needed[at] - padding[at])
}

data Padding { id: Id, bytes: Int }

fn is_larger(a: Padding, b: Padding) -> Bool { a.bytes > b.bytes }

// Returns, for each of these steps, the most that these sizes add to a buffer that's alive there.
fn most_padding(pipeline: Pipeline, sizes: [Int], steps: [Step]) -> List<Int> {
  proved require sizes.size == pipeline.buffers.size, steps.is_sorted()
  claim result.size == steps.size
  claim every at, step in steps {
    result[at] == most_added(pipeline.buffers, sizes, step, pipeline.buffers.size)
  }

  buffers = pipeline.buffers
  by_first = pipeline.by_first

  // A buffer that has ended stays in the heap until it comes to the top.
  var found = List<Int>(), heap = Heap<Padding>(), started = 0
  found.reserve(steps.size)
  spec var swept = -1
  for done, step in steps {
    invariant found.size == done and swept == if done == 0 { -1 } else { steps[done - 1] }
    invariant is_heap(heap.items(), is_larger)
    invariant holds_padding(heap.items(), buffers, sizes, by_first[..started], swept)
    invariant every at, bytes in found {
      bytes == most_added(buffers, sizes, steps[at], buffers.size)
    }

    while started < buffers.size and buffers[by_first[started]].first <= step {
      id = by_first[started]
      bytes = sizes[id] - buffers[id].size
      if bytes > 0 { heap.push(Padding { id, bytes }, is_larger) }
      started += 1
    }

    while heap.peek() is some(top) and buffers[top.id].last < step {
      invariant is_heap(heap.items(), is_larger)
      invariant holds_padding(heap.items(), buffers, sizes, by_first[..started], step)

      heap.pop(is_larger)
    }

    most = heap.peek()?.bytes else 0
    proof heap_root_is_minimum(heap.items(), is_larger)
    prove every id in 0..buffers.size { buffers[id].first > step or by_first[..started].has(id) }
    prove every id in 0..buffers.size { added_at(buffers, sizes, id, step) <= most }
    found.push(most)
    spec swept = step
  }

  found
}

// Returns what each of these steps needs if the buffers have these sizes.
fn bytes_needed(pipeline: Pipeline, sizes: [Int], steps: [Step]) -> List<Int> {
  proved require sizes.size == pipeline.buffers.size, steps.is_sorted()
  claim result.size == steps.size
  claim every at, step in steps { result[at] == needed_at(pipeline.buffers, sizes, step) }

  buffers = pipeline.buffers
  by_first = pipeline.by_first
  by_last = pipeline.by_last

  var found = List<Int>(), alive_bytes = 0, started = 0, ended = 0, swept = -1
  var best_for_input = List.filled(buffers.size, 0)
  found.reserve(steps.size)
  for done, step in steps {
    invariant found.size == done and swept == if done == 0 { -1 } else { steps[done - 1] }
    invariant started >= 0 and start_by(buffers, by_first, started, swept)
    invariant every at in 0..ended { buffers[by_last[at]].last < swept }
    invariant alive_bytes
      == total_size(sizes, by_first[..started]) - total_size(sizes, by_last[..ended])
    invariant every best in best_for_input { best >= 0 }
    invariant every id in 0..buffers.size { buffers[id].last <= swept or best_for_input[id] == 0 }
    invariant every at, bytes in found { bytes == needed_at(buffers, sizes, steps[at]) }

    if step == swept {
      found.push(found[done - 1])
      continue
    }

    var first_output = started
    while started < buffers.size and buffers[by_first[started]].first <= step {
      invariant 0 <= first_output <= started <= buffers.size
      invariant every at in 0..first_output { buffers[by_first[at]].first < step }
      invariant every at in first_output..started { buffers[by_first[at]].first == step }
      invariant alive_bytes
        == total_size(sizes, by_first[..started]) - total_size(sizes, by_last[..ended])

      if buffers[by_first[started]].first < step { first_output = started + 1 }
      alive_bytes += sizes[by_first[started]]
      started += 1
    }

    while ended < buffers.size and buffers[by_last[ended]].last < step {
      invariant alive_bytes
        == total_size(sizes, by_first[..started]) - total_size(sizes, by_last[..ended])

      alive_bytes -= sizes[by_last[ended]]
      ended += 1
    }

    spec before = best_for_input
    saved = most_saved(buffers, sizes, by_first[first_output..started], edit best_for_input)
    proof alive_is_started_less_ended(pipeline, sizes, step, started, ended)
    proof outputs_are_together(pipeline, sizes, step, first_output, started)
    proof inputs_have_no_other_outputs(pipeline, sizes, step, first_output, started)
    proof sums_differ(before, best_for_input, id => saved_as_input(buffers, sizes, id, step))
    found.push(alive_bytes - saved)
    swept = step
  }

  found
}

// Returns a limit on the bytes that one step's outputs can share with its inputs.
//
// A buffer is only an input at its last step, so `best_for_input` never needs clearing.
fn most_saved(buffers: [Buffer], sizes: [Int], outputs: [Id], edit best_for_input: [Int]) -> Int {
  proved require best_for_input.size == buffers.size, every best in best_for_input { best >= 0 }
  claim every id in 0..buffers.size {
    best_for_input[id]
      == max((old best_for_input)[id], best_with_outputs(buffers, sizes, id, outputs))
  }

  claim result
    == min(saved_by(buffers, sizes, outputs), best_for_input.sum() - (old best_for_input).sum())

  var by_outputs = 0, by_inputs = 0
  for done, output in outputs {
    invariant by_outputs == saved_by(buffers, sizes, outputs[..done])

    var best_for_output = 0
    spec before = best_for_input
    inputs = buffers[output].overwrites
    for seen, input in inputs {
      invariant best_for_output == best_with_inputs(buffers, sizes, output, inputs[..seen])
      invariant by_inputs == best_for_input.sum() - (old best_for_input).sum()
      invariant every id in 0..buffers.size {
        best_for_input[id] == max(
          before[id],
          if inputs[..seen].has(id) { saving(buffers, sizes, output, id) } else { 0 },
        )
      }

      saved = min(sizes[output], sizes[input])
      best_for_output = max(best_for_output, saved)
      if saved > best_for_input[input] {
        by_inputs += saved - replace(edit best_for_input[input], saved)
      }
    }

    by_outputs += best_for_output
  }

  min(by_outputs, by_inputs)
}
