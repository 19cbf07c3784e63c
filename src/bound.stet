// The lower bound: no plan is smaller than what the busiest step needs by itself.
import ./pipeline { Buffer, Id, Pipeline, Step }

// What the buffers that are alive at a step need, if overwriting saves all that it can.
pub data Load { step: Step, bytes: Int }

// Returns the earliest of the busiest steps, or none if there are no buffers.
pub fn busiest_step(pipeline: Pipeline) -> Load? { loads(pipeline).max_by(load => load.bytes) }

pub fn lower_bound(pipeline: Pipeline) -> Int { busiest_step(pipeline)?.bytes else 0 }

// Returns the load of each step at which a buffer starts, in order. The load only falls in between.
pub fn loads(pipeline: Pipeline) -> List<Load> {
  buffers = pipeline.buffers
  by_first = pipeline.by_first
  by_last = pipeline.by_last

  var found = List<Load>(), alive_bytes = 0, ended = 0
  for starting in by_first.chunks_by(id => buffers[id].first) {
    step = buffers[starting[0]].first
    alive_bytes += starting.sum(id => Int(buffers[id].size))
    while buffers[by_last[ended]].last < step {
      alive_bytes -= buffers[by_last[ended]].size
      ended += 1
    }

    found.push(Load { step, bytes: alive_bytes - most_saved(buffers, starting) })
  }

  found
}

// Returns a limit on the bytes that one step's outputs can share with its inputs. An output can
// overwrite only one input, and an input can be overwritten by only one output. So if each output
// gets its best input, that's a limit, and the same goes for each input and its best output.
fn most_saved(buffers: [Buffer], outputs: [Id]) -> Int {
  var by_outputs = 0, best_for_input = Map<Id, Int>()
  for output in outputs {
    var best_for_output = 0
    for input in buffers[output].overwrites {
      saved = min(buffers[output].size, buffers[input].size)
      best_for_output = max(best_for_output, saved)
      edit best = best_for_input.get_or_insert(input, 0)
      best = max(best, saved)
    }

    by_outputs += best_for_output
  }

  min(by_outputs, best_for_input.values().sum())
}
