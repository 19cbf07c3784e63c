// Greedy plans: each takes the buffers in some order, and puts every one as low as it fits.
import ./bound { Load }
import ./layout { Layout }
import ./pipeline { Buffer, Id, Pipeline }
import ./plan { Plan }

pub table Order | title: Str {
  largest       | "largest first"
  longest       | "longest life first"
  area          | "most byte-steps first"
  busiest       | "busiest step first"
  earliest      | "earliest first"
}

pub fn place_all(pipeline: Pipeline, order: Order) -> Plan {
  var layout = Layout(pipeline)
  for id in arrange(pipeline, order) { layout.place(id, layout.lowest_offset(id)) }
  layout.plan()
}

// Among equals, the larger buffer goes first, and then the earlier one.
fn arrange(pipeline: Pipeline, order: Order) -> List<Id> {
  loads = bound.loads(pipeline)
  keys =
    pipeline.buffers.map(buffer => (-priority(buffer, order, loads), -buffer.size, buffer.first))
  pipeline.ids_by(_ => 0).sorted_by(id => keys[id])
}

fn priority(buffer: Buffer, order: Order, loads: [Load]) -> i128 {
  steps = i128(buffer.last - buffer.first) + 1
  match order {
    :largest => buffer.size
    :longest => steps
    :area => steps * buffer.size
    :busiest => peak_load(buffer, loads)
    :earliest => -buffer.first
  }
}

// Returns the load of the busiest step in the buffer's life.
fn peak_load(buffer: Buffer, loads: [Load]) -> Int {
  from = loads.partition_point(load => load.step < buffer.first)
  to = loads.partition_point(load => load.step <= buffer.last)
  var peak = 0
  for load in loads[from..to] { peak = max(peak, load.bytes) }
  peak
}
