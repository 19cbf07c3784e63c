// Greedy plans: each takes the buffers in some order, and puts every one as low as it fits.
import ./board { Board }
import ./bound { Load }
import ./layout { Layout }
import ./pipeline { Buffer, Id, Pipeline }
import ./plan { Plan }
import ./seating { Seating }
import ./skyline

pub table Order | title: Str {
  largest       | "largest first"
  longest       | "longest life first"
  area          | "most byte-steps first"
  busiest       | "busiest step first"
  earliest      | "earliest first"
  bottom_up     | "bottom up"
}

// The plan is the same with or without the pipeline's seating, which only makes it faster.
pub fn place_all(pipeline: Pipeline, order: Order, seated: read Seating? = none) -> Plan {
  ids = arrange(pipeline, order)
  if seated is some(rows) and place_in_rows(rows, ids) is some(found) { return found }

  var layout = Layout(pipeline)
  for id in ids { layout.place(id, layout.lowest_offset(id)) }
  layout.plan()
}

// Returns none if the plan grows too large for a row's lanes.
simd fn place_in_rows(seated: Seating, ids: [Id]) -> Plan? {
  var board = Board(seated)
  for id in ids {
    seat = seated.seats[id] else continue
    guest = seated.guests[seat]
    offset = try board.lowest_offset(seated, guest, seating.max_lane)
    board.place(seat, offset, offset + guest.size)
  }

  board.plan(seated)
}

// Remaining ties go to the earlier buffer.
fn arrange(pipeline: Pipeline, order: Order) -> List<Id> {
  loads = bound.loads(pipeline)
  priorities = pipeline.buffers.map(buffer => priority(buffer, order, loads))
  var ids = copy pipeline.by_first
  ids.sort_with((a, b) => priorities[a] > priorities[b])
  if order is :bottom_up { skyline.bottom_up(pipeline, ids) } else { ids }
}

// The highest goes first, and the second number breaks ties.
fn priority(buffer: Buffer, order: Order, loads: [Load]) -> (i128, i128) {
  size = i128(buffer.size)
  steps = i128(buffer.last - buffer.first) + 1
  match order {
    :largest => (size, 0)
    :longest => (steps, size)
    :area => (steps * size, size)
    :busiest => (peak_load(buffer, loads), size)
    :earliest => (-buffer.first, size)
    :bottom_up => (peak_load(buffer, loads), steps)
  }
}

// Returns the load of the busiest step in the buffer's life.
fn peak_load(buffer: Buffer, loads: [Load]) -> Int {
  from = loads.partition_point(load => load.step < buffer.first)
  to = loads.partition_point(load => load.step <= buffer.last)
  var peak = 0
  for load in loads[from..to] { peak = max(peak, load.bytes) }
  peak
}
