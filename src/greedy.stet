// Greedy plans: each takes the buffers in some order, and puts every one as low as it fits.
import ./board { Board }
import ./bound
import ./layout { Layout }
import ./pipeline { Buffer, Id, Pipeline }
import ./plan { Plan }
import ./seating { Seating }
import ./skyline

pub table Order | title: Str {
  largest       | "largest first"
  longest       | "longest life first"
  area          | "most byte-steps first"
  busiest       | "busiest step first"
  earliest      | "earliest first"
  bottom_up     | "bottom up"
}

// The plan is the same with or without the pipeline's seating, which only makes it faster.
pub fn place_all(pipeline: Pipeline, order: Order, seated: read Seating? = none) -> Plan {
  ids = arrange(pipeline, order)
  if seated is some(rows) and place_in_rows(rows, ids) is some(found) { return found }

  var layout = Layout(pipeline)
  for id in ids { layout.place(id, layout.lowest_offset(id)) }
  layout.plan()
}

// Returns none if the plan grows too large for a row's lanes.
simd fn place_in_rows(seated: Seating, ids: [Id]) -> Plan? {
  var board = Board(seated)
  for id in ids {
    seat = seated.seats[id] else continue
    guest = seated.guests[seat]
    offset = try board.lowest_offset(seated, guest, seating.max_lane)
    board.place(seat, offset, offset + guest.size)
  }

  board.plan(seated)
}

// The highest key goes first. A sort keeps the order of ties, so each key breaks the next one's,
// and remaining ties go to the earlier buffer.
fn arrange(pipeline: Pipeline, order: Order) -> List<Id> {
  buffers = pipeline.buffers
  var ids = copy pipeline.by_first
  match order {
    :largest => sort_down(edit ids, id => buffers[id].size)
    :longest => {
      sort_down(edit ids, id => buffers[id].size)
      sort_down(edit ids, id => extra_steps(buffers[id]))
    }
    :area => {
      sort_down(edit ids, id => buffers[id].size)
      sort_down(edit ids, id => Int(area(buffers[id]) % (1 << 62)))
      sort_down(edit ids, id => Int(area(buffers[id]) >> 62))
    }
    :busiest => {
      peaks = peak_loads(pipeline)
      sort_down(edit ids, id => buffers[id].size)
      sort_down(edit ids, id => peaks[id])
    }
    :earliest => {
      sort_down(edit ids, id => buffers[id].size)
      sort_down(edit ids, id => -buffers[id].first)
    }
    :bottom_up => {
      peaks = peak_loads(pipeline)
      sort_down(edit ids, id => extra_steps(buffers[id]))
      sort_down(edit ids, id => peaks[id])
      return skyline.bottom_up(pipeline, ids)
    }
  }

  ids
}

fn sort_down(edit ids: [Id], key: fn(Id) -> Int) { ids.sort_by_int(id => -key(id)) }

fn extra_steps(buffer: Buffer) -> Int { buffer.last - buffer.first }

fn area(buffer: Buffer) -> i128 { (i128(extra_steps(buffer)) + 1) * buffer.size }

// Returns the load of the busiest step in each buffer's life.
simd fn peak_loads(pipeline: Pipeline) -> List<Int> {
  loads = bound.loads(pipeline)
  pipeline.spans.map(span => {
    var peak = 0
    for bytes in loads[span.from..span.to] { peak = max(peak, bytes) }
    peak
  })
}
