// Greedy plans: each places the pinned buffers, and then takes the others in some order, and puts
// every one as low as it fits.
import ./board { Board, lanes_give_the_lowest_fit, the_top_lane_ends_the_plan }
import ./bound
import ./layout { Layout }
import ./pipeline { Buffer, Id, Pipeline }
import ./placement
import ./plan { Plan }
import ./seating { Seating }
import ./skyline

pub table Order | title: Str {
  largest       | "largest first"
  longest       | "longest life first"
  area          | "most byte-steps first"
  busiest       | "busiest step first"
  earliest      | "earliest first"
  bottom_up     | "bottom up"
}

pub fn place_all(pipeline: Pipeline, order: Order, seated: read Seating? = none) -> Plan {
  proved require if seated is some(rows) { rows.is_for(pipeline) }

  place_in_turn(pipeline, pinned_first(pipeline.buffers, arrange(pipeline, order)), seated)
}

fn pinned_first(buffers: [Buffer], take ids: List<Id>) -> List<Id> {
  require every id in ids { id < buffers.size }
  claim is_permutation(result, old ids)
  claim pipeline.is_in_order(result, id => Int(buffers[id].pin is none))

  sort_down(edit ids, id => Int(buffers[id].pin is not none))
  ids
}

fn place_in_turn(pipeline: Pipeline, ids: [Id], seated: read Seating?) -> Plan {
  proved require if seated is some(rows) { rows.is_for(pipeline) }
  claim is_greedy(pipeline.buffers, ids, result)
  claim seated is not none or not placement.greedy_offsets(pipeline.buffers, ids).has(none)

  if seated is some(rows) and place_in_rows(pipeline, rows, ids) is some(found) { return found }
  place_in_lists(pipeline, ids)
}

// If the order leaves no buffer out, the plan has each one at its pin, or else as low as it fits at
// its turn.
spec fn is_greedy(buffers: [Buffer], ids: [Id], found: Plan) -> Bool {
  offsets = placement.greedy_offsets(buffers, ids)
  offsets.has(none) or placement.is_plan_of(buffers, offsets, found)
}

// The plan is the same with or without the pipeline's seating, which only makes it faster.
pub fn rows_change_no_plan(pipeline: Pipeline, ids: [Id], rows: Seating) -> Bool {
  proved require rows.is_for(pipeline)
  claim result

  fast = place_in_turn(pipeline, ids, rows)
  plain = place_in_turn(pipeline, ids, none)
  fast == plain
}

fn place_in_lists(pipeline: Pipeline, ids: [Id]) -> Plan {
  claim placement.is_plan_of(
    pipeline.buffers,
    placement.greedy_offsets(pipeline.buffers, ids),
    result,
  )

  var layout = Layout(pipeline)
  for turn, id in ids {
    invariant layout.offsets == placement.greedy_offsets(pipeline.buffers, ids[..turn])

    if pipeline.buffers[id].pin is some(offset) {
      layout.place(id, offset)
      continue
    }

    offset = layout.lowest_offset(id)
    layout.place(id, offset)
    proof placement.the_lowest_fit_comes_next(pipeline.buffers, ids, turn, offset)
  }

  layout.plan()
}

// Returns none if the plan grows too large for a row's lanes.
simd fn place_in_rows(pipeline: Pipeline, seated: Seating, ids: [Id]) -> Plan? {
  proved require seated.is_for(pipeline)
  claim if result is some(found) { is_greedy(pipeline.buffers, ids, found) }

  var board = Board(seated)
  for turn, id in ids {
    spec offsets = placement.greedy_offsets(pipeline.buffers, ids[..turn])

    invariant board.shows(seated, offsets)

    if pipeline.buffers[id].pin is some(offset) {
      seat = seated.seats[id] else continue
      end = try u32.of(offset + seated.guests[seat].size)
      board.place(seat, u32(offset), end)
      continue
    }

    seat = seated.seats[id] else {
      proof placement.the_lowest_fit_comes_next(pipeline.buffers, ids, turn, 0)
      continue
    }

    guest = seated.guests[seat]
    offset = try board.lowest_offset(seated, guest, seating.max_lane)
    proof lanes_give_the_lowest_fit(board, seated, pipeline, offsets, id, offset)
    board.place(seat, offset, offset + guest.size)
  }

  proof the_top_lane_ends_the_plan(
    board,
    seated,
    pipeline,
    placement.greedy_offsets(pipeline.buffers, ids),
    board.plan(seated),
  )
  board.plan(seated)
}

// The highest key goes first. A sort keeps the order of ties, so each key breaks the next one's,
// and remaining ties go to the earlier buffer.
fn arrange(pipeline: Pipeline, order: Order) -> List<Id> {
  buffers = pipeline.buffers
  var ids = copy pipeline.by_first
  match order {
    :largest => sort_down(edit ids, id => buffers[id].size)
    :longest => {
      sort_down(edit ids, id => buffers[id].size)
      sort_down(edit ids, id => extra_steps(buffers[id]))
    }
    :area => {
      sort_down(edit ids, id => buffers[id].size)
      sort_down(edit ids, id => Int(area(buffers[id]) % (1 << 62)))
      sort_down(edit ids, id => Int(area(buffers[id]) >> 62))
    }
    :busiest => {
      peaks = peak_loads(pipeline)
      sort_down(edit ids, id => buffers[id].size)
      sort_down(edit ids, id => peaks[id])
    }
    :earliest => {
      sort_down(edit ids, id => buffers[id].size)
      sort_down(edit ids, id => -buffers[id].first)
    }
    :bottom_up => {
      peaks = peak_loads(pipeline)
      sort_down(edit ids, id => extra_steps(buffers[id]))
      sort_down(edit ids, id => peaks[id])
      return skyline.bottom_up(pipeline, ids)
    }
  }

  ids
}

fn sort_down(edit ids: [Id], key: fn(Id) -> Int) { ids.sort_by_int(id => -key(id)) }

fn extra_steps(buffer: Buffer) -> Int { buffer.last - buffer.first }

fn area(buffer: Buffer) -> i128 { (i128(extra_steps(buffer)) + 1) * buffer.size }

// Returns the load of the busiest step in each buffer's life.
simd fn peak_loads(pipeline: Pipeline) -> List<Int> {
  loads = bound.unpadded_loads(pipeline)
  pipeline.spans.map(span => {
    var peak = 0
    for bytes in loads[span.from..span.to] { peak = max(peak, bytes) }
    peak
  })
}
