// Why the lanes that a Board looks at are those of the buffers that are in the way.
part of board

// Whether one of the groups' strangers starts below `limit` and ends above `floor`.
spec fn Board.has_stranger(self, groups: [Group], floor: Int, limit: Int) -> Bool {
  any group in groups {
    any lane in 0..row_size {
      @is_below(group, lane, limit) and @rows[group.row].ends[lane] > floor
    }
  }
}

spec fn Board.is_below(self, group: Group, lane: Int, limit: Int) -> Bool {
  group.row < @rows.size
    and has_lane(group.strangers, lane)
    and @rows[group.row].starts[lane] < limit
}

// Whether a partner would overlap the guest, and not start where it does.
spec fn Board.is_shifted(self, partner: Seat, guest: Guest, offset: Int) -> Bool {
  partner / row_size < @rows.size
    and @start(partner) != offset
    and max(@start(partner), offset) < min(@end(partner), offset + guest.size)
}

spec fn Board.blocks(self, groups: [Group], partners: [Seat], guest: Guest, offset: Int) -> Bool {
  @has_stranger(groups, offset, offset + guest.size)
    or any partner in partners { @is_shifted(partner, guest, offset) }
}

// The guest fits at none of the aligned offsets in `from..to`.
spec fn Board.blocks_all(
  self,
  groups: [Group],
  partners: [Seat],
  guest: Guest,
  from: Int,
  to: Int,
) -> Bool {
  every offset in from..to {
    offset % guest.alignment != 0 or @blocks(groups, partners, guest, offset)
  }
}

pub proof fn lanes_give_the_lowest_fit(
  board: Board,
  seated: Seating,
  pipeline: Pipeline,
  offsets: [ByteCount?],
  id: Id,
  offset: Int,
) {
  require seated.is_for(pipeline), board.shows(seated, offsets), id < offsets.size
  require seated.seats[id] is not none

  spec seat = seated.seats[id] else 0
  spec guest = seated.guests[seat]

  require board.is_lowest(seated.groups_of(guest), seated.partners_of(guest), guest, offset)

  claim placement.is_lowest_fit(pipeline.buffers, offsets, id, offset)

  prove every lower in 0..offset + 1 {
    placement.fits(pipeline.buffers, offsets, id, lower)
      == (lower % guest.alignment == 0
        and not board.blocks(seated.groups_of(guest), seated.partners_of(guest), guest, lower))
  } by {
    lanes_block_what_buffers_do(board, seated, pipeline, offsets, id, lower)
  }
}

proof fn lanes_block_what_buffers_do(
  board: Board,
  seated: Seating,
  pipeline: Pipeline,
  offsets: [ByteCount?],
  id: Id,
  offset: Int,
) {
  require seated.is_for(pipeline), board.shows(seated, offsets), id < offsets.size, offset >= 0
  require seated.seats[id] is not none

  spec seat = seated.seats[id] else 0
  spec guest = seated.guests[seat]
  spec buffers = pipeline.buffers
  spec groups = seated.groups_of(guest)
  spec partners = seated.partners_of(guest)
  claim board.blocks(groups, partners, guest, offset)
    == any other in 0..buffers.size { placement.is_in_the_way(buffers, offsets, id, offset, other) }

  seating.a_guest_lists_its_neighbors(seated, pipeline, id)
  prove every other in 0..buffers.size {
    if placement.is_in_the_way(buffers, offsets, id, offset, other) {
      board.blocks(groups, partners, guest, offset)
    }
  } by {
    its_seat = seated.seats[other] else 0
    if placement.are_partners(buffers, id, other) {
      prove partners.has(its_seat) and board.is_shifted(its_seat, guest, offset)
    } else {
      prove any group in groups {
        group.row == its_seat / row_size
          and board.is_below(group, its_seat % row_size, offset + guest.size)
      }
    }
  }
}

proof fn a_mask_rounds_down(number: Int, alignment: Alignment) {
  require 0 <= number < 1 << 61, alignment & (alignment - 1) == 0
  claim (number & -alignment) % alignment == 0
  claim number - alignment < number & -alignment <= number

  prove any bit in 0..61 { alignment == 1 << bit } by bits
  prove every bit in 0..61 {
    if alignment == 1 << bit { number & -alignment == number - number % alignment }
  }
}

pub proof fn the_top_lane_ends_the_plan(
  board: Board,
  seated: Seating,
  pipeline: Pipeline,
  offsets: [ByteCount?],
  found: Plan,
) {
  require seated.is_for(pipeline), board.shows(seated, offsets), board.is_read_as(seated, found)
  claim offsets.has(none) or placement.is_plan_of(pipeline.buffers, offsets, found)

  if not offsets.has(none) {
    prove every at, row in board.rows {
      every lane, end in row.ends {
        end == 0
          or (found.offsets.get(seated.guests[at * row_size + lane].id) is some(offset)
            and offset + pipeline.buffers[seated.guests[at * row_size + lane].id].size == end)
      }
    }
  }
}

pub spec fn Board.is_read_as(self, seating: Seating, found: Plan) -> Bool {
  found.offsets.size == seating.seats.size
    and (every id, seat in seating.seats {
      if seat is some(taken) {
        taken / row_size < @rows.size
          and found.offsets[id] == @rows[taken / row_size].starts[taken % row_size]
      } else {
        found.offsets[id] == 0
      }
    })
    and (every row in @rows {
      every end in row.ends { end <= found.size }
    })
    and (found.size == 0 or any row in @rows {
      any end in row.ends { end == found.size }
    })
}
