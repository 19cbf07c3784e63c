// A plan that's being built for seated buffers. It finds the same offsets as a Layout, but keeps
// nothing in order, so placing or lifting a buffer is only a store.
part proofs/board

import masks
import ./pipeline { Alignment, ByteCount, Id, Pipeline }
import ./placement
import ./plan { Plan }
import ./seating { Group, Guest, Lanes, Seat, Seating, has_lane, row_size }

// The bytes that each buffer of a row takes. One that isn't placed ends at 0.
pub data Row { starts: Lanes, ends: Lanes }

pub type Board { pub readonly rows: List<Row> }

// Whether the board has each seated buffer at its offset, and nothing else. Empty ones stay at 0.
pub spec fn Board.shows(self, seating: Seating, offsets: [ByteCount?]) -> Bool {
  @rows.size * row_size == seating.guests.size
    and offsets.size == seating.seats.size
    and (every id, seat in seating.seats { seat is not none or (offsets[id] else 0) == 0 })
    and every seat, guest in seating.guests {
      if guest.size > 0 and offsets.get(guest.id) is some(some(offset)) {
        @rows[seat / row_size].starts[seat % row_size] == offset
          and @rows[seat / row_size].ends[seat % row_size] == offset + guest.size
      } else {
        @rows[seat / row_size].ends[seat % row_size] == 0
      }
    }
}

pub spec fn Board.is_lowest(
  self,
  groups: [Group],
  partners: [Seat],
  guest: Guest,
  offset: Int,
) -> Bool {
  offset >= 0
    and offset % guest.alignment == 0
    and not @blocks(groups, partners, guest, offset)
    and @blocks_all(groups, partners, guest, 0, offset)
}

pub fn Board.new(seating: Seating) -> Board {
  empty = Row { starts: [0; row_size], ends: [0; row_size] }
  Board { rows: List.filled(seating.row_count(), empty) }
}

pub fn Board.of_plan(seating: Seating, plan: Plan) -> Board {
  var board = Board(seating)
  for id, offset in plan.offsets {
    seat = seating.seats[id] else continue
    board.place(seat, u32(offset), u32(offset + seating.guests[seat].size))
  }

  board
}

pub inline fn Board.start(self, seat: Seat) -> u32 {
  @rows[seat / row_size].starts[seat % row_size]
}

pub inline fn Board.end(self, seat: Seat) -> u32 { @rows[seat / row_size].ends[seat % row_size] }

pub inline fn Board.place(edit self, seat: Seat, start: u32, end: u32) {
  edit row = @rows[seat / row_size]
  row.starts[seat % row_size] = start
  row.ends[seat % row_size] = end
}

pub inline fn Board.remove(edit self, seat: Seat) {
  @rows[seat / row_size].ends[seat % row_size] = 0
}

// Returns the lowest aligned offset at which the buffer fits among those that are placed, or none
// if it wouldn't then end by `ceiling`.
pub inline fn Board.lowest_offset(self, seating: Seating, guest: Guest, ceiling: u32) -> u32? {
  claim if result is some(offset) and guest.size > 0 {
    @is_lowest(seating.groups_of(guest), seating.partners_of(guest), guest, offset)
  }

  var offset = 0
  while offset + guest.size <= ceiling {
    invariant offset >= 0 and offset % guest.alignment == 0
    invariant guest.size == 0
      or @blocks_all(seating.groups_of(guest), seating.partners_of(guest), guest, 0, offset)

    next = @pass_obstacles(seating, guest, u32(offset))
    if next == offset { return u32(offset) }
    offset = next
  }

  none
}

// Returns `from` if the buffer fits there. Otherwise it returns a higher aligned offset, and the
// buffer fits at none in between.
pub inline fn Board.pass_obstacles(self, seating: Seating, guest: Guest, from: u32) -> Int {
  spec partners = seating.partners_of(guest)
  claim result == from or (result > from and result % guest.alignment == 0)
  claim if result == from and from % guest.alignment == 0 {
    not @blocks(seating.groups_of(guest), partners, guest, from)
  }

  claim @blocks_all(seating.groups_of(guest), partners, guest, from, result)

  groups = seating.groups_of(guest)
  var highest = @highest_end(groups[..guest.lasting_groups], from + guest.size)
  if highest <= from and guest.lasting_groups < groups.size {
    highest = @highest_end(groups[guest.lasting_groups..], from + guest.size)
  }

  prove every group in groups {
    groups[..guest.lasting_groups].has(group) or groups[guest.lasting_groups..].has(group)
  }

  prove (highest > from) == @has_stranger(groups, from, from + guest.size)
  if highest > from {
    prove @has_stranger(groups, highest - 1, from + guest.size)
    prove every blocked in Int(from)..highest {
      @has_stranger(groups, blocked, blocked + guest.size)
    }

    return align(highest, guest.alignment)
  }

  var offset = Int(from)
  for done, partner in seating.partners_of(guest) {
    invariant offset == from or (offset > from and offset % guest.alignment == 0)
    invariant @blocks_all(groups, partners, guest, from, offset)
    invariant if offset == from {
      every passed in partners[..done] { not @is_shifted(passed, guest, from) }
    }

    start = Int(@start(partner))
    end = @end(partner)
    if max(start, offset) >= min(Int(end), offset + guest.size) { continue }
    prove every blocked in offset..end { blocked == start or @is_shifted(partner, guest, blocked) }
    can_share = start >= offset and align(u32(start), guest.alignment) == start
    offset = if can_share { start } else { align(end, guest.alignment) }
  }

  offset
}

// Returns the highest end among the strangers that start below `limit`.
inline fn Board.highest_end(self, groups: [Group], limit: u32) -> u32 {
  claim not @has_stranger(groups, result, limit)
  claim result == 0 or @has_stranger(groups, result - 1, limit)

  var ends = [u32(0); row_size]
  for done, group in groups {
    invariant every end in ends { end == 0 or @has_stranger(groups, end - 1, limit) }
    invariant every passed in groups[..done] {
      every lane in 0..row_size {
        not @is_below(passed, lane, limit) or @rows[passed.row].ends[lane] <= ends[lane]
      }
    }

    row = @rows[group.row]
    for lane in 0..row_size {
      is_below = has_lane(group.strangers, lane) & (row.starts[lane] < limit)
      ends[lane] = if is_below { max(ends[lane], row.ends[lane]) } else { ends[lane] }
    }
  }

  var highest = u32(0)
  for lane in 0..row_size {
    invariant (highest == 0 or ends.has(highest)) and every at in 0..lane { ends[at] <= highest }

    highest = max(highest, ends[lane])
  }

  highest
}

pub inline fn align(offset: u32, alignment: Alignment) -> Int {
  claim result % alignment == 0 and offset <= result < offset + alignment

  if alignment & (alignment - 1) == 0 {
    proof a_mask_rounds_down(offset + alignment - 1, alignment)
    return (offset + alignment - 1) & -alignment
  }

  Int(offset).round_up(alignment)
}

pub simd fn Board.size(self) -> u32 {
  claim every row in @rows {
    every end in row.ends { end <= result }
  }

  claim result == 0 or any row in @rows { row.ends.has(result) }

  var size = u32(0)
  for row in @rows {
    for lane in 0..row_size { size = max(size, row.ends[lane]) }
  }

  size
}

pub simd fn Board.seats_ending_at(self, end: u32) -> List<Seat> {
  var seats = List<Seat>()
  for at, row in @rows {
    if masks.bitmask_x16(lane => row.ends[lane] == end) == 0 { continue }
    for lane in 0..row_size {
      if row.ends[lane] == end { seats.push(Seat(at * row_size + lane)) }
    }
  }

  seats
}

pub fn Board.plan(self, seating: Seating) -> Plan {
  claim @is_read_as(seating, result)

  offsets =
    seating.seats.map(seat => ByteCount(if seat is some(taken) { @start(taken) } else { 0 }))
  Plan { offsets, size: @size() }
}
