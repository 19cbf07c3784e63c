// A plan that's being built for seated buffers. It finds the same offsets as a Layout, but keeps
// nothing in order, so placing or lifting a buffer is only a store.
import masks
import ./pipeline { Alignment, ByteCount }
import ./plan { Plan }
import ./seating { Group, Guest, Lanes, Seat, Seating, has_lane, row_size }

// The bytes that each buffer of a row takes. One that isn't placed ends at 0.
pub data Row { starts: Lanes, ends: Lanes }

pub type Board { pub readonly rows: List<Row> }

pub fn Board.new(seating: Seating) -> Board {
  empty = Row { starts: [0; row_size], ends: [0; row_size] }
  Board { rows: List.filled(seating.row_count(), empty) }
}

pub fn Board.of_plan(seating: Seating, plan: Plan) -> Board {
  var board = Board(seating)
  for id, offset in plan.offsets {
    seat = seating.seats[id] else continue
    board.place(seat, u32(offset), u32(offset + seating.guests[seat].size))
  }

  board
}

pub inline fn Board.start(self, seat: Seat) -> u32 {
  @rows[seat / row_size].starts[seat % row_size]
}

pub inline fn Board.end(self, seat: Seat) -> u32 { @rows[seat / row_size].ends[seat % row_size] }

pub inline fn Board.place(edit self, seat: Seat, start: u32, end: u32) {
  edit row = @rows[seat / row_size]
  row.starts[seat % row_size] = start
  row.ends[seat % row_size] = end
}

pub inline fn Board.remove(edit self, seat: Seat) {
  @rows[seat / row_size].ends[seat % row_size] = 0
}

// Returns the lowest aligned offset at which the buffer fits among those that are placed, or none
// if it wouldn't then end by `ceiling`.
pub inline fn Board.lowest_offset(self, seating: Seating, guest: Guest, ceiling: u32) -> u32? {
  var offset = 0
  while offset + guest.size <= ceiling {
    next = @pass_obstacles(seating, guest, u32(offset))
    if next == offset { return u32(offset) }
    offset = next
  }

  none
}

// Returns `from` if the buffer fits there. Otherwise it returns a higher aligned offset, and the
// buffer fits at none in between.
pub inline fn Board.pass_obstacles(self, seating: Seating, guest: Guest, from: u32) -> Int {
  groups = seating.groups_of(guest)
  var highest = @highest_end(groups[..guest.lasting_groups], from + guest.size)
  if highest <= from and guest.lasting_groups < groups.size {
    highest = @highest_end(groups[guest.lasting_groups..], from + guest.size)
  }

  if highest > from { return align(highest, guest.alignment) }

  var offset = Int(from)
  for partner in seating.partners_of(guest) {
    start = Int(@start(partner))
    end = @end(partner)
    if max(start, offset) >= min(Int(end), offset + guest.size) { continue }
    can_share = start >= offset and align(u32(start), guest.alignment) == start
    offset = if can_share { start } else { align(end, guest.alignment) }
  }

  offset
}

// Returns the highest end among the strangers that start below `limit`.
inline fn Board.highest_end(self, groups: [Group], limit: u32) -> u32 {
  var ends = [u32(0); row_size]
  for group in groups {
    row = @rows[group.row]
    for lane in 0..row_size {
      is_below = has_lane(group.strangers, lane) & (row.starts[lane] < limit)
      ends[lane] = if is_below { max(ends[lane], row.ends[lane]) } else { ends[lane] }
    }
  }

  var highest = u32(0)
  for lane in 0..row_size { highest = max(highest, ends[lane]) }
  highest
}

pub inline fn align(offset: u32, alignment: Alignment) -> Int {
  claim result % alignment == 0 and offset <= result < offset + alignment

  if alignment & (alignment - 1) == 0 {
    proof a_mask_rounds_down(offset + alignment - 1, alignment)
    return (offset + alignment - 1) & -alignment
  }

  Int(offset).round_up(alignment)
}

proof fn a_mask_rounds_down(number: Int, alignment: Alignment) {
  require 0 <= number < 1 << 61, alignment & (alignment - 1) == 0
  claim (number & -alignment) % alignment == 0
  claim number - alignment < number & -alignment <= number

  prove any bit in 0..61 { alignment == 1 << bit } by bits
  prove every bit in 0..61 {
    if alignment == 1 << bit { number & -alignment == number - number % alignment }
  } by {
    cases bit
  }
}

pub simd fn Board.size(self) -> u32 {
  var size = u32(0)
  for row in @rows {
    for lane in 0..row_size { size = max(size, row.ends[lane]) }
  }

  size
}

pub simd fn Board.seats_ending_at(self, end: u32) -> List<Seat> {
  var seats = List<Seat>()
  for at, row in @rows {
    if masks.bitmask_x16(lane => row.ends[lane] == end) == 0 { continue }
    for lane in 0..row_size {
      if row.ends[lane] == end { seats.push(Seat(at * row_size + lane)) }
    }
  }

  seats
}

pub fn Board.plan(self, seating: Seating) -> Plan {
  offsets =
    seating.seats.map(seat => ByteCount(if seat is some(taken) { @start(taken) } else { 0 }))
  Plan { offsets, size: @size() }
}
