// Lifts some buffers off a board, and drops them back one by one, each as low as it fits.
//
// Most of them land where they were, and finding that out from the floor up is slow. But a buffer
// that was as low as it fit can only go lower by taking bytes that have been freed since. So each
// keeps a range that covers those, and offsets that miss it are skipped.
import masks
import ./board { Board, Row, align }
import ./neighbors { Eras }
import ./seating { Guest, Seat, Seating, has_lane, max_lane, row_size }

// The most buffers in one lift.
pub const capacity = 3 * row_size

// A number for each lifted buffer, in the order that they're dropped.
type Column = [u32; capacity]

pub type Lift {
  seating: read Seating,
  eras: read Eras,
  // By seat, what neighbors have freed below each buffer since it was last as low as it fit.
  freed: List<Row>,

  // Each lifted buffer's span, eras and old bytes.
  froms: Column = [0; capacity],
  tos: Column = [0; capacity],
  first_eras: Column = [0; capacity],
  after_eras: Column = [0; capacity],
  starts: Column = [0; capacity],
  ends: Column = [0; capacity],

  // What it will find at its turn: what's been freed below it, and how many of a Layout's slots
  // would be missing from its eras.
  freed_starts: Column = [0; capacity],
  freed_ends: Column = [0; capacity],
  missing_slots: Column = [0; capacity],

  // How many groups this lift's drops have looked at. Each stair of a staircase takes a look at all
  // of a buffer's groups.
  groups_seen: Int = 0,
}

// `slots_scanned` is the work that a Layout would have done, and `moved` has a bit for each turn.
pub data Outcome { is_kept: Bool, slots_scanned: Int, groups_seen: Int, moved: u64 }

// Until a buffer has been dropped, there may be room anywhere below it.
pub fn Lift.new(seating: read Seating, eras: read Eras) -> Lift {
  everything = Row { starts: [0; row_size], ends: [max_lane; row_size] }
  Lift { seating, eras, freed: List.filled(seating.row_count(), everything) }
}

// The board stays as it was if a buffer would end above `top`, or more of them would end there. It
// has to hold a sound plan, which only this function changes.
pub simd fn Lift.try_order(edit self, edit board: Board, seats: [Seat], top: u32) -> Outcome {
  require seats.size <= capacity

  var room_at_top = 0
  for turn, seat in seats {
    room_at_top += Int(board.end(seat) == top)
    @pick_up(board, turn, seat)
    board.remove(seat)
  }

  @compare_pairs(seats.size)

  @groups_seen = 0
  var slots_scanned = 0, moved = u64(0), displaced = u64(0)
  for turn, seat in seats {
    guest = @seating.guests[seat]
    slots_scanned += @eras.lives[seat].slots_to_scan - @missing_slots[turn]
    ceiling = if room_at_top > 0 { top } else { top - 1 }
    offset = @lowest_offset(board, guest, turn, (displaced >> turn) & 1 != 0, ceiling) else {
      for undone, its_seat in seats { board.place(its_seat, @starts[undone], @ends[undone]) }
      return Outcome { is_kept: false, slots_scanned, groups_seen: @groups_seen, moved: 0 }
    }

    end = offset + guest.size
    board.place(seat, offset, end)
    room_at_top -= Int(end == top)
    if offset != @starts[turn] {
      moved |= u64(1) << turn
      displaced |= @note_move(turn, offset, end)
    }
  }

  @settle(board, seats, moved)
  Outcome { is_kept: true, slots_scanned, groups_seen: @groups_seen, moved }
}

inline fn Lift.pick_up(edit self, board: Board, turn: Size, seat: Seat) {
  guest = @seating.guests[seat]
  @froms[turn] = guest.from
  @tos[turn] = guest.to
  @first_eras[turn] = @eras.lives[seat].first_era
  @after_eras[turn] = @eras.lives[seat].after_era
  @starts[turn] = board.start(seat)
  @ends[turn] = board.end(seat)
  @freed_starts[turn] = @freed[seat / row_size].starts[seat % row_size]
  @freed_ends[turn] = @freed[seat / row_size].ends[seat % row_size]
}

// At a buffer's turn, it's off the board, and so are all that come after it.
inline fn Lift.compare_pairs(edit self, count: Size) {
  require count <= capacity

  for first in 0..count by row_size {
    var missing = [u32(0); row_size], lows = [u32(0); row_size], highs = [u32(0); row_size]
    for lane in 0..row_size {
      lows[lane] = @freed_starts[first + lane]
      highs[lane] = @freed_ends[first + lane]
    }

    for other in first..count {
      earlier = u16.wrap((u64(1) << (other - first)) - 1)
      for lane in 0..row_size {
        turn = first + lane
        from = max(@first_eras[turn], @first_eras[other])
        shared_eras = max(from, min(@after_eras[turn], @after_eras[other])) - from
        missing[lane] = if has_lane(earlier, lane) {
          missing[lane] + shared_eras
        } else {
          missing[lane]
        }

        is_freed = has_lane(earlier, lane) & @is_under(other, turn)
        lows[lane] = if is_freed { min(lows[lane], @starts[other]) } else { lows[lane] }
        highs[lane] = if is_freed { max(highs[lane], @ends[other]) } else { highs[lane] }
      }
    }

    for lane in 0..row_size {
      turn = first + lane
      @missing_slots[turn] = missing[lane] + (@after_eras[turn] - @first_eras[turn])
      @freed_starts[turn] = lows[lane]
      @freed_ends[turn] = highs[lane]
    }
  }
}

inline fn Lift.share_a_step(self, a: Int, b: Int) -> Bool {
  (@froms[a] < @tos[b]) & (@froms[b] < @tos[a])
}

// Whether one buffer may have kept the other from going lower. A partner at the same offset can.
inline fn Lift.is_under(self, lower: Int, upper: Int) -> Bool {
  @share_a_step(lower, upper) & (@starts[lower] <= @starts[upper])
}

// Returns what `Board.lowest_offset` would. The buffer still fits where it was, unless a buffer
// that has moved `is_in_the_way`.
inline fn Lift.lowest_offset(
  edit self,
  board: Board,
  guest: Guest,
  turn: Size,
  is_in_the_way: Bool,
  ceiling: u32,
) -> u32? {
  old_offset = Int(@starts[turn])
  freed_end = @freed_ends[turn]
  if (freed_end == 0) & (not is_in_the_way) & (@ends[turn] <= ceiling) { return @starts[turn] }

  lowest = @freed_starts[turn] - min(@freed_starts[turn], guest.size - 1)
  var offset = min(align(lowest, guest.alignment), old_offset)
  loop {
    if offset >= freed_end { offset = max(offset, old_offset) }
    if offset + guest.size > ceiling { return none }
    if offset == old_offset and not is_in_the_way { return u32(offset) }

    @groups_seen += @seating.groups_of(guest).size
    next = board.pass_obstacles(@seating, guest, u32(offset))
    if next == offset { return u32(offset) }
    offset = next
  }
}

// Frees a moved buffer's old bytes for the others, and returns those whose place it has taken.
inline fn Lift.note_move(edit self, moved: Size, start: u32, end: u32) -> u64 {
  old_start = @starts[moved]
  old_end = @ends[moved]
  var displaced = u64(0)
  for first in 0..capacity by row_size {
    beside = masks.bitmask_x16(lane => @share_a_step(moved, first + lane))
    hit = masks.bitmask_x16(lane => (@starts[first + lane] < end) & (start < @ends[first + lane]))
    displaced |= u64(beside & hit) << first
    for lane in 0..row_size {
      turn = first + lane
      is_freed = has_lane(beside, lane) & (old_start <= @starts[turn])
      @freed_starts[turn] = min(@freed_starts[turn], if is_freed { old_start } else { max_lane })
      @freed_ends[turn] = max(@freed_ends[turn], if is_freed { old_end } else { 0 })
    }
  }

  displaced
}

// Tells the neighbors of each moved buffer what it freed. The lifted ones are as low as they fit.
inline fn Lift.settle(edit self, board: Board, seats: [Seat], moved: u64) {
  var rest = moved
  while rest != 0 {
    turn = masks.first_set_bit(rest)
    rest = masks.clear_first_set_bit(rest)
    old_start = @starts[turn]
    old_end = @ends[turn]
    for group in @seating.groups_of(@seating.guests[seats[turn]]) {
      starts = board.rows[group.row].starts
      edit freed = @freed[group.row]
      for lane in 0..row_size {
        is_freed = has_lane(group.neighbors, lane) & (old_start <= starts[lane])
        freed.starts[lane] = min(freed.starts[lane], if is_freed { old_start } else { max_lane })
        freed.ends[lane] = max(freed.ends[lane], if is_freed { old_end } else { 0 })
      }
    }
  }

  for seat in seats {
    edit freed = @freed[seat / row_size]
    freed.starts[seat % row_size] = max_lane
    freed.ends[seat % row_size] = 0
  }
}
