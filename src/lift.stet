// Lifts some buffers off a board, and drops them back one by one, each as low as it fits.
import ./board { Board }
import ./neighbors { Eras }
import ./seating { Seat, Seating, row_size }

// The most buffers in one lift.
pub const capacity = 3 * row_size

// A number for each lifted buffer, in the order that they're dropped.
type Column = [u32; capacity]

pub type Lift {
  seating: read Seating,
  eras: read Eras,
  old_starts: Column = [0; capacity],
  first_eras: Column = [0; capacity],
  after_eras: Column = [0; capacity],
  // How many of a Layout's slots would be missing from the buffer's eras when its turn comes.
  missing_slots: Column = [0; capacity],
}

// `slots_scanned` is the work that a Layout would have done.
pub data Outcome { is_kept: Bool, slots_scanned: Int }

pub fn Lift.new(seating: read Seating, eras: read Eras) -> Lift { Lift { seating, eras } }

// The board stays as it was if a buffer would end above `top`, or more of them would end there.
pub simd fn Lift.try_order(edit self, edit board: Board, seats: [Seat], top: u32) -> Outcome {
  require seats.size <= capacity

  var room_at_top = 0
  for turn, seat in seats {
    guest = @seating.guests[seat]
    room_at_top += Int(board.end(seat) == top)
    @old_starts[turn] = board.start(seat)
    @first_eras[turn] = @eras.first(guest)
    @after_eras[turn] = @eras.after(guest)
    board.remove(seat)
  }

  @compare_pairs(seats.size)

  var slots_scanned = 0
  for turn, seat in seats {
    guest = @seating.guests[seat]
    slots_scanned += @eras.slots_to_scan(guest) - @missing_slots[turn]
    found = board.lowest_offset(@seating, guest, if room_at_top > 0 { top } else { top - 1 })
    offset = found else {
      @put_back(edit board, seats)
      return Outcome { is_kept: false, slots_scanned }
    }

    board.place(seat, offset, offset + guest.size)
    room_at_top -= Int(offset + guest.size == top)
  }

  Outcome { is_kept: true, slots_scanned }
}

// Whether the buffer that had this turn in the last lift is now somewhere else.
pub inline fn Lift.has_moved(self, board: Board, turn: Size, seat: Seat) -> Bool {
  board.start(seat) != @old_starts[turn]
}

// Works out what each buffer is missing at its turn: itself, and all that come after it.
inline fn Lift.compare_pairs(edit self, count: Size) {
  require count <= capacity

  for first in 0..count by row_size {
    var missing = [u32(0); row_size]
    for other in first..count {
      for lane in 0..row_size {
        turn = first + lane
        from = max(@first_eras[turn], @first_eras[other])
        to = max(from, min(@after_eras[turn], @after_eras[other]))
        missing[lane] = if u32(turn) <= u32(other) {
          missing[lane] +% (to -% from)
        } else {
          missing[lane]
        }
      }
    }

    for lane in 0..row_size { @missing_slots[first + lane] = missing[lane] }
  }
}

inline fn Lift.put_back(self, edit board: Board, seats: [Seat]) {
  for turn, seat in seats {
    board.place(seat, @old_starts[turn], @old_starts[turn] + @seating.guests[seat].size)
  }
}
