// Picks among a buffer's neighbors on a board, as if from the list that `Layout.alive_with` makes.
// That list is in order of the era in which each one first meets the buffer, then of offset, and
// then of when it was placed. It has hundreds of buffers for a long life, so it's never built here.
// Pinned buffers are left out of it, since the search can't move them.
import masks
import ./board { Board }
import ./layout
import ./pipeline { Pipeline }
import ./ranking { Ranking }
import ./seating { Group, Lanes, Seat, Seating, has_lane, max_lane, row_size }

// Ranking this many buffers too many costs less than another look at all the neighbors.
const spare_candidates = 8

// A buffer's life in a Layout's eras.
pub data Life {
  first_era: u32 = 0,
  after_era: u32 = 0,
  started: u32 = 0,        // How many movable buffers start before it's over.
  slots_to_scan: u32 = 0,  // What `Layout.slots_to_scan` returns when every buffer is placed.
}

// A Layout's eras, for seated buffers.
pub type Eras {
  pub readonly lives: List<Life>,  // By seat.
  firsts: List<Lanes>,             // Each seat's first era.
  by_first: List<Seat>,            // The seats of the buffers that aren't pinned.
  started_before: List<u32>,       // How many of those start before each era.
}

pub fn Eras.new(pipeline: Pipeline, seating: Seating) -> Eras {
  starts = layout.era_starts(pipeline)
  var by_position = List<u32>(), started_by = List<u32>()
  var by_first = List<Seat>(), started_before = List<u32>()
  for id in pipeline.by_first {
    if starts.get(started_before.size) == pipeline.buffers[id].first {
      started_before.push(u32(by_first.size))
    }

    by_position.push(u32(started_before.size - 1))
    if seating.seats[id] is some(seat) and pipeline.buffers[id].pin is none { by_first.push(seat) }
    started_by.push(u32(by_first.size))
  }

  started_before.push(u32(by_first.size))

  var lives = List.filled(seating.guests.size, Life {}), slots = List.filled(starts.size, 0)
  for taken in seating.seats {
    seat = taken else continue
    edit life = lives[seat]
    life.first_era = by_position[seating.guests[seat].from]
    life.after_era = by_position[seating.guests[seat].to - 1] + 1
    life.started = started_by[seating.guests[seat].to - 1]
    for edit count in slots[life.first_era..life.after_era] { count += 1 }
  }

  for edit life in lives {
    life.slots_to_scan = u32(slots[life.first_era..life.after_era].sum())
  }

  firsts = seating.lanes(guest => by_position[guest.from])
  Eras { lives, firsts, by_first, started_before }
}

pub type Picker {
  seating: read Seating,
  eras: read Eras,
  placed_at: List<Int>,  // By seat.
  clock: Int,
  ranking: Ranking = Ranking(),
  met: List<Seat> = [],    // The neighbors that first meet a buffer in one era.
  keys: List<Lanes> = [],  // A row for each group.
}

// The buffers count as having been placed in the order of the list.
pub fn Picker.new(seating: read Seating, eras: read Eras) -> Picker {
  placed_at = seating.guests.map(guest => Int(guest.id))
  Picker { seating, eras, placed_at, clock: seating.seats.size }
}

pub inline fn Picker.note_placed(edit self, seat: Seat) {
  @placed_at[seat] = @clock
  @clock += 1
}

// Returns the neighbor at this index of the list.
pub simd fn Picker.neighbor_at(edit self, board: Board, center: Seat, index: Int) -> Seat {
  guest = @seating.guests[center]
  first_era = @eras.lives[center].first_era

  // The neighbors that start after its first era are the last of all to start before it ends.
  started_before = @eras.started_before
  started = @eras.lives[center].started
  position = Int(started) - guest.neighbor_count + index
  var index_in_era = index
  @met.clear()
  if position >= started_before[first_era + 1] {
    era = @eras.lives[@eras.by_first[position]].first_era
    @met.extend(@eras.by_first[started_before[era]..min(started_before[era + 1], started)])
    index_in_era = position - started_before[era]
  } else {
    firsts = @eras.firsts[..]
    push_seats(edit @met, @seating.groups_of(guest), (_, group) => {
      row = firsts[group.row]
      group.neighbors & masks.bitmask_x16(lane => row[lane] <= first_era)
    })
  }

  placed_at = @placed_at[..]
  @ranking.sort(edit @met, (_, seat) => (Int(board.start(seat)), placed_at[seat]))
  @met[index_in_era]
}

// Leaves the whole list in `chosen`.
pub fn Picker.all(edit self, board: Board, center: Seat, edit chosen: List<Seat>) {
  chosen.clear()
  push_seats(
    edit chosen,
    @seating.groups_of(@seating.guests[center]),
    (_, group) => group.neighbors,
  )

  lives = @eras.lives[..]
  placed_at = @placed_at[..]
  first_era = lives[center].first_era
  @ranking.sort(edit chosen, (_, seat) => {
    era = Int(max(lives[seat].first_era, first_era))
    ((era << 32) + board.start(seat), placed_at[seat])
  })
}

// Leaves in `chosen` the `count` neighbors that start nearest to `level`, nearest first. Ties stay
// in the order of the list.
pub simd fn Picker.nearest(
  edit self,
  board: Board,
  center: Seat,
  level: u32,
  count: Size,
  edit chosen: List<Seat>,
) {
  guest = @seating.guests[center]
  groups = @seating.groups_of(guest)
  first_era = @eras.lives[center].first_era
  @keys.grow_to(groups.size, [0; row_size])
  edit keys = @keys[..groups.size]
  for at, group in groups {
    starts = board.rows[group.row].starts
    for lane in 0..row_size {
      gap = distance(starts[lane], level)
      keys[at][lane] = if has_lane(group.neighbors, lane) { gap } else { max_lane }
    }
  }

  var cut = narrow(keys, guest.neighbor_count, count)
  if cut.count > count + spare_candidates {
    // Many are equally far, so the earlier eras win.
    for at, group in groups {
      firsts = @eras.firsts[group.row]
      for lane in 0..row_size {
        key = if keys[at][lane] < cut.limit { 0 } else { max(firsts[lane], first_era) - first_era }
        keys[at][lane] = if keys[at][lane] <= cut.limit { key } else { max_lane }
      }
    }

    cut = narrow(keys, cut.count, count)
  }

  chosen.clear()
  push_seats(edit chosen, groups, (at, _) => masks.bitmask_x16(lane => keys[at][lane] <= cut.limit))

  lives = @eras.lives[..]
  placed_at = @placed_at[..]
  @ranking.sort(edit chosen, (_, seat) => {
    start = board.start(seat)
    by_distance = (Int(distance(start, level)) - (1 << 31)) * (1 << 32)
    era = Int(max(lives[seat].first_era, first_era))
    (by_distance + 2 * era + Int(start > level), placed_at[seat])
  })

  chosen.truncate(count)
}

inline fn distance(a: u32, b: u32) -> u32 { max(a, b) - min(a, b) }

// `count` keys are at most `limit`.
type Cut { limit: u32, count: Int }

// Finds a limit that lets at least `wanted` keys through, and few more unless they tie with it.
// There are `total` keys, apart from those that are `max_lane`.
inline fn narrow(keys: [Lanes], total: Int, wanted: Int) -> Cut {
  var cut = Cut { limit: max_lane - 1, count: total }, low = u32(0), guess = u32(0)
  while cut.count > wanted + spare_candidates and low < cut.limit {
    var count = 0, belows = [u32(0); row_size], aboves = [max_lane; row_size]
    for row in keys {
      count += masks.bitmask_x16(lane => row[lane] <= guess).count_ones()
      for lane in 0..row_size {
        belows[lane] = if row[lane] <= guess { max(belows[lane], row[lane]) } else { belows[lane] }
        aboves[lane] = if row[lane] > guess { min(aboves[lane], row[lane]) } else { aboves[lane] }
      }
    }

    var below = u32(0), above = max_lane
    for lane in 0..row_size { below = max(below, belows[lane]) }
    for lane in 0..row_size { above = min(above, aboves[lane]) }
    if count >= wanted { cut = Cut { limit: below, count } } else { low = above }

    // The keys may be of any magnitude, so this is the geometric mean.
    mean = (F64(low) * F64(cut.limit)).sqrt().to_int() else panic("it's between two keys")
    guess = u32(mean)
  }

  cut
}

// Pushes the seats that `lanes` picks in each group. It's hard to predict how many a group has, so
// one loop goes through four of them.
inline fn push_seats(edit seats: List<Seat>, groups: [Group], lanes: fn(Size, Group) -> u16) {
  for first in 0..groups.size by 4 {
    var picked = u64(0)
    for at in first..min(first + 4, groups.size) {
      picked |= u64(lanes(at, groups[at])) << (at % 4 * row_size)
    }

    while picked != 0 {
      bit = masks.first_set_bit(picked)
      seats.push(groups[first + bit / row_size].row * row_size + u32(bit % row_size))
      picked = masks.clear_first_set_bit(picked)
    }
  }
}
