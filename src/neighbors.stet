// Picks among a buffer's neighbors on a board, as if from the list that `Layout.alive_with` makes.
// That list is in order of the era in which each one first meets the buffer, then of offset, and
// then of when it was placed. It has hundreds of buffers for a long life, so it's never built here.
import masks
import ./board { Board }
import ./layout
import ./pipeline { Pipeline }
import ./ranking { Ranking }
import ./seating { Group, Guest, Lanes, Seat, Seating, each_seat, has_lane, max_lane, row_size }

// Ranking this many buffers too many costs less than another look at all the neighbors.
const spare_candidates = 8

// A Layout's eras, for seated buffers.
pub type Eras {
  by_position: List<u32>,
  firsts: List<Lanes>,        // Each seat's first era.
  started_before: List<Int>,  // How many buffers start before each era.
  slots_before: List<Int>,    // How many slots a full Layout has before each era.
}

pub fn Eras.new(pipeline: Pipeline, seating: Seating) -> Eras {
  starts = layout.era_starts(pipeline)
  var by_position = List<u32>(), era = 0
  for id in pipeline.by_first {
    if starts.get(era + 1) == pipeline.buffers[id].first { era += 1 }
    by_position.push(u32(era))
  }

  var started_before = List.filled(starts.size + 1, 0), slots_before = copy started_before
  for guest in seating.guests {
    if guest.size == 0 { continue }
    first = by_position[guest.from]
    started_before[first + 1] += 1
    for alive in first..=by_position[guest.to - 1] { slots_before[alive + 1] += 1 }
  }

  for next in 1..=starts.size {
    started_before[next] += started_before[next - 1]
    slots_before[next] += slots_before[next - 1]
  }

  firsts = seating.lanes(guest => by_position[guest.from])
  Eras { by_position, firsts, started_before, slots_before }
}

pub inline fn Eras.first(self, guest: Guest) -> u32 { @by_position[guest.from] }

// Returns the era after the buffer's last.
pub inline fn Eras.after(self, guest: Guest) -> u32 { @by_position[guest.to - 1] + 1 }

// What `Layout.slots_to_scan` returns when every buffer is placed.
pub inline fn Eras.slots_to_scan(self, guest: Guest) -> Int {
  @slots_before[@after(guest)] - @slots_before[@first(guest)]
}

pub type Picker {
  seating: read Seating,
  eras: read Eras,
  placed_at: List<Int>,  // By seat.
  clock: Int,
  ranking: Ranking = Ranking(),
  sorted: List<Seat> = [],
  keys: List<Lanes> = [],  // A row for each group.
}

// The buffers count as having been placed in the order of the list.
pub fn Picker.new(seating: read Seating, eras: read Eras) -> Picker {
  placed_at = seating.guests.map(guest => Int(guest.id))
  Picker { seating, eras, placed_at, clock: seating.seats.size }
}

pub inline fn Picker.note_placed(edit self, seat: Seat) {
  @placed_at[seat] = @clock
  @clock += 1
}

// Returns the neighbor at this index of the list.
pub simd fn Picker.neighbor_at(edit self, board: Board, guest: Guest, index: Int) -> Seat {
  groups = @seating.groups_of(guest)
  first_era = @eras.first(guest)
  var met_at_first = 0
  for group in groups {
    met_at_first += @met_in(group, first_era, first_era).count_ones()
  }

  // All the buffers that start in a later era are neighbors, up to the end of the life.
  var era = first_era, index_in_era = index
  if index >= met_at_first {
    later_eras = @eras.started_before[first_era + 1..@eras.after(guest)]
    started = later_eras[0] + index - met_at_first
    era += u32(later_eras.partition_point(before => before <= started))
    index_in_era = started - @eras.started_before[era]
  }

  for group in groups {
    each_seat(group.row, @met_in(group, era, first_era), seat => {
      @ranking.add(seat, board.start(seat), @placed_at[seat])
    })
  }

  @ranking.sort_into(edit @sorted)
  @sorted[index_in_era]
}

// Returns which neighbors first meet the buffer in this era.
inline fn Picker.met_in(self, group: Group, era: u32, first_era: u32) -> u16 {
  firsts = @eras.firsts[group.row]
  group.neighbors & masks.bitmask_x16(lane => max(firsts[lane], first_era) == era)
}

inline fn Picker.meeting_era(self, seat: Seat, first_era: u32) -> Int {
  max(@eras.firsts[seat / row_size][seat % row_size], first_era)
}

// Leaves the whole list in `chosen`.
pub simd fn Picker.all(edit self, board: Board, guest: Guest, edit chosen: List<Seat>) {
  first_era = @eras.first(guest)
  for group in @seating.groups_of(guest) {
    each_seat(group.row, group.neighbors, seat => {
      major = (@meeting_era(seat, first_era) << 32) | board.start(seat)
      @ranking.add(seat, major, @placed_at[seat])
    })
  }

  @ranking.sort_into(edit chosen)
}

// Leaves in `chosen` the `count` neighbors that start nearest to `level`, nearest first. Ties stay
// in the order of the list.
pub simd fn Picker.nearest(
  edit self,
  board: Board,
  guest: Guest,
  level: u32,
  count: Size,
  edit chosen: List<Seat>,
) {
  groups = @seating.groups_of(guest)
  first_era = @eras.first(guest)
  @keys.grow_to(groups.size, [0; row_size])
  edit keys = @keys[..groups.size]
  for at, group in groups {
    starts = board.rows[group.row].starts
    for lane in 0..row_size {
      gap = distance(starts[lane], level)
      keys[at][lane] = if has_lane(group.neighbors, lane) { gap } else { max_lane }
    }
  }

  var cut = narrow(keys, guest.neighbor_count, count)
  if cut.count > count + spare_candidates {
    // Many are equally far, so the earlier eras win.
    for at, group in groups {
      firsts = @eras.firsts[group.row]
      for lane in 0..row_size {
        key = if keys[at][lane] < cut.limit { 0 } else { max(firsts[lane], first_era) - first_era }
        keys[at][lane] = if keys[at][lane] <= cut.limit { key } else { max_lane }
      }
    }

    cut = narrow(keys, cut.count, count)
  }

  for at, group in groups {
    near = masks.bitmask_x16(lane => @keys[at][lane] <= cut.limit)
    each_seat(group.row, near, seat => {
      start = board.start(seat)
      by_distance = (Int(distance(start, level)) - (1 << 31)) * (1 << 32)
      major = by_distance + 2 * @meeting_era(seat, first_era) + Int(start > level)
      @ranking.add(seat, major, @placed_at[seat])
    })
  }

  @ranking.sort_into(edit chosen)
  chosen.truncate(count)
}

inline fn distance(a: u32, b: u32) -> u32 { max(a, b) -% min(a, b) }

// `count` keys are at most `limit`.
type Cut { limit: u32, count: Int }

// Finds a limit that lets at least `wanted` keys through, and few more unless they tie with it.
// There are `total` keys, apart from those that are `max_lane`.
inline fn narrow(keys: [Lanes], total: Int, wanted: Int) -> Cut {
  var cut = Cut { limit: max_lane - 1, count: total }, low = u32(0), guess = u32(0)
  while cut.count > wanted + spare_candidates and low < cut.limit {
    var count = 0, belows = [u32(0); row_size], aboves = [max_lane; row_size]
    for row in keys {
      count += masks.bitmask_x16(lane => row[lane] <= guess).count_ones()
      for lane in 0..row_size {
        belows[lane] = if row[lane] <= guess { max(belows[lane], row[lane]) } else { belows[lane] }
        aboves[lane] = if row[lane] > guess { min(aboves[lane], row[lane]) } else { aboves[lane] }
      }
    }

    var below = u32(0), above = max_lane
    for lane in 0..row_size { below = max(below, belows[lane]) }
    for lane in 0..row_size { above = min(above, aboves[lane]) }
    if count >= wanted { cut = Cut { limit: below, count } } else { low = above }

    // The keys may be of any magnitude, so this is the geometric mean.
    guess = u32((F64(low) * F64(cut.limit)).sqrt().to_int_clamped(0, max_lane))
  }

  cut
}
