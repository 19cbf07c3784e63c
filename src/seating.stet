// Seats a pipeline's buffers in rows of 16, so that a vector instruction can look at a row at once.
// Each buffer lists the rows that hold its neighbors, which are the buffers that share a step with
// it. Buffers whose lives are alike sit together, so that's only a few rows.
//
// Empty buffers are in nobody's way, and get no seat.
import masks
import ./pipeline { Alignment, Id, Pipeline }

pub const row_size = 16

// A number for each seat of a row.
pub type Lanes = [u32; row_size]

pub type Seat = u32

// A lane has to hold any offset and any position in the pipeline.
pub const max_lane = u32.max_value()

// Finding an offset takes a look at every neighbor for each buffer that's in the way. With more
// than this many alive at once, the sorted lists of a Layout are faster.
const max_alive = 128

// A list that's crowded for its length is one deep stack, where that happens sooner.
fn most_alive_for(buffer_count: Size) -> Int { (buffer_count / 8).clamp(max_alive / 2, max_alive) }

// A buffer has at most a group for each neighbor, and a lane has to hold the count of them all.
const max_buffers = max_lane / (2 * max_alive)

// The lives in one tier differ in length by at most this many bits.
const bits_per_tier = 5

// The seats of one row that hold a buffer's neighbors, with a bit for each. The buffer is one of
// them. Strangers are the neighbors that it can't overwrite or be overwritten by.
pub data Group { row: u32, neighbors: u16, strangers: u16 }

// Part of one of the seating's lists.
data Range { start: u32 = 0, end: u32 = 0 }

// The buffer in a seat. `from` and `to` are its span.
pub type Guest {
  pub readonly id: u32 = 0,
  pub readonly size: u32 = 0,
  pub readonly alignment: Alignment = 1,
  pub readonly from: u32 = 0,
  pub readonly to: u32 = 0,
  pub readonly neighbor_count: u32 = 0,
  groups: Range = Range {},
  pub readonly lasting_groups: u32 = 0,  // How many of them are from its own tier or a higher one.
  partners: Range = Range {},
}

pub type Seating {
  pub readonly guests: List<Guest>,  // By seat. A spare seat's guest has no bytes and no steps.
  pub readonly seats: List<Seat?>,   // By id.
  groups: List<Group> = [],
  partners: List<Seat> = [],
}

// Returns none if the pipeline doesn't suit rows.
pub fn of(pipeline: Pipeline) -> Seating? {
  buffers = pipeline.buffers
  if buffers.size > max_buffers or most_alive(pipeline) > most_alive_for(buffers.size) {
    return none
  }

  if buffers.any(buffer => buffer.size > max_lane) { return none }

  var seating = Seating { guests: [], seats: List.filled(buffers.size, none) }
  tiers = seating.seat_guests(pipeline)
  seating.find_partners(pipeline)
  seating.find_groups(pipeline, tiers)
  seating
}

pub fn Seating.row_count(self) -> Size { @guests.size / row_size }

pub inline fn Seating.groups_of(self, guest: Guest) -> [Group] {
  from self

  @groups[guest.groups.start..guest.groups.end]
}

// Returns the buffers that this one may overwrite or be overwritten by.
pub inline fn Seating.partners_of(self, guest: Guest) -> [Seat] {
  from self

  @partners[guest.partners.start..guest.partners.end]
}

// Returns a row for each 16 seats, with a number for each guest.
pub fn Seating.lanes(self, number: fn(Guest) -> u32) -> List<Lanes> {
  List.filled_by(@row_count(), row => {
    var lanes = [u32(0); row_size]
    for lane in 0..row_size { lanes[lane] = number(@guests[row * row_size + lane]) }
    lanes
  })
}

pub inline fn has_lane(mask: u16, lane: Int) -> Bool { (mask >> lane) & 1 != 0 }

fn most_alive(pipeline: Pipeline) -> Int {
  var most = 0
  for ended, id in pipeline.by_last { most = max(most, pipeline.spans[id].to - ended) }
  most
}

// Seats each tier in rows of its own, by first step, and returns each tier's rows.
fn Seating.seat_guests(edit self, pipeline: Pipeline) -> List<Range> {
  var tiers = List<List<Id>>()
  for id in pipeline.by_first {
    if pipeline.buffers[id].size == 0 { continue }
    span = pipeline.spans[id]
    tier = u64(span.to - span.from).bit_width() / bits_per_tier
    tiers.grow_to(tier + 1, [])
    tiers[tier].push(id)
  }

  @guests.reserve(tiers.sum(ids => ids.size.round_up(row_size)))
  tiers.map(ids => {
    start = u32(@row_count())
    for id in ids {
      buffer = pipeline.buffers[id]
      @seats[id] = Seat(@guests.size)
      @guests.push(Guest {
        id: u32(id),
        size: u32(buffer.size),
        alignment: buffer.alignment,
        from: u32(pipeline.spans[id].from),
        to: u32(pipeline.spans[id].to),
      })
    }

    @guests.grow_to(@guests.size.round_up(row_size), Guest {})
    Range { start, end: u32(@row_count()) }
  })
}

fn Seating.find_partners(edit self, pipeline: Pipeline) {
  var pairs = List<(Seat, Seat)>()
  for id, buffer in pipeline.buffers {
    output = @seats[id] else continue
    for input_id in buffer.overwrites {
      input = @seats[input_id] else continue
      pairs.extend([(output, input), (input, output)])
    }
  }

  pairs.sort_by_int(pair => pair.0)
  for (seat, partner) in pairs {
    edit range = @guests[seat].partners
    if range.start == range.end { range.start = u32(@partners.size) }
    @partners.push(partner)
    range.end = u32(@partners.size)
  }
}

// As time goes on, it drops the rows at the start of each tier whose buffers have all ended.
simd fn Seating.find_groups(edit self, pipeline: Pipeline, take tiers: List<Range>) {
  froms = @lanes(guest => guest.from)
  tos = @lanes(guest => guest.to)
  for id in pipeline.by_first {
    seat = @seats[id] else continue
    guest = @guests[seat]
    start = @groups.size
    for edit tier in reverse tiers {
      for row in tier.start..tier.end {
        if froms[row][0] >= guest.to { break }
        lasting = masks.bitmask_x16(lane => tos[row][lane] > guest.from)
        if lasting == 0 and row == tier.start { tier.start += 1 }

        neighbors = lasting & masks.bitmask_x16(lane => froms[row][lane] < guest.to)
        if neighbors != 0 {
          @groups.push(Group { row: u32(row), neighbors, strangers: neighbors })
        }
      }

      if seat / row_size < tier.end { @guests[seat].lasting_groups = u32(@groups.size - start) }
    }

    for at in guest.partners.start..guest.partners.end {
      partner = @partners[at]
      for edit group in @groups[start..] {
        group.strangers &= ~(u16(group.row == partner / row_size) << (partner % row_size))
      }
    }

    @guests[seat].neighbor_count = u32(@groups[start..].sum(group => group.neighbors.count_ones()))
    @guests[seat].groups = Range { start: u32(start), end: u32(@groups.size) }
  }
}
