// Seats a pipeline's buffers in rows of 16, so that a vector instruction can look at a row at once.
// Each buffer lists the rows that hold its neighbors, which are the buffers that share a step with
// it. Buffers whose lives are alike sit together, so that's only a few rows.
//
// Empty buffers are in nobody's way, and get no seat.
part proofs/seating

import masks
import ./pipeline { Alignment, Buffer, Id, Pipeline, Span, spans_overlap_when_lives_do }
import ./placement

pub const row_size = 16

// A number for each seat of a row.
pub type Lanes = [u32; row_size]

pub type Seat = u32

// A lane has to hold any offset and any position in the pipeline.
pub const max_lane = u32.max_value()

// Finding an offset takes a look at every neighbor for each buffer that's in the way. With more
// than this many alive at once, the sorted lists of a Layout are faster.
const max_alive = 128

// A list that's crowded for its length is one deep stack, where that happens sooner.
fn most_alive_for(buffer_count: Size) -> Int { (buffer_count / 8).clamp(max_alive / 2, max_alive) }

// A buffer's partners are looked at one by one, and again for each that's in the way. With more
// than this many, the sorted lists are faster, since they pass each only once.
const max_partners = 32

// Pinned buffers that follow one another in time can form a staircase, which a buffer that outlives
// them has to climb a stair at a time. Each stair takes another look at every neighbor, so with
// more than this many pins, the sorted lists are faster.
const max_pins = 32

// A buffer has at most a group for each neighbor, and a lane has to hold the count of them all.
const max_buffers = max_lane / (2 * max_alive)

// The lives in one tier differ in length by at most this many bits.
const bits_per_tier = 5

// The seats of one row that hold a buffer's neighbors, with a bit for each. The buffer is one of
// them. Strangers are the neighbors that it can't overwrite or be overwritten by.
//
// The search picks from `neighbors`, so that leaves out pinned buffers. `strangers` has them too.
pub data Group { row: u32, neighbors: u16, strangers: u16 }

// Part of one of the seating's lists.
data Range { start: u32 = 0, end: u32 = 0 }

// The buffer in a seat. `from` and `to` are its span.
pub type Guest {
  pub readonly id: u32 = 0,
  pub readonly size: u32 = 0,
  pub readonly alignment: Alignment = 1,
  pub readonly from: u32 = 0,
  pub readonly to: u32 = 0,
  pub readonly neighbor_count: u32 = 0,
  groups: Range = Range {},
  pub readonly lasting_groups: u32 = 0,  // How many of them are from its own tier or a higher one.
  partners: Range = Range {},
}

pub type Seating {
  pub readonly guests: List<Guest>,  // By seat. A spare seat's guest has no bytes and no steps.
  pub readonly seats: List<Seat?>,   // By id.
  groups: List<Group> = [],
  partners: List<Seat> = [],
}

// Each buffer that has bytes has its own seat, and lists exactly its strangers and its partners.
pub spec fn Seating.is_for(self, pipeline: Pipeline) -> Bool {
  are_seated(pipeline, @guests, @seats)
    and list_partners(pipeline.buffers, @guests, @partners)
    and every seat, guest in @guests {
      guest.size == 0 or list_strangers(pipeline.buffers, @guests, seat, guest.groups, @groups)
    }
}

// Returns none if the pipeline doesn't suit rows.
pub fn of(pipeline: Pipeline) -> Seating? {
  claim if result is some(seating) { seating.is_for(pipeline) }

  buffers = pipeline.buffers
  if buffers.size > max_buffers or most_alive(pipeline) > most_alive_for(buffers.size) {
    return none
  }

  if buffers.any(buffer => buffer.size > max_lane) or has_many_pins(pipeline) { return none }

  var seating = Seating { guests: [], seats: List.filled(buffers.size, none) }
  tiers = seating.seat_guests(pipeline)
  seating.find_partners(pipeline)
  if seating.guests.any(guest => seating.partners_of(guest).size > max_partners) { return none }

  seating.find_groups(pipeline, tiers)
  seating
}

pub fn has_many_pins(pipeline: Pipeline) -> Bool { pipeline.pin_count() > max_pins }

pub fn Seating.row_count(self) -> Size { @guests.size / row_size }

pub inline fn Seating.groups_of(self, guest: Guest) -> [Group] {
  from self

  @groups[guest.groups.start..guest.groups.end]
}

// Returns the buffers that this one may overwrite or be overwritten by.
pub inline fn Seating.partners_of(self, guest: Guest) -> [Seat] {
  from self

  @partners[guest.partners.start..guest.partners.end]
}

// Returns a row for each 16 seats, with a number for each guest.
pub fn Seating.lanes(self, number: fn(Guest) -> u32) -> List<Lanes> {
  claim result.size == @guests.size / row_size
  claim every row, lanes in result {
    every lane in 0..row_size { lanes[lane] == number(@guests[row * row_size + lane]) }
  }

  List.filled_by(@row_count(), row => {
    var lanes = [u32(0); row_size]
    for lane in 0..row_size { lanes[lane] = number(@guests[row * row_size + lane]) }
    lanes
  })
}

pub inline fn has_lane(mask: u16, lane: Int) -> Bool { (mask >> lane) & 1 != 0 }

fn most_alive(pipeline: Pipeline) -> Int {
  var most = 0
  for ended, id in pipeline.by_last { most = max(most, pipeline.spans[id].to - ended) }
  most
}

// Seats each tier in rows of its own, by first step, and returns each tier's rows.
fn Seating.seat_guests(edit self, pipeline: Pipeline) -> List<Range> {
  proved require @guests.is_empty(), @seats.size == pipeline.buffers.size
  proved require every seat in @seats { seat is none }
  claim are_seated(pipeline, @guests, @seats) and are_tiers(@guests, result)
  claim every guest in @guests { guest.partners == Range {} }

  rolls = ids_by_tier(pipeline)
  @guests.reserve(rolls.sum(ids => ids.size.round_up(row_size)))
  var tiers = List<Range>()
  for tier, ids in rolls {
    invariant every id, seat in @seats {
      (seat is not none) == (pipeline.buffers[id].size > 0 and tier_of(pipeline.spans[id]) < tier)
    }

    tiers.push(@seat_tier(pipeline, ids, proof_only(tier)))
  }

  tiers
}

fn tier_of(span: Span) -> Size { u64(span.to - span.from).bit_width() / bits_per_tier }

fn ids_by_tier(pipeline: Pipeline) -> List<List<Id>> {
  claim every tier, ids in result { is_roll(pipeline, ids, tier) }
  claim every id, span in pipeline.spans {
    pipeline.buffers[id].size == 0 or (result.get(tier_of(span)) is some(ids) and ids.has(id))
  }

  proof by_first_is_by_span(pipeline)
  var rolls = List<List<Id>>()
  for position, id in pipeline.by_first {
    invariant every tier, ids in rolls { is_roll(pipeline, ids, tier) }
    invariant every ids in rolls {
      every listed in ids { pipeline.by_first[..position].has(listed) }
    }

    invariant every done in pipeline.by_first[..position] {
      pipeline.buffers[done].size == 0
        or (rolls.get(tier_of(pipeline.spans[done])) is some(ids) and ids.has(done))
    }

    if pipeline.buffers[id].size == 0 { continue }
    tier = tier_of(pipeline.spans[id])
    rolls.grow_to(tier + 1, [])
    rolls[tier].push(id)
  }

  rolls
}

fn Seating.seat_tier(edit self, pipeline: Pipeline, ids: [Id], tier: ProofOnly<Int>) -> Range {
  proved require @guests.size % row_size == 0 and @seats.size == pipeline.buffers.size
  proved require match_up(pipeline, @guests, @seats) and is_roll(pipeline, ids, tier)
  proved require every id in ids { @seats[id] is none }
  claim match_up(pipeline, @guests, @seats) and is_tier(@guests, result)
  claim result.start * row_size == old @guests.size and result.end * row_size == @guests.size
  claim (old @guests).is_prefix_of(@guests) and @seats.size == old @seats.size
  claim every guest in @guests[old @guests.size..] { guest.partners == Range {} }
  claim every id, seat in @seats {
    (seat is not none) == ((old @seats)[id] is not none or ids.has(id))
  }

  start = u32(@row_count())
  for done, id in ids {
    invariant @guests.size == start * row_size + done and (old @guests).is_prefix_of(@guests)
    invariant @seats.size == old @seats.size and match_up(pipeline, @guests, @seats)
    invariant every seat in start * row_size..@guests.size {
      @guests[seat].partners == Range {}
        and @guests[seat].from == pipeline.spans[ids[seat - start * row_size]].from
    }

    invariant every other, seat in @seats {
      (seat is not none) == ((old @seats)[other] is not none or ids[..done].has(other))
    }

    buffer = pipeline.buffers[id]
    @seats[id] = Seat(@guests.size)
    @guests.push(Guest {
      id: u32(id),
      size: u32(buffer.size),
      alignment: buffer.alignment,
      from: u32(pipeline.spans[id].from),
      to: u32(pipeline.spans[id].to),
    })
  }

  @guests.grow_to(@guests.size.round_up(row_size), Guest {})
  Range { start, end: u32(@row_count()) }
}

// Returns each two seats whose guests are partners, both ways round.
fn Seating.pair_up(self, pipeline: Pipeline) -> List<(Seat, Seat)> {
  proved require are_seated(pipeline, @guests, @seats)
  claim every a: Seat {
    every b: Seat {
      result.has((a, b)) == are_paired(pipeline.buffers, @guests, a, b)
    }
  }

  spec buffers = pipeline.buffers
  var pairs = List<(Seat, Seat)>()
  for id, buffer in pipeline.buffers {
    invariant every (a, b) in pairs { are_paired(buffers, @guests, a, b) }

    output = @seats[id] else continue
    for seen, input_id in buffer.overwrites {
      invariant every done in 0..id { are_listed(pairs, @seats, done, buffers[done].overwrites) }
      invariant are_listed(pairs, @seats, id, buffer.overwrites[..seen])

      input = @seats[input_id] else continue
      pairs.extend([(output, input), (input, output)])
    }
  }

  pairs
}

fn Seating.find_partners(edit self, pipeline: Pipeline) {
  proved require are_seated(pipeline, @guests, @seats) and @partners.is_empty()
  proved require every guest in @guests { guest.partners == Range {} }
  claim are_same_guests(@guests, old @guests)
  claim list_partners(pipeline.buffers, @guests, @partners)

  var pairs = @pair_up(pipeline)
  pairs.sort_by_int(pair => pair.0)
  prove every a: Seat {
    every b: Seat {
      pairs.has((a, b)) == are_paired(pipeline.buffers, @guests, a, b)
    }
  }

  for done, (seat, partner) in pairs {
    invariant @partners.size == done and every at in 0..done { @partners[at] == pairs[at].1 }
    invariant every other, guest in @guests {
      guest.partners.start <= guest.partners.end <= done and every at in 0..done {
        (guest.partners.start <= at < guest.partners.end) == (pairs[at].0 == other)
      }
    }

    prove @guests.get(seat) is some(guest)
      and (guest.partners.start == guest.partners.end
        or (pairs[guest.partners.start].0 == seat and pairs[done - 1].0 == seat))
    edit range = @guests[seat].partners
    if range.start == range.end { range.start = u32(@partners.size) }
    @partners.push(partner)
    range.end = u32(@partners.size)
  }
}

// As time goes on, it drops the rows at the start of each tier whose buffers have all ended.
simd fn Seating.find_groups(edit self, pipeline: Pipeline, take tiers: List<Range>) {
  proved require are_seated(pipeline, @guests, @seats) and are_tiers(@guests, tiers)
  proved require list_partners(pipeline.buffers, @guests, @partners)
  claim are_same_guests(@guests, old @guests)
  claim list_partners(pipeline.buffers, @guests, @partners)
  claim every seat in 0..@guests.size {
    @guests[seat].size == 0
      or list_strangers(pipeline.buffers, @guests, seat, @guests[seat].groups, @groups)
  }

  spec buffers = pipeline.buffers
  spec guests = @guests
  spec var now = 0
  proof by_first_is_by_span(pipeline)
  froms = @lanes(guest => guest.from)
  tos = @lanes(guest => guest.to)
  movable = @lanes(guest => u32(pipeline.buffers[guest.id].pin is none))
    .map(row => masks.bitmask_x16(lane => row[lane] != 0))
  for position, id in pipeline.by_first {
    invariant every later in pipeline.by_first[position..] { now <= pipeline.spans[later].from }
    invariant are_tiers_from(guests, tiers, now)
    invariant every done in pipeline.by_first[..position] {
      if @seats[done] is some(seat) {
        list_strangers(buffers, guests, seat, @guests[seat].groups, @groups)
      }
    }

    seat = @seats[id] else continue
    guest = @guests[seat]
    start = @groups.size
    spec now = Int(guest.from)
    for level in reverse 0..tiers.size {
      invariant every tier in tiers[level..] {
        cover_rows(guests, guest, @groups[start..], tier.start, tier.end)
      }

      edit tier = tiers[level]
      push_groups(edit @groups, edit tier, guest, froms, tos, movable, proof_only(guests))
      if seat / row_size < tier.end { @guests[seat].lasting_groups = u32(@groups.size - start) }
    }

    spec marked = @groups[start..]
    spec partners = @partners[guest.partners.start..guest.partners.end]
    leave_out(edit @groups[start..], @partners[guest.partners.start..guest.partners.end])
    proof strangers_are_neighbors_less_partners(
      buffers,
      guests,
      seat,
      guest,
      tiers,
      partners,
      marked,
      @groups[start..],
    )
    @guests[seat].neighbor_count = u32(@groups[start..].sum(group => group.neighbors.count_ones()))
    @guests[seat].groups = Range { start: u32(start), end: u32(@groups.size) }
  }

  prove every seat in 0..guests.size {
    guests[seat].size == 0
      or (pipeline.by_first.has(guests[seat].id)
        and list_strangers(buffers, guests, seat, @guests[seat].groups, @groups))
  }
}

// Pushes a group for each row of the tier that has any of the guest's neighbors.
inline fn push_groups(
  edit groups: List<Group>,
  edit tier: Range,
  guest: Guest,
  froms: [Lanes],
  tos: [Lanes],
  movable: [u16],
  guests: ProofOnly<List<Guest>>,
) {
  proved require are_columns(guests, froms, tos) and is_tier(guests, tier)
  proved require movable.size == froms.size
  proved require every other in guests { other.size > 0 or other.to == 0 }
  claim tier.end == old tier.end and tier.start >= old tier.start
  claim every row in old tier.start..tier.start { has_ended(guests, row, guest.from) }
  claim (old groups).is_prefix_of(groups)
  claim every group in groups[old groups.size..] { marks_neighbors(guests, guest, group) }
  claim cover_rows(guests, guest, groups[old groups.size..], tier.start, tier.end)

  for row in tier.start..tier.end {
    if froms[row][0] >= guest.to { break }
    lasting = masks.bitmask_x16(lane => tos[row][lane] > guest.from)
    if lasting == 0 and row == tier.start { tier.start += 1 }

    neighbors = lasting & masks.bitmask_x16(lane => froms[row][lane] < guest.to)
    if neighbors != 0 {
      groups.push(Group {
        row: u32(row),
        neighbors: neighbors & movable[row],
        strangers: neighbors,
      })
    }
  }
}

inline fn leave_out(edit groups: [Group], partners: [Seat]) {
  claim every at, group in groups { lacks(group, (old groups)[at], partners) }

  for partner in partners {
    for edit group in groups {
      group.strangers &= ~(u16(group.row == partner / row_size) << (partner % row_size))
    }
  }
}
