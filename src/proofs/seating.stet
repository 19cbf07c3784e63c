// What each stage of making a Seating gets right.
part of seating

// Each buffer that has bytes has its own seat, and the other seats are spare.
spec fn are_seated(pipeline: Pipeline, guests: [Guest], seats: [Seat?]) -> Bool {
  seats.size == pipeline.buffers.size
    and guests.size % row_size == 0
    and (every id, seat in seats { (seat is none) == (pipeline.buffers[id].size == 0) })
    and match_up(pipeline, guests, seats)
}

spec fn match_up(pipeline: Pipeline, guests: [Guest], seats: [Seat?]) -> Bool {
  (every id, seat in seats {
    if seat is some(taken) {
      taken < guests.size and guests[taken].id == id and guests[taken].size > 0
    }
  })
    and every seat, guest in guests {
      if guest.size == 0 {
        guest.to == 0
      } else {
        is_like(pipeline, guest) and seats.get(guest.id) is some(some(taken)) and taken == seat
      }
    }
}

spec fn is_like(pipeline: Pipeline, guest: Guest) -> Bool {
  guest.id < pipeline.buffers.size
    and guest.size == pipeline.buffers[guest.id].size
    and guest.alignment == pipeline.buffers[guest.id].alignment
    and guest.from == pipeline.spans[guest.id].from
    and guest.to == pipeline.spans[guest.id].to
}

// Every row is in a tier.
spec fn are_tiers(guests: [Guest], tiers: [Range]) -> Bool {
  (every tier in tiers { is_tier(guests, tier) }) and every row in 0..guests.size / row_size {
    any tier in tiers { tier.start <= row < tier.end }
  }
}

// Nobody in a tier starts before the first guest of their own row, or of an earlier one.
spec fn is_tier(guests: [Guest], tier: Range) -> Bool {
  tier.end * row_size <= guests.size and every row in tier.start..tier.end {
    every seat in row * row_size..tier.end * row_size {
      guests[seat].size == 0 or guests[row * row_size].from <= guests[seat].from
    }
  }
}

// The ids are those of the tier's buffers, each once, by first step.
spec fn is_roll(pipeline: Pipeline, ids: [Id], tier: Int) -> Bool {
  (every id in ids {
    id < pipeline.buffers.size
      and pipeline.buffers[id].size > 0
      and tier_of(pipeline.spans[id]) == tier
  })
    and every later in 0..ids.size {
      every at in 0..later {
        ids[at] != ids[later] and pipeline.spans[ids[at]].from <= pipeline.spans[ids[later]].from
      }
    }
}

proof fn by_first_is_by_span(pipeline: Pipeline) {
  spec ids = pipeline.by_first
  claim every later in 0..ids.size {
    every at in 0..later {
      ids[at] != ids[later] and pipeline.spans[ids[at]].from <= pipeline.spans[ids[later]].from
    }
  }

  prove every later in 0..ids.size {
    every at in 0..later {
      pipeline.spans[ids[at]].from <= pipeline.spans[ids[later]].from
    }
  } by {
    prove ids.get(pipeline.spans[ids[later]].from) is some(id)
      and pipeline.buffers[id].first >= pipeline.buffers[ids[later]].first
  }
}

// The guests only differ in what they've been told about their neighbors.
spec fn are_same_guests(now: [Guest], before: [Guest]) -> Bool {
  now.size == before.size and every seat, guest in now {
    guest.id == before[seat].id
      and guest.size == before[seat].size
      and guest.alignment == before[seat].alignment
      and guest.from == before[seat].from
      and guest.to == before[seat].to
  }
}

spec fn is_taken(guests: [Guest], seat: Int) -> Bool {
  0 <= seat < guests.size and guests[seat].size > 0
}

spec fn are_paired(buffers: [Buffer], guests: [Guest], a: Int, b: Int) -> Bool {
  is_taken(guests, a)
    and is_taken(guests, b)
    and placement.are_partners(buffers, guests[a].id, guests[b].id)
}

spec fn are_listed(pairs: [(Seat, Seat)], seats: [Seat?], output: Int, inputs: [Id]) -> Bool {
  every input in inputs {
    if seats[output] is some(a) and seats[input] is some(b) {
      pairs.has((a, b)) and pairs.has((b, a))
    }
  }
}

spec fn list_partners(buffers: [Buffer], guests: [Guest], partners: [Seat]) -> Bool {
  every seat, guest in guests {
    guest.partners.start <= guest.partners.end <= partners.size and every other: Seat {
      partners[guest.partners.start..guest.partners.end].has(other)
        == are_paired(buffers, guests, seat, other)
    }
  }
}

spec fn are_columns(guests: [Guest], froms: [Lanes], tos: [Lanes]) -> Bool {
  froms.size == guests.size / row_size and tos.size == froms.size and every row in 0..froms.size {
    every lane in 0..row_size {
      froms[row][lane] == guests[row * row_size + lane].from
        and tos[row][lane] == guests[row * row_size + lane].to
    }
  }
}

spec fn has_ended(guests: [Guest], row: Int, now: Int) -> Bool {
  every lane in 0..row_size { guests[row * row_size + lane].to <= now }
}

// Every row is still in a tier, unless all its buffers have ended.
spec fn are_tiers_from(guests: [Guest], tiers: [Range], now: Int) -> Bool {
  (every tier in tiers { is_tier(guests, tier) }) and every row in 0..guests.size / row_size {
    has_ended(guests, row, now) or any tier in tiers { tier.start <= row < tier.end }
  }
}

spec fn is_neighbor(guests: [Guest], guest: Guest, seat: Int) -> Bool {
  is_taken(guests, seat) and guests[seat].from < guest.to and guest.from < guests[seat].to
}

spec fn marks_neighbors(guests: [Guest], guest: Guest, group: Group) -> Bool {
  every lane in 0..row_size {
    has_lane(group.strangers, lane) == is_neighbor(guests, guest, group.row * row_size + lane)
  }
}

// There's a group for each of these rows that has a neighbor.
spec fn cover_rows(guests: [Guest], guest: Guest, groups: [Group], start: Int, end: Int) -> Bool {
  every row in start..end {
    (every lane in 0..row_size { not is_neighbor(guests, guest, row * row_size + lane) })
      or any group in groups { group.row == row }
  }
}

spec fn lacks(group: Group, before: Group, seats: [Int]) -> Bool {
  group.row == before.row and every lane in 0..row_size {
    has_lane(group.strangers, lane)
      == (has_lane(before.strangers, lane) and not seats.has(group.row * row_size + lane))
  }
}

spec fn are_strangers(buffers: [Buffer], guests: [Guest], a: Int, b: Int) -> Bool {
  is_neighbor(guests, guests[a], b) and not are_paired(buffers, guests, a, b)
}

spec fn list_strangers(
  buffers: [Buffer],
  guests: [Guest],
  seat: Int,
  range: Range,
  groups: [Group],
) -> Bool {
  range.start <= range.end <= groups.size
    and mark_strangers(buffers, guests, seat, groups[range.start..range.end])
}

spec fn mark_strangers(buffers: [Buffer], guests: [Guest], seat: Int, groups: [Group]) -> Bool {
  (every group in groups {
    every lane in 0..row_size {
      has_lane(group.strangers, lane)
        == are_strangers(buffers, guests, seat, group.row * row_size + lane)
    }
  })
    and every other in 0..guests.size {
      not are_strangers(buffers, guests, seat, other)
        or any group in groups { group.row == other / row_size }
    }
}

proof fn strangers_are_neighbors_less_partners(
  buffers: [Buffer],
  guests: [Guest],
  seat: Int,
  guest: Guest,
  tiers: [Range],
  partners: [Seat],
  before: [Group],
  after: [Group],
) {
  require is_taken(guests, seat), guests.size % row_size == 0
  require every other in 0..guests.size { guests[other].size == 0 or other <= max_lane }
  require guest.from == guests[seat].from and guest.to == guests[seat].to
  require are_tiers_from(guests, tiers, guest.from)
  require every tier in tiers { cover_rows(guests, guest, before, tier.start, tier.end) }
  require every group in before { marks_neighbors(guests, guest, group) }
  require every other: Seat {
    partners.has(other) == are_paired(buffers, guests, seat, other)
  }

  require before.size == after.size, every at, group in after { lacks(group, before[at], partners) }
  claim mark_strangers(buffers, guests, seat, after)

  prove every other in 0..guests.size {
    not is_neighbor(guests, guest, other) or any group in before { group.row == other / row_size }
  } by {
    prove not is_neighbor(guests, guest, other)
      or not has_ended(guests, other / row_size, guest.from)
  }
}

// What `is_for` says of one buffer, in terms of the list.
pub proof fn a_guest_lists_its_neighbors(seated: Seating, pipeline: Pipeline, id: Id) {
  require seated.is_for(pipeline), id < pipeline.buffers.size, seated.seats[id] is not none

  spec buffers = pipeline.buffers
  spec guests = seated.guests
  spec seat = seated.seats[id] else 0
  spec groups = seated.groups_of(guests[seat])
  spec partners = seated.partners_of(guests[seat])
  claim every partner in partners {
    is_taken(guests, partner)
      and placement.are_partners(buffers, id, guests[partner].id)
      and placement.share_a_step(buffers[id], buffers[guests[partner].id])
  }

  claim every group in groups {
    every lane in 0..row_size {
      if has_lane(group.strangers, lane) {
        is_taken(guests, group.row * row_size + lane)
          and not placement.are_partners(buffers, id, guests[group.row * row_size + lane].id)
          and placement.share_a_step(buffers[id], buffers[guests[group.row * row_size + lane].id])
      }
    }
  }

  claim every other, its_seat in seated.seats {
    if its_seat is some(taken) and placement.share_a_step(buffers[id], buffers[other]) {
      if placement.are_partners(buffers, id, other) {
        partners.has(taken)
      } else {
        any group in groups {
          group.row == taken / row_size and has_lane(group.strangers, taken % row_size)
        }
      }
    }
  }

  prove mark_strangers(buffers, guests, seat, groups)
  prove every other in 0..guests.size {
    if guests[other].size > 0 {
      is_neighbor(guests, guests[seat], other)
        == placement.share_a_step(buffers[id], buffers[guests[other].id])
    }
  } by {
    spans_overlap_when_lives_do(pipeline, id, guests[other].id)
    spans_overlap_when_lives_do(pipeline, guests[other].id, id)
  }
}
