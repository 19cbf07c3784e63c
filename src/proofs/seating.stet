// What each stage of making a Seating gets right.
part of seating

// Each buffer that has bytes has its own seat, and the other seats are spare.
spec fn are_seated(pipeline: Pipeline, guests: [Guest], seats: [Seat?]) -> Bool {
  seats.size == pipeline.buffers.size
    and guests.size % row_size == 0
    and (every id, seat in seats { (seat is none) == (pipeline.buffers[id].size == 0) })
    and match_up(pipeline, guests, seats)
}

spec fn match_up(pipeline: Pipeline, guests: [Guest], seats: [Seat?]) -> Bool {
  (every id, seat in seats {
    if seat is some(taken) {
      taken < guests.size and guests[taken].id == id and guests[taken].size > 0
    }
  })
    and every seat, guest in guests {
      if guest.size == 0 {
        guest.to == 0
      } else {
        is_like(pipeline, guest) and seats.get(guest.id) is some(some(taken)) and taken == seat
      }
    }
}

spec fn is_like(pipeline: Pipeline, guest: Guest) -> Bool {
  guest.id < pipeline.buffers.size
    and guest.size == pipeline.buffers[guest.id].size
    and guest.alignment == pipeline.buffers[guest.id].alignment
    and guest.from == pipeline.spans[guest.id].from
    and guest.to == pipeline.spans[guest.id].to
}

// Every row is in a tier.
spec fn are_tiers(guests: [Guest], tiers: [Range]) -> Bool {
  (every tier in tiers { is_tier(guests, tier) }) and every row in 0..guests.size / row_size {
    any tier in tiers { tier.start <= row < tier.end }
  }
}

// Nobody in a tier starts before the first guest of their own row, or of an earlier one.
spec fn is_tier(guests: [Guest], tier: Range) -> Bool {
  tier.end * row_size <= guests.size and every row in tier.start..tier.end {
    every seat in row * row_size..tier.end * row_size {
      guests[seat].size == 0 or guests[row * row_size].from <= guests[seat].from
    }
  }
}

// The ids are those of the tier's buffers, each once, by first step.
spec fn is_roll(pipeline: Pipeline, ids: [Id], tier: Int) -> Bool {
  (every id in ids {
    id < pipeline.buffers.size
      and pipeline.buffers[id].size > 0
      and tier_of(pipeline.spans[id]) == tier
  })
    and every later in 0..ids.size {
      every at in 0..later {
        ids[at] != ids[later] and pipeline.spans[ids[at]].from <= pipeline.spans[ids[later]].from
      }
    }
}

proof fn by_first_is_by_span(pipeline: Pipeline) {
  spec ids = pipeline.by_first
  claim every later in 0..ids.size {
    every at in 0..later {
      ids[at] != ids[later] and pipeline.spans[ids[at]].from <= pipeline.spans[ids[later]].from
    }
  }

  permutation_distinct(ids, range_list(0, ids.size), id => id)
  prove every later in 0..ids.size {
    every at in 0..later {
      pipeline.spans[ids[at]].from <= pipeline.spans[ids[later]].from
    }
  } by {
    prove ids.get(pipeline.spans[ids[later]].from) is some(id)
      and pipeline.buffers[id].first >= pipeline.buffers[ids[later]].first
  }
}

// The guests only differ in what they've been told about their neighbors.
spec fn are_same_guests(now: [Guest], before: [Guest]) -> Bool {
  now.size == before.size and every seat, guest in now {
    guest.id == before[seat].id
      and guest.size == before[seat].size
      and guest.alignment == before[seat].alignment
      and guest.from == before[seat].from
      and guest.to == before[seat].to
  }
}

spec fn is_taken(guests: [Guest], seat: Int) -> Bool {
  0 <= seat < guests.size and guests[seat].size > 0
}

spec fn are_paired(buffers: [Buffer], guests: [Guest], a: Int, b: Int) -> Bool {
  is_taken(guests, a)
    and is_taken(guests, b)
    and fit.are_partners(buffers, guests[a].id, guests[b].id)
}

spec fn are_listed(pairs: [(Seat, Seat)], seats: [Seat?], output: Int, inputs: [Id]) -> Bool {
  every input in inputs {
    if seats[output] is some(a) and seats[input] is some(b) {
      pairs.has((a, b)) and pairs.has((b, a))
    }
  }
}

spec fn list_partners(buffers: [Buffer], guests: [Guest], partners: [Seat]) -> Bool {
  every seat, guest in guests {
    guest.partners.start <= guest.partners.end <= partners.size and every other: Seat {
      partners[guest.partners.start..guest.partners.end].has(other)
        == are_paired(buffers, guests, seat, other)
    }
  }
}
