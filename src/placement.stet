// Where a buffer fits in a plan that's being built. The sorted lists and the rows both claim to
// find the lowest such offset, so they agree with each other.
import ./pipeline { Buffer, ByteCount, max_bytes }
import ./plan { Plan }

// `offsets` has none for each buffer that isn't placed yet.
pub spec fn is_lowest_fit(buffers: [Buffer], offsets: [ByteCount?], id: Int, offset: Int) -> Bool {
  offset >= 0 and fits(buffers, offsets, id, offset) and none_fits(buffers, offsets, id, 0, offset)
}

pub spec fn none_fits(
  buffers: [Buffer],
  offsets: [ByteCount?],
  id: Int,
  from: Int,
  to: Int,
) -> Bool {
  every offset in from..to { not fits(buffers, offsets, id, offset) }
}

pub spec fn fits(buffers: [Buffer], offsets: [ByteCount?], id: Int, offset: Int) -> Bool {
  offset % buffers[id].alignment == 0
    and every other in 0..buffers.size { not is_in_the_way(buffers, offsets, id, offset, other) }
}

pub spec fn is_in_the_way(
  buffers: [Buffer],
  offsets: [ByteCount?],
  id: Int,
  offset: Int,
  other: Int,
) -> Bool {
  start = offsets[other] else return false
  share_a_step(buffers[id], buffers[other])
    and max(offset, start) < min(offset + buffers[id].size, start + buffers[other].size)
    and not (offset == start and are_partners(buffers, id, other))
}

pub spec fn share_a_step(a: Buffer, b: Buffer) -> Bool { a.first <= b.last and b.first <= a.last }

pub spec fn are_partners(buffers: [Buffer], a: Int, b: Int) -> Bool {
  0 <= a < buffers.size
    and 0 <= b < buffers.size
    and (buffers[a].overwrites.has(b) or buffers[b].overwrites.has(a))
}

// Every buffer is placed, and the region ends where the highest one does.
pub spec fn is_plan_of(buffers: [Buffer], offsets: [ByteCount?], found: Plan) -> Bool {
  found.offsets.size == buffers.size
    and (every id, offset in found.offsets {
      offsets[id] == offset and offset + buffers[id].size <= found.size
    })
    and (found.size == 0
      or any id, offset in found.offsets { offset + buffers[id].size == found.size })
}

// The plain version of a greedy plan, which tries each offset in turn for each of these buffers
// that isn't pinned.
pub spec fn greedy_offsets(buffers: [Buffer], ids: [Int]) -> [ByteCount?] {
  claim result.size == buffers.size

  id = ids.last() else return List.filled(buffers.size, none)
  earlier = greedy_offsets(buffers, ids[..ids.size - 1])
  if not (0 <= id < buffers.size) { return earlier }
  earlier.with_item_at(id, buffers[id].pin else first_fit(buffers, earlier, id, 0))
}

spec fn first_fit(buffers: [Buffer], offsets: [ByteCount?], id: Int, from: Int) -> ByteCount? {
  require offsets.size == buffers.size, 0 <= id < buffers.size, from >= 0
  decreases max_bytes + 1 - from

  if from > max_bytes { return none }
  if fits(buffers, offsets, id, from) { from } else { first_fit(buffers, offsets, id, from + 1) }
}

pub proof fn the_lowest_fit_comes_next(buffers: [Buffer], ids: [Int], turn: Int, offset: Int) {
  require 0 <= turn < ids.size, 0 <= ids[turn] < buffers.size, offset <= max_bytes

  spec earlier = greedy_offsets(buffers, ids[..turn])

  require is_lowest_fit(buffers, earlier, ids[turn], offset)
  require buffers[ids[turn]].pin is none

  claim greedy_offsets(buffers, ids[..turn + 1]) == earlier.with_item_at(ids[turn], offset)

  prove every from in 0..offset + 1 {
    first_fit(buffers, earlier, ids[turn], 0) == first_fit(buffers, earlier, ids[turn], from)
  }
}
