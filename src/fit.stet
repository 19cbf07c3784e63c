// Where a buffer fits in a plan that's being built. The sorted lists and the rows both claim to
// find the lowest such offset, so they agree with each other.
import ./pipeline { Buffer, ByteCount }
import ./plan { Plan }

// `offsets` has none for each buffer that isn't placed yet.
pub spec fn is_lowest_fit(buffers: [Buffer], offsets: [ByteCount?], id: Int, offset: Int) -> Bool {
  offset >= 0 and fits(buffers, offsets, id, offset) and none_fits(buffers, offsets, id, 0, offset)
}

pub spec fn none_fits(
  buffers: [Buffer],
  offsets: [ByteCount?],
  id: Int,
  from: Int,
  to: Int,
) -> Bool {
  every offset in from..to { not fits(buffers, offsets, id, offset) }
}

pub spec fn fits(buffers: [Buffer], offsets: [ByteCount?], id: Int, offset: Int) -> Bool {
  offset % buffers[id].alignment == 0
    and every other in 0..buffers.size { not is_in_the_way(buffers, offsets, id, offset, other) }
}

pub spec fn is_in_the_way(
  buffers: [Buffer],
  offsets: [ByteCount?],
  id: Int,
  offset: Int,
  other: Int,
) -> Bool {
  start = offsets[other] else return false
  share_a_step(buffers[id], buffers[other])
    and max(offset, start) < min(offset + buffers[id].size, start + buffers[other].size)
    and not (offset == start and are_partners(buffers, id, other))
}

pub spec fn share_a_step(a: Buffer, b: Buffer) -> Bool { a.first <= b.last and b.first <= a.last }

pub spec fn are_partners(buffers: [Buffer], a: Int, b: Int) -> Bool {
  0 <= a < buffers.size
    and 0 <= b < buffers.size
    and (buffers[a].overwrites.has(b) or buffers[b].overwrites.has(a))
}

// Every buffer is placed, and the region ends where the highest one does.
pub spec fn is_plan_of(buffers: [Buffer], offsets: [ByteCount?], found: Plan) -> Bool {
  found.offsets.size == buffers.size
    and (every id, offset in found.offsets {
      offsets[id] == offset and offset + buffers[id].size <= found.size
    })
    and (found.size == 0
      or any id, offset in found.offsets { offset + buffers[id].size == found.size })
}
