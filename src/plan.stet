// What makes a plan sound, and the check that every printed plan has to pass. The code that finds
// plans is free to be clever, because this module shares nothing with it.
import ./pipeline { Buffer, ByteCount, Id }

// An offset for each buffer, in the order of the list, and the size of the region.
pub data Plan { offsets: List<ByteCount>, size: ByteCount }

// Returns the input whose bytes the plan gives to this output, if there is one.
pub fn Plan.input_under(self, buffers: [Buffer], output: Id) -> Id? {
  if buffers[output].size == 0 { return none }
  buffers[output].overwrites.first_where(input => {
    buffers[input].size > 0 and @offsets[input] == @offsets[output]
  })
}

pub spec fn is_sound(buffers: [Buffer], plan: Plan) -> Bool {
  plan.offsets.size == buffers.size
    and every id in 0..buffers.size { is_well_placed(buffers[id], plan.offsets[id], plan.size) }
    and all_get_along(buffers, plan.offsets)
}

// Whether every buffer ends at or below this limit.
pub spec fn ends_by(buffers: [Buffer], plan: Plan, limit: Int) -> Bool {
  plan.offsets.size == buffers.size
    and every id, buffer in buffers { plan.offsets[id] + buffer.size <= limit }
}

spec fn is_well_placed(buffer: Buffer, offset: Int, region_size: Int) -> Bool {
  offset % buffer.alignment == 0
    and offset + buffer.size <= region_size
    and (buffer.pin is none or buffer.pin == offset)
}

spec fn all_get_along(buffers: [Buffer], offsets: [ByteCount]) -> Bool {
  every a in 0..buffers.size {
    every b in 0..buffers.size { a == b or get_along(buffers, offsets, a, b) }
  }
}

// Two buffers get along if they share no step, or share no byte, or one overwrites the other.
spec fn get_along(buffers: [Buffer], offsets: [ByteCount], a: Int, b: Int) -> Bool {
  max(buffers[a].first, buffers[b].first) > min(buffers[a].last, buffers[b].last)
    or max(offsets[a], offsets[b])
      >= min(offsets[a] + buffers[a].size, offsets[b] + buffers[b].size)
    or overwrites(buffers, offsets, a, b)
    or overwrites(buffers, offsets, b, a)
}

spec fn overwrites(buffers: [Buffer], offsets: [ByteCount], output: Int, input: Int) -> Bool {
  buffers[output].overwrites.has(input)
    and buffers[input].last == buffers[output].first
    and offsets[input] == offsets[output]
}

pub fn check(buffers: [Buffer], plan: Plan) -> Bool {
  claim result == is_sound(buffers, plan)

  if plan.offsets.size != buffers.size { return false }
  for id, buffer in buffers {
    offset = plan.offsets[id]
    if offset % buffer.alignment != 0 or offset + buffer.size > plan.size { return false }
    if buffer.pin is some(pinned) and offset != pinned { return false }
  }

  check_pairs(buffers, plan.offsets)
}

// Only compares buffers that share a step, so a long pipeline doesn't take quadratic time.
fn check_pairs(buffers: [Buffer], offsets: [ByteCount]) -> Bool {
  require offsets.size == buffers.size
  claim result == all_get_along(buffers, offsets)

  by_first = buffers.sorted_indexes((a, b) => a.first < b.first)

  // Every plan that's tried is checked, so the inner loop reads these lists straight through.
  firsts = by_first.map(id => buffers[id].first)
  starts = by_first.map(id => Int(offsets[id]))
  ends = by_first.map(id => offsets[id] + buffers[id].size)
  for rank, earlier in by_first {
    invariant every i in 0..rank {
      every j in i + 1..by_first.size { get_along(buffers, offsets, by_first[i], by_first[j]) }
    }

    (last, start, end) = (buffers[earlier].last, starts[rank], ends[rank])
    for later in rank + 1..by_first.size {
      invariant every j in rank + 1..later { get_along(buffers, offsets, earlier, by_first[j]) }

      if firsts[later] > last { break }
      if min(end, ends[later]) <= max(start, starts[later]) { continue }
      if not can_overlap(buffers, offsets, earlier, by_first[later]) { return false }
    }
  }

  true
}

fn can_overlap(buffers: [Buffer], offsets: [ByteCount], a: Int, b: Int) -> Bool {
  offsets[a] == offsets[b] and (may_overwrite(buffers, a, b) or may_overwrite(buffers, b, a))
}

fn may_overwrite(buffers: [Buffer], output: Int, input: Int) -> Bool {
  buffers[input].last == buffers[output].first and buffers[output].overwrites.any(id => id == input)
}

// If two buffers of a sound plan hold one byte at one step, then one is an input that no later step
// reads, and the other is a new output that was allowed to overwrite it.
pub proof fn no_needed_byte_is_lost(
  buffers: [Buffer],
  plan: Plan,
  a: Size,
  b: Size,
  step: Int,
  address: Int,
) {
  require is_sound(buffers, plan), a < buffers.size, b < buffers.size, a != b
  require holds(buffers[a], plan.offsets[a], step, address)
  require holds(buffers[b], plan.offsets[b], step, address)
  claim (buffers[a].overwrites.has(b) and buffers[b].last == step and buffers[a].first == step)
    or (buffers[b].overwrites.has(a) and buffers[a].last == step and buffers[b].first == step)
}

spec fn holds(buffer: Buffer, offset: Int, step: Int, address: Int) -> Bool {
  buffer.first <= step <= buffer.last and offset <= address < offset + buffer.size
}
