// A slow model of the rules, which calls none of the planner's code.
import ./pipeline { Buffer, Pipeline }

// Whether the rules forbid two buffers from being at these offsets.
pub fn clash(buffers: [Buffer], a: Int, a_offset: Int, b: Int, b_offset: Int) -> Bool {
  share_a_step = max(buffers[a].first, buffers[b].first) <= min(buffers[a].last, buffers[b].last)
  share_a_byte =
    max(a_offset, b_offset) < min(a_offset + buffers[a].size, b_offset + buffers[b].size)
  is_allowed = buffers[a].overwrites.has(b) or buffers[b].overwrites.has(a)
  share_a_step and share_a_byte and not (is_allowed and a_offset == b_offset)
}

// Finds the size of the best plan by trying every offset. It only suits a few small buffers.
pub fn smallest_possible(buffers: [Buffer]) -> Int {
  var size = 0, offsets = List<Int>()
  while not can_finish(buffers, size, edit offsets) { size += 1 }
  size
}

fn can_finish(buffers: [Buffer], size: Int, edit offsets: List<Int>) -> Bool {
  id = offsets.size
  buffer = buffers.get(id) else return true
  for offset in 0..=size - buffer.size by buffer.alignment {
    var fits = (buffer.pin else offset) == offset
    for other in 0..id {
      if clash(buffers, id, offset, other, offsets[other]) { fits = false }
    }

    if not fits { continue }

    offsets.push(offset)
    if can_finish(buffers, size, edit offsets) { return true }
    offsets.pop()
  }

  false
}

// The size of the plan that has every unpinned buffer at the lowest offset that suits them all. It
// tries each multiple of `stride`.
pub fn size_at_one_offset(buffers: [Buffer], stride: Int) -> Int {
  var shared = 0
  loop {
    offsets = buffers.map(buffer => buffer.pin else shared)
    suits_all = every id, buffer in buffers {
      offsets[id] % buffer.alignment == 0
        and every other in 0..id { not clash(buffers, id, offsets[id], other, offsets[other]) }
    }

    if suits_all {
      return List.filled_by(buffers.size, id => offsets[id] + buffers[id].size).max() else 0
    }

    shared += stride
  }
}

// The highest end of a pinned buffer, or 0. It's the lowest bound that a search can be given.
pub fn pinned_end(sample: Pipeline) -> Int {
  sample.buffers.filter_map(buffer => buffer.pin.map(offset => offset + buffer.size)).max() else 0
}
