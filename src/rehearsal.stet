// Runs a plan with patterned bytes. Each buffer is filled with its own pattern at its first step,
// and has to still hold it at its last.
//
// What happens at one address doesn't depend on any other. So the whole pipeline is run on one
// small window of the region at a time, which stays in the processor's cache however large the
// region is.
import parallel
import ./pipeline { Buffer, Id, Step }
import ./plan { Plan }

const window_bytes = 32 * 1024
const parts_per_split = 8

// A buffer didn't hold its pattern at this address when it was read.
pub data Damage { id: Id, step: Step, address: Int }

// What happens in a step, in order. A step reads an input while its other outputs already exist.
type Phase = create | work_in_place | finish

type Access { step: Step, phase: Phase, is_write: Bool, id: Id, start: Int, end: Int }

// Returns how many bytes were read back intact.
pub fn run(buffers: [Buffer], plan: Plan) -> Int fails Damage {
  run_range(schedule(buffers, plan), 0, plan.size, window_bytes)
}

fn schedule(buffers: [Buffer], plan: Plan) -> List<Access> {
  var accesses = List<Access>(), overwritten_bytes = List.filled(buffers.size, 0)
  for id, buffer in buffers {
    start = plan.offsets[id]
    write = Access {
      step: buffer.first,
      phase: :create,
      is_write: true,
      id,
      start,
      end: start + buffer.size,
    }

    input = plan.input_under(buffers, id) else {
      accesses.push(write)
      continue
    }

    // The bytes that the two share are read just before they're written.
    shared = min(buffer.size, buffers[input].size)
    overwritten_bytes[input] = shared
    in_place = Access { ..write, phase: :work_in_place }
    accesses.push(Access { ..in_place, is_write: false, id: input, end: start + shared })
    accesses.push(in_place)
  }

  for id, buffer in buffers {
    start = plan.offsets[id] + overwritten_bytes[id]
    end = plan.offsets[id] + buffer.size
    accesses.push(Access { step: buffer.last, phase: :finish, is_write: false, id, start, end })
  }

  accesses.sorted_by(access => (access.step, Int(access.phase)))
}

// Splits the addresses until they fit in a window, and skips those that nothing uses.
fn run_range(accesses: [Access], start: Int, end: Int, window: Int) -> Int fails Damage {
  inside = accesses.filter(access => max(access.start, start) < min(access.end, end))
  if inside.is_empty() { return 0 }
  if end - start <= window { return run_window(inside, start, end) }

  part = (end - start).ceil_div(parts_per_split).round_up(window)
  parallel
    .filled_by((end - start).ceil_div(part), index => {
      from = start + index * part
      run_range(inside, from, min(from + part, end), window)
    })
    .sum()
}

fn run_window(accesses: [Access], start: Int, end: Int) -> Int fails Damage {
  var memory = List.filled(end - start, u8(0)), intact_bytes = 0
  for access in accesses {
    from = max(access.start, start)
    edit bytes = memory[from - start..min(access.end, end) - start]
    pattern = pattern_of(access.id).rotate_right(from % 8 * 8)
    if access.is_write {
      fill(edit bytes, pattern)
    } else if first_difference(bytes, pattern) is some(at) {
      fail Damage { id: access.id, step: access.step, address: from + at }
    } else {
      intact_bytes += bytes.size
    }
  }

  intact_bytes
}

// The eight bytes that a buffer repeats, from an address that's a multiple of 8. No two buffers
// have the same eight, and two in the same group of 256 differ in every byte.
fn pattern_of(id: Id) -> u64 {
  group = u64(id / 256 + 1) *% 0x9E37_79B9_7F4A_7C15
  (u64(id % 256) * 0x0101_0101_0101_0101) ^ (group <<% 8)
}

fn pattern_byte(pattern: u64, at: Size) -> u8 { u8.wrap(pattern >> (at % 8 * 8)) }

simd fn fill(edit bytes: [u8], pattern: u64) {
  words = bytes.size / 8
  for word in 0..words { bytes.store_le64(word * 8, pattern) }
  for at in words * 8..bytes.size { bytes[at] = pattern_byte(pattern, at) }
}

simd fn first_difference(bytes: [u8], pattern: u64) -> Size? {
  words = bytes.size / 8
  var different_bits = u64(0)
  for word in 0..words { different_bits |= bytes.load_le64(word * 8) ^ pattern }

  unchecked = if different_bits == 0 { words * 8 } else { 0 }
  for at in unchecked..bytes.size {
    if bytes[at] != pattern_byte(pattern, at) { return at }
  }

  none
}
