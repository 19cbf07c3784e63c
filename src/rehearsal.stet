// Runs a plan with patterned bytes. Each buffer is filled with its own pattern at its first step,
// and has to still hold it at its last.
//
// What happens at one address doesn't depend on any other. So the whole pipeline is run on one
// small window of the region at a time, which stays in the processor's cache however large the
// region is.
part proofs/patterns

import masks
import parallel
import ./pipeline { Buffer, ByteCount, Id, Pipeline, Step }
import ./plan { Plan }

const window_bytes = 32 * 1024

// Each split copies the accesses, so a few wide ones take less memory than many narrow ones.
const parts_per_split = 64

// A block is as many words as are tested at once, a row at a time.
const row_words = 16
const block_rows = 8
const block_bytes = block_rows * row_words * 8

// A buffer didn't hold its pattern at this address when it was read.
pub data Damage { id: Id, step: Step, address: Int }

type LostByte { id: Id, address: Int }
type Verdict = intact(bytes: Int) | damaged(LostByte)

// A buffer is only written at its first step, and only read at its last.
type Access { is_write: Bool, id: Id, start: ByteCount, end: ByteCount }

fn Access.touches(self, start: Int, end: Int) -> Bool { max(@start, start) < min(@end, end) }

// The plain version of a run: what one address holds after some accesses.
spec fn byte_after(accesses: [Access], address: Int) -> u8 {
  last = accesses.last() else return 0
  if last.is_write and last.start <= address < last.end { return byte_of(last.id, address) }
  byte_after(accesses[..accesses.size - 1], address)
}

spec fn byte_of(id: Id, address: Int) -> u8 { pattern_byte(pattern_of(id), address.floor_mod(8)) }

// Whether every read of this address finds its own buffer's pattern there.
spec fn is_intact(accesses: [Access], address: Int) -> Bool {
  last = accesses.last() else return true
  earlier = accesses[..accesses.size - 1]
  is_intact(earlier, address)
    and (last.is_write
      or not (last.start <= address < last.end)
      or byte_after(earlier, address) == byte_of(last.id, address))
}

spec fn all_intact(accesses: [Access], start: Int, end: Int) -> Bool {
  every address in start..end { is_intact(accesses, address) }
}

// Returns how many bytes were read back intact.
pub fn run(pipeline: Pipeline, plan: Plan, window: Size = window_bytes) -> Int fails Damage {
  claim succeeds == all_intact(schedule(pipeline, plan), 0, plan.size)

  run_range(schedule(pipeline, plan), 0, plan.size, window) catch lost {
    fail Damage { id: lost.id, step: pipeline.buffers[lost.id].last, address: lost.address }
  }
}

// Each step creates its outputs, then works in place, and then reads what ends there. So it reads
// an input while its other outputs already exist.
fn schedule(pipeline: Pipeline, plan: Plan) -> List<Access> {
  buffers = pipeline.buffers
  var accesses = List<Access>(), overwritten_bytes = List.filled(buffers.size, 0)
  accesses.reserve(2 * buffers.size + buffers.count(buffer => not buffer.overwrites.is_empty()))

  var started = 0, in_place = List<Access>()
  for ending in pipeline.by_last {
    while started < buffers.size {
      id = pipeline.by_first[started]
      if buffers[id].first > buffers[ending].last { break }

      start = plan.offsets[id]
      write = Access { is_write: true, id, start, end: start + buffers[id].size }
      if plan.input_under(buffers, id) is some(input) {
        // The bytes that the two share are read just before they're written.
        shared = min(buffers[id].size, buffers[input].size)
        overwritten_bytes[input] = shared
        in_place.extend([Access { is_write: false, id: input, start, end: start + shared }, write])
      } else {
        accesses.push(write)
      }

      started += 1
    }

    // An input ends at the step that overwrites it, so these all belong to the latest step.
    accesses.extend(in_place)
    in_place.clear()

    start = plan.offsets[ending] + overwritten_bytes[ending]
    end = plan.offsets[ending] + buffers[ending].size
    accesses.push(Access { is_write: false, id: ending, start, end })
  }

  accesses
}

// Splits the addresses until they fit in a window, and skips those that nothing uses.
fn run_range(accesses: [Access], start: Int, end: Int, window: Int) -> Int fails LostByte {
  require 0 <= start
  claim succeeds == all_intact(accesses, start, end)

  var inside = List<Access>()
  inside.reserve(accesses.count(access => access.touches(start, end)))
  for turn, access in accesses {
    invariant every kept in inside { kept.touches(start, end) }
    invariant every address in start..end {
      byte_after(inside, address) == byte_after(accesses[..turn], address)
        and is_intact(inside, address) == is_intact(accesses[..turn], address)
    }

    prove accesses[..turn + 1][..turn] == accesses[..turn]
    if access.touches(start, end) { inside.push(access) }
  }

  if inside.is_empty() { return 0 }
  if end - start <= window { return run_window(inside, start, end) }

  part = (end - start).ceil_div(parts_per_split).round_up(window)
  verdicts = parallel.filled_by((end - start).ceil_div(part), index => {
    from = start + index * part
    run_part(inside, from, min(from + part, end), window)
  })

  var intact_bytes = 0
  for index, verdict in verdicts {
    invariant all_intact(inside, start, min(start + index * part, end))

    spec from = start + index * part
    prove verdict == run_part(inside, from, min(from + part, end), window)
    prove (verdict is :intact(_)) == all_intact(inside, from, min(from + part, end))
    match verdict {
      :intact(bytes) => intact_bytes += bytes
      :damaged(lost) => fail lost
    }
  }

  intact_bytes
}

// A proof can't follow a failure out of a parallel loop, so each part returns its own.
fn run_part(accesses: [Access], start: Int, end: Int, window: Int) -> Verdict {
  require 0 <= start
  claim (result is :intact(_)) == all_intact(accesses, start, end)

  :intact(run_range(accesses, start, end, window) catch lost { return :damaged(lost) })
}

fn run_window(accesses: [Access], start: Int, end: Int) -> Int fails LostByte {
  proved require 0 <= start, every access in accesses { access.touches(start, end) }
  claim succeeds == all_intact(accesses, start, end)

  var memory = List.filled(end - start, u8(0)), intact_bytes = 0

  // The bytes at the window's start that the next write has already filled.
  var written_ahead = 0
  for turn, access in accesses {
    invariant memory.size == end - start and all_intact(accesses[..turn], start, end)
    invariant 0 <= written_ahead <= memory.size and written_ahead % 8 == 0
    invariant written_ahead == 0
      or (accesses.get(turn) is some(write)
        and write.is_write
        and write.start <= start
        and start + written_ahead <= write.end)
    invariant every at in 0..written_ahead { memory[at] == byte_of(accesses[turn].id, start + at) }
    invariant every at in written_ahead..memory.size {
      memory[at] == byte_after(accesses[..turn], start + at)
    }

    spec before = memory
    from = max(access.start, start) - start
    to = min(access.end, end) - start
    pattern = pattern_from(access.id, start + from)
    if access.is_write {
      fill(edit memory[from + written_ahead..to], pattern)
      written_ahead = 0
      continue
    }

    // Most reads are followed by a write of the same bytes, and a core can do both at once.
    if from == 0
        and accesses.get(turn + 1) is some(next)
        and next.is_write
        and next.start <= start {
      edit shared = memory[..min(to, next.end - start)]
      written_ahead = replace_intact_blocks(edit shared, pattern, pattern_from(next.id, start))
    }

    unread = from + written_ahead
    if first_difference(memory[unread..to], pattern) is some(at) {
      proof damage_is_never_undone(accesses, turn + 1, start + unread + at)
      fail LostByte { id: access.id, address: start + unread + at }
    }

    prove every at in unread..to { before[at] == byte_of(access.id, start + at) }

    intact_bytes += to - from
  }

  intact_bytes
}

// The eight bytes that a buffer repeats, from an address that's a multiple of 8. No two buffers
// have the same eight, and two in the same group of 256 differ in every byte.
fn pattern_of(id: Id) -> u64 {
  group = u64(id / 256 + 1) *% 0x9E37_79B9_7F4A_7C15
  (u64(id % 256) * 0x0101_0101_0101_0101) ^ (group <<% 8)
}

// So in a list of up to 256 buffers, none can pass for another at any address.
pub proof fn patterns_differ_in_every_byte(a: Id, b: Id, address: Size) {
  require a != b, a / 256 == b / 256
  claim pattern_byte(pattern_of(a), address) != pattern_byte(pattern_of(b), address)

  group = u64(a / 256 + 1) *% 0x9E37_79B9_7F4A_7C15
  a_mask_keeps_bytes_apart(u8(a % 256), u8(b % 256), group <<% 8, address % 8)
}

fn pattern_from(id: Id, address: Int) -> u64 {
  proved require address >= 0
  claim every at: Size { pattern_byte(result, at) == byte_of(id, address + at) } by {
    a_rotation_shifts_bytes(pattern_of(id), address % 8, at % 8)
  }

  pattern_of(id).rotate_right(address % 8 * 8)
}

fn pattern_byte(pattern: u64, at: Size) -> u8 { u8.wrap(pattern >> (at % 8 * 8)) }

// Reads whole blocks and writes over them, until one doesn't hold `expected`. Returns how many
// bytes that was.
simd fn replace_intact_blocks(edit bytes: [u8], expected: u64, pattern: u64) -> Size {
  claim result <= bytes.size and result % 8 == 0
  claim every at in 0..result { (old bytes)[at] == pattern_byte(expected, at) }
  claim every at in 0..bytes.size {
    bytes[at] == if at < result { pattern_byte(pattern, at) } else { (old bytes)[at] }
  }

  var done: Size = 0
  while done + block_bytes <= bytes.size {
    invariant done <= bytes.size and done % 8 == 0

    // The blocks so far hold the new pattern, and the rest are untouched.
    invariant every at in 0..bytes.size {
      bytes[at] == if at < done { pattern_byte(pattern, at) } else { (old bytes)[at] }
    }

    edit block = bytes[done..done + block_bytes]
    if not is_block_intact(block, expected) { break }
    fill_block(edit block, pattern)
    done += block_bytes
  }

  done
}

inline fn is_block_intact(block: [u8], pattern: u64) -> Bool {
  require block.size == block_bytes
  claim if result { holds(block, pattern) }

  var different_bits = [u64(0); row_words]
  for row in 0..block_rows {
    invariant if different_bits.all(bits => bits == 0) {
      words_hold(block, row * row_words, pattern)
    }

    for k in 0..row_words {
      invariant if different_bits.all(bits => bits == 0) {
        words_hold(block, row * row_words + k, pattern)
      }

      different_bits[k] |= block.load_le64((row * row_words + k) * 8) ^ pattern
    }
  }

  proof words_are_bytes(block, block_rows * row_words, pattern)
  masks.bitmask_x16(k => different_bits[k] != 0) == 0
}

inline fn fill_block(edit block: [u8], pattern: u64) {
  require block.size == block_bytes
  claim holds(block, pattern)

  for row in 0..block_rows {
    for k in 0..row_words { block.store_le64((row * row_words + k) * 8, pattern) }
  }
}

spec fn holds(bytes: [u8], pattern: u64) -> Bool {
  every at in 0..bytes.size { bytes[at] == pattern_byte(pattern, at) }
}

simd fn fill(edit bytes: [u8], pattern: u64) {
  claim holds(bytes, pattern)

  words = bytes.size / 8
  for word in 0..words { bytes.store_le64(word * 8, pattern) }
  for at in words * 8..bytes.size { bytes[at] = pattern_byte(pattern, at) }
}

simd fn first_difference(bytes: [u8], pattern: u64) -> Size? {
  claim if result is some(at) { at < bytes.size and bytes[at] != pattern_byte(pattern, at) }
  claim every at in 0..(result else bytes.size) { bytes[at] == pattern_byte(pattern, at) }

  words = bytes.size / 8
  var different_bits = u64(0)
  for word in 0..words {
    invariant if different_bits == 0 { words_hold(bytes, word, pattern) }

    different_bits |= bytes.load_le64(word * 8) ^ pattern
  }

  proof words_are_bytes(bytes, words, pattern)
  unchecked = if different_bits == 0 { words * 8 } else { 0 }
  for at in unchecked..bytes.size {
    if bytes[at] != pattern_byte(pattern, at) { return at }
  }

  none
}
