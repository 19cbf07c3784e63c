// How a pattern's words are made of its bytes, and why a run can stop at the first damage.
part of rehearsal

spec fn words_hold(bytes: [u8], count: Int, pattern: u64) -> Bool {
  every word in 0..count { bytes.le64(word * 8) == pattern }
}

proof fn words_are_bytes(bytes: [u8], count: Int, pattern: u64) {
  require 0 <= count * 8 <= bytes.size <= 1 << 48
  claim if words_hold(bytes, count, pattern) {
    every at in 0..count * 8 { bytes[at] == pattern_byte(pattern, at) }
  }

  if words_hold(bytes, count, pattern) {
    prove every at in 0..count * 8 { bytes[at] == pattern_byte(pattern, at) } by {
      prove bytes.le64(at / 8 * 8) == pattern
    }
  }
}

proof fn a_mask_keeps_bytes_apart(a: u8, b: u8, mask: u64, at: Size) {
  require a != b, at < 8
  claim pattern_byte((u64(a) * 0x0101_0101_0101_0101) ^ mask, at)
    != pattern_byte((u64(b) * 0x0101_0101_0101_0101) ^ mask, at)
}

proof fn a_rotation_shifts_bytes(pattern: u64, shift: Size, at: Size) {
  require shift < 8, at < 8
  claim pattern_byte(pattern.rotate_right(shift * 8), at)
    == pattern_byte(pattern, (shift + at) % 8) by bits
}

proof fn damage_is_never_undone(accesses: [Access], count: Int, address: Int) {
  require 0 <= count <= accesses.size
  claim if is_intact(accesses, address) { is_intact(accesses[..count], address) }

  if count < accesses.size {
    damage_is_never_undone(accesses[..accesses.size - 1], count, address)
  }
}
