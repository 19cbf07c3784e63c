// How a pattern's words are made of its bytes.
part of rehearsal

spec fn words_hold(bytes: [u8], count: Int, pattern: u64) -> Bool {
  every word in 0..count { bytes.le64(word * 8) == pattern }
}

proof fn words_are_bytes(bytes: [u8], count: Int, pattern: u64) {
  require 0 <= count * 8 <= bytes.size <= 1 << 48
  claim if words_hold(bytes, count, pattern) {
    every at in 0..count * 8 { bytes[at] == pattern_byte(pattern, at) }
  }

  if words_hold(bytes, count, pattern) {
    prove every at in 0..count * 8 { bytes[at] == pattern_byte(pattern, at) } by {
      prove bytes.le64(at / 8 * 8) == pattern
      cases at % 8
    }
  }
}

proof fn a_mask_keeps_bytes_apart(a: u8, b: u8, mask: u64, at: Size) {
  require a != b, at < 8
  claim pattern_byte((u64(a) * 0x0101_0101_0101_0101) ^ mask, at)
      != pattern_byte((u64(b) * 0x0101_0101_0101_0101) ^ mask, at) by {
    cases at
  }
}
