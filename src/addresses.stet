// Where the region starts, and the addresses that this gives its buffers.
import ./pipeline { Buffer, ByteCount }
import ./plan { Plan }

// The address of the region's first byte.
pub data Base { address: ByteCount }

pub Base is Shown {
  fn text(self) -> Text { @address_text(0) }
}

pub Base is FromText {
  misfit = "must be a whole number from 0 to 2^60, in decimal or as 0x and hexadecimal digits"

  fn read(text: Str) -> Base? {
    number = match text.strip_prefix("0x") {
      some(digits) => digits.parse_digits(16)
      none => text.parse_digits(10)
    }

    Base { address: try ByteCount.of(try number) }
  }
}

const min_digits = 8

// The address of the byte at this offset, as it's printed.
pub fn Base.address_text(self, offset: ByteCount) -> Text {
  claim result.starts_with("0x") and result.bytes[2..].parse_digits(16) == @address + offset
  claim result.size >= 10 and every digit in result.bytes[2..] { digit is '0'..='9' | 'a'..='f' }

  "0x{(@address + offset).hex(min_digits)}"
}

// Offsets are aligned from the region's start, so a buffer's address is only aligned if the base
// is. Of the buffers whose alignment the base misses, this returns the first with the largest.
pub fn Base.find_misaligned(self, buffers: [Buffer]) -> Buffer? {
  claim (result is none) == every buffer in buffers { @address % buffer.alignment == 0 }
  claim if result is some(found) { buffers.has(found) and @address % found.alignment != 0 }

  buffers.filter(buffer => @address % buffer.alignment != 0).max_by(buffer => buffer.alignment)
}

pub spec fn are_aligned(buffers: [Buffer], chosen: Plan, base: Base) -> Bool {
  chosen.offsets.size == buffers.size
    and every id, buffer in buffers { (base.address + chosen.offsets[id]) % buffer.alignment == 0 }
}

// So a base is only refused if it would misalign a buffer in every sound plan.
pub proof fn the_base_decides_alignment(buffers: [Buffer], chosen: Plan, base: Base) {
  require plan.is_sound(buffers, chosen)
  claim are_aligned(buffers, chosen, base) == (base.find_misaligned(buffers) is none)
}
