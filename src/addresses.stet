// Where the region starts, and the addresses that this gives its buffers.
import ./pipeline { ByteCount }

// The address of the region's first byte.
pub data Base { address: ByteCount }

pub Base is Shown {
  fn text(self) -> Text { @address_text(0) }
}

pub Base is FromText {
  misfit = "must be a whole number from 0 to 2^60, in decimal or as 0x and hexadecimal digits"

  fn read(text: Str) -> Base? {
    number = match text.strip_prefix("0x") {
      some(digits) => digits.parse_digits(16)
      none => text.parse_digits(10)
    }

    Base { address: try ByteCount.of(try number) }
  }
}

const min_digits = 8

// The address of the byte at this offset, as it's printed.
pub fn Base.address_text(self, offset: ByteCount) -> Text {
  "0x{(@address + offset).hex(min_digits)}"
}
