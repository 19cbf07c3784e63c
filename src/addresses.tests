import ./pipeline { max_bytes }

expect Base { address: 0 }.address_text(0) == "0x00000000"
expect Base { address: 0xffff_ff00 }.address_text(0xff) == "0xffffffff"
expect Base { address: 0xffff_ff00 }.address_text(0x100) == "0x100000000"
expect Base { address: max_bytes }.address_text(max_bytes) == "0x2000000000000000"

test "a base reads the same in decimal and in hexadecimal of either case" (base: Base) {
  digits = base.address.hex(1)
  zeros = each("", "0", "0".repeat(30))
  for text in ["{zeros}{base.address}", "0x{zeros}{digits}", "0x{zeros}{digits.upper_ascii()}"] {
    expect Base.read(text) == base
  }
}
