// Why a CRC can jump over blocks.
part of checksums

proof fn top_bit_gives_term(value: u32, bits: Int) {
  require bits >= 0
  claim shifted(value, bits)
    == (if value >= one { shifted(one, bits) } else { 0 }) ^ shifted(value <<% 1, bits + 1)

  crc.top_bit_splits(value, polynomial)
  crc.shift_bits_xor(value & one, shifted(value <<% 1, 1), polynomial, bits)
  crc.shift_bits_add(value <<% 1, polynomial, 1, bits)
}

proof fn difference_is_shifted(first: u32, second: u32, bytes: [u8]) {
  claim crc32_of(first, bytes) ^ crc32_of(second, bytes) == shifted(first ^ second, 8 * bytes.size)

  registers_differ(~first, ~second, bytes, bytes.size)
}

proof fn registers_differ(first: u32, second: u32, bytes: [u8], count: Int) {
  require 0 <= count <= bytes.size
  decreases count
  claim Crc.register_after(first, polynomial, bytes, count)
      ^ Crc.register_after(second, polynomial, bytes, count)
    == shifted(first ^ second, 8 * count)

  if count > 0 {
    registers_differ(first, second, bytes, count - 1)
    crc.shift_bits_add(first ^ second, polynomial, 8 * (count - 1), 8)
  }
}
