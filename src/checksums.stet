// Gives the CRC-32 of any stretch of some bytes, in a time that doesn't grow with its length.
//
// Feeding the same bytes to two CRCs multiplies their difference by a factor that only depends on
// how many bytes there were. So the checksums of the bytes up to each block let a CRC jump over any
// run of whole blocks.
part proofs/checksums

import crc { Crc, crc32, crc32_of }

const block = 64
const polynomial: u32 = 0xedb8_8320

// A CRC is a polynomial whose lowest term is in the highest bit.
const one: u32 = 0x8000_0000

// `sums[n]` is the checksum of the first n blocks, and `factors[n]` is the factor for n blocks.
pub type Checksums { pub readonly bytes: [u8], sums: List<u32>, factors: List<u32> }
  claim are_tables(@bytes, @sums, @factors, @bytes.size / block)

spec fn are_tables(bytes: [u8], sums: [u32], factors: [u32], blocks: Int) -> Bool {
  sums.size == blocks + 1
    and factors.size == blocks + 1
    and blocks * block <= bytes.size
    and (every n, sum in sums { sum == crc32_of(0, bytes[..n * block]) })
    and every n, factor in factors { factor == shifted(one, 8 * n * block) }
}

spec fn shifted(value: u32, bits: Int) -> u32 { Crc.shift_bits(value, polynomial, bits) }

pub fn Checksums.new(bytes: [u8]) -> Checksums {
  claim result.bytes == bytes

  var sums: List<u32> = [0], factors: List<u32> = [one]
  for n in 0..bytes.size / block {
    // The tables are right for the first n blocks.
    invariant are_tables(bytes, sums, factors, n)

    next = bytes[n * block..(n + 1) * block]
    proof {
      difference_is_shifted(factors[n], 0, next)
      crc.shift_bits_add(one, polynomial, 8 * n * block, 8 * block)
    }

    sums.push(crc32(sums[n], next))
    factors.push(crc32(factors[n], next) ^ crc32(0, next))
  }

  Checksums { bytes, sums, factors }
}

pub fn Checksums.between(self, start: Size, end: Size) -> u32 {
  require start <= end <= @bytes.size
  claim result == crc32_of(0, @bytes[start..end])

  first = start.ceil_div(block)
  last = end / block
  if first >= last { return crc32(0, @bytes[start..end]) }

  head = crc32(0, @bytes[start..first * block])
  spec bits = 8 * (last - first) * block
  middle = multiply(head ^ @sums[first], @factors[last - first], proof_only(bits)) ^ @sums[last]
  proof {
    blocks = @bytes[first * block..last * block]
    crc.crc32_of_concatenation(0, @bytes[..first * block], blocks)
    difference_is_shifted(head, @sums[first], blocks)
    crc.crc32_of_concatenation(0, @bytes[start..first * block], blocks)

    // So jumping over the blocks is the same as going through them.
    prove middle == crc32_of(0, @bytes[start..last * block])
  }

  crc32(middle, @bytes[last * block..end])
}

fn multiply(value: u32, factor: u32, bits: ProofOnly<Int>) -> u32 {
  proved require bits >= 0, factor == shifted(one, bits)
  claim result == shifted(value, bits)

  var product: u32 = 0, rest = value, term = factor
  for done in 0..32 {
    invariant rest == u32.wrap(u64(value) << done) and term == shifted(one, bits + done)
    invariant product ^ shifted(rest, bits + done) == shifted(value, bits)

    proof top_bit_gives_term(rest, bits + done)
    product ^= term * (rest >> 31)
    rest = rest <<% 1
    term = (term >> 1) ^ (polynomial * (term & 1))
  }

  proof crc.shift_bits_zero(polynomial, bits + 32)
  product
}
