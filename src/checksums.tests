import random

test "every stretch has the checksum that it has by itself" (seed: u64) {
  var rng = random.new(seed)
  bytes = List.filled_by(rng.below(20 * block), _ => u8(rng.below(256)))
  checksums = Checksums(bytes)
  for start in 0..=bytes.size {
    end = start + rng.below(bytes.size - start + 1)
    expect checksums.between(start, end) == crc32(0, bytes[start..end])
  }
}
