// Why a file that's cut begins with the records that it had.
part of capture_file

spec fn body_start(bytes: [u8]) -> Int { leb128.end(bytes, 0) }

spec fn record_end(bytes: [u8]) -> Int { body_start(bytes) + Int(leb128.first(bytes)) + 4 }

// The bytes begin with a count, that many bytes of body, and a checksum.
spec fn starts_with_record(bytes: [u8]) -> Bool {
  body_start(bytes) > 0 and record_end(bytes) <= bytes.size
}

// The body and checksum of each record in these bytes, up to one that isn't whole.
spec fn whole_records(bytes: [u8]) -> [[u8]] {
  decreases bytes.size

  if not starts_with_record(bytes) { return [] }
  [bytes[body_start(bytes)..record_end(bytes)]] + whole_records(bytes[record_end(bytes)..])
}

spec fn after_records(bytes: [u8]) -> [u8] {
  decreases bytes.size
  claim result.size <= bytes.size

  if starts_with_record(bytes) { after_records(bytes[record_end(bytes)..]) } else { bytes }
}

// The bytes begin with a count, a body that decodes as a batch, and the right checksum.
spec fn starts_with_whole_batch(bytes: [u8]) -> Bool {
  starts_with_record(bytes) and batch_in(bytes[body_start(bytes)..record_end(bytes)]) is not none
}

spec fn has_whole_batch(bytes: [u8]) -> Bool {
  any at in 0..bytes.size { starts_with_whole_batch(bytes[at..]) }
}

spec fn decodes_to(record: [u8], batch: [Change]) -> Bool {
  opaque

  batch_in(record) is some(read) and read == batch
}

// Returns none if the record is damaged. Only claims call this.
fn batch_in(record: [u8]) -> List<Change>? {
  body = try record.slice(0, record.size - 4)
  if record.be32(body.size) != crc.crc32(0, body) { return none }

  var input = cursor.new(body)
  batch = read_batch(edit input) catch _ { return none }
  if input.is_at_end() { batch } else { none }
}

proof fn cutting_keeps_records(bytes: [u8], size: Int) {
  require 0 <= size <= bytes.size
  decreases size

  spec kept = whole_records(bytes[..size])
  claim kept.size <= whole_records(bytes).size and whole_records(bytes)[..kept.size] == kept

  if starts_with_record(bytes[..size]) {
    cutting_keeps_count(bytes, size)
    next = record_end(bytes)
    cutting_keeps_records(bytes[next..], size - next)
  }
}

proof fn cutting_keeps_count(bytes: [u8], size: Int) {
  require 0 <= size <= bytes.size, body_start(bytes[..size]) > 0
  claim body_start(bytes) == body_start(bytes[..size])
    and record_end(bytes) == record_end(bytes[..size])

  cutting_keeps_end(bytes, size, 0)
  cutting_keeps_value(bytes, size, body_start(bytes))
}

proof fn cutting_keeps_end(bytes: [u8], size: Int, at: Int) {
  require 0 <= size <= bytes.size, leb128.end(bytes[..size], at) > 0
  decreases 10 - at
  claim leb128.end(bytes, at) == leb128.end(bytes[..size], at)

  if bytes[at] >= 128 { cutting_keeps_end(bytes, size, at + 1) }
}

proof fn cutting_keeps_value(bytes: [u8], size: Int, count: Int) {
  require 0 <= count <= size <= bytes.size
  decreases count
  claim leb128.value(bytes, count) == leb128.value(bytes[..size], count)

  if count > 0 { cutting_keeps_value(bytes, size, count - 1) }
}
