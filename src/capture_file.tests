import ./recorder { file_of, record }

const small = Snapshot {
  root: 258,
  focus: 258,
  nodes: [Node { id: 258, role: :button, content: :shown("Go"), labels: [9] }],
}

test "a snapshot's bytes, worked by hand" {
  body: List<u8> = [
    0, 0, 1, 2, 1, 0, 0, 1, 2, 1, 0, 0, 1, 2, 7, 0, 1, 2, 'G', 'o', 0, 1, 0, 0, 0, 9,
  ]
  expect encode(small) == concat(["AXSN", [1, 26], body, crc.crc32(0, body).be_bytes()])
}

test "any capture reads back" (capture: Capture) { expect decode(file_of(capture)) == capture }

test "any snapshot is written as FORMAT.md says" (snapshot: Snapshot) {
  expect encode(snapshot) == file_of(Capture { snapshot })
}

test "other kinds of file are refused" {
  expect decode(each("", "AXS", "GIF89a")) fails :not_a_capture
  expect decode("AXSN\u{2}") fails :unknown_version
}

fn damage_in_batch(body: [u8]) -> Damage? {
  _ = decode(encode(small) + record(body)) catch DamagedRecord(found) {
    expect found.moment == 1 and found.offset == 36
    return found.damage
  }

  none
}

test damage_in_batch {
  [1, 2, 0]                     => none
  [2, 2, 0]                     => :cut_short
  [1, 2, 0, 0]                  => :extra_bytes
  [1, 8]                        => :unknown_code
  [1, 2, 2]                     => :unknown_code
  [1, 3, 1, 0, 0, 0, 17]        => :unknown_code
  [1, 4, 1, 0, 0, 0, 15]        => none
  [1, 4, 1, 0, 0, 0, 16]        => :unknown_code
  [1, 5, 1, 0, 0, 0, 2]         => :unknown_code
  [1, 5, 1, 0, 0, 0, 1, 1, 255] => :not_utf8
  [255, 255, 255, 255, 127]     => :cut_short
  [255, 255, 255, 255, 255, 255, 255, 255, 255, 1] => :huge_count
}

fn is_refused(file: [u8]) -> Bool {
  _ = decode(file) catch _ { return true }
  false
}

test "every flipped bit is noticed, and so is every cut but one between records" {
  file = file_of(Capture { snapshot: small, batches: [[:focus(none), :remove(3)]] })
  for at in 0..file.size {
    expect is_refused(file[..at]) == (at != encode(small).size)
    for bit in 0..8 {
      var damaged = copy file
      damaged[at] ^= 1 << bit
      expect is_refused(damaged)
    }
  }
}

// Damage to a file seldom gets past its checksum, so this gives the readers arbitrary bodies.
test "a body with a right checksum is read or refused, and never crashes" (body: List<u8>) {
  expect is_refused(concat(["AXSN\u{1}", record(body)])) or body.size >= 6
  expect damage_in_batch(body) != :wrong_checksum
}
