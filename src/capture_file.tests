import random
import ./model
import ./recorder { batch_record, file_of, record }
import ./stories

const small = Snapshot {
  root: 258,
  focus: 258,
  nodes: [Node { id: 258, role: :button, content: :shown("Go"), labels: [9] }],
}

test "a snapshot's bytes, worked by hand" {
  body: List<u8> = [
    0, 0, 1, 2, 1, 0, 0, 1, 2, 1, 0, 0, 1, 2, 7, 0, 1, 2, 'G', 'o', 0, 1, 0, 0, 0, 9,
  ]
  expect encode(small) == concat(["AXSN", [1, 26], body, crc.crc32(0, body).be_bytes()])
}

test "any capture reads back" (snapshot: Snapshot, batches: List<List<Change>>) {
  capture = Capture { snapshot, batches }
  expect decode(file_of(capture), is_partial: each(false, true)) == capture
}

test "any snapshot is written as FORMAT.md says" (snapshot: Snapshot) {
  expect encode(snapshot) == file_of(Capture { snapshot })
}

test "other kinds of file are refused" {
  expect decode(each("", "AXS", "GIF89a")) fails :not_a_capture
  expect decode("AXSN\u{2}") fails :unknown_version
}

fn damage_in_batch(body: [u8]) -> Damage? {
  _ = decode(encode(small) + record(body)) catch DamagedRecord(found) {
    expect found.moment == 1 and found.offset == 36
    return found.damage
  }

  none
}

test damage_in_batch {
  [1, 2, 0]                     => none
  [2, 2, 0]                     => :cut_short
  [1, 2, 0, 0]                  => :extra_bytes
  [1, 8]                        => :unknown_code
  [1, 2, 2]                     => :unknown_code
  [1, 3, 1, 0, 0, 0, 17]        => :unknown_code
  [1, 4, 1, 0, 0, 0, 15]        => none
  [1, 4, 1, 0, 0, 0, 16]        => :unknown_code
  [1, 5, 1, 0, 0, 0, 2]         => :unknown_code
  [1, 5, 1, 0, 0, 0, 1, 1, 255] => :not_utf8
  [255, 255, 255, 255, 127]     => :cut_short
  [255, 255, 255, 255, 255, 255, 255, 255, 255, 1] => :huge_count
}

fn is_refused(file: [u8], is_partial: Bool = false) -> Bool {
  _ = decode(file, is_partial) catch _ { return true }
  false
}

test "every flipped bit is noticed, and so is every cut but one between records" {
  file = file_of(Capture { snapshot: small, batches: [[:focus(none), :remove(3)]] })
  for at in 0..file.size {
    expect is_refused(file[..at]) == (at != encode(small).size)
    for bit in 0..8 {
      var damaged = copy file
      damaged[at] ^= 1 << bit
      expect is_refused(damaged)
    }
  }
}

// Damage to a file seldom gets past its checksum, so this gives the readers arbitrary bodies.
test "a body with a right checksum is read or refused, and never crashes" (body: List<u8>) {
  expect is_refused(concat(["AXSN\u{1}", record(body)])) or body.size >= 6
  expect damage_in_batch(body) != :wrong_checksum
}

// ## Unfinished batches

test "a file that's cut anywhere is read up to its last whole batch" (seed: u64) {
  for capture in stories.captures(seed, 3) {
    file = file_of(capture)
    for size in 0..=file.size {
      if model.cut(capture, size) is some(expected) {
        expect decode(file[..size], is_partial: true) == expected
      } else {
        expect is_refused(file[..size], is_partial: true)
      }
    }
  }
}

test "a cut may be inside a count of several bytes, or inside a character" {
  long = Node {
    id: 2,
    role: :text,
    content: :shown("é名🔑".repeat(20)),
    children: List.filled(130, 7),
  }

  capture = Capture { snapshot: small, batches: [[:put(long), :focus(none)]] }
  file = file_of(capture)
  for size in encode(small).size..=file.size {
    expect decode(file[..size], is_partial: true) == model.cut(capture, size)
  }
}

// Says whether a file that ends with these bytes after its snapshot has an unfinished batch. If it
// hasn't, then it's refused just as it is without `is_partial`.
fn is_unfinished(ending: [u8]) -> Bool {
  file = concat([encode(small), ending])
  capture = decode(file, is_partial: true) catch DamagedRecord(found) {
    expect decode(file) fails DamagedRecord(same) and same == found
    return false
  }

  capture.unfinished is not none
}

// Each row that's refused follows one that's much like it. The first byte is the body's size.
test is_unfinished {
  [128, 128]                                  => true
  [128, 128, 128, 128, 128, 128, 128, 128, 2] => false
  [99, 1, 7]                                  => true
  [99, 1, 8]                                  => false
  [99, 2, 2, 2]                               => false
  [99, 2, 3, 0, 0, 0, 1, 16]                  => true
  [99, 2, 3, 0, 0, 0, 1, 17]                  => false
  [99, 2, 4, 0, 0, 0, 1, 15]                  => true
  [99, 2, 4, 0, 0, 0, 1, 16]                  => false
  [99, 2, 0, 0, 0, 0, 1, 7, 15]               => true
  [99, 2, 0, 0, 0, 0, 1, 7, 16]               => false
  [99, 2, 5, 0, 0, 0, 1, 0]                   => true
  [99, 2, 5, 0, 0, 0, 1, 2]                   => false
  [99, 2, 5, 0, 0, 0, 1, 1, 3, 'a', 0xc3]     => true
  [99, 2, 5, 0, 0, 0, 1, 1, 2, 'a', 0xc3]     => false
  [99, 2, 5, 0, 0, 0, 1, 1, 3, 255, 'a']      => false
  [99, 2, 5, 0, 0, 0, 1, 1, 3, 'a', 255]      => false
  [99, 1, 5, 0, 0, 0, 1, 1, 91]               => true
  [99, 1, 5, 0, 0, 0, 1, 1, 92]               => false
  [99, 1, 6, 0, 0, 0, 1, 23]                  => true
  [99, 1, 6, 0, 0, 0, 1, 24]                  => false
  [99, 1, 7, 0, 0, 0, 1, 23]                  => true
  [99, 1, 7, 0, 0, 0, 1, 24]                  => false
  [99, 49]                                    => true
  [99, 50]                                    => false
  [3, 1, 2, 0]                                => true
  [4, 1, 2, 0]                                => false
  [4, 1, 2, 0, 0]                             => false
  [3, 1, 2, 1]                                => false
  [1, 0, 0xd2, 0x02, 0xef]                    => true
  [1, 0, 0xd2, 0x02, 0xee]                    => false
  [1, 0, 0xd3]                                => false
}

test "a body that's damaged isn't unfinished, with or without its checksum" (body: List<u8>) {
  whole = record(body)
  expect not is_unfinished(whole)
  expect is_unfinished(whole[..whole.size - each(1..=4)]) == (damage_in_batch(body) is none)
}

test "a count that's grown to run past the end of the file doesn't pass for a cut" (seed: u64) {
  for capture in stories.captures(seed) {
    file = file_of(capture)
    for moment in 0..capture.batches.size {
      start = file_of(Capture { ..capture, batches: copy capture.batches[..moment] }).size
      var body = start
      _ = leb128.read(file, edit body)
      expect is_refused(concat([file[..start], [255, 255, 127], file[body..]]), is_partial: true)
    }
  }
}

test "whatever a byte of a batch's count is changed to, it doesn't pass for a cut" (seed: u64) {
  for capture in stories.captures(seed, 2) {
    file = file_of(capture)
    for moment in 0..capture.batches.size {
      start = file_of(Capture { ..capture, batches: copy capture.batches[..moment] }).size
      for change in 1..=255 {
        var damaged = copy file
        damaged[start] ^= u8(change)
        expect is_refused(damaged, is_partial: true)
      }
    }
  }
}

test "a count that runs on into its body doesn't pass for a cut, though the rest would" {
  // With one bit flipped, this reads as the start of a node that has 9 children.
  var file = file_of(Capture { snapshot: small, batches: [[:set(2, :children([9]))], []] })
  file[encode(small).size] ^= 128
  expect is_refused(file, is_partial: true)
}

// ## Whole batches in what would be left out

// The start of a batch that gives so many label links that any bytes may follow.
const endless_links: List<u8> = [255, 255, 255, 127, 1, 7, 0, 0, 0, 1, 255, 255, 127]

// Tries each position as the start of a capture's one batch.
fn hides_batch(bytes: [u8]) -> Bool {
  for start in 0..bytes.size {
    var body = start
    size = leb128.read(bytes, edit body) else continue
    if size > u64(bytes.size) { continue }
    candidate = bytes.slice(start, body + Int(size) + 4) else continue
    if not is_refused(concat([encode(small), candidate])) { return true }
  }

  false
}

test "a whole batch is never left out, whatever is around it" (
  before: List<u8>,
  batch: List<Change>,
  after: List<u8>,
) {
  expect not is_unfinished(concat([endless_links, before, batch_record(batch), after]))
}

test "a record of any length stops a cut from being read just if it's a whole batch" (seed: u64) {
  var rng = random.new(seed)
  text = "é".repeat(rng.below(1 << rng.below(13)))
  body = concat([[1], recorder.change(:set(1, :content(:shown(text))))])
  whole = record(body)
  var flipped = copy whole
  flipped[rng.below(whole.size)] ^= 1 << rng.below(8)
  padded = concat([[0x81, 0x80, 0], record([0])[1..]])
  noise = List.filled_by(rng.below(200), _ => u8(rng.below(1 << rng.below(9))))
  for inner in [whole, padded, flipped, copy whole[..whole.size - 1], record(body + [0])] {
    ending = concat([endless_links, noise, inner, noise[..rng.below(noise.size + 1)]])
    expect is_unfinished(ending) == not hides_batch(ending)
  }
}

test "a whole batch counts even inside a text" {
  // Few records are UTF-8, so this takes the first that is.
  records = List.filled_by(100, id => batch_record([:remove(Id(id))]))
  inner = records.filter_map(bytes => copy try bytes.utf8())[0]
  outer = batch_record([:set(1, :content(:shown("<{inner}>")))])
  inner_end = outer.size - ">".size - 4
  for size in 1..outer.size { expect is_unfinished(outer[..size]) == (size < inner_end) }
}
