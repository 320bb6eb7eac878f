// Reads what there is of a batch that the file ends in. No checksum vouches for it, and a damaged
// count can make any record seem to run past the end, so all that can be checked is.
part of capture_file

// `rest` is the file from the start of a batch's record. Returns none if that record is whole, or
// has damage other than being cut short.
fn read_unfinished(rest: [u8]) -> Unfinished? {
  claim if result is not none { not starts_with_record(rest) }
  claim if result is not none { not has_whole_batch(rest) }

  var input = cursor.new(rest)
  size = input.varint_size() catch e {
    return if e.kind == :truncated { Unfinished {} } else { none }
  }

  if input.remaining() >= size + checksum_size { return none }
  if count_runs_into_body(rest, input.position()) { return none }

  body = input.rest.first_items(size)
  if not checksum_fits_so_far(body, input.rest[body.size..]) { return none }
  found = try skim(body, missing: size - body.size)

  // Damage can look just like a cut, but then there may be more batches after it.
  if find_whole_batch(rest) is none { found } else { none }
}

// ## A count that's damaged, or a checksum that's wrong

// A damaged count can run on into its own body, and what's left of that may look sound. Then the
// real body begins somewhere in the bytes that were read as the count.
fn count_runs_into_body(record: [u8], count_size: Size) -> Bool {
  require count_size <= record.size

  for start in 1..count_size {
    if starts_with_body_and_checksum(record[start..]) { return true }
  }

  false
}

// There's no count to go by, so the body ends where its changes do.
fn starts_with_body_and_checksum(bytes: [u8]) -> Bool {
  var input = cursor.new(bytes)
  _ = read_batch(edit input) catch _ { return false }
  bytes.be32(input.position()) == crc.crc32(0, bytes[..input.position()])
}

// `checksum` has as many of its bytes as come before the cut, which may be none.
fn checksum_fits_so_far(body: [u8], checksum: [u8]) -> Bool {
  crc.crc32(0, body).be_bytes().starts_with(checksum)
}

// ## A whole batch in what would be left out

// Returns the first offset at which a batch's whole record begins, trying every byte.
fn find_whole_batch(bytes: [u8]) -> Size? {
  claim (result is not none) == has_whole_batch(bytes)

  checksums = Checksums(bytes)
  for at in 0..bytes.size {
    if is_sound_record_at(checksums, at) { return at }
  }

  none
}

// Nearly any byte can pass for a count, so the cheap tests come first, and a body is only decoded
// if it has the right checksum.
fn is_sound_record_at(checksums: Checksums, at: Size) -> Bool {
  require at <= checksums.bytes.size
  claim result == starts_with_whole_batch(checksums.bytes[at..])

  var input = cursor.new(checksums.bytes[at..])
  body = input.length_prefixed() catch _ { return false }
  end = at + input.position()
  if not has_known_first_change(body) { return false }
  if checksums.bytes.be32(end) != checksums.between(end - body.size, end) { return false }

  var changes = cursor.new(body)
  _ = read_batch(edit changes) catch _ { return false }
  changes.is_at_end()
}

// Only looks at the body's count of changes, and at the first one's code, if there is one.
fn has_known_first_change(body: [u8]) -> Bool {
  var input = cursor.new(body)
  count = input.varint_size() catch _ { return false }
  count == 0 or starts_with_code(input.rest)
}

// ## A body that's unsound before the cut

// Returns the roles and the children in a body that lacks its last `missing` bytes, or none if
// anything but the cut is wrong with it.
fn skim(body: [u8], missing: Size) -> Unfinished? {
  var skimmer = Skimmer { input: cursor.new(body), missing }
  skimmer.skim_batch() catch e {
    is_at_cut = missing > 0 and e is cursor.Error(error) and error.kind == :truncated
    if not is_at_cut { return none }
  }

  skimmer.found
}

// It notes each role and each child as soon as it's read, since the change that gives it may be the
// one that's cut.
type Skimmer { input: Cursor, missing: Size, found: Unfinished = Unfinished {} }

// How many more bytes the body was to have.
fn Skimmer.room(self) -> Int { @input.remaining() + @missing }

fn Skimmer.skim_batch(edit self) {
  // The shortest change takes the focus away, in 2 bytes.
  for _ in 0..@read_count(min_item_size: 2) { @skim_change() }
  if @room() > 0 { fail Damage.extra_bytes }
}

fn Skimmer.skim_change(edit self) {
  match read_code(edit @input) {
    :put => @skim_node()
    :remove => _ = @input.be32()
    :focus => _ = read_focus(edit @input)
    :role => @note_role(@input.be32())
    :state => _ = (@input.be32(), read_state(edit @input))
    :content => {
      _ = @input.be32()
      @skip_content()
    }
    :children => @note_children(@input.be32())
    :labels => {
      _ = @input.be32()
      @skip_labels()
    }
  }
}

fn Skimmer.skim_node(edit self) {
  id = @input.be32()
  @note_role(id)
  _ = read_state(edit @input)
  @skip_content()
  @note_children(id)
  @skip_labels()
}

fn Skimmer.note_role(edit self, id: Id) { @found.roles.push((id, read_role(edit @input))) }

fn Skimmer.note_children(edit self, parent: Id) {
  for _ in 0..@read_count(min_item_size: 4) { @found.listings.push((parent, @input.be32())) }
}

fn Skimmer.skip_labels(edit self) { _ = @input.bytes(4 * @read_count(min_item_size: 4)) }

fn Skimmer.skip_content(edit self) {
  match @input.u8() {
    0 => {}
    1 => {
      size = @read_count(min_item_size: 1)

      // The cut may be inside a character.
      text = @input.rest.slice(0, size) else @input.rest.trim_partial_char()
      if text.utf8() is none { fail Damage.not_utf8 }
      _ = @input.bytes(size)
    }
    else => fail Damage.unknown_code
  }
}

fn Skimmer.read_count(edit self, min_item_size: u8) -> Size {
  count = @input.varint_size()
  if count * Int(min_item_size) > @room() { fail Damage.huge_count }
  count
}
