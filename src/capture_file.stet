// Reads and writes the binary format that FORMAT.md describes.
part unfinished, proofs/cutting

import crc
import cursor { Cursor }
import leb128
import ./capture { Capture, Change, Content, Id, Node, Role, Snapshot, State, Unfinished }
import ./checksums { Checksums }

pub const magic = "AXSN"
const version: u8 = 1
const header_size = magic.size + 1  // The version is the last byte.
const checksum_size = 4

// The first byte of a change is its position here, so add new ones at the end.
type ChangeCode = put | remove | focus | role | state | content | children | labels

pub type HeaderError = not_a_capture | unknown_version

// No message quotes the file's bytes, since they could be part of a password.
pub table Damage | message: Str {
  cut_short      | "it's cut short"
  huge_count     | "a count is too large"
  wrong_checksum | "its checksum is wrong"
  extra_bytes    | "it has bytes left over"
  not_utf8       | "a text isn't UTF-8"
  unknown_code   | "it has an unknown code"
}

// `moment` is 0 for the snapshot, and `offset` is where the record starts in the file.
pub data DamagedRecord { moment: Int, offset: Int, damage: Damage }

// With `is_partial`, the file may end partway through a batch.
pub fn decode(file: [u8], is_partial: Bool = false) -> Capture fails HeaderError | DamagedRecord {
  // Whatever the bytes are, they're read or refused.
  claim never panics
  claim terminates

  if not file.starts_with(magic) { fail HeaderError.not_a_capture }
  if file.get(magic.size) != version { fail HeaderError.unknown_version }

  var input = cursor.new(file)
  _ = input.bytes(header_size) catch _ { panic("the header was just read") }
  snapshot = read_record(edit input, 0, body => read_snapshot(edit body))
  (batches, unfinished) = read_batches(input, is_partial)
  Capture { snapshot, batches, unfinished }
}

// Returns a capture file that has this snapshot and no batches.
pub fn encode(snapshot: Snapshot) -> List<u8> {
  var body = List<u8>()
  put_snapshot(edit body, snapshot)
  var file = copy magic.bytes
  file.push(version)
  put_record(edit file, body)
  file
}

// A saved snapshot reads back as it was.
pub proof fn reads_back(snapshot: Snapshot) {
  claim decode(encode(snapshot)) == Capture { snapshot }
}

// Wherever a file is cut, it has the snapshot and the first batches that it would have had.
pub proof fn cutting_keeps_batches(file: [u8], size: Size) {
  require size <= file.size,
    decode(file) returns _,
    decode(file[..size], is_partial: true) returns _

  spec whole = decode(file)
  spec cut = decode(file[..size], is_partial: true)
  claim cut.snapshot == whole.snapshot
  claim every i, batch in cut.batches { whole.batches.get(i) == batch }

  cutting_keeps_count(file[header_size..], size - header_size)
  next = header_size + record_end(file[header_size..])
  cutting_keeps_records(file[next..], size - next)
}

// `is_partial` changes no answer, except by finding an unfinished batch in a file that's refused.
pub proof fn partial_changes_nothing_else(file: [u8]) {
  claim if decode(file) returns whole { decode(file, is_partial: true) == whole }
  claim if decode(file, is_partial: true) returns capture {
    decode(file) succeeds == (capture.unfinished is none)
  }

  if decode(file) returns whole {
    records = whole_records(file[header_size + record_end(file[header_size..])..])
    prove whole.batches.size == records.size
      and every i, batch in whole.batches { decodes_to(records[i], batch) }
    prove every i, record in records { batch_in(record) is not none }
  }
}

// However a file was damaged or cut, no whole batch begins anywhere in the part that's left out.
pub proof fn no_whole_batch_is_left_out(file: [u8]) {
  claim if decode(file, is_partial: true) succeeds {
    not has_whole_batch(after_records(file[header_size + record_end(file[header_size..])..]))
  }
}

// ## The bytes of a snapshot
// Each writer claims to append these. Each reader claims that if they come next, it returns the
// same value and moves past them.

spec fn snapshot_bytes(snapshot: Snapshot) -> List<u8> {
  id_bytes(snapshot.root) + focus_bytes(snapshot.focus) + nodes_bytes(snapshot.nodes)
}

spec fn nodes_bytes(nodes: [Node]) -> List<u8> {
  leb128.encoding(nodes.size) + nodes.flat_map(node_bytes)
}

spec fn node_bytes(node: Node) -> List<u8> {
  id_bytes(node.id)
    + [u8(Int(node.role)), state_byte(node.state)]
    + content_bytes(node.content)
    + ids_bytes(node.children)
    + ids_bytes(node.labels)
}

spec fn content_bytes(content: Content) -> List<u8> {
  if content is :shown(text) { [1] + leb128.encoding(text.size) + text.bytes } else { [0] }
}

spec fn focus_bytes(focus: Id?) -> List<u8> {
  if focus is some(id) { [1] + id_bytes(id) } else { [0] }
}

spec fn ids_bytes(ids: [Id]) -> List<u8> { leb128.encoding(ids.size) + ids.flat_map(id_bytes) }

spec fn id_bytes(id: Id) -> List<u8> { big_endian_bytes(Int(id), 4) }

// ## Reading

fn read_record<T: Owned>(
  edit input: Cursor,
  moment: Int,
  read_body: fn(edit Cursor) -> T fails cursor.Error | Damage,
) -> T fails DamagedRecord {
  offset = input.position()
  {
    bytes = input.length_prefixed()
    if input.be32() != crc.crc32(0, bytes) { fail Damage.wrong_checksum }
    var body = cursor.new(bytes)
    value = read_body(edit body)
    if not body.is_at_end() { fail Damage.extra_bytes }
    value
  } catch e {
    damage: Damage = match e {
      Damage(found) => found
      cursor.Error(error) => if error.kind == :truncated { :cut_short } else { :huge_count }
    }

    fail DamagedRecord { moment, offset, damage }
  }
}

fn read_snapshot(edit input: Cursor) -> Snapshot {
  claim every snapshot: Snapshot {
    if (old input.rest).starts_with(snapshot_bytes(snapshot)) {
      succeeds and result == snapshot and old input.rest == snapshot_bytes(snapshot) + input.rest
    }
  }

  root = input.be32()
  focus = read_focus(edit input)
  Snapshot { root, focus, nodes: read_nodes(edit input) }
}

fn read_nodes(edit input: Cursor) -> List<Node> {
  claim every wanted: List<Node> {
    if (old input.rest).starts_with(nodes_bytes(wanted)) {
      succeeds and result == wanted and old input.rest == nodes_bytes(wanted) + input.rest
    }
  }

  count = input.varint_size()
  var nodes = List<Node>()
  for i in 0..count {
    invariant every wanted: List<Node> {
      if (old input.rest).starts_with(nodes_bytes(wanted)) {
        count == wanted.size
          and nodes == wanted[..i]
          and old input.rest
            == leb128.encoding(count) + wanted[..i].flat_map(node_bytes) + input.rest
      }
    }

    nodes.push(read_node(edit input))
  }

  nodes
}

fn read_batches(start: Cursor, is_partial: Bool) -> (List<List<Change>>, Unfinished?)
    fails DamagedRecord {
  spec records = whole_records(start.rest)
  spec ends_whole = after_records(start.rest).size == 0

  // Each whole record gives a batch, and nothing else does.
  claim if succeeds {
    result.0.size == records.size and every i, batch in result.0 { decodes_to(records[i], batch) }
  }

  // Whatever follows those is an unfinished batch.
  claim if succeeds {
    (result.1 is none) == ends_whole and (is_partial or ends_whole)
  }

  claim if succeeds { not has_whole_batch(after_records(start.rest)) }
  claim if ends_whole and every record in records { batch_in(record) is not none } { succeeds }

  var input = start, batches = List<List<Change>>()
  while not input.is_at_end() {
    invariant batches.size <= records.size and records[batches.size..] == whole_records(input.rest)
    invariant after_records(input.rest) == after_records(start.rest)
    invariant every i, batch in batches { decodes_to(records[i], batch) }

    if is_partial and read_unfinished(input.rest) is some(unfinished) {
      return (batches, unfinished)
    }

    batches.push(read_record(edit input, batches.size + 1, body => read_batch(edit body)))
  }

  (batches, none)
}

fn read_batch(edit input: Cursor) -> List<Change> {
  // The search for a whole batch skips each body that fails this test, so no batch may fail it.
  claim if succeeds { has_known_first_change(old input.rest) }

  count = input.varint_size()
  spec start = input.rest
  var changes = List<Change>()
  for i in 0..count {
    invariant if i == 0 { input.rest == start } else { starts_with_code(start) }

    changes.push(read_change(edit input))
  }

  changes
}

fn read_change(edit input: Cursor) -> Change {
  claim if succeeds { starts_with_code(old input.rest) }

  match read_code(edit input) {
    :put => :put(read_node(edit input))
    :remove => :remove(input.be32())
    :focus => :focus(read_focus(edit input))
    :role => :set(input.be32(), :role(read_role(edit input)))
    :state => :set(input.be32(), :state(read_state(edit input)))
    :content => :set(input.be32(), :content(read_content(edit input)))
    :children => :set(input.be32(), :children(read_ids(edit input)))
    :labels => :set(input.be32(), :labels(read_ids(edit input)))
  }
}

fn read_code(edit input: Cursor) -> ChangeCode {
  ChangeCode.all.get(input.u8()) else fail Damage.unknown_code
}

fn starts_with_code(bytes: [u8]) -> Bool {
  bytes.first() is some(byte) and byte < ChangeCode.all.size
}

fn read_node(edit input: Cursor) -> Node {
  claim every node: Node {
    if (old input.rest).starts_with(node_bytes(node)) {
      succeeds and result == node and old input.rest == node_bytes(node) + input.rest
    }
  }

  id = input.be32()
  role = read_role(edit input)
  state = read_state(edit input)
  content = read_content(edit input)
  children = read_ids(edit input)
  Node { id, role, state, content, children, labels: read_ids(edit input) }
}

fn read_role(edit input: Cursor) -> Role { Role.all.get(input.u8()) else fail Damage.unknown_code }

fn read_state(edit input: Cursor) -> State {
  bits = input.u8()
  if bits > 15 { fail Damage.unknown_code }
  State {
    is_hidden: (bits & 1) != 0,
    is_disabled: (bits & 2) != 0,
    is_focusable: (bits & 4) != 0,
    is_modal: (bits & 8) != 0,
  }
}

fn read_content(edit input: Cursor) -> Content {
  claim every content: Content {
    if (old input.rest).starts_with(content_bytes(content)) {
      succeeds and result == content and old input.rest == content_bytes(content) + input.rest
    }
  }

  match input.u8() {
    0 => :withheld
    1 => :shown(input.length_prefixed().utf8() else fail Damage.not_utf8)
    else => fail Damage.unknown_code
  }
}

fn read_focus(edit input: Cursor) -> Id? {
  claim every focus: Id? {
    if (old input.rest).starts_with(focus_bytes(focus)) {
      succeeds and result == focus and old input.rest == focus_bytes(focus) + input.rest
    }
  }

  match input.u8() {
    0 => none
    1 => input.be32()
    else => fail Damage.unknown_code
  }
}

fn read_ids(edit input: Cursor) -> List<Id> {
  claim every wanted: List<Id> {
    if (old input.rest).starts_with(ids_bytes(wanted)) {
      succeeds and result == wanted and old input.rest == ids_bytes(wanted) + input.rest
    }
  }

  count = input.varint_size()
  var ids = List<Id>()
  for i in 0..count {
    invariant every wanted: List<Id> {
      if (old input.rest).starts_with(ids_bytes(wanted)) {
        count == wanted.size
          and ids == wanted[..i]
          and old input.rest == leb128.encoding(count) + wanted[..i].flat_map(id_bytes) + input.rest
      }
    }

    ids.push(input.be32())
  }

  ids
}

// ## Writing

fn put_record(edit out: List<u8>, body: [u8]) {
  cursor.put_length_prefixed(edit out, body)
  out.put_be32(crc.crc32(0, body))
}

fn put_snapshot(edit out: List<u8>, snapshot: Snapshot) {
  claim out == old out + snapshot_bytes(snapshot)

  out.put_be32(snapshot.root)
  put_focus(edit out, snapshot.focus)
  put_nodes(edit out, snapshot.nodes)
}

fn put_nodes(edit out: List<u8>, nodes: [Node]) {
  claim out == old out + nodes_bytes(nodes)

  leb128.put(edit out, u64(nodes.size))
  for i, node in nodes {
    invariant out == old out + leb128.encoding(nodes.size) + nodes[..i].flat_map(node_bytes)

    put_node(edit out, node)
  }
}

fn put_node(edit out: List<u8>, node: Node) {
  claim out == old out + node_bytes(node)

  out.put_be32(node.id)
  out.push(u8(Int(node.role)))
  out.push(state_byte(node.state))
  put_content(edit out, node.content)
  put_ids(edit out, node.children)
  put_ids(edit out, node.labels)
}

fn state_byte(state: State) -> u8 {
  u8(state.is_hidden)
    + 2 * u8(state.is_disabled)
    + 4 * u8(state.is_focusable)
    + 8 * u8(state.is_modal)
}

fn put_content(edit out: List<u8>, content: Content) {
  claim out == old out + content_bytes(content)

  match content {
    :withheld => out.push(0)
    :shown(text) => {
      out.push(1)
      cursor.put_length_prefixed(edit out, text.bytes)
    }
  }
}

fn put_focus(edit out: List<u8>, focus: Id?) {
  claim out == old out + focus_bytes(focus)

  id = focus else return out.push(0)
  out.push(1)
  out.put_be32(id)
}

fn put_ids(edit out: List<u8>, ids: [Id]) {
  claim out == old out + ids_bytes(ids)

  leb128.put(edit out, u64(ids.size))
  for i, id in ids {
    invariant out == old out + leb128.encoding(ids.size) + ids[..i].flat_map(id_bytes)

    out.put_be32(id)
  }
}
