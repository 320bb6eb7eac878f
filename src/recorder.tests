// Writes captures for the tests. It follows FORMAT.md, and shares no code with the program's
// writer.
import crc
import leb128
import ./capture { Capture, Change, Content, Id, Node, Role, State }

const role_names: List<Text> = [
  "window", "dialog", "group", "list", "text", "heading", "image", "button", "link", "checkbox",
  "radio_button", "menu_item", "tab", "text_field", "password_field", "combo_box", "slider",
]

pub fn file_of(capture: Capture) -> List<u8> {
  snapshot = capture.snapshot
  body = concat([id(snapshot.root), focus(snapshot.focus), list(snapshot.nodes.map(node))])
  concat(["AXSN\u{1}", record(body), capture.batches.flat_map(changes => batch_record(changes))])
}

pub fn batch_record(changes: [Change]) -> List<u8> { record(list(changes.map(change))) }

pub fn record(body: [u8]) -> List<u8> {
  concat([count(body.size), body, crc.crc32(0, body).be_bytes()])
}

pub fn change(value: Change) -> List<u8> {
  match value {
    :put(added) => tagged(0, node(added))
    :remove(target) => tagged(1, id(target))
    :focus(target) => tagged(2, focus(target))
    :set(target, :role(to)) => tagged(3, id(target) + role(to))
    :set(target, :state(to)) => tagged(4, id(target) + state(to))
    :set(target, :content(to)) => tagged(5, id(target) + content(to))
    :set(target, :children(to)) => tagged(6, id(target) + ids(to))
    :set(target, :labels(to)) => tagged(7, id(target) + ids(to))
  }
}

fn node(value: Node) -> List<u8> {
  head = id(value.id) + role(value.role) + state(value.state) + content(value.content)
  head + ids(value.children) + ids(value.labels)
}

fn role(value: Role) -> List<u8> {
  [u8(role_names.find_where(name => name == value.name) else panic("FORMAT.md lacks a role"))]
}

fn state(value: State) -> List<u8> {
  var sum: u8 = 0
  if value.is_hidden { sum += 1 }
  if value.is_disabled { sum += 2 }
  if value.is_focusable { sum += 4 }
  if value.is_modal { sum += 8 }
  [sum]
}

fn content(value: Content) -> List<u8> {
  if value is :shown(text) { tagged(1, concat([count(text.size), text])) } else { [0] }
}

fn focus(value: Id?) -> List<u8> {
  if value is some(target) { tagged(1, id(target)) } else { [0] }
}

fn tagged(tag: u8, rest: [u8]) -> List<u8> { concat([[tag], rest]) }

fn id(value: Id) -> List<u8> { concat([value.be_bytes()]) }

pub fn ids(values: [Id]) -> List<u8> { list(values.map(id)) }

fn list(items: [List<u8>]) -> List<u8> { count(items.size) + items.flat_map(item => copy item) }

fn count(value: Int) -> List<u8> {
  var out = List<u8>()
  leb128.put(edit out, u64(value))
  out
}
