// A slow, obvious version of the rules. It uses the program's types, and none of its functions.
import ./capture { Capture, Change, Content, Id, Node, Role, Snapshot, Unfinished }
import ./faults { Fault }
import ./names { Name }
import ./recorder
import ./tracer { BadReturn, Closing, Events, Whereabouts }

pub fn find(now: Snapshot, id: Id) -> Node? { now.nodes.first_where(node => node.id == id) }

pub fn parent(now: Snapshot, id: Id) -> Node? {
  now.nodes.first_where(node => node.children.has(id))
}

// Lists a node and all that's inside it, in document order.
pub fn subtree(now: Snapshot, id: Id) -> List<Id> {
  node = find(now, id) else panic("the tree is valid")
  [id] + node.children.flat_map(child => subtree(now, child))
}

// Returns the state after a batch, or none if the batch is invalid.
pub fn after(before: Snapshot, batch: [Change]) -> Snapshot? {
  var now = before
  for change in batch {
    if change is :remove(id) | :set(id, _) {
      is_added = batch.any(other => other is :put(node) and node.id == id)
      if not is_added and find(before, id) is none { return none }
    }

    match change {
      :put(added) => now.nodes = now.nodes.filter(node => node.id != added.id) + [added]
      :remove(id) => now.nodes.retain(node => node.id != id)
      :focus(focus) => now.focus = focus
      :set(id, property) => for edit node in now.nodes {
        if node.id != id { continue }
        match property {
          :role(role) => node.role = role
          :state(state) => node.state = state
          :content(content) => node.content = content
          :children(children) => node.children = children
          :labels(labels) => node.labels = labels
        }
      }
    }
  }

  if is_tree(now) { now } else { none }
}

// The root and the children are the nodes, once each, and they can all be reached from the root.
fn is_tree(now: Snapshot) -> Bool {
  listed = [now.root] + now.nodes.flat_map(node => copy node.children)
  listed.sorted() == now.nodes.map(node => node.id).sorted()
    and subtree(now, now.root).size == now.nodes.size
}

// Returns the state at each moment.
pub fn moments(capture: Capture) -> List<Snapshot> {
  var all: List<Snapshot> = [capture.snapshot]
  for i, batch in capture.batches { all.push(after(all[i], batch) else all[i]) }
  all
}

// Returns what `--partial` should find in the first `size` bytes of a capture's file, or none if
// those end before its snapshot does.
pub fn cut(capture: Capture, size: Int) -> Capture? {
  var kept = Capture { snapshot: capture.snapshot }
  var left = size - recorder.file_of(kept).size
  if left < 0 { return none }
  for batch in capture.batches {
    if left == 0 { break }
    record_size = recorder.batch_record(batch).size
    if left < record_size {
      return Capture { ..kept, unfinished: unfinished(batch, left) }
    }

    kept.batches.push(batch)
    left -= record_size
  }

  kept
}

// Returns the roles and the children that are whole in the first `size` bytes of a batch's record.
fn unfinished(batch: [Change], size: Int) -> Unfinished {
  var found = Unfinished {}
  var end =
    recorder.batch_record(batch).size - 4 - batch.sum(change => recorder.change(change).size)
  for change in batch {
    start = end
    end += recorder.change(change).size

    // A role follows a tag and an id. Only a node's labels can follow a list of children.
    role: Role? = match change {
      :put(node) => node.role
      :set(_, :role(given)) => given
      else => none
    }

    (children, list_end) = match change {
      :put(node) => (copy node.children, end - recorder.ids(node.labels).size)
      :set(_, :children(given)) => (copy given, end)
      else => (List<Id>(), end)
    }

    (:put(Node { id, .. }) | :set(id, _)) = change else continue
    if role is some(given) and start + 6 <= size { found.roles.push((id, given)) }
    for i, child in children {
      if list_end - 4 * (children.size - 1 - i) <= size { found.listings.push((id, child)) }
    }
  }

  found
}

// Returns the nodes that are a password field, or inside one, at some moment.
pub fn password_holders(capture: Capture) -> List<Id> {
  moments(capture).flat_map(now => {
    now.nodes.filter(node => node.role == :password_field).flat_map(node => subtree(now, node.id))
  })
}

// Returns the nodes that any part of the capture gives one of these roles, even a rejected or
// unfinished batch.
fn ever_given(capture: Capture, roles: [Role]) -> List<Id> {
  var ids = capture.snapshot.nodes.filter(node => roles.has(node.role)).map(node => node.id)
  for batch in capture.batches {
    for change in batch {
      if change is :put(node) and roles.has(node.role) { ids.push(node.id) }
      if change is :set(id, :role(role)) and roles.has(role) { ids.push(id) }
    }
  }

  for (id, role) in (capture.unfinished else Unfinished {}).roles {
    if roles.has(role) { ids.push(id) }
  }

  ids
}

pub fn texts_and_fields(capture: Capture) -> List<Id> { ever_given(capture, fields + [:text]) }

// Returns every list of children in the capture with its parent, whatever became of its batch.
fn child_lists(capture: Capture) -> List<(Id, List<Id>)> {
  var lists = capture.snapshot.nodes.map(node => (node.id, copy node.children))
  for batch in capture.batches {
    for change in batch {
      if change is :put(node) { lists.push((node.id, node.children)) }
      if change is :set(id, :children(children)) { lists.push((id, children)) }
    }
  }

  for (id, child) in (capture.unfinished else Unfinished {}).listings { lists.push((id, [child])) }
  lists
}

// Returns the capture that the commands should be given.
pub fn without_passwords(capture: Capture) -> Capture {
  lists = child_lists(capture)
  var secrets = ever_given(capture, [:password_field])
  while lists.first_where(((holder, children)) => {
    secrets.has(holder) and children.any(child => not secrets.has(child))
  }) is some((_, inside)) {
    secrets += inside
  }

  echoes = texts_and_fields(capture).filter(id => secrets.has(id))
  retyped(retyped(capture, secrets, :withheld, keeps_empty: true), echoes, :withheld)
}

// Returns the capture that would have been recorded if these nodes had always had this content, or
// with `keeps_empty`, had it whenever they weren't empty.
pub fn retyped(
  take capture: Capture,
  ids: [Id],
  content: Content,
  keeps_empty: Bool = false,
) -> Capture {
  for edit node in capture.snapshot.nodes {
    if ids.has(node.id) { retype(edit node.content, content, keeps_empty) }
  }

  for edit batch in capture.batches {
    for edit change in batch {
      match edit change {
        :put(node) => if ids.has(node.id) { retype(edit node.content, content, keeps_empty) }
        :set(id, :content(typed)) => if ids.has(id) { retype(edit typed, content, keeps_empty) }
        else => {}
      }
    }
  }

  capture
}

fn retype(edit typed: Content, content: Content, keeps_empty: Bool) {
  if not (keeps_empty and typed == :shown("")) { typed = content }
}

const fields: List<Role> = [:text_field, :password_field, :combo_box, :slider]
const containers: List<Role> = [:window, :dialog, :group, :list]

// These are all the characters of their kinds that the drawn captures have.
pub const spaces = " \t\n\r\u{85}\u{a0}\u{2003}\u{2028}\u{3000}"
pub const invisibles = "\u{0}\u{1b}\u{7f}\u{ad}\u{200b}\u{200d}\u{202e}\u{3164}\u{fe0f}\u{feff}"
pub const icons = "\u{2800}\u{e000}\u{f8ff}\u{fffc}\u{f0000}\u{ffffd}\u{100000}\u{10fffd}"

fn own_words(node: Node) -> List<Text> {
  :shown(text) = node.content else return []
  var words: List<Text> = [""]
  for char in text.chars {
    if spaces.chars.has(char) { words.push("") } else { words[words.size - 1].push_char(char) }
  }

  words.filter(word => word.chars.any(char => not (invisibles + icons).chars.has(char)))
}

fn inner_words(now: Snapshot, id: Id) -> List<Text> {
  node = find(now, id) else return []
  if fields.has(node.role) { return [] }
  visible = node.children.filter(child => find(now, child)?.state.is_hidden == false)
  own_words(node) + visible.flat_map(child => inner_words(now, child))
}

fn name_words(now: Snapshot, node: Node) -> List<Text> {
  from_labels = node.labels.flat_map(label => inner_words(now, label))
  if not from_labels.is_empty() { return from_labels }
  if containers.has(node.role) { own_words(node) } else { inner_words(now, node.id) }
}

fn with_guessed_text(node: Node) -> Node {
  if node.content == :withheld { Node { ..node, content: :shown("guess") } } else { node }
}

// A name with no words is withheld if some guess at the withheld texts would give it some.
pub fn name(now: Snapshot, node: Node) -> Name {
  words = name_words(now, node)
  if not words.is_empty() { return :spoken(words.join(" ")) }

  guessed = Snapshot { ..now, nodes: now.nodes.map(with_guessed_text) }
  if name_words(guessed, with_guessed_text(node)).is_empty() { :unnamed } else { :withheld }
}

const plain_controls: List<Role> = [:button, :link, :checkbox, :radio_button, :menu_item, :tab]

fn is_control(node: Node) -> Bool { plain_controls.has(node.role) or fields.has(node.role) }

fn ancestors(now: Snapshot, id: Id) -> List<Node> {
  above = parent(now, id) else return []
  [above] + ancestors(now, above.id)
}

pub fn is_hidden(now: Snapshot, node: Node) -> Bool {
  node.state.is_hidden or ancestors(now, node.id).any(above => above.state.is_hidden)
}

fn is_open_dialog(now: Snapshot, node: Node) -> Bool {
  node.role == :dialog and node.state.is_modal and not is_hidden(now, node)
}

// Lists the open dialogs in document order.
pub fn open_dialogs(now: Snapshot) -> List<Id> {
  subtree(now, now.root).filter(id => find(now, id) is some(node) and is_open_dialog(now, node))
}

pub fn active_dialog(now: Snapshot) -> Id? { open_dialogs(now).last() }

// Lists the active dialog and all that's inside it, or with no such dialog, the whole tree.
pub fn in_reach(now: Snapshot) -> List<Id> { subtree(now, active_dialog(now) else now.root) }

pub fn reading_order(now: Snapshot) -> List<Id> {
  ids = in_reach(now)
  ids.filter(id => {
    if id == active_dialog(now) { return true }
    node = find(now, id) else panic("the tree is valid")
    stands_alone =
      ancestors(now, id).all(above => containers.has(above.role) or not ids.has(above.id))
    not is_hidden(now, node)
      and (is_control(node) or (stands_alone and name(now, node) != :unnamed))
  })
}

fn needs_name(now: Snapshot, node: Node) -> Bool {
  is_open_dialog(now, node) or (is_control(node) and not is_hidden(now, node))
}

// Lists by id the visible controls and open dialogs whose name is withheld at any of these moments.
pub fn withheld_names(moments: [Snapshot]) -> List<Id> {
  ids = moments.flat_map(now => {
    now.nodes
      .filter(node => needs_name(now, node) and name(now, node) == :withheld)
      .map(node => node.id)
  })

  Set.of(ids).keys().sorted()
}

// Lists the unnamed controls and dialogs by id, and then any fault of the focus.
pub fn faults(now: Snapshot) -> List<Fault> {
  var found = now.nodes
    .sorted_by(node => node.id)
    .filter(node => needs_name(now, node))
    .filter(node => name(now, node) == :unnamed)
    .map(node => Fault.unnamed(node.id, node.role))

  if focus_fault(now) is some(fault) { found.push(fault) }
  found
}

pub fn focus_fault(now: Snapshot) -> Fault? {
  id = now.focus else return :no_focus(try active_dialog(now))
  match find(now, id) {
    none => :stranded(id, :missing)
    some(node) if is_hidden(now, node) => :stranded(id, :hidden)
    some(node) if node.state.is_disabled => :stranded(id, :disabled)
    some(node) if not (is_control(node) or node.state.is_focusable) => :stranded(id, :not_focusable)
    else => if in_reach(now).has(id) {
      none
    } else {
      :stranded(id, :outside(try active_dialog(now)))
    }
  }
}

fn whereabouts(now: Snapshot) -> Whereabouts {
  Whereabouts { focus: now.focus, fault: focus_fault(now) }
}

// `earlier` has the moments before the dialog closed.
fn bad_return(earlier: [Snapshot], now: Snapshot, dialog: Id) -> BadReturn? {
  opener = earlier.last_where(then => not open_dialogs(then).has(dialog))?.focus
  if opener is some(id) and now.focus != id and focus_fault(Snapshot { ..now, focus: id }) is none {
    return :not_returned(id)
  }

  if now.focus is none { :dropped } else { none }
}

pub fn events(moments: [Snapshot], moment: Int) -> Events {
  now = moments[moment]
  open = open_dialogs(now).sorted()
  before = moments.get(moment - 1) else return Events { opened: open, focus: whereabouts(now) }
  was_open = open_dialogs(before).sorted()
  Events {
    closed: was_open
      .filter(id => not open.has(id))
      .map(dialog => Closing { dialog, bad_return: bad_return(moments[..moment], now, dialog) }),
    opened: open.filter(id => not was_open.has(id)),
    focus: if whereabouts(now) == whereabouts(before) { none } else { whereabouts(now) },
  }
}
