// Takes the passwords out of a capture as it's read, so that no later code has one to show.
import graph
import ./capture { Capture, Change, Id, Node, Role, Snapshot, targets }
import ./capture_file
import ./tree { Tree }

// This is the program's only way to read a capture. It fails if the snapshot isn't a tree.
pub fn decode_without_passwords(file: [u8]) -> Capture {
  // If any part of the file calls a node a password field, then no part of the result has its text.
  claim if succeeds {
    every id: Id {
      if is_ever_password_field(capture_file.decode(file), id) { has_no_text(result, id) }
    }
  }

  // Every empty text stays empty, unless some part of the file calls its node a text or a field.
  claim if succeeds {
    every id: Id {
      is_ever_text_or_field(capture_file.decode(file), id)
        or keeps_empty_texts(capture_file.decode(file), result, id)
    }
  }

  capture = capture_file.decode(file)
  without_text_of(capture, secret_ids(capture))
}

spec fn gives_role(change: Change, id: Id, role: Role) -> Bool {
  match change {
    :put(node) => node.id == id and node.role == role
    :set(target, :role(given)) => target == id and given == role
    else => false
  }
}

spec fn ever_has_role(capture: Capture, id: Id, role: Role) -> Bool {
  (any node in capture.snapshot.nodes { node.id == id and node.role == role })
    or any batch in capture.batches {
      any change in batch { gives_role(change, id, role) }
    }
}

spec fn is_ever_password_field(capture: Capture, id: Id) -> Bool {
  ever_has_role(capture, id, :password_field)
}

spec fn is_ever_text_or_field(capture: Capture, id: Id) -> Bool {
  any role: Role {
    role is :text | :text_field | :password_field | :combo_box | :slider
      and ever_has_role(capture, id, role)
  }
}

spec fn gives_text(change: Change, id: Id) -> Bool {
  match change {
    :put(node) => node.id == id and node.content != :withheld
    :set(target, :content(content)) => target == id and content != :withheld
    else => false
  }
}

spec fn has_no_text(capture: Capture, id: Id) -> Bool {
  (every node in capture.snapshot.nodes {
    if node.id == id { node.content == :withheld }
  })
    and every batch in capture.batches {
      every change in batch { not gives_text(change, id) }
    }
}

spec fn gives_empty_text(change: Change, id: Id) -> Bool {
  match change {
    :put(node) => node.id == id and node.content == :shown("")
    :set(target, :content(content)) => target == id and content == :shown("")
    else => false
  }
}

spec fn keeps_empty_texts(before: Capture, after: Capture, id: Id) -> Bool {
  (every i, node in before.snapshot.nodes {
    if node.id == id and node.content == :shown("") { after.snapshot.nodes.get(i) == node }
  })
    and every i, batch in before.batches {
      every j, change in batch {
        if gives_empty_text(change, id) { after.batches.get(i)?.get(j) == change }
      }
    }
}

// Returns the nodes that are ever password fields, and those that are ever put inside one. Secrecy
// can't depend on the moment, since "show password" changes a field's role and leaves its text.
fn secret_ids(capture: Capture) -> Set<Id> {
  claim if succeeds {
    every id: Id {
      if is_ever_password_field(capture, id) { result.has(id) }
    }
  }

  contents = children_ever(capture)
  graph.reachable(password_fields(capture), id => contents.get(id)?.keys() else [])
}

// Even a rejected batch counts here, since the application may go on to type a password there.
fn password_fields(capture: Capture) -> List<Id> {
  claim every id: Id {
    if is_ever_password_field(capture, id) { result.has(id) }
  }

  in_snapshot = capture.snapshot.nodes.filter_map(password_field_id)
  in_snapshot + capture.batches.flat_map(batch => batch.filter_map(new_password_field_id))
}

fn password_field_id(node: Node) -> Id? {
  if node.role == :password_field { node.id } else { none }
}

fn new_password_field_id(change: Change) -> Id? {
  match change {
    :put(node) => password_field_id(node)
    :set(id, :role(:password_field)) => id
    else => none
  }
}

// Returns the children that each node has at any moment. A rejected batch doesn't count here, or
// one that tried to put a whole form inside its own password field would blank the form.
fn children_ever(capture: Capture) -> Map<Id, Set<Id>> {
  var tree = Tree(capture.snapshot), contents = Map<Id, Set<Id>>()
  for node in capture.snapshot.nodes { note_children(edit contents, node) }
  for batch in capture.batches {
    tree.apply(batch) catch _ { continue }
    for id in targets(batch) {
      if tree.nodes.get(id) is some(node) { note_children(edit contents, node) }
    }
  }

  contents
}

fn note_children(edit contents: Map<Id, Set<Id>>, node: Node) {
  for child in node.children { contents.get_or_insert(node.id, Set()).add(child) }
}

fn without_text_of(capture: Capture, secrets: Set<Id>) -> Capture {
  claim every id in secrets { has_no_text(result, id) }

  nodes = capture.snapshot.nodes.map(node => safe_node(node, secrets))
  batches = capture.batches.map(batch => batch.map(change => safe_change(change, secrets)))
  Capture { snapshot: Snapshot { ..capture.snapshot, nodes }, batches }
}

fn safe_node(node: Node, secrets: Set<Id>) -> Node {
  if secrets.has(node.id) { Node { ..node, content: :withheld } } else { node }
}

fn safe_change(change: Change, secrets: Set<Id>) -> Change {
  match change {
    :put(node) => :put(safe_node(node, secrets))
    :set(id, :content(_)) if secrets.has(id) => :set(id, :content(:withheld))
    else => change
  }
}
