// Takes the passwords out of a capture as it's read, so that no later code has one to show.
import graph
import ./capture { Capture, Change, Content, Id, Node, Role, Snapshot, targets }
import ./capture_file
import ./tree { Tree }

// This is the program's only way to read a capture. It fails if the snapshot isn't a tree.
pub fn decode_without_passwords(file: [u8]) -> Capture {
  // If any part of the file calls a node a password field, then no part of the result has its text.
  claim if succeeds {
    every id: Id {
      if is_ever_password_field(capture_file.decode(file), id) { has_no_text(result, id) }
    }
  }

  // Every empty text stays empty, unless some part of the file calls its node a text or a field.
  claim if succeeds {
    every id: Id {
      is_ever_text_or_field(capture_file.decode(file), id)
        or keeps_empty_texts(capture_file.decode(file), result, id)
    }
  }

  capture = capture_file.decode(file)
  without_text_of(capture, secret_ids(capture))
}

spec fn gives_role(change: Change, id: Id, role: Role) -> Bool {
  match change {
    :put(node) => node.id == id and node.role == role
    :set(target, :role(given)) => target == id and given == role
    else => false
  }
}

spec fn ever_has_role(capture: Capture, id: Id, role: Role) -> Bool {
  (any node in capture.snapshot.nodes { node.id == id and node.role == role })
    or any batch in capture.batches {
      any change in batch { gives_role(change, id, role) }
    }
}

spec fn is_ever_password_field(capture: Capture, id: Id) -> Bool {
  ever_has_role(capture, id, :password_field)
}

spec fn is_ever_text_or_field(capture: Capture, id: Id) -> Bool {
  any role: Role {
    role is :text | :text_field | :password_field | :combo_box | :slider
      and ever_has_role(capture, id, role)
  }
}

spec fn gives_text(change: Change, id: Id) -> Bool {
  match change {
    :put(node) => node.id == id and node.content != :withheld
    :set(target, :content(content)) => target == id and content != :withheld
    else => false
  }
}

spec fn has_no_text(capture: Capture, id: Id) -> Bool {
  (every node in capture.snapshot.nodes {
    if node.id == id { node.content == :withheld }
  })
    and every batch in capture.batches {
      every change in batch { not gives_text(change, id) }
    }
}

spec fn gives_empty_text(change: Change, id: Id) -> Bool {
  match change {
    :put(node) => node.id == id and node.content == :shown("")
    :set(target, :content(content)) => target == id and content == :shown("")
    else => false
  }
}

spec fn has_only_empty_text(capture: Capture, id: Id) -> Bool {
  (every node in capture.snapshot.nodes {
    if node.id == id { node.content == :withheld or node.content == :shown("") }
  })
    and every batch in capture.batches {
      every change in batch {
        if gives_text(change, id) { gives_empty_text(change, id) }
      }
    }
}

spec fn keeps_empty_texts(before: Capture, after: Capture, id: Id) -> Bool {
  (every i, node in before.snapshot.nodes {
    if node.id == id and node.content == :shown("") { after.snapshot.nodes.get(i) == node }
  })
    and every i, batch in before.batches {
      every j, change in batch {
        if gives_empty_text(change, id) { after.batches.get(i)?.get(j) == change }
      }
    }
}

// Returns the nodes that are ever password fields, and those that are ever put inside one. Secrecy
// can't depend on the moment, since "show password" changes a field's role and leaves its text.
fn secret_ids(capture: Capture) -> Set<Id> {
  claim if succeeds {
    every id: Id {
      if is_ever_password_field(capture, id) { result.has(id) }
    }
  }

  contents = children_ever(capture)
  fields = ids_ever_given(capture, role => role == :password_field)
  graph.reachable(fields, id => contents.get(id)?.keys() else [])
}

// Returns the nodes that are ever given such a role. Even a rejected batch counts here, since the
// application may go on to put a password there.
fn ids_ever_given(capture: Capture, is_wanted: fn(Role) -> Bool) -> List<Id> {
  claim every id: Id {
    result.has(id) == any role: Role { is_wanted(role) and ever_has_role(capture, id, role) }
  }

  in_snapshot = capture.snapshot.nodes.filter_map(node => {
    if is_wanted(node.role) { node.id } else { none }
  })

  in_snapshot + capture.batches.flat_map(batch => batch.filter_map(change => match change {
    :put(node) if is_wanted(node.role) => node.id
    :set(id, :role(role)) if is_wanted(role) => id
    else => none
  }))
}

// Returns the children that each node has at any moment. A rejected batch doesn't count here, or
// one that tried to put a whole form inside its own password field would blank the form.
fn children_ever(capture: Capture) -> Map<Id, Set<Id>> {
  var tree = Tree(capture.snapshot), contents = Map<Id, Set<Id>>()
  for node in capture.snapshot.nodes { note_children(edit contents, node) }
  for batch in capture.batches {
    tree.apply(batch) catch _ { continue }
    for id in targets(batch) {
      if tree.nodes.get(id) is some(node) { note_children(edit contents, node) }
    }
  }

  contents
}

fn note_children(edit contents: Map<Id, Set<Id>>, node: Node) {
  for child in node.children { contents.get_or_insert(node.id, Set()).add(child) }
}

// A capture can't say for sure which nodes echo what's typed, so this goes by their roles.
fn may_echo(role: Role) -> Bool { role == :text or role.kind == :field }

// `echoes` has those of `ids` that may echo a password, so that even being empty is a secret. The
// others keep an empty text, or a control with no caption would pass for a named one.
data Secrets { ids: Set<Id>, echoes: Set<Id> }

fn Secrets.covers(self, id: Id, content: Content) -> Bool {
  if content == :shown("") { @echoes.has(id) } else { @ids.has(id) }
}

fn without_text_of(capture: Capture, take ids: Set<Id>) -> Capture {
  claim every id in ids {
    if is_ever_text_or_field(capture, id) { has_no_text(result, id) }
  }

  claim every id in ids { has_only_empty_text(result, id) }

  echoes = Set.of(ids_ever_given(capture, may_echo).filter(id => ids.has(id)))
  secrets = Secrets { ids, echoes }
  nodes = capture.snapshot.nodes.map(node => safe_node(node, secrets))
  batches = capture.batches.map(batch => batch.map(change => safe_change(change, secrets)))
  Capture { snapshot: Snapshot { ..capture.snapshot, nodes }, batches }
}

fn safe_node(node: Node, secrets: Secrets) -> Node {
  if secrets.covers(node.id, node.content) { Node { ..node, content: :withheld } } else { node }
}

fn safe_change(change: Change, secrets: Secrets) -> Change {
  match change {
    :put(node) => :put(safe_node(node, secrets))
    :set(id, :content(content)) if secrets.covers(id, content) => :set(id, :content(:withheld))
    else => change
  }
}
