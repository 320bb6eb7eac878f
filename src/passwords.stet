// Takes the passwords out of a capture as it's read, so that no later code has one to show.
part secrets, proofs/passwords, proofs/retyping

import ./capture { Capture, Change, Content, Id, Node, Role, Snapshot, targets }
import ./capture_file
import ./rules { has_fault }
import ./scene { Scene, is_valid, touches }
import ./tree { Tree }

// This is the program's only way to read a capture. It fails if the snapshot isn't a tree.
pub fn decode_without_passwords(file: [u8], is_partial: Bool = false) -> Capture {
  // Just the texts that the rules call secret are withheld, and nothing else is changed.
  claim if succeeds { is_redacted(capture_file.decode(file, is_partial), result) }

  // The next two follow from that one only while `is_secret` and `redacted` are right. They use
  // neither, so they'd catch a slip that was made both there and in the code.
  //
  // If any part of the file calls a node a password field, then no part of the result has its text.
  // Unlike the next claim, this covers a field that only an unfinished batch marks.
  claim if succeeds {
    every id: Id {
      if is_ever_password_field(capture_file.decode(file, is_partial), id) {
        has_no_text(result, id)
      }
    }
  }

  // Whichever batches are rejected, a node that may have been inside a password field keeps no text
  // but empty ones, and not even those if it's ever a text or a field.
  claim if succeeds {
    every id: Id {
      if may_be_in_password_field(capture_file.decode(file, is_partial), id) {
        has_only_empty_text(result, id)
          and (has_no_text(result, id)
            or not is_ever_text_or_field(capture_file.decode(file, is_partial), id))
      }
    }
  }

  // That changes no batch's verdict, and no moment gains a fault by it.
  claim if succeeds { adds_no_fault(capture_file.decode(file, is_partial), result) }

  // No capture is refused unless it's damaged, or its snapshot is invalid.
  claim if capture_file.decode(file, is_partial) returns read {
    succeeds == is_valid(read.snapshot)
  }

  claim never panics
  claim terminates

  capture = capture_file.decode(file, is_partial)
  _ = Tree(capture.snapshot)  // This fails if the snapshot is invalid.
  prove every id: Id {
    if may_be_in_password_field(capture, id) { is_secret(capture, id) }
  } by {
    all_inside_is_secret(capture, id)
  }

  safe = without_text_of(capture, secret_ids(capture))
  proof redacting_adds_no_fault(capture, safe)
  safe
}

// If other passwords had been typed, even empty ones, the commands would get the very same capture.
pub proof fn passwords_leave_no_trace(file: [u8], other_file: [u8], is_partial: Bool) {
  require capture_file.decode(file, is_partial) returns _,
    capture_file.decode(other_file, is_partial) returns _
  require Retyping.secrets_of(capture_file.decode(file, is_partial))
    .gives(capture_file.decode(file, is_partial), capture_file.decode(other_file, is_partial))
  claim decode_without_passwords(other_file, is_partial) succeeds
    == decode_without_passwords(file, is_partial) succeeds
  claim if decode_without_passwords(file, is_partial) returns safe {
    decode_without_passwords(other_file, is_partial) == safe
  }

  capture = capture_file.decode(file, is_partial)
  other = capture_file.decode(other_file, is_partial)
  Retyping.secrets_of(capture).keeps_validity(capture, other)
  if decode_without_passwords(file, is_partial) returns safe
      and decode_without_passwords(other_file, is_partial) returns other_safe {
    redacting_leaves_no_trace(capture, other, safe, other_safe)
  }
}

// Wherever a file is cut, each moment that's left is as it would have been, apart from its texts.
pub proof fn cutting_keeps_moments(file: [u8], size: Size, moment: Size) {
  require size <= file.size,
    decode_without_passwords(file) returns _,
    decode_without_passwords(file[..size], is_partial: true) returns _

  spec whole = decode_without_passwords(file)
  spec cut = decode_without_passwords(file[..size], is_partial: true)
  claim cut.batches.size <= whole.batches.size
  claim if moment <= cut.batches.size {
    Scene.at(cut, moment).has_shape_of(Scene.at(whole, moment))
  }

  capture_file.cutting_keeps_batches(file, size)
  recorded = capture_file.decode(file)
  kept = capture_file.decode(file[..size], is_partial: true)

  if moment <= cut.batches.size {
    later_batches_change_nothing(kept, recorded, moment)
    redacting_keeps_shape(recorded, whole, moment)
    redacting_keeps_shape(kept, cut, moment)
  }
}

// Returns the nodes that are ever password fields, and those that are ever put inside one. Secrecy
// can't depend on the moment, since "show password" changes a field's role and leaves its text.
fn secret_ids(capture: Capture) -> Set<Id> {
  claim every id: Id { result.has(id) == is_secret(capture, id) }
  claim terminates

  contents = children_ever(capture)
  fields = ids_ever_given(capture, role => role == :password_field)
  prove every id: Id { fields.has(id) == is_ever_password_field(capture, id) }
  prove every id in fields { is_secret(capture, id) } by { field_is_secret(capture, id) }

  // `found` is also the queue: the children of its first `done` nodes have been added.
  var found = Set.of(fields), done = 0
  while done < found.size {
    invariant done >= 0
    invariant every id in found { is_secret(capture, id) }
    invariant every id in fields { found.has(id) }
    invariant every i, parent in found.keys() {
      every child: Id {
        if i < done and ever_lists(capture, parent, child) { found.has(child) }
      }
    }

    decreases (1 << 32) - done

    parent = found.key_at(done)
    prove every child: Id {
      if ever_lists(capture, parent, child) { is_secret(capture, child) }
    } by {
      child_is_secret(capture, parent, child)
    }

    if contents.get(parent) is some(children) { found.add_all(children) }
    done += 1
  }

  prove every id: Id {
    if is_secret(capture, id) { found.has(id) }
  } by {
    secret_is_found(capture, found, id)
  }

  found
}

// Returns the nodes that are ever given such a role. Even a rejected or unfinished batch counts
// here, since the application may have a password there all the same.
fn ids_ever_given(capture: Capture, is_wanted: fn(Role) -> Bool) -> List<Id> {
  claim every id: Id {
    result.has(id) == any role: Role { is_wanted(role) and ever_has_role(capture, id, role) }
  }

  in_snapshot = capture.snapshot.nodes.filter_map(node => {
    if is_wanted(node.role) { node.id } else { none }
  })

  in_batches = capture.batches.flat_map(batch => batch.filter_map(change => match change {
    :put(node) if is_wanted(node.role) => node.id
    :set(id, :role(role)) if is_wanted(role) => id
    else => none
  }))

  unfinished = capture.unfinished else return in_snapshot + in_batches
  in_snapshot + in_batches + unfinished.roles.filter_map(((id, role)) => {
    if is_wanted(role) { id } else { none }
  })
}

// Returns the children that each node is ever given. As with roles, any batch counts, and so does
// a list that's replaced. So these needn't make a tree, and may run in circles.
fn children_ever(capture: Capture) -> Map<Id, Set<Id>> {
  claim every parent: Id {
    every child: Id {
      is_noted(result, parent, child) == ever_lists(capture, parent, child)
    }
  }

  var contents = Map<Id, Set<Id>>()
  for done, node in capture.snapshot.nodes {
    invariant every parent: Id {
      every child: Id {
        is_noted(contents, parent, child)
          == nodes_list(capture.snapshot.nodes[..done], parent, child)
      }
    }

    note_children(edit contents, node.id, node.children)
  }

  for index, batch in capture.batches {
    invariant every parent: Id {
      every child: Id {
        is_noted(contents, parent, child)
          == (nodes_list(capture.snapshot.nodes, parent, child)
            or any earlier in capture.batches[..index] { changes_list(earlier, parent, child) })
      }
    }

    spec before = contents
    for done, change in batch {
      invariant every parent: Id {
        every child: Id {
          is_noted(contents, parent, child)
            == (is_noted(before, parent, child) or changes_list(batch[..done], parent, child))
        }
      }

      match change {
        :put(node) => note_children(edit contents, node.id, node.children)
        :set(id, :children(children)) => note_children(edit contents, id, children)
        else => {}
      }
    }
  }

  if capture.unfinished is some(unfinished) {
    spec before = contents
    for done, (id, listed) in unfinished.listings {
      invariant every parent: Id {
        every child: Id {
          is_noted(contents, parent, child)
            == (is_noted(before, parent, child) or unfinished.listings[..done].has((parent, child)))
        }
      }

      note_children(edit contents, id, [listed])
    }
  }

  contents
}

spec fn is_noted(contents: Map<Id, Set<Id>>, parent: Id, child: Id) -> Bool {
  contents.get(parent) is some(children) and children.has(child)
}

fn note_children(edit contents: Map<Id, Set<Id>>, id: Id, children: [Id]) {
  claim every parent: Id {
    every child: Id {
      is_noted(contents, parent, child)
        == (is_noted(old contents, parent, child) or (parent == id and children.has(child)))
    }
  }

  if not children.is_empty() { contents.get_or_insert(id, Set()).extend(children) }
}

// A capture can't say for sure which nodes echo what's typed, so this goes by their roles.
fn may_echo(role: Role) -> Bool { role == :text or role.kind == :field }

// `echoes` has those of `ids` that may echo a password, so that even being empty is a secret. The
// others keep an empty text, or a control with no caption would pass for a named one.
data Secrets { ids: Set<Id>, echoes: Set<Id> }

fn Secrets.covers(self, id: Id, content: Content) -> Bool {
  if content == :shown("") { @echoes.has(id) } else { @ids.has(id) }
}

fn without_text_of(capture: Capture, take ids: Set<Id>) -> Capture {
  claim every id in ids {
    if is_ever_text_or_field(capture, id) { has_no_text(result, id) }
  }

  claim every id in ids { has_only_empty_text(result, id) }
  claim if every id: Id { ids.has(id) == is_secret(capture, id) } { is_redacted(capture, result) }

  echoes = Set.of(ids_ever_given(capture, may_echo).filter(id => ids.has(id)))
  prove every id: Id {
    echoes.has(id) == (ids.has(id) and is_ever_text_or_field(capture, id))
  }

  secrets = Secrets { ids, echoes }
  nodes = capture.snapshot.nodes.map(node => safe_node(node, secrets))
  batches = capture.batches.map(batch => batch.map(change => safe_change(change, secrets)))
  Capture {
    snapshot: Snapshot { ..capture.snapshot, nodes },
    batches,
    unfinished: capture.unfinished,
  }
}

fn safe_node(node: Node, secrets: Secrets) -> Node {
  if secrets.covers(node.id, node.content) { Node { ..node, content: :withheld } } else { node }
}

fn safe_change(change: Change, secrets: Secrets) -> Change {
  match change {
    :put(node) => :put(safe_node(node, secrets))
    :set(id, :content(content)) if secrets.covers(id, content) => :set(id, :content(:withheld))
    else => change
  }
}
