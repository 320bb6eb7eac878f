// The terms in which the claims on passwords are stated. None of this is ever run.
part of passwords

// ## Which nodes are secret

spec data Levels { count: Int }

// A node is secret if it's ever a password field, or if a secret node ever lists it as a child.
spec fn is_secret(capture: Capture, id: Id) -> Bool {
  any levels: Levels { is_below_field(capture, id, levels.count) }
}

spec fn is_below_field(capture: Capture, id: Id, levels: Int) -> Bool {
  decreases max(levels, 0)

  if levels <= 0 { return is_ever_password_field(capture, id) }
  any parent: Id {
    ever_lists(capture, parent, id) and is_below_field(capture, parent, levels - 1)
  }
}

spec fn ever_lists(capture: Capture, parent: Id, child: Id) -> Bool {
  nodes_list(capture.snapshot.nodes, parent, child)
    or any batch in capture.batches { changes_list(batch, parent, child) }
    or (capture.unfinished is some(unfinished) and unfinished.listings.has((parent, child)))
}

spec fn nodes_list(nodes: [Node], parent: Id, child: Id) -> Bool {
  any node in nodes { node.id == parent and node.children.has(child) }
}

spec fn changes_list(changes: [Change], parent: Id, child: Id) -> Bool {
  any change in changes {
    match change {
      :put(node) => node.id == parent and node.children.has(child)
      :set(target, :children(children)) => target == parent and children.has(child)
      else => false
    }
  }
}

// The node is in a password field at some moment, or would be after some of the capture's changes.
// The application may have made any of them, whichever batches are rejected.
spec fn may_be_in_password_field(capture: Capture, id: Id) -> Bool {
  (any moment in 0..=capture.batches.size { is_in_password_field(Scene.at(capture, moment), id) })
    or any changes: List<Change> {
      are_from(capture, changes)
        and is_in_password_field(Scene.of(capture.snapshot).after(changes), id)
    }
}

spec fn are_from(capture: Capture, changes: [Change]) -> Bool {
  every change in changes {
    any batch in capture.batches { batch.has(change) }
  }
}

spec fn is_in_password_field(scene: Scene, id: Id) -> Bool {
  decreases scene.depth(id) else 0

  if scene.nodes.get(id) is some(node) and node.role == :password_field { return true }
  scene.step_up(id) is some(parent) and is_in_password_field(scene, parent)
}

spec fn gives_role(change: Change, id: Id, role: Role) -> Bool {
  match change {
    :put(node) => node.id == id and node.role == role
    :set(target, :role(given)) => target == id and given == role
    else => false
  }
}

spec fn ever_has_role(capture: Capture, id: Id, role: Role) -> Bool {
  (any node in capture.snapshot.nodes { node.id == id and node.role == role })
    or (capture.unfinished is some(unfinished) and unfinished.roles.has((id, role)))
    or any batch in capture.batches {
      any change in batch { gives_role(change, id, role) }
    }
}

spec fn is_ever_password_field(capture: Capture, id: Id) -> Bool {
  ever_has_role(capture, id, :password_field)
}

spec fn is_ever_text_or_field(capture: Capture, id: Id) -> Bool {
  any role: Role {
    role is :text | :text_field | :password_field | :combo_box | :slider
      and ever_has_role(capture, id, role)
  }
}

// ## What's withheld

spec fn is_redacted(before: Capture, after: Capture) -> Bool {
  after.snapshot.root == before.snapshot.root
    and after.snapshot.focus == before.snapshot.focus
    and after.snapshot.nodes == before.snapshot.nodes.map(node => redacted_node(before, node))
    and after.unfinished == before.unfinished
    and after.batches.size == before.batches.size
    and every i, batch in before.batches {
      after.batches[i].size == batch.size
        and every j, change in batch { after.batches[i][j] == redacted_change(before, change) }
    }
}

spec fn redacted_change(capture: Capture, change: Change) -> Change {
  match change {
    :put(node) => :put(redacted_node(capture, node))
    :set(id, :content(content)) => :set(id, :content(redacted(capture, id, content)))
    else => change
  }
}

spec fn redacted_node(capture: Capture, node: Node) -> Node {
  Node { ..node, content: redacted(capture, node.id, node.content) }
}

spec fn redacted(capture: Capture, id: Id, content: Content) -> Content {
  is_harmless = content == :shown("") and not is_ever_text_or_field(capture, id)
  if is_secret(capture, id) and not is_harmless { :withheld } else { content }
}

spec fn gives_text(change: Change, id: Id) -> Bool {
  match change {
    :put(node) => node.id == id and node.content != :withheld
    :set(target, :content(content)) => target == id and content != :withheld
    else => false
  }
}

spec fn has_no_text(capture: Capture, id: Id) -> Bool {
  (every node in capture.snapshot.nodes {
    if node.id == id { node.content == :withheld }
  })
    and every batch in capture.batches {
      every change in batch { not gives_text(change, id) }
    }
}

spec fn gives_empty_text(change: Change, id: Id) -> Bool {
  match change {
    :put(node) => node.id == id and node.content == :shown("")
    :set(target, :content(content)) => target == id and content == :shown("")
    else => false
  }
}

spec fn has_only_empty_text(capture: Capture, id: Id) -> Bool {
  (every node in capture.snapshot.nodes {
    if node.id == id { node.content == :withheld or node.content == :shown("") }
  })
    and every batch in capture.batches {
      every change in batch {
        if gives_text(change, id) { gives_empty_text(change, id) }
      }
    }
}

// ## Comparing two captures

spec fn adds_no_fault(before: Capture, after: Capture) -> Bool {
  (every i, batch in before.batches {
    after.batches.get(i) is some(twin)
      and Scene.at(after, i).accepts(twin) == Scene.at(before, i).accepts(batch)
  })
    and every moment in 0..=before.batches.size {
      rules.has_no_new_fault(Scene.at(before, moment), Scene.at(after, moment))
    }
}

// Which texts may be changed, and to what.
spec type Retyping = withholding | secrets_of(Capture)

spec fn Retyping.allows(self, id: Id, before: Content, after: Content) -> Bool {
  before == after or match self {
    :withholding => after == :withheld
    :secrets_of(capture) => is_secret(capture, id)
      and (is_ever_text_or_field(capture, id) or (before != :shown("") and after != :shown("")))
  }
}

// The two captures are the same, but for the texts that this allows to differ.
spec fn Retyping.gives(self, before: Capture, after: Capture) -> Bool {
  after.snapshot.root == before.snapshot.root
    and after.snapshot.focus == before.snapshot.focus
    and after.snapshot.nodes.size == before.snapshot.nodes.size
    and (every i, node in before.snapshot.nodes { @gives_node(node, after.snapshot.nodes[i]) })
    and after.unfinished == before.unfinished
    and after.batches.size == before.batches.size
    and every i, batch in before.batches { @gives_batch(batch, after.batches[i]) }
}

spec fn Retyping.gives_batch(self, before: [Change], after: [Change]) -> Bool {
  after.size == before.size and every i, change in before { @gives_change(change, after[i]) }
}

spec fn Retyping.gives_change(self, before: Change, after: Change) -> Bool {
  match before {
    :put(node) => after is :put(twin) and @gives_node(node, twin)
    :set(id, :content(content)) =>
      after is :set(target, :content(typed)) and target == id and @allows(id, content, typed)
    else => after == before
  }
}

spec fn Retyping.gives_node(self, before: Node, after: Node) -> Bool {
  after == Node { ..before, content: after.content }
    and @allows(before.id, before.content, after.content)
}
