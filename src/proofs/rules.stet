// How the faults of two trees compare, if only their texts differ.
part of rules

// `after` is the same tree as `before`, and has text wherever that does.
pub spec fn keeps_text(before: Scene, after: Scene) -> Bool {
  before.is_tree() and after.has_shape_of(before) and every id: Id {
    if before.nodes.get(id) is some(node) and has_own_text(node) {
      after.nodes.get(id) is some(twin) and has_own_text(twin)
    }
  }
}

proof fn steps_are_same(before: Scene, after: Scene) {
  require keeps_text(before, after)
  claim every id: Id { after.step_up(id) == before.step_up(id) }
  claim every id: Id { is_marked_hidden(after, id) == is_marked_hidden(before, id) }

  after.is_tree_like(before)
}

proof fn hidden_is_same(before: Scene, after: Scene, id: Id) {
  require keeps_text(before, after)
  decreases before.depth(id) else 0
  claim is_hidden(after, id) == is_hidden(before, id)

  steps_are_same(before, after)
  if before.step_up(id) is some(parent) { hidden_is_same(before, after, parent) }
}

proof fn inner_text_is_kept(before: Scene, after: Scene, id: Id) {
  require keeps_text(before, after), has_inner_text(before, id)
  decreases before.nodes.size() - (before.depth(id) else 0)
  claim has_inner_text(after, id)

  steps_are_same(before, after)
  prove every child: Id {
    if before.step_up(child) == id and has_inner_text(before, child) {
      has_inner_text(after, child)
    }
  } by {
    inner_text_is_kept(before, after, child)
  }
}

pub proof fn more_text_adds_no_fault(before: Scene, after: Scene) {
  require keeps_text(before, after)
  claim every fault: Fault {
    if has_fault(after, fault) { has_fault(before, fault) }
  }

  prove every id: Id { is_hidden(after, id) == is_hidden(before, id) } by {
    hidden_is_same(before, after, id)
  }

  prove every id: Id {
    if has_inner_text(before, id) { has_inner_text(after, id) }
  } by {
    inner_text_is_kept(before, after, id)
  }
}
