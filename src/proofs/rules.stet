// How the faults of two trees compare, if only their texts differ.
part of rules

// `after` is the same tree as `before`, and has text wherever that does.
pub spec fn keeps_text(before: Scene, after: Scene) -> Bool {
  before.is_tree() and after.has_shape_of(before) and every id: Id {
    if before.nodes.get(id) is some(node) and has_own_text(node) {
      after.nodes.get(id) is some(twin) and has_own_text(twin)
    }
  }
}

proof fn steps_are_same(before: Scene, after: Scene) {
  require keeps_text(before, after)
  claim every id: Id { after.step_up(id) == before.step_up(id) }
  claim every id: Id { is_marked_hidden(after, id) == is_marked_hidden(before, id) }

  after.is_tree_like(before)
}

proof fn hidden_is_same(before: Scene, after: Scene, id: Id) {
  require keeps_text(before, after)
  decreases before.depth(id) else 0
  claim is_hidden(after, id) == is_hidden(before, id)

  steps_are_same(before, after)
  if before.step_up(id) is some(parent) { hidden_is_same(before, after, parent) }
}

proof fn inner_text_is_kept(before: Scene, after: Scene, id: Id) {
  require keeps_text(before, after), has_inner_text(before, id)
  decreases before.nodes.size() - (before.depth(id) else 0)
  claim has_inner_text(after, id)

  steps_are_same(before, after)
  prove every child: Id {
    if before.step_up(child) == id and has_inner_text(before, child) {
      has_inner_text(after, child)
    }
  } by {
    inner_text_is_kept(before, after, child)
  }
}

proof fn within_is_same(before: Scene, after: Scene, id: Id, top: Id) {
  require keeps_text(before, after)
  decreases before.depth(id) else 0
  claim after.is_within(id, top) == before.is_within(id, top)

  steps_are_same(before, after)
  if before.step_up(id) is some(parent) { within_is_same(before, after, parent, top) }
}

proof fn subtree_is_same(before: Scene, after: Scene, id: Id) {
  require keeps_text(before, after)
  decreases before.nodes.size() - (before.depth(id) else 0)
  claim after.subtree(id) == before.subtree(id)

  after.is_tree_like(before)
  if before.nodes.get(id) is some(node) and after.nodes.get(id) is some(twin) {
    before.subtree_unfolds(id, node)
    after.subtree_unfolds(id, twin)
    prove every child in node.children { after.subtree(child) == before.subtree(child) } by {
      subtree_is_same(before, after, child)
    }
  }
}

proof fn active_is_same(before: Scene, after: Scene) {
  require keeps_text(before, after)
  claim active_dialog(after) == active_dialog(before)

  subtree_is_same(before, after, before.root)
  prove every id: Id { is_open_dialog(after, id) == is_open_dialog(before, id) } by {
    hidden_is_same(before, after, id)
  }
}

pub proof fn more_text_adds_no_fault(before: Scene, after: Scene) {
  require keeps_text(before, after)
  claim has_no_new_fault(before, after)

  prove every id: Id { is_hidden(after, id) == is_hidden(before, id) } by {
    hidden_is_same(before, after, id)
  }

  prove every id: Id {
    if has_inner_text(before, id) { has_inner_text(after, id) }
  } by {
    inner_text_is_kept(before, after, id)
  }

  active_is_same(before, after)
  prove every id: Id { is_in_reach(after, id) == is_in_reach(before, id) } by {
    if active_dialog(before) is some(dialog) { within_is_same(before, after, id, dialog) }
  }
}

proof fn inner_words_are_text(scene: Scene, id: Id) {
  decreases scene.nodes.size() - (scene.depth(id) else 0)
  claim if has_inner_words(scene, id) { has_inner_text(scene, id) }

  prove every child: Id {
    if scene.step_up(child) == id and has_inner_words(scene, child) { has_inner_text(scene, child) }
  } by {
    inner_words_are_text(scene, child)
  }
}
