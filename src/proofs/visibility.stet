// Why the set of hidden nodes stays right.
//
// An entry *fits* if it follows from its node and from its parent's entry. A batch only unsettles
// the entries of the nodes that it touches, and in a tree, if every entry fits then each is right.
part of visibility

spec fn hidden_fits(hidden: Set<Id>, scene: Scene, id: Id) -> Bool {
  hidden.has(id)
    == (is_marked_hidden(scene, id) or (scene.parent(id) is some(parent) and hidden.has(parent)))
}

proof fn hidden_is_right(hidden: Set<Id>, scene: Scene, id: Id) {
  require scene.is_tree(), every other: Id { hidden_fits(hidden, scene, other) }
  decreases scene.depth(id) else 0
  claim hidden.has(id) == is_hidden(scene, id)

  if scene.step_up(id) is some(parent) { hidden_is_right(hidden, scene, parent) }
}

proof fn all_hidden_is_right(hidden: Set<Id>, scene: Scene) {
  require scene.is_tree(), every id: Id { hidden_fits(hidden, scene, id) }
  claim every id: Id { hidden.has(id) == is_hidden(scene, id) }

  prove every id: Id { hidden.has(id) == is_hidden(scene, id) } by {
    hidden_is_right(hidden, scene, id)
  }
}

// `flipped` has each control and modal dialog that's in just one of the two sets.
spec fn has_flips(flipped: [Id], scene: Scene, before: Set<Id>, after: Set<Id>) -> Bool {
  every id: Id {
    if may_need_name(scene, id) and before.has(id) != after.has(id) { flipped.has(id) }
  }
}

// `spread` has yet to start from this node.
spec fn is_due(touched: Touched, done: Int, id: Id) -> Bool {
  touched.ids.has(id) and any i, other in touched.order { i >= done and other == id }
}

// ## Why `spread` ends

spec fn subtree_size(scene: Scene, id: Id) -> Int {
  claim result >= 1

  size_within(scene, id, scene.nodes.size() + 1 - (scene.depth(id) else 0))
}

spec fn size_within(scene: Scene, id: Id, levels: Int) -> Int {
  decreases max(levels, 0)
  claim result >= 1

  node = scene.nodes.get(id) else return 1
  if levels <= 0 {
    1
  } else {
    1 + node.children.sum(child => size_within(scene, child, levels - 1))
  }
}

proof fn subtree_adds_up(scene: Scene, id: Id, node: Node) {
  require scene.is_tree(), scene.nodes.get(id) == node
  claim subtree_size(scene, id) == 1 + node.children.sum(child => subtree_size(scene, child))

  levels = scene.nodes.size() - (scene.depth(id) else 0)
  prove every child in node.children {
    subtree_size(scene, child) == size_within(scene, child, levels)
  } by {
    scene.child_is_deeper(id, child)
  }
}

proof fn some_weigh_no_more(scene: Scene, part: [Id], whole: [Id]) {
  require part.all_distinct(id => id), every id in part { whole.has(id) }
  decreases part.size
  claim part.sum(id => subtree_size(scene, id)) <= whole.sum(id => subtree_size(scene, id))

  if part.last() is some(last) and whole.find(last) is some(at) {
    some_weigh_no_more(scene, part[..part.size - 1], whole.without(at))
  }
}
