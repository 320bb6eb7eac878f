// Why the root's last lead is to the active dialog.
//
// As in an audit, a lead *fits* if it follows from its node and from the leads of that node's
// children. A batch only unsettles those that it mentions, and if they all fit, they're all right.
part of dialogs

spec fn last_goal_among(by_child: Map<Id, Lead>, children: [Id]) -> Id? {
  last = try children.last()
  by_child.get(last)?.goal else last_goal_among(by_child, children[..children.size - 1])
}

spec fn dialog_verdict(by_child: Map<Id, Lead>, scene: Scene, id: Id) -> Id? {
  node = try scene.nodes.get(id)
  if node.state.is_hidden { return none }
  last_goal_among(by_child, node.children) else if node.is_modal_dialog() { id } else { none }
}

spec fn lead_fits(by_child: Map<Id, Lead>, scene: Scene, id: Id) -> Bool {
  by_child.get(id)?.goal
    == if id == scene.root { none } else { dialog_verdict(by_child, scene, id) }
}

spec fn is_placed(by_child: Map<Id, Lead>, scene: Scene, id: Id) -> Bool {
  if by_child.get(id) is some(lead) { lead.is_placed(scene, id) } else { true }
}

// ## The last goal among some children

proof fn no_goal_among(by_child: Map<Id, Lead>, children: [Id]) {
  require every child in children { not by_child.has(child) }
  claim last_goal_among(by_child, children) is none
}

proof fn same_goals_among(before: Map<Id, Lead>, after: Map<Id, Lead>, children: [Id]) {
  require every child in children { after.get(child) == before.get(child) }
  claim last_goal_among(after, children) == last_goal_among(before, children)
}

proof fn goal_is_last_among(by_child: Map<Id, Lead>, children: [Id], position: Int) {
  require 0 <= position < children.size, by_child.has(children[position])
  require every i, child in children {
    if i > position { not by_child.has(child) }
  }

  decreases children.size
  claim last_goal_among(by_child, children) == by_child.get(children[position])?.goal

  if position < children.size - 1 {
    goal_is_last_among(by_child, children[..children.size - 1], position)
  }
}

proof fn last_goal_is_right(by_child: Map<Id, Lead>, scene: Scene, node: Node, found: Id?) {
  require scene.is_tree(), scene.nodes.get(node.id) == node, is_last_goal(by_child, node.id, found)
  require every id: Id { is_placed(by_child, scene, id) }
  claim found == last_goal_among(by_child, node.children)

  prove every i, child in node.children {
    if by_child.get(child) is some(lead) { lead.parent == node.id and lead.position == i }
  }

  prove every child, last in by_child {
    if last.parent == node.id
        and every _, lead in by_child { lead.parent != node.id or lead.position <= last.position } {
      last_goal_among(by_child, node.children) == last.goal
    }
  } by {
    prove is_placed(by_child, scene, child)
    goal_is_last_among(by_child, node.children, last.position)
  }
}

// ## A batch only unsettles what it mentions

proof fn unmentioned_fits(by_child: Map<Id, Lead>, before: Scene, batch: [Change], id: Id) {
  spec after = before.after(batch)

  require before.is_tree(), after.is_tree(), every change in batch { not change.mentions(id) }
  require lead_fits(by_child, before, id), is_placed(by_child, before, id)

  claim lead_fits(by_child, after, id) and is_placed(by_child, after, id)

  before.unmentioned_stay(batch, id)
}

// ## If every lead fits, every lead is right

spec fn last_open(scene: Scene, ids: [Id]) -> Id? {
  ids.filter(id => is_open_dialog(scene, id)).last()
}

proof fn goals_are_right(by_child: Map<Id, Lead>, scene: Scene, children: [Id], is_shown: Bool) {
  require every child in children {
    last_open(scene, scene.subtree(child))
      == if is_shown { by_child.get(child)?.goal } else { none }
  }

  decreases children.size
  claim last_open(scene, children.flat_map(child => scene.subtree(child)))
    == if is_shown { last_goal_among(by_child, children) } else { none }

  if children.last() is some(last) {
    others = children[..children.size - 1]
    goals_are_right(by_child, scene, others, is_shown)
  }
}

proof fn verdict_is_right(by_child: Map<Id, Lead>, scene: Scene, id: Id) {
  require scene.is_tree(),
    scene.nodes.has(id),
    every other: Id { lead_fits(by_child, scene, other) }
  decreases scene.nodes.size() - (scene.depth(id) else 0)
  claim last_open(scene, scene.subtree(id))
    == if is_hidden(scene, id) { none } else { dialog_verdict(by_child, scene, id) }

  if scene.nodes.get(id) is some(node) {
    is_shown = not is_hidden(scene, id)
    scene.subtree_unfolds(id, node)
    prove every child in node.children {
      last_open(scene, scene.subtree(child))
        == if is_shown { by_child.get(child)?.goal } else { none }
    } by {
      verdict_is_right(by_child, scene, child)
    }

    goals_are_right(by_child, scene, node.children, is_shown)
  }
}
