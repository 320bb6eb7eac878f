// Follows a tree through its batches, and remembers which nodes are hidden, by their own state or
// by that of a node around them.
part proofs/visibility

import ./capture { Id, Node }
import ./rules { is_hidden, is_marked_hidden }
import ./scene { Scene }
import ./shown_children { ShownChildren }
import ./touched { Touched }
import ./tree { Tree }

pub type Visibility { hidden: Set<Id>, shown: ShownChildren, pub readonly scene: ProofOnly<Scene> }
  claim @scene.is_tree() and identical(@shown.scene, @scene)
  claim every id: Id { hidden_fits(@hidden, @scene, id) }

pub fn Visibility.new(tree: Tree, touched: Touched) -> Visibility {
  proved require identical(touched.scene, tree.scene), touched.are_all()
  claim identical(result.scene, tree.scene)
  claim terminates

  var hidden = Set<Id>(), shown = ShownChildren(tree)
  _ = catch_up(edit hidden, edit shown, tree, touched)
  Visibility { hidden, shown, scene: tree.scene }
}

// Returns the controls and the modal dialogs that were hidden or shown.
pub fn Visibility.follow(edit self, tree: Tree, touched: Touched) -> List<Id> {
  proved require identical(touched.scene, tree.scene), touched.lead_from(@scene)
  claim identical(@scene, tree.scene)
  claim every id: Id {
    if may_need_name(tree.scene, id) and not result.has(id) {
      is_hidden(tree.scene, id) == is_hidden(old @scene, id)
    }
  }

  claim terminates

  proof {
    touched.others_keep_parents(@scene)
    all_hidden_is_right(@hidden, @scene)
  }

  @shown.follow(tree, touched.ids)
  flipped = catch_up(edit @hidden, edit @shown, tree, touched)
  @scene = tree.scene
  flipped
}

pub spec fn may_need_name(scene: Scene, id: Id) -> Bool {
  scene.nodes.get(id) is some(node) and node.may_need_name()
}

pub fn Visibility.is_hidden(self, id: Id) -> Bool {
  claim result == is_hidden(@scene, id)

  proof hidden_is_right(@hidden, @scene, id)
  @hidden.has(id)
}

fn catch_up(
  edit hidden: Set<Id>,
  edit shown: ShownChildren,
  tree: Tree,
  touched: Touched,
) -> List<Id> {
  proved require identical(touched.scene, tree.scene), identical(shown.scene, tree.scene)
  proved require every id: Id { hidden_fits(hidden, tree.scene, id) or touched.ids.has(id) }
  claim identical(shown.scene, tree.scene) and has_flips(result, tree.scene, old hidden, hidden)
  claim every id: Id { hidden_fits(hidden, tree.scene, id) }
  claim terminates

  for id in touched.ids {
    invariant every other: Id {
      is_gone = touched.ids.has(other) and not _rest.has(other) and not tree.nodes.has(other)
      hidden.has(other) == ((old hidden).has(other) and not is_gone)
    }

    if not tree.nodes.has(id) { _ = hidden.swap_remove(id) }
  }

  var flipped = List<Id>()
  for done, id in touched.order {
    invariant every other: Id {
      hidden_fits(hidden, tree.scene, other) or is_due(touched, done, other)
    }

    if touched.ids.has(id) { spread(edit hidden, edit shown, tree, id, edit flipped) }
  }

  flipped
}

// Updates `hidden` from `top` downward, as far as it changes.
fn spread(
  edit hidden: Set<Id>,
  edit shown: ShownChildren,
  tree: Tree,
  top: Id,
  edit flipped: List<Id>,
) {
  proved require tree.nodes.has(top), identical(shown.scene, tree.scene)
  claim identical(shown.scene, tree.scene) and has_flips(flipped, tree.scene, old hidden, hidden)
  claim every id in old flipped { flipped.has(id) }
  claim every id: Id {
    if hidden_fits(old hidden, tree.scene, id) or id == top { hidden_fits(hidden, tree.scene, id) }
  }

  claim terminates

  var pending: List<Id> = [top]
  while pending.pop() is some(id) {
    invariant identical(shown.scene, tree.scene)
      and has_flips(flipped, tree.scene, old hidden, hidden)
    invariant every other in old flipped { flipped.has(other) }
    invariant every other in pending { tree.nodes.has(other) }
    invariant every other: Id {
      if hidden_fits(old hidden, tree.scene, other) or other == top {
        hidden_fits(hidden, tree.scene, other) or pending.has(other)
      }
    }

    decreases pending.sum(other => subtree_size(tree.scene, other))

    node = tree.node(id)
    proof tree.scene.depth_follows_parent(id)
    prove every child: Id { node.children.has(child) == (tree.scene.parent(child) == id) } by {
      prove tree.scene.lists(id, child) == node.children.has(child)
    }

    is_inherited = tree.parents.get(id) is some(parent) and hidden.has(parent)
    has_flipped = if is_inherited or node.state.is_hidden {
      hidden.add(id)
    } else {
      hidden.swap_remove(id)
    }

    if has_flipped {
      if node.may_need_name() { flipped.push(id) }
      children = shown.of(tree, node)
      proof {
        subtree_adds_up(tree.scene, id, node)
        some_weigh_no_more(tree.scene, children, node.children)
      }

      pending.extend(children)
    }
  }
}
