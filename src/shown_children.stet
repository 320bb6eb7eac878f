// Follows a tree through its batches, so that hiding or showing a node needn't look at the children
// that are marked as hidden themselves.
import ./capture { Id, Node }
import ./rules { is_marked_hidden }
import ./scene { Scene }
import ./tree { Tree }

// For each parent that has been asked about, `by_parent` has the children that aren't marked as
// hidden, and some that weren't.
pub type ShownChildren { by_parent: Map<Id, Set<Id>>, pub readonly scene: ProofOnly<Scene> }
  claim every child: Id { is_noted(@by_parent, @scene, child) }

spec fn is_noted(by_parent: Map<Id, Set<Id>>, scene: Scene, child: Id) -> Bool {
  parent = scene.parent(child) else return true
  children = by_parent.get(parent) else return true
  children.has(child) or is_marked_hidden(scene, child)
}

pub fn ShownChildren.new(tree: Tree) -> ShownChildren {
  claim identical(result.scene, tree.scene)

  ShownChildren { by_parent: Map(), scene: tree.scene }
}

// The tree has changed, and `touched` has the nodes that were added, altered, moved or removed.
pub fn ShownChildren.follow(edit self, tree: Tree, touched: Set<Id>) {
  proved require tree.scene.keeps_others(@scene, touched)
  claim identical(@scene, tree.scene)

  for id in touched {
    invariant every child: Id { _rest.has(child) or is_noted(@by_parent, tree.scene, child) }

    if not tree.nodes.has(id) { _ = @by_parent.swap_remove(id) }
    parent = tree.parents.get(id) else continue
    if edit @by_parent.get(parent) is some(children) { children.add(id) }
  }

  @scene = tree.scene
}

// Lists the node's children that aren't marked as hidden, in no particular order.
pub fn ShownChildren.of(edit self, tree: Tree, node: Node) -> List<Id> {
  proved require identical(@scene, tree.scene), tree.nodes.get(node.id) == node
  claim identical(@scene, tree.scene) and result.all_distinct(child => child)
  claim every child: Id {
    result.has(child) == (node.children.has(child) and not is_marked_hidden(tree.scene, child))
  }

  prove every child: Id {
    node.children.has(child) == (tree.scene.parent(child) == node.id)
  } by {
    prove tree.scene.lists(node.id, child) == node.children.has(child)
  }

  if node.children.is_empty() { return [] }
  edit children = @by_parent.get_or_insert_by(node.id, () => Set.of(node.children))
  prove every child in node.children { children.has(child) or is_marked_hidden(tree.scene, child) }
  children.retain(child => {
    tree.parents.get(child) == node.id and tree.nodes.get(child)?.state.is_hidden != true
  })

  prove every child: Id {
    children.has(child) == (node.children.has(child) and not is_marked_hidden(tree.scene, child))
  }

  children.keys()
}
