// Follows a tree through its batches, and remembers which nodes have text of their own. A text is
// gone through once for each time that the capture gives it, or never while it's a field's value.
import ./capture { Change, Id, Node }
import ./names { has_caption }
import ./rules { has_own_text, is_field }
import ./scene { Scene, touches }
import ./tree { Tree }

pub type Captions { known: Map<Id, Bool>, pub readonly scene: ProofOnly<Scene> }
  claim every id: Id {
    is_fresh(@known, @scene, id) and is_known(@known, @scene, id)
  }

// An entry goes by its node's text alone, so it outlasts a change of role.
spec fn is_fresh(known: Map<Id, Bool>, scene: Scene, id: Id) -> Bool {
  entry = known.get(id) else return true
  scene.nodes.get(id) is some(node) and entry == has_own_text(Node { ..node, role: :text })
}

spec fn is_known(known: Map<Id, Bool>, scene: Scene, id: Id) -> Bool {
  if scene.nodes.get(id) is some(node) { known.has(id) or is_field(node.role) } else { true }
}

pub fn Captions.new(tree: Tree) -> Captions {
  claim identical(result.scene, tree.scene)

  var known = Map<Id, Bool>()
  fill(edit known, tree, tree.nodes.keys())
  Captions { known, scene: tree.scene }
}

// The tree has just accepted the batch.
pub fn Captions.follow(edit self, tree: Tree, batch: [Change]) {
  proved require identical(tree.scene, @scene.after(batch))
  claim identical(@scene, tree.scene)

  for done, change in batch {
    invariant every id: Id { is_fresh(@known, @scene.after(batch[..done]), id) }
    invariant every id: Id { is_known(@known, @scene, id) or touches(batch[..done], id) }

    if change.text_target() is some(id) { _ = @known.swap_remove(id) }
  }

  proof @scene.untouched_stay(batch)
  fill(edit @known, tree, batch.filter_map(change => change.target()))
  @scene = tree.scene
}

pub fn Captions.has(self, node: Node) -> Bool {
  proved require @scene.nodes.get(node.id) == node
  claim result == has_own_text(node)

  node.role.kind != :field and @known.get(node.id) == true
}

fn fill(edit known: Map<Id, Bool>, tree: Tree, ids: [Id]) {
  proved require every id: Id {
    is_fresh(known, tree.scene, id) and (is_known(known, tree.scene, id) or ids.has(id))
  }

  claim every id: Id {
    is_fresh(known, tree.scene, id) and is_known(known, tree.scene, id)
  }

  for done, id in ids {
    invariant every other: Id {
      is_fresh(known, tree.scene, other)
        and (is_known(known, tree.scene, other) or (ids.has(other) and not ids[..done].has(other)))
    }

    node = tree.nodes.get(id) else continue
    if node.role.kind != :field and not known.has(id) { known[id] = has_caption(node) }
  }
}
