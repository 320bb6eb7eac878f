// Climbs from nodes toward the root, without going the same way twice.
import ./capture { Id }
import ./scene { Scene }
import ./tree { Tree }

// Lists those of `ids` that are in the tree, and their ancestors, with each node after its parent.
pub fn with_ancestors(tree: Tree, ids: Set<Id>) -> List<Id> {
  claim is_top_down(tree.scene, result)
  claim every id in ids {
    if tree.nodes.has(id) { result.has(id) }
  }

  claim terminates

  var order = List<Id>(), seen = Set<Id>()
  for start in ids {
    invariant is_top_down(tree.scene, order)
    invariant every id: Id { seen.has(id) == order.has(id) }
    invariant every id in ids {
      if tree.nodes.has(id) and not _rest.has(id) { seen.has(id) }
    }

    if not tree.nodes.has(start) { continue }
    first = order.size
    spec earlier = order
    spec var chain: List<Id> = []
    var id = start
    while seen.add(id) {
      invariant order == earlier + chain and tree.nodes.has(id)
      invariant every other: Id { seen.has(other) == order.has(other) }
      invariant is_chain(tree.scene, chain, id) and (chain.has(start) or id == start)
      decreases tree.scene.depth(id) else 0

      order.push(id)
      spec chain = chain + [id]
      proof tree.scene.depth_follows_parent(id)
      id = tree.parents.get(id) else break
    }

    order[first..].reverse()
    prove order == earlier + chain.reversed()
    proof chain_goes_after(tree.scene, earlier, chain)
  }

  order
}

pub spec fn is_top_down(scene: Scene, order: [Id]) -> Bool {
  every i, id in order {
    scene.nodes.has(id)
      and if scene.parent(id) is some(parent) { order[..i].has(parent) } else { true }
  }
}

// Each node is the parent of the one before, and `next` is the last one's.
spec fn is_chain(scene: Scene, chain: [Id], next: Id?) -> Bool {
  every i, id in chain {
    scene.nodes.has(id)
      and scene.parent(id) == (chain.get(i + 1) else next)
      and (scene.depth(id) else 0)
        > (if next is some(above) { scene.depth(above) else 0 } else { -1 })
  }
}

proof fn chain_goes_after(scene: Scene, earlier: [Id], chain: [Id]) {
  require is_top_down(scene, earlier)
  require every i, id in chain {
    scene.nodes.has(id)
      and if scene.parent(id) is some(parent) {
        chain.get(i + 1) == parent or earlier.has(parent)
      } else {
        true
      }
  }

  claim is_top_down(scene, earlier + chain.reversed())
}
