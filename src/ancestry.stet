// Climbs from nodes toward the root, without going the same way twice.
import ./capture { Id }
import ./scene { Scene }
import ./tree { Tree }

// Remembers which of the nodes that have been climbed past are inside `top`.
pub type Enclosure { top: Id, known: Map<Id, Bool>, pub readonly scene: ProofOnly<Scene> }
  claim answers_fit(@scene, @top, @known)

spec fn answer(top: Id, known: Map<Id, Bool>, id: Id) -> Bool? {
  if id == top { true } else { known.get(id) }
}

// Each answer for a node in the tree is its parent's, or for the root, is no.
spec fn answers_fit(scene: Scene, top: Id, known: Map<Id, Bool>) -> Bool {
  every id: Id {
    if known.has(id) and scene.nodes.has(id) {
      known.get(id)
        == if scene.parent(id) is some(parent) { answer(top, known, parent) } else { false }
    }
  }
}

proof fn answer_is_right(scene: Scene, top: Id, known: Map<Id, Bool>, id: Id) {
  require scene.is_tree(), answers_fit(scene, top, known), scene.nodes.has(id)
  decreases scene.depth(id) else 0
  claim if answer(top, known, id) is some(is_inside) { is_inside == scene.is_within(id, top) }

  if scene.step_up(id) is some(parent) { answer_is_right(scene, top, known, parent) }
}

pub fn Enclosure.new(tree: Tree) -> Enclosure {
  claim identical(result.scene, tree.scene)

  Enclosure { top: tree.root, known: Map(), scene: tree.scene }
}

// Every other node that's in the tree was there before, with the same parent.
pub spec fn has_only_moved(before: Scene, after: Scene, moved: [Id]) -> Bool {
  every id: Id {
    if after.nodes.has(id) and not moved.has(id) {
      before.nodes.has(id) and before.parent(id) == after.parent(id)
    }
  }
}

// The tree has changed, and `moved` has the nodes that were given a new parent.
pub fn Enclosure.follow(edit self, tree: Tree, moved: [Id]) {
  proved require has_only_moved(@scene, tree.scene, moved)
  claim identical(@scene, tree.scene)

  if moved.any(id => @known.has(id)) { @known = Map() }
  @scene = tree.scene
}

pub fn Enclosure.is_within(edit self, tree: Tree, start: Id, top: Id) -> Bool {
  proved require identical(@scene, tree.scene), tree.nodes.has(start)
  claim result == tree.scene.is_within(start, top) and identical(@scene, tree.scene)
  claim terminates

  if top != @top { (@top, @known) = (top, Map()) }
  var path = List<Id>(), id = start
  while id != top and not @known.has(id) {
    invariant tree.nodes.has(id) and (id == start or path.has(start))
    invariant every below in path {
      below != top
        and not @known.has(below)
        and tree.scene.parent(below) is some(parent)
        and (parent == id or path.has(parent))
    }

    decreases tree.scene.depth(id) else 0

    proof tree.scene.depth_follows_parent(id)
    path.push(id)
    id = tree.parents.get(id) else break
  }

  is_inside = id == top or @known.get(id) == true
  spec earlier = @known
  for done, below in path {
    invariant every other: Id {
      @known.get(other) == if path[..done].has(other) { is_inside } else { earlier.get(other) }
    }

    @known[below] = is_inside
  }

  proof answer_is_right(tree.scene, top, @known, start)
  is_inside
}

// Lists those of `ids` that are in the tree, and their ancestors, with each node after its parent.
pub fn with_ancestors(tree: Tree, ids: Set<Id>) -> List<Id> {
  claim is_top_down(tree.scene, result)
  claim every id in ids {
    if tree.nodes.has(id) { result.has(id) }
  }

  claim terminates

  var order = List<Id>(), seen = Set<Id>()
  for start in ids {
    invariant is_top_down(tree.scene, order)
    invariant every id: Id { seen.has(id) == order.has(id) }
    invariant every id in ids {
      if tree.nodes.has(id) and not _rest.has(id) { seen.has(id) }
    }

    if not tree.nodes.has(start) { continue }
    first = order.size
    spec earlier = order
    spec var chain: List<Id> = []
    var id = start
    while seen.add(id) {
      invariant order == earlier + chain and tree.nodes.has(id)
      invariant every other: Id { seen.has(other) == order.has(other) }
      invariant is_chain(tree.scene, chain, id) and (chain.has(start) or id == start)
      decreases tree.scene.depth(id) else 0

      order.push(id)
      spec chain = chain + [id]
      proof tree.scene.depth_follows_parent(id)
      id = tree.parents.get(id) else break
    }

    order[first..].reverse()
    prove order == earlier + chain.reversed()
    proof chain_goes_after(tree.scene, earlier, chain)
  }

  order
}

pub spec fn is_top_down(scene: Scene, order: [Id]) -> Bool {
  every i, id in order {
    scene.nodes.has(id)
      and if scene.parent(id) is some(parent) { order[..i].has(parent) } else { true }
  }
}

// Each node is the parent of the one before, and `next` is the last one's.
spec fn is_chain(scene: Scene, chain: [Id], next: Id?) -> Bool {
  every i, id in chain {
    scene.nodes.has(id)
      and scene.parent(id) == (chain.get(i + 1) else next)
      and (scene.depth(id) else 0)
        > (if next is some(above) { scene.depth(above) else 0 } else { -1 })
  }
}

proof fn chain_goes_after(scene: Scene, earlier: [Id], chain: [Id]) {
  require is_top_down(scene, earlier)
  require every i, id in chain {
    scene.nodes.has(id)
      and if scene.parent(id) is some(parent) {
        chain.get(i + 1) == parent or earlier.has(parent)
      } else {
        true
      }
  }

  claim is_top_down(scene, earlier + chain.reversed())
}
