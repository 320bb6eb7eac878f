// The nodes that a batch added, altered, moved or removed. What's been worked out about the tree
// only has to be looked at again from these.
import ./ancestry { is_top_down, with_ancestors }
import ./capture { Id }
import ./scene { Scene }
import ./tree { Tree }

// `order` has those of `ids` that are in the tree, and their ancestors, with each after its parent.
pub type Touched {
  pub readonly ids: Set<Id>,
  pub readonly order: List<Id>,
  pub readonly scene: ProofOnly<Scene>,
}
  claim is_top_down(@scene, @order)
  claim every id in @ids {
    if @scene.nodes.has(id) { @order.has(id) }
  }

pub fn Touched.new(tree: Tree, take ids: Set<Id>) -> Touched {
  claim identical(result.scene, tree.scene) and identical(result.ids, ids)
  claim terminates

  order = with_ancestors(tree, ids)
  Touched { ids, order, scene: tree.scene }
}

// At moment 0, every node is new.
pub fn Touched.all(tree: Tree) -> Touched {
  claim identical(result.scene, tree.scene) and result.are_all()
  claim terminates

  Touched(tree, Set.of(tree.nodes.keys()))
}

pub fn Touched.into_ids(take self) -> Set<Id> {
  claim identical(result, @ids)

  @ids
}

pub spec fn Touched.are_all(self) -> Bool {
  every id: Id { @ids.has(id) == @scene.nodes.has(id) }
}

// The two trees only differ in the nodes that were touched.
pub spec fn Touched.lead_from(self, before: Scene) -> Bool {
  before.is_tree()
    and @scene.is_tree()
    and before.root == @scene.root
    and @scene.keeps_others(before, @ids)
}

pub proof fn Touched.others_keep_parents(self, before: Scene) {
  require @lead_from(before)
  claim every id: Id { @ids.has(id) or @scene.parent(id) == before.parent(id) }
}
