// Remembers which children lead to something that's being looked for, such as a dialog, and in what
// order they come. So a search can go straight to it, however many other children there are.
import sorted { SortedMap }
import ./ancestry { is_top_down, with_ancestors }
import ./capture { Id, Node }
import ./scene { Scene }
import ./tree { Tree }

// The child at this position among the parent's children is the goal, or has the goal inside it.
pub data Lead { parent: Id, position: Int, goal: Id }

pub spec fn Lead.is_placed(self, scene: Scene, child: Id) -> Bool {
  scene.nodes.get(@parent) is some(node) and node.children.get(@position) == child
}

pub type Leads {
  pub readonly by_child: Map<Id, Lead>,
  by_parent: Map<Id, SortedMap<(Int, Id), Id>>,  // each lead's goal, by its position and its child
  positions: Map<Id, Int>,  // where each child was last seen, which may be stale
}
  claim every _, goals in @by_parent { goals.is_valid() }
  claim every child, lead in @by_child {
    @by_parent.get(lead.parent) is some(goals) and goals.has((lead.position, child))
  }
  claim every parent, goals in @by_parent {
    every entry in goals.entries() {
      @by_child.get(entry.key.1) is some(lead)
        and lead.parent == parent
        and lead.position == entry.key.0
        and lead.goal == entry.value
    }
  }

pub fn Leads.new() -> Leads {
  claim result.by_child.is_empty()

  Leads { by_child: Map(), by_parent: Map(), positions: Map() }
}

pub fn Leads.count(self, parent: Id) -> Int {
  claim every _, lead in @by_child {
    if lead.parent == parent { result > 0 }
  }

  @by_parent.get(parent)?.size else 0
}

pub fn Leads.last_goal(self, parent: Id) -> Id? {
  claim is_last_goal(@by_child, parent, result)

  @by_parent.get(parent)?.last()?.value
}

pub spec fn is_last_goal(by_child: Map<Id, Lead>, parent: Id, found: Id?) -> Bool {
  goal = found else return every _, lead in by_child { lead.parent != parent }
  any _, last in by_child {
    last.parent == parent and last.goal == goal and every _, lead in by_child {
      if lead.parent == parent { lead.position <= last.position }
    }
  }
}

pub fn Leads.goals(self, parent: Id) -> List<Id> { @by_parent.get(parent)?.values() else [] }

// Forgets the leads of the nodes that a batch mentions. Returns the nodes whose leads now have to
// be set, with each after its parent. There are none if the batch is far from any goal.
pub fn Leads.unsettle(
  edit self,
  tree: Tree,
  mentioned: [Id],
  is_goal: fn(Node) -> Bool,
) -> List<Id> {
  claim every id: Id {
    @by_child.get(id) == if mentioned.has(id) { none } else { (old @by_child).get(id) }
  }

  claim is_top_down(tree.scene, result)
  claim every id in mentioned {
    if tree.nodes.get(id) is some(node) and not result.has(id) {
      not is_goal(node) and not (old @by_child).has(id) and is_last_goal(@by_child, id, none)
    }
  }

  var stale = Set<Id>()
  for done, id in mentioned {
    invariant every other: Id {
      @by_child.get(other)
        == if mentioned[..done].has(other) { none } else { (old @by_child).get(other) }
    }

    invariant every other in mentioned[..done] {
      if tree.nodes.get(other) is some(node) and not stale.has(other) {
        not is_goal(node)
          and not (old @by_child).has(other)
          and is_last_goal(@by_child, other, none)
      }
    }

    had_lead = @drop(id)
    if had_lead or @count(id) > 0 or (tree.nodes.get(id) is some(node) and is_goal(node)) {
      stale.add(id)
    }
  }

  with_ancestors(tree, stale)
}

// Says what the node leads its parent to now, if anything. The root has nobody to lead.
pub fn Leads.set(edit self, tree: Tree, child: Id, found: Id?) {
  claim never panics
  claim every id: Id { id == child or @by_child.get(id) == (old @by_child).get(id) }
  claim @by_child.get(child)?.goal == if tree.parents.has(child) { found } else { none }
  claim if @by_child.get(child) is some(lead) { lead.is_placed(tree.scene, child) }

  _ = @drop(child)
  goal = found else return
  parent = tree.parents.get(child) else return
  position = position_of(edit @positions, tree.node(parent).children, child)
  proof @has_room(parent)
  @by_child[child] = Lead { parent, position, goal }
  add_goal(edit @by_parent.get_or_insert(parent, SortedMap.new()), (position, child), goal)
}

fn add_goal(edit goals: SortedMap<(Int, Id), Id>, key: (Int, Id), goal: Id) {
  // Without this, the prover can't rule out the panic of a map that's full.
  require goals.size <= 1 << 32

  _ = goals.put(key, goal)
}

// A parent has no more leads than there are ids, so its map can't fill up.
proof fn Leads.has_room(self, parent: Id) {
  claim if @by_parent.get(parent) is some(goals) { goals.size <= 1 << 32 }

  if @by_parent.get(parent) is some(goals) {
    pigeonhole_in_range(goals.entries(), entry => Int(entry.key.1), 0, 1 << 32)
  }
}

// Returns true if the child had a lead.
fn Leads.drop(edit self, child: Id) -> Bool {
  claim result == (old @by_child).has(child)
  claim every id: Id {
    @by_child.get(id) == if id == child { none } else { (old @by_child).get(id) }
  }

  lead = @by_child.swap_remove(child) else return false
  _ = @by_parent[lead.parent].remove((lead.position, child))
  true
}

// A list of children is gone through at most once for each time that the capture gives it.
fn position_of(edit positions: Map<Id, Int>, children: [Id], child: Id) -> Int {
  proved require children.has(child)
  claim children.get(result) == child

  if positions.get(child) is some(position) and children.get(position) == child { return position }
  for position, sibling in children {
    invariant if children[..position].has(child) {
      positions.get(child) is some(at) and children.get(at) == child
    }

    positions[sibling] = position
  }

  positions[child]
}
