// Remembers which children lead to something that's being looked for, such as a dialog, and in what
// order they come. So a search can go straight to it, however many other children there are.
import sorted { SortedMap }
import ./ancestry { with_ancestors }
import ./capture { Id, Node }
import ./tree { Tree }

// The child at this position among the parent's children is the goal, or has the goal inside it.
pub data Lead { parent: Id, position: Int, goal: Id }

pub type Leads {
  pub readonly by_child: Map<Id, Lead>,
  by_parent: Map<Id, SortedMap<(Int, Id), Id>>,  // each lead's goal, by its position and its child
  positions: Map<Id, Int>,  // where each child was last seen, which may be stale
}

pub fn Leads.new() -> Leads {
  Leads { by_child: Map(), by_parent: Map(), positions: Map() }
}

pub fn Leads.count(self, parent: Id) -> Int { @by_parent.get(parent)?.size else 0 }

pub fn Leads.last_goal(self, parent: Id) -> Id? { @by_parent.get(parent)?.last()?.value }

pub fn Leads.goals(self, parent: Id) -> List<Id> { @by_parent.get(parent)?.values() else [] }

// Forgets the leads of the nodes that a batch mentions. Returns the nodes whose leads now have to
// be set, with each after its parent. There are none if the batch is far from any goal.
pub fn Leads.unsettle(
  edit self,
  tree: Tree,
  mentioned: [Id],
  is_goal: fn(Node) -> Bool,
) -> List<Id> {
  var stale = Set<Id>()
  for id in mentioned {
    if @drop(id) is some(lead) { stale.extend([id, lead.parent]) }
    if @count(id) > 0 or (tree.nodes.get(id) is some(node) and is_goal(node)) { stale.add(id) }
  }

  with_ancestors(tree, stale)
}

// Says what the node leads its parent to now, if anything. The root has nobody to lead.
pub fn Leads.set(edit self, tree: Tree, child: Id, found: Id?) {
  _ = @drop(child)
  goal = found else return
  parent = tree.parents.get(child) else return
  position = position_of(edit @positions, tree.node(parent).children, child)
  @by_child[child] = Lead { parent, position, goal }
  _ = @by_parent.get_or_insert(parent, SortedMap.new()).put((position, child), goal)
}

fn Leads.drop(edit self, child: Id) -> Lead? {
  lead = try @by_child.swap_remove(child)
  if edit @by_parent.get(lead.parent) is some(goals) { _ = goals.remove((lead.position, child)) }
  lead
}

// A list of children is gone through at most once for each time that the capture gives it.
fn position_of(edit positions: Map<Id, Int>, children: [Id], child: Id) -> Int {
  if positions.get(child) is some(position) and children.get(position) == child { return position }
  for position, sibling in children { positions[sibling] = position }
  positions[child]
}
