// The tree at one moment, and how a batch changes it.
//
// The shape that a batch would give the tree is worked out and judged in a draft, and the tree only
// changes once that has passed. The work depends on the size of the batch and the depth of what it
// adds or moves, and not on how many nodes or children there are.
part proofs/tree

import ./capture { Capture, Change, Id, Node, Snapshot }
import ./scene { Scene, adds, is_valid }

// Every node can be reached from the root in exactly one way. The focus and the label links may
// name nodes that don't exist, since those are mistakes that this tool is meant to show.
pub type Tree {
  pub readonly root: Id,
  pub readonly focus: Id? = none,
  pub readonly nodes: Map<Id, Node> = Map(),
  pub readonly parents: Map<Id, Id> = Map(),
  pub readonly scene: ProofOnly<Scene>,
}
  // `scene` is this tree as claims see it.
  claim @scene.root == @root and @scene.focus == @focus
  claim every id: Id { @nodes.get(id) == @scene.nodes.get(id) }
  // It's always a tree, and `parents` is right.
  claim @scene.is_tree()
  claim every id: Id { @parents.get(id) == @scene.parent(id) }

// Why a snapshot or a batch is invalid.
pub type Rejection =
  | defined_twice(Id)
  | unknown_node(Id)
  | missing_root(Id)
  | root_is_child(parent: Id)
  | missing_child(parent: Id, child: Id)
  | listed_twice(child: Id)
  | detached(Id)
  | cycle(Id)

pub fn Rejection.message(self) -> Text {
  match self {
    :defined_twice(id) => "#{id} is defined twice"
    :unknown_node(id) => "it changes #{id}, which doesn't exist"
    :missing_root(id) => "the root, #{id}, doesn't exist"
    :root_is_child(parent) => "#{parent} lists the root as its child"
    :missing_child(parent, child) => "#{parent} lists the child #{child}, which doesn't exist"
    :listed_twice(child) => "#{child} is listed as a child twice"
    :detached(id) => "#{id} has no parent"
    :cycle(id) => "#{id} is inside itself"
  }
}

pub fn Tree.new(snapshot: Snapshot) -> Tree fails Rejection {
  // A snapshot is refused just if it isn't a tree, or defines an id twice.
  claim succeeds == is_valid(snapshot)
  claim if succeeds { identical(result.scene, Scene.of(snapshot)) }
  claim terminates

  var ids = Set<Id>()
  for done, node in snapshot.nodes {
    invariant snapshot.nodes[..done].all_distinct(earlier => earlier.id)
    invariant every id: Id {
      ids.has(id) == any earlier in snapshot.nodes[..done] { earlier.id == id }
    }

    if not ids.add(node.id) { fail Rejection.defined_twice(node.id) }
  }

  proof Scene { root: snapshot.root, focus: snapshot.focus, nodes: SpecMap() }.after_puts(
    snapshot.nodes
  )
  if not ids.has(snapshot.root) { fail Rejection.missing_root(snapshot.root) }

  // The snapshot's own root replaces this one.
  var tree = Tree.bare(snapshot.root, snapshot.focus)
  batch = snapshot.nodes.map(node => Change.put(node))
  spec built = tree.scene.after(batch)
  proof {
    tree.scene.after_puts(snapshot.nodes)
    prove built.is_like(Scene.of(snapshot))
    if built.is_tree() { Scene.of(snapshot).is_tree_like(built) }
    if Scene.of(snapshot).is_tree() { built.is_tree_like(Scene.of(snapshot)) }
  }

  tree.apply(batch)
  prove every id: Id { Scene.of(snapshot).parent(id) == built.parent(id) }
  tree.scene = proof_only(Scene.of(snapshot))
  tree
}

// Returns a tree that has only a root.
fn Tree.bare(root: Id, focus: Id?) -> Tree {
  claim result.root == root and result.focus == focus
  claim every id: Id { result.nodes.has(id) == (id == root) }

  node = Node { id: root, role: :window }
  spec scene = Scene { root, focus, nodes: SpecMap<Id, Node>().with_entry(root, node) }
  proof scene.depth_follows_parent(root)
  var nodes = Map<Id, Node>()
  nodes[root] = node
  Tree { root, focus, nodes, scene: proof_only(scene) }
}

// Returns the nodes that were given a new parent.
pub fn Tree.apply(edit self, batch: [Change]) -> ignorable List<Id> fails Rejection {
  // A batch is rejected just if it's invalid.
  claim succeeds == (old @scene).accepts(batch)

  // A rejected batch leaves the tree untouched.
  claim if fails { identical(self, old self) }

  // An accepted one has the effect of all its changes, in order, and no other.
  claim if succeeds { identical(@scene, (old @scene).after(batch)) }
  claim if succeeds {
    every id: Id {
      result.has(id) == (@scene.parent(id) is some(parent) and (old @scene).parent(id) != parent)
    }
  }

  claim never panics
  claim terminates

  var draft = Draft { scene: @scene }
  for done, change in batch {
    invariant draft.shows_scene(self) and identical(draft.scene, @scene.after(batch[..done]))
    invariant draft.parents.is_empty()
    invariant every id: Id {
      @nodes.has(id) or draft.children.has(id) == adds(batch[..done], id)
    }

    draft.record(self, change)
  }

  draft.check_targets(self, batch)
  draft.link_children(self)
  draft.check_attached(self)

  moved = draft.commit_parents(edit @parents)
  for done, change in batch {
    invariant @focus == (old @scene).after(batch[..done]).focus
    invariant every id: Id {
      @nodes.get(id) == (old @scene).after(batch[..done]).nodes.get(id)
    }

    match change {
      :put(node) => @nodes[node.id] = node
      :remove(id) => _ = @nodes.swap_remove(id)
      :set(id, property) => if edit @nodes.get(id) is some(node) { node.set(property) }
      :focus(focus) => @focus = focus
    }
  }

  @scene = draft.scene
  moved
}

pub data Replay { tree: Tree, rejected_batches: Int }

// Rebuilds the tree at a moment.
pub fn replay(capture: Capture, moment: Size) -> Replay {
  require moment <= capture.batches.size
  claim succeeds == is_valid(capture.snapshot)
  claim if succeeds { identical(result.tree.scene, Scene.at(capture, moment)) }
  claim never panics
  claim terminates

  var tree = Tree(capture.snapshot), rejected_batches = 0
  for batch in capture.batches[..moment] {
    _ = tree.apply(batch) catch _ { rejected_batches += 1 }
  }

  Replay { tree, rejected_batches }
}

pub fn Tree.node(self, id: Id) -> read Node {
  // So no caller reaches the panic.
  proved require @nodes.has(id)

  @nodes.get(id) else panic("the node is in the tree")
}

// `parent` is the position of the parent's row.
pub data Row { node: read Node, depth: Int, parent: Int? }

// The row has a node of the scene, and points to the row of its parent, which is in `earlier`.
pub spec fn Row.is_placed(self, scene: Scene, earlier: [Row]) -> Bool {
  scene.nodes.get(@node.id) == @node
    and scene.depth(@node.id) == @depth
    and @depth <= earlier.size
    and if @parent is some(parent) {
      0 <= parent < earlier.size and scene.lists(earlier[parent].node.id, @node.id)
    } else {
      @node.id == scene.root
    }
}

// All the rows after the one at `position` are inside it.
pub spec fn is_open(rows: [Row], position: Int) -> Bool {
  every i, row in rows {
    if i > position { row.parent is some(parent) and parent >= position }
  }
}

pub spec fn has_row(rows: [Row], id: Id) -> Bool {
  any row in rows { row.node.id == id }
}

// No node comes twice, and only what's inside its parent comes between the two.
pub spec fn are_nested(rows: [Row], scene: Scene) -> Bool {
  rows.all_distinct(row => row.node.id) and every i, row in rows { row.follows(scene, rows[..i]) }
}

pub spec fn Row.follows(self, scene: Scene, earlier: [Row]) -> Bool {
  @is_placed(scene, earlier) and is_open(earlier, @parent else -1)
}

pub spec fn are_rows_of(rows: [Row], scene: Scene) -> Bool {
  are_nested(rows, scene) and every id: Id {
    if scene.nodes.has(id) { has_row(rows, id) }
  }
}

// Lists the nodes in document order, which has each one before its children. It doesn't recurse,
// since a capture can nest to any depth.
pub fn Tree.rows(self) -> List<Row> {
  claim are_rows_of(result, @scene)
  claim never panics
  claim terminates

  proof @scene.depth_follows_parent(@root)
  var rows = List<Row>(), pending: List<Row> = [Row { node: @node(@root), depth: 0, parent: none }]
  for position in 0..@nodes.size {
    invariant rows.size == position and is_partial_walk(@scene, rows, pending)

    proof if pending.is_empty() { walk_is_whole(self, rows) }
    spec waiting = pending
    row = pending.pop() else panic("every node can be reached from the root")
    spec others = pending
    prove @scene.nodes.get(row.node.id) == row.node and row.depth <= position
    for done, child in reverse row.node.children {
      invariant are_pushed(@scene, pending, others, row, position, done)

      proof @scene.child_is_deeper(row.node.id, child)
      pending.push(Row { node: @node(child), depth: row.depth + 1, parent: position })
    }

    proof walk_goes_on(@scene, rows, waiting, pending)
    rows.push(row)
  }

  proof pigeonhole(rows, row => row.node.id, @nodes.keys())
  rows
}

pub fn Tree.snapshot(self) -> Snapshot {
  // The snapshot can be replayed by itself, and gives the same root, focus and nodes.
  claim is_valid(result) and Scene.of(result).is_like(@scene)
  claim never panics
  claim terminates

  rows = @rows()
  snapshot = Snapshot { root: @root, focus: @focus, nodes: rows.map(row => copy row.node) }
  proof {
    prove every i, row in rows { @scene.nodes.get(row.node.id) == row.node }

    Scene { root: @root, focus: @focus, nodes: SpecMap() }.after_puts(snapshot.nodes)

    Scene.of(snapshot).is_tree_like(@scene)
  }

  snapshot
}

// ## Drafts

// How a batch would change a tree's shape.
type Draft {
  children: Map<Id, List<Id>?> = Map(),  // the lists that it gives, or none for a node it removes
  parents: Map<Id, Id> = Map(),          // the parent of each child in those lists
  scene: ProofOnly<Scene>,
}

// The draft's scene has the tree's shape, with the draft's lists laid over it.
spec fn Draft.shows_scene(self, tree: Tree) -> Bool {
  @scene.root == tree.root and every id: Id {
    if @scene.nodes.get(id) is some(node) {
      node.id == id
        and if @children.get(id) is some(entry) {
          entry == node.children
        } else {
          tree.nodes.get(id) is some(before) and before.children == node.children
        }
    } else {
      not @has(tree, id)
    }
  }
}

fn Draft.has(self, tree: Tree, id: Id) -> Bool {
  if @children.get(id) is some(entry) { entry is not none } else { tree.nodes.has(id) }
}

// A node keeps its old parent unless that's removed, or given a new list of children.
fn Draft.parent(self, tree: Tree, id: Id) -> Id? {
  if @parents.get(id) is some(parent) { return parent }
  parent = try tree.parents.get(id)
  if @children.has(parent) { none } else { parent }
}

// This can't fail, since nothing is judged until the whole batch has been recorded.
fn Draft.record(edit self, tree: Tree, change: Change) {
  proved require @shows_scene(tree)
  claim @shows_scene(tree) and identical(@scene, (old @scene).after_one(change))
  claim identical(@parents, old @parents)
  claim every id: Id {
    tree.nodes.has(id)
      or @children.has(id) == ((old @children).has(id) or (change is :put(node) and node.id == id))
  }

  @scene = proof_only(@scene.after_one(change))
  match change {
    :put(node) => @children[node.id] = node.children
    :remove(id) if @has(tree, id) => @children[id] = none
    :set(id, :children(children)) if @has(tree, id) => @children[id] = children
    else => {}
  }
}

// A change has to name a node that was in the tree, or that some part of the batch adds.
fn Draft.check_targets(self, tree: Tree, batch: [Change]) {
  for change in batch {
    if change.target() is some(id) and not tree.nodes.has(id) and not @children.has(id) {
      fail Rejection.unknown_node(id)
    }
  }

  if not @has(tree, tree.root) { fail Rejection.missing_root(tree.root) }
}

// The draft's parents are right, and none of its lists has a child that it shouldn't.
spec fn Draft.is_linked(self, tree: Tree) -> Bool {
  (every id: Id { @parent(tree, id) == @scene.parent(id) })
    and (every parent: Id {
      every child: Id {
        if @scene.lists(parent, child) { @scene.parent(child) == parent }
      }
    })
    and every id: Id {
      if @children.has(id) { has_fit_children(@scene, id) }
    }
}

spec fn has_fit_children(scene: Scene, id: Id) -> Bool {
  if scene.nodes.get(id) is some(node) { are_fit_children(scene, node.children) } else { true }
}

spec fn are_fit_children(scene: Scene, children: [Id]) -> Bool {
  children.all_distinct(child => child)
    and every child in children { child != scene.root and scene.nodes.has(child) }
}

// Works out the parents of the children in the draft's lists.
fn Draft.link_children(edit self, tree: Tree) {
  proved require @shows_scene(tree), @parents.is_empty()
  claim identical(self, Draft { ..old self, parents: @parents })
  claim if succeeds { @is_linked(tree) } else { not @scene.is_tree() }

  for parent, entry in @children {
    invariant every above: Id {
      every child: Id {
        (@parent(tree, child) == above) == (@scene.lists(above, child) and not _rest.has(above))
      }
    }

    invariant every id: Id {
      if @children.has(id) and not _rest.has(id) { has_fit_children(@scene, id) }
    }

    children = entry else continue
    spec earlier = self
    for done, child in children {
      invariant are_fit_children(@scene, children[..done])
      invariant every other in children[..done] { earlier.parent(tree, other) is none }
      invariant every other: Id {
        @parent(tree, other)
          == if children[..done].has(other) { parent } else { earlier.parent(tree, other) }
      }

      prove @scene.lists(parent, child)
      prove if children[..done].has(child) { not children.all_distinct(each => each) }
      prove if earlier.parent(tree, child) is some(other) {
        other != parent and @scene.lists(other, child)
      }

      if child == tree.root { fail Rejection.root_is_child(parent) }
      if not @has(tree, child) { fail Rejection.missing_child(parent, child) }
      if @parent(tree, child) is not none { fail Rejection.listed_twice(child) }
      @parents[child] = parent
    }
  }

  prove every id: Id { @parent(tree, id) == @scene.parent(id) } by {
    if @parent(tree, id) is some(parent) { prove @scene.lists(parent, id) }
    if @scene.parent(id) is some(parent) { prove @parent(tree, id) == parent }
  }
}

// The tree was whole, so only a node that was added, moved or removed can have broken it.
fn Draft.check_attached(self, tree: Tree) {
  proved require @shows_scene(tree), @is_linked(tree), @scene.nodes.has(tree.root)
  claim succeeds == @scene.is_tree()
  claim terminates

  proof @scene.depth_follows_parent(tree.root)
  var attached = Set.of([tree.root])
  for id, entry in @children {
    invariant attached.has(tree.root)
      and every other in attached { @scene.depth(other) is not none }
    invariant every other: Id {
      if @children.has(other) and not _rest.has(other) {
        if @scene.nodes.has(other) {
          tree.nodes.has(other) or @scene.depth(other) is not none
        } else {
          @scene.parent(other) is none
        }
      }
    }

    if entry is none {
      if @parent(tree, id) is some(parent) { fail Rejection.missing_child(parent, id) }
    } else if not tree.nodes.has(id) {
      @climb_to_root(tree, id, edit attached)
    }
  }

  // However long an old list is, this stops at the first child that the batch doesn't mention.
  for id, _ in @children {
    invariant attached.has(tree.root)
      and every other in attached { @scene.depth(other) is not none }
    invariant every child: Id {
      if tree.parents.get(child) is some(parent) and not _rest.has(parent) {
        @has_placed(parent, child)
      }
    }

    before = tree.nodes.get(id) else continue
    for done, child in before.children {
      invariant attached.has(tree.root)
        and every other in attached { @scene.depth(other) is not none }
      invariant every other in before.children[..done] { @has_placed(id, other) }

      if @has(tree, child) and @parent(tree, child) != id {
        @climb_to_root(tree, child, edit attached)
      }
    }
  }

  prove every id: Id {
    if @scene.nodes.has(id) { @scene.depth(id) is not none }
  } by {
    @scene.stays_attached(tree.scene, id)
  }

  prove every parent: Id {
    every child: Id {
      if @scene.lists(parent, child) and not @children.has(parent) {
        tree.scene.lists(parent, child)
      }
    }
  }
}

// The child is gone, or still has this parent, or leads to the root by way of another.
spec fn Draft.has_placed(self, old_parent: Id, child: Id) -> Bool {
  not @scene.nodes.has(child)
    or @scene.parent(child) == old_parent
    or @scene.depth(child) is not none
}

// `attached` has the nodes that are known to lead to the root, so no path is climbed twice.
fn Draft.climb_to_root(self, tree: Tree, start: Id, edit attached: Set<Id>) {
  proved require every id: Id { @parent(tree, id) == @scene.parent(id) }
  proved require attached.has(@scene.root), every id in attached { @scene.depth(id) is not none }
  claim succeeds == (@scene.depth(start) is not none)
  claim attached.has(@scene.root), every id in attached { @scene.depth(id) is not none }
  claim terminates

  var path = Set<Id>(), id = start
  while not attached.has(id) {
    invariant (@scene.depth(id) is none) == (@scene.depth(start) is none)
    invariant if @scene.depth(id) is some(steps) {
      every below in path { @scene.depth(below) is some(more) and more > steps }
    }

    decreases (1 << 32) - path.size

    proof @scene.depth_follows_parent(id)
    if not path.add(id) { fail Rejection.cycle(id) }
    id = @parent(tree, id) else fail Rejection.detached(id)
  }

  attached.add_all(path)
}

// Brings a tree's parents up to date, and returns the nodes that were given a new one.
fn Draft.commit_parents(self, edit parents: Map<Id, Id>) -> List<Id> {
  claim every id: Id {
    parents.get(id) == if @removes(id) { none } else { @parents.get(id) else (old parents).get(id) }
  }

  claim every id: Id {
    result.has(id) == (@parents.has(id) and @parents.get(id) != (old parents).get(id))
  }

  var moved = List<Id>()
  for child, parent in @parents {
    invariant every id: Id {
      is_done = @parents.has(id) and not _rest.has(id)
      parents.get(id) == (if is_done { @parents.get(id) } else { (old parents).get(id) })
        and moved.has(id) == (is_done and @parents.get(id) != (old parents).get(id))
    }

    if parents.put(child, parent) != parent { moved.push(child) }
  }

  for id, entry in @children {
    if entry is none { _ = parents.swap_remove(id) }
  }

  moved
}

spec fn Draft.removes(self, id: Id) -> Bool { @children.get(id) is some(none) }
