// The tree at one moment, and how a batch changes it.
//
// A batch is worked out and judged in a draft beside the tree, which only changes once the draft
// has passed. The work depends on what the batch touches, and not on the size of the tree.
import ./capture { Capture, Change, Id, Node, Snapshot }
import ./scene { Scene }

// Every node can be reached from the root in exactly one way. The focus and the label links may
// name nodes that don't exist, since those are mistakes that this tool is meant to show.
pub type Tree {
  pub readonly root: Id,
  pub readonly focus: Id? = none,
  pub readonly nodes: Map<Id, Node> = Map(),
  pub readonly parents: Map<Id, Id> = Map(),
  pub readonly scene: ProofOnly<Scene>,
}
  // `scene` is this tree as claims see it.
  claim @scene.root == @root and @scene.focus == @focus
  claim every id: Id { @nodes.get(id) == @scene.nodes.get(id) }

// Why a snapshot or a batch is invalid.
pub type Rejection =
  | defined_twice(Id)
  | unknown_node(Id)
  | missing_root(Id)
  | root_is_child(parent: Id)
  | missing_child(parent: Id, child: Id)
  | listed_twice(child: Id)
  | detached(Id)
  | cycle(Id)

pub fn Rejection.message(self) -> Text {
  match self {
    :defined_twice(id) => "#{id} is defined twice"
    :unknown_node(id) => "it changes #{id}, which doesn't exist"
    :missing_root(id) => "the root, #{id}, doesn't exist"
    :root_is_child(parent) => "#{parent} lists the root as its child"
    :missing_child(parent, child) => "#{parent} lists the child #{child}, which doesn't exist"
    :listed_twice(child) => "#{child} is listed as a child twice"
    :detached(id) => "#{id} has no parent"
    :cycle(id) => "#{id} is inside itself"
  }
}

pub fn Tree.new(snapshot: Snapshot) -> Tree fails Rejection {
  var ids = Set<Id>()
  for node in snapshot.nodes {
    if not ids.add(node.id) { fail Rejection.defined_twice(node.id) }
  }

  var tree = Tree {
    root: snapshot.root,
    focus: snapshot.focus,
    scene: proof_only(Scene { root: snapshot.root, focus: snapshot.focus, nodes: SpecMap() }),
  }

  tree.apply(snapshot.nodes.map(node => Change.put(node)))
  tree
}

pub fn Tree.apply(edit self, batch: [Change]) fails Rejection {
  // A rejected batch leaves the tree untouched.
  claim if fails { identical(self, old self) }

  // An accepted one has the effect of all its changes, in order, and no other.
  claim if succeeds { identical(@scene, (old @scene).after(batch)) }

  var draft = Draft { focus: @focus, scene: @scene }
  for done, change in batch {
    invariant draft.shows_scene(self) and identical(draft.scene, @scene.after(batch[..done]))

    draft.record(self, change)
  }

  draft.check_targets(self, batch)
  draft.link_children(self)
  draft.check_attached(self)

  @focus = draft.focus
  commit(edit @nodes, draft.nodes)
  commit(edit @parents, draft.parents)
  @scene = draft.scene
}

pub data Replay { tree: Tree, rejected_batches: Int }

// Rebuilds the tree at a moment.
pub fn replay(capture: Capture, moment: Size) -> Replay {
  require moment <= capture.batches.size

  var tree = Tree(capture.snapshot), rejected_batches = 0
  for batch in capture.batches[..moment] {
    tree.apply(batch) catch _ { rejected_batches += 1 }
  }

  Replay { tree, rejected_batches }
}

pub fn Tree.node(self, id: Id) -> read Node { @nodes.get(id) else panic("the node is in the tree") }

// `parent` is the position of the parent's row.
pub data Row { node: read Node, depth: Int, parent: Int? }

// Lists the nodes in document order, which has each one before its children. It doesn't recurse,
// since a capture can nest to any depth.
pub fn Tree.rows(self) -> List<Row> {
  claim terminates

  var rows = List<Row>(), pending: List<Row> = [Row { node: @node(@root), depth: 0, parent: none }]
  for position in 0..@nodes.size {
    row = pending.pop() else panic("every node can be reached from the root")
    for child in reverse row.node.children {
      pending.push(Row { node: @node(child), depth: row.depth + 1, parent: position })
    }

    rows.push(row)
  }

  rows
}

pub fn Tree.snapshot(self) -> Snapshot {
  Snapshot { root: @root, focus: @focus, nodes: @rows().map(row => copy row.node) }
}

// ## Drafts

// How a batch would change a tree. An entry of none takes away the tree's entry.
type Draft {
  focus: Id?,
  nodes: Map<Id, Node?> = Map(),
  parents: Map<Id, Id?> = Map(),
  scene: ProofOnly<Scene>,
}

// The draft's scene is the tree's, with the draft's entries laid over it.
spec fn Draft.shows_scene(self, tree: Tree) -> Bool {
  @scene.root == tree.root
    and @scene.focus == @focus
    and every id: Id { @scene.nodes.get(id) == edited(tree.nodes, @nodes, id) }
}

spec fn edited<T: Copy>(entries: Map<Id, T>, edits: Map<Id, T?>, id: Id) -> T? {
  if edits.get(id) is some(entry) { entry } else { entries.get(id) }
}

fn commit<T: Owned + Copy + Equal>(edit entries: Map<Id, T>, edits: Map<Id, T?>) {
  claim every id: Id { identical(entries.get(id), edited(old entries, edits, id)) }

  for id, entry in edits {
    if entry is some(value) { entries[id] = value } else { _ = entries.swap_remove(id) }
  }
}

fn Draft.has(self, tree: Tree, id: Id) -> Bool {
  if @nodes.get(id) is some(entry) { entry is not none } else { tree.nodes.has(id) }
}

fn Draft.parent(self, tree: Tree, id: Id) -> Id? {
  if @parents.get(id) is some(entry) { entry } else { tree.parents.get(id) }
}

// This can't fail, since nothing is judged until the whole batch has been recorded.
fn Draft.record(edit self, tree: Tree, change: Change) {
  proved require @shows_scene(tree)
  claim @shows_scene(tree) and identical(@scene, (old @scene).after_one(change))

  @scene = proof_only(@scene.after_one(change))
  match change {
    :put(node) => @nodes[node.id] = node
    :remove(id) => if @has(tree, id) { @nodes[id] = none }
    :set(id, property) => {
      if not @nodes.has(id) and tree.nodes.get(id) is some(node) { @nodes[id] = node }
      if edit @nodes.get(id) is some(some(node)) { node.set(property) }
    }
    :focus(focus) => @focus = focus
  }
}

// A change has to name a node that was in the tree, or that some part of the batch adds.
fn Draft.check_targets(self, tree: Tree, batch: [Change]) {
  for change in batch {
    if change.target() is some(id) and not @nodes.has(id) { fail Rejection.unknown_node(id) }
  }

  if not @has(tree, tree.root) { fail Rejection.missing_root(tree.root) }
}

// Works out the new parents. The changed nodes first let go of all their old children, so that a
// child can move from one to another in either order.
fn Draft.link_children(edit self, tree: Tree) {
  for id, _ in @nodes {
    before = tree.nodes.get(id) else continue
    for child in before.children { @parents[child] = none }
  }

  for parent, entry in @nodes {
    node = entry else continue
    for child in node.children {
      if child == tree.root { fail Rejection.root_is_child(parent) }
      if not @has(tree, child) { fail Rejection.missing_child(parent, child) }
      if @parent(tree, child) is not none { fail Rejection.listed_twice(child) }
      @parents[child] = parent
    }
  }

  @parents.retain((child, parent) => parent != tree.parents.get(child))
}

// The tree was whole, so only a node that was added, moved or removed can have broken it.
fn Draft.check_attached(self, tree: Tree) {
  var attached = Set.of([tree.root])
  for id, entry in @nodes {
    if entry is none {
      if @parent(tree, id) is some(parent) { fail Rejection.missing_child(parent, id) }
    } else if not tree.nodes.has(id) {
      @climb_to_root(tree, id, edit attached)
    }
  }

  for id, _ in @parents {
    if @has(tree, id) { @climb_to_root(tree, id, edit attached) }
  }
}

// `attached` has the nodes that are known to lead to the root, so no path is climbed twice.
fn Draft.climb_to_root(self, tree: Tree, start: Id, edit attached: Set<Id>) {
  var path = Set<Id>(), id = start
  while not attached.has(id) {
    if not path.add(id) { fail Rejection.cycle(id) }
    id = @parent(tree, id) else fail Rejection.detached(id)
  }

  attached.add_all(path)
}
