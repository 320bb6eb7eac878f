// What a capture says about each of its moments, in the plainest terms. Claims are stated with
// these definitions. None of them is ever run, and none calls the code that replays a capture.
part proofs/scene

import ./capture { Capture, Change, Id, Node, Property, Snapshot }

// The nodes and the focus at one moment, or partway through a batch. It needn't be a tree.
pub spec data Scene { root: Id, focus: Id?, nodes: SpecMap<Id, Node> }

// ## Moments

pub spec fn Scene.of(snapshot: Snapshot) -> Scene {
  empty = Scene { root: snapshot.root, focus: snapshot.focus, nodes: SpecMap() }
  empty.after(snapshot.nodes.map(node => Change.put(node)))
}

pub spec fn is_valid(snapshot: Snapshot) -> Bool {
  snapshot.nodes.all_distinct(node => node.id) and Scene.of(snapshot).is_tree()
}

// A batch is judged by the scene that it ends with, and it can only change nodes that are known.
pub spec fn Scene.accepts(self, batch: [Change]) -> Bool {
  @after(batch).is_tree() and every change in batch {
    if change is :remove(id) | :set(id, _) { @nodes.has(id) or adds(batch, id) }
  }
}

pub spec fn adds(batch: [Change], id: Id) -> Bool {
  any change in batch { change is :put(node) and node.id == id }
}

pub spec fn touches(batch: [Change], id: Id) -> Bool {
  any change in batch { change.target() == id }
}

// The scene at a moment. A batch that isn't accepted leaves it as it was.
pub spec fn Scene.at(capture: Capture, moment: Int) -> Scene {
  decreases max(moment, 0)

  batch = capture.batches.get(moment - 1) else return Scene.of(capture.snapshot)
  before = Scene.at(capture, moment - 1)
  if before.accepts(batch) { before.after(batch) } else { before }
}

// ## Changes

// The scene after all of these changes, in order.
pub spec fn Scene.after(self, changes: [Change]) -> Scene {
  claim result.root == @root

  last = changes.last() else return self
  @after(changes[..changes.size - 1]).after_one(last)
}

pub spec fn Scene.after_one(self, change: Change) -> Scene {
  match change {
    :put(node) => Scene { ..self, nodes: @nodes.with_entry(node.id, node) }
    :remove(id) => Scene { ..self, nodes: @nodes.without(id) }
    :focus(focus) => Scene { ..self, focus }
    :set(id, property) => {
      node = @nodes.get(id) else return self
      Scene { ..self, nodes: @nodes.with_entry(id, with_property(node, property)) }
    }
  }
}

spec fn with_property(node: Node, property: Property) -> Node {
  match property {
    :role(role) => Node { ..node, role }
    :state(state) => Node { ..node, state }
    :content(content) => Node { ..node, content }
    :children(children) => Node { ..node, children }
    :labels(labels) => Node { ..node, labels }
  }
}

// ## Trees

pub spec fn Scene.lists(self, parent: Id, child: Id) -> Bool {
  @nodes.get(parent) is some(node) and node.children.has(child)
}

// The first node that lists this one. In a tree, it's the only one.
pub spec fn Scene.parent(self, id: Id) -> Id? {
  opaque

  claim if result is some(parent) { @lists(parent, id) }
  claim every parent: Id {
    if @lists(parent, id) { result is not none }
  }

  @nodes.keys()[try @nodes.keys().find_where(parent => @lists(parent, id))]
}

// The number of steps from parent to parent that lead to the root, or none if they never do.
pub spec fn Scene.depth(self, id: Id) -> Int? {
  opaque

  claim if result is some(steps) { 0 <= steps <= @nodes.size() }

  @steps_to_root(id, @nodes.size())
}

// The parent of a node that leads to the root. Taking such steps has to end.
pub spec fn Scene.step_up(self, id: Id) -> Id? {
  claim if result is some(parent) { @depth(parent) is some(steps) and @depth(id) == steps + 1 } by {
    @depth_follows_parent(id)
  }

  if id == @root or @depth(id) is none { none } else { @parent(id) }
}

spec fn Scene.steps_to_root(self, id: Id, limit: Int) -> Int? {
  decreases max(limit, 0)
  claim if result is some(steps) { 0 <= steps <= max(limit, 0) }

  if id == @root { return 0 }
  if limit <= 0 { return none }
  1 + try @steps_to_root(try @parent(id), limit - 1)
}

// The root exists, every listed child exists, and every node is reached from the root in exactly
// one way.
pub spec fn Scene.is_tree(self) -> Bool {
  @nodes.has(@root)
    and (every id: Id {
      if @nodes.get(id) is some(node) {
        node.id == id and node.children.all_distinct(child => child) and @depth(id) is not none
      }
    })
    and every parent: Id {
      every child: Id {
        if @lists(parent, child) {
          @nodes.has(child) and child != @root and @parent(child) == parent
        }
      }
    }
}

// The node and all that's inside it, with each node before its children, and those in order.
pub spec fn Scene.subtree(self, id: Id) -> [Id] {
  opaque

  // A tree has no more levels than nodes, so this limit leaves nothing out.
  @subtree_within(id, @nodes.size() + 1 - (@depth(id) else 0))
}

spec fn Scene.subtree_within(self, id: Id, levels: Int) -> [Id] {
  decreases max(levels, 0)

  node = @nodes.get(id) else return []
  if levels <= 0 { return [] }
  [id] + node.children.flat_map(child => @subtree_within(child, levels - 1))
}

// The node is `top`, or is somewhere inside it.
pub spec fn Scene.is_within(self, id: Id, top: Id) -> Bool {
  decreases @depth(id) else 0

  id == top or (@step_up(id) is some(parent) and @is_within(parent, top))
}

// ## Comparing scenes

// They only differ in the order in which their nodes were added.
pub spec fn Scene.is_like(self, other: Scene) -> Bool {
  @root == other.root
    and @focus == other.focus
    and every id: Id { @nodes.get(id) == other.nodes.get(id) }
}

// Their texts may differ too.
pub spec fn Scene.has_shape_of(self, other: Scene) -> Bool {
  @root == other.root and @focus == other.focus and every id: Id {
    if @nodes.get(id) is some(node) {
      other.nodes.get(id) is some(twin) and twin == Node { ..node, content: twin.content }
    } else {
      not other.nodes.has(id)
    }
  }
}

// Each node that wasn't touched is as it was before, and wasn't given another parent.
pub spec fn Scene.keeps_others(self, before: Scene, touched: Set<Id>) -> Bool {
  every id: Id {
    touched.has(id)
      or (@nodes.get(id) == before.nodes.get(id)
        and (@parent(id) is none or @parent(id) == before.parent(id)))
  }
}
