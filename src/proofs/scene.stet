// Lemmas about scenes.
part of scene

// Any limit that's high enough gives the same answer.
proof fn Scene.limit_is_ignored(self, id: Id, limit: Int, other: Int) {
  require @steps_to_root(id, limit) is some(steps) and steps <= other
  decreases max(limit, 0)
  claim @steps_to_root(id, other) == @steps_to_root(id, limit)

  if id != @root and @parent(id) is some(parent) { @limit_is_ignored(parent, limit - 1, other - 1) }
}

// The nodes on the way to the root, which are all different, since each is a step nearer.
spec fn Scene.way_up(self, id: Id, limit: Int) -> [Id] {
  decreases max(limit, 0)

  if id == @root or limit <= 0 { return [] }
  parent = @parent(id) else return []
  @way_up(parent, limit - 1) + [parent]
}

proof fn Scene.way_up_is_counted(self, id: Id, limit: Int) {
  require @steps_to_root(id, limit) is not none
  decreases max(limit, 0)
  claim @steps_to_root(id, limit) == @way_up(id, limit).size
  claim every i, above in @way_up(id, limit) { @nodes.has(above) and @steps_to_root(above, i) == i }

  if id != @root and @parent(id) is some(parent) { @way_up_is_counted(parent, limit - 1) }
}

// No way to the root has more steps than there are nodes.
proof fn Scene.steps_are_few(self, id: Id, limit: Int) {
  claim if @steps_to_root(id, limit) is some(steps) { steps <= @nodes.size() }

  if @steps_to_root(id, limit) is some(steps) {
    way = @way_up(id, limit)
    @way_up_is_counted(id, limit)
    prove every i, above in way { @steps_to_root(above, steps) == i } by {
      @limit_is_ignored(above, i, steps)
    }

    pigeonhole(way, above => above, @nodes.keys())
  }
}

// So `depth` is what it would be with no limit.
pub proof fn Scene.depth_follows_parent(self, id: Id) {
  claim if id == @root {
    @depth(id) == 0
  } else if @parent(id) is some(parent) and @depth(parent) is some(steps) {
    @depth(id) == steps + 1
  } else {
    @depth(id) is none
  }

  size = @nodes.size()
  if id != @root and @parent(id) is some(parent) {
    if @steps_to_root(parent, size) is not none {
      @steps_are_few(id, size + 1)
      @limit_is_ignored(id, size + 1, size)
    } else if @steps_to_root(parent, size - 1) is not none {
      @limit_is_ignored(parent, size - 1, size)
    }
  }
}

pub proof fn Scene.child_is_deeper(self, parent: Id, child: Id) {
  require @is_tree(), @lists(parent, child)
  claim @depth(parent) is some(steps) and @depth(child) == steps + 1

  @depth_follows_parent(child)
}

// A node still leads to the root if it has the parent that it had in a tree, and so does each node
// that isn't yet known to lead there.
pub proof fn Scene.stays_attached(self, before: Scene, id: Id) {
  require before.is_tree(), before.root == @root, @nodes.has(id)
  require every other: Id {
    if @nodes.has(other) and @depth(other) is none {
      before.nodes.has(other) and @parent(other) == before.parent(other)
    }
  }

  decreases before.depth(id) else 0
  claim @depth(id) is not none

  @depth_follows_parent(id)
  if @depth(id) is none and before.parent(id) is some(parent) { @stays_attached(before, parent) }
}

// Neither the texts nor the order in which the nodes were added makes a scene a tree.
pub proof fn Scene.is_tree_like(self, other: Scene) {
  require other.is_tree(), @has_shape_of(other)
  claim @is_tree()
  claim every id: Id { @parent(id) == other.parent(id) }

  prove every id: Id {
    if @nodes.has(id) { @depth(id) is not none }
  } by {
    @stays_attached(other, id)
  }
}

// Putting nodes leaves the last one with each id, and any others that were there.
pub proof fn Scene.after_puts(self, nodes: [Node]) {
  spec next = @after(nodes.map(node => Change.put(node)))

  decreases nodes.size

  claim next.focus == @focus
  claim every id: Id {
    if any node in nodes { node.id == id } {
      next.nodes.get(id) is some(found) and found.id == id and nodes.has(found)
    } else {
      next.nodes.get(id) == @nodes.get(id)
    }
  }

  if not nodes.is_empty() { @after_puts(nodes[..nodes.size - 1]) }
}

pub proof fn Scene.untouched_stay(self, batch: [Change]) {
  decreases batch.size
  claim every id: Id {
    touches(batch, id) or @after(batch).nodes.get(id) == @nodes.get(id)
  }

  if not batch.is_empty() { @untouched_stay(batch[..batch.size - 1]) }
}

// A list that has a node that the batch doesn't mention is the list that was there before.
pub proof fn Scene.unmentioned_stay(self, batch: [Change], id: Id) {
  require every change in batch { not change.mentions(id) }
  decreases batch.size
  claim @after(batch).nodes.get(id) == @nodes.get(id)
  claim every parent: Id {
    if @after(batch).nodes.get(parent) is some(node) and node.children.has(id) {
      @nodes.get(parent) is some(earlier) and earlier.children == node.children
    }
  }

  if not batch.is_empty() { @unmentioned_stay(batch[..batch.size - 1], id) }
}

pub proof fn Scene.subtree_unfolds(self, id: Id, node: Node) {
  require @is_tree(), @nodes.get(id) == node
  claim @subtree(id) == [id] + node.children.flat_map(child => @subtree(child))
  claim every child in node.children { @step_up(child) == id and @nodes.has(child) }

  levels = @nodes.size() - (@depth(id) else 0)
  prove every child in node.children {
    @step_up(child) == id
      and @nodes.has(child)
      and @subtree(child) == @subtree_within(child, levels)
  }
}
