// Lemmas about scenes.
part of scene

// Any limit that's high enough gives the same answer.
proof fn Scene.limit_is_ignored(self, id: Id, limit: Int, other: Int) {
  require @steps_to_root(id, limit) is some(steps) and steps <= other
  decreases max(limit, 0)
  claim @steps_to_root(id, other) == @steps_to_root(id, limit)

  if id != @root and @parent(id) is some(parent) { @limit_is_ignored(parent, limit - 1, other - 1) }
}

// The nodes on the way to the root, which are all different, since each is a step nearer.
spec fn Scene.way_up(self, id: Id, limit: Int) -> [Id] {
  decreases max(limit, 0)

  if id == @root or limit <= 0 { return [] }
  parent = @parent(id) else return []
  @way_up(parent, limit - 1) + [parent]
}

proof fn Scene.way_up_is_counted(self, id: Id, limit: Int) {
  require @steps_to_root(id, limit) is not none
  decreases max(limit, 0)
  claim @steps_to_root(id, limit) == @way_up(id, limit).size
  claim every i, above in @way_up(id, limit) { @nodes.has(above) and @steps_to_root(above, i) == i }

  if id != @root and @parent(id) is some(parent) {
    @way_up_is_counted(parent, limit - 1)
    @limit_is_ignored(parent, limit - 1, @way_up(parent, limit - 1).size)
  }
}

// No way to the root has more steps than there are nodes.
proof fn Scene.steps_are_few(self, id: Id, limit: Int) {
  claim if @steps_to_root(id, limit) is some(steps) { steps <= @nodes.size() }

  if @steps_to_root(id, limit) is some(steps) {
    way = @way_up(id, limit)
    @way_up_is_counted(id, limit)
    prove every i, above in way { @steps_to_root(above, steps) == i } by {
      @limit_is_ignored(above, i, steps)
    }

    pigeonhole(way, above => above, @nodes.keys())
  }
}

// So `depth` is what it would be with no limit.
pub proof fn Scene.depth_follows_parent(self, id: Id) {
  claim if id == @root {
    @depth(id) == 0
  } else if @parent(id) is some(parent) and @depth(parent) is some(steps) {
    @depth(id) == steps + 1
  } else {
    @depth(id) is none
  }

  size = @nodes.size()
  unfold @depth(id)
  if id != @root and @parent(id) is some(parent) {
    unfold @depth(parent)
    if @steps_to_root(parent, size) is not none {
      @steps_are_few(id, size + 1)
      @limit_is_ignored(id, size + 1, size)
    } else if @steps_to_root(parent, size - 1) is not none {
      @limit_is_ignored(parent, size - 1, size)
    }
  }
}
