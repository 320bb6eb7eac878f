// Why a capture replays in the same way, whatever its texts are.
part of passwords

spec fn Retyping.gives_scene(self, before: Scene, after: Scene) -> Bool {
  after.root == before.root and after.focus == before.focus and every id: Id {
    if before.nodes.get(id) is some(node) {
      node.id == id and after.nodes.get(id) is some(twin) and @gives_node(node, twin)
    } else {
      not after.nodes.has(id)
    }
  }
}

proof fn Retyping.survives_change(self, before: Scene, after: Scene, change: Change, twin: Change) {
  require @gives_scene(before, after), @gives_change(change, twin)
  claim @gives_scene(before.after_one(change), after.after_one(twin))
}

proof fn Retyping.survives_batch(
  self,
  before: Scene,
  after: Scene,
  batch: [Change],
  twin: [Change],
) {
  require @gives_scene(before, after), @gives_batch(batch, twin)
  decreases batch.size
  claim @gives_scene(before.after(batch), after.after(twin))

  if not batch.is_empty() {
    last = batch.size - 1
    @survives_batch(before, after, batch[..last], twin[..last])
    @survives_change(
      before.after(batch[..last]),
      after.after(twin[..last]),
      batch[last],
      twin[last],
    )
  }
}

proof fn Retyping.keeps_shape(self, before: Scene, after: Scene) {
  require @gives_scene(before, after)
  claim after.has_shape_of(before) and after.is_tree() == before.is_tree()

  if before.is_tree() { after.is_tree_like(before) }
  if after.is_tree() { before.is_tree_like(after) }
}

proof fn Retyping.keeps_verdict(
  self,
  before: Scene,
  after: Scene,
  batch: [Change],
  twin: [Change],
) {
  require @gives_scene(before, after), @gives_batch(batch, twin)
  claim after.accepts(twin) == before.accepts(batch)

  @survives_batch(before, after, batch, twin)
  @keeps_shape(before.after(batch), after.after(twin))
}

proof fn Retyping.survives_replay(self, before: Capture, after: Capture, moment: Int) {
  require @gives(before, after)
  decreases max(moment, 0)
  claim @gives_scene(Scene.at(before, moment), Scene.at(after, moment))

  if before.batches.get(moment - 1) is some(batch) {
    earlier = moment - 1
    @survives_replay(before, after, earlier)
    @keeps_verdict(
      Scene.at(before, earlier),
      Scene.at(after, earlier),
      batch,
      after.batches[earlier],
    )
  } else {
    empty = Scene { root: before.snapshot.root, focus: before.snapshot.focus, nodes: SpecMap() }
    @survives_batch(
      empty,
      empty,
      before.snapshot.nodes.map(node => Change.put(node)),
      after.snapshot.nodes.map(node => Change.put(node)),
    )
  }
}

proof fn redacting_adds_no_fault(before: Capture, after: Capture) {
  require is_valid(before.snapshot), is_redacted(before, after)
  claim adds_no_fault(before, after)

  retyping = Retyping.withholding
  prove retyping.gives(before, after)
  prove every i, batch in before.batches {
    Scene.at(after, i).accepts(after.batches[i]) == Scene.at(before, i).accepts(batch)
  } by {
    retyping.keeps_verdict(Scene.at(before, i), Scene.at(after, i), batch, after.batches[i])
  }

  prove every moment in 0..=before.batches.size {
    rules.has_no_new_fault(Scene.at(before, moment), Scene.at(after, moment))
  } by {
    retyping.survives_replay(before, after, moment)
    rules.more_text_adds_no_fault(Scene.at(before, moment), Scene.at(after, moment))
  }
}

proof fn redacting_keeps_shape(before: Capture, after: Capture, moment: Int) {
  require is_redacted(before, after)
  claim Scene.at(after, moment).has_shape_of(Scene.at(before, moment))

  retyping = Retyping.withholding
  retyping.survives_replay(before, after, moment)
}

proof fn later_batches_change_nothing(short: Capture, long: Capture, moment: Int) {
  require short.snapshot == long.snapshot,
    every i, batch in short.batches { long.batches.get(i) == batch },
    0 <= moment <= short.batches.size
  decreases moment
  claim identical(Scene.at(short, moment), Scene.at(long, moment))

  if moment > 0 { later_batches_change_nothing(short, long, moment - 1) }
}

// ## The same nodes are secret, whatever the texts are

proof fn Retyping.keeps_validity(self, before: Capture, after: Capture) {
  require @gives(before, after)
  claim is_valid(after.snapshot) == is_valid(before.snapshot)

  @survives_replay(before, after, 0)
  @keeps_shape(Scene.at(before, 0), Scene.at(after, 0))
}

proof fn Retyping.keeps_levels(self, before: Capture, after: Capture, levels: Int) {
  require @gives(before, after)
  decreases max(levels, 0)
  claim every id: Id {
    is_below_field(after, id, levels) == is_below_field(before, id, levels)
  } by {
    prove every parent: Id {
      ever_lists(after, parent, id) == ever_lists(before, parent, id)
    }

    if levels > 0 { @keeps_levels(before, after, levels - 1) }
  }
}

proof fn Retyping.keeps_secrets(self, before: Capture, after: Capture, id: Id) {
  require @gives(before, after)
  claim is_secret(after, id) == is_secret(before, id)
  claim is_ever_text_or_field(after, id) == is_ever_text_or_field(before, id)

  prove every levels: Levels {
    is_below_field(after, id, levels.count) == is_below_field(before, id, levels.count)
  } by {
    @keeps_levels(before, after, levels.count)
  }
}

proof fn redacted_is_same(capture: Capture, other: Capture, change: Change, twin: Change) {
  require Retyping.secrets_of(capture).gives(capture, other),
    Retyping.secrets_of(capture).gives_change(change, twin)
  claim redacted_change(other, twin) == redacted_change(capture, change)

  if change.target() is some(id) {
    Retyping.secrets_of(capture).keeps_secrets(capture, other, id)
  }
}

proof fn redacting_leaves_no_trace(
  capture: Capture,
  other: Capture,
  safe: Capture,
  other_safe: Capture,
) {
  require Retyping.secrets_of(capture).gives(capture, other),
    is_redacted(capture, safe),
    is_redacted(other, other_safe)
  claim other_safe == safe

  prove every i, node in capture.snapshot.nodes {
    other_safe.snapshot.nodes[i] == safe.snapshot.nodes[i]
  } by {
    redacted_is_same(capture, other, :put(node), :put(other.snapshot.nodes[i]))
  }
}
