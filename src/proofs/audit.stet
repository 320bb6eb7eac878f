// Why the verdicts on names stay right, though only the suspects are judged again.
part of audit

spec fn naming_fault(scene: Scene, id: Id) -> Fault? {
  node = try scene.nodes.get(id)
  if rules.is_unnamed(scene, id) { :unnamed(id, node.role) } else { none }
}

// The verdict on this node is right, and no label can change that without making it a suspect.
spec fn NameVerdicts.is_settled(self, scene: Scene, id: Id) -> Bool {
  @unnamed.get(id) == naming_fault(scene, id)
    and (@unchecked.has(id) or not has_withheld_name(scene, id))
    and if scene.nodes.get(id) is some(node) and needs_name(scene, node) {
      @labels.guards(scene, node, @need(id))
    } else {
      true
    }
}

// Each fault is under the id of its node.
spec fn NameVerdicts.is_well_filed(self) -> Bool {
  every id: Id {
    if @unnamed.get(id) is some(fault) { fault is :unnamed(named, _) and named == id }
  }
}

spec fn is_listed(unnamed: Map<Id, Fault>, fault: Fault) -> Bool {
  fault is :unnamed(id, _) and unnamed.get(id) == fault
}

spec fn Findings.tell(self, before: Map<Id, Fault>, after: Map<Id, Fault>) -> Bool {
  every fault: Fault {
    @began.has(fault) == (is_listed(after, fault) and not is_listed(before, fault))
      and @ended.has(fault) == (is_listed(before, fault) and not is_listed(after, fault))
  }
}

// None of the rewordings is the node's own, or one that it was waiting for, and it's still waiting.
spec fn sleeps_through(
  earlier: LabelWatch,
  later: LabelWatch,
  rewordings: [Rewording],
  id: Id,
) -> Bool {
  every change: Rewording {
    if rewordings.has(change) {
      change.id != id and not earlier.waits(id, change)
    } else {
      later.waits(id, change) == earlier.waits(id, change)
    }
  }
}

// A batch can't change the verdict on a node that it neither affects nor wakes.
proof fn stays_settled(
  earlier: NameVerdicts,
  later: NameVerdicts,
  before: Scene,
  after: Scene,
  effects: Effects,
  id: Id,
) {
  require before.is_tree(), after.is_tree(), effects.cover(before, after), not effects.nodes.has(id)
  require identical(later, NameVerdicts { ..earlier, labels: later.labels })
  require earlier.is_settled(before, id),
    sleeps_through(earlier.labels, later.labels, effects.rewordings, id)
  claim later.is_settled(after, id)

  prove is_unaffected(before, after, id)
  prove every change: Rewording {
    if change.id == id or earlier.labels.waits(id, change) {
      inner_texts.gives(after, change.id, change.need)
        == inner_texts.gives(before, change.id, change.need)
    }
  }

  prove inner_texts.gives(after, id, :words) == inner_texts.gives(before, id, :words) by {
    prove not effects.rewordings.has(Rewording { id, need: :words })
  }

  prove inner_texts.gives(after, id, :any_text) == inner_texts.gives(before, id, :any_text) by {
    prove not effects.rewordings.has(Rewording { id, need: :any_text })
  }

  if after.nodes.get(id) is some(node) and needs_name(after, node) {
    rules.spoken_name_is_name(before, node)
    rules.spoken_name_is_name(after, node)
    prove later.labels.guards(after, node, later.need(id))
  }
}
