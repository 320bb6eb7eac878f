// Why the wordings of inner texts stay right.
//
// An entry *fits* if it follows from its node and from its children's entries. A batch only
// unsettles those of the nodes that it touches and their parents, and in a tree, if every entry
// fits then each is right.
part of inner_texts

spec fn due_wording(wordings: Map<Id, Wording>, scene: Scene, id: Id) -> Wording? {
  if draws_on(wordings, scene, id, :words) { return :words }
  if draws_on(wordings, scene, id, :withheld) { :withheld } else { none }
}

spec fn draws_on(wordings: Map<Id, Wording>, scene: Scene, id: Id, wording: Wording) -> Bool {
  scene.nodes.get(id) is some(node)
    and not is_field(node.role)
    and (own_wording(node) == wording or any child in node.children {
      wordings.get(child) == wording and not is_marked_hidden(scene, child)
    })
}

spec fn wording_fits(wordings: Map<Id, Wording>, scene: Scene, id: Id) -> Bool {
  wordings.get(id) == due_wording(wordings, scene, id)
}

spec fn Gathered.knows_lender(self, scene: Scene, id: Id) -> Bool {
  if @wordings.get(id) is some(wording)
      and scene.parent(id) is some(parent)
      and not is_marked_hidden(scene, id) {
    @lenders.loans.get(id) == Loan { parent, wording }
  } else {
    not @lenders.loans.has(id)
  }
}

spec fn Gathered.knows_lenders(self, scene: Scene) -> Bool {
  every id: Id { @knows_lender(scene, id) }
}

// `later` has all that `earlier` has, and each way in which the two maps differ.
spec fn adds_changes(
  earlier: [Rewording],
  later: [Rewording],
  before: Map<Id, Wording>,
  after: Map<Id, Wording>,
) -> Bool {
  every change: Rewording {
    later.has(change)
      or (not earlier.has(change)
        and change.need.is_met_by(after.get(change.id))
          == change.need.is_met_by(before.get(change.id)))
  }
}

// `gather` will look at this node, once it has got through `left`.
spec fn is_stale(scene: Scene, left: [Id], touched: Set<Id>, stale: Set<Id>, id: Id) -> Bool {
  (stale.has(id) and left.has(id)) or any child: Id {
    scene.lists(id, child) and touched.has(child) and left.has(child)
  }
}

// ## A batch only unsettles what's beside it

proof fn Gathered.holds_elsewhere(self, before: Scene, touched: Touched) {
  spec after = touched.scene

  require touched.lead_from(before), @knows_lenders(before)
  require every id: Id { wording_fits(@wordings, before, id) }

  claim every id: Id { @knows_lender(after, id) or touched.ids.has(id) }
  claim every id: Id {
    wording_fits(@wordings, after, id)
      or touched.ids.has(id)
      or any child: Id { after.lists(id, child) and touched.ids.has(child) }
  }

  touched.others_keep_parents(before)
  prove every id: Id {
    wording_fits(@wordings, after, id)
      or touched.ids.has(id)
      or any child: Id { after.lists(id, child) and touched.ids.has(child) }
  } by {
    if after.nodes.get(id) is some(node) {
      prove every child in node.children {
        after.lists(id, child) and is_marked_hidden(after, child) == is_marked_hidden(before, child)
      }
    }
  }
}

// A node's new wording only unsettles its parent's.
proof fn one_wording_changes(
  before: Map<Id, Wording>,
  after: Map<Id, Wording>,
  scene: Scene,
  id: Id,
) {
  require scene.is_tree(), after.get(id) == due_wording(before, scene, id)
  require every other: Id { other == id or after.get(other) == before.get(other) }
  claim every other: Id {
    if other == id
        or (wording_fits(before, scene, other)
          and (after.get(id) == before.get(id) or not scene.lists(other, id))) {
      wording_fits(after, scene, other)
    }
  }
}

// ## If every entry fits, every entry is right

proof fn wording_is_right(wordings: Map<Id, Wording>, scene: Scene, id: Id) {
  require scene.is_tree(), every other: Id { wording_fits(wordings, scene, other) }
  decreases scene.nodes.size() - (scene.depth(id) else 0)
  claim wordings.has(id) == has_inner_text(scene, id)
  claim (wordings.get(id) == :words) == has_inner_words(scene, id)

  prove every child: Id {
    if scene.step_up(child) == id {
      wordings.has(child) == has_inner_text(scene, child)
        and (wordings.get(child) == :words) == has_inner_words(scene, child)
    }
  } by {
    wording_is_right(wordings, scene, child)
  }
}

proof fn all_wordings_are_right(wordings: Map<Id, Wording>, scene: Scene) {
  require scene.is_tree(), every id: Id { wording_fits(wordings, scene, id) }
  claim every change: Rewording {
    change.need.is_met_by(wordings.get(change.id)) == gives(scene, change.id, change.need)
  }

  prove every change: Rewording {
    change.need.is_met_by(wordings.get(change.id)) == gives(scene, change.id, change.need)
  } by {
    wording_is_right(wordings, scene, change.id)
  }
}
