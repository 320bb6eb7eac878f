// Why an audit's memory stays right.
//
// An entry *fits* if it follows from its node and from the entries of that node's neighbors. A
// batch only unsettles the entries beside the nodes that it touches, and in a tree, if every entry
// fits then every entry is right.
part of audit

spec fn hidden_fits(hidden: Set<Id>, scene: Scene, id: Id) -> Bool {
  hidden.has(id)
    == (is_marked_hidden(scene, id) or (scene.parent(id) is some(parent) and hidden.has(parent)))
}

spec fn text_verdict(with_text: Map<Id, Wording>, scene: Scene, id: Id) -> Wording? {
  if draws_on(with_text, scene, id, :words) { return :words }
  if draws_on(with_text, scene, id, :withheld) { :withheld } else { none }
}

spec fn draws_on(with_text: Map<Id, Wording>, scene: Scene, id: Id, wording: Wording) -> Bool {
  scene.nodes.get(id) is some(node)
    and not is_field(node.role)
    and (own_wording(node) == wording or any child in node.children {
      with_text.get(child) == wording and not is_marked_hidden(scene, child)
    })
}

spec fn text_fits(with_text: Map<Id, Wording>, scene: Scene, id: Id) -> Bool {
  with_text.get(id) == text_verdict(with_text, scene, id)
}

spec fn lender_fits(lenders: Lenders, with_text: Map<Id, Wording>, scene: Scene, id: Id) -> Bool {
  if with_text.get(id) is some(wording)
      and scene.parent(id) is some(parent)
      and not is_marked_hidden(scene, id) {
    lenders.loans.get(id) == Loan { parent, wording }
  } else {
    not lenders.loans.has(id)
  }
}

spec fn needs_name(hidden: Set<Id>, node: Node) -> Bool {
  (rules.is_control(node.role) or node.is_modal_dialog()) and not hidden.has(node.id)
}

spec fn names_itself(with_text: Map<Id, Wording>, node: Node, least: Wording) -> Bool {
  is_at_least(
    if rules.is_container(node.role) { own_wording(node) } else { with_text.get(node.id) },
    least,
  )
}

spec fn is_named(with_text: Map<Id, Wording>, node: Node, least: Wording) -> Bool {
  names_itself(with_text, node, least)
    or any label in node.labels { is_at_least(with_text.get(label), least) }
}

spec fn naming_verdict(
  hidden: Set<Id>,
  with_text: Map<Id, Wording>,
  scene: Scene,
  id: Id,
) -> Fault? {
  node = try scene.nodes.get(id)
  if needs_name(hidden, node) and not is_named(with_text, node, :withheld) {
    :unnamed(id, node.role)
  } else {
    none
  }
}

spec fn withheld_verdict(
  hidden: Set<Id>,
  with_text: Map<Id, Wording>,
  scene: Scene,
  id: Id,
) -> Bool {
  scene.nodes.get(id) is some(node)
    and needs_name(hidden, node)
    and is_named(with_text, node, :withheld)
    and not is_named(with_text, node, :words)
}

spec fn Memory.adds_withheld_names(self, before: Memory, scene: Scene) -> Bool {
  opaque

  every id: Id {
    @unchecked.has(id)
      == (before.unchecked.has(id) or withheld_verdict(@hidden, @with_text, scene, id))
  }
}

spec fn open_verdict(hidden: Set<Id>, scene: Scene, id: Id) -> Bool {
  scene.nodes.get(id) is some(node) and node.is_modal_dialog() and not hidden.has(id)
}

spec fn Memory.naming_fits(self, scene: Scene, id: Id) -> Bool {
  @unnamed.get(id) == naming_verdict(@hidden, @with_text, scene, id)
    and @open.has(id) == open_verdict(@hidden, scene, id)
}

spec fn focus_verdict(hidden: Set<Id>, scene: Scene) -> Fault? {
  id = scene.focus else return :no_focus(try rules.active_dialog(scene))
  :stranded(id, try stranding_verdict(hidden, scene, id))
}

spec fn stranding_verdict(hidden: Set<Id>, scene: Scene, id: Id) -> Stranding? {
  node = scene.nodes.get(id) else return :missing
  if hidden.has(id) { return :hidden }
  if node.state.is_disabled { return :disabled }
  if not rules.is_control(node.role) and not node.state.is_focusable { return :not_focusable }
  if rules.is_in_reach(scene, id) { none } else { :outside(try rules.active_dialog(scene)) }
}

spec fn uses_label(label_users: LabelUsers, user: Id, key: (Id, Wording)) -> Bool {
  label_users.get(key) is some(users) and users.has(user)
}

// No label can change what's said of this node's name without making it a suspect. Once a node has
// been noted as unchecked, it no longer matters whether its name has words.
spec fn Memory.watches_labels(self, scene: Scene, id: Id) -> Bool {
  node = scene.nodes.get(id) else return true
  least: Wording = if @unchecked.has(id) { :withheld } else { :words }
  not needs_name(@hidden, node)
    or names_itself(@with_text, node, least)
    or (any label in node.labels {
      is_at_least(@with_text.get(label), least) and uses_label(@label_users, id, (label, least))
    })
    or (not names_itself(@with_text, node, :withheld) and every label in node.labels {
      not @with_text.has(label) and uses_label(@label_users, id, (label, :withheld))
    })
}

// It knows of each child that lends its text.
spec fn Memory.knows_lenders(self, scene: Scene) -> Bool {
  every id: Id { lender_fits(@lenders, @with_text, scene, id) }
}

spec fn Memory.is_current(self, scene: Scene) -> Bool {
  (every id: Id { hidden_fits(@hidden, scene, id) })
    and (every id: Id { text_fits(@with_text, scene, id) })
    and (every id: Id { @naming_fits(scene, id) and @watches_labels(scene, id) })
    and @knows_lenders(scene)
    and @focus_fault == focus_verdict(@hidden, scene)
}

// ## Partway through a review

spec fn Memory.is_current_except(self, scene: Scene, touched: Set<Id>) -> Bool {
  @is_well_filed()
    and @trusts_others(scene, touched)
    and (every id: Id { hidden_fits(@hidden, scene, id) or touched.has(id) })
    and (every id: Id {
      lender_fits(@lenders, @with_text, scene, id) or touched.has(id)
    })
    and every id: Id {
      text_fits(@with_text, scene, id)
        or touched.has(id)
        or any child: Id { scene.lists(id, child) and touched.has(child) }
    }
}

// Each fault is where `Memory.has` looks for it.
spec fn Memory.is_well_filed(self) -> Bool {
  @focus_fault is not some(:unnamed(_, _)) and every id: Id {
    if @unnamed.get(id) is some(fault) { fault is :unnamed(named, _) and named == id }
  }
}

// Only the suspects need to be judged again.
spec fn Memory.trusts_others(self, scene: Scene, suspects: Set<Id>) -> Bool {
  every id: Id {
    suspects.has(id) or (@naming_fits(scene, id) and @watches_labels(scene, id))
  }
}

spec fn Memory.has_same_faults(self, other: Memory) -> Bool {
  identical(@unnamed, other.unnamed)
    and identical(@unchecked, other.unchecked)
    and identical(@open, other.open)
    and @focus_fault == other.focus_fault
}

spec fn Findings.tell(self, before: Memory, after: Memory) -> Bool {
  @tell_faults(before, after) and every id: Id {
    @opened.has(id) == (after.open.has(id) and not before.open.has(id))
      and @closed.has(id) == (before.open.has(id) and not after.open.has(id))
  }
}

spec fn Findings.tell_faults(self, before: Memory, after: Memory) -> Bool {
  every fault: Fault {
    @began.has(fault) == (after.has(fault) and not before.has(fault))
      and @ended.has(fault) == (before.has(fault) and not after.has(fault))
  }
}

// `spread_hidden` has yet to start from this node.
spec fn is_due(order: [Id], done: Int, touched: Set<Id>, id: Id) -> Bool {
  touched.has(id) and any i, other in order { i >= done and other == id }
}

// `gather_text` will look at this node, once it has got through `left`.
spec fn is_stale(scene: Scene, left: [Id], touched: Set<Id>, stale: Set<Id>, id: Id) -> Bool {
  (stale.has(id) and left.has(id)) or any child: Id {
    scene.lists(id, child) and touched.has(child) and left.has(child)
  }
}

spec fn subtree_size(scene: Scene, id: Id) -> Int {
  claim result >= 1

  size_within(scene, id, scene.nodes.size() + 1 - (scene.depth(id) else 0))
}

spec fn size_within(scene: Scene, id: Id, levels: Int) -> Int {
  decreases max(levels, 0)
  claim result >= 1

  node = scene.nodes.get(id) else return 1
  if levels <= 0 {
    1
  } else {
    1 + node.children.sum(child => size_within(scene, child, levels - 1))
  }
}

proof fn subtree_adds_up(scene: Scene, id: Id, node: Node) {
  require scene.is_tree(), scene.nodes.get(id) == node
  claim subtree_size(scene, id) == 1 + node.children.sum(child => subtree_size(scene, child))

  levels = scene.nodes.size() - (scene.depth(id) else 0)
  prove every child in node.children {
    subtree_size(scene, child) == size_within(scene, child, levels)
  } by {
    scene.child_is_deeper(id, child)
  }
}

proof fn some_weigh_no_more(scene: Scene, part: [Id], whole: [Id]) {
  require part.all_distinct(id => id), every id in part { whole.has(id) }
  decreases part.size
  claim part.sum(id => subtree_size(scene, id)) <= whole.sum(id => subtree_size(scene, id))

  if part.last() is some(last) and whole.find(last) is some(at) {
    some_weigh_no_more(scene, part[..part.size - 1], whole.without(at))
  }
}

// ## A batch only unsettles what's beside it

proof fn Memory.holds_elsewhere(self, before: Scene, after: Scene, touched: Set<Id>) {
  require before.is_tree(), after.is_tree(), before.root == after.root, @is_current(before)
  require after.keeps_others(before, touched)
  claim @is_current_except(after, touched)

  prove every id: Id { touched.has(id) or after.parent(id) == before.parent(id) } by {
    after.depth_follows_parent(id)
  }

  prove @trusts_others(after, touched) by {
    prove every id: Id { touched.has(id) or @naming_fits(after, id) }

    prove every id: Id { touched.has(id) or @watches_labels(after, id) }
  }

  prove @is_well_filed()

  prove every id: Id { hidden_fits(@hidden, after, id) or touched.has(id) }

  prove every id: Id {
    text_fits(@with_text, after, id)
      or touched.has(id)
      or any child: Id { after.lists(id, child) and touched.has(child) }
  } by {
    prove text_fits(@with_text, before, id)
    if after.nodes.get(id) is some(node) {
      prove every child in node.children {
        after.lists(id, child) and is_marked_hidden(after, child) == is_marked_hidden(before, child)
      }
    }
  }
}

// A node's new wording only unsettles its parent's.
proof fn one_wording_changes(
  before: Map<Id, Wording>,
  after: Map<Id, Wording>,
  scene: Scene,
  id: Id,
) {
  require scene.is_tree(), after.get(id) == text_verdict(before, scene, id)
  require every other: Id { other == id or after.get(other) == before.get(other) }
  claim every other: Id {
    if other == id
        or (text_fits(before, scene, other)
          and (after.get(id) == before.get(id) or not scene.lists(other, id))) {
      text_fits(after, scene, other)
    }
  }
}

// A label's new wording only matters to itself, and to the users of the wordings that it passed.
proof fn wakes_enough(
  before: Memory,
  after: Memory,
  scene: Scene,
  label: Id,
  earlier: Set<Id>,
  suspects: Set<Id>,
) {
  require scene.is_tree(), before.trusts_others(scene, earlier)
  require suspects.has(label), every id in earlier { suspects.has(id) }
  require identical(after, Memory {
    ..before,
    with_text: after.with_text,
    label_users: after.label_users,
  })

  require every id: Id {
    id == label or after.with_text.get(id) == before.with_text.get(id)
  }

  require every id: Id {
    every key: (Id, Wording) {
      if uses_label(before.label_users, id, key) and not suspects.has(id) {
        uses_label(after.label_users, id, key)
          and is_at_least(after.with_text.get(key.0), key.1)
            == is_at_least(before.with_text.get(key.0), key.1)
      }
    }
  }

  claim after.trusts_others(scene, suspects)

  prove every id: Id {
    if not suspects.has(id) {
      after.naming_fits(scene, id) and after.watches_labels(scene, id)
    }
  } by {
    prove before.naming_fits(scene, id) and before.watches_labels(scene, id)
  }
}

// ## If every entry fits, every entry is right

proof fn hidden_is_right(hidden: Set<Id>, scene: Scene, id: Id) {
  require scene.is_tree(), every other: Id { hidden_fits(hidden, scene, other) }
  decreases scene.depth(id) else 0
  claim hidden.has(id) == is_hidden(scene, id)

  if scene.step_up(id) is some(parent) { hidden_is_right(hidden, scene, parent) }
}

proof fn text_is_right(with_text: Map<Id, Wording>, scene: Scene, id: Id) {
  require scene.is_tree(), every other: Id { text_fits(with_text, scene, other) }
  decreases scene.nodes.size() - (scene.depth(id) else 0)
  claim with_text.has(id) == has_inner_text(scene, id)
  claim (with_text.get(id) == :words) == rules.has_inner_words(scene, id)

  prove every child: Id {
    if scene.step_up(child) == id {
      with_text.has(child) == has_inner_text(scene, child)
        and (with_text.get(child) == :words) == rules.has_inner_words(scene, child)
    }
  } by {
    text_is_right(with_text, scene, child)
  }
}

proof fn Memory.knows_the_faults(self, scene: Scene) {
  require scene.is_tree(), @is_current(scene)
  claim every fault: Fault { @has(fault) == has_fault(scene, fault) }
  claim every id: Id { @open.has(id) == is_open_dialog(scene, id) }
  claim every id: Id { @hidden.has(id) == is_hidden(scene, id) }
  claim every id: Id { @with_text.has(id) == has_inner_text(scene, id) }

  prove every id: Id { @hidden.has(id) == is_hidden(scene, id) } by {
    hidden_is_right(@hidden, scene, id)
  }

  prove every id: Id { @with_text.has(id) == has_inner_text(scene, id) } by {
    text_is_right(@with_text, scene, id)
  }
}

proof fn Memory.knows_withheld_names(self, before: Memory, scene: Scene) {
  require scene.is_tree(), @is_current(scene), @adds_withheld_names(before, scene)
  claim every id: Id {
    @unchecked.has(id) == (before.unchecked.has(id) or has_withheld_name(scene, id))
  }

  prove every id: Id {
    @with_text.has(id) == has_inner_text(scene, id)
      and (@with_text.get(id) == :words) == rules.has_inner_words(scene, id)
  } by {
    text_is_right(@with_text, scene, id)
  }

  prove every id: Id {
    withheld_verdict(@hidden, @with_text, scene, id) == has_withheld_name(scene, id)
  } by {
    hidden_is_right(@hidden, scene, id)
    if scene.nodes.get(id) is some(node) {
      prove is_named(@with_text, node, :withheld) == rules.has_name(scene, node)
    }
  }
}
