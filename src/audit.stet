// Follows a tree through its batches, and keeps track of its faults and its withheld names.
//
// Naming every control again after every batch would take minutes on a long capture of a large
// window. So this remembers which nodes are hidden and which have inner text, and looks again only
// where a batch could have changed those.
part proofs/audit

import ./ancestry { is_top_down, with_ancestors }
import ./own_texts { OwnTexts, Wording, is_at_least, own_wording }
import ./capture { Capture, Change, Id, Node, Role, targets }
import ./dialogs { Dialogs }
import ./faults { Fault, Stranding }
import ./lenders { Lenders, Loan }
import ./rules {
  had_withheld_name, has_fault, has_inner_text, has_withheld_name, is_faulty, is_field, is_hidden,
  is_marked_hidden, is_open_dialog,
}
import ./scene { Scene, is_valid }
import ./shown_children { ShownChildren }
import ./tree { Rejection, Tree }

// What a batch did to the faults and the dialogs.
pub data Findings {
  ended: List<Fault> = [],
  began: List<Fault> = [],
  closed: List<Id> = [],
  opened: List<Id> = [],
}

pub type Audit {
  pub readonly tree: Tree,
  dialogs: Dialogs,
  pub readonly own_texts: OwnTexts,
  shown: ShownChildren,
  memory: Memory,
}
  claim identical(@dialogs.scene, @tree.scene) and identical(@own_texts.scene, @tree.scene)
  claim identical(@shown.scene, @tree.scene) and @memory.is_current(@tree.scene)
  // After any run of batches, it knows of every fault in the tree, and of nothing else.
  claim every fault: Fault { @memory.has(fault) == has_fault(@tree.scene, fault) }
  claim every id: Id { @memory.open.has(id) == is_open_dialog(@tree.scene, id) }
  claim every id: Id { @is_unchecked(id) or not has_withheld_name(@tree.scene, id) }

// What's been worked out about the tree.
type Memory {
  hidden: Set<Id> = Set(),              // hidden themselves, or inside a node that is
  with_text: Map<Id, Wording> = Map(),  // the nodes whose inner text has words, or is withheld
  lenders: Lenders = Lenders(),         // those of them that aren't hidden from their parents
  label_users: LabelUsers = Map(),      // the nodes that are waiting for each label to change
  open: Set<Id> = Set(),                // the open dialogs
  unnamed: Map<Id, Fault> = Map(),
  unchecked: Set<Id> = Set(),  // the nodes that have had a withheld name
  focus_fault: Fault? = none,
}

// The nodes to judge again if a label starts or stops giving at least that wording.
type LabelUsers = Map<(Id, Wording), Set<Id>>

// At some moment so far, the node needed a name and had a withheld one.
pub spec fn Audit.is_unchecked(self, id: Id) -> Bool { @memory.unchecked.has(id) }

spec fn Memory.has(self, fault: Fault) -> Bool {
  if fault is :unnamed(id, _) { @unnamed.get(id) == fault } else { @focus_fault == fault }
}

pub fn Audit.new(take tree: Tree, keeps_words: Bool = false) -> Audit {
  claim identical(result.tree, tree)
  claim every id: Id { result.is_unchecked(id) == has_withheld_name(tree.scene, id) }
  claim never panics
  claim terminates

  var memory = Memory {}, dialogs = Dialogs(tree), shown = ShownChildren(tree)
  own_texts = OwnTexts(tree, keeps_words)
  _ = memory.review(tree, own_texts, edit dialogs, edit shown, Set.of(tree.nodes.keys()))
  prove every id: Id {
    memory.unchecked.has(id) == has_withheld_name(tree.scene, id)
  } by {
    memory.knows_withheld_names(Memory {}, tree.scene)
  }

  proof memory.knows_the_faults(tree.scene)

  Audit { tree, dialogs, own_texts, shown, memory }
}

pub fn Audit.apply(edit self, batch: [Change]) -> Findings fails Rejection {
  spec before = old @tree.scene

  // A rejected batch changes neither the tree nor its faults.
  claim if fails { identical(self, old self) }
  claim succeeds == before.accepts(batch)
  claim if succeeds { identical(@tree.scene, before.after(batch)) }

  // A fault begins or ends at just the batch that makes it appear or go away.
  claim if succeeds {
    every fault: Fault {
      result.began.has(fault) == (has_fault(@tree.scene, fault) and not has_fault(before, fault))
        and result.ended.has(fault)
          == (has_fault(before, fault) and not has_fault(@tree.scene, fault))
    }
  }

  claim if succeeds {
    every id: Id {
      result.opened.has(id) == rules.opens(before, @tree.scene, id)
        and result.closed.has(id) == rules.opens(@tree.scene, before, id)
    }
  }

  claim if succeeds {
    every id: Id {
      @is_unchecked(id) == ((old self).is_unchecked(id) or has_withheld_name(@tree.scene, id))
    }
  }

  claim if succeeds and not is_faulty(before) {
    result.began.is_empty() == not is_faulty(@tree.scene)
  }

  claim never panics
  claim terminates

  moved = @tree.apply(batch)
  @dialogs.follow(@tree, batch, moved)
  @own_texts.follow(@tree, batch)
  var touched = targets(batch)
  touched.extend(moved)
  proof {
    before.untouched_stay(batch)
    @memory.holds_elsewhere(before, @tree.scene, touched)
  }

  @shown.follow(@tree, touched)
  findings = @memory.review(@tree, @own_texts, edit @dialogs, edit @shown, touched)
  proof {
    @memory.knows_the_faults(@tree.scene)
    @memory.knows_withheld_names(old @memory, @tree.scene)
  }

  prove if findings.began.first() is some(fault) {
    findings.began.has(fault) and has_fault(@tree.scene, fault)
  }

  findings
}

// Lists the unnamed controls and dialogs by id, and then any fault of the focus.
pub fn Audit.faults(self) -> List<Fault> {
  claim every fault: Fault { result.has(fault) == has_fault(@tree.scene, fault) }
  claim result.is_empty() == not is_faulty(@tree.scene)
  claim never panics
  claim terminates

  @memory.faults()
}

fn Memory.faults(self) -> List<Fault> {
  proved require @is_well_filed()
  claim every fault: Fault { result.has(fault) == @has(fault) }

  var faults = @unnamed.keys().sorted().map(id => @unnamed[id])
  if @focus_fault is some(fault) { faults.push(fault) }
  faults
}

// Lists by id the visible controls and open dialogs whose name has been withheld at any moment so
// far.
pub fn Audit.unchecked(self) -> List<Id> {
  claim every id: Id { result.has(id) == @is_unchecked(id) }

  @memory.unchecked.keys().sorted()
}

pub fn Audit.focus_fault(self) -> Fault? {
  claim every fault: Fault {
    (result == fault) == (has_fault(@tree.scene, fault) and fault is not :unnamed(_, _))
  }

  @memory.focus_fault
}

// Returns why focus would be stranded on this node, if it would.
pub fn Audit.stranding(edit self, id: Id) -> Stranding? {
  claim result == rules.stranding(@tree.scene, id) and identical(@tree, old @tree)
  claim terminates

  proof @memory.knows_the_faults(@tree.scene)
  @memory.stranding(@tree, edit @dialogs, id)
}

// Lists them by id.
pub fn Audit.open_dialogs(self) -> List<Id> {
  claim every id: Id { result.has(id) == is_open_dialog(@tree.scene, id) }

  @memory.open.keys().sorted()
}

pub fn Audit.has_name(self, node: Node) -> Bool {
  proved require @tree.nodes.get(node.id) == node
  claim result == rules.has_name(@tree.scene, node)

  proof @memory.knows_the_faults(@tree.scene)
  @memory.has_name(@own_texts, node, :withheld)
}

// If no moment has a fault, this has the nodes whose names couldn't be checked.
pub type Search = faulty(moment: Size) | faultless(unchecked: List<Id>)

// A rejected batch doesn't make a faulty moment, since it leaves nothing in the tree to show.
pub fn first_faulty_moment(capture: Capture) -> Search {
  spec last = capture.batches.size
  claim succeeds == is_valid(capture.snapshot)
  claim if succeeds {
    match result {
      :faulty(moment) => rules.is_first_faulty(capture, moment)
      :faultless(unchecked) => rules.is_faultless_before(capture, last + 1)
        and every id: Id { unchecked.has(id) == had_withheld_name(capture, last, id) }
    }
  }

  claim never panics
  claim terminates

  var audit = Audit(Tree(capture.snapshot))
  if not audit.faults().is_empty() { return :faulty(0) }
  for index, batch in capture.batches {
    invariant identical(audit.tree.scene, Scene.at(capture, index))
      and rules.is_faultless_before(capture, index + 1)
    invariant every id: Id {
      audit.is_unchecked(id) == had_withheld_name(capture, index, id)
    }

    findings = audit.apply(batch) catch _ { continue }
    if not findings.began.is_empty() { return :faulty(index + 1) }
  }

  :faultless(audit.unchecked())
}

// ## The rules

fn Memory.naming_fault(self, tree: Tree, own_texts: OwnTexts, id: Id) -> Fault? {
  proved require identical(own_texts.scene, tree.scene)
  claim result == naming_verdict(@hidden, @with_text, tree.scene, id)

  // No arrangement of label links can make this hang.
  claim terminates

  node = try tree.nodes.get(id)
  if @needs_name(node) and not @has_name(own_texts, node, :withheld) {
    :unnamed(id, node.role)
  } else {
    none
  }
}

fn may_need_name(node: Node) -> Bool { node.role.is_control() or node.is_modal_dialog() }

fn Memory.needs_name(self, node: Node) -> Bool { may_need_name(node) and not @hidden.has(node.id) }

fn Memory.has_name(self, own_texts: OwnTexts, node: Node, least: Wording) -> Bool {
  proved require own_texts.scene.nodes.get(node.id) == node
  claim result == is_named(@with_text, node, least)

  @names_itself(own_texts, node, least) or node.labels.any(label => @gives(label, least))
}

fn Memory.names_itself(self, own_texts: OwnTexts, node: Node, least: Wording) -> Bool {
  proved require own_texts.scene.nodes.get(node.id) == node
  claim result == names_itself(@with_text, node, least)

  if node.role.kind == :container {
    is_at_least(own_texts.wording(node), least)
  } else {
    @gives(node.id, least)
  }
}

fn Memory.gives(self, id: Id, least: Wording) -> Bool { is_at_least(@with_text.get(id), least) }

fn Memory.find_focus_fault(self, tree: Tree, edit dialogs: Dialogs) -> Fault? {
  proved require identical(dialogs.scene, tree.scene)
  claim result == focus_verdict(@hidden, tree.scene) and identical(dialogs.scene, tree.scene)

  id = tree.focus else return :no_focus(try dialogs.active)
  :stranded(id, try @stranding(tree, edit dialogs, id))
}

fn Memory.stranding(self, tree: Tree, edit dialogs: Dialogs, id: Id) -> Stranding? {
  proved require identical(dialogs.scene, tree.scene)
  claim result == stranding_verdict(@hidden, tree.scene, id)
    and identical(dialogs.scene, tree.scene)

  node = tree.nodes.get(id) else return :missing
  if @hidden.has(id) { return :hidden }
  if node.state.is_disabled { return :disabled }
  if not node.role.is_control() and not node.state.is_focusable { return :not_focusable }
  :outside(try dialogs.blocker(tree, id))
}

// ## Catching up with a batch

// `touched` has the nodes that were added, altered, moved or removed.
fn Memory.review(
  edit self,
  tree: Tree,
  own_texts: OwnTexts,
  edit dialogs: Dialogs,
  edit shown: ShownChildren,
  touched: Set<Id>,
) -> Findings {
  proved require @is_current_except(tree.scene, touched), identical(dialogs.scene, tree.scene)
  proved require identical(own_texts.scene, tree.scene), identical(shown.scene, tree.scene)
  claim @is_current(tree.scene) and result.tell(old self, self)
  claim @adds_withheld_names(old self, tree.scene)
  claim identical(dialogs.scene, tree.scene) and identical(shown.scene, tree.scene)
  claim terminates

  var suspects = copy touched
  @take_stock(tree, touched, edit suspects)
  order = with_ancestors(tree, touched)
  spec start = self
  for done, id in order {
    invariant identical(self, Memory { ..start, hidden: @hidden })
      and @trusts_others(tree.scene, suspects)
    invariant identical(shown.scene, tree.scene)
    invariant every other: Id {
      hidden_fits(@hidden, tree.scene, other) or is_due(order, done, touched, other)
    }

    if touched.has(id) { @spread_hidden(tree, edit shown, id, edit suspects) }
  }

  @gather_text(tree, own_texts, order, touched, edit suspects)
  @watch_names(tree, own_texts, suspects)
  @judge(tree, own_texts, edit dialogs, suspects)
}

// Notes what the touched nodes lend, and forgets the nodes that are gone.
fn Memory.take_stock(edit self, tree: Tree, touched: Set<Id>, edit suspects: Set<Id>) {
  proved require @is_current_except(tree.scene, touched), identical(suspects, touched)
  claim @has_same_faults(old self) and @trusts_others(tree.scene, suspects)
  claim @knows_lenders(tree.scene)
  claim every id: Id {
    is_gone = touched.has(id) and not tree.nodes.has(id)
    @hidden.has(id) == ((old @hidden).has(id) and not is_gone)
      and @with_text.get(id) == if is_gone { none } else { (old @with_text).get(id) }
  }

  for id in touched {
    invariant @has_same_faults(old self) and @trusts_others(tree.scene, suspects)
    invariant every other in touched { suspects.has(other) }
    invariant every other: Id {
      _rest.has(other) or lender_fits(@lenders, @with_text, tree.scene, other)
    }

    invariant every other: Id {
      is_gone = touched.has(other) and not _rest.has(other) and not tree.nodes.has(other)
      @hidden.has(other) == ((old @hidden).has(other) and not is_gone)
        and @with_text.get(other) == if is_gone { none } else { (old @with_text).get(other) }
    }

    if not tree.nodes.has(id) {
      _ = set_member(edit @hidden, id, false)
      _ = @set_wording(tree, id, none, edit suspects)
    }

    @note_lender(tree, id)
  }
}

fn Memory.note_lender(edit self, tree: Tree, id: Id) {
  claim identical(self, Memory { ..old self, lenders: @lenders })
  claim lender_fits(@lenders, @with_text, tree.scene, id)
  claim every other: Id {
    other == id or @lenders.loans.get(other) == (old @lenders).loans.get(other)
  }

  @lenders.set(id, @loan(tree, id))
}

fn Memory.loan(self, tree: Tree, id: Id) -> Loan? {
  wording = try @with_text.get(id)
  if (try tree.nodes.get(id)).state.is_hidden { return none }
  Loan { parent: try tree.parents.get(id), wording }
}

// Updates `hidden` from `top` downward, as far as it changes.
fn Memory.spread_hidden(
  edit self,
  tree: Tree,
  edit shown: ShownChildren,
  top: Id,
  edit suspects: Set<Id>,
) {
  proved require tree.nodes.has(top), @trusts_others(tree.scene, suspects)
  proved require identical(shown.scene, tree.scene)
  claim identical(shown.scene, tree.scene)
  claim identical(self, Memory { ..old self, hidden: @hidden })
    and @trusts_others(tree.scene, suspects)
  claim every id: Id {
    if hidden_fits(old @hidden, tree.scene, id) or id == top {
      hidden_fits(@hidden, tree.scene, id)
    }
  }

  claim terminates

  var pending: List<Id> = [top]
  while pending.pop() is some(id) {
    invariant identical(self, Memory { ..old self, hidden: @hidden })
      and @trusts_others(tree.scene, suspects)
    invariant identical(shown.scene, tree.scene)
    invariant every other in pending { tree.nodes.has(other) }
    invariant every other: Id {
      if hidden_fits(old @hidden, tree.scene, other) or other == top {
        hidden_fits(@hidden, tree.scene, other) or pending.has(other)
      }
    }

    decreases pending.sum(other => subtree_size(tree.scene, other))

    node = tree.node(id)
    proof tree.scene.depth_follows_parent(id)
    prove every child: Id { node.children.has(child) == (tree.scene.parent(child) == id) } by {
      prove tree.scene.lists(id, child) == node.children.has(child)
    }

    is_inherited = tree.parents.get(id) is some(parent) and @hidden.has(parent)
    if set_member(edit @hidden, id, is_inherited or node.state.is_hidden) {
      if may_need_name(node) { suspects.add(id) }
      children = shown.of(tree, node)
      proof {
        subtree_adds_up(tree.scene, id, node)
        some_weigh_no_more(tree.scene, children, node.children)
      }

      pending.extend(children)
    }
  }
}

// Updates `with_text` from the touched nodes upward, as far as it changes.
fn Memory.gather_text(
  edit self,
  tree: Tree,
  own_texts: OwnTexts,
  order: [Id],
  touched: Set<Id>,
  edit suspects: Set<Id>,
) {
  proved require is_top_down(tree.scene, order), @trusts_others(tree.scene, suspects)
  proved require every id: Id {
    text_fits(@with_text, tree.scene, id) or is_stale(tree.scene, order, touched, touched, id)
  }

  proved require @knows_lenders(tree.scene), identical(own_texts.scene, tree.scene)
  claim identical(@hidden, old @hidden) and @has_same_faults(old self)
  claim @trusts_others(tree.scene, suspects) and @knows_lenders(tree.scene)
  claim every id: Id { text_fits(@with_text, tree.scene, id) }

  var stale = copy touched
  for left, id in reverse order {
    invariant identical(@hidden, old @hidden) and @has_same_faults(old self)
    invariant @trusts_others(tree.scene, suspects) and @knows_lenders(tree.scene)
    invariant every other in touched { stale.has(other) }
    invariant every other: Id {
      text_fits(@with_text, tree.scene, other)
        or is_stale(tree.scene, order[..left], touched, stale, other)
    }

    prove every other: Id {
      order[..=left].has(other) == (order[..left].has(other) or other == id)
    }

    if not stale.has(id) { continue }
    proof tree.scene.depth_follows_parent(id)
    spec before = @with_text
    wording = @inner_wording(tree, own_texts, tree.node(id))
    has_changed = @set_wording(tree, id, wording, edit suspects)
    if has_changed { @note_lender(tree, id) }
    proof one_wording_changes(before, @with_text, tree.scene, id)

    // A touched node may have been hidden or shown, which changes what it lends to its parent.
    if (has_changed or touched.has(id)) and tree.parents.get(id) is some(parent) {
      stale.add(parent)
    }
  }
}

fn Memory.inner_wording(self, tree: Tree, own_texts: OwnTexts, node: Node) -> Wording? {
  proved require identical(own_texts.scene, tree.scene)
  proved require tree.nodes.get(node.id) == node, @knows_lenders(tree.scene)
  claim result == text_verdict(@with_text, tree.scene, node.id)

  if node.role.kind == :field { return none }
  own = own_texts.wording(node)
  if own == :words or @lenders.has_any_for(node.id, :words) { return :words }
  if @lenders.has_any_for(node.id, :withheld) { :withheld } else { own }
}

// Returns true if that's a change, in which case the node and its users become suspects.
fn Memory.set_wording(
  edit self,
  tree: Tree,
  id: Id,
  wording: Wording?,
  edit suspects: Set<Id>,
) -> Bool {
  proved require @trusts_others(tree.scene, suspects)
  claim identical(self, Memory { ..old self, with_text: @with_text, label_users: @label_users })
    and @trusts_others(tree.scene, suspects)
  claim result == ((old @with_text).get(id) != wording)
  claim every other: Id {
    @with_text.get(other) == if other == id { wording } else { (old @with_text).get(other) }
  }

  claim every other in old suspects { suspects.has(other) }

  before = if wording is some(now) { @with_text.put(id, now) } else { @with_text.swap_remove(id) }
  if before == wording { return false }
  suspects.add(id)
  if before is none or wording is none { wake(edit @label_users, (id, :withheld), edit suspects) }
  if before == :words or wording == :words { wake(edit @label_users, (id, :words), edit suspects) }
  proof wakes_enough(old self, self, tree.scene, id, old suspects, suspects)
  true
}

fn wake(edit label_users: LabelUsers, key: (Id, Wording), edit suspects: Set<Id>) {
  claim every user: Id {
    suspects.has(user) == ((old suspects).has(user) or uses_label(old label_users, user, key))
  }

  claim every user: Id {
    every other: (Id, Wording) {
      if other != key {
        uses_label(label_users, user, other) == uses_label(old label_users, user, other)
      }
    }
  }

  if label_users.swap_remove(key) is some(users) { suspects.add_all(users) }
}

// Returns true if the set changed.
fn set_member(edit ids: Set<Id>, id: Id, is_member: Bool) -> Bool {
  claim result == ((old ids).has(id) != is_member)
  claim every other: Id {
    ids.has(other) == if other == id { is_member } else { (old ids).has(other) }
  }

  if is_member { ids.add(id) } else { ids.swap_remove(id) }
}

// Notes the suspects whose names are withheld, and has each wait for a change to its labels.
fn Memory.watch_names(edit self, tree: Tree, own_texts: OwnTexts, suspects: Set<Id>) {
  proved require @trusts_others(tree.scene, suspects), identical(own_texts.scene, tree.scene)
  claim identical(self, Memory { ..old self, label_users: @label_users, unchecked: @unchecked })
  claim every id: Id { @watches_labels(tree.scene, id) }
  claim @adds_withheld_names(old self, tree.scene)

  for id in suspects {
    invariant identical(self, Memory {
      ..old self,
      label_users: @label_users,
      unchecked: @unchecked,
    })

    invariant every other: Id { _rest.has(other) or @watches_labels(tree.scene, other) }
    invariant every other: Id {
      @unchecked.has(other)
        == ((old @unchecked).has(other)
          or (not _rest.has(other) and withheld_verdict(@hidden, @with_text, tree.scene, other)))
    }

    @watch_name(tree, own_texts, id)
  }
}

// A node only becomes a user of the labels that could change what's said of it. So a label that's
// withheld and shown by turns doesn't keep waking the same nodes.
fn Memory.watch_name(edit self, tree: Tree, own_texts: OwnTexts, id: Id) {
  proved require identical(own_texts.scene, tree.scene)
  claim identical(self, Memory { ..old self, label_users: @label_users, unchecked: @unchecked })
  claim every other: Id {
    @unchecked.has(other)
      == ((old @unchecked).has(other)
        or (other == id and withheld_verdict(@hidden, @with_text, tree.scene, id)))
  }

  claim every other: Id {
    if other == id or (old self).watches_labels(tree.scene, other) {
      @watches_labels(tree.scene, other)
    }
  }

  node = tree.nodes.get(id) else return
  if not @needs_name(node) { return }
  if not @unchecked.has(id)
      and not @has_name(own_texts, node, :words)
      and @has_name(own_texts, node, :withheld) {
    @unchecked.add(id)
  }

  least: Wording = if @unchecked.has(id) { :withheld } else { :words }
  if @names_itself(own_texts, node, least) { return }
  if node.labels.first_where(label => @gives(label, least)) is some(source) {
    add_user(edit @label_users, id, [source], least)
  } else {
    add_user(edit @label_users, id, node.labels, :withheld)
  }
}

fn add_user(edit label_users: LabelUsers, user: Id, labels: [Id], least: Wording) {
  claim every label in labels { uses_label(label_users, user, (label, least)) }
  claim every other: Id {
    every key: (Id, Wording) {
      if uses_label(old label_users, other, key) { uses_label(label_users, other, key) }
    }
  }

  for label in labels { label_users.get_or_insert((label, least), Set()).add(user) }
}

fn Memory.judge(
  edit self,
  tree: Tree,
  own_texts: OwnTexts,
  edit dialogs: Dialogs,
  suspects: Set<Id>,
) -> Findings {
  proved require @is_well_filed(), every id: Id { suspects.has(id) or @naming_fits(tree.scene, id) }
  proved require identical(dialogs.scene, tree.scene), identical(own_texts.scene, tree.scene)
  claim identical(dialogs.scene, tree.scene)
  claim identical(self, Memory {
    ..old self,
    open: @open,
    unnamed: @unnamed,
    focus_fault: @focus_fault,
  })

  claim every id: Id { @naming_fits(tree.scene, id) }
  claim @focus_fault == focus_verdict(@hidden, tree.scene)
  claim result.tell(old self, self)

  var findings = Findings {}
  ids = suspects.keys().sorted()
  for done, id in ids {
    invariant identical(self, Memory { ..old self, open: @open, unnamed: @unnamed })
    invariant every other: Id {
      @unnamed.get(other)
        == if ids[..done].has(other) {
          naming_verdict(@hidden, @with_text, tree.scene, other)
        } else {
          (old @unnamed).get(other)
        }
    }

    invariant every other: Id {
      @open.has(other)
        == if ids[..done].has(other) {
          open_verdict(@hidden, tree.scene, other)
        } else {
          (old @open).has(other)
        }
    }

    invariant findings.tell(old self, self)

    fault = @naming_fault(tree, own_texts, id)
    before = if fault is some(found) { @unnamed.put(id, found) } else { @unnamed.swap_remove(id) }
    findings.compare(before, fault)

    is_open = tree.nodes.get(id) is some(node) and node.is_modal_dialog() and not @hidden.has(id)
    if set_member(edit @open, id, is_open) {
      if is_open { findings.opened.push(id) } else { findings.closed.push(id) }
    }
  }

  fault = @find_focus_fault(tree, edit dialogs)
  findings.compare(replace(edit @focus_fault, fault), fault)
  findings
}

fn Findings.compare(edit self, before: Fault?, after: Fault?) {
  claim identical(self, Findings { ..old self, began: @began, ended: @ended })
  claim every fault: Fault {
    @began.has(fault) == ((old @began).has(fault) or (after == fault and before != fault))
      and @ended.has(fault) == ((old @ended).has(fault) or (before == fault and after != fault))
  }

  if before == after { return }
  if before is some(fault) { @ended.push(fault) }
  if after is some(fault) { @began.push(fault) }
}
