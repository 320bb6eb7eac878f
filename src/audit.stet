// Follows a tree through its batches, and keeps track of its faults.
//
// Naming every control again after every batch would take minutes on a long capture of a large
// window. So this remembers which nodes are hidden and which have inner text, and looks again only
// where a batch could have changed those.
import ./capture { Capture, Change, Id, Node, Role, targets }
import ./names { is_caption_withheld, lends_text, own_words }
import ./tree { Rejection, Tree }

pub type Fault = unnamed(Id, Role) | stranded(Id, Stranding)

// Why the node that has focus shouldn't have it.
pub table Stranding | message: Str {
  missing           | "doesn't exist"
  hidden            | "is hidden"
  disabled          | "is disabled"
  not_focusable     | "can't take focus"
}

// What a batch did to the faults.
pub data Findings { ended: List<Fault> = [], began: List<Fault> = [] }

pub type Audit { pub readonly tree: Tree, memory: Memory }

// What's been worked out about the tree.
type Memory {
  hidden: Set<Id> = Set(),                // hidden themselves, or inside a node that is
  with_text: Set<Id> = Set(),             // the nodes whose inner text has words, or is withheld
  label_users: Map<Id, Set<Id>> = Map(),  // the nodes that have ever linked to each label
  unnamed: Map<Id, Fault> = Map(),
  stranded: Fault? = none,
}

pub fn Audit.new(take tree: Tree) -> Audit {
  var memory = Memory {}
  _ = memory.review(tree, Set.of(tree.nodes.keys()))
  Audit { tree, memory }
}

pub fn Audit.apply(edit self, batch: [Change]) -> Findings fails Rejection {
  // A rejected batch changes neither the tree nor its faults.
  claim if fails { identical(self, old self) }

  @tree.apply(batch)
  @memory.review(@tree, targets(batch))
}

// Lists the unnamed controls by id, and then any stranded focus.
pub fn Audit.faults(self) -> List<Fault> {
  var faults = @memory.unnamed.keys().sorted().map(id => @memory.unnamed[id])
  if @memory.stranded is some(fault) { faults.push(fault) }
  faults
}

// A rejected batch doesn't make a faulty moment, since it leaves nothing in the tree to show.
pub fn first_faulty_moment(capture: Capture) -> Size? {
  var audit = Audit(Tree(capture.snapshot))
  if not audit.faults().is_empty() { return 0 }
  for index, batch in capture.batches {
    findings = audit.apply(batch) catch _ { continue }
    if not findings.began.is_empty() { return index + 1 }
  }

  none
}

// ## The rules

fn Memory.naming_fault(self, tree: Tree, id: Id) -> Fault? {
  // No arrangement of label links can make this hang.
  claim terminates

  node = try tree.nodes.get(id)
  if not node.role.is_control() or @hidden.has(id) { return none }
  if @with_text.has(id) or node.labels.any(label => @with_text.has(label)) { return none }
  :unnamed(id, node.role)
}

fn Memory.focus_fault(self, tree: Tree) -> Fault? {
  id = try tree.focus
  node = tree.nodes.get(id) else return :stranded(id, :missing)
  if @hidden.has(id) { return :stranded(id, :hidden) }
  if node.state.is_disabled { return :stranded(id, :disabled) }
  if node.role.is_control() or node.state.is_focusable {
    none
  } else {
    :stranded(id, :not_focusable)
  }
}

// ## Catching up with a batch

// `touched` has the nodes that were added, altered or removed.
fn Memory.review(edit self, tree: Tree, touched: Set<Id>) -> Findings {
  var suspects = copy touched
  for id in touched {
    if tree.nodes.get(id) is some(node) {
      for label in node.labels { @label_users.get_or_insert(label, Set()).add(id) }
    } else {
      _ = set_member(edit @hidden, id, false)
      _ = @set_has_text(id, false, edit suspects)
    }
  }

  order = with_ancestors(tree, touched)
  for id in order {
    if touched.has(id) { @spread_hidden(tree, id, edit suspects) }
  }

  @gather_text(tree, order, touched, edit suspects)
  @judge(tree, suspects)
}

// Lists those of `ids` that are in the tree, and their ancestors, with each node after its parent.
fn with_ancestors(tree: Tree, ids: Set<Id>) -> List<Id> {
  var order = List<Id>(), seen = Set<Id>()
  for start in ids {
    if not tree.nodes.has(start) { continue }
    first = order.size
    var id = start
    while seen.add(id) {
      order.push(id)
      id = tree.parents.get(id) else break
    }

    order[first..].reverse()
  }

  order
}

// Updates `hidden` from `top` downward, as far as it changes. Its children are always checked,
// since they may have just moved there.
fn Memory.spread_hidden(edit self, tree: Tree, top: Id, edit suspects: Set<Id>) {
  var pending: List<Id> = [top]
  while pending.pop() is some(id) {
    node = tree.node(id)
    is_inherited = tree.parents.get(id) is some(parent) and @hidden.has(parent)
    has_changed = set_member(edit @hidden, id, is_inherited or node.state.is_hidden)
    if has_changed { suspects.add(id) }
    if has_changed or id == top { pending.extend(node.children) }
  }
}

// Updates `with_text` from the touched nodes upward, as far as it changes.
fn Memory.gather_text(
  edit self,
  tree: Tree,
  order: [Id],
  touched: Set<Id>,
  edit suspects: Set<Id>,
) {
  var stale = copy touched
  for id in reverse order {
    if not stale.has(id) { continue }
    has_changed = @set_has_text(id, @has_inner_text(tree, tree.node(id)), edit suspects)

    // A touched node may have been hidden or shown, which changes what it lends to its parent.
    if (has_changed or touched.has(id)) and tree.parents.get(id) is some(parent) {
      stale.add(parent)
    }
  }
}

fn Memory.has_inner_text(self, tree: Tree, node: Node) -> Bool {
  // A field never has any, so typing in one needn't look through its children.
  if node.role.kind == :field { return false }

  is_caption_withheld(node)
    or not own_words(node).is_empty()
    or node.children.any(child => @with_text.has(child) and lends_text(tree.node(child), node))
}

// Returns true if that's a change, in which case the node and those that it labels become suspects.
fn Memory.set_has_text(edit self, id: Id, has_text: Bool, edit suspects: Set<Id>) -> Bool {
  if not set_member(edit @with_text, id, has_text) { return false }
  suspects.add(id)
  if @label_users.get(id) is some(users) { suspects.add_all(users) }
  true
}

// Returns true if the set changed.
fn set_member(edit ids: Set<Id>, id: Id, is_member: Bool) -> Bool {
  if is_member { ids.add(id) } else { ids.swap_remove(id) }
}

fn Memory.judge(edit self, tree: Tree, suspects: Set<Id>) -> Findings {
  var findings = Findings {}
  for id in suspects.keys().sorted() {
    fault = @naming_fault(tree, id)
    before = if fault is some(found) { @unnamed.put(id, found) } else { @unnamed.swap_remove(id) }
    findings.compare(before, fault)
  }

  fault = @focus_fault(tree)
  findings.compare(replace(edit @stranded, fault), fault)
  findings
}

fn Findings.compare(edit self, before: Fault?, after: Fault?) {
  if before == after { return }
  if before is some(fault) { @ended.push(fault) }
  if after is some(fault) { @began.push(fault) }
}
