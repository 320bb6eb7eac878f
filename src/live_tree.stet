// A tree that's followed through its batches, with what `check`, `focus` and `save` all ask of it:
// what's hidden, which nodes have names, and whether the focus is where it should be.
//
// Working those out again after every batch would take minutes on a long capture of a large window.
// So each part remembers its answers, and looks again only where a batch could have changed them.
import ./capture { Change, Id, Node, targets }
import ./dialogs { Dialogs }
import ./faults { Fault, Stranding }
import ./inner_texts { InnerTexts, Need, Rewording, gives, has_all_rewordings }
import ./own_texts { OwnTexts, own_wording }
import ./rules { has_fault, is_container, is_hidden }
import ./scene { Scene }
import ./touched { Touched }
import ./tree { Rejection, Tree }
import ./visibility { Visibility, may_need_name }

pub type LiveTree {
  pub readonly tree: Tree,
  pub readonly own_texts: OwnTexts,
  inner_texts: InnerTexts,
  visibility: Visibility,
  dialogs: Dialogs,
  pub readonly focus_fault: Fault?,
}
  claim identical(@own_texts.scene, @tree.scene) and identical(@inner_texts.scene, @tree.scene)
  claim identical(@visibility.scene, @tree.scene) and identical(@dialogs.scene, @tree.scene)
  claim is_focus_fault(@focus_fault, @tree.scene)

// It's the scene's one fault of the focus, or none if there isn't one.
pub spec fn is_focus_fault(found: Fault?, scene: Scene) -> Bool {
  every fault: Fault {
    (found == fault) == (has_fault(scene, fault) and fault is not :unnamed(_, _))
  }
}

// Where a batch made a difference. `nodes` has those that it touched, and the controls and the
// modal dialogs that it hid or showed.
pub data Effects { nodes: Set<Id>, rewordings: List<Rewording> }

pub spec fn Effects.cover(self, before: Scene, after: Scene) -> Bool {
  has_all_rewordings(@rewordings, before, after)
    and every id: Id { @nodes.has(id) or is_unaffected(before, after, id) }
}

pub spec fn is_unaffected(before: Scene, after: Scene, id: Id) -> Bool {
  after.nodes.get(id) == before.nodes.get(id)
    and (not may_need_name(after, id) or is_hidden(after, id) == is_hidden(before, id))
}

// With `keeps_words`, `own_texts` can give the words of each text.
pub fn LiveTree.new(take tree: Tree, keeps_words: Bool = false) -> LiveTree {
  claim identical(result.tree, tree)
  claim never panics
  claim terminates

  touched = Touched.all(tree)
  own_texts = OwnTexts(tree, keeps_words)
  inner_texts = InnerTexts(tree, own_texts, touched)
  visibility = Visibility(tree, touched)
  var dialogs = Dialogs(tree)
  focus_fault = find_focus_fault(tree, visibility, edit dialogs)
  LiveTree { tree, own_texts, inner_texts, visibility, dialogs, focus_fault }
}

pub fn LiveTree.apply(edit self, batch: [Change]) -> Effects fails Rejection {
  spec before = old @tree.scene
  claim if fails { identical(self, old self) }
  claim succeeds == before.accepts(batch)
  claim if succeeds { identical(@tree.scene, before.after(batch)) }
  claim if succeeds { result.cover(before, @tree.scene) }
  claim never panics
  claim terminates

  moved = @tree.apply(batch)
  var ids = targets(batch)
  ids.extend(moved)
  proof before.untouched_stay(batch)
  touched = Touched(@tree, ids)
  prove touched.lead_from(before)

  @dialogs.follow(@tree, batch, moved)
  @own_texts.follow(@tree, batch)
  rewordings = @inner_texts.follow(@tree, @own_texts, touched)
  flipped = @visibility.follow(@tree, touched)
  @focus_fault = find_focus_fault(@tree, @visibility, edit @dialogs)

  var nodes = touched.into_ids()
  nodes.extend(flipped)
  Effects { nodes, rewordings }
}

pub fn LiveTree.is_open_dialog(self, id: Id) -> Bool {
  claim result == rules.is_open_dialog(@tree.scene, id)

  @tree.nodes.get(id) is some(node) and node.is_modal_dialog() and not @visibility.is_hidden(id)
}

// ## Names

// Returns true for a visible control or an open dialog.
pub fn LiveTree.needs_name(self, node: Node) -> Bool {
  claim result == needs_name(@tree.scene, node)

  node.may_need_name() and not @visibility.is_hidden(node.id)
}

pub spec fn needs_name(scene: Scene, node: Node) -> Bool {
  node.may_need_name() and not is_hidden(scene, node.id)
}

// A name that's withheld counts.
pub fn LiveTree.has_name(self, node: Node) -> Bool {
  proved require @tree.nodes.get(node.id) == node
  claim result == rules.has_name(@tree.scene, node)

  // No arrangement of label links can make this hang.
  claim terminates

  @names_itself(node, :any_text) or node.labels.any(label => @gives(label, :any_text))
}

pub fn LiveTree.has_spoken_name(self, node: Node) -> Bool {
  proved require @tree.nodes.get(node.id) == node
  claim result == rules.has_spoken_name(@tree.scene, node)

  @names_itself(node, :words) or node.labels.any(label => @gives(label, :words))
}

// Returns true if the node's name would meet the need even with no labels.
pub fn LiveTree.names_itself(self, node: Node, need: Need) -> Bool {
  proved require @tree.nodes.get(node.id) == node
  claim result == names_itself(@tree.scene, node, need)

  if node.role.kind == :container {
    need.is_met_by(@own_texts.wording(node))
  } else {
    @gives(node.id, need)
  }
}

pub spec fn names_itself(scene: Scene, node: Node, need: Need) -> Bool {
  if is_container(node.role) {
    need.is_met_by(own_wording(node))
  } else {
    gives(scene, node.id, need)
  }
}

// Returns true if the node's inner text meets the need.
pub fn LiveTree.gives(self, id: Id, need: Need) -> Bool {
  claim result == gives(@tree.scene, id, need)

  @inner_texts.gives(id, need)
}

// ## Focus

// Returns why focus would be stranded on this node, if it would.
pub fn LiveTree.stranding(edit self, id: Id) -> Stranding? {
  claim result == rules.stranding(@tree.scene, id) and identical(@tree, old @tree)
  claim terminates

  find_stranding(@tree, @visibility, edit @dialogs, id)
}

fn find_focus_fault(tree: Tree, visibility: Visibility, edit dialogs: Dialogs) -> Fault? {
  proved require identical(visibility.scene, tree.scene), identical(dialogs.scene, tree.scene)
  claim is_focus_fault(result, tree.scene) and identical(dialogs.scene, tree.scene)

  id = tree.focus else return :no_focus(try dialogs.active)
  :stranded(id, try find_stranding(tree, visibility, edit dialogs, id))
}

fn find_stranding(tree: Tree, visibility: Visibility, edit dialogs: Dialogs, id: Id) -> Stranding? {
  proved require identical(visibility.scene, tree.scene), identical(dialogs.scene, tree.scene)
  claim result == rules.stranding(tree.scene, id) and identical(dialogs.scene, tree.scene)

  node = tree.nodes.get(id) else return :missing
  if visibility.is_hidden(id) { return :hidden }
  if node.state.is_disabled { return :disabled }
  if not node.role.is_control() and not node.state.is_focusable { return :not_focusable }
  :outside(try dialogs.blocker(tree, id))
}
