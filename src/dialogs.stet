// Follows a tree through its batches, and keeps track of which dialog is active.
//
// Each node that isn't marked as hidden leads its parent to the last modal dialog that it shows. So
// a batch only has to be followed up to the root from the nodes that it mentions.
import ./ancestry { Enclosure }
import ./capture { Change, Id, Node, mentions }
import ./leads { Leads }
import ./rules { active_dialog, is_in_reach }
import ./scene { Scene }
import ./tree { Tree }

pub type Dialogs {
  pub readonly active: Id?,
  leads: Leads,
  enclosure: Enclosure,
  pub readonly scene: ProofOnly<Scene>,
}
  claim @active == active_dialog(@scene)

pub fn Dialogs.new(tree: Tree) -> Dialogs {
  claim identical(result.scene, tree.scene)
  claim terminates

  var leads = Leads()
  modal = tree.nodes.filter_map((id, node) => if node.is_modal_dialog() { id } else { none })
  active = catch_up(edit leads, tree, modal)
  Dialogs { active, leads, enclosure: Enclosure(tree), scene: tree.scene }
}

// The tree has just accepted the batch, which gave the nodes in `moved` a new parent.
pub fn Dialogs.follow(edit self, tree: Tree, batch: [Change], moved: [Id]) {
  proved require identical(tree.scene, @scene.after(batch))
  claim identical(@scene, tree.scene)
  claim terminates

  @active = catch_up(edit @leads, tree, mentions(batch))
  @enclosure.follow(tree, moved)
  @scene = tree.scene
}

// Returns the active dialog, if the node is neither that nor inside it.
pub fn Dialogs.blocker(edit self, tree: Tree, id: Id) -> Id? {
  proved require identical(@scene, tree.scene), tree.nodes.has(id)
  claim result == if is_in_reach(tree.scene, id) { none } else { active_dialog(tree.scene) }
  claim identical(@scene, tree.scene)
  claim terminates

  dialog = try @active
  if @enclosure.is_within(tree, id, dialog) { none } else { dialog }
}

// Returns the active dialog.
fn catch_up(edit leads: Leads, tree: Tree, mentioned: [Id]) -> Id? {
  order = leads.unsettle(tree, mentioned, node => node.is_modal_dialog())
  for id in reverse order { leads.set(tree, id, last_dialog(leads, tree.node(id))) }
  last_dialog(leads, tree.node(tree.root))
}

// What's inside a node comes after it.
fn last_dialog(leads: Leads, node: Node) -> Id? {
  if node.state.is_hidden { return none }
  leads.last_goal(node.id) else if node.is_modal_dialog() { node.id } else { none }
}
