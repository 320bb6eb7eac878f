// Follows a tree through its batches, and keeps track of which dialog is active.
//
// Each node that isn't marked as hidden leads its parent to the last modal dialog that it shows. So
// a batch only has to be followed up to the root from the nodes that it mentions.
part proofs/dialogs

import ./ancestry { Enclosure, has_only_moved }
import ./capture { Change, Id, Node, mentions }
import ./leads { Lead, Leads, is_last_goal }
import ./rules { active_dialog, is_hidden, is_in_reach, is_open_dialog }
import ./scene { Scene }
import ./tree { Tree }

pub type Dialogs {
  pub readonly active: Id?,
  leads: Leads,
  enclosure: Enclosure,
  pub readonly scene: ProofOnly<Scene>,
}
  claim @active == active_dialog(@scene)
  claim @scene.is_tree() and identical(@enclosure.scene, @scene)
  claim every id: Id {
    lead_fits(@leads.by_child, @scene, id) and is_placed(@leads.by_child, @scene, id)
  }

pub fn Dialogs.new(tree: Tree) -> Dialogs {
  claim identical(result.scene, tree.scene)
  claim terminates

  var leads = Leads()
  modal = tree.nodes.filter_map((id, node) => if node.is_modal_dialog() { id } else { none })
  prove every id: Id { modal.has(id) or lead_fits(leads.by_child, tree.scene, id) } by {
    if tree.nodes.get(id) is some(node) { no_goal_among(leads.by_child, node.children) }
  }

  active = catch_up(edit leads, tree, modal)
  Dialogs { active, leads, enclosure: Enclosure(tree), scene: tree.scene }
}

// The tree has just accepted the batch, which gave the nodes in `moved` a new parent.
pub fn Dialogs.follow(edit self, tree: Tree, batch: [Change], moved: [Id]) {
  proved require identical(tree.scene, @scene.after(batch)),
    has_only_moved(@scene, tree.scene, moved)
  claim identical(@scene, tree.scene)
  claim terminates

  mentioned = mentions(batch)
  prove every id: Id {
    if not mentioned.has(id) {
      lead_fits(@leads.by_child, tree.scene, id) and is_placed(@leads.by_child, tree.scene, id)
    }
  } by {
    unmentioned_fits(@leads.by_child, @scene, batch, id)
  }

  @active = catch_up(edit @leads, tree, mentioned)
  @enclosure.follow(tree, moved)
  @scene = tree.scene
}

// Returns the active dialog, if the node is neither that nor inside it.
pub fn Dialogs.blocker(edit self, tree: Tree, id: Id) -> Id? {
  proved require identical(@scene, tree.scene), tree.nodes.has(id)
  claim result == if is_in_reach(tree.scene, id) { none } else { active_dialog(tree.scene) }
  claim identical(@scene, tree.scene)
  claim terminates

  dialog = try @active
  if @enclosure.is_within(tree, id, dialog) { none } else { dialog }
}

// Returns the active dialog.
fn catch_up(edit leads: Leads, tree: Tree, mentioned: [Id]) -> Id? {
  proved require every id: Id {
    mentioned.has(id)
      or (lead_fits(leads.by_child, tree.scene, id) and is_placed(leads.by_child, tree.scene, id))
  }

  claim every id: Id {
    lead_fits(leads.by_child, tree.scene, id) and is_placed(leads.by_child, tree.scene, id)
  }

  claim result == active_dialog(tree.scene)

  order = leads.unsettle(tree, mentioned, node => node.is_modal_dialog())
  prove every id: Id {
    if not order.has(id) { lead_fits(leads.by_child, tree.scene, id) }
  } by {
    if tree.nodes.get(id) is some(node) {
      if mentioned.has(id) {
        last_goal_is_right(leads.by_child, tree.scene, node, none)
      } else {
        same_goals_among(old leads.by_child, leads.by_child, node.children)
      }
    }
  }

  for left, id in reverse order {
    invariant every other: Id {
      lead_fits(leads.by_child, tree.scene, other) or order[..left].has(other)
    }

    spec before = leads.by_child
    leads.set(tree, id, last_dialog(leads, tree, id))
    proof tree.scene.depth_follows_parent(id)
    prove every other: Id {
      if tree.scene.parent(id) != other {
        dialog_verdict(leads.by_child, tree.scene, other)
          == dialog_verdict(before, tree.scene, other)
      }
    } by {
      if tree.nodes.get(other) is some(node) {
        prove not tree.scene.lists(other, id)
        same_goals_among(before, leads.by_child, node.children)
      }
    }
  }

  proof verdict_is_right(leads.by_child, tree.scene, tree.root)
  last_dialog(leads, tree, tree.root)
}

// What's inside a node comes after it.
fn last_dialog(leads: Leads, tree: Tree, id: Id) -> Id? {
  proved require tree.nodes.has(id),
    every other: Id { is_placed(leads.by_child, tree.scene, other) }
  claim result == dialog_verdict(leads.by_child, tree.scene, id)

  node = tree.node(id)
  if node.state.is_hidden { return none }
  inner = leads.last_goal(id)
  proof last_goal_is_right(leads.by_child, tree.scene, node, inner)
  inner else if node.is_modal_dialog() { id } else { none }
}
