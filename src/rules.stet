// When a node has a name, and what counts as a fault, for claims to use. These look at one scene
// afresh, and share nothing with the code but the splitting of a text into words.
part proofs/rules

import ./capture { Capture, Id, Node, Role }
import ./faults { Fault, Stranding }
import ./names { audible_words }
import ./scene { Scene }
import ./tracer { BadReturn }

pub spec fn is_container(role: Role) -> Bool { role is :window | :dialog | :group | :list }

pub spec fn is_field(role: Role) -> Bool {
  role is :text_field | :password_field | :combo_box | :slider
}

pub spec fn is_control(role: Role) -> Bool {
  is_field(role) or role is :button | :link | :checkbox | :radio_button | :menu_item | :tab
}

pub spec fn is_marked_hidden(scene: Scene, id: Id) -> Bool {
  scene.nodes.get(id) is some(node) and node.state.is_hidden
}

pub spec fn is_hidden(scene: Scene, id: Id) -> Bool {
  decreases scene.depth(id) else 0

  is_marked_hidden(scene, id) or (scene.step_up(id) is some(parent) and is_hidden(scene, parent))
}

// ## Dialogs

pub spec fn is_open_dialog(scene: Scene, id: Id) -> Bool {
  scene.nodes.get(id) is some(node)
    and node.role == :dialog
    and node.state.is_modal
    and not is_hidden(scene, id)
}

// With the scenes swapped, this says that the dialog closes.
pub spec fn opens(before: Scene, after: Scene, id: Id) -> Bool {
  is_open_dialog(after, id) and not is_open_dialog(before, id)
}

pub spec fn active_dialog(scene: Scene) -> Id? {
  opaque

  claim if result is some(id) { is_open_dialog(scene, id) }

  scene.subtree(scene.root).filter(id => is_open_dialog(scene, id)).last()
}

// While a dialog is active, all that's outside it is out of reach.
pub spec fn is_in_reach(scene: Scene, id: Id) -> Bool {
  opaque

  if active_dialog(scene) is some(dialog) { scene.is_within(id, dialog) } else { true }
}

// ## Names

// Text that was withheld counts, since it may have had words. A field's value never does.
pub spec fn has_own_text(node: Node) -> Bool {
  opaque

  not is_field(node.role) and match node.content {
    :shown(text) => not audible_words(text).is_empty()
    :withheld => true
  }
}

// The node has text, or so does something visible inside it that isn't in a field.
pub spec fn has_inner_text(scene: Scene, id: Id) -> Bool {
  decreases scene.nodes.size() - (scene.depth(id) else 0)

  node = scene.nodes.get(id) else return false
  if is_field(node.role) { return false }
  has_own_text(node) or any child: Id {
    scene.step_up(child) == id
      and not is_marked_hidden(scene, child)
      and has_inner_text(scene, child)
  }
}

pub spec fn has_name(scene: Scene, node: Node) -> Bool {
  (any label in node.labels { has_inner_text(scene, label) })
    or if is_container(node.role) { has_own_text(node) } else { has_inner_text(scene, node.id) }
}

// These three are like those above, but text that was withheld doesn't count.
pub spec fn has_own_words(node: Node) -> Bool { has_own_text(node) and node.content != :withheld }

pub spec fn has_inner_words(scene: Scene, id: Id) -> Bool {
  decreases scene.nodes.size() - (scene.depth(id) else 0)

  node = scene.nodes.get(id) else return false
  if is_field(node.role) { return false }
  has_own_words(node) or any child: Id {
    scene.step_up(child) == id
      and not is_marked_hidden(scene, child)
      and has_inner_words(scene, child)
  }
}

pub spec fn has_spoken_name(scene: Scene, node: Node) -> Bool {
  (any label in node.labels { has_inner_words(scene, label) })
    or if is_container(node.role) { has_own_words(node) } else { has_inner_words(scene, node.id) }
}

pub proof fn spoken_name_is_name(scene: Scene, node: Node) {
  claim if has_spoken_name(scene, node) { has_name(scene, node) }

  prove every id: Id {
    if has_inner_words(scene, id) { has_inner_text(scene, id) }
  } by {
    inner_words_are_text(scene, id)
  }
}

// It's a visible control or an open dialog, and would be unnamed but for text that was withheld.
pub spec fn has_withheld_name(scene: Scene, id: Id) -> Bool {
  opaque

  scene.nodes.get(id) is some(node)
    and (is_control(node.role) or is_open_dialog(scene, id))
    and not is_hidden(scene, id)
    and has_name(scene, node)
    and not has_spoken_name(scene, node)
}

// It has one at some moment up to `last`.
pub spec fn had_withheld_name(capture: Capture, last: Int, id: Id) -> Bool {
  decreases max(last + 1, 0)

  last >= 0
    and (has_withheld_name(Scene.at(capture, last), id) or had_withheld_name(capture, last - 1, id))
}

// ## Faults

pub spec fn is_unnamed(scene: Scene, id: Id) -> Bool {
  scene.nodes.get(id) is some(node)
    and (is_control(node.role) or is_open_dialog(scene, id))
    and not is_hidden(scene, id)
    and not has_name(scene, node)
}

// The first reason that this node shouldn't have focus, if there's any.
pub spec fn stranding(scene: Scene, id: Id) -> Stranding? {
  node = scene.nodes.get(id) else return :missing
  if is_hidden(scene, id) { return :hidden }
  if node.state.is_disabled { return :disabled }
  if not is_control(node.role) and not node.state.is_focusable { return :not_focusable }
  if is_in_reach(scene, id) { none } else { :outside(try active_dialog(scene)) }
}

pub spec fn has_fault(scene: Scene, fault: Fault) -> Bool {
  match fault {
    :unnamed(id, role) => is_unnamed(scene, id) and scene.nodes.get(id)?.role == role
    :stranded(id, why) => scene.focus == id and stranding(scene, id) == why
    :no_focus(dialog) => scene.focus is none and active_dialog(scene) == dialog
  }
}

pub spec fn has_no_new_fault(before: Scene, after: Scene) -> Bool {
  opaque

  every fault: Fault {
    if has_fault(after, fault) { has_fault(before, fault) }
  }
}

pub spec fn is_faulty(scene: Scene) -> Bool {
  any fault: Fault { has_fault(scene, fault) }
}

pub spec fn is_faultless_before(capture: Capture, end: Int) -> Bool {
  every moment in 0..end { not is_faulty(Scene.at(capture, moment)) }
}

pub spec fn is_first_faulty(capture: Capture, moment: Int) -> Bool {
  0 <= moment <= capture.batches.size
    and is_faulty(Scene.at(capture, moment))
    and is_faultless_before(capture, moment)
}

// A saved snapshot is like its moment, and so it has the same active dialog and faults.
pub proof fn like_scenes_have_same_faults(saved: Scene, original: Scene) {
  require original.is_tree(), saved.is_like(original)
  claim every fault: Fault { has_fault(saved, fault) == has_fault(original, fault) }
  claim active_dialog(saved) == active_dialog(original)

  saved.is_tree_like(original)

  // Neither has a fault that the other lacks.
  more_text_adds_no_fault(saved, original)
  more_text_adds_no_fault(original, saved)
  active_is_same(original, saved)
}

// Where no node is modal, dialogs keep nothing out of reach, and give no fault.
pub proof fn only_modal_nodes_matter(scene: Scene) {
  require every id: Id { scene.nodes.get(id)?.state.is_modal != true }
  claim every id: Id { not is_open_dialog(scene, id) and is_in_reach(scene, id) }
  claim every id: Id {
    not has_fault(scene, :no_focus(id)) and not has_fault(scene, :unnamed(id, :dialog))
  }
}

// ## Returns

// The verdict on a dialog that has this opener, and has just closed.
pub spec fn bad_return(scene: Scene, opener: Id?) -> BadReturn? {
  if opener is some(id) and scene.focus != id and stranding(scene, id) is none {
    :not_returned(id)
  } else if scene.focus is none {
    :dropped
  } else {
    none
  }
}

// The opener of a dialog that's open at this moment, if it has one.
pub spec fn opener(capture: Capture, moment: Int, dialog: Id) -> Id? {
  decreases max(moment, 0)

  if moment <= 0 or not is_open_dialog(Scene.at(capture, moment), dialog) { return none }
  before = Scene.at(capture, moment - 1)
  if is_open_dialog(before, dialog) { opener(capture, moment - 1, dialog) } else { before.focus }
}

pub spec fn has_bad_return(capture: Capture, moment: Int) -> Bool {
  now = Scene.at(capture, moment)
  any dialog: Id {
    opens(now, Scene.at(capture, moment - 1), dialog)
      and bad_return(now, opener(capture, moment - 1, dialog)) is not none
  }
}

pub spec fn returns_well_until(capture: Capture, last: Int) -> Bool {
  every moment in 1..=last { not has_bad_return(capture, moment) }
}
