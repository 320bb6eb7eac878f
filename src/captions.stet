// Follows a tree through its batches, and remembers what each node's own text gives. A text is
// gone through once for each time that the capture gives it, or never while it's a field's value.
import ./capture { Change, Id, Node }
import ./names { is_caption_withheld, own_words }
import ./rules { has_own_text, has_own_words, is_field }
import ./scene { Scene, touches }
import ./tree { Tree }

// What some text gives to a name. Where there's a choice, words count for more.
pub type Wording = withheld | words

pub fn is_at_least(wording: Wording?, least: Wording) -> Bool {
  wording == :words or wording == least
}

pub spec fn own_wording(node: Node) -> Wording? {
  if has_own_words(node) { :words } else if has_own_text(node) { :withheld } else { none }
}

pub type Captions { known: Map<Id, Wording?>, pub readonly scene: ProofOnly<Scene> }
  claim every id: Id {
    is_fresh(@known, @scene, id) and is_known(@known, @scene, id)
  }

// An entry goes by its node's text alone, so it outlasts a change of role.
spec fn is_fresh(known: Map<Id, Wording?>, scene: Scene, id: Id) -> Bool {
  entry = known.get(id) else return true
  scene.nodes.get(id) is some(node) and entry == own_wording(Node { ..node, role: :text })
}

spec fn is_known(known: Map<Id, Wording?>, scene: Scene, id: Id) -> Bool {
  if scene.nodes.get(id) is some(node) { known.has(id) or is_field(node.role) } else { true }
}

pub fn Captions.new(tree: Tree) -> Captions {
  claim identical(result.scene, tree.scene)

  var known = Map<Id, Wording?>()
  fill(edit known, tree, tree.nodes.keys())
  Captions { known, scene: tree.scene }
}

// The tree has just accepted the batch.
pub fn Captions.follow(edit self, tree: Tree, batch: [Change]) {
  proved require identical(tree.scene, @scene.after(batch))
  claim identical(@scene, tree.scene)

  for done, change in batch {
    invariant every id: Id { is_fresh(@known, @scene.after(batch[..done]), id) }
    invariant every id: Id { is_known(@known, @scene, id) or touches(batch[..done], id) }

    if change.text_target() is some(id) { _ = @known.swap_remove(id) }
  }

  proof @scene.untouched_stay(batch)
  fill(edit @known, tree, batch.filter_map(change => change.target()))
  @scene = tree.scene
}

pub fn Captions.wording(self, node: Node) -> Wording? {
  proved require @scene.nodes.get(node.id) == node
  claim result == own_wording(node)

  if node.role.kind == :field { none } else { try @known.get(node.id) }
}

fn fill(edit known: Map<Id, Wording?>, tree: Tree, ids: [Id]) {
  proved require every id: Id {
    is_fresh(known, tree.scene, id) and (is_known(known, tree.scene, id) or ids.has(id))
  }

  claim every id: Id {
    is_fresh(known, tree.scene, id) and is_known(known, tree.scene, id)
  }

  for done, id in ids {
    invariant every other: Id {
      is_fresh(known, tree.scene, other)
        and (is_known(known, tree.scene, other) or (ids.has(other) and not ids[..done].has(other)))
    }

    node = tree.nodes.get(id) else continue
    if node.role.kind != :field and not known.has(id) { known[id] = read_wording(node) }
  }
}

fn read_wording(node: Node) -> Wording? {
  claim result == own_wording(node)

  if is_caption_withheld(node) { return :withheld }
  if own_words(node).is_empty() { none } else { :words }
}
