// Follows a tree through its batches, and remembers the words of each node's own text. A text is
// split once for each time that the capture gives it, or never while it's a field's value.
import ./capture { Change, Id, Node }
import ./names { is_own_text_withheld, own_words }
import ./rules { has_own_text, has_own_words, is_field }
import ./scene { Scene, touches }
import ./tree { Tree }

// What some text gives to a name. Where there's a choice, words count for more.
pub type Wording = withheld | words

pub spec fn own_wording(node: Node) -> Wording? {
  if has_own_words(node) { :words } else if has_own_text(node) { :withheld } else { none }
}

// Each word has a space after it.
data OwnText { wording: Wording?, words: Text = "" }

// Only what prints names needs the words themselves, and keeping them would slow the rest down.
pub type OwnTexts {
  known: Map<Id, OwnText>,
  keeps_words: Bool,
  pub readonly scene: ProofOnly<Scene>,
}
  claim every id: Id {
    is_fresh(@known, @scene, id) and is_known(@known, @scene, id)
  }

// An entry goes by its node's text alone, so it outlasts a change of role.
spec fn is_fresh(known: Map<Id, OwnText>, scene: Scene, id: Id) -> Bool {
  entry = known.get(id) else return true
  scene.nodes.get(id) is some(node) and entry.wording == own_wording(Node { ..node, role: :text })
}

spec fn is_known(known: Map<Id, OwnText>, scene: Scene, id: Id) -> Bool {
  if scene.nodes.get(id) is some(node) { known.has(id) or is_field(node.role) } else { true }
}

pub fn OwnTexts.new(tree: Tree, keeps_words: Bool) -> OwnTexts {
  claim identical(result.scene, tree.scene)

  var known = Map<Id, OwnText>()
  fill(edit known, tree, tree.nodes.keys(), keeps_words)
  OwnTexts { known, keeps_words, scene: tree.scene }
}

// The tree has just accepted the batch.
pub fn OwnTexts.follow(edit self, tree: Tree, batch: [Change]) {
  proved require identical(tree.scene, @scene.after(batch))
  claim identical(@scene, tree.scene)

  for done, change in batch {
    invariant every id: Id { is_fresh(@known, @scene.after(batch[..done]), id) }
    invariant every id: Id { is_known(@known, @scene, id) or touches(batch[..done], id) }

    if change.text_target() is some(id) { _ = @known.swap_remove(id) }
  }

  proof @scene.untouched_stay(batch)
  fill(edit @known, tree, batch.filter_map(change => change.target()), @keeps_words)
  @scene = tree.scene
}

pub fn OwnTexts.wording(self, node: Node) -> Wording? {
  claim if @scene.nodes.get(node.id) == node { result == own_wording(node) }

  if node.role.kind == :field { none } else { (try @known.get(node.id)).wording }
}

// Returns the own words of a node that isn't a field, with a space after each.
pub fn OwnTexts.words(self, id: Id) -> Str {
  require @keeps_words

  own = @known.get(id) else return ""
  own.words
}

fn fill(edit known: Map<Id, OwnText>, tree: Tree, ids: [Id], keeps_words: Bool) {
  proved require every id: Id {
    is_fresh(known, tree.scene, id) and (is_known(known, tree.scene, id) or ids.has(id))
  }

  claim every id: Id {
    is_fresh(known, tree.scene, id) and is_known(known, tree.scene, id)
  }

  for done, id in ids {
    invariant every other: Id {
      is_fresh(known, tree.scene, other)
        and (is_known(known, tree.scene, other) or (ids.has(other) and not ids[..done].has(other)))
    }

    node = tree.nodes.get(id) else continue
    if node.role.kind != :field and not known.has(id) { known[id] = split(node, keeps_words) }
  }
}

fn split(node: Node, keeps_words: Bool) -> OwnText {
  claim result.wording == own_wording(node)

  if is_own_text_withheld(node) { return OwnText { wording: :withheld } }
  words = own_words(node)
  if words.is_empty() { return OwnText { wording: none } }
  if not keeps_words { return OwnText { wording: :words } }
  OwnText { wording: :words, words: words.join(" ") + " " }
}
