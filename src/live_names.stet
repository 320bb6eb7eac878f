// Follows a tree through its batches, so as to give the words of any one name at any moment.
//
// names.stet has the rules, but names a whole tree at once, which is too slow to do after every
// batch. Here each node leads its parent to where its words are, so a name takes time for its links
// and its length, and not for the silent nodes among or around its words.
import ./capture { Change, Id, Node, mentions, targets }
import ./leads { Leads }
import ./names { own_words }
import ./tree { Tree }

// `captions` has each node's own words, with a space after each. A text is split into them once for
// each time that the capture gives it, or never while it's a field's value.
pub type LiveNames { captions: Map<Id, Text>, leads: Leads }

pub fn LiveNames.new(tree: Tree) -> LiveNames {
  claim terminates

  var names = LiveNames { captions: Map(), leads: Leads() }
  ids = tree.nodes.keys()
  names.catch_up(tree, ids, ids)
  names
}

// The tree has just accepted the batch.
pub fn LiveNames.follow(edit self, tree: Tree, batch: [Change]) {
  claim terminates

  for change in batch {
    if change.text_target() is some(id) { _ = @captions.swap_remove(id) }
  }

  @catch_up(tree, targets(batch).keys(), mentions(batch))
}

// Returns "" if the name has no words, as when it's withheld or the node is unnamed.
pub fn LiveNames.words(self, tree: Tree, node: Node) -> Text {
  // No arrangement of label links can make this hang.
  claim terminates

  var text = ""
  for label in node.labels {
    if tree.nodes.get(label) is some(source) { @add_inner_words(tree, source, edit text) }
  }

  if text.is_empty() {
    if node.role.kind != :container {
      @add_inner_words(tree, node, edit text)
    } else if @captions.get(node.id) is some(title) {
      text += title
    }
  }

  text.trim_suffix(" ")
}

fn LiveNames.add_inner_words(self, tree: Tree, node: Node, edit text: Text) {
  first = @source_of(node) else return
  var pending: List<Id> = [first]
  for _ in 0..=tree.nodes.size {
    id = pending.pop() else return
    if @captions.get(id) is some(caption) { text += caption }
    pending.extend(@leads.goals(id).reversed())
  }

  panic("a walk down a tree meets no node twice")
}

// Returns the deepest node that has all of this one's inner words, if there are any.
fn LiveNames.source_of(self, node: Node) -> Id? {
  if node.role.kind == :field { return none }
  if has_own_words(@captions, node) or @leads.count(node.id) > 1 {
    node.id
  } else {
    @leads.last_goal(node.id)
  }
}

fn has_own_words(captions: Map<Id, Text>, node: Node) -> Bool {
  node.role.kind != :field and captions.get(node.id) is some(caption) and not caption.is_empty()
}

fn LiveNames.catch_up(edit self, tree: Tree, changed: [Id], mentioned: [Id]) {
  for id in changed {
    node = tree.nodes.get(id) else continue
    if node.role.kind == :field or @captions.has(id) { continue }
    words = own_words(node)
    @captions[id] = if words.is_empty() { "" } else { words.join(" ") + " " }
  }

  order = @leads.unsettle(tree, mentioned, node => has_own_words(@captions, node))
  for id in reverse order {
    node = tree.node(id)
    @leads.set(tree, id, if node.state.is_hidden { none } else { @source_of(node) })
  }
}
