// Follows a tree through its batches, so as to give the words of any one name at any moment.
//
// names.stet has the rules, but names a whole tree at once, which is too slow to do after every
// batch. Here each node leads its parent to where its words are, so a name takes time for its links
// and its length, and not for the silent nodes among or around its words.
import ./capture { Change, Id, Node, mentions }
import ./leads { Leads }
import ./own_texts { OwnTexts }
import ./tree { Tree }

pub type LiveNames { leads: Leads }

pub fn LiveNames.new(tree: Tree, own_texts: OwnTexts) -> LiveNames {
  claim terminates

  var names = LiveNames { leads: Leads() }
  names.catch_up(tree, own_texts, tree.nodes.keys())
  names
}

// The tree has just accepted the batch.
pub fn LiveNames.follow(edit self, tree: Tree, own_texts: OwnTexts, batch: [Change]) {
  claim terminates

  @catch_up(tree, own_texts, mentions(batch))
}

// Returns "" if the name has no words, as when it's withheld or the node is unnamed.
pub fn LiveNames.words(self, tree: Tree, own_texts: OwnTexts, node: Node) -> Text {
  // No arrangement of label links can make this hang.
  claim terminates

  var text = ""
  for label in node.labels {
    if tree.nodes.get(label) is some(source) {
      @add_inner_words(tree, own_texts, source, edit text)
    }
  }

  if text.is_empty() {
    if node.role.kind == :container {
      text += own_texts.words(node.id)
    } else {
      @add_inner_words(tree, own_texts, node, edit text)
    }
  }

  text.trim_suffix(" ")
}

fn LiveNames.add_inner_words(self, tree: Tree, own_texts: OwnTexts, node: Node, edit text: Text) {
  first = @source_of(own_texts, node) else return
  var pending: List<Id> = [first]
  for _ in 0..=tree.nodes.size {
    id = pending.pop() else return
    text += own_texts.words(id)
    pending.extend(@leads.goals(id).reversed())
  }

  panic("a walk down a tree meets no node twice")
}

// Returns the deepest node that has all of this one's inner words, if there are any.
fn LiveNames.source_of(self, own_texts: OwnTexts, node: Node) -> Id? {
  if node.role.kind == :field { return none }
  if own_texts.wording(node) == :words or @leads.count(node.id) > 1 {
    node.id
  } else {
    @leads.last_goal(node.id)
  }
}

fn LiveNames.catch_up(edit self, tree: Tree, own_texts: OwnTexts, mentioned: [Id]) {
  order = @leads.unsettle(tree, mentioned, node => own_texts.wording(node) == :words)
  for id in reverse order {
    node = tree.node(id)
    @leads.set(tree, id, if node.state.is_hidden { none } else { @source_of(own_texts, node) })
  }
}
