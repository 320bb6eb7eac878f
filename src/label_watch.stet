// Remembers which nodes' names hang on which labels, so that a change to a label's text only brings
// up the nodes that it could make a difference to.
import ./capture { Id, Node }
import ./inner_texts { Need, Rewording, gives }
import ./live_tree { LiveTree, names_itself }
import ./rules
import ./scene { Scene }

// `users` has the nodes that are waiting for each rewording, and some that no longer need to.
pub type LabelWatch { users: Map<Rewording, Set<Id>> }

pub fn LabelWatch.new() -> LabelWatch { LabelWatch { users: Map() } }

pub spec fn LabelWatch.waits(self, user: Id, change: Rewording) -> Bool {
  @users.get(change) is some(users) and users.has(user)
}

pub spec fn LabelWatch.includes(self, other: LabelWatch) -> Bool {
  every user: Id {
    every change: Rewording {
      if other.waits(user, change) { @waits(user, change) }
    }
  }
}

// The node's name meets the need, and no label can end that without waking the node. Or it has no
// name at all, and no label can give it one without waking it.
pub spec fn LabelWatch.guards(self, scene: Scene, node: Node, need: Need) -> Bool {
  names_itself(scene, node, need)
    or (any label in node.labels {
      gives(scene, label, need) and @waits(node.id, Rewording { id: label, need })
    })
    or (not names_itself(scene, node, :any_text) and every label in node.labels {
      not gives(scene, label, :any_text)
        and @waits(node.id, Rewording { id: label, need: :any_text })
    })
}

// Has the node wait for its name to stop meeting the need, or if it's unnamed, to be given a name.
// One label that meets the need is enough to wait on, whatever becomes of the others meanwhile.
pub fn LabelWatch.watch(edit self, live: LiveTree, node: Node, need: Need) {
  proved require live.tree.nodes.get(node.id) == node
  proved require need == :any_text
    or rules.has_spoken_name(live.tree.scene, node)
    or not rules.has_name(live.tree.scene, node)
  claim @guards(live.tree.scene, node, need) and @includes(old self)

  if live.names_itself(node, need) { return }
  if node.labels.first_where(label => live.gives(label, need)) is some(source) {
    @add(node.id, [source], need)
  } else {
    @add(node.id, node.labels, :any_text)
  }
}

fn LabelWatch.add(edit self, user: Id, labels: [Id], need: Need) {
  claim every label in labels { @waits(user, Rewording { id: label, need }) }
  claim @includes(old self)

  for label in labels {
    @users.get_or_insert(Rewording { id: label, need }, Set()).add(user)
  }
}

// Adds the nodes that were waiting for this to `woken`, and forgets that they were.
pub fn LabelWatch.wake(edit self, change: Rewording, edit woken: Set<Id>) {
  claim every user: Id {
    woken.has(user) == ((old woken).has(user) or (old self).waits(user, change))
  }

  claim every user: Id {
    every other: Rewording {
      other == change or @waits(user, other) == (old self).waits(user, other)
    }
  }

  if @users.swap_remove(change) is some(users) { woken.add_all(users) }
}
