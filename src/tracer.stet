// Follows a tree through its batches, and tells what becomes of its dialogs and its focus. It only
// looks at the names that it's asked for, so it takes no time for the users of a label.
import ./capture { Change, Id, Node }
import ./faults { Fault }
import ./live_names { LiveNames }
import ./live_tree { LiveTree }
import ./names { Name }
import ./rules { has_fault, is_open_dialog }
import ./scene { Scene }
import ./tree { Rejection, Tree }

// What went wrong with the focus as a dialog closed.
pub type BadReturn = not_returned(opener: Id) | dropped

pub data Closing { dialog: Id, bad_return: BadReturn? }

// Where the focus is, and its fault if it has one.
pub data Whereabouts { focus: Id?, fault: Fault? }

// They have the scene's focus, and the same fault for it that `check` finds, or none.
pub spec fn Whereabouts.are_true(self, scene: Scene) -> Bool {
  @focus == scene.focus and every fault: Fault {
    (@fault == fault) == (has_fault(scene, fault) and fault is not :unnamed(_, _))
  }
}

// What's new at one moment. The dialogs are in order of id.
pub data Events { closed: List<Closing> = [], opened: List<Id> = [], focus: Whereabouts? = none }

pub type Tracer {
  pub readonly live: LiveTree,
  names: LiveNames,
  open: Set<Id>,                      // the open dialogs
  pub readonly openers: Map<Id, Id>,  // the opener of each that has one
}
  claim every id: Id { @open.has(id) == is_open_dialog(@live.tree.scene, id) }

pub fn Tracer.new(take tree: Tree) -> Tracer {
  claim identical(result.live.tree, tree) and result.openers.is_empty()
  claim terminates

  live = LiveTree(tree, keeps_words: true)
  names = LiveNames(live.tree, live.own_texts)
  open = Set.of(live.tree.nodes.keys().filter(id => live.is_open_dialog(id)))
  Tracer { live, names, open, openers: Map() }
}

// At moment 0, everything is new.
pub fn Tracer.first_events(self) -> Events {
  claim result.closed.is_empty()
  claim every id: Id {
    result.opened.has(id) == is_open_dialog(@live.tree.scene, id)
  }

  claim result.focus == @whereabouts()

  Events { opened: @open.keys().sorted(), focus: @whereabouts() }
}

pub fn Tracer.whereabouts(self) -> Whereabouts {
  claim result.are_true(@live.tree.scene)
  claim if result.focus is some(id) and result.fault is none { @live.tree.nodes.has(id) } by {
    if result.focus is some(id) {
      prove not has_fault(@live.tree.scene, :stranded(id, :missing))
    }
  }

  Whereabouts { focus: @live.tree.focus, fault: @live.focus_fault }
}

pub fn Tracer.apply(edit self, batch: [Change]) -> Events fails Rejection {
  spec before = old @live.tree.scene
  spec after = before.after(batch)

  claim if fails { identical(self, old self) }
  claim succeeds == before.accepts(batch)
  claim if succeeds { identical(@live.tree.scene, after) }

  // It tells where the focus is just if that or its fault has changed.
  claim if succeeds {
    result.focus == if @whereabouts() == (old self).whereabouts() { none } else { @whereabouts() }
  }

  // It tells of just the dialogs that opened or closed, and judges each return by the rules.
  claim if succeeds {
    every id: Id {
      result.opened.has(id) == rules.opens(before, after, id)
        and (any closing in result.closed { closing.dialog == id })
          == rules.opens(after, before, id)
    }
  }

  claim if succeeds {
    every closing in result.closed {
      closing.bad_return == rules.bad_return(after, (old @openers).get(closing.dialog))
    }
  }

  claim if succeeds {
    every id: Id {
      @openers.get(id)
        == if rules.opens(before, after, id) {
          before.focus
        } else if rules.opens(after, before, id) {
          none
        } else {
          (old @openers).get(id)
        }
    }
  }

  claim terminates

  earlier = @whereabouts()
  effects = @live.apply(batch)
  @names.follow(@live.tree, @live.own_texts, batch)
  (opened, closing) = update_open(edit @open, @live, effects.nodes)

  var closed = List<Closing>()
  for dialog in closing {
    closed.push(Closing { dialog, bad_return: judge_return(edit @live, @openers.get(dialog)) })
  }

  set_openers(edit @openers, closing, none)
  set_openers(edit @openers, opened, earlier.focus)

  now = @whereabouts()
  Events { closed, opened, focus: if now == earlier { none } else { now } }
}

// Returns the dialogs that have opened, and those that have closed, each in order of id.
fn update_open(edit open: Set<Id>, live: LiveTree, affected: Set<Id>) -> (List<Id>, List<Id>) {
  proved require every id: Id {
    affected.has(id) or open.has(id) == is_open_dialog(live.tree.scene, id)
  }

  claim every id: Id {
    open.has(id) == is_open_dialog(live.tree.scene, id)
      and result.0.has(id) == (open.has(id) and not (old open).has(id))
      and result.1.has(id) == ((old open).has(id) and not open.has(id))
  }

  var opened = List<Id>(), closed = List<Id>()
  for id in affected {
    invariant every other: Id {
      open.has(other)
          == (if _rest.has(other) {
            (old open).has(other)
          } else {
            is_open_dialog(live.tree.scene, other)
          })
        and opened.has(other) == (open.has(other) and not (old open).has(other))
        and closed.has(other) == ((old open).has(other) and not open.has(other))
    }

    if live.is_open_dialog(id) {
      if open.add(id) { opened.push(id) }
    } else if open.swap_remove(id) {
      closed.push(id)
    }
  }

  (opened.sorted(), closed.sorted())
}

fn set_openers(edit openers: Map<Id, Id>, dialogs: [Id], opener: Id?) {
  claim every id: Id {
    openers.get(id) == if dialogs.has(id) { opener } else { (old openers).get(id) }
  }

  for done, dialog in dialogs {
    invariant every id: Id {
      openers.get(id) == if dialogs[..done].has(id) { opener } else { (old openers).get(id) }
    }

    if opener is some(id) { openers[dialog] = id } else { _ = openers.swap_remove(dialog) }
  }
}

fn judge_return(edit live: LiveTree, opener: Id?) -> BadReturn? {
  claim identical(live.tree, old live.tree)
  claim result == rules.bad_return(live.tree.scene, opener)

  // Giving the focus back is never blamed, and leaving it nowhere always is.
  claim if opener is not none and live.tree.focus == opener { result is none }
  claim if live.tree.focus is none { result is not none }

  if opener is some(id) and live.tree.focus != id and live.stranding(id) is none {
    return :not_returned(id)
  }

  if live.tree.focus is none { :dropped } else { none }
}

pub fn Tracer.name(self, node: Node) -> Name {
  proved require @live.tree.nodes.get(node.id) == node
  claim terminates

  if not @live.has_name(node) { return :unnamed }
  words = @names.words(@live.tree, @live.own_texts, node)
  if words.is_empty() { :withheld } else { :spoken(words) }
}
