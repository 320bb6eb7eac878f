// Follows a tree through its batches, and tells what becomes of its dialogs and its focus.
import ./audit { Audit, Fault }
import ./capture { Change, Id, Node }
import ./live_names { LiveNames }
import ./names { Name }
import ./rules { has_fault, is_open_dialog }
import ./scene { Scene }
import ./tree { Rejection, Tree }

// What went wrong with the focus as a dialog closed.
pub type BadReturn = not_returned(opener: Id) | dropped

pub data Closing { dialog: Id, bad_return: BadReturn? }

// Where the focus is, and its fault if it has one.
pub data Whereabouts { focus: Id?, fault: Fault? }

// They have the scene's focus, and the same fault for it that `check` finds, or none.
pub spec fn Whereabouts.are_true(self, scene: Scene) -> Bool {
  @focus == scene.focus and every fault: Fault {
    (@fault == fault) == (has_fault(scene, fault) and fault is not :unnamed(_, _))
  }
}

// What's new at one moment. The dialogs are in order of id.
pub data Events { closed: List<Closing> = [], opened: List<Id> = [], focus: Whereabouts? = none }

// `openers` has the opener of each open dialog that has one.
pub type Tracer { pub readonly audit: Audit, pub readonly openers: Map<Id, Id>, names: LiveNames }

pub fn Tracer.new(take tree: Tree) -> Tracer {
  claim identical(result.audit.tree, tree) and result.openers.is_empty()
  claim terminates

  audit = Audit(tree, keeps_words: true)
  names = LiveNames(audit.tree, audit.own_texts)
  Tracer { audit, openers: Map(), names }
}

// At moment 0, everything is new.
pub fn Tracer.first_events(self) -> Events {
  claim result.closed.is_empty()
  claim every id: Id {
    result.opened.has(id) == is_open_dialog(@audit.tree.scene, id)
  }

  claim result.focus == @whereabouts()

  Events { opened: @audit.open_dialogs(), focus: @whereabouts() }
}

pub fn Tracer.whereabouts(self) -> Whereabouts {
  claim result.are_true(@audit.tree.scene)

  Whereabouts { focus: @audit.tree.focus, fault: @audit.focus_fault() }
}

pub fn Tracer.apply(edit self, batch: [Change]) -> Events fails Rejection {
  spec before = old @audit.tree.scene
  spec after = before.after(batch)

  claim if fails { identical(self, old self) }
  claim succeeds == before.accepts(batch)
  claim if succeeds { identical(@audit.tree.scene, after) }

  // It tells where the focus is just if that or its fault has changed.
  claim if succeeds {
    result.focus == if @whereabouts() == (old self).whereabouts() { none } else { @whereabouts() }
  }

  // It tells of just the dialogs that opened or closed, and judges each return by the rules.
  claim if succeeds {
    every id: Id {
      result.opened.has(id) == rules.opens(before, after, id)
        and (any closing in result.closed { closing.dialog == id })
          == rules.opens(after, before, id)
    }
  }

  claim if succeeds {
    every closing in result.closed {
      closing.bad_return == rules.bad_return(after, (old @openers).get(closing.dialog))
    }
  }

  claim if succeeds {
    every id: Id {
      @openers.get(id)
        == if rules.opens(before, after, id) {
          before.focus
        } else if rules.opens(after, before, id) {
          none
        } else {
          (old @openers).get(id)
        }
    }
  }

  claim terminates

  earlier = @whereabouts()
  findings = @audit.apply(batch)
  @names.follow(@audit.tree, @audit.own_texts, batch)

  var closed = List<Closing>()
  for dialog in findings.closed {
    closed.push(Closing { dialog, bad_return: judge_return(edit @audit, @openers.get(dialog)) })
  }

  set_openers(edit @openers, findings.closed, none)
  set_openers(edit @openers, findings.opened, earlier.focus)

  now = @whereabouts()
  Events { closed, opened: findings.opened, focus: if now == earlier { none } else { now } }
}

fn set_openers(edit openers: Map<Id, Id>, dialogs: [Id], opener: Id?) {
  claim every id: Id {
    openers.get(id) == if dialogs.has(id) { opener } else { (old openers).get(id) }
  }

  for done, dialog in dialogs {
    invariant every id: Id {
      openers.get(id) == if dialogs[..done].has(id) { opener } else { (old openers).get(id) }
    }

    if opener is some(id) { openers[dialog] = id } else { _ = openers.swap_remove(dialog) }
  }
}

fn judge_return(edit audit: Audit, opener: Id?) -> BadReturn? {
  claim identical(audit.tree, old audit.tree)
  claim result == rules.bad_return(audit.tree.scene, opener)

  // Giving the focus back is never blamed, and leaving it nowhere always is.
  claim if opener is not none and audit.tree.focus == opener { result is none }
  claim if audit.tree.focus is none { result is not none }

  if opener is some(id) and audit.tree.focus != id and audit.stranding(id) is none {
    return :not_returned(id)
  }

  if audit.tree.focus is none { :dropped } else { none }
}

pub fn Tracer.name(self, node: Node) -> Name {
  proved require @audit.tree.nodes.get(node.id) == node
  claim terminates

  if not @audit.has_name(node) { return :unnamed }
  words = @names.words(@audit.tree, @audit.own_texts, node)
  if words.is_empty() { :withheld } else { :spoken(words) }
}
