// Follows a tree through its batches, and keeps track of its faults and its unchecked names.
//
// The LiveTree knows the fault of the focus, and can say whether any one node has a name. This
// keeps the verdict on every node's name, and only judges again the *suspects*: the nodes whose
// names a batch could have changed.
part proofs/audit

import ./capture { Capture, Change, Id, Node }
import ./faults { Fault }
import ./inner_texts { Need, Rewording }
import ./label_watch { LabelWatch }
import ./live_tree { Effects, LiveTree, is_unaffected, needs_name }
import ./rules { had_withheld_name, has_fault, has_withheld_name, is_faulty }
import ./scene { Scene, is_valid }
import ./tree { Rejection, Tree }

// What a batch did to the faults.
pub data Findings { ended: List<Fault> = [], began: List<Fault> = [] }

pub type Audit { pub readonly live: LiveTree, names: NameVerdicts }
  claim every id: Id { @names.is_settled(@live.tree.scene, id) }
  // After any run of batches, it knows of every fault in the tree, and of nothing else.
  claim every fault: Fault { @has(fault) == has_fault(@live.tree.scene, fault) }
  claim every id: Id {
    @is_unchecked(id) or not has_withheld_name(@live.tree.scene, id)
  }

type NameVerdicts {
  unnamed: Map<Id, Fault> = Map(),
  unchecked: Set<Id> = Set(),  // the nodes that have had a withheld name
  labels: LabelWatch = LabelWatch(),
}

spec fn Audit.has(self, fault: Fault) -> Bool {
  if fault is :unnamed(id, _) {
    @names.unnamed.get(id) == fault
  } else {
    @live.focus_fault == fault
  }
}

// At some moment so far, the node needed a name and had a withheld one.
pub spec fn Audit.is_unchecked(self, id: Id) -> Bool { @names.unchecked.has(id) }

pub fn Audit.new(take tree: Tree) -> Audit {
  claim identical(result.live.tree, tree)
  claim every id: Id { result.is_unchecked(id) == has_withheld_name(tree.scene, id) }
  claim never panics
  claim terminates

  live = LiveTree(tree)
  var names = NameVerdicts {}
  _ = names.judge_all(live, live.tree.nodes.keys())
  Audit { live, names }
}

pub fn Audit.apply(edit self, batch: [Change]) -> Findings fails Rejection {
  spec before = old @live.tree.scene
  spec after = before.after(batch)

  // A rejected batch changes neither the tree nor its faults.
  claim if fails { identical(self, old self) }
  claim succeeds == before.accepts(batch)
  claim if succeeds { identical(@live.tree.scene, after) }

  // A fault begins or ends at just the batch that makes it appear or go away.
  claim if succeeds {
    every fault: Fault {
      result.began.has(fault) == (has_fault(after, fault) and not has_fault(before, fault))
        and result.ended.has(fault) == (has_fault(before, fault) and not has_fault(after, fault))
    }
  }

  claim if succeeds {
    every id: Id {
      @is_unchecked(id) == ((old self).is_unchecked(id) or has_withheld_name(after, id))
    }
  }

  claim if succeeds and not is_faulty(before) { result.began.is_empty() == not is_faulty(after) }
  claim never panics
  claim terminates

  earlier_focus_fault = @live.focus_fault
  effects = @live.apply(batch)
  suspects = @names.find_suspects(effects, proof_only(before), @live.tree.scene)
  var findings = @names.judge_all(@live, suspects.keys().sorted())
  findings.compare(earlier_focus_fault, @live.focus_fault)
  prove if findings.began.first() is some(fault) {
    findings.began.has(fault) and has_fault(after, fault)
  }

  findings
}

// Lists the unnamed controls and dialogs by id, and then any fault of the focus.
pub fn Audit.faults(self) -> List<Fault> {
  claim every fault: Fault { result.has(fault) == has_fault(@live.tree.scene, fault) }
  claim result.is_empty() == not is_faulty(@live.tree.scene)
  claim never panics
  claim terminates

  var found = @names.faults()
  if @live.focus_fault is some(fault) { found.push(fault) }
  prove if found.first() is some(fault) { found.has(fault) and has_fault(@live.tree.scene, fault) }
  found
}

// Lists by id the visible controls and open dialogs whose name has been withheld at any moment so
// far.
pub fn Audit.unchecked(self) -> List<Id> {
  claim every id: Id { result.has(id) == @is_unchecked(id) }

  @names.unchecked.keys().sorted()
}

// If no moment has a fault, this has the nodes whose names couldn't be checked.
pub type Search = faulty(moment: Size) | faultless(unchecked: List<Id>)

// A rejected batch doesn't make a faulty moment, since it leaves nothing in the tree to show.
pub fn first_faulty_moment(capture: Capture) -> Search {
  spec last = capture.batches.size
  claim succeeds == is_valid(capture.snapshot)
  claim if succeeds {
    match result {
      :faulty(moment) => rules.is_first_faulty(capture, moment)
      :faultless(unchecked) => rules.is_faultless_before(capture, last + 1)
        and every id: Id { unchecked.has(id) == had_withheld_name(capture, last, id) }
    }
  }

  claim never panics
  claim terminates

  var audit = Audit(Tree(capture.snapshot))
  if not audit.faults().is_empty() { return :faulty(0) }
  for index, batch in capture.batches {
    invariant identical(audit.live.tree.scene, Scene.at(capture, index))
      and rules.is_faultless_before(capture, index + 1)
    invariant every id: Id {
      audit.is_unchecked(id) == had_withheld_name(capture, index, id)
    }

    findings = audit.apply(batch) catch _ { continue }
    if not findings.began.is_empty() { return :faulty(index + 1) }
  }

  :faultless(audit.unchecked())
}

// ## Judging names

fn NameVerdicts.faults(self) -> List<Fault> {
  proved require @is_well_filed()
  claim every fault: Fault { result.has(fault) == is_listed(@unnamed, fault) }

  @unnamed.keys().sorted().map(id => @unnamed[id])
}

// The suspects are the nodes that the batch affected, those whose inner text it reworded, and those
// that were waiting on one of these as a label.
fn NameVerdicts.find_suspects(
  edit self,
  take effects: Effects,
  before: ProofOnly<Scene>,
  after: ProofOnly<Scene>,
) -> Set<Id> {
  proved require before.is_tree(), after.is_tree(), effects.cover(before, after)
  proved require every id: Id { @is_settled(before, id) }
  claim identical(self, NameVerdicts { ..old self, labels: @labels })
  claim every id: Id { result.has(id) or @is_settled(after, id) }

  spec all = effects
  Effects { nodes, rewordings } = take effects
  var suspects = nodes
  for done, change in rewordings {
    invariant identical(self, NameVerdicts { ..old self, labels: @labels })
    invariant every id: Id {
      suspects.has(id)
        or (not all.nodes.has(id)
          and sleeps_through((old self).labels, @labels, rewordings[..done], id))
    }

    suspects.add(change.id)
    @labels.wake(change, edit suspects)
  }

  prove every id: Id {
    if not suspects.has(id) { @is_settled(after, id) }
  } by {
    stays_settled(old self, self, before, after, all, id)
  }

  suspects
}

// The findings are in the order of the suspects.
fn NameVerdicts.judge_all(edit self, live: LiveTree, suspects: [Id]) -> Findings {
  proved require @is_well_filed(),
    every id: Id { suspects.has(id) or @is_settled(live.tree.scene, id) }
  claim every id: Id { @is_settled(live.tree.scene, id) }
  claim every id: Id {
    @unchecked.has(id) == ((old @unchecked).has(id) or has_withheld_name(live.tree.scene, id))
  }

  claim result.tell(old @unnamed, @unnamed)

  var findings = Findings {}
  for done, id in suspects {
    invariant every other: Id {
      if suspects[..done].has(other) or not suspects.has(other) {
        @is_settled(live.tree.scene, other)
      } else {
        @unnamed.get(other) == (old @unnamed).get(other)
      }
    }

    invariant every other: Id {
      @unchecked.has(other)
        == ((old @unchecked).has(other)
          or (suspects[..done].has(other) and has_withheld_name(live.tree.scene, other)))
    }

    invariant findings.tell(old @unnamed, @unnamed)

    earlier = @unnamed.get(id)
    @judge(live, id)
    findings.compare(earlier, @unnamed.get(id))
  }

  findings
}

fn NameVerdicts.judge(edit self, live: LiveTree, id: Id) {
  spec scene = live.tree.scene
  claim every other: Id {
    if other == id or (old self).is_settled(scene, other) { @is_settled(scene, other) }
  }

  claim every other: Id {
    other == id or @unnamed.get(other) == (old @unnamed).get(other)
  }

  claim every other: Id {
    @unchecked.has(other)
      == ((old @unchecked).has(other) or (other == id and has_withheld_name(scene, id)))
  }

  _ = @unnamed.swap_remove(id)
  node = live.tree.nodes.get(id) else return
  if not live.needs_name(node) { return }
  if not live.has_name(node) {
    @unnamed[id] = :unnamed(id, node.role)
  } else if not @unchecked.has(id) and not live.has_spoken_name(node) {
    @unchecked.add(id)
  }

  @labels.watch(live, node, @need(id))
}

// Returns what a node's name has to keep, for there to be nothing new to say of it. A node is only
// listed as unchecked once, so after that it may gain and lose words without being judged again.
fn NameVerdicts.need(self, id: Id) -> Need {
  if @unchecked.has(id) { :any_text } else { :words }
}

fn Findings.compare(edit self, before: Fault?, after: Fault?) {
  claim every fault: Fault {
    @began.has(fault) == ((old @began).has(fault) or (after == fault and before != fault))
      and @ended.has(fault) == ((old @ended).has(fault) or (before == fault and after != fault))
  }

  if before == after { return }
  if before is some(fault) { @ended.push(fault) }
  if after is some(fault) { @began.push(fault) }
}
