import ./capture { Snapshot, State }
import ./model
import ./samples { disabled, hidden, hidden_modal, modal, text }
import ./stories

// A dialog has a focused field, which is labeled by a group outside it.
const form = Snapshot {
  root: 1,
  focus: 3,
  nodes: [
    Node { id: 1, role: :window, children: [2, 4] },
    Node { id: 2, role: :dialog, children: [3] },
    Node { id: 3, role: :text_field, labels: [4] },
    Node { id: 4, role: :group, children: [5] },
    text(5, "Email"),
  ],
}

fn faults_after(batch: [Change]) -> List<Fault> {
  var audit = Audit(Tree(form))
  audit.apply(batch).began
}

test "each way to strand focus is found" {
  expect faults_after([:remove(3), :set(2, :children([]))]) == [:stranded(3, :missing)]
  expect faults_after([:set(2, :state(hidden))]) == [:stranded(3, :hidden)]
  expect faults_after([:set(3, :state(disabled))]) == [:stranded(3, :disabled)]
  expect faults_after([:focus(1)]) == [:stranded(1, :not_focusable)]
}

test "focus that's moved on in the same batch isn't stranded" {
  expect faults_after([:set(2, :state(hidden)), :focus(none)]) == []
  expect faults_after([:focus(99), :focus(2), :set(2, :state(State { is_focusable: true }))]) == []
}

test "a control loses its name when something happens to its label" {
  unnamed: List<Fault> = [:unnamed(3, :text_field)]
  expect faults_after([:set(5, :content(:shown(" ")))]) == unnamed
  expect faults_after([:set(5, :state(hidden))]) == unnamed
  expect faults_after([:remove(4), :set(1, :children([2, 5]))]) == unnamed
  expect faults_after([:set(4, :state(hidden))]) == []
}

test "a hidden control only needs a name once it's shown" {
  var audit = Audit(Tree(form))
  expect audit.apply([:focus(none), :set(2, :state(hidden)), :set(3, :labels([]))]) == Findings {}
  expect audit.apply([:set(2, :state(State {}))]) == Findings { began: [:unnamed(3, :text_field)] }
  expect audit.apply([:set(3, :labels([5]))]) == Findings { ended: [:unnamed(3, :text_field)] }
}

test "an open dialog needs a title or a label, whatever text is inside it" {
  unnamed: List<Fault> = [:unnamed(2, :dialog)]
  opening = Change.set(2, :state(modal))
  expect faults_after([opening]) == unnamed
  expect faults_after([opening, :set(1, :children([2])), :set(2, :children([3, 4]))]) == unnamed
  expect faults_after([opening, :set(2, :content(each(:shown("Log in"), :withheld)))]) == []
  expect faults_after([opening, :set(2, :labels([4]))]) == []
}

test "only an open dialog needs a name" {
  expect faults_after([:set(2, :state(hidden_modal)), :focus(none)]) == []
  expect faults_after([:set(2, :state(modal)), :set(2, :role(:group))]) == []
}

test "focus has to be on or inside the active dialog, and the other reasons come first" {
  opening: List<Change> = [:set(2, :state(modal)), :set(2, :labels([4]))]
  leaving: List<Change> = [:set(2, :children([])), :set(1, :children([2, 3, 4]))]
  expect faults_after(opening + [:focus(none)]) == [:no_focus(2)]
  expect faults_after(opening + leaving) == [:stranded(3, :outside(2))]
  expect faults_after(opening + [:focus(5)]) == [:stranded(5, :not_focusable)]
  expect faults_after(opening + [:set(2, :state(State { ..modal, is_focusable: true })), :focus(2)])
    == []
}

test "at every moment, the faults and what became of them are the model's" (seed: u64) {
  for capture in stories.captures(seed, 50) {
    moments = model.moments(capture)
    expected = moments.map(model.faults)
    expect first_faulty_moment(capture)
      == match expected.find_where(faults => not faults.is_empty()) {
        some(moment) => Search.faulty(moment)
        none => :faultless(model.withheld_names(moments))
      }

    var audit = Audit(Tree(capture.snapshot))
    expect audit.faults() == expected[0]
    for i, batch in capture.batches {
      findings = audit.apply(batch) catch _ { Findings {} }
      expect audit.faults() == expected[i + 1]
      expect findings.began == expected[i + 1].filter(fault => not expected[i].has(fault))
      expect findings.ended == expected[i].filter(fault => not expected[i + 1].has(fault))
    }
  }
}

test "a name is noted once its last words are gone, whichever label had them" {
  var audit = Audit(Tree(form))
  _ = audit.apply([:set(3, :labels([4, 1])), :set(1, :content(:withheld))])
  _ = audit.apply([:set(5, :content(:withheld)), :set(1, :content(:shown("Log in")))])
  expect audit.unchecked() == []

  _ = audit.apply([:set(1, :content(each(:withheld, :shown(""))))])
  expect audit.unchecked() == [3]

  _ = audit.apply([:set(5, :content(:shown("Email")))])
  expect audit.unchecked() == [3]
  expect audit.apply([:set(5, :state(hidden)), :set(1, :content(:shown("")))]).began
    == [:unnamed(3, :text_field)]
}

test "at every moment, the withheld names so far and the faults are the model's" (seed: u64) {
  for capture in stories.secretive_captures(seed, 30) {
    moments = model.moments(capture)
    var audit = Audit(Tree(capture.snapshot))
    for moment, now in moments {
      if capture.batches.get(moment - 1) is some(batch) {
        _ = audit.apply(batch) catch _ {}
      }

      expect audit.unchecked() == model.withheld_names(moments[..=moment])
      expect audit.faults() == model.faults(now)
    }
  }
}

test "whichever texts are withheld, no moment gains a fault" (seed: u64) {
  for capture in stories.captures(seed, 50) {
    withheld = model.retyped(capture, stories.some_ids(seed), :withheld)
    var before = Audit(Tree(capture.snapshot)), after = Audit(Tree(withheld.snapshot))
    expect after.faults().all(fault => before.faults().has(fault))
    for i, batch in capture.batches {
      _ = before.apply(batch) catch _ { continue }
      _ = after.apply(withheld.batches[i])
      expect after.faults().all(fault => before.faults().has(fault))
    }
  }
}
