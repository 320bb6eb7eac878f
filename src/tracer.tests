import ./capture { Snapshot, State }
import ./model
import ./samples { disabled, hidden_modal, modal }
import ./stories

// The button 2 has focus. The closed dialogs 3 and 5 hold the buttons 4 and 6.
const window = Snapshot {
  root: 1,
  focus: 2,
  nodes: [
    Node { id: 1, role: :window, children: [2, 3, 5] },
    Node { id: 2, role: :button },
    Node { id: 3, role: :dialog, state: hidden_modal, children: [4] },
    Node { id: 4, role: :button },
    Node { id: 5, role: :dialog, state: hidden_modal, children: [6] },
    Node { id: 6, role: :button },
  ],
}

// Returns the verdict on each dialog that these batches close.
fn returns(batches: List<List<Change>>) -> List<BadReturn?> {
  var tracer = Tracer(Tree(window)), verdicts = List<BadReturn?>()
  for batch in batches {
    verdicts += tracer.apply(batch).closed.map(closing => closing.bad_return)
  }

  verdicts
}

const open_3: List<Change> = [:set(3, :state(modal)), :focus(4)]
const open_5: List<Change> = [:set(5, :state(modal)), :focus(6)]
const close_3 = Change.set(3, :state(hidden_modal))
const close_5 = Change.set(5, :state(hidden_modal))

test "focus has to go back to the opener" {
  expect returns([open_3, [close_3, :focus(2)]]) == [none]
  expect returns([open_3, [close_3, :focus(each(Id(4), 99))]]) == [some(:not_returned(2))]
  expect returns([open_3, [close_3, :focus(none)], [:focus(2)]]) == [some(:not_returned(2))]
}

test "with no opener that can take it, focus only mustn't be dropped" {
  spoiling = each(Change.focus(none), :focus(99), :set(2, :state(disabled)))
  expect returns([[spoiling], open_3, [close_3, :focus(1)]]) == [none]
  expect returns([[spoiling], open_3, [close_3, :focus(none)]]) == [some(:dropped)]
}

test "focus needn't go back to an opener that's behind another dialog" {
  expect returns([open_3, open_5 + [close_3], [close_5, :focus(2)]]) == [none, none]
}

test "a dialog gets a new opener each time that it opens, but not within a batch" {
  reopening: List<Change> = [close_3] + open_3
  expect returns([open_3, reopening, [close_3]]) == [some(:not_returned(2))]
  expect returns([open_3, [close_3, :focus(none)], open_3, [close_3, :focus(none)]])
    == [some(:not_returned(2)), some(:dropped)]
}

test "at every moment, the events and the names are the model's" (seed: u64) {
  for capture in stories.captures(seed, 50) {
    moments = model.moments(capture)
    var tracer = Tracer(Tree(capture.snapshot))
    expect tracer.first_events() == model.events(moments, 0)
    for i, batch in capture.batches {
      events = tracer.apply(batch) catch _ { Events {} }
      expect events == model.events(moments, i + 1)
      for node in moments[i + 1].nodes {
        expect tracer.name(node) == model.name(moments[i + 1], node)
      }
    }
  }
}
