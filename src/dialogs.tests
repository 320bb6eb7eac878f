import ./capture { Snapshot, State }
import ./model
import ./samples { hidden, modal }
import ./stories

// The dialog 9 holds the dialog 3, and the group 5 holds the dialog 4.
const stack = Snapshot {
  root: 1,
  nodes: [
    Node { id: 1, role: :window, children: [9, 5] },
    Node { id: 9, role: :dialog, state: modal, children: [3] },
    Node { id: 3, role: :dialog, state: modal },
    Node { id: 5, role: :group, children: [4] },
    Node { id: 4, role: :dialog, state: modal },
  ],
}

fn active_after(batch: [Change]) -> Id? {
  var tree = Tree(stack), dialogs = Dialogs(tree)
  moved = tree.apply(batch)
  dialogs.follow(tree, batch, moved)
  dialogs.active
}

test "the active dialog is the open one that comes last in the tree" {
  expect active_after([]) == 4
  expect active_after([:set(1, :children([5, 9]))]) == 3
  expect active_after([:set(5, :state(hidden))]) == 3
  expect active_after([:set(4, :role(:group)), :set(3, :state(State {}))]) == 9
  expect active_after([:remove(4), :set(5, :children([]))]) == 3
  expect active_after([:set(1, :state(hidden))]) is none
}

test "at every moment, the active dialog and what's outside it are the model's" (seed: u64) {
  for capture in stories.captures(seed, 50) {
    moments = model.moments(capture)
    expected = moments.map(model.active_dialog)
    var tree = Tree(capture.snapshot), dialogs = Dialogs(tree)
    expect dialogs.active == expected[0]
    for i, batch in capture.batches {
      moved = tree.apply(batch) catch _ { continue }
      dialogs.follow(tree, batch, moved)
      expect dialogs.active == expected[i + 1] and Dialogs(tree).active == expected[i + 1]

      in_reach = model.in_reach(moments[i + 1])
      for id, _ in tree.nodes {
        expect dialogs.blocker(tree, id) == if in_reach.has(id) { none } else { expected[i + 1] }
      }
    }
  }
}
