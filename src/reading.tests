import ./audit { Audit }
import ./capture { Id, Snapshot, State }
import ./model
import ./samples { hidden, modal, text }
import ./stories

fn order(snapshot: Snapshot) -> List<Id> {
  var ids = List<Id>()
  each_stop(Tree(snapshot), (node, _) => ids.push(node.id))
  ids
}

test "the order follows the children, and skips what's hidden, silent or already read" {
  nodes: List<Node> = [
    Node { id: 1, role: :group, children: [7, 2, 4, 9] },
    Node { id: 2, role: :dialog, state: hidden, children: [3] },
    Node { id: 3, role: :button, content: :shown("OK") },
    Node { id: 4, role: :heading, children: [5, 6] },
    text(5, "See"),
    Node { id: 6, role: :link, content: :shown("this") },
    Node { id: 7, role: :button },
    Node { id: 9, role: :image },
  ]
  expect order(Snapshot { root: 1, nodes }) == [7, 4, 6]
}

test "the active dialog is read part by part, even with no name and inside a button" {
  nodes: List<Node> = [
    Node { id: 1, role: :button, children: [2, 5] },
    Node { id: 2, role: :dialog, state: modal, children: [3, 4] },
    text(3, "Sure?"),
    Node { id: 4, role: :button },
    Node { id: 5, role: :link },
  ]
  expect order(Snapshot { root: 1, nodes }) == [2, 3, 4]
}

test "the order is the model's" (seed: u64) {
  for now in stories.captures(seed).flat_map(model.moments) {
    expect order(now) == model.reading_order(now)
  }
}

fn read_as_unnamed(snapshot: Snapshot) -> List<Id> {
  var ids = List<Id>()
  each_stop(Tree(snapshot), (node, name) => if name == :unnamed { ids.push(node.id) })
  ids.sorted()
}

fn reported_as_unnamed(snapshot: Snapshot) -> List<Id> {
  Audit(Tree(snapshot))
    .faults()
    .filter_map(fault => if fault is :unnamed(id, _) { id } else { none })
}

test "of the nodes in reach, read and check call the same ones unnamed" (seed: u64) {
  for now in stories.captures(seed).flat_map(model.moments) {
    expect read_as_unnamed(now)
      == reported_as_unnamed(now).filter(id => model.in_reach(now).has(id))
  }
}

test "read and check agree on any text, as a caption, a label or a child" (words: Text) {
  nodes: List<Node> = [
    Node { id: 1, role: :window, children: [2, 3, 4] },
    Node { id: 2, role: :button, content: :shown(words) },
    Node { id: 3, role: :text_field, labels: [5] },
    Node { id: 4, role: :link, children: [5] },
    text(5, words),
  ]
  snapshot = Snapshot { root: 1, nodes }
  expect read_as_unnamed(snapshot) == reported_as_unnamed(snapshot)
}
