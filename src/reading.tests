import ./capture { Id, Snapshot, State }
import ./model
import ./stories

fn order(snapshot: Snapshot) -> List<Id> {
  var ids = List<Id>()
  each_stop(Tree(snapshot), (node, _) => ids.push(node.id))
  ids
}

test "the order follows the children, and skips what's hidden, silent or already read" {
  nodes: List<Node> = [
    Node { id: 1, role: :group, children: [7, 2, 4, 9] },
    Node { id: 2, role: :dialog, state: State { is_hidden: true }, children: [3] },
    Node { id: 3, role: :button, content: :shown("OK") },
    Node { id: 4, role: :heading, children: [5, 6] },
    Node { id: 5, role: :text, content: :shown("See") },
    Node { id: 6, role: :link, content: :shown("this") },
    Node { id: 7, role: :button },
    Node { id: 9, role: :image },
  ]
  expect order(Snapshot { root: 1, nodes }) == [7, 4, 6]
}

test "the order is the model's" (seed: u64) {
  for now in stories.captures(seed).flat_map(model.moments) {
    expect order(now) == model.reading_order(now)
  }
}
