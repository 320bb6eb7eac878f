import ./model
import ./stories

// 1 holds 2 and 4, and 2 holds 3.
const form = Snapshot {
  root: 1,
  focus: 3,
  nodes: [
    Node { id: 1, role: :window, children: [2, 4] },
    Node { id: 2, role: :group, children: [3] },
    Node { id: 3, role: :button },
    Node { id: 4, role: :text },
  ],
}

fn rejection(batch: [Change]) -> Rejection? {
  var tree = Tree(form)
  tree.apply(batch) catch reason {
    before = Tree(form)
    expect (tree.root, tree.focus) == (before.root, before.focus)
    expect tree.nodes == before.nodes and tree.parents == before.parents
    return reason
  }

  none
}

test "each way to break the tree is rejected" {
  expect rejection([:focus(4), :remove(9)]) == :unknown_node(9)
  expect rejection([:set(9, :role(:link))]) == :unknown_node(9)
  expect rejection([:remove(1)]) == :missing_root(1)
  expect rejection([:set(3, :children([1]))]) == :root_is_child(3)
  expect rejection([:set(3, :children([9]))]) == :missing_child(3, 9)
  expect rejection([:remove(3)]) == :missing_child(2, 3)
  expect rejection([:set(4, :children([3]))]) == :listed_twice(3)
  expect rejection([:set(2, :children([3, 3]))]) == :listed_twice(3)
  expect rejection([:put(Node { id: 9, role: :text })]) == :detached(9)
  expect rejection([:set(1, :children([4])), :remove(2)]) == :detached(3)
  expect rejection([:set(1, :children([4])), :set(3, :children([2]))]) == :cycle(2)
  expect rejection([:put(Node { id: 9, role: :group, children: [9] })]) == :cycle(9)
}

test "a batch may pass through states that aren't trees" {
  // A child is listed, changed and focused before it exists.
  late = Node { id: 9, role: :link }
  expect rejection([:set(3, :children([9])), :set(9, :labels([4])), :focus(9), :put(late)]) is none

  // A parent and its child change places, by way of a cycle.
  expect rejection([:set(3, :children([2])), :set(2, :children([])), :set(1, :children([3, 4]))])
    is none

  // The root is removed and put back.
  expect rejection([:remove(1), :put(Node { id: 1, role: :dialog, children: [4, 2] })]) is none
}

test "focus and label links may name nodes that don't exist" {
  expect rejection([:focus(9), :set(3, :labels([8]))]) is none
}

test "a snapshot has to be a tree too" {
  expect Tree(Snapshot { root: 1, nodes: [] }) fails :missing_root(1)
  expect Tree(Snapshot { ..form, root: 2 }) fails :root_is_child(1)
  expect Tree(Snapshot { ..form, nodes: form.nodes + [form.nodes[3]] }) fails :defined_twice(4)
}

test "batches are judged and applied as in the model" (seed: u64) {
  for capture in stories.captures(seed) {
    var tree = Tree(capture.snapshot), now = capture.snapshot
    for batch in capture.batches {
      var is_applied = true
      tree.apply(batch) catch _ { is_applied = false }
      next = model.after(now, batch)
      expect is_applied == (next is not none)

      now = next else now
      expect tree.focus == now.focus
      expect tree.rows().map(row => row.node.id) == model.subtree(now, now.root)
      expect tree.nodes == Map.of(now.nodes, node => (node.id, node))
      expect tree.parents
        == Map.of_pairs(now.nodes.flat_map(node => node.children.map(child => (child, node.id))))
    }
  }
}
