import ./capture { targets }
import ./model
import ./stories

test "at every moment, the hidden nodes are the model's" (seed: u64) {
  for capture in stories.captures(seed, 50) {
    var tree = Tree(capture.snapshot), visibility = Visibility(tree, Touched.all(tree))
    for moment, now in model.moments(capture) {
      if capture.batches.get(moment - 1) is some(batch) {
        moved = tree.apply(batch) catch _ { continue }
        _ = visibility.follow(tree, Touched(tree, targets(batch).union(Set.of(moved))))
      }

      for node in now.nodes {
        expect visibility.is_hidden(node.id) == model.is_hidden(now, node)
      }
    }
  }
}
