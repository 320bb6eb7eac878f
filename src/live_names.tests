import ./capture { Snapshot, State }
import ./model
import ./samples { hidden, text }
import ./stories

// The link's words come from 2, from 4 by way of 3, and from 5.
const link = Snapshot {
  root: 1,
  nodes: [
    Node { id: 1, role: :link, children: [2, 3, 5] },
    text(2, "a"),
    Node { id: 3, role: :group, children: [4] },
    text(4, " b  c"),
    text(5, "d"),
  ],
}

fn words_after(batch: [Change]) -> Text {
  var tree = Tree(link)
  var own_texts = OwnTexts(tree, keeps_words: true)
  var names = LiveNames(tree, own_texts)
  tree.apply(batch)
  own_texts.follow(tree, batch)
  names.follow(tree, own_texts, batch)
  names.words(tree, own_texts, tree.node(1))
}

test "a name follows the nodes that it's drawn from" {
  expect words_after([]) == "a b c d"
  expect words_after([:set(1, :children([5, 3, 2]))]) == "d b c a"
  expect words_after([:set(1, :children([2, 3])), :set(3, :children([5, 4]))]) == "a d b c"
  expect words_after([:set(3, :content(:shown("e"))), :set(2, :content(:withheld))]) == "e b c d"
  expect words_after([:set(3, each(:role(:slider), :state(hidden)))]) == "a d"
  expect words_after([:set(1, :labels([5, 9, 1]))]) == "d a b c d"
  expect words_after([:set(1, :role(:dialog))]) == ""
}

test "at every moment, every name has the model's words" (seed: u64) {
  for capture in stories.captures(seed, 50) {
    var tree = Tree(capture.snapshot)
    var own_texts = OwnTexts(tree, keeps_words: true)
    var names = LiveNames(tree, own_texts)
    for moment, now in model.moments(capture) {
      if capture.batches.get(moment - 1) is some(batch) {
        tree.apply(batch) catch _ { continue }
        own_texts.follow(tree, batch)
        names.follow(tree, own_texts, batch)
      }

      for node in now.nodes {
        expected = if model.name(now, node) is :spoken(words) { copy words } else { "" }
        expect names.words(tree, own_texts, node) == expected
      }
    }
  }
}
