import ./capture { Change, Snapshot, targets }
import ./samples { hidden, text }

// The link's inner text comes from 3, by way of 2.
const link = Snapshot {
  root: 1,
  nodes: [
    Node { id: 1, role: :link, children: [2] },
    Node { id: 2, role: :group, children: [3] },
    text(3, "Go"),
  ],
}

// Returns the nodes whose inner text begins or ceases to meet the need.
fn reworded_by(batch: [Change], need: Need) -> List<Id> {
  var tree = Tree(link), own_texts = OwnTexts(tree, keeps_words: false)
  var inner_texts = InnerTexts(tree, own_texts, Touched.all(tree))
  moved = tree.apply(batch)
  own_texts.follow(tree, batch)
  rewordings =
    inner_texts.follow(tree, own_texts, Touched(tree, targets(batch).union(Set.of(moved))))
  rewordings.filter(change => change.need == need).map(change => change.id).sorted()
}

test "a change of wording goes up the tree, as far as it makes a difference" {
  need = each(Need.all)
  expect reworded_by([:set(3, :content(:shown("Stop")))], need) == []
  expect reworded_by([:set(3, :content(:shown("")))], need) == [1, 2, 3]
  expect reworded_by([:set(2, :state(hidden))], need) == [1]
  expect reworded_by([:remove(3), :put(text(2, "Go"))], need) == [3]
}

test "text that's withheld loses its words, but is still text" {
  expect reworded_by([:set(3, :content(:withheld))], :words) == [1, 2, 3]
  expect reworded_by([:set(3, :content(:withheld))], :any_text) == []
}
