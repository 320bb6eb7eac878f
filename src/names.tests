import ./capture { Role, Snapshot, State }
import ./model
import ./samples { hidden, text }
import ./stories
import ./tree { Tree }

fn names_of(built: Tree) -> Names { Names(built.rows(), built.scene) }

// Puts the nodes that have no parent in a window, and returns the name of the first.
fn first_name(nodes: List<Node>) -> Name {
  top = nodes.map(node => node.id).filter(id => not nodes.any(node => node.children.has(id)))
  built = Tree(Snapshot { root: 0, nodes: nodes + [Node { id: 0, role: :window, children: top }] })
  names_of(built).name(nodes[0])
}

test "label links come first, in their own order, even if they're hidden" {
  button = Node { id: 1, role: :button, content: :shown("X"), labels: [3, 99, 2] }
  expect first_name([button, text(2, "file"), Node { ..text(3, "Close"), state: hidden }])
    == :spoken("Close file")
}

test "without a label that has text, a control is named by the visible text inside it" {
  expect first_name([
    Node { id: 1, role: :link, children: [2, 3, 4], labels: [5] },
    text(2, " Read\n"),
    Node { ..text(3, "no"), state: hidden },
    text(4, "more"),
    text(5, " "),
  ]) == :spoken("Read more")
}

test "a field's value is never a name, even by way of a label around it" {
  field = Node { id: 1, role: :text_field, content: :shown("ann"), children: [2], labels: [3] }
  expect first_name([field, text(2, "ann"), Node { ..text(3, "Email"), children: [1] }])
    == :spoken("Email")
  expect first_name([Node { ..field, labels: [1] }, text(2, "ann")]) == :unnamed
}

test "circular links each give their target's text" {
  first = Node { id: 1, role: :button, content: :shown("one"), labels: [2] }
  second = Node { id: 2, role: :button, content: :shown("two"), labels: [1] }
  expect first_name([first, second]) == :spoken("two")
  expect first_name([second, first]) == :spoken("one")
  expect first_name([Node { ..first, labels: [1, 2] }, second]) == :spoken("one two")
  expect first_name([first, second].map(node => Node { ..node, content: :shown("") })) == :unnamed
}

test "text that can't be heard isn't a name" {
  silent = each("", " \t", "\u{a0}", "\u{200b}", "\u{0}", "\u{feff} \u{200e}")
  expect first_name([Node { id: 1, role: :button, content: :shown(silent) }]) == :unnamed
}

// This goes by Unicode's tables, and not by the ranges that the code has.
fn is_silent(char: Char) -> Bool {
  char.is_space()
    or unicode.is_default_ignorable(char)
    or unicode.category(char) is :control | :private_use
    or char is '\u{fffc}' | '\u{2800}'
}

test "every character is a word unless it's silent, and no word is cut up" {
  for code in 0..=0x10ffff {
    char = Char.of(u32(code)) else continue
    expect audible_words("{char}").is_empty() == is_silent(char)

    word = "{char}a{char}"
    expect audible_words(word).join(" ") == if char.is_space() { "a" } else { word }
  }
}

test "a withheld caption gives a withheld name, but a withheld value doesn't" {
  expect first_name([Node { id: 1, role: :button, content: :withheld }]) == :withheld
  expect first_name([Node { id: 1, role: :password_field, content: :withheld }]) == :unnamed
}

test "withheld text in a label or inside a control withholds its name, unless it has words" {
  secret = Node { id: 2, role: :text, content: :withheld }
  button =
    each(Node { id: 1, role: :button, labels: [2] }, Node { id: 1, role: :button, children: [2] })
  expect first_name([button, secret]) == :withheld
  expect first_name([Node { ..button, content: :shown("OK") }, secret]) == :spoken("OK")
}

test "withheld text names nothing where words wouldn't" {
  secret = Node { id: 2, role: :text, content: :withheld }
  holder = Node { id: 1, role: :button, children: [2] }
  expect first_name([holder, Node { ..secret, state: hidden }]) == :unnamed
  expect first_name([Node { ..holder, role: each(Role.group, :text_field) }, secret]) == :unnamed
}

test "every name is the model's" (seed: u64) {
  for now in stories.captures(seed).flat_map(model.moments) {
    built = Tree(now)
    names = names_of(built)
    for node in now.nodes { expect names.name(node) == model.name(now, node) }
  }
}

test "whichever texts are withheld, a node that had a name still has one" (seed: u64) {
  for capture in stories.captures(seed) {
    withheld = model.moments(model.retyped(capture, stories.some_ids(seed), :withheld))
    for moment, now in model.moments(capture) {
      before = names_of(Tree(now))
      after = names_of(Tree(withheld[moment]))
      for i, node in now.nodes {
        expect before.name(node) == :unnamed or after.name(withheld[moment].nodes[i]) != :unnamed
      }
    }
  }
}
