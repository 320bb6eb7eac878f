test quoted {
  "café"                  => `"café"`
  `say "hi" \o/`          => `"say \"hi\" \\o/"`
  "a\nb\u{1b}[2J\u{202e}" => `"a\nb\u{1b}[2J\u{202e}"`
}

test "an outline stops indenting at 40 levels" {
  nodes = List.filled_by(42, i => {
    Node { id: Id(i), role: :group, children: if i < 41 { [Id(i + 1)] } else { [] } }
  })

  var lines = List<Text>()
  outline(Tree(capture.Snapshot { root: 0, nodes }), line => lines.push(line))
  expect lines[40] == " ".repeat(80) + "#40 group"
  expect lines[41] == " ".repeat(80) + "(depth 41) #41 group"
}
