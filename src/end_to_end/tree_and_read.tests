// What `tree` and `read` print.
import server/scenarios { CommandResult, read_file_bytes, run_command, write_file }
import ../capture { Capture, Node, Snapshot, State }
import ../recorder { file_of }
import ../samples { hidden, text }
import ./tool { skipped, with_tool }

test "tree prints any moment, and the last by default" with scenarios {
  first = """
    #1 window "Sign in"
      #2 text "Email"
      #3 text_field, labeled by #2, focused
      #4 text "Password", hidden
      #5 password_field (withheld), labeled by #4
        #6 text (withheld)
      #7 button
        #8 text "Go"

    """
  last = """
    #1 window "Sign in"
      #2 text "Email"
      #3 text_field "ann", labeled by #2
      #4 text "Password", hidden
      #5 text_field (withheld), labeled by #4
        #6 text (withheld)
    focus is on #7, which doesn't exist

    """
  with_tool(() => {
    expect run_command("tree in --at 0") == CommandResult { stdout: first }
    expect run_command("tree in") == CommandResult { stdout: last, stderr: skipped }
    expect run_command("tree in --at 2").stdout == run_command("tree in --at 1").stdout
  })
}

test "any node can be modal, in the tree and in a saved snapshot" with scenarios {
  state = State { is_hidden: true, is_disabled: true, is_focusable: true, is_modal: true }
  snapshot = Snapshot { root: 1, focus: 1, nodes: [Node { id: 1, role: :group, state }] }
  file = file_of(Capture { snapshot })
  with_tool(() => {
    write_file("x", file)
    expect run_command("tree x").stdout == "#1 group, hidden, focusable, modal, disabled, focused\n"
    expect run_command("save x --out out").exit_code == 0 and read_file_bytes("out") == file
  })
}

test "read prints the reading order" with scenarios {
  first = """
    #1 window "Sign in"
    #2 text "Email"
    #3 text_field "Email", value "", focused
    #5 password_field "Password", value (withheld)
    #7 button "Go"

    """
  later = """
    #1 window "Sign in"
    #2 text "Email"
    #3 text_field "Email", value "ann"
    #5 text_field "Password", value (withheld)
    #7 button (unnamed), disabled, focused

    """
  with_tool(() => {
    expect run_command("read in --at 0") == CommandResult { stdout: first }
    expect run_command("read in --at 3") == CommandResult { stdout: later, stderr: skipped }
  })
}

test "read prints just the active dialog, which alone is called modal" with scenarios {
  state = State { is_modal: true, is_disabled: true }
  nodes: List<Node> = [
    Node { id: 1, role: :window, children: [2, 3] },
    Node { id: 2, role: :dialog, state, content: :shown("Delete") },
    Node { id: 3, role: :dialog, state, children: [4] },
    Node { id: 4, role: :button, state, labels: [2] },
  ]
  with_tool(() => {
    write_file("x", file_of(Capture { snapshot: Snapshot { root: 1, focus: 3, nodes } }))
    expect run_command("read x").stdout
      == "#3 dialog (unnamed), modal, disabled, focused\n#4 button \"Delete\", disabled\n"
  })
}

test "an icon stays in the tree, in a field's value and in a saved snapshot" with scenarios {
  nodes: List<Node> = [
    Node { id: 1, role: :button, content: :shown("\u{f013}"), children: [2] },
    Node { id: 2, role: :text_field, content: :shown("\u{fffc} \u{2800}") },
  ]
  file = file_of(Capture { snapshot: Snapshot { root: 1, nodes } })
  with_tool(() => {
    write_file("x", file)
    expect run_command("tree x").stdout
      == "#1 button \"\u{f013}\"\n  #2 text_field \"\u{fffc} \u{2800}\"\n"
    expect run_command("read x").stdout
      == "#1 button (unnamed)\n#2 text_field (unnamed), value \"\u{fffc} \u{2800}\"\n"
    expect run_command("save x --out out").exit_code == 0 and read_file_bytes("out") == file
  })
}

test "read follows labels that point at each other, are hidden or hold their field" with scenarios {
  nodes: List<Node> = [
    Node { id: 1, role: :window, content: :shown("W"), children: [2, 3, 4, 5] },
    Node { id: 2, role: :button, content: :shown("one"), labels: [3] },
    Node { id: 3, role: :button, content: :shown("two"), labels: [2, 4] },
    Node { ..text(4, "x"), state: hidden },
    Node { ..text(5, "To"), children: [6] },
    Node { id: 6, role: :text_field, content: :shown("ann"), labels: [5] },
  ]
  order = """
    #1 window "W"
    #2 button "two"
    #3 button "one x"
    #5 text "To"
    #6 text_field "To", value "ann"

    """
  with_tool(() => {
    write_file("x", file_of(Capture { snapshot: Snapshot { root: 1, nodes } }))
    expect run_command("read x") == CommandResult { stdout: order }
  })
}

test "tree escapes texts, and shows links and focus that lead nowhere" with scenarios {
  nodes: List<Node> = [
    Node { id: 1, role: :window, content: :shown("W"), children: [2], labels: [8, 7] },
    text(2, "say \"hi\"\\\n\u{1b}[2J"),
  ]
  outline = [
    `#1 window "W", labeled by #8 #7`,
    `  #2 text "say \"hi\"\\\n\u{1b}[2J"`,
    "focus is on #9, which doesn't exist\n",
  ].join("\n")
  with_tool(() => {
    write_file("x", file_of(Capture { snapshot: Snapshot { root: 1, focus: 9, nodes } }))
    expect run_command("tree x") == CommandResult { stdout: outline }
  })
}
