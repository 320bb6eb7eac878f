// No command shows a password, and what they say of the nodes in and around its field.
import server/scenarios { CommandResult, read_file_bytes, run_command, write_file }
import ../capture { Capture, Change, Node, Snapshot }
import ../model
import ../recorder { file_of }
import ../samples { modal, text }
import ../stories
import ./captures { password_field, password_label, sign_in, sign_in_form }
import ./tool { commands, left_out, skipped, unchecked, with_tool }

test "no report or snapshot has a password" (seed: u64) with scenarios {
  with_tool(
    () => for story in stories.captures(seed, 2) {
      write_file(
        "x",
        file_of(model.retyped(story, model.password_holders(story), :shown("hunter2"))),
      )
      at = "--at {seed % u64(story.batches.size + 1)}"
      for command in ["tree x {at}", "read x {at}", "check x", "focus x", "save x --out out {at}"] {
        result = run_command(command)
        expect not (result.stdout + result.stderr).contains("hunter2")
      }

      expect read_file_bytes("out") is some(saved) and not saved.contains("hunter2")
    }
  )
}

test "what check says doesn't depend on the passwords, or on whether they're empty" (seed: u64)
    with scenarios {
  story = stories.captures(seed, 1)[0]
  holders = model.password_holders(story)
  echoes = model.texts_and_fields(story).filter(id => holders.has(id))
  with_tool(() => {
    write_file("x", file_of(story))
    expected = run_command("check x")
    for typed in ["", " ", "hunter2"] {
      write_file("x", file_of(model.retyped(story, echoes, :shown(typed))))
      expect run_command("check x") == expected
    }
  })
}

test "a damaged file prints no report, and its refusal has no password" with scenarios {
  whole = file_of(sign_in)
  with_tool(
    () => for at in 0..whole.size {
      var damaged = copy whole
      damaged[at] ^= 0x80
      write_file("x", damaged)
      result = run_command(commands[at % commands.size])
      expect result.exit_code == 2 and result.stdout == "" and not result.stderr.contains("hunter")
      expect read_file_bytes("out") is none
    }
  )
}

test "a password isn't read out if the batch that put it in its field was rejected" with scenarios {
  snapshot = sign_in_form([password_label, Node { ..password_field, labels: [2] }, text(4, "")])
  batches: List<List<Change>> = [
    [:set(1, :children([2, 3, 99])), :set(3, :children([4])), :set(3, :content(:shown("hu3")))],
    [:set(4, :content(:shown("hunter12")))],
  ]
  order = """
    #1 window "Sign in"
    #2 text "Password"
    #3 password_field "Password", value (withheld), focused
    #4 text (withheld)

    """
  with_tool(() => {
    write_file("x", file_of(Capture { snapshot, batches }))
    expect run_command("read x") == CommandResult { stdout: order, stderr: skipped }
  })
}

test "a password isn't saved if the batch that added its field was rejected" with scenarios {
  nodes: List<Node> = [
    Node { id: 1, role: :window, content: :shown("Sign in"), children: [2, 5] },
    Node { id: 2, role: :group, children: [4] },
    text(4, "h5"),
    Node { id: 5, role: :button, content: :shown("Go") },
  ]
  batches: List<List<Change>> = [
    [:put(Node { ..password_field, children: [2] }), :set(1, :children([3, 5, 99]))],
    [:set(4, :content(:shown("hunter4"))), :set(5, :content(:shown("")))],
  ]
  draft = Snapshot { root: 1, nodes: [Node { id: 1, role: :window, content: :shown("Draft 2") }] }
  outline = """
    #1 window "Sign in"
      #2 group
        #4 text (withheld)
      #5 button

    """
  with_tool(() => {
    write_file("x", file_of(Capture { snapshot: Snapshot { root: 1, nodes }, batches }))
    write_file("out", file_of(Capture { snapshot: draft }))
    expect run_command("save x --out out")
      == CommandResult { stderr: skipped + "axsnap: saved moment 2\n" }
    expect read_file_bytes("out") is some(saved) and not saved.contains("hunter")
    expect run_command("tree out") == CommandResult { stdout: outline }
  })
}

test "a password stays secret if only the unfinished batch says where it is" with scenarios {
  nodes: List<Node> = [
    Node { id: 1, role: :window, children: [2, 3] },
    Node { id: 2, role: :text_field, content: :shown("hunter2"), labels: [3] },
    text(3, "hunter2"),
  ]
  field = Node { id: 2, role: :password_field, content: :shown("hunter22"), children: [3, 4] }
  whole =
    file_of(Capture { snapshot: Snapshot { root: 1, focus: 2, nodes }, batches: [[:put(field)]] })
  outline = """
    #1 window
      #2 text_field (withheld), labeled by #3, focused
      #3 text (withheld)

    """
  with_tool(() => {
    write_file("x", whole[..whole.size - 7])  // This is inside the last child's id.
    expect run_command("tree x --partial") == CommandResult { stdout: outline, stderr: left_out(1) }
    for command in commands {
      result = run_command("{command} --partial")
      expect not (result.stdout + result.stderr).contains("hunter")
    }

    expect run_command("save x --partial --out out --at 0").exit_code == 0
    expect read_file_bytes("out") is some(saved) and not saved.contains("hunter")
  })
}

test "only texts are withheld, so a node for each character shows in the tree" with scenarios {
  typed: List<Change> = [
    :put(text(4, "a")),
    :put(text(5, "b")),
    :put(text(6, "c")),
    :set(3, :children([4, 5, 6])),
  ]
  snapshot = sign_in_form([Node { id: 3, role: :password_field }])
  before = "#1 window \"Sign in\"\n  #3 password_field (withheld), focused\n"
  after = before + "    #4 text (withheld)\n    #5 text (withheld)\n    #6 text (withheld)\n"
  with_tool(() => {
    write_file("x", file_of(Capture { snapshot, batches: [typed] }))
    expect run_command("tree x --at 0") == CommandResult { stdout: before }
    expect run_command("tree x") == CommandResult { stdout: after }
    expect run_command("save x --out out --at 1").exit_code == 0
    expect run_command("tree out") == CommandResult { stdout: after }
  })
}

test "a dialog that's named by a password is withheld in the trace" with scenarios {
  snapshot = sign_in_form([
    Node { ..password_field, children: [5], labels: [4] },
    Node { id: 5, role: :dialog, state: modal, labels: [4], children: [4] },
    Node { id: 4, role: :link, content: password_field.content },
  ])
  lines = """
    moment 0: opened: #5 dialog (withheld)
    moment 0: focus is stranded on #3, which is outside dialog #5
    moment 1: focus on #4 link (withheld)
    0 bad returns in 2 moments

    """
  with_tool(() => {
    write_file("x", file_of(Capture { snapshot, batches: [[:focus(4)]] }))
    expect run_command("focus x") == CommandResult { stdout: lines }
  })
}

test "a password field is named by a label inside it" with scenarios {
  snapshot =
    sign_in_form([Node { ..password_field, children: [4], labels: [4] }, text(4, "Password")])
  order = """
    #1 window "Sign in"
    #3 password_field (withheld), value (withheld), focused

    """
  with_tool(() => {
    write_file("x", file_of(Capture { snapshot }))
    expect run_command("check x") == CommandResult {
      stdout: "0 faults and 0 rejected batches in 1 moment\n",
      stderr: unchecked("#3"),
    }

    expect run_command("read x") == CommandResult { stdout: order }

    write_file("x", file_of(Capture { snapshot, batches: [[], [:focus(9)]] }))
    expect run_command("save x --out out") == CommandResult { stderr: "axsnap: saved moment 2\n" }
  })
}

test "a password field with no label is unnamed, whatever is inside it" with scenarios {
  snapshot = sign_in_form([Node { ..password_field, children: [4] }, text(4, "hunter2")])
  history = """
    moment 0: fault: #3 password_field has no name
    1 fault and 0 rejected batches in 1 moment

    """
  with_tool(() => {
    write_file("x", file_of(Capture { snapshot }))
    expect run_command("check x") == CommandResult { exit_code: 1, stdout: history }
  })
}

test "a button with no caption is unnamed inside a password field" with scenarios {
  snapshot = sign_in_form([
    password_label,
    Node { ..password_field, children: [4, 5], labels: [2] },
    Node { id: 4, role: :text },
    Node { id: 5, role: :button, children: [6] },
    Node { id: 6, role: :image },
  ])
  history = "moment 0: fault: #5 button has no name\n1 fault and 0 rejected batches in 1 moment\n"
  outline = """
    #1 window "Sign in"
      #2 text "Password"
      #3 password_field (withheld), labeled by #2, focused
        #4 text (withheld)
        #5 button
          #6 image

    """
  with_tool(() => {
    write_file("x", file_of(Capture { snapshot }))
    expect run_command("check x") == CommandResult { exit_code: 1, stdout: history }
    expect run_command("tree x") == CommandResult { stdout: outline }
    expect run_command("read x").stdout.lines().last() == "#5 button (unnamed)"
  })
}

test "a caption that's emptied inside a password field is found, and saved" with scenarios {
  capture = Capture {
    snapshot: sign_in_form([
      Node { ..password_field, children: [4, 5], labels: [4] },
      text(4, "Password"),
      Node { id: 5, role: :button, content: :shown("Show") },
    ]),
    batches: [
      [:set(3, :content(:shown("hunter3"))), :set(5, :content(:shown("")))],
      [:set(3, :content(:shown("hunter19"))), :set(5, :content(:shown("Hide")))],
    ],
  }

  history = """
    moment 1: fault: #5 button has no name
    moment 2: ended: #5 button has no name
    1 fault and 0 rejected batches in 3 moments

    """
  order = """
    #1 window "Sign in"
    #3 password_field (withheld), value (withheld), focused
    #5 button (unnamed)

    """
  with_tool(() => {
    write_file("x", file_of(capture))
    expect run_command("check x")
      == CommandResult { exit_code: 1, stdout: history, stderr: unchecked("#3 #5") }
    expect run_command("save x --out out") == CommandResult { stderr: "axsnap: saved moment 1\n" }
    expect run_command("read out") == CommandResult { stdout: order }
    expect read_file_bytes("out") is some(saved)
      and not saved.contains("hunter")
      and not saved.contains("Password")
  })
}
