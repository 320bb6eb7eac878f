// The faults and the rejected batches that `check` finds.
import server/scenarios { CommandResult, run_command, write_file }
import ../capture { Capture, Change, Node, Snapshot, State }
import ../recorder { file_of }
import ../samples { hidden, text }
import ./captures { confirm, sign_in, two_dialogs }
import ./tool { skipped, with_tool }

test "check tells when each fault begins and ends" with scenarios {
  history = """
    moment 2: batch rejected: #7 lists the child #8, which doesn't exist
    moment 3: fault: #7 button has no name
    moment 3: fault: focus is stranded on #7, which is disabled
    moment 4: ended: #7 button has no name
    moment 4: ended: focus is stranded on #7, which is disabled
    moment 4: fault: focus is stranded on #7, which doesn't exist
    3 faults and 1 rejected batch in 5 moments

    """
  with_tool(() => {
    expect run_command("check in") == CommandResult { exit_code: 1, stdout: history }
  })
}

test "check --at lists the faults of one moment" with scenarios {
  faults =
    "fault: #7 button has no name\nfault: focus is stranded on #7, which is disabled\n2 faults\n"
  with_tool(() => {
    expect run_command("check in --at 1") == CommandResult { stdout: "0 faults\n" }
    expect run_command("check in --at 3")
      == CommandResult { exit_code: 1, stdout: faults, stderr: skipped }
  })
}

test "check succeeds only if there's no fault and no rejected batch" with scenarios {
  with_tool(() => {
    write_file("x", file_of(Capture { ..sign_in, batches: copy sign_in.batches[..1] }))
    expect run_command("check x")
      == CommandResult { stdout: "0 faults and 0 rejected batches in 2 moments\n" }

    write_file("x", file_of(Capture { ..sign_in, batches: copy sign_in.batches[..2] }))
    expect run_command("check x").exit_code == 1

    write_file("x", file_of(Capture { snapshot: Snapshot { ..sign_in.snapshot, focus: 2 } }))
    report = """
      moment 0: fault: focus is stranded on #2, which can't take focus
      1 fault and 0 rejected batches in 1 moment

      """
    expect run_command("check x") == CommandResult { exit_code: 1, stdout: report }
  })
}

test "focus that's left behind a dialog is found, and saved" with scenarios {
  history = """
    moment 1: fault: focus is stranded on #2, which is outside dialog #4
    moment 2: ended: focus is stranded on #2, which is outside dialog #4
    1 fault and 0 rejected batches in 5 moments

    """
  order = """
    #4 dialog "Confirm", modal
    #6 text "Sure?"
    #5 button "OK"

    """
  with_tool(() => {
    write_file("x", file_of(confirm))
    expect run_command("check x") == CommandResult { exit_code: 1, stdout: history }
    expect run_command("save x --out out") == CommandResult { stderr: "axsnap: saved moment 1\n" }
    expect run_command("read out") == CommandResult { stdout: order }
  })
}

test "check follows the active dialog as it changes" with scenarios {
  history = """
    moment 0: fault: #2 button has no name
    moment 0: fault: #4 dialog has no name
    moment 0: fault: nothing has focus in dialog #4
    moment 1: ended: nothing has focus in dialog #4
    moment 1: fault: nothing has focus in dialog #9
    moment 2: ended: nothing has focus in dialog #9
    moment 2: fault: focus is stranded on #5, which is outside dialog #9
    moment 3: ended: focus is stranded on #5, which is outside dialog #9
    moment 3: fault: focus is stranded on #5, which is disabled
    moment 4: ended: focus is stranded on #5, which is disabled
    moment 5: ended: #4 dialog has no name
    6 faults and 0 rejected batches in 6 moments

    """
  outline = """
    #1 window "W53"
      #4 dialog, modal
        #5 button "OK", focused
      #9 dialog "Edit", hidden, modal
        #8 button "Save"
      #2 button, modal

    """
  with_tool(() => {
    write_file("x", file_of(two_dialogs))
    expect run_command("check x") == CommandResult { exit_code: 1, stdout: history }
    expect run_command("tree x --at 4") == CommandResult { stdout: outline }
  })
}

test "a control with only an icon is unnamed" with scenarios {
  nodes: List<Node> = [
    Node { id: 1, role: :window, content: :shown("Doc 5"), children: [2, 3, 4] },
    Node { id: 2, role: :button, content: :shown("\u{f013}") },
    Node { id: 3, role: :link, content: :shown("\u{fffc}") },
    Node { id: 4, role: :tab, content: :shown("\u{2800} \u{f0001}") },
  ]
  batch: List<Change> = [
    :set(1, :content(:shown("Doc 15"))),
    :set(2, :content(:shown("\u{f013} Settings"))),
    :put(Node { id: 5, role: :button, content: :shown("Close"), labels: [3] }),
    :put(Node { id: 6, role: :button, content: :shown("★") }),
    :set(1, :children([2, 3, 4, 5, 6])),
  ]
  history = """
    moment 0: fault: #2 button has no name
    moment 0: fault: #3 link has no name
    moment 0: fault: #4 tab has no name
    moment 1: ended: #2 button has no name
    3 faults and 0 rejected batches in 2 moments

    """
  order = """
    #1 window "Doc 15"
    #2 button "Settings"
    #3 link (unnamed)
    #4 tab (unnamed)
    #5 button "Close"
    #6 button "★"

    """
  with_tool(() => {
    write_file("x", file_of(Capture { snapshot: Snapshot { root: 1, nodes }, batches: [batch] }))
    expect run_command("check x") == CommandResult { exit_code: 1, stdout: history }
    expect run_command("read x") == CommandResult { stdout: order }
  })
}

test "a control that's shown while its list is hidden is checked once the list is shown"
    with scenarios {
  nodes: List<Node> = [
    Node { id: 1, role: :window, content: :shown("Sign in"), children: [2] },
    Node { id: 2, role: :list, children: [3, 4, 5] },
    Node { id: 3, role: :button, state: hidden },
    Node { id: 4, role: :button, state: hidden },
    Node { id: 5, role: :button },
  ]
  batches: List<List<Change>> = [
    [:set(2, :state(hidden))],
    [:set(4, :state(State {})), :set(5, :state(hidden))],
    [:set(2, :state(State {}))],
  ]
  history = """
    moment 0: fault: #5 button has no name
    moment 1: ended: #5 button has no name
    moment 3: fault: #4 button has no name
    2 faults and 0 rejected batches in 4 moments

    """
  with_tool(() => {
    write_file("x", file_of(Capture { snapshot: Snapshot { root: 1, nodes }, batches }))
    expect run_command("check x") == CommandResult { exit_code: 1, stdout: history }
  })
}

const grouped_button: List<Node> = [
  Node { id: 1, role: :window, content: :shown("W"), children: [2, 4] },
  Node { id: 2, role: :group, children: [3] },
  Node { id: 3, role: :button, content: :shown("Go") },
  text(4, "Hi"),
]

test "check says why each batch is rejected, and only judges a batch by its result" with scenarios {
  emptying = Change.set(3, :content(:shown("")))
  capture = Capture {
    snapshot: Snapshot { root: 1, focus: 3, nodes: grouped_button },
    batches: [
      [emptying, :remove(9)],
      [:put(text(9, "x"))],
      [:set(4, :children([3]))],
      [:put(Node { id: 9, role: :group, children: [9] })],
      [:set(3, :children([2])), :set(2, :children([])), :set(1, :children([3, 4])), emptying],
    ],
  }

  history = """
    moment 1: batch rejected: it changes #9, which doesn't exist
    moment 2: batch rejected: #9 has no parent
    moment 3: batch rejected: #3 is listed as a child twice
    moment 4: batch rejected: #9 is inside itself
    moment 5: fault: #3 button has no name
    1 fault and 4 rejected batches in 6 moments

    """
  with_tool(() => {
    write_file("x", file_of(capture))
    expect run_command("check x") == CommandResult { exit_code: 1, stdout: history }
  })
}

test "an unnamed control that changes its role is a new fault" with scenarios {
  capture = Capture {
    snapshot: Snapshot { root: 1, focus: 2, nodes: grouped_button },
    batches: [
      [:set(2, :state(State { is_focusable: true })), :set(3, :content(:shown("")))],
      [:set(3, :role(:link)), :focus(9)],
    ],
  }

  history = """
    moment 0: fault: focus is stranded on #2, which can't take focus
    moment 1: ended: focus is stranded on #2, which can't take focus
    moment 1: fault: #3 button has no name
    moment 2: ended: #3 button has no name
    moment 2: fault: #3 link has no name
    moment 2: fault: focus is stranded on #9, which doesn't exist
    4 faults and 0 rejected batches in 3 moments

    """
  with_tool(() => {
    write_file("x", file_of(capture))
    expect run_command("check x") == CommandResult { exit_code: 1, stdout: history }
  })
}
