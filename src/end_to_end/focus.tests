// The trace that `focus` prints.
import server/scenarios { CommandResult, run_command, write_file }
import ../capture { Capture, Change, Node, Snapshot, State }
import ../recorder { file_of }
import ../samples { hidden, hidden_modal, modal, text }
import ../stories
import ./captures { confirm, shared_labels, two_dialogs }
import ./tool { with_tool }

test "focus tells of a dialog that doesn't give the focus back" with scenarios {
  lines = """
    moment 0: focus on #2 button "Delete"
    moment 1: opened: #4 dialog "Confirm"
    moment 1: focus is stranded on #2, which is outside dialog #4
    moment 2: focus on #5 button "OK"
    moment 4: closed: #4 dialog, but focus didn't return to #2
    moment 4: nothing has focus
    1 bad return in 5 moments

    """
  with_tool(() => {
    write_file("x", file_of(confirm))
    expect run_command("focus x") == CommandResult { exit_code: 1, stdout: lines }

    write_file("x", file_of(Capture { snapshot: confirm.snapshot }))
    expect run_command("focus x")
      == CommandResult { stdout: lines.lines()[0] + "\n0 bad returns in 1 moment\n" }
  })
}

test "a dialog that's open from the start has no opener, but mustn't drop the focus"
    with scenarios {
  lines = """
    moment 0: opened: #4 dialog (unnamed)
    moment 0: opened: #9 dialog "Edit"
    moment 0: nothing has focus in dialog #4
    moment 1: nothing has focus in dialog #9
    moment 2: focus is stranded on #5, which is outside dialog #9
    moment 3: focus is stranded on #5, which is disabled
    moment 4: closed: #9 dialog
    moment 4: focus on #5 button "OK"
    moment 5: closed: #4 dialog, but focus was dropped
    moment 5: nothing has focus
    1 bad return in 6 moments

    """
  with_tool(() => {
    write_file("x", file_of(two_dialogs))
    expect run_command("focus x") == CommandResult { exit_code: 1, stdout: lines }
  })
}

test "focus succeeds if every dialog gives it back, even with a rejected batch" with scenarios {
  nodes: List<Node> = [
    Node { id: 1, role: :window, children: [2, 4] },
    Node { id: 2, role: :link, content: :shown("Log in") },
    Node { id: 4, role: :dialog, state: hidden_modal, content: :shown("Password"), children: [5] },
    Node { id: 5, role: :password_field, labels: [4] },
  ]
  help = Node {
    id: 3,
    role: :dialog,
    state: State { ..modal, is_focusable: true },
    content: :shown("Help"),
  }

  batches: List<List<Change>> = [
    [:set(4, :state(modal)), :focus(5)],
    [:set(5, :content(:shown("hunter2")))],
    [:set(4, :children([5, 7])), :set(4, :state(hidden)), :focus(none)],
    [:put(help), :set(4, :children([3, 5])), :focus(3)],
    [:set(4, :state(hidden_modal)), :focus(2)],
  ]
  lines = """
    moment 0: focus on #2 link "Log in"
    moment 1: opened: #4 dialog "Password"
    moment 1: focus on #5 password_field "Password"
    moment 3: batch rejected: #4 lists the child #7, which doesn't exist
    moment 4: opened: #3 dialog "Help"
    moment 4: focus on #3 dialog "Help"
    moment 5: closed: #3 dialog
    moment 5: closed: #4 dialog
    moment 5: focus on #2 link "Log in"
    0 bad returns in 6 moments

    """
  with_tool(() => {
    write_file("x", file_of(Capture { snapshot: Snapshot { root: 1, focus: 2, nodes }, batches }))
    expect run_command("focus x") == CommandResult { stdout: lines }
  })
}

// Returns the words of the fault in the trace's latest line on where focus is, if that gives one.
fn traced_fault(lines: Str, moment: Int) -> Text? {
  so_far = lines.lines().filter_map(line => {
    (number, some(text)) = (try line.strip_prefix("moment ")).cut_text(": ") else return none
    is_on_focus = text.starts_with("focus ") or text.starts_with("nothing ")
    if is_on_focus and try number.to_int() <= moment { copy text } else { none }
  })

  latest = so_far.last() else panic("moment 0 says where focus is")
  if latest.starts_with("focus on ") or latest == "nothing has focus" { none } else { latest }
}

test "at every moment, the trace agrees with check --at about the focus" (seed: u64)
    with scenarios {
  with_tool(
    () => for capture in stories.captures(seed, 2) {
      write_file("x", file_of(capture))
      lines = run_command("focus x").stdout
      for moment in 0..=capture.batches.size {
        faults = run_command("check x --at {moment}").stdout
        checked = faults.lines().first_where(line => line.contains("focus"))
        expect traced_fault(lines, moment).map(text => "fault: {text}") == checked
      }
    }
  )
}

test "a text that's set while its node is a field gives a name once it isn't" with scenarios {
  nodes: List<Node> = [
    Node { id: 1, role: :window, content: :shown("W"), children: [2, 3, 4] },
    Node { id: 2, role: :button, labels: [4] },
    Node { id: 3, role: :link, labels: [4] },
    text(4, "Old"),
  ]
  batches: List<List<Change>> = [
    [:set(4, :role(:text_field)), :focus(3)],
    [:set(4, :content(:shown(" New  name"))), :focus(2)],
    [:set(4, :role(:text)), :focus(3)],
  ]
  lines = """
    moment 0: focus on #2 button "Old"
    moment 1: focus on #3 link (unnamed)
    moment 2: focus on #2 button (unnamed)
    moment 3: focus on #3 link "New name"
    0 bad returns in 4 moments

    """
  with_tool(() => {
    write_file("x", file_of(Capture { snapshot: Snapshot { root: 1, focus: 2, nodes }, batches }))
    expect run_command("focus x") == CommandResult { stdout: lines }
  })
}

test "a traced name has the words of the labels that aren't withheld" with scenarios {
  lines = """
    moment 0: focus on #4 button "A B"
    moment 1: focus on #5 button "B"
    moment 2: focus on #4 button "A"
    moment 3: focus on #5 button "OK"
    moment 4: focus on #4 button (withheld)
    0 bad returns in 6 moments

    """
  with_tool(() => {
    write_file("x", file_of(shared_labels))
    expect run_command("focus x") == CommandResult { stdout: lines }
  })
}
