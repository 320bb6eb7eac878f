// The line on the withheld names that `check` and `save` couldn't check.
import server/scenarios { CommandResult, run_command, write_file }
import ../capture { Capture, Change, Node, Snapshot }
import ../model
import ../recorder { file_of }
import ../samples { hidden, modal, text }
import ../stories
import ./captures { password_field, password_label, shared_labels, sign_in_form }
import ./tool { first_faulty, left_out, nothing_saved, skipped, unchecked, unchecked_at, with_tool }

test "check says that it couldn't check an icon inside a password field" with scenarios {
  icon = Node { id: 4, role: :button, content: :shown("\u{e001}") }
  snapshot =
    sign_in_form([password_label, Node { ..password_field, children: [4], labels: [2] }, icon])
  with_tool(() => {
    write_file("x", file_of(Capture { snapshot }))
    expect run_command("check x") == CommandResult {
      stdout: "0 faults and 0 rejected batches in 1 moment\n",
      stderr: unchecked("#4"),
    }

    for command in ["tree x", "read x", "focus x"] { expect run_command(command).stderr == "" }
  })
}

test "check and save say so if a rejected or unfinished batch hides an unnamed button"
    with scenarios {
  snapshot = sign_in_form([
    password_label,
    Node { ..password_field, labels: [2] },
    Node { id: 4, role: :button, children: [5] },
    text(5, ""),
  ])
  listing: List<Change> = [:set(3, :children([4]))]
  twice = file_of(Capture { snapshot, batches: [listing, listing] })
  with_tool(() => {
    write_file("x", file_of(Capture { snapshot, batches: [listing] }))
    expect run_command("check x --at 0")
      == CommandResult { stdout: "0 faults\n", stderr: unchecked("#4") }
    expect run_command("save x --out out")
      == CommandResult { exit_code: 1, stderr: unchecked("#4") + nothing_saved }
    expect run_command("save x --out out --at 0")
      == CommandResult { stderr: "axsnap: saved moment 0\n" }

    write_file("x", twice[..twice.size - 1])
    expect run_command("check x --partial --at 1")
      == CommandResult { stdout: "0 faults\n", stderr: left_out(2) + skipped + unchecked("#4") }
    expect run_command("save x --partial --out out")
      == CommandResult { exit_code: 1, stderr: left_out(2) + unchecked("#4") + nothing_saved }
  })
}

test "check lists each withheld name once, whoever withheld it and whichever dialog is active"
    with scenarios {
  form = sign_in_form([
    Node { id: 9, role: :button, content: :withheld },
    Node { ..password_field, children: [4], labels: [4] },
    text(4, "Password"),
  ])
  batches: List<List<Change>> = [
    [
      :put(Node { id: 5, role: :button, content: :shown("Show"), labels: [9] }),
      :put(Node { id: 6, role: :button, state: hidden, content: :shown("Clear") }),
      :set(3, :children([4, 5, 6])),
      :set(9, :content(:shown("Go"))),
    ],
    [
      :put(Node { id: 7, role: :dialog, state: modal, content: :withheld, children: [8, 10] }),
      :put(Node { id: 8, role: :image, content: :withheld }),
      :put(Node { id: 10, role: :button }),
      :set(1, :children([9, 3, 7])),
      :focus(10),
    ],
  ]
  history = "moment 2: fault: #10 button has no name\n1 fault and 0 rejected batches in 3 moments\n"
  with_tool(() => {
    write_file("x", file_of(Capture { snapshot: Snapshot { ..form, focus: 9 }, batches }))
    expect run_command("check x")
      == CommandResult { exit_code: 1, stdout: history, stderr: unchecked("#3 #7 #9") }
    expect run_command("check x --at 2").stderr == unchecked("#3 #7")
    expect run_command("save x --out out") == CommandResult { stderr: "axsnap: saved moment 2\n" }
  })
}

test "check and save list the model's withheld names, and no other command does" (seed: u64)
    with scenarios {
  with_tool(
    () => for capture in stories.secretive_captures(seed, 2) {
      write_file("x", file_of(capture))
      moments = model.moments(model.without_passwords(capture))
      expect run_command("check x").stderr == unchecked_at(moments)

      at = Int(seed % u64(moments.size))
      expect run_command("check x --at {at}").stderr
        == run_command("read x --at {at}").stderr + unchecked_at(moments[at..=at])

      saving = run_command("save x --out out").stderr
      if first_faulty(capture) is none {
        expect saving == unchecked_at(moments) + nothing_saved
      } else {
        expect not saving.contains("withheld")
      }

      for command in ["tree x", "read x", "focus x", "save x --out out --at {at}"] {
        expect not run_command(command).stderr.contains("withheld")
      }
    }
  )
}

test "a name is unchecked once all its labels are withheld, unless it has a caption"
    with scenarios {
  history = "moment 5: fault: #4 button has no name\n1 fault and 0 rejected batches in 6 moments\n"
  with_tool(() => {
    write_file("x", file_of(shared_labels))
    expect run_command("check x")
      == CommandResult { exit_code: 1, stdout: history, stderr: unchecked("#4") }
  })
}
