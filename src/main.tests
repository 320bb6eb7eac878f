// These tests run the real main on a simulated machine.
import server/scenarios { CommandResult, read_file_bytes, run_command, start_command, write_file }
import ./capture { Change, Node }
import ./end_to_end/captures { password_field, password_label, sign_in, sign_in_form }
import ./end_to_end/tool {
  commands, first_faulty, left_out, nothing_saved, refusal, skipped, spared, unchecked,
  unchecked_at, with_tool,
}
import ./model
import ./recorder { file_of }
import ./samples { hidden, hidden_modal, modal, text }
import ./stories

test "a dialog that's named by a password is withheld in the trace" with scenarios {
  snapshot = sign_in_form([
    Node { ..password_field, children: [5], labels: [4] },
    Node { id: 5, role: :dialog, state: modal, labels: [4], children: [4] },
    Node { id: 4, role: :link, content: password_field.content },
  ])
  lines = """
    moment 0: opened: #5 dialog (withheld)
    moment 0: focus is stranded on #3, which is outside dialog #5
    moment 1: focus on #4 link (withheld)
    0 bad returns in 2 moments

    """
  with_tool(() => {
    write_file("x", file_of(Capture { snapshot, batches: [[:focus(4)]] }))
    expect run_command("focus x") == CommandResult { stdout: lines }
  })
}

test "a password field is named by a label inside it" with scenarios {
  snapshot =
    sign_in_form([Node { ..password_field, children: [4], labels: [4] }, text(4, "Password")])
  order = """
    #1 window "Sign in"
    #3 password_field (withheld), value (withheld), focused

    """
  with_tool(() => {
    write_file("x", file_of(Capture { snapshot }))
    expect run_command("check x") == CommandResult {
      stdout: "0 faults and 0 rejected batches in 1 moment\n",
      stderr: unchecked("#3"),
    }

    expect run_command("read x") == CommandResult { stdout: order }

    write_file("x", file_of(Capture { snapshot, batches: [[], [:focus(9)]] }))
    expect run_command("save x --out out") == CommandResult { stderr: "axsnap: saved moment 2\n" }
  })
}

test "a password field with no label is unnamed, whatever is inside it" with scenarios {
  snapshot = sign_in_form([Node { ..password_field, children: [4] }, text(4, "hunter2")])
  history = """
    moment 0: fault: #3 password_field has no name
    1 fault and 0 rejected batches in 1 moment

    """
  with_tool(() => {
    write_file("x", file_of(Capture { snapshot }))
    expect run_command("check x") == CommandResult { exit_code: 1, stdout: history }
  })
}

test "a button with no caption is unnamed inside a password field" with scenarios {
  snapshot = sign_in_form([
    password_label,
    Node { ..password_field, children: [4, 5], labels: [2] },
    Node { id: 4, role: :text },
    Node { id: 5, role: :button, children: [6] },
    Node { id: 6, role: :image },
  ])
  history = "moment 0: fault: #5 button has no name\n1 fault and 0 rejected batches in 1 moment\n"
  outline = """
    #1 window "Sign in"
      #2 text "Password"
      #3 password_field (withheld), labeled by #2, focused
        #4 text (withheld)
        #5 button
          #6 image

    """
  with_tool(() => {
    write_file("x", file_of(Capture { snapshot }))
    expect run_command("check x") == CommandResult { exit_code: 1, stdout: history }
    expect run_command("tree x") == CommandResult { stdout: outline }
    expect run_command("read x").stdout.lines().last() == "#5 button (unnamed)"
  })
}

test "a caption that's emptied inside a password field is found, and saved" with scenarios {
  capture = Capture {
    snapshot: sign_in_form([
      Node { ..password_field, children: [4, 5], labels: [4] },
      text(4, "Password"),
      Node { id: 5, role: :button, content: :shown("Show") },
    ]),
    batches: [
      [:set(3, :content(:shown("hunter3"))), :set(5, :content(:shown("")))],
      [:set(3, :content(:shown("hunter19"))), :set(5, :content(:shown("Hide")))],
    ],
  }

  history = """
    moment 1: fault: #5 button has no name
    moment 2: ended: #5 button has no name
    1 fault and 0 rejected batches in 3 moments

    """
  order = """
    #1 window "Sign in"
    #3 password_field (withheld), value (withheld), focused
    #5 button (unnamed)

    """
  with_tool(() => {
    write_file("x", file_of(capture))
    expect run_command("check x")
      == CommandResult { exit_code: 1, stdout: history, stderr: unchecked("#3 #5") }
    expect run_command("save x --out out") == CommandResult { stderr: "axsnap: saved moment 1\n" }
    expect run_command("read out") == CommandResult { stdout: order }
    expect read_file_bytes("out") is some(saved)
      and not saved.contains("hunter")
      and not saved.contains("Password")
  })
}

test "only texts are withheld, so a node for each character shows in the tree" with scenarios {
  typed: List<Change> = [
    :put(text(4, "a")),
    :put(text(5, "b")),
    :put(text(6, "c")),
    :set(3, :children([4, 5, 6])),
  ]
  snapshot = sign_in_form([Node { id: 3, role: :password_field }])
  before = "#1 window \"Sign in\"\n  #3 password_field (withheld), focused\n"
  after = before + "    #4 text (withheld)\n    #5 text (withheld)\n    #6 text (withheld)\n"
  with_tool(() => {
    write_file("x", file_of(Capture { snapshot, batches: [typed] }))
    expect run_command("tree x --at 0") == CommandResult { stdout: before }
    expect run_command("tree x") == CommandResult { stdout: after }
    expect run_command("save x --out out --at 1").exit_code == 0
    expect run_command("tree out") == CommandResult { stdout: after }
  })
}

test "a password isn't read out if the batch that put it in its field was rejected" with scenarios {
  snapshot = sign_in_form([password_label, Node { ..password_field, labels: [2] }, text(4, "")])
  batches: List<List<Change>> = [
    [:set(1, :children([2, 3, 99])), :set(3, :children([4])), :set(3, :content(:shown("hu3")))],
    [:set(4, :content(:shown("hunter12")))],
  ]
  order = """
    #1 window "Sign in"
    #2 text "Password"
    #3 password_field "Password", value (withheld), focused
    #4 text (withheld)

    """
  with_tool(() => {
    write_file("x", file_of(Capture { snapshot, batches }))
    expect run_command("read x") == CommandResult { stdout: order, stderr: skipped }
  })
}

test "a password isn't saved if the batch that added its field was rejected" with scenarios {
  nodes: List<Node> = [
    Node { id: 1, role: :window, content: :shown("Sign in"), children: [2, 5] },
    Node { id: 2, role: :group, children: [4] },
    text(4, "h5"),
    Node { id: 5, role: :button, content: :shown("Go") },
  ]
  batches: List<List<Change>> = [
    [:put(Node { ..password_field, children: [2] }), :set(1, :children([3, 5, 99]))],
    [:set(4, :content(:shown("hunter4"))), :set(5, :content(:shown("")))],
  ]
  draft = Snapshot { root: 1, nodes: [Node { id: 1, role: :window, content: :shown("Draft 2") }] }
  outline = """
    #1 window "Sign in"
      #2 group
        #4 text (withheld)
      #5 button

    """
  with_tool(() => {
    write_file("x", file_of(Capture { snapshot: Snapshot { root: 1, nodes }, batches }))
    write_file("out", file_of(Capture { snapshot: draft }))
    expect run_command("save x --out out")
      == CommandResult { stderr: skipped + "axsnap: saved moment 2\n" }
    expect read_file_bytes("out") is some(saved) and not saved.contains("hunter")
    expect run_command("tree out") == CommandResult { stdout: outline }
  })
}

test "no report or snapshot has a password" (seed: u64) with scenarios {
  with_tool(
    () => for story in stories.captures(seed, 2) {
      write_file(
        "x",
        file_of(model.retyped(story, model.password_holders(story), :shown("hunter2"))),
      )
      at = "--at {seed % u64(story.batches.size + 1)}"
      for command in ["tree x {at}", "read x {at}", "check x", "focus x", "save x --out out {at}"] {
        result = run_command(command)
        expect not (result.stdout + result.stderr).contains("hunter2")
      }

      expect read_file_bytes("out") is some(saved) and not saved.contains("hunter2")
    }
  )
}

test "bad input is refused with its reason" with scenarios {
  with_tool(() => {
    expect run_command("tree x") == refusal("\"x\": no such file or folder")
    expect run_command("tree in --at 5") == refusal("there's no moment 5: the last is 4")
    expect run_command("tree in --at -1").exit_code == 2

    write_file("x", "hello")
    expect run_command("tree x") == refusal("x isn't a capture")
    write_file("x", "AXSN\u{2}")
    expect run_command("tree x") == refusal("x has an unknown format version")
    write_file("x", "AXSN\u{1}")
    expect run_command("tree x") == refusal("the snapshot, from byte 5, is damaged: it's cut short")

    whole = file_of(sign_in)
    write_file("x", concat([whole, [0, 1, 2, 3, 4]]))
    expect run_command("tree x")
      == refusal("batch 5, from byte {whole.size}, is damaged: its checksum is wrong")

    write_file("x", file_of(Capture { snapshot: Snapshot { root: 1, nodes: [] } }))
    expect run_command("tree x") == refusal("the snapshot is invalid: the root, #1, doesn't exist")
    expect run_command("focus x") == run_command("check x")
  })
}

test "a damaged file prints no report, and its refusal has no password" with scenarios {
  whole = file_of(sign_in)
  with_tool(
    () => for at in 0..whole.size {
      var damaged = copy whole
      damaged[at] ^= 0x80
      write_file("x", damaged)
      result = run_command(commands[at % commands.size])
      expect result.exit_code == 2 and result.stdout == "" and not result.stderr.contains("hunter")
      expect read_file_bytes("out") is none
    }
  )
}

test "check says that it couldn't check an icon inside a password field" with scenarios {
  icon = Node { id: 4, role: :button, content: :shown("\u{e001}") }
  snapshot =
    sign_in_form([password_label, Node { ..password_field, children: [4], labels: [2] }, icon])
  with_tool(() => {
    write_file("x", file_of(Capture { snapshot }))
    expect run_command("check x") == CommandResult {
      stdout: "0 faults and 0 rejected batches in 1 moment\n",
      stderr: unchecked("#4"),
    }

    for command in ["tree x", "read x", "focus x"] { expect run_command(command).stderr == "" }
  })
}

test "check and save say so if a rejected or unfinished batch hides an unnamed button"
    with scenarios {
  snapshot = sign_in_form([
    password_label,
    Node { ..password_field, labels: [2] },
    Node { id: 4, role: :button, children: [5] },
    text(5, ""),
  ])
  listing: List<Change> = [:set(3, :children([4]))]
  twice = file_of(Capture { snapshot, batches: [listing, listing] })
  with_tool(() => {
    write_file("x", file_of(Capture { snapshot, batches: [listing] }))
    expect run_command("check x --at 0")
      == CommandResult { stdout: "0 faults\n", stderr: unchecked("#4") }
    expect run_command("save x --out out")
      == CommandResult { exit_code: 1, stderr: unchecked("#4") + nothing_saved }
    expect run_command("save x --out out --at 0")
      == CommandResult { stderr: "axsnap: saved moment 0\n" }

    write_file("x", twice[..twice.size - 1])
    expect run_command("check x --partial --at 1")
      == CommandResult { stdout: "0 faults\n", stderr: left_out(2) + skipped + unchecked("#4") }
    expect run_command("save x --partial --out out")
      == CommandResult { exit_code: 1, stderr: left_out(2) + unchecked("#4") + nothing_saved }
  })
}

test "check lists each withheld name once, whoever withheld it and whichever dialog is active"
    with scenarios {
  form = sign_in_form([
    Node { id: 9, role: :button, content: :withheld },
    Node { ..password_field, children: [4], labels: [4] },
    text(4, "Password"),
  ])
  batches: List<List<Change>> = [
    [
      :put(Node { id: 5, role: :button, content: :shown("Show"), labels: [9] }),
      :put(Node { id: 6, role: :button, state: hidden, content: :shown("Clear") }),
      :set(3, :children([4, 5, 6])),
      :set(9, :content(:shown("Go"))),
    ],
    [
      :put(Node { id: 7, role: :dialog, state: modal, content: :withheld, children: [8, 10] }),
      :put(Node { id: 8, role: :image, content: :withheld }),
      :put(Node { id: 10, role: :button }),
      :set(1, :children([9, 3, 7])),
      :focus(10),
    ],
  ]
  history = "moment 2: fault: #10 button has no name\n1 fault and 0 rejected batches in 3 moments\n"
  with_tool(() => {
    write_file("x", file_of(Capture { snapshot: Snapshot { ..form, focus: 9 }, batches }))
    expect run_command("check x")
      == CommandResult { exit_code: 1, stdout: history, stderr: unchecked("#3 #7 #9") }
    expect run_command("check x --at 2").stderr == unchecked("#3 #7")
    expect run_command("save x --out out") == CommandResult { stderr: "axsnap: saved moment 2\n" }
  })
}

test "check and save list the model's withheld names, and no other command does" (seed: u64)
    with scenarios {
  with_tool(
    () => for capture in stories.secretive_captures(seed, 2) {
      write_file("x", file_of(capture))
      moments = model.moments(model.without_passwords(capture))
      expect run_command("check x").stderr == unchecked_at(moments)

      at = Int(seed % u64(moments.size))
      expect run_command("check x --at {at}").stderr
        == run_command("read x --at {at}").stderr + unchecked_at(moments[at..=at])

      saving = run_command("save x --out out").stderr
      if first_faulty(capture) is none {
        expect saving == unchecked_at(moments) + nothing_saved
      } else {
        expect not saving.contains("withheld")
      }

      for command in ["tree x", "read x", "focus x", "save x --out out --at {at}"] {
        expect not run_command(command).stderr.contains("withheld")
      }
    }
  )
}

test "what check says doesn't depend on the passwords, or on whether they're empty" (seed: u64)
    with scenarios {
  story = stories.captures(seed, 1)[0]
  holders = model.password_holders(story)
  echoes = model.texts_and_fields(story).filter(id => holders.has(id))
  with_tool(() => {
    write_file("x", file_of(story))
    expected = run_command("check x")
    for typed in ["", " ", "hunter2"] {
      write_file("x", file_of(model.retyped(story, echoes, :shown(typed))))
      expect run_command("check x") == expected
    }
  })
}

const mail = Capture {
  snapshot: Snapshot {
    root: 1,
    focus: 2,
    nodes: [
      Node { id: 1, role: :window, content: :shown("Mail"), children: [2, 3, 4] },
      Node { id: 2, role: :button, content: :shown("Delete") },
      Node { id: 3, role: :text_field, content: :shown("ann"), labels: [2] },
      Node { id: 4, role: :dialog, state: hidden_modal, content: :shown("Confirm"), children: [5] },
      Node { id: 5, role: :button },
    ],
  },
  batches: [
    [:set(4, :state(modal)), :focus(5)],
    [:set(4, :state(hidden_modal)), :focus(none)],
    [:focus(2)],
  ],
}

// Returns the offset of a batch's record in the capture's file. The first batch is number 1.
fn start_of(capture: Capture, batch: Size) -> Size {
  file_of(Capture { ..capture, batches: copy capture.batches[..batch - 1] }).size
}

// Returns the file of a recorder that was cut off halfway through this batch.
fn cut_in(capture: Capture, batch: Size) -> List<u8> {
  middle = (start_of(capture, batch) + start_of(capture, batch + 1)) / 2
  copy file_of(capture)[..middle]
}

fn overwritten(take file: List<u8>, start: Size, bytes: [u8]) -> List<u8> {
  for i, byte in bytes { file[start + i] = byte }
  file
}

fn damaged_batch(capture: Capture, batch: Size, damage: Str) -> CommandResult {
  refusal("batch {batch}, from byte {start_of(capture, batch)}, is damaged: {damage}")
}

test "--partial reads up to the last whole batch, wherever the next one is cut" with scenarios {
  whole = file_of(mail)
  history = """
    moment 1: fault: #5 button has no name
    moment 2: ended: #5 button has no name
    1 fault and 0 rejected batches in 3 moments

    """
  order = """
    #1 window "Mail"
    #2 button "Delete"
    #3 text_field "Delete", value "ann"

    """
  lines = """
    moment 0: focus on #2 button "Delete"
    moment 1: opened: #4 dialog "Confirm"
    moment 1: focus on #5 button (unnamed)
    0 bad returns in 2 moments

    """
  with_tool(() => {
    write_file("x", cut_in(mail, 3))
    expect run_command("check x --partial")
      == CommandResult { exit_code: 1, stdout: history, stderr: left_out(3) }
    expect run_command("check x") == damaged_batch(mail, 3, "it's cut short")

    write_file("x", whole[..whole.size - 4])  // Only the checksum is missing.
    expect run_command("read x --partial") == CommandResult { stdout: order, stderr: left_out(3) }

    write_file("x", whole[..start_of(mail, 2) + 1])  // There's just the count.
    expect run_command("focus x --partial") == CommandResult { stdout: lines, stderr: left_out(2) }
  })
}

test "an unfinished batch isn't a moment" with scenarios {
  with_tool(() => {
    write_file("x", cut_in(mail, 1))
    expect run_command("tree x --partial --at 1") == CommandResult {
      exit_code: 2,
      stderr: left_out(1) + "axsnap: there's no moment 1: the last is 0\n",
    }
  })
}

test "save --partial writes an ordinary snapshot, and still spares a cut capture" with scenarios {
  with_tool(() => {
    write_file("x", cut_in(mail, 3))
    expect run_command("save x --partial --out out")
      == CommandResult { stderr: left_out(3) + "axsnap: saved moment 1\n" }
    expect run_command("read out")
      == CommandResult { stdout: "#4 dialog \"Confirm\", modal\n#5 button (unnamed), focused\n" }

    write_file("cut", cut_in(mail, 1))  // This has no whole batch.
    expect run_command("save in --partial --out cut") == spared
    expect read_file_bytes("cut") == cut_in(mail, 1)
  })
}

test "--partial still refuses a cut header or snapshot, and any other damage" with scenarios {
  cut = cut_in(mail, 3)
  with_tool(() => {
    write_file("x", cut[.."AXSN".size])
    expect run_command("read x --partial") == refusal("x has an unknown format version")
    write_file("x", cut[..start_of(mail, 1) / 2])
    expect run_command("read x --partial")
      == refusal("the snapshot, from byte 5, is damaged: it's cut short")

    write_file("x", overwritten(cut, cut_in(mail, 1).size, [9]))
    expect run_command("check x --partial") == damaged_batch(mail, 1, "its checksum is wrong")

    // The first batch's count now runs past the end of the file.
    write_file("x", overwritten(cut, start_of(mail, 1), [u8(cut.size - start_of(mail, 1))]))
    expect run_command("check x --partial") == damaged_batch(mail, 1, "it's cut short")
  })
}

const plain_form = sign_in_form([password_label, Node { id: 3, role: :text_field, labels: [2] }])
const typing: List<Change> = [:set(3, :content(:shown("hunter2")))]

test "--partial refuses damage that looks like a cut, if a whole batch follows it" with scenarios {
  capture = Capture {
    snapshot: plain_form,
    batches: [typing, [:focus(3)], [:set(3, :role(:password_field))], [:focus(none)]],
  }

  // Batch 2 now seems to give 30 label links, which run past the end of the file.
  damaged = overwritten(file_of(capture), start_of(capture, 2), [127, 1, 7, 0, 0, 0, 3, 30])
  refused = damaged_batch(capture, 2, "it's cut short")
  with_tool(() => {
    write_file("x", damaged[..start_of(capture, 4)])
    for command in commands { expect run_command("{command} --partial") == refused }

    write_file("x", damaged[..cut_in(capture, 4).size])
    expect run_command("save x --partial --at 1 --out out") == refused
    expect read_file_bytes("out") is none

    // It's only the whole batch 3 that gives the damage away.
    write_file("x", damaged[..cut_in(capture, 3).size])
    expect run_command("check x --partial").stderr == left_out(2)
  })
}

test "--partial doesn't take a run of zeros for a whole batch" with scenarios {
  button = Node { id: 0, role: :button, content: :shown("Go") }
  adding: List<Change> = [:focus(0), :put(button), :set(1, :children([2, 3, 0]))]
  capture = Capture { snapshot: plain_form, batches: [typing, adding] }
  whole = file_of(capture)
  with_tool(
    () => for size in start_of(capture, 2) + 1..whole.size {
      write_file("x", whole[..size])
      expect run_command("check x --partial") == CommandResult {
        stdout: "0 faults and 0 rejected batches in 2 moments\n",
        stderr: left_out(2),
      }
    }
  )
}

test "a password stays secret if only the unfinished batch says where it is" with scenarios {
  nodes: List<Node> = [
    Node { id: 1, role: :window, children: [2, 3] },
    Node { id: 2, role: :text_field, content: :shown("hunter2"), labels: [3] },
    text(3, "hunter2"),
  ]
  field = Node { id: 2, role: :password_field, content: :shown("hunter22"), children: [3, 4] }
  whole =
    file_of(Capture { snapshot: Snapshot { root: 1, focus: 2, nodes }, batches: [[:put(field)]] })
  outline = """
    #1 window
      #2 text_field (withheld), labeled by #3, focused
      #3 text (withheld)

    """
  with_tool(() => {
    write_file("x", whole[..whole.size - 7])  // This is inside the last child's id.
    expect run_command("tree x --partial") == CommandResult { stdout: outline, stderr: left_out(1) }
    for command in commands {
      result = run_command("{command} --partial")
      expect not (result.stdout + result.stderr).contains("hunter")
    }

    expect run_command("save x --partial --out out --at 0").exit_code == 0
    expect read_file_bytes("out") is some(saved) and not saved.contains("hunter")
  })
}

test "--partial answers as for the whole batches, with the model's texts withheld" (seed: u64)
    with scenarios {
  story = stories.captures(seed, 1)[0]
  whole = file_of(story)
  start = file_of(Capture { snapshot: story.snapshot }).size
  size = start + Int(seed % u64(whole.size - start + 1))
  expected = model.cut(story, size) else panic("the snapshot is whole")
  notice = if expected.unfinished is none { "" } else { left_out(expected.batches.size + 1) }
  with_tool(
    () => for command in commands {
      write_file("x", file_of(model.without_passwords(expected)))
      write_file("out", "")
      plain = run_command(command)
      saved = read_file_bytes("out")

      write_file("x", whole[..size])
      write_file("out", "")
      expect run_command("{command} --partial")
        == CommandResult { ..plain, stderr: notice + plain.stderr }
      expect read_file_bytes("out") == saved
    }
  )
}

test "--partial changes nothing on a whole file, and is in every help" with scenarios {
  with_tool(() => {
    write_file("x", file_of(sign_in))
    expect run_command("--help").stdout.contains("--partial")
    for command in commands {
      expect run_command("{command} --partial") == run_command(command)
      expect run_command("{command} --help").stdout.contains("--partial")
    }
  })
}

test "a reader that goes away ends the tool with 141" with scenarios {
  with_tool(() => {
    process = start_command("tree in")
    process.close_output()
    expect process.wait_for_exit(1m) == 141
  })
}
