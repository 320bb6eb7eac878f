// How `--partial` reads a capture whose recorder was cut off.
import server/scenarios { CommandResult, read_file_bytes, run_command, write_file }
import ../capture { Capture, Change, Node, Snapshot }
import ../model
import ../recorder { file_of }
import ../samples { hidden_modal, modal }
import ../stories
import ./captures { password_label, sign_in, sign_in_form }
import ./tool { commands, left_out, refusal, spared, with_tool }

const mail = Capture {
  snapshot: Snapshot {
    root: 1,
    focus: 2,
    nodes: [
      Node { id: 1, role: :window, content: :shown("Mail"), children: [2, 3, 4] },
      Node { id: 2, role: :button, content: :shown("Delete") },
      Node { id: 3, role: :text_field, content: :shown("ann"), labels: [2] },
      Node { id: 4, role: :dialog, state: hidden_modal, content: :shown("Confirm"), children: [5] },
      Node { id: 5, role: :button },
    ],
  },
  batches: [
    [:set(4, :state(modal)), :focus(5)],
    [:set(4, :state(hidden_modal)), :focus(none)],
    [:focus(2)],
  ],
}

const plain_form = sign_in_form([password_label, Node { id: 3, role: :text_field, labels: [2] }])
const typing: List<Change> = [:set(3, :content(:shown("hunter2")))]

// Returns the offset of a batch's record in the capture's file. The first batch is number 1.
fn start_of(capture: Capture, batch: Size) -> Size {
  file_of(Capture { ..capture, batches: copy capture.batches[..batch - 1] }).size
}

// Returns the file of a recorder that was cut off halfway through this batch.
fn cut_in(capture: Capture, batch: Size) -> List<u8> {
  middle = (start_of(capture, batch) + start_of(capture, batch + 1)) / 2
  copy file_of(capture)[..middle]
}

fn overwritten(take file: List<u8>, start: Size, bytes: [u8]) -> List<u8> {
  for i, byte in bytes { file[start + i] = byte }
  file
}

fn damaged_batch(capture: Capture, batch: Size, damage: Str) -> CommandResult {
  refusal("batch {batch}, from byte {start_of(capture, batch)}, is damaged: {damage}")
}

test "--partial reads up to the last whole batch, wherever the next one is cut" with scenarios {
  whole = file_of(mail)
  history = """
    moment 1: fault: #5 button has no name
    moment 2: ended: #5 button has no name
    1 fault and 0 rejected batches in 3 moments

    """
  order = """
    #1 window "Mail"
    #2 button "Delete"
    #3 text_field "Delete", value "ann"

    """
  lines = """
    moment 0: focus on #2 button "Delete"
    moment 1: opened: #4 dialog "Confirm"
    moment 1: focus on #5 button (unnamed)
    0 bad returns in 2 moments

    """
  with_tool(() => {
    write_file("x", cut_in(mail, 3))
    expect run_command("check x --partial")
      == CommandResult { exit_code: 1, stdout: history, stderr: left_out(3) }
    expect run_command("check x") == damaged_batch(mail, 3, "it's cut short")

    write_file("x", whole[..whole.size - 4])  // Only the checksum is missing.
    expect run_command("read x --partial") == CommandResult { stdout: order, stderr: left_out(3) }

    write_file("x", whole[..start_of(mail, 2) + 1])  // There's just the count.
    expect run_command("focus x --partial") == CommandResult { stdout: lines, stderr: left_out(2) }
  })
}

test "an unfinished batch isn't a moment" with scenarios {
  with_tool(() => {
    write_file("x", cut_in(mail, 1))
    expect run_command("tree x --partial --at 1") == CommandResult {
      exit_code: 2,
      stderr: left_out(1) + "axsnap: there's no moment 1: the last is 0\n",
    }
  })
}

test "save --partial writes an ordinary snapshot, and still spares a cut capture" with scenarios {
  with_tool(() => {
    write_file("x", cut_in(mail, 3))
    expect run_command("save x --partial --out out")
      == CommandResult { stderr: left_out(3) + "axsnap: saved moment 1\n" }
    expect run_command("read out")
      == CommandResult { stdout: "#4 dialog \"Confirm\", modal\n#5 button (unnamed), focused\n" }

    write_file("cut", cut_in(mail, 1))  // This has no whole batch.
    expect run_command("save in --partial --out cut") == spared
    expect read_file_bytes("cut") == cut_in(mail, 1)
  })
}

test "--partial still refuses a cut header or snapshot, and any other damage" with scenarios {
  cut = cut_in(mail, 3)
  with_tool(() => {
    write_file("x", cut[.."AXSN".size])
    expect run_command("read x --partial") == refusal("x has an unknown format version")
    write_file("x", cut[..start_of(mail, 1) / 2])
    expect run_command("read x --partial")
      == refusal("the snapshot, from byte 5, is damaged: it's cut short")

    write_file("x", overwritten(cut, cut_in(mail, 1).size, [9]))
    expect run_command("check x --partial") == damaged_batch(mail, 1, "its checksum is wrong")

    // The first batch's count now runs past the end of the file.
    write_file("x", overwritten(cut, start_of(mail, 1), [u8(cut.size - start_of(mail, 1))]))
    expect run_command("check x --partial") == damaged_batch(mail, 1, "it's cut short")
  })
}

test "--partial refuses damage that looks like a cut, if a whole batch follows it" with scenarios {
  capture = Capture {
    snapshot: plain_form,
    batches: [typing, [:focus(3)], [:set(3, :role(:password_field))], [:focus(none)]],
  }

  // Batch 2 now seems to give 30 label links, which run past the end of the file.
  damaged = overwritten(file_of(capture), start_of(capture, 2), [127, 1, 7, 0, 0, 0, 3, 30])
  refused = damaged_batch(capture, 2, "it's cut short")
  with_tool(() => {
    write_file("x", damaged[..start_of(capture, 4)])
    for command in commands { expect run_command("{command} --partial") == refused }

    write_file("x", damaged[..cut_in(capture, 4).size])
    expect run_command("save x --partial --at 1 --out out") == refused
    expect read_file_bytes("out") is none

    // It's only the whole batch 3 that gives the damage away.
    write_file("x", damaged[..cut_in(capture, 3).size])
    expect run_command("check x --partial").stderr == left_out(2)
  })
}

test "--partial doesn't take a run of zeros for a whole batch" with scenarios {
  button = Node { id: 0, role: :button, content: :shown("Go") }
  adding: List<Change> = [:focus(0), :put(button), :set(1, :children([2, 3, 0]))]
  capture = Capture { snapshot: plain_form, batches: [typing, adding] }
  whole = file_of(capture)
  with_tool(
    () => for size in start_of(capture, 2) + 1..whole.size {
      write_file("x", whole[..size])
      expect run_command("check x --partial") == CommandResult {
        stdout: "0 faults and 0 rejected batches in 2 moments\n",
        stderr: left_out(2),
      }
    }
  )
}

test "--partial answers as for the whole batches, with the model's texts withheld" (seed: u64)
    with scenarios {
  story = stories.captures(seed, 1)[0]
  whole = file_of(story)
  start = file_of(Capture { snapshot: story.snapshot }).size
  size = start + Int(seed % u64(whole.size - start + 1))
  expected = model.cut(story, size) else panic("the snapshot is whole")
  notice = if expected.unfinished is none { "" } else { left_out(expected.batches.size + 1) }
  with_tool(
    () => for command in commands {
      write_file("x", file_of(model.without_passwords(expected)))
      write_file("out", "")
      plain = run_command(command)
      saved = read_file_bytes("out")

      write_file("x", whole[..size])
      write_file("out", "")
      expect run_command("{command} --partial")
        == CommandResult { ..plain, stderr: notice + plain.stderr }
      expect read_file_bytes("out") == saved
    }
  )
}

test "--partial changes nothing on a whole file, and is in every help" with scenarios {
  with_tool(() => {
    write_file("x", file_of(sign_in))
    expect run_command("--help").stdout.contains("--partial")
    for command in commands {
      expect run_command("{command} --partial") == run_command(command)
      expect run_command("{command} --help").stdout.contains("--partial")
    }
  })
}
