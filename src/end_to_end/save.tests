// Which moment `save` writes, and which files it replaces.
import file_details
import random
import server/scenarios {
  CommandResult, check_all_or_nothing, check_concurrent, read_file, read_file_bytes, run_command,
  write_file,
}
import ../capture { Capture, Node, Snapshot }
import ../model
import ../recorder { file_of }
import ../stories
import ./captures { sign_in }
import ./tool { first_faulty, nothing_saved, refusal, skipped, spared, unchecked_at, with_tool }

test "save writes the first faulty moment, with no password in it" with scenarios {
  with_tool(() => {
    expect run_command("save in --out out")
      == CommandResult { stderr: skipped + "axsnap: saved moment 3\n" }
    expect read_file_bytes("out") is some(saved) and not saved.contains("hunter")
    expect run_command("read out") == CommandResult { stdout: run_command("read in --at 3").stdout }

    expect run_command("save in --out out --at 0")
      == CommandResult { stderr: "axsnap: saved moment 0\n" }
    expect run_command("tree out") == run_command("tree in --at 0")
  })
}

test "a saved snapshot gives the reports of the moment that it came from" (seed: u64)
    with scenarios {
  with_tool(
    () => for capture in stories.captures(seed, 2) {
      write_file("x", file_of(capture))
      moment = Int(seed % u64(capture.batches.size + 1))
      expect run_command("save x --out out --at {moment}").exit_code == 0
      now = model.moments(model.without_passwords(capture))[moment]
      for command in ["tree", "read", "check"] {
        stderr = if command == "check" { unchecked_at([now]) } else { "" }
        expect run_command("{command} out --at 0")
          == CommandResult { ..run_command("{command} x --at {moment}"), stderr }
      }
    }
  )
}

// Most drawn captures are faulty from the start, so this picks one of each kind: with no fault,
// faulty at once, and faulty as late as can be found.
fn varied_captures(seed: u64) -> List<Capture> {
  sorted = stories.captures(seed, 12).sorted_by(capture => first_faulty(capture) else -1)
  [sorted[0], sorted[sorted.size / 2], sorted[sorted.size - 1]]
}

test "without --at, save writes the model's first faulty moment, or nothing" (seed: u64)
    with scenarios {
  with_tool(
    () => for capture in varied_captures(seed) {
      write_file("x", file_of(capture))
      write_file("out", "earlier")
      result = run_command("save x --out out")
      moment = first_faulty(capture) else {
        expect result.exit_code == 1 and read_file("out") == "earlier"
        continue
      }

      expect result.exit_code == 0 and result.stderr.ends_with("axsnap: saved moment {moment}\n")

      now = model.moments(model.without_passwords(capture))[moment]
      nodes = model.subtree(now, now.root).filter_map(id => model.find(now, id))
      expect read_file_bytes("out") == file_of(Capture { snapshot: Snapshot { ..now, nodes } })
      expect run_command("check out --at 0")
        == CommandResult { ..run_command("check x --at {moment}"), stderr: unchecked_at([now]) }
    }
  )
}

test "save writes nothing if there's no fault, or nowhere safe to write" with scenarios {
  with_tool(() => {
    write_file("x", file_of(Capture { ..sign_in, batches: copy sign_in.batches[..2] }))
    expect run_command("save x --out out") == CommandResult { exit_code: 1, stderr: nothing_saved }
    expect read_file("out") is none

    expect run_command("save in --out ./in") == refusal("--out is the capture itself")
    expect read_file_bytes("in") == file_of(sign_in)
    expect run_command("save in --out missing/out").exit_code == 3
  })
}

const inbox = Capture {
  snapshot: Snapshot {
    root: 1,
    focus: 2,
    nodes: [
      Node { id: 1, role: :window, content: :shown("Inbox 4"), children: [2] },
      Node { id: 2, role: :button, content: :shown("Send") },
    ],
  },
  batches: [[:set(1, :content(:shown("Inbox 21"))), :set(2, :content(:shown("")))]],
}

test "save doesn't replace another capture, even one that's cut short" with scenarios {
  whole = file_of(inbox)
  history = "moment 1: fault: #2 button has no name\n1 fault and 0 rejected batches in 2 moments\n"
  with_tool(() => {
    write_file("x", whole)
    write_file("a", whole)
    expect run_command("save x --out a") == spared
    expect run_command("check a") == CommandResult { exit_code: 1, stdout: history }

    write_file("cut", whole[..whole.size - 6])
    expect run_command("save x --out cut") == spared
    expect read_file_bytes("cut") == whole[..whole.size - 6]
  })
}

test "of the files that begin as a capture does, save only replaces a whole snapshot" (seed: u64)
    with scenarios {
  story = stories.captures(seed, 1)[0]
  snapshot = file_of(Capture { snapshot: story.snapshot })
  recording = file_of(Capture { ..story, batches: story.batches + [[]] })
  var rng = random.new(seed), flipped = copy snapshot
  flipped[4 + rng.below(snapshot.size - 4)] ^= 1 << rng.below(8)
  kept: List<List<u8>> = [
    recording,
    copy recording[..snapshot.size + 1 + rng.below(recording.size - snapshot.size)],
    copy snapshot[..4 + rng.below(snapshot.size - 4)],
    flipped,
    concat(["AXSN\u{2}", snapshot[5..]]),
    file_of(Capture { snapshot: Snapshot { ..story.snapshot, root: 99 } }),
  ]
  replaced: List<List<u8>> = [snapshot, copy snapshot[..rng.below(4)], copy recording[1..]]
  with_tool(() => {
    for contents in kept {
      write_file("out", contents)
      expect run_command("save in --out out") == spared and read_file_bytes("out") == contents
    }

    expect run_command("save in --out new").exit_code == 0
    for contents in replaced {
      write_file("out", contents)
      expect run_command("save in --out out").exit_code == 0
      expect read_file_bytes("out") == read_file_bytes("new")
    }
  })
}

test "a capture at --out is refused after the input is read, and before a moment is picked"
    with scenarios {
  with_tool(() => {
    expect run_command("save x --out in") == refusal("\"x\": no such file or folder")
    write_file("x", file_of(Capture { snapshot: Snapshot { root: 1, nodes: [] } }))
    expect run_command("save x --out in")
      == refusal("the snapshot is invalid: the root, #1, doesn't exist")

    write_file("x", file_of(Capture { snapshot: inbox.snapshot }))
    expect run_command("save x --out x") == refusal("--out is the capture itself")
    for at in ["", "--at 0", "--at 9"] { expect run_command("save x --out in {at}") == spared }
    expect read_file_bytes("in") == file_of(sign_in)
  })
}

fn set_mode(path: Path, mode: Int) {
  scenarios.main_host().edit_disk(disk => {
    with Fs, Disk, FileInfo, FileControl = edit disk { file_details.chmod(path, mode) }
  })
}

test "save leaves a file that it can write but can't read" with scenarios {
  with_tool(() => {
    write_file("out", "notes")
    set_mode("out", 0o200)
    expect run_command("save in --out out")
      == CommandResult { exit_code: 3, stderr: "axsnap: \"out\": access is denied\n" }

    set_mode("out", 0o600)
    expect read_file("out") == "notes"
  })
}

test "whatever fails, a save leaves the old snapshot or the new one" with scenarios {
  with_tool(() => {
    expect run_command("save in --out out --at 0").exit_code == 0
    check_all_or_nothing("save in --out out", reads: ["tree out"])
  })
}

test "a command that runs during a save acts as if it ran before or after" with scenarios {
  with_tool(() => {
    expect run_command("save in --out out --at 0").exit_code == 0
    check_concurrent("save in --out out", each("tree out", "save in --out out --at 1"))
  })
}
