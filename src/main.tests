// How the tool stops on bad input or lost output. end_to_end/ has the other tests of the real main.
import server/scenarios { run_command, start_command, write_file }
import ./capture { Node }
import ./end_to_end/captures { sign_in }
import ./end_to_end/tool { refusal, with_tool }
import ./recorder { file_of }
import ./samples { text }

test "bad input is refused with its reason" with scenarios {
  with_tool(() => {
    expect run_command("tree x") == refusal("\"x\": no such file or folder")
    expect run_command("tree in --at 5") == refusal("there's no moment 5: the last is 4")
    expect run_command("tree in --at -1").exit_code == 2

    write_file("x", "hello")
    expect run_command("tree x") == refusal("x isn't a capture")
    write_file("x", "AXSN\u{2}")
    expect run_command("tree x") == refusal("x has an unknown format version")
    write_file("x", "AXSN\u{1}")
    expect run_command("tree x") == refusal("the snapshot, from byte 5, is damaged: it's cut short")

    whole = file_of(sign_in)
    write_file("x", concat([whole, [0, 1, 2, 3, 4]]))
    expect run_command("tree x")
      == refusal("batch 5, from byte {whole.size}, is damaged: its checksum is wrong")

    write_file("x", file_of(Capture { snapshot: Snapshot { root: 1, nodes: [] } }))
    expect run_command("tree x") == refusal("the snapshot is invalid: the root, #1, doesn't exist")
    expect run_command("focus x") == run_command("check x")
  })
}

test "a reader that goes away ends the tool with 141" with scenarios {
  with_tool(() => {
    process = start_command("tree in")
    process.close_output()
    expect process.wait_for_exit(1m) == 141
  })
}

test "a snapshot that defines an id twice is refused" with scenarios {
  nodes: List<Node> = [Node { id: 1, role: :window, children: [4] }, text(4, "Hi"), text(4, "Ho")]
  with_tool(() => {
    write_file("x", file_of(Capture { snapshot: Snapshot { root: 1, nodes } }))
    expect run_command("read x") == refusal("the snapshot is invalid: #4 is defined twice")
  })
}
