#!/usr/bin/env python3
"""Runs each command of the built program on large and awkward captures, and checks the answers."""
import os
import struct
import subprocess
import sys
import time

sys.dont_write_bytecode = True
sys.path.insert(0, os.path.join(os.path.dirname(os.path.abspath(__file__)), "..", "examples"))
from recorder import FOCUSABLE, HIDDEN, MODAL, capture, focus, node, put
from recorder import set_children, set_labels, set_state, set_text

SIZE = int(sys.argv[1]) if len(sys.argv) > 1 else 100_000


def run(*args, exit_code=0, seconds=60):
    start = time.monotonic()
    done = subprocess.run([os.environ["PROGRAM"], *args], capture_output=True, timeout=seconds)
    print(f"  {args[0]}: {time.monotonic() - start:.2f} s")
    assert done.returncode == exit_code, (args, done.returncode, done.stderr)
    assert b"hunter" not in done.stdout + done.stderr
    return (done.stdout + done.stderr).decode().splitlines()


def try_case(title, nodes, batches, stops, faults, first_faulty, rejected=0, bad_returns=0, withheld=()):
    """`stops` is the length of the last moment's reading order. No rejected batch follows a fault."""
    print(title)
    with open("in", "wb") as file:
        file.write(capture(0, None, nodes, batches))

    skipped = [f"axsnap: skipped {rejected:,} invalid batches"] if rejected else []
    assert len(run("tree", "in")) == len(nodes) + len(skipped)
    assert len(run("read", "in")) == stops + len(skipped)
    checked = run("check", "in", exit_code=1)
    if withheld:
        ids = " ".join(f"#{id}" for id in withheld)
        assert checked.pop() == f"axsnap: withheld names weren't checked: {ids}"

    assert checked[-1].startswith(f"{faults:,} fault")
    traced = run("focus", "in", exit_code=min(bad_returns, 1))
    assert traced[-1].startswith(f"{bad_returns:,} bad return")
    assert run("save", "in", "--out", "out") == skipped + [f"axsnap: saved moment {first_faulty}"]
    assert run("read", "out") + skipped == run("read", "in", "--at", str(first_faulty))
    with open("out", "rb") as file:
        assert b"hunter" not in file.read()


# Each row of this form is a group, a label and a password field. The user types in every row,
# and then the last one is hidden with the focus still in it.
rows = range(1, SIZE * 3, 3)
nodes = [node(0, "window", "Form", children=rows)]
for row in rows:
    nodes.append(node(row, "group", children=[row + 1, row + 2]))
    nodes.append(node(row + 1, "text", f"Row {row}"))
    nodes.append(node(row + 2, "password_field", labels=[row + 1]))
batches = [[focus(row + 2), set_text(row + 2, f"hunter{row}")] for row in rows]
batches.append([set_state(rows[-1], HIDDEN)])
try_case("a long session", nodes, batches, stops=2 * SIZE - 1, faults=1, first_faulty=SIZE + 1)

# The same form's fields start as plain ones. The recorder is cut off in the checksum of the one batch
# that makes them password fields.
print("an unfinished batch")
plain = [node(row + 2, "text_field", f"hunter{row}", labels=[row + 1]) for row in rows]
plain += [each for index, each in enumerate(nodes) if index % 3 or index == 0]
with open("in", "wb") as file:
    file.write(capture(0, None, plain, batches + [[put(each) for each in nodes]])[:-1])

left_out = f"axsnap: left out batch {SIZE + 2}, which is unfinished"
assert len(run("tree", "in", "--partial")) == len(nodes) + 1
assert len(run("read", "in", "--partial")) == 2 * SIZE
assert run("check", "in", "--partial", exit_code=1)[-2:] == [
    f"1 fault and 0 rejected batches in {SIZE + 2:,} moments", left_out]
assert run("focus", "in", "--partial")[-2:] == [f"0 bad returns in {SIZE + 2:,} moments", left_out]
assert run("save", "in", "--partial", "--out", "out") == [left_out, f"axsnap: saved moment {SIZE + 1}"]
assert run("read", "out") + [left_out] == run("read", "in", "--partial")

# Many of these bytes can pass for the count of a record, and many of those records begin as a batch
# does. Only the last case has a whole one.
print("long unfinished batches")
window = [node(0, "window")]
whole_batch = capture(0, None, window, [[put(each) for each in nodes]])[len(capture(0, None, window)):]
whole_batch += bytes(-len(whole_batch) % 4)
for change, exit_code in [
    (set_text(0, "lorem ipsum dolor sit amet " * 4 * SIZE), 0),
    (set_text(0, "名a🔑\x01\x01\x01" * 10 * SIZE), 0),
    (set_labels(0, [0xFFFF7F01, 0x01000000] * 10 * SIZE), 0),
    (set_labels(0, struct.unpack(f">{len(whole_batch) // 4}I", whole_batch)), 2),
]:
    with open("in", "wb") as file:
        file.write(capture(0, None, window, [[change]])[:-1])

    run("check", "in", "--partial", exit_code=exit_code, seconds=10)

# The same form's title counts the seconds, and then the window gets the focus.
batches = [[set_text(0, f"Form ({second})")] for second in range(SIZE)] + [[focus(0)]]
try_case("a ticking title", nodes, batches, stops=2 * SIZE + 1, faults=1, first_faulty=SIZE + 1)

# Each button is labeled by the next, and by the window around them all. Only one has any text.
ring = range(1, SIZE + 1)
nodes = [node(0, "window", children=ring)]
nodes += [node(id, "button", "OK" * (id == SIZE), labels=[id % SIZE + 1, 0]) for id in ring]
try_case("a ring of labels", nodes, [[set_text(SIZE, "")]], stops=SIZE, faults=SIZE, first_faulty=1)

# Each link is inside the one before, and they're all named by the text at the bottom.
nodes = [node(id, "link", children=[id + 1]) for id in range(SIZE)] + [node(SIZE, "text", "Go")]
batches = [[set_text(SIZE, "")], [set_state(0, HIDDEN)], [set_state(0, 0), set_text(SIZE, "Go")]]
try_case("a deep chain", nodes, batches, stops=SIZE, faults=SIZE, first_faulty=1)

# A password field holds its label and many buttons. Each button's caption changes, and then the
# last one's is emptied.
buttons = range(3, SIZE + 3)
nodes = [node(0, "window", children=[1]), node(2, "text", "hunter2")]
nodes += [node(1, "password_field", "hunter2", children=[2, *buttons], labels=[2])]
nodes += [node(id, "button", "Show") for id in buttons]
batches = [[set_text(id, f"hunter{id}")] for id in buttons] + [[set_text(buttons[-1], "")]]
try_case("a crowded password field", nodes, batches, stops=SIZE + 1, faults=1, first_faulty=SIZE + 1,
         withheld=[1, *buttons])

# Each rejected batch puts a text inside the one before, and the password field inside them all.
# Then the password is typed in the last text, and the window gets the focus.
texts = range(2, SIZE + 2)
nodes = [node(0, "window", children=[1, *texts]), node(1, "password_field", labels=[2])]
nodes += [node(id, "text") for id in texts]
batches = [[set_children(id - 1, [id, 1])] for id in texts]
batches.append([set_text(texts[-1], "hunter2"), focus(0)])
try_case("circles of lists", nodes, batches, SIZE + 1, faults=1, first_faulty=SIZE + 1, rejected=SIZE,
         withheld=[1])

# Each dialog opens in turn and takes the focus. Then they close in the same order, and drop it.
dialogs = range(1, SIZE + 1)
nodes = [node(0, "window", "Alerts", children=dialogs)]
nodes += [node(id, "dialog", f"Alert {id}", state=FOCUSABLE) for id in dialogs]
batches = [[set_state(id, FOCUSABLE | MODAL), focus(id)] for id in dialogs]
batches += [[set_state(id, HIDDEN), focus(None)] for id in dialogs]
try_case("many dialogs", nodes, batches, 1, faults=1, first_faulty=SIZE + 1, bad_returns=SIZE)

# Each dialog is inside the one before, and they're all named by the button at the bottom. They all
# close at once, and open again.
nodes = [node(id, "dialog", children=[id + 1], labels=[0], state=MODAL) for id in range(SIZE)]
nodes.append(node(SIZE, "button", "OK"))
batches = [[set_state(0, HIDDEN)], [set_state(0, MODAL), focus(SIZE)]]
try_case("nested dialogs", nodes, batches, stops=2, faults=1, first_faulty=0, bad_returns=SIZE)
