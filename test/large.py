#!/usr/bin/env -S python3 -B
"""Runs each command of the built program on large and awkward captures, and checks the answers."""
import struct
import sys

from harness import capture_of, records, run, write_input
from recorder import FOCUSABLE, HIDDEN, MODAL, focus, node, put
from recorder import set_children, set_labels, set_state, set_text

SIZE = int(sys.argv[1]) if len(sys.argv) > 1 else 100_000


def answer(*args, exit_code=0, timeout=60):
    """Returns the lines that a command prints. Every password here begins with "hunter"."""
    done = run(*args, timeout=timeout)
    print(f"  {args[0]}: {done.seconds:.2f} s")
    assert done.exit_code == exit_code, (args, done.exit_code, done.stderr)
    assert "hunter" not in done.stdout + done.stderr
    return done.lines


def try_commands(nodes, batches, *, stops, faults, first_faulty, rejected=0, bad_returns=0, withheld=()):
    """`stops` is the length of the last moment's reading order. No rejected batch follows a fault."""
    write_input(capture_of(nodes, batches))
    skipped = [f"axsnap: skipped {rejected:,} invalid batches"] if rejected else []
    assert len(answer("tree", "in")) == len(nodes) + len(skipped)
    assert len(answer("read", "in")) == stops + len(skipped)
    checked = answer("check", "in", exit_code=1)
    if withheld:
        ids = " ".join(f"#{id}" for id in withheld)
        assert checked.pop() == f"axsnap: withheld names weren't checked: {ids}"

    assert checked[-1].startswith(f"{faults:,} fault")
    traced = answer("focus", "in", exit_code=min(bad_returns, 1))
    assert traced[-1].startswith(f"{bad_returns:,} bad return")
    assert answer("save", "in", "--out", "out") == skipped + [f"axsnap: saved moment {first_faulty}"]
    assert answer("read", "out") + skipped == answer("read", "in", "--at", str(first_faulty))
    with open("out", "rb") as file:
        assert b"hunter" not in file.read()


ROWS = range(1, SIZE * 3, 3)


def long_form(shows_passwords=False):
    """Each row is a group, a label and a password field, or else a plain field with a password."""
    nodes = [node(0, "window", "Form", children=ROWS)]
    for row in ROWS:
        role, text = ("text_field", f"hunter{row}") if shows_passwords else ("password_field", "")
        nodes.append(node(row, "group", children=[row + 1, row + 2]))
        nodes.append(node(row + 1, "text", f"Row {row}"))
        nodes.append(node(row + 2, role, text, labels=[row + 1]))
    return nodes


def filling_in():
    """The user types in every row, and then the last one is hidden with the focus still in it."""
    batches = [[focus(row + 2), set_text(row + 2, f"hunter{row}")] for row in ROWS]
    return batches + [[set_state(ROWS[-1], HIDDEN)]]


def a_long_session():
    try_commands(long_form(), filling_in(), stops=2 * SIZE - 1, faults=1, first_faulty=SIZE + 1)


def a_ticking_title():
    """The form's title counts the seconds, and then the window gets the focus."""
    batches = [[set_text(0, f"Form ({second})")] for second in range(SIZE)] + [[focus(0)]]
    try_commands(long_form(), batches, stops=2 * SIZE + 1, faults=1, first_faulty=SIZE + 1)


def an_unfinished_batch():
    """The recorder is cut off in the checksum of the one batch that marks the password fields."""
    nodes = long_form(shows_passwords=True)
    marking = [put(each) for each in long_form()]
    write_input(capture_of(nodes, filling_in() + [marking])[:-1])

    left_out = f"axsnap: left out batch {SIZE + 2}, which is unfinished"
    moments = f"{SIZE + 2:,} moments"
    assert len(answer("tree", "in", "--partial")) == len(nodes) + 1
    assert len(answer("read", "in", "--partial")) == 2 * SIZE
    checked = answer("check", "in", "--partial", exit_code=1)
    assert checked[-2:] == [f"1 fault and 0 rejected batches in {moments}", left_out]
    assert answer("focus", "in", "--partial")[-2:] == [f"0 bad returns in {moments}", left_out]
    saving = answer("save", "in", "--partial", "--out", "out")
    assert saving == [left_out, f"axsnap: saved moment {SIZE + 1}"]
    assert answer("read", "out") + [left_out] == answer("read", "in", "--partial")


def long_unfinished_batches():
    """Many of these bytes can pass for the count of a record, and many of those records begin as a
    batch does. Only the last change has a whole one."""
    whole_batch = records([[put(each) for each in long_form()]])
    whole_batch += bytes(-len(whole_batch) % 4)
    for change, exit_code in [
        (set_text(0, "lorem ipsum dolor sit amet " * 4 * SIZE), 0),
        (set_text(0, "名a🔑\x01\x01\x01" * 10 * SIZE), 0),
        (set_labels(0, [0xFFFF7F01, 0x01000000] * 10 * SIZE), 0),
        (set_labels(0, struct.unpack(f">{len(whole_batch) // 4}I", whole_batch)), 2),
    ]:
        write_input(capture_of([node(0, "window")], [[change]])[:-1])
        answer("check", "in", "--partial", exit_code=exit_code, timeout=10)


def a_ring_of_labels():
    """Each button is labeled by the next, and by the window around them all. Only one has any text."""
    ring = range(1, SIZE + 1)
    nodes = [node(0, "window", children=ring)]
    nodes += [node(id, "button", "OK" * (id == SIZE), labels=[id % SIZE + 1, 0]) for id in ring]
    try_commands(nodes, [[set_text(SIZE, "")]], stops=SIZE, faults=SIZE, first_faulty=1)


def a_deep_chain():
    """Each link is inside the one before, and they're all named by the text at the bottom."""
    nodes = [node(id, "link", children=[id + 1]) for id in range(SIZE)] + [node(SIZE, "text", "Go")]
    batches = [[set_text(SIZE, "")], [set_state(0, HIDDEN)], [set_state(0, 0), set_text(SIZE, "Go")]]
    try_commands(nodes, batches, stops=SIZE, faults=SIZE, first_faulty=1)


def a_crowded_password_field():
    """A password field holds its label and many buttons. Each button's caption changes, and then the
    last one's is emptied."""
    buttons = range(3, SIZE + 3)
    nodes = [node(0, "window", children=[1]), node(2, "text", "hunter2")]
    nodes += [node(1, "password_field", "hunter2", children=[2, *buttons], labels=[2])]
    nodes += [node(id, "button", "Show") for id in buttons]
    batches = [[set_text(id, f"hunter{id}")] for id in buttons] + [[set_text(buttons[-1], "")]]
    try_commands(nodes, batches, stops=SIZE + 1, faults=1, first_faulty=SIZE + 1, withheld=[1, *buttons])


def circles_of_lists():
    """Each rejected batch puts a text inside the one before, and the password field inside them all.
    Then the password is typed in the last text, and the window gets the focus."""
    texts = range(2, SIZE + 2)
    nodes = [node(0, "window", children=[1, *texts]), node(1, "password_field", labels=[2])]
    nodes += [node(id, "text") for id in texts]
    batches = [[set_children(id - 1, [id, 1])] for id in texts]
    batches.append([set_text(texts[-1], "hunter2"), focus(0)])
    try_commands(
        nodes, batches, stops=SIZE + 1, faults=1, first_faulty=SIZE + 1, rejected=SIZE, withheld=[1]
    )


def many_dialogs():
    """Each dialog opens in turn and takes the focus. Then they close in the same order, and drop it."""
    dialogs = range(1, SIZE + 1)
    nodes = [node(0, "window", "Alerts", children=dialogs)]
    nodes += [node(id, "dialog", f"Alert {id}", state=FOCUSABLE) for id in dialogs]
    batches = [[set_state(id, FOCUSABLE | MODAL), focus(id)] for id in dialogs]
    batches += [[set_state(id, HIDDEN), focus(None)] for id in dialogs]
    try_commands(nodes, batches, stops=1, faults=1, first_faulty=SIZE + 1, bad_returns=SIZE)


def nested_dialogs():
    """Each dialog is inside the one before, and they're all named by the button at the bottom. They
    all close at once, and open again."""
    nodes = [node(id, "dialog", children=[id + 1], labels=[0], state=MODAL) for id in range(SIZE)]
    nodes.append(node(SIZE, "button", "OK"))
    batches = [[set_state(0, HIDDEN)], [set_state(0, MODAL), focus(SIZE)]]
    try_commands(nodes, batches, stops=2, faults=1, first_faulty=0, bad_returns=SIZE)


for case in [
    a_long_session,
    a_ticking_title,
    an_unfinished_batch,
    long_unfinished_batches,
    a_ring_of_labels,
    a_deep_chain,
    a_crowded_password_field,
    circles_of_lists,
    many_dialogs,
    nested_dialogs,
]:
    print(case.__name__.replace("_", " "))
    case()
