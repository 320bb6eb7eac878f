#!/usr/bin/env python3
"""Checks that a small batch is quick, however many other nodes are beside the ones that it changes.

Each case repeats a few small batches next to a crowd of nodes. It has to take about as long as the
crowd with empty batches does. Work that grew with the crowd would take hundreds of times as long.
"""
import math
import os
import resource
import subprocess
import sys

sys.dont_write_bytecode = True
sys.path.insert(0, os.path.join(os.path.dirname(os.path.abspath(__file__)), "..", "examples"))
from recorder import DISABLED, HIDDEN, capture, focus, node, put, remove
from recorder import set_children, set_labels, set_role, set_state, set_text

SIZE = 100_000
WINDOW, HOLDER, LAST, LABEL, PANEL, NEW = range(6)
MEMBERS = range(10, 10 + SIZE)


def form(holder_role, members):
    """The holder has the crowd, and then one more child."""
    return members + [
        node(WINDOW, "window", "Form", children=[HOLDER, LABEL, PANEL]),
        node(HOLDER, holder_role, children=[*MEMBERS, LAST], labels=[LABEL]),
        node(LAST, "text", "Last"),
        node(LABEL, "text", "Label"),
        node(PANEL, "group"),
    ]


# Each crowd has a snapshot's nodes, and any batches that come before the case's own.
fields = form("list", [node(id, "text_field") for id in MEMBERS])
hidden_rows = form("link", [node(id, "text", "Row", state=HIDDEN) for id in MEMBERS])
secret_rows = form("password_field", [node(id, "text", "*") for id in MEMBERS])
label_users = form("list", [node(id, "button", "OK", labels=[LABEL]) for id in MEMBERS])
clearing = [set_children(HOLDER, [LAST])] + [remove(id) for id in MEMBERS]
CROWDS = {
    "fields": (fields, []),
    "hidden rows": (hidden_rows, []),
    "rows in a password field": (secret_rows, []),
    "buttons that are gone": (label_users, [clearing]),
}

# Each case is a batch and the one that undoes it. None of them hides, shows or renames the crowd.
CASES = {}
for name, id in {"window": WINDOW, "holder": HOLDER, "last child": LAST, "label": LABEL}.items():
    CASES[f"the {name}'s text"] = [set_text(id, "")], [set_text(id, "Text")]
    CASES[f"the {name}'s role"] = [set_role(id, "slider")], [set_role(id, "heading")]
    CASES[f"the {name}'s state"] = [set_state(id, DISABLED), focus(id)], [set_state(id, 0)]
    CASES[f"the {name}'s labels"] = [set_labels(id, [LAST])], [set_labels(id, [])]

CASES["hiding the last child"] = [set_state(LAST, HIDDEN)], [set_state(LAST, 0)]
CASES["adding to the last child"] = (
    [put(node(NEW, "text", "New")), put(node(LAST, "group", children=[NEW]))],
    [remove(NEW), set_children(LAST, [])],
)
CASES["moving the holder"] = (
    [set_children(WINDOW, [LABEL, PANEL]), set_children(PANEL, [HOLDER])],
    [set_children(WINDOW, [HOLDER, LABEL, PANEL]), set_children(PANEL, [])],
)
CASES["rejected batches"] = [remove(HOLDER)], [set_children(HOLDER, [])]


def file_with(start, batches):
    """Adds SIZE batches to a capture, by repeating these."""
    empty = capture(0, None, [])
    return start + capture(0, None, [], batches)[len(empty):] * (SIZE // len(batches))


def seconds_to_check(contents, limit):
    """Returns the processor time that `check` takes, or None if it's stopped at the limit.

    `check` does all that the other commands do with a batch, and more.
    """
    with open("in", "wb") as file:
        file.write(contents)

    before = os.times().children_user
    done = subprocess.run(
        [os.environ["PROGRAM"], "check", "in"],
        capture_output=True,
        preexec_fn=lambda: resource.setrlimit(resource.RLIMIT_CPU, (limit, limit)),
    )
    if done.returncode < 0:
        return None

    assert done.returncode in (0, 1) and done.stdout.endswith(b" moments\n"), done.stderr
    return os.times().children_user - before


slow_cases = []
for crowd, (nodes, first_batches) in CROWDS.items():
    start = capture(WINDOW, None, nodes, first_batches)
    limit = 1 + math.ceil(10 * seconds_to_check(file_with(start, [[]]), limit=60))
    for case, batches in CASES.items():
        if seconds_to_check(file_with(start, batches), limit) is None:
            slow_cases.append(f"{case}, with {SIZE:,} {crowd}: stopped after {limit} s")

if slow_cases:
    sys.exit("\n".join(slow_cases))
