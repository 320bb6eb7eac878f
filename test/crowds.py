#!/usr/bin/env python3
"""Checks that a small batch is quick, however many other nodes are beside the ones that it changes.

Each case repeats a few small batches next to a crowd of nodes. It has to take about as long as the
crowd with empty batches does. Work that grew with the crowd would take hundreds of times as long.
"""
import math
import os
import resource
import subprocess
import sys

sys.dont_write_bytecode = True
sys.path.insert(0, os.path.join(os.path.dirname(os.path.abspath(__file__)), "..", "examples"))
from recorder import DISABLED, FOCUSABLE, HIDDEN, MODAL, capture, focus, node, put, remove
from recorder import set_children, set_labels, set_role, set_state, set_text

SIZE = 100_000
WINDOW, HOLDER, LAST, LABEL, PANEL, NEW = range(6)
MEMBERS = range(10, 10 + SIZE)


def form(holder_role, members):
    """The holder has the crowd, and then one more child."""
    return members + [
        node(WINDOW, "window", "Form", children=[HOLDER, LABEL, PANEL]),
        node(HOLDER, holder_role, children=[*MEMBERS, LAST], labels=[LABEL]),
        node(LAST, "text", "Last"),
        node(LABEL, "text", "Label"),
        node(PANEL, "group"),
    ]


# Each crowd has a snapshot's nodes, and any batches that come before the case's own.
fields = form("list", [node(id, "text_field") for id in MEMBERS])
hidden_rows = form("link", [node(id, "text", "Row", state=HIDDEN) for id in MEMBERS])
secret_rows = form("password_field", [node(id, "text", "*") for id in MEMBERS])
label_users = form("list", [node(id, "button", "OK", labels=[LABEL]) for id in MEMBERS])
clearing = [set_children(HOLDER, [LAST])] + [remove(id) for id in MEMBERS]
CROWDS = {
    "fields": (fields, []),
    "hidden rows": (hidden_rows, []),
    "rows in a password field": (secret_rows, []),
    "buttons that are gone": (label_users, [clearing]),
}

# Each case is a batch and the one that undoes it. None of them hides, shows or renames the crowd.
CASES = {}
for name, id in {"window": WINDOW, "holder": HOLDER, "last child": LAST, "label": LABEL}.items():
    CASES[f"the {name}'s text"] = [set_text(id, "")], [set_text(id, "Text")]
    CASES[f"the {name}'s role"] = [set_role(id, "slider")], [set_role(id, "heading")]
    CASES[f"the {name}'s state"] = [set_state(id, DISABLED), focus(id)], [set_state(id, 0)]
    CASES[f"the {name}'s labels"] = [set_labels(id, [LAST])], [set_labels(id, [])]

CASES["hiding the last child"] = [set_state(LAST, HIDDEN)], [set_state(LAST, 0)]
CASES["adding to the last child"] = (
    [put(node(NEW, "text", "New")), put(node(LAST, "group", children=[NEW]))],
    [remove(NEW), set_children(LAST, [])],
)
CASES["moving the holder"] = (
    [set_children(WINDOW, [LABEL, PANEL]), set_children(PANEL, [HOLDER])],
    [set_children(WINDOW, [HOLDER, LABEL, PANEL]), set_children(PANEL, [])],
)
CASES["rejected batches"] = [remove(HOLDER)], [set_children(HOLDER, [])]

# With dialogs, the holder can take focus, and the panel is open unless a case closes it.
OPEN = MODAL | FOCUSABLE
opening = [set_state(HOLDER, FOCUSABLE), set_role(PANEL, "dialog"), set_state(PANEL, OPEN)]
holding = [set_role(HOLDER, "dialog"), set_state(HOLDER, OPEN), set_state(LAST, FOCUSABLE)]
dialogs = form("list", [node(id, "dialog", "Alert", state=OPEN) for id in MEMBERS])
DIALOG_CROWDS = {
    "open dialogs": (dialogs, [opening]),
    "fields in a dialog": (fields, [holding]),
    "hidden rows beside a dialog": (hidden_rows, [opening]),
    "withheld rows beside a dialog": (secret_rows, [opening + [set_role(HOLDER, "link")]]),
}

DIALOG_CASES = {
    name: CASES[name]
    for name in ["the window's text", "the holder's text", "moving the holder", "rejected batches"]
}
DIALOG_CASES["moving focus"] = [focus(MEMBERS[0])], [focus(MEMBERS[-1])]
DIALOG_CASES["naming the holder by its last child"] = (
    [set_labels(HOLDER, []), set_state(PANEL, 0), set_text(LAST, "Text"), focus(HOLDER)],
    [set_text(LAST, ""), focus(None)],
    [focus(HOLDER)],
    [focus(None)],
)
for name, id in {"holder": HOLDER, "first child": MEMBERS[0], "last child": LAST}.items():
    DIALOG_CASES[f"opening the {name}"] = (
        [set_state(PANEL, 0), set_role(id, "dialog"), set_state(id, OPEN), focus(id)],
        [set_state(id, FOCUSABLE), focus(MEMBERS[-1])],
    )

DIALOG_CASES["adding a dialog"] = (
    [put(node(NEW, "dialog", labels=[LAST], state=OPEN)), set_children(LAST, [NEW]), focus(NEW)],
    [remove(NEW), set_children(LAST, []), focus(HOLDER)],
)

# The holder is a dialog, whose links are each inside the one before. The deepest has the focus.
links = [node(id, "link", children=[id + 1]) for id in MEMBERS[:-1]]
links += [node(MEMBERS[-1], "link", "Go"), node(HOLDER, "group", children=[MEMBERS[0], LAST])]
chain = links + [node(WINDOW, "window", children=[HOLDER]), node(LAST, "text", "Last")]
DEEP_CROWDS = {"nested links in a dialog": (chain, [holding + [focus(MEMBERS[-1])]])}
DEEP_CASES = {name: DIALOG_CASES[name] for name in ["the window's text", "moving focus"]}
DEEP_CASES["adding to the last child"] = CASES["adding to the last child"]

# These crowds stay hidden, or have left the holder, whatever is hidden or shown around them.
hiding = [set_state(id, HIDDEN) for id in MEMBERS]
blink = [[set_state(HOLDER, HIDDEN)], [set_state(HOLDER, 0)]]
hidden_users = form("list", [node(id, "button", labels=[WINDOW], state=HIDDEN) for id in MEMBERS])
HIDDEN_CROWDS = {
    "rows that were always hidden": (hidden_rows, []),
    "fields that were hidden later": (fields, blink + [hiding]),
    "buttons that are gone": (label_users, blink + [clearing]),
    "hidden buttons named by the holder": (
        hidden_users,
        [[set_text(WINDOW, ""), set_text(LABEL, "")]],
    ),
}

HIDDEN_CASES = {
    "hiding the holder": blink,
    "hiding the window": ([set_state(WINDOW, HIDDEN)], [set_state(WINDOW, 0)]),
    "hiding the holder and its last child": (
        [set_state(HOLDER, HIDDEN), set_state(LAST, HIDDEN)],
        [set_state(HOLDER, 0), set_state(LAST, 0)],
    ),
    "moving the holder into a hidden panel": (
        CASES["moving the holder"][0] + [set_state(PANEL, HIDDEN)],
        CASES["moving the holder"][1],
    ),
}


# A label that's withheld still names its users, so they don't have to be judged again and again.
bare_users = form("list", [node(id, "button", labels=[LABEL]) for id in MEMBERS])
spare_users = form("list", [node(id, "button", labels=[LABEL, LAST]) for id in MEMBERS])
USER_CROWDS = {
    "buttons with captions": (label_users, []),
    "buttons with just the label": (bare_users, []),
    "buttons with a second label": (spare_users, []),
}
USER_CASES = {"withholding the label": ([set_text(LABEL, None)], [set_text(LABEL, "Text")])}


# Here the crowd is of characters. No case sets a text or prints a name, so none should take time for
# them, even if they have to be gone through to the end to find that they can't be heard.
def long_texts(text):
    nodes = [
        node(WINDOW, "window", text, children=[HOLDER, LABEL, PANEL]),
        node(HOLDER, "link", text, children=[LAST], labels=[LABEL]),
        node(LAST, "text", text),
        node(LABEL, "text", text),
        node(PANEL, "dialog", text, state=MODAL),
    ]
    return nodes, []


TEXT_CROWDS = {"words": long_texts("word " * SIZE), "icons": long_texts("\ue001 " * SIZE)}
TEXT_CASES = {name: CASES[name] for name in ["moving the holder", "rejected batches"]}
for name, id in {"window": WINDOW, "holder": HOLDER, "last child": LAST, "label": LABEL}.items():
    for part in ["role", "labels"]:
        TEXT_CASES[f"the {name}'s {part}"] = CASES[f"the {name}'s {part}"]

for name, id in {"holder": HOLDER, "last child": LAST, "label": LABEL}.items():
    TEXT_CASES[f"hiding the {name}"] = [set_state(id, HIDDEN)], [set_state(id, 0)]

TEXT_CASES["the dialog's state"] = [set_state(PANEL, MODAL | DISABLED)], [set_state(PANEL, MODAL)]
TEXT_CASES["adding to the last child"] = (
    [put(node(NEW, "image")), set_children(LAST, [NEW])],
    [remove(NEW), set_children(LAST, [])],
)

# `check` does all that `tree`, `read` and `save` do with a batch, and `focus` does all that `check`
# does.
TRIALS = [
    ("check", CROWDS, CASES),
    ("focus", DIALOG_CROWDS, DIALOG_CASES),
    ("focus", DEEP_CROWDS, DEEP_CASES),
    ("focus", HIDDEN_CROWDS, HIDDEN_CASES),
    ("check", USER_CROWDS, USER_CASES),
    ("focus", TEXT_CROWDS, TEXT_CASES),
]


def file_with(start, batches):
    """Adds SIZE batches to a capture, by repeating these."""
    empty = capture(0, None, [])
    return start + capture(0, None, [], batches)[len(empty):] * (SIZE // len(batches))


def seconds_to_run(command, contents, limit):
    """Returns the processor time that a command takes, or None if it's stopped at the limit."""
    with open("in", "wb") as file:
        file.write(contents)

    before = os.times().children_user
    done = subprocess.run(
        [os.environ["PROGRAM"], command, "in"],
        capture_output=True,
        preexec_fn=lambda: resource.setrlimit(resource.RLIMIT_CPU, (limit, limit)),
    )
    if done.returncode < 0:
        return None

    assert done.returncode in (0, 1) and done.stdout.endswith(b" moments\n"), done.stderr
    return os.times().children_user - before


slow_cases = []
for command, crowds, cases in TRIALS:
    for crowd, (nodes, first_batches) in crowds.items():
        start = capture(WINDOW, None, nodes, first_batches)
        limit = 1 + math.ceil(10 * seconds_to_run(command, file_with(start, [[]]), limit=60))
        for case, batches in cases.items():
            if seconds_to_run(command, file_with(start, batches), limit) is None:
                slow_cases.append(f"{command}: {case}, with {SIZE:,} {crowd}: stopped after {limit} s")

if slow_cases:
    sys.exit("\n".join(slow_cases))
