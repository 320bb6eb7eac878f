#!/usr/bin/env python3
"""Checks that 20,000 small batches take under a second, in captures where they once took a minute."""
import os
import subprocess
import sys

sys.dont_write_bytecode = True
sys.path.insert(0, os.path.join(os.path.dirname(os.path.abspath(__file__)), "..", "examples"))
from recorder import HIDDEN, capture, node, set_children, set_state

ANSWERS = [
    (["check"], 0, "0 faults and 0 rejected batches in 20,001 moments\n"),
    (["focus"], 0, "moment 0: nothing has focus\n0 bad returns in 20,001 moments\n"),
    (["save", "--out", "out"], 1, "axsnap: no moment has a fault, so nothing was saved\n"),
]


def try_case(title, nodes, batch, undoing):
    with open("in", "wb") as file:
        file.write(capture(1, None, nodes, [batch, undoing] * 10_000))

    for args, exit_code, output in ANSWERS:
        before = os.times().children_user
        done = subprocess.run([os.environ["PROGRAM"], *args, "in"], capture_output=True, timeout=20)
        seconds = os.times().children_user - before
        print(f"{title}: {args[0]}: {seconds:.2f} s")
        assert (done.returncode, (done.stdout + done.stderr).decode()) == (exit_code, output)
        assert seconds < 1


document = [
    node(1, "window", "Editor", children=[4, 5]),
    node(2, "text", "lorem ipsum dolor sit amet " * 40_000, children=[3]),
    node(3, "image"),
    node(4, "group", children=[2]),
    node(5, "group"),
]
try_case("a caret in a long text", document, [set_state(3, HIDDEN)], [set_state(3, 0)])
try_case("hiding a long text", document, [set_state(2, HIDDEN)], [set_state(2, 0)])
try_case(
    "moving a long text",
    document,
    [set_children(4, []), set_children(5, [2])],
    [set_children(5, []), set_children(4, [2])],
)

rows = range(10, 100_010)
table = [node(1, "window", "Table", children=[2]), node(2, "list", children=rows)]
table += [node(id, "text", "Row", state=HIDDEN) for id in rows]
try_case("hiding a list of hidden rows", table, [set_state(2, HIDDEN)], [set_state(2, 0)])
