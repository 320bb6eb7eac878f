"""Writes the capture of a modal dialog to standard output. Its output is kept in confirm.axs."""
import sys

from recorder import MODAL, capture, focus, node, put, remove, set_children

window = [node(1, "window", "Mail", children=[2]), node(2, "button", "Delete")]

batches = [
    # 1: The dialog opens and leaves the focus behind it, until 2: the user clicks inside it.
    [
        put(node(3, "dialog", "Confirm", children=[4], state=MODAL)),
        put(node(4, "button", "OK")),
        set_children(1, [2, 3]),
    ],
    [focus(4)],
    # 3: It closes, and doesn't give the focus back.
    [remove(3), remove(4), set_children(1, [2]), focus(None)],
]

sys.stdout.buffer.write(capture(root=1, focus=2, nodes=window, batches=batches))
