"""Writes the capture of a sign-in form to standard output. Its output is kept in sign_in.axs."""
import sys

from recorder import HIDDEN, capture, focus, node, put, remove
from recorder import set_children, set_role, set_state, set_text

form = [
    node(1, "window", "Sign in", children=[2, 3, 4, 5, 6]),
    node(2, "text", "Email"),
    node(3, "text_field", labels=[2]),
    node(4, "text", "Password"),
    node(5, "password_field", labels=[4]),
    node(6, "button", children=[7]),
    node(7, "text", "Continue"),
]

batches = [
    # 1: The user fills in the form, and 2: turns on "show password".
    [set_text(3, "ann@example.com"), focus(5), set_text(5, "hunter2")],
    [set_role(5, "text_field")],
    # 3: The application removes a node that its parent still lists.
    [remove(7)],
    # 4: A dialog opens, and its close button is only a picture.
    [
        set_children(1, [2, 3, 4, 5, 6, 8]),
        put(node(8, "dialog", children=[9, 10], labels=[9])),
        put(node(9, "heading", "Wrong password")),
        put(node(10, "button", children=[11])),
        put(node(11, "image")),
        focus(10),
    ],
    # 5: The dialog closes and keeps the focus, until 6: the user clicks on a field.
    [set_state(8, HIDDEN)],
    [focus(5)],
]

sys.stdout.buffer.write(capture(root=1, focus=3, nodes=form, batches=batches))
