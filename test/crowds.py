#!/usr/bin/env -S python3 -B
"""Checks that a small batch is quick, however much is beside the nodes that it changes.

A *crowd* is a snapshot with very many nodes or characters, and any batches that set it up. A *case*
is a few small batches, which end by undoing themselves. A *trial* repeats cases beside crowds,
under a limit on their time.
"""
import math
import os
import sys
import tempfile
from collections import namedtuple
from concurrent.futures import ProcessPoolExecutor
from enum import IntEnum

from harness import capture_of, records, run, write_input
from recorder import DISABLED, FOCUSABLE, HIDDEN, MODAL, focus, node, put, remove
from recorder import set_children, set_labels, set_role, set_state, set_text

SIZE = 100_000
MEMBERS = range(10, 10 + SIZE)
OPEN = MODAL | FOCUSABLE

# The ids that cases change. The holder has the crowd's members, and then one last child.
Part = IntEnum("Part", dict(WINDOW=0, HOLDER=1, LAST=2, LABEL=3, PANEL=4, NEW=5, FIRST=MEMBERS[0]))
WINDOW, HOLDER, LAST, LABEL, PANEL, NEW, FIRST = Part


# ## Crowds
# Each returns the start of a capture.

def form(holder_role, members, *batches):
    nodes = members + [
        node(WINDOW, "window", "Form", children=[HOLDER, LABEL, PANEL]),
        node(HOLDER, holder_role, children=[*MEMBERS, LAST], labels=[LABEL]),
        node(LAST, "text", "Last"),
        node(LABEL, "text", "Label"),
        node(PANEL, "group"),
    ]
    return capture_of(nodes, batches)


def many(role, text="", **properties):
    return [node(id, role, text, **properties) for id in MEMBERS]


CLEAR_HOLDER = [set_children(HOLDER, [LAST])] + [remove(id) for id in MEMBERS]
BLINK_HOLDER = [set_state(HOLDER, HIDDEN)], [set_state(HOLDER, 0)]

# With dialogs, the holder can take focus, and the panel is open unless a case closes it.
OPEN_PANEL = [set_state(HOLDER, FOCUSABLE), set_role(PANEL, "dialog"), set_state(PANEL, OPEN)]
OPEN_HOLDER = [set_role(HOLDER, "dialog"), set_state(HOLDER, OPEN), set_state(LAST, FOCUSABLE)]


def fields():
    return form("list", many("text_field"))


def hidden_rows():
    return form("link", many("text", "Row", state=HIDDEN))


def rows_in_a_password_field():
    return form("password_field", many("text", "*"))


def buttons_that_are_gone():
    return form("list", many("button", "OK", labels=[LABEL]), CLEAR_HOLDER)


def open_dialogs():
    return form("list", many("dialog", "Alert", state=OPEN), OPEN_PANEL)


def fields_in_a_dialog():
    return form("list", many("text_field"), OPEN_HOLDER)


def hidden_rows_beside_a_dialog():
    return form("link", many("text", "Row", state=HIDDEN), OPEN_PANEL)


def withheld_rows_beside_a_dialog():
    return form("password_field", many("text", "*"), OPEN_PANEL + [set_role(HOLDER, "link")])


def nested_links_in_a_dialog():
    """The holder is a dialog, whose links are each inside the one before. The deepest has the focus."""
    nodes = [node(id, "link", children=[id + 1]) for id in MEMBERS[:-1]] + [
        node(MEMBERS[-1], "link", "Go"),
        node(HOLDER, "group", children=[FIRST, LAST]),
        node(WINDOW, "window", children=[HOLDER]),
        node(LAST, "text", "Last"),
    ]
    return capture_of(nodes, [OPEN_HOLDER + [focus(MEMBERS[-1])]])


def fields_that_were_hidden_later():
    return form("list", many("text_field"), *BLINK_HOLDER, [set_state(id, HIDDEN) for id in MEMBERS])


def buttons_that_were_shown_and_are_gone():
    return form("list", many("button", "OK", labels=[LABEL]), *BLINK_HOLDER, CLEAR_HOLDER)


def hidden_buttons_named_by_the_holder():
    """Their label is the window, whose only text is that of the holder's last child."""
    buttons = many("button", labels=[WINDOW], state=HIDDEN)
    return form("list", buttons, [set_text(WINDOW, ""), set_text(LABEL, "")])


def buttons_with_captions():
    return form("list", many("button", "OK", labels=[LABEL]))


def buttons_with_one_label():
    return form("list", many("button", labels=[LABEL]))


def buttons_with_two_labels():
    return form("list", many("button", labels=[LABEL, LAST]))


def form_of_long_texts(text):
    return capture_of([
        node(WINDOW, "window", text, children=[HOLDER, LABEL, PANEL]),
        node(HOLDER, "link", text, children=[LAST], labels=[LABEL]),
        node(LAST, "text", text),
        node(LABEL, "text", text),
        node(PANEL, "dialog", text, state=MODAL),
    ])


def many_words():
    return form_of_long_texts("word " * SIZE)


def many_icons():
    """These have to be gone through to the end, to find that they can't be heard."""
    return form_of_long_texts("\ue001 " * SIZE)


def a_document():
    """The holder is a text of 1 MB with a caret in it, and there are two groups to put it in."""
    return capture_of([
        node(WINDOW, "window", "Editor", children=[LABEL, PANEL]),
        node(HOLDER, "text", "lorem ipsum dolor sit amet " * 40_000, children=[LAST]),
        node(LAST, "image"),
        node(LABEL, "group", children=[HOLDER]),
        node(PANEL, "group"),
    ])


def a_table_of_hidden_rows():
    nodes = [node(WINDOW, "window", "Table", children=[HOLDER]), node(HOLDER, "list", children=MEMBERS)]
    return capture_of(nodes + many("text", "Row", state=HIDDEN))


# ## Cases
# Each returns its title, and then its batches.

def changing_text(id):
    return f"{id.name}'s text", [set_text(id, "")], [set_text(id, "Text")]


def withholding_text(id):
    return f"withholding {id.name}", [set_text(id, None)], [set_text(id, "Text")]


def withholding_by_turns(first, second):
    return (
        f"withholding {first.name} and {second.name} by turns",
        [set_text(first, None), set_text(second, "Text")],
        [set_text(first, "Text"), set_text(second, None)],
    )


def changing_role(id):
    return f"{id.name}'s role", [set_role(id, "slider")], [set_role(id, "heading")]


def changing_labels(id):
    return f"{id.name}'s labels", [set_labels(id, [LAST])], [set_labels(id, [])]


def disabling_with_focus(id):
    return f"disabling {id.name}", [set_state(id, DISABLED), focus(id)], [set_state(id, 0)]


def disabling_dialog(id):
    return f"disabling the dialog {id.name}", [set_state(id, MODAL | DISABLED)], [set_state(id, MODAL)]


def hiding(*ids):
    title = "hiding " + " and ".join(id.name for id in ids)
    return title, [set_state(id, HIDDEN) for id in ids], [set_state(id, 0) for id in ids]


def opening(id):
    return (
        f"opening {id.name}",
        [set_state(PANEL, 0), set_role(id, "dialog"), set_state(id, OPEN), focus(id)],
        [set_state(id, FOCUSABLE), focus(MEMBERS[-1])],
    )


def adding_a_text():
    return (
        "replacing LAST with a group that has a text",
        [put(node(NEW, "text", "New")), put(node(LAST, "group", children=[NEW]))],
        [remove(NEW), set_children(LAST, [])],
    )


def adding_an_image():
    return (
        "adding an image to LAST",
        [put(node(NEW, "image")), set_children(LAST, [NEW])],
        [remove(NEW), set_children(LAST, [])],
    )


def adding_a_dialog():
    return (
        "adding a dialog to LAST",
        [put(node(NEW, "dialog", labels=[LAST], state=OPEN)), set_children(LAST, [NEW]), focus(NEW)],
        [remove(NEW), set_children(LAST, []), focus(HOLDER)],
    )


def moving_the_holder(hides_panel=False):
    hide = [set_state(PANEL, HIDDEN)] if hides_panel else []
    return (
        "moving HOLDER into PANEL" + ", which is hidden" * hides_panel,
        [set_children(WINDOW, [LABEL, PANEL]), set_children(PANEL, [HOLDER]), *hide],
        [set_children(WINDOW, [HOLDER, LABEL, PANEL]), set_children(PANEL, [])],
    )


def moving_the_holder_between(home, away):
    return (
        f"moving HOLDER from {home.name} to {away.name}",
        [set_children(home, []), set_children(away, [HOLDER])],
        [set_children(away, []), set_children(home, [HOLDER])],
    )


def moving_focus():
    return "moving focus", [focus(FIRST)], [focus(MEMBERS[-1])]


def naming_the_holder():
    return (
        "naming HOLDER by LAST",
        [set_labels(HOLDER, []), set_state(PANEL, 0), set_text(LAST, "Text"), focus(HOLDER)],
        [set_text(LAST, ""), focus(None)],
        [focus(HOLDER)],
        [focus(None)],
    )


def rejected_batches():
    return "rejected batches", [remove(HOLDER)], [set_children(HOLDER, [])]


def on_each_part(*cases):
    return [case(id) for case in cases for id in [WINDOW, HOLDER, LAST, LABEL]]


# ## Limits
# Each tries the cases beside one crowd, and returns a line for each run that was too slow.

def write_case(start, batches, count):
    write_input(start + records(batches) * (count // len(batches)))


def seconds_to_finish(command, cpu_limit=60):
    """Returns None if the command is stopped at the limit."""
    done = run(command, "in", cpu_limit=cpu_limit)
    if done.exit_code < 0:
        return None

    assert done.exit_code in (0, 1) and done.stdout.endswith(" moments\n"), done.stderr
    return done.seconds


def as_quick_as_empty_batches(commands, crowd, cases):
    """Each case has to take about as long as the crowd with empty batches does. Work that grew with
    the crowd would take hundreds of times as long."""
    start, slow = crowd(), []
    write_case(start, [[]], SIZE)
    limits = {command: 1 + math.ceil(10 * seconds_to_finish(command)) for command in commands}
    for title, *batches in cases:
        write_case(start, batches, SIZE)
        for command, limit in limits.items():
            if seconds_to_finish(command, limit) is None:
                slow.append(f"{command}: {title}, with {crowd.__name__}: stopped after {limit} s")
    return slow


def under_a_second(commands, crowd, cases):
    """20,000 batches that cause no fault have to take under a second. These once took a minute."""
    answers = {
        "check": (0, "0 faults and 0 rejected batches in 20,001 moments\n"),
        "focus": (0, "moment 0: nothing has focus\n0 bad returns in 20,001 moments\n"),
        "save --out out": (1, "axsnap: no moment has a fault, so nothing was saved\n"),
    }
    start, slow = crowd(), []
    for title, *batches in cases:
        write_case(start, batches, 20_000)
        for command in commands:
            done = run(*command.split(), "in", timeout=20)
            assert (done.exit_code, done.stdout + done.stderr) == answers[command], (title, done)
            if done.seconds >= 1:
                slow.append(f"{command}: {title}, with {crowd.__name__}: took {done.seconds:.1f} s")
    return slow


# ## Trials
# `check` does all that `tree`, `read` and `save` do with a batch.

Trial = namedtuple("Trial", "commands crowds cases limit", defaults=[as_quick_as_empty_batches])

TRIALS = [
    # None of these cases hides, shows or renames the crowd.
    Trial(
        ["check"],
        [fields, hidden_rows, rows_in_a_password_field, buttons_that_are_gone],
        on_each_part(changing_text, changing_role, disabling_with_focus, changing_labels)
        + [hiding(LAST), adding_a_text(), moving_the_holder(), rejected_batches()],
    ),
    # Dialogs open and close, and the trace prints names.
    Trial(
        ["check", "focus"],
        [open_dialogs, fields_in_a_dialog, hidden_rows_beside_a_dialog, withheld_rows_beside_a_dialog],
        [changing_text(WINDOW), changing_text(HOLDER), moving_the_holder(), rejected_batches()]
        + [moving_focus(), naming_the_holder(), adding_a_dialog()]
        + [opening(HOLDER), opening(FIRST), opening(LAST)],
    ),
    # The focus is very deep inside the active dialog.
    Trial(
        ["check", "focus"],
        [nested_links_in_a_dialog],
        [changing_text(WINDOW), moving_focus(), adding_a_text()],
    ),
    # These crowds stay hidden, or have left the holder, whatever is hidden or shown around them.
    Trial(
        ["check", "focus"],
        [
            hidden_rows,
            fields_that_were_hidden_later,
            buttons_that_were_shown_and_are_gone,
            hidden_buttons_named_by_the_holder,
        ],
        [hiding(HOLDER), hiding(WINDOW), hiding(HOLDER, LAST), moving_the_holder(hides_panel=True)],
    ),
    Trial(
        ["check", "focus", "save --out out"],
        [a_table_of_hidden_rows],
        [hiding(HOLDER)],
        limit=under_a_second,
    ),
    # A label that's withheld still names its users, so they don't have to be judged again and again.
    Trial(
        ["check"],
        [buttons_with_captions, buttons_with_one_label, buttons_with_two_labels],
        [withholding_text(LABEL)],
    ),
    # `focus` doesn't judge a label's users at all.
    Trial(
        ["focus"],
        [buttons_with_one_label, buttons_with_two_labels],
        [withholding_by_turns(LABEL, LAST), changing_text(LABEL)],
    ),
    # No case here sets a text or prints a name, so none should take time for the long texts.
    Trial(
        ["check", "focus"],
        [many_words, many_icons],
        on_each_part(changing_role, changing_labels)
        + [hiding(HOLDER), hiding(LAST), hiding(LABEL), disabling_dialog(PANEL)]
        + [adding_an_image(), moving_the_holder(), rejected_batches()],
    ),
    Trial(
        ["check", "focus", "save --out out"],
        [a_document],
        [hiding(LAST), hiding(HOLDER), moving_the_holder_between(LABEL, PANEL)],
        limit=under_a_second,
    ),
]


def enter_own_folder():
    os.chdir(tempfile.mkdtemp(dir="."))


if __name__ == "__main__":
    # The limits are on the processor's time, so a few crowds can be tried at once.
    with ProcessPoolExecutor(3, initializer=enter_own_folder) as pool:
        jobs = [
            pool.submit(trial.limit, trial.commands, crowd, trial.cases)
            for trial in TRIALS
            for crowd in trial.crowds
        ]
        slow_runs = [line for job in jobs for line in job.result()]

    if slow_runs:
        sys.exit("\n".join(slow_runs))
