# axsnap
Replays a capture of a window's accessibility tree, to show what a screen reader calls each control
and where keyboard focus gets lost. A capture is one snapshot and then batches of changes. *Moment* 0
is the snapshot, and moment N follows the Nth batch.

Build it with `stet release -o out/axsnap`, and then try it on the example:

    $ out/axsnap check examples/sign_in.axs
    moment 3: batch rejected: #6 lists the child #7, which doesn't exist
    moment 4: fault: #10 button has no name
    moment 5: ended: #10 button has no name
    moment 5: fault: focus is stranded on #10, which is hidden
    moment 6: ended: focus is stranded on #10, which is hidden
    2 faults and 1 rejected batch in 7 moments

    $ out/axsnap save examples/sign_in.axs --out out/fault.axs
    axsnap: skipped 1 invalid batch
    axsnap: saved moment 4

    $ out/axsnap read out/fault.axs
    #1 window "Sign in"
    #2 text "Email"
    #3 text_field "Email", value "ann@example.com"
    #4 text "Password"
    #5 text_field "Password", value (withheld)
    #6 button "Continue"
    #8 dialog "Wrong password"
    #9 heading "Wrong password"
    #10 button (unnamed), focused

| Command | What it does | With `--at MOMENT` |
|-|-|-|
| `tree CAPTURE` | Prints every node of the last moment | That moment |
| `read CAPTURE` | Prints the last moment's reading order, with spoken names | That moment |
| `check CAPTURE` | Says when each fault begins and ends, and which batches are rejected | That moment's faults |
| `focus CAPTURE` | Traces where focus goes, as modal dialogs open and close | |
| `save CAPTURE --out FILE` | Saves the first faulty moment as a snapshot, which every command can read | That moment |

Every command also takes `--partial`, to read a capture whose recorder was cut off in the middle of a
batch:

    $ head -c -3 examples/sign_in.axs > out/cut.axs
    $ out/axsnap check out/cut.axs --partial --at 4
    axsnap: left out batch 6, which is unfinished
    axsnap: skipped 1 invalid batch
    fault: #10 button has no name
    1 fault

It exits with 1 if `check` found something, `focus` found a bad return or `save` found no fault, with
2 for a bad command line or capture, or a capture at `--out`, and with 3 if output couldn't be written
or the file at `--out` couldn't be read.

Here's the trace of a modal dialog that leaves the focus behind it, and then doesn't give it back:

    $ out/axsnap focus examples/confirm.axs
    moment 0: focus on #2 button "Delete"
    moment 1: opened: #3 dialog "Confirm"
    moment 1: focus is stranded on #2, which is outside dialog #3
    moment 2: focus on #4 button "OK"
    moment 3: closed: #3 dialog, but focus didn't return to #2
    moment 3: nothing has focus
    1 bad return in 4 moments

[FORMAT.md](FORMAT.md) describes the file. [examples/recorder.py](examples/recorder.py) writes it,
and [examples/sign_in.py](examples/sign_in.py) made the example.

## The rules
- **Batches.** Changes apply in order, and only the result is judged. A batch is rejected unless the
  root still exists, every listed child exists, and every node is reached from the root in exactly
  one way. It's also rejected if it changes a node that wasn't there and that it never adds. Replay
  goes on with the next batch.
- **Names.** A node is named by the text of the nodes that it links to as labels, with the visible
  text inside them. If they give none, it's named by its own text and the visible text inside it.
  But a container only has its title, and a field's value is never a name. A name that gets no
  words, but would draw on text that axsnap or the recorder withheld, is `(withheld)`, which counts
  as a name.
- **Icons.** A name leaves out any word that has only invisible characters, such as a zero-width space.
  Icons count as invisible: U+FFFC, U+2800 and the private-use characters. So a control with only an
  icon is unnamed, and a label with only an icon gives way to the control's own caption. Emoji, other
  symbols and other braille patterns are words. `tree`, fields' values and saved snapshots keep icons.
- **Dialogs.** A node is an *open* dialog while it's visible, modal and has the role `dialog`. The
  *active* one is the open one that comes last in `tree`'s order. `read` reads just that, as if it were
  the root, and always prints its line. Labels outside it still give names.
- **Faults.** A visible control or an open dialog is *unnamed* if it has no name, even outside the
  active dialog. Focus is *stranded* if it's on a node that's missing, hidden, disabled or unable to
  take focus, or else is neither the active dialog nor inside it. It's also a fault for nothing to have
  focus while a dialog is active.
- **Unchecked names.** A name that's `(withheld)` can't be checked, so `check` says on standard error,
  after any lines on left-out and skipped batches, `axsnap: withheld names weren't checked: #4 #7`. That
  lists, once each and by rising id, every visible control and open dialog whose name is withheld at any
  moment, or with `--at`, at that moment. It doesn't matter who withheld the text, or which dialog is
  active. With none, there's no line. `save` prints it only when it finds no fault, just before saying
  so. These aren't faults, and don't change the exit code.
- **The trace.** At each moment, `focus` lists the dialogs that closed, and then those that opened. It
  says where focus is at moment 0, and again whenever it moves or its fault begins, ends or changes.
- **Returns.** A dialog's *opener* had focus at the moment before it last opened. One that has been
  open since moment 0 has none. It's a *bad return* if the dialog closes and its opener doesn't have
  focus, though focus there wouldn't be stranded, or else if nothing has focus. That isn't a fault, so
  `check` and `save` ignore it.
- **Passwords.** The text of a password field, and of all that's inside it, is dropped as the capture
  is read, apart from the empty texts below. That covers every moment, even those when "show password"
  made it a plain field. It also covers whatever is ever put in a node that's ever inside one. Every
  role and every list of children in the capture counts here, even in a rejected or unfinished batch,
  or if a later change replaces it. So one bad batch can withhold a whole form, and hide some of its
  unnamed controls, which `check` then lists as unchecked. So can a list that a valid batch gives and
  then replaces. A copy that the application put somewhere else isn't recognized. The capture itself
  still has the text.
- **The shape of a password field.** Only texts are withheld. Reports and saved snapshots keep every
  node, so the tree's shape can give away a password's length, or that it's empty. If an application
  adds a node to the field for each character, `tree` prints three lines of `text (withheld)` after you
  type `abc`, and none before. Look at a snapshot's tree before you pass it on.
- **Empty text inside a password field.** A capture can't say for sure which nodes echo what's typed.
  So an exactly empty text there stays empty, in reports and saved snapshots, unless any part of the
  capture, even a rejected batch, makes that node a `text` or a field. This has two limits. If a node
  of another role, such as a heading, echoes the password, you can tell when that's empty. And a
  control there isn't found to be unnamed if its caption is a space or an icon, or is in an empty
  `text` node.
- **Damaged files.** A damaged file is refused with the byte offset of its first damaged record. Take
  care in passing that message on, since the offset can give away a password's length.
- **Unfinished batches.** With `--partial`, a file that ends partway through a batch is read up to its
  last whole batch, or as just its snapshot. The unfinished one is never applied, even if only its
  checksum is missing. It isn't a moment, and isn't rejected, and `save` writes an ordinary snapshot.
  The roles and children that it got as far as giving still count in what's withheld, even if that
  hides a fault and so changes the exit code. But a password field that only the lost bytes would have
  marked can't be recognized. A file that ends in its header or its snapshot is refused just as it is
  without the option. So is one with any other damage that shows, and one where a whole batch (a count,
  a body that decodes and the right checksum) begins anywhere in what would be left out, even inside a
  text. So if `--partial` still says that a batch is cut short, more than that is wrong. But damage
  with no whole batch after it can still pass for a cut.
- **Saving.** `save` never replaces the file that it read. Nor does it replace a file that begins with
  `AXSN`, or write through a link to one, unless that's a whole, valid snapshot with no batches. A
  recording with no batches can't be told from a saved snapshot, so it can be replaced. So can any
  other file that `save` can read, and pipes and devices are written to without being read. The file
  is looked at once, before the moment is picked, so don't start recording to it during a `save`.

[NOTES.md](NOTES.md) has the finer points.

## How it's checked
Claims are stated in terms that never run: [scene.stet](src/scene.stet) says what each moment is,
[rules.stet](src/rules.stet) what a fault and a bad return are, and
[secrets.stet](src/secrets.stet) what's secret.

### Proved, for every input
- **Batches.** A snapshot or a batch is rejected exactly when the rules above say so, and the tree is
  always a tree. An accepted batch has the effect of all its changes, in order. A rejected one changes
  neither the tree nor its faults, though its roles and children count in what's withheld.
- **Passwords.** Exactly the texts that the rules above call secret are withheld, and nothing else in
  the capture changes. That covers a node that's inside a password field at any moment, or would be if
  other batches were accepted. Had the same nodes held other passwords, the commands would get the
  very same capture, within the limits on empty text that are given above. That says nothing of nodes
  that come and go as you type. Withholding never changes whether a batch is rejected, and never adds a
  fault. It can hide one, since withheld text counts as a name.
- **Unfinished batches.** When `--partial` reads a file that was cut from a valid one, it keeps every
  whole batch, and never applies the unfinished one. Each moment has the nodes, states and focus that
  it has in the finished file. That doesn't go for texts: the cut file can show a password that only
  the lost bytes would have marked. The roles and children that are found in the unfinished batch do
  count in what's withheld. A file that can be read without the option reads the same with it. However
  a file was damaged, no whole batch begins anywhere in what's left out.
- **Files.** Every command, even one that's added later, gets a capture only after its passwords are
  taken out. Any other look at a file's contents only tells whether it holds a capture. Only `save`
  can write a file.
- **Faults.** `check` finds exactly the faults that the rules give, and the batch at which each one
  begins and ends. It passes a capture exactly when no moment has a fault and no batch is rejected.
  With `--at`, it passes exactly when that moment has no fault.
- **Unchecked names.** Whenever `check` finishes, or `save` finds no fault, it has handed exactly the
  nodes that the rules give to the function that prints their line. They're worked out from the capture
  with its passwords taken out, so they tell nothing that isn't in that.
- **Dialogs.** `read`, `check`, `focus` and `save` all use the active dialog that the rules give. If no
  node is modal, then no dialog is open, causes a fault or keeps `read` from any part of the tree.
- **Reading.** `read` stops at the active dialog and every visible control in it, or with no such
  dialog, at every visible control. It stops at nothing that's hidden, or outside the active dialog.
  Wherever it stops, it agrees with `check` on whether that node is unnamed.
- **The trace.** At each moment, `focus` finds exactly the dialogs that opened and closed, and judges
  each return by the rules. It notices exactly when the focus moves or its fault changes, and that
  fault is the one that `check` finds. It passes a capture exactly when there's no bad return.
- **Saving.** Without `--at`, `save` picks the first faulty moment, and only says that there's none if
  that's so. The snapshot is valid by itself, and has that moment's root, focus and nodes, and so its
  active dialog and its faults. Its bytes decode to the same snapshot. `save` never writes over the
  file that it read, or over a capture that has batches, is damaged or invalid, or has an unknown
  version, so long as no other program changes that file meanwhile.
- **No hangs.** Whatever the file and its label links are, decoding it, withholding passwords,
  replaying it, walking its tree and finding its faults all end, and never panic. Tracing focus and
  working out names end too, but aren't proved not to panic. In `focus`, the search for a name's words
  has a limit on its steps, which is checked on every call, and it would panic on passing that. None
  of this limits time or memory.

### Where the proofs stop
These are only tested:
- **Reading the bytes.** That they're decoded as FORMAT.md says, and that a damaged file is refused
  with none of its text in the message. Most of the proofs start from the decoded capture.
- **Recognizing a cut.** That `--partial` accepts a cut anywhere in a batch, and finds the roles and
  children before the cut, unless a whole batch lies inside it. Damage can't always be told from a
  cut, as "Unfinished batches" in the rules says.
- **The words of a name,** in `read` and in the trace. The proofs only say whether a node has a name,
  and for `check` and `save`, whether it's withheld. That `read` calls the same names withheld is
  tested. The proofs also trust the function that says which characters can be heard, which is tested
  on every character.
- **Order and detail.** The order of what's read or reported, and that `tree`'s order is the one by
  which the active dialog is chosen. Which nodes are read besides controls and the active dialog, the
  counts in a last line, and which reason a rejection gives.
- **Options.** That `tree`, `read` and `check` use the moment that you asked for, and that each command
  obeys `--partial`.
- **Output.** That all that's found is printed, that the line on unchecked names is printed at no other
  time, the wording, the exit codes, and getting a snapshot's bytes onto the disk.

### Tested
Against a slow, plain model, on generated captures that include icons, and invisible and non-ASCII
text: what's withheld, rejections, names, the reading order, each moment's active dialog, faults and
unchecked names, the trace's events and names, the bytes that `save` writes for the first faulty
moment, and what `--partial` reads and withholds for a cut at every byte. Also tested: that the printed
trace agrees with `check --at` at every moment, that no report, trace, snapshot or refusal has a
password, that withholding any texts never takes a name away, that a saved snapshot gives its moment's
reports, that `save` does replace snapshots and other files, that no message has text from the file at
`--out`, and that a crash or a power loss during `save` leaves the old file or the new one.

## Speed
A capture with 300,000 nodes and 100,000 batches takes about half a second and 200 MB. A small batch
is quick however many children or siblings its nodes have, and however many dialogs are open, which
[a test](test/crowds.py) checks. That goes for `focus` too, where a name takes time for its links and
its length, and not for the number of nodes that it's drawn from.

A batch does take time for the depth of the nodes that it changes, for their links, and for the texts
that it sets. Other texts cost nothing, however long they are, unless `focus` prints them. In `check`,
`focus` and `save`, it also takes time for each node that it hides or shows, but not for those that stay
hidden. Hiding all of those 300,000 nodes takes about 70 ms each time. It takes time for each visible
control or open dialog whose label it empties or fills, or whose words it moves to another label by
withholding the first. A batch that changes the active dialog, or moves what's around the focus, can
take time for the depth of the focused node, and one that closes a dialog for the depth of its opener.

`--partial` looks for a whole batch at every byte of an unfinished one, which takes 5 to 40 ms for each
megabyte. It also reads through each record that it finds there with the right checksum, so a file
that was forged to have thousands of those inside each other can be slow.
