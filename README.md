# axsnap
Replays a capture of a window's accessibility tree, to show what a screen reader calls each control
and where keyboard focus gets lost. A capture is one snapshot and then batches of changes. *Moment* 0
is the snapshot, and moment N follows the Nth batch.

Build it with `stet release -o out/axsnap`, and then try it on the example:

    $ out/axsnap check examples/sign_in.axs
    moment 3: batch rejected: #6 lists the child #7, which doesn't exist
    moment 4: fault: #10 button has no name
    moment 5: ended: #10 button has no name
    moment 5: fault: focus is stranded on #10, which is hidden
    moment 6: ended: focus is stranded on #10, which is hidden
    2 faults and 1 rejected batch in 7 moments

    $ out/axsnap save examples/sign_in.axs --out out/fault.axs
    axsnap: skipped 1 invalid batch
    axsnap: saved moment 4

    $ out/axsnap read out/fault.axs
    #1 window "Sign in"
    #2 text "Email"
    #3 text_field "Email", value "ann@example.com"
    #4 text "Password"
    #5 text_field "Password", value (withheld)
    #6 button "Continue"
    #8 dialog "Wrong password"
    #9 heading "Wrong password"
    #10 button (unnamed), focused

| Command | What it does | With `--at MOMENT` |
|-|-|-|
| `tree CAPTURE` | Prints every node of the last moment | That moment |
| `read CAPTURE` | Prints the last moment's reading order, with spoken names | That moment |
| `check CAPTURE` | Says when each fault begins and ends, and which batches are rejected | That moment's faults |
| `focus CAPTURE` | Traces where focus goes, as modal dialogs open and close | |
| `save CAPTURE --out FILE` | Saves the first faulty moment as a snapshot, which every command can read | That moment |

Every command also takes `--partial`, to read a capture whose recorder was cut off in the middle of a
batch:

    $ head -c -3 examples/sign_in.axs > out/cut.axs
    $ out/axsnap check out/cut.axs --partial --at 4
    axsnap: left out batch 6, which is unfinished
    axsnap: skipped 1 invalid batch
    fault: #10 button has no name
    1 fault

It exits with 1 if `check` found something, `focus` found a bad return or `save` found no fault, with
2 for a bad command line or capture, or a capture at `--out`, and with 3 if output couldn't be written
or the file at `--out` couldn't be read.

Here's the trace of a modal dialog that leaves the focus behind it, and then doesn't give it back:

    moment 0: focus on #2 button "Delete"
    moment 1: opened: #4 dialog "Confirm"
    moment 1: focus is stranded on #2, which is outside dialog #4
    moment 2: focus on #5 button "OK"
    moment 4: closed: #4 dialog, but focus didn't return to #2
    moment 4: nothing has focus
    1 bad return in 5 moments

[FORMAT.md](FORMAT.md) describes the file. [examples/recorder.py](examples/recorder.py) writes it,
and [examples/sign_in.py](examples/sign_in.py) made the example.

## The rules
- **Batches.** Changes apply in order, and only the result is judged. A batch is rejected unless the
  root still exists, every listed child exists, and every node is reached from the root in exactly
  one way. It's also rejected if it changes a node that wasn't there and that it never adds. Replay
  goes on with the next batch.
- **Names.** A node is named by the text of the nodes that it links to as labels, with the visible
  text inside them. If they give none, it's named by its own text and the visible text inside it.
  But a container only has its title, and a field's value is never a name. A name that gets no
  words, but would draw on text that axsnap or the recorder withheld, is `(withheld)`, which counts
  as a name.
- **Icons.** A name leaves out any word that has only invisible characters, such as a zero-width space.
  Icons count as invisible: U+FFFC, U+2800 and the private-use characters. So a control with only an
  icon is unnamed, and a label with only an icon gives way to the control's own caption. Emoji, other
  symbols and other braille patterns are words. `tree`, fields' values and saved snapshots keep icons.
- **Dialogs.** A node is an *open* dialog while it's visible, modal and has the role `dialog`. The
  *active* one is the open one that comes last in `tree`'s order. `read` reads just that, as if it were
  the root, and always prints its line. Labels outside it still give names.
- **Faults.** A visible control or an open dialog is *unnamed* if it has no name, even outside the
  active dialog. Focus is *stranded* if it's on a node that's missing, hidden, disabled or unable to
  take focus, or else is neither the active dialog nor inside it. It's also a fault for nothing to have
  focus while a dialog is active.
- **The trace.** At each moment, `focus` lists the dialogs that closed, and then those that opened. It
  says where focus is at moment 0, and again whenever it moves or its fault begins, ends or changes.
- **Returns.** A dialog's *opener* had focus at the moment before it last opened. One that has been
  open since moment 0 has none. It's a *bad return* if the dialog closes and its opener doesn't have
  focus, though focus there wouldn't be stranded, or else if nothing has focus. That isn't a fault, so
  `check` and `save` ignore it.
- **Passwords.** The text of a password field, and of all that's inside it, is dropped as the capture
  is read, apart from the empty texts below. That covers every moment, even those when "show
  password" made it a plain field. It also covers whatever is ever put in a node that's ever inside
  one. Every role and every list of children in the capture counts here, even in a rejected or
  unfinished batch, or if a later change replaces it. So one bad batch can withhold a whole form, and
  hide some of its unnamed controls, though `check` reports that batch. A list that a valid batch
  gives and then replaces can do the same, with no report. A copy that the application put somewhere
  else isn't recognized. The capture itself still has the text.
- **Empty text inside a password field.** A capture can't say for sure which nodes echo what's typed.
  So an exactly empty text there stays empty, in reports and saved snapshots, unless any part of the
  capture, even a rejected batch, makes that node a `text` or a field. This has two limits. If a node
  of another role, such as a heading, echoes the password, you can tell when that's empty. And a
  control there isn't found to be unnamed if its caption is a space or an icon, or is in an empty
  `text` node.
- **Damaged files.** A damaged file is refused with the byte offset of its first damaged record. Take
  care in passing that message on, since the offset can give away a password's length.
- **Unfinished batches.** With `--partial`, a file that ends partway through a batch is read up to its
  last whole batch, or as just its snapshot. The unfinished one is never applied, even if only its
  checksum is missing. It isn't a moment, isn't rejected and doesn't change the exit code, and `save`
  writes an ordinary snapshot. The roles and children that it got as far as giving still count in what's
  withheld, but a password field that only the lost bytes would have marked can't be recognized. A file
  that ends in its header or its snapshot is refused just as it is without the option. So is one with
  any other damage, so if `--partial` still says that a batch is cut short, more than that is wrong.
- **Saving.** `save` never replaces the file that it read. Nor does it replace a file that begins with
  `AXSN`, or write through a link to one, unless that's a whole, valid snapshot with no batches. A
  recording with no batches can't be told from a saved snapshot, so it can be replaced. So can any
  other file that `save` can read, and pipes and devices are written to without being read. The file
  is looked at once, before the moment is picked, so don't start recording to it during a `save`.

[NOTES.md](NOTES.md) has the finer points.

## How it's checked
Claims are stated in terms that never run: [scene.stet](src/scene.stet) says what each moment is,
[rules.stet](src/rules.stet) what a fault and a bad return are, and
[secrets.stet](src/secrets.stet) what's secret.

### Proved, for every input
- **Batches.** A snapshot or a batch is rejected just if the rules above say so, and the tree is
  always a tree. Replaying a rejected batch changes neither the tree nor its faults, though the roles
  and children that it gives count in what's withheld. An accepted one has the effect of all its
  changes, in order.
- **Passwords.** Exactly the texts that the rules above call secret are withheld, and nothing else in
  the capture changes. So a node that's inside a password field at any moment, or would be if other
  batches were accepted, keeps only its empty texts, and not even those if it's ever a `text` or a
  field. Had those texts been different, the commands would get the very same capture, within the
  limits on empty text that are given above. Withholding them changes no batch's verdict, and gives
  no moment a new fault.
- **Unfinished batches.** If `--partial` reads a file that was cut from a valid one, each moment has
  the nodes, states and focus that it has in that one, though other texts may be withheld. Each whole
  batch is kept, and the unfinished one isn't. The roles and children that were found in it count in
  all that's proved of passwords. Finding them is only tested. The option gives the same capture for a
  file that's read without it, and only lets another through by finding an unfinished batch.
- **Every command,** even one that's added later, can only read a file through the function that takes
  the passwords out, or the one that answers whether it holds a capture. Neither prints anything, and
  only `save` can write a file. The build fails otherwise.
- **Faults.** At each moment, `check` works from just the faults that the rules give, and finds each
  one beginning and ending at the batch that causes it. It finds nothing just if no moment has a fault
  and no batch is rejected, or with `--at`, if that moment has no fault.
- **Dialogs.** `read`, `check`, `focus` and `save` all work from the active dialog that the rules give.
  If no node is modal, then no dialog is open, none gives a fault, and `read` has the whole tree.
- **Names.** `read` stops at the active dialog and every visible control in it, or with no such dialog,
  at every visible control. It stops at nothing that's hidden, or outside the active dialog. Of its
  stops, those that it finds to have no name are just those that `check` calls unnamed.
- **The trace.** At each moment, `focus` finds just the dialogs that opened and closed, and judges each
  return by the rules. It has news of the focus just if that has moved or its fault has changed, and
  the fault is the one that `check` finds. It finds no bad return just if the capture has none.
- **Saving.** Without `--at`, `save` picks the first faulty moment, and only says that there's none if
  that's so. The snapshot is valid by itself, and has that moment's root, focus and nodes, and so its
  active dialog and its faults. A snapshot's bytes read back as the same snapshot. `save` only writes
  after finding that its output isn't the file that it read, and isn't a capture that has batches, is
  damaged or invalid, or has an unknown version. That supposes that no other program changes the file
  meanwhile.
- **No hangs.** Decoding, withholding, replay, the walk down a tree, finding faults, tracing focus and
  working out names all end, whatever the file and its label links are. All but the last two are also
  proved not to panic. This sets no limit on time or memory.

### Where the proofs stop
- Most start from the decoded capture. That the bytes are decoded as FORMAT.md says, and that damaged
  files are refused with no text in the message, is only tested. So is that `--partial` accepts a cut
  anywhere in a batch, and tells that from other damage.
- Which characters can be heard is decided by one function, which `read`, `check` and the claims
  share. It's only tested, though on every character.
- They say whether a node has a name, but not which words, and the trace's names are only tested. They
  don't cover the order of what's read or reported, the counts in a last line, which other nodes are
  read besides controls and the active dialog, or which reason a rejection gives.
- That `tree` lists the nodes in the order by which the active dialog is chosen is only tested.
- That `tree`, `read` and `check` pass on the moment that you asked for, and that each command passes
  on `--partial`, is only tested.
- They end at the values that are handed to the code that prints and writes. The wording, the exit
  codes and getting a snapshot's bytes onto the disk are only tested.

### Tested
Against a slow, plain model, on generated captures that include icons, and invisible and non-ASCII
text: what's withheld, rejections, names, the reading order, each moment's active dialog and faults,
the trace's events and names, the bytes that `save` writes for the first faulty moment, and what
`--partial` reads and withholds for a cut at every byte. Also tested: that the printed trace agrees
with `check --at` at every moment, that no report, trace, snapshot or refusal has a password, that
withholding any texts never takes a name away, that a saved snapshot gives its moment's reports, that
`save` does replace snapshots and other files, that no message has text from the file at `--out`, and
that a crash or a power loss during `save` leaves the old file or the new one.

## Speed
A capture with 300,000 nodes and 100,000 batches takes about half a second and 200 MB. A small batch
is quick however many children or siblings its nodes have, and however many dialogs are open, which
[a test](test/crowds.py) checks. That goes for `focus` too, where a name takes time for its links and
its length, and not for the number of nodes that it's drawn from.

A batch does take time for the depth of the nodes that it changes, and for their text and links. In
`check`, `focus` and `save`, it also takes time for each node that it hides or shows, or whose label it
empties or fills. Hiding all of those 300,000 nodes takes about 65 ms each time. A batch that changes
the active dialog, or moves what's around the focus, can take time for the depth of the focused node,
and one that closes a dialog for the depth of its opener.
