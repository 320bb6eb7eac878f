# axsnap
axsnap replays a capture of a window's accessibility tree, to show what a screen reader calls each
control and where keyboard focus gets lost. It can save the first moment that has a fault as a
snapshot, with passwords left out, for you to pass on to whoever will fix it.

A *capture* is one snapshot of the tree, followed by batches of changes. *Moment* 0 is the snapshot,
and moment N follows the Nth batch. [FORMAT.md](FORMAT.md) describes the file, and the scripts in
[examples/](examples/) show how to write one.

## Finding a fault and saving it
Build the program with `stet release -o out/axsnap`. Then check the example of a sign-in form, save
its first faulty moment, and see how a screen reader would read that:

    $ out/axsnap check examples/sign_in.axs
    moment 3: batch rejected: #6 lists the child #7, which doesn't exist
    moment 4: fault: #10 button has no name
    moment 5: ended: #10 button has no name
    moment 5: fault: focus is stranded on #10, which is hidden
    moment 6: ended: focus is stranded on #10, which is hidden
    2 faults and 1 rejected batch in 7 moments

    $ out/axsnap save examples/sign_in.axs --out out/fault.axs
    axsnap: skipped 1 invalid batch
    axsnap: saved moment 4

    $ out/axsnap read out/fault.axs
    #1 window "Sign in"
    #2 text "Email"
    #3 text_field "Email", value "ann@example.com"
    #4 text "Password"
    #5 text_field "Password", value (withheld)
    #6 button "Continue"
    #8 dialog "Wrong password"
    #9 heading "Wrong password"
    #10 button (unnamed), focused

Read [the limits on secrecy](#limits-on-secrecy) before you pass a snapshot on.

## The commands
| Command | What it does |
|-|-|
| `tree CAPTURE` | It prints every node of the last moment. |
| `read CAPTURE` | It prints the last moment's reading order, with spoken names. |
| `check CAPTURE` | It says when each fault begins and ends, and which batches are rejected. |
| `focus CAPTURE` | It traces where focus goes, as modal dialogs open and close. |
| `save CAPTURE --out FILE` | It saves the first faulty moment as a snapshot, which every command can read. |

With `--at MOMENT`, every command but `focus` shows, checks or saves just that moment.

The exit code is 1 if `check` found something, `focus` found a bad return or `save` found no fault. It's
2 for a bad command line or capture, or if `--out` holds a capture, which `save` won't replace. It's 3
if output couldn't be written, or the file at `--out` couldn't be read.

This trace shows a modal dialog that leaves the focus behind it, and then doesn't give it back:

    $ out/axsnap focus examples/confirm.axs
    moment 0: focus on #2 button "Delete"
    moment 1: opened: #3 dialog "Confirm"
    moment 1: focus is stranded on #2, which is outside dialog #3
    moment 2: focus on #4 button "OK"
    moment 3: closed: #3 dialog, but focus didn't return to #2
    moment 3: nothing has focus
    1 bad return in 4 moments

A damaged file is refused. If the recorder was only cut off in the middle of a batch, give any command
`--partial` to read the file up to its last whole batch:

    $ head -c -3 examples/sign_in.axs > out/cut.axs
    $ out/axsnap check out/cut.axs --partial --at 4
    axsnap: left out batch 6, which is unfinished
    axsnap: skipped 1 invalid batch
    fault: #10 button has no name
    1 fault

## What it looks for
A batch is *rejected* if its changes wouldn't leave a proper tree, and the replay goes on without it.

A node is named by its labels, with the visible text inside them. If they give no words, it's named by
its own text and the visible text inside it. But a container, such as a dialog, only has its title, a
field's value is never a name, and an icon isn't a word.

A modal dialog is *open* while it's visible, and the last open one in `tree`'s order is *active*.
While there is one, `read` reads just that. There are three kinds of *fault*:
- A visible control or an open dialog has no name.
- Focus is *stranded* on a node that's missing, hidden, disabled or unable to take focus, or that's
  outside the active dialog.
- Nothing has focus while a dialog is active.

`focus` also reports a *bad return* if a dialog closes and focus doesn't go back to the node that had
it before, though it could. If it couldn't, the return is only bad when nothing has focus.

[NOTES.md](NOTES.md) has the finer points of these rules.

## Passwords
As a capture is read, axsnap withholds the text of every node that's ever a password field or ever
inside one. That covers every moment, even those when "show password" made the field a plain one.

A name that would only come from withheld text is shown as `(withheld)`. It isn't a fault, but it could
hide one, so `check` lists those nodes on standard error as unchecked. So does a `save` that finds no
fault.

### Limits on secrecy
- The capture itself still has the password, so pass on the snapshot and not the capture.
- A copy of the password that the application put outside its field isn't recognized.
- Only texts are withheld, so the tree's shape can give away a password's length, or that it's empty.
  If an application adds a node for each character, `tree` prints three lines of `text (withheld)`
  after you type `abc`. Look at a snapshot's tree before you pass it on.
- An empty text inside a password field stays empty, unless its node is ever a `text` or a field. So
  if a heading there echoes the password, you can tell when that's empty.
- With `--partial`, a password field that only the lost bytes would have marked isn't recognized, so
  its text is shown. Damage with no whole batch after it can pass for such a cut.
- A whole batch that's lost from the middle of a file goes unnoticed, even one that marks a password
  field, whose text is then shown.
- The refusal of a damaged file gives a byte offset, which can give away a password's length.

## Time and memory
A capture with 300,000 nodes and 100,000 batches takes about half a second and 200 MB. A file is read
whole, and memory can be 20 times its size: 1.2 GB for a 60 MB capture of small batches.

A small batch is quick, however many nodes, dialogs or long texts are beside it. It does take time for
the depth, the links and the new texts of the nodes that it changes, for each node that it hides or
shows, and sometimes for the depth of the focus. In `check` and `save`, it also takes time for each
control or dialog whose label it empties or fills, or whose words it moves to another label. `--partial`
takes 5 to 40 ms for each megabyte of an unfinished batch, and a forged one can take much longer.

## What is proved
These hold for every input. The claims use the definitions in [scene.stet](src/scene.stet),
[rules.stet](src/rules.stet) and [secrets.stet](src/secrets.stet), which never run.
- A snapshot or a batch is rejected exactly when the rules say so. An accepted batch has the effect of
  all its changes, in order, and a rejected one leaves the tree as it was.
- Every command gets a capture only after exactly the secret texts have been withheld. Had the same
  nodes held other passwords, it would get the very same capture, within the limit on empty texts.
  Withholding never adds a fault, and never changes whether a batch is rejected.
- `check` finds exactly the faults that the rules give, and the batch at which each begins and ends. It
  passes a capture exactly when there's no fault and no rejected batch. It finds exactly the unchecked
  names, and so does a `save` that finds no fault.
- `read` stops at the active dialog and every visible control in it, or with no such dialog, at every
  visible control. It stops at nothing that's hidden or outside that dialog, and agrees with `check`
  on what's unnamed.
- `focus` finds exactly the dialogs that open and close, the bad returns, and the changes to the focus
  and its fault, which is the one that `check` finds.
- `save` picks the first faulty moment, or the one that you asked for. The snapshot has that moment's
  nodes, focus and faults, and its bytes decode to the same snapshot.
- Only `save` writes a file. It never replaces the file that it read, or a capture that has batches, or is
  damaged or invalid, so long as no other program changes that file meanwhile.
- When `--partial` reads a file that was cut from a valid one, each moment has the nodes, states and
  focus that it has in the finished file, though other texts may be withheld. However a file was
  damaged, `--partial` leaves out no whole batch, and it changes nothing for a whole file.
- Decoding, withholding, replaying and finding faults all end and never panic, whatever the label links
  are. Working out names and tracing focus end too, but aren't proved not to panic. In `focus`, the
  search for a name's words has a limit on its steps, which is checked on every call.

## What is only tested
- Most of the proofs start from the decoded capture. It's only tested that the bytes are decoded as
  FORMAT.md says, that a refusal quotes none of a file's text, and that `--partial` accepts a cut at any
  byte and finds the roles and children before it.
- The proofs say whether a node has a name, and for `check` and `save`, whether that's withheld. The
  words of a name are only tested, as is the function that says which characters can be heard.
- The wording, order and counts in reports are only tested, and so are the exit codes, the printing of
  all that's found, the reason that a rejection gives, and which nodes `read` stops at besides controls
  and the active dialog. So is that the active dialog is chosen by the order that `tree` prints.
- It's only tested that `tree`, `read` and `check` obey `--at`, that each command obeys `--partial`, and
  that a crash during `save` leaves the old file or the new one.
- Time is only tested, by the scripts in [test/](test/), and memory was measured by hand.

Many of the tests compare the program with [a slow, plain model](src/model.tests) on generated captures.
Run `stet prove` for the proofs, and `stet test --scripts` for the tests.
