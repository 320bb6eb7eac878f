# Reviews

## 2027-01-09, at b53f1eb
Three bugs, none of them in everyday use, and six gaps for the owner to decide on. Inputs in Python
use [examples/recorder.py](examples/recorder.py).

### What I tried
- All five commands against a model written for this review, on 20,000 drawn captures with dialogs,
  label circles, password fields, icons and bad batches. Each was also saved, read back, and given an
  unfinished batch. Nothing differed.
- `--partial` on the example cut at every byte of its batches, with each of those bytes set to every
  value, and with bytes overwritten or lost. Also padded counts, cuts inside a character, tails of
  zeros or 0xff, and two captures joined. Every cut was read, and every one-byte change was refused.
- `save` onto its input, other captures, hard, soft, dangling and looping links, a pipe, a folder and
  an appended standard output. No capture with batches was lost.
- Bad options, full and closed outputs, and invisible, right-to-left and control characters.
- Fourteen large shapes, most with 100,000 nodes: deep, wide, shared labels, label circles, dialogs
  that come and go. Only those in bugs 2 and 3 were slow.

### Bugs
**1. `--partial` takes a damaged batch in the middle of a file for a cut, and passes the capture.**
Overwrite the first 9 bytes of the example's batch 2, and leave batches 3 to 6 whole:

    good = open("examples/sign_in.axs", "rb").read()
    bad = good[:199] + bytes.fromhex("ff7f01 0700000005 7f") + good[208:]

- Right answer: refused, with exit code 2. The ticket refuses "any other damage", as does rule 6 in
  NOTES.md. No recorder could have been cut off here: the record gives its body 16,383 bytes and one
  change, which ends after 515. NOTES.md refuses "changes that end before or after its body does".
- What it did: `check --partial` said `left out batch 2, which is unfinished`, printed
  `0 faults and 0 rejected batches in 2 moments` and exited with 0. The four whole batches after the
  damage, with both faults, went unmentioned. `save --partial` said that no moment has a fault.
- It can show a password. Take a `text_field` #3 and the batches `[set_text(3, "hunter2")]`,
  `[focus(3)]` and `[set_role(3, "password_field")]`, and overwrite the start of the second with
  `ff7f01 0700000003 7f`. `read --partial` printed `hunter2` and `save --partial --at 1` saved it,
  though the batch that marks the field is whole and in the file.
- Smaller cases: the example followed by `04 01 01 00` (a change that needs more than its body) or by
  `64 01 01 00` (an only change that can't fill it) is read too.
- It's rare. Of 12,000 runs of 8 random bytes over the start of one of the example's batches, 23
  passed for a cut, such as `9be6412006b6f91a` at byte 199. Some of those may be the start of a valid
  batch, which is the second gap below.

**2. A small change inside a node with a long text takes time for all of that text.**

    capture(1, None,
            [node(1, "window", "W", [2]),
             node(2, "text", "lorem ipsum dolor sit amet " * 40000, [3]), node(3, "image")],
            [[set_state(3, k % 2)] for k in range(100000)])

That's a caret blinking in a 1 MB document, in a 2.3 MB file.

- Right answer: under a second. README.md says that a batch takes time for the text of the nodes that
  it changes, and #3 has none. With #3 beside the text and not in it, `check` takes 0.03 s.
- What it did: `check` took 137 s, though its answer was right. `focus` is as slow for each batch, and
  so is typing in a field that's inside the text.

**3. Hiding or showing a node takes time for all its children, even those that stay hidden.**

    rows = range(10, 100010)
    capture(1, None,
            [node(1, "window", "W", [2]), node(2, "list", "", rows)]
            + [node(i, "text", "r", state=HIDDEN) for i in rows],
            [[set_state(2, k % 2)] for k in range(20000)])

- Right answer: under a second. README.md says that a small batch is quick however many children its
  nodes have, apart from each node that it hides or shows. Here that's one node.
- What it did: `check` took 60 s and `focus` 62 s, with the right answers. Few real captures would
  toggle so long a list so often.

### Gaps for the owner to decide on
README.md or NOTES.md names each of these, and I saw each happen.

1. **A cut can show a password.** Take a `text_field` #3, as with "show password" on, and the batches
   `[set_text(3, "hunter2")]` and `[set_role(3, "password_field")]`. With the last 4 bytes cut off,
   the text is withheld. With 5, `read --partial` prints it and `save --partial --at 1` saves it. The
   line on standard error doesn't warn of that. Should it?
2. **Some damage can't be told from a cut,** since no checksum covers an unfinished batch. It has the
   effects of bug 1, and the message is the same however much was left out. Should it say how many
   bytes were? That could give away a password's length.
3. **An unfinished batch can change the exit code,** though the ticket and README.md say that it
   doesn't. Take a `password_field` #3 and beside it an icon-only button #4, so that `check` exits
   with 1. Add `[set_children(1, [2, 3]), set_children(3, [4])]`, less its last byte. The icon is now
   withheld, which counts as a name, so `check --partial` prints `0 faults` and exits with 0. The
   finished file hides that fault too. Is secrecy meant to win here?
4. **Withholding can hide a fault with no sign.** In the same window, the valid batch
   `[set_children(3, [4]), set_children(3, [])]` makes `check` print `0 faults and 0 rejected batches`,
   though #4 is never in the field. Should `check` say when a control is only named by withheld text?
5. **A password can get out in other ways.** A copy in a `text` node beside the field is printed. A
   damaged file's offset grows with the password (byte 108 for 7 characters, and 115 for 14). A
   `heading` inside the field shows when it's empty.
6. **`save` replaces a recording that has no batches,** with no warning, since it looks like a saved
   snapshot.

## 2027-01-09, second review, at 837d8be
No new bug, and six more gaps for the owner. The code hasn't changed since the review above, so its
three bugs are still open. This one looked where that one didn't.

### What I tried
- Long histories against a new model: 1,200 captures of 300 batches each, starting with 6 to 400
  nodes that are moved, reordered, replaced and put back. Every line of `check` and `focus` matched,
  in order, as did `read` at four moments of each. Every reason given for a rejection was true.
- `--partial` on batches with long texts, long lists and counts of several bytes. All 5,536 cuts were
  read, and all 14,400 flips of one bit in a batch's first five bytes were refused.
- A capture that's appended to, renamed over or rewritten while it's read. Each run read a whole
  version of it, or refused it as busy.
- `save` eight times at once onto one file, under a limit on file size, and killed 150 times. The file
  was always a whole snapshot. A kill can leave a hidden temporary file, which the next `save` removes.
- `save` through 4,000 drawn paths with `..`, linked folders and chains of links, and onto names that
  are very long or aren't UTF-8. No capture was lost, and no other file was changed.
- Odd values and orders of options, and `save` piped into `save` and then into `check`.
- Speed with ids that might collide, 100,000 links on one control, labels that lose their users, and
  500,000 nodes that come and go. Only two shapes were slow, and README.md allows for both. Growing a
  chain 20,000 deep, a node at a time, took 15 s. Moving a node with a 1 MB text to another parent
  4,000 times took 9 s, so whoever mends bug 2 above should try that too.

### More gaps for the owner to decide on
I saw each of these happen. README.md names 7, 8 and 11, but not the other three.

7. **A rejected batch can hide a fault from `save` and `check --at`, and they don't mention the batch.**
   Take a `password_field` #3, and beside it a button #4 that holds only an empty `text` node.
   `check --at 0` finds that #4 has no name. Add the invalid batch `[set_children(3, [4])]`. Now it
   prints `0 faults` and exits with 0, and `save` says `no moment has a fault`. You accepted this
   "since `check` reports the batch", but only `check` with no `--at`, or `focus`, does so here. Should
   the others say when a rejected batch has caused text to be withheld?
8. **An icon-only "show password" button passes as named** if it's inside its field. With button #4
   inside `password_field` #3, and the caption U+E001, `check` prints `0 faults` and exits with 0. So
   it does if #4 only holds an empty `text` node. Many sign-in forms are built this way, so this is
   the likeliest case of gap 4.
9. **The tree's shape can give away a password's length, or that it's empty.** Say that an application
   adds a `text` node to the field for each character. After `abc` is typed, `tree` prints three lines
   of `text (withheld)` under it, and before that it prints none. Rule 1 in NOTES.md says that no report
   tells whether the field is empty, but only texts are withheld. Should README.md warn of this, since
   snapshots keep that shape and get passed on?
10. **A whole batch that's lost from the middle of a file goes unnoticed,** since records aren't
    numbered or chained. Take a `text_field` #3 and the batches `[set_text(3, "hunter2")]`,
    `[set_role(3, "password_field")]` and `[focus(3)]`, and drop the second record. `check` passes, and
    `read` prints `hunter2`, with no `--partial`. FORMAT.md doesn't count that as damage. It matters
    only if a recorder can drop a batch, as when its queue is full.
11. **A capture that reaches `--out` during a `save` is lost.** I wrote one there at 20 points of a
    `save` that took 0.4 s. Seven times it was replaced, and `save` exited with 0. Should `save` look
    again just before it replaces the file? That would narrow the gap, though not close it.
12. **Memory is many times the file's size.** A 60 MB capture with 5,000,000 moves of focus among
    three nodes took 1.2 GB in `check`, `focus` and `read`. A 4 GB file that isn't a capture was read
    whole, in 10 s and 4 GB, before it was refused. How long can a real recording get?
