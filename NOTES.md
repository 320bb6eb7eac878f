# Notes

## Open questions about the spec
None.

## Rules that must always hold
1. What I typed in a password field never shows up in a report, a trace of focus, a message or a saved
   snapshot, whichever batches were rejected or left out. Nor do they say whether the text of a password
   field, or of a text node inside it, is empty. The only exceptions are the limits on secrecy that
   README.md lists.
2. A batch counts whole or not at all. It's judged by the tree that it ends with. One that's rejected
   or unfinished leaves every moment's nodes, states and focus untouched. The roles and the lists of
   children that it gives still count in deciding what's withheld, and in nothing else.
3. Labels that point at each other never hang the command.
4. Every unnamed control or open dialog, every stranded focus and every active dialog with nothing
   focused is reported at the moment that it appears, and nothing else is called a fault, not even a
   bad return. At every moment, the trace's latest line on where focus is gives the same focus fault
   as `check --at`, or neither gives one.
5. Withholding text never makes a named control or dialog count as unnamed. But `check` never passes a
   withheld name in silence, and nor does a `save` that finds no fault. The line that lists those names
   tells no more about my password than `read` does.
6. A saved snapshot shows me the same tree, active dialog, names and faults as its moment did, with no
   need for the capture.
7. A damaged file is refused, and is never shown as some other tree. Only `--partial` lets through a
   file that ends partway through a batch, and only if it shows no other damage. It never leaves out a
   whole batch, but damage with no whole batch after it can pass for a cut.
8. `save` never replaces the file that it read, a capture that has batches, or a damaged one, and
   never leaves half a snapshot. No message has any text from the file at `--out`.

## Other rules
- A password stays secret while "show password" makes its field a plain one, and even if the only
  batch that calls it a password field is rejected or unfinished.
- Every role and every child's id that's whole in an unfinished batch counts in deciding what's
  withheld, even if the rest of its change is missing. So `--partial` can withhold more than a copy
  that's trimmed by hand does.
- A node counts as inside a password field, at every moment, if any list in the capture makes it a
  child of one, or of another node that counts. That node needn't ever be in the tree, and the lists
  may run in circles.
- A rejected batch is reported with just one of its reasons, and isn't a faulty moment for `save`.
- It's only a fault for nothing to have focus while there's an active dialog.
- An open dialog that's inside another comes later in `tree`'s order, so the outer one isn't active.
- A dialog that's closed and opened again within one batch has stayed open, and keeps its opener.
- A dialog's opener is the id that had focus, even if that focus was stranded or the node was missing.
  Whether focus could go back to it is judged when the dialog closes, against the dialog that's active
  then.
- If several dialogs close at one moment, each can be a bad return.
- `focus` prints no new line when the focused node only changes its name or its role.
- A rejected batch doesn't change the exit code of `focus`.
- Label links are followed one step, so a label's own labels don't count.
- A later change in a batch wins. Setting a property of a node before the batch adds it, or after the
  batch removes it, has no effect and isn't an error.
- Focus or a label link that names a missing node never makes a batch invalid. Such a link gives no
  text.
- A snapshot that isn't a tree, or that defines an id twice, makes the whole file unreadable.
- A damaged batch makes the whole file unreadable, since it might have marked a password field. The
  message gives its offset, and the bytes before that are a valid capture.
- What there is of an unfinished batch has to be sound. It's refused, in the same words as without
  `--partial`, if it has an unknown code, a text that isn't UTF-8 up to the cut, a list or a text
  that's too long for its body, changes that end before or after its body does, or a wrong byte in its
  checksum.
- A batch whose body and checksum are whole doesn't pass for an unfinished one, even if its count is
  damaged so as to run past the end of the file.
- The line on an unfinished batch comes first on standard error, whatever `--at` is, and even if the
  command then fails. It isn't printed if the file is refused.
- A label counts even if it's hidden, but a hidden node inside it doesn't.
- A name's white space is collapsed. A word that has any character that can be heard stays whole, with
  its icons and other invisible characters.
- Nothing inside a field is part of the name of the field, or of a label around it.
- Withheld text adds no words to a name. So a button with a withheld label is read by its own
  caption, if that has words.
- The reading order has every visible control, and every other visible node that has a name. Inside
  anything but a container, it has only the controls. What's around the active dialog doesn't count
  here, so one that's inside a button is still read part by part.
- Disabled controls are read, and need names. Being disabled doesn't pass to a node's children.
- If an unnamed node changes its role, or a focus fault changes its node, its reason or its dialog,
  `check` reports that one fault ended and another began.
- Captured text is printed in quotes, with line breaks and control characters escaped.
- `tree` stops indenting at 40 levels, and gives a deeper node's depth as a number.
- A command that shows or saves one moment says on standard error how many invalid batches it skipped
  to get there.
- `save` refuses a capture at `--out` once it has read its input, even if no moment has a fault or
  `--at` is past the end. That includes a capture that standard output is appended to, if `--out` is
  `/dev/stdout`. `--partial` doesn't apply to that file, so one with an unfinished batch is kept too.
- A regular file at `--out` that can't be read is left alone, even if it's empty.
