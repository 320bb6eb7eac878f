# Notes

## Open questions about the spec
None.

## Rules that must always hold
1. What I typed in a password field never shows up in a report, a trace of focus or a saved
   snapshot, whichever batches were rejected or left out. Nor do they say whether the text of a password
   field, or of a text node inside it, is empty. The only exceptions are the limits on secrecy that
   README.md lists.
2. A batch counts whole or not at all. It's judged by the tree that it ends with. One that's rejected
   or unfinished leaves every moment's nodes, states and focus untouched. The roles and the lists of
   children that it gives still count in deciding what's withheld, and in nothing else.
3. Labels that point at each other never hang the command.
4. Every unnamed control or open dialog, every stranded focus and every active dialog with nothing
   focused is reported at the moment that it appears, and nothing else is called a fault, not even a
   bad return. At every moment, the trace's latest line on where focus is gives the same focus fault
   as `check --at`, or neither gives one.
5. Withholding text never makes a named control or dialog count as unnamed. But `check` never passes a
   withheld name in silence, and nor does a `save` that finds no fault. The line that lists those names
   tells no more about my password than `read` does.
6. A saved snapshot shows me the same tree, active dialog, names and faults as its moment did, with no
   need for the capture.
7. A damaged file is refused, and is never shown as some other tree. Only `--partial` lets through a
   file that ends partway through a batch, and only if it shows no other damage. It never leaves out a
   whole batch, but damage with no whole batch after it can pass for a cut.
8. `save` never replaces the file that it read, a capture that has batches, or a damaged one, and
   never leaves half a snapshot. No message has any text from the file at `--out`.

## Other rules
### Batches
- A batch is rejected unless the root still exists, every listed child exists, and every node is reached
  from the root in exactly one way. It's also rejected if it changes a node that wasn't there and that
  it never adds. Focus or a label link that names a missing node never makes it invalid.
- A later change in a batch wins. Setting a property of a node before the batch adds it, or after the
  batch removes it, has no effect and isn't an error.
- A rejected batch is reported with just one of its reasons. It isn't a faulty moment for `save`, and
  doesn't change the exit code of `focus`.
- A snapshot that isn't a tree, or that defines an id twice, makes the whole file unreadable.

### Names and reading
- Label links are followed one step, so a label's own labels don't count. A label counts even if it's
  hidden or outside the active dialog, but a hidden node inside it doesn't. A missing one gives no text.
- Nothing inside a field is part of the name of the field, or of a label around it.
- A name's white space is collapsed, and it leaves out any word that has only invisible characters, such
  as a zero-width space, or icons: U+FFFC, U+2800 and the private-use characters. Any other word stays
  whole. Emoji, other symbols and other braille patterns are words. `tree`, fields' values and saved
  snapshots keep icons.
- Withheld text adds no words to a name, whether axsnap or the recorder withheld it. So a button with a
  withheld label is read by its own caption, if that has words.
- The reading order has every visible control, and every other visible node that has a name. Inside
  anything but a container, it has only the controls. The active dialog is read as if it were the root,
  even inside a button, and its own line is always printed.
- Disabled controls are read, and need names. Being disabled doesn't pass to a node's children.

### Faults, dialogs and the trace
- A control or an open dialog needs a name even outside the active dialog.
- If an unnamed node changes its role, or a focus fault changes its node, its reason or its dialog,
  `check` reports that one fault ended and another began.
- The line on unchecked names lists, once each and by rising id, every visible control and open dialog
  whose name is withheld at any moment, or with `--at`, at that moment. With none, there's no line. It
  doesn't change the exit code.
- A dialog's opener is the id that had focus at the moment before it last opened, even if that focus was
  stranded or the node was missing. One that has been open since moment 0 has none, and one that's closed
  and opened again within a batch has stayed open.
- Each dialog that closes can be a bad return. Focus could go back to its opener if it wouldn't be
  stranded there, going by the dialog that's active then.
- At each moment, `focus` lists the dialogs that closed, and then those that opened. It says where focus
  is at moment 0, and again whenever it moves or its fault begins, ends or changes, but not when the
  focused node only changes its name or its role.

### What's withheld
- A node counts as a password field if any part of the capture gives it that role. It counts as inside
  one if any list makes it a child of one, or of another node that counts. That node needn't ever be in
  the tree, and the lists may run in circles or be replaced within their batch. So one batch can withhold
  a whole form.
- Every role and every child's id that's whole in an unfinished batch counts, even if the rest of its
  change is missing. So `--partial` can withhold more than a copy that's trimmed by hand does, and that
  can hide a fault and change the exit code.
- Only an exactly empty text is kept inside a password field. So a control there is unchecked, and not
  unnamed, if its caption is a space or an icon, or is in an empty `text` node.

### Damaged and unfinished files
- A damaged batch makes the whole file unreadable, since it might have marked a password field. The
  message gives the offset of the first damaged record, and for a batch, the bytes before that are a
  valid capture.
- An unfinished batch isn't a moment and isn't rejected, even if only its checksum is missing. `save`
  still writes an ordinary snapshot.
- `--partial` refuses these in the same words as without it:
  - A file that ends in its header or its snapshot.
  - An unfinished batch that has an unknown code, a text that isn't UTF-8 up to the cut, a list or a text
    that's too long for its body, changes that end before or after its body does, or a wrong byte in its
    checksum.
  - A batch whose body and checksum are whole, and whose count is damaged so as to run past the end.
  - A file in which a whole batch (a count, a body that decodes and the right checksum) begins anywhere
    in what would be left out, even inside a text.

### Saving
- `save` doesn't replace a file that begins with `AXSN`, or write through a link to one, unless that's a
  whole, valid snapshot with no batches. A recording with no batches can't be told from one, so it can be
  replaced. `--partial` doesn't apply to that file.
- Any other regular file is replaced if it can be read, and is left alone if it can't, even if it's
  empty. Pipes and devices are written to without being read.
- The file at `--out` is looked at once, after the input is read and before the moment is picked. So a
  capture there is refused even if no moment has a fault or `--at` is past the end, and one that gets
  there during the `save` can be lost. With `--out /dev/stdout`, a capture that standard output is
  appended to is refused too.

### Output
- Captured text is printed in quotes, with line breaks and control characters escaped.
- `tree` stops indenting at 40 levels, and gives a deeper node's depth as a number.
- On standard error, the line on an unfinished batch comes first, whatever `--at` is, and even if the
  command then fails, but not if the file is refused. A command that shows or saves one moment then says
  how many invalid batches it skipped to get there. The line on unchecked names follows those, and in
  `save`, comes just before it says that no moment has a fault.
