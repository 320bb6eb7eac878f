# Notes

## Open questions about the spec
1. **Should `check` say when a valid batch withholds a form?** A batch can list a whole form inside a
   password field, and replace that list before it ends. The list counts, so the form is withheld
   and some of its unnamed controls are hidden. But the batch is valid, so `check` doesn't report it.

## Rules that must always hold
1. What I typed in a password field never shows up in a report or a saved snapshot, whichever
   batches were rejected. Nor does either say whether a password field, or a text node inside it, is
   empty.
2. A batch counts whole or not at all. It's judged by the tree that it ends with, and a bad one
   leaves the tree's shape, states and focus untouched. The roles and the lists of children that it
   gives still count in deciding what's withheld, and in nothing else.
3. Labels that point at each other never hang the command.
4. Every unnamed control and every stranded focus is reported at the moment that it appears, and
   nothing else is called a fault. A control whose name is `(withheld)` isn't unnamed.
5. A saved snapshot shows me the same tree, names and faults as the first faulty moment did, with no
   need for the capture.
6. A damaged file is refused, and is never shown as some other tree.
7. `save` never replaces the file that it read, a capture that has batches, or a damaged one, and
   never leaves half a snapshot. No message has any text from the file at `--out`.
8. Withholding text never makes a named control count as unnamed.

## Other rules
- A password stays secret while "show password" makes its field a plain one, and even if the only
  batch that calls it a password field is rejected.
- A node counts as inside a password field, at every moment, if any list in the capture makes it a
  child of one, or of another node that counts. That node needn't ever be in the tree, and the lists
  may run in circles.
- A rejected batch is reported with just one of its reasons, and isn't a faulty moment for `save`.
- It isn't a fault for nothing to have focus.
- Label links are followed one step, so a label's own labels don't count.
- A later change in a batch wins. Setting a property of a node before the batch adds it, or after the
  batch removes it, has no effect and isn't an error.
- Focus or a label link that names a missing node never makes a batch invalid. Such a link gives no
  text.
- A snapshot that isn't a tree, or that defines an id twice, makes the whole file unreadable.
- A damaged batch makes the whole file unreadable, since it might have marked a password field. The
  message gives its offset, and the bytes before that are a valid capture.
- A label counts even if it's hidden, but a hidden node inside it doesn't.
- A name's white space is collapsed. A word that has any character that can be heard stays whole, with
  its icons and other invisible characters.
- Nothing inside a field is part of the name of the field, or of a label around it.
- Withheld text adds no words to a name. So a button with a withheld label is read by its own
  caption, if that has words.
- The reading order has every visible control, and every other visible node that has a name. Inside
  anything but a container, it has only the controls.
- Disabled controls are read, and need names. Being disabled doesn't pass to a node's children.
- If an unnamed control changes its role, or stranded focus changes its node or its reason, `check`
  reports that one fault ended and another began.
- Captured text is printed in quotes, with line breaks and control characters escaped.
- `tree` stops indenting at 40 levels, and gives a deeper node's depth as a number.
- A command that shows or saves one moment says on standard error how many invalid batches it skipped
  to get there.
- `save` refuses a capture at `--out` once it has read its input, even if no moment has a fault or
  `--at` is past the end. That includes a capture that standard output is appended to, if `--out` is
  `/dev/stdout`.
- A regular file at `--out` that can't be read is left alone, even if it's empty.
