# Notes

## Open questions about the spec
- **Is a password still secret while "show password" makes its field a plain one?** We say yes. A
  node that any part of a capture calls a password field has its text withheld at every moment. So
  has whatever the snapshot or an accepted batch puts inside it.
- **Does that hold if the only batch that calls it a password field is rejected?** We say yes, since
  the application may still type a password there. It's the one trace that a rejected batch leaves.
- **Is a rejected batch a faulty moment?** It's reported, but it isn't what `save` looks for, since
  the tree didn't change and a snapshot couldn't show the problem.
- **Is it a fault for nothing to have focus?** We say no: that's how a capture says that the user
  went to another window.
- **Does a label's own label count?** We say no, as in the W3C's rules for names. A link gives the
  text of the node that it points to, and that node's links aren't followed.

## Rules that must always hold
1. What I typed in a password field never shows up in a report or a saved snapshot.
2. A batch counts whole or not at all. It's judged by the tree that it ends with, and a bad one
   changes nothing.
3. Labels that point at each other never hang the command.
4. Every unnamed control and every stranded focus is reported at the moment that it appears, and
   nothing else is called a fault.
5. A saved snapshot shows me the same tree, names and faults as the first faulty moment did, with no
   need for the capture.
6. A damaged file is refused, and is never shown as some other tree.
7. Saving never destroys my capture, or leaves half a snapshot.

## Other rules
