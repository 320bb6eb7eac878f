# The capture format
A capture is one snapshot of a window's accessibility tree, followed by any number of batches of
changes. A saved snapshot is a capture with no batches.

    capture  = "AXSN", the version byte 1, record(snapshot), record(batch)...
    record   = count, that many bytes of body, the body's CRC-32 (as in zlib) in 4 bytes
    snapshot = root id, focus, list(node)
    batch    = list(change)
    node     = id, role, state, content, children: list(id), labels: list(id)

    id       = 4 bytes
    count    = an unsigned LEB128 number
    list(x)  = count, that many x
    focus    = 0 if nothing has focus, or 1 and an id
    content  = 0 if the text was withheld, or 1, a count and that many bytes of UTF-8
    role     = 1 byte, from the table below
    state    = 1 byte, the sum of 1 (hidden), 2 (disabled), 4 (focusable) and 8 (modal)

Ids and checksums have their highest byte first. An id stands for the same node throughout a capture,
even if that node is removed and put back. Children are listed in reading order. `labels` are the
nodes whose text names this one. `hidden` covers all that's inside a node, so set it on the top one
alone. A control can always take focus, and `focusable` lets any other node take it. Any node
may be `modal`, but that only has an effect on a dialog.

## Roles
| Kind | Roles | What the node's own text is |
|-|-|-|
| container | 0 window, 1 dialog, 2 group, 3 list | its title |
| content | 4 text, 5 heading, 6 image | what's read aloud |
| control | 7 button, 8 link, 9 checkbox, 10 radio_button, 11 menu_item, 12 tab | its caption |
| field, which is a control too | 13 text_field, 14 password_field, 15 combo_box, 16 slider | its value |

## Changes
| First byte | Followed by | Effect |
|-|-|-|
| 0 | node | Adds the node, or replaces the one with that id |
| 1 | id | Removes that node, but not its children |
| 2 | focus | Moves the focus |
| 3 | id, role | Sets the node's role |
| 4 | id, state | Sets its state |
| 5 | id, content | Sets its text |
| 6 | id, list(id) | Sets its children |
| 7 | id, list(id) | Sets its label links |

## Damage
The whole file is refused if it ends inside a record, a checksum is wrong, a body has bytes left
over, a text isn't UTF-8, or a byte has a value that isn't listed here. A file that's cut exactly
between two records is a shorter capture. With `--partial`, so is one that ends inside a batch's
record, if what there is of that record has no other damage, and no whole `record(batch)` begins at
any byte of it.
