"""Writes captures, as FORMAT.md describes. Copy it into a recorder, or use it to make a case by hand."""
import struct
import zlib

ROLES = """window dialog group list text heading image button link checkbox radio_button menu_item
    tab text_field password_field combo_box slider""".split()
HIDDEN, DISABLED, FOCUSABLE, MODAL = 1, 2, 4, 8


def capture(root, focus, nodes, batches=()):
    """Returns a file's bytes. Each batch is a list of changes, from the functions below."""
    records = [_id(root) + _focus(focus) + _list(nodes)] + [_list(batch) for batch in batches]
    return b"AXSN\x01" + b"".join(_record(body) for body in records)


def node(id, role, text="", children=(), labels=(), state=0):
    head = _id(id) + bytes([ROLES.index(role), state])
    return head + _text(text) + _ids(children) + _ids(labels)


def put(node): return b"\x00" + node
def remove(id): return b"\x01" + _id(id)
def focus(id): return b"\x02" + _focus(id)
def set_role(id, role): return b"\x03" + _id(id) + bytes([ROLES.index(role)])
def set_state(id, state): return b"\x04" + _id(id) + bytes([state])
def set_text(id, text): return b"\x05" + _id(id) + _text(text)
def set_children(id, children): return b"\x06" + _id(id) + _ids(children)
def set_labels(id, labels): return b"\x07" + _id(id) + _ids(labels)


def _record(body): return _count(len(body)) + body + struct.pack(">I", zlib.crc32(body))
def _id(id): return struct.pack(">I", id)
def _ids(ids): return _list([_id(id) for id in ids])
def _list(items): return _count(len(items)) + b"".join(items)
def _focus(id): return b"\x00" if id is None else b"\x01" + _id(id)
def _count(n): return bytes([n]) if n < 128 else bytes([n & 127 | 128]) + _count(n >> 7)


def _text(text):
    """None stands for text that the recorder withheld."""
    return b"\x00" if text is None else b"\x01" + _count(len(text.encode())) + text.encode()
