// The captures that the tests of several commands share.
import ../capture { Capture, Node, Snapshot, State }
import ../samples { disabled, hidden, hidden_modal, modal, text }

// The password is shown, a batch is rejected, and then the focused button loses its name and goes.
pub const sign_in = Capture {
  snapshot: Snapshot {
    root: 1,
    focus: 3,
    nodes: [
      Node { id: 1, role: :window, content: :shown("Sign in"), children: [2, 3, 4, 5, 7] },
      text(2, "Email"),
      Node { id: 3, role: :text_field, labels: [2] },
      Node { id: 4, role: :text, content: :shown("Password"), state: hidden },
      Node { id: 5, role: :password_field, content: :shown("hunter2"), children: [6], labels: [4] },
      text(6, "hunter2"),
      Node { id: 7, role: :button, children: [8] },
      text(8, "Go"),
    ],
  },
  batches: [
    [:set(3, :content(:shown("ann"))), :set(5, :role(:text_field)), :focus(7)],
    [:set(2, :content(:shown("Name"))), :remove(8)],
    [:remove(8), :set(7, :children([])), :set(7, :state(disabled))],
    [:remove(7), :set(1, :children([2, 3, 4, 5]))],
  ],
}

// A dialog opens with the focus left behind it, and closes with the focus going nowhere.
pub const confirm = Capture {
  snapshot: Snapshot {
    root: 1,
    focus: 2,
    nodes: [
      Node { id: 1, role: :window, content: :shown("W5"), children: [2, 3] },
      Node { id: 2, role: :button, content: :shown("Delete") },
      text(3, "Confirm"),
    ],
  },
  batches: [
    [
      :put(Node { id: 4, role: :dialog, state: modal, children: [6, 5], labels: [3] }),
      :put(text(6, "Sure?")),
      :put(Node { id: 5, role: :button, content: :shown("OK") }),
      :set(1, :children([2, 3, 4])),
    ],
    [:focus(5)],
    [:set(5, :content(:shown("Yes")))],
    [:remove(4), :remove(5), :remove(6), :set(1, :children([2, 3])), :focus(none)],
  ],
}

// Two dialogs are open from the start. They change places, and then close one by one.
pub const two_dialogs = Capture {
  snapshot: Snapshot {
    root: 1,
    nodes: [
      Node { id: 1, role: :window, content: :shown("W53"), children: [9, 4, 2] },
      Node { id: 9, role: :dialog, state: modal, content: :shown("Edit"), children: [8] },
      Node { id: 8, role: :button, content: :shown("Save") },
      Node { id: 4, role: :dialog, state: modal, children: [5] },
      Node { id: 5, role: :button, content: :shown("OK") },
      Node { id: 2, role: :button, state: modal },
    ],
  },
  batches: [
    [:set(1, :children([4, 9, 2]))],
    [:focus(5)],
    [:set(5, :state(disabled))],
    [:set(9, :state(hidden_modal)), :set(5, :state(State {}))],
    [:set(4, :state(State {})), :focus(none)],
  ],
}

pub const password_label = text(2, "Password")
pub const password_field = Node { id: 3, role: :password_field, content: :shown("hunter2") }

// Puts the nodes that have no parent in the window #1, in order, and gives #3 the focus.
pub fn sign_in_form(nodes: List<Node>) -> Snapshot {
  top = nodes.map(node => node.id).filter(id => not nodes.any(node => node.children.has(id)))
  window = Node { id: 1, role: :window, content: :shown("Sign in"), children: top }
  Snapshot { root: 1, focus: 3, nodes: [window] + nodes }
}

// Two buttons share two labels, which are withheld by turns, then both at once, and then emptied.
pub const shared_labels = Capture {
  snapshot: Snapshot {
    root: 1,
    focus: 4,
    nodes: [
      Node { id: 1, role: :window, content: :shown("W"), children: [2, 3, 4, 5] },
      text(2, "A"),
      text(3, "B"),
      Node { id: 4, role: :button, labels: [2, 3] },
      Node { id: 5, role: :button, content: :shown("OK"), labels: [2, 3] },
    ],
  },
  batches: [
    [:set(2, :content(:withheld)), :focus(5)],
    [:set(2, :content(:shown("A"))), :set(3, :content(:withheld)), :focus(4)],
    [:set(2, :content(:withheld)), :focus(5)],
    [:focus(4)],
    [:set(2, :content(:shown(""))), :set(3, :content(:shown("")))],
  ],
}
