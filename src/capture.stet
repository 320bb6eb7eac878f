// What a capture holds: a snapshot of an accessibility tree, and the batches of changes after it.

pub type Id = u32

// A role's kind decides what the node's text means, and how the node gets its name.
pub type Kind = container | content | control | field

// A role's position in this table is its code in a file, so add new ones at the end.
pub table Role   | kind: Kind {
  window         | :container
  dialog         | :container
  group          | :container
  list           | :container
  text           | :content
  heading        | :content
  image          | :content
  button         | :control
  link           | :control
  checkbox       | :control
  radio_button   | :control
  menu_item      | :control
  tab            | :control
  text_field     | :field
  password_field | :field
  combo_box      | :field
  slider         | :field
}

pub data State {
  is_hidden: Bool = false,
  is_disabled: Bool = false,
  is_focusable: Bool = false,
  is_modal: Bool = false,
}

pub type Content = shown(Text) | withheld

pub data Node {
  id: Id,
  role: Role,
  state: State = State {},
  content: Content = :shown(""),
  children: List<Id> = [],
  labels: List<Id> = [],
}

pub type Property =
  | role(Role)
  | state(State)
  | content(Content)
  | children(List<Id>)
  | labels(List<Id>)

pub type Change = put(Node) | remove(Id) | set(Id, Property) | focus(Id?)

pub data Snapshot { root: Id, focus: Id? = none, nodes: List<Node> }

// Moment 0 is the snapshot, and moment n is the state after the nth batch.
pub data Capture {
  snapshot: Snapshot,
  batches: List<List<Change>> = [],
  unfinished: Unfinished? = none,
}

// All that's kept of a batch that the file ends in. It can't be applied, and it has no text, but it
// may be all that says where a password is.
pub data Unfinished {
  roles: List<(Id, Role)> = [],
  listings: List<(Id, Id)> = [],  // Each is a parent and one of its children.
}

pub fn Node.set(edit self, take property: Property) {
  match take property {
    :role(role) => @role = role
    :state(state) => @state = state
    :content(content) => @content = content
    :children(children) => @children = children
    :labels(labels) => @labels = labels
  }
}

// Returns the node that the change adds, alters or removes.
pub fn Change.target(self) -> Id? {
  match self {
    :put(node) => node.id
    :remove(id) | :set(id, _) => id
    :focus(_) => none
  }
}

// Returns the node whose text the change gives or takes away.
pub fn Change.text_target(self) -> Id? {
  match self {
    :put(_) | :remove(_) | :set(_, :content(_)) => @target()
    else => none
  }
}

pub fn targets(batch: [Change]) -> Set<Id> {
  claim every id: Id {
    result.has(id) == any change in batch { change.target() == id }
  }

  Set.of(batch.filter_map(change => change.target()))
}

pub spec fn Change.mentions(self, id: Id) -> Bool {
  @target() == id or match self {
    :put(node) => node.children.has(id)
    :set(_, :children(children)) => children.has(id)
    else => false
  }
}

// Returns the nodes that the batch changes, and those that it lists as children. Any other node is
// as it was, and has the same place in the same parent.
pub fn mentions(batch: [Change]) -> List<Id> {
  claim every id: Id {
    result.has(id) == any change in batch { change.mentions(id) }
  }

  var ids = List<Id>()
  for change in batch {
    if change.target() is some(id) { ids.push(id) }
    match change {
      :put(node) => ids.extend(node.children)
      :set(_, :children(children)) => ids.extend(children)
      else => {}
    }
  }

  ids
}

pub fn Role.is_control(self) -> Bool { @kind is :control | :field }

pub fn Node.is_modal_dialog(self) -> Bool { @role == :dialog and @state.is_modal }

// It needs one whenever it's visible.
pub fn Node.may_need_name(self) -> Bool { @role.is_control() or @is_modal_dialog() }
