// The states and nodes that many tests build their trees from.
import ./capture { Id, Node, State }

pub const hidden = State { is_hidden: true }
pub const disabled = State { is_disabled: true }
pub const modal = State { is_modal: true }
pub const hidden_modal = State { is_modal: true, is_hidden: true }

pub fn text(id: Id, words: Str) -> Node { Node { id, role: :text, content: :shown(words) } }
