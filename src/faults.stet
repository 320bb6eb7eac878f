// What can be wrong with a tree at one moment. rules.stet says when each fault is there.
import ./capture { Id, Role }

pub type Fault = unnamed(Id, Role) | stranded(Id, Stranding) | no_focus(dialog: Id)

// Why the node that has focus shouldn't have it.
pub type Stranding = missing | hidden | disabled | not_focusable | outside(dialog: Id)
