// The nodes that lend their inner text to a parent. They're counted for each parent, so that asking
// whether it has any doesn't take a look at all its children.
import ./capture { Id }

pub type Lenders { pub readonly parents: Map<Id, Id>, counts: Map<Id, Int> }
  claim every id: Id {
    (@counts.get(id) else 0) == @parents.values().count(parent => parent == id)
  }

pub fn Lenders.new() -> Lenders {
  claim result.parents.is_empty()

  Lenders { parents: Map(), counts: Map() }
}

// Says which parent the child lends to now, if any.
pub fn Lenders.set(edit self, child: Id, parent: Id?) {
  claim every id: Id {
    @parents.get(id) == if id == child { parent } else { (old @parents).get(id) }
  }

  if @parents.swap_remove(child) is some(before) { @counts.get_or_insert(before, 0) -= 1 }
  if parent is some(now) {
    @parents[child] = now
    @counts.get_or_insert(now, 0) += 1
  }
}

pub fn Lenders.has_any_for(self, parent: Id) -> Bool {
  claim result == any child: Id { @parents.get(child) == parent }

  @counts.get(parent) is some(count) and count > 0
}
