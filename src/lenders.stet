// The nodes that lend their inner text to a parent. They're counted for each parent, so that asking
// whether it has any doesn't take a look at all its children.
import ./own_texts { Wording }
import ./capture { Id }

pub data Loan { parent: Id, wording: Wording }

pub type Lenders { pub readonly loans: Map<Id, Loan>, counts: Map<Loan, Int> }
  claim every loan: Loan {
    (@counts.get(loan) else 0) == @loans.values().count(other => other == loan)
  }

pub fn Lenders.new() -> Lenders {
  claim result.loans.is_empty()

  Lenders { loans: Map(), counts: Map() }
}

// Says what the child lends now, and to which parent, if it lends anything.
pub fn Lenders.set(edit self, child: Id, loan: Loan?) {
  claim every id: Id {
    @loans.get(id) == if id == child { loan } else { (old @loans).get(id) }
  }

  if @loans.swap_remove(child) is some(before) { @counts.get_or_insert(before, 0) -= 1 }
  if loan is some(now) {
    @loans[child] = now
    @counts.get_or_insert(now, 0) += 1
  }
}

pub fn Lenders.has_any_for(self, parent: Id, wording: Wording) -> Bool {
  claim result == any child: Id { @loans.get(child) == Loan { parent, wording } }

  @counts.get(Loan { parent, wording }) is some(count) and count > 0
}
