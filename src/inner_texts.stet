// Follows a tree through its batches, and remembers whether each node's inner text has words, is
// only withheld, or is neither. names.stet says what inner text is.
part proofs/inner_texts

import ./capture { Id, Node }
import ./lenders { Lenders, Loan }
import ./own_texts { OwnTexts, Wording, own_wording }
import ./rules { has_inner_text, has_inner_words, is_field, is_marked_hidden }
import ./scene { Scene }
import ./touched { Touched }
import ./tree { Tree }

// What may be asked of a text. Withheld text is enough for a node to have a name, but it takes
// words for that name to be spoken.
pub type Need = any_text | words

pub fn Need.is_met_by(self, wording: Wording?) -> Bool {
  match self {
    :any_text => wording is not none
    :words => wording == :words
  }
}

// The node's inner text meets the need.
pub spec fn gives(scene: Scene, id: Id, need: Need) -> Bool {
  match need {
    :any_text => has_inner_text(scene, id)
    :words => has_inner_words(scene, id)
  }
}

// The node's inner text began or ceased to meet the need.
pub data Rewording { id: Id, need: Need }

pub spec fn has_all_rewordings(rewordings: [Rewording], before: Scene, after: Scene) -> Bool {
  every change: Rewording {
    rewordings.has(change)
      or gives(after, change.id, change.need) == gives(before, change.id, change.need)
  }
}

pub type InnerTexts { gathered: Gathered, pub readonly scene: ProofOnly<Scene> }
  claim @scene.is_tree() and @gathered.knows_lenders(@scene)
  claim every id: Id { wording_fits(@gathered.wordings, @scene, id) }

// `wordings` leaves out the nodes that have no inner text. `lenders` has those of the others that
// aren't hidden from their parents.
type Gathered { wordings: Map<Id, Wording> = Map(), lenders: Lenders = Lenders() }

pub fn InnerTexts.new(tree: Tree, own_texts: OwnTexts, touched: Touched) -> InnerTexts {
  proved require identical(own_texts.scene, tree.scene), identical(touched.scene, tree.scene)
  proved require touched.are_all()
  claim identical(result.scene, tree.scene)
  claim terminates

  var gathered = Gathered {}, rewordings = List<Rewording>()
  gathered.gather(tree, own_texts, touched, edit rewordings)
  InnerTexts { gathered, scene: tree.scene }
}

pub fn InnerTexts.follow(
  edit self,
  tree: Tree,
  own_texts: OwnTexts,
  touched: Touched,
) -> List<Rewording> {
  proved require identical(own_texts.scene, tree.scene), identical(touched.scene, tree.scene)
  proved require touched.lead_from(@scene)
  claim identical(@scene, tree.scene) and has_all_rewordings(result, old @scene, tree.scene)
  claim terminates

  proof {
    @gathered.holds_elsewhere(@scene, touched)
    all_wordings_are_right(@gathered.wordings, @scene)
  }

  var rewordings = List<Rewording>()
  @gathered.take_stock(tree, touched.ids, edit rewordings)
  @gathered.gather(tree, own_texts, touched, edit rewordings)
  proof all_wordings_are_right(@gathered.wordings, tree.scene)
  @scene = tree.scene
  rewordings
}

pub fn InnerTexts.gives(self, id: Id, need: Need) -> Bool {
  claim result == gives(@scene, id, need)

  proof wording_is_right(@gathered.wordings, @scene, id)
  need.is_met_by(@gathered.wordings.get(id))
}

// Notes what the touched nodes lend, and forgets the nodes that are gone.
fn Gathered.take_stock(edit self, tree: Tree, touched: Set<Id>, edit rewordings: List<Rewording>) {
  proved require every id: Id { @knows_lender(tree.scene, id) or touched.has(id) }
  claim @knows_lenders(tree.scene)
    and adds_changes(old rewordings, rewordings, old @wordings, @wordings)
  claim every id: Id {
    is_gone = touched.has(id) and not tree.nodes.has(id)
    @wordings.get(id) == if is_gone { none } else { (old @wordings).get(id) }
  }

  for id in touched {
    invariant adds_changes(old rewordings, rewordings, old @wordings, @wordings)
    invariant every other: Id { _rest.has(other) or @knows_lender(tree.scene, other) }
    invariant every other: Id {
      is_gone = touched.has(other) and not _rest.has(other) and not tree.nodes.has(other)
      @wordings.get(other) == if is_gone { none } else { (old @wordings).get(other) }
    }

    if not tree.nodes.has(id) { _ = set_wording(edit @wordings, id, none, edit rewordings) }
    @note_lender(tree, id)
  }
}

fn Gathered.note_lender(edit self, tree: Tree, id: Id) {
  claim identical(@wordings, old @wordings) and @knows_lender(tree.scene, id)
  claim every other: Id {
    other == id or @lenders.loans.get(other) == (old @lenders).loans.get(other)
  }

  @lenders.set(id, @loan(tree, id))
}

fn Gathered.loan(self, tree: Tree, id: Id) -> Loan? {
  wording = try @wordings.get(id)
  if (try tree.nodes.get(id)).state.is_hidden { return none }
  Loan { parent: try tree.parents.get(id), wording }
}

// Updates `wordings` from the touched nodes upward, as far as it changes.
fn Gathered.gather(
  edit self,
  tree: Tree,
  own_texts: OwnTexts,
  touched: Touched,
  edit rewordings: List<Rewording>,
) {
  proved require identical(own_texts.scene, tree.scene), identical(touched.scene, tree.scene)
  proved require @knows_lenders(tree.scene)
  proved require every id: Id {
    wording_fits(@wordings, tree.scene, id)
      or is_stale(tree.scene, touched.order, touched.ids, touched.ids, id)
  }

  claim @knows_lenders(tree.scene)
    and adds_changes(old rewordings, rewordings, old @wordings, @wordings)
  claim every id: Id { wording_fits(@wordings, tree.scene, id) }

  var stale = copy touched.ids
  for left, id in reverse touched.order {
    invariant @knows_lenders(tree.scene)
      and adds_changes(old rewordings, rewordings, old @wordings, @wordings)
    invariant every other in touched.ids { stale.has(other) }
    invariant every other: Id {
      wording_fits(@wordings, tree.scene, other)
        or is_stale(tree.scene, touched.order[..left], touched.ids, stale, other)
    }

    prove every other: Id {
      touched.order[..=left].has(other) == (touched.order[..left].has(other) or other == id)
    }

    if not stale.has(id) { continue }
    proof tree.scene.depth_follows_parent(id)
    spec before = @wordings
    wording = @inner_wording(own_texts, tree.node(id))
    has_changed = set_wording(edit @wordings, id, wording, edit rewordings)
    if has_changed { @note_lender(tree, id) }
    proof one_wording_changes(before, @wordings, tree.scene, id)

    // A touched node may have been hidden or shown, which changes what it lends to its parent.
    if (has_changed or touched.ids.has(id)) and tree.parents.get(id) is some(parent) {
      stale.add(parent)
    }
  }
}

fn Gathered.inner_wording(self, own_texts: OwnTexts, node: Node) -> Wording? {
  proved require own_texts.scene.is_tree(), own_texts.scene.nodes.get(node.id) == node
  proved require @knows_lenders(own_texts.scene)
  claim result == due_wording(@wordings, own_texts.scene, node.id)

  if node.role.kind == :field { return none }
  own = own_texts.wording(node)
  if own == :words or @lenders.has_any_for(node.id, :words) { return :words }
  if @lenders.has_any_for(node.id, :withheld) { :withheld } else { own }
}

// Returns true if that's a change.
fn set_wording(
  edit wordings: Map<Id, Wording>,
  id: Id,
  wording: Wording?,
  edit rewordings: List<Rewording>,
) -> Bool {
  claim result == ((old wordings).get(id) != wording)
  claim adds_changes(old rewordings, rewordings, old wordings, wordings)
  claim every other: Id {
    wordings.get(other) == if other == id { wording } else { (old wordings).get(other) }
  }

  before = if wording is some(now) { wordings.put(id, now) } else { wordings.swap_remove(id) }
  if before == wording { return false }
  if before is none or wording is none { rewordings.push(Rewording { id, need: :any_text }) }
  if before == :words or wording == :words { rewordings.push(Rewording { id, need: :words }) }
  true
}
