// Makes random captures that are mostly valid, from so few ids that changes often meet.
import random
import ./capture { Capture, Change, Content, Id, Node, Role, Snapshot, State }
import ./model

const id_count = 12
const texts: List<Text> = ["", "", "", " \n", "a", "b", " c  d "]
const letters = "é名🔑★\u{2801}\u{301}\"\\"

pub fn captures(seed: u64, count: Size = 20) -> List<Capture> {
  var rng = random.new(seed)
  List.filled_by(count, _ => story(edit rng))
}

// Returns about half of the ids that the captures use.
pub fn some_ids(seed: u64) -> List<Id> {
  var rng = random.new(seed)
  List.filled_by(id_count, id => Id(id)).filter(_ => rng.below(2) == 0)
}

// Returns captures whose recorder withheld about a third of the texts, so that the same node may
// have words at one moment and not at the next.
pub fn secretive_captures(seed: u64, count: Size) -> List<Capture> {
  var rng = random.new(~seed), drawn = captures(seed, count)
  for edit capture in drawn {
    for edit node in capture.snapshot.nodes { may_withhold(edit rng, edit node.content) }
    for edit batch in capture.batches {
      for edit change in batch {
        match edit change {
          :put(node) => may_withhold(edit rng, edit node.content)
          :set(_, :content(content)) => may_withhold(edit rng, edit content)
          else => {}
        }
      }
    }
  }

  drawn
}

fn may_withhold(edit rng: random.Rng, edit content: Content) {
  if rng.below(3) == 0 { content = :withheld }
}

fn story(edit rng: random.Rng) -> Capture {
  var now = Snapshot { root: 0, nodes: [Node { id: 0, role: :window }] }
  for _ in 0..rng.below(10) { now = model.after(now, addition(edit rng, now)) else now }
  now.focus = any_focus(edit rng)

  // Open dialogs would be too rare by chance, so half of the captures go out of their way for them.
  has_dialogs = rng.below(2) == 0
  if has_dialogs {
    for _ in 0..rng.below(4) { now = model.after(now, dialog_step(edit rng, now)) else now }
  }

  var capture = Capture { snapshot: now }
  for _ in 0..rng.below(12) {
    var batch = List<Change>()
    for _ in 0..rng.below(4) { batch += step(edit rng, model.after(now, batch) else now) }
    if has_dialogs {
      batch += dialog_step(edit rng, model.after(now, batch) else now)
    }

    if rng.below(3) == 0 { rng.shuffle(edit batch) }
    now = model.after(now, batch) else now
    capture.batches.push(batch)
  }

  capture
}

fn step(edit rng: random.Rng, now: Snapshot) -> List<Change> {
  node = pick(edit rng, now)
  match rng.below(13) {
    0 | 1 => addition(edit rng, now)
    2 => unlisting(now, node.id) + model.subtree(now, node.id).map(id => Change.remove(id))
    3 | 4 => unlisting(now, node.id) + [listing(edit rng, now, node.id)]
    5 => [:set(node.id, :role(any_role(edit rng)))]
    6 => [:set(node.id, :state(any_state(edit rng)))]
    7 | 8 => [:set(node.id, :content(any_content(edit rng)))]
    9 => [:set(node.id, :labels(any_ids(edit rng)))]
    10 => [:focus(any_focus(edit rng))]
    11 => [:put(Node { ..any_node(edit rng), id: node.id, children: node.children })]
    else => [careless_change(edit rng)]
  }
}

// Opens or closes a dialog, or focuses a node that exists, or does both or neither.
fn dialog_step(edit rng: random.Rng, now: Snapshot) -> List<Change> {
  id = pick(edit rng, now).id
  var changes: List<Change> = match rng.below(4) {
    0 | 1 => [
      :set(id, :role(:dialog)),
      :set(id, :state(State { is_modal: true, is_focusable: true })),
    ]
    2 => [:set(model.active_dialog(now) else id, :state(any_state(edit rng)))]
    else => []
  }

  if rng.below(2) == 0 { changes.push(:focus(pick(edit rng, now).id)) }
  changes
}

fn careless_change(edit rng: random.Rng) -> Change {
  match rng.below(4) {
    0 => :remove(any_id(edit rng))
    1 => :put(any_node(edit rng))
    2 => :set(any_id(edit rng), :content(any_content(edit rng)))
    else => :set(any_id(edit rng), :children(any_ids(edit rng)))
  }
}

fn addition(edit rng: random.Rng, now: Snapshot) -> List<Change> {
  node = any_node(edit rng)
  if model.find(now, node.id) is not none { return [] }
  [:put(node), listing(edit rng, now, node.id)]
}

// Makes `id` a child of any node, which may be inside it.
fn listing(edit rng: random.Rng, now: Snapshot, id: Id) -> Change {
  parent = pick(edit rng, now)
  var children = parent.children.filter(child => child != id)
  children.insert(rng.below(children.size + 1), id)
  :set(parent.id, :children(children))
}

fn unlisting(now: Snapshot, id: Id) -> List<Change> {
  parent = model.parent(now, id) else return []
  [:set(parent.id, :children(parent.children.filter(child => child != id)))]
}

fn pick(edit rng: random.Rng, now: Snapshot) -> Node { now.nodes[rng.below(now.nodes.size)] }

fn any_node(edit rng: random.Rng) -> Node {
  Node {
    id: any_id(edit rng),
    role: any_role(edit rng),
    state: any_state(edit rng),
    content: any_content(edit rng),
    labels: if rng.below(2) == 0 { any_ids(edit rng) } else { [] },
  }
}

fn any_id(edit rng: random.Rng) -> Id { Id(rng.below(id_count)) }

fn any_ids(edit rng: random.Rng) -> List<Id> { List.filled_by(rng.below(3), _ => any_id(edit rng)) }

fn any_focus(edit rng: random.Rng) -> Id? {
  if rng.below(4) == 0 { none } else { any_id(edit rng) }
}

fn any_role(edit rng: random.Rng) -> Role { Role.all[rng.below(Role.all.size)] }

fn any_state(edit rng: random.Rng) -> State {
  State {
    is_hidden: rng.below(6) == 0,
    is_disabled: rng.below(6) == 0,
    is_focusable: rng.below(3) == 0,
    is_modal: rng.below(4) == 0,
  }
}

fn any_content(edit rng: random.Rng) -> Content {
  if rng.below(20) == 0 { return :withheld }
  if rng.below(3) == 0 { :shown(odd_text(edit rng)) } else { :shown(texts[rng.below(texts.size)]) }
}

// Mixes characters that aren't plain ASCII. About half of these texts can't be heard.
fn odd_text(edit rng: random.Rng) -> Text {
  var text = ""
  for _ in 0..=rng.below(4) {
    chars = [model.spaces, model.invisibles, model.icons, letters][rng.below(4)].char_list()
    text.push_char(chars[rng.below(chars.size)])
  }

  text
}
