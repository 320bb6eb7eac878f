// Works out what a screen reader calls each node.
//
// A node's *inner text* is its own text followed by that of its children, leaving out any that are
// hidden. A field has none, since its text is a value and not a name. A label link gives its
// target's inner text, and the target's own links aren't followed, so a circle of links is
// harmless.
part proofs/names

import unicode
import ./capture { Id, Node }
import ./rules { has_inner_text, has_name, has_own_text, is_field }
import ./scene { Scene }
import ./tree { Row, are_rows_of, has_row, is_inside, row_is_placed }

// A name is withheld if it has no words, but would draw on a text that was withheld.
pub type Name = spoken(Text) | withheld | unnamed

// The inner text of every node in one tree. Each piece of text is stored once, in a passage, and a
// node's inner text is a span of that. So a name takes time for its length, and not for the number
// of nodes that it's drawn from.
pub type Names { passages: List<Text>, spans: Map<Id, Span>, pub readonly scene: ProofOnly<Scene> }
  claim every id: Id {
    (@spans.get(id) is some(span) and span.has_text()) == has_inner_text(@scene, id)
  }

// Each word in a span has a space after it. Withheld text has no words, and only sets the flag.
data Span { passage: Int, start: Int, end: Int, has_withheld: Bool }

spec fn Span.has_text(self) -> Bool { @start < @end or @has_withheld }

pub fn Names.new(rows: [Row], scene: ProofOnly<Scene>) -> Names {
  proved require scene.is_tree(), are_rows_of(rows, scene)
  claim identical(result.scene, scene)
  claim terminates

  var passages = List<Text>(), spans = List<Span>()
  for position, row in rows {
    // So far each span has just its node's own words, in the passage of the node that it lends to.
    invariant spans.size == position and are_laid_out(scene, rows, spans, passages)

    spec before = passages
    var passage = passages.size
    if row.parent is some(parent) and lends_text(row.node, rows[parent].node) {
      passage = spans[parent].passage
    } else {
      passages.push("")
    }

    start = passages[passage].size
    add_words(edit passages[passage], own_words(row.node))
    has_withheld = is_own_text_withheld(row.node)
    span = Span { passage, start, end: passages[passage].size, has_withheld }
    proof layout_goes_on(scene, rows, spans, before, span, passages)
    spans.push(span)
  }

  // Going backward, each span is complete before it's used to stretch its parent's.
  spec own = spans
  proof stretching_starts(scene, rows, spans, passages)
  for position, row in reverse rows {
    // The rows from `position` on have passed their text up.
    invariant are_stretched(scene, rows, own, spans, position)

    spec before = spans
    if row.parent is some(parent) and spans[parent].passage == spans[position].passage {
      spans[parent].end = max(spans[parent].end, spans[position].end)
      if spans[position].has_withheld { spans[parent].has_withheld = true }
    }

    proof stretching_goes_on(scene, rows, own, before, spans, position)
  }

  prove every i, span in spans { span.has_text() == has_inner_text(scene, rows[i].node.id) } by {
    span_is_complete(scene, rows, own, spans, 0, i)
  }

  var by_id = Map<Id, Span>()
  for position, row in rows {
    invariant every id: Id { by_id.has(id) == has_row(rows[..position], id) }
    invariant every id, span in by_id { span.has_text() == has_inner_text(scene, id) }

    by_id[row.node.id] = spans[position]
  }

  Names { passages, spans: by_id, scene }
}

fn add_words(edit passage: Text, words: [Str]) {
  claim passage.size >= old passage.size and (passage.size == old passage.size) == words.is_empty()

  for word in words { passage += "{word} " }
}

// Label links come first. If they give no words, a container has its title, a field has nothing,
// and any other node has its inner text.
pub fn Names.name(self, node: Node) -> Name {
  claim (result != :unnamed) == has_name(@scene, node)

  // No arrangement of label links can make this hang.
  claim terminates

  var text = ""
  for done, label in node.labels {
    invariant text.is_empty() == not any earlier in node.labels[..done] { @has_words(earlier) }

    text += @inner_text(label)
  }

  if text.is_empty() {
    text = if node.role.kind == :container {
      own_words(node).join(" ")
    } else {
      @inner_text(node.id)
    }
  }

  if not text.is_empty() { return :spoken(text.trim_suffix(" ")) }
  if @draws_on_withheld(node) { :withheld } else { :unnamed }
}

fn Names.draws_on_withheld(self, node: Node) -> Bool {
  if node.labels.any(label => @has_withheld(label)) { return true }
  if node.role.kind == :container { is_own_text_withheld(node) } else { @has_withheld(node.id) }
}

// Returns true if some of the node's inner text was withheld.
fn Names.has_withheld(self, id: Id) -> Bool { @spans.get(id) is some(span) and span.has_withheld }

// A link to a node that doesn't exist gives no text.
fn Names.inner_text(self, id: Id) -> Str {
  claim result.is_empty() == not @has_words(id)

  span = @spans.get(id) else return ""
  @passages[span.passage][span.start..span.end]
}

spec fn Names.has_words(self, id: Id) -> Bool {
  @spans.get(id) is some(span) and span.start < span.end
}

// Returns true if the child's inner text is part of its parent's.
fn lends_text(child: Node, parent: Node) -> Bool {
  not child.state.is_hidden and parent.role.kind != :field
}

// Returns the words that a node adds to its own inner text.
pub fn own_words(node: Node) -> List<Str> {
  if node.role.kind == :field { return [] }
  :shown(text) = node.content else return []
  audible_words(text)
}

pub fn audible_words(text: Str) -> List<Str> {
  claim every word in result { not word.is_empty() }
  claim never panics
  claim terminates

  unicode.words(text).filter(word => word.chars.any(is_audible))
}

pub fn is_own_text_withheld(node: Node) -> Bool {
  node.content == :withheld and node.role.kind != :field
}

// A zero-width space or an icon looks like a name to a program, but a listener hears nothing.
fn is_audible(char: Char) -> Bool {
  not char.is_unsafe_to_print() and not unicode.is_default_ignorable(char) and not is_icon(char)
}

fn is_icon(char: Char) -> Bool {
  match char {
    '\u{fffc}' => true  // stands for an embedded object
    '\u{2800}' => true  // the blank braille pattern
    // Icon fonts use the private-use characters.
    '\u{e000}'..='\u{f8ff}' | '\u{f0000}'..='\u{ffffd}' | '\u{100000}'..='\u{10fffd}' => true
    else => false
  }
}
