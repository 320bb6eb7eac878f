// The wording of the reports. Each one passes its lines to `print`, since there may be very many.
import ./capture { Content, Id, Node }
import ./reading
import ./tree { Tree }

// A deeper node gives its depth as a number, so that the outline's size grows in step with the
// tree.
const max_indents = 40

// Prints every node as it was captured, indented below its parent.
pub fn outline<E>(tree: Tree, print: fn(Str) fails E) {
  for row in tree.rows() {
    node = row.node
    var line = "  ".repeat(min(row.depth, max_indents))
    if row.depth > max_indents { line += "(depth {row.depth}) " }
    line += "#{node.id} {node.role.name}"
    if node.content != :shown("") { line += " {content_text(node.content)}" }
    if not node.labels.is_empty() { line += ", labeled by {id_list(node.labels)}" }
    if node.state.is_hidden { line += ", hidden" }
    if node.state.is_focusable { line += ", focusable" }
    print(line + spoken_state(tree, node))
  }

  if tree.focus is some(id) and not tree.nodes.has(id) {
    print("focus is on #{id}, which doesn't exist")
  }
}

// Prints what a screen reader would say, a line for each place that it stops.
pub fn reading_order<E>(tree: Tree, print: fn(Str) fails E) {
  reading.each_stop(tree, (node, name) => {
    var line = "#{node.id} {node.role.name} " + match name {
      :spoken(text) => quoted(text)
      :unknown => "(withheld)"
      :missing => "(unnamed)"
    }

    if node.role.kind == :field { line += ", value {content_text(node.content)}" }
    print(line + spoken_state(tree, node))
  })
}

fn spoken_state(tree: Tree, node: Node) -> Text {
  var text = ""
  if node.state.is_disabled { text += ", disabled" }
  if tree.focus == node.id { text += ", focused" }
  text
}

fn id_list(ids: [Id]) -> Text { ids.map(id => "#{id}").join(" ") }

fn content_text(content: Content) -> Text {
  match content {
    :shown(text) => quoted(text)
    :withheld => "(withheld)"
  }
}

// Captured text is escaped, so that it can't forge a line of a report or control the terminal.
fn quoted(text: Str) -> Text {
  var out = "\""
  for char in text.chars {
    match char {
      '"' | '\\' => out += "\\{char}"
      '\n' => out += "\\n"
      _ if char.is_unsafe_to_print() => out += "\\u\{{Int(char).hex(1)}}"
      else => out.push_char(char)
    }
  }

  out + "\""
}
