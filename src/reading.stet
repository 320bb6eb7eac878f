// What a screen reader stops at, as it reads a window from top to bottom.
import ./capture { Node }
import ./names { Name, Names }
import ./tree { Tree }

// What's true of a node, or of some node that it's inside.
data Context { is_hidden: Bool = false, is_read_whole: Bool = false }

// Visits each visible control, named or not, and each other visible node that has a name. Only a
// container is read part by part. Inside any other node, the reader stops just for controls.
pub fn each_stop<E>(tree: Tree, visit: fn(Node, Name) fails E) {
  rows = tree.rows()
  names = Names(rows, tree.scene)
  var contexts = List<Context>()
  for row in rows {
    node = row.node
    outer = if row.parent is some(parent) { contexts[parent] } else { Context {} }
    is_hidden = outer.is_hidden or node.state.is_hidden
    is_read_whole = outer.is_read_whole or node.role.kind != :container
    contexts.push(Context { is_hidden, is_read_whole })
    if is_hidden or (outer.is_read_whole and not node.role.is_control()) { continue }

    name = names.name(node)
    if node.role.is_control() or name != :missing { visit(node, name) }
  }
}
