// What a screen reader stops at, as it reads a window from top to bottom.
import ./capture { Id, Node }
import ./names { Name, Names }
import ./rules { is_unnamed }
import ./tree { Tree, row_is_placed }

// What's true of a node, or of some node that it's inside.
data Context { is_hidden: Bool = false, is_read_whole: Bool = false }

// Visits each visible control, named or not, and each other visible node that has a name. Only a
// container is read part by part. Inside any other node, the reader stops just for controls.
pub fn each_stop<E>(tree: Tree, visit: fn(Node, Name) fails E) {
  // The nodes that are read with no name are just the controls that `check` calls unnamed.
  claim before stop_at(node, name, _) {
    tree.nodes.get(node.id) == node and (name == :missing) == is_unnamed(tree.scene, node.id)
  }

  claim if succeeds {
    every id, node in tree.nodes {
      if is_visible_control(tree, id) { stop_at(node) called }
    }
  }

  // Nothing that's hidden is read.
  claim before stop_at(node, _, _) { not rules.is_hidden(tree.scene, node.id) }

  rows = tree.rows()
  names = Names(rows, tree.scene)
  var contexts = List<Context>()
  for position, row in rows {
    invariant contexts.size == position
    invariant every i, context in contexts {
      context.is_hidden == rules.is_hidden(tree.scene, rows[i].node.id)
    }

    invariant every i in 0..position {
      if is_visible_control(tree, rows[i].node.id) { stop_at(rows[i].node) called }
    }

    proof row_is_placed(tree.scene, rows, position)
    node = row.node
    outer = if row.parent is some(parent) { contexts[parent] } else { Context {} }
    is_hidden = outer.is_hidden or node.state.is_hidden
    is_read_whole = outer.is_read_whole or node.role.kind != :container
    contexts.push(Context { is_hidden, is_read_whole })
    if is_hidden or (outer.is_read_whole and not node.role.is_control()) { continue }

    name = names.name(node)
    if node.role.is_control() or name != :missing { stop_at(node, name, visit) }
  }
}

spec fn is_visible_control(tree: Tree, id: Id) -> Bool {
  tree.nodes.get(id) is some(node)
    and rules.is_control(node.role)
    and not rules.is_hidden(tree.scene, id)
}

// A claim can't name a parameter's calls, so they all go through here.
fn stop_at<E>(node: Node, name: Name, visit: fn(Node, Name) fails E) { visit(node, name) }
