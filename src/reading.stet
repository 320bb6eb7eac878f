// What a screen reader stops at, as it reads a window from top to bottom.
import ./capture { Id, Node }
import ./dialogs { Dialogs }
import ./names { Name, Names }
import ./rules { active_dialog, is_in_reach, is_unnamed }
import ./tree { Tree, row_is_placed }

// What's true of a node, or of some node that it's inside.
data Context { is_hidden: Bool = false, is_in_reach: Bool = false, is_read_whole: Bool = false }

// Visits each visible control, named or not, and each other visible node that has a name. Only a
// container is read part by part. Inside any other node, the reader stops just for controls.
// If a dialog is active, it's visited even with no name, and is read as if it were the root.
pub fn each_stop<E>(tree: Tree, visit: fn(Node, Name) fails E) {
  // The nodes that are read with no name are just those in reach that `check` calls unnamed.
  claim before stop_at(node, name, _) {
    tree.nodes.get(node.id) == node and (name == :unnamed) == is_unnamed(tree.scene, node.id)
  }

  claim if succeeds {
    every id, node in tree.nodes {
      if must_be_read(tree, id) { stop_at(node) called }
    }
  }

  // Nothing that's hidden is read.
  claim before stop_at(node, _, _) { not rules.is_hidden(tree.scene, node.id) }

  // Nor is anything outside the active dialog.
  claim before stop_at(node, _, _) { is_in_reach(tree.scene, node.id) }

  active = Dialogs(tree).active
  rows = tree.rows()
  names = Names(rows, tree.scene)
  var contexts = List<Context>()
  for position, row in rows {
    invariant contexts.size == position
    invariant every i, context in contexts {
      context.is_hidden == rules.is_hidden(tree.scene, rows[i].node.id)
        and context.is_in_reach == is_in_reach(tree.scene, rows[i].node.id)
    }

    invariant every i in 0..position {
      if must_be_read(tree, rows[i].node.id) { stop_at(rows[i].node) called }
    }

    proof row_is_placed(tree.scene, rows, position)
    node = row.node
    outer = if row.parent is some(parent) { contexts[parent] } else { Context {} }
    is_hidden = outer.is_hidden or node.state.is_hidden
    is_reached = outer.is_in_reach or node.id == (active else tree.root)
    is_read_whole = outer.is_read_whole or (is_reached and node.role.kind != :container)
    contexts.push(Context { is_hidden, is_in_reach: is_reached, is_read_whole })
    prove is_hidden == rules.is_hidden(tree.scene, node.id)
      and is_reached == is_in_reach(tree.scene, node.id)
    prove must_be_read(tree, node.id)
      == (not is_hidden and is_reached and (node.role.is_control() or node.id == active))
    if is_hidden or not is_reached { continue }
    is_always_read = node.role.is_control() or node.id == active
    if outer.is_read_whole and not is_always_read { continue }

    name = names.name(node)
    if is_always_read or name != :unnamed { stop_at(node, name, visit) }
  }
}

// It's the active dialog, or a visible control that's in reach.
spec fn must_be_read(tree: Tree, id: Id) -> Bool {
  active_dialog(tree.scene) == id
    or (tree.nodes.get(id) is some(node)
      and rules.is_control(node.role)
      and not rules.is_hidden(tree.scene, id)
      and is_in_reach(tree.scene, id))
}

// A claim can't name a parameter's calls, so they all go through here.
fn stop_at<E>(node: Node, name: Name, visit: fn(Node, Name) fails E) { visit(node, name) }
