// Why the walk in `Tree.rows` meets each node once, and what follows from that.
part of tree

// `pending` has the nodes that have no row yet, but whose parents do. The latest parent's are last.
spec fn is_partial_walk(scene: Scene, rows: [Row], pending: [Row]) -> Bool {
  are_nested(rows, scene)
    and pending.all_distinct(row => row.node.id)
    and (every row in pending { row.follows(scene, rows) and not has_row(rows, row.node.id) })
    and (every i, row in pending {
      every j in 0..i { (pending[j].parent else -1) <= (row.parent else -1) }
    })
    and (if rows.is_empty() { pending.size == 1 } else { has_row(rows, scene.root) })
    and every row in rows {
      every child in row.node.children { has_row(rows, child) or has_row(pending, child) }
    }
}

// `pending` is `others`, and then the row's children from the last back to the one at `first`.
spec fn are_pushed(
  scene: Scene,
  pending: [Row],
  others: [Row],
  row: Row,
  position: Int,
  first: Int,
) -> Bool {
  0 <= first
    and pending.size == others.size + row.node.children.size - first
    and (every i, other in others { pending.get(i) == other })
    and every i, pushed in pending {
      if i >= others.size {
        row.node.children.get(row.node.children.size - 1 - (i - others.size)) == pushed.node.id
          and scene.nodes.get(pushed.node.id) == pushed.node
          and scene.depth(pushed.node.id) == pushed.depth
          and pushed.depth == row.depth + 1
          and pushed.parent == position
      }
    }
}

proof fn walk_goes_on(scene: Scene, rows: [Row], waiting: [Row], pending: [Row]) {
  require scene.is_tree(), is_partial_walk(scene, rows, waiting), not waiting.is_empty()
  require are_pushed(
    scene,
    pending,
    waiting[..waiting.size - 1],
    waiting[waiting.size - 1],
    rows.size,
    0,
  )
  claim is_partial_walk(scene, rows + [waiting[waiting.size - 1]], pending)

  kept = waiting.size - 1
  top = waiting[kept]

  prove every i, row in rows { not scene.lists(top.node.id, row.node.id) } by {
    prove row.follows(scene, rows[..i])
  }
}

// With nothing pending, every node has a row.
proof fn walk_is_whole(tree: Tree, rows: [Row]) {
  require is_partial_walk(tree.scene, rows, [])
  claim tree.nodes.size <= rows.size

  prove every id in tree.nodes.keys() { rows.map(row => row.node.id).has(id) } by {
    walk_reaches(tree.scene, rows, id)
  }

  pigeonhole(tree.nodes.keys(), id => id, rows.map(row => row.node.id))
}

proof fn walk_reaches(scene: Scene, rows: [Row], id: Id) {
  require scene.is_tree(), is_partial_walk(scene, rows, []), scene.nodes.has(id)
  decreases scene.depth(id) else 0
  claim has_row(rows, id)

  scene.depth_follows_parent(id)
  if scene.parent(id) is some(parent) { walk_reaches(scene, rows, parent) }
}

// ## What the users of rows rely on

pub proof fn row_is_placed(scene: Scene, rows: [Row], i: Int) {
  require scene.is_tree(), are_rows_of(rows, scene), 0 <= i < rows.size
  claim scene.nodes.get(rows[i].node.id) == rows[i].node
  claim if rows[i].parent is some(parent) {
    0 <= parent < i
      and scene.nodes.get(rows[parent].node.id) == rows[parent].node
      and scene.step_up(rows[i].node.id) == rows[parent].node.id
      and is_inside(rows, parent, i)
  } else {
    scene.step_up(rows[i].node.id) is none
  }
}

// The rows after `top`, and before `end`, are all inside it.
pub spec fn is_inside(rows: [Row], top: Int, end: Int) -> Bool {
  every i, row in rows {
    if top < i < end { row.parent is some(parent) and parent >= top }
  }
}
