// Why a node's span has some text just if the node has inner text.
part of names

spec fn row_has_text(scene: Scene, rows: [Row], i: Int) -> Bool {
  rows.get(i) is some(row) and has_inner_text(scene, row.node.id)
}

// The row whose inner text this row's is a part of.
spec fn borrower(rows: [Row], i: Int) -> Int? {
  row = try rows.get(i)
  parent = try row.parent
  above = try rows.get(parent)
  if row.node.state.is_hidden or is_field(above.node.role) { none } else { parent }
}

proof fn text_is_borrowed(scene: Scene, rows: [Row], i: Int) {
  require scene.is_tree(),
    are_rows_of(rows, scene),
    0 <= i < rows.size,
    row_has_text(scene, rows, i)
  require not has_own_text(rows[i].node)
  claim any j in i + 1..rows.size { borrower(rows, j) == i and row_has_text(scene, rows, j) }

  prove every j in 0..rows.size {
    if scene.step_up(rows[j].node.id) == rows[i].node.id
        and not rules.is_marked_hidden(scene, rows[j].node.id) {
      j > i and borrower(rows, j) == i
    }
  }
}

// ## Going forward

// A span is in its borrower's passage, and any text between their starts is the borrower's. A span
// that has no borrower starts a new passage.
spec fn is_linked(scene: Scene, rows: [Row], spans: [Span], i: Int) -> Bool {
  spans.get(i) is some(span)
    and rows.get(i) is some(row)
    and span.start <= span.end
    and span.has_text() == has_own_text(row.node)
    and if borrower(rows, i) is some(parent) {
      spans.get(parent) is some(outer)
        and outer.passage == span.passage
        and outer.start <= span.start
        and (outer.start == span.start or row_has_text(scene, rows, parent))
    } else {
      every j, earlier in spans { j >= i or earlier.passage != span.passage }
    }
}

spec fn are_linked(scene: Scene, rows: [Row], spans: [Span]) -> Bool {
  every i in 0..spans.size { is_linked(scene, rows, spans, i) }
}

// While the rows are still inside a node, all that's added to its passage is its inner text.
spec fn is_growing(scene: Scene, rows: [Row], spans: [Span], passages: [Text], i: Int) -> Bool {
  spans.get(i) is some(span)
    and passages.get(span.passage) is some(passage)
    and span.start <= passage.size
    and (span.start == passage.size
      or row_has_text(scene, rows, i)
      or not is_inside(rows, i, spans.size))
}

spec fn are_laid_out(scene: Scene, rows: [Row], spans: [Span], passages: [Text]) -> Bool {
  are_linked(scene, rows, spans)
    and every i in 0..spans.size { is_growing(scene, rows, spans, passages, i) }
}

// A row that's inside another, and in its passage, lends it its text.
proof fn text_is_passed_up(scene: Scene, rows: [Row], spans: [Span], top: Int, i: Int) {
  require scene.is_tree(), are_rows_of(rows, scene), are_linked(scene, rows, spans)
  require 0 <= top <= i < spans.size <= rows.size, is_inside(rows, top, spans.size)
  require spans[i].passage == spans[top].passage, row_has_text(scene, rows, i)
  decreases i
  claim row_has_text(scene, rows, top)

  if i > top and borrower(rows, i) is some(parent) {
    text_is_passed_up(scene, rows, spans, top, parent)
  }
}

proof fn layout_goes_on(
  scene: Scene,
  rows: [Row],
  spans: [Span],
  before: [Text],
  span: Span,
  after: [Text],
) {
  require scene.is_tree(), are_rows_of(rows, scene), spans.size < rows.size
  require are_laid_out(scene, rows, spans, before)
  require if borrower(rows, spans.size) is some(parent) {
    spans.get(parent)?.passage == span.passage
      and before.get(span.passage) is some(text)
      and span.start == text.size
  } else {
    span.passage == before.size
  }

  require after.get(span.passage) is some(text) and span.start <= span.end and span.end == text.size
  require every i, text in before { i == span.passage or after.get(i) == text }
  require span.has_text() == has_own_text(rows[spans.size].node)
  claim are_laid_out(scene, rows, spans + [span], after)

  last = spans.size
  next = spans + [span]

  prove every i in 0..last { is_growing(scene, rows, next, after, i) } by {
    if is_inside(rows, i, last + 1) {
      if spans[i].passage == span.passage and span.start < span.end {
        text_is_passed_up(scene, rows, next, i, last)
      }
    }
  }
}

// ## Going backward

// The span has only its node's inner text, and has some if its node does, or if a row that lends to
// it from `done` on does. `own` has the spans as they were before any stretching.
spec fn is_stretched(
  scene: Scene,
  rows: [Row],
  own: [Span],
  spans: [Span],
  done: Int,
  i: Int,
) -> Bool {
  own.get(i) is some(first)
    and spans.get(i) is some(span)
    and span.passage == first.passage
    and span.start == first.start
    and (row_has_text(scene, rows, i) or not span.has_text())
    and (span.has_text() or not first.has_text())
    and every j in done..rows.size {
      if borrower(rows, j) == i and row_has_text(scene, rows, j) { span.has_text() }
    }
}

spec fn are_stretched(scene: Scene, rows: [Row], own: [Span], spans: [Span], done: Int) -> Bool {
  own.size == rows.size
    and spans.size == rows.size
    and are_linked(scene, rows, own)
    and every i in 0..rows.size { is_stretched(scene, rows, own, spans, done, i) }
}

proof fn stretching_starts(scene: Scene, rows: [Row], spans: [Span], passages: [Text]) {
  require scene.is_tree(),
    are_rows_of(rows, scene),
    spans.size == rows.size,
    are_laid_out(scene, rows, spans, passages)
  claim are_stretched(scene, rows, spans, spans, rows.size)
}

proof fn span_is_complete(
  scene: Scene,
  rows: [Row],
  own: [Span],
  spans: [Span],
  done: Int,
  i: Int,
) {
  require scene.is_tree(), are_rows_of(rows, scene), are_stretched(scene, rows, own, spans, done)
  require 0 <= i < rows.size, done <= i + 1
  claim spans[i].has_text() == row_has_text(scene, rows, i)

  if row_has_text(scene, rows, i) and not has_own_text(rows[i].node) {
    text_is_borrowed(scene, rows, i)
  }
}

proof fn stretching_goes_on(
  scene: Scene,
  rows: [Row],
  own: [Span],
  before: [Span],
  after: [Span],
  at: Int,
) {
  require scene.is_tree(), are_rows_of(rows, scene), 0 <= at < rows.size
  require are_stretched(scene, rows, own, before, at + 1), after.size == before.size
  require every i, span in before {
    after[i]
      == if rows[at].parent == i and span.passage == before[at].passage {
        Span {
          ..span,
          end: max(span.end, before[at].end),
          has_withheld: span.has_withheld or before[at].has_withheld,
        }
      } else {
        span
      }
  }

  claim are_stretched(scene, rows, own, after, at)

  span_is_complete(scene, rows, own, before, at + 1, at)
}
