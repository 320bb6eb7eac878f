// The wording of the reports. Each one passes its lines to `print`, since there may be very many.
import ./audit { Audit }
import ./capture { Capture, Content, Id, Node }
import ./faults { Fault, Stranding }
import ./names { Name }
import ./reading
import ./rules {
  had_withheld_name, has_withheld_name, is_faultless_before, is_faulty, returns_well_until,
}
import ./scene { Scene }
import ./tracer { BadReturn, Events, Tracer }
import ./tree { Rejection, Tree }

// A deeper node gives its depth as a number, so that the outline's size grows in step with the
// tree.
const max_indents = 40

// Prints every node as it was captured, indented below its parent.
pub fn outline<E>(tree: Tree, print: fn(Str) fails E) {
  for row in tree.rows() {
    node = row.node
    var line = "  ".repeat(min(row.depth, max_indents))
    if row.depth > max_indents { line += "(depth {row.depth}) " }
    line += "#{node.id} {node.role.name}"
    if node.content != :shown("") { line += " {content_text(node.content)}" }
    if not node.labels.is_empty() { line += ", labeled by {id_list(node.labels)}" }
    if node.state.is_hidden { line += ", hidden" }
    if node.state.is_focusable { line += ", focusable" }
    if node.state.is_modal { line += ", modal" }
    print(line + spoken_state(tree, node))
  }

  if tree.focus is some(id) and not tree.nodes.has(id) {
    print("focus is on #{id}, which doesn't exist")
  }
}

// Prints what a screen reader would say, a line for each place that it stops.
pub fn reading_order<E>(tree: Tree, print: fn(Str) fails E) {
  reading.each_stop(tree, (node, name) => {
    var line = spoken_node(node, name)
    if node.role.kind == :field { line += ", value {content_text(node.content)}" }

    // The only open dialog that's read is the active one, since any inside it would come later.
    if node.is_modal_dialog() { line += ", modal" }
    print(line + spoken_state(tree, node))
  })
}

// `unchecked` has the controls and dialogs that only passed since their names were withheld.
pub data Verdict { is_clean: Bool, unchecked: List<Id> }

// Prints the faults of one moment, which is clean if there are none.
pub fn faults<E>(take tree: Tree, print: fn(Str) fails E) -> Verdict {
  claim if succeeds { result.is_clean == not is_faulty(tree.scene) }
  claim if succeeds {
    every id: Id {
      result.unchecked.has(id) == has_withheld_name(tree.scene, id)
    }
  }

  audit = Audit(tree)
  found = audit.faults()
  for fault in found { print("fault: {fault_text(fault)}") }
  print(found.size.with_noun("fault", "faults"))
  Verdict { is_clean: found.is_empty(), unchecked: audit.unchecked() }
}

// Prints when each fault begins and ends, and each batch that's rejected. The capture is clean if
// there was nothing of either kind.
pub fn history<E>(capture: Capture, print: fn(Str) fails E) -> Verdict {
  spec last = capture.batches.size
  claim if succeeds {
    result.is_clean == (is_faultless_before(capture, last + 1) and accepts_first(capture, last))
  }

  claim if succeeds {
    every id: Id {
      result.unchecked.has(id) == had_withheld_name(capture, last, id)
    }
  }

  var audit = Audit(Tree(capture.snapshot)), fault_count = 0, rejected_count = 0
  for done, fault in audit.faults() {
    invariant fault_count == done

    print("moment 0: fault: {fault_text(fault)}")
    fault_count += 1
  }

  for index, batch in capture.batches {
    invariant identical(audit.live.tree.scene, Scene.at(capture, index))
    invariant fault_count >= 0 and (fault_count == 0) == is_faultless_before(capture, index + 1)
    invariant rejected_count >= 0 and (rejected_count == 0) == accepts_first(capture, index)
    invariant every id: Id {
      audit.is_unchecked(id) == had_withheld_name(capture, index, id)
    }

    moment = index + 1

    // This step makes the proof much quicker.
    prove is_faultless_before(capture, moment + 1)
      == (is_faultless_before(capture, moment) and not is_faulty(Scene.at(capture, moment)))

    findings = audit.apply(batch) catch reason {
      print(rejection_line(moment, reason))
      rejected_count += 1
      continue
    }

    for fault in findings.ended { print("moment {moment}: ended: {fault_text(fault)}") }
    for fault in findings.began { print("moment {moment}: fault: {fault_text(fault)}") }
    fault_count += findings.began.size
  }

  found = fault_count.with_noun("fault", "faults")
  rejected = rejected_count.with_noun("rejected batch", "rejected batches")
  moments = (capture.batches.size + 1).with_noun("moment", "moments")
  print("{found} and {rejected} in {moments}")
  Verdict { is_clean: fault_count == 0 and rejected_count == 0, unchecked: audit.unchecked() }
}

spec fn accepts_first(capture: Capture, count: Int) -> Bool {
  every i, batch in capture.batches { i >= count or Scene.at(capture, i).accepts(batch) }
}

// Prints when each dialog opens and closes, where the focus goes, and each batch that's rejected.
// Returns true if there was no bad return.
pub fn focus_trace<E>(capture: Capture, print: fn(Str) fails E) -> Bool {
  claim if succeeds { result == returns_well_until(capture, capture.batches.size) }

  var tracer = Tracer(Tree(capture.snapshot)), bad_count = 0
  print_events(tracer, 0, tracer.first_events(), print)
  for index, batch in capture.batches {
    invariant identical(tracer.live.tree.scene, Scene.at(capture, index))
    invariant every id: Id { tracer.openers.get(id) == rules.opener(capture, index, id) }
    invariant bad_count >= 0 and (bad_count == 0) == returns_well_until(capture, index)

    moment = index + 1

    events = tracer.apply(batch) catch reason {
      print(rejection_line(moment, reason))
      continue
    }

    prove rules.has_bad_return(capture, moment)
      == any closing in events.closed { closing.bad_return is not none }
    print_events(tracer, moment, events, print)
    bad_count += events.closed.count(closing => closing.bad_return is not none)
  }

  found = bad_count.with_noun("bad return", "bad returns")
  moments = (capture.batches.size + 1).with_noun("moment", "moments")
  print("{found} in {moments}")
  bad_count == 0
}

fn print_events<E>(tracer: Tracer, moment: Int, events: Events, print: fn(Str) fails E) {
  proved require every id in events.opened { tracer.live.tree.nodes.has(id) }
  proved require events.focus is none or events.focus == tracer.whereabouts()

  for closing in events.closed {
    print("moment {moment}: closed: #{closing.dialog} dialog{return_text(closing.bad_return)}")
  }

  for id in events.opened { print("moment {moment}: opened: {traced_node(tracer, id)}") }

  whereabouts = events.focus else return
  text = if whereabouts.fault is some(fault) {
    fault_text(fault)
  } else if whereabouts.focus is some(id) {
    "focus on {traced_node(tracer, id)}"
  } else {
    "nothing has focus"
  }

  print("moment {moment}: {text}")
}

fn return_text(bad_return: BadReturn?) -> Text {
  match bad_return {
    some(:not_returned(opener)) => ", but focus didn't return to #{opener}"
    some(:dropped) => ", but focus was dropped"
    none => ""
  }
}

fn traced_node(tracer: Tracer, id: Id) -> Text {
  proved require tracer.live.tree.nodes.has(id)

  node = tracer.live.tree.node(id)
  spoken_node(node, tracer.name(node))
}

fn spoken_node(node: Node, name: Name) -> Text {
  "#{node.id} {node.role.name} " + match name {
    :spoken(text) => quoted(text)
    :withheld => "(withheld)"
    :unnamed => "(unnamed)"
  }
}

fn rejection_line(moment: Int, reason: Rejection) -> Text {
  "moment {moment}: batch rejected: {reason.message()}"
}

fn fault_text(fault: Fault) -> Text {
  match fault {
    :unnamed(id, role) => "#{id} {role.name} has no name"
    :stranded(id, why) => "focus is stranded on #{id}, which {stranding_text(why)}"
    :no_focus(dialog) => "nothing has focus in dialog #{dialog}"
  }
}

fn stranding_text(why: Stranding) -> Text {
  match why {
    :missing => "doesn't exist"
    :hidden => "is hidden"
    :disabled => "is disabled"
    :not_focusable => "can't take focus"
    :outside(dialog) => "is outside dialog #{dialog}"
  }
}

fn spoken_state(tree: Tree, node: Node) -> Text {
  var text = ""
  if node.state.is_disabled { text += ", disabled" }
  if tree.focus == node.id { text += ", focused" }
  text
}

pub fn id_list(ids: [Id]) -> Text { ids.map(id => "#{id}").join(" ") }

fn content_text(content: Content) -> Text {
  match content {
    :shown(text) => quoted(text)
    :withheld => "(withheld)"
  }
}

// Captured text is escaped, so that it can't forge a line of a report or control the terminal.
fn quoted(text: Str) -> Text {
  var out = "\""
  for char in text.chars {
    match char {
      '"' | '\\' => out += "\\{char}"
      '\n' => out += "\\n"
      _ if char.is_unsafe_to_print() => out += "\\u\{{Int(char).hex(1)}}"
      else => out.push_char(char)
    }
  }

  out + "\""
}
