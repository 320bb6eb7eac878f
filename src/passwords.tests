import ./model
import ./recorder { file_of }
import ./samples { text }
import ./stories

// 3 is inside the password field.
const form = Snapshot {
  root: 1,
  nodes: [
    Node { id: 1, role: :window, content: :shown("Sign in"), children: [2, 4, 5] },
    Node { id: 2, role: :password_field, content: :shown("hunter2"), children: [3] },
    text(3, "hunter2"),
    Node { id: 4, role: :text_field, content: :shown("ann") },
    text(5, "Welcome"),
  ],
}

// Checks that the text of just these nodes is withheld, in the snapshot and in every batch.
fn withholds(batches: List<List<Change>>, ids: [Id]) -> Bool {
  capture = Capture { snapshot: form, batches }
  decode_without_passwords(file_of(capture)) == model.retyped(capture, ids, :withheld)
}

test "a password field and what's inside it lose their text, and nothing else does" {
  expect withholds(
    [[:set(2, :content(:shown("hunter22"))), :set(4, :content(:shown("a")))]],
    [2, 3],
  )
}

test "a password stays secret while it's shown" {
  expect withholds([[:set(2, :role(:text_field))], [:set(2, :content(:shown("hunter22")))]], [2, 3])
}

test "text that's typed before a field becomes a password field is secret" {
  expect withholds([[], [:set(4, :role(:password_field))]], [2, 3, 4])
}

test "a password field counts even in a rejected batch" {
  expect withholds([[:set(4, :role(:password_field)), :remove(1)]], [2, 3, 4])
}

test "text is secret if it's moved into a password field, or out of one" {
  expect withholds([[:set(1, :children([2, 3, 4])), :set(2, :children([5]))]], [2, 3, 5])
}

test "a list of children counts even if it's rejected, replaced or for a node that isn't there" {
  listing = each(Change.set(2, :children([3, 5])), :put(Node { ..form.nodes[1], children: [3, 5] }))
  expect withholds([[listing]], [2, 3, 5])
  expect withholds([[listing, :set(2, :children([3]))]], [2, 3, 5])
  expect withholds([[:set(9, :children([5]))], [:set(3, :children([9]))]], [2, 3, 5])
}

test "lists that run in a circle withhold all that they reach, if that starts at a password field" {
  expect withholds([[:set(3, :children([1]))]], [1, 2, 3, 4, 5])
  expect withholds([[:set(3, :children([2, 3]))]], [2, 3])
  expect withholds([[:set(5, :children([1, 2]))]], [2, 3])
}

// Puts a button in the password field, and returns what's read as its caption.
fn inner_caption(caption: Str, later: List<Change> = []) -> Content {
  button = Node { id: 6, role: :button, content: :shown(caption) }
  batches: List<List<Change>> = [[:put(button), :set(2, :children([3, 6]))], later]
  capture = decode_without_passwords(file_of(Capture { snapshot: form, batches }))
  tree.replay(capture, 1).tree.node(6).content
}

test "a caption inside a password field is withheld unless it's exactly empty" {
  expect inner_caption("") == :shown("")
  expect inner_caption("", [:set(6, :role(each(Role.heading, :image, :group)))]) == :shown("")
  expect inner_caption(each(" ", "\u{200b}", "\u{f013}", "Show")) == :withheld
}

test "an empty text is withheld if even a rejected batch makes its node a text or a field" {
  role = each(Role.text, :text_field, :password_field, :combo_box, :slider)
  change = each(Change.set(6, :role(role)), :put(Node { id: 6, role }))
  expect inner_caption("", [change]) == :withheld
  expect inner_caption("", [change, :remove(1)]) == :withheld
}

test "what's withheld is just what the model withholds" (seed: u64) {
  for capture in stories.captures(seed) {
    expect decode_without_passwords(file_of(capture)) == model.without_passwords(capture)
  }
}

test "whichever batches are rejected, what's read doesn't depend on the passwords" (seed: u64) {
  for story in stories.captures(seed, 50) {
    // The application made each change, but one batch of the recording also has a mistake.
    holders = model.password_holders(story)
    for spoiled in 0..story.batches.size {
      var capture = copy story
      capture.batches[spoiled].push(:remove(99))
      first = file_of(model.retyped(capture, holders, :shown("hunter2")))
      second = file_of(model.retyped(capture, holders, :shown("swordfish")))
      expect decode_without_passwords(first) == decode_without_passwords(second)
    }
  }
}

test "what's read doesn't depend on the passwords, or on whether they're empty" (
  seed: u64,
  password: Text,
) {
  for capture in stories.captures(seed) {
    holders = model.password_holders(capture)
    echoes = model.texts_and_fields(capture).filter(id => holders.has(id))
    recaptioned = model.retyped(capture, holders, :shown(password + " "), keeps_empty: true)
    for typed in [password, ""] {
      other = model.retyped(recaptioned, echoes, :shown(typed))
      expect decode_without_passwords(file_of(other)) == decode_without_passwords(file_of(capture))
    }
  }
}

// ## Unfinished batches

// Returns the nodes whose text is withheld if the form's one batch lacks its last `missing` bytes,
// of which 4 are its checksum.
fn withheld_if_cut(batch: List<Change>, missing: Int) -> List<Id> {
  file = file_of(Capture { snapshot: form, batches: [batch] })
  capture = decode_without_passwords(file[..file.size - missing], is_partial: true)
  expect capture.batches.is_empty()
  capture.snapshot.nodes.filter(node => node.content == :withheld).map(node => node.id)
}

test "a password field counts in an unfinished batch, as soon as its role is there" {
  batch: List<Change> = [:set(4, :role(:password_field)), :focus(4)]
  expect withheld_if_cut(batch, each(1..=10)) == [2, 3, 4]
  expect withheld_if_cut(batch, 11) == [2, 3]

  field = Node { id: 4, role: :password_field, content: :shown("anna") }
  expect withheld_if_cut([:put(field)], each(1..=13)) == [2, 3, 4]
  expect withheld_if_cut([:put(field)], 14) == [2, 3]
}

test "a child counts in an unfinished batch, as soon as its id is there" {
  listed = Change.set(2, :children([5, 4]))
  expect withheld_if_cut([listed], 4) == [2, 3, 4, 5]
  expect withheld_if_cut([listed], each(5..=8)) == [2, 3, 5]
  expect withheld_if_cut([listed], 9) == [2, 3]

  added = Change.put(Node { id: 9, role: :password_field, children: [5, 4], labels: [1] })
  expect withheld_if_cut([added], each(1..=9)) == [2, 3, 4, 5]
  expect withheld_if_cut([added], each(10..=13)) == [2, 3, 5]
  expect withheld_if_cut([added], 14) == [2, 3]
}

test "wherever a file is cut, what's withheld is just what the model withholds" (seed: u64) {
  for capture in stories.captures(seed, 2) {
    file = file_of(capture)
    for size in 0..=file.size {
      expected = model.cut(capture, size) else continue
      expect decode_without_passwords(file[..size], is_partial: true)
        == model.without_passwords(expected)
    }
  }
}

test "a batch that only lacks its checksum withholds all that it would have" (seed: u64) {
  for capture in stories.captures(seed).filter(story => not story.batches.is_empty()) {
    file = file_of(capture)
    whole = decode_without_passwords(file)
    cut = decode_without_passwords(file[..file.size - 4], is_partial: true)
    expect cut.snapshot == whole.snapshot and cut.batches == whole.batches[..whole.batches.size - 1]
  }
}
