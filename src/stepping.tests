import ./generators { Revision, drafts_from }
import ./samples { clauses, numbered, paragraph }
import ./viewer {
  Viewer, by_paragraphs, shown_by_repeating, viewer_with_a_moved_paragraph, viewer_with_four_edits,
}

test "n and p stop at each change, and say when there are no more" {
  var viewer = viewer_with_four_edits()
  expect viewer.status_after("") == "4 changes, 0 moves"
  for line in [1, 31, 34, 100] {
    marked = viewer.press("n").filter(row => row.contains("█"))
    expect marked.size == 1 and marked[0].contains("a{line}!")
  }

  expect viewer.status_after("n") == "No more changes below"
  expect viewer.status_after("p") == "Change 3 of 4"
  expect viewer.status_after("ppp") == "No more changes above"
}

test "after scrolling away, n and p go on from what's on the screen" {
  (keys, change) = each(("n   n", 4), ("n   p", 3), ("Gp", 4), ("nnngn", 1), ("nnjn", 3))
  var viewer = viewer_with_four_edits()
  expect viewer.status_after(keys) == "Change {change} of 4"
}

test "g and G start afresh, even if the selected change stays on the screen" {
  (keys, change) = each(("nngn", 1), ("nGp", 2))
  var viewer = Viewer.new(["a", "b", "c"], ["a!", "b", "c!"], (80, 10))
  expect viewer.status_after(keys) == "Change {change} of 2"
}

type KeyChoice = Size where it < 9
type KeyChoices = List<KeyChoice> where it.size <= 8
type Rows = Int where 3 <= it <= 30

test "whatever came before, n after g selects every change in turn, and so does p after G" (
  choices: [u8; 12],
  revisions: [Revision; 3],
  earlier: KeyChoices,
  rows: Rows,
  goes_down: Bool,
) {
  (original, revised) = drafts_from(choices, revisions)
  var viewer = Viewer.new(original, revised, (80, rows))
  for at in earlier { viewer.session.send_keys("npmjk bgG"[at..at + 1]) }
  (start, key) = if goes_down { ("g", "n") } else { ("G", "p") }
  viewer.session.send_keys(start)
  var messages = List<Text>()
  while not viewer.status_after(key).starts_with("No more changes") {
    messages.push_unique(viewer.status_after(""))
  }

  if not goes_down { messages.reverse() }
  count = viewer.state.compared.changes.size
  expect messages == List.filled_by(count, at => "Change {at + 1} of {count}")
}

test "files with the same lines have no change to go to" {
  lines = numbered("a", each(0, 3))
  var viewer = Viewer.new(lines, lines, (80, 10))
  expect viewer.status_after("") == "No lines differ"
  expect viewer.status_after("n") == "No more changes below"
}

fn items(verb: Str) -> List<Text> { List.filled_by(60, at => "Item {at + 1} {verb} due.") }

test "n shows an altered word that's far down a paragraph" {
  revised = paragraph(200).replace("word180", "never")
  var viewer = Viewer.new(["Title", paragraph(200), "End"], ["Title", revised, "End"], (80, 24))
  expect viewer.status_after("n") == "Change 1 of 1"
  expect viewer.highlighted_words() == ["word180", "never"]
  expect viewer.status_after("n") == "No more changes below"
}

test "n and p show each altered word of a paragraph before they leave it" {
  revised = paragraph(400)
    .replace("word3 ", "first ")
    .replace("word200", "second")
    .replace("word390", "third")
  var viewer = Viewer.new(["Title", paragraph(400), "End"], ["Title", revised, "End"], (80, 24))
  for word in ["first", "second", "third"] {
    expect viewer.status_after("n") == "Change 1 of 1" and viewer.highlighted_words().has(word)
  }

  expect viewer.status_after("n") == "No more changes below"
  for word in ["second", "first"] {
    expect viewer.status_after("p") == "Change 1 of 1" and viewer.highlighted_words().has(word)
  }

  expect viewer.status_after("p") == "No more changes above"
}

test "n and p show every one of many edited lines in a row" {
  (start, key) = each(("", "n"), ("G", "p"))
  var viewer = Viewer.new(items("is"), items("is not"), (80, 24))
  expect viewer.status_after(start) == "1 change, 0 moves"
  shown = shown_by_repeating(edit viewer, key)
  expect items("is not").filter(line => not shown.contains(line)) == []
}

test "after scrolling into the middle of a long change, n and p go on from there" {
  (key, item) = each(("n", 34), ("p", 22))
  var viewer = Viewer.new(items("is"), items("is not"), (80, 13))
  expect viewer.press("  ")[0].contains("Item 23 is due.")
  expect viewer.press(key).any(row => row.contains("Item {item} is due."))
}

test "n shows every one of many added lines" {
  var viewer = Viewer.new(["Title", "End"], ["Title"] + clauses(50) + ["End"], (80, 24))
  shown = shown_by_repeating(edit viewer, "n")
  expect clauses(50).filter(line => not shown.contains(line[..20])) == []
}

test "n stops just once at each end of a long passage that moved unchanged" {
  var viewer = Viewer.new(items("is") + clauses(100), clauses(100) + items("is"), (80, 24))
  expect viewer.status_after("n") == "Change 1 of 2"
  expect viewer.press("")[0].starts_with("  1║  Item 1 is due.")
  expect viewer.status_after("n") == "Change 2 of 2"
  expect viewer.press("")[5].contains("█101║  Item 1 is due.")
  expect viewer.status_after("n") == "No more changes below"
}

test "n shows the altered word at each end of a moved paragraph, with the link" {
  var viewer = viewer_with_a_moved_paragraph()
  for (number, word, label) in [(1, "word180", "moved to 101"), (2, "never", "moved from 1")] {
    expect viewer.status_after("n") == "Change {number} of 2"
    expect viewer.highlighted_words() == [word] and viewer.press("")[0].contains(label)
  }
}

const lease: Str = embed "../examples/lease.txt"
const returned_lease: Str = embed "../examples/lease-returned.txt"

test "n stops just once at each change to the example lease" {
  var viewer = Viewer.new(
    lease.lines().map(line => copy line),
    returned_lease.lines().map(line => copy line),
    (120, 45),
  )
  var tops = List<Int>()
  for number in 1..=8 {
    expect viewer.status_after("n") == "Change {number} of 8"
    tops.push(viewer.state.top)
  }

  expect tops == [4, 8, 10, 30, 34, 35, 35, 35]
  expect viewer.status_after("n") == "No more changes below"
}

test "n doesn't stop at a row that has only filling, between two highlighted words" {
  var viewer = by_paragraphs(
    ["The rent is due on Monday."],
    ["The rent is never", "  unquestionably due on Monday."],
    (33, 3),
  )
  while not viewer.status_after("n").starts_with("No more changes") {
    expect viewer.highlighted_words() != []
  }
}
