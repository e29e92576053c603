import ./samples { numbered }
import ./viewer { Viewer, viewer_with_four_edits }

test "matched lines begin on the same row, however they wrap" {
  var viewer = Viewer.new(
    ["Rent is due.", "No dogs.", "End"],
    ["Rent is due on every Monday.", "End", "PS"],
    (45, 7),
  )
  expect viewer.press("") == [
    "1 ~ Rent is due.    │1 ~ Rent is due on",
    "                    │  ~ every Monday.",
    "2 - No dogs.        │",
    "3   End             │2   End",
    "                    │3 + PS",
  ]
}

test "the panes scroll together, and stop at either end" {
  (keys, top) = each(
    ("j", 1),
    ("jjk", 1),
    ("k", 0),
    ("  b", 10),
    ("G", 20),
    ("Gj", 20),
    ("Gg", 0),
    ("\x1b[B\x1b[6~", 11),
    ("\x1b[<65;5;5M", 3),
  )
  var viewer = Viewer.new(numbered("a", 30), numbered("a", 30), (60, 12))
  expect viewer.press(keys)[0].count("{top + 1}   a{top + 1}") == 2
}

test "a window that's too small says so, and can still be quit" {
  var viewer = Viewer.new(["a"], ["b"], each((32, 10), (80, 2)))
  expect viewer.frame().text().contains("too small")
  viewer.session.send_keys("jq")
  _ = viewer.frame()
  expect viewer.session.has_quit()
}

test "the altered words are highlighted, on whichever row they wrap to" {
  var viewer = Viewer.new(
    ["Rent of 500 is due on every Monday."],
    ["Rent of 750 is due on every Friday."],
    (50, 8),
  )
  expect viewer.highlighted_words() == ["500", "750", "Monday", "Friday"]
}

test "each end of a move names the other, and shows what was edited on the way" {
  body = numbered("unmovable_clause_", 4)
  var viewer = Viewer.new(
    ["Rent is due on Monday", "Gone", "Sign"] + body,
    body + ["Rent is due on Friday", "Sign"],
    (64, 11),
  )
  expect viewer.press("") == [
    "1║~ Rent is due on Monday    │ ↓ moved to 5-6",
    "2║- Gone                     │",
    "3║  Sign                     │",
    "4   unmovable_clause_1       │1   unmovable_clause_1",
    "5   unmovable_clause_2       │2   unmovable_clause_2",
    "6   unmovable_clause_3       │3   unmovable_clause_3",
    "7   unmovable_clause_4       │4   unmovable_clause_4",
    " ↑ moved from 1-3            │5║~ Rent is due on Friday",
    "                             │6║  Sign",
  ]
  expect viewer.highlighted_words() == ["Monday", "Friday"]
  expect viewer.state.compared.other_end(1) == 7
}

test "a long move's link stays in view" {
  (passage, body) = (numbered("a", 20), numbered("b", 30))
  var viewer = Viewer.new(passage + body, body + passage, (60, 7))
  expect viewer.press("  ")[0].contains("↓ moved to 31-50")
}

// Lines 1, 50 and 100 are edited.
fn viewer_with_three_edits(columns: Int = 80) -> Viewer {
  var revised = numbered("a", 100)
  for line in [0, 49, 99] { revised[line].add("!") }
  Viewer.new(numbered("a", 100), revised, (columns, 24))
}

test "N goes back as p does, and End, Page Up, Up and Home scroll" {
  var viewer = viewer_with_three_edits()
  expect viewer.status_after("nn") == "Change 2 of 3"
  expect viewer.status_after("N") == "Change 1 of 3"
  for (key, line) in [("\x1b[F", 79), ("\x1b[5~", 57), ("\x1b[A", 56), ("\x1b[H", 1)] {
    expect viewer.press(key)[0].words().first() == "{line}"
  }
}

test "a narrower status line drops its last hints" {
  (columns, count) = each((120, 5), (80, 4), (60, 3), (40, 1))
  hints: List<Text> = ["? help", "n/p change", "w paragraphs", "Enter follow move", "q quit"]
  var viewer = viewer_with_three_edits(columns)
  status = viewer.frame().text().lines()[23].trim_prefix(" 3 changes, 0 moves").trim()
  expect status == hints[..count].join("   ")
}

test "the hints and the help give w, and the help explains the new mark" {
  var viewer = viewer_with_four_edits()
  expect viewer.frame().text().contains("w paragraphs")
  _ = viewer.press("w")
  expect viewer.frame().text().contains("w lines")
  viewer.session.resize((80, 24))
  _ = viewer.press("?")
  expect viewer.frame().text().contains("w               compare by paragraphs, or by lines")
  expect viewer.frame()
    .text()
    .contains("≈ only refilled: the same words, with other spaces or breaks")
}

test "the help takes the keys until it's closed" {
  var viewer = viewer_with_four_edits()
  _ = viewer.press("?n")
  expect viewer.frame().text().contains("next and previous change")
  expect viewer.status_after("qn") == "Change 1 of 4" and not viewer.session.has_quit()
}

test "Esc or a second ? closes the help, and leaves the screen as it was" {
  var viewer = viewer_with_three_edits()
  before = viewer.frame().runs()
  _ = viewer.press("?")
  expect viewer.frame().text().contains("Help (Esc closes)")
  _ = viewer.press(each("\x1b", "?"))
  expect viewer.frame().runs() == before and not viewer.session.has_quit()
}
