import ./document { Side }
import ./generators { Revision, drafts_from }
import ./samples { closing, filled, lease_body, narrow_clause, numbered, spaced_body, wide_clause }
import ./screens { drawn_rows, pins }
import ./viewer { Viewer, click_at }

test "matched lines begin on the same row, however they wrap" {
  var viewer = Viewer.new(
    ["Rent is due.", "No dogs.", "End"],
    ["Rent is due on every Monday.", "End", "PS"],
    (45, 7),
  )
  expect viewer.press("") == [
    "1 ~ Rent is due.    │1 ~ Rent is due on",
    "                    │  ~ every Monday.",
    "2 - No dogs.        │",
    "3   End             │2   End",
    "                    │3 + PS",
  ]
}

test "the panes scroll together, and stop at either end" {
  (keys, top) = each(
    ("j", 1),
    ("jjk", 1),
    ("k", 0),
    ("  b", 10),
    ("G", 20),
    ("Gj", 20),
    ("Gg", 0),
    ("\x1b[B\x1b[6~", 11),
    ("\x1b[<65;5;5M", 3),
  )
  var viewer = Viewer.new(numbered("a", 30), numbered("a", 30), (60, 12))
  expect viewer.press(keys)[0].count("{top + 1}   a{top + 1}") == 2
}

test "a resize keeps the same line at the top" {
  lines = numbered("a line that wraps in a narrow pane ", 30)
  var viewer = Viewer.new(lines, lines, (100, 12))
  _ = viewer.press(" ")
  viewer.session.resize((50, 8))
  expect viewer.press("")[0].starts_with("11   a line")
}

test "a window that's too small says so, and can still be quit" {
  var viewer = Viewer.new(["a"], ["b"], each((32, 10), (80, 2)))
  expect viewer.frame().text().contains("too small")
  viewer.session.send_keys("jq")
  _ = viewer.frame()
  expect viewer.session.has_quit()
}

test "the altered words are highlighted, on whichever row they wrap to" {
  var viewer = Viewer.new(
    ["Rent of 500 is due on every Monday."],
    ["Rent of 750 is due on every Friday."],
    (50, 8),
  )
  expect viewer.highlighted_words() == ["500", "750", "Monday", "Friday"]
}

test "each end of a move names the other, and shows what was edited on the way" {
  body = numbered("unmovable_clause_", 4)
  var viewer = Viewer.new(
    ["Rent is due on Monday", "Gone", "Sign"] + body,
    body + ["Rent is due on Friday", "Sign"],
    (64, 11),
  )
  expect viewer.press("") == [
    "1║~ Rent is due on Monday    │ ↓ moved to 5-6",
    "2║- Gone                     │",
    "3║  Sign                     │",
    "4   unmovable_clause_1       │1   unmovable_clause_1",
    "5   unmovable_clause_2       │2   unmovable_clause_2",
    "6   unmovable_clause_3       │3   unmovable_clause_3",
    "7   unmovable_clause_4       │4   unmovable_clause_4",
    " ↑ moved from 1-3            │5║~ Rent is due on Friday",
    "                             │6║  Sign",
  ]
  expect viewer.highlighted_words() == ["Monday", "Friday"]
  expect viewer.state.compared.other_end(1) == 7
}

test "a long move's link stays in view" {
  (passage, body) = (numbered("a", 20), numbered("b", 30))
  var viewer = Viewer.new(passage + body, body + passage, (60, 7))
  expect viewer.press("  ")[0].contains("↓ moved to 31-50")
}

// Lines 1, 31, 34 and 100 are edited.
fn viewer_with_four_edits() -> Viewer {
  var revised = numbered("a", 100)
  for line in [0, 30, 33, 99] { revised[line].add("!") }
  Viewer.new(numbered("a", 100), revised, (80, 14))
}

test "n and p stop at each change, and say when there are no more" {
  var viewer = viewer_with_four_edits()
  expect viewer.status_after("") == "4 changes, 0 moves"
  for line in [1, 31, 34, 100] {
    marked = viewer.press("n").filter(row => row.contains("█"))
    expect marked.size == 1 and marked[0].contains("a{line}!")
  }

  expect viewer.status_after("n") == "No more changes below"
  expect viewer.status_after("p") == "Change 3 of 4"
  expect viewer.status_after("ppp") == "No more changes above"
}

test "after scrolling away, n and p go on from what's on the screen" {
  (keys, change) = each(("n   n", 4), ("n   p", 3), ("Gp", 4), ("nnngn", 1), ("nnjn", 3))
  var viewer = viewer_with_four_edits()
  expect viewer.status_after(keys) == "Change {change} of 4"
}

test "g and G start afresh, even if the selected change stays on the screen" {
  (keys, change) = each(("nngn", 1), ("nGp", 2))
  var viewer = Viewer.new(["a", "b", "c"], ["a!", "b", "c!"], (80, 10))
  expect viewer.status_after(keys) == "Change {change} of 2"
}

type KeyChoice = Size where it < 9
type KeyChoices = List<KeyChoice> where it.size <= 8
type Rows = Int where 3 <= it <= 30

test "whatever came before, n after g selects every change in turn, and so does p after G" (
  choices: [u8; 12],
  revisions: [Revision; 3],
  earlier: KeyChoices,
  rows: Rows,
  goes_down: Bool,
) {
  (original, revised) = drafts_from(choices, revisions)
  var viewer = Viewer.new(original, revised, (80, rows))
  for at in earlier { viewer.session.send_keys("npmjk bgG"[at..at + 1]) }
  (start, key) = if goes_down { ("g", "n") } else { ("G", "p") }
  viewer.session.send_keys(start)
  var messages = List<Text>()
  while not viewer.status_after(key).starts_with("No more changes") {
    messages.push_unique(viewer.status_after(""))
  }

  if not goes_down { messages.reverse() }
  count = viewer.state.compared.changes.size
  expect messages == List.filled_by(count, at => "Change {at + 1} of {count}")
}

test "files with the same lines have no change to go to" {
  lines = numbered("a", each(0, 3))
  var viewer = Viewer.new(lines, lines, (80, 10))
  expect viewer.status_after("") == "No lines differ"
  expect viewer.status_after("n") == "No more changes below"
}

fn paragraph(word_count: Size) -> Text { numbered("word", word_count).join(" ") }

fn clauses(count: Size) -> List<Text> {
  List.filled_by(count, at => "clause number {at + 1} of the body text")
}

fn items(verb: Str) -> List<Text> { List.filled_by(60, at => "Item {at + 1} {verb} due.") }

test "n shows an altered word that's far down a paragraph" {
  revised = paragraph(200).replace("word180", "never")
  var viewer = Viewer.new(["Title", paragraph(200), "End"], ["Title", revised, "End"], (80, 24))
  expect viewer.status_after("n") == "Change 1 of 1"
  expect viewer.highlighted_words() == ["word180", "never"]
  expect viewer.status_after("n") == "No more changes below"
}

test "n and p show each altered word of a paragraph before they leave it" {
  revised = paragraph(400)
    .replace("word3 ", "first ")
    .replace("word200", "second")
    .replace("word390", "third")
  var viewer = Viewer.new(["Title", paragraph(400), "End"], ["Title", revised, "End"], (80, 24))
  for word in ["first", "second", "third"] {
    expect viewer.status_after("n") == "Change 1 of 1" and viewer.highlighted_words().has(word)
  }

  expect viewer.status_after("n") == "No more changes below"
  for word in ["second", "first"] {
    expect viewer.status_after("p") == "Change 1 of 1" and viewer.highlighted_words().has(word)
  }

  expect viewer.status_after("p") == "No more changes above"
}

test "a resize keeps my place in a long paragraph, so that p misses nothing" {
  revised = paragraph(400).replace("word200", "second").replace("word390", "third")
  var viewer = Viewer.new([paragraph(400)], [revised], (80, 8))
  _ = viewer.press("Gp")
  viewer.session.resize((82, 8))
  expect viewer.highlighted_words() == ["word390", "third"]
  _ = viewer.press("p")
  expect viewer.highlighted_words() == ["word200", "second"]
}

// Presses the key until there are no more changes, and returns all that it brought onto the screen.
fn shown_by_repeating(edit viewer: Viewer, key: Str) -> Text {
  var shown = ""
  for _ in 0..100 {
    if viewer.status_after(key).starts_with("No more changes") { return shown }
    shown.add(viewer.press("").join("\n"))
  }

  panic("the key never said that there are no more")
}

test "n and p show every one of many edited lines in a row" {
  (start, key) = each(("", "n"), ("G", "p"))
  var viewer = Viewer.new(items("is"), items("is not"), (80, 24))
  expect viewer.status_after(start) == "1 change, 0 moves"
  shown = shown_by_repeating(edit viewer, key)
  expect items("is not").filter(line => not shown.contains(line)) == []
}

test "after scrolling into the middle of a long change, n and p go on from there" {
  (key, item) = each(("n", 34), ("p", 22))
  var viewer = Viewer.new(items("is"), items("is not"), (80, 13))
  expect viewer.press("  ")[0].contains("Item 23 is due.")
  expect viewer.press(key).any(row => row.contains("Item {item} is due."))
}

test "n shows every one of many added lines" {
  var viewer = Viewer.new(["Title", "End"], ["Title"] + clauses(50) + ["End"], (80, 24))
  shown = shown_by_repeating(edit viewer, "n")
  expect clauses(50).filter(line => not shown.contains(line[..20])) == []
}

test "n stops just once at each end of a long passage that moved unchanged" {
  var viewer = Viewer.new(items("is") + clauses(100), clauses(100) + items("is"), (80, 24))
  expect viewer.status_after("n") == "Change 1 of 2"
  expect viewer.press("")[0].starts_with("  1║  Item 1 is due.")
  expect viewer.status_after("n") == "Change 2 of 2"
  expect viewer.press("")[5].contains("█101║  Item 1 is due.")
  expect viewer.status_after("n") == "No more changes below"
}

fn viewer_with_a_moved_paragraph() -> Viewer {
  revised = paragraph(200).replace("word180", "never")
  Viewer.new([paragraph(200)] + clauses(100), clauses(100) + [revised], (80, 24))
}

test "n shows the altered word at each end of a moved paragraph, with the link" {
  var viewer = viewer_with_a_moved_paragraph()
  for (number, word, label) in [(1, "word180", "moved to 101"), (2, "never", "moved from 1")] {
    expect viewer.status_after("n") == "Change {number} of 2"
    expect viewer.highlighted_words() == [word] and viewer.press("")[0].contains(label)
  }
}

const lease: Str = embed "../examples/lease.txt"
const returned_lease: Str = embed "../examples/lease-returned.txt"

test "n stops just once at each change to the example lease" {
  var viewer = Viewer.new(
    lease.lines().map(line => copy line),
    returned_lease.lines().map(line => copy line),
    (120, 45),
  )
  var tops = List<Int>()
  for number in 1..=8 {
    expect viewer.status_after("n") == "Change {number} of 8"
    tops.push(viewer.state.top)
  }

  expect tops == [4, 8, 10, 30, 34, 35, 35, 35]
  expect viewer.status_after("n") == "No more changes below"
}

// Three lines went from after line 30 to after line 90.
fn viewer_with_a_move() -> Viewer {
  (start, middle, end) = (numbered("a", 30), numbered("b", 60), numbered("c", 30))
  passage = numbered("moved", 3)
  Viewer.new(start + passage + middle + end, start + middle + passage + end, (80, 14))
}

test "Enter goes to a move's other end, and back again" {
  var viewer = viewer_with_a_move()
  expect viewer.status_after("\r") == "No move is on the screen"
  here = viewer.press("n")
  expect here[3].starts_with(" 31║  moved1")
  expect viewer.press("\r")[3].contains("█ 91║  moved1")
  expect viewer.status_after("") == "Change 2 of 2"
  expect viewer.press("\r") == here
}

test "a second Enter comes back to a line that a move lost" {
  passage: List<Text> = [
    "Rent is due on the first day of every month.",
    "No animal may be kept without written consent.",
    "Two keys are handed over at signing.",
  ]
  var viewer = Viewer.new(passage + clauses(30), clauses(30) + [passage[0], passage[2]], (80, 24))
  expect viewer.status_after("nn") == "Change 2 of 3"
  here = viewer.frame().text()
  expect viewer.status_after("\r") == "Change 3 of 3"
  expect viewer.status_after("\r") == "Change 2 of 3"
  expect viewer.frame().text() == here
}

test "a second Enter comes back to the middle of a paragraph" {
  var viewer = viewer_with_a_moved_paragraph()
  here = viewer.press("n")
  expect viewer.status_after("\r") == "Change 2 of 2"
  expect viewer.press("\r") == here and viewer.status_after("") == "Change 1 of 2"
  expect viewer.status_after("n") == "Change 2 of 2" and viewer.highlighted_words() == ["never"]
}

test "after a scroll or a resize, Enter follows the link that's on the screen" {
  var viewer = viewer_with_a_moved_paragraph()
  _ = viewer.press("n\r")
  if each(true, false) { _ = viewer.press("kkj") } else { viewer.session.resize((90, 24)) }
  row = viewer.press("").find_where(text => text.contains("never")) else panic("it isn't shown")
  expect viewer.press("\r")[row].contains("word180")
}

test "a link that was scrolled to can be followed too, by its key or a click" {
  on_third_line = click_at(5, 9)
  (keys, row, line) = each(("m", 6, "91║  moved1"), (on_third_line[..], 8, "93║  moved3"))
  var viewer = viewer_with_a_move()
  expect viewer.press("  {keys}")[row].contains(line)
}

test "the help takes the keys until it's closed" {
  var viewer = viewer_with_four_edits()
  _ = viewer.press("?n")
  expect viewer.frame().text().contains("next and previous change")
  expect viewer.status_after("qn") == "Change 1 of 4" and not viewer.session.has_quit()
}

test "the selected change stays in view when the window shrinks" {
  var viewer = viewer_with_four_edits()
  _ = viewer.press("nnnn")
  viewer.session.resize((60, 5))
  expect viewer.press("")[2].contains("█100 ~ a100!")
}

test "a link far down a moved paragraph leads to what the altered word became" {
  line = numbered("w", 300).join(" ")
  var viewer =
    Viewer.new([line] + lease_body(), lease_body() + [line.replace("w280", "CHANGED")], (80, 24))
  row = viewer.press("n").find_where(text => text.contains("w280")) else panic("n didn't show it")
  here = viewer.frame().text()
  expect viewer.highlighted_words() == ["w280"]
  for keys in ["\r", click_at(10, row + 1)[..]] {
    expect viewer.status_after(keys) == "Change 2 of 2"
    expect viewer.highlighted_words() == ["CHANGED"]
    _ = viewer.press("\r")
    expect viewer.frame().text() == here
  }
}

fn by_paragraphs(left: [Text], right: [Text], size: (Int, Int) = (120, 24)) -> Viewer {
  Viewer.new(left, right, size, :paragraphs)
}

test "a refilled paragraph keeps its own lines, begins level and is no change" {
  (original, revised) = (wide_clause + closing, narrow_clause + closing)
  var viewer = by_paragraphs(original, revised)
  expect viewer.status_after("") == "No words differ (by paragraphs)"
  expect viewer.press("")[..7] == [
    "1 ≈ The tenant shall keep the flat clean                 │1 ≈   The tenant shall keep the",
    "2 ≈ and shall report any damage within                   │2 ≈ flat clean and shall report any",
    "3 ≈ seven days of finding it.                            │3 ≈ damage within seven days",
    "                                                         │4 ≈ of finding it.",
    "4                                                        │5",
    "5   Signed by both parties.                              │6   Signed by both parties.",
    "                                                         │",
  ]
  marks = viewer.frame().runs().flat_map(row => row.filter(run => run.text.contains("≈")))
  expect marks.size == 7 and marks.all(run => run.style.dim and not run.style.bold)
  expect viewer.highlighted_words() == []
  expect viewer.columns(116, 120).all(lanes => lanes.is_blank())
  expect viewer.status_after("n") == "No more changes below (by paragraphs)"

  var by_lines = Viewer.new(original, revised, (120, 24))
  expect by_lines.status_after("") == "1 change, 0 moves"
}

test "a paragraph's lines follow without a gap, however those beside them wrap" {
  var viewer = by_paragraphs(
    ["Rent is due on every Monday", "by noon.", "", "No", "dogs."],
    ["Rent is", "due on every Monday by noon.", "", "Be quiet."],
    (45, 8),
  )
  expect viewer.press("") == [
    "1 ≈ Rent is due on  │1 ≈ Rent is",
    "  ≈ every Monday    │2 ≈ due on every",
    "2 ≈ by noon.        │  ≈ Monday by noon.",
    "3                   │3",
    "4 - No              │4 + Be quiet.",
    "5 - dogs.           │",
  ]
}

test "a paragraph that moved and was refilled has no altered text, and its label gives lines" {
  var viewer =
    by_paragraphs(wide_clause + [""] + spaced_body(), spaced_body() + [""] + narrow_clause)
  expect viewer.status_after("") == "4 changes, 1 move (by paragraphs)"
  expect viewer.press("")[0].ends_with("↓ moved to 201-204")
  expect viewer.press("").count(row => row.contains("║≈")) == 3 and viewer.highlighted_words() == []
  expect viewer.press("G").count(row => row.contains("║≈")) == 4
    and viewer.highlighted_words() == []
  expect viewer.press("")[18].starts_with(" ↑ moved from 1-3 ")
}

test "a paragraph of very common lines establishes no move" {
  form: List<Text> = ["Signed: ____", "Date: ____"]
  witnessed = numbered("Witness ", 2).flat_map(witness => ["", witness] + form)
  var rest = spaced_body() + witnessed
  var viewer = by_paragraphs(form + [""] + rest, rest + [""] + form)
  expect viewer.status_after("") == "4 changes, 1 move (by paragraphs)"
  expect viewer.press("")[0].ends_with("↓ moved to 209-210")
  expect viewer.press("G")[20].starts_with(" ↑ moved from 1-2 ")

  rest.append(["", "Witness 3"] + form)
  viewer = by_paragraphs(form + [""] + rest, rest + [""] + form)
  expect viewer.status_after("") == "2 changes, 0 moves (by paragraphs)"
  expect viewer.press("")[1].starts_with("  2 - Date: ____")
  expect viewer.press("G")[21].ends_with("214 + Date: ____")
}

test "in an edited paragraph, every line is marked and only the altered words are highlighted" {
  revised = narrow_clause.map(line => line.replace("seven", "ten"))
  var viewer = by_paragraphs(wide_clause + closing, revised + closing)
  expect viewer.status_after("") == "1 change, 0 moves (by paragraphs)"
  expect viewer.press("").map(row => row.count("~"))[..6] == [2, 2, 2, 1, 0, 0]
  expect viewer.highlighted_words() == ["seven", "ten"]
  expect viewer.status_after("n") == "Change 1 of 1 (by paragraphs)"
}

test "a line break inside a word is shown by highlighting the word" {
  var viewer = by_paragraphs(["The right is non-", "exclusive."], ["The right is non-exclusive."])
  expect viewer.status_after("") == "1 change, 0 moves (by paragraphs)"
  expect viewer.highlighted_words() == ["non-", "non-exclusive.", "exclusive."]
}

test "a highlight goes on across a line break, and leaves out the filling at a line's ends" {
  var viewer = by_paragraphs(
    ["The rent is due on Monday."],
    ["The rent is never  ever ", "\t once more", "  due on Monday."],
  )
  expect viewer.highlighted_words() == ["never  ever", "once more"]
}

test "a paragraph that moved, gained words and was refilled is one move" {
  revised: List<Text> = [
    "From the first of May the tenant",
    "shall keep the flat clean and shall",
    "report any damage within seven days",
    "of finding it.",
  ]
  var viewer = by_paragraphs(wide_clause + [""] + spaced_body(), spaced_body() + [""] + revised)
  expect viewer.status_after("") == "4 changes, 1 move (by paragraphs)"
  expect viewer.press("")[0].ends_with("↓ moved to 201-204")
  expect viewer.press("")[3].starts_with("  4 - ") and viewer.highlighted_words() == ["The"]
  expect viewer.press("G")[18].starts_with(" ↑ moved from 1-3 ")
  expect viewer.press("")[17].ends_with("200 +")
  expect viewer.highlighted_words() == ["From the first of May the"]
}

test "a link leads to the same words of a refilled paragraph, on whichever line they now are" {
  words = numbered("w", 300)
  revised = filled(words, 7).map(line => line.replace("w280", "CHANGED"))
  var viewer = by_paragraphs(
    filled(words, 10) + [""] + spaced_body(),
    spaced_body() + [""] + revised,
    (80, 24),
  )
  expect viewer.status_after("") == "4 changes, 1 move (by paragraphs)"
  expect viewer.press("")[0].ends_with("moved to 201-243")
  row = viewer.press("n").find_where(text => text.contains("w280")) else panic("n didn't show it")
  here = viewer.frame().text()
  expect viewer.highlighted_words() == ["w280"]
  for keys in ["\r", click_at(10, row + 1)[..]] {
    expect viewer.press(keys)[0].contains("moved from 1-30")
    expect viewer.highlighted_words() == ["CHANGED"]
    _ = viewer.press("\r")
    expect viewer.frame().text() == here
  }
}

test "w switches either way, and keeps the top row's line there" {
  broken = spaced_body()
    .flat_map(line => line.replace("lease ", "lease\n").split('\n').map(part => copy part))
  var viewer = Viewer.new(broken, spaced_body(), (80, 24))
  while not viewer.press("j")[0].starts_with("152 ") {}
  expect viewer.status_after("") == "100 changes, 0 moves"
  for status in ["No words differ (by paragraphs)", "100 changes, 0 moves"] {
    expect viewer.status_after("w") == status
    expect viewer.press("")[0].starts_with("152 ")
  }
}

test "if the left pane has padding on the top row, w keeps the right pane's line there" {
  words = numbered("w", 40)
  var viewer = by_paragraphs(filled(words, 4), filled(words, 1), (80, 8))
  expect viewer.press("  ")[0].trim() == "│13 ≈ w13"
  expect viewer.press("w")[0].contains("│13 ")
}

test "w clears the selection, and the place that Enter would go back to" {
  var viewer = viewer_with_a_move()
  expect viewer.status_after("n\r") == "Change 2 of 2"
  expect viewer.status_after("ww") == "2 changes, 1 move"
  expect viewer.status_after("\r") == "Change 1 of 2"
  expect viewer.status_after("w\r") == "No move is on the screen (by paragraphs)"
}

test "w works on empty files" {
  var viewer = Viewer.new([], [], (80, 24))
  expect viewer.status_after("w") == "No words differ (by paragraphs)"
}

test "the hints and the help give w, and the help explains the new mark" {
  var viewer = viewer_with_four_edits()
  expect viewer.frame().text().contains("w paragraphs")
  _ = viewer.press("w")
  expect viewer.frame().text().contains("w lines")
  viewer.session.resize((80, 24))
  _ = viewer.press("?")
  expect viewer.frame().text().contains("w               compare by paragraphs, or by lines")
  expect viewer.frame()
    .text()
    .contains("≈ only refilled: the same words, with other spaces or breaks")
}

test "p misses nothing if a resize makes the shorter of two paragraphs the longer" {
  words = numbered("word", 200)
  revised = words.join(" ").replace("word200", "last")
  var viewer = by_paragraphs(filled(words, 2), [revised], (47, 6))
  _ = viewer.press("Gp")
  expect viewer.highlighted_words() == ["last"]
  viewer.session.resize((120, 6))
  expect viewer.highlighted_words() == ["word200"]
}

// Line 2 is "1. Rent", line 43 is `heading`, and there are 83 lines.
fn lease_with(heading: Str = "2. Pets") -> List<Text> {
  ["Lease", "1. Rent"] + numbered("rent term ", 40) + [heading] + numbered("pet term ", 40)
}

fn lease_viewer(heading: Str = "2. Pets", size: (Int, Int) = (80, 24)) -> Viewer {
  Viewer.new(lease_with(heading), lease_with(heading), size)
}

// A row that's the same in both panes, at 80 columns.
fn both(text: Str) -> Text { "{text.pad_end(37)}│{text}" }

test "a clause is pinned once its first row has scrolled off the top" {
  var viewer = lease_viewer()
  expect viewer.press("")[0] == both(" 1   Lease") and pins(edit viewer) == ["", ""]
  expect viewer.press("j")[0] == both(" 2   1. Rent") and pins(edit viewer) == ["", ""]
  expect viewer.press("j")[..2] == [both(" 2   1. Rent"), both(" 4   rent term 2")]
  expect pins(edit viewer) == ["2   1. Rent", "2   1. Rent"]
  expect viewer.press("g")[0] == both(" 1   Lease") and pins(edit viewer) == ["", ""]
}

test "a clause stays pinned until the next one is on the top row" {
  var viewer = lease_viewer()
  expect viewer.press("j".repeat(41))[1] == both("43   2. Pets")
  expect pins(edit viewer) == ["2   1. Rent", "2   1. Rent"]
  expect viewer.press("j")[0] == both("43   2. Pets") and pins(edit viewer) == ["", ""]
  expect viewer.press("j")[1] == both("45   pet term 2")
  expect pins(edit viewer) == ["43   2. Pets", "43   2. Pets"]
}

test "after a jump to a change, its clause is pinned" {
  revised = lease_with().map(line => line.replace("pet term 20", "pet term twenty"))
  var viewer = Viewer.new(lease_with(), revised, (80, 24))
  expect viewer.status_after("n") == "Change 1 of 1"
  expect viewer.highlighted_words() == ["20", "twenty"]
  expect pins(edit viewer) == ["43   2. Pets", "43   2. Pets"]
}

test "each pane pins its own file's clause, with no marks or highlights" {
  start: List<Text> = ["Lease", "1. Deposit", "One month is held.", "2. Rent"]
  var viewer = Viewer.new(lease_with(), start + lease_with("3. Pets")[2..], (80, 24))
  _ = viewer.press("G")
  expect pins(edit viewer) == ["43   2. Pets", "45   3. Pets"]
  expect viewer.highlighted_words() == []

  // The left pane has padding here, and no clause above it.
  _ = viewer.press("gjj")
  expect pins(edit viewer) == ["", "2   1. Deposit"]
}

test "only a clause number makes a line pinned" {
  for heading in ["  4.2 Pets", "4.2.1. Pets", "2."] {
    var viewer = lease_viewer(heading)
    _ = viewer.press("G")
    expect pins(edit viewer) == ["43   {heading}", "43   {heading}"]
  }

  for heading in ["2 Pets", "2.Pets", "(a) Pets", "Section 2. Pets"] {
    var viewer = lease_viewer(heading)
    _ = viewer.press("G")
    expect pins(edit viewer) == ["2   1. Rent", "2   1. Rent"]
  }
}

test "just the first row of a long clause is pinned, by lines and by paragraphs" {
  var viewer =
    lease_viewer("2. Pets may be kept in the flat only with the written consent of the landlord")
  first_row = "43   2. Pets may be kept in the flat"
  for keys in ["G", "w", "g{"j".repeat(43)}"] {
    _ = viewer.press(keys)
    expect pins(edit viewer) == [first_row, first_row]
  }
}

test "a window of fewer than 8 rows pins nothing" {
  (rows, expected) = each((8, "43   2. Pets"), (7, ""))
  var viewer = lease_viewer(size: (80, rows))
  _ = viewer.press("G")
  expect pins(edit viewer) == [expected, expected]
}

test "a pinned row shows its tabs and hidden characters as any row does" {
  var viewer = lease_viewer("2.\t春\x1b\tPets")
  _ = viewer.press("G")
  expect pins(edit viewer)[0] == "43   2.  春<U+001B>  Pets"
}

test "the help explains a pinned row, and all of it fits" {
  var viewer = lease_viewer()
  _ = viewer.press("?")
  expect viewer.frame()
    .text()
    .contains("A dim, underlined top row is pinned: it's the start of the")
  expect viewer.frame().text().contains("numbered clause that you're in, in that pane's own file.")
}

test "paging skips no line, in either direction, whichever pane has a pin" {
  (start, key) = each(("g", " "), ("G", "b"))
  plain = lease_with("Pets").map(line => line.replace("1. Rent", "Rent"))
  (original, revised) =
    each((lease_with(), lease_with()), (plain, lease_with()), (lease_with(), plain))
  var viewer = Viewer.new(original, revised, (80, each(7, 8, 9, 23, 24)))
  _ = viewer.press(start)
  var seen = Set<(Side, Int?)>()
  for _ in 0..original.size {
    for row in drawn_rows(edit viewer) {
      for side in Side.all {
        if not row.pane(side).is_pinned() { seen.add((side, row.pane(side).number)) }
      }
    }

    viewer.session.send_keys(key)
  }

  for line in 1..=83 { expect seen.has((:left, line)) and seen.has((:right, line)) }
}

test "the next page begins just below the pin, and the one before ends with the row under it" {
  var viewer = lease_viewer()
  expect viewer.press(" ")[..2] == [both(" 2   1. Rent"), both("23   rent term 21")]
  expect viewer.press("b")[0] == both(" 1   Lease")
  expect viewer.press("G")[1] == both("63   pet term 20")
  expect viewer.press("b")[21] == both("62   pet term 19")
}

test "a click on the strip shows the start of that part below the pin" {
  var viewer = lease_viewer()
  expect viewer.press(click_at(78, 3))[..2] == [both(" 2   1. Rent"), both(" 9   rent term 7")]
}

test "p shows altered text that's under the pin before it goes on" {
  revised = lease_with().map(line => line.replace("rent term", "rent item"))
  var viewer = Viewer.new(lease_with(), revised, (80, each(8..=30)))
  _ = viewer.press("G")
  shown = shown_by_repeating(edit viewer, "p")
  for line in 3..=42 { expect shown.contains("{line} ~ rent term {line - 2} ") }
}

// Lines 12 to 14 went from the clause on rent to after "pet term 10", as lines 51 to 53.
fn viewer_with_a_move_between_clauses() -> Viewer {
  original = lease_with()
  revised = original[..11] + original[14..53] + original[11..14] + original[53..]
  Viewer.new(original, revised, (80, 24))
}

test "a move's label is on its first row below the pin" {
  var viewer = viewer_with_a_move_between_clauses()
  expect viewer.press("n{"j".repeat(5)}")[..2]
    == [both(" 2   1. Rent"), "13║  rent term 11                    █ ↓ moved to 51-53"]
}

test "a click on a pin does nothing, even over a link" {
  var viewer = viewer_with_a_move_between_clauses()
  _ = viewer.press("j".repeat(11))
  here = viewer.frame().text()
  _ = viewer.press(click_at(each(0, 10, 37, 38, 74), 1))
  expect viewer.frame().text() == here
}

test "Enter starts below the pin, and doesn't follow a link that's under it" {
  var viewer = viewer_with_a_move_between_clauses()
  here = viewer.press("j".repeat(11))
  expect viewer.press("\r")[1].ends_with("52║  rent term 11")
  expect viewer.press("\r") == here
  expect viewer.status_after("jj\r") == "No move is on the screen"
}

test "a link from the top row goes to the second if a pin would cover its words" {
  original = ["Sign here"] + lease_with()
  revised = lease_with()[..50] + ["Sign here"] + lease_with()[50..]
  var viewer = Viewer.new(original, revised, (80, 24))
  here = viewer.press("")
  expect viewer.press(each("\r", click_at(10, 1)[..]))[1]
    == " ↑ moved from 1                      █51║  Sign here"
  expect pins(edit viewer) == ["44   2. Pets", "43   2. Pets"]
  expect viewer.press("\r") == here
}

test "a clause that moved can be followed from the top row, beside the other pane's pin" {
  clause: List<Text> = ["9. Keys", "Two are handed over."]
  original = lease_with()[..10] + clause + lease_with()[10..]
  revised = lease_with()[..50] + clause + lease_with()[50..]
  var viewer = Viewer.new(original, revised, (80, 24))
  here = viewer.press("j".repeat(10))
  expect pins(edit viewer) == ["", "2   1. Rent"] and here[1].ends_with("↓ moved to 51-52")
  expect viewer.press(click_at(50, 1)) == here
  expect viewer.press(each("\r", click_at(10, 1)[..]))[0].ends_with("█51║  9. Keys")
}

test "a resize keeps the same row under the pin" {
  var viewer = lease_viewer()
  _ = viewer.press("j".repeat(10))
  for (size, first) in [((100, 8), " 2"), ((100, 7), "11"), ((100, 24), " 2"), ((60, 24), " 2")] {
    viewer.session.resize(size)
    expect viewer.press("")[..2].map(row => copy row[..2]) == [first, "12"]
  }
}

test "a resize doesn't leave the selected change under a pin" {
  revised = lease_with().map(line => line.replace("pet term 5", "pet term five"))
  var viewer = Viewer.new(lease_with(), revised, (80, 4))
  expect viewer.press("n")[0].starts_with("48 ~")
  viewer.session.resize((each(80, 90), 24))
  expect viewer.press("")[1].starts_with("48 ~") and viewer.status_after("") == "Change 1 of 1"
}

test "a wider window doesn't put words that n has yet to show under the pin" {
  revised = paragraph(20).replace("word1 ", "first ").replace("word20", "last")
  var viewer = Viewer.new(
    ["1. Rent", "Due", paragraph(20), "At noon"] + numbered("a", 9),
    ["1. Rent", "Due", revised, "At night"] + numbered("a", 9),
    (40, 8),
  )
  _ = viewer.press("njj")
  viewer.session.resize((300, 8))
  expect viewer.highlighted_words() == ["word1", "word20", "first", "last", "noon", "night"]
}

test "a narrower window doesn't push words that were under the pin off the bottom, where p would miss them" {
  revised = paragraph(20).replace("word20", "last")
  rest = numbered("a", 5)
  var viewer = Viewer.new(
    ["1. Rent", paragraph(20), "Due at noon"] + rest,
    ["1. Rent", revised, "Due at night"] + rest,
    (300, 8),
  )
  _ = viewer.press("Gpj")
  expect viewer.highlighted_words() == ["noon", "night"]
  viewer.session.resize((40, 8))
  expect viewer.highlighted_words().has("last")
}

test "n doesn't stop at a row that has only filling, between two highlighted words" {
  var viewer = by_paragraphs(
    ["The rent is due on Monday."],
    ["The rent is never", "  unquestionably due on Monday."],
    (33, 3),
  )
  while not viewer.status_after("n").starts_with("No more changes") {
    expect viewer.highlighted_words() != []
  }
}

// Lines 1, 50 and 100 are edited.
fn viewer_with_three_edits(columns: Int = 80) -> Viewer {
  var revised = numbered("a", 100)
  for line in [0, 49, 99] { revised[line].add("!") }
  Viewer.new(numbered("a", 100), revised, (columns, 24))
}

test "N goes back as p does, and End, Page Up, Up and Home scroll" {
  var viewer = viewer_with_three_edits()
  expect viewer.status_after("nn") == "Change 2 of 3"
  expect viewer.status_after("N") == "Change 1 of 3"
  for (key, line) in [("\x1b[F", 79), ("\x1b[5~", 57), ("\x1b[A", 56), ("\x1b[H", 1)] {
    expect viewer.press(key)[0].words().first() == "{line}"
  }
}

test "Esc or a second ? closes the help, and leaves the screen as it was" {
  var viewer = viewer_with_three_edits()
  before = viewer.frame().runs()
  _ = viewer.press("?")
  expect viewer.frame().text().contains("Help (Esc closes)")
  _ = viewer.press(each("\x1b", "?"))
  expect viewer.frame().runs() == before and not viewer.session.has_quit()
}

test "a narrower status line drops its last hints" {
  (columns, count) = each((120, 5), (80, 4), (60, 3), (40, 1))
  hints: List<Text> = ["? help", "n/p change", "w paragraphs", "Enter follow move", "q quit"]
  var viewer = viewer_with_three_edits(columns)
  status = viewer.frame().text().lines()[23].trim_prefix(" 3 changes, 0 moves").trim()
  expect status == hints[..count].join("   ")
}
