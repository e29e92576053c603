// Line 2 is "1. Rent", line 43 is `heading`, and there are 83 lines.
import ./samples { numbered, paragraph }
import ./screens { drawn_rows, pins }
import ./viewer { Viewer, click_at, shown_by_repeating }

fn lease_with(heading: Str = "2. Pets") -> List<Text> {
  ["Lease", "1. Rent"] + numbered("rent term ", 40) + [heading] + numbered("pet term ", 40)
}

fn lease_viewer(heading: Str = "2. Pets", size: (Int, Int) = (80, 24)) -> Viewer {
  Viewer.new(lease_with(heading), lease_with(heading), size)
}

// A row that's the same in both panes, at 80 columns.
fn both(text: Str) -> Text { "{text.pad_end(37)}│{text}" }

test "a clause is pinned once its first row has scrolled off the top" {
  var viewer = lease_viewer()
  expect viewer.press("")[0] == both(" 1   Lease") and pins(edit viewer) == ["", ""]
  expect viewer.press("j")[0] == both(" 2   1. Rent") and pins(edit viewer) == ["", ""]
  expect viewer.press("j")[..2] == [both(" 2   1. Rent"), both(" 4   rent term 2")]
  expect pins(edit viewer) == ["2   1. Rent", "2   1. Rent"]
  expect viewer.press("g")[0] == both(" 1   Lease") and pins(edit viewer) == ["", ""]
}

test "a clause stays pinned until the next one is on the top row" {
  var viewer = lease_viewer()
  expect viewer.press("j".repeat(41))[1] == both("43   2. Pets")
  expect pins(edit viewer) == ["2   1. Rent", "2   1. Rent"]
  expect viewer.press("j")[0] == both("43   2. Pets") and pins(edit viewer) == ["", ""]
  expect viewer.press("j")[1] == both("45   pet term 2")
  expect pins(edit viewer) == ["43   2. Pets", "43   2. Pets"]
}

test "after a jump to a change, its clause is pinned" {
  revised = lease_with().map(line => line.replace("pet term 20", "pet term twenty"))
  var viewer = Viewer.new(lease_with(), revised, (80, 24))
  expect viewer.status_after("n") == "Change 1 of 1"
  expect viewer.highlighted_words() == ["20", "twenty"]
  expect pins(edit viewer) == ["43   2. Pets", "43   2. Pets"]
}

test "each pane pins its own file's clause, with no marks or highlights" {
  start: List<Text> = ["Lease", "1. Deposit", "One month is held.", "2. Rent"]
  var viewer = Viewer.new(lease_with(), start + lease_with("3. Pets")[2..], (80, 24))
  _ = viewer.press("G")
  expect pins(edit viewer) == ["43   2. Pets", "45   3. Pets"]
  expect viewer.highlighted_words() == []

  // The left pane has padding here, and no clause above it.
  _ = viewer.press("gjj")
  expect pins(edit viewer) == ["", "2   1. Deposit"]
}

test "only a clause number makes a line pinned" {
  for heading in ["  4.2 Pets", "4.2.1. Pets", "2."] {
    var viewer = lease_viewer(heading)
    _ = viewer.press("G")
    expect pins(edit viewer) == ["43   {heading}", "43   {heading}"]
  }

  for heading in ["2 Pets", "2.Pets", "(a) Pets", "Section 2. Pets"] {
    var viewer = lease_viewer(heading)
    _ = viewer.press("G")
    expect pins(edit viewer) == ["2   1. Rent", "2   1. Rent"]
  }
}

test "just the first row of a long clause is pinned, by lines and by paragraphs" {
  var viewer =
    lease_viewer("2. Pets may be kept in the flat only with the written consent of the landlord")
  first_row = "43   2. Pets may be kept in the flat"
  for keys in ["G", "w", "g{"j".repeat(43)}"] {
    _ = viewer.press(keys)
    expect pins(edit viewer) == [first_row, first_row]
  }
}

test "a window of fewer than 8 rows pins nothing" {
  (rows, expected) = each((8, "43   2. Pets"), (7, ""))
  var viewer = lease_viewer(size: (80, rows))
  _ = viewer.press("G")
  expect pins(edit viewer) == [expected, expected]
}

test "a pinned row shows its tabs and hidden characters as any row does" {
  var viewer = lease_viewer("2.\t春\x1b\tPets")
  _ = viewer.press("G")
  expect pins(edit viewer)[0] == "43   2.  春<U+001B>  Pets"
}

test "the help explains a pinned row, and all of it fits" {
  var viewer = lease_viewer()
  _ = viewer.press("?")
  expect viewer.frame()
    .text()
    .contains("A dim, underlined top row is pinned: it's the start of the")
  expect viewer.frame().text().contains("numbered clause that you're in, in that pane's own file.")
}

test "paging skips no line, in either direction, whichever pane has a pin" {
  (start, key) = each(("g", " "), ("G", "b"))
  plain = lease_with("Pets").map(line => line.replace("1. Rent", "Rent"))
  (original, revised) =
    each((lease_with(), lease_with()), (plain, lease_with()), (lease_with(), plain))
  var viewer = Viewer.new(original, revised, (80, each(7, 8, 9, 23, 24)))
  _ = viewer.press(start)
  var seen = Set<(Side, Int?)>()
  for _ in 0..original.size {
    for row in drawn_rows(edit viewer) {
      for side in Side.all {
        if not row.pane(side).is_pinned() { seen.add((side, row.pane(side).number)) }
      }
    }

    viewer.session.send_keys(key)
  }

  for line in 1..=83 { expect seen.has((:left, line)) and seen.has((:right, line)) }
}

test "the next page begins just below the pin, and the one before ends with the row under it" {
  var viewer = lease_viewer()
  expect viewer.press(" ")[..2] == [both(" 2   1. Rent"), both("23   rent term 21")]
  expect viewer.press("b")[0] == both(" 1   Lease")
  expect viewer.press("G")[1] == both("63   pet term 20")
  expect viewer.press("b")[21] == both("62   pet term 19")
}

test "a click on the strip shows the start of that part below the pin" {
  var viewer = lease_viewer()
  expect viewer.press(click_at(78, 3))[..2] == [both(" 2   1. Rent"), both(" 9   rent term 7")]
}

test "p shows altered text that's under the pin before it goes on" {
  revised = lease_with().map(line => line.replace("rent term", "rent item"))
  var viewer = Viewer.new(lease_with(), revised, (80, each(8..=30)))
  _ = viewer.press("G")
  shown = shown_by_repeating(edit viewer, "p")
  for line in 3..=42 { expect shown.contains("{line} ~ rent term {line - 2} ") }
}

// Lines 12 to 14 went from the clause on rent to after "pet term 10", as lines 51 to 53.
fn viewer_with_a_move_between_clauses() -> Viewer {
  original = lease_with()
  revised = original[..11] + original[14..53] + original[11..14] + original[53..]
  Viewer.new(original, revised, (80, 24))
}

test "a move's label is on its first row below the pin" {
  var viewer = viewer_with_a_move_between_clauses()
  expect viewer.press("n{"j".repeat(5)}")[..2]
    == [both(" 2   1. Rent"), "13║  rent term 11                    █ ↓ moved to 51-53"]
}

test "a click on a pin does nothing, even over a link" {
  var viewer = viewer_with_a_move_between_clauses()
  _ = viewer.press("j".repeat(11))
  here = viewer.frame().text()
  _ = viewer.press(click_at(each(0, 10, 37, 38, 74), 1))
  expect viewer.frame().text() == here
}

test "Enter starts below the pin, and doesn't follow a link that's under it" {
  var viewer = viewer_with_a_move_between_clauses()
  here = viewer.press("j".repeat(11))
  expect viewer.press("\r")[1].ends_with("52║  rent term 11")
  expect viewer.press("\r") == here
  expect viewer.status_after("jj\r") == "No move is on the screen"
}

test "a link from the top row goes to the second if a pin would cover its words" {
  original = ["Sign here"] + lease_with()
  revised = lease_with()[..50] + ["Sign here"] + lease_with()[50..]
  var viewer = Viewer.new(original, revised, (80, 24))
  here = viewer.press("")
  expect viewer.press(each("\r", click_at(10, 1)[..]))[1]
    == " ↑ moved from 1                      █51║  Sign here"
  expect pins(edit viewer) == ["44   2. Pets", "43   2. Pets"]
  expect viewer.press("\r") == here
}

test "a clause that moved can be followed from the top row, beside the other pane's pin" {
  clause: List<Text> = ["9. Keys", "Two are handed over."]
  original = lease_with()[..10] + clause + lease_with()[10..]
  revised = lease_with()[..50] + clause + lease_with()[50..]
  var viewer = Viewer.new(original, revised, (80, 24))
  here = viewer.press("j".repeat(10))
  expect pins(edit viewer) == ["", "2   1. Rent"] and here[1].ends_with("↓ moved to 51-52")
  expect viewer.press(click_at(50, 1)) == here
  expect viewer.press(each("\r", click_at(10, 1)[..]))[0].ends_with("█51║  9. Keys")
}

test "a resize keeps the same row under the pin" {
  var viewer = lease_viewer()
  _ = viewer.press("j".repeat(10))
  for (size, first) in [((100, 8), " 2"), ((100, 7), "11"), ((100, 24), " 2"), ((60, 24), " 2")] {
    viewer.session.resize(size)
    expect viewer.press("")[..2].map(row => copy row[..2]) == [first, "12"]
  }
}

test "a resize doesn't leave the selected change under a pin" {
  revised = lease_with().map(line => line.replace("pet term 5", "pet term five"))
  var viewer = Viewer.new(lease_with(), revised, (80, 4))
  expect viewer.press("n")[0].starts_with("48 ~")
  viewer.session.resize((each(80, 90), 24))
  expect viewer.press("")[1].starts_with("48 ~") and viewer.status_after("") == "Change 1 of 1"
}

test "a wider window doesn't put words that n has yet to show under the pin" {
  revised = paragraph(20).replace("word1 ", "first ").replace("word20", "last")
  var viewer = Viewer.new(
    ["1. Rent", "Due", paragraph(20), "At noon"] + numbered("a", 9),
    ["1. Rent", "Due", revised, "At night"] + numbered("a", 9),
    (40, 8),
  )
  _ = viewer.press("njj")
  viewer.session.resize((300, 8))
  expect viewer.highlighted_words() == ["word1", "word20", "first", "last", "noon", "night"]
}

test "a narrower window doesn't push words that were under the pin off the bottom, where p would miss them" {
  revised = paragraph(20).replace("word20", "last")
  rest = numbered("a", 5)
  var viewer = Viewer.new(
    ["1. Rent", paragraph(20), "Due at noon"] + rest,
    ["1. Rent", revised, "Due at night"] + rest,
    (300, 8),
  )
  _ = viewer.press("Gpj")
  expect viewer.highlighted_words() == ["noon", "night"]
  viewer.session.resize((40, 8))
  expect viewer.highlighted_words().has("last")
}
