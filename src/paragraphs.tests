// What the screen shows when the files are compared by paragraphs.
import ./samples { closing, narrow_clause, numbered, spaced_body, wide_clause }
import ./viewer { Viewer, by_paragraphs }

test "a refilled paragraph keeps its own lines, begins level and is no change" {
  (original, revised) = (wide_clause + closing, narrow_clause + closing)
  var viewer = by_paragraphs(original, revised)
  expect viewer.status_after("") == "No words differ (by paragraphs)"
  expect viewer.press("")[..7] == [
    "1 ≈ The tenant shall keep the flat clean                 │1 ≈   The tenant shall keep the",
    "2 ≈ and shall report any damage within                   │2 ≈ flat clean and shall report any",
    "3 ≈ seven days of finding it.                            │3 ≈ damage within seven days",
    "                                                         │4 ≈ of finding it.",
    "4                                                        │5",
    "5   Signed by both parties.                              │6   Signed by both parties.",
    "                                                         │",
  ]
  marks = viewer.frame().runs().flat_map(row => row.filter(run => run.text.contains("≈")))
  expect marks.size == 7 and marks.all(run => run.style.dim and not run.style.bold)
  expect viewer.highlighted_words() == []
  expect viewer.columns(116, 120).all(lanes => lanes.is_blank())
  expect viewer.status_after("n") == "No more changes below (by paragraphs)"

  var by_lines = Viewer.new(original, revised, (120, 24))
  expect by_lines.status_after("") == "1 change, 0 moves"
}

test "a paragraph's lines follow without a gap, however those beside them wrap" {
  var viewer = by_paragraphs(
    ["Rent is due on every Monday", "by noon.", "", "No", "dogs."],
    ["Rent is", "due on every Monday by noon.", "", "Be quiet."],
    (45, 8),
  )
  expect viewer.press("") == [
    "1 ≈ Rent is due on  │1 ≈ Rent is",
    "  ≈ every Monday    │2 ≈ due on every",
    "2 ≈ by noon.        │  ≈ Monday by noon.",
    "3                   │3",
    "4 - No              │4 + Be quiet.",
    "5 - dogs.           │",
  ]
}

test "a paragraph that moved and was refilled has no altered text, and its label gives lines" {
  var viewer =
    by_paragraphs(wide_clause + [""] + spaced_body(), spaced_body() + [""] + narrow_clause)
  expect viewer.status_after("") == "4 changes, 1 move (by paragraphs)"
  expect viewer.press("")[0].ends_with("↓ moved to 201-204")
  expect viewer.press("").count(row => row.contains("║≈")) == 3 and viewer.highlighted_words() == []
  expect viewer.press("G").count(row => row.contains("║≈")) == 4
    and viewer.highlighted_words() == []
  expect viewer.press("")[18].starts_with(" ↑ moved from 1-3 ")
}

test "a paragraph of very common lines establishes no move" {
  form: List<Text> = ["Signed: ____", "Date: ____"]
  witnessed = numbered("Witness ", 2).flat_map(witness => ["", witness] + form)
  var rest = spaced_body() + witnessed
  var viewer = by_paragraphs(form + [""] + rest, rest + [""] + form)
  expect viewer.status_after("") == "4 changes, 1 move (by paragraphs)"
  expect viewer.press("")[0].ends_with("↓ moved to 209-210")
  expect viewer.press("G")[20].starts_with(" ↑ moved from 1-2 ")

  rest.append(["", "Witness 3"] + form)
  viewer = by_paragraphs(form + [""] + rest, rest + [""] + form)
  expect viewer.status_after("") == "2 changes, 0 moves (by paragraphs)"
  expect viewer.press("")[1].starts_with("  2 - Date: ____")
  expect viewer.press("G")[21].ends_with("214 + Date: ____")
}

test "in an edited paragraph, every line is marked and only the altered words are highlighted" {
  revised = narrow_clause.map(line => line.replace("seven", "ten"))
  var viewer = by_paragraphs(wide_clause + closing, revised + closing)
  expect viewer.status_after("") == "1 change, 0 moves (by paragraphs)"
  expect viewer.press("").map(row => row.count("~"))[..6] == [2, 2, 2, 1, 0, 0]
  expect viewer.highlighted_words() == ["seven", "ten"]
  expect viewer.status_after("n") == "Change 1 of 1 (by paragraphs)"
}

test "a line break inside a word is shown by highlighting the word" {
  var viewer = by_paragraphs(["The right is non-", "exclusive."], ["The right is non-exclusive."])
  expect viewer.status_after("") == "1 change, 0 moves (by paragraphs)"
  expect viewer.highlighted_words() == ["non-", "non-exclusive.", "exclusive."]
}

test "a highlight goes on across a line break, and leaves out the filling at a line's ends" {
  var viewer = by_paragraphs(
    ["The rent is due on Monday."],
    ["The rent is never  ever ", "\t once more", "  due on Monday."],
  )
  expect viewer.highlighted_words() == ["never  ever", "once more"]
}

test "a paragraph that moved, gained words and was refilled is one move" {
  revised: List<Text> = [
    "From the first of May the tenant",
    "shall keep the flat clean and shall",
    "report any damage within seven days",
    "of finding it.",
  ]
  var viewer = by_paragraphs(wide_clause + [""] + spaced_body(), spaced_body() + [""] + revised)
  expect viewer.status_after("") == "4 changes, 1 move (by paragraphs)"
  expect viewer.press("")[0].ends_with("↓ moved to 201-204")
  expect viewer.press("")[3].starts_with("  4 - ") and viewer.highlighted_words() == ["The"]
  expect viewer.press("G")[18].starts_with(" ↑ moved from 1-3 ")
  expect viewer.press("")[17].ends_with("200 +")
  expect viewer.highlighted_words() == ["From the first of May the"]
}
