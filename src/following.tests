import ./samples { clauses, filled, lease_body, numbered, spaced_body }
import ./viewer {
  Viewer, by_paragraphs, click_at, viewer_with_a_move, viewer_with_a_moved_paragraph,
}

test "Enter goes to a move's other end, and back again" {
  var viewer = viewer_with_a_move()
  expect viewer.status_after("\r") == "No move is on the screen"
  here = viewer.press("n")
  expect here[3].starts_with(" 31║  moved1")
  expect viewer.press("\r")[3].contains("█ 91║  moved1")
  expect viewer.status_after("") == "Change 2 of 2"
  expect viewer.press("\r") == here
}

test "a second Enter comes back to a line that a move lost" {
  passage: List<Text> = [
    "Rent is due on the first day of every month.",
    "No animal may be kept without written consent.",
    "Two keys are handed over at signing.",
  ]
  var viewer = Viewer.new(passage + clauses(30), clauses(30) + [passage[0], passage[2]], (80, 24))
  expect viewer.status_after("nn") == "Change 2 of 3"
  here = viewer.frame().text()
  expect viewer.status_after("\r") == "Change 3 of 3"
  expect viewer.status_after("\r") == "Change 2 of 3"
  expect viewer.frame().text() == here
}

test "a second Enter comes back to the middle of a paragraph" {
  var viewer = viewer_with_a_moved_paragraph()
  here = viewer.press("n")
  expect viewer.status_after("\r") == "Change 2 of 2"
  expect viewer.press("\r") == here and viewer.status_after("") == "Change 1 of 2"
  expect viewer.status_after("n") == "Change 2 of 2" and viewer.highlighted_words() == ["never"]
}

test "after a scroll or a resize, Enter follows the link that's on the screen" {
  var viewer = viewer_with_a_moved_paragraph()
  _ = viewer.press("n\r")
  if each(true, false) { _ = viewer.press("kkj") } else { viewer.session.resize((90, 24)) }
  row = viewer.press("").find_where(text => text.contains("never")) else panic("it isn't shown")
  expect viewer.press("\r")[row].contains("word180")
}

test "a link that was scrolled to can be followed too, by its key or a click" {
  on_third_line = click_at(5, 9)
  (keys, row, line) = each(("m", 6, "91║  moved1"), (on_third_line[..], 8, "93║  moved3"))
  var viewer = viewer_with_a_move()
  expect viewer.press("  {keys}")[row].contains(line)
}

test "a link far down a moved paragraph leads to what the altered word became" {
  line = numbered("w", 300).join(" ")
  var viewer =
    Viewer.new([line] + lease_body(), lease_body() + [line.replace("w280", "CHANGED")], (80, 24))
  row = viewer.press("n").find_where(text => text.contains("w280")) else panic("n didn't show it")
  here = viewer.frame().text()
  expect viewer.highlighted_words() == ["w280"]
  for keys in ["\r", click_at(10, row + 1)[..]] {
    expect viewer.status_after(keys) == "Change 2 of 2"
    expect viewer.highlighted_words() == ["CHANGED"]
    _ = viewer.press("\r")
    expect viewer.frame().text() == here
  }
}

test "a link leads to the same words of a refilled paragraph, on whichever line they now are" {
  words = numbered("w", 300)
  revised = filled(words, 7).map(line => line.replace("w280", "CHANGED"))
  var viewer = by_paragraphs(
    filled(words, 10) + [""] + spaced_body(),
    spaced_body() + [""] + revised,
    (80, 24),
  )
  expect viewer.status_after("") == "4 changes, 1 move (by paragraphs)"
  expect viewer.press("")[0].ends_with("moved to 201-243")
  row = viewer.press("n").find_where(text => text.contains("w280")) else panic("n didn't show it")
  here = viewer.frame().text()
  expect viewer.highlighted_words() == ["w280"]
  for keys in ["\r", click_at(10, row + 1)[..]] {
    expect viewer.press(keys)[0].contains("moved from 1-30")
    expect viewer.highlighted_words() == ["CHANGED"]
    _ = viewer.press("\r")
    expect viewer.frame().text() == here
  }
}
