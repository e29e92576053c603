import ./samples { filled, numbered, paragraph, spaced_body }
import ./viewer { Viewer, by_paragraphs, viewer_with_a_move, viewer_with_four_edits }

test "a resize keeps the same line at the top" {
  lines = numbered("a line that wraps in a narrow pane ", 30)
  var viewer = Viewer.new(lines, lines, (100, 12))
  _ = viewer.press(" ")
  viewer.session.resize((50, 8))
  expect viewer.press("")[0].starts_with("11   a line")
}

test "the selected change stays in view when the window shrinks" {
  var viewer = viewer_with_four_edits()
  _ = viewer.press("nnnn")
  viewer.session.resize((60, 5))
  expect viewer.press("")[2].contains("█100 ~ a100!")
}

test "a resize keeps my place in a long paragraph, so that p misses nothing" {
  revised = paragraph(400).replace("word200", "second").replace("word390", "third")
  var viewer = Viewer.new([paragraph(400)], [revised], (80, 8))
  _ = viewer.press("Gp")
  viewer.session.resize((82, 8))
  expect viewer.highlighted_words() == ["word390", "third"]
  _ = viewer.press("p")
  expect viewer.highlighted_words() == ["word200", "second"]
}

test "p misses nothing if a resize makes the shorter of two paragraphs the longer" {
  words = numbered("word", 200)
  revised = words.join(" ").replace("word200", "last")
  var viewer = by_paragraphs(filled(words, 2), [revised], (47, 6))
  _ = viewer.press("Gp")
  expect viewer.highlighted_words() == ["last"]
  viewer.session.resize((120, 6))
  expect viewer.highlighted_words() == ["word200"]
}

test "w switches either way, and keeps the top row's line there" {
  broken = spaced_body()
    .flat_map(line => line.replace("lease ", "lease\n").split('\n').map(part => copy part))
  var viewer = Viewer.new(broken, spaced_body(), (80, 24))
  while not viewer.press("j")[0].starts_with("152 ") {}
  expect viewer.status_after("") == "100 changes, 0 moves"
  for status in ["No words differ (by paragraphs)", "100 changes, 0 moves"] {
    expect viewer.status_after("w") == status
    expect viewer.press("")[0].starts_with("152 ")
  }
}

test "if the left pane has padding on the top row, w keeps the right pane's line there" {
  words = numbered("w", 40)
  var viewer = by_paragraphs(filled(words, 4), filled(words, 1), (80, 8))
  expect viewer.press("  ")[0].trim() == "│13 ≈ w13"
  expect viewer.press("w")[0].contains("│13 ")
}

test "w clears the selection, and the place that Enter would go back to" {
  var viewer = viewer_with_a_move()
  expect viewer.status_after("n\r") == "Change 2 of 2"
  expect viewer.status_after("ww") == "2 changes, 1 move"
  expect viewer.status_after("\r") == "Change 1 of 2"
  expect viewer.status_after("w\r") == "No move is on the screen (by paragraphs)"
}

test "w works on empty files" {
  var viewer = Viewer.new([], [], (80, 24))
  expect viewer.status_after("w") == "No words differ (by paragraphs)"
}
