fn wrapped(text: Str, width: Width) -> List<Text> {
  lines: List<Text> = [text]
  wrap(lines, 0, width, :lines, 0).map(piece => copy text[piece.start..piece.end])
}

test "a line wraps after a space, which it keeps" {
  expect wrapped("the rent is due  monthly", 10) == ["the rent ", "is due  ", "monthly"]
  expect wrapped("exactly 10", 10) == ["exactly 10"]
  expect wrapped("", 10) == [""]
}

test "a word that's wider than the pane is cut" {
  expect wrapped("incomprehensibilities", 10) == ["incomprehe", "nsibilitie", "s"]
}

test "wide characters, tabs and codes take the room that they're drawn in" {
  expect wrapped("a 春眠不觉晓处处", 11) == ["a 春眠不觉", "晓处处"]
  expect wrapped("a\tb\tcde", 10) == ["a\tb\t", "cde"]
  expect wrapped("abc\x07de", 10) == ["abc", "\x07de"]
}

test "by paragraphs, a piece's content leaves out its filling" {
  lines: List<Text> = ["  the rent is\tdue"]
  expect wrap(lines, 0, 10, :paragraphs, 5).map(piece => (piece.content_start, piece.content_end))
    == [(5, 8), (8, 14), (14, 17)]
}
