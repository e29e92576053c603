fn paragraphs_of(lines: [Text]) -> Units {
  Units.new(Document { name: "a", lines, remarks: [] }, :paragraphs)
}

test "a paragraph is a run of lines that aren't blank, and each blank line stands by itself" {
  units = paragraphs_of(["", "Rent", "- is due", " \t", "", "End"])
  expect units.texts() == ["", "Rent - is due", "", "", "End"]
  expect [0, 1, 2, 3, 4, 5].map(unit => units.first_line(unit)) == [0, 1, 3, 4, 5, 6]
  expect units.lines_of(1) == ["Rent", "- is due"]
  expect paragraphs_of([]).texts().is_empty()
}

test "by lines, each line is a unit, just as it is" {
  units = Units.new(Document.new("a", " Rent\nis  due\n \n"), :lines)
  expect units.texts() == [" Rent", "is  due", " "] and units.lines_of(1) == ["is  due"]
}

test "a line that has only white space is blank, as it is by lines" {
  blank: Text = each("\u{a0}", "\x0c", "\u{3000} ")
  expect paragraphs_of(["a", blank, "b"]).texts() == ["a", "", "b"]
}

test "only spaces, tabs and line breaks are filling" {
  expect paragraphs_of(["\t Rent \t is ", "  due "]).texts() == ["Rent is due"]
  other = each("\u{a0}", "\u{3000}", "\x0c", "\x0b", "\r")
  expect paragraphs_of(["{other}a{other}", "b"]).texts() == ["{other}a{other} b"]
}

test "a paragraph's text is its words, with one space between each two" (parts: List<Text>) {
  lines = parts.map(part => "{part} x\t{part}")
  words = lines.join(" ").split_in(ascii_set(" \t")).map(word => copy word)
  expect without_filling(lines) == words.filter(word => word != "").join(" ")
}
