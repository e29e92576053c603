test "blank lines are kept, and line endings aren't part of a line" {
  expect Document.new("a", "one\r\n\n two \n").lines == ["one", "", " two "]
  expect Document.new("a", "").lines.is_empty()
}

test "what the lines don't show is remarked on" {
  expect Document.new("a", "one\ntwo\n").remarks.is_empty()
  expect Document.new("a", "").remarks.is_empty()
  expect Document.new("a", "\u{feff}one\r\n").remarks == [:byte_order_mark, :cr_lf]
  expect Document.new("a", "one\r\ntwo\nthree").remarks == [:mixed_endings, :no_final_newline]
}

test "no byte of a line is lost, even if it isn't UTF-8" (bytes: List<u8>) {
  line = concat(["<", bytes.filter(byte => byte != '\n'), ">"])
  expect system.encode_file_name(Document.new("a", line).lines[0]) == line
}

type Ending = lf | cr_lf

test "a file's lines are what's between its line endings, after any byte-order mark" (
  parts: List<(Text, Ending)>,
  has_mark: Bool,
  is_ended: Bool,
) {
  lines = parts.map(((text, _)) => if text.is_empty() { "" } else { "<{text.replace("\n", "")}>" })
  var file = if has_mark { "\u{feff}" } else { "" }
  for at, line in lines {
    file.add("{line}{if parts[at].1 is :lf { "\n" } else { "\r\n" }}")
  }

  last: List<Text> = if is_ended { [] } else { ["end"] }
  found = Document.new("a", "{file}{last.join("")}").lines
  expect found == (lines + last).map(line => system.decode_file_name(line.bytes))
}
