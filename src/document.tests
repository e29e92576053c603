test "blank lines are kept, and line endings aren't part of a line" {
  expect Document.new("a", "one\r\n\n two \n").lines == ["one", "", " two "]
  expect Document.new("a", "").lines.is_empty()
}

test "what the lines don't show is remarked on" {
  expect Document.new("a", "one\ntwo\n").remarks.is_empty()
  expect Document.new("a", "").remarks.is_empty()
  expect Document.new("a", "\u{feff}one\r\n").remarks == [:byte_order_mark, :cr_lf]
  expect Document.new("a", "one\r\ntwo\nthree").remarks == [:mixed_endings, :no_final_newline]
}

test "no byte of a line is lost, even if it isn't UTF-8" (bytes: List<u8>) {
  line = concat(["<", bytes.filter(byte => byte != '\n'), ">"])
  expect system.encode_file_name(Document.new("a", line).lines[0]) == line
}
