test "a heading names the file, and what its lines don't show" {
  expect heading(Document.new("a.txt", "one\n"), 10) == " a.txt    "
  expect heading(Document.new("drafts/march/a.txt", "one\r\n"), 20) == " …march/a.txt [CRLF]"
}
