import ./document { Document }

test "identical lines side by side are the same, even if the search didn't match them" {
  left = Units.new(Document.new("old.txt", "a\nb\nc"), :lines)
  right = Units.new(Document.new("new.txt", "a\nx\nc\nd"), :lines)
  unmoved = Links { left: List.filled(3, none), right: List.filled(4, none) }
  expect arrange(left, right, [], unmoved).map(row => row.kind)
    == [:same, :unmatched, :same, :unmatched]
}
