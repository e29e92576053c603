test "identical lines side by side are the same, even if the search didn't match them" {
  (left, right): (List<Text>, List<Text>) = (["a", "b", "c"], ["a", "x", "c", "d"])
  unmoved = Links { left: List.filled(3, none), right: List.filled(4, none) }
  expect arrange(left, right, [], unmoved).map(row => row.kind)
    == [:same, :unmatched, :same, :unmatched]
}
