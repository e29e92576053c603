import ./helpers { compare }

test "the side that wraps less is padded, so that the next lines are level" {
  compared = compare(["rent is due", "end"], ["rent is due every single week", "end"])
  narrow = Layout.new(compared, 12)
  expect narrow.tops == [0, 3, 4]
  expect narrow.screen_rows.map(each => each.left?.line) == [0, none, none, 1]
  expect narrow.screen_rows.map(each => each.right?.line) == [0, 0, 0, 1]
  expect Layout.new(compared, 40).tops == [0, 1, 2]
}
