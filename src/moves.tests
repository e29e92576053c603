import ./samples { numbered }

test "a move can't start on another's line, or grow over one" {
  lines = numbered("a", 9)
  drafts = Drafts.new(lines, lines)
  var moved = Moves.new(drafts)
  expect moved.start(drafts, Pair { left: 2, right: 5 }) == 0
  expect moved.grow(0, Pair { left: 0, right: 4 })
  expect moved.start(drafts, Pair { left: 1, right: 0 }) is none
  expect moved.start(drafts, Pair { left: 6, right: 2 }) == 1
  expect not moved.grow(1, Pair { left: 8, right: 6 })
  expect moved.left.move_of_unit == [0, 0, 0, none, none, none, 1, none, none]
  expect moved.right.move_of_unit == [none, none, 1, none, 0, 0, none, none, none]
}

test "a blank or very common line can't start a move" {
  lines: List<Text> = ["", "Yes", "Yes", "Yes", "Yes"]
  drafts = Drafts.new(lines, lines)
  var moved = Moves.new(drafts)
  expect moved.start(drafts, Pair { left: 0, right: 0 }) is none
  expect moved.start(drafts, Pair { left: 1, right: 4 }) is none
}
