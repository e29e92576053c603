import ./samples { numbered }
import ./wording { Drafts }

// Lines 1 to 4 on the left became lines 5 to 7 on the right, and line 6 became line 0.
fn two_moves() -> Moves {
  lines = numbered("a", 8)
  drafts = Drafts.new(lines, lines)
  var moves = Moves.new(drafts)
  expect moves.start(drafts, Pair { left: 2, right: 6 }) == 0
  expect moves.grow(0, Pair { left: 1, right: 5 }) and moves.grow(0, Pair { left: 4, right: 7 })
  expect moves.start(drafts, Pair { left: 6, right: 0 }) == 1
  moves
}

test "a line links to its partner, or else the nearest above, or else the passage's start" {
  links = Links.new(two_moves(), [
    Pair { left: 2, right: 6 },
    Pair { left: 4, right: 7 },
    Pair { left: 6, right: 0 },
  ])
  expect links.left.map(link => link?.unit) == [none, 5, 6, 6, 7, none, 0, none]
  expect links.right.map(link => link?.unit) == [6, none, none, none, none, 1, 2, 4]
  expect links.left[1..5].map(link => link?.is_partner) == [false, true, false, true]
}
