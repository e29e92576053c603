import ./helpers { compare }
import ./samples { numbered }

fn changes_of(left: [Text], right: [Text]) -> List<(Int, Int)> {
  compare(left, right).changes.map(change => (change.start, change.end))
}

test "changed lines that touch are one change" {
  expect changes_of(["a", "No dogs", "b", "c"], ["a", "No dogs!", "new", "b"]) == [(1, 3), (4, 5)]
  expect changes_of(["a"], ["a"]).is_empty()
}

test "a move is apart from the changes beside it, and so is an edit inside it" {
  body = numbered("clause", 10)
  expect changes_of(
    ["Rules", "No dogs", "Sign", "gone"] + body,
    body + ["Rules", "No dogs!", "Sign"],
  ) == [(0, 1), (1, 3), (3, 4), (14, 15), (15, 17)]
}
