import ./helpers { Viewer, click_at, numbered }

fn strip_after(edit viewer: Viewer, keys: Str) -> List<Text> {
  viewer.session.send_keys(keys)
  viewer.columns(viewer.shape().strip_column(), 80)
}

// The first line is moved to the end, line 451 is edited, and a line is added after line 700.
fn long_viewer() -> Viewer {
  original = numbered("a", 1000)
  var revised = original[1..] + original[..1]
  revised[449].add("!")
  revised.insert(699, "new")
  Viewer.new(original, revised, (80, 7))
}

test "one changed line in a thousand is marked, and so is the part that's in view" {
  var viewer = long_viewer()
  expect strip_after(edit viewer, "") == ["█  ║", "│", "│-+", "│ +", "│  ║"]
  expect strip_after(edit viewer, "nn") == ["│  ║", "│", "█-+", "│ +", "│  ║"]
}

test "a short text's marks are level with its lines" {
  var viewer = Viewer.new(["a", "b", "c"], ["a", "c"], (80, 6))
  expect strip_after(edit viewer, "") == ["█", "█-", "█", "│"]
}

test "a click goes to the change that a mark stands for, or else to that part of the text" {
  var viewer = long_viewer()
  expect viewer.press(click_at(78, 3))[1].contains("a451!")
  expect strip_after(edit viewer, click_at(78, 2))[..3] == ["│  ║", "█", "│-+"]
}
