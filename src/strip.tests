import ./generators { Revision, drafts_from }
import ./samples { numbered }
import ./screens { DrawnRow, drawn_rows, read_page }
import ./viewer { Viewer, click_at }

fn strip_after(edit viewer: Viewer, keys: Str) -> List<Text> {
  viewer.session.send_keys(keys)
  viewer.columns(viewer.shape().strip_column(), 80)
}

// The first line is moved to the end, line 451 is edited, and a line is added after line 700.
fn long_viewer() -> Viewer {
  original = numbered("a", 1000)
  var revised = original[1..] + original[..1]
  revised[449].add("!")
  revised.insert(699, "new")
  Viewer.new(original, revised, (80, 7))
}

test "one changed line in a thousand is marked, and so is the part that's in view" {
  var viewer = long_viewer()
  expect strip_after(edit viewer, "") == ["█  ║", "│", "│-+", "│ +", "│  ║"]
  expect strip_after(edit viewer, "nn") == ["│  ║", "│", "█-+", "│ +", "│  ║"]
}

test "a short text's marks are level with its lines" {
  var viewer = Viewer.new(["a", "b", "c"], ["a", "c"], (80, 6))
  expect strip_after(edit viewer, "") == ["█", "█-", "█", "│"]
}

test "a click goes to the change that a mark stands for, or else to that part of the text" {
  var viewer = long_viewer()
  expect viewer.press(click_at(78, 3))[1].contains("a451!")
  expect strip_after(edit viewer, click_at(78, 2))[..3] == ["│  ║", "█", "│-+"]
}

type Columns = Int where 35 <= it <= 60
type Height = Int where 1 <= it <= 40

// The lanes that a part of the text calls for, going by the margins where its lines begin.
fn lanes_for(first_rows: [DrawnRow]) -> Text {
  left = if first_rows.any(row => row.left.mark != "") { "-" } else { " " }
  right = if first_rows.any(row => row.right.mark != "") { "+" } else { " " }
  moves = if first_rows.any(row => row.left.is_moved or row.right.is_moved) { "║" } else { " " }
  "{left}{right}{moves}"
}

test "as drawn, the strip marks just the parts that have changes, and a click shows one" (
  choices: [u8; 20],
  revisions: [Revision; 4],
  columns: Columns,
  height: Height,
  scrolled: u8,
) {
  (original, revised) = drafts_from(choices, revisions)
  page = read_page(original, revised, columns)
  total = page.rows.size
  first_rows = List.filled_by(total, at => {
    page.rows[..at + 1].last_where(row => row.begins_a_line()) else panic("no line begins above")
  })

  var viewer = Viewer.new(original, revised, (columns, height + 2))
  viewer.state.scroll_to(scrolled % total)
  top = viewer.state.top
  for cell, drawn in drawn_rows(edit viewer) {
    part = List.filled_by(total, at => at).filter(at => at * height / max(total, height) == cell)
    thumb = if part.any(at => top <= at < top + height) { "█" } else { "│" }
    lanes = lanes_for(part.map(at => first_rows[at]))
    expect drawn.strip == "{thumb}{lanes}"
    if lanes.is_blank() { continue }

    viewer.session.send_keys(click_at(columns - 1, cell + 1))
    _ = viewer.frame()
    shown = part.filter(at => viewer.state.top <= at < viewer.state.top + height)
    expect not lanes_for(shown.map(at => first_rows[at])).is_blank()
  }
}
