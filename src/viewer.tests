// Types into the view, and reads back what it shows.
import extra/term_ui as ui
import extra/tui { Frame, Run }
import ./app { App }
import ./geometry { Geometry }
import ./helpers { compare }
import ./samples { clauses, numbered, paragraph }
import ./units { Mode }
import ./view

// Runs the view with no terminal.
pub data Viewer { state: App, session: ui.Session }

pub fn Viewer.new(left: [Text], right: [Text], size: (Int, Int), mode: Mode = :lines) -> Viewer {
  var viewer = Viewer { state: App.new(compare(left, right, mode)), session: ui.Session.new(size) }
  _ = viewer.frame()
  viewer
}

pub fn Viewer.frame(edit self) -> Frame {
  @session.render((edit provider) => with ui.View = edit provider { view.show(edit @state) })
}

// Types the keys, and returns the rows of the panes.
pub fn Viewer.press(edit self, keys: Str) -> List<Text> {
  @session.send_keys(keys)
  @columns(0, @shape().strip_column())
}

pub fn Viewer.shape(edit self) -> Geometry {
  frame = @frame()
  Geometry.of_screen(frame.columns, frame.rows, @state.compared.value) else panic("it's too small")
}

// Returns these columns of each row between the headings and the status line.
pub fn Viewer.columns(edit self, start: Size, end: Size) -> List<Text> {
  frame = @frame()
  frame.text().lines()[1..frame.rows - 1].map(line => {
    var part = Frame.new((end - start, 1))
    part.put(-start, 0, line, tui.Style {})
    copy part.text().trim_suffix("\n")
  })
}

// Returns what's red or green on each row of the panes.
fn Viewer.colored_runs(edit self) -> List<List<Run>> {
  frame = @frame()
  var panes = Frame.new((@shape().strip_column(), frame.rows))
  panes.put_frame(0, 0, frame)
  panes.runs()[1..frame.rows - 1].map(row => row.filter(run => run.style.color is :red | :green))
}

pub fn Viewer.highlighted_words(edit self) -> List<Text> {
  @colored_runs().flat_map(row => row.filter(run => run.style.reverse)).map(run => run.text)
}

// Says whether each row of the panes is drawn with a highlight, or marked as removed or added.
pub fn Viewer.rows_look_altered(edit self) -> List<Bool> {
  @colored_runs().map(row => row.any(run => run.style.reverse or run.text.trim() is "-" | "+"))
}

// Types the keys, and returns the message on the status line.
pub fn Viewer.status_after(edit self, keys: Str) -> Text {
  @session.send_keys(keys)
  frame = @frame()
  frame.text().lines()[frame.rows - 1].cut_text("  ").0.trim()
}

// The column and the row count from 0.
pub fn click_at(column: Int, row: Int) -> Text { "\x1b[<0;{column + 1};{row + 1}M" }

// Presses the key until there are no more changes, and returns all that it brought onto the screen.
pub fn shown_by_repeating(edit viewer: Viewer, key: Str) -> Text {
  var shown = ""
  for _ in 0..100 {
    if viewer.status_after(key).starts_with("No more changes") { return shown }
    shown.add(viewer.press("").join("\n"))
  }

  panic("the key never said that there are no more")
}

pub fn by_paragraphs(left: [Text], right: [Text], size: (Int, Int) = (120, 24)) -> Viewer {
  Viewer.new(left, right, size, :paragraphs)
}

// Lines 1, 31, 34 and 100 are edited.
pub fn viewer_with_four_edits() -> Viewer {
  var revised = numbered("a", 100)
  for line in [0, 30, 33, 99] { revised[line].add("!") }
  Viewer.new(numbered("a", 100), revised, (80, 14))
}

// Three lines went from after line 30 to after line 90.
pub fn viewer_with_a_move() -> Viewer {
  (start, middle, end) = (numbered("a", 30), numbered("b", 60), numbered("c", 30))
  passage = numbered("moved", 3)
  Viewer.new(start + passage + middle + end, start + middle + passage + end, (80, 14))
}

pub fn viewer_with_a_moved_paragraph() -> Viewer {
  revised = paragraph(200).replace("word180", "never")
  Viewer.new([paragraph(200)] + clauses(100), clauses(100) + [revised], (80, 24))
}
