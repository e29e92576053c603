// Types into the view, and reads back what it shows.
import extra/term_ui as ui
import extra/tui { Frame, Run }
import ./app { App }
import ./geometry { Geometry }
import ./helpers { compare }
import ./units { Mode }
import ./view

// Runs the view with no terminal.
pub data Viewer { state: App, session: ui.Session }

pub fn Viewer.new(left: [Text], right: [Text], size: (Int, Int), mode: Mode = :lines) -> Viewer {
  var viewer = Viewer { state: App.new(compare(left, right, mode)), session: ui.Session.new(size) }
  _ = viewer.frame()
  viewer
}

pub fn Viewer.frame(edit self) -> Frame {
  @session.render((edit provider) => with ui.View = edit provider { view.show(edit @state) })
}

// Types the keys, and returns the rows of the panes.
pub fn Viewer.press(edit self, keys: Str) -> List<Text> {
  @session.send_keys(keys)
  @columns(0, @shape().strip_column())
}

pub fn Viewer.shape(edit self) -> Geometry {
  frame = @frame()
  Geometry.of_screen(frame.columns, frame.rows, @state.compared.value) else panic("it's too small")
}

// Returns these columns of each row between the headings and the status line.
pub fn Viewer.columns(edit self, start: Size, end: Size) -> List<Text> {
  frame = @frame()
  frame.text().lines()[1..frame.rows - 1].map(line => {
    var part = Frame.new((end - start, 1))
    part.put(-start, 0, line, tui.Style {})
    copy part.text().trim_suffix("\n")
  })
}

// Returns what's red or green on each row of the panes.
fn Viewer.colored_runs(edit self) -> List<List<Run>> {
  frame = @frame()
  var panes = Frame.new((@shape().strip_column(), frame.rows))
  panes.put_frame(0, 0, frame)
  panes.runs()[1..frame.rows - 1].map(row => row.filter(run => run.style.color is :red | :green))
}

pub fn Viewer.highlighted_words(edit self) -> List<Text> {
  @colored_runs().flat_map(row => row.filter(run => run.style.reverse)).map(run => run.text)
}

// Says whether each row of the panes is drawn with a highlight, or marked as removed or added.
pub fn Viewer.rows_look_altered(edit self) -> List<Bool> {
  @colored_runs().map(row => row.any(run => run.style.reverse or run.text.trim() is "-" | "+"))
}

// Types the keys, and returns the message on the status line.
pub fn Viewer.status_after(edit self, keys: Str) -> Text {
  @session.send_keys(keys)
  frame = @frame()
  frame.text().lines()[frame.rows - 1].cut_text("  ").0.trim()
}

// The column and the row count from 0.
pub fn click_at(column: Int, row: Int) -> Text { "\x1b[<0;{column + 1};{row + 1}M" }
