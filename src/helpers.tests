// What the tests of several modules share.
import extra/term_ui as ui
import extra/tui { Frame }
import ./app { App }
import ./comparison { Comparison }
import ./document { Document }
import ./view

pub fn compare(left: [Text], right: [Text]) -> Comparison {
  Comparison.new(document_of("old.txt", left), document_of("new.txt", right))
}

fn document_of(name: Str, lines: [Text]) -> Document {
  Document.new(name, lines.map(line => "{line}\n").join(""))
}

// Returns lines that have no word in common.
pub fn numbered(prefix: Str, count: Size) -> List<Text> {
  List.filled_by(count, at => "{prefix}{at + 1}")
}

// Runs the view with no terminal.
pub data Viewer { state: App, session: ui.Session }

pub fn Viewer.new(left: [Text], right: [Text], size: (Int, Int)) -> Viewer {
  var viewer = Viewer { state: App.new(compare(left, right)), session: ui.Session.new(size) }
  _ = viewer.frame()
  viewer
}

pub fn Viewer.frame(edit self) -> Frame {
  @session.render((edit provider) => with ui.View = edit provider { view.show(edit @state) })
}

// Types the keys, and returns the rows between the headings and the status line.
pub fn Viewer.press(edit self, keys: Str) -> List<Text> {
  @session.send_keys(keys)
  frame = @frame()
  frame.text().lines()[1..frame.rows - 1].map(line => copy line)
}

pub fn Viewer.highlighted_words(edit self) -> List<Text> {
  frame = @frame()
  runs = frame.runs()[1..frame.rows - 1].flat_map(row => copy row)
  runs.filter(run => run.style.reverse and run.style.color is :red | :green).map(run => run.text)
}

// Types the keys, and returns the message on the status line.
pub fn Viewer.status_after(edit self, keys: Str) -> Text {
  @session.send_keys(keys)
  frame = @frame()
  frame.text().lines()[frame.rows - 1].cut_text("  ").0.trim()
}
