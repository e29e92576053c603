// Draws the line below the panes.
import extra/tui { Frame, Style, display_width }
import ./app { App }
import ./units { Mode }

// From the most useful to the least, since a narrow screen drops the last ones.
fn hints(mode: Mode) -> List<Text> {
  ["? help", "n/p change", "w {mode.other().name}", "Enter follow move", "q quit"]
}

pub fn draw(edit frame: Frame, state: App) {
  row = frame.rows - 1
  remark = if state.compared.mode() is :paragraphs { " (by paragraphs)" } else { "" }
  message = " {describe(state)}{remark}"
  frame.put(0, row, message, Style {
    bold: true,
    color: if state.notice is none { :usual } else { :yellow },
  })

  var shown = ""
  for hint in hints(state.compared.mode()) {
    longer = "{shown}  {hint} "
    if display_width(message) + longer.size > frame.columns { break }
    shown = longer
  }

  frame.put(frame.columns - shown.size, row, shown, Style { dim: true })
}

fn describe(state: App) -> Text {
  if state.notice is some(notice) { return notice.message }
  change_count = state.compared.changes.size
  move_count = state.compared.moves.seeds.size
  if state.selected is some(change) { return "Change {change + 1} of {change_count}" }
  if change_count == 0 {
    return if state.compared.mode() is :lines { "No lines differ" } else { "No words differ" }
  }

  "{change_count.with_noun("change", "changes")}, {move_count.with_noun("move", "moves")}"
}
