// What the screen shows, and what each key does.
import extra/term_ui as ui
import extra/tui
import ./app { App }
import ./document { Document }

// This runs several times for each key, so a key's effect belongs inside its handler.
pub fn show(edit app: App) {
  ui.row(height: :fill, gap: 1, () => {
    pane(app.left.value)
    pane(app.right.value)
  })

  if ui.is_pressed(:char('q'), help: "quit") { ui.quit() }
  ui.key_help()
}

fn pane(file: Document) {
  ui.canvas((edit frame) => {
    frame.put(0, 0, file.name, tui.Style { reverse: true })
    for row, line in file.lines.first_items(frame.rows) {
      frame.put(0, row + 1, line, tui.Style {})
    }
  })
}
