// The box that explains the keys and the marks.
import extra/term_ui as ui

const explanation = """
  n, p            next and previous change
  Enter or m      go to the other end of a move
  ↓ ↑ or j k      scroll by a row
  Space, b        scroll by a page (or PgDn, PgUp)
  g, G            start and end (or Home, End)
  w               compare by paragraphs, or by lines
  click           follow a move, or go to a place on the strip
  q               quit

  - removed   + added   ~ edited   ║ moved
  The strip on the right has those marks for the whole text.
  ≈ only refilled: the same words, with other spaces or breaks

  A dim, underlined top row is pinned: it's the start of the
  numbered clause that you're in, in that pane's own file.
  """

// Returns false once the user has closed it.
pub fn show() -> Bool {
  var is_open = true
  ui.dialog("help", "Help (Esc closes)", width: :fixed(66), () => {
    ui.text(explanation)
    if ui.is_pressed(:escape) or ui.is_pressed(:char('?')) or ui.is_pressed(:char('q')) {
      is_open = false
    }
  })

  is_open
}
