// Draws the two panes, with their headings and margins.
import unicode
import extra/tui { Color, Frame, Style }
import ./app { App }
import ./comparison { Comparison }
import ./document { Document, Side }
import ./geometry { Geometry, heading_rows }
import ./glyphs { first_glyph }
import ./rows { Kind }
import ./wrapping { Piece }

const muted = Style { dim: true }

// The marks tell the kinds apart where there's no color.
table mark(kind: Kind, side: Side) -> Str {
  :same      | _      => " "
  :edited    | _      => "~"
  :unmatched | :left  => "-"
  :unmatched | :right => "+"
}

table color(kind: Kind, side: Side) -> Color {
  :same                 | _      => :usual
  :edited or :unmatched | :left  => :red
  :edited or :unmatched | :right => :green
}

pub fn draw(edit frame: Frame, state: App, shape: Geometry) {
  for row in 0..heading_rows + shape.height { frame.put(shape.pane_width(), row, "│", muted) }
  for side in Side.all {
    column = shape.pane_column(side)
    title = heading(state.compared.document(side), shape.pane_width())
    frame.put(column, 0, title, Style { reverse: true })
    for at, screen_row in state.visible_rows() {
      kind = state.compared.rows[screen_row.row].kind
      if screen_row.piece(side) is some(piece) {
        number = if piece.start == 0 { "{piece.line + 1}" } else { "" }
        frame.put(column, heading_rows + at, number.pad_start(shape.number_width), muted)
        frame.append(" {mark(kind, side)} ", Style { color: color(kind, side), bold: true })
        append_piece(edit frame, state.compared.value, side, piece, kind)
      }
    }
  }
}

// A long path loses its start, since the end is what tells two versions apart.
fn heading(file: Document, width: Size) -> Text {
  labels = file.remarks.map(remark => remark.label).join(", ")
  remarks = if labels.is_empty() { "" } else { " [{labels}]" }
  name = unicode.truncate_start(file.name, max(width - remarks.size - 1, width / 3))
  unicode.fit(" {name}{remarks}", width)
}

fn append_piece(edit frame: Frame, compared: Comparison, side: Side, piece: Piece, kind: Kind) {
  line = compared.document(side).lines[piece.line]
  var at = piece.start, column: Size = 0
  while at < piece.end {
    glyph = first_glyph(line[at..], column)
    is_altered = compared.highlights.is_altered(side, piece.line, at, at + glyph.size)
    style = Style { ..text_style(kind, side, is_altered), underline: glyph.form is :code }
    frame.append(glyph.shown(line[at..]), style)
    at += glyph.size
    column += glyph.width
  }
}

// An edited line is plain apart from its altered words, so that they stand out.
fn text_style(kind: Kind, side: Side, is_altered: Bool) -> Style {
  if is_altered { return Style { color: color(:edited, side), reverse: true } }
  Style { color: if kind is :edited { :usual } else { color(kind, side) } }
}
