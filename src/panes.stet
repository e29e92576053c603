// Draws the two panes, with their headings and margins.
import printf
import unicode
import extra/tui { Color, Frame, Style }
import ./app { App }
import ./comparison { Comparison }
import ./document { Document, Side }
import ./geometry { Geometry, heading_rows }
import ./glyphs { Glyph, first_glyph }
import ./links { Link }
import ./rows { Kind, Row }
import ./wrapping { Piece }

const muted = Style { dim: true }
const selected = Style { color: :yellow, bold: true }
const pinned = Style { dim: true, underline: true }
pub const move_color = Color.cyan

// The marks tell the kinds apart where there's no color.
table mark(kind: Kind, side: Side) -> Str {
  :same      | _      => " "
  :refilled  | _      => "≈"
  :edited    | _      => "~"
  :unmatched | :left  => "-"
  :unmatched | :right => "+"
}

pub table color(kind: Kind, side: Side) -> Color {
  :same or :refilled    | _      => :usual
  :edited or :unmatched | :left  => :red
  :edited or :unmatched | :right => :green
}

fn mark_style(kind: Kind, side: Side) -> Style {
  if kind is :refilled { muted } else { Style { color: color(kind, side), bold: true } }
}

pub fn draw(edit frame: Frame, state: App, shape: Geometry) {
  for row in 0..heading_rows + shape.height { frame.put(shape.pane_width(), row, "│", muted) }
  for side in Side.all {
    column = shape.pane_column(side)
    title = heading(state.compared.document(side), shape.pane_width())
    frame.put(column, 0, title, Style { reverse: true })
    draw_pane(edit frame, state, shape, side)
  }
}

fn draw_pane(edit frame: Frame, state: App, shape: Geometry, side: Side) {
  column = shape.pane_column(side)
  var labeled_move: Size? = none
  for at, screen_row in state.visible_rows() {
    cover = state.cover(side, at)
    if cover is :pin(clause) {
      draw_pinned(edit frame, state.compared.document(side), shape, column, clause)
      continue
    }

    row = state.compared.rows[screen_row.row]
    is_selected = state.is_selected(screen_row.row)
    if is_selected and cover is :clear {
      frame.put(shape.pane_width(), heading_rows + at, "█", selected)
    }

    if screen_row.piece(side) is some(piece) {
      number = if piece.start == 0 { "{piece.line + 1}" } else { "" }
      number_style = if is_selected { selected } else { muted }
      frame.put(column, heading_rows + at, number.pad_start(shape.number_width), number_style)
      frame.append(if row.link is none { " " } else { "║" }, Style { color: move_color })
      frame.append("{mark(row.kind, side)} ", mark_style(row.kind, side))
      append_piece(edit frame, state.compared.value, side, piece, row)
    } else if row.link is some(link) and labeled_move != link.move and cover is :clear {
      // The label is on the passage's first visible row, so it stays in view during a long move.
      label = unicode.truncate(
        link_label(state.compared.value, screen_row.row, link, side),
        shape.pane_width(),
      )
      frame.put(column, heading_rows + at, label, Style { color: move_color, reverse: true })
      labeled_move = link.move
    }
  }
}

fn draw_pinned(edit frame: Frame, file: Document, shape: Geometry, column: Size, piece: Piece) {
  // The underline runs across the whole pane, however short the text is.
  frame.put(column, heading_rows, " ".repeat(shape.pane_width()), pinned)
  number = "{piece.line + 1}".pad_start(shape.number_width)
  frame.put(column, heading_rows, number.pad_end(shape.pane_width() - shape.text_width), pinned)
  append_glyphs(edit frame, file.lines[piece.line], piece, (_, _) => pinned)
}

// Says where a move's other end is, which is on `side`.
fn link_label(compared: Comparison, row: Size, link: Link, side: Side) -> Text {
  there = compared.moves.ends(side).passages[link.move]
  arrow = if compared.other_end(row) is some(other) and other < row { "↑" } else { "↓" }
  verb = if side is :right { "moved to" } else { "moved from" }
  file = compared.units(side)
  (first, last) = (file.first_line(there.first) + 1, file.first_line(there.last + 1))
  lines = if first == last { "{first}" } else { "{first}-{last}" }
  " {arrow} {verb} {lines} "
}

// A long path loses its start, since the end is what tells two versions apart.
fn heading(file: Document, width: Size) -> Text {
  labels = file.remarks.map(remark => remark.label).join(", ")
  remarks = if labels.is_empty() { "" } else { " [{labels}]" }
  path = printf.replace_control_chars(file.name)
  name = unicode.truncate_start(path, max(width - remarks.size - 1, width / 3))
  unicode.fit(" {name}{remarks}", width)
}

fn append_piece(edit frame: Frame, compared: Comparison, side: Side, piece: Piece, row: Row) {
  var place = piece.content_start
  append_glyphs(edit frame, compared.document(side).lines[piece.line], piece, (glyph, bytes) => {
    size = compared.mode().content_size(bytes)
    is_altered = if size > 0 {
      compared.is_highlighted(row, side, place, place + size)
    } else {
      // Filling only joins up two highlighted words on the same row.
      piece.content_start < place < piece.content_end
        and compared.is_highlighted(row, side, place - 1, place)
        and compared.is_highlighted(row, side, place, place + 1)
    }

    place += size
    Style { ..text_style(row, side, is_altered), underline: glyph.form is :code }
  })
}

// Draws a piece of a line. `style_of` is given each glyph in turn, with its bytes.
fn append_glyphs(edit frame: Frame, line: Str, piece: Piece, style_of: fn(Glyph, [u8]) -> Style) {
  var at = piece.start, column: Size = 0
  while at < piece.end {
    glyph = first_glyph(line[at..], column)
    frame.append(glyph.shown(line[at..]), style_of(glyph, line.bytes[at..at + glyph.size]))
    at += glyph.size
    column += glyph.width
  }
}

// An edited line looks unchanged apart from its altered words, so that they stand out.
fn text_style(row: Row, side: Side, is_altered: Bool) -> Style {
  if is_altered { return Style { color: color(:edited, side), reverse: true } }
  if row.kind is :unmatched { return Style { color: color(:unmatched, side) } }
  Style { color: if row.link is none { :usual } else { move_color } }
}
