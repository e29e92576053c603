// Reads a drawn screen cell by cell, for tests that compare it with the files. It has its own idea
// of how text looks, and doesn't ask the layout or the highlights.
import unicode
import extra/tui { Run, Style }
import ./document { Side }
import ./units { Mode }
import ./viewer { Viewer }

// The second column of a wide character has no text.
pub data Cell { text: Text, is_reversed: Bool = false, is_pinned: Bool = false }

// One pane's part of a row. Padding has no number, mark or text.
pub data PaneRow { number: Int?, is_moved: Bool, mark: Text, cells: List<Cell> }

pub fn PaneRow.is_padding(self) -> Bool {
  @number is none and not @is_moved and @mark == "" and @cells == blanks(@cells.size)
}

pub fn PaneRow.is_pinned(self) -> Bool { @cells.all(cell => cell.is_pinned) }

pub data DrawnRow { left: PaneRow, right: PaneRow, label: Text?, is_selected: Bool, strip: Text }

pub fn DrawnRow.pane(self, side: Side) -> read PaneRow {
  if side is :left { @left } else { @right }
}

pub fn DrawnRow.begins_a_line(self) -> Bool {
  @left.number is not none or @right.number is not none
}

fn text_of(cells: [Cell]) -> Text { cells.map(cell => cell.text[..]).join("") }

fn blanks(count: Size) -> List<Cell> { List.filled(count, Cell { text: " " }) }

fn cells_of(runs: [Run], columns: Size) -> List<Cell> {
  var cells = List<Cell>()
  for run in runs {
    is_pinned = run.style == Style { dim: true, underline: true }
    for text in unicode.graphemes(run.text) {
      cells.push(Cell { text, is_reversed: run.style.reverse, is_pinned })
      for _ in 1..unicode.display_width(text) {
        cells.push(Cell { text: "", is_reversed: run.style.reverse, is_pinned })
      }
    }
  }

  cells + blanks(columns - cells.size)
}

// Returns the rows between the headings and the status line.
pub fn drawn_rows(edit viewer: Viewer) -> List<DrawnRow> {
  (shape, frame) = (viewer.shape(), viewer.frame())
  frame.runs()[1..frame.rows - 1].map(runs => {
    cells = cells_of(runs, frame.columns)
    var label: Text? = none
    panes = Side.all.map(side => {
      var own = copy cells[shape.pane_column(side)..][..shape.pane_width()]
      if own[0].is_reversed { (label, own) = (text_of(own).trim(), blanks(own.size)) }
      PaneRow {
        number: text_of(own[..shape.number_width]).trim().to_int(),
        is_moved: own[shape.number_width].text == "║",
        mark: own[shape.number_width + 1].text.trim(),
        cells: own[shape.pane_width() - shape.text_width..],
      }
    })

    DrawnRow {
      left: panes[0],
      right: panes[1],
      label,
      is_selected: cells[shape.pane_width()].text == "█",
      strip: text_of(cells[shape.strip_column()..][..4]),
    }
  })
}

// Returns what's pinned in each pane, with its line number, or "" for nothing.
pub fn pins(edit viewer: Viewer) -> List<Text> {
  (shape, frame) = (viewer.shape(), viewer.frame())
  cells = cells_of(frame.runs()[1], frame.columns)
  Side.all.map(side => {
    own = cells[shape.pane_column(side)..][..shape.pane_width()]
    if own.all(cell => cell.is_pinned) { copy text_of(own).trim() } else { "" }
  })
}

// A line that's drawn on the rows `start..end`. `plain` is what isn't highlighted of it.
pub data SeenLine { start: Size, end: Size, is_moved: Bool, mark: Text, plain: Text }

// The whole comparison, as it's drawn in a window that's tall enough for it.
pub data Page { rows: List<DrawnRow>, left: List<SeenLine>, right: List<SeenLine> }

// The test fails unless each pane is exactly its file, with nothing else but padding.
pub fn read_page(original: [Text], revised: [Text], columns: Int, mode: Mode = :lines) -> Page {
  var viewer = Viewer.new(original, revised, (columns, 3), mode)
  viewer.session.resize((columns, viewer.state.layout.screen_rows.size + 3))
  rows = drawn_rows(edit viewer)
  (left, right) = (read_pane(rows, :left, original), read_pane(rows, :right, revised))
  Page { rows: rows[..max(left.last()?.end else 0, right.last()?.end else 0)], left, right }
}

fn read_pane(rows: [DrawnRow], side: Side, lines: [Text]) -> List<SeenLine> {
  var seen = List<SeenLine>(), at: Size = 0
  while at < rows.size {
    first = rows[at].pane(side)
    if first.number is none {
      expect first.is_padding()
      at += 1
      continue
    }

    expect first.number == seen.size + 1
    start = at
    var plain = "", rest = read_row(first.cells, lines[seen.size], edit plain)
    at += 1
    while not rest.is_empty() {
      next = rows[at].pane(side)
      expect next.number is none and next.mark == first.mark and next.is_moved == first.is_moved
      unread = read_row(next.cells, rest, edit plain)
      expect unread.size < rest.size
      rest = unread
      at += 1
    }

    seen.push(SeenLine { start, end: at, is_moved: first.is_moved, mark: first.mark, plain })
  }

  expect seen.size == lines.size
  seen
}

// Reads as much of `text` as the cells show, and returns the rest. A space at the end of a row
// looks like padding, so it counts as shown if there's a cell for it.
fn read_row(cells: [Cell], text: Str, edit plain: Text) -> Text {
  var column: Size = 0, size: Size = 0
  for grapheme in unicode.graphemes(text) {
    look: Text = match grapheme {
      "\t" => " ".repeat(4 - column % 4)
      "\x1b" => "<U+001B>"
      "\u{200b}" => "<U+200B>"
      else => grapheme
    }

    end = column + unicode.display_width(look)
    if end > cells.size or text_of(cells[column..end]) != look { break }
    if not cells[column].is_reversed { plain.add(grapheme) }
    (column, size) = (end, size + grapheme.size)
  }

  expect cells[column..] == blanks(cells.size - column)
  text[size..]
}

pub fn Page.lines(self, side: Side) -> [SeenLine] {
  if side is :left { @left } else { @right }
}

// Returns the label of the move that this row is part of, if there is one.
pub fn Page.label_over(self, row: Size) -> Text? {
  if not @rows[row].left.is_moved and not @rows[row].right.is_moved { return none }
  @rows[..row + 1].filter_map(each => each.label).last()
}

// Lines that are matched in place begin on the same row, and differ only in their highlights.
pub fn Page.expect_matches_level(self) {
  matched = [@left[..], @right[..]].map(lines => {
    lines
      .filter(line => not line.is_moved and line.mark is "" | "~")
      .map(line => (line.start, copy line.mark, copy line.plain))
  })

  expect matched[0] == matched[1]
}
