// The whole comparison, squeezed into one cell for each row of the panes.
import ./layout { ScreenRow }
import ./rows { Row }

// Each of these has its own column in the strip, so that one kind of change never hides another.
pub data Cell {
  is_left_changed: Bool = false,
  is_right_changed: Bool = false,
  has_move: Bool = false,
}

pub fn summarize(all_rows: [Row], screen_rows: [ScreenRow], height: Size) -> List<Cell> {
  require height > 0
  claim result.size == height and marks_every_change(result, all_rows, screen_rows)
  claim marks_only_changes(result, all_rows, screen_rows)

  var cells = List.filled(height, Cell {})
  for at, screen_row in screen_rows {
    invariant every done in 0..at {
      marks(cells[cell_of(done, screen_rows.size, height)], all_rows[screen_rows[done].row])
    }

    row = all_rows[screen_row.row]
    edit cell = cells[cell_of(at, screen_rows.size, height)]
    if row.kind.is_altered and row.left is not none { cell.is_left_changed = true }
    if row.kind.is_altered and row.right is not none { cell.is_right_changed = true }
    if row.link is not none { cell.has_move = true }
  }

  cells
}

// A text that fits on the screen isn't stretched, so each mark is level with its line.
pub fn cell_of(screen_row: Size, total: Size, height: Size) -> Size {
  screen_row * height / max(total, height)
}

pub fn first_screen_row_of(cell: Size, total: Size, height: Size) -> Size {
  (cell * max(total, height)).ceil_div(height)
}

// However long the text is, no change is too small to be marked.
pub spec fn marks_every_change(cells: [Cell], all_rows: [Row], screen_rows: [ScreenRow]) -> Bool {
  every at, screen_row in screen_rows {
    cells.get(at * cells.size / max(screen_rows.size, cells.size)) is some(cell)
      and all_rows.get(screen_row.row) is some(row)
      and marks(cell, row)
  }
}

spec fn marks(cell: Cell, row: Row) -> Bool {
  (row.link is none or cell.has_move)
    and (row.kind is :same | :refilled or row.left is none or cell.is_left_changed)
    and (row.kind is :same | :refilled or row.right is none or cell.is_right_changed)
}

// Each mark stands for a change of its own kind, in its own part of the text.
pub spec fn marks_only_changes(cells: [Cell], all_rows: [Row], screen_rows: [ScreenRow]) -> Bool {
  opaque
  every number, cell in cells { has_reasons(cell, number, cells.size, all_rows, screen_rows) }
}

spec fn has_reasons(
  cell: Cell,
  number: Int,
  height: Int,
  all_rows: [Row],
  screen_rows: [ScreenRow],
) -> Bool {
  every lane: Lane {
    not is_marked(cell, lane) or any at, screen_row in screen_rows {
      at * height / max(screen_rows.size, height) == number
        and all_rows.get(screen_row.row) is some(row)
        and belongs_in(row, lane)
    }
  }
}

type Lane = left | right | moves

spec fn is_marked(cell: Cell, lane: Lane) -> Bool {
  match lane {
    :left => cell.is_left_changed
    :right => cell.is_right_changed
    :moves => cell.has_move
  }
}

spec fn belongs_in(row: Row, lane: Lane) -> Bool {
  match lane {
    :left => row.kind is :edited | :unmatched and row.left is not none
    :right => row.kind is :edited | :unmatched and row.right is not none
    :moves => row.link is not none
  }
}
