// Where each part of the screen goes.
import ./app { Height }
import ./comparison { Comparison }
import ./document { Side }
import ./wrapping { Width }

// The headings are above the panes, and the status line is below them.
pub const heading_rows = 1
const status_rows = 1

// A line's number is followed by its mark, with a space on either side.
const mark_columns = 3
const divider_columns = 1
const strip_columns = 4

pub data Geometry { number_width: Size, text_width: Width, height: Height }

// Returns none if the screen is too small to show both panes.
pub fn Geometry.of_screen(columns: Size, rows: Size, compared: Comparison) -> Geometry? {
  number_width = "{max(compared.left.document.lines.size, compared.right.document.lines.size)}".size
  pane_width = (columns - divider_columns - strip_columns) / 2
  text_width = try Width.of(pane_width - number_width - mark_columns)
  height = try Height.of(rows - heading_rows - status_rows)
  Geometry { number_width, text_width, height }
}

pub fn Geometry.pane_width(self) -> Size { @number_width + mark_columns + @text_width }

pub fn Geometry.pane_column(self, side: Side) -> Size {
  match side {
    :left => 0
    :right => @pane_width() + divider_columns
  }
}

// The divider goes with the left pane.
pub fn Geometry.side_at(self, column: Int) -> Side {
  if column < @pane_column(:right) { :left } else { :right }
}

pub fn Geometry.strip_column(self) -> Size { @pane_column(:right) + @pane_width() }
