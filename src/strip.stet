// Draws the overview strip at the right edge of the screen.
import extra/tui { Color, Frame, Style }
import ./app { App }
import ./geometry { Geometry, heading_rows }
import ./panes { color, move_color }

pub fn draw(edit frame: Frame, state: App, shape: Geometry) {
  for at, cell in state.overview {
    is_in_view = state.is_cell_in_view(at)
    frame.put(shape.strip_column(), heading_rows + at, if is_in_view { "█" } else { "│" }, Style {
      dim: not is_in_view,
    })

    append_lane(edit frame, cell.is_left_changed, "-", color(:unmatched, :left))
    append_lane(edit frame, cell.is_right_changed, "+", color(:unmatched, :right))
    append_lane(edit frame, cell.has_move, "║", move_color)
  }
}

fn append_lane(edit frame: Frame, is_marked: Bool, mark: Str, lane_color: Color) {
  frame.append(if is_marked { mark } else { " " }, Style { color: lane_color, reverse: is_marked })
}
