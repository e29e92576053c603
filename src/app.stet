// The viewer's state, and what the user can do to it. This module knows nothing about the terminal.
//
// This file has the state and scrolling. Each part has one more subject, with its claims.
part following, pins, rewrapping, stepping

import ./comparison { Comparison }
import ./document { Side }
import ./layout { Layout, ScreenRow, clause_at_is_nearest, the_last_piece_begun_holds }
import ./overview {
  Cell, cell_of, first_screen_row_of, marks_every_change, marks_only_changes, summarize,
}
import ./wrapping { Piece, Width }

pub type Height = Size where it >= 1

// Why the last key did nothing.
pub table Notice  | message: Str {
  no_change_below | "No more changes below"
  no_change_above | "No more changes above"
  no_move         | "No move is on the screen"
}

// What's on the screen, in one layout.
data Place { top: Size, selected: Size? }

// The state is copied for each key, so whatever is large is frozen.
pub type App {
  pub readonly compared: Frozen<Comparison>,
  pub readonly layout: Frozen<Layout>,
  pub readonly overview: List<Cell>,
  // The panes show `height` screen rows, starting at `top`.
  pub readonly height: Height,
  pub readonly top: Size = 0,
  // The number of the change that was last jumped to, for as long as it's on the screen.
  pub readonly selected: Size? = none,
  pub readonly notice: Notice? = none,
  // Where the last link was followed from, until the panes are scrolled or resized.
  way_back: Place? = none,
  // p has stopped inside a change, so what it has still to show is above.
  is_reading_upward: Bool = false,
  pub is_help_open: Bool = false,
}
  claim @layout.tops.size == @compared.rows.size + 1
  claim @layout.has_both_files(@compared.value)
  claim @layout.is_level(@compared.value)
  claim @layout.keeps_rows_apart(@compared.value)
  claim @layout.continues_each_unit(@compared.value)
  claim @layout.lists_each_clause(@compared.value)
  claim if @selected is some(change) { change < @compared.changes.size }
  claim if @way_back?.selected is some(change) { change < @compared.changes.size }
  claim @overview.size == @height
  claim marks_every_change(@overview, @compared.rows, @layout.screen_rows)
  claim marks_only_changes(@overview, @compared.rows, @layout.screen_rows)

// The panes have a nominal size until the first `resize`.
pub fn App.new(take compared: Comparison) -> App {
  (width, height) = (80, 24)
  wrapped = Layout.new(compared, width)
  cells = summarize(compared.rows, wrapped.screen_rows, height)
  App { compared: Frozen.of(compared), layout: Frozen.of(wrapped), overview: cells, height }
}

// The screen row after the last one that's shown.
pub fn App.bottom(self) -> Size { min(@top + @height, @layout.screen_rows.size) }

pub fn App.visible_rows(self) -> [ScreenRow] { @layout.screen_rows[@top..@bottom()] }

pub fn App.scroll_by(edit self, rows: Int) { @scroll_to(@top + rows) }

pub fn App.page_down(edit self) {
  // It skips no row, and goes on until the text's end.
  claim @clear_top() <= old @bottom()
  claim @top > old @top or @bottom() == @layout.screen_rows.size

  @scroll_to(@top_showing(@top + @height))
}

pub fn App.page_up(edit self) {
  claim @bottom() >= min(old @clear_top(), @layout.screen_rows.size)
  claim @top < old @top or @top == 0

  @scroll_to(@clear_top() - @height)
}

// This and `go_to_end` drop the selection, so that n or p then visits every change.
pub fn App.go_to_start(edit self) {
  claim @selected is none and @top == 0

  @selected = none
  @scroll_to(0)
}

pub fn App.go_to_end(edit self) {
  claim @selected is none and @bottom() == @layout.screen_rows.size

  @selected = none
  @scroll_to(@layout.screen_rows.size)
}

// Stops at either end of the text.
pub fn App.scroll_to(edit self, top: Int) {
  @top = top.clamp(0, max(@layout.screen_rows.size - @height, 0))
  @notice = none
  @way_back = none
  if @selected is some(change) and not @changes_ended(@top) <= change < @changes_begun(@bottom()) {
    @selected = none
  }
}

// The screen row on which a change begins.
fn App.start_of(self, change: Size) -> Size { @layout.tops[@compared.changes[change].start] }

// The screen row after a change's last.
fn App.end_of(self, change: Size) -> Size { @layout.tops[@compared.changes[change].end] }

// Counts the changes that end above this screen row.
fn App.changes_ended(self, edge: Size) -> Size {
  @compared.changes.partition_point(change => @layout.tops[change.end] <= edge)
}

// Counts the changes that begin above this screen row.
fn App.changes_begun(self, edge: Size) -> Size {
  @compared.changes.partition_point(change => @layout.tops[change.start] < edge)
}

// Goes to the first change that begins in this cell of the overview, or else to the cell's start.
pub fn App.go_to_cell(edit self, cell: Size) {
  start = first_screen_row_of(cell, @layout.screen_rows.size, @height)
  end = first_screen_row_of(cell + 1, @layout.screen_rows.size, @height)
  first = @compared.changes.find_where(change => start <= @layout.tops[change.start] < end)
  if first is some(change) { @jump_to(change) } else { @scroll_to(@top_showing(start)) }
}

pub fn App.is_cell_in_view(self, cell: Size) -> Bool {
  total = @layout.screen_rows.size
  total > 0 and cell_of(@top, total, @height) <= cell <= cell_of(@bottom() - 1, total, @height)
}

pub fn App.is_selected(self, row: Size) -> Bool {
  change = @compared.changes[@selected else return false]
  change.start <= row < change.end
}
