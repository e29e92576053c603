// The viewer's state, and what the user can do to it. This module knows nothing about the terminal.
part stepping, following

import ./comparison { Comparison }
import ./document { Side }
import ./layout { Layout, ScreenRow, clause_at_is_nearest, the_last_piece_begun_holds }
import ./overview {
  Cell, cell_of, first_screen_row_of, marks_every_change, marks_only_changes, summarize,
}
import ./wrapping { Piece, Width }

pub type Height = Size where it >= 1

// The panes of a window of 8 rows, without its headings and status line.
const min_height_to_pin = 6

// Why the last key did nothing.
pub table Notice  | message: Str {
  no_change_below | "No more changes below"
  no_change_above | "No more changes above"
  no_move         | "No move is on the screen"
}

// What's on the screen, in one layout.
data Place { top: Size, selected: Size? }

// The state is copied for each key, so whatever is large is frozen.
pub type App {
  pub readonly compared: Frozen<Comparison>,
  pub readonly layout: Frozen<Layout>,
  pub readonly overview: List<Cell>,
  // The panes show `height` screen rows, starting at `top`.
  pub readonly height: Height,
  pub readonly top: Size = 0,
  // The number of the change that was last jumped to, for as long as it's on the screen.
  pub readonly selected: Size? = none,
  pub readonly notice: Notice? = none,
  // Where the last link was followed from, until the panes are scrolled or resized.
  way_back: Place? = none,
  // p has stopped inside a change, so what it has still to show is above.
  is_reading_upward: Bool = false,
  pub is_help_open: Bool = false,
}
  claim @layout.tops.size == @compared.rows.size + 1
  claim @layout.has_both_files(@compared.value)
  claim @layout.is_level(@compared.value)
  claim @layout.keeps_rows_apart(@compared.value)
  claim @layout.continues_each_unit(@compared.value)
  claim @layout.lists_each_clause(@compared.value)
  claim if @selected is some(change) { change < @compared.changes.size }
  claim if @way_back?.selected is some(change) { change < @compared.changes.size }
  claim @overview.size == @height
  claim marks_every_change(@overview, @compared.rows, @layout.screen_rows)
  claim marks_only_changes(@overview, @compared.rows, @layout.screen_rows)

// The panes have a nominal size until the first `resize`.
pub fn App.new(take compared: Comparison) -> App {
  (width, height) = (80, 24)
  wrapped = Layout.new(compared, width)
  cells = summarize(compared.rows, wrapped.screen_rows, height)
  App { compared: Frozen.of(compared), layout: Frozen.of(wrapped), overview: cells, height }
}

// Keeps the same words at the top, unless that would push the selected change off the screen.
pub fn App.resize(edit self, width: Width, height: Height) {
  if width == @layout.width and height == @height { return }
  var top: Int = @top, first_words: Size? = none
  if width != @layout.width {
    rewrapped = Layout.new(@compared.value, width)
    if @top < @layout.screen_rows.size {
      (top, first_words) = (@find_in(rewrapped, @top), @find_in(rewrapped, @clear_top()))
    }

    @layout = Frozen.of(rewrapped)
  }

  @height = height
  @overview = summarize(@compared.rows, @layout.screen_rows, height)

  // The first words that no pin covered stay in view, or else n or p could pass unseen text.
  if first_words is some(at) { top = top.clamp(at + 1 - height, @top_showing(at)) }
  was_selected = @selected
  @scroll_to(top)
  if @selected is none and was_selected is some(change) { @jump_to(change) }

  // A pin may now cover all that's left on the screen of the selected change.
  if @selected is some(change) and @end_of(change) <= @clear_top() { @scroll_by(-1) }
}

// Returns the screen row of `rewrapped` that has the start of this one's text. If the panes
// disagree, it's better to show some text twice than to pass over any.
fn App.find_in(self, rewrapped: Layout, at: Size) -> Size {
  screen_row = @layout.screen_rows[at]
  var places = rewrapped.find_again(screen_row)
  if @is_reading_upward { places.append(rewrapped.find_ends_above(screen_row)) }
  (if @is_reading_upward { places.max() } else { places.min() })
    else panic("a screen row is never all padding")
}

// Compares by paragraphs in place of lines, or the other way round.
pub fn App.switch_mode(edit self) {
  claim @compared.mode() != (old self).compared.mode()
  claim @compared.left.document == (old self).compared.left.document
  claim @compared.right.document == (old self).compared.right.document
  claim @selected is none and @way_back is none

  // The same words stay on the top row, as far as the text's end allows.
  claim if (old self).layout.screen_rows.get(old @top) is some(first) {
    any at in @top..@bottom() {
      keeps_the_words(first, @layout.screen_rows[at])
        and (at == @top or @bottom() == @layout.screen_rows.size)
    }
  }

  switched =
    Comparison.new(@compared.left.document, @compared.right.document, @compared.mode().other())
  wrapped = Layout.new(switched, @layout.width)
  var top: Size = 0
  if @layout.screen_rows.get(@top) is some(first) {
    top = wrapped.screen_rows.find_where(each => first.begins_like(each))
      else panic("a line wraps the same either way")
  }

  cells = summarize(switched.rows, wrapped.screen_rows, @height)
  self = App {
    compared: Frozen.of(switched),
    layout: Frozen.of(wrapped),
    overview: cells,
    height: @height,
  }

  @scroll_to(top)
}

// The screen row after the last one that's shown.
pub fn App.bottom(self) -> Size { min(@top + @height, @layout.screen_rows.size) }

pub fn App.visible_rows(self) -> [ScreenRow] { @layout.screen_rows[@top..@bottom()] }

// Returns the first row of the clause that's pinned over this pane's top row.
pub fn App.pinned(self, side: Side) -> Piece? {
  // It's the nearest clause above, from this pane's own file.
  claim if result is some(piece) {
    any start in 0..@top {
      @starts_clause(side, start)
        and @layout.screen_rows[start].piece(side) == piece
        and every below in start + 1..=@top { not @starts_clause(side, below) }
    }
  }

  // The headings and the status line take two of the window's rows.
  claim (result is none)
    == (@height + 2 < 8
      or @starts_clause(side, @top)
      or every above in 0..@top { not @starts_clause(side, above) })

  proof clause_at_is_nearest(@layout.value, @compared.value, side, @top)
  @pinned_over(side, @top)
}

// The same, if `top` were the top row.
fn App.pinned_over(self, side: Side, top: Int) -> Piece? {
  if @height < min_height_to_pin { return none }
  start = try @layout.clause_at(side, top)
  if start < top { @layout.screen_rows[start].piece(side) } else { none }
}

// If this screen row were on top, a pin would cover text of it, and not just padding.
fn App.would_cover(self, top: Int) -> Bool {
  screen_row = @layout.screen_rows.get(top) else return false
  Side.all.any(side => screen_row.piece(side) is not none and @pinned_over(side, top) is not none)
}

// The first screen row whose text is all on the screen.
pub fn App.clear_top(self) -> Size {
  claim result == if @hides_text(:left) or @hides_text(:right) { @top + 1 } else { @top }

  if @would_cover(@top) { @top + 1 } else { @top }
}

// Returns the `top` that puts this screen row as high as it can go without being covered.
fn App.top_showing(self, screen_row: Int) -> Int {
  if @would_cover(screen_row) { screen_row - 1 } else { screen_row }
}

pub fn App.scroll_by(edit self, rows: Int) { @scroll_to(@top + rows) }

pub fn App.page_down(edit self) {
  // It skips no row, and goes on until the text's end.
  claim @clear_top() <= old @bottom()
  claim @top > old @top or @bottom() == @layout.screen_rows.size

  @scroll_to(@top_showing(@top + @height))
}

pub fn App.page_up(edit self) {
  claim @bottom() >= min(old @clear_top(), @layout.screen_rows.size)
  claim @top < old @top or @top == 0

  @scroll_to(@clear_top() - @height)
}

// This and `go_to_end` drop the selection, so that n or p then visits every change.
pub fn App.go_to_start(edit self) {
  claim @selected is none and @top == 0

  @selected = none
  @scroll_to(0)
}

pub fn App.go_to_end(edit self) {
  claim @selected is none and @bottom() == @layout.screen_rows.size

  @selected = none
  @scroll_to(@layout.screen_rows.size)
}

// Stops at either end of the text.
pub fn App.scroll_to(edit self, top: Int) {
  @top = top.clamp(0, max(@layout.screen_rows.size - @height, 0))
  @notice = none
  @way_back = none
  if @selected is some(change) and not @changes_ended(@top) <= change < @changes_begun(@bottom()) {
    @selected = none
  }
}

// The screen row on which a change begins.
fn App.start_of(self, change: Size) -> Size { @layout.tops[@compared.changes[change].start] }

// The screen row after a change's last.
fn App.end_of(self, change: Size) -> Size { @layout.tops[@compared.changes[change].end] }

// Counts the changes that end above this screen row.
fn App.changes_ended(self, edge: Size) -> Size {
  @compared.changes.partition_point(change => @layout.tops[change.end] <= edge)
}

// Counts the changes that begin above this screen row.
fn App.changes_begun(self, edge: Size) -> Size {
  @compared.changes.partition_point(change => @layout.tops[change.start] < edge)
}

// Goes to the first change that begins in this cell of the overview, or else to the cell's start.
pub fn App.go_to_cell(edit self, cell: Size) {
  start = first_screen_row_of(cell, @layout.screen_rows.size, @height)
  end = first_screen_row_of(cell + 1, @layout.screen_rows.size, @height)
  first = @compared.changes.find_where(change => start <= @layout.tops[change.start] < end)
  if first is some(change) { @jump_to(change) } else { @scroll_to(@top_showing(start)) }
}

pub fn App.is_cell_in_view(self, cell: Size) -> Bool {
  total = @layout.screen_rows.size
  total > 0 and cell_of(@top, total, @height) <= cell <= cell_of(@bottom() - 1, total, @height)
}

pub fn App.is_selected(self, row: Size) -> Bool {
  change = @compared.changes[@selected else return false]
  change.start <= row < change.end
}

spec fn App.starts_clause(self, side: Side, at: Int) -> Bool {
  @layout.screen_rows.get(at) is some(screen_row)
    and screen_row.starts_clause(side, @compared.document(side).lines)
}

spec fn App.hides_text(self, side: Side) -> Bool {
  @pinned(side) is not none and @layout.screen_rows.get(@top)?.piece(side) is not none
}

// The left pane's line counts if the first row has one, and otherwise the right pane's.
spec fn keeps_the_words(before: ScreenRow, after: ScreenRow) -> Bool {
  if before.left is some(piece) {
    after.left?.line == piece.line and after.left?.start == piece.start
  } else {
    before.right is some(piece)
      and after.right?.line == piece.line
      and after.right?.start == piece.start
  }
}
