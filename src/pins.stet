// Which clause is pinned over each pane's top row, and what that covers.
part of app

// The panes of a window of 8 rows, without its headings and status line.
const min_height_to_pin = 6

// What's over one pane's part of a row.
pub type Cover =
  | clear
  | pin(Piece)
  // The other pane's pin hides this row's text, so a mark or a link here would seem to be the
  // pin's.
  | beside_hidden_text

// Returns the first row of the clause that's pinned over this pane's top row.
pub fn App.pinned(self, side: Side) -> Piece? {
  // It's the nearest clause above, from this pane's own file.
  claim if result is some(piece) {
    any start in 0..@top {
      @starts_clause(side, start)
        and @layout.screen_rows[start].piece(side) == piece
        and every below in start + 1..=@top { not @starts_clause(side, below) }
    }
  }

  // The headings and the status line take two of the window's rows.
  claim (result is none)
    == (@height + 2 < 8
      or @starts_clause(side, @top)
      or every above in 0..@top { not @starts_clause(side, above) })

  proof clause_at_is_nearest(@layout.value, @compared.value, side, @top)
  @pinned_over(side, @top)
}

// The same, if `top` were the top row.
fn App.pinned_over(self, side: Side, top: Int) -> Piece? {
  if @height < min_height_to_pin { return none }
  start = try @layout.clause_at(side, top)
  if start < top { @layout.screen_rows[start].piece(side) } else { none }
}

// If this screen row were on top, a pin would cover text of it, and not just padding.
fn App.would_cover(self, top: Int) -> Bool {
  screen_row = @layout.screen_rows.get(top) else return false
  Side.all.any(side => screen_row.piece(side) is not none and @pinned_over(side, top) is not none)
}

// The first screen row whose text is all on the screen.
pub fn App.clear_top(self) -> Size {
  claim result == if @hides_text(:left) or @hides_text(:right) { @top + 1 } else { @top }

  if @would_cover(@top) { @top + 1 } else { @top }
}

// Says what covers the row that's `offset` rows down this pane. Drawing and clicks both go by this.
pub fn App.cover(self, side: Side, offset: Size) -> Cover {
  if offset > 0 { return :clear }
  if @pinned(side) is some(piece) { return :pin(piece) }
  if @top < @clear_top() { :beside_hidden_text } else { :clear }
}

// Returns the `top` that puts this screen row as high as it can go without being covered.
fn App.top_showing(self, screen_row: Int) -> Int {
  if @would_cover(screen_row) { screen_row - 1 } else { screen_row }
}

spec fn App.starts_clause(self, side: Side, at: Int) -> Bool {
  @layout.screen_rows.get(at) is some(screen_row)
    and screen_row.starts_clause(side, @compared.document(side).lines)
}

spec fn App.hides_text(self, side: Side) -> Bool {
  @pinned(side) is not none and @layout.screen_rows.get(@top)?.piece(side) is not none
}
