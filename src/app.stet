// The viewer's state, and what the user can do to it. This module knows nothing about the terminal.
import ./comparison { Comparison }
import ./document { Side }
import ./layout { Layout, ScreenRow, clause_at_is_nearest, the_last_piece_begun_holds }
import ./overview {
  Cell, cell_of, first_screen_row_of, marks_every_change, marks_only_changes, summarize,
}
import ./wrapping { Piece, Width }

pub type Height = Size where it >= 1

// The panes of a window of 8 rows, without its headings and status line.
const min_height_to_pin = 6

// Why the last key did nothing.
pub table Notice  | message: Str {
  no_change_below | "No more changes below"
  no_change_above | "No more changes above"
  no_move         | "No move is on the screen"
}

// What's on the screen, in one layout.
data Place { top: Size, selected: Size? }

// The state is copied for each key, so whatever is large is frozen.
pub type App {
  pub readonly compared: Frozen<Comparison>,
  pub readonly layout: Frozen<Layout>,
  pub readonly overview: List<Cell>,
  // The panes show `height` screen rows, starting at `top`.
  pub readonly height: Height,
  pub readonly top: Size = 0,
  // The number of the change that was last jumped to, for as long as it's on the screen.
  pub readonly selected: Size? = none,
  pub readonly notice: Notice? = none,
  // Where the last link was followed from, until the panes are scrolled or resized.
  way_back: Place? = none,
  // p has stopped inside a change, so what it has still to show is above.
  is_reading_upward: Bool = false,
  pub is_help_open: Bool = false,
}
  claim @layout.tops.size == @compared.rows.size + 1
  claim @layout.has_both_files(@compared.value)
  claim @layout.is_level(@compared.value)
  claim @layout.keeps_rows_apart(@compared.value)
  claim @layout.continues_each_unit(@compared.value)
  claim @layout.lists_each_clause(@compared.value)
  claim if @selected is some(change) { change < @compared.changes.size }
  claim if @way_back?.selected is some(change) { change < @compared.changes.size }
  claim @overview.size == @height
  claim marks_every_change(@overview, @compared.rows, @layout.screen_rows)
  claim marks_only_changes(@overview, @compared.rows, @layout.screen_rows)

// The panes have a nominal size until the first `resize`.
pub fn App.new(take compared: Comparison) -> App {
  (width, height) = (80, 24)
  wrapped = Layout.new(compared, width)
  cells = summarize(compared.rows, wrapped.screen_rows, height)
  App { compared: Frozen.of(compared), layout: Frozen.of(wrapped), overview: cells, height }
}

// Keeps the same words at the top, unless that would push the selected change off the screen.
pub fn App.resize(edit self, width: Width, height: Height) {
  if width == @layout.width and height == @height { return }
  var top: Int = @top, first_words: Size? = none
  if width != @layout.width {
    rewrapped = Layout.new(@compared.value, width)
    if @top < @layout.screen_rows.size {
      (top, first_words) = (@find_in(rewrapped, @top), @find_in(rewrapped, @clear_top()))
    }

    @layout = Frozen.of(rewrapped)
  }

  @height = height
  @overview = summarize(@compared.rows, @layout.screen_rows, height)

  // The first words that no pin covered stay in view, or else n or p could pass unseen text.
  if first_words is some(at) { top = top.clamp(at + 1 - height, @top_showing(at)) }
  was_selected = @selected
  @scroll_to(top)
  if @selected is none and was_selected is some(change) { @jump_to(change) }

  // A pin may now cover all that's left on the screen of the selected change.
  if @selected is some(change) and @end_of(change) <= @clear_top() { @scroll_by(-1) }
}

// Returns the screen row of `rewrapped` that has the start of this one's text. If the panes
// disagree, it's better to show some text twice than to pass over any.
fn App.find_in(self, rewrapped: Layout, at: Size) -> Size {
  screen_row = @layout.screen_rows[at]
  var places = rewrapped.find_again(screen_row)
  if @is_reading_upward { places.append(rewrapped.find_ends_above(screen_row)) }
  (if @is_reading_upward { places.max() } else { places.min() })
    else panic("a screen row is never all padding")
}

// Compares by paragraphs in place of lines, or the other way round.
pub fn App.switch_mode(edit self) {
  claim @compared.mode() != (old self).compared.mode()
  claim @compared.left.document == (old self).compared.left.document
  claim @compared.right.document == (old self).compared.right.document
  claim @selected is none and @way_back is none

  // The same words stay on the top row, as far as the text's end allows.
  claim if (old self).layout.screen_rows.get(old @top) is some(first) {
    any at in @top..@bottom() {
      keeps_the_words(first, @layout.screen_rows[at])
        and (at == @top or @bottom() == @layout.screen_rows.size)
    }
  }

  switched =
    Comparison.new(@compared.left.document, @compared.right.document, @compared.mode().other())
  wrapped = Layout.new(switched, @layout.width)
  var top: Size = 0
  if @layout.screen_rows.get(@top) is some(first) {
    top = wrapped.screen_rows.find_where(each => first.begins_like(each))
      else panic("a line wraps the same either way")
  }

  cells = summarize(switched.rows, wrapped.screen_rows, @height)
  self = App {
    compared: Frozen.of(switched),
    layout: Frozen.of(wrapped),
    overview: cells,
    height: @height,
  }

  @scroll_to(top)
}

// The screen row after the last one that's shown.
pub fn App.bottom(self) -> Size { min(@top + @height, @layout.screen_rows.size) }

pub fn App.visible_rows(self) -> [ScreenRow] { @layout.screen_rows[@top..@bottom()] }

// Returns the first row of the clause that's pinned over this pane's top row.
pub fn App.pinned(self, side: Side) -> Piece? {
  // It's the nearest clause above, from this pane's own file.
  claim if result is some(piece) {
    any start in 0..@top {
      @starts_clause(side, start)
        and @layout.screen_rows[start].piece(side) == piece
        and every below in start + 1..=@top { not @starts_clause(side, below) }
    }
  }

  // The headings and the status line take two of the window's rows.
  claim (result is none)
    == (@height + 2 < 8
      or @starts_clause(side, @top)
      or every above in 0..@top { not @starts_clause(side, above) })

  proof clause_at_is_nearest(@layout.value, @compared.value, side, @top)
  @pinned_over(side, @top)
}

// The same, if `top` were the top row.
fn App.pinned_over(self, side: Side, top: Int) -> Piece? {
  if @height < min_height_to_pin { return none }
  start = try @layout.clause_at(side, top)
  if start < top { @layout.screen_rows[start].piece(side) } else { none }
}

// If this screen row were on top, a pin would cover text of it, and not just padding.
fn App.would_cover(self, top: Int) -> Bool {
  screen_row = @layout.screen_rows.get(top) else return false
  Side.all.any(side => screen_row.piece(side) is not none and @pinned_over(side, top) is not none)
}

// The first screen row whose text is all on the screen.
pub fn App.clear_top(self) -> Size {
  claim result == if @hides_text(:left) or @hides_text(:right) { @top + 1 } else { @top }

  if @would_cover(@top) { @top + 1 } else { @top }
}

// Returns the `top` that puts this screen row as high as it can go without being covered.
fn App.top_showing(self, screen_row: Int) -> Int {
  if @would_cover(screen_row) { screen_row - 1 } else { screen_row }
}

pub fn App.scroll_by(edit self, rows: Int) { @scroll_to(@top + rows) }

pub fn App.page_down(edit self) {
  // It skips no row, and goes on until the text's end.
  claim @clear_top() <= old @bottom()
  claim @top > old @top or @bottom() == @layout.screen_rows.size

  @scroll_to(@top_showing(@top + @height))
}

pub fn App.page_up(edit self) {
  claim @bottom() >= min(old @clear_top(), @layout.screen_rows.size)
  claim @top < old @top or @top == 0

  @scroll_to(@clear_top() - @height)
}

// This and `go_to_end` drop the selection, so that n or p then visits every change.
pub fn App.go_to_start(edit self) {
  claim @selected is none and @top == 0

  @selected = none
  @scroll_to(0)
}

pub fn App.go_to_end(edit self) {
  claim @selected is none and @bottom() == @layout.screen_rows.size

  @selected = none
  @scroll_to(@layout.screen_rows.size)
}

// Stops at either end of the text.
pub fn App.scroll_to(edit self, top: Int) {
  @top = top.clamp(0, max(@layout.screen_rows.size - @height, 0))
  @notice = none
  @way_back = none
  if @selected is some(change) and not @changes_ended(@top) <= change < @changes_begun(@bottom()) {
    @selected = none
  }
}

// The screen row on which a change begins.
fn App.start_of(self, change: Size) -> Size { @layout.tops[@compared.changes[change].start] }

// The screen row after a change's last.
fn App.end_of(self, change: Size) -> Size { @layout.tops[@compared.changes[change].end] }

// Counts the changes that end above this screen row.
fn App.changes_ended(self, edge: Size) -> Size {
  @compared.changes.partition_point(change => @layout.tops[change.end] <= edge)
}

// Counts the changes that begin above this screen row.
fn App.changes_begun(self, edge: Size) -> Size {
  @compared.changes.partition_point(change => @layout.tops[change.start] < edge)
}

// Shows the selected change's next altered text, or else goes to the next change. If no change is
// selected, it goes on from the last one that began above the screen.
pub fn App.next_change(edit self) {
  // Wherever the user has scrolled to, it doesn't go back further than to show a change's lead-in.
  claim if old @selected is none {
    @top >= old @top - @height / 4 or @bottom() == @layout.screen_rows.size
  }

  // From the top of the text, this visits each change in turn.
  claim if old @selected is none and old @top == 0 and @compared.changes.size > 0 {
    @notice is none and @is_showing(0)
  }

  // It moves on, and never passes altered text that it hasn't shown.
  claim if old @selected is some(last) {
    if @is_unaltered(old @bottom(), @end_of(last)) {
      if last + 1 < @compared.changes.size {
        @notice is none and @is_showing(last + 1)
      } else {
        @notice == :no_change_below
      }
    } else {
      @notice is none
        and @selected == last
        and @top > old @top
        and @is_unaltered(old @bottom(), @clear_top())
        and not @is_unaltered(old @bottom(), @bottom())
    }
  }

  // It arrives at a change with the first of its altered text on the screen, apart from any that
  // the user has scrolled through by hand.
  claim if @selected != old @selected and @selected is some(next) {
    is_midway = old @selected is none and @start_of(next) < old @top
    @is_unaltered(if is_midway { old @bottom() } else { @start_of(next) }, @clear_top())
      and (@shows_altered_text_of(next) or @is_unaltered(@start_of(next), @end_of(next)))
  }

  current: Int = if @selected is some(change) { change } else { @changes_begun(@top) - 1 }
  if current >= 0 and @first_altered(@bottom(), @end_of(current)) is some(below) {
    return @show_near_top(current, below)
  }

  next = current + 1
  if next >= @compared.changes.size {
    @notice = :no_change_below
    return
  }

  @jump_to(next)
  if @first_altered(@start_of(next), @end_of(next)) is some(first) and first >= @bottom() {
    @show_near_top(next, first)
  }
}

// Does the same as `next_change`, upward.
pub fn App.previous_change(edit self) {
  // Wherever the user has scrolled to, it doesn't leave that screen by going down.
  claim if old @selected is none { @top < old @top + @height }

  // From the end of the text, this visits each change in turn.
  claim if old @selected is none
      and old @bottom() == @layout.screen_rows.size
      and @compared.changes.size > 0 {
    @notice is none and @is_showing(@compared.changes.size - 1)
  }

  // It moves on, and never passes altered text that it hasn't shown.
  claim if old @selected is some(last) {
    if @is_unaltered(@start_of(last), old @clear_top()) {
      if last > 0 { @notice is none and @is_showing(last - 1) } else { @notice == :no_change_above }
    } else {
      @notice is none
        and @selected == last
        and @top < old @top
        and @is_unaltered(@bottom(), old @clear_top())
        and not @is_unaltered(@clear_top(), old @clear_top())
    }
  }

  // It arrives at a change with the last of its altered text on the screen, apart from any that
  // the user has scrolled through by hand.
  claim if @selected != old @selected and @selected is some(previous) {
    is_midway = old @selected is none and @end_of(previous) > old @bottom()
    @is_unaltered(@bottom(), if is_midway { old @clear_top() } else { @end_of(previous) })
      and (@shows_altered_text_of(previous)
        or @is_unaltered(@start_of(previous), @end_of(previous)))
  }

  current = @selected else @changes_ended(@bottom())
  if current < @compared.changes.size
      and @last_altered(@start_of(current), @clear_top()) is some(above) {
    return @show_near_bottom(current, above)
  }

  previous = current - 1
  if previous < 0 {
    @notice = :no_change_above
    return
  }

  @jump_to(previous)
  if @last_altered(@bottom(), @end_of(previous)) is some(below) {
    @show_near_bottom(previous, below)
  }
}

// Returns the first of the screen rows `start..end` that has altered text.
fn App.first_altered(self, start: Size, end: Size) -> Size? {
  for at in start..end {
    if @layout.screen_rows[at].has_altered_text(@compared.value) { return at }
  }

  none
}

fn App.last_altered(self, start: Size, end: Size) -> Size? {
  for at in reverse start..end {
    if @layout.screen_rows[at].has_altered_text(@compared.value) { return at }
  }

  none
}

fn App.jump_to(edit self, change: Size) { @show_near_top(change, @start_of(change)) }

// Selects a change, and puts one of its screen rows a quarter of the way down, so that what leads
// up to it can be read.
fn App.show_near_top(edit self, change: Size, screen_row: Size) {
  require change < @compared.changes.size

  @scroll_to(screen_row - @height / 4)
  @selected = change
  @is_reading_upward = false
}

// The same, a quarter of the way up, which leaves room for what's still to be read above it.
fn App.show_near_bottom(edit self, change: Size, screen_row: Size) {
  require change < @compared.changes.size

  @scroll_to(screen_row + 1 + @height / 4 - @height)
  @selected = change
  @is_reading_upward = true
}

// Goes to the first change that begins in this cell of the overview, or else to the cell's start.
pub fn App.go_to_cell(edit self, cell: Size) {
  start = first_screen_row_of(cell, @layout.screen_rows.size, @height)
  end = first_screen_row_of(cell + 1, @layout.screen_rows.size, @height)
  first = @compared.changes.find_where(change => start <= @layout.tops[change.start] < end)
  if first is some(change) { @jump_to(change) } else { @scroll_to(@top_showing(start)) }
}

pub fn App.is_cell_in_view(self, cell: Size) -> Bool {
  total = @layout.screen_rows.size
  total > 0 and cell_of(@top, total, @height) <= cell <= cell_of(@bottom() - 1, total, @height)
}

// Goes back along the link that led here. If none did, it follows the selected change's link, or
// else the first link on the screen.
pub fn App.follow_link(edit self) {
  claim if old @way_back is some(back) {
    @place() == back
  } else if old @shows_link() {
    any at in old @clear_top()..old @bottom() {
      from = @layout.screen_rows[at]
      @shows_other_end_of(from, at - old @top)
        and (old self).is_first_choice(from.row)
        and (old self).is_starting_point(at)
    }
  } else {
    @notice == :no_move and @place() == old @place()
  }

  if @way_back is some(back) {
    @way_back = @place()
    (@top, @selected, @notice) = (back.top, back.selected, none)
    return
  }

  shown = @layout.screen_rows[@clear_top()..@bottom()]
  chosen = shown.find_where(each => @is_moved(each.row) and @is_selected(each.row))
    else shown.find_where(each => @is_moved(each.row))
  first = chosen else {
    @notice = :no_move
    return
  }

  row = shown[first].row
  altered = shown.find_where(each => each.row == row and each.has_altered_text(@compared.value))
  offset = @clear_top() - @top + (altered else first)
  prove @layout.screen_rows[@top + offset].row == row and @is_first_choice(row)
  @follow_link_at(offset)
}

// Follows the link that's `offset` rows down the panes, if there is one. The same words at its
// other end come to the same height, so that the two can be compared by flipping between them.
pub fn App.follow_link_at(edit self, offset: Size) {
  claim if old @clear_top() - old @top <= offset < @height
      and @layout.screen_rows.get(old @top + offset) is some(clicked)
      and @compared.rows[clicked.row].link is not none {
    @shows_other_end_of(clicked, offset) and @way_back == old @place()
  } else {
    @place() == old @place() and @way_back == old @way_back
  }

  if @top + offset < @clear_top() { return }
  from = @visible_rows().get(offset) else return
  target = @compared.other_end(from.row) else return
  here = @place()
  landing = @landing(from, target)
  @scroll_to(min(landing - offset, @top_showing(landing)))
  prove @clear_top() <= landing < @bottom() and @has_same_words(from, target, landing)
  @selected = @compared.change_at(target)
  @way_back = here
}

// Returns the screen row of `target` that has the same words as `from`, or else its first.
fn App.landing(self, from: ScreenRow, target: Size) -> Size {
  proved require from.row < @compared.rows.size and @compared.other_end(from.row) == target
  claim @layout.tops[target] <= result < @layout.tops[target + 1]
  claim @has_same_words(from, target, result)

  row = @compared.rows[from.row]
  if row.kind is :unmatched { return @layout.tops[target] }
  piece = from.piece(row.moved_side()) else panic("a screen row is never all padding")
  (side, byte) = (row.moved_side().other(), @compared.linked_byte(row, piece))
  found = @layout.find_byte(target, side, byte)
  proof the_last_piece_begun_holds(@layout.value, @compared.value, target, side, byte, found)
  found
}

fn App.place(self) -> Place { Place { top: @top, selected: @selected } }

fn App.is_moved(self, row: Size) -> Bool { @compared.rows[row].link is not none }

pub fn App.is_selected(self, row: Size) -> Bool {
  change = @compared.changes[@selected else return false]
  change.start <= row < change.end
}

// Wherever the user is, a second Enter brings back the same rows and the same selection. This is
// only here to be proved, since a claim can't make calls that edit the state.
pub fn second_enter_comes_back(before: App) -> Bool {
  claim result

  var after = copy before
  after.follow_link()
  after.follow_link()
  after.top == before.top and after.selected == before.selected
}

// The change that `from` links to is selected, and the same words there are on the screen. They're
// `offset` rows down the panes, as far as the ends of the text and a pin allow.
spec fn App.shows_other_end_of(self, from: ScreenRow, offset: Int) -> Bool {
  @compared.other_end(from.row) is some(there)
    and @selects(there)
    and any at in @clear_top()..@bottom() {
      @has_same_words(from, there, at)
        and (at >= @top + offset or @top == 0)
        and (at <= @top + offset
          or (at == @top + 1 and @would_cover(at))
          or @bottom() == @layout.screen_rows.size)
    }
}

// Screen row `at` is the part of row `there` that `from` leads to. A unit with no partner leads to
// the start.
spec fn App.has_same_words(self, from: ScreenRow, there: Size, at: Int) -> Bool {
  row = @compared.rows[from.row]
  if row.kind is :unmatched { return at == @layout.tops[there] }
  side = row.moved_side()
  @layout.tops[there] <= at < @layout.tops[there + 1]
    and from.piece(side) is some(source)
    and @layout.screen_rows[at].piece(side.other()) is some(piece)
    and @compared.rows[there].unit(side.other()) is some(unit)
    and piece.holds(
      @compared.linked_byte(row, source),
      @compared.units(side.other()).content_of(unit).size,
    )
}

// Of its unit's rows on the screen, this is the first with altered text, or else the first.
spec fn App.is_starting_point(self, at: Int) -> Bool {
  chosen = @layout.screen_rows[at]
  every other in @clear_top()..@bottom() {
    rival = @layout.screen_rows[other]
    if rival.row == chosen.row {
      if rival.has_altered_text(@compared.value) {
        chosen.has_altered_text(@compared.value) and at <= other
      } else {
        chosen.has_altered_text(@compared.value) or at <= other
      }
    }
  }
}

spec fn App.starts_clause(self, side: Side, at: Int) -> Bool {
  @layout.screen_rows.get(at) is some(screen_row)
    and screen_row.starts_clause(side, @compared.document(side).lines)
}

spec fn App.hides_text(self, side: Side) -> Bool {
  @pinned(side) is not none and @layout.screen_rows.get(@top)?.piece(side) is not none
}

// The left pane's line counts if the first row has one, and otherwise the right pane's.
spec fn keeps_the_words(before: ScreenRow, after: ScreenRow) -> Bool {
  if before.left is some(piece) {
    after.left?.line == piece.line and after.left?.start == piece.start
  } else {
    before.right is some(piece)
      and after.right?.line == piece.line
      and after.right?.start == piece.start
  }
}

spec fn App.selects(self, row: Size) -> Bool {
  @selected is some(number)
    and @compared.changes.get(number) is some(change)
    and change.start <= row < change.end
}

spec fn App.shows_link(self) -> Bool {
  any at in @clear_top()..@bottom() { @is_moved(@layout.screen_rows[at].row) }
}

// The row is selected, unless no link on the screen is.
spec fn App.is_first_choice(self, row: Size) -> Bool {
  @selects(row) or every at in @clear_top()..@bottom() {
    other = @layout.screen_rows[at].row
    not (@is_moved(other) and @selects(other))
  }
}

// The change is selected, and some of it is on the screen.
spec fn App.is_showing(self, change: Size) -> Bool {
  @selected == change and @start_of(change) < @bottom() and @clear_top() < @end_of(change)
}

spec fn App.shows_altered_text_of(self, change: Size) -> Bool {
  not @is_unaltered(max(@clear_top(), @start_of(change)), min(@bottom(), @end_of(change)))
}

// None of the screen rows `start..end` has altered text.
spec fn App.is_unaltered(self, start: Int, end: Int) -> Bool {
  every at, screen_row in @layout.screen_rows {
    if start <= at < end { not screen_row.has_altered_text(@compared.value) }
  }
}
