// Lays the text out afresh, for a resize or for w, and keeps the reader's place in it.
part of app

// Keeps the same words at the top, unless that would push the selected change off the screen.
pub fn App.resize(edit self, width: Width, height: Height) {
  if width == @layout.width and height == @height { return }
  var top: Int = @top, first_words: Size? = none
  if width != @layout.width {
    rewrapped = Layout.new(@compared.value, width)
    if @top < @layout.screen_rows.size {
      (top, first_words) = (@find_in(rewrapped, @top), @find_in(rewrapped, @clear_top()))
    }

    @layout = Frozen.of(rewrapped)
  }

  @height = height
  @overview = summarize(@compared.rows, @layout.screen_rows, height)

  // The first words that no pin covered stay in view, or else n or p could pass unseen text.
  if first_words is some(at) { top = top.clamp(at + 1 - height, @top_showing(at)) }
  was_selected = @selected
  @scroll_to(top)
  if @selected is none and was_selected is some(change) { @jump_to(change) }

  // A pin may now cover all that's left on the screen of the selected change.
  if @selected is some(change) and @end_of(change) <= @clear_top() { @scroll_by(-1) }
}

// Returns the screen row of `rewrapped` that has the start of this one's text. If the panes
// disagree, it's better to show some text twice than to pass over any.
fn App.find_in(self, rewrapped: Layout, at: Size) -> Size {
  screen_row = @layout.screen_rows[at]
  var places = rewrapped.find_again(screen_row)
  if @is_reading_upward { places.append(rewrapped.find_ends_above(screen_row)) }
  (if @is_reading_upward { places.max() } else { places.min() })
    else panic("a screen row is never all padding")
}

// Compares by paragraphs in place of lines, or the other way round.
pub fn App.switch_mode(edit self) {
  claim @compared.mode() != (old self).compared.mode()
  claim @compared.left.document == (old self).compared.left.document
  claim @compared.right.document == (old self).compared.right.document
  claim @selected is none and @way_back is none

  // The same words stay on the top row, as far as the text's end allows.
  claim if (old self).layout.screen_rows.get(old @top) is some(first) {
    any at in @top..@bottom() {
      keeps_the_words(first, @layout.screen_rows[at])
        and (at == @top or @bottom() == @layout.screen_rows.size)
    }
  }

  switched =
    Comparison.new(@compared.left.document, @compared.right.document, @compared.mode().other())
  wrapped = Layout.new(switched, @layout.width)
  var top: Size = 0
  if @layout.screen_rows.get(@top) is some(first) {
    top = wrapped.screen_rows.find_where(each => first.begins_like(each))
      else panic("a line wraps the same either way")
  }

  cells = summarize(switched.rows, wrapped.screen_rows, @height)
  self = App {
    compared: Frozen.of(switched),
    layout: Frozen.of(wrapped),
    overview: cells,
    height: @height,
  }

  @scroll_to(top)
}

// The left pane's line counts if the first row has one, and otherwise the right pane's.
spec fn keeps_the_words(before: ScreenRow, after: ScreenRow) -> Bool {
  if before.left is some(piece) {
    after.left?.line == piece.line and after.left?.start == piece.start
  } else {
    before.right is some(piece)
      and after.right?.line == piece.line
      and after.right?.start == piece.start
  }
}
