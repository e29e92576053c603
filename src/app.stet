// The viewer's state, and what the user can do to it. This module knows nothing about the terminal.
import ./comparison { Comparison }
import ./layout { Layout, ScreenRow }
import ./wrapping { Width }

// The state is copied for each key, so whatever is large is frozen.
pub type App {
  pub readonly compared: Frozen<Comparison>,
  pub readonly layout: Frozen<Layout>,
  // The panes show `height` screen rows, starting at `top`.
  pub readonly height: Size,
  pub readonly top: Size = 0,
}

// The panes have a nominal size until the first `resize`.
pub fn App.new(take compared: Comparison) -> App {
  App { layout: Frozen.of(Layout.new(compared, 80)), compared: Frozen.of(compared), height: 24 }
}

// Keeps the same line at the top.
pub fn App.resize(edit self, width: Width, height: Size) {
  var top = @top
  if width != @layout.width {
    rewrapped = Layout.new(@compared.value, width)
    if @layout.screen_rows.get(top) is some(first) { top = rewrapped.tops[first.row] }
    @layout = Frozen.of(rewrapped)
  }

  @height = height
  @scroll_to(top)
}

// The screen row after the last one that's shown.
pub fn App.bottom(self) -> Size { min(@top + @height, @layout.screen_rows.size) }

pub fn App.visible_rows(self) -> [ScreenRow] { @layout.screen_rows[@top..@bottom()] }

pub fn App.scroll_by(edit self, rows: Int) { @scroll_to(@top + rows) }

// Stops at either end of the text.
pub fn App.scroll_to(edit self, top: Int) {
  @top = top.clamp(0, max(@layout.screen_rows.size - @height, 0))
}
