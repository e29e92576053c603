// What n and p do: they go from change to change, and show all the altered text on the way.
part of app

// Shows the selected change's next altered text, or else goes to the next change. If no change is
// selected, it goes on from the last one that began above the screen.
pub fn App.next_change(edit self) {
  // Wherever the user has scrolled to, it doesn't go back further than to show a change's lead-in.
  claim if old @selected is none {
    @top >= old @top - @height / 4 or @bottom() == @layout.screen_rows.size
  }

  // From the top of the text, this visits each change in turn.
  claim if old @selected is none and old @top == 0 and @compared.changes.size > 0 {
    @notice is none and @is_showing(0)
  }

  // It moves on, and never passes altered text that it hasn't shown.
  claim if old @selected is some(last) {
    if @is_unaltered(old @bottom(), @end_of(last)) {
      if last + 1 < @compared.changes.size {
        @notice is none and @is_showing(last + 1)
      } else {
        @notice == :no_change_below
      }
    } else {
      @notice is none
        and @selected == last
        and @top > old @top
        and @is_unaltered(old @bottom(), @clear_top())
        and not @is_unaltered(old @bottom(), @bottom())
    }
  }

  // It arrives at a change with the first of its altered text on the screen, apart from any that
  // the user has scrolled through by hand.
  claim if @selected != old @selected and @selected is some(next) {
    is_midway = old @selected is none and @start_of(next) < old @top
    @is_unaltered(if is_midway { old @bottom() } else { @start_of(next) }, @clear_top())
      and (@shows_altered_text_of(next) or @is_unaltered(@start_of(next), @end_of(next)))
  }

  current: Int = if @selected is some(change) { change } else { @changes_begun(@top) - 1 }
  if current >= 0 and @first_altered(@bottom(), @end_of(current)) is some(below) {
    return @show_near_top(current, below)
  }

  next = current + 1
  if next >= @compared.changes.size {
    @notice = :no_change_below
    return
  }

  @jump_to(next)
  if @first_altered(@start_of(next), @end_of(next)) is some(first) and first >= @bottom() {
    @show_near_top(next, first)
  }
}

// Does the same as `next_change`, upward.
pub fn App.previous_change(edit self) {
  // Wherever the user has scrolled to, it doesn't leave that screen by going down.
  claim if old @selected is none { @top < old @top + @height }

  // From the end of the text, this visits each change in turn.
  claim if old @selected is none
      and old @bottom() == @layout.screen_rows.size
      and @compared.changes.size > 0 {
    @notice is none and @is_showing(@compared.changes.size - 1)
  }

  // It moves on, and never passes altered text that it hasn't shown.
  claim if old @selected is some(last) {
    if @is_unaltered(@start_of(last), old @clear_top()) {
      if last > 0 { @notice is none and @is_showing(last - 1) } else { @notice == :no_change_above }
    } else {
      @notice is none
        and @selected == last
        and @top < old @top
        and @is_unaltered(@bottom(), old @clear_top())
        and not @is_unaltered(@clear_top(), old @clear_top())
    }
  }

  // It arrives at a change with the last of its altered text on the screen, apart from any that
  // the user has scrolled through by hand.
  claim if @selected != old @selected and @selected is some(previous) {
    is_midway = old @selected is none and @end_of(previous) > old @bottom()
    @is_unaltered(@bottom(), if is_midway { old @clear_top() } else { @end_of(previous) })
      and (@shows_altered_text_of(previous)
        or @is_unaltered(@start_of(previous), @end_of(previous)))
  }

  current = @selected else @changes_ended(@bottom())
  if current < @compared.changes.size
      and @last_altered(@start_of(current), @clear_top()) is some(above) {
    return @show_near_bottom(current, above)
  }

  previous = current - 1
  if previous < 0 {
    @notice = :no_change_above
    return
  }

  @jump_to(previous)
  if @last_altered(@bottom(), @end_of(previous)) is some(below) {
    @show_near_bottom(previous, below)
  }
}

// Returns the first of the screen rows `start..end` that has altered text.
fn App.first_altered(self, start: Size, end: Size) -> Size? {
  for at in start..end {
    if @layout.screen_rows[at].has_altered_text(@compared.value) { return at }
  }

  none
}

fn App.last_altered(self, start: Size, end: Size) -> Size? {
  for at in reverse start..end {
    if @layout.screen_rows[at].has_altered_text(@compared.value) { return at }
  }

  none
}

fn App.jump_to(edit self, change: Size) { @show_near_top(change, @start_of(change)) }

// Selects a change, and puts one of its screen rows a quarter of the way down, so that what leads
// up to it can be read.
fn App.show_near_top(edit self, change: Size, screen_row: Size) {
  require change < @compared.changes.size

  @scroll_to(screen_row - @height / 4)
  @selected = change
  @is_reading_upward = false
}

// The same, a quarter of the way up, which leaves room for what's still to be read above it.
fn App.show_near_bottom(edit self, change: Size, screen_row: Size) {
  require change < @compared.changes.size

  @scroll_to(screen_row + 1 + @height / 4 - @height)
  @selected = change
  @is_reading_upward = true
}

// The change is selected, and some of it is on the screen.
spec fn App.is_showing(self, change: Size) -> Bool {
  @selected == change and @start_of(change) < @bottom() and @clear_top() < @end_of(change)
}

spec fn App.shows_altered_text_of(self, change: Size) -> Bool {
  not @is_unaltered(max(@clear_top(), @start_of(change)), min(@bottom(), @end_of(change)))
}

// None of the screen rows `start..end` has altered text.
spec fn App.is_unaltered(self, start: Int, end: Int) -> Bool {
  every at, screen_row in @layout.screen_rows {
    if start <= at < end { not screen_row.has_altered_text(@compared.value) }
  }
}
