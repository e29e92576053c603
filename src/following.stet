// What Enter and a click on a move do: they follow its link to the other end, and come back.
part of app

// Goes back along the link that led here. If none did, it follows the selected change's link, or
// else the first link on the screen.
pub fn App.follow_link(edit self) {
  claim if old @way_back is some(back) {
    @place() == back
  } else if old @shows_link() {
    any at in old @clear_top()..old @bottom() {
      from = @layout.screen_rows[at]
      @shows_other_end_of(from, at - old @top)
        and (old self).is_first_choice(from.row)
        and (old self).is_starting_point(at)
    }
  } else {
    @notice == :no_move and @place() == old @place()
  }

  if @way_back is some(back) {
    @way_back = @place()
    (@top, @selected, @notice) = (back.top, back.selected, none)
    return
  }

  shown = @layout.screen_rows[@clear_top()..@bottom()]
  chosen = shown.find_where(each => @is_moved(each.row) and @is_selected(each.row))
    else shown.find_where(each => @is_moved(each.row))
  first = chosen else {
    @notice = :no_move
    return
  }

  row = shown[first].row
  altered = shown.find_where(each => each.row == row and each.has_altered_text(@compared.value))
  offset = @clear_top() - @top + (altered else first)
  prove @layout.screen_rows[@top + offset].row == row and @is_first_choice(row)
  @follow_link_at(offset)
}

// Follows the link that's `offset` rows down the panes, if there is one. The same words at its
// other end come to the same height, so that the two can be compared by flipping between them.
pub fn App.follow_link_at(edit self, offset: Size) {
  claim if old @clear_top() - old @top <= offset < @height
      and @layout.screen_rows.get(old @top + offset) is some(clicked)
      and @compared.rows[clicked.row].link is not none {
    @shows_other_end_of(clicked, offset) and @way_back == old @place()
  } else {
    @place() == old @place() and @way_back == old @way_back
  }

  if @top + offset < @clear_top() { return }
  from = @visible_rows().get(offset) else return
  target = @compared.other_end(from.row) else return
  here = @place()
  landing = @landing(from, target)
  @scroll_to(min(landing - offset, @top_showing(landing)))
  prove @clear_top() <= landing < @bottom() and @has_same_words(from, target, landing)
  @selected = @compared.change_at(target)
  @way_back = here
}

// Returns the screen row of `target` that has the same words as `from`, or else its first.
fn App.landing(self, from: ScreenRow, target: Size) -> Size {
  proved require from.row < @compared.rows.size and @compared.other_end(from.row) == target
  claim @layout.tops[target] <= result < @layout.tops[target + 1]
  claim @has_same_words(from, target, result)

  row = @compared.rows[from.row]
  if row.kind is :unmatched { return @layout.tops[target] }
  piece = from.piece(row.moved_side()) else panic("a screen row is never all padding")
  (side, byte) = (row.moved_side().other(), @compared.linked_byte(row, piece))
  found = @layout.find_byte(target, side, byte)
  proof the_last_piece_begun_holds(@layout.value, @compared.value, target, side, byte, found)
  found
}

fn App.place(self) -> Place { Place { top: @top, selected: @selected } }

fn App.is_moved(self, row: Size) -> Bool { @compared.rows[row].link is not none }

// Wherever the user is, a second Enter brings back the same rows and the same selection. This is
// only here to be proved, since a claim can't make calls that edit the state.
pub fn second_enter_comes_back(before: App) -> Bool {
  claim result

  var after = copy before
  after.follow_link()
  after.follow_link()
  after.top == before.top and after.selected == before.selected
}

// The change that `from` links to is selected, and the same words there are on the screen. They're
// `offset` rows down the panes, as far as the ends of the text and a pin allow.
spec fn App.shows_other_end_of(self, from: ScreenRow, offset: Int) -> Bool {
  @compared.other_end(from.row) is some(there)
    and @selects(there)
    and any at in @clear_top()..@bottom() {
      @has_same_words(from, there, at)
        and (at >= @top + offset or @top == 0)
        and (at <= @top + offset
          or (at == @top + 1 and @would_cover(at))
          or @bottom() == @layout.screen_rows.size)
    }
}

// Screen row `at` is the part of row `there` that `from` leads to. A unit with no partner leads to
// the start.
spec fn App.has_same_words(self, from: ScreenRow, there: Size, at: Int) -> Bool {
  row = @compared.rows[from.row]
  if row.kind is :unmatched { return at == @layout.tops[there] }
  side = row.moved_side()
  @layout.tops[there] <= at < @layout.tops[there + 1]
    and from.piece(side) is some(source)
    and @layout.screen_rows[at].piece(side.other()) is some(piece)
    and @compared.rows[there].unit(side.other()) is some(unit)
    and piece.holds(
      @compared.linked_byte(row, source),
      @compared.units(side.other()).content_of(unit).size,
    )
}

// Of its unit's rows on the screen, this is the first with altered text, or else the first.
spec fn App.is_starting_point(self, at: Int) -> Bool {
  chosen = @layout.screen_rows[at]
  every other in @clear_top()..@bottom() {
    rival = @layout.screen_rows[other]
    if rival.row == chosen.row {
      if rival.has_altered_text(@compared.value) {
        chosen.has_altered_text(@compared.value) and at <= other
      } else {
        chosen.has_altered_text(@compared.value) or at <= other
      }
    }
  }
}

spec fn App.selects(self, row: Size) -> Bool {
  @selected is some(number)
    and @compared.changes.get(number) is some(change)
    and change.start <= row < change.end
}

spec fn App.shows_link(self) -> Bool {
  any at in @clear_top()..@bottom() { @is_moved(@layout.screen_rows[at].row) }
}

// The row is selected, unless no link on the screen is.
spec fn App.is_first_choice(self, row: Size) -> Bool {
  @selects(row) or every at in @clear_top()..@bottom() {
    other = @layout.screen_rows[at].row
    not (@is_moved(other) and @selects(other))
  }
}
