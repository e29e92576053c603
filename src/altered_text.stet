// n and p are proved to show each screen row that `has_altered_text`. This proves that those rows
// have every difference between the files.
import ./app { App }
import ./document { Side }
import ./highlights { an_edit_has_a_highlight }
import ./layout { each_byte_is_laid_out }

// All the content of a removed or added unit counts as altered text, and so does each highlighted
// byte.
pub proof fn altered_bytes_count(state: App, row: Size, side: Side, byte: Size) {
  require row < state.compared.rows.size
  require state.compared.rows[row].unit(side) is some(unit)
    and byte < state.compared.units(side).content_of(unit).size
  require state.compared.rows[row].kind is :unmatched
    or (state.compared.rows[row].edited_pair() is some(pair)
      and state.compared.highlights.marks(pair, side, byte))
  claim any each in state.layout.screen_rows {
    each.row == row and each.has_byte(side, byte) and each.has_altered_text(state.compared.value)
  }

  each_byte_is_laid_out(
    state.layout.value,
    state.compared.value,
    row,
    side,
    byte,
    state.layout.tops[row],
  )
}

// However small an edit is, it has altered text. If the unit moved, that may be at either end.
pub proof fn every_edit_has_altered_text(state: App, row: Size) {
  require row < state.compared.rows.size and state.compared.rows[row].kind is :edited
  claim any each in state.layout.screen_rows {
    (each.row == row or state.compared.other_end(row) == each.row)
      and each.has_altered_text(state.compared.value)
  }

  compared = state.compared.value
  if compared.rows[row].edited_pair() is some(pair) {
    an_edit_has_a_highlight(compared.highlights, pair, compared.left, compared.right)
    left_row = if compared.rows[row].left is none { compared.other_end(row) else row } else { row }
    right_row = if compared.rows[row].right is none {
      compared.other_end(row) else row
    } else {
      row
    }

    prove compared.rows[left_row].edited_pair() == pair
      and compared.rows[left_row].left == pair.left
    prove compared.rows[right_row].edited_pair() == pair
      and compared.rows[right_row].right == pair.right
    if range_list(0, compared.left.content_of(pair.left).size)
          .first_where(at => compared.highlights.marks(pair, :left, at))
        is some(byte) {
      altered_bytes_count(state, left_row, :left, byte)
    } else if range_list(0, compared.right.content_of(pair.right).size)
          .first_where(at => compared.highlights.marks(pair, :right, at))
        is some(byte) {
      altered_bytes_count(state, right_row, :right, byte)
    }
  }
}
