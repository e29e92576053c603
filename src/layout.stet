// Wraps a comparison for panes of one width. Both panes are drawn from one list of screen rows, so
// they can't drift apart as they scroll.
import ./clauses { begins_clause, has_clause_number }
import ./comparison { Comparison }
import ./document { Side }
import ./units { Units }
import ./wrapping { Piece, Width, are_unbroken, reading, wrap }

// A part of the comparison's row number `row`. A side that has no piece is padding.
pub data ScreenRow { row: Size, left: Piece?, right: Piece? }

pub fn ScreenRow.piece(self, side: Side) -> Piece? {
  match side {
    :left => @left
    :right => @right
  }
}

// Both rows begin at the same place of the left file, or of the right if this one has no left line.
pub fn ScreenRow.begins_like(self, other: ScreenRow) -> Bool {
  side: Side = if @left is none { :right } else { :left }
  (some(own), some(theirs)) = (@piece(side), other.piece(side)) else return false
  own.line == theirs.line and own.start == theirs.start
}

// Altered text is a highlighted word in either pane, or any part of a removed or added line.
pub fn ScreenRow.has_altered_text(self, compared: Comparison) -> Bool {
  row = compared.rows[@row]
  match row.kind {
    :same | :refilled => false
    :edited => Side.all.any(side => {
      @piece(side) is some(piece)
        and compared.is_highlighted(row, side, piece.content_start, piece.content_end)
    })
    :unmatched => true
  }
}

pub type Layout {
  pub readonly width: Width,
  pub readonly screen_rows: List<ScreenRow>,
  // The screen row on which each of the comparison's rows begins, and then the end of the last.
  pub readonly tops: List<Size>,
  // The screen rows on which each file's clauses begin, so that scrolling never has to look for
  // one.
  left_clauses: List<Size>,
  right_clauses: List<Size>,
}
  claim every row in 1..@tops.size { @tops[row - 1] < @tops[row] <= @screen_rows.size }

// Each pane, read without its padding, is exactly its own file.
pub spec fn Layout.has_both_files(self, compared: Comparison) -> Bool {
  opaque
  left_pane(@screen_rows, compared) == whole(compared.left.document.lines)
    and right_pane(@screen_rows, compared) == whole(compared.right.document.lines)
}

// Matched units begin on the same screen row.
pub spec fn Layout.is_level(self, compared: Comparison) -> Bool {
  opaque
  @tops.size == compared.rows.size + 1 and every at, row in compared.rows {
    @screen_rows.get(@tops[at]) is some(first)
      and first.row == at
      and begins(first.left, compared.left, row.left)
      and begins(first.right, compared.right, row.right)
  }
}

// Each screen row is among those of the row that it names, and shows only that row's lines.
pub spec fn Layout.keeps_rows_apart(self, compared: Comparison) -> Bool {
  opaque
  @tops.size == compared.rows.size + 1 and every at, each in @screen_rows {
    each.row < compared.rows.size
      and @tops[each.row] <= at < @tops[each.row + 1]
      and is_part_of(each, compared)
  }
}

// A unit that doesn't end on one screen row goes on from there on the next, with no padding inside.
pub spec fn Layout.continues_each_unit(self, compared: Comparison) -> Bool {
  opaque
  are_continued(@screen_rows, :left, compared)
    and are_continued(@screen_rows, :right, compared)
    and is_padded_at_ends(@screen_rows)
}

// Each pane's list has just the rows on which its own file's clauses begin.
pub spec fn Layout.lists_each_clause(self, compared: Comparison) -> Bool {
  opaque
  are_clause_rows(@left_clauses, @screen_rows, :left, compared.left.document.lines)
    and are_clause_rows(@right_clauses, @screen_rows, :right, compared.right.document.lines)
}

pub fn Layout.new(compared: Comparison, width: Width) -> Layout {
  claim result.has_both_files(compared)
  claim result.is_level(compared)
  claim result.keeps_rows_apart(compared)
  claim result.continues_each_unit(compared)
  claim result.lists_each_clause(compared)

  var screen_rows = List<ScreenRow>(), tops = List<Size>()
  for at, row in compared.rows {
    invariant left_pane(screen_rows, compared)
      == chosen(compared.left, compared.rows[..at].filter_map(done => done.left))
    invariant right_pane(screen_rows, compared)
      == chosen(compared.right, compared.rows[..at].filter_map(done => done.right))
    invariant are_continued(screen_rows, :left, compared)
    invariant are_continued(screen_rows, :right, compared)
    invariant is_padded_at_ends(screen_rows)
    invariant tops.size == at
    invariant every done, top in tops {
      top < screen_rows.size
        and screen_rows[top].row == done
        and begins(screen_rows[top].left, compared.left, compared.rows[done].left)
        and begins(screen_rows[top].right, compared.right, compared.rows[done].right)
    }

    invariant every position, each in screen_rows {
      each.row < at
        and tops[each.row] <= position
        and (each.row + 1 == at or position < tops[each.row + 1])
        and is_part_of(each, compared)
    }

    left = wrap_side(compared.left, row.left, width)
    right = wrap_side(compared.right, row.right, width)
    tops.push(screen_rows.size)
    screen_rows.append(side_by_side(at, left, right))
  }

  tops.push(screen_rows.size)
  proof choosing_every_unit(compared.left, compared.left.size())
  proof choosing_every_unit(compared.right, compared.right.size())
  left_clauses = find_clauses(screen_rows, :left, compared.left.document.lines)
  right_clauses = find_clauses(screen_rows, :right, compared.right.document.lines)
  Layout { width, screen_rows, tops, left_clauses, right_clauses }
}

fn find_clauses(screen_rows: [ScreenRow], side: Side, lines: [Text]) -> List<Size> {
  claim are_clause_rows(result, screen_rows, side, lines)

  var found = List<Size>()
  for at, each in screen_rows {
    if each.piece(side) is some(piece) and piece.start == 0 and begins_clause(lines[piece.line]) {
      found.push(at)
    }
  }

  found
}

// Returns the screen row on which this side's last clause begins, of those on or above row `at`.
pub fn Layout.clause_at(self, side: Side, at: Int) -> Size? {
  starts = if side is :left { @left_clauses[..] } else { @right_clauses[..] }
  starts.get(starts.partition_point(start => start <= at) - 1)
}

// Takes a screen row of another layout, and returns the one that has the start of its text here.
// The panes may wrap differently, so there's an answer for each that isn't padding.
pub fn Layout.find_again(self, screen_row: ScreenRow) -> List<Size> {
  Side.all.filter_map(side => @find_piece(screen_row.row, side, try screen_row.piece(side)))
}

// Takes a screen row of another layout, and returns the last one here of each unit that had ended
// above it, beside a longer one.
pub fn Layout.find_ends_above(self, screen_row: ScreenRow) -> List<Size> {
  top = @tops[screen_row.row]
  own = @screen_rows[top..@tops[screen_row.row + 1]]
  Side.all
    .filter(side => screen_row.piece(side) is none)
    .filter_map(side => top + try own.find_last_where(each => each.piece(side) is not none))
}

// Takes a piece of another layout, and returns the screen row of `row` that has its start here.
fn Layout.find_piece(self, row: Size, side: Side, wanted: Piece) -> Size {
  own = @screen_rows[@tops[row]..@tops[row + 1]]
  found = own.find_last_where(each => {
    each.piece(side) is some(piece) and (piece.line, piece.start) <= (wanted.line, wanted.start)
  })

  @tops[row] + (found else panic("the row doesn't have that line"))
}

// Returns the screen row that has this byte of a unit's content, or its last if that ends first.
pub fn Layout.find_byte(self, row: Size, side: Side, byte: Size) -> Size {
  claim @tops[row] <= result < @tops[row + 1]
  claim @screen_rows[result].piece(side) is some(piece) and piece.content_start <= byte
  claim every below in result + 1..@tops[row + 1] {
    if @screen_rows[below].piece(side) is some(piece) { byte < piece.content_start }
  }

  own = @screen_rows[@tops[row]..@tops[row + 1]]
  found =
    own.find_last_where(each => each.piece(side) is some(piece) and piece.content_start <= byte)
  @tops[row] + (found else panic("the row has no line on that side"))
}

fn wrap_side(file: Units, unit: Size?, width: Width) -> List<Piece> {
  claim begins(result.first(), file, unit)
  claim every piece in result { is_in_unit(piece, file, unit) }
  claim if unit is some(at) { are_unbroken(result, file.content_of(at).size) }
  claim reading(result, file.document.lines)
    == if unit is some(at) { chosen(file, [at]) } else { [] }

  at = unit else return []
  first = file.first_line(at)
  var pieces = wrap(file.document.lines, first, width, file.mode, 0)
  for line in first + 1..file.first_line(at + 1) {
    invariant reading(pieces, file.document.lines) == whole(file.document.lines[first..line])
    invariant are_unbroken(pieces, file.mode.kept_of_lines(file.document.lines[first..line]).size)

    offset = pieces[pieces.size - 1].content_end
    pieces.append(wrap(file.document.lines, line, width, file.mode, offset))
  }

  pieces
}

// The side with fewer pieces is padded below them.
fn side_by_side(row: Size, left: [Piece], right: [Piece]) -> List<ScreenRow> {
  require left.size > 0 or right.size > 0
  claim result.first() == ScreenRow { row, left: left.first(), right: right.first() }
  claim every at, each in result {
    each == ScreenRow { row, left: left.get(at), right: right.get(at) }
  }

  claim result.filter_map(each => each.left) == left
  claim result.filter_map(each => each.right) == right

  var screen_rows = List<ScreenRow>()
  for at in 0..max(left.size, right.size) {
    invariant screen_rows.filter_map(each => each.left) == left.first_items(at)
    invariant screen_rows.filter_map(each => each.right) == right.first_items(at)

    screen_rows.push(ScreenRow { row, left: left.get(at), right: right.get(at) })
  }

  screen_rows
}

// This side of the row is the first row of a line that has a clause number.
pub spec fn ScreenRow.starts_clause(self, side: Side, lines: [Text]) -> Bool {
  @piece(side) is some(piece)
    and piece.start == 0
    and piece.line < lines.size
    and has_clause_number(lines[piece.line].bytes)
}

spec fn are_clause_rows(
  starts: [Size],
  screen_rows: [ScreenRow],
  side: Side,
  lines: [Text],
) -> Bool {
  opaque
  (every lower, start in starts {
    start < screen_rows.size and every above in 0..lower { starts[above] < start }
  }) and every at, each in screen_rows { each.starts_clause(side, lines) == starts.has(at) }
}

// `clause_at` finds the nearest clause of that side's own file, and only fails if there's none.
pub proof fn clause_at_is_nearest(laid_out: Layout, compared: Comparison, side: Side, top: Int) {
  require laid_out.lists_each_clause(compared)

  spec lines = compared.document(side).lines
  claim if laid_out.clause_at(side, top) is some(start) {
    start <= top
      and laid_out.screen_rows.get(start) is some(first)
      and first.starts_clause(side, lines)
  }

  claim every at, each in laid_out.screen_rows {
    if at <= top and each.starts_clause(side, lines) {
      laid_out.clause_at(side, top) is some(start) and at <= start
    }
  }
}

spec fn left_pane(screen_rows: [ScreenRow], compared: Comparison) -> [u8] {
  reading(screen_rows.filter_map(each => each.left), compared.left.document.lines)
}

spec fn right_pane(screen_rows: [ScreenRow], compared: Comparison) -> [u8] {
  reading(screen_rows.filter_map(each => each.right), compared.right.document.lines)
}

// A file's text, with a line break before each line as in `reading`.
spec fn whole(lines: [Text]) -> [u8] { lines.flat_map(line => ['\n'] + line.bytes) }

// The same for just the units that have these numbers.
spec fn chosen(file: Units, numbers: [Int]) -> [u8] {
  numbers.flat_map(at => if 0 <= at < file.size() { whole(file.lines_of(at)) } else { [] })
}

spec fn begins(piece: Piece?, file: Units, unit: Size?) -> Bool {
  first = piece else return unit is none
  unit is some(at)
    and at < file.size()
    and first.line == file.first_line(at)
    and first.start == 0
    and first.content_start == 0
}

spec fn are_continued(screen_rows: [ScreenRow], side: Side, compared: Comparison) -> Bool {
  every at, each in screen_rows {
    if each.piece(side) is some(piece)
        and compared.rows.get(each.row)?.unit(side) is some(unit)
        and piece.content_end < compared.units(side).content_of(unit).size {
      screen_rows.get(at + 1) is some(next)
        and next.row == each.row
        and next.piece(side)?.content_start == piece.content_end
    }
  }
}

spec fn is_padded_at_ends(screen_rows: [ScreenRow]) -> Bool {
  every at in 1..screen_rows.size {
    (above, each) = (screen_rows[at - 1], screen_rows[at])
    if above.row == each.row {
      (above.left is not none or each.left is none)
        and (above.right is not none or each.right is none)
    }
  }
}

spec fn is_part_of(screen_row: ScreenRow, compared: Comparison) -> Bool {
  compared.rows.get(screen_row.row) is some(row)
    and (if screen_row.left is some(piece) { is_in_unit(piece, compared.left, row.left) })
    and (if screen_row.right is some(piece) { is_in_unit(piece, compared.right, row.right) })
}

// The piece is of one of the unit's lines, and knows its own place in the unit's content.
spec fn is_in_unit(piece: Piece, file: Units, unit: Size?) -> Bool {
  at = unit else return false
  if at >= file.size() or not file.first_line(at) <= piece.line < file.first_line(at + 1) {
    return false
  }

  above = file.mode.kept_of_lines(file.document.lines[file.first_line(at)..piece.line])
  piece.is_placed(file.document.lines[piece.line].bytes, file.mode, above.size)
}

proof fn choosing_every_unit(file: Units, count: Int) {
  require 0 <= count <= file.size()
  claim chosen(file, range_list(0, count)) == whole(file.document.lines[..file.first_line(count)])

  if count > 0 { choosing_every_unit(file, count - 1) }
}

pub spec fn ScreenRow.has_byte(self, side: Side, byte: Int) -> Bool {
  @piece(side) is some(piece) and piece.content_start <= byte < piece.content_end
}

// Searches down from screen row `at`, which has this byte or an earlier one of the unit's content.
pub proof fn each_byte_is_laid_out(
  laid_out: Layout,
  compared: Comparison,
  row: Size,
  side: Side,
  byte: Size,
  at: Int,
) {
  require laid_out.keeps_rows_apart(compared) and laid_out.continues_each_unit(compared)
  require row < compared.rows.size
  require compared.rows[row].unit(side) is some(unit)
    and byte < compared.units(side).content_of(unit).size
  require laid_out.screen_rows.get(at) is some(first)
    and first.row == row
    and first.piece(side) is some(piece)
    and piece.content_start <= byte
  claim any each in laid_out.screen_rows { each.row == row and each.has_byte(side, byte) }
  decreases laid_out.screen_rows.size - at

  if not laid_out.screen_rows[at].has_byte(side, byte) {
    each_byte_is_laid_out(laid_out, compared, row, side, byte, at + 1)
  }
}

// If no later piece of the unit begins at or before this byte, the one on screen row `at` holds it.
pub proof fn the_last_piece_begun_holds(
  laid_out: Layout,
  compared: Comparison,
  row: Size,
  side: Side,
  byte: Size,
  at: Size,
) {
  require laid_out.keeps_rows_apart(compared) and laid_out.continues_each_unit(compared)
  require row + 1 < laid_out.tops.size and laid_out.tops[row] <= at < laid_out.tops[row + 1]
  require laid_out.screen_rows[at].piece(side) is some(piece) and piece.content_start <= byte
  require every below in at + 1..laid_out.tops[row + 1] {
    if laid_out.screen_rows[below].piece(side) is some(piece) { byte < piece.content_start }
  }

  claim laid_out.screen_rows[at].piece(side) is some(piece)
    and compared.rows[row].unit(side) is some(unit)
    and piece.holds(byte, compared.units(side).content_of(unit).size)
}
