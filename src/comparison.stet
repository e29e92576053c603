// Everything that's known about how two documents differ, whatever the size of the screen.
import ./changes { Change, are_in_order, cover_changed_rows, find_changes }
import ./document { Document, Side }
import ./highlights { Highlights }
import ./links { Link, Links }
import ./matching { match_lines }
import ./moves { Ends, Moves }
import ./rows { Row, arrange, has_each_line_in_order, has_replacements_level, is_truthful }
import ./wording { Drafts, is_rare }
import ./wrapping { Piece }

pub type Comparison {
  pub readonly left: Document,
  pub readonly right: Document,
  pub readonly rows: List<Row>,
  pub readonly changes: List<Change>,
  pub readonly highlights: Highlights,
  pub readonly moves: Moves,
  row_of_left_line: List<Size>,
  row_of_right_line: List<Size>,
}
  claim has_each_line_in_order(@rows, @left.lines.size, @right.lines.size)
  claim every row in @rows { is_truthful(row, @left.lines, @right.lines) }
  claim has_replacements_level(@rows)
  claim every change in @changes { change.end <= @rows.size }
  claim are_in_order(@changes)
  claim cover_changed_rows(@changes, @rows)
  // Whatever differs between an edited line and its partner is highlighted.
  claim every row in @rows {
    if row.kind is :edited {
      row.edited_pair() is some(pair) and @highlights.explains(pair, @left.lines, @right.lines)
    }
  }
  // A row shows the one move that the record has for its line, if there is one.
  claim every row in @rows { agrees_with_moves(row, @moves) }
  claim every row in @rows {
    if row.link is some(link) {
      row_of_line = if row.left is none { @row_of_left_line[..] } else { @row_of_right_line[..] }
      link.line < row_of_line.size
        and row_of_line[link.line] < @rows.size
        and leads_to(row, @rows[row_of_line[link.line]])
    }
  }
  // Blank or very common lines never establish a move alone.
  claim every seed in @moves.seeds {
    seed.left < @left.lines.size
      and seed.right < @right.lines.size
      and is_rare(@left.lines[seed.left], @left.lines, @right.lines)
      and is_rare(@right.lines[seed.right], @left.lines, @right.lines)
  }

pub fn Comparison.new(take left: Document, take right: Document) -> Comparison {
  claim result.left == left and result.right == right

  matched = match_lines(Drafts.new(left.lines, right.lines))
  arranged =
    arrange(left.lines, right.lines, matched.in_place, Links.new(matched.moves, matched.moved))
  edited = arranged.filter_map(row => row.edited_pair())
  Comparison {
    highlights: Highlights.new(left.lines, right.lines, edited),
    changes: find_changes(arranged),
    moves: matched.moves,
    row_of_left_line: rows_with_lines(arranged, :left),
    row_of_right_line: rows_with_lines(arranged, :right),
    rows: arranged,
    left,
    right,
  }
}

fn rows_with_lines(arranged: [Row], side: Side) -> List<Size> {
  claim result.size == arranged.filter_map(row => row.line(side)).size
  claim every nth, at in result {
    at < arranged.size
      and arranged[at].line(side) == arranged.filter_map(row => row.line(side))[nth]
  }

  var found = List<Size>()
  for at, row in arranged {
    invariant found.size == arranged[..at].filter_map(done => done.line(side)).size

    if row.line(side) is not none { found.push(at) }
  }

  found
}

// Returns the row that this one links to, or none if it isn't part of a move.
pub fn Comparison.other_end(self, row: Size) -> Size? {
  claim (result is none) == (@rows[row].link is none)
  claim if result is some(there) { there < @rows.size and leads_to(@rows[row], @rows[there]) }

  link = try @rows[row].link
  match @rows[row].moved_side() {
    :left => @row_of_right_line[link.line]
    :right => @row_of_left_line[link.line]
  }
}

// Takes a piece of a moved row's line, and returns the byte of its partner that it leads to. That's
// the counterpart of its first highlighted byte, or of its start if it has no highlight.
pub fn Comparison.linked_byte(self, row: Row, piece: Piece) -> Size {
  claim if row.edited_pair() is some(pair) {
    side = row.moved_side()
    (every at in piece.start..piece.end { not @highlights.marks(pair, side, at) })
        and @highlights.corresponds(pair, side, piece.start, result)
      or any first in piece.start..piece.end {
        @highlights.marks(pair, side, first)
          and (every at in piece.start..first { not @highlights.marks(pair, side, at) })
          and @highlights.corresponds(pair, side, first, result)
      }
  } else {
    result == piece.start
  }

  pair = row.edited_pair() else return piece.start
  side = row.moved_side()
  for at in piece.start..piece.end {
    if @highlights.is_altered(pair, side, at, at + 1) {
      return @highlights.counterpart(pair, side, at)
    }
  }

  @highlights.counterpart(pair, side, piece.start)
}

// Returns true if any of the bytes `start..end` of the row's line on this side is highlighted.
pub fn Comparison.is_highlighted(self, row: Row, side: Side, start: Size, end: Size) -> Bool {
  row.edited_pair() is some(pair) and @highlights.is_altered(pair, side, start, end)
}

// Returns the number of the change that a changed row is part of.
pub fn Comparison.change_at(self, row: Size) -> Size {
  claim if row < @rows.size and @rows[row].is_changed() {
    @changes.get(result) is some(change) and change.start <= row < change.end
  }

  @changes.partition_point(change => change.end <= row)
}

pub fn Comparison.document(self, side: Side) -> read Document {
  match side {
    :left => @left
    :right => @right
  }
}

spec fn agrees_with_moves(row: Row, moves: Moves) -> Bool {
  is_in_move(row.left, row.link, moves.left) and is_in_move(row.right, row.link, moves.right)
}

spec fn is_in_move(line: Size?, link: Link?, ends: Ends) -> Bool {
  if line is some(at) {
    at < ends.move_of_line.size and ends.move_of_line[at] == link?.move
  } else {
    true
  }
}

// The rows are at opposite ends of one move, and the second has the line that the first links to.
// If that's its partner, it links back.
pub spec fn leads_to(from: Row, to: Row) -> Bool {
  (some(link), some(back)) = (from.link, to.link) else return false
  side = from.moved_side()
  back.move == link.move
    and from.line(side.other()) is none
    and to.line(side) is none
    and to.line(side.other()) == link.line
    and (not link.is_partner or (back.is_partner and from.line(side) == back.line))
}
