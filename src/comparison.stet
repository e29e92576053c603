// Everything that's known about how two documents differ, whatever the size of the screen.
import ./changes { Change, are_in_order, cover_changed_rows, find_changes }
import ./document { Document, Side }
import ./highlights { Highlights }
import ./links { Link, Links }
import ./matching { match_lines }
import ./moves { Ends, Moves }
import ./rows { Row, arrange, has_each_unit_in_order, has_replacements_level, is_truthful }
import ./units { Mode, Units }
import ./wording { Drafts, is_rare_unit }
import ./wrapping { Piece }

pub type Comparison {
  pub readonly left: Units,
  pub readonly right: Units,
  pub readonly rows: List<Row>,
  pub readonly changes: List<Change>,
  pub readonly highlights: Highlights,
  pub readonly moves: Moves,
  row_of_left_unit: List<Size>,
  row_of_right_unit: List<Size>,
}
  claim @left.mode == @right.mode
  claim has_each_unit_in_order(@rows, @left.size(), @right.size())
  claim every row in @rows { is_truthful(row, @left, @right) }
  claim has_replacements_level(@rows)
  claim every change in @changes { change.end <= @rows.size }
  claim are_in_order(@changes)
  claim cover_changed_rows(@changes, @rows)
  // By paragraphs, this says that files which differ only in filling have no changes.
  claim if @left.texts() == @right.texts() { @changes.is_empty() }
  // Whatever differs between an edited unit and its partner is highlighted.
  claim every row in @rows {
    if row.kind is :edited {
      row.edited_pair() is some(pair) and @highlights.explains(pair, @left, @right)
    }
  }
  // A row shows the one move that the record has for its unit, if there is one.
  claim every row in @rows { agrees_with_moves(row, @moves) }
  claim every row in @rows {
    if row.link is some(link) {
      row_of_unit = if row.left is none { @row_of_left_unit[..] } else { @row_of_right_unit[..] }
      link.unit < row_of_unit.size
        and row_of_unit[link.unit] < @rows.size
        and leads_to(row, @rows[row_of_unit[link.unit]])
    }
  }
  // Blank or very common lines never establish a move alone, and nor do very common paragraphs.
  claim every seed in @moves.seeds {
    is_rare_unit(@left, seed.left, @left, @right)
      and is_rare_unit(@right, seed.right, @left, @right)
  }

pub fn Comparison.new(take original: Document, take revised: Document, mode: Mode) -> Comparison {
  claim result.left.document == original and result.right.document == revised
  claim result.mode() == mode

  (left, right) = (Units.new(original, mode), Units.new(revised, mode))
  matched = match_lines(Drafts.of_units(left, right))
  arranged = arrange(left, right, matched.in_place, Links.new(matched.moves, matched.moved))
  prove if left.texts() == right.texts() {
    every row in arranged { not row.is_changed() }
  }

  edited = arranged.filter_map(row => row.edited_pair())
  Comparison {
    highlights: Highlights.new(left, right, edited),
    changes: find_changes(arranged),
    moves: matched.moves,
    row_of_left_unit: rows_with_units(arranged, :left),
    row_of_right_unit: rows_with_units(arranged, :right),
    rows: arranged,
    left,
    right,
  }
}

fn rows_with_units(arranged: [Row], side: Side) -> List<Size> {
  claim result.size == arranged.filter_map(row => row.unit(side)).size
  claim every nth, at in result {
    at < arranged.size
      and arranged[at].unit(side) == arranged.filter_map(row => row.unit(side))[nth]
  }

  var found = List<Size>()
  for at, row in arranged {
    invariant found.size == arranged[..at].filter_map(done => done.unit(side)).size

    if row.unit(side) is not none { found.push(at) }
  }

  found
}

// Returns the row that this one links to, or none if it isn't part of a move.
pub fn Comparison.other_end(self, row: Size) -> Size? {
  claim (result is none) == (@rows[row].link is none)
  claim if result is some(there) { there < @rows.size and leads_to(@rows[row], @rows[there]) }

  link = try @rows[row].link
  match @rows[row].moved_side() {
    :left => @row_of_right_unit[link.unit]
    :right => @row_of_left_unit[link.unit]
  }
}

// Takes a piece of a moved row, and returns the byte of its partner's content that it leads to.
// That's the counterpart of its first highlighted byte, or of its start if it has no highlight.
pub fn Comparison.linked_byte(self, row: Row, piece: Piece) -> Size {
  claim if row.edited_pair() is some(pair) {
    side = row.moved_side()
    (every at in piece.content_start..piece.content_end { not @highlights.marks(pair, side, at) })
        and @highlights.corresponds(pair, side, piece.content_start, result)
      or any first in piece.content_start..piece.content_end {
        @highlights.marks(pair, side, first)
          and (every at in piece.content_start..first { not @highlights.marks(pair, side, at) })
          and @highlights.corresponds(pair, side, first, result)
      }
  } else {
    result == piece.content_start
  }

  pair = row.edited_pair() else return piece.content_start
  side = row.moved_side()
  for at in piece.content_start..piece.content_end {
    if @highlights.is_altered(pair, side, at, at + 1) {
      return @highlights.counterpart(pair, side, at)
    }
  }

  @highlights.counterpart(pair, side, piece.content_start)
}

// Returns true if any of the bytes `start..end` is highlighted, in the content of the row's unit on
// this side.
pub fn Comparison.is_highlighted(self, row: Row, side: Side, start: Size, end: Size) -> Bool {
  row.edited_pair() is some(pair) and @highlights.is_altered(pair, side, start, end)
}

// Returns the number of the change that a changed row is part of.
pub fn Comparison.change_at(self, row: Size) -> Size {
  claim if row < @rows.size and @rows[row].is_changed() {
    @changes.get(result) is some(change) and change.start <= row < change.end
  }

  @changes.partition_point(change => change.end <= row)
}

pub fn Comparison.mode(self) -> Mode { @left.mode }

pub fn Comparison.units(self, side: Side) -> read Units {
  match side {
    :left => @left
    :right => @right
  }
}

pub fn Comparison.document(self, side: Side) -> read Document { @units(side).document }

spec fn agrees_with_moves(row: Row, moves: Moves) -> Bool {
  is_in_move(row.left, row.link, moves.left) and is_in_move(row.right, row.link, moves.right)
}

spec fn is_in_move(unit: Size?, link: Link?, ends: Ends) -> Bool {
  if unit is some(at) {
    at < ends.move_of_unit.size and ends.move_of_unit[at] == link?.move
  } else {
    true
  }
}

// The rows are at opposite ends of one move, and the second has the unit that the first links to.
// If that's its partner, it links back.
pub spec fn leads_to(from: Row, to: Row) -> Bool {
  (some(link), some(back)) = (from.link, to.link) else return false
  side = from.moved_side()
  back.move == link.move
    and from.unit(side.other()) is none
    and to.unit(side) is none
    and to.unit(side.other()) == link.unit
    and (not link.is_partner or (back.is_partner and from.unit(side) == back.unit))
}
