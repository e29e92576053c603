// Everything that's known about how two documents differ, whatever the size of the screen.
import ./changes { Change, cover_changed_rows, find_changes }
import ./document { Document, Side }
import ./highlights { Highlights }
import ./links { Links }
import ./matching { match_lines }
import ./moves { Moves }
import ./rows { Row, arrange, has_each_line_in_order, is_truthful }
import ./wording { Drafts, is_rare }

pub type Comparison {
  pub readonly left: Document,
  pub readonly right: Document,
  pub readonly rows: List<Row>,
  pub readonly changes: List<Change>,
  pub readonly highlights: Highlights,
  pub readonly moves: Moves,
  row_of_left_line: List<Size>,
  row_of_right_line: List<Size>,
}
  claim has_each_line_in_order(@rows, @left.lines.size, @right.lines.size)
  claim every row in @rows { is_truthful(row, @left.lines, @right.lines) }
  claim every change in @changes { change.end <= @rows.size }
  claim cover_changed_rows(@changes, @rows)
  // Blank or very common lines never establish a move alone.
  claim every seed in @moves.seeds {
    seed.left < @left.lines.size
      and seed.right < @right.lines.size
      and is_rare(@left.lines[seed.left], @left.lines, @right.lines)
      and is_rare(@right.lines[seed.right], @left.lines, @right.lines)
  }

pub fn Comparison.new(take left: Document, take right: Document) -> Comparison {
  claim result.left == left and result.right == right

  matched = match_lines(Drafts.new(left.lines, right.lines))
  arranged = arrange(left.lines, right.lines, matched.in_place, Links.new(matched))
  Comparison {
    highlights: Highlights.new(left.lines, right.lines, matched.in_place + matched.moved),
    changes: find_changes(arranged),
    moves: matched.moves,
    row_of_left_line: rows_with_lines(arranged, :left),
    row_of_right_line: rows_with_lines(arranged, :right),
    rows: arranged,
    left,
    right,
  }
}

fn rows_with_lines(arranged: [Row], side: Side) -> List<Size> {
  var found = List<Size>()
  for at, row in arranged {
    if row.line(side) is not none { found.push(at) }
  }

  found
}

// Returns the row that this one links to, or none if it isn't part of a move.
pub fn Comparison.other_end(self, row: Size) -> Size? {
  link = try @rows[row].link
  match @rows[row].moved_side() {
    :left => @row_of_right_line[link.line]
    :right => @row_of_left_line[link.line]
  }
}

pub fn Comparison.document(self, side: Side) -> read Document {
  match side {
    :left => @left
    :right => @right
  }
}
