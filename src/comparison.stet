// Everything that's known about how two documents differ, whatever the size of the screen.
import ./alignment { Lines, align }
import ./document { Document, Side }
import ./highlights { Highlights }
import ./rows { Row, arrange, has_each_line_in_order, is_truthful }
import ./wording { Drafts }

pub type Comparison {
  pub readonly left: Document,
  pub readonly right: Document,
  pub readonly rows: List<Row>,
  pub readonly highlights: Highlights,
}
  claim has_each_line_in_order(@rows, @left.lines.size, @right.lines.size)
  claim every row in @rows { is_truthful(row, @left.lines, @right.lines) }

pub fn Comparison.new(take left: Document, take right: Document) -> Comparison {
  claim result.left == left and result.right == right

  drafts = Drafts.new(left.lines, right.lines)
  left_numbers: List<Size> = List.filled_by(left.lines.size, at => at)
  right_numbers: List<Size> = List.filled_by(right.lines.size, at => at)
  pairs = align(drafts, Lines { left: left_numbers, right: right_numbers }, [])
  arranged = arrange(left.lines, right.lines, pairs)
  altered = Highlights.new(left.lines, right.lines, pairs)
  Comparison { left, right, rows: arranged, highlights: altered }
}

pub fn Comparison.document(self, side: Side) -> read Document {
  match side {
    :left => @left
    :right => @right
  }
}
