// Picks out the words that differ between matched lines.
import diff
import ./alignment { Pair }
import ./document { Side }

// The bytes `start..end` of a line.
data Span { start: Size, end: Size }

// The altered parts of each edited line, in order.
pub type Highlights { spans: Map<(Side, Size), List<Span>> }

pub fn Highlights.new(left_lines: [Text], right_lines: [Text], pairs: [Pair]) -> Highlights {
  var spans = Map<(Side, Size), List<Span>>()
  for pair in pairs {
    if left_lines[pair.left] == right_lines[pair.right] { continue }
    segments = diff.words(left_lines[pair.left], right_lines[pair.right])
    spans[(:left, pair.left)] = spans_of(segments, :removed)
    spans[(:right, pair.right)] = spans_of(segments, :added)
  }

  Highlights { spans }
}

fn spans_of(segments: [diff.Segment], kind: diff.ChangeKind) -> List<Span> {
  var spans = List<Span>(), start: Size = 0
  for segment in segments {
    end = start + segment.text.size
    if segment.kind == kind { spans.push(Span { start, end }) }
    if segment.kind == kind or segment.kind is :same { start = end }
  }

  spans
}

// Returns true if any of the bytes `start..end` of this line was altered.
pub fn Highlights.is_altered(self, side: Side, line: Size, start: Size, end: Size) -> Bool {
  spans = @spans.get((side, line)) else return false
  spans.get(spans.partition_point(span => span.end <= start)) is some(next) and next.start < end
}
