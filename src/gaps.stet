// Adds matches in the gaps between pairs that are in order.
import diff
import ./pairs { Lines, Pair }
import ./wording { Drafts }

// Returns the anchors, with what `match_gap` finds above, between and below them.
pub fn fill_gaps(lines: Lines, anchors: [Pair], match_gap: fn(Lines) -> List<Pair>) -> List<Pair> {
  var pairs = List<Pair>(), left = 0, right = 0
  for anchor in anchors {
    (left_start, right_start) = (left, right)
    while lines.left[left] < anchor.left { left += 1 }
    while lines.right[right] < anchor.right { right += 1 }
    if left > left_start and right > right_start {
      gap = Lines { left: lines.left[left_start..left], right: lines.right[right_start..right] }
      pairs.append(match_gap(gap))
    }

    pairs.push(anchor)
    left += 1
    right += 1
  }

  pairs + match_gap(Lines { left: lines.left[left..], right: lines.right[right..] })
}

// Returns the identical lines that a diff of the gap finds.
pub fn match_same(drafts: Drafts, gap: Lines, with_blanks: Bool) -> List<Pair> {
  left = gap.left.filter(at => with_blanks or not drafts.left[at].is_blank())
  right = gap.right.filter(at => with_blanks or not drafts.right[at].is_blank())
  changes = diff.items(left.map(at => drafts.left[at].text), right.map(at => drafts.right[at].text))
  changes.filter_map(change => {
    :same(i, j) = change else return none
    Pair { left: left[i], right: right[j] }
  })
}

// Returns the anchors, with the identical lines that fit between them.
pub fn fill_with_same(
  drafts: Drafts,
  lines: Lines,
  anchors: [Pair],
  with_blanks: Bool,
) -> List<Pair> {
  fill_gaps(lines, anchors, gap => match_same(drafts, gap, with_blanks))
}
