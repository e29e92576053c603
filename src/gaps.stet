// Adds matches in the gaps between pairs that are in order.
import diff
import ./pairs { Lines, Pair }
import ./wording { Drafts }

pub fn fill_gaps(lines: Lines, anchors: [Pair], match_gap: fn(Lines) -> List<Pair>) -> List<Pair> {
  var pairs = List<Pair>(), left = 0, right = 0
  for anchor in anchors {
    (left_start, right_start) = (left, right)
    while lines.left[left] < anchor.left { left += 1 }
    while lines.right[right] < anchor.right { right += 1 }
    if left > left_start and right > right_start {
      gap = Lines { left: lines.left[left_start..left], right: lines.right[right_start..right] }
      pairs.append(match_gap(gap))
    }

    pairs.push(anchor)
    left += 1
    right += 1
  }

  pairs + match_gap(Lines { left: lines.left[left..], right: lines.right[right..] })
}

pub fn match_same(drafts: Drafts, gap: Lines, with_blanks: Bool) -> List<Pair> {
  left = gap.left.filter(at => with_blanks or not drafts.left[at].is_blank())
  right = gap.right.filter(at => with_blanks or not drafts.right[at].is_blank())
  changes = diff.items(left.map(at => drafts.left[at].text), right.map(at => drafts.right[at].text))
  changes.filter_map(change => {
    :same(i, j) = change else return none
    Pair { left: left[i], right: right[j] }
  })
}
