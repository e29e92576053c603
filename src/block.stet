// Recognizes two versions that differ only by one block of lines. The general search may cut such a
// block up, if its lines have copies outside it.
import ./pairs { Pair, match_each_with_itself }
import ./wording { Drafts }

// Matches every line of the shorter file, if the other is the same with one block put in. Where the
// block could be in several places, it's in the lowest.
pub fn match_around_block(drafts: Drafts) -> List<Pair>? {
  claim (result is not none) == any place in 0..=shorter_size(drafts) { fits(drafts, place) }
  claim if result is some(pairs) {
    pairs.size == shorter_size(drafts)
      and every pair in pairs { drafts.left[pair.left].text == drafts.right[pair.right].text }
  }

  claim if are_alike(drafts) {
    result is some(pairs) and match_each_with_itself(pairs, drafts.left.size)
  }

  (left, right) = (drafts.left[..], drafts.right[..])
  count = min(left.size, right.size)
  var place: Size = 0
  while place < count and left[place].text == right[place].text { place += 1 }
  for back in 1..=count - place {
    if left[left.size - back].text != right[right.size - back].text { return none }
  }

  List.filled_by(count, line => {
    back = count - line
    if line < place {
      Pair { left: line, right: line }
    } else {
      Pair { left: left.size - back, right: right.size - back }
    }
  })
}

pub spec fn are_alike(drafts: Drafts) -> Bool {
  drafts.left.size == drafts.right.size
    and every at, line in drafts.left { line.text == drafts.right[at].text }
}

spec fn shorter_size(drafts: Drafts) -> Int { min(drafts.left.size, drafts.right.size) }

// The files begin with the same `place` lines, and both end with the rest of the shorter one.
spec fn fits(drafts: Drafts, place: Int) -> Bool {
  (left, right) = (drafts.left[..], drafts.right[..])
  (every at in 0..place { left.get(at)?.text == right.get(at)?.text })
    and every back in 1..=shorter_size(drafts) - place {
      left.get(left.size - back)?.text == right.get(right.size - back)?.text
    }
}
