// Recognizes two versions that differ only by one block of lines. The general search may cut such a
// block up, if its lines have copies outside it.
import ./pairs { Pair, match_each_with_itself }
import ./wording { Drafts }

// Matches every line of the shorter file, if the other is the same with one block put in. Where the
// block could be in several places, it's in the lowest.
pub fn match_around_block(drafts: Drafts) -> List<Pair>? {
  claim (result is not none) == any place in 0..=shorter_size(drafts) { fits(drafts, place) }
  claim if result is some(pairs) {
    pairs.size == shorter_size(drafts)
      and every pair in pairs { drafts.left[pair.left].text == drafts.right[pair.right].text }
  }

  claim if are_alike(drafts) {
    result is some(pairs) and match_each_with_itself(pairs, drafts.left.size)
  }

  pairs_around(drafts, try find_place(drafts, pair => pair.is_identical(drafts)))
}

// Returns the lowest place in the shorter file where a block could be put, so that each line above
// and below it matches the line that it would then be beside.
pub inline fn find_place(drafts: Drafts, is_match: fn(Pair) -> Bool) -> Size? {
  (left, right) = (drafts.left.size, drafts.right.size)
  count = min(left, right)
  var place: Size = 0
  while place < count and is_match(Pair { left: place, right: place }) { place += 1 }
  for back in reverse 1..=count - place {
    if not is_match(Pair { left: left - back, right: right - back }) { return none }
  }

  place
}

// Matches every line of the shorter file, with the other's block at this place.
pub fn pairs_around(drafts: Drafts, place: Size) -> List<Pair> {
  (left, right) = (drafts.left.size, drafts.right.size)
  count = min(left, right)
  List.filled_by(count, line => {
    back = count - line
    if line < place {
      Pair { left: line, right: line }
    } else {
      Pair { left: left - back, right: right - back }
    }
  })
}

pub spec fn are_alike(drafts: Drafts) -> Bool {
  drafts.left.size == drafts.right.size
    and every at, line in drafts.left { line.text == drafts.right[at].text }
}

spec fn shorter_size(drafts: Drafts) -> Int { min(drafts.left.size, drafts.right.size) }

// The files begin with the same `place` lines, and both end with the rest of the shorter one.
spec fn fits(drafts: Drafts, place: Int) -> Bool {
  (left, right) = (drafts.left[..], drafts.right[..])
  (every at in 0..place { left.get(at)?.text == right.get(at)?.text })
    and every back in 1..=shorter_size(drafts) - place {
      left.get(left.size - back)?.text == right.get(right.size - back)?.text
    }
}
