// Matches the edited lines of one gap, in order.
import diff
import ./backbone { split_heaviest_chain }
import ./digits { Score, Versions, weigh }
import ./pairs { Lines, Pair, Spot, min_likeness_in_place }
import ./phrase_index { PhraseIndex }
import ./wording { Drafts, likeness_of_at_least }

// Of the pairs that fit and are alike enough, returns those in order that are the most alike in
// all.
pub fn match_edited(drafts: Drafts, gap: Lines, fits: fn(Pair) -> Bool) -> List<Pair> {
  left = gap.left.filter(at => not drafts.left[at].is_blank())
  right = gap.right.filter(at => not drafts.right[at].is_blank())
  if left.is_empty() or right.is_empty() { return [] }

  right_phrases = right.map(at => drafts.right[at].phrases())
  var index = PhraseIndex.new()
  for j, phrases in right_phrases { index.add(j, without_repeats(phrases)) }
  versions = Versions.new(drafts.right, right)

  // A line that has no rare phrase can only be matched by its position.
  var opposite: List<Size?> = List.filled(left.size, none)
  left_texts = left.map(at => drafts.left[at].text)
  right_texts = right.map(at => drafts.right[at].text)
  for (i, j) in diff.pair_lines(left_texts, right_texts, text => text.bytes) { opposite[i] = j }

  var scores = Map<Spot, Score>()
  for i, at in left {
    phrases = drafts.left[at].phrases()
    var shortlist = index.shortlist(without_repeats(phrases))
    if opposite[i] is some(j) { shortlist.push(j) }
    shortlist.extend(versions.of(drafts.left[at]))
    shortlist.sort()
    shortlist.dedup()
    for j in reverse shortlist {
      if not fits(Pair { left: at, right: right[j] }) { continue }
      score = likeness_of_at_least(min_likeness_in_place, phrases, right_phrases[j]) else continue

      // All lines without words are alike, which says little.
      scores[Spot { left: i, right: j }] = if drafts.left[at].wording.is_empty() {
        1
      } else {
        score
      }
    }
  }

  most_alike(drafts, Lines { left, right }, scores)
}

// Returns the spots in order that score the most in all, with digits going before words.
pub fn most_alike(drafts: Drafts, lines: Lines, scores: Map<Spot, Score>) -> List<Pair> {
  weighed = weigh(drafts, lines, scores)
  (chosen, _) = split_heaviest_chain(
    weighed,
    lines.right.size,
    ((spot, _)) => spot.right,
    ((_, weight)) => weight,
  )
  chosen.map(((spot, _)) => spot.pair(lines))
}

fn without_repeats(take phrases: List<u64>) -> List<u64> {
  phrases.dedup()
  phrases
}
