// Matches the edited lines of one gap, in order.
import diff
import ./backbone { split_backbone }
import ./pairs { Lines, Pair, differs_only_in_digits, min_likeness_in_place }
import ./phrase_index { PhraseIndex }
import ./wording { Drafts, likeness_of_at_least }

// Of the pairs that fit and are alike enough, returns those in order that are the most alike in
// all.
pub fn match_edited(drafts: Drafts, gap: Lines, fits: fn(Pair) -> Bool) -> List<Pair> {
  left = gap.left.filter(at => not drafts.left[at].is_blank())
  right = gap.right.filter(at => not drafts.right[at].is_blank())
  if left.is_empty() or right.is_empty() { return [] }

  right_phrases = right.map(at => drafts.right[at].phrases())
  var index = PhraseIndex.new()
  for j, phrases in right_phrases { index.add(j, without_repeats(phrases)) }
  var with_shape = Map<u64, List<Size>>()
  for j, at in right {
    line = drafts.right[at]
    if not line.is_formula { with_shape.get_or_insert(line.shape, []).push(j) }
  }

  // A line that has no rare phrase can only be matched by its position.
  var opposite: List<Size?> = List.filled(left.size, none)
  left_texts = left.map(at => drafts.left[at].text)
  right_texts = right.map(at => drafts.right[at].text)
  for (i, j) in diff.pair_lines(left_texts, right_texts, text => text.bytes) { opposite[i] = j }

  var scores = Map<Pair, Int>()
  for i, at in left {
    phrases = drafts.left[at].phrases()
    var candidates = index.shortlist(without_repeats(phrases))
    if opposite[i] is some(j) { candidates.push(j) }
    if with_shape.get(drafts.left[at].shape) is some(versions) { candidates.extend(versions) }
    candidates.sort()
    candidates.dedup()
    for j in reverse candidates {
      if not fits(Pair { left: at, right: right[j] }) { continue }
      score = likeness_of_at_least(min_likeness_in_place, phrases, right_phrases[j]) else continue

      // All lines without words are alike, which says little.
      scores[Pair { left: i, right: j }] = if drafts.left[at].wording.is_empty() {
        1
      } else {
        score
      }
    }
  }

  most_alike(drafts, Lines { left, right }, scores)
}

// The candidates are given by their positions in `lines`. A line that has the choice goes with its
// renumbered version, however many lines would otherwise keep their numbers.
pub fn most_alike(drafts: Drafts, lines: Lines, scores: Map<Pair, Int>) -> List<Pair> {
  var has_choice_left = List.filled(lines.left.size, false)
  var has_choice_right = List.filled(lines.right.size, false)
  for spot, _ in scores {
    if not differs_only_in_digits(drafts, pair_at(lines, spot)) {
      (has_choice_left[spot.left], has_choice_right[spot.right]) = (true, true)
    }
  }

  (chosen, _) = split_backbone(scores.keys(), lines.right.size, spot => {
    (pair, weight) = (pair_at(lines, spot), 2 * scores[spot])
    has_choice = has_choice_left[spot.left] or has_choice_right[spot.right]
    if not has_choice or not differs_only_in_digits(drafts, pair) { return weight }
    weight + if pair.has_formula(drafts) { 1 } else { 200 * lines.left.size }
  })

  chosen.map(spot => pair_at(lines, spot))
}

fn pair_at(lines: Lines, spot: Pair) -> Pair {
  Pair { left: lines.left[spot.left], right: lines.right[spot.right] }
}

fn without_repeats(take phrases: List<u64>) -> List<u64> {
  phrases.dedup()
  phrases
}
