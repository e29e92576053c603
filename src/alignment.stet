// Matches lines that are in the same order in both files.
import diff
import unicode
import ./backbone { split_backbone }
import ./phrase_index { PhraseIndex }
import ./repeats { lower_gaps, make_room_for_edits }
import ./wording { Drafts, likeness, likeness_of_at_least }

// Two lines in the same place count as one edited line if they're at least this alike, in percent.
const min_likeness_in_place = 25

// A line of the left file, and the line of the right file that it became.
pub data Pair { left: Size, right: Size }

// Some of each file's lines, in order.
pub data Lines { left: [Size], right: [Size] }

// Which lines are in some set of pairs.
pub data Taken { left: List<Bool>, right: List<Bool> }

pub fn Taken.new(drafts: Drafts, pairs: [Pair]) -> Taken {
  var left = List.filled(drafts.left.size, false), right = List.filled(drafts.right.size, false)
  for pair in pairs { (left[pair.left], right[pair.right]) = (true, true) }
  Taken { left, right }
}

pub fn line_numbers(start: Size, end: Size) -> List<Size> {
  List.filled_by(end - start, at => start + at)
}

// Returns the `anchors`, which have to be in order, with the matches that fit between them. An
// anchor may end up on a copy of its line. Blank lines go last, so that they can't pull a paragraph
// away from its edited version.
pub fn align(drafts: Drafts, lines: Lines, anchors: [Pair]) -> List<Pair> {
  same = fill_gaps(lines, anchors, gap => match_same(drafts, gap, with_blanks: false))
  with_room = make_room_for_edits(drafts, lines, same)
  edited = fill_gaps(lines, with_room, gap => match_edited(drafts, gap, _ => true))
  var pairs = fill_gaps(lines, edited, gap => match_same(drafts, gap, with_blanks: true))

  // Lowering can bring two identical lines into the same gap.
  loop {
    lowered = lower_gaps(drafts, lines, pairs)
    if lowered == pairs { return pairs }
    pairs = fill_gaps(lines, lowered, gap => match_same(drafts, gap, with_blanks: true))
    if pairs.size == lowered.size { return pairs }
  }
}

pub fn fill_gaps(lines: Lines, anchors: [Pair], match_gap: fn(Lines) -> List<Pair>) -> List<Pair> {
  var pairs = List<Pair>(), left = 0, right = 0
  for anchor in anchors {
    (left_start, right_start) = (left, right)
    while lines.left[left] < anchor.left { left += 1 }
    while lines.right[right] < anchor.right { right += 1 }
    if left > left_start and right > right_start {
      gap = Lines { left: lines.left[left_start..left], right: lines.right[right_start..right] }
      pairs.append(match_gap(gap))
    }

    pairs.push(anchor)
    left += 1
    right += 1
  }

  pairs + match_gap(Lines { left: lines.left[left..], right: lines.right[right..] })
}

pub fn match_same(drafts: Drafts, gap: Lines, with_blanks: Bool) -> List<Pair> {
  left = gap.left.filter(at => with_blanks or not drafts.left[at].is_blank())
  right = gap.right.filter(at => with_blanks or not drafts.right[at].is_blank())
  changes = diff.items(left.map(at => drafts.left[at].text), right.map(at => drafts.right[at].text))
  changes.filter_map(change => {
    :same(i, j) = change else return none
    Pair { left: left[i], right: right[j] }
  })
}

// Of the pairs that fit and are alike enough, returns those in order that are the most alike in
// all.
pub fn match_edited(drafts: Drafts, gap: Lines, fits: fn(Pair) -> Bool) -> List<Pair> {
  left = gap.left.filter(at => not drafts.left[at].is_blank())
  right = gap.right.filter(at => not drafts.right[at].is_blank())
  if left.is_empty() or right.is_empty() { return [] }

  right_phrases = right.map(at => drafts.right[at].phrases())
  var index = PhraseIndex.new()
  for j, phrases in right_phrases { index.add(j, without_repeats(phrases)) }
  var with_shape = Map<u64, List<Size>>()
  for j, at in right {
    line = drafts.right[at]
    if not line.is_formula { with_shape.get_or_insert(line.shape, []).push(j) }
  }

  // A line that has no rare phrase can only be matched by its position.
  var opposite: List<Size?> = List.filled(left.size, none)
  left_texts = left.map(at => drafts.left[at].text)
  right_texts = right.map(at => drafts.right[at].text)
  for (i, j) in diff.pair_lines(left_texts, right_texts, text => text.bytes) { opposite[i] = j }

  var scores = Map<Pair, Int>()
  for i, at in left {
    phrases = drafts.left[at].phrases()
    var candidates = index.shortlist(without_repeats(phrases))
    if opposite[i] is some(j) { candidates.push(j) }
    if with_shape.get(drafts.left[at].shape) is some(versions) { candidates.extend(versions) }
    candidates.sort()
    candidates.dedup()
    for j in reverse candidates {
      if not fits(Pair { left: at, right: right[j] }) { continue }
      score = likeness_of_at_least(min_likeness_in_place, phrases, right_phrases[j]) else continue

      // All lines without words are alike, which says little.
      scores[Pair { left: i, right: j }] = if drafts.left[at].wording.is_empty() {
        1
      } else {
        score
      }
    }
  }

  most_alike(drafts, Lines { left, right }, scores)
}

// The candidates are given by their positions in `lines`. A line that has the choice goes with its
// renumbered version, however many lines would otherwise keep their numbers.
pub fn most_alike(drafts: Drafts, lines: Lines, scores: Map<Pair, Int>) -> List<Pair> {
  var has_choice_left = List.filled(lines.left.size, false)
  var has_choice_right = List.filled(lines.right.size, false)
  for spot, _ in scores {
    if not differs_only_in_digits(drafts, lines.pair_at(spot)) {
      (has_choice_left[spot.left], has_choice_right[spot.right]) = (true, true)
    }
  }

  (chosen, _) = split_backbone(scores.keys(), lines.right.size, spot => {
    (pair, weight) = (lines.pair_at(spot), 2 * scores[spot])
    has_choice = has_choice_left[spot.left] or has_choice_right[spot.right]
    if not has_choice or not differs_only_in_digits(drafts, pair) { return weight }
    weight + if pair.has_formula(drafts) { 1 } else { 200 * lines.left.size }
  })

  chosen.map(spot => lines.pair_at(spot))
}

fn Lines.pair_at(self, spot: Pair) -> Pair {
  Pair { left: @left[spot.left], right: @right[spot.right] }
}

fn without_repeats(take phrases: List<u64>) -> List<u64> {
  phrases.dedup()
  phrases
}

pub fn Pair.is_above(self, other: Pair) -> Bool { @left < other.left and @right < other.right }

pub fn Pair.is_identical(self, drafts: Drafts) -> Bool {
  drafts.left[@left].text == drafts.right[@right].text
}

// An unchanged line has twice as good a claim to stay in place as an edited one.
pub fn Pair.weight(self, drafts: Drafts) -> Int {
  (left, right) = (drafts.left[@left].text, drafts.right[@right].text)
  if left == right { 2 * left.size } else { min(left.size, right.size) }
}

pub fn Pair.likeness(self, drafts: Drafts) -> Int {
  likeness(drafts.left[@left].phrases(), drafts.right[@right].phrases())
}

pub fn Pair.could_be_an_edit(self, drafts: Drafts) -> Bool {
  @likeness(drafts) >= min_likeness_in_place
}

pub fn differs_only_in_digits(drafts: Drafts, pair: Pair) -> Bool {
  (left, right) = (drafts.left[pair.left], drafts.right[pair.right])
  left.text == right.text
    or (left.shape == right.shape and without_digits(left.text) == without_digits(right.text))
}

fn without_digits(text: Str) -> List<Char> { text.chars.filter(char => not unicode.is_digit(char)) }

// Two lines of a formula differ only in digits even if they're unrelated, so that just breaks a
// tie.
pub fn Pair.has_formula(self, drafts: Drafts) -> Bool {
  drafts.left[@left].is_formula or drafts.right[@right].is_formula
}

// Returns the lines that are `step` below these two, if both exist and have the same text.
pub fn Pair.identical_neighbor(self, drafts: Drafts, step: Int) -> Pair? {
  left = try drafts.left.get(@left + step)
  right = try drafts.right.get(@right + step)
  if left.text == right.text { Pair { left: @left + step, right: @right + step } } else { none }
}

pub fn Pair.is_distinctive(self, drafts: Drafts) -> Bool {
  drafts.left[@left].is_distinctive() and drafts.right[@right].is_distinctive()
}

pub spec fn match_each_with_itself(pairs: [Pair], count: Int) -> Bool {
  pairs.size == count and every at, pair in pairs { pair.left == at and pair.right == at }
}
