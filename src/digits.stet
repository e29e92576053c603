// The rule that digits go before words. Given the choice, a line is matched in place with a version
// of it that differs only in digits, such as its renumbered heading. The lines of a formula differ
// only in digits even if they're unrelated, so among those it just breaks a tie.
//
// To look for versions among many lines, or to rank them, this goes by `Line.shape`, which is only
// a hash. A pair that's to go before all others is made sure of by `differs_only_in_digits`.
import unicode
import ./pairs { Lines, Pair, Spot }
import ./wording { Drafts, Line }

// How good a match is, before this rule.
pub const max_score = 100
pub type Score = Int where 1 <= it <= max_score

// What a version gains if it can only win a tie.
const tie_break = 1

pub fn differs_only_in_digits(drafts: Drafts, pair: Pair) -> Bool {
  (left, right) = (drafts.left[pair.left], drafts.right[pair.right])
  left.text == right.text
    or (left.shape == right.shape and without_digits(left.text) == without_digits(right.text))
}

fn without_digits(text: Str) -> List<Char> { text.chars.filter(char => not unicode.is_digit(char)) }

pub fn has_formula(drafts: Drafts, pair: Pair) -> Bool {
  drafts.left[pair.left].is_formula or drafts.right[pair.right].is_formula
}

// Finds a line's versions among some lines of the other file, though they may share no phrase.
pub type Versions { with_shape: Map<u64, List<Size>> }

pub fn Versions.new(file: [Line], lines: [Size]) -> Versions {
  var with_shape = Map<u64, List<Size>>()
  for position, at in lines {
    if not file[at].is_formula { with_shape.get_or_insert(file[at].shape, []).push(position) }
  }

  Versions { with_shape }
}

// Returns their positions in the list that was given.
pub fn Versions.of(self, line: Line) -> [Size] {
  if @with_shape.get(line.shape) is some(positions) { positions } else { [] }
}

// Returns just the lines that have a version on the other side, even one of a formula.
pub fn lines_with_versions(drafts: Drafts, lines: Lines) -> (List<Size>, List<Size>) {
  right_shapes = Set.of(lines.right.map(at => drafts.right[at].shape))
  left = lines.left.filter(at => right_shapes.has(drafts.left[at].shape))
  left_shapes = Set.of(left.map(at => drafts.left[at].shape))
  (left, lines.right.filter(at => left_shapes.has(drafts.right[at].shape)))
}

// The rule for a search that adds up the weights of all its matches. A line only has the choice if
// it could also be matched with other words, so a lone "Page 2" doesn't displace several edits.
pub fn weigh(drafts: Drafts, lines: Lines, scores: Map<Spot, Score>) -> List<(Spot, Int)> {
  var has_choice_left = List.filled(lines.left.size, false)
  var has_choice_right = List.filled(lines.right.size, false)
  var weighed = List<(Spot, Int)>(), versions = List<Size>()

  // The scores are scaled up, so that a tie-break is worth less than a point.
  point = 2 * tie_break
  for spot, score in scores {
    if differs_only_in_digits(drafts, spot.pair(lines)) {
      versions.push(weighed.size)
    } else {
      (has_choice_left[spot.left], has_choice_right[spot.right]) = (true, true)
    }

    weighed.push((spot, point * score))
  }

  // This is the most that the scores of all the lines could come to.
  outweighs_all = point * max_score * lines.left.size
  for at in versions {
    spot = weighed[at].0
    if not has_choice_left[spot.left] and not has_choice_right[spot.right] { continue }
    weighed[at].1 += if has_formula(drafts, spot.pair(lines)) { tie_break } else { outweighs_all }
  }

  weighed
}

// A line, and how many unchanged lines are above it. Lines with the same count are in the same
// place.
pub data Placed { line: Size, place: Size }

// The rule for a search that takes the best match first, wherever it is. It has the shapes that
// both files have in the same place.
pub type VersionsInPlace { shapes: Set<(Size, u64)> }

pub fn VersionsInPlace.new(drafts: Drafts, left: [Placed], right: [Placed]) -> VersionsInPlace {
  shapes = shapes_in_place(drafts.left, left).intersection(shapes_in_place(drafts.right, right))
  VersionsInPlace { shapes }
}

fn shapes_in_place(file: [Line], lines: [Placed]) -> Set<(Size, u64)> {
  var shapes = Set<(Size, u64)>()
  for each in lines {
    if not file[each.line].is_formula { shapes.add((each.place, file[each.line].shape)) }
  }

  shapes
}

// Returns what this match gains, or none if it would give other words to a line that has a version
// in place.
pub fn VersionsInPlace.bonus(self, drafts: Drafts, left: Placed, right: Placed) -> Int? {
  one = (left.place, drafts.left[left.line].shape)
  other = (right.place, drafts.right[right.line].shape)
  has_version = @shapes.has(one) or @shapes.has(other)
  pair = Pair { left: left.line, right: right.line }
  if has_version and not differs_only_in_digits(drafts, pair) { return none }
  if one == other { tie_break } else { 0 }
}
