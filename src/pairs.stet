// Two units that are matched, and what the searches ask about them.
//
// A unit is a line, or by paragraphs a whole paragraph. The searches only see `Drafts`, where each
// unit is written out as one `Line`, and so they speak of lines. What they hand on counts units.
import ./wording { Drafts, likeness }

// Two lines in the same place count as one edited line if they're at least this alike, in percent.
pub const min_likeness_in_place = 25

// A unit of the left file, and the unit of the right file that it became.
pub data Pair { left: Size, right: Size }

// Some of each file's lines, in order.
pub data Lines { left: [Size], right: [Size] }

// Two lines that may be matched, by their positions in the lists of a `Lines`.
pub data Spot { left: Size, right: Size }

pub fn Spot.pair(self, lines: Lines) -> Pair {
  Pair { left: lines.left[@left], right: lines.right[@right] }
}

// Which lines are in some set of pairs.
pub data Taken { left: List<Bool>, right: List<Bool> }

pub fn Taken.new(drafts: Drafts, pairs: [Pair]) -> Taken {
  var left = List.filled(drafts.left.size, false), right = List.filled(drafts.right.size, false)
  for pair in pairs { (left[pair.left], right[pair.right]) = (true, true) }
  Taken { left, right }
}

// Returns the numbers `start..end`.
pub fn positions(start: Size, end: Size) -> List<Size> {
  List.filled_by(end - start, at => start + at)
}

pub fn Pair.is_above(self, other: Pair) -> Bool { @left < other.left and @right < other.right }

pub fn Pair.is_identical(self, drafts: Drafts) -> Bool {
  drafts.left[@left].text == drafts.right[@right].text
}

// An unchanged line has twice as good a claim to stay in place as an edited one.
pub fn Pair.weight(self, drafts: Drafts) -> Int {
  (left, right) = (drafts.left[@left].text, drafts.right[@right].text)
  if left == right { 2 * left.size } else { min(left.size, right.size) }
}

pub fn Pair.likeness(self, drafts: Drafts) -> Int {
  likeness(drafts.left[@left].phrases(), drafts.right[@right].phrases())
}

pub fn Pair.could_be_an_edit(self, drafts: Drafts) -> Bool {
  @likeness(drafts) >= min_likeness_in_place
}

// Returns the lines that are `step` below these two, if both exist and have the same text.
pub fn Pair.identical_neighbor(self, drafts: Drafts, step: Int) -> Pair? {
  left = try drafts.left.get(@left + step)
  right = try drafts.right.get(@right + step)
  if left.text == right.text { Pair { left: @left + step, right: @right + step } } else { none }
}

pub fn Pair.is_distinctive(self, drafts: Drafts) -> Bool {
  drafts.left[@left].is_distinctive() and drafts.right[@right].is_distinctive()
}

pub spec fn match_each_with_itself(pairs: [Pair], count: Int) -> Bool {
  pairs.size == count and every at, pair in pairs { pair.left == at and pair.right == at }
}
