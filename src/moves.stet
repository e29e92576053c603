// The record of which units moved, be they lines or paragraphs. It keeps the rules about moves,
// whatever a search asks of it.
import ./document { Side }
import ./pairs { Pair, positions }
import ./wording { Drafts }

// The units `first..=last` of one file. `Units.first_line` gives their line numbers.
pub data Passage { first: Size, last: Size } where first <= last

pub fn Passage.has(self, unit: Int) -> Bool { @first <= unit <= @last }

pub fn Passage.units(self) -> List<Size> { positions(@first, @last + 1) }

// One file's end of each move, by the move's number.
pub type Ends { pub readonly passages: List<Passage>, pub readonly move_of_unit: List<Size?> }
  claim every passage in @passages { passage.last < @move_of_unit.size }
  claim every unit, owner in @move_of_unit {
    if owner is some(move) { move < @passages.size and @passages[move].has(unit) }
  }
  claim every move, passage in @passages {
    every unit in passage.first..=passage.last { @move_of_unit[unit] == move }
  }

pub proof fn a_unit_is_in_at_most_one_move(ends: Ends, unit: Int, one: Size, other: Size) {
  require one < other < ends.passages.size
  claim not (ends.passages[one].has(unit) and ends.passages[other].has(unit))
}

fn Ends.new(unit_count: Size) -> Ends {
  Ends { passages: [], move_of_unit: List.filled(unit_count, none) }
}

fn Ends.start(edit self, unit: Size) {
  proved require unit < @move_of_unit.size and @move_of_unit[unit] is none

  @move_of_unit[unit] = @passages.size
  @passages.push(Passage { first: unit, last: unit })
}

// Returns the start and end of the units that a move would gain by growing as far as `unit`.
fn Ends.growth(self, move: Size, unit: Size) -> (Int, Int) {
  passage = @passages[move]
  if unit < passage.first { (unit, passage.first) } else { (passage.last + 1, unit + 1) }
}

fn Ends.can_grow(self, move: Size, unit: Size) -> Bool {
  (start, end) = @growth(move, unit)
  every gained in start..end { @move_of_unit[gained] is none }
}

fn Ends.grow(edit self, move: Size, unit: Size) {
  proved require move < @passages.size and unit < @move_of_unit.size and @can_grow(move, unit)

  (start, end) = @growth(move, unit)
  for gained in start..end { @move_of_unit[gained] = move }
  passage = @passages[move]
  @passages[move] = Passage { first: min(passage.first, unit), last: max(passage.last, unit) }
}

pub type Moves {
  pub readonly left: Ends,
  pub readonly right: Ends,
  // The pair of units that established each move.
  pub readonly seeds: List<Pair>,
}
  claim @left.passages.size == @seeds.size and @right.passages.size == @seeds.size
  claim every move, seed in @seeds {
    @left.passages[move].has(seed.left) and @right.passages[move].has(seed.right)
  }

pub fn Moves.new(drafts: Drafts) -> Moves {
  Moves { left: Ends.new(drafts.left.size), right: Ends.new(drafts.right.size), seeds: [] }
}

pub fn Moves.ends(self, side: Side) -> read Ends {
  match side {
    :left => @left
    :right => @right
  }
}

// A unit up, or a unit down.
pub type Step = Int where it == -1 or it == 1

// The top or the bottom of a move, by the step that leads out of it.
pub data Edge { move: Size, step: Step }

// Returns the move's unit at this edge, in each file.
pub fn Moves.outermost(self, edge: Edge) -> Pair {
  (left, right) = (@left.passages[edge.move], @right.passages[edge.move])
  if edge.step > 0 {
    Pair { left: left.last, right: right.last }
  } else {
    Pair { left: left.first, right: right.first }
  }
}

// Starts a move of one unit, and returns its number. Returns none unless both units are distinctive
// and in no move yet.
pub fn Moves.start(edit self, drafts: Drafts, seed: Pair) -> Size? {
  claim if result is none {
    @seeds == old @seeds
  } else {
    seed.is_distinctive(drafts) and @seeds == old @seeds + [seed]
  }

  is_free = @left.move_of_unit[seed.left] is none and @right.move_of_unit[seed.right] is none
  if not is_free or not seed.is_distinctive(drafts) { return none }
  @left.start(seed.left)
  @right.start(seed.right)
  @seeds.push(seed)
  @seeds.size - 1
}

// Extends a move as far as `pair`. Returns false, and changes nothing, if another is in the way.
pub fn Moves.grow(edit self, move: Size, pair: Pair) -> Bool {
  require move < @seeds.size
  require pair.left < @left.move_of_unit.size and pair.right < @right.move_of_unit.size
  claim @seeds == old @seeds
  claim @left.grew_at_most_to(old @left, move, pair.left)
  claim @right.grew_at_most_to(old @right, move, pair.right)

  if not @left.can_grow(move, pair.left) or not @right.can_grow(move, pair.right) { return false }
  @left.grow(move, pair.left)
  @right.grow(move, pair.right)
  true
}

// No unit has changed hands, apart from those between the move and `limit`.
pub spec fn Ends.grew_at_most_to(self, before: Ends, move: Size, limit: Size) -> Bool {
  before.passages.get(move) is some(passage)
    and @move_of_unit.size == before.move_of_unit.size
    and every unit, owner in @move_of_unit {
      owner == before.move_of_unit[unit]
        or limit <= unit < passage.first
        or passage.last < unit <= limit
    }
}
