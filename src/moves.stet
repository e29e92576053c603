// The record of which lines moved. It keeps the rules about moves, whatever a search asks of it.
import ./document { Side }
import ./pairs { Pair, line_numbers }
import ./wording { Drafts }

// The lines `first..=last` of one file.
pub data Passage { first: Size, last: Size } where first <= last

pub fn Passage.has(self, line: Int) -> Bool { @first <= line <= @last }

pub fn Passage.lines(self) -> List<Size> { line_numbers(@first, @last + 1) }

// One file's end of each move, by the move's number.
pub type Ends { pub readonly passages: List<Passage>, pub readonly move_of_line: List<Size?> }
  claim every passage in @passages { passage.last < @move_of_line.size }
  claim every line, owner in @move_of_line {
    if owner is some(move) { move < @passages.size and @passages[move].has(line) }
  }
  claim every move, passage in @passages {
    every line in passage.first..=passage.last { @move_of_line[line] == move }
  }

pub proof fn a_line_is_in_at_most_one_move(ends: Ends, line: Int, one: Size, other: Size) {
  require one < other < ends.passages.size
  claim not (ends.passages[one].has(line) and ends.passages[other].has(line))
}

fn Ends.new(line_count: Size) -> Ends {
  Ends { passages: [], move_of_line: List.filled(line_count, none) }
}

fn Ends.start(edit self, line: Size) {
  proved require line < @move_of_line.size and @move_of_line[line] is none

  @move_of_line[line] = @passages.size
  @passages.push(Passage { first: line, last: line })
}

// Returns the start and end of the lines that a move would gain by growing as far as `line`.
fn Ends.growth(self, move: Size, line: Size) -> (Int, Int) {
  passage = @passages[move]
  if line < passage.first { (line, passage.first) } else { (passage.last + 1, line + 1) }
}

fn Ends.can_grow(self, move: Size, line: Size) -> Bool {
  (start, end) = @growth(move, line)
  every gained in start..end { @move_of_line[gained] is none }
}

fn Ends.grow(edit self, move: Size, line: Size) {
  proved require move < @passages.size and line < @move_of_line.size and @can_grow(move, line)

  (start, end) = @growth(move, line)
  for gained in start..end { @move_of_line[gained] = move }
  passage = @passages[move]
  @passages[move] = Passage { first: min(passage.first, line), last: max(passage.last, line) }
}

pub type Moves {
  pub readonly left: Ends,
  pub readonly right: Ends,
  // The pair of lines that established each move.
  pub readonly seeds: List<Pair>,
}
  claim @left.passages.size == @seeds.size and @right.passages.size == @seeds.size
  claim every move, seed in @seeds {
    @left.passages[move].has(seed.left) and @right.passages[move].has(seed.right)
  }

pub fn Moves.new(drafts: Drafts) -> Moves {
  Moves { left: Ends.new(drafts.left.size), right: Ends.new(drafts.right.size), seeds: [] }
}

pub fn Moves.ends(self, side: Side) -> read Ends {
  match side {
    :left => @left
    :right => @right
  }
}

// A line up, or a line down.
pub type Step = Int where it == -1 or it == 1

// The top or the bottom of a move, by the step that leads out of it.
pub data Edge { move: Size, step: Step }

// Returns the move's line at this edge, in each file.
pub fn Moves.outermost(self, edge: Edge) -> Pair {
  (left, right) = (@left.passages[edge.move], @right.passages[edge.move])
  if edge.step > 0 {
    Pair { left: left.last, right: right.last }
  } else {
    Pair { left: left.first, right: right.first }
  }
}

// Starts a move of one line, and returns its number. Returns none unless both lines are distinctive
// and in no move yet.
pub fn Moves.start(edit self, drafts: Drafts, seed: Pair) -> Size? {
  claim if result is none {
    @seeds == old @seeds
  } else {
    seed.is_distinctive(drafts) and @seeds == old @seeds + [seed]
  }

  is_free = @left.move_of_line[seed.left] is none and @right.move_of_line[seed.right] is none
  if not is_free or not seed.is_distinctive(drafts) { return none }
  @left.start(seed.left)
  @right.start(seed.right)
  @seeds.push(seed)
  @seeds.size - 1
}

// Extends a move as far as `pair`. Returns false, and changes nothing, if another is in the way.
pub fn Moves.grow(edit self, move: Size, pair: Pair) -> Bool {
  require move < @seeds.size
  require pair.left < @left.move_of_line.size and pair.right < @right.move_of_line.size
  claim @seeds == old @seeds
  claim @left.grew_at_most_to(old @left, move, pair.left)
  claim @right.grew_at_most_to(old @right, move, pair.right)

  if not @left.can_grow(move, pair.left) or not @right.can_grow(move, pair.right) { return false }
  @left.grow(move, pair.left)
  @right.grow(move, pair.right)
  true
}

// No line has changed hands, apart from those between the move and `limit`.
pub spec fn Ends.grew_at_most_to(self, before: Ends, move: Size, limit: Size) -> Bool {
  before.passages.get(move) is some(passage)
    and @move_of_line.size == before.move_of_line.size
    and every line, owner in @move_of_line {
      owner == before.move_of_line[line]
        or limit <= line < passage.first
        or passage.last < line <= limit
    }
}
