// Lets each move take along the lines around it that went with it, such as a renumbered heading,
// though they'd be too short or too changed to establish a move.
import ./digits { differs_only_in_digits }
import ./moves { Edge, Ends, Moves, Step }
import ./pairs { Pair }
import ./wording { Drafts, Line }

// Which lines a move may take: just those that differ only in digits, or any that are alike enough.
pub type Reach = renumbered | alike

// Grows each move outward for as long as the nearest lines that aren't blank can go with it, and
// returns those. This may take one line of a pair that's `in_place`, and then frees the other.
pub fn take_along(edit found: Moves, drafts: Drafts, in_place: [Pair], reach: Reach) -> List<Pair> {
  claim found.seeds == old found.seeds

  // It never takes a line that's unchanged in place, unless that's blank.
  claim every pair in in_place {
    if is_unchanged_text(drafts, pair) {
      found.left.move_of_unit.get(pair.left) == (old found).left.move_of_unit.get(pair.left)
        and found.right.move_of_unit.get(pair.right)
          == (old found).right.move_of_unit.get(pair.right)
    }
  }

  if found.seeds.is_empty() { return [] }
  (left, right) = find_holds(drafts, in_place)
  var taken = List<Pair>(), waiting = Waiting { edges: Deque() }
  for move in 0..found.seeds.size {
    for step in [-1, 1] { waiting.add(Edge { move, step }) }
  }

  while waiting.edges.pop_front() is some(edge) {
    invariant keeps_firm_text(found.left, (old found).left, left, drafts.left)
    invariant keeps_firm_text(found.right, (old found).right, right, drafts.right)

    next = nearest_pair(drafts, found.outermost(edge), edge.step) else continue
    if not is_unmoved(next.left, found.left) or not is_unmoved(next.right, found.right) { continue }
    if left.is_firm[next.left] or right.is_firm[next.right] { continue }
    is_held = is_unmoved(left.partner[next.left], found.right)
      or is_unmoved(right.partner[next.right], found.left)
    if (is_held or reach is :renumbered) and not differs_only_in_digits(drafts, next) { continue }
    if not next.could_be_an_edit(drafts) or not found.grow(edge.move, next) { continue }
    taken.push(next)
    waiting.add(edge)

    // Another move may have stopped at a line that's now free.
    if left.partner[next.left] is some(freed) {
      waiting.add_around(freed, drafts.right, found.right)
    }

    if right.partner[next.right] is some(freed) {
      waiting.add_around(freed, drafts.left, found.left)
    }
  }

  taken
}

spec fn is_unchanged_text(drafts: Drafts, pair: Pair) -> Bool {
  drafts.left.get(pair.left) is some(left)
    and drafts.right.get(pair.right)?.text == left.text
    and not left.is_blank()
}

// Returns the nearest lines above and below each of the pairs, where those differ only in digits.
pub fn renumbered_neighbors(drafts: Drafts, pairs: [Pair]) -> List<Pair> {
  [-1, 1]
    .flat_map(step => pairs.filter_map(pair => nearest_pair(drafts, pair, step)))
    .filter(next => differs_only_in_digits(drafts, next))
}

// What keeps each of one file's lines in place. A line is firm if its partner there differs only in
// digits, or not at all.
data Holds { partner: List<Size?>, is_firm: List<Bool> }

fn Holds.new(line_count: Size) -> Holds {
  Holds { partner: List.filled(line_count, none), is_firm: List.filled(line_count, false) }
}

// No move has gained a line that's firm, unless it's blank.
spec fn keeps_firm_text(ends: Ends, before: Ends, holds: Holds, lines: [Line]) -> Bool {
  every at, line in lines {
    if holds.is_firm.get(at) == true and not line.is_blank() {
      ends.move_of_unit.get(at) == before.move_of_unit.get(at)
    }
  }
}

fn find_holds(drafts: Drafts, in_place: [Pair]) -> (Holds, Holds) {
  claim every pair in in_place {
    if is_unchanged_text(drafts, pair) {
      result.0.is_firm.get(pair.left) == true and result.1.is_firm.get(pair.right) == true
    }
  }

  var left = Holds.new(drafts.left.size), right = Holds.new(drafts.right.size)
  for pair in in_place {
    (left.partner[pair.left], right.partner[pair.right]) = (pair.right, pair.left)
    if differs_only_in_digits(drafts, pair) {
      (left.is_firm[pair.left], right.is_firm[pair.right]) = (true, true)
    }
  }

  (left, right)
}

fn is_unmoved(line: Size?, ends: Ends) -> Bool {
  line is some(at) and ends.move_of_unit[at] is none
}

fn nearest_pair(drafts: Drafts, start: Pair, step: Step) -> Pair? {
  Pair {
    left: try nearest_text(drafts.left, start.left, step),
    right: try nearest_text(drafts.right, start.right, step),
  }
}

// Returns the nearest line in that direction that isn't blank.
fn nearest_text(lines: [Line], start: Size, step: Step) -> Size? {
  claim if result is some(found) {
    (found < start) == (step < 0) and every at, line in lines {
      if start < at < found or found < at < start { line.is_blank() }
    }
  }

  var at: Int = start + step
  while (try lines.get(at)).is_blank() { at += step }
  at
}

// The edges at which a move may be able to grow.
type Waiting { edges: Deque<Edge> }

// Upper edges go first, since a line between two moves is most often the lower one's heading.
fn Waiting.add(edit self, edge: Edge) {
  if edge.step < 0 { @edges.push_front(edge) } else { @edges.push_back(edge) }
}

// Adds the edges that face this line.
fn Waiting.add_around(edit self, line: Size, lines: [Line], ends: Ends) {
  for step in [-1, 1] {
    neighbor = nearest_text(lines, line, -step) else continue
    if ends.move_of_unit[neighbor] is some(move) { @add(Edge { move, step }) }
  }
}
