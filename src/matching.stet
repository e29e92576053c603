// Matches the lines of two files, in place where it can, and otherwise as parts of a move.
//
// 1. Files that differ only by one block, or by one numbered clause, need no search.
// 2. `find_partners` pairs the lines wherever they are, starting from a `sketch` of those in order.
// 3. The heaviest of those pairs that are in order stay level, and the others may start moves.
// 4. What's in no move is matched in place by `align`, and the moves take along their neighbors.
// 5. `align` matches the lines inside each move.
import ./alignment { align }
import ./backbone { split_backbone }
import ./block { are_alike, match_around_block }
import ./digits { differs_only_in_digits }
import ./evidence { supported_pairs }
import ./moves { Edge, Ends, Moves }
import ./neighbors { Reach, renumbered_neighbors, take_along }
import ./pairs { Lines, Pair, Taken, positions, match_each_with_itself }
import ./partners { find_partners }
import ./renumbering { match_around_clause }
import ./wording { Drafts }

// What an edited line needs to establish a move. Short lines are too often alike by chance.
const min_seed_likeness = 60
const min_seed_words = 5

// A passage is still one move if it lost or gained this many lines at one place, apart from blanks.
const max_unmatched_in_move = 3

pub data Matching {
  in_place: List<Pair>,
  moves: Moves,
  // The matched units of all the moves.
  moved: List<Pair>,
}

pub fn match_lines(drafts: Drafts) -> Matching {
  claim every seed in result.moves.seeds { seed.is_distinctive(drafts) }
  claim if are_alike(drafts) { match_each_with_itself(result.in_place, drafts.left.size) }

  if (match_around_block(drafts) else match_around_clause(drafts)) is some(pairs) {
    return Matching { in_place: pairs, moves: Moves.new(drafts), moved: [] }
  }

  (level, crossing) = split_by_what_stayed(drafts, find_partners(drafts))

  // Common lines often match by chance, so they're matched afresh once the moves are known.
  anchors = level.filter(pair => pair.is_distinctive(drafts))
  strays = crossing.filter(pair => pair.is_distinctive(drafts))
  var found = find_moves(drafts, anchors, strays)
  var traveled = strays.filter(pair => found.left.move_of_unit[pair.left] is not none)
  var in_place = match_unmoved(found, drafts, anchors)
  absorb_neighbors(edit found, drafts, Taken.new(drafts, in_place))

  // Renumbered lines go first. What they free can then be matched in place, before a move that has
  // only a loose likeness to it can take it.
  for reach in Reach.all {
    traveled.append(take_along(edit found, drafts, in_place, reach))
    in_place = match_afresh(found, drafts, in_place)
  }

  absorb_neighbors(edit found, drafts, Taken.new(drafts, in_place))
  traveled.sort_by(pair => pair.left)
  Matching { in_place, moved: match_within(found, drafts, traveled), moves: found }
}

// Returns the pairs that stay in place, and then the others. What was cut may be much like what was
// added, so a pair that no evidence supports can't make an unchanged line move.
fn split_by_what_stayed(drafts: Drafts, partners: [Pair]) -> (List<Pair>, List<Pair>) {
  count = drafts.right.size
  (level, crossing) = split_backbone(partners, count, pair => pair.weight(drafts))
  if not crossing.any(pair => pair.is_identical(drafts) and pair.is_distinctive(drafts)) {
    return (level, crossing)
  }

  // The distinctive lines that the evidence keeps level outweigh all the others together.
  (supported, _) =
    split_backbone(supported_pairs(drafts, partners), count, pair => pair.weight(drafts))
  stayed = Set.of(supported.filter(pair => pair.is_distinctive(drafts)))
  total = partners.sum(pair => pair.weight(drafts))
  split_backbone(partners, count, pair => if stayed.has(pair) {
    total
  } else {
    pair.weight(drafts)
  })
}

// Each convincing stray starts a move, which then grows over the strays that traveled with it.
fn find_moves(drafts: Drafts, anchors: [Pair], strays: [Pair]) -> Moves {
  claim every seed in result.seeds { seed.is_distinctive(drafts) }

  taken = Taken.new(drafts, anchors + strays)
  is_lookalike = find_lookalikes(drafts, anchors, strays)
  var found = Moves.new(drafts)
  for at, seed in strays {
    if not is_convincing(drafts, seed) { continue }
    move = found.start(drafts, seed) else continue
    for above in reverse 0..at {
      if not traveled_together(drafts, taken, strays[above], strays[above + 1]) { break }
      if not is_lookalike[above] and not found.grow(move, strays[above]) { break }
    }

    for below in at + 1..strays.size {
      if not traveled_together(drafts, taken, strays[below - 1], strays[below]) { break }
      if not is_lookalike[below] and not found.grow(move, strays[below]) { break }
    }
  }

  found
}

// "Clause 3. Pets" is as much like "Clause 3. Keys" as it is like "Clause 1. Pets". Such a stray is
// a lookalike if one of its lines has a renumbered version beside another pair. A move may grow
// over it, but mustn't end on it, or it would take the next clause's heading.
fn find_lookalikes(drafts: Drafts, anchors: [Pair], strays: [Pair]) -> List<Bool> {
  if strays.is_empty() { return [] }
  renumbered = Taken.new(drafts, renumbered_neighbors(drafts, anchors + strays))
  strays.map(pair => {
    (renumbered.left[pair.left] or renumbered.right[pair.right])
      and not differs_only_in_digits(drafts, pair)
      and not is_convincing(drafts, pair)
  })
}

fn is_convincing(drafts: Drafts, pair: Pair) -> Bool {
  (left, right) = (drafts.left[pair.left].wording[..], drafts.right[pair.right].wording[..])
  if left == right { return true }
  word_count = max(left.words().count(), right.words().count())
  word_count >= min_seed_words and pair.likeness(drafts) >= min_seed_likeness
}

// Returns true if what's between two pairs is nearly the same in both files, and belongs nowhere
// else.
fn traveled_together(drafts: Drafts, taken: Taken, upper: Pair, lower: Pair) -> Bool {
  if lower.right < upper.right { return false }
  if taken.left[upper.left + 1..lower.left].has(true) { return false }
  if taken.right[upper.right + 1..lower.right].has(true) { return false }

  left = positions(upper.left + 1, lower.left).filter(at => not drafts.left[at].is_blank())
  right = positions(upper.right + 1, lower.right).filter(at => not drafts.right[at].is_blank())
  matched = align(drafts, Lines { left, right }, [])
  max(left.size, right.size) - matched.size <= max_unmatched_in_move
}

fn match_unmoved(found: Moves, drafts: Drafts, anchors: [Pair]) -> List<Pair> {
  align(drafts, Lines { left: unmoved(found.left), right: unmoved(found.right) }, anchors)
}

// Drops the pairs that have lost a line to a move, and matches the lines that they leave behind.
fn match_afresh(found: Moves, drafts: Drafts, in_place: [Pair]) -> List<Pair> {
  kept = in_place.filter(pair => {
    found.left.move_of_unit[pair.left] is none and found.right.move_of_unit[pair.right] is none
  })

  if kept.size == in_place.size { return kept }
  match_unmoved(found, drafts, kept.filter(pair => not drafts.left[pair.left].is_blank()))
}

fn unmoved(ends: Ends) -> List<Size> {
  positions(0, ends.move_of_unit.size).filter(unit => ends.move_of_unit[unit] is none)
}

// Gives each move the blank and common lines that went with it. This comes after the matching in
// place, so that a move doesn't take a line that never left.
fn absorb_neighbors(edit found: Moves, drafts: Drafts, in_place: Taken) {
  claim found.seeds == old found.seeds

  for step in [1, -1] {
    for move in 0..found.seeds.size {
      while found.outermost(Edge { move, step }).identical_neighbor(drafts, step) is some(next) {
        if in_place.left[next.left] or in_place.right[next.right] { break }
        if not found.grow(move, next) { break }
      }
    }
  }
}

fn match_within(found: Moves, drafts: Drafts, traveled: [Pair]) -> List<Pair> {
  var pairs = List<Pair>()
  for anchors in traveled.chunks_by(pair => found.left.move_of_unit[pair.left]) {
    move = found.left.move_of_unit[anchors[0].left] else panic("a line that traveled is in no move")
    (left, right) = (found.left.passages[move].units(), found.right.passages[move].units())
    pairs.append(align(drafts, Lines { left, right }, anchors))
  }

  pairs
}
