// Tells the matches that show what stayed in place from those that any two records of a form, or
// any two items of a list, would have. A clue is a phrase that one line of each file has, and no
// other line.
import fnv
import ./backbone { split_backbone }
import ./digits { Score, max_score }
import ./edits { most_alike }
import ./pairs { Lines, Pair, Spot, Taken }
import ./wording { Drafts, Line }

// A repeated line belongs to the nearest line above it that's one of a kind, if that's this near.
const max_record_lines = 100

// A diff matches as many lines as it can, even if that sets one record's answers beside another's,
// and leaves out the lines that say whose they are. If `same` does that, this returns anchors for
// a new diff, in order. They have those lines instead, edited or not.
pub fn follow_clues(drafts: Drafts, lines: Lines, same: [Pair]) -> List<Pair>? {
  if without_orphans(drafts, same, []).size == same.size { return none }
  clues = count_clues(drafts, same)
  supported = without_orphans(drafts, same, clues.keys().filter(pair => not crosses(pair, same)))
  unchanged = clues.keys().filter(pair => pair.is_identical(drafts))
  clued = unchanged + edits_between(drafts, lines, supported, clues)
  if not clued.any(pair => crosses(pair, same)) { return none }

  var rivals = supported + clued.flat_map(pair => with_its_record(drafts, pair))
  rivals.sort_by(pair => (pair.left, -pair.right))
  rivals.dedup()
  (anchors, _) = split_backbone(rivals, drafts.right.size, pair => {
    if pair.is_identical(drafts) { pair.weight(drafts) } else { 1 }
  })

  anchors
}

// Returns the edits that have a clue, and the identical pairs that aren't orphans.
pub fn supported_pairs(drafts: Drafts, pairs: [Pair]) -> List<Pair> {
  same = pairs.filter(pair => pair.is_identical(drafts))
  clues = count_clues(drafts, same)
  edits = pairs.filter(pair => clues.has(pair))
  (without_orphans(drafts, same, edits) + edits).sorted_by(pair => pair.left)
}

// Leaves out each pair of repeated lines that belong, in both files, to a line that's in no pair.
fn without_orphans(drafts: Drafts, same: [Pair], edits: [Pair]) -> List<Pair> {
  taken = Taken.new(drafts, same + edits)
  (left, right) = (find_orphans(drafts.left, taken.left), find_orphans(drafts.right, taken.right))
  same.filter(pair => not (left[pair.left] and right[pair.right]))
}

fn find_orphans(lines: [Line], is_taken: [Bool]) -> List<Bool> {
  var is_orphan = List<Bool>(), record_end = 0
  for at, line in lines {
    is_orphan.push(at < record_end and not is_one_of_a_kind(line))
    if is_one_of_a_kind(line) {
      record_end = if is_taken[at] { at } else { at + 1 + max_record_lines }
    }
  }

  is_orphan
}

fn is_one_of_a_kind(line: Line) -> Bool { line.copies == 1 and line.is_distinctive() }

// Adds the repeated lines that both files have around the pair, apart from blank ones.
fn with_its_record(drafts: Drafts, start: Pair) -> List<Pair> {
  var pairs: List<Pair> = [start]
  for step in [-1, 1] {
    var pair = start
    while pair.identical_neighbor(drafts, step) is some(next) {
      line = drafts.left[next.left]
      if is_one_of_a_kind(line) or (next.left - start.left).abs() > max_record_lines { break }
      if not line.is_blank() { pairs.push(next) }
      pair = next
    }
  }

  pairs
}

// Returns the edits that have the most clues, and are in order with each other and with `same`.
fn edits_between(drafts: Drafts, lines: Lines, same: [Pair], clues: Map<Pair, Int>) -> List<Pair> {
  var edits = clues.keys().filter(pair => not pair.is_identical(drafts) and not crosses(pair, same))
  edits.sort_by(pair => (pair.left, -pair.right))

  // Each clue is a point, up to the most that `most_alike` allows for. `lines` has all of both
  // files, so a line's position there is its number.
  var scores = Map<Spot, Score>()
  for pair in edits {
    scores[Spot { left: pair.left, right: pair.right }] = min(clues[pair], max_score)
  }

  most_alike(drafts, lines, scores).filter(pair => pair.could_be_an_edit(drafts))
}

// The others are in order, and have neither of this pair's lines.
fn crosses(pair: Pair, others: [Pair]) -> Bool {
  others.partition_point(other => other.left < pair.left)
    != others.partition_point(other => other.right < pair.right)
}

// The lines that have some phrase: how many in each file, and the last of them.
data Holders { left_count: Int = 0, right_count: Int = 0, last: Pair = Pair { left: 0, right: 0 } }

// Counts the clues that each two lines share, if neither is in one of the pairs.
fn count_clues(drafts: Drafts, same: [Pair]) -> Map<Pair, Int> {
  taken = Taken.new(drafts, same)
  var holders = Map<u64, Holders>(), counts = Map<Pair, Int>()
  for at, line in drafts.left {
    if taken.left[at] or not line.is_distinctive() { continue }
    for key in keys_of(line) { holders[key] = Holders {} }
  }

  if holders.is_empty() { return counts }
  for at, line in drafts.left {
    for key in keys_of(line) {
      edit found = holders.get(key) else continue
      (found.left_count, found.last.left) = (found.left_count + 1, at)
    }
  }

  for at, line in drafts.right {
    for key in keys_of(line) {
      edit found = holders.get(key) else continue
      (found.right_count, found.last.right) = (found.right_count + 1, at)
    }
  }

  for _, found in holders {
    if found.left_count == 1 and found.right_count == 1 and not taken.right[found.last.right] {
      counts.increment(found.last)
    }
  }

  counts
}

// The whole line counts as a phrase too, with its digits and without.
fn keys_of(line: Line) -> List<u64> {
  var keys = line.phrases()
  keys.dedup()
  keys + [fnv.hash_64(line.text, 1), line.shape]
}
