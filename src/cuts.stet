// Finds where two long lists of words can be split, so that a cut has a piece to itself. Each word
// is given as a hash.
import ./backbone { split_heaviest_chain }

// The most words that can be edited around a block. The search takes the square of this.
const max_edits = 200

// About this many of a list's runs are tried as anchors.
const max_runs = 100_000

// A place in both lists, by the number of words before it in each.
pub data Split { left: Size, right: Size }

pub fn Split.is_before(self, other: Split) -> Bool { @left < other.left and @right < other.right }

// If one list is the other with a block put in and a few words edited, returns the block's start
// and end. It takes the block that needs the fewest edits, however long that is.
pub fn find_block(left: [u64], right: [u64]) -> [Split; 2]? {
  if left.size == right.size { return none }
  if left.size > right.size {
    [start, end] = try find_block(right, left)
    return [
      Split { left: start.right, right: start.left },
      Split { left: end.right, right: end.left },
    ]
  }

  limit = min(max_edits, left.size / 4)
  from_start = reaches(left, right, limit)
  from_end = reaches(left.reversed(), right.reversed(), limit)
  var block: [Split; 2]? = none, fewest = limit
  for edits_before, start in from_start {
    edits_after = from_end.partition_point(reach => start.left + reach.left < left.size)
    reach = from_end.get(edits_after) else continue
    end = right.size - reach.right + (start.left + reach.left - left.size)
    if edits_before + edits_after <= fewest and start.right < end <= right.size {
      block = [start, Split { left: start.left, right: end }]
      fewest = edits_before + edits_after
    }
  }

  block
}

// Returns how far into `shorter` the two lists can be matched with no edit, with one, and so on. An
// edit replaces, removes or adds a word. This is Ukkonen's search along the diagonals.
fn reaches(shorter: [u64], longer: [u64], limit: Size) -> List<Split> {
  // How far each diagonal has got, by its shift plus `middle`.
  middle = limit + 1
  var furthest = List.filled(2 * middle + 1, -1), found = List<Split>()
  for edits in 0..=limit {
    var best = Split { left: 0, right: 0 }, neighbor = -1
    for shift in -edits..=edits {
      before = furthest[middle + shift]
      var at = max(max(before, furthest[middle + shift + 1]) + 1, neighbor)
      end = min(shorter.size, longer.size - shift)
      at = min(at, end)
      while at < end and shorter[at] == longer[at + shift] { at += 1 }
      (furthest[middle + shift], neighbor) = (at, before)
      if at > best.left or (at == best.left and shift <= 0) {
        best = Split { left: at, right: at + shift }
      }
    }

    found.push(best)
    if best.left == shorter.size { break }
  }

  found
}

// Returns the starts of runs of `size` words that each list has just once, in order in both.
pub fn find_anchors(left: [u64], right: [u64], size: Size) -> List<Split> {
  stride = u64(1 + left.size / max_runs)
  in_right = sole_runs(right, size, stride)
  shared_runs = sole_runs(left, size, stride)
    .filter_map((hash, at) => { Split { left: try at, right: try (try in_right.get(hash)) } })

  var anchors = List<Split>()
  for start in split_heaviest_chain(shared_runs, right.size, run => run.right, _ => 1).0 {
    if anchors.last() is some(last) and start.left < last.left + size { continue }
    anchors.push(start)
  }

  anchors
}

// Returns where each run starts, by its hash, or none if it's repeated. The hash also picks one run
// in `stride`, so that both lists pick the same ones.
fn sole_runs(words: [u64], size: Size, stride: u64) -> Map<u64, Size?> {
  factor: u64 = 0x9e37_79b9_7f4a_7c15
  var runs = Map<u64, Size?>(), hash: u64 = 0, power: u64 = 1
  for at, word in words {
    hash = hash *% factor +% word
    if at < size { power = power *% factor } else { hash = hash -% words[at - size] *% power }
    if at + 1 >= size and (hash >> 32) % stride == 0 {
      runs[hash] = if runs.has(hash) { none } else { at + 1 - size }
    }
  }

  runs
}
