// Compares two texts word by word. The library's diff may break a cut up among words that it shares
// with its neighbors, and in a long list it may match each item with another. So the texts are also
// compared in pieces, and the plainer answer is taken.
import diff { Segment }
import fnv
import unicode
import ./cuts { Split, find_anchors, find_block }
import ./words { each_word }

// Up to this many altered words and spaces, the library's diff is sure to be the shortest.
const max_sure_size = 500

// With more than this many, there may be several cuts. The texts are then split at long runs of
// words that they share, and the pieces at shorter ones.
const max_size_without_anchors = 40
const anchor_sizes: [Size] = [32, 8]

// A renumbered list is split at runs of this many words, so that each piece has few changes.
const renumbered_anchor_size = 8

// One more change is as bad as one more word and its space on each side.
const cost_of_a_change = 4

// The answer is like that of `diff.words`.
pub fn compare_words(before: Str, after: Str) -> List<Segment> {
  joined(before, after, plainest(before, after, anchor_sizes).segments)
}

data Answer {
  segments: List<Segment> = [],
  changes: Int = 0,
  // How many words and spaces are altered, and how many of those are numbers.
  size: Int = 0,
  numbers: Int = 0,
  // The most words in one altered segment.
  longest: Int = 0,
}

fn Answer.of_library(before: Str, after: Str) -> Answer {
  if before == after {
    return Answer { segments: [Segment { kind: :same, text: before }] }
  }

  segments = diff.words(before, after)
  var changes = 0, size = 0, numbers = 0, longest = 0
  for at, segment in segments {
    if segment.kind is :same { continue }
    if at == 0 or segments[at - 1].kind is :same { changes += 1 }
    var words = 0
    each_word(segment.text, (start, end) => {
      words += 1
      if is_number(segment.text[start..end]) { numbers += 1 }
    })

    size += words + segment.text.count(" ")
    longest = max(longest, words)
  }

  Answer { segments, changes, size, numbers, longest }
}

fn Answer.cost(self) -> Int { @size + cost_of_a_change * @changes }

fn Answer.is_plainer_than(self, other: Answer) -> Bool {
  if @cost() > other.cost() { return false }
  if @changes < other.changes { return true }

  // An answer that may not be the shortest gives way to any that costs less.
  if other.size > max_sure_size and @cost() < other.cost() { return true }

  // Otherwise it's plainer to alter numbers than words, and then to keep a cut in one piece.
  (@numbers, @longest) > (other.numbers, other.longest)
}

fn Answer.give_way_to(edit self, take rival: Answer?) {
  if take rival is some(found) and found.is_plainer_than(self) { self = found }
}

// Starts from the library's answer, and lets three searches each offer a plainer one.
fn plainest(before: Str, after: Str, sizes: [Size]) -> Answer {
  var best = Answer.of_library(before, after)
  if best.changes < 2 and best.size <= max_sure_size { return best }

  (left, right) = (Words.new(before), Words.new(after))
  if left.hashes.is_empty() or right.hashes.is_empty() { return best }

  best.give_way_to(around_a_cut(left, right, best.size))
  if best.numbers > 0 {
    best.give_way_to(around_a_renumbered_cut(left, right, best.size))
  }

  if best.size > max_size_without_anchors { best.give_way_to(between_anchors(left, right, sizes)) }
  best
}

// Gives one cut a piece to itself. A block that touches an edit may be two insertions and the
// unchanged words between them, so then it mustn't alter more than `best_size`.
fn around_a_cut(left: Words, right: Words, best_size: Int) -> Answer? {
  block = try find_block(left.hashes, right.hashes)
  found = in_pieces(left, right, block, (one, other) => Answer.of_library(one, other))
  is_credible = found.size <= best_size or has_unchanged_edges(left.hashes, right.hashes, block)
  if is_credible { found } else { none }
}

// Does the same with all numbers taken as equal. That can find a cut where there's none, so it may
// never alter more than `best_size`.
fn around_a_renumbered_cut(left: Words, right: Words, best_size: Int) -> Answer? {
  [start, end] = try find_block(left.shapes, right.shapes)

  // All the items below the cut may have been renumbered, which is too many changes for one piece.
  anchors = find_anchors(left.shapes, right.shapes, renumbered_anchor_size)
  splits = anchors.filter(at => at.is_before(start))
    + [start, end]
    + anchors.filter(at => end.is_before(at))
  found = in_pieces(left, right, splits, (one, other) => Answer.of_library(one, other))
  if found.size <= best_size { found } else { none }
}

// Separates several cuts, at runs of the first of these sizes that has any. Each piece is searched
// again, with the sizes that are left.
fn between_anchors(left: Words, right: Words, sizes: [Size]) -> Answer? {
  for nth, size in sizes {
    anchors = find_anchors(left.hashes, right.hashes, size)
    if anchors.is_empty() { continue }
    return in_pieces(left, right, anchors, (one, other) => plainest(one, other, sizes[nth + 1..]))
  }

  none
}

fn has_unchanged_edges(left: [u64], right: [u64], block: [Split; 2]) -> Bool {
  [start, end] = block
  left.get(start.left - 1) == right.get(start.right - 1)
    and left.get(end.left) == right.get(end.right)
}

fn in_pieces(
  left: Words,
  right: Words,
  splits: [Split],
  compare: fn(Str, Str) -> Answer,
) -> Answer {
  var whole = Answer {}, start = Split { left: 0, right: 0 }
  for end in splits + [Split { left: left.hashes.size, right: right.hashes.size }] {
    piece = compare(left.between(start.left, end.left), right.between(start.right, end.right))
    whole.segments.extend(piece.segments)
    whole.changes += piece.changes
    whole.size += piece.size
    whole.numbers += piece.numbers
    whole.longest = max(whole.longest, piece.longest)
    start = end
  }

  whole
}

// Makes one segment of neighbors that are of the same kind.
fn joined(before: Str, after: Str, segments: [Segment]) -> List<Segment> {
  var runs = List<Segment>(), left = 0, right = 0
  for run in segments.filter(each => not each.text.is_empty()).chunks_by(each => each.kind) {
    (kind, size) = (run[0].kind, run.sum(each => each.text.size))
    text = if kind is :added { after[right..right + size] } else { before[left..left + size] }
    runs.push(Segment { kind, text })
    if kind is not :added { left += size }
    if kind is not :removed { right += size }
  }

  runs
}

// `starts` has the byte at which each word begins, and then the text's size. A word's spaces go
// with it, but not in its hash. In `shapes`, all numbers have the same hash.
type Words { text: Str, starts: List<Size>, hashes: List<u64>, shapes: List<u64> }

fn Words.new(text: Str) -> Words {
  var starts = List<Size>(), hashes = List<u64>(), shapes = List<u64>()
  each_word(text, (start, end) => {
    starts.push(if starts.is_empty() { 0 } else { start })
    hash = fnv.hash_64(text[start..end])
    hashes.push(hash)
    shapes.push(if is_number(text[start..end]) { 0 } else { hash })
  })

  starts.push(text.size)
  Words { text, starts, hashes, shapes }
}

fn Words.between(self, first: Size, end: Size) -> Str { @text[@starts[first]..@starts[end]] }

fn is_number(word: Str) -> Bool { word.chars.all(char => unicode.is_digit(char)) }
