import random
import ./document { Side }
import ./helpers { changed_lines, compare, compare_both_ways, fates, highlighted, report }
import ./samples { payments, reworded }

fn matches(left: [Text], right: [Text], anchors: [Pair] = []) -> List<(Int, Int)> {
  left_numbers: List<Size> = List.filled_by(left.size, at => at)
  right_numbers: List<Size> = List.filled_by(right.size, at => at)
  pairs =
    align(Drafts.new(left, right), Lines { left: left_numbers, right: right_numbers }, anchors)
  pairs.map(pair => (pair.left, pair.right))
}

test "unchanged lines match around what was removed and added" {
  expect matches(["a", "gone", "", "b"], ["a", "", "new", "b"]) == [(0, 0), (2, 1), (3, 3)]
  expect matches([], ["a"]).is_empty()
}

test "a new paragraph doesn't hide an edit to the next one" {
  expect matches(
    ["Title", "", "Rent is due monthly."],
    ["Title", "", "No dogs.", "", "Rent is due weekly."],
  ) == [(0, 0), (1, 1), (2, 4)]
}

test "short edited lines are matched between a removed line and an added one" {
  expect matches(
    ["No dogs.", "Rent: 500", "Deposit: 900"],
    ["Rent: 600", "Deposit: 950", "Be quiet."],
  ) == [(1, 0), (2, 1)]
}

test "a line that was replaced by something else isn't matched" {
  expect matches(["a", "No dogs.", "b"], ["a", "Rent is due.", "b"]) == [(0, 0), (2, 2)]
}

test "lines in the same place are an edit at 25%, and not below" {
  expect report(["Rent is due"], ["Rent was never paid"]) == ["Rent is due ~ Rent was never paid"]
  expect report(["Rent is now due"], ["Rent was never paid"])
    == ["- Rent is now due", "+ Rent was never paid"]
  (before, after) = reworded(12, 3)  // They share 6 of 25.
  expect matches([before], [after]) == []
}

test "nothing is matched across an anchor" {
  expect matches(["a", "b", "c"], ["c", "a", "b"], [Pair { left: 2, right: 0 }]) == [(2, 0)]
}

test "a file matches itself line for line" (lines: List<Text>) {
  expect matches(lines, lines) == List.filled_by(lines.size, at => (at, at))
}

type Fate = edited | removed | added
type RunLength = Size where 1 <= it <= 60
type Runs = List<(Fate, RunLength)> where it.size <= 6

// No two lines share a word, apart from the two versions of an edited one.
test "each edited line is matched, whatever was removed and added around it" (runs: Runs) {
  var left = List<Text>(), right = List<Text>(), edits = List<(Int, Int)>()
  for (fate, length) in runs {
    for _ in 0..length {
      id = left.size + right.size
      if fate is :edited { edits.push((left.size, right.size)) }
      if fate is not :added { left.push("item{id}: old{id}") }
      if fate is not :removed { right.push("item{id}: new{id}") }
    }
  }

  expect matches(left, right) == edits
}

test "a renumbered line is chosen over any number of lines that only kept their numbers" {
  expect matches(
    ["1. Sofa", "2. Piano", "3. Desk", "4. Lamp", "5. Table"],
    ["1. Table", "2. Bed", "3. Fridge", "4. Cooker", "5. Rug"],
  ) == [(4, 0)]
}

test "a renumbered line that has no other choice doesn't displace several edits" {
  expect matches(["Page 1", "Color: red", "Size: large"], ["Color: blue", "Size: small", "Page 2"])
    == [(1, 0), (2, 1)]
}

test "among four lines that differ only in digits, an edit that's more alike is chosen" {
  (count, partner) = each((3, 1), (4, 0))
  items = List.filled_by(count, at => "Item {at + 2} is due on day {at + 5} of May")
  expect matches(["Item 1 is due on day 4 of May"], ["Item 1 was due on day 4 of May"] + items)
      .map(pair => min(pair.1, 1))
    == [partner]
}

test "and one that's no more alike isn't" {
  others = List.filled_by(3, at => "Clause {at + 7}. General")
  expect report(["Clause 2. Deposit", "Clause 3. General"] + others, ["Clause 2. General"] + others)
    == ["- Clause 2. Deposit", "Clause 3. General ~ Clause 2. General"]
}

fn repeated(lines: [Text], times: Size) -> List<Text> {
  List.filled_by(times * lines.size, at => copy lines[at % lines.size])
}

test "a long cut in a text that has its content twice, or three times, is shown where it was made" {
  original = repeated(payments(2000), each(2, 3))
  var revised = original[..10] + original[560..]
  for at in [0, revised.size - 1] { revised[at] = revised[at].replace("shall", "may") }
  compared = compare_both_ways(original, revised)
  expect compared.changes.size == 3 and compared.moves.seeds == []
  expect changed_lines(compared, :left) == [1] + positions(11, 561) + [original.size]
  expect highlighted(compared, :right) == ["may", "may"]
}

type CopyCount = Size where 1 <= it <= 3
type CutCount = Size where 1 <= it <= 3
type EditCount = Size where it <= 3

test "in up to three copies of a text, cuts of any length and a few edits show nothing else" (
  copies: CopyCount,
  cut_count: CutCount,
  edit_count: EditCount,
  side: Side,
  seed: u64,
) {
  var rng = random.new(seed)
  original = repeated(payments(1000 + rng.below(1500)), copies)
  var revised = copy original
  for _ in 0..cut_count {
    size = 1 + rng.below(revised.size * [1, 3][rng.below(2)] / 4)
    start = rng.below(revised.size - size + 1)
    revised.remove_range(start, start + size)
  }

  for _ in 0..edit_count {
    at = [0, revised.size - 1, rng.below(revised.size)][rng.below(3)]
    revised[at] = revised[at].replace("shall", "may")
  }

  compared = if side is :left { compare(original, revised) } else { compare(revised, original) }
  expect compared.moves.seeds == []
  expect fates(compared, side.other()).all(((partner, _)) => partner is not none)
  edits: List<Text> = List.filled(revised.count(line => line.contains("may")), "may")
  expect highlighted(compared, side.other()) == edits
  if cut_count == 1 { expect compared.changes.size <= 1 + edits.size }
}
