import random
import ./generators { Revision, as_paragraphs, drafts_from, is_rare_sample }
import ./helpers { compare }
import ./samples { closing, narrow_clause, spaced_body, wide_clause }
import ./viewer { Viewer }

test "matched lines share a row, and so do a line and its replacement" {
  compared = compare(
    ["Lease", "Rent is due monthly.", "No dogs.", "End"],
    ["Lease", "Rent is due weekly.", "Pay on time.", "Be quiet.", "End"],
  )
  expect compared.rows == [
    Row { left: 0, right: 0, kind: :same },
    Row { left: 1, right: 1, kind: :edited },
    Row { left: 2, right: 2, kind: :unmatched },
    Row { left: none, right: 3, kind: :unmatched },
    Row { left: 3, right: 4, kind: :same },
  ]
}

test "a change of case, spacing or punctuation is an edit" {
  revised: Text = each("no dogs.", "No  dogs.", "No dogs. ", "No dogs!")
  expect compare(["No dogs."], [revised]).rows == [Row { left: 0, right: 0, kind: :edited }]
}

test "a file may be empty" {
  expect compare([], []).rows.is_empty()
  expect compare([""], []).rows == [Row { left: 0, right: none, kind: :unmatched }]
}

test "a file has no changes from itself" (choices: [u8; 30], others: List<Text>) {
  lines = drafts_from(choices, []).0 + others
  expect compare(lines, lines).changes == []
}

// Returns the text of each line on this side of these rows that isn't called the same.
fn Comparison.differing_lines(self, side: Side, some_rows: [Row]) -> List<Text> {
  some_rows
    .filter(row => row.kind is not :same)
    .filter_map(row => copy @document(side).lines[try row.unit(side)])
}

test "a line that's still there isn't called removed and added, or edited" (
  choices: [u8; 30],
  revisions: List<Revision>,
) {
  (original, revised) = drafts_from(choices, revisions)
  compared = compare(original, revised)

  // A rare line is found wherever it went.
  gained = compared.differing_lines(:right, compared.rows)
  for line in compared.differing_lines(:left, compared.rows) {
    expect not (gained.has(line) and is_rare_sample(line, original, revised))
  }

  // Any other is found if it's still between the same two matched lines.
  in_place = compared.rows.filter(row => row.link is none)
  for gap in in_place.split_where(row => row.kind is not :unmatched) {
    added = compared.differing_lines(:right, gap)
    expect compared.differing_lines(:left, gap).filter(line => added.has(line)) == []
  }
}

// A text in which most lines have copies or near copies, so that moves compete for them.
fn lookalikes(edit rng: random.Rng, count: Size, variety: Int) -> List<Text> {
  List.filled_by(count, _ => match rng.below(8) {
    0 => ""
    1 => "Part {rng.below(variety)}"
    2 => "PART {rng.below(variety)}!"
    3 => "Part {rng.below(variety)} of {rng.below(3)}"
    else => "Rent {rng.below(variety)} is due on day {rng.below(2)} of the month"
  })
}

// Comparison.new panics if the search gives a line two partners, or puts it in two places.
test "lines that look alike are each matched at most once, and in one move" (seed: u64) {
  var rng = random.new(seed)
  variety = 2 + rng.below(20)
  var passages = List.filled_by(8, _ => lookalikes(edit rng, 1 + rng.below(6), variety))
  original = passages.flat_map(lines => copy lines)
  rng.shuffle(edit passages)
  var revised = List<Text>()
  for lines in passages {
    revised.extend(lines[rng.below(2)..])
    if rng.below(2) == 0 { revised.append(lookalikes(edit rng, rng.below(4), variety)) }
  }

  compared = compare(original, revised)
  gained = compared.differing_lines(:right, compared.rows)
  expect compared.differing_lines(:left, compared.rows)
      .filter(line => gained.has(line) and is_rare_sample(line, original, revised))
    == []
}

// The digits of the numbers `first..=last`, one on each line.
fn digits(first: Int, last: Int) -> List<Text> {
  List.filled_by(last - first + 1, at => "{first + at}").join("").chars.map(digit => "{digit}")
}

test "a long block that's put into a repetitive list, or taken out, is one change" {
  (list, at) = (digits(1, 400), each(0, 500))
  longer = list[..at] + digits(500, 799) + list[at..]
  (original, revised, removed, added) =
    each((list[..], longer[..], 0, 900), (longer[..], list[..], 900, 0))
  var viewer = Viewer.new(original, revised, (80, 24))
  expect viewer.status_after("") == "1 change, 0 moves"
  compared = viewer.state.compared.value
  expect compared.differing_lines(:left, compared.rows).size == removed
  expect compared.differing_lines(:right, compared.rows).size == added
}

type LineCount = Size where it <= 700
type Variety = Int where 1 <= it <= 30

test "any one block that's put in or taken out is one change, and the rest is unchanged" (
  seed: u64,
  counts: (LineCount, LineCount, LineCount),
  variety: Variety,
  side: Side,
) {
  var rng = random.new(seed)
  above = lookalikes(edit rng, counts.0, variety)
  block = lookalikes(edit rng, counts.1 + 1, variety)
  below = lookalikes(edit rng, counts.2, variety)
  (shorter, longer) = (above + below, above + block + below)
  compared = if side is :left { compare(longer, shorter) } else { compare(shorter, longer) }
  expect compared.changes.map(change => change.end - change.start) == [block.size]
  expect compared.differing_lines(side, compared.rows).size == block.size
  expect compared.differing_lines(side.other(), compared.rows) == []
  expect compared.moves.seeds == []
}

fn paragraph_kinds(left: [Text], right: [Text]) -> List<Text> {
  compare(left, right, :paragraphs).rows.map(row => copy row.kind.name)
}

test "a paragraph that was only refilled is no change, and nor are a blank line's spaces" {
  original = wide_clause + closing
  for (revised, blank) in [
    (narrow_clause + closing, "same"),
    ([narrow_clause.join(" ")] + closing, "same"),
    (narrow_clause + ["  ", closing[1]], "refilled"),
  ] {
    expect paragraph_kinds(original, revised) == ["refilled", blank, "same"]
    expect compare(original, revised, :paragraphs).changes == []
  }
}

test "by paragraphs, all but the filling counts" {
  revised: List<Text> =
    each(["rent is due"], ["Rent is\u{a0}due"], ["Rent is", "due."], ["Re", "nt is due"])
  expect paragraph_kinds(["Rent is due"], revised) == ["edited"]
  expect compare(["Rent is due"], revised, :paragraphs).changes.size == 1
}

test "splitting or joining paragraphs is a change, and so is one more blank line" {
  split = wide_clause[..1] + [""] + wide_clause[1..]
  expect compare(wide_clause, split, :paragraphs).changes.size == 1
  expect compare(split, wide_clause, :paragraphs).changes.size == 1

  (original, revised) = (wide_clause + closing, narrow_clause + [""] + closing)
  expect paragraph_kinds(original, revised) == ["refilled", "same", "unmatched", "same"]
  expect compare(original, revised, :paragraphs).changes.size == 1
}

test "a move takes along a renumbered heading, and a refilled paragraph in it isn't a stop" {
  original = ["1. Care", ""] + wide_clause + [""] + spaced_body()
  revised = spaced_body() + ["", "9. Care", ""] + narrow_clause
  compared = compare(original, revised, :paragraphs)
  expect compared.rows.filter(row => row.link is not none).map(row => row.kind)
    == [:edited, :same, :refilled, :edited, :same, :refilled]
  expect compared.moves.seeds.size == 1 and compared.changes.size == 4
}

test "by paragraphs, files that differ only in filling have no changes" (
  choices: [u8; 30],
  seeds: (u64, u64),
) {
  lines = drafts_from(choices, []).0
  compared = compare(as_paragraphs(lines, seeds.0), as_paragraphs(lines, seeds.1), :paragraphs)
  expect compared.changes == [] and compared.moves.seeds == []
}

test "one block of paragraphs is one change, however the others were refilled" (
  seeds: (u64, u64),
  counts: (LineCount, LineCount, LineCount),
  variety: Variety,
) {
  var rng = random.new(seeds.0)
  above = lookalikes(edit rng, counts.0, variety)
  block = lookalikes(edit rng, counts.1 + 1, variety)
  below = lookalikes(edit rng, counts.2 + 1, variety)
  compared = compare(
    as_paragraphs(above + below, seeds.0),
    as_paragraphs(above + block + below, seeds.1),
    :paragraphs,
  )
  expect compared.changes.map(change => change.end - change.start) == [2 * block.size]
}
