// Finds what each line became, wherever in the other file that is.
import fnv
import ./alignment { sketch }
import ./digits { Placed, VersionsInPlace }
import ./pairs { Pair, positions }
import ./phrase_index { PhraseIndex }
import ./wording { Drafts, Line, likeness_of_at_least }

// Lines that may be far apart have to be at least this alike, in percent.
const min_likeness = 50

// What a candidate gains for being between the same two unchanged lines, or for being an exact
// copy.
const in_place_bonus = 10
const exact_bonus = 100

type Pairing { partner_of_left: List<Size?>, is_right_paired: List<Bool> }

// A distinctive line that has no partner yet. `place` counts the unchanged lines above it.
type Loose { line: Size, place: Size, phrases: List<u64>, wording_hash: u64 }

type Candidate { pair: Pair, score: Int, copies: Int, distance: Int }

// No line is in two of the pairs, which are in the left file's order. Blank lines are left out.
pub fn find_partners(drafts: Drafts) -> List<Pair> {
  var pairing = Pairing {
    partner_of_left: List.filled(drafts.left.size, none),
    is_right_paired: List.filled(drafts.right.size, false),
  }

  in_order = sketch(drafts)
  for pair in in_order {
    if pair.is_identical(drafts) { pairing.add(pair) }
  }

  loose_left = loose_lines(drafts.left, at => pairing.partner_of_left[at] is not none)
  loose_right = loose_lines(drafts.right, at => pairing.is_right_paired[at])
  for candidate in best_first(drafts, loose_left, loose_right) {
    if not pairing.is_free(candidate.pair) { continue }
    pairing.add(candidate.pair)
    for step in [-1, 1] { pairing.add_neighbors(drafts, candidate.pair, step) }
  }

  // An edit that a clue gave stands, unless one of its lines has found a better partner.
  for pair in in_order {
    if pairing.is_free(pair) { pairing.add(pair) }
  }

  positions(0, drafts.left.size)
    .filter_map(at => Pair { left: at, right: try pairing.partner_of_left[at] })
}

fn Pairing.is_free(self, pair: Pair) -> Bool {
  @partner_of_left[pair.left] is none and not @is_right_paired[pair.right]
}

fn Pairing.add(edit self, pair: Pair) {
  @partner_of_left[pair.left] = pair.right
  @is_right_paired[pair.right] = true
}

// This gives a repeated line the copy that traveled with its passage.
fn Pairing.add_neighbors(edit self, drafts: Drafts, start: Pair, step: Int) {
  var pair = start
  while pair.identical_neighbor(drafts, step) is some(next) {
    if @is_free(next) and drafts.left[next.left].is_distinctive() { @add(next) }
    pair = next
  }
}

fn loose_lines(lines: [Line], is_paired: fn(Size) -> Bool) -> List<Loose> {
  var loose = List<Loose>(), place: Size = 0
  for at, line in lines {
    if is_paired(at) {
      place += 1
    } else if line.is_distinctive() {
      wording_hash = fnv.hash_64(line.wording)
      loose.push(Loose { line: at, place, phrases: line.phrases(), wording_hash })
    }
  }

  loose
}

fn Loose.placed(self) -> Placed { Placed { line: @line, place: @place } }

// The whole wording is a key too, so that a line of common phrases still finds its exact copy.
fn Loose.keys(self) -> List<u64> {
  var keys = copy @phrases
  keys.dedup()
  keys.push_unique(@wording_hash)
  keys
}

fn best_first(drafts: Drafts, lefts: [Loose], rights: [Loose]) -> List<Candidate> {
  var index = PhraseIndex.new()
  for at, right in rights { index.add(at, right.keys()) }
  versions =
    VersionsInPlace.new(drafts, lefts.map(each => each.placed()), rights.map(each => each.placed()))
  var candidates = List<Candidate>()
  for nth, left in lefts {
    facing = opposite(lefts, rights, nth)
    var shortlist = index.shortlist(left.keys())
    for at in facing { shortlist.push_unique(at) }
    for at in shortlist {
      candidates.push(rate(drafts, versions, left, rights[at], facing.has(at)) else continue)
    }
  }

  candidates.sort_by(candidate => (-candidate.score, candidate.copies, candidate.distance))
  candidates
}

// Returns the right lines that are as far from the top and the bottom of the same place. A line of
// common phrases may have its edited version there, and only lookalikes on its shortlist.
fn opposite(lefts: [Loose], rights: [Loose], nth: Size) -> List<Size> {
  place = lefts[nth].place
  bounds = [lefts, rights].map(side => {
    (
      side.partition_point(each => each.place < place),
      side.partition_point(each => each.place <= place),
    )
  })

  (left, right) = (bounds[0], bounds[1])
  [right.0 + nth - left.0, right.1 + nth - left.1].filter_map(at => {
    if right.0 <= at < right.1 { Size.of(at) } else { none }
  })
}

fn rate(
  drafts: Drafts,
  versions: VersionsInPlace,
  left: Loose,
  right: Loose,
  is_opposite: Bool,
) -> Candidate? {
  var score = try likeness_of_at_least(min_likeness, left.phrases, right.phrases)
  score += try versions.bonus(drafts, left.placed(), right.placed())
  before = drafts.left[left.line]
  after = drafts.right[right.line]
  if before.text == after.text { score += exact_bonus }
  if left.place == right.place { score += in_place_bonus }
  Candidate {
    pair: Pair { left: left.line, right: right.line },
    score,
    copies: max(before.copies, after.copies),
    distance: if is_opposite { 0 } else { 1 + (left.place - right.place).abs() },
  }
}
