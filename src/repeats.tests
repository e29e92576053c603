import ./document { Side }
import ./gaps { match_same }
import ./generators { Revision, drafts_from, title_of }
import ./helpers { compare, compare_both_ways, entries_of, fates, highlighted, report }
import ./pairs { positions }
import ./samples { numbered, pets }

type Sample = Size where it < 6

fn texts_of(samples: [Sample]) -> List<Text> {
  samples.map(sample => copy ["---", "Signed", "Rent: 5", "Rent: 6", "Fee: 1", "Fee: 2"][sample])
}

fn texts_in(drafts: Drafts, pairs: [Pair]) -> List<(Text, Text)> {
  pairs.map(pair => (copy drafts.left[pair.left].text, copy drafts.right[pair.right].text))
}

test "choosing among copies keeps every pair, in order" (
  before: List<Sample>,
  after: List<Sample>,
) {
  (left, right) = (texts_of(before), texts_of(after))
  drafts = Drafts.new(left, right)
  lines = Lines { left: positions(0, left.size), right: positions(0, right.size) }
  same = match_same(drafts, lines, with_blanks: false)
  chosen = each(make_room_for_edits(drafts, lines, same), lower_gaps(drafts, lines, same))
  expect texts_in(drafts, chosen) == texts_in(drafts, same)
  for at in 1..chosen.size { expect chosen[at - 1].is_above(chosen[at]) }
}

fn underlined(titles: [Text]) -> List<Text> {
  List.filled_by(2 * titles.size, at => if at % 2 == 0 {
    "{at / 2 + 1}. {titles[at / 2]}"
  } else {
    "---"
  })
}

test "room is made for renumbered lines, however many there are" {
  titles = List.filled_by(6000, at => at.to_radix(2, 13).replace("0", "a").replace("1", "b"))
  entries = report(underlined(titles), underlined(titles[1..]))
  expect entries.filter(entry => not entry.contains(" ~ ")) == ["- 1. {titles[0]}", "- ---"]
}

test "an edited line keeps its partner when a section with the same separator is added above" {
  compared = compare_both_ways(
    ["Rent: 500", "---", "Term: 12", "---"],
    ["Fee: 30", "---", "Rent: 600", "---", "Term: 12", "---"],
  )
  expect entries_of(compared) == ["+ Fee: 30", "+ ---", "Rent: 500 ~ Rent: 600"]
  expect compared.rows[..2].map(row => row.right) == [0, 1]
  expect highlighted(compared, :left) == ["500"] and highlighted(compared, :right) == ["600"]
}

type Separator = dashes | long_rule | signature | form
type SectionFate = unchanged | edited | removed | added
type SectionFates = List<SectionFate> where it.size <= 12

table Separator.lines(self) -> List<Text> {
  :dashes    => ["---"]
  :long_rule => ["=".repeat(70)]
  :signature => ["Signed by both parties."]
  :form      => ["Signed:", "Dated:", ""]
}

test "each edited line keeps its partner, whichever sections like its own were removed or added" (
  sections: SectionFates,
  separator: Separator,
  is_long: Bool,
) {
  var left = List<Text>(), right = List<Text>(), edits = List<Text>()
  for id, fate in sections {
    label = numbered(title_of(id), if is_long { 6 } else { 1 }).join(" ")
    (before, after) = ("{label}: 5{id}", "{label}: {if fate is :edited { 6 } else { 5 }}{id}")
    if fate is not :added { left.append([before] + separator.lines()) }
    if fate is not :removed { right.append([after] + separator.lines()) }
    if fate is :edited { edits.push("{before} ~ {after}") }
  }

  expect entries_of(compare_both_ways(left, right)).filter(entry => entry.contains(" ~ ")) == edits
}

test "an edited line keeps its partner when a copy of what it said was cut" {
  (line, edited) = ("The rent is 500 a month.", "The rent is 600 a month.")
  original: List<Text> = [line, "No pets.", line]
  expect report(original, [edited, line]) == ["{line} ~ {edited}", "- No pets."]
  expect report(original, [line, edited]) == ["- No pets.", "{line} ~ {edited}"]
}

test "no removed or added lines could be shown lower down, unless they adjoin a move" (
  choices: [u8; 30],
  revisions: List<Revision>,
) {
  (left, right) = drafts_from(choices.map(choice => choice % 4), revisions)
  compared = compare(left, right)
  for side in Side.all {
    lines = compared.document(side).lines
    var start: Size = 0, adjoins_move = false
    for at, (partner, has_moved) in fates(compared, side) {
      adjoins_move = adjoins_move or has_moved
      if partner is none { continue }
      if start < at and not adjoins_move { expect lines[start] != lines[at] }
      (start, adjoins_move) = (at + 1, false)
    }
  }
}
