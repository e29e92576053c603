import ./gaps { match_same }
import ./helpers { report }
import ./pairs { positions }

type Sample = Size where it < 6

fn texts_of(samples: [Sample]) -> List<Text> {
  samples.map(sample => copy ["---", "Signed", "Rent: 5", "Rent: 6", "Fee: 1", "Fee: 2"][sample])
}

fn texts_in(drafts: Drafts, pairs: [Pair]) -> List<(Text, Text)> {
  pairs.map(pair => (copy drafts.left[pair.left].text, copy drafts.right[pair.right].text))
}

test "choosing among copies keeps every pair, in order" (
  before: List<Sample>,
  after: List<Sample>,
) {
  (left, right) = (texts_of(before), texts_of(after))
  drafts = Drafts.new(left, right)
  lines = Lines { left: positions(0, left.size), right: positions(0, right.size) }
  same = match_same(drafts, lines, with_blanks: false)
  chosen = each(make_room_for_edits(drafts, lines, same), lower_gaps(drafts, lines, same))
  expect texts_in(drafts, chosen) == texts_in(drafts, same)
  for at in 1..chosen.size { expect chosen[at - 1].is_above(chosen[at]) }
}

fn underlined(titles: [Text]) -> List<Text> {
  List.filled_by(2 * titles.size, at => if at % 2 == 0 {
    "{at / 2 + 1}. {titles[at / 2]}"
  } else {
    "---"
  })
}

test "room is made for renumbered lines, however many there are" {
  titles = List.filled_by(6000, at => at.to_radix(2, 13).replace("0", "a").replace("1", "b"))
  entries = report(underlined(titles), underlined(titles[1..]))
  expect entries.filter(entry => not entry.contains(" ~ ")) == ["- 1. {titles[0]}", "- ---"]
}
