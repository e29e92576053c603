import ./samples { numbered }

fn partners_of(left: [Text], right: [Text]) -> List<(Int, Int)> {
  find_partners(Drafts.new(left, right)).map(pair => (pair.left, pair.right))
}

test "an edited line is found far from where it was" {
  expect partners_of(
    ["rent is due on the first day", "a", "b"],
    ["a", "b", "rent is due on the last day"],
  ) == [(0, 2), (1, 0), (2, 1)]
}

test "an exact copy elsewhere beats a similar line in place" {
  line: Text = "rent is due on the first day"
  expect partners_of([line, "a", "b"], ["rent is due on the last day", "a", "b", line])[0] == (0, 3)
}

test "of two lines that are equally alike, the one in place wins" {
  expect partners_of(
    ["a", "the rent is 500 a month"],
    ["the rent is 600 a month", "a", "the rent is 700 a month"],
  ) == [(0, 1), (1, 2)]
}

test "a repeated line goes with its own passage" {
  (first, second) = (numbered("a", 1) + ["Signed"], numbered("b", 1) + ["Signed"])
  body = numbered("c", 9)
  expect partners_of(first + second + body, body + second + first)[..4]
    == [(0, 11), (1, 12), (2, 9), (3, 10)]
}

test "a line finds its copy even if each of its phrases is common" {
  lines = List.filled_by(512, at => at.to_radix(2, 9).replace("0", "no ").replace("1", "yes "))
  expect partners_of(lines, lines.reversed()) == List.filled_by(512, at => (at, 511 - at))
}

test "an edited line of common phrases is found in place, though others share its rarest" {
  lines = List.filled_by(512, at => at.to_radix(2, 9).replace("0", "no ").replace("1", "yes "))
  expect partners_of(
    lines[..400] + lines[500..],
    lines[..300] + ["{lines[300]}maybe"] + lines[301..],
  ).has((300, 300))
}

test "edited lines next to a cut don't cross, though the cut has a copy of one" {
  lines = List.filled_by(4, at => numbered("w{at}x", 6).join(" "))
  edited: List<Text> = ["{lines[3]} too", "{lines[0]} too"]
  expect partners_of(lines + lines, edited + lines[1..])[..2] == [(3, 0), (4, 1)]
}
