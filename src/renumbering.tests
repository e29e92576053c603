import ./document { Side }
import ./generators { Outline, SectionCount }
import ./helpers { compare_both_ways, entries_of, highlighted, report }
import ./samples { double_spaced, numbered, pets }
import ./units { Mode }
import ./viewer { Viewer }

test "two cuts from lines that differ only in their numbers aren't a renumbering" {
  items = List.filled_by(9, at => "Item {at + 1} is due.") + ["The end"]
  expect report(items, items[..2] + items[3..6] + items[7..])
    == ["- Item 3 is due.", "- Item 7 is due."]
}

test "references to a renumbered clause may change too, and a number may have a line to itself" {
  expect report(
    ["See clause 10.", "8.", "Rent", "9.", "Deposit", "10.", "Pets", "11.", "Keys"],
    ["See clause 9.", "8.", "Rent", "9.", "Pets", "10.", "Keys"],
  ) == ["See clause 10. ~ See clause 9.", "- Deposit", "- 10.", "11. ~ 10."]
}

test "a number that's too large to count is only the same as itself" {
  large = "9".repeat(30)
  (left, right): (List<Text>, List<Text>) = (["Gone", "Fee {large}"], ["Fee {large[1..]}8"])
  expect match_around_clause(Drafts.new(left, right)) is none
}

test "when an item is cut from a numbered list, those below it are only renumbered" {
  compared = compare_both_ways(
    ["1. Sofa", "2. Piano", "3. Table", "4. Bed", "5. Fridge", "6. Cooker"],
    ["1. Sofa", "2. Table", "3. Bed", "4. Fridge", "5. Cooker"],
  )
  expect entries_of(compared) == [
    "- 2. Piano",
    "3. Table ~ 2. Table",
    "4. Bed ~ 3. Bed",
    "5. Fridge ~ 4. Fridge",
    "6. Cooker ~ 5. Cooker",
  ]
  expect highlighted(compared, :left) == ["3", "4", "5", "6"]
  expect highlighted(compared, :right) == ["2", "3", "4", "5"]
}

const three_clauses: List<Text> = [
  "1. Rent",
  "The rent is 950 a month.",
  "2. Deposit",
  "One month is held.",
  "3. Pets",
  "No animals may be kept.",
]

// Puts the number that begins a line in the place of `#`.
fn restyled(lines: [Text], style: Str) -> List<Text> {
  lines.map(line => {
    if line[0].is_digit() { "{style.replace("#", line[..1])}{line[2..]}" } else { copy line }
  })
}

test "when a clause is cut, the next one keeps its heading" {
  style = each("#.", "4.#", "Clause #.")
  original = restyled(three_clauses, style)
  revised = restyled(three_clauses[..2] + ["2. Pets", three_clauses[5]], style)
  renumbered = "{original[4]} ~ {revised[2]}"
  compared = compare_both_ways(original, revised)
  expect entries_of(compared) == ["- {original[2]}", "- One month is held.", renumbered]
  expect highlighted(compared, :left) == ["3"] and highlighted(compared, :right) == ["2"]

  for mode in [Mode.lines, :paragraphs] {
    expect entries_of(compare_both_ways(double_spaced(original), double_spaced(revised), mode))
      == ["- {original[2]}", "- ", "- One month is held.", "- ", renumbered]
  }
}

test "a heading that was renamed is an edit" {
  compared =
    compare_both_ways(three_clauses, three_clauses[..2] + ["2. Security"] + three_clauses[3..])
  expect entries_of(compared) == ["2. Deposit ~ 2. Security"]
  expect highlighted(compared, :left) == ["Deposit"]
  expect highlighted(compared, :right) == ["Security"]
}

type BodySize = Size where it <= 2

test "whichever clause is cut or added, every other keeps its own heading" (
  outline: Outline,
  body_size: BodySize,
  count: SectionCount,
  place: u8,
  is_spaced: Bool,
  has_other_change: Bool,
) {
  cut = place % count
  var longer = List<Text>(), shorter = List<Text>(), expected = List<Text>()
  for id in 0..count {
    text = numbered("text{id}x", body_size)
    lines = outline.clause(id, id + 1, text)
    longer.extend(lines)
    if id == cut {
      expected.append(lines.map(line => "- {line}"))
      continue
    }

    kept = outline.clause(id, if id < cut { id + 1 } else { id }, text)
    shorter.extend(kept)
    for at, line in lines {
      if line != kept[at] { expected.push("{line} ~ {kept[at]}") }
    }
  }

  // With another change, it's up to the general search, which subheadings can mislead.
  if has_other_change and not outline.has_subheading {
    longer.push("Signed in May")
    shorter.push("Signed in June")
    expected.push("Signed in May ~ Signed in June")
  }

  compared = if is_spaced {
    compare_both_ways(double_spaced(longer), double_spaced(shorter), :paragraphs)
  } else {
    compare_both_ways(longer, shorter)
  }

  expect entries_of(compared).filter(entry => entry != "- ") == expected
}

test "a subheading that took the number of one that was cut doesn't take its place" {
  expect report(
    ["2. Deposit", "2.1 General", "One month is held.", "3. Pets", "3.1 General", pets],
    ["2. Pets", "2.1 General", pets],
  )
    == [
      "- 2. Deposit",
      "- 2.1 General",
      "- One month is held.",
      "3. Pets ~ 2. Pets",
      "3.1 General ~ 2.1 General",
    ]
}

// With either file on the left, the status counts one change, and each file has these highlights.
fn expect_one_change(original: [Text], revised: [Text], in_original: [Text], in_revised: [Text]) {
  (left, right, side) = each((original, revised, Side.left), (revised, original, Side.right))
  var viewer = Viewer.new(left, right, (80, 24))
  expect viewer.status_after("") == "1 change, 0 moves"
  expect highlighted(viewer.state.compared.value, side) == in_original
  expect highlighted(viewer.state.compared.value, side.other()) == in_revised
}

test "a cut clause is told from the renumbering, though the clause above it was edited" {
  original: List<Text> = [
    "1. Rent",
    "1.1 The rent is 950 a month.",
    "2. Deposit",
    "2.1 One month is held.",
    "3. Pets",
    "3.1 No animals may be kept.",
  ]
  revised: List<Text> = [
    "1. Rent",
    "1.1 The rent is 975 a month.",
    "2. Pets",
    "2.1 No animals may be kept.",
  ]
  compared = compare_both_ways(original, revised)
  expect entries_of(compared) == [
    "1.1 The rent is 950 a month. ~ 1.1 The rent is 975 a month.",
    "- 2. Deposit",
    "- 2.1 One month is held.",
    "3. Pets ~ 2. Pets",
    "3.1 No animals may be kept. ~ 2.1 No animals may be kept.",
  ]
  expect_one_change(original, revised, ["950", "3", "3"], ["975", "2", "2"])
}

test "when two items are cut from a numbered list, the others are only renumbered" {
  original: List<Text> = ["1. Sofa", "2. Piano", "3. Table", "4. Bed", "5. Fridge", "6. Cooker"]
  revised: List<Text> = ["1. Sofa", "2. Table", "3. Fridge", "4. Cooker"]
  compared = compare_both_ways(original, revised)
  expect entries_of(compared) == [
    "- 2. Piano",
    "3. Table ~ 2. Table",
    "- 4. Bed",
    "5. Fridge ~ 3. Fridge",
    "6. Cooker ~ 4. Cooker",
  ]
  expect_one_change(original, revised, ["3", "5", "6"], ["2", "3", "4"])
}
