import random
import ./generators { Numbering, Outline, SectionCount, title_of }
import ./helpers { report }
import ./matching { match_lines }
import ./pairs { positions }
import ./samples { body, keys, numbered, pets }
import ./viewer { Viewer }

test "a move goes on outward, over blank lines, until two lines aren't alike" {
  expect report(
    ["Part 1", "Preamble", "Rent: 500", "", "", "Fee: 50", pets, "Due in May", "Page 1"] + body(),
    body() + ["Part 2", "Schedule", "Rent: 600", "", "Fee: 75", pets, "Due in June", "", "Page 9"],
  )
    == [
      "moved 3-9 to 23-29",
      "- Part 1",
      "- Preamble",
      "Rent: 500 > Rent: 600",
      "- ",
      "Fee: 50 > Fee: 75",
      "Due in May > Due in June",
      "Page 1 > Page 9",
      "+ Part 2",
      "+ Schedule",
      "+ ",
    ]
}

test "a line is taken along if it's 25% alike, and not if it's 22%" {
  (before, move) =
    each(("Rent is due", "moved 1-2 to 21-22"), ("Rent is now due", "moved 2-2 to 22-22"))
  expect report([before, pets] + body(), body() + ["Rent was never paid", pets])[0] == move
}

test "a line leaves its place only for a version that differs in nothing but digits" {
  (version, goes) = each(
    ("10. Pets", true),
    ("٢. Pets", true),
    (". Pets", true),
    ("2. PETS", false),
    ("2) Pets", false),
    ("2. No pets", false),
  )
  original: List<Text> = ["1. Pets", pets] + body()
  revised: List<Text> = ["1. Keys"] + body() + [version, pets]
  expect report(original, revised).has("1. Pets ~ 1. Keys") == not goes
  expect report(revised, original).has("1. Keys ~ 1. Pets") == not goes
}

test "a line that's unchanged in place stays, and so does the heading above it" {
  expect report(
    ["1. Pets", "-----", pets] + body(),
    ["1. Keys", "-----"] + body() + ["2. Pets", "-----", pets],
  ) == ["moved 3-3 to 25-25", "1. Pets ~ 1. Keys", "+ 2. Pets", "+ -----"]
}

test "a line between two moves goes with the one that it's the heading of" {
  expect report(
    [pets, "Clause 2. Keys", keys] + body(),
    body() + ["Clause 5. Keys and locks", keys, "* * *", pets, "Clause 7. Garden"],
  )[..3]
    == ["moved 1-1 to 24-24", "moved 2-3 to 21-22", "Clause 2. Keys > Clause 5. Keys and locks"]
}

test "a new heading below a move doesn't take the next clause's heading" {
  expect report(
    ["Clause 1. Pets", pets, "Clause 2. Rent"] + body(),
    ["Clause 1. Rent"] + body() + ["Clause 2. Pets", pets, "Clause 3. Keys"],
  )
    == [
      "moved 1-2 to 22-23",
      "Clause 1. Pets > Clause 2. Pets",
      "Clause 2. Rent ~ Clause 1. Rent",
      "+ Clause 3. Keys",
    ]
}

test "a clause that kept its number doesn't take the next heading with it" {
  expect report(
    ["Clause 1. Pets", pets, "Clause 2. Keys", keys, "Clause 3. Rent"] + body(),
    ["Clause 1. Rent"] + body() + ["Clause 2. Keys", keys, "Clause 3. Pets", pets],
  )
    == [
      "moved 1-2 to 24-25",
      "moved 3-4 to 22-23",
      "Clause 1. Pets > Clause 3. Pets",
      "Clause 3. Rent ~ Clause 1. Rent",
    ]
}

test "a line that one move frees can go with another" {
  expect report(
    [pets, "Due soon", "Fee: 50"] + body() + ["Fee: none", keys],
    ["Fee: waived", keys] + body() + [pets, "Due later", "Fee: 75"],
  )
    == [
      "moved 1-3 to 23-25",
      "moved 24-25 to 1-2",
      "Due soon > Due later",
      "Fee: 50 > Fee: 75",
      "Fee: none > Fee: waived",
    ]
}

test "the blank lines beyond a heading go too, if both ends have them" {
  expect report(["", "1. Pets", pets] + body(), body() + ["", "2. Pets", pets])
    == ["moved 1-3 to 21-23", "1. Pets > 2. Pets"]
}

test "a line that's identical beside two moves goes with the upper one" {
  expect report([pets, "---", keys] + body(), body() + ["---", keys, pets, "---"])
    == ["moved 1-2 to 23-24", "moved 3-3 to 22-22", "+ ---"]
}

test "renumbered lines stay in a passage that lost the line above them" {
  expect report(
    [pets, "Gone", "4. Rent and fees", "5. Keys and locks"] + body(),
    body() + [pets, "8. Rent and fees", "9. Keys and locks"],
  )[0] == "moved 1-4 to 21-23"
}

test "a line that establishes a move isn't taken along by another" {
  heading: Text = "1. Pets are kept at the risk of the tenant"
  expect report(
    [heading, pets] + body(),
    body() + [heading.replace("1.", "2."), pets, "{heading} alone"],
  )[..2] == ["moved 1-1 to 23-23", "moved 2-2 to 22-22"]
}

test "a heading that gives way doesn't join two moves over a line that's unchanged in place" {
  expect report(
    [pets, "---", "Clause 2. Keys", keys] + body(),
    ["---"] + body()[..10] + ["Clause 2. Rent"] + body()[10..] + [pets, "Clause 7. Keys", keys],
  )
    == [
      "moved 1-1 to 23-23",
      "moved 3-4 to 24-25",
      "Clause 2. Keys > Clause 7. Keys",
      "+ Clause 2. Rent",
    ]
}

const repairs: List<Text> = [
  "The landlord keeps the roof in repair.",
  "The tenant reports damage in a week.",
]

test "a renumbered heading goes with its clause, and the next one is matched in its place" {
  word = each("", "Clause ")
  original: List<Text> = ["{word}1. Pets", pets, "{word}2. Repairs"] + repairs
  revised: List<Text> = ["{word}1. Repairs"] + repairs + ["{word}2. Pets", pets]
  expect report(original, revised)
    == ["moved 1-2 to 4-5", "{word}1. Pets > {word}2. Pets", "{word}2. Repairs ~ {word}1. Repairs"]
  var viewer = Viewer.new(original, revised, (120, 24))
  expect viewer.highlighted_words() == ["1", "2", "1", "2"]
}

test "the blank lines between a heading and its clause go too" {
  expect report(
    ["1. Pets", "", pets, "", "2. Repairs", ""] + repairs + [""],
    ["1. Repairs", ""] + repairs + ["", "2. Pets", "", pets, ""],
  ) == ["moved 1-4 to 6-9", "1. Pets > 2. Pets", "2. Repairs ~ 1. Repairs"]
}

test "a move takes along the line below it, if that's alike at both ends" {
  original: List<Text> = [pets, "Fee: 50"] + repairs
  revised = repairs + [pets, "Fee: 75"]
  expect report(original, revised) == ["moved 1-2 to 3-4", "Fee: 50 > Fee: 75"]
  var viewer = Viewer.new(original, revised, (120, 24))
  expect viewer.highlighted_words() == ["50", "75"]
  expect report(original, repairs + [pets, "Schedule B"])
    == ["moved 1-1 to 3-3", "- Fee: 50", "+ Schedule B"]
}

test "a line stays in place if it's unchanged there, or only renumbered" {
  original: List<Text> = ["Page 1", pets] + repairs + ["Page 2"]
  expect report(original, ["Page 3"] + repairs + ["Page 4", pets])
    == ["moved 2-2 to 5-5", "Page 1 ~ Page 3", "Page 2 ~ Page 4"]
  expect report(original, ["Page 1"] + repairs + ["Page 2", pets]) == ["moved 2-2 to 5-5"]
}

type BlankCount = Size where it <= 2

// Returns a contract with these sections, numbered in this order.
fn contract(outline: Outline, sections: [Int], blanks: BlankCount) -> List<Text> {
  gap: List<Text> = List.filled(blanks, "")
  positions(0, sections.size).flat_map(at => {
    id = sections[at]
    text = List.filled_by(1 + id % 3, nth => numbered("s{id}line{nth}word", 6).join(" "))
    outline.clause(id, at + 1, gap + text + gap)
  })
}

test "however sections are reordered and renumbered, each heading is matched with its own" (
  count: SectionCount,
  seed: u64,
  is_worded: Bool,
  blanks: BlankCount,
) {
  before = List.filled_by(count, id => id)
  var after = copy before, rng = random.new(seed)
  for _ in 0..=rng.below(3) {
    id = after.remove(rng.below(count))
    after.insert(rng.below(count), id)
  }

  numbering: Numbering = if is_worded { :worded } else { :plain }
  outline = Outline { numbering, titling: :short, is_underlined: false, has_subheading: false }
  (left, right) = (contract(outline, before, blanks), contract(outline, after, blanks))
  matched = match_lines(Drafts.new(left, right))
  for id in before {
    heading = Pair {
      left: left.find_where(line => line.ends_with(title_of(id))) else panic("it has a heading"),
      right: right.find_where(line => line.ends_with(title_of(id))) else panic("it has a heading"),
    }

    text = heading.left + 1 + blanks
    move_of_unit = matched.moves.left.move_of_unit
    expect (matched.in_place + matched.moved).has(heading)
    expect move_of_unit[heading.left] == move_of_unit[text]
  }
}
