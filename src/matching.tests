import random
import unicode
import ./comparison { Comparison }
import ./document { Side }
import ./generators {
  Numbering, Outline, Revision, SectionCount, drafts_from, is_rare_sample, title_of,
}
import ./helpers { compare, compare_both_ways, entries_of, fates, highlighted, moves_of, report }
import ./samples { body, double_spaced, keys, lease_body, numbered, payments, pets, reworded }
import ./units { Mode }
import ./viewer { Viewer }

const rent: Text = "The tenant pays the rent on the first day of each month."
const rent_edited: Text = "The tenant pays the full rent on the last day of each month."

// Returns the moves when `before` is at the top of one file, and `after` at the end of the other.
fn sent_to_end(before: [Text], after: [Text]) -> List<Text> {
  moves_of(before + body(), body() + after)
}

test "a passage is one move, with its blank lines, whichever way it went" {
  passage: List<Text> = [rent, "", pets, ""]
  expect sent_to_end(passage, passage) == ["moved 1-4 to 21-24"]
  expect moves_of(body() + passage, passage + body()) == ["moved 21-24 to 1-4"]
}

test "a passage that was lightly edited on the way is still one move" {
  expect sent_to_end([rent], [rent_edited]) == ["moved 1-1 to 21-21"]
  expect sent_to_end([pets, rent, keys], [pets, rent_edited, keys]) == ["moved 1-3 to 21-23"]
  expect sent_to_end([pets, rent, keys], [pets, keys]) == ["moved 1-3 to 21-22"]
  expect sent_to_end(["4. Rent and fees", rent], ["9. Rent and fees", rent])
    == ["moved 1-2 to 21-22"]
}

fn expect_moved(before: Text, after: Text, is_moved: Bool) {
  for (from, to) in [(before[..], after[..]), (after[..], before[..])] {
    expected: List<Text> = if is_moved {
      ["moved 1-1 to 101-101", "{from} > {to}"]
    } else {
      ["- {from}", "+ {to}"]
    }

    expect report([from] + lease_body(), lease_body() + [to]) == expected
  }
}

test "an edited line establishes a move if either version has five words" {
  expect_moved("Tenants must pay rent monthly", "Tenants must pay rent weekly", true)
  expect_moved("Tenants must pay rent monthly", "Tenants must pay rent", true)
  expect_moved("Tenants pay rent monthly", "Tenants pay rent weekly", false)
}

test "an edited line establishes a move at 60%, and not at 59%" {
  expect_moved("The tenant pays rent on each Monday", "The lodger pays rent on every Monday", true)
  (before, after) = reworded(13, 8)  // They share 16 of 27.
  expect_moved(before, after, false)
}

test "a passage that lost or gained three lines is one move, and with four it's two" {
  (first, last) = ("Rent is due monthly.", "Notice is two months.")
  short: List<Text> = [first, last]
  three: List<Text> = [first, "alpha", "beta", "gamma", last]
  four: List<Text> = [first, "alpha", "beta", "gamma", "delta", last]
  expect report(three + lease_body(), lease_body() + short)
    == ["moved 1-5 to 101-102", "- alpha", "- beta", "- gamma"]
  expect report(four + lease_body(), lease_body() + short)
    == ["moved 1-1 to 101-101", "moved 6-6 to 102-102", "- alpha", "- beta", "- gamma", "- delta"]
  expect sent_to_end(short, three) == ["moved 1-2 to 21-25"]
  expect sent_to_end(short, four) == ["moved 1-1 to 21-21", "moved 2-2 to 26-26"]
}

test "blank and very common lines are no move alone, but can be part of one" {
  common: List<Text> = ["", "* * *", rent, rent, " ", rent, rent]
  expect sent_to_end(common, common).is_empty()
  expect sent_to_end(common + [pets], common + [pets]) == ["moved 1-8 to 21-28"]
}

test "lines that are only alike by chance are no move" {
  expect sent_to_end(["Page 1 of 20"], ["Page 2 of 20"]).is_empty()
  expect sent_to_end([rent], ["The landlord inspects the flat on the first day of spring."])
    .is_empty()
}

test "a move doesn't take a common line that stayed where it was" {
  expect moves_of([pets, "---"] + body() + ["---"], ["---"] + body() + [pets, "---"])
    == ["moved 1-1 to 22-22"]
}

test "neighbors that went different ways are different moves" {
  expect sent_to_end([rent, pets], [pets, rent]) == ["moved 1-1 to 22-22", "moved 2-2 to 21-21"]
}

test "a passage that was pasted twice moves only once" {
  expect sent_to_end([rent, pets], [rent, pets, rent, pets]) == ["moved 1-2 to 21-22"]
}

test "two passages that swapped places aren't cut up by a line that both have" {
  (one, other) = ([rent, "---", pets], [keys, "---", "Signed"])
  expect moves_of(one + body() + other, other + body() + one)
    == ["moved 1-3 to 24-26", "moved 24-26 to 1-3"]
}

test "one unchanged line moves past a long edited text, and not the other way round" {
  short_lines = numbered("clause", 40)
  edited = short_lines.map(line => "{line}!")
  expect moves_of([pets] + short_lines, edited + [pets]) == ["moved 1-1 to 41-41"]
}

test "every move has a rare line with words at each end, and no line is matched twice" (
  choices: [u8; 30],
  revisions: List<Revision>,
) {
  (left, right) = drafts_from(choices, revisions)
  matched = match_lines(Drafts.new(left, right))
  for (lines, ends) in [(left, matched.moves.left), (right, matched.moves.right)] {
    for passage in ends.passages {
      expect passage.units().any(at => is_rare_sample(lines[at], left, right))
    }
  }

  pairs = matched.in_place + matched.moved
  expect Set.of(pairs.map(pair => pair.left)).size == pairs.size
  expect Set.of(pairs.map(pair => pair.right)).size == pairs.size
}

test "a line is very common however its copies are spaced, punctuated or capitalized" {
  (usual, variant) = each(
    ("N/A", "NA"),
    ("Sign here", "S I G N  H E R E"),
    ("Don't e-mail.", "Dont email"),
    ("Straße", "STRASSE"),
    ("τελος", "ΤΕΛΟΣ"),
    ("yazı", "YAZI"),
  )
  copies: List<Text> = [usual, usual, variant, variant]
  expect sent_to_end(copies, copies) == []
  expect sent_to_end(copies[..3], copies[..3]) == ["moved 1-3 to 21-23"]
}

test "a vowel sign or an accent is part of its word" {
  // These are Hindi for "day" and "gift".
  expect sent_to_end(["दिन"], ["दान"]) == []
  copies: List<Text> = ["Signé", "Signé", "Signe\u{301}", "Signe\u{301}"]
  expect sent_to_end(copies, copies) == []
}

type Saying = Size where it < 4
type Disguise = as_typed | shouted | spaced_out | run_together | quoted
type Sayings = List<(Saying, Disguise)> where it.size <= 16

// The test knows which lines are copies from how it made them, and not from reading them.
fn say(saying: Saying, disguise: Disguise) -> Text {
  text = ["", "Sign here", "Don't e-mail us", "Große Straße 5"][saying]
  match disguise {
    :as_typed => text
    :shouted => unicode.upper(text)
    :spaced_out => text.chars.map(char => "{char} ").join("\t")
    :run_together => text.replace(" ", "").replace("-", "").replace("'", "")
    :quoted => "“{text}…”"
  }
}

test "lines are a move just if one of them is rare, in whatever disguise the others are" (
  passage: Sayings,
  only_left: Sayings,
  only_right: Sayings,
) {
  (left, right) = (passage + only_left, passage + only_right)
  rare = [1, 2, 3].filter(saying => {
    max(left.count(each => each.0 == saying), right.count(each => each.0 == saying)) <= 3
  })

  stays = numbered("a_long_clause_that_stays_in_place_", 40)
  found = match_lines(
    Drafts.new(
      left.map(((saying, disguise)) => say(saying, disguise)) + stays,
      stays + right.map(((saying, disguise)) => say(saying, disguise)),
    )
  ).moves
  for move, from in found.left.passages {
    expect from.units().any(line => rare.has(left[line].0))
    expect found.right.passages[move].units().any(line => rare.has(right[line - stays.size].0))
  }

  if passage.any(each => rare.has(each.0)) { expect found.seeds.size > 0 }
}

const repairs: List<Text> = [
  "The landlord keeps the roof in repair.",
  "The tenant reports damage in a week.",
]

test "a renumbered heading goes with its clause, and the next one is matched in its place" {
  word = each("", "Clause ")
  original: List<Text> = ["{word}1. Pets", pets, "{word}2. Repairs"] + repairs
  revised: List<Text> = ["{word}1. Repairs"] + repairs + ["{word}2. Pets", pets]
  expect report(original, revised)
    == ["moved 1-2 to 4-5", "{word}1. Pets > {word}2. Pets", "{word}2. Repairs ~ {word}1. Repairs"]
  var viewer = Viewer.new(original, revised, (120, 24))
  expect viewer.highlighted_words() == ["1", "2", "1", "2"]
}

test "the blank lines between a heading and its clause go too" {
  expect report(
    ["1. Pets", "", pets, "", "2. Repairs", ""] + repairs + [""],
    ["1. Repairs", ""] + repairs + ["", "2. Pets", "", pets, ""],
  ) == ["moved 1-4 to 6-9", "1. Pets > 2. Pets", "2. Repairs ~ 1. Repairs"]
}

test "a move takes along the line below it, if that's alike at both ends" {
  original: List<Text> = [pets, "Fee: 50"] + repairs
  revised = repairs + [pets, "Fee: 75"]
  expect report(original, revised) == ["moved 1-2 to 3-4", "Fee: 50 > Fee: 75"]
  var viewer = Viewer.new(original, revised, (120, 24))
  expect viewer.highlighted_words() == ["50", "75"]
  expect report(original, repairs + [pets, "Schedule B"])
    == ["moved 1-1 to 3-3", "- Fee: 50", "+ Schedule B"]
}

test "a line stays in place if it's unchanged there, or only renumbered" {
  original: List<Text> = ["Page 1", pets] + repairs + ["Page 2"]
  expect report(original, ["Page 3"] + repairs + ["Page 4", pets])
    == ["moved 2-2 to 5-5", "Page 1 ~ Page 3", "Page 2 ~ Page 4"]
  expect report(original, ["Page 1"] + repairs + ["Page 2", pets]) == ["moved 2-2 to 5-5"]
}

type BlankCount = Size where it <= 2

// Returns a contract with these sections, numbered in this order.
fn contract(outline: Outline, sections: [Int], blanks: BlankCount) -> List<Text> {
  gap: List<Text> = List.filled(blanks, "")
  positions(0, sections.size).flat_map(at => {
    id = sections[at]
    text = List.filled_by(1 + id % 3, nth => numbered("s{id}line{nth}word", 6).join(" "))
    outline.clause(id, at + 1, gap + text + gap)
  })
}

test "however sections are reordered and renumbered, each heading is matched with its own" (
  count: SectionCount,
  seed: u64,
  is_worded: Bool,
  blanks: BlankCount,
) {
  before = List.filled_by(count, id => id)
  var after = copy before, rng = random.new(seed)
  for _ in 0..=rng.below(3) {
    id = after.remove(rng.below(count))
    after.insert(rng.below(count), id)
  }

  numbering: Numbering = if is_worded { :worded } else { :plain }
  outline = Outline { numbering, titling: :short, is_underlined: false, has_subheading: false }
  (left, right) = (contract(outline, before, blanks), contract(outline, after, blanks))
  matched = match_lines(Drafts.new(left, right))
  for id in before {
    heading = Pair {
      left: left.find_where(line => line.ends_with(title_of(id))) else panic("it has a heading"),
      right: right.find_where(line => line.ends_with(title_of(id))) else panic("it has a heading"),
    }

    text = heading.left + 1 + blanks
    move_of_unit = matched.moves.left.move_of_unit
    expect (matched.in_place + matched.moved).has(heading)
    expect move_of_unit[heading.left] == move_of_unit[text]
  }
}

test "when an item is cut from a numbered list, those below it are only renumbered" {
  compared = compare_both_ways(
    ["1. Sofa", "2. Piano", "3. Table", "4. Bed", "5. Fridge", "6. Cooker"],
    ["1. Sofa", "2. Table", "3. Bed", "4. Fridge", "5. Cooker"],
  )
  expect entries_of(compared) == [
    "- 2. Piano",
    "3. Table ~ 2. Table",
    "4. Bed ~ 3. Bed",
    "5. Fridge ~ 4. Fridge",
    "6. Cooker ~ 5. Cooker",
  ]
  expect highlighted(compared, :left) == ["3", "4", "5", "6"]
  expect highlighted(compared, :right) == ["2", "3", "4", "5"]
}

const three_clauses: List<Text> = [
  "1. Rent",
  "The rent is 950 a month.",
  "2. Deposit",
  "One month is held.",
  "3. Pets",
  "No animals may be kept.",
]

// Puts the number that begins a line in the place of `#`.
fn restyled(lines: [Text], style: Str) -> List<Text> {
  lines.map(line => {
    if line[0].is_digit() { "{style.replace("#", line[..1])}{line[2..]}" } else { copy line }
  })
}

test "when a clause is cut, the next one keeps its heading" {
  style = each("#.", "4.#", "Clause #.")
  original = restyled(three_clauses, style)
  revised = restyled(three_clauses[..2] + ["2. Pets", three_clauses[5]], style)
  renumbered = "{original[4]} ~ {revised[2]}"
  compared = compare_both_ways(original, revised)
  expect entries_of(compared) == ["- {original[2]}", "- One month is held.", renumbered]
  expect highlighted(compared, :left) == ["3"] and highlighted(compared, :right) == ["2"]

  for mode in [Mode.lines, :paragraphs] {
    expect entries_of(compare_both_ways(double_spaced(original), double_spaced(revised), mode))
      == ["- {original[2]}", "- ", "- One month is held.", "- ", renumbered]
  }
}

test "a heading that was renamed is an edit" {
  compared =
    compare_both_ways(three_clauses, three_clauses[..2] + ["2. Security"] + three_clauses[3..])
  expect entries_of(compared) == ["2. Deposit ~ 2. Security"]
  expect highlighted(compared, :left) == ["Deposit"]
  expect highlighted(compared, :right) == ["Security"]
}

type BodySize = Size where it <= 2

test "whichever clause is cut or added, every other keeps its own heading" (
  outline: Outline,
  body_size: BodySize,
  count: SectionCount,
  place: u8,
  is_spaced: Bool,
  has_other_change: Bool,
) {
  cut = place % count
  var longer = List<Text>(), shorter = List<Text>(), expected = List<Text>()
  for id in 0..count {
    text = numbered("text{id}x", body_size)
    lines = outline.clause(id, id + 1, text)
    longer.extend(lines)
    if id == cut {
      expected.append(lines.map(line => "- {line}"))
      continue
    }

    kept = outline.clause(id, if id < cut { id + 1 } else { id }, text)
    shorter.extend(kept)
    for at, line in lines {
      if line != kept[at] { expected.push("{line} ~ {kept[at]}") }
    }
  }

  // With another change, it's up to the general search, which subheadings can mislead.
  if has_other_change and not outline.has_subheading {
    longer.push("Signed in May")
    shorter.push("Signed in June")
    expected.push("Signed in May ~ Signed in June")
  }

  compared = if is_spaced {
    compare_both_ways(double_spaced(longer), double_spaced(shorter), :paragraphs)
  } else {
    compare_both_ways(longer, shorter)
  }

  expect entries_of(compared).filter(entry => entry != "- ") == expected
}

test "an edited line keeps its partner when a section with the same separator is added above" {
  compared = compare_both_ways(
    ["Rent: 500", "---", "Term: 12", "---"],
    ["Fee: 30", "---", "Rent: 600", "---", "Term: 12", "---"],
  )
  expect entries_of(compared) == ["+ Fee: 30", "+ ---", "Rent: 500 ~ Rent: 600"]
  expect compared.rows[..2].map(row => row.right) == [0, 1]
  expect highlighted(compared, :left) == ["500"] and highlighted(compared, :right) == ["600"]
}

type Separator = dashes | long_rule | signature | form
type SectionFate = unchanged | edited | removed | added
type SectionFates = List<SectionFate> where it.size <= 12

table Separator.lines(self) -> List<Text> {
  :dashes    => ["---"]
  :long_rule => ["=".repeat(70)]
  :signature => ["Signed by both parties."]
  :form      => ["Signed:", "Dated:", ""]
}

test "each edited line keeps its partner, whichever sections like its own were removed or added" (
  sections: SectionFates,
  separator: Separator,
  is_long: Bool,
) {
  var left = List<Text>(), right = List<Text>(), edits = List<Text>()
  for id, fate in sections {
    label = numbered(title_of(id), if is_long { 6 } else { 1 }).join(" ")
    (before, after) = ("{label}: 5{id}", "{label}: {if fate is :edited { 6 } else { 5 }}{id}")
    if fate is not :added { left.append([before] + separator.lines()) }
    if fate is not :removed { right.append([after] + separator.lines()) }
    if fate is :edited { edits.push("{before} ~ {after}") }
  }

  expect entries_of(compare_both_ways(left, right)).filter(entry => entry.contains(" ~ ")) == edits
}

test "an edited line keeps its partner when a copy of what it said was cut" {
  (line, edited) = ("The rent is 500 a month.", "The rent is 600 a month.")
  original: List<Text> = [line, "No pets.", line]
  expect report(original, [edited, line]) == ["{line} ~ {edited}", "- No pets."]
  expect report(original, [line, edited]) == ["- No pets.", "{line} ~ {edited}"]
}

fn form(names: [Str]) -> List<Text> {
  names.flat_map(name => ["Name: {name}", "Pets: no", "Parking: no", "Signed: yes", ""])
}

// These count from 1.
fn changed_lines(compared: Comparison, side: Side) -> List<Size> {
  compared.rows.filter(row => row.is_changed()).filter_map(row => (try row.unit(side)) + 1)
}

test "when one record is cut and another added, the others stay beside their own answers" {
  original = form(["Ann", "Bob", "Cat", "Dan", "Eve", "Fay", "Gus", "Hal"])
  revised = form(["Ann", "Cat", "Dan", "Zoe", "Eve", "Fay", "Gus", "Hal"])
  var viewer = Viewer.new(original, revised, (80, 24))
  expect viewer.status_after("") == "2 changes, 0 moves"
  compared = compare_both_ways(original, revised)
  expect changed_lines(compared, :left) == positions(6, 11)
  expect changed_lines(compared, :right) == positions(16, 21)
}

type Stay = stays | cut | new
type RecordCount = Size where 1 <= it <= 6
type Passages = List<(Stay, RecordCount)> where it.size <= 7
type FieldCount = Size where it <= 6
type AnswerCount = Int where 1 <= it <= 3
type Shape = fields | paragraph | sentence

test "records that stayed in order are level with their own, whatever was cut and added around them" (
  passages: Passages,
  shape: Shape,
  field_count: FieldCount,
  answer_count: AnswerCount,
  seed: u64,
) {
  var rng = random.new(seed), left = List<Text>(), right = List<Text>(), stayed = List<Pair>()
  for (stay, count) in passages {
    for _ in 0..count {
      id = left.size + right.size
      var record: List<Text> = ["Name of the tenant: p{id}"]
      for field in 0..field_count { record.push("{title_of(field)}: {rng.below(answer_count)}") }
      record = match shape {
        :fields => record + [""]
        :paragraph => [record.join(" "), ""]
        :sentence => [record.join(" ")]
      }

      if stay is :stays {
        for at in 0..record.size {
          stayed.push(Pair { left: left.size + at, right: right.size + at })
        }
      }

      if stay is not :new { left.extend(record) }
      if stay is not :cut { right.extend(record) }
    }
  }

  // With these, no answer is in just one record, which would make it a move if that were cut and
  // added.
  samples = List
    .filled_by(answer_count, answer => {
      List.filled_by(field_count, field => "{title_of(field)}: {answer}")
    })
    .flat_map(lines => copy lines)
  compared = compare(
    left + ["End"] + samples,
    right + ["End"] + samples,
    if shape is :paragraph { :paragraphs } else { :lines },
  )
  level = fates(compared, :left)
  for pair in stayed { expect level[pair.left] == (pair.right, false) }
}

test "no removed or added lines could be shown lower down, unless they adjoin a move" (
  choices: [u8; 30],
  revisions: List<Revision>,
) {
  (left, right) = drafts_from(choices.map(choice => choice % 4), revisions)
  compared = compare(left, right)
  for side in Side.all {
    lines = compared.document(side).lines
    var start: Size = 0, adjoins_move = false
    for at, (partner, has_moved) in fates(compared, side) {
      adjoins_move = adjoins_move or has_moved
      if partner is none { continue }
      if start < at and not adjoins_move { expect lines[start] != lines[at] }
      (start, adjoins_move) = (at + 1, false)
    }
  }
}

fn repeated(lines: [Text], times: Size) -> List<Text> {
  List.filled_by(times * lines.size, at => copy lines[at % lines.size])
}

test "a long cut in a text that has its content twice, or three times, is shown where it was made" {
  original = repeated(payments(2000), each(2, 3))
  var revised = original[..10] + original[560..]
  for at in [0, revised.size - 1] { revised[at] = revised[at].replace("shall", "may") }
  compared = compare_both_ways(original, revised)
  expect compared.changes.size == 3 and compared.moves.seeds == []
  expect changed_lines(compared, :left) == [1] + positions(11, 561) + [original.size]
  expect highlighted(compared, :right) == ["may", "may"]
}

type CopyCount = Size where 1 <= it <= 3
type CutCount = Size where 1 <= it <= 3
type EditCount = Size where it <= 3

test "in up to three copies of a text, cuts of any length and a few edits show nothing else" (
  copies: CopyCount,
  cut_count: CutCount,
  edit_count: EditCount,
  side: Side,
  seed: u64,
) {
  var rng = random.new(seed)
  original = repeated(payments(1000 + rng.below(1500)), copies)
  var revised = copy original
  for _ in 0..cut_count {
    size = 1 + rng.below(revised.size * [1, 3][rng.below(2)] / 4)
    start = rng.below(revised.size - size + 1)
    revised.remove_range(start, start + size)
  }

  for _ in 0..edit_count {
    at = [0, revised.size - 1, rng.below(revised.size)][rng.below(3)]
    revised[at] = revised[at].replace("shall", "may")
  }

  compared = if side is :left { compare(original, revised) } else { compare(revised, original) }
  expect compared.moves.seeds == []
  expect fates(compared, side.other()).all(((partner, _)) => partner is not none)
  edits: List<Text> = List.filled(revised.count(line => line.contains("may")), "may")
  expect highlighted(compared, side.other()) == edits
  if cut_count == 1 { expect compared.changes.size <= 1 + edits.size }
}

test "a subheading that took the number of one that was cut doesn't take its place" {
  expect report(
    ["2. Deposit", "2.1 General", "One month is held.", "3. Pets", "3.1 General", pets],
    ["2. Pets", "2.1 General", pets],
  )
    == [
      "- 2. Deposit",
      "- 2.1 General",
      "- One month is held.",
      "3. Pets ~ 2. Pets",
      "3.1 General ~ 2.1 General",
    ]
}

// With either file on the left, the status counts one change, and each file has these highlights.
fn expect_one_change(original: [Text], revised: [Text], in_original: [Text], in_revised: [Text]) {
  (left, right, side) = each((original, revised, Side.left), (revised, original, Side.right))
  var viewer = Viewer.new(left, right, (80, 24))
  expect viewer.status_after("") == "1 change, 0 moves"
  expect highlighted(viewer.state.compared.value, side) == in_original
  expect highlighted(viewer.state.compared.value, side.other()) == in_revised
}

test "a cut clause is told from the renumbering, though the clause above it was edited" {
  original: List<Text> = [
    "1. Rent",
    "1.1 The rent is 950 a month.",
    "2. Deposit",
    "2.1 One month is held.",
    "3. Pets",
    "3.1 No animals may be kept.",
  ]
  revised: List<Text> = [
    "1. Rent",
    "1.1 The rent is 975 a month.",
    "2. Pets",
    "2.1 No animals may be kept.",
  ]
  compared = compare_both_ways(original, revised)
  expect entries_of(compared) == [
    "1.1 The rent is 950 a month. ~ 1.1 The rent is 975 a month.",
    "- 2. Deposit",
    "- 2.1 One month is held.",
    "3. Pets ~ 2. Pets",
    "3.1 No animals may be kept. ~ 2.1 No animals may be kept.",
  ]
  expect_one_change(original, revised, ["950", "3", "3"], ["975", "2", "2"])
}

test "when two items are cut from a numbered list, the others are only renumbered" {
  original: List<Text> = ["1. Sofa", "2. Piano", "3. Table", "4. Bed", "5. Fridge", "6. Cooker"]
  revised: List<Text> = ["1. Sofa", "2. Table", "3. Fridge", "4. Cooker"]
  compared = compare_both_ways(original, revised)
  expect entries_of(compared) == [
    "- 2. Piano",
    "3. Table ~ 2. Table",
    "- 4. Bed",
    "5. Fridge ~ 3. Fridge",
    "6. Cooker ~ 4. Cooker",
  ]
  expect_one_change(original, revised, ["3", "5", "6"], ["2", "3", "4"])
}
