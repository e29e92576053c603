import random
import ./generators { title_of }
import ./helpers { changed_lines, compare, compare_both_ways, fates, report }
import ./pairs { positions }
import ./samples { body, numbered }
import ./viewer { Viewer }

const note: Text = "See the note."

fn answers() -> List<Text> {
  List.filled_by(30, at => copy ["yes", "no", "n/a"][at * at % 7 % 3])
}

test "a line that moved past a table of very common lines is still a move" {
  (heading, edited) = each(("Answers", "Answers"), ("Answers of 2025", "Answers of 2026"))
  expect report([heading, note] + answers(), [edited] + answers() + [note])[0]
    == "moved 2-2 to 32-32"
}

fn sections(value: Int) -> List<Text> {
  numbered("Fee", 9).flat_map(fee => ["{fee}: {value}", "-----"])
}

test "so is one that moved past short edited lines and their separators" {
  entries = report([note] + sections(500), sections(600) + [note])
  expect entries[0] == "moved 1-1 to 19-19"
  expect entries[1..] == numbered("Fee", 9).map(fee => "{fee}: 500 ~ {fee}: 600")
}

test "a repeated line belongs to a name for 100 lines, and no further" {
  (count, has_moved) = each((100, false), (110, true))
  fields: List<Text> = List.filled(count, "Pets: no")
  entries = report(["Bob"] + fields + [note], [note, "Zoe"] + fields)
  expect entries[0].starts_with("moved") == has_moved
}

test "an edit in place gives way to a closer version of its line in a move" {
  (line, closer) = ("Notice is due by the first working day", "Notice is due by the first Monday")
  expect report(
    ["Rent: 500", "---", "Gone", "---", "End", line] + body(),
    ["New", "---", "Rent: 600", "---", "End", "The next working day"] + body() + [closer],
  ).has("{line} > {closer}")
}

test "an edited line with no clue still outweighs a separator, and stays level" {
  (line, edited) = ("The rent is 500 a month", "The rent is 600 a month")
  rest = body() + [line.replace("500", "900")]
  expect report([note, line, "---"] + rest, ["---", edited] + rest + [note])
    == ["moved 1-1 to 24-24", "+ ---", "{line} ~ {edited}", "- ---"]
}

fn form(names: [Str]) -> List<Text> {
  names.flat_map(name => ["Name: {name}", "Pets: no", "Parking: no", "Signed: yes", ""])
}

test "when one record is cut and another added, the others stay beside their own answers" {
  original = form(["Ann", "Bob", "Cat", "Dan", "Eve", "Fay", "Gus", "Hal"])
  revised = form(["Ann", "Cat", "Dan", "Zoe", "Eve", "Fay", "Gus", "Hal"])
  var viewer = Viewer.new(original, revised, (80, 24))
  expect viewer.status_after("") == "2 changes, 0 moves"
  compared = compare_both_ways(original, revised)
  expect changed_lines(compared, :left) == positions(6, 11)
  expect changed_lines(compared, :right) == positions(16, 21)
}

type Stay = stays | cut | new
type RecordCount = Size where 1 <= it <= 6
type Passages = List<(Stay, RecordCount)> where it.size <= 7
type FieldCount = Size where it <= 6
type AnswerCount = Int where 1 <= it <= 3
type Shape = fields | paragraph | sentence

test "records that stayed in order are level with their own, whatever was cut and added around them" (
  passages: Passages,
  shape: Shape,
  field_count: FieldCount,
  answer_count: AnswerCount,
  seed: u64,
) {
  var rng = random.new(seed), left = List<Text>(), right = List<Text>(), stayed = List<Pair>()
  for (stay, count) in passages {
    for _ in 0..count {
      id = left.size + right.size
      var record: List<Text> = ["Name of the tenant: p{id}"]
      for field in 0..field_count { record.push("{title_of(field)}: {rng.below(answer_count)}") }
      record = match shape {
        :fields => record + [""]
        :paragraph => [record.join(" "), ""]
        :sentence => [record.join(" ")]
      }

      if stay is :stays {
        for at in 0..record.size {
          stayed.push(Pair { left: left.size + at, right: right.size + at })
        }
      }

      if stay is not :new { left.extend(record) }
      if stay is not :cut { right.extend(record) }
    }
  }

  // With these, no answer is in just one record, which would make it a move if that were cut and
  // added.
  samples = List
    .filled_by(answer_count, answer => {
      List.filled_by(field_count, field => "{title_of(field)}: {answer}")
    })
    .flat_map(lines => copy lines)
  compared = compare(
    left + ["End"] + samples,
    right + ["End"] + samples,
    if shape is :paragraph { :paragraphs } else { :lines },
  )
  level = fates(compared, :left)
  for pair in stayed { expect level[pair.left] == (pair.right, false) }
}
