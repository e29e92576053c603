import ./helpers { report }
import ./samples { body, numbered }

const note: Text = "See the note."

fn answers() -> List<Text> {
  List.filled_by(30, at => copy ["yes", "no", "n/a"][at * at % 7 % 3])
}

test "a line that moved past a table of very common lines is still a move" {
  (heading, edited) = each(("Answers", "Answers"), ("Answers of 2025", "Answers of 2026"))
  expect report([heading, note] + answers(), [edited] + answers() + [note])[0]
    == "moved 2-2 to 32-32"
}

fn sections(value: Int) -> List<Text> {
  numbered("Fee", 9).flat_map(fee => ["{fee}: {value}", "-----"])
}

test "so is one that moved past short edited lines and their separators" {
  entries = report([note] + sections(500), sections(600) + [note])
  expect entries[0] == "moved 1-1 to 19-19"
  expect entries[1..] == numbered("Fee", 9).map(fee => "{fee}: 500 ~ {fee}: 600")
}

test "a repeated line belongs to a name for 100 lines, and no further" {
  (count, has_moved) = each((100, false), (110, true))
  fields: List<Text> = List.filled(count, "Pets: no")
  entries = report(["Bob"] + fields + [note], [note, "Zoe"] + fields)
  expect entries[0].starts_with("moved") == has_moved
}

test "an edit in place gives way to a closer version of its line in a move" {
  (line, closer) = ("Notice is due by the first working day", "Notice is due by the first Monday")
  expect report(
    ["Rent: 500", "---", "Gone", "---", "End", line] + body(),
    ["New", "---", "Rent: 600", "---", "End", "The next working day"] + body() + [closer],
  ).has("{line} > {closer}")
}

test "an edited line with no clue still outweighs a separator, and stays level" {
  (line, edited) = ("The rent is 500 a month", "The rent is 600 a month")
  rest = body() + [line.replace("500", "900")]
  expect report([note, line, "---"] + rest, ["---", edited] + rest + [note])
    == ["moved 1-1 to 24-24", "+ ---", "{line} ~ {edited}", "- ---"]
}
