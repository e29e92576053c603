// Sample texts that the tests of several modules share.

// Returns lines that have no word in common.
pub fn numbered(prefix: Str, count: Size) -> List<Text> {
  List.filled_by(count, at => "{prefix}{at + 1}")
}

pub fn lease_body() -> List<Text> {
  List.filled_by(100, at => "clause {at + 1} of this lease stays in its place")
}

// The same clauses, with a blank line between each two.
pub fn spaced_body() -> List<Text> { lease_body().join("\n\n").lines().map(line => copy line) }

// One paragraph, filled in two ways.
pub const wide_clause: List<Text> = [
  "The tenant shall keep the flat clean",
  "and shall report any damage within",
  "seven days of finding it.",
]

pub const narrow_clause: List<Text> = [
  "  The tenant shall keep the",
  "flat clean and shall report any",
  "damage within seven days",
  "of finding it.",
]

pub const closing: List<Text> = ["", "Signed by both parties."]

// Returns a line of `size` words, and a version that keeps only the first `kept` of them. The two
// share `2 * kept` of their `2 * size + 1` words and pairs of words.
pub fn reworded(size: Size, kept: Size) -> (Text, Text) {
  start = numbered("kept", kept)
  (
    (start + numbered("old", size - kept)).join(" "),
    (start + numbered("new", size - kept)).join(" "),
  )
}

pub fn double_spaced(lines: [Text]) -> List<Text> { lines.flat_map(line => [copy line, ""]) }

pub fn filled(words: [Text], words_to_a_line: Int) -> List<Text> {
  words.chunks(words_to_a_line).map(line => line.join(" "))
}

pub const rent: Text = "The tenant pays the rent on the first day of each month."
pub const pets: Text = "No animal may be kept without consent."
pub const keys: Text = "Two keys are handed over at signing."

// Enough text to stay level when a few lines move past it.
pub fn body() -> List<Text> { numbered("a_clause_that_stays_", 20) }

// The items of a list that's written to a formula. With `has_terms`, each has two more numbers.
pub fn payments(count: Size, has_terms: Bool = false) -> List<Text> {
  List.filled_by(count, at => payment(at + 1, has_terms))
}

pub fn payment(number: Int, has_terms: Bool) -> Text {
  terms = if has_terms { " for unit {7 * number % 50} by day {1 + number % 28}" } else { "" }
  "Item {number}: the tenant shall pay {100 + 37 * number % 900} pounds{terms}."
}

pub fn paragraph(word_count: Size) -> Text { numbered("word", word_count).join(" ") }

pub fn clauses(count: Size) -> List<Text> {
  List.filled_by(count, at => "clause number {at + 1} of the body text")
}
