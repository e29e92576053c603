import ./helpers { report }

test "two cuts from lines that differ only in their numbers aren't a renumbering" {
  items = List.filled_by(9, at => "Item {at + 1} is due.") + ["The end"]
  expect report(items, items[..2] + items[3..6] + items[7..])
    == ["- Item 3 is due.", "- Item 7 is due."]
}

test "references to a renumbered clause may change too, and a number may have a line to itself" {
  expect report(
    ["See clause 10.", "8.", "Rent", "9.", "Deposit", "10.", "Pets", "11.", "Keys"],
    ["See clause 9.", "8.", "Rent", "9.", "Pets", "10.", "Keys"],
  ) == ["See clause 10. ~ See clause 9.", "- Deposit", "- 10.", "11. ~ 10."]
}

test "a number that's too large to count is only the same as itself" {
  large = "9".repeat(30)
  (left, right): (List<Text>, List<Text>) = (["Gone", "Fee {large}"], ["Fee {large[1..]}8"])
  expect match_around_clause(Drafts.new(left, right)) is none
}
