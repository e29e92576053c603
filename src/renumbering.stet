// Recognizes two versions that differ only by one clause, and by the renumbering that it caused.
// The general search trusts identical lines, but here "3.1 General" may have become a copy of the
// "2.1 General" that was cut.
import ./block { find_place, pairs_around }
import ./digits { differs_only_in_digits, has_formula }
import ./pairs { Pair }
import ./wording { Drafts }

const other_than_digits = ascii_set_where(byte => not byte.is_digit())

// Matches every line of the shorter file, with the clause in the lowest place that it could be.
pub fn match_around_clause(drafts: Drafts) -> List<Pair>? {
  if drafts.left.size == drafts.right.size { return none }
  place = try find_place(drafts, pair => is_renumbering(drafts, pair))
  pairs = pairs_around(drafts, place)

  // Lines that have only their numbers to tell them apart would fit just as well after two cuts.
  below = pairs[place..]
  last = try below.find_last_where(pair => not pair.is_identical(drafts))
  if below[..=last].all(pair => has_formula(drafts, pair)) { return none }
  pairs
}

// The lines are the same, except that any number may be greater by one in the longer file.
fn is_renumbering(drafts: Drafts, pair: Pair) -> Bool {
  if pair.is_identical(drafts) { return true }
  if not differs_only_in_digits(drafts, pair) { return false }
  step = (drafts.left.size - drafts.right.size).sign()
  left = drafts.left[pair.left].text.split_in(other_than_digits)
  right = drafts.right[pair.right].text.split_in(other_than_digits)
  left.size == right.size and every at, number in left {
    number == right[at]
      or (number.to_int() is some(one) and right[at].to_int()?.checked_add(step) == one)
  }
}
