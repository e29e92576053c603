// Which lines are too common to establish a move.
import unicode
import ./helpers { sent_to_end }
import ./matching { match_lines }
import ./samples { numbered, pets, rent }
import ./wording { Drafts }

test "blank and very common lines are no move alone, but can be part of one" {
  common: List<Text> = ["", "* * *", rent, rent, " ", rent, rent]
  expect sent_to_end(common, common).is_empty()
  expect sent_to_end(common + [pets], common + [pets]) == ["moved 1-8 to 21-28"]
}

test "a line is very common however its copies are spaced, punctuated or capitalized" {
  (usual, variant) = each(
    ("N/A", "NA"),
    ("Sign here", "S I G N  H E R E"),
    ("Don't e-mail.", "Dont email"),
    ("Straße", "STRASSE"),
    ("τελος", "ΤΕΛΟΣ"),
    ("yazı", "YAZI"),
  )
  copies: List<Text> = [usual, usual, variant, variant]
  expect sent_to_end(copies, copies) == []
  expect sent_to_end(copies[..3], copies[..3]) == ["moved 1-3 to 21-23"]
}

test "a vowel sign or an accent is part of its word" {
  // These are Hindi for "day" and "gift".
  expect sent_to_end(["दिन"], ["दान"]) == []
  copies: List<Text> = ["Signé", "Signé", "Signe\u{301}", "Signe\u{301}"]
  expect sent_to_end(copies, copies) == []
}

type Saying = Size where it < 4
type Disguise = as_typed | shouted | spaced_out | run_together | quoted
type Sayings = List<(Saying, Disguise)> where it.size <= 16

// The test knows which lines are copies from how it made them, and not from reading them.
fn say(saying: Saying, disguise: Disguise) -> Text {
  text = ["", "Sign here", "Don't e-mail us", "Große Straße 5"][saying]
  match disguise {
    :as_typed => text
    :shouted => unicode.upper(text)
    :spaced_out => text.chars.map(char => "{char} ").join("\t")
    :run_together => text.replace(" ", "").replace("-", "").replace("'", "")
    :quoted => "“{text}…”"
  }
}

test "lines are a move just if one of them is rare, in whatever disguise the others are" (
  passage: Sayings,
  only_left: Sayings,
  only_right: Sayings,
) {
  (left, right) = (passage + only_left, passage + only_right)
  rare = [1, 2, 3].filter(saying => {
    max(left.count(each => each.0 == saying), right.count(each => each.0 == saying)) <= 3
  })

  stays = numbered("a_long_clause_that_stays_in_place_", 40)
  found = match_lines(
    Drafts.new(
      left.map(((saying, disguise)) => say(saying, disguise)) + stays,
      stays + right.map(((saying, disguise)) => say(saying, disguise)),
    )
  ).moves
  for move, from in found.left.passages {
    expect from.units().any(line => rare.has(left[line].0))
    expect found.right.passages[move].units().any(line => rare.has(right[line - stays.size].0))
  }

  if passage.any(each => rare.has(each.0)) { expect found.seeds.size > 0 }
}
