import ./generators { Revision, drafts_from, is_rare_sample }
import ./helpers { moves_of, report, sent_to_end }
import ./samples { body, keys, lease_body, numbered, pets, rent, reworded }

const rent_edited: Text = "The tenant pays the full rent on the last day of each month."

test "a passage is one move, with its blank lines, whichever way it went" {
  passage: List<Text> = [rent, "", pets, ""]
  expect sent_to_end(passage, passage) == ["moved 1-4 to 21-24"]
  expect moves_of(body() + passage, passage + body()) == ["moved 21-24 to 1-4"]
}

test "a passage that was lightly edited on the way is still one move" {
  expect sent_to_end([rent], [rent_edited]) == ["moved 1-1 to 21-21"]
  expect sent_to_end([pets, rent, keys], [pets, rent_edited, keys]) == ["moved 1-3 to 21-23"]
  expect sent_to_end([pets, rent, keys], [pets, keys]) == ["moved 1-3 to 21-22"]
  expect sent_to_end(["4. Rent and fees", rent], ["9. Rent and fees", rent])
    == ["moved 1-2 to 21-22"]
}

fn expect_moved(before: Text, after: Text, is_moved: Bool) {
  for (from, to) in [(before[..], after[..]), (after[..], before[..])] {
    expected: List<Text> = if is_moved {
      ["moved 1-1 to 101-101", "{from} > {to}"]
    } else {
      ["- {from}", "+ {to}"]
    }

    expect report([from] + lease_body(), lease_body() + [to]) == expected
  }
}

test "an edited line establishes a move if either version has five words" {
  expect_moved("Tenants must pay rent monthly", "Tenants must pay rent weekly", true)
  expect_moved("Tenants must pay rent monthly", "Tenants must pay rent", true)
  expect_moved("Tenants pay rent monthly", "Tenants pay rent weekly", false)
}

test "an edited line establishes a move at 60%, and not at 59%" {
  expect_moved("The tenant pays rent on each Monday", "The lodger pays rent on every Monday", true)
  (before, after) = reworded(13, 8)  // They share 16 of 27.
  expect_moved(before, after, false)
}

test "a passage that lost or gained three lines is one move, and with four it's two" {
  (first, last) = ("Rent is due monthly.", "Notice is two months.")
  short: List<Text> = [first, last]
  three: List<Text> = [first, "alpha", "beta", "gamma", last]
  four: List<Text> = [first, "alpha", "beta", "gamma", "delta", last]
  expect report(three + lease_body(), lease_body() + short)
    == ["moved 1-5 to 101-102", "- alpha", "- beta", "- gamma"]
  expect report(four + lease_body(), lease_body() + short)
    == ["moved 1-1 to 101-101", "moved 6-6 to 102-102", "- alpha", "- beta", "- gamma", "- delta"]
  expect sent_to_end(short, three) == ["moved 1-2 to 21-25"]
  expect sent_to_end(short, four) == ["moved 1-1 to 21-21", "moved 2-2 to 26-26"]
}

test "lines that are only alike by chance are no move" {
  expect sent_to_end(["Page 1 of 20"], ["Page 2 of 20"]).is_empty()
  expect sent_to_end([rent], ["The landlord inspects the flat on the first day of spring."])
    .is_empty()
}

test "a move doesn't take a common line that stayed where it was" {
  expect moves_of([pets, "---"] + body() + ["---"], ["---"] + body() + [pets, "---"])
    == ["moved 1-1 to 22-22"]
}

test "neighbors that went different ways are different moves" {
  expect sent_to_end([rent, pets], [pets, rent]) == ["moved 1-1 to 22-22", "moved 2-2 to 21-21"]
}

test "a passage that was pasted twice moves only once" {
  expect sent_to_end([rent, pets], [rent, pets, rent, pets]) == ["moved 1-2 to 21-22"]
}

test "two passages that swapped places aren't cut up by a line that both have" {
  (one, other) = ([rent, "---", pets], [keys, "---", "Signed"])
  expect moves_of(one + body() + other, other + body() + one)
    == ["moved 1-3 to 24-26", "moved 24-26 to 1-3"]
}

test "one unchanged line moves past a long edited text, and not the other way round" {
  short_lines = numbered("clause", 40)
  edited = short_lines.map(line => "{line}!")
  expect moves_of([pets] + short_lines, edited + [pets]) == ["moved 1-1 to 41-41"]
}

test "every move has a rare line with words at each end, and no line is matched twice" (
  choices: [u8; 30],
  revisions: List<Revision>,
) {
  (left, right) = drafts_from(choices, revisions)
  matched = match_lines(Drafts.new(left, right))
  for (lines, ends) in [(left, matched.moves.left), (right, matched.moves.right)] {
    for passage in ends.passages {
      expect passage.units().any(at => is_rare_sample(lines[at], left, right))
    }
  }

  pairs = matched.in_place + matched.moved
  expect Set.of(pairs.map(pair => pair.left)).size == pairs.size
  expect Set.of(pairs.map(pair => pair.right)).size == pairs.size
}
