test "a clause begins with digits and dots, and then a space, a tab or nothing more" {
  expect begins_clause(
    each("4. Pets", "  4.2 Pets", "4.2.1. Pets", "2.", "\t 10.\tPets", "0..", "2.50 a week")
  )
}

test "no other form is guessed at" {
  expect not begins_clause(each("2 Pets", "2.Pets", "(a) Pets", "Section 2. Pets", "2", "2 . Pets"))
  expect not begins_clause(each("", " \t", ".", ".5 a week", "2.1) Pets", "2.a Pets", "-2. Pets"))
  expect not begins_clause(each("\u{a0}2. Pets", "2.\u{a0}Pets", "\x0c2. Pets", "２. Pets"))
}
