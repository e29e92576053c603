import ./helpers { compare }

test "matched lines share a row, and so do a line and its replacement" {
  compared = compare(
    ["Lease", "Rent is due monthly.", "No dogs.", "End"],
    ["Lease", "Rent is due weekly.", "Pay on time.", "Be quiet.", "End"],
  )
  expect compared.rows == [
    Row { left: 0, right: 0, kind: :same },
    Row { left: 1, right: 1, kind: :edited },
    Row { left: 2, right: 2, kind: :unmatched },
    Row { left: none, right: 3, kind: :unmatched },
    Row { left: 3, right: 4, kind: :same },
  ]
}

test "a change of case, spacing or punctuation is an edit" {
  revised: Text = each("no dogs.", "No  dogs.", "No dogs. ", "No dogs!")
  expect compare(["No dogs."], [revised]).rows == [Row { left: 0, right: 0, kind: :edited }]
}

test "a file may be empty" {
  expect compare([], []).rows.is_empty()
  expect compare([""], []).rows == [Row { left: 0, right: none, kind: :unmatched }]
}
