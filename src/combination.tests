import ./samples { credit_note, invoice }

fn combine(documents: [Document], paid: Cents) -> Combination? {
  Combination.of(documents.map(document => line_for(document)), paid)
}

test "a credit note is taken off, and what's still missing is shown as the fee" {
  made = combine([invoice("I2", 700), invoice("I1", 500), credit_note("C1", 200)], 985)
  expect json.encode(made)
    == `{"documents":[{"id":"C1","cents":-200},{"id":"I1","cents":500},`
      + `{"id":"I2","cents":700}],"fee":15,"paid":985}`
}

test "a payment can't be explained by too little, or by the same invoice twice" {
  expect combine([invoice("A", 100)], 100)?.fee == 0
  expect combine([invoice("A", 100)], 101) is none
  expect combine([], 1) is none
  expect combine([credit_note("C", 100)], 100) is none
  expect combine([invoice("A", 100), invoice("B", 1), invoice("A", 100)], 201) is none
}
