test "terms come back from the form as they went in" (terms: Terms) {
  expect TermsDraft.of(terms).terms() == terms
}
