import ./helpers { n, reference }

test "there's a row for each digit, zeros included" {
  working = work(n("347"), n("206"))
  expect working.total.addends == [n("2082"), n("0"), n("69400")]
  expect working.rows[0].line.columns.map(column => column.carry) == [4, 2, 0]
  expect working.total.sum.number == n("71482")
}

test "products match the library's" (top: Number, bottom: Number) {
  expect "{work(top, bottom).total.sum.number}" == "{reference(top).mul(reference(bottom))}"
}
