import ./helpers { n, reference }

test "a borrow crosses a zero in two steps" {
  working = work(n("503"), n("278")) else panic("503 is the larger")
  expect working.columns[0].borrows.map(each => (each.lender.after, each.receiver.after))
    == [(4, 10), (9, 13)]
  expect working.columns.map(column => (column.top, column.written)) == [(13, 5), (9, 2), (4, 2)]
  expect working.difference == n("225")
}

test "differences match the library's" (top: Number, bottom: Number) {
  expect work(top, bottom).map(working => "{working.difference}")
    == reference(top).checked_sub(reference(bottom)).map(difference => "{difference}")
}
