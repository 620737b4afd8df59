import big
import ./helpers { n, reference }

test "each column writes a digit and carries the rest, and the last is written whole" {
  sum = work([n("958"), n("67")]).sum
  expect sum.columns.map(column => (column.total, column.written, column.carry))
    == [(15, 5, 1), (12, 2, 1), (10, 10, 0)]
  expect sum.number == n("1025")
}

test "a long column carries more than 9" {
  sum = work(List.filled(200, n("99"))).sum
  expect sum.columns[0].carry == 180
  expect sum.number == n("19800")
}

test "sums match the library's" (addends: List<Number>) {
  var expected = big.Nat.zero()
  for addend in addends { expected = expected.add(reference(addend)) }
  expect "{work(addends).sum.number}" == "{expected}"
}
