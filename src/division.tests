import ./helpers { n, reference }

test "each digit is brought down in turn" {
  working = work(n("4239"), n("7"))
  expect working.steps.map(step => "{step.part} {step.digit} {step.product} {step.left}")
    == ["4 0 0 4", "42 6 42 0", "3 0 0 3", "39 5 35 4"]
  expect (working.quotient, working.remainder) == (n("605"), n("4"))
}

test "quotients and remainders match the library's" (dividend: Number, divisor: Number) {
  expected = reference(dividend).div_rem(reference(divisor)) else return
  working = work(dividend, divisor)
  expect "{working.quotient} r {working.remainder}" == "{expected.quotient} r {expected.remainder}"
}
