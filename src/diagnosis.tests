import ./problem as problems
import ./report

// What's said of a line such as "58 + 67 = 115".
fn verdict_on(line: Str) -> Text {
  exercise = problems.parse(line)
  pupil = exercise.pupil_answer else panic("no answer in {line}")
  match judge(exercise.problem, working.correct(exercise.problem), pupil) {
    :right => "right"
    :wrong(blamed) => blamed.map(mistake => report.title(mistake)).join("; ")
  }
}

test "a right answer is never blamed on a slip, even one that would give it" {
  expect verdict_on("12 + 34 = 46") == "right"
  expect verdict_on("12 + 34 = 046") == "right"
}

test "an answer that's one digit off a slip's isn't blamed on it" {
  expect verdict_on(each("58 + 67 = 116", "58 + 67 = 215", "58 + 67 = 1150")) == ""
}

test "slips in addition" {
  expect verdict_on("58 + 67 = 115") == "forgets-carries"
  expect verdict_on("58 + 67 = 25") == "drops-last-carry"
  expect verdict_on("58 + 67 = 1115") == "writes-whole-totals"
  expect verdict_on("58 + 67 = 161") == "carries-wrong-digit"
  expect verdict_on("345 + 12 = 465") == "lines-up-left"
}

test "slips in subtraction" {
  expect verdict_on("642 - 278 = 436") == "smaller-from-larger"
  expect verdict_on("642 - 278 = 400") == "zero-when-short"
  expect verdict_on("642 - 278 = 474") == "forgets-to-reduce"
  expect verdict_on("642 - 278 = 920") == "adds-instead"
  expect verdict_on("642 - 27 = 372") == "lines-up-left"
  expect verdict_on("630 - 278 = 368") == "zero-minus-n-is-n"
  expect verdict_on("630 - 278 = 360") == "zero-minus-n-is-zero"
}

test "slips in borrowing across zeros" {
  expect verdict_on("7003 - 1278 = 5835") == "stops-at-zero; zeros-stay-ten"
  expect verdict_on("7003 - 1278 = 5825") == "zero-becomes-nine"
  expect verdict_on("7003 - 1278 = 6725") == "nines-for-free"
  expect verdict_on("7003 - 1278 = 3835") == "skips-over-zero"
  expect verdict_on("503 - 278 = 325") == "zero-becomes-nine; nines-for-free"
  expect verdict_on("500 - 203 = 2107") == "zeros-stay-ten"
}

test "a slip that leaves the pupil stuck gives no answer" {
  expect working.mistaken(problems.parse("103 - 78").problem, Mistake { slip: :skips_over_zero })
    is none
  expect working.mistaken(problems.parse("103 - 78").problem, Mistake { slip: :lines_up_left })
    is none
}

test "slips in multiplication" {
  expect verdict_on("47 x 6 = 242") == "forgets-carries"
  expect verdict_on("47 x 6 = 82") == "drops-last-carry"
  expect verdict_on("47 x 6 = 2442") == "writes-whole-totals"
  expect verdict_on("47 x 6 = 264") == "carries-wrong-digit"
  expect verdict_on("47 x 6 = 482") == "adds-carry-first"
  expect verdict_on("47 x 6 = 53") == "adds-instead"
  expect verdict_on("407 x 6 = 2502") == "times-zero-is-same"
  expect verdict_on("47 x 26 = 376") == "no-placeholders"
  expect verdict_on("47 x 26 = 282") == "stops-after-one-row"
  expect verdict_on("524 x 34 = 1576") == "column-by-column"
  expect verdict_on("47 x 26 = 1122").split_text("; ").list() == [
    "adds-rows-without-carries",
    "forgets-carries, once, in the tens column of row 2",
    "forgets-carries, once, in the tens column",
  ]
}

test "slips in division" {
  expect verdict_on("4239 / 7 = 65 r 4") == "skips-zeros"
  expect verdict_on("4239 / 7 = 60 r 3") == "stops-early"
  expect verdict_on("4239 / 7 = 605") == "drops-remainder"
  expect verdict_on("4239 / 7 = 604 r 11") == "remainder-too-big"
  expect verdict_on("843 / 4 = 21 r 3") == "skips-zeros; drops-last-zero"
  expect verdict_on("75 / 3 = 21 r 2") == "loses-leftovers; each-digit-alone"
  expect verdict_on("75 / 3 = 21") == "ignores-remainders; each-digit-no-remainder"
  expect verdict_on("175 / 3 = 51 r 2") == "loses-leftovers"
  expect verdict_on("175 / 3 = 51") == "ignores-remainders"
  expect verdict_on("175 / 3 = 21 r 2") == "each-digit-alone"
  expect verdict_on("175 / 3 = 21") == "each-digit-no-remainder"
}

test "the remainder has to match too" {
  expect verdict_on("4239 / 7 = 605 r 4") == "right"
  expect verdict_on(each("4239 / 7 = 605 r 3", "4239 / 7 = 65", "4239 / 7 = 65 r 5")) == ""
}

test "a carry or a borrow that's forgotten just once is placed" {
  expect verdict_on("478 + 365 = 733") == "forgets-carries"
  expect verdict_on("478 + 365 = 833") == "forgets-carries, once, in the ones column"
  expect verdict_on("478 + 365 = 743") == "forgets-carries, once, in the tens column"
  expect verdict_on("642 - 278 = 464") == "forgets-to-reduce, once, in the tens column"
  expect verdict_on("347 x 26 = 8982") == "forgets-carries, once, in the ones column of row 1"
  expect verdict_on("347 x 26 = 8022") == "forgets-carries, once, in the hundreds column"
}

test "a lapse is placed far to the left, and in a late row" {
  zeros = "0".repeat(40)
  expect verdict_on("155{zeros} + 155{zeros} = 200{zeros}") == "forgets-carries"
  expect verdict_on("478{zeros} + 365{zeros} = 743{zeros}")
    == "forgets-carries, once, in column 42 from the right"
  expect verdict_on("642{zeros} - 278{zeros} = 374{zeros}")
    .ends_with("forgets-to-reduce, once, in column 41 from the right")
  expect verdict_on("347 x 6{zeros} = 2042{zeros}")
    == "forgets-carries, once, in column 41 from the right of row 41"
}

test "a lapse in a later row isn't placed among that row's placeholder zeros" {
  // The second row should be 6940, and she wrote 6840, after a 4 in the tens column.
  expect verdict_on("347 x 25 = 8575") == "forgets-carries, once, in the tens column of row 2"
}

test "a lapse is listed beside its habit if they're different workings" {
  // She either wrote 2840 for the second row, or had both rows right and added them wrongly.
  expect verdict_on("42 x 74 = 3008")
    == "forgets-carries; forgets-carries, once, in the tens column"
}
