import ./problem as problems

// What's said of a line such as "58 + 67 = 115".
fn verdict_on(line: Str) -> Text {
  exercise = problems.parse(line)
  pupil = exercise.pupil_answer else panic("no answer in {line}")
  match judge(exercise.problem, working.correct(exercise.problem).answer(), pupil) {
    :right => "right"
    :wrong(blamed) => blamed.map(slip => slip.label()).join(" ")
  }
}

test "a right answer is never blamed on a slip, even one that would give it" {
  expect verdict_on("12 + 34 = 46") == "right"
  expect verdict_on("12 + 34 = 046") == "right"
}

test "an answer that's one digit off a slip's isn't blamed on it" {
  expect verdict_on(each("58 + 67 = 116", "58 + 67 = 215", "58 + 67 = 1150")) == ""
}

test "slips in addition" {
  expect verdict_on("58 + 67 = 115") == "forgets-carries"
  expect verdict_on("58 + 67 = 25") == "drops-last-carry"
  expect verdict_on("58 + 67 = 1115") == "writes-whole-totals"
  expect verdict_on("58 + 67 = 161") == "carries-wrong-digit"
  expect verdict_on("345 + 12 = 465") == "lines-up-left"
}
