fn reread(text: Str) -> Text {
  exercise = parse(text)
  answer = exercise.pupil_answer else return "{exercise.problem}"
  "{exercise.problem} = {answer}"
}

test "each operation has several spellings" {
  expect reread("1+2 + 1,000") == "1 + 2 + 1000"
  expect reread(each("5-3", "5 − 3", " 5 – 3\n")) == "5 − 3"
  expect reread(each("5x3", "5 X 3", "5 * 3", "5 × 3")) == "5 × 3"
  expect reread(each("5/3", "5 ÷ 3", "5 : 3")) == "5 ÷ 3"
}

test "the pupil's answer follows an equals sign" {
  expect reread(each("1 + 2 =", "1 + 2 = ?")) == "1 + 2"
  expect reread("503 - 478 = 025") == "503 − 478 = 25"
  expect reread("17 / 5 = 3{each("r2", " R 2", " rem 2", " remainder 2")}") == "17 ÷ 5 = 3 r 2"
  expect reread("15 / 5 = 3 r 0") == "15 ÷ 5 = 3"
}

test "what can't be worked on paper is refused, with the reason" {
  expect parse(each("", "12", "= 3")) fails :no_operation
  expect parse("1 + 2 - 3") fails :mixed_operations
  expect parse(each("9 - 2 - 3", "2 x 3 x 4", "8 / 2 / 2")) fails :too_many_numbers
  expect parse(each("1 +", "-1 + 2", "1.5 + 2", "1 + 2 3", "a + b")) fails :bad_number
  expect parse(
    each("1 + 2 = 3 r 1", "1 + 2 = 3 = 3", "7 / 2 = 3.5", "7 / 2 = 3 r")
  ) fails :bad_answer
  expect parse("3 - 5") fails :below_zero
  expect parse("3 / 00") fails :division_by_zero
}

test "a decimal with a comma and three places isn't read as a whole number" {
  expect parse("0,125 + 0,250") fails :bad_number
  expect parse("1 : 8 = 0,125") fails :bad_answer
}

test "a byte-order mark is ignored at the start, and no other hidden character is taken" {
  line = " 17 / 5 = 3 r 2 "
  hidden = each("\u{feff}", "\u{feff}\u{feff}", "\u{2003}", "\u{2007}", "\u{200b}", "\u{3000}")
  for at in 0..=line.size {
    read = reread("{line[..at]}{hidden}{line[at..]}") catch _ { "refused" }
    expect read == if at == 0 and hidden == "\u{feff}" { "17 ÷ 5 = 3 r 2" } else { "refused" }
  }
}

test "an exercise reads back as it's printed" (problem: Problem, quotient: Number) {
  exercise = parse("{problem} = {quotient}") catch e {
    expect match problem {
      :subtract(a, b) => a.is_less(b) and e is :below_zero
      :divide(_, b) => b.is_zero() and e is :division_by_zero
      else => false
    }

    return
  }

  expect exercise == Exercise { problem, pupil_answer: Answer { number: quotient } }
}

test "no text makes the parser panic" (text: Text) {
  _ = parse(text) catch _ {}
}
