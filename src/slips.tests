// Holds every slip to its description, as model.tests reads it.
import ./diagnosis
import ./helpers { Sample, n, question_of }
import ./lesson { Lesson }
import ./model { Question }
import ./problem as problems { Problem }
import ./working

fn check_slips(problem: Problem) {
  question = question_of(problem)
  for mistake in question.mistakes() {
    answer = working.mistaken(problem, mistake).map(replay => "{replay.answer()}")
    expect ("{problem}", mistake, answer) == ("{problem}", mistake, question.answer_with(mistake))
  }
}

test "each slip gives the answer that its description says" (sample: Sample) {
  check_slips(sample.problem())
}

test "each slip matches its description on all short numbers made of 0, 1, 6 and 9" {
  var numbers: List<Text> = [""]
  for _ in 0..3 {
    numbers = numbers.flat_map(head => ["0", "1", "6", "9"].map(last => head + last))
  }

  operation = each(Operation.all)
  for a in numbers {
    for b in numbers {
      check_slips(problems.parse("{a} {operation.sign} {b}").problem catch _ { continue })
    }
  }
}

test "each slip matches its description across long runs of zeros" {
  top = n(each("1000000", "7000003", "7010003", "5001001", "9000100"))
  bottom = n(each("1", "8", "278", "1008", "90909", "999999"))
  check_slips(each(Problem.subtract(top, bottom), :multiply(top, bottom), :divide(top, bottom)))
}

test "the blame is the model's, in the catalog's order" (sample: Sample) {
  problem = sample.problem()
  (question, correct) = (question_of(problem), working.correct(problem))
  answers = question.mistakes().map(mistake => (mistake, question.answer_with(mistake)))
  for typed in Set.of(answers.filter_map(((_, answer)) => answer) + [question.exact(), "1"]) {
    fitting = answers.filter(((_, answer)) => answer == typed).map(((mistake, _)) => mistake)

    // A habit that fits, and has its first chance where a lapse fits, is that lapse's own working.
    listed = fitting.filter(mistake => {
      site = mistake.only_at else return true
      not (fitting.has(Mistake { slip: mistake.slip }) and question.is_first_chance(site))
    })

    pupil = problems.parse("{problem} = {typed}").pupil_answer else panic("it has an answer")
    expect diagnosis.judge(problem, correct, pupil)
      == if typed == question.exact() { :right } else { :wrong(listed) }
  }
}

test "a slip of another operation gives no answer" (sample: Sample, slip: Slip) {
  problem = sample.problem()
  if not slip.operations.has(problem.operation()) {
    expect working.mistaken(problem, Mistake { slip }) is none
  }
}

// The tests below start from a pupil, and not from the catalog, so they notice a slip that it
// lacks.
fn is_blamed(line: Str, name: Str) -> Bool {
  Lesson(problems.parse(line)).blamed().any(mistake => mistake.slip.printed_name() == name)
}

test "any wrong answer of a pupil who never carries is put down to that" (sample: Sample) {
  problem = Sample { ..sample, operation: :multiplication }.problem()
  question = question_of(problem)
  answer = model.never_carrying(question.numbers[0], question.numbers[1]) else return
  expect is_blamed("{problem} = {answer}", "never-carries") == ("{answer}" != question.exact())
}

test "any wrong answer of a pupil who divides each digit alone is put down to that" (
  sample: Sample,
  keeps_remainder: Bool,
) {
  dividend = question_of(sample.problem()).numbers[0]
  name = if keeps_remainder { "each-digit-alone" } else { "each-digit-no-remainder" }
  for divisor in 1..10 {
    answer = model.each_digit_alone(dividend, divisor, keeps_remainder) else panic("it's one digit")
    exact = Question { operation: :division, numbers: [dividend, divisor] }.exact()
    expect is_blamed("{dividend} / {divisor} = {answer}", name) == (answer != exact)
  }
}
