import ./helpers { Sample, question_of }
import ./model { Question }

// Whether the slip gives this answer in the model, as a habit or as a lapse.
fn fits(question: Question, slip: Slip, answer: Answer) -> Bool {
  question.mistakes()
    .any(mistake => mistake.slip == slip and question.answer_with(mistake) == "{answer}")
}

test "any two slips of one operation are told apart, if one problem can show both" {
  set_time_limit(120s)
  operation = each(Operation.all)
  catalog = Slip.all.filter(slip => slip.operations.has(operation))
  for at, first in catalog {
    for second in catalog[at + 1..] {
      // One needs a quotient that ends in 0, and the other one that doesn't. So they're never
      // twins.
      if (first, second) == (:drops_last_zero, :remainder_too_big) { continue }

      found = Twins { first, second, operation }.follow_up(Set()) else panic("{first} and {second}")
      question = question_of(found.problem)
      expect question.operation == operation
      expect question.numbers.size == 2 and question.numbers.all(number => number <= 9999)
      for (answer, slip, other) in [
        (found.first.answer, first, second),
        (found.second.answer, second, first),
      ] {
        expect question.answer_with(Mistake { slip }) == "{answer}"
        expect "{answer}" != question.exact() and not fits(question, other, answer)
      }
    }
  }
}

test "a search reaches every problem that will do, and then finds none" {
  twins = Twins { first: :loses_leftovers, second: :ignores_remainders, operation: :division }
  var asked = Set<Problem>()
  while twins.search(asked, 100) is some(found) { expect asked.add(found.problem) }

  for a in 0..100 {
    for b in 0..100 {
      problem = problem_of(:division, a, b)
      expect asked.has(problem) == (twins.told_apart_by(problem) is not none)
    }
  }

  expect asked.size == 152
}

fn check_chances(problem: Problem) {
  [a, b] = question_of(problem).numbers[..] else return
  if a > 9999 or b > 9999 or problem.refusal() is not none { return }
  exact = working.correct(problem).answer()
  for slip in Slip.all.filter(slip => not has_chance(slip, a, b)) {
    expect (slip, Outcome.of(slip, problem)?.answer else exact) == (slip, exact)
  }
}

test "a habit that's said to have no chance gives no wrong answer" (sample: Sample) {
  check_chances(sample.problem())
}

test "the shortcut skips no wrong answer on numbers of up to four digits made of 0, 1 and 9" {
  set_time_limit(120s)
  var numbers: List<Size> = [0]
  for _ in 0..4 {
    numbers = numbers.flat_map(head => [0, 1, 9].map(last => head * 10 + last))
  }

  operation = each(Operation.subtraction, :division)
  for a in numbers {
    for b in numbers { check_chances(problem_of(operation, a, b)) }
  }
}
