import big
import ./model { Question }
import ./narration
import ./number { Digit, Number }
import ./problem { Operation, Problem }
import ./script { Figure, Script, Stroke }
import ./slips { Mistake, Site, Slip }
import ./working { Working }

pub fn n(digits: Str) -> Number { Number.parse(digits) else panic("not a number: {digits}") }

// The library's big integers are the reference that the written methods are compared with.
pub fn reference(value: Number) -> big.Nat {
  big.Nat.parse_decimal("{value}") else panic("not a number: {value}")
}

// Short numbers that are rich in zeros and nines, which is where carries and borrows run on.
type SampleDigit = zero | nine | other(Digit)
type SampleDigits = List<SampleDigit> where 1 <= it.size <= 6

fn spelled(digits: SampleDigits) -> Number {
  Number.from_digits(digits.map(each => match each {
    :zero => 0
    :nine => 9
    :other(digit) => digit
  }))
}

pub data Sample {
  operation: Operation,
  a: SampleDigits,
  b: SampleDigits,
  third_addend: SampleDigits?,
}

// Always a problem that has an answer.
pub fn Sample.problem(self) -> Problem {
  (a, b) = (spelled(@a), spelled(@b))
  match @operation {
    :addition => if @third_addend is some(c) { :add([a, b, spelled(c)]) } else { :add([a, b]) }
    :subtraction => if a.is_less(b) { :subtract(b, a) } else { :subtract(a, b) }
    :multiplication => :multiply(a, b)
    :division => :divide(a, if b.is_zero() { n("7") } else { b })
  }
}

pub fn question_of(problem: Problem) -> Question {
  numbers = problem.numbers().map(each => "{each}".to_int() else panic("too long for the model"))
  Question { operation: problem.operation(), numbers }
}

// Every column in which a lapse could be made, and more.
pub fn every_lapse(problem: Problem) -> List<Mistake> {
  width = problem.numbers().sum(each => each.width())
  var rows: List<Size?> = [none], lapses = List<Mistake>()
  if problem is :multiply(_, bottom) {
    for row in 0..bottom.width() { rows.push(row) }
  }

  for row in rows {
    for place in 0..width {
      lapses.push(Mistake { slip: :forgets_carries, only_at: Site { row, place } })
      lapses.push(Mistake { slip: :forgets_to_reduce, only_at: Site { row, place } })
    }
  }

  lapses
}

pub fn every_mistake(problem: Problem) -> List<Mistake> {
  Slip.all.map(slip => Mistake { slip }) + every_lapse(problem)
}

// A working, and the slip that it was made with, if any.
pub data Attempt { worked: Working, slip: Slip? = none }

// The correct working, and every other one that a mistake in the catalog makes.
pub fn every_attempt(problem: Problem) -> List<Attempt> {
  correct = working.correct(problem)
  var attempts: List<Attempt> = [Attempt { worked: correct }]
  for mistake in every_mistake(problem) {
    worked = working.mistaken(problem, mistake) else continue
    if worked != correct { attempts.push(Attempt { worked, slip: mistake.slip }) }
  }

  attempts
}

// Every attempt with its script, and the correct working in the other way that it's told.
pub fn every_telling(problem: Problem) -> List<(Attempt, Script)> {
  var tellings = every_attempt(problem)
    .map(attempt => (attempt, narration.narrate(problem, attempt.worked, attempt.slip)))
  if problem is :multiply(_, _) {
    correct = working.correct(problem)
    beside = narration.narrate_beside(problem, correct, :column_by_column)
    tellings.push((Attempt { worked: correct }, beside))
  }

  tellings
}

// The digits, signs and notes that these strokes write.
pub fn figures_in(strokes: [Stroke]) -> List<Figure> {
  strokes.filter_map(stroke => if stroke is :write(figure) { figure } else { none })
}
