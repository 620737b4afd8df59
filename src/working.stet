// Works any problem by its written method, correctly or with a slip.
import ./addition
import ./division
import ./multiplication
import ./number { Number }
import ./slips { Mistake, Slip }
import ./problem { Answer, Problem }
import ./subtraction

pub type Working =
  | addition(addition.Working)
  | subtraction(subtraction.Working)
  | multiplication(multiplication.Working)
  | division(division.Working)

pub spec fn is_exact(problem: Problem, answer: Answer) -> Bool {
  value = answer.number.value()
  remainder = answer.remainder.value()
  match problem {
    :add(addends) => value == addends.sum(addend => addend.value()) and remainder == 0
    :subtract(top, bottom) => value == top.value() - bottom.value() and remainder == 0
    :multiply(top, bottom) => value == top.value() * bottom.value() and remainder == 0
    :divide(dividend, divisor) =>
      value * divisor.value() + remainder == dividend.value() and 0 <= remainder < divisor.value()
  }
}

// It's a working of this problem by its own method, and every step of it is right.
pub spec fn Working.is_right(self, problem: Problem) -> Bool {
  match (self, problem) {
    (:addition(added), :add(addends)) => added.is_right(addends)
    (:subtraction(taken), :subtract(top, bottom)) => taken.is_right(top, bottom)
    (:multiplication(multiplied), :multiply(top, bottom)) => multiplied.is_right(top, bottom)
    (:division(divided), :divide(dividend, divisor)) => divided.is_right(dividend, divisor)
    else => false
  }
}

pub fn Working.answer(self) -> Answer {
  match self {
    :addition(working) => Answer { number: working.sum.number }
    :subtraction(working) => Answer { number: working.difference }
    :multiplication(working) => Answer { number: working.total.sum.number }
    :division(working) => Answer { number: working.quotient, remainder: working.remainder }
  }
}

pub fn correct(problem: Problem) -> Working {
  require problem.refusal() is none
  claim is_exact(problem, result.answer())
  claim result.is_right(problem)

  match problem {
    :add(addends) => :addition(addition.work(addends))
    :subtract(top, bottom) =>
      :subtraction(subtraction.work(top, bottom) else panic("it was refused"))
    :multiply(top, bottom) => :multiplication(multiplication.work(top, bottom))
    :divide(dividend, divisor) => :division(division.work(dividend, divisor))
  }
}

// Numbers that are lined up on the left are worked as if the shorter ones ended in zeros.
fn as_lined_up(numbers: [Number], slip: Slip) -> List<Number> {
  require numbers.size > 0

  if slip is not :lines_up_left { return copy numbers }
  width = numbers.map(each => each.width()).max() else panic("a problem has numbers")
  numbers.map(each => each.shifted(width - each.width()))
}

fn applies_to(slip: Slip, problem: Problem) -> Bool {
  match problem {
    :multiply(_, bottom) if slip is :never_carries => bottom.width() > 1
    :divide(_, divisor) if division.divides_each_digit(slip) => divisor.width() == 1
    else => slip.operations.has(problem.operation())
  }
}

// The working of a pupil who makes this mistake. Returns none if it's a slip of
// another kind of problem, or if it leaves her stuck, with nothing to borrow from.
pub fn mistaken(problem: Problem, mistake: Mistake) -> Working? {
  require problem.refusal() is none
  claim never panics
  claim terminates

  slip = mistake.slip
  if not applies_to(slip, problem) { return none }

  numbers = as_lined_up(problem.numbers(), slip)
  match problem {
    :add(_) => :addition(addition.work(numbers, mistake))
    _ if slip is :adds_instead => :addition(addition.work(numbers))
    :subtract(_, _) => :subtraction(try subtraction.work(numbers[0], numbers[1], mistake))
    :multiply(top, bottom) => :multiplication(multiplication.work(top, bottom, mistake))
    :divide(dividend, divisor) => :division(division.work(dividend, divisor, slip))
  }
}
