// What the tutor types: a problem, and perhaps her pupil's answer.
import ./number { Number }

pub type Addends = List<Number> where it.size >= 2

pub type Problem =
  | add(Addends)
  | subtract(top: Number, bottom: Number)
  | multiply(top: Number, bottom: Number)
  | divide(dividend: Number, divisor: Number)

// Only a division can leave a remainder that isn't 0.
pub data Answer { number: Number, remainder: Number = Number.zero() }

pub data Exercise { problem: Problem, pupil_answer: Answer? }

// `spellings` has every character that may be typed for the operation.
pub table Operation | sign: Str | spellings: Str {
  addition          | "+"       | "+"
  subtraction       | "−"       | "-−–"
  multiplication    | "×"       | "xX*×"
  division          | "÷"       | "/÷:"
}

pub table Refusal  | message: Str {
  no_operation     | "expected a problem such as 503 - 278, or with an answer, 503 - 278 = 325"
  mixed_operations | "a problem can have only one kind of operation"
  too_many_numbers | "only an addition can have more than two numbers"
  bad_number       | "each side of the sign needs a whole number, such as 1234 or 1,234"
  bad_answer       | "the answer has to be a whole number, or for a division, one such as 3 r 2"
  below_zero       | "the answer would be below zero, so put the larger number first"
  division_by_zero | "nothing can be divided by zero"
}

pub fn Problem.operation(self) -> Operation {
  match self {
    :add(_) => :addition
    :subtract(_, _) => :subtraction
    :multiply(_, _) => :multiplication
    :divide(_, _) => :division
  }
}

pub fn Problem.numbers(self) -> List<Number> {
  match self {
    :add(addends) => addends
    :subtract(a, b) | :multiply(a, b) | :divide(a, b) => [a, b]
  }
}

// Why the problem has no answer in whole numbers, or none if it has one.
pub fn Problem.refusal(self) -> Refusal? {
  match self {
    :subtract(top, bottom) if top.is_less(bottom) => :below_zero
    :divide(_, divisor) if divisor.is_zero() => :division_by_zero
    else => none
  }
}

pub Problem is Shown {
  fn text(self) -> Text {
    @numbers().map(each => "{each}").join(" {@operation().sign} ")
  }
}

pub Answer is Shown {
  fn text(self) -> Text {
    if @remainder.is_zero() { "{@number}" } else { "{@number} r {@remainder}" }
  }
}

fn operation_spelled(sign: Char) -> Operation? {
  Operation.all.first_where(operation => operation.spellings.char_list().has(sign))
}

fn parse_problem(text: Str) -> Problem {
  var signs = List<Operation>(), terms: List<Text> = [""]
  for char in text.chars {
    if operation_spelled(char) is some(sign) {
      signs.push(sign)
      terms.push("")
    } else {
      terms[terms.size - 1].push_char(char)
    }
  }

  operation = signs.first() else fail Refusal.no_operation
  var numbers = List<Number>()
  for term in terms {
    numbers.push(Number.parse(term.trim()) else fail Refusal.bad_number)
  }

  if signs.any(sign => sign != operation) { fail Refusal.mixed_operations }

  problem: Problem = match (operation, numbers[..]) {
    (:addition, _) => :add(numbers)
    (:subtraction, [a, b]) => :subtract(a, b)
    (:multiplication, [a, b]) => :multiply(a, b)
    (:division, [a, b]) => :divide(a, b)
    else => fail Refusal.too_many_numbers
  }

  if problem.refusal() is some(reason) { fail reason }
  problem
}

fn parse_answer(text: Str, operation: Operation) -> Answer? {
  spelled = text.lower_ascii().replace("remainder", "r").replace("rem", "r")
  (whole, rest) = spelled.cut('r')
  quotient = try Number.parse(whole.trim())
  remainder = rest else return Answer { number: quotient }
  if operation is not :division { return none }
  Answer { number: quotient, remainder: try Number.parse(remainder.trim()) }
}

// Reads a line such as "503 - 278" or "17 / 5 = 3 r 2".
pub fn parse(text: Str) -> Exercise {
  (left, right) = text.cut('=')
  problem = parse_problem(left)
  typed = (right else "").trim()
  if typed == "" or typed == "?" { return Exercise { problem, pupil_answer: none } }

  answer = parse_answer(typed, problem.operation()) else fail Refusal.bad_answer
  Exercise { problem, pupil_answer: answer }
}
