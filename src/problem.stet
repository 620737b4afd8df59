// What the tutor types: a problem, and perhaps her pupil's answer.
import ./number { Number, is_numeral, numeral_value }
import ./pasting { as_typed }

pub type Addends = List<Number> where it.size >= 2

pub type Problem =
  | add(Addends)
  | subtract(top: Number, bottom: Number)
  | multiply(top: Number, bottom: Number)
  | divide(dividend: Number, divisor: Number)

// Only a division can leave a remainder that isn't 0.
pub data Answer { number: Number, remainder: Number = Number.zero() }

pub data Exercise { problem: Problem, pupil_answer: Answer? }

// `spellings` has every character that may be typed for the operation.
pub table Operation | sign: Str | spellings: Str {
  addition          | "+"       | "+"
  subtraction       | "−"       | "-−–"
  multiplication    | "×"       | "xX*×"
  division          | "÷"       | "/÷:"
}

pub table Refusal  | message: Str {
  no_operation     | "expected a problem such as 503 - 278, or with an answer, 503 - 278 = 325"
  mixed_operations | "a problem can have only one kind of operation"
  too_many_numbers | "only an addition can have more than two numbers"
  bad_number       | "each side of the sign needs a whole number, such as 1234 or 1,234"
  bad_answer       | "the answer has to be a whole number, or for a division, one such as 3 r 2"
  below_zero       | "the answer would be below zero, so put the larger number first"
  division_by_zero | "nothing can be divided by zero"
}

pub fn Problem.operation(self) -> Operation {
  match self {
    :add(_) => :addition
    :subtract(_, _) => :subtraction
    :multiply(_, _) => :multiplication
    :divide(_, _) => :division
  }
}

// The claims keep their own account of the numbers' order, so that a slip in `numbers` can't
// change them too.
spec fn Problem.operands(self) -> [Number] {
  match self {
    :add(addends) => addends
    :subtract(a, b) | :multiply(a, b) | :divide(a, b) => [a, b]
  }
}

pub fn Problem.numbers(self) -> List<Number> {
  claim result == @operands()

  match self {
    :add(addends) => addends
    :subtract(a, b) | :multiply(a, b) | :divide(a, b) => [a, b]
  }
}

// Why the problem has no answer in whole numbers, or none if it has one.
pub fn Problem.refusal(self) -> Refusal? {
  claim (result is none) == match self {
    :subtract(top, bottom) => top.value() >= bottom.value()
    :divide(_, divisor) => divisor.value() > 0
    :add(_) | :multiply(_, _) => true
  }

  match self {
    :subtract(top, bottom) if top.is_less(bottom) => :below_zero
    :divide(_, divisor) if divisor.is_zero() => :division_by_zero
    else => none
  }
}

pub Problem is Shown {
  fn text(self) -> Text {
    claim result
      == @operands().map(each => signed_decimal(each.value())).join(" {@operation().sign} ")

    @numbers().map(each => "{each}").join(" {@operation().sign} ")
  }
}

// Such as "225" or "3 r 2".
pub spec fn Answer.in_decimal(self) -> [u8] {
  whole = signed_decimal(@number.value())
  if @remainder.value() == 0 { whole } else { whole + " r " + signed_decimal(@remainder.value()) }
}

pub Answer is Shown {
  fn text(self) -> Text {
    claim result == @in_decimal()

    if @remainder.is_zero() { "{@number}" } else { "{@number} r {@remainder}" }
  }
}

fn operation_spelled(sign: Char) -> Operation? {
  claim if sign is '.' | ')' { result is none }

  Operation.all.first_where(operation => operation.spellings.chars.has(sign))
}

fn signs_in(text: Str) -> List<Operation> {
  text.char_list().filter_map(char => operation_spelled(char))
}

// What stands before, between and after the signs.
fn terms_in(text: Str) -> List<Text> {
  chars = text.char_list()
  chars.split_where(char => operation_spelled(char) is not none).map(term => Text.from_chars(term))
}

// The text is this number, with perhaps some spaces around it.
spec fn spells(text: [u8], read: Number) -> Bool {
  is_numeral(text.trim()) and numeral_value(text.trim()) == read.value()
}

// The problem has the signs and the numbers that were typed, in their order, and no others.
spec fn states(signs: [Operation], terms: [Text], problem: Problem) -> Bool {
  numbers = problem.operands()
  signs.size > 0
    and (every sign in signs { sign == problem.operation() })
    and terms.size == numbers.size
    and every at in 0..terms.size { spells(terms[at], numbers[at]) }
}

fn parse_problem(text: Str) -> Problem {
  claim if succeeds {
    states(signs_in(text), terms_in(text), result) and result.refusal() is none
  }

  claim every meant: Problem {
    if states(signs_in(text), terms_in(text), meant) and meant.refusal() is none { succeeds }
  }

  (signs, terms) = (signs_in(text), terms_in(text))
  operation = signs.first() else fail Refusal.no_operation
  var numbers = List<Number>()
  for done, term in terms {
    invariant numbers.size == done and every at in 0..done { spells(terms[at], numbers[at]) }

    numbers.push(Number.parse(term.trim()) else fail Refusal.bad_number)
  }

  if signs.any(sign => sign != operation) { fail Refusal.mixed_operations }

  problem: Problem = match (operation, numbers[..]) {
    (:addition, _) => :add(numbers)
    (:subtraction, [a, b]) => :subtract(a, b)
    (:multiplication, [a, b]) => :multiply(a, b)
    (:division, [a, b]) => :divide(a, b)
    else => fail Refusal.too_many_numbers
  }

  if problem.refusal() is some(reason) { fail reason }
  problem
}

// Shortens each way of saying "remainder" to r.
fn with_short_r(text: Str) -> Text {
  text.lower_ascii().replace("remainder", "r").replace("rem", "r")
}

// The text is a number, or a number, an r and a remainder.
spec fn gives(text: [u8], answer: Answer) -> Bool {
  (whole, rest) = text.cut('r')
  spells(whole, answer.number)
    and if rest is some(left) {
      spells(left, answer.remainder)
    } else {
      answer.remainder.value() == 0
    }
}

fn parse_answer(text: Str, operation: Operation) -> Answer? {
  claim if result is some(answer) { gives(with_short_r(text), answer) }
  claim every meant: Answer {
    if gives(with_short_r(text), meant) {
      (result is not none) == (operation is :division or with_short_r(text).cut('r').1 is none)
    }
  }

  spelled = with_short_r(text)
  (whole, rest) = spelled.cut('r')
  quotient = try Number.parse(whole.trim())
  remainder = rest else return Answer { number: quotient }
  if operation is not :division { return none }
  Answer { number: quotient, remainder: try Number.parse(remainder.trim()) }
}

// Reads a line such as "503 - 278" or "17 / 5 = 3 r 2".
pub fn parse(text: Str) -> Exercise {
  spec question = as_typed(text).cut('=').0
  spec reply = (as_typed(text).cut('=').1 else "").trim()
  claim if succeeds {
    states(signs_in(question), terms_in(question), result.problem)
  }

  claim if succeeds { result.problem.refusal() is none }
  claim if succeeds {
    (result.pupil_answer is none) == (reply == "" or reply == "?")
  }

  claim if succeeds and result.pupil_answer is some(answer) { gives(with_short_r(reply), answer) }

  // A well-formed problem is refused only for a pupil's answer that isn't well formed.
  claim every meant: Problem {
    if states(signs_in(question), terms_in(question), meant) and meant.refusal() is none {
      (if reply == "" or reply == "?" { succeeds }) and every answer: Answer {
        if gives(with_short_r(reply), answer)
            and (meant is :divide(_, _) or not with_short_r(reply).has('r')) {
          succeeds
        }
      }
    }
  }

  line = as_typed(text)
  (left, right) = line.cut('=')
  problem = parse_problem(left)
  typed = (right else "").trim()
  if typed == "" or typed == "?" { return Exercise { problem, pupil_answer: none } }

  answer = parse_answer(typed, problem.operation()) else fail Refusal.bad_answer
  Exercise { problem, pupil_answer: answer }
}

// A line isn't accepted if it has a label's punctuation before its equals sign.
pub proof fn question_has_no(text: Str, punctuation: u8) {
  require punctuation is '.' | ')'
  claim if parse(text) returns _ { not as_typed(text).cut('=').0.bytes.has(punctuation) }

  if parse(text) returns _ {
    question = as_typed(text).cut('=').0
    punctuation_is_in_a_term(question, punctuation)
    prove every term in terms_in(question) { not term.bytes.has(punctuation) } by {
      numeral_has_no(term, punctuation)
    }
  }
}

proof fn punctuation_is_in_a_term(text: Str, punctuation: u8) {
  require punctuation is '.' | ')'
  claim if text.bytes.has(punctuation) { terms_in(text).any(term => term.bytes.has(punctuation)) }

  ascii_is_a_char(text, punctuation)
  splitting_keeps(text.char_list(), char => operation_spelled(char) is not none, Char(punctuation))
  prove every term in terms_in(text) {
    term.bytes.has(punctuation) == utf8_chars(term).has(punctuation)
  } by {
    ascii_is_a_char(term, punctuation)
  }
}

proof fn numeral_has_no(text: [u8], punctuation: u8) {
  require is_utf8(text), punctuation is '.' | ')'
  claim if is_numeral(text.trim()) { not text.has(punctuation) }

  number.numeral_lacks(text.trim(), punctuation)
}

proof fn ascii_is_a_char(text: [u8], byte: u8) {
  require is_utf8(text), byte < 128
  claim text.has(byte) == utf8_chars(text).has(byte)
  decreases text.size

  if text.size > 0 { ascii_is_a_char(text[utf8_width(text[0])..], byte) }
}

proof fn splitting_keeps(chars: [Char], is_sign: fn(Char) -> Bool, kept: Char) {
  claim if chars.has(kept) and not is_sign(kept) {
    chars.split_where(is_sign).any(term => term.has(kept))
  }

  decreases chars.size

  if chars.find_where(is_sign) is some(end) { splitting_keeps(chars[end + 1..], is_sign, kept) }
}
