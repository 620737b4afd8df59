// Long division: bring down a digit, see how often the divisor goes in, and take that away.
import ./multiplication
import ./number { Digit, Number, worth, worth_below }
import ./subtraction

pub data Step {
  part: Number,     // what was left, with the next digit brought down
  digit: Digit,     // of the quotient
  product: Number,  // the divisor times that digit
  left: Number,
}

// The steps are in the order that they're worked, one for each digit from the dividend's left.
pub data Working {
  dividend: Number,
  divisor: Number,
  steps: List<Step>,
  quotient: Number,
  remainder: Number,
}

// The divisor's times table, from 0 to 9.
type Multiples { divisor: Number, products: List<Number> }
  claim @products.size == 10
  claim every digit in 0..10 { @products[digit].value() == @divisor.value() * digit }

fn Multiples.new(divisor: Number) -> Multiples {
  claim result.divisor == divisor

  var products = List<Number>()
  for digit in 0..10 {
    invariant products.size == digit
    invariant every at in 0..digit { products[at].value() == divisor.value() * at }

    products.push(multiplication.times_digit(divisor, digit).number)
  }

  Multiples { divisor, products }
}

fn Multiples.times_into(self, part: Number) -> Digit {
  claim result == 0 or @products[result].value() <= part.value()
  claim result == 9 or part.value() < @products[result + 1].value()

  var digit: Digit = 9
  while digit > 0 and part.is_less(@products[digit]) {
    invariant digit == 9 or part.value() < @products[digit + 1].value()

    digit -= 1
  }

  digit
}

fn Multiples.take_away(self, part: Number, digit: Digit) -> Step {
  claim result.digit == digit
  claim result.left.value() == part.value() - @divisor.value() * digit

  product = @products[digit]
  taken = subtraction.work(part, product) else panic("the divisor goes in that many times")
  Step { part, digit, product, left: taken.difference }
}

pub fn work(dividend: Number, divisor: Number) -> Working {
  require not divisor.is_zero()
  claim result.quotient.value() * divisor.value() + result.remainder.value() == dividend.value()
  claim 0 <= result.remainder.value() < divisor.value()

  multiples = Multiples(divisor)
  var steps = List<Step>(), left = Number.zero()
  var digits = List<Digit>.filled(dividend.width(), 0)
  proof number.zeros_are_worthless(digits, digits.size)
  for place in reverse 0..dividend.width() {
    invariant digits.size == dividend.width() and every at in 0..place { digits[at] == 0 }
    invariant left.value() < divisor.value()
    invariant dividend.value()
      == worth(digits) * divisor.value()
        + left.value() * 10.power(place)
        + worth_below(dividend.digits, place)

    part = left.followed_by(dividend.digits[place])
    step = multiples.take_away(part, multiples.times_into(part))
    spec before = digits
    digits[place] = step.digit
    proof number.one_column_changes(before, digits, place, digits.size)
    left = step.left
    steps.push(step)
  }

  Working { dividend, divisor, steps, quotient: Number.from_digits(digits), remainder: left }
}
