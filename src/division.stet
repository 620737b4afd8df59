// Long division: bring down a digit, see how often the divisor goes in, and take that away.
import ./multiplication
import ./number { Digit, Number, worth, worth_below }
import ./slips { Slip }
import ./subtraction

pub data Step {
  part: Number,  // what was left, with the next digit brought down
  digit: Digit,  // of the quotient
  is_written: Bool,
  product: Number,  // the divisor times that digit
  left: Number,
}

// The steps are in the order that they're worked, one for each digit from the dividend's left.
pub data Working {
  dividend: Number,
  divisor: Number,
  steps: List<Step>,
  quotient: Number,
  remainder: Number,
}

// The divisor's times table, from 0 to 9.
type Multiples { divisor: Number, products: List<Number> }
  claim @products.size == 10
  claim every digit in 0..10 { @products[digit].value() == @divisor.value() * digit }

fn Multiples.new(divisor: Number) -> Multiples {
  claim result.divisor == divisor

  var products = List<Number>()
  for digit in 0..10 {
    products.push(multiplication.times_digit(divisor, digit).number)
  }

  Multiples { divisor, products }
}

fn Multiples.times_into(self, part: Number) -> Digit {
  claim result == 0 or @products[result].value() <= part.value()
  claim result == 9 or part.value() < @products[result + 1].value()

  var digit: Digit = 9
  while digit > 0 and part.is_less(@products[digit]) { digit -= 1 }

  digit
}

fn Multiples.take_away(self, part: Number, digit: Digit) -> Number {
  claim result.value() == part.value() - @divisor.value() * digit

  taken = subtraction.work(part, @products[digit]) else panic("the divisor goes in that many times")
  taken.difference
}

// A quotient has no leading zeros, unless 0 is all of it.
fn writes_zero(has_begun: Bool, is_last: Bool, slip: Slip?) -> Bool {
  if not has_begun { return is_last }
  match slip {
    some(:skips_zeros) => false
    some(:drops_last_zero) => not is_last
    else => true
  }
}

pub fn loses_leftovers(slip: Slip?) -> Bool { slip is some(:loses_leftovers | :ignores_remainders) }

pub fn work(dividend: Number, divisor: Number, slip: Slip? = none) -> Working {
  require not divisor.is_zero()
  claim if slip is none {
    result.quotient.value() * divisor.value() + result.remainder.value() == dividend.value()
  }

  claim if slip is none { 0 <= result.remainder.value() < divisor.value() }

  multiples = Multiples(divisor)
  last_place = if slip is some(:stops_early) and dividend.width() > 1 { 1 } else { 0 }
  var steps = List<Step>(), left = Number.zero()
  var written = List<Digit>()  // from the left
  for place in reverse last_place..dividend.width() {
    invariant if slip is none {
      dividend.value()
        == (worth(written.reversed()) * divisor.value() + left.value()) * 10.power(place)
          + worth_below(dividend.digits, place)
    }

    has_begun = not written.is_empty()
    is_last = place == last_place
    if has_begun and loses_leftovers(slip) { left = Number.zero() }
    part = left.followed_by(dividend.digits[place])
    var digit = multiples.times_into(part)
    if slip is some(:remainder_too_big) and is_last and digit > 0 { digit -= 1 }
    left = multiples.take_away(part, digit)

    is_written = digit > 0 or writes_zero(has_begun, is_last, slip)
    proof one_more_digit(written, digit)
    if is_written { written.push(digit) }
    steps.push(Step { part, digit, is_written, product: multiples.products[digit], left })
  }

  if slip is some(:drops_remainder | :ignores_remainders) { left = Number.zero() }
  Working {
    dividend,
    divisor,
    steps,
    quotient: Number.from_digits(written.reversed()),
    remainder: left,
  }
}

proof fn one_more_digit(written: [Int], digit: Int) {
  claim worth((written + [digit]).reversed()) == worth(written.reversed()) * 10 + digit
  prove (written + [digit]).reversed() == [digit] + written.reversed()

  number.worth_of_join([digit], written.reversed(), written.size)
}
