// Long division: bring down a digit, see how often the divisor goes in, and take that away.
import ./multiplication
import ./number { Digit, Number, worth, worth_below }
import ./slips { Slip }
import ./subtraction

pub data Step {
  part: Number,  // what was left, with the next digit brought down
  digit: Digit,  // of the quotient
  is_written: Bool,
  product: Number,  // the divisor times that digit
  left: Number,
}

// The steps are in the order that they're worked, one for each digit from the dividend's left.
pub data Working {
  dividend: Number,
  divisor: Number,
  steps: List<Step>,
  quotient: Number,
  remainder: Number,
}

// It divides what was left, with a digit brought down, and takes away as many divisors as fit.
spec fn Step.is_right(self, left_before: Int, brought_down: Int, divisor: Number) -> Bool {
  @part.value() == left_before * 10 + brought_down
    and @product.value() == @digit * divisor.value()
    and @left.value() == @part.value() - @product.value()
    and @left.value() < divisor.value()
}

spec fn left_after(steps: [Step], count: Int) -> Int {
  if steps.get(count - 1) is some(step) { step.left.value() } else { 0 }
}

// There's a step for each digit of the dividend. The quotient is the steps' digits, of which only
// leading zeros go unwritten, and the remainder is what the last step left.
pub spec fn Working.is_right(self, dividend: Number, divisor: Number) -> Bool {
  width = dividend.digits.size
  @dividend == dividend
    and @divisor == divisor
    and @steps.size == width
    and @quotient.value() == worth(@steps.map(step => step.digit).reversed())
    and @remainder.value() == left_after(@steps, width)
    and every at, step in @steps {
      step.is_right(left_after(@steps, at), dividend.digits[width - 1 - at], divisor)
        and step.is_written
          == (step.digit > 0 or at == width - 1 or (at > 0 and @steps[at - 1].is_written))
    }
}

// The divisor's times table, from 0 to 9.
type Multiples { divisor: Number, products: List<Number> }
  claim @products.size == 10
  claim every digit in 0..10 { @products[digit].value() == @divisor.value() * digit }

fn Multiples.new(divisor: Number) -> Multiples {
  claim result.divisor == divisor

  var products = List<Number>()
  for digit in 0..10 {
    products.push(multiplication.times_digit(divisor, digit).number)
  }

  Multiples { divisor, products }
}

fn Multiples.times_into(self, part: Number) -> Digit {
  claim result == 0 or @products[result].value() <= part.value()
  claim result == 9 or part.value() < @products[result + 1].value()

  var digit: Digit = 9
  while digit > 0 and part.is_less(@products[digit]) { digit -= 1 }

  digit
}

fn Multiples.take_away(self, part: Number, digit: Digit) -> Number {
  claim result.value() == part.value() - @divisor.value() * digit

  taken = subtraction.work(part, @products[digit]) else panic("the divisor goes in that many times")
  taken.difference
}

// A quotient has no leading zeros, unless 0 is all of it.
fn writes_zero(has_begun: Bool, is_last: Bool, slip: Slip?) -> Bool {
  if not has_begun { return is_last }
  match slip {
    some(:skips_zeros) => false
    some(:drops_last_zero) => not is_last
    else => true
  }
}

pub fn divides_each_digit(slip: Slip?) -> Bool {
  slip is some(:each_digit_alone | :each_digit_no_remainder)
}

// `has_begun` says whether the quotient has a digit yet.
pub fn loses_leftover(has_begun: Bool, slip: Slip?) -> Bool {
  divides_each_digit(slip) or (has_begun and slip is some(:loses_leftovers | :ignores_remainders))
}

pub fn work(dividend: Number, divisor: Number, slip: Slip? = none) -> Working {
  require not divisor.is_zero()
  claim if slip is none {
    result.quotient.value() * divisor.value() + result.remainder.value() == dividend.value()
  }

  claim if slip is none { 0 <= result.remainder.value() < divisor.value() }
  claim if slip is none { result.is_right(dividend, divisor) }

  multiples = Multiples(divisor)
  last_place = if slip is some(:stops_early) and dividend.width() > 1 { 1 } else { 0 }
  var steps = List<Step>(), left = Number.zero()
  var written = List<Digit>()  // from the left
  for place in reverse last_place..dividend.width() {
    invariant if slip is none {
      dividend.value()
        == (worth(written.reversed()) * divisor.value() + left.value()) * 10.power(place)
          + worth_below(dividend.digits, place)
    }

    invariant steps.size == dividend.digits.size - place
    invariant if slip is none {
      left.value() == left_after(steps, steps.size) and left.value() < divisor.value()
    }

    invariant if slip is none {
      worth(written.reversed()) == worth(steps.map(step => step.digit).reversed())
    }

    invariant if slip is none {
      (written.size > 0) == (steps.size > 0 and steps[steps.size - 1].is_written)
    }

    invariant if slip is none {
      every at, step in steps {
        step.is_right(
          left_after(steps, at),
          dividend.digits[dividend.digits.size - 1 - at],
          divisor,
        )
          and step.is_written
            == (step.digit > 0
              or at == dividend.digits.size - 1
              or (at > 0 and steps[at - 1].is_written))
      }
    }

    has_begun = not written.is_empty()
    is_last = place == last_place
    if loses_leftover(has_begun, slip) { left = Number.zero() }
    spec (so_far, had) = (worth(written.reversed()), left.value())
    part = left.followed_by(dividend.digits[place])
    var digit = multiples.times_into(part)
    if slip is some(:remainder_too_big) and is_last and digit > 0 { digit -= 1 }
    left = multiples.take_away(part, digit)

    is_written = digit > 0 or writes_zero(has_begun, is_last, slip)
    proof one_more_digit(written, digit)
    proof one_step_down(
      so_far,
      had,
      dividend.digits[place],
      digit,
      divisor.value(),
      left.value(),
      place,
    )
    proof one_more_digit(steps.map(step => step.digit), digit)
    spec digits_before = steps.map(step => step.digit)
    if is_written { written.push(digit) }
    prove if slip is none { worth(written.reversed()) == so_far * 10 + digit }
    steps.push(Step { part, digit, is_written, product: multiples.products[digit], left })
    prove steps.map(step => step.digit) == digits_before + [digit]
  }

  if slip is some(:drops_remainder | :ignores_remainders | :each_digit_no_remainder) {
    left = Number.zero()
  }

  Working {
    dividend,
    divisor,
    steps,
    quotient: Number.from_digits(written.reversed()),
    remainder: left,
  }
}

proof fn one_more_digit(written: [Int], digit: Int) {
  claim worth((written + [digit]).reversed()) == worth(written.reversed()) * 10 + digit
  prove (written + [digit]).reversed() == [digit] + written.reversed()

  number.worth_of_join([digit], written.reversed(), written.size)
}

// A step moves one digit of the dividend into the quotient and what's left, and loses nothing.
proof fn one_step_down(
  quotient: Int,
  had: Int,
  brought: Int,
  digit: Int,
  divisor: Int,
  left: Int,
  place: Int,
) {
  require place >= 0, left == had * 10 + brought - divisor * digit
  claim (quotient * divisor + had) * 10.power(place + 1) + brought * 10.power(place)
    == ((quotient * 10 + digit) * divisor + left) * 10.power(place)
}
