// The answer that each slip gives, written from its description in the catalog. It works on machine
// integers, by a formula where there is one, and shares no code with the written methods.
import ./problem { Operation }
import ./slips { Mistake, Site, Slip }

pub data Question { operation: Operation, numbers: List<Int> }

fn ten(power: Int) -> Int { 10.pow(power) }
fn width(n: Int) -> Int { "{n}".size }
fn digit(n: Int, place: Int) -> Int { n / ten(place) % 10 }
fn widest(numbers: [Int]) -> Int { width(numbers.max() else panic("no numbers")) }
fn read(digits: Str) -> Int { digits.to_int() else panic("not a number: {digits}") }

fn per_column(count: Int, amount: fn(Int) -> Int) -> List<Int> { List.filled_by(count, amount) }

fn worth(amounts: [Int]) -> Int {
  per_column(amounts.size, place => amounts[place] * ten(place)).sum()
}

fn column_sums(numbers: [Int]) -> List<Int> {
  per_column(widest(numbers), place => numbers.sum(n => digit(n, place)))
}

fn lined_up_left(numbers: [Int]) -> List<Int> {
  numbers.map(n => read("{n}".pad_end(widest(numbers), '0')))
}

fn swapping_digits(amounts: [Int], carried: Int) -> Text {
  total = amounts[0] + carried
  if amounts.size == 1 { return "{total}" }
  if total < 10 { return swapping_digits(amounts[1..], 0) + "{total}" }
  swapping_digits(amounts[1..], total % 10) + "{total / 10}"
}

// What a line of column amounts comes to, with a habit in carrying.
fn carried(amounts: [Int], slip: Slip) -> Int {
  last = amounts.size - 1
  match slip {
    :forgets_carries => worth(amounts[..last].map(amount => amount % 10) + [amounts[last]])
    :drops_last_carry => worth(amounts) % ten(amounts.size)
    :writes_whole_totals => read(amounts.reversed().map(amount => "{amount}").join(""))
    :carries_wrong_digit => read(swapping_digits(amounts, 0))
    else => panic("{slip.name} isn't about carrying")
  }
}

// The same, if only the carry out of one column is forgotten.
fn carried_but_once(amounts: [Int], place: Int) -> Int {
  if place + 1 >= amounts.size { return worth(amounts) }
  worth(amounts[..place + 1]) % ten(place + 1) + worth(amounts[place + 1..]) * ten(place + 1)
}

// The digits under the last `columns` columns. Borrowing is arithmetic on `rest`, the number that
// stands to the left. Returns none if the pupil is stuck.
fn borrowing(top: Int, bottom: Int, columns: Int, slip: Slip?) -> Text? {
  if columns == 0 { return "" }
  (had, taken, rest) = (top % 10, bottom % 10, top / 10)
  if had >= taken {
    return (try borrowing(rest, bottom / 10, columns - 1, slip)) + "{had - taken}"
  }

  if had == 0 and slip is some(:zero_minus_n_is_n | :zero_minus_n_is_zero) {
    written = if slip is some(:zero_minus_n_is_n) { taken } else { 0 }
    return (try borrowing(rest, bottom / 10, columns - 1, slip)) + "{written}"
  }

  if rest == 0 { return none }
  zeros = trailing_zeros(rest)
  ones = "{had + 10 - taken}"
  if slip is some(:zeros_stay_ten) {
    tens = per_column(zeros, at => 10 - digit(bottom, at + 1)).reversed().map(each => "{each}")
    beyond = borrowing(rest / ten(zeros) - 1, bottom / ten(zeros + 1), columns - zeros - 1, slip)
    return (try beyond) + tens.join("") + ones
  }

  left = match slip {
    some(:stops_at_zero) if zeros > 0 => rest
    some(:zero_becomes_nine) if zeros > 0 => rest + 9
    some(:nines_for_free) if zeros > 0 => rest + read("9".repeat(zeros))
    some(:skips_over_zero) => rest - ten(zeros)
    else => rest - 1
  }

  (try borrowing(left, bottom / 10, columns - 1, slip)) + ones
}

fn trailing_zeros(n: Int) -> Int {
  if n % 10 == 0 { 1 + trailing_zeros(n / 10) } else { 0 }
}

fn subtracted(top: Int, bottom: Int, slip: Slip) -> Int? {
  gaps = per_column(width(top), place => digit(top, place) - digit(bottom, place))
  match slip {
    :adds_instead => top + bottom
    :lines_up_left => {
      moved = lined_up_left([top, bottom])[1]
      if moved <= top { top - moved } else { none }
    }
    :smaller_from_larger => worth(gaps.map(gap => gap.abs()))
    :zero_when_short => worth(gaps.map(gap => max(gap, 0)))
    :forgets_to_reduce => worth(gaps.map(gap => gap.floor_mod(10)))
    else => read(try borrowing(top, bottom, width(top), slip))
  }
}

// The same, if only the borrow for one column isn't paid for.
fn subtracted_but_once(top: Int, bottom: Int, place: Int) -> Int {
  // A column that has lent across its own 0 holds a 9, and has no need to borrow.
  lends = top % ten(place) < bottom % ten(place)
  had = (digit(top, place) - Int(lends)).floor_mod(10)
  top - bottom + if had < digit(bottom, place) { ten(place + 1) } else { 0 }
}

fn products(top: Int, factor: Int) -> List<Int> {
  per_column(width(top), place => digit(top, place) * factor)
}

fn adding_carry_first(top: Int, factor: Int, carry: Int) -> Int {
  total = (top % 10 + carry) * factor
  if top < 10 {
    total
  } else {
    adding_carry_first(top / 10, factor, total / 10) * 10 + total % 10
  }
}

fn rows(bottom: Int, row: fn(Int) -> Int) -> List<Int> {
  per_column(width(bottom), place => row(digit(bottom, place)) * ten(place))
}

// Returns none if there's only one row.
pub fn never_carrying(top: Int, bottom: Int) -> Int? {
  if bottom < 10 { return none }
  written = rows(bottom, factor => carried(products(top, factor), :forgets_carries))
  carried(column_sums(written), :forgets_carries)
}

fn multiplied(top: Int, bottom: Int, slip: Slip) -> Int {
  match slip {
    :adds_instead => top + bottom
    :no_placeholders => top * column_sums([bottom]).sum()
    :stops_after_one_row => top * (bottom % 10)
    :column_by_column => worth(per_column(widest([top, bottom]), place => {
      digit(top, min(place, width(top) - 1)) * digit(bottom, min(place, width(bottom) - 1))
    }))
    :adds_carry_first => rows(bottom, factor => adding_carry_first(top, factor, 0)).sum()
    :times_zero_is_same => rows(bottom, factor => {
      if factor == 0 { return top }
      worth(column_sums([top]).map(each => max(each, 1) * factor))
    }).sum()
    :adds_rows_without_carries =>
      carried(column_sums(rows(bottom, factor => top * factor)), :forgets_carries)
    else => rows(bottom, factor => carried(products(top, factor), slip)).sum()
  }
}

fn multiplied_but_once(top: Int, bottom: Int, site: Site) -> Int {
  right = rows(bottom, factor => top * factor)
  row = site.row else return carried_but_once(column_sums(right), site.place)
  spoiled = carried_but_once(products(top, digit(bottom, row)), site.place)
  top * bottom - right[row] + spoiled * ten(row)
}

// The quotient starts as usual, and then each later digit is divided by itself.
fn digit_by_digit(dividend: Int, divisor: Int) -> (Int, Int) {
  if dividend / 10 < divisor { return (dividend / divisor, dividend % divisor) }
  last = dividend % 10
  (digit_by_digit(dividend / 10, divisor).0 * 10 + last / divisor, last % divisor)
}

// Every digit is divided by itself. Returns none if the divisor has more than one.
pub fn each_digit_alone(dividend: Int, divisor: Int, keeps_remainder: Bool) -> Text? {
  if divisor > 9 { return none }
  quotient = worth(per_column(width(dividend), place => digit(dividend, place) / divisor))
  with_remainder((quotient, if keeps_remainder { dividend % 10 % divisor } else { 0 }))
}

fn divided(dividend: Int, divisor: Int, slip: Slip) -> (Int, Int) {
  (quotient, remainder) = (dividend / divisor, dividend % divisor)
  match slip {
    :skips_zeros => (read("0" + "{quotient}".replace("0", "")), remainder)
    :drops_last_zero if quotient % 10 == 0 => (quotient / 10, remainder)
    :stops_early if dividend >= 10 => (dividend / 10 / divisor, dividend / 10 % divisor)
    :loses_leftovers => digit_by_digit(dividend, divisor)
    :ignores_remainders => (digit_by_digit(dividend, divisor).0, 0)
    :drops_remainder => (quotient, 0)
    :remainder_too_big if quotient % 10 > 0 => (quotient - 1, remainder + divisor)
    else => (quotient, remainder)
  }
}

fn with_remainder(answer: (Int, Int)) -> Text {
  if answer.1 == 0 { "{answer.0}" } else { "{answer.0} r {answer.1}" }
}

pub fn Question.exact(self) -> Text {
  (a, b) = (@numbers[0], @numbers[1])
  match @operation {
    :addition => "{@numbers.sum()}"
    :subtraction => "{a - b}"
    :multiplication => "{a * b}"
    :division => with_remainder((a / b, a % b))
  }
}

// The catalog for this question, in its order.
pub fn Question.mistakes(self) -> List<Mistake> {
  habits = Slip.all.filter(slip => slip.operations.has(@operation))
  (slip, lapse_rows): (Slip, List<Size?>) = match @operation {
    :addition => (:forgets_carries, [none])
    :subtraction => (:forgets_to_reduce, [none])
    :multiplication =>
      (:forgets_carries, List<Size?>.filled_by(width(@numbers[1]), at => at) + [none])
    :division => (:forgets_carries, [])
  }

  var mistakes = habits.map(habit => Mistake { slip: habit })
  for row in lapse_rows {
    for place in 0..width(@numbers[0]) + widest(@numbers[1..]) {
      mistakes.push(Mistake { slip, only_at: Site { row, place } })
    }
  }

  mistakes
}

// Returns none if the mistake leaves the pupil stuck, or can't be made in this question.
pub fn Question.answer_with(self, mistake: Mistake) -> Text? {
  (a, b) = (@numbers[0], @numbers[1])
  match (@operation, mistake.slip, mistake.only_at) {
    (:addition, :lines_up_left, _) => "{lined_up_left(@numbers).sum()}"
    (:addition, slip, none) => "{carried(column_sums(@numbers), slip)}"
    (:addition, _, some(site)) => "{carried_but_once(column_sums(@numbers), site.place)}"
    (:subtraction, slip, none) => "{try subtracted(a, b, slip)}"
    (:subtraction, _, some(site)) => "{subtracted_but_once(a, b, site.place)}"
    (:multiplication, :never_carries, _) => "{try never_carrying(a, b)}"
    (:multiplication, slip, none) => "{multiplied(a, b, slip)}"
    (:multiplication, _, some(site)) => "{multiplied_but_once(a, b, site)}"
    (:division, :each_digit_alone, _) => each_digit_alone(a, b, keeps_remainder: true)
    (:division, :each_digit_no_remainder, _) => each_digit_alone(a, b, keeps_remainder: false)
    (:division, slip, _) => with_remainder(divided(a, b, slip))
  }
}

// Whether the pupil gets as far as this column before she has any carry or borrow to forget. A
// habit in multiplying has no chance in the final addition.
pub fn Question.is_first_chance(self, site: Site) -> Bool {
  (a, b) = (@numbers[0], @numbers[1])
  earlier = match @operation {
    :addition => copy column_sums(@numbers).first_items(site.place)
    :multiplication => {
      row = site.row else return false
      per_column(row, at => digit(b, at))
          .flat_map(factor => products(a % ten(width(a) - 1), factor))
        + products(a, digit(b, row)).first_items(site.place)
    }
    else => per_column(site.place, place => digit(a, place) - digit(b, place))
  }

  earlier.all(amount => 0 <= amount <= 9)
}
