// Whole numbers of any length, kept as the decimal digits that are written on paper.
//
// A *place* counts columns from the right: 0 is the ones, 1 is the tens, and so on. Every list of
// digits or of column amounts in this program is indexed by place.

pub type Digit = Int where 0 <= it <= 9

// There are no leading zeros, so `==` compares digit for digit.
pub data Number { digits: List<Digit> }
  where digits.size == 1 or (digits.size > 1 and digits[digits.size - 1] != 0)

// What the lowest `width` columns are worth. A column may hold more than 9.
pub spec fn worth_below(columns: [Int], width: Int) -> Int {
  if width <= 0 { return 0 }
  worth_below(columns, width - 1) + (columns.get(width - 1) else 0) * 10.power(width - 1)
}

pub spec fn worth(columns: [Int]) -> Int { worth_below(columns, columns.size) }

pub spec fn Number.value(self) -> Int {
  claim result >= 0 by { fits_its_columns(@digits, @digits.size) }

  worth(@digits)
}

pub fn Number.zero() -> Number {
  claim result.value() == 0

  Number { digits: [0] }
}

pub fn Number.is_zero(self) -> Bool {
  claim result == (@value() == 0)

  @digits == [0]
}

// Drops any leading zeros.
pub fn Number.from_digits(take digits: List<Digit>) -> Number {
  claim result.value() == worth(old digits)

  while digits.size > 1 and digits[digits.size - 1] == 0 { digits.truncate(digits.size - 1) }

  if digits.is_empty() { Number.zero() } else { Number { digits } }
}

// Writes all of an amount's digits to the left of those that are there.
fn write_out(edit digits: List<Digit>, amount: Int) {
  require amount >= 0
  claim worth(digits) == worth(old digits) + amount * 10.power((old digits).size)
  claim if amount <= 9 { digits.size == (old digits).size + 1 }

  var rest = amount
  while rest > 9 {
    invariant worth(digits) + rest * 10.power(digits.size)
      == worth(old digits) + amount * 10.power((old digits).size)

    digits.push(rest % 10)
    rest /= 10
  }

  digits.push(rest)
}

// Reads off what's written under each column, side by side. So 11 and 15 read as 1115.
pub fn Number.from_written(written: [Int]) -> Number {
  claim if every place in 0..written.size - 1 { written[place] <= 9 } {
    result.value() == worth(written)
  }

  var digits = List<Digit>()
  for place, amount in written {
    invariant if every at in 0..written.size - 1 { written[at] <= 9 } {
      worth(digits) == worth_below(written, place)
        and (place == written.size or digits.size == place)
    }

    write_out(edit digits, amount)
  }

  Number.from_digits(digits)
}

// A blank column, to the left of the number, counts as 0.
pub fn Number.digit(self, place: Size) -> Digit { @digits.get(place) else 0 }

pub fn Number.width(self) -> Size { @digits.size }

// Writes zeros after the number.
pub fn Number.shifted(self, places: Size) -> Number {
  claim result.value() == @value() * 10.power(places)

  var digits = List<Digit>.filled(places, 0)
  proof zeros_are_worthless(digits, places)
  proof worth_of_join(digits, @digits, @width())
  digits.extend(@digits)
  Number.from_digits(digits)
}

// Writes one more digit after the number.
pub fn Number.followed_by(self, digit: Digit) -> Number {
  claim result.value() == @value() * 10 + digit

  var digits: List<Digit> = [digit]
  proof worth_of_join(digits, @digits, @width())
  digits.extend(@digits)
  Number.from_digits(digits)
}

pub fn Number.is_less(self, other: Number) -> Bool {
  claim result == (@value() < other.value())

  width = max(@width(), other.width())
  var is_less = false
  for place in 0..width {
    invariant is_less == (worth_below(@digits, place) < worth_below(other.digits, place))

    proof fits_its_columns(@digits, place)
    if @digit(place) != other.digit(place) { is_less = @digit(place) < other.digit(place) }
  }

  proof blanks_are_worthless(@digits, width)
  is_less
}

// Digits such as "1234", or with a comma before each group of three, "1,234". A number with a comma
// has some thousands for it to mark.
pub spec fn is_numeral(text: [u8]) -> Bool {
  groups = text.parts(',')
  (every group in groups {
    group.size > 0 and every byte in group { '0' <= byte <= '9' }
  })
    and (every at in 1..groups.size { groups[at].size == 3 and groups[0].size <= 3 })
    and (groups.size == 1 or numeral_value(text) >= 1000)
}

// `value_of_digits` is the library's own account of what decimal digits mean.
pub spec fn numeral_value(text: [u8]) -> Int {
  value_of_digits(text.filter(byte => byte != ','), 10)
}

// Reads digits such as "1234" or "1,234". Commas have to mark thousands, so that a decimal comma,
// as in "3,5" or "0,125", isn't misread.
pub fn Number.parse(text: Str) -> Number? {
  claim (result is not none) == is_numeral(text)
  claim if result is some(number) { number.value() == numeral_value(text) }

  groups = text.split(',').list()
  var digits = List<Digit>()
  for at, group in groups {
    invariant spelled(digits) == groups[..at].flat_map(each => each.bytes)

    is_well_sized = if at > 0 { group.size == 3 } else { groups.size == 1 or group.size <= 3 }
    if group.is_empty() or not is_well_sized { return none }
    spec before = digits
    for read, byte in group.bytes {
      invariant spelled(digits) == spelled(before) + group.bytes[..read]

      digits.push(try byte.to_digit(10))
    }
  }

  proof without_commas(text)
  proof spelling_has_worth(digits)
  digits.reverse()
  number = Number.from_digits(digits)
  if groups.size > 1 and number.is_less(Number { digits: [0, 0, 0, 1] }) { return none }
  number
}

pub Number is Shown {
  fn text(self) -> Text {
    claim result == signed_decimal(@value())

    var text = ""
    for place, digit in reverse @digits {
      invariant text == spelled(@digits[place..].reversed())

      text.add_int(digit)
    }

    proof spelling_has_worth(@digits.reversed())
    proof one_decimal(text)
    text
  }
}

const place_names = ["ones", "tens", "hundreds", "thousands", "ten thousands", "hundred thousands"]

pub fn column_name(place: Size) -> Text {
  if place_names.get(place) is some(name) {
    "the {name} column"
  } else {
    "column {place + 1} from the right"
  }
}

pub proof fn blanks_are_worthless(columns: [Int], width: Int) {
  require width >= columns.size
  claim worth_below(columns, width) == worth(columns)
}

pub proof fn fits_its_columns(digits: [Int], width: Int) {
  require width >= 0, every digit in digits { 0 <= digit <= 9 }
  claim 0 <= worth_below(digits, width) < 10.power(width)
}

pub proof fn worth_of_push(columns: [Int], top: Int) {
  claim worth(columns + [top]) == worth(columns) + top * 10.power(columns.size)
}

pub proof fn zeros_are_worthless(columns: [Int], width: Int) {
  require every column in columns { column == 0 }
  claim worth_below(columns, width) == 0
}

pub proof fn worth_of_join(low: [Int], high: [Int], width: Int) {
  require 0 <= width <= high.size
  claim worth_below(low + high, low.size + width)
    == worth(low) + worth_below(high, width) * 10.power(low.size)

  if width > 0 {
    worth_of_join(low, high, width - 1)
    power_of_sum(10, low.size, width - 1)
  }
}

pub proof fn one_column_changes(before: [Int], after: [Int], place: Int, width: Int) {
  require 0 <= place < before.size, after == before.with_item_at(place, after.get(place) else 0)
  claim worth_below(after, width) - worth_below(before, width)
    == if place < width { (after[place] - before[place]) * 10.power(place) } else { 0 }
}

pub proof fn only_one_spelling(a: Number, b: Number) {
  claim (a.value() == b.value()) == (a == b)

  spec width = max(a.digits.size, b.digits.size)
  blanks_are_worthless(a.digits, width)
  if a.value() == b.value() { same_worth(a.digits, b.digits, width) }
}

proof fn same_worth(a: [Int], b: [Int], width: Int) {
  require every digit in a { 0 <= digit <= 9 }, every digit in b { 0 <= digit <= 9 }
  require worth_below(a, width) == worth_below(b, width)
  claim every place in 0..width { (a.get(place) else 0) == (b.get(place) else 0) }

  if width > 0 {
    fits_its_columns(a, width - 1)
    same_worth(a, b, width - 1)
  }
}

// The characters of some digits, in the same order.
spec fn spelled(digits: [Digit]) -> [u8] { digits.map(digit => u8('0' + digit)) }

proof fn spelling_has_worth(from_left: [Digit]) {
  claim value_of_digits(spelled(from_left), 10) == worth(from_left.reversed())

  if from_left.last() is some(last) {
    spec rest = from_left[..from_left.size - 1]
    spelling_has_worth(rest)
    worth_of_join([last], rest.reversed(), rest.size)
  }
}

proof fn without_commas(text: [u8]) {
  claim text.parts(',').flat_map(each => each) == text.filter(byte => byte != ',')
  decreases text.size

  spec end = text.find_or_end(',')
  filter_all(text[..end], byte => byte != ',')
  if end < text.size { without_commas(text[end + 1..]) }
}

pub proof fn numeral_lacks(text: [u8], byte: u8) {
  require byte is not '0'..='9' | ','
  claim if is_numeral(text) { not text.has(byte) }

  without_commas(text)
}
