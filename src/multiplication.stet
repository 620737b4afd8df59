// Long multiplication: a row for each digit of the bottom number, and then their sum.
import ./addition
import ./carrying
import ./number { Digit, Number, worth_below }
import ./slips { Mistake, Slip }

// Two digits that are multiplied, by their places in the top and bottom numbers.
pub data Pair { top: Size, bottom: Size }

// The top number times one digit, written after `shift` placeholder zeros.
pub data Row { shift: Size, line: carrying.Line }

pub data Working { top: Number, bottom: Number, rows: List<Row>, total: addition.Working }

// Each of the top number's digits, times one digit.
pub spec fn digit_products(top: Number, factor: Int) -> [Int] {
  top.digits.map(digit => digit * factor)
}

// Each digit of the bottom number has its row, which is moved over to that digit's column. The
// rows are then added up.
pub spec fn Working.is_right(self, top: Number, bottom: Number) -> Bool {
  @top == top
    and @bottom == bottom
    and @rows.size == bottom.digits.size
    and @total.addends.size == @rows.size
    and @total.is_right(@total.addends)
    and are_partial_products(@total.addends, top, bottom)
    and every place, row in @rows {
      row.shift == place
        and row.line.is_right(digit_products(top, bottom.digits[place]))
        and @total.addends[place].value() == row.line.number.value() * 10.power(place)
    }
}

pub fn times_digit(
  top: Number,
  factor: Digit,
  mistake: Mistake? = none,
  row: Size = 0,
) -> carrying.Line {
  claim if mistake is none { result.number.value() == top.value() * factor }
  claim if mistake is none { result.is_right(digit_products(top, factor)) }
  claim if mistake is some(lapse) and lapse.is_lapse() {
    result.number.value()
      == top.value() * factor - carrying.loss(digit_products(top, factor), lapse, row)
  }

  slip = mistake?.slip
  products: List<Int> = top.digits.map(digit => table_fact(digit, factor, slip))
  proof if slip is not some(:times_zero_is_same) {
    columns_scale(top.digits, factor, products, products.size)
  }

  carry_weight = if slip is some(:adds_carry_first) { factor } else { 1 }
  carrying.work(products, mistake, row, carry_weight)
}

pub fn table_fact(a: Digit, b: Digit, slip: Slip?) -> Int {
  if slip is some(:times_zero_is_same) and a * b == 0 { a + b } else { a * b }
}

// Which digits are multiplied in this column of this row.
pub fn pair_at(top: Number, bottom: Number, row: Size, place: Size, slip: Slip?) -> Pair {
  if slip is not some(:column_by_column) { return Pair { top: place, bottom: row } }

  // Once the shorter number runs out, the pupil goes on using its first digit.
  Pair { top: min(place, top.width() - 1), bottom: min(place, bottom.width() - 1) }
}

fn column_by_column(top: Number, bottom: Number) -> carrying.Line {
  carrying.work(List<Int>.filled_by(max(top.width(), bottom.width()), place => {
    pair = pair_at(top, bottom, 0, place, :column_by_column)
    top.digits[pair.top] * bottom.digits[pair.bottom]
  }))
}

// What a lapse costs in one row, once that row has been moved over.
pub spec fn row_loss(top: Number, bottom: Number, lapse: Mistake, row: Size) -> Int {
  factor = bottom.digits.get(row) else return 0
  carrying.loss(digit_products(top, factor), lapse, row) * 10.power(row)
}

// What it costs in the first `count` rows.
pub spec fn rows_loss(top: Number, bottom: Number, lapse: Mistake, count: Int) -> Int {
  row = lapse.only_at?.row else return 0
  if row < count { row_loss(top, bottom, lapse, row) } else { 0 }
}

// Each addend is the top number times one digit, in that digit's place.
pub spec fn are_partial_products(addends: [Number], top: Number, bottom: Number) -> Bool {
  every place, addend in addends {
    addend.value() == top.value() * (bottom.digits.get(place) else 0) * 10.power(place)
  }
}

pub fn work(top: Number, bottom: Number, mistake: Mistake? = none) -> Working {
  claim if mistake is none {
    result.total.sum.number.value() == top.value() * bottom.value()
  }

  claim if mistake is none { result.is_right(top, bottom) }
  claim if mistake is some(lapse) and lapse.is_lapse() {
    result.total.sum.number.value()
      == top.value() * bottom.value()
        - rows_loss(top, bottom, lapse, bottom.digits.size)
        - carrying.loss(addition.column_sums(result.total.addends), lapse, none)
  }

  claim if mistake is none
      or (mistake is some(lapse) and lapse.is_lapse() and lapse.only_at?.row is none) {
    result.total.addends.size == bottom.digits.size
      and are_partial_products(result.total.addends, top, bottom)
  }

  slip = mistake?.slip
  row_count = if slip is some(:stops_after_one_row | :column_by_column) {
    1
  } else {
    bottom.width()
  }

  var rows = List<Row>(), addends = List<Number>()
  for place in 0..row_count {
    invariant if mistake is none {
      addends.sum(addend => addend.value()) == top.value() * worth_below(bottom.digits, place)
    }

    invariant if mistake is some(lapse) and lapse.is_lapse() {
      addends.sum(addend => addend.value())
        == top.value() * worth_below(bottom.digits, place) - rows_loss(top, bottom, lapse, place)
    }

    invariant if mistake is none
        or (mistake is some(lapse) and lapse.is_lapse() and lapse.only_at?.row is none) {
      are_partial_products(addends, top, bottom)
    }

    invariant rows.size == place and addends.size == place
    invariant if mistake is none {
      every at, row in rows {
        row.shift == at
          and row.line.is_right(digit_products(top, bottom.digits[at]))
          and addends[at].value() == row.line.number.value() * 10.power(at)
      }
    }

    line = if slip is some(:column_by_column) {
      column_by_column(top, bottom)
    } else {
      times_digit(top, bottom.digits[place], mistake, row: place)
    }

    shift = if slip is some(:no_placeholders) { 0 } else { place }
    addends.push(line.number.shifted(shift))
    rows.push(Row { shift, line })
  }

  Working { top, bottom, rows, total: addition.work(addends, mistake_in_total(mistake)) }
}

// Only two habits spoil the sum of the rows. A pupil with any other still adds them correctly.
fn mistake_in_total(mistake: Mistake?) -> Mistake? {
  made = try mistake
  if made.slip is :adds_rows_without_carries | :never_carries {
    return Mistake { slip: :forgets_carries }
  }

  if made.only_at is none { none } else { made }
}

proof fn columns_scale(columns: [Int], factor: Int, products: [Int], width: Int) {
  require width <= columns.size, products.size == columns.size
  require every place in 0..width { products[place] == columns[place] * factor }
  claim worth_below(products, width) == worth_below(columns, width) * factor
}
