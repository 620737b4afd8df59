// Long multiplication: a row for each digit of the bottom number, and then their sum.
import ./addition
import ./carrying
import ./number { Digit, Number, worth_below }
import ./slips { Mistake, Slip, is_at_most_a_lapse }

// Two digits that are multiplied, by their places in the top and bottom numbers.
pub data Pair { top: Size, bottom: Size }

// The top number times one digit, written after `shift` placeholder zeros.
pub data Row { shift: Size, line: carrying.Line }

pub data Working { top: Number, bottom: Number, rows: List<Row>, total: addition.Working }

// Each of the top number's digits, times one digit.
pub spec fn digit_products(top: Number, factor: Int) -> [Int] {
  top.digits.map(digit => digit * factor)
}

// Each digit of the bottom number has its row, which is moved over to that digit's column. The
// rows are then added up.
pub spec fn Working.is_right(self, top: Number, bottom: Number) -> Bool {
  @top == top
    and @bottom == bottom
    and @rows.size == bottom.digits.size
    and @total.addends.size == @rows.size
    and @total.is_right(@total.addends)
    and are_partial_products(@total.addends, top, bottom)
    and every place, row in @rows {
      row.shift == place
        and row.line.is_right(digit_products(top, bottom.digits[place]))
        and @total.addends[place].value() == row.line.number.value() * 10.power(place)
    }
}

pub fn times_digit(
  top: Number,
  factor: Digit,
  mistake: Mistake? = none,
  row: Size = 0,
) -> carrying.Line {
  claim if mistake is none { result.number.value() == top.value() * factor }
  claim if mistake is none { result.is_right(digit_products(top, factor)) }
  claim if is_at_most_a_lapse(mistake) {
    result.number.value()
      == top.value() * factor - carrying.loss(digit_products(top, factor), mistake, row)
  }

  slip = mistake?.slip
  products: List<Int> = top.digits.map(digit => table_fact(digit, factor, slip))
  proof if slip is not some(:times_zero_is_same) {
    columns_scale(top.digits, factor, products, products.size)
  }

  carry_weight = if slip is some(:adds_carry_first) { factor } else { 1 }
  carrying.work(products, mistake, row, carry_weight)
}

pub fn table_fact(a: Digit, b: Digit, slip: Slip?) -> Int {
  if slip is some(:times_zero_is_same) and a * b == 0 { a + b } else { a * b }
}

// Which digits are multiplied in this column of this row.
pub fn pair_at(top: Number, bottom: Number, row: Size, place: Size, slip: Slip?) -> Pair {
  if slip is not some(:column_by_column) { return Pair { top: place, bottom: row } }

  // Once the shorter number runs out, the pupil goes on using its first digit.
  Pair { top: min(place, top.width() - 1), bottom: min(place, bottom.width() - 1) }
}

fn column_by_column(top: Number, bottom: Number) -> carrying.Line {
  carrying.work(List<Int>.filled_by(max(top.width(), bottom.width()), place => {
    pair = pair_at(top, bottom, 0, place, :column_by_column)
    top.digits[pair.top] * bottom.digits[pair.bottom]
  }))
}

// What a lapse costs in one row, once that row has been moved over.
pub spec fn row_loss(top: Number, bottom: Number, mistake: Mistake?, row: Size) -> Int {
  factor = bottom.digits.get(row) else return 0
  carrying.loss(digit_products(top, factor), mistake, row) * 10.power(row)
}

// What it costs in the first `count` rows.
pub spec fn rows_loss(top: Number, bottom: Number, mistake: Mistake?, count: Int) -> Int {
  row = mistake?.only_at?.row else return 0
  if row < count { row_loss(top, bottom, mistake, row) } else { 0 }
}

// There's no mistake, or only a lapse in the final addition.
spec fn spares_the_rows(mistake: Mistake?) -> Bool {
  is_at_most_a_lapse(mistake) and mistake?.only_at?.row is none
}

// Each addend is the top number times one digit, in that digit's place.
pub spec fn are_partial_products(addends: [Number], top: Number, bottom: Number) -> Bool {
  every place, addend in addends {
    addend.value() == top.value() * (bottom.digits.get(place) else 0) * 10.power(place)
  }
}

pub fn work(top: Number, bottom: Number, mistake: Mistake? = none) -> Working {
  spec exact = top.value() * bottom.value()
  claim if mistake is none {
    result.total.sum.number.value() == exact and result.is_right(top, bottom)
  }

  claim if is_at_most_a_lapse(mistake) {
    result.total.sum.number.value()
      == exact
        - rows_loss(top, bottom, mistake, bottom.digits.size)
        - carrying.loss(addition.column_sums(result.total.addends), mistake, none)
  }

  claim if spares_the_rows(mistake) {
    result.total.addends.size == bottom.digits.size
      and are_partial_products(result.total.addends, top, bottom)
  }

  slip = mistake?.slip
  row_count = if slip is some(:stops_after_one_row | :column_by_column) {
    1
  } else {
    bottom.width()
  }

  var rows = List<Row>(), addends = List<Number>()
  for place in 0..row_count {
    invariant rows.size == place and addends.size == place
    invariant if spares_the_rows(mistake) { are_partial_products(addends, top, bottom) }
    invariant if is_at_most_a_lapse(mistake) {
      has_lost_only_the_lapse(addends, top, bottom, mistake)
    }

    line = if slip is some(:column_by_column) {
      column_by_column(top, bottom)
    } else {
      times_digit(top, bottom.digits[place], mistake, row: place)
    }

    shift = if slip is some(:no_placeholders) { 0 } else { place }
    addends.push(line.number.shifted(shift))
    rows.push(Row { shift, line })
  }

  Working { top, bottom, rows, total: addition.work(addends, mistake_in_total(mistake)) }
}

// Only two habits spoil the sum of the rows. A pupil with any other still adds them correctly.
fn mistake_in_total(mistake: Mistake?) -> Mistake? {
  made = try mistake
  if made.slip is :adds_rows_without_carries | :never_carries {
    return Mistake { slip: :forgets_carries }
  }

  if made.only_at is none { none } else { made }
}

// The rows so far come to the top number times their digits, less any lapse in them.
spec fn has_lost_only_the_lapse(
  addends: [Number],
  top: Number,
  bottom: Number,
  mistake: Mistake?,
) -> Bool {
  done = addends.size
  addends.sum(addend => addend.value())
    == top.value() * worth_below(bottom.digits, done) - rows_loss(top, bottom, mistake, done)
}

proof fn columns_scale(columns: [Int], factor: Int, products: [Int], width: Int) {
  require width <= columns.size, products.size == columns.size
  require every place in 0..width { products[place] == columns[place] * factor }
  claim worth_below(products, width) == worth_below(columns, width) * factor
}
