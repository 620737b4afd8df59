// Long multiplication: a row for each digit of the bottom number, and then their sum.
import ./addition
import ./carrying
import ./number { Digit, Number, worth_below }

// The top number times one digit, written after `shift` placeholder zeros.
pub data Row { digit: Digit, shift: Size, line: carrying.Line }

pub data Working { top: Number, bottom: Number, rows: List<Row>, total: addition.Working }

pub fn times_digit(top: Number, factor: Digit) -> carrying.Line {
  claim result.number.value() == top.value() * factor

  products: List<Int> = top.digits.map(digit => digit * factor)
  proof columns_scale(top.digits, factor, products, products.size)
  carrying.work(products)
}

pub fn work(top: Number, bottom: Number) -> Working {
  claim result.total.sum.number.value() == top.value() * bottom.value()

  var rows = List<Row>(), addends = List<Number>()
  for place, digit in bottom.digits {
    invariant addends.sum(addend => addend.value())
      == top.value() * worth_below(bottom.digits, place)

    row = Row { digit, shift: place, line: times_digit(top, digit) }
    addends.push(row.line.number.shifted(row.shift))
    rows.push(row)
  }

  Working { top, bottom, rows, total: addition.work(addends) }
}

proof fn columns_scale(columns: [Int], factor: Int, products: [Int], width: Int) {
  require width <= columns.size, products.size == columns.size
  require every place in 0..width { products[place] == columns[place] * factor }
  claim worth_below(products, width) == worth_below(columns, width) * factor
}
