// The walk from the ones leftward that addition and multiplication share: total a column, write a
// digit, and carry the rest.
import ./number { Digit, Number, worth, worth_below }

pub data Column {
  total: Size,    // with the carry from the column before
  written: Size,  // one digit, except in the last column
  carry: Size,
}

pub data Line { columns: List<Column>, number: Number }

fn settle(total: Size, is_last: Bool) -> Column {
  if is_last { return Column { total, written: total, carry: 0 } }
  Column { total, written: total % 10, carry: total / 10 }
}

// Writes all of an amount's digits to the left of those that are there.
fn write_out(edit digits: List<Digit>, amount: Size) {
  claim worth(digits) == worth(old digits) + amount * 10.power((old digits).size)
  claim if amount <= 9 { digits.size == (old digits).size + 1 }

  var rest = amount
  while rest > 9 {
    invariant worth(digits) + rest * 10.power(digits.size)
      == worth(old digits) + amount * 10.power((old digits).size)
    invariant if amount <= 9 { rest == amount and digits.size == (old digits).size }

    proof number.worth_of_push(digits, rest % 10)
    digits.push(rest % 10)
    rest /= 10
  }

  proof number.worth_of_push(digits, rest)
  digits.push(rest)
}

// `amounts` has what each column comes to before anything is carried into it.
pub fn work(amounts: [Int]) -> Line {
  claim result.number.value() == worth(amounts)

  var columns = List<Column>(), digits = List<Digit>(), carry: Size = 0
  for place, amount in amounts {
    invariant if place < amounts.size { digits.size == place } else { carry == 0 }
    invariant worth(digits) + carry * 10.power(place) == worth_below(amounts, place)

    column = settle(amount + carry, is_last: place == amounts.size - 1)
    write_out(edit digits, column.written)
    carry = column.carry
    columns.push(column)
  }

  Line { columns, number: Number.from_digits(digits) }
}
