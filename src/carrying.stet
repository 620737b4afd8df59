// The walk from the ones leftward that addition and multiplication share: total a column, write a
// digit, and carry the rest.
import ./number { Number, worth, worth_below }

pub data Column {
  total: Size,    // with the carry from the column before
  written: Size,  // one digit, except in the last column
  carry: Size,
}

pub data Line { columns: List<Column>, number: Number }

fn settle(total: Size, is_last: Bool) -> Column {
  if is_last { return Column { total, written: total, carry: 0 } }
  Column { total, written: total % 10, carry: total / 10 }
}

// `amounts` has what each column comes to before anything is carried into it.
pub fn work(amounts: [Int]) -> Line {
  claim result.number.value() == worth(amounts)

  var columns = List<Column>(), written = List<Int>(), carry: Size = 0
  for place, amount in amounts {
    invariant written.size == place and (place < amounts.size or carry == 0)
    invariant every at in 0..min(place, amounts.size - 1) { written[at] <= 9 }
    invariant worth(written) + carry * 10.power(place) == worth_below(amounts, place)

    column = settle(amount + carry, is_last: place == amounts.size - 1)
    proof number.worth_of_push(written, column.written)
    written.push(column.written)
    carry = column.carry
    columns.push(column)
  }

  Line { columns, number: Number.from_written(written) }
}
