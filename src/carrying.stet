// The walk from the ones leftward that addition and multiplication share: total a column, write a
// digit, and carry the rest.
import ./number { Digit, Number, worth, worth_below }
import ./slips { Mistake, Site, Slip }

pub data Column {
  total: Size,    // with the carry from the column before
  written: Size,  // one digit, except in the last column or by a slip
  carry: Size,
}

pub data Line { columns: List<Column>, number: Number }

pub spec fn Line.carried_into(self, place: Int) -> Int { @columns.get(place - 1)?.carry else 0 }

// Every column totals its amount and the carry, and all of that total is written or carried on.
// The line's number is what's written.
pub spec fn Line.is_right(self, amounts: [Int]) -> Bool {
  @columns.size == amounts.size
    and @number.value() == worth(@columns.map(column => column.written))
    and every place, column in @columns {
      column.total == amounts[place] + @carried_into(place)
        and column.total == column.carry * 10 + column.written
        and if place == amounts.size - 1 { column.carry == 0 } else { column.written <= 9 }
    }
}

fn settle(total: Size, is_last: Bool, slip: Slip?) -> Column {
  (written, carry) = match slip {
    some(:drops_last_carry) if is_last => (total % 10, 0)
    _ if is_last or total <= 9 => (total, 0)
    some(:forgets_carries) => (total % 10, 0)
    some(:writes_whole_totals) => (total, 0)
    some(:carries_wrong_digit) => (total / 10, total % 10)
    else => (total % 10, total / 10)
  }

  Column { total, written, carry }
}

// `amounts` has what each column comes to before anything is carried into it. A carry counts
// `carry_weight` times, for the pupil who adds it to a digit before she multiplies.
pub fn work(
  amounts: [Int],
  mistake: Mistake? = none,
  row: Size? = none,
  carry_weight: Digit = 1,
) -> Line {
  claim if mistake is none and carry_weight == 1 { result.number.value() == worth(amounts) }
  claim if mistake is none and carry_weight == 1 { result.is_right(amounts) }

  var columns = List<Column>(), written = List<Int>(), carry: Size = 0
  for place, amount in amounts {
    invariant written.size == place and (place < amounts.size or carry == 0)
    invariant written == columns.map(column => column.written)
    invariant carry == (columns.get(place - 1)?.carry else 0)
    invariant if mistake is none and carry_weight == 1 {
      every at, column in columns {
        column.total == amounts[at] + (columns.get(at - 1)?.carry else 0)
          and column.total == column.carry * 10 + column.written
      }
    }

    invariant if mistake is none {
      every at in 0..min(place, amounts.size - 1) { written[at] <= 9 }
    }

    invariant if mistake is none and carry_weight == 1 {
      worth(written) + carry * 10.power(place) == worth_below(amounts, place)
    }

    slip = slips.made_at(mistake, Site { row, place })
    column = settle(amount + carry * carry_weight, is_last: place == amounts.size - 1, slip)
    proof number.worth_of_push(written, column.written)
    written.push(column.written)
    carry = column.carry
    columns.push(column)
  }

  Line { columns, number: Number.from_written(written) }
}
