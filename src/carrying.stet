// The walk from the ones leftward that addition and multiplication share: total a column, write a
// digit, and carry the rest.
import ./number { Digit, Number, worth, worth_below }
import ./slips { Mistake, Site, Slip, is_at_most_a_lapse, lapse_place }

pub data Column {
  total: Size,    // with the carry from the column before
  written: Size,  // one digit, except in the last column or by a slip
  carry: Size,
}

pub data Line { columns: List<Column>, number: Number }

pub spec fn Line.carried_into(self, place: Int) -> Int { @columns.get(place - 1)?.carry else 0 }

// Every column totals its amount and the carry, and all of that total is written or carried on.
// The line's number is what's written.
pub spec fn Line.is_right(self, amounts: [Int]) -> Bool {
  @columns.size == amounts.size
    and @number.value() == worth(@columns.map(column => column.written))
    and every place, column in @columns {
      column.total == amounts[place] + @carried_into(place)
        and column.total == column.carry * 10 + column.written
        and if place == amounts.size - 1 { column.carry == 0 } else { column.written <= 9 }
    }
}

spec fn due_into(amounts: [Int], place: Int) -> Int {
  if place <= 0 or place >= amounts.size { return 0 }
  (amounts[place - 1] + due_into(amounts, place - 1)) / 10
}

// What the carry that a lapse forgets in this row would have been worth, or 0 if none is forgotten.
pub spec fn loss(amounts: [Int], mistake: Mistake?, row: Size?) -> Int {
  place = lapse_place(mistake, :forgets_carries, row) else return 0
  due_into(amounts, place + 1) * 10.power(place + 1)
}

fn settle(total: Size, is_last: Bool, slip: Slip?) -> Column {
  (written, carry) = match slip {
    some(:drops_last_carry) if is_last => (total % 10, 0)
    _ if is_last or total <= 9 => (total, 0)
    some(:forgets_carries | :never_carries) => (total % 10, 0)
    some(:writes_whole_totals) => (total, 0)
    some(:carries_wrong_digit) => (total / 10, total % 10)
    else => (total % 10, total / 10)
  }

  Column { total, written, carry }
}

// `amounts` has what each column comes to before anything is carried into it. A carry counts
// `carry_weight` times, for the pupil who adds it to a digit before she multiplies.
pub fn work(
  amounts: [Int],
  mistake: Mistake? = none,
  row: Size? = none,
  carry_weight: Digit = 1,
) -> Line {
  spec is_correct = mistake is none and carry_weight == 1
  spec knows_method = is_at_most_a_lapse(mistake) and carry_weight == 1
  claim if is_correct {
    result.number.value() == worth(amounts) and result.is_right(amounts)
  }

  claim if knows_method {
    result.number.value() == worth(amounts) - loss(amounts, mistake, row)
  }

  var columns = List<Column>(), written = List<Int>(), carry: Size = 0
  for place, amount in amounts {
    invariant written.size == place and written == columns.map(column => column.written)
    invariant carry == (columns.get(place - 1)?.carry else 0)
      and (place < amounts.size or carry == 0)
    invariant if is_correct { are_right_so_far(columns, amounts) }
    invariant if knows_method {
      has_lost_only_the_lapse(written, carry, amounts, mistake, row)
    }

    slip = slips.made_at(mistake, Site { row, place })
    column = settle(amount + carry * carry_weight, is_last: place == amounts.size - 1, slip)
    proof number.worth_of_push(written, column.written)
    written.push(column.written)
    carry = column.carry
    columns.push(column)
  }

  Line { columns, number: Number.from_written(written) }
}

// Each column that's done is right, given the carry from the one before.
spec fn are_right_so_far(columns: [Column], amounts: [Int]) -> Bool {
  columns.size <= amounts.size and every at, column in columns {
    column.total == amounts[at] + (columns.get(at - 1)?.carry else 0)
      and column.total == column.carry * 10 + column.written
  }
}

// The digits so far and the carry are worth as much as their columns, less any lapse that's past.
spec fn has_lost_only_the_lapse(
  written: [Int],
  carry: Int,
  amounts: [Int],
  mistake: Mistake?,
  row: Size?,
) -> Bool {
  done = written.size
  lost = worth_below(amounts, done) - (worth(written) + carry * 10.power(done))
  is_past_lapse = lapse_place(mistake, :forgets_carries, row) is some(place) and place < done
  (every at in 0..min(done, amounts.size - 1) { written[at] <= 9 })
    and if is_past_lapse {
      lost == loss(amounts, mistake, row)
    } else {
      lost == 0 and carry == due_into(amounts, done)
    }
}

pub proof fn loses_its_carry(line: Line, amounts: [Int], lapse: Mistake, row: Size?) {
  require line.is_right(amounts)
  claim loss(amounts, lapse, row)
    == if lapse_place(lapse, :forgets_carries, row) is some(place) {
      line.carried_into(place + 1) * 10.power(place + 1)
    } else {
      0
    }

  if lapse_place(lapse, :forgets_carries, row) is some(place) {
    carries_what_is_due(line, amounts, place + 1)
  }
}

proof fn carries_what_is_due(line: Line, amounts: [Int], place: Int) {
  require line.is_right(amounts)
  claim line.carried_into(place) == due_into(amounts, place)

  if place > 0 { carries_what_is_due(line, amounts, place - 1) }
}
