// Column addition, of any count of numbers.
import ./carrying
import ./number { Number, worth, worth_below }
import ./slips { Mistake, is_at_most_a_lapse }

pub data Working { addends: List<Number>, sum: carrying.Line }

spec fn widest(addends: [Number]) -> Int {
  claim result >= 0 and every addend in addends { addend.digits.size <= result }

  last = addends.last() else return 0
  max(widest(addends[..addends.size - 1]), last.digits.size)
}

// What the digits in each column come to.
pub spec fn column_sums(addends: [Number]) -> [Int] {
  range_list(0, widest(addends))
    .map(place => addends.sum(addend => addend.digits.get(place) else 0))
}

pub spec fn Working.is_right(self, addends: [Number]) -> Bool {
  @addends == addends and @sum.is_right(column_sums(addends))
}

// Adds a number's digits to the amounts in their columns, and carries nothing.
fn add_to_columns(edit amounts: List<Int>, addend: Number) {
  claim worth(amounts) == worth(old amounts) + addend.value()
  claim amounts.size == max((old amounts).size, addend.digits.size)
  claim every place, amount in amounts {
    amount == ((old amounts).get(place) else 0) + (addend.digits.get(place) else 0)
  }

  amounts.grow_to(addend.width(), 0)
  for place, digit in addend.digits { amounts[place] += digit }

  proof columns_add_up(old amounts, addend.digits, amounts, amounts.size)
  proof number.blanks_are_worthless(old amounts, amounts.size)
}

pub fn work(addends: [Number], mistake: Mistake? = none) -> Working {
  spec exact = addends.sum(addend => addend.value())
  claim result.addends == addends
  claim if mistake is none {
    result.sum.number.value() == exact and result.is_right(addends)
  }

  claim if is_at_most_a_lapse(mistake) {
    result.sum.number.value() == exact - carrying.loss(column_sums(addends), mistake, none)
  }

  var amounts = List<Int>()
  for at, addend in addends {
    invariant worth(amounts) == addends[..at].sum(each => each.value())
    invariant amounts.size == widest(addends[..at])
    invariant every place: Int {
      (amounts.get(place) else 0) == addends[..at].sum(each => each.digits.get(place) else 0)
    }

    add_to_columns(edit amounts, addend)
  }

  prove amounts == column_sums(addends)
  Working { addends, sum: carrying.work(amounts, mistake) }
}

proof fn columns_add_up(a: [Int], b: [Int], sums: [Int], width: Int) {
  require width <= sums.size
  require every place in 0..width { sums[place] == (a.get(place) else 0) + (b.get(place) else 0) }
  claim worth_below(sums, width) == worth_below(a, width) + worth_below(b, width)
}
