// Column addition, of any count of numbers.
import ./carrying
import ./number { Number, worth, worth_below }
import ./slips { Mistake }

pub data Working { addends: List<Number>, sum: carrying.Line }

// Adds a number's digits to the amounts in their columns, and carries nothing.
fn add_to_columns(edit amounts: List<Int>, addend: Number) {
  claim worth(amounts) == worth(old amounts) + addend.value()

  amounts.grow_to(addend.width(), 0)
  for place, digit in addend.digits { amounts[place] += digit }

  proof columns_add_up(old amounts, addend.digits, amounts, amounts.size)
  proof number.blanks_are_worthless(old amounts, amounts.size)
}

pub fn work(addends: [Number], mistake: Mistake? = none) -> Working {
  claim if mistake is none {
    result.sum.number.value() == addends.sum(addend => addend.value())
  }

  var amounts = List<Int>()
  for addend in addends { add_to_columns(edit amounts, addend) }

  Working { addends, sum: carrying.work(amounts, mistake) }
}

proof fn columns_add_up(a: [Int], b: [Int], sums: [Int], width: Int) {
  require width <= sums.size
  require every place in 0..width { sums[place] == (a.get(place) else 0) + (b.get(place) else 0) }
  claim worth_below(sums, width) == worth_below(a, width) + worth_below(b, width)
}
