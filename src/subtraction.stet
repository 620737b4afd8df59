// Column subtraction by decomposition: a column that's short breaks a ten from its left.
import ./number { Digit, Number, worth, worth_below }

// A digit of the top number that's crossed out and rewritten.
pub data Change { place: Size, before: Int, after: Int }

// One from the lender's column becomes ten in the receiver's.
pub data Borrow { lender: Change, receiver: Change }

pub data Column {
  borrows: List<Borrow>,  // several, if they have to cross zeros
  top: Int,               // after the borrows
  bottom: Digit,
  written: Int,
}

pub data Working { top: Number, bottom: Number, columns: List<Column>, difference: Number }

fn change(edit tops: List<Int>, place: Size, amount: Int) -> Change {
  require place < tops.size
  claim tops == (old tops).with_item_at(place, (old tops)[place] + amount)
  claim worth(tops) == worth(old tops) + amount * 10.power(place)

  before = tops[place]
  tops[place] += amount
  proof number.one_column_changes(old tops, tops, place, tops.size)
  Change { place, before, after: tops[place] }
}

// The nearest column to the left that has anything to lend.
fn find_lender(tops: [Int], place: Size) -> Size? {
  claim if result is some(lender) { place < lender < tops.size and tops[lender] != 0 }
  claim every at in place + 1..(result else tops.size) { tops[at] == 0 }

  for at in place + 1..tops.size {
    if tops[at] != 0 { return at }
  }

  none
}

// Passes a ten down from the lender, a column at a time, so that each zero on the way ends as a 9.
fn borrow(edit tops: List<Int>, place: Size, lender: Size) -> List<Borrow> {
  require place < lender < tops.size
  claim worth(tops) == worth(old tops) and tops.size == (old tops).size
  claim every at in 0..tops.size { tops[at] == (old tops)[at] + passed_down(at, place, lender) }

  var borrows = List<Borrow>()
  for to in reverse place..lender {
    invariant worth(tops) == worth(old tops) and tops.size == (old tops).size
    invariant every at in 0..tops.size { tops[at] == (old tops)[at] + passed_down(at, to, lender) }

    lent = change(edit tops, to + 1, -1)
    borrows.push(Borrow { lender: lent, receiver: change(edit tops, to, 10) })
  }

  borrows
}

// Returns none if the bottom number is the larger.
pub fn work(top: Number, bottom: Number) -> Working? {
  claim (result is none) == (top.value() < bottom.value())
  claim if result is some(working) { working.difference.value() == top.value() - bottom.value() }

  // Each column of `tops` is replaced by its digit of the answer, from the right.
  width = max(top.width(), bottom.width())
  var tops = List<Int>.filled_by(width, place => top.digit(place)), columns = List<Column>()
  proof number.same_columns(tops, top.digits, width)
  proof number.blanks_are_worthless(top.digits, width)
  proof number.blanks_are_worthless(bottom.digits, width)
  for place in 0..width {
    invariant tops.size == width and every digit in tops { 0 <= digit <= 9 }
    invariant worth(tops) == top.value() - worth_below(bottom.digits, place)

    taken = bottom.digit(place)
    var borrows = List<Borrow>()
    if tops[place] < taken {
      lender = find_lender(tops, place) else {
        proof nothing_to_borrow(tops, bottom.digits, place)
        return none
      }

      borrows = borrow(edit tops, place, lender)
    }

    subtracted = change(edit tops, place, -taken)
    columns.push(Column {
      borrows,
      top: subtracted.before,
      bottom: taken,
      written: subtracted.after,
    })
  }

  proof number.fits_its_columns(tops, width)
  Working { top, bottom, columns, difference: Number.from_written(tops) }
}

// What a column gains once a ten has been passed down from `lender` as far as `reached`.
spec fn passed_down(place: Int, reached: Int, lender: Int) -> Int {
  (if reached <= place < lender { 10 } else { 0 }) - (if reached < place <= lender { 1 } else { 0 })
}

proof fn nothing_to_borrow(tops: [Int], bottoms: [Int], place: Int) {
  require 0 <= place < tops.size, place < bottoms.size, tops[place] < bottoms[place]
  require every digit in tops { 0 <= digit <= 9 }, every digit in bottoms { 0 <= digit <= 9 }
  require every at in place + 1..tops.size { tops[at] == 0 }
  claim worth(tops) + worth_below(bottoms, place) < worth(bottoms)

  number.fits_its_columns(tops, place)
  prove every width in place + 1..=tops.size {
    worth_below(tops, width) == worth_below(tops, place + 1)
  }

  prove every width in place + 1..=bottoms.size {
    worth_below(bottoms, width) >= worth_below(bottoms, place + 1)
  }
}
