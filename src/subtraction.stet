// Column subtraction by decomposition: a column that's short breaks a ten from its left.
import ./number { Digit, Number, worth, worth_below }
import ./slips { Mistake, Site, Slip, is_at_most_a_lapse, lapse_place }

// A digit of the top number that's crossed out and rewritten.
pub data Change { place: Size, before: Int, after: Int }

// One from the lender's column becomes ten in the receiver's. A slip may leave the lender as it
// was.
pub data Borrow { lender: Change, receiver: Change }

pub data Column {
  borrows: List<Borrow>,  // several, if they have to cross zeros
  top: Int,               // after the borrows
  bottom: Digit,
  written: Int,
}

pub data Working { top: Number, bottom: Number, columns: List<Column>, difference: Number }

// The top row, as it stands once these borrows have been written on it.
spec fn rewritten(row: [Int], borrows: [Borrow]) -> [Int] {
  claim result.size == row.size

  last = borrows.last() else return row
  before = rewritten(row, borrows[..borrows.size - 1])
  with_column(
    with_column(before, last.lender.place, last.lender.after),
    last.receiver.place,
    last.receiver.after,
  )
}

// The same, once these columns have been worked and replaced by their digits of the answer.
spec fn worked(row: [Int], columns: [Column]) -> [Int] {
  claim result.size == row.size

  last = columns.last() else return row
  before = worked(row, columns[..columns.size - 1])
  with_column(rewritten(before, last.borrows), columns.size - 1, last.written)
}

spec fn with_column(row: [Int], place: Int, amount: Int) -> [Int] {
  if 0 <= place < row.size { row.with_item_at(place, amount) } else { row }
}

// It crosses out what really stands in the row, and trades one for ten in the next column down.
spec fn Borrow.is_right(self, row: [Int], to: Int) -> Bool {
  @receiver.place == to
    and @lender.place == to + 1
    and row.get(to + 1) == @lender.before
    and @lender.after == @lender.before - 1
    and @lender.after >= 0
    and row.get(to) == @receiver.before
    and @receiver.after == @receiver.before + 10
}

// They bring a ten down, a column at a time, as far as `place`.
spec fn are_right(borrows: [Borrow], row: [Int], place: Int) -> Bool {
  last = borrows.last() else return true
  earlier = borrows[..borrows.size - 1]
  are_right(earlier, row, place + 1) and last.is_right(rewritten(row, earlier), place)
}

// It borrows only if it's short, and then writes the difference, which is one digit.
spec fn Column.is_right(self, row: [Int], place: Int, bottom: Int) -> Bool {
  are_right(@borrows, row, place)
    and (@borrows.size > 0) == ((row.get(place) else 0) < bottom)
    and rewritten(row, @borrows).get(place) == @top
    and @bottom == bottom
    and @written == @top - bottom
    and 0 <= @written <= 9
}

pub spec fn Working.is_right(self, top: Number, bottom: Number) -> Bool {
  width = max(top.digits.size, bottom.digits.size)
  row = range_list(0, width).map(place => top.digits.get(place) else 0)
  @top == top
    and @bottom == bottom
    and @columns.size == width
    and @difference.value() == worth(@columns.map(column => column.written))
    and every place, column in @columns {
      column.is_right(worked(row, @columns[..place]), place, bottom.digits.get(place) else 0)
    }
}

fn change(edit tops: List<Int>, place: Size, amount: Int) -> Change {
  require place < tops.size
  claim tops == (old tops).with_item_at(place, (old tops)[place] + amount)
  claim worth(tops) == worth(old tops) + amount * 10.power(place)

  before = tops[place]
  tops[place] += amount

  // Changing one column changes the whole by that amount times the column's place value.
  proof number.one_column_changes(old tops, tops, place, tops.size)
  Change { place, before, after: tops[place] }
}

// The nearest column to the left that has anything to lend.
fn find_lender(tops: [Int], place: Size) -> Size? {
  claim if result is some(lender) { place < lender < tops.size and tops[lender] != 0 }
  claim every at in place + 1..(result else tops.size) { tops[at] == 0 }

  for at in place + 1..tops.size {
    if tops[at] != 0 { return at }
  }

  none
}

fn break_ten(edit tops: List<Int>, from: Size, to: Size, lender_gain: Int) -> Borrow {
  lender = change(edit tops, from, lender_gain)
  Borrow { lender, receiver: change(edit tops, to, 10) }
}

// Passes a ten down from the lender, a column at a time, so that each zero on the way ends as a 9.
fn pass_down(edit tops: List<Int>, place: Size, lender: Size, slip: Slip?) -> List<Borrow> {
  require place < lender < tops.size
  claim tops.size == (old tops).size
  claim if slip is none {
    worth(tops) == worth(old tops)
      and every at in 0..tops.size { tops[at] == (old tops)[at] + passed_down(at, place, lender) }
  }

  claim tops == rewritten(old tops, result) and result.size > 0
  claim if slip is none and (old tops)[lender] > 0 and (every digit in old tops { digit >= 0 }) {
    are_right(result, old tops, place)
  }

  claim every at in 0..tops.size { may_gain(tops[at] - (old tops)[at], at, place, lender) }

  var borrows = List<Borrow>()
  for to in reverse place..lender {
    invariant every at in 0..tops.size { may_gain(tops[at] - (old tops)[at], at, to, lender) }

    // Breaking a ten moves value between columns, and never changes the top number's worth.
    invariant if slip is none {
      worth(tops) == worth(old tops)
        and every at in 0..tops.size { tops[at] == (old tops)[at] + passed_down(at, to, lender) }
    }

    invariant tops == rewritten(old tops, borrows) and borrows.size == lender - to
    invariant if slip is none
        and (old tops)[lender] > 0
        and (every digit in old tops { digit >= 0 }) {
      are_right(borrows, old tops, to)
    }

    from = to + 1
    is_reduced = match slip {
      some(:zeros_stay_ten) => from == lender
      some(:nines_for_free) => from < lender or to == place
      else => true
    }

    borrows.push(break_ten(edit tops, from, to, if is_reduced { -1 } else { 0 }))
  }

  borrows
}

// Gets ten more into a column. Returns none if there's nowhere to get it from.
fn borrow(edit tops: List<Int>, place: Size, slip: Slip?) -> List<Borrow>? {
  next = place + 1
  neighbor = try tops.get(next)
  match slip {
    some(:forgets_to_reduce) => [break_ten(edit tops, next, place, 0)]
    some(:stops_at_zero) if neighbor == 0 => [break_ten(edit tops, next, place, 0)]
    some(:zero_becomes_nine) if neighbor == 0 => [break_ten(edit tops, next, place, 9)]
    some(:skips_over_zero) => [break_ten(edit tops, try find_lender(tops, place), place, -1)]
    else => pass_down(edit tops, place, try find_lender(tops, place), slip)
  }
}

// What a pupil writes under a column that's short, if her slip is not to borrow.
fn instead_of_borrowing(top: Int, bottom: Digit, slip: Slip?) -> Int? {
  match try slip {
    :smaller_from_larger => bottom - top
    :zero_when_short => 0
    :zero_minus_n_is_n if top == 0 => bottom
    :zero_minus_n_is_zero if top == 0 => 0
    else => none
  }
}

fn subtract_column(edit tops: List<Int>, place: Size, bottom: Digit, slip: Slip?) -> Column? {
  claim if slip is none
      and (every digit in old tops { 0 <= digit <= 9 })
      and result is some(column) {
    column.is_right(old tops, place, bottom)
      and tops == rewritten(old tops, column.borrows).with_item_at(place, column.written)
  }

  // No slip takes a column below 0, or leaves it above 10.
  claim if (every top in old tops { 0 <= top <= 10 }) and result is not none {
    every top in tops { 0 <= top <= 10 }
  }

  var borrows = List<Borrow>()
  if tops[place] < bottom {
    if instead_of_borrowing(tops[place], bottom, slip) is some(written) {
      return Column { borrows, top: replace(edit tops[place], written), bottom, written }
    }

    borrows = try borrow(edit tops, place, slip)
  }

  subtracted = change(edit tops, place, -bottom)
  Column { borrows, top: subtracted.before, bottom, written: subtracted.after }
}

// There's no mistake, or only one borrow for which the lender isn't reduced.
spec fn forgets_at_most_one_borrow(mistake: Mistake?) -> Bool {
  is_at_most_a_lapse(mistake) and mistake?.slip is none | some(:forgets_to_reduce)
}

// A lapse in the first `done` columns makes no difference, or else gains the ten that wasn't paid
// for.
spec fn is_gain_of_lapse(gain: Int, mistake: Mistake?, done: Int) -> Bool {
  place = lapse_place(mistake, :forgets_to_reduce, none) else return gain == 0
  gain == 0 or (place < done and gain == 10.power(place + 1))
}

// Returns none if a column has nothing to borrow from, as when the bottom number is the larger.
pub fn work(top: Number, bottom: Number, mistake: Mistake? = none) -> Working? {
  spec exact = top.value() - bottom.value()
  claim if mistake is none { (result is none) == (top.value() < bottom.value()) }
  claim if mistake is none and result is some(working) {
    working.difference.value() == exact and working.is_right(top, bottom)
  }

  claim if forgets_at_most_one_borrow(mistake) and result is some(working) {
    is_gain_of_lapse(working.difference.value() - exact, mistake, working.columns.size)
  }

  // Each column of `tops` is replaced by its digit of the answer, from the right.
  width = max(top.width(), bottom.width())
  var tops = List<Int>.filled_by(width, place => top.digit(place)), columns = List<Column>()
  proof number.blanks_are_worthless(top.digits, width)
  spec row = range_list(0, width).map(place => top.digits.get(place) else 0)
  prove tops == row
  for place in 0..width {
    invariant columns.size == place and every amount in tops { 0 <= amount <= 10 }
    invariant if mistake is none { are_right_so_far(columns, tops, row, bottom) }
    invariant if forgets_at_most_one_borrow(mistake) {
      gain = worth(tops) - (top.value() - worth_below(bottom.digits, place))
      is_gain_of_lapse(gain, mistake, place) and every digit in tops { 0 <= digit <= 9 }
    }

    slip = slips.made_at(mistake, Site { place })
    spec before = tops
    column = subtract_column(edit tops, place, bottom.digit(place), slip) else {
      proof if mistake is none { nothing_to_borrow(before, bottom.digits, place) }
      return none
    }

    columns.push(column)
  }

  Working { top, bottom, columns, difference: Number.from_written(tops) }
}

// Each column that's done is right, and `tops` is the top row as those columns have left it.
spec fn are_right_so_far(columns: [Column], tops: [Int], row: [Int], bottom: Number) -> Bool {
  tops == worked(row, columns) and columns.size <= tops.size and every at, column in columns {
    tops[at] == column.written
      and column.is_right(worked(row, columns[..at]), at, bottom.digits.get(at) else 0)
  }
}

// What a column gains once a ten has been passed down from `lender` as far as `reached`.
spec fn passed_down(place: Int, reached: Int, lender: Int) -> Int {
  (if reached <= place < lender { 10 } else { 0 }) - (if reached < place <= lender { 1 } else { 0 })
}

// The same with any slip, which may leave a column that lent as it was.
spec fn may_gain(gain: Int, place: Int, reached: Int, lender: Int) -> Bool {
  due = passed_down(place, reached, lender)
  gain == due or (reached < place <= lender and gain == due + 1)
}

proof fn nothing_to_borrow(tops: [Int], bottoms: [Int], place: Int) {
  require 0 <= place < tops.size, place < bottoms.size, tops[place] < bottoms[place]
  require every digit in tops { 0 <= digit <= 9 }, every digit in bottoms { 0 <= digit <= 9 }
  require every at in place + 1..tops.size { tops[at] == 0 }
  claim worth(tops) + worth_below(bottoms, place) < worth(bottoms)

  number.fits_its_columns(tops, place)
  prove every width in place + 1..=tops.size {
    worth_below(tops, width) == worth_below(tops, place + 1)
  }
}
