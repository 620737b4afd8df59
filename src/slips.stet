// The catalog of slips. Each written method knows how to make the ones that belong to it.
import ./problem { Operation }

pub table Slip              | operations: [Operation]         | description: Str {
  forgets_carries           | [:addition, :multiplication]    | "Writes a column's last digit, but doesn't carry the rest."
  drops_last_carry          | [:addition, :multiplication]    | "Writes only one digit of the last column's total."
  writes_whole_totals       | [:addition, :multiplication]    | "Writes each column's whole total instead of carrying."
  carries_wrong_digit       | [:addition, :multiplication]    | "Writes the tens digit and carries the ones digit."
  lines_up_left             | [:addition, :subtraction]       | "Lines the numbers up on the left instead of the right."
  adds_instead              | [:subtraction, :multiplication] | "Misreads the sign, and adds."
  smaller_from_larger       | [:subtraction]                  | "Takes the smaller digit from the larger, whichever is on top."
  zero_when_short           | [:subtraction]                  | "Writes 0 when the top digit is too small, instead of borrowing."
  zero_minus_n_is_n         | [:subtraction]                  | "Copies the bottom digit when the top digit is 0."
  zero_minus_n_is_zero      | [:subtraction]                  | "Writes 0 when the top digit is 0."
  forgets_to_reduce         | [:subtraction]                  | "Borrows ten, but doesn't reduce the digit that lent it."
  stops_at_zero             | [:subtraction]                  | "Borrows from a 0 without changing it, or anything to its left."
  zero_becomes_nine         | [:subtraction]                  | "Borrows from a 0 by making it 9, and goes no further left."
  nines_for_free            | [:subtraction]                  | "Borrows across zeros, but doesn't reduce the digit beyond them."
  zeros_stay_ten            | [:subtraction]                  | "Borrows across zeros, but leaves each as 10 instead of 9."
  skips_over_zero           | [:subtraction]                  | "Borrows from the digit beyond the zeros, and leaves them as 0."
  no_placeholders           | [:multiplication]               | "Starts every row in the ones column, with no placeholder zeros."
  stops_after_one_row       | [:multiplication]               | "Multiplies by the ones digit only."
  column_by_column          | [:multiplication]               | "Multiplies ones by ones and tens by tens, as if adding."
  adds_carry_first          | [:multiplication]               | "Adds the carry to the next digit before multiplying it."
  times_zero_is_same        | [:multiplication]               | "Thinks that a digit times 0 is that digit."
  adds_rows_without_carries | [:multiplication]               | "Gets each row right, but doesn't carry when adding them up."
  never_carries             | [:multiplication]               | "Doesn't carry, either in the rows or when adding them up."
  skips_zeros               | [:division]                     | "Writes nothing, instead of 0, when the divisor doesn't go in."
  drops_last_zero           | [:division]                     | "Leaves the final 0 off the quotient."
  stops_early               | [:division]                     | "Never brings down the last digit."
  loses_leftovers           | [:division]                     | "Starts correctly, then divides each digit alone, and keeps only the last remainder."
  ignores_remainders        | [:division]                     | "Starts correctly, then divides each digit alone, and keeps no remainder."
  each_digit_alone          | [:division]                     | "Divides each digit alone, even the first, and keeps only the last remainder."
  each_digit_no_remainder   | [:division]                     | "Divides each digit alone, even the first, and keeps no remainder."
  drops_remainder           | [:division]                     | "Leaves the remainder out of the answer."
  remainder_too_big         | [:division]                     | "Makes the last digit one too small, so the remainder is too big."
}

// Such as "forgets-carries".
pub fn Slip.printed_name(self) -> Text { @name.replace("_", "-") }

// A column of the working. `row` is a row of a multiplication, or none for the line that has the
// answer. In a row, `place` starts after the placeholder zeros.
pub data Site { row: Size? = none, place: Size }

// A slip that's made at every chance, or else only in one column.
pub data Mistake { slip: Slip, only_at: Site? = none }

// The catalog has every slip as a habit, and these two also as a lapse in any one column.
pub spec fn Mistake.is_lapse(self) -> Bool {
  @only_at is not none and @slip is :forgets_carries | :forgets_to_reduce
}

// The pupil knows the method, and so her answer is out by no more than what a lapse forgets.
pub spec fn is_at_most_a_lapse(mistake: Mistake?) -> Bool {
  if mistake is some(made) { made.is_lapse() }
}

// The place where a lapse forgets this slip's carry or borrow in this row, if it does.
pub spec fn lapse_place(mistake: Mistake?, slip: Slip, row: Size?) -> Int? {
  site = try mistake?.only_at
  if mistake?.slip == slip and site.row == row { site.place } else { none }
}

// The slip that's made in this column, if any.
pub fn made_at(mistake: Mistake?, site: Site) -> Slip? {
  made = try mistake
  if made.only_at is none or made.only_at == site { made.slip } else { none }
}
