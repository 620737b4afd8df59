// Finds where a pupil who knows the method may have forgotten a single carry or borrow.
//
// Such a lapse puts the answer out by exactly what was forgotten, so the gap between the two
// answers says which few columns are worth replaying. These are only suspects: nothing is blamed
// until its replay gives the pupil's answer.
import ./carrying
import ./number { Number }
import ./problem { Answer }
import ./slips { Mistake, Site }
import ./subtraction
import ./working { Working }

// A number as `head` followed by some zeros, where `head` doesn't end in 0.
data Round { head: Int, zeros: Int }

fn Round.new(head: Int, zeros: Int) -> Round {
  require head > 0

  if head % 10 == 0 { Round(head / 10, zeros + 1) } else { Round { head, zeros } }
}

// Returns none unless `larger` is the larger, by a number that's round enough to be one carry.
fn gap(larger: Number, smaller: Number) -> Round? {
  digits = (try subtraction.work(larger, smaller)).difference.digits
  zeros = try digits.find_where(digit => digit != 0)
  head = try "{Number.from_digits(digits[zeros..])}".to_int()
  Round { head, zeros }
}

fn lost_carries(line: carrying.Line, row: Size?, shift: Size, lost: Round) -> List<Mistake> {
  var suspects = List<Mistake>()
  for place, column in line.columns {
    if column.carry > 0 and Round(column.carry, shift + place + 1) == lost {
      suspects.push(Mistake { slip: :forgets_carries, only_at: Site { row, place } })
    }
  }

  suspects
}

pub fn suspects(correct: Working, pupil: Answer) -> List<Mistake> {
  exact = correct.answer().number
  match correct {
    :addition(added) => lost_carries(added.sum, none, 0, gap(exact, pupil.number) else return [])
    :multiplication(multiplied) => {
      lost = gap(exact, pupil.number) else return []
      var found = List<Mistake>()
      for at, row in multiplied.rows { found.append(lost_carries(row.line, at, row.shift, lost)) }
      found + lost_carries(multiplied.total.sum, none, 0, lost)
    }
    :subtraction(_) => {
      gained = gap(pupil.number, exact) else return []
      if gained.head != 1 or gained.zeros == 0 { return [] }
      [Mistake { slip: :forgets_to_reduce, only_at: Site { place: gained.zeros - 1 } }]
    }
    :division(_) => []
  }
}
