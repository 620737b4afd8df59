// Finds where a pupil who knows the method may have forgotten a single carry or borrow.
//
// Such a lapse puts the answer out by exactly what was forgotten, so the gap between the two
// answers says which columns to suspect. A forgotten carry of that size is proved to give the
// pupil's answer. A suspected borrow may never have been needed, so it has to be replayed.
part lapses/proofs

import ./addition
import ./carrying
import ./multiplication
import ./number { Number, worth }
import ./problem { Answer, Problem }
import ./slips { Mistake, Site }
import ./subtraction
import ./working { Working, is_exact }

// A number as `head` followed by some zeros, where `head` doesn't end in 0.
data Round { head: Int, zeros: Int }

spec fn Round.is_for(self, amount: Int) -> Bool {
  @head > 0 and @head % 10 != 0 and @zeros >= 0 and @head * 10.power(@zeros) == amount
}

fn Round.new(head: Int, zeros: Int) -> Round {
  require head > 0
  claim if zeros >= 0 { result.is_for(head * 10.power(zeros)) }

  if head % 10 == 0 { Round(head / 10, zeros + 1) } else { Round { head, zeros } }
}

// Returns none unless `larger` is the larger, by a number that's round enough to be one carry.
fn gap(larger: Number, smaller: Number) -> Round? {
  spec difference = larger.value() - smaller.value()
  claim if result is some(round) { round.is_for(difference) }
  claim every carry: Size, place: Int {
    if carry > 0 and place >= 0 and difference == carry * 10.power(place) { result is not none }
  }

  digits = (try subtraction.work(larger, smaller)).difference.digits
  zeros = try digits.find_where(digit => digit != 0)
  leading = Number.from_digits(digits[zeros..])
  proof ends_in_zeros(digits, zeros)

  // A carry that makes this gap is at least its head, so that head fits in an Int too.
  prove every carry: Size, place: Int {
    if carry > 0 and place >= 0 and difference == carry * 10.power(place) {
      leading.value() <= carry
    }
  } by {
    shortest_head(leading.value(), zeros, carry, place)
  }

  head = try "{leading}".to_int()
  Round { head, zeros }
}

fn lost_carries(line: carrying.Line, row: Size?, shift: Size, lost: Round) -> List<Mistake> {
  claim every suspect in result {
    suspect.is_lapse() and suspect.only_at is some(site) and site.row == row
  }

  claim every suspect in result {
    suspect.slip is :forgets_carries
      and suspect.only_at is some(site)
      and is_one_carry(lost.head * 10.power(lost.zeros), line, shift, site.place)
  }

  claim result.all_distinct(suspect => suspect)
  claim every place, column in line.columns {
    if lost.is_for(column.carry * 10.power(shift + place + 1)) {
      result.has(Mistake { slip: :forgets_carries, only_at: Site { row, place } })
    }
  }

  var suspects = List<Mistake>()
  for place, column in line.columns {
    invariant every suspect in suspects {
      suspect.is_lapse()
        and suspect.only_at is some(site)
        and site.row == row
        and site.place < place
    }

    prove every round: Round {
      if round.is_for(column.carry * 10.power(shift + place + 1))
          and lost.is_for(column.carry * 10.power(shift + place + 1)) {
        round == lost
      }
    } by {
      only_one_round(round, lost, column.carry * 10.power(shift + place + 1))
    }

    if column.carry > 0 and Round(column.carry, shift + place + 1) == lost {
      suspects.push(Mistake { slip: :forgets_carries, only_at: Site { row, place } })
    }
  }

  suspects
}

// The answer is short by just what this line carries out of this column.
spec fn is_one_carry(shortfall: Int, line: carrying.Line, shift: Int, place: Int) -> Bool {
  line.columns.get(place) is some(column)
    and column.carry > 0
    and shortfall == column.carry * 10.power(shift + place + 1)
}

// The pupil's answer is out by just what this lapse would forget.
pub spec fn accounts_for(lapse: Mistake, correct: Working, pupil: Answer) -> Bool {
  site = lapse.only_at else return false
  short = correct.answer().number.value() - pupil.number.value()
  match (correct, lapse.slip, site.row) {
    (:addition(added), :forgets_carries, none) => is_one_carry(short, added.sum, 0, site.place)
    (:multiplication(multiplied), :forgets_carries, none) =>
      is_one_carry(short, multiplied.total.sum, 0, site.place)
    (:multiplication(multiplied), :forgets_carries, some(at)) => {
      row = multiplied.rows.get(at) else return false
      is_one_carry(short, row.line, row.shift, site.place)
    }
    (:subtraction(_), :forgets_to_reduce, none) => short == -(10.power(site.place + 1))
    else => false
  }
}

pub fn suspects(correct: Working, pupil: Answer) -> List<Mistake> {
  claim every lapse: Mistake {
    if accounts_for(lapse, correct, pupil) { result.has(lapse) }
  }

  claim every suspect in result { suspect.is_lapse() and accounts_for(suspect, correct, pupil) }
  claim result.all_distinct(suspect => suspect)

  exact = correct.answer().number
  match correct {
    :addition(added) => lost_carries(added.sum, none, 0, gap(exact, pupil.number) else return [])
    :multiplication(multiplied) => {
      lost = gap(exact, pupil.number) else return []
      var found = List<Mistake>()
      for at, row in multiplied.rows {
        invariant every suspect in found {
          suspect.is_lapse() and suspect.only_at?.row is some(done) and done < at
        }

        invariant every suspect in found { accounts_for(suspect, correct, pupil) }
        invariant every lapse: Mistake {
          if accounts_for(lapse, correct, pupil)
              and lapse.only_at?.row is some(done)
              and done < at {
            found.has(lapse)
          }
        }

        found.append(lost_carries(row.line, at, row.shift, lost))
      }

      found + lost_carries(multiplied.total.sum, none, 0, lost)
    }
    :subtraction(_) => {
      gained = gap(pupil.number, exact) else return []
      prove every place: Size {
        if gained.is_for(10.power(place + 1)) { gained.head == 1 and gained.zeros == place + 1 }
      } by {
        only_one_round(gained, Round { head: 1, zeros: place + 1 }, 10.power(place + 1))
      }

      if gained.head != 1 or gained.zeros == 0 { return [] }
      [Mistake { slip: :forgets_to_reduce, only_at: Site { place: gained.zeros - 1 } }]
    }
    :division(_) => []
  }
}
