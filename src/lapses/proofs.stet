// Why the shortcut misses no lapse, and suspects no carry wrongly.
part of lapses

// Any lapse that spoils the answer puts it out by just what was forgotten.
pub proof fn lapse_is_accounted_for(
  problem: Problem,
  correct: Working,
  lapse: Mistake,
  replay: Working,
) {
  require correct.is_right(problem), is_exact(problem, correct.answer())
  require lapse.is_lapse(), working.mistaken(problem, lapse) is some(made) and made == replay
  claim replay.answer() == correct.answer() or accounts_for(lapse, correct, replay.answer())

  number.only_one_spelling(replay.answer().number, correct.answer().number)
  match (correct, replay) {
    (:addition(added), _) =>
      carrying.loses_its_carry(added.sum, addition.column_sums(added.addends), lapse, none)
    (:multiplication(right), :multiplication(wrong)) =>
      lapse_in_multiplication(right, wrong, lapse, replay.answer())
    else => {}
  }
}

proof fn lapse_in_multiplication(
  right: multiplication.Working,
  wrong: multiplication.Working,
  lapse: Mistake,
  pupil: Answer,
) {
  require right.is_right(right.top, right.bottom), lapse.is_lapse(), lapse.slip is :forgets_carries
  require right.total.sum.number.value() == right.top.value() * right.bottom.value()
  require multiplication.work(right.top, right.bottom, lapse) == wrong
  claim wrong.total.sum.number.value() == right.total.sum.number.value()
    or accounts_for(lapse, :multiplication(right), Answer { number: wrong.total.sum.number })
  claim if accounts_for(lapse, :multiplication(right), pupil) {
    wrong.total.sum.number.value() == pupil.number.value()
  }

  if lapse.only_at is some(site) {
    if site.row is some(at) {
      if at < right.rows.size {
        carrying.loses_its_carry(
          right.rows[at].line,
          multiplication.digit_products(right.top, right.bottom.digits[at]),
          lapse,
          at,
        )
        power_of_sum(10, at, site.place + 1)
      }
    } else {
      prove every at in 0..right.rows.size {
        right.total.addends[at] == wrong.total.addends[at]
      } by {
        number.only_one_spelling(right.total.addends[at], wrong.total.addends[at])
      }

      carrying.loses_its_carry(
        right.total.sum,
        addition.column_sums(right.total.addends),
        lapse,
        none,
      )
    }
  }
}

// Forgetting a carry that's just the size of the gap gives the pupil's answer.
pub proof fn lost_carry_gives(problem: Problem, correct: Working, lapse: Mistake, pupil: Answer) {
  require correct.is_right(problem), is_exact(problem, correct.answer())
  require lapse.slip is :forgets_carries, accounts_for(lapse, correct, pupil)
  require pupil.remainder.value() == 0
  claim if working.mistaken(problem, lapse) returns made {
    made is some(replay) and replay.answer() == pupil
  }

  if working.mistaken(problem, lapse) is some(replay) {
    number.only_one_spelling(replay.answer().number, pupil.number)
    number.only_one_spelling(replay.answer().remainder, pupil.remainder)
    match (correct, replay) {
      (:addition(added), _) =>
        carrying.loses_its_carry(added.sum, addition.column_sums(added.addends), lapse, none)
      (:multiplication(right), :multiplication(wrong)) =>
        lapse_in_multiplication(right, wrong, lapse, pupil)
      else => {}
    }
  }
}

proof fn ends_in_zeros(digits: [Int], zeros: Int) {
  require 0 <= zeros < digits.size,
    every place in 0..zeros { digits[place] == 0 },
    0 < digits[zeros] <= 9
  require every digit in digits { 0 <= digit <= 9 }
  claim worth(digits) == worth(digits[zeros..]) * 10.power(zeros)
  claim worth(digits[zeros..]) % 10 != 0

  number.zeros_are_worthless(digits[..zeros], zeros)
  number.worth_of_join(digits[..zeros], digits[zeros..], digits.size - zeros)
  number.worth_of_join([digits[zeros]], digits[zeros + 1..], digits.size - zeros - 1)
}

// No way of writing a number as a head and some zeros has more zeros than its Round.
proof fn shortest_head(head: Int, zeros: Int, other: Int, other_zeros: Int) {
  require head > 0, head % 10 != 0, zeros >= 0, other_zeros >= 0
  require head * 10.power(zeros) == other * 10.power(other_zeros)
  claim head <= other and zeros >= other_zeros

  if zeros > 0 and other_zeros > 0 { shortest_head(head, zeros - 1, other, other_zeros - 1) }
}

proof fn only_one_round(a: Round, b: Round, amount: Int) {
  require a.is_for(amount), b.is_for(amount)
  claim a == b

  shortest_head(a.head, a.zeros, b.head, b.zeros)
  shortest_head(b.head, b.zeros, a.head, a.zeros)
}
