// Judges a pupil's answer, and finds the slips that would give it.
import ./lapses
import ./number
import ./problem { Answer, Problem }
import ./slips { Mistake, Slip }
import ./working { Working, is_exact }

pub type Verdict = right | wrong(blamed: List<Mistake>)

fn reproduces(problem: Problem, mistake: Mistake, answer: Answer) -> Bool {
  working.mistaken(problem, mistake) is some(replay) and replay.answer() == answer
}

// A suspected carry is just the size of the gap between the two answers, so forgetting it gives the
// pupil's number, as `lapses.lost_carry_gives` proves. Only her remainder is left to check, and no
// sum or product has one. That saves a replay for each row of a long multiplication.
//
// A suspected borrow may never have been needed, so it has to be replayed.
fn suspect_fits(problem: Problem, suspect: Mistake, pupil: Answer) -> Bool {
  if suspect.slip is :forgets_carries {
    pupil.remainder.is_zero()
  } else {
    reproduces(problem, suspect, pupil)
  }
}

// A habit that has only one chance makes the same working as a lapse there.
fn is_listed_as_habit(problem: Problem, lapse: Mistake, habits: [Mistake]) -> Bool {
  habit = Mistake { slip: lapse.slip }
  habits.has(habit) and working.mistaken(problem, habit) == working.mistaken(problem, lapse)
}

pub fn judge(problem: Problem, correct: Working, pupil: Answer) -> Verdict {
  proved require is_exact(problem, correct.answer()) and correct.is_right(problem)
  claim (result is :right) == is_exact(problem, pupil)

  // `mistaken` is proved to end and never to panic, so it returns unless memory runs out.
  claim if result is :wrong(blamed) {
    every mistake in blamed {
      if working.mistaken(problem, mistake) returns made {
        made is some(replay) and replay.answer() == pupil
      }
    }
  }

  claim if result is :wrong(blamed) {
    every slip in Slip.all {
      if reproduces(problem, Mistake { slip }, pupil) { blamed.has(Mistake { slip }) }
    }
  }

  // A lapse that fits is listed, unless its very working is already listed, as that of a habit.
  claim if result is :wrong(blamed) {
    every lapse: Mistake {
      if lapse.is_lapse()
          and working.mistaken(problem, lapse) returns some(replay)
          and replay.answer() == pupil {
        blamed.has(lapse) == (working.mistaken(problem, Mistake { slip: lapse.slip }) != replay)
      }
    }
  }

  claim if result is :wrong(blamed) {
    blamed.all_distinct(mistake => mistake)
      and every mistake in blamed { mistake.only_at is none or mistake.is_lapse() }
  }

  proof only_one_answer(problem, correct.answer(), pupil)
  if pupil == correct.answer() { return :right }

  habits = Slip.all.map(slip => Mistake { slip }).filter(habit => reproduces(problem, habit, pupil))

  one_offs = lapses.suspects(correct, pupil).filter(
    lapse => suspect_fits(problem, lapse, pupil) and not is_listed_as_habit(problem, lapse, habits)
  )
  prove every lapse in one_offs {
    if working.mistaken(problem, lapse) returns made {
      made is some(replay) and replay.answer() == pupil
    }
  } by {
    if lapse.slip is :forgets_carries { lapses.lost_carry_gives(problem, correct, lapse, pupil) }
  }

  prove every lapse: Mistake {
    if lapse.is_lapse()
        and working.mistaken(problem, lapse) returns some(replay)
        and replay.answer() == pupil {
      lapses.accounts_for(lapse, correct, pupil)
    }
  } by {
    if working.mistaken(problem, lapse) returns some(replay) {
      lapses.lapse_is_accounted_for(problem, correct, lapse, replay)
    }
  }

  :wrong(habits + one_offs)
}

pub proof fn only_one_answer(problem: Problem, a: Answer, b: Answer) {
  require is_exact(problem, a)
  claim is_exact(problem, b) == (a == b)

  number.only_one_spelling(a.number, b.number)
  number.only_one_spelling(a.remainder, b.remainder)
}
