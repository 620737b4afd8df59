// Judges a pupil's answer, and finds the slips that would give it.
import ./lapses
import ./number
import ./problem { Answer, Problem }
import ./slips { Mistake, Slip }
import ./working { Working, is_exact }

pub type Verdict = right | wrong(blamed: List<Mistake>)

fn reproduces(problem: Problem, mistake: Mistake, answer: Answer) -> Bool {
  working.mistaken(problem, mistake) is some(replay) and replay.answer() == answer
}

pub fn judge(problem: Problem, correct: Working, pupil: Answer) -> Verdict {
  proved require is_exact(problem, correct.answer()) and correct.is_right(problem)
  claim (result is :right) == is_exact(problem, pupil)
  claim if result is :wrong(blamed) {
    every mistake in blamed {
      working.mistaken(problem, mistake) is some(replay) and replay.answer() == pupil
    }
  }

  claim if result is :wrong(blamed) {
    every slip in Slip.all {
      if reproduces(problem, Mistake { slip }, pupil) { blamed.has(Mistake { slip }) }
    }
  }

  // A lapse that fits is listed, unless its very working is already listed, as that of a habit.
  claim if result is :wrong(blamed) {
    every lapse: Mistake {
      if lapse.is_lapse()
          and working.mistaken(problem, lapse) returns some(replay)
          and replay.answer() == pupil {
        blamed.has(lapse) == (working.mistaken(problem, Mistake { slip: lapse.slip }) != replay)
      }
    }
  }

  claim if result is :wrong(blamed) {
    blamed.all_distinct(mistake => mistake)
      and every mistake in blamed { mistake.only_at is none or mistake.is_lapse() }
  }

  proof only_one_answer(problem, correct.answer(), pupil)
  if pupil == correct.answer() { return :right }

  habits = Slip.all.map(slip => Mistake { slip }).filter(habit => reproduces(problem, habit, pupil))

  // A slip that's already blamed as a habit isn't listed again for one column.
  one_offs = lapses.suspects(correct, pupil).filter(
    lapse => not habits.has(Mistake { slip: lapse.slip }) and reproduces(problem, lapse, pupil)
  )
  prove every lapse: Mistake {
    if lapse.is_lapse()
        and working.mistaken(problem, lapse) returns some(replay)
        and replay.answer() == pupil {
      lapses.accounts_for(lapse, correct, pupil)
    }
  } by {
    if working.mistaken(problem, lapse) returns some(replay) {
      lapses.lapse_is_accounted_for(problem, correct, lapse, replay)
    }
  }

  :wrong(habits + one_offs)
}

proof fn only_one_answer(problem: Problem, a: Answer, b: Answer) {
  require is_exact(problem, a)
  claim is_exact(problem, b) == (a == b)

  number.only_one_spelling(a.number, b.number)
  number.only_one_spelling(a.remainder, b.remainder)
}
