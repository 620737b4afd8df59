// What's kept of each problem on a sheet. It leaves out the working, which may be very large.
import ./diagnosis { Verdict }
import ./lesson { Lesson }
import ./problem { Answer, Exercise }
import ./slips { Mistake, Slip }
import ./working { is_exact }

pub type Marked {
  pub readonly exercise: Exercise,
  pub readonly exact: Answer,
  pub readonly verdict: Verdict?,
}
  // It has the answer, the verdict and the slips that the exercise gets alone.
  claim if Lesson(@exercise) returns alone {
    @exact == alone.correct.answer() and @verdict == alone.verdict
  }

  claim @exercise.problem.refusal() is none and is_exact(@exercise.problem, @exact)
  claim (@verdict is none) == (@exercise.pupil_answer is none)

pub fn Marked.new(take exercise: Exercise) -> Marked {
  claim result.exercise == old exercise

  taught = Lesson(exercise)
  Marked { exercise: taught.exercise, exact: taught.correct.answer(), verdict: taught.verdict }
}

pub fn Marked.is_right(self) -> Bool { @verdict is some(:right) }
pub fn Marked.is_wrong(self) -> Bool { @verdict is some(:wrong(_)) }
pub fn Marked.is_unanswered(self) -> Bool { @verdict is none }

pub fn Marked.is_for(self, slip: Slip) -> Bool {
  claim if Lesson(@exercise) returns alone {
    result == alone.blamed().any(mistake => mistake.slip == slip)
  }

  @verdict is some(:wrong(blamed)) and blamed.any(mistake => mistake.slip == slip)
}

// The habit would have shown here, and it didn't.
pub fn Marked.is_against(self, slip: Slip) -> Bool {
  claim result
    == (@exercise.pupil_answer is not none
      and not @is_for(slip)
      and working.mistaken(@exercise.problem, Mistake { slip }) is some(made)
      and not is_exact(@exercise.problem, made.answer()))

  // A pupil who did just what the habit does is never cleared of it.
  claim if result and Lesson(@exercise) returns _ {
    working.mistaken(@exercise.problem, Mistake { slip })?.answer() != @exercise.pupil_answer
  }

  if @is_unanswered() or @is_for(slip) { return false }
  made = working.mistaken(@exercise.problem, Mistake { slip }) else return false
  proof diagnosis.only_one_answer(@exercise.problem, @exact, made.answer())
  made.answer() != @exact
}
