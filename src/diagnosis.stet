// Judges a pupil's answer, and finds the slips that would give it.
import ./number
import ./problem { Answer, Problem }
import ./slips { Slip }
import ./working { is_exact }

pub type Verdict = right | wrong(slips: List<Slip>)

fn reproduces(problem: Problem, slip: Slip, answer: Answer) -> Bool {
  working.mistaken(problem, slip) is some(replay) and replay.answer() == answer
}

// `correct` is the exact answer, which the caller has already worked out.
pub fn judge(problem: Problem, correct: Answer, pupil: Answer) -> Verdict {
  proved require is_exact(problem, correct)
  claim (result is :right) == is_exact(problem, pupil)
  claim if result is :wrong(blamed) {
    every slip in blamed {
      working.mistaken(problem, slip) is some(replay) and replay.answer() == pupil
    }
  }

  claim if result is :wrong(blamed) {
    every slip in Slip.all {
      if reproduces(problem, slip, pupil) { blamed.has(slip) }
    }
  }

  proof only_one_answer(problem, correct, pupil)
  if pupil == correct { return :right }
  :wrong(Slip.all.filter(slip => reproduces(problem, slip, pupil)))
}

proof fn only_one_answer(problem: Problem, a: Answer, b: Answer) {
  require is_exact(problem, a)
  claim is_exact(problem, b) == (a == b)

  number.only_one_spelling(a.number, b.number)
  number.only_one_spelling(a.remainder, b.remainder)
}
