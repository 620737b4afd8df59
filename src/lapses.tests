import ./helpers { Sample, every_lapse }
import ./problem { Problem }

fn check_every_lapse(problem: Problem) {
  correct = working.correct(problem)
  for lapse in every_lapse(problem) {
    answer = working.mistaken(problem, lapse)?.answer() else continue
    if answer != correct.answer() { expect suspects(correct, answer).has(lapse) }
  }
}

test "any single lapse that spoils the answer is suspected" (sample: Sample) {
  check_every_lapse(sample.problem())
}

test "a forgotten carry that itself ends in 0 is suspected" {
  check_every_lapse(:add(List.filled(20, helpers.n("555"))))
}
