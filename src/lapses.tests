import ./helpers { Sample }
import ./problem { Problem }

// Every column in which a lapse could be made, and more.
fn every_lapse(problem: Problem) -> List<Mistake> {
  width = problem.numbers().sum(each => each.width())
  var rows: List<Size?> = [none], lapses = List<Mistake>()
  if problem is :multiply(_, bottom) {
    for row in 0..bottom.width() { rows.push(row) }
  }

  for row in rows {
    for place in 0..width {
      lapses.push(Mistake { slip: :forgets_carries, only_at: Site { row, place } })
      lapses.push(Mistake { slip: :forgets_to_reduce, only_at: Site { row, place } })
    }
  }

  lapses
}

fn check_every_lapse(problem: Problem) {
  correct = working.correct(problem)
  for lapse in every_lapse(problem) {
    answer = working.mistaken(problem, lapse)?.answer() else continue
    if answer != correct.answer() { expect suspects(correct, answer).has(lapse) }
  }
}

test "any single lapse that spoils the answer is suspected" (sample: Sample) {
  check_every_lapse(sample.problem())
}

test "so is a carry that itself ends in 0" {
  check_every_lapse(:add(List.filled(20, helpers.n("555"))))
}
