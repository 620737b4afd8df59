import ./helpers { Sample, every_lapse, n }
import ./problem { Problem }
import ./slips { Slip }

fn check_replays(problem: Problem) {
  exact = working.correct(problem).answer()
  for mistake in Slip.all.map(slip => Mistake { slip }) + every_lapse(problem) {
    answer = working.mistaken(problem, mistake)?.answer() else continue
    taught = Lesson(Exercise { problem, pupil_answer: answer })
    if answer == exact {
      expect taught.verdict == :right
      continue
    }

    expect taught.blamed().has(mistake) or taught.blamed().has(Mistake { slip: mistake.slip })
    for blamed in taught.blamed() {
      drawn = taught.picture(blamed)
      expect drawn.panels.map(panel => panel.paper.beats.last()?.caption else "")
        == ["So the answer is {exact}.", "So the answer is {answer}."]
      expect drawn.parting is some(parted) and not parted.squares.is_empty()
    }
  }
}

test "any mistake that spoils the answer is blamed, and all that's blamed can be replayed" (
  sample: Sample,
) {
  check_replays(sample.problem())
}

test "so it is in every row and column of a long problem" {
  set_time_limit(120s)
  (long, other) = (n("9003718".repeat(6)), n("4827096".repeat(6)))
  check_replays(
    each(
      Problem.add([long, other]),
      :subtract(long, other),
      :multiply(long, n("47")),
      :multiply(n("47"), long),
      :divide(long, n("7")),
    )
  )
}
