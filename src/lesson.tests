import ./helpers { Sample, every_lapse }
import ./slips { Slip }

test "any mistake that spoils the answer is blamed, and all that's blamed can be replayed" (
  sample: Sample,
) {
  problem = sample.problem()
  exact = working.correct(problem).answer()
  for mistake in Slip.all.map(slip => Mistake { slip }) + every_lapse(problem) {
    answer = working.mistaken(problem, mistake)?.answer() else continue
    taught = Lesson(Exercise { problem, pupil_answer: answer })
    if answer == exact {
      expect taught.verdict == :right
      continue
    }

    expect taught.blamed().has(mistake) or taught.blamed().has(Mistake { slip: mistake.slip })
    for blamed in taught.blamed() {
      drawn = taught.picture(blamed)
      expect drawn.panels.map(panel => panel.paper.beats.last()?.caption else "")
        == ["So the answer is {exact}.", "So the answer is {answer}."]
      expect drawn.parting is some(parted) and not parted.squares.is_empty()
    }
  }
}
