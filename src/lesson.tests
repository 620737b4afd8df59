import ./helpers { Sample, every_mistake, n }
import ./problem { Problem }
import ./script { Beat, Script, Stroke }

fn Script.draws(self, stroke: Stroke) -> Bool { @beats.any(beat => beat.strokes.has(stroke)) }

fn Beat.uses_a_square_outside(self, other: Beat) -> Bool {
  @focus.any(mine => not other.focus.any(span => {
    span.y == mine.y and span.left <= mine.left and mine.right <= span.right
  }))
}

// She draws what the correct working never does, leaves something out for good, or takes one digit
// in place of another. It isn't wrong to use other words, or longer or shorter steps.
fn is_wrong_step(correct: Script, pupil: Script, at: Size) -> Bool {
  (due, hers) = (correct.beats[at], pupil.beats[at])
  hers.strokes.any(stroke => not correct.draws(stroke))
    or due.strokes.any(stroke => not pupil.draws(stroke))
    or (hers.uses_a_square_outside(due) and due.uses_a_square_outside(hers))
}

fn check_pause(drawn: Picture) {
  (correct, pupil) = (drawn.panels[0], drawn.panels[1])
  pause = drawn.parting?.times.pause_start else panic("a replay parts")
  at = pupil.starts.find_last_where(start => start < pause) else panic("it begins with the pause")
  expect correct.paper.beats[..at] == pupil.paper.beats[..at]
  expect is_wrong_step(correct.paper, pupil.paper, at)
}

fn check_replays(problem: Problem) {
  exact = working.correct(problem).answer()
  for mistake in every_mistake(problem) {
    answer = working.mistaken(problem, mistake)?.answer() else continue
    taught = Lesson(Exercise { problem, pupil_answer: answer })
    if answer == exact {
      expect taught.verdict == :right
      continue
    }

    expect taught.blamed().has(mistake) or taught.blamed().has(Mistake { slip: mistake.slip })
    for blamed in taught.blamed() {
      drawn = taught.picture(blamed)
      expect drawn.panels.map(panel => panel.paper.beats.last()?.caption else "")
        == ["So the answer is {exact}.", "So the answer is {answer}."]
      expect drawn.parting is some(parted) and not parted.squares.is_empty()
      check_pause(drawn)
    }
  }
}

test "any mistake that spoils the answer is blamed, and its replay pauses at her first wrong step" (
  sample: Sample,
) {
  check_replays(sample.problem())
}

test "mistakes are blamed and paused at in every row and column of a long problem" {
  set_time_limit(120s)
  (long, other) = (n("9003718".repeat(6)), n("4827096".repeat(6)))
  check_replays(
    each(
      Problem.add([long, other]),
      :subtract(long, other),
      :multiply(long, n("47")),
      :multiply(n("47"), long),
      :divide(long, n("7")),
    )
  )
}

test "mistakes are blamed and paused at in short problems that are full of zeros and ones" {
  set_time_limit(120s)
  numbers = [0, 1, 7, 10, 11, 17, 70, 71, 100, 101, 107, 110, 170, 177, 700, 707, 770]
  for a in numbers {
    for b in numbers {
      (top, bottom) = (n("{a}"), n("{b}"))
      check_replays(:add([top, bottom]))
      check_replays(:multiply(top, bottom))
      if a >= b { check_replays(:subtract(top, bottom)) }
      if b > 0 { check_replays(:divide(top, bottom)) }
    }
  }
}
