// Puts together all that's said and shown about one exercise.
import ./diagnosis { Verdict }
import ./narration
import ./picture { Panel, Parting, Picture }
import ./parting
import ./slips { Mistake }
import ./problem { Exercise }
import ./report
import ./timeline
import ./working { Working, is_exact }

// There's a verdict if the exercise has a pupil's answer.
pub type Lesson {
  pub readonly exercise: Exercise,
  pub readonly correct: Working,
  pub readonly verdict: Verdict?,
}
  claim @correct.is_right(@exercise.problem) and is_exact(@exercise.problem, @correct.answer())
  claim match (@exercise.pupil_answer, @verdict) {
    (some(pupil), some(verdict)) => verdict == diagnosis.judge(@exercise.problem, @correct, pupil)
    (none, none) => true
    else => false
  }

  claim if @exercise.pupil_answer is some(pupil) {
    (@verdict is some(:right)) == is_exact(@exercise.problem, pupil)
  }

pub fn Lesson.new(take exercise: Exercise) -> Lesson {
  claim result.exercise == old exercise

  correct = working.correct(exercise.problem)
  var verdict: Verdict? = none
  if exercise.pupil_answer is some(pupil) {
    verdict = diagnosis.judge(exercise.problem, correct, pupil)
  }

  Lesson { exercise, correct, verdict }
}

fn Lesson.findings(self) -> List<Text> {
  claim result.size == if @exercise.pupil_answer is none { 0 } else { 1 + @blamed().size }
  claim if @exercise.pupil_answer is some(pupil) {
    (result[0] == "The pupil's answer is right.") == is_exact(@exercise.problem, pupil)
  }

  claim every at, mistake in @blamed() {
    result[at + 1] == "{at + 1}. {report.title(mistake)}: {mistake.slip.description}"
  }

  (some(pupil), some(verdict)) = (@exercise.pupil_answer, @verdict) else return []
  [report.headline(pupil, verdict)] + report.blame_lines(verdict)
}

pub fn Lesson.summary(self) -> List<Text> {
  claim result.size > 0 and result[1..] == @findings()
  claim result[0] == "{@exercise.problem} = " + @correct.answer().in_decimal()

  ["{@exercise.problem} = {@correct.answer()}"] + @findings()
}

pub fn Lesson.blamed(self) -> List<Mistake> {
  claim if @verdict is some(:wrong(mistakes)) { result == mistakes } else { result.size == 0 }
  claim every mistake in result {
    if working.mistaken(@exercise.problem, mistake) returns made {
      made is some(replay) and replay.answer() == @exercise.pupil_answer
    }
  }

  if @verdict is some(:wrong(mistakes)) { mistakes } else { [] }
}

// Every blamed mistake can be worked to the end, and gives the pupil's answer.
fn Lesson.replay(self, mistake: Mistake) -> Working {
  proved require @blamed().has(mistake)
  claim never panics
  claim terminates
  claim result.answer() == @exercise.pupil_answer
  claim working.mistaken(@exercise.problem, mistake) == result

  working.mistaken(@exercise.problem, mistake) else panic("a blamed mistake has a working")
}

// Shows the correct working, beside that of one of the blamed mistakes if it's given.
pub fn Lesson.picture(self, replayed: Mistake?) -> Picture {
  proved require if replayed is some(mistake) { @blamed().has(mistake) }
  claim result.title == "{@exercise.problem}" and result.findings == @findings()
  claim result.panels.size == if replayed is none { 1 } else { 2 }
  claim result.panels[0].role is :correct and result.panels[0].heading == "The correct working"
  claim if replayed is some(mistake) {
    result.panels[0].paper == narration.narrate_beside(@exercise.problem, @correct, mistake.slip)
  } else {
    result.panels[0].paper == narration.narrate(@exercise.problem, @correct)
  }

  // The second panel acts out a mistake that gives the pupil's answer, and is headed as it's
  // listed.
  claim if replayed is some(mistake) {
    working.mistaken(@exercise.problem, mistake) is some(replay)
      and replay.answer() == @exercise.pupil_answer
      and result.panels[1].role is :pupil
      and result.panels[1].heading == "The pupil's, with {report.title(mistake)}"
      and result.panels[1].paper == narration.narrate(@exercise.problem, replay, mistake.slip)
  }

  claim if replayed is none {
    result.parting is none
  } else {
    result.parting is some(parted)
      and pauses_where_they_part(result.panels[0], result.panels[1], parted)
  }

  if replayed is some(mistake) { @picture_beside(mistake) } else { @picture_alone() }
}

const correct_heading = "The correct working"

fn Lesson.picture_alone(self) -> Picture {
  paper = narration.narrate(@exercise.problem, @correct)
  starts = timeline.alone(paper)
  Picture {
    title: "{@exercise.problem}",
    panels: [Panel { role: :correct, heading: correct_heading, paper, starts }],
    findings: @findings(),
  }
}

fn Lesson.picture_beside(self, mistake: Mistake) -> Picture {
  proved require @blamed().has(mistake)

  paper = narration.narrate_beside(@exercise.problem, @correct, mistake.slip)
  replay = narration.narrate(@exercise.problem, @replay(mistake), mistake.slip)
  at = parting.first_difference(paper, replay) else panic("different answers are drawn differently")
  times = timeline.side_by_side(paper, replay, at)
  squares = parting.disputed(paper.beats[at], replay.beats[at])
  lasting = parting.still_disputed(squares, paper, replay)
  pupil_heading = "The pupil's, with {report.title(mistake)}"
  Picture {
    title: "{@exercise.problem}",
    panels: [
      Panel { role: :correct, heading: correct_heading, paper, starts: times.correct },
      Panel { role: :pupil, heading: pupil_heading, paper: replay, starts: times.pupil },
    ],
    parting: Parting { squares, lasting, times },
    findings: @findings(),
  }
}

// The panels are played by the parting's times, which pause after the first beat that differs.
spec fn pauses_where_they_part(correct: Panel, pupil: Panel, parted: Parting) -> Bool {
  (a, b) = (correct.paper.beats, pupil.paper.beats)
  correct.starts == parted.times.correct
    and pupil.starts == parted.times.pupil
    and any at in 0..min(a.size, b.size) {
      a[at] != b[at]
        and (every earlier in 0..at { a[earlier] == b[earlier] })
        and parted.times.pauses_after(at, correct.paper, pupil.paper)
    }
}
