// Puts together all that's said and shown about one exercise.
import ./diagnosis { Verdict }
import ./narration
import ./picture { Panel, Parting, Picture }
import ./parting
import ./slips { Mistake }
import ./problem { Exercise }
import ./report
import ./timeline
import ./working { Working }

// There's a verdict if the exercise has a pupil's answer.
pub type Lesson { exercise: Exercise, correct: Working, verdict: Verdict? }

pub fn Lesson.new(take exercise: Exercise) -> Lesson {
  correct = working.correct(exercise.problem)
  var verdict: Verdict? = none
  if exercise.pupil_answer is some(pupil) {
    verdict = diagnosis.judge(exercise.problem, correct, pupil)
  }

  Lesson { exercise, correct, verdict }
}

fn Lesson.findings(self) -> List<Text> {
  (some(pupil), some(verdict)) = (@exercise.pupil_answer, @verdict) else return []
  [report.headline(pupil, verdict)] + report.blame_lines(verdict)
}

pub fn Lesson.summary(self) -> List<Text> {
  ["{@exercise.problem} = {@correct.answer()}"] + @findings()
}

pub fn Lesson.blamed(self) -> List<Mistake> {
  if @verdict is some(:wrong(mistakes)) { mistakes } else { [] }
}

// Shows the correct working, beside that of one of the blamed mistakes if it's given.
pub fn Lesson.picture(self, replayed: Mistake?) -> Picture {
  problem = @exercise.problem
  title = "{problem}"
  heading = "The correct working"
  paper = narration.narrate(problem, @correct)
  mistake = replayed else {
    starts = timeline.alone(paper)
    return Picture {
      title,
      panels: [Panel { role: :correct, heading, paper, starts }],
      findings: @findings(),
    }
  }

  mistaken = working.mistaken(problem, mistake) else panic("a blamed mistake has a working")
  replay = narration.narrate(problem, mistaken, mistake.slip)
  at = parting.first_difference(paper, replay) else panic("different answers are drawn differently")
  times = timeline.side_by_side(paper, replay, at)
  squares = parting.disputed(paper.beats[at].strokes, replay.beats[at].strokes)
  panels: List<Panel> = [
    Panel { role: :correct, heading, paper, starts: times.correct },
    Panel {
      role: :pupil,
      heading: "The pupil's, with {mistake.slip.label()}",
      paper: replay,
      starts: times.pupil,
    },
  ]
  Picture { title, panels, parting: Parting { squares, times }, findings: @findings() }
}
