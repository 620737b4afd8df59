// Puts together all that's said and shown about one exercise.
import ./diagnosis { Verdict }
import ./narration
import ./picture { Panel, Picture }
import ./problem { Exercise }
import ./report
import ./timeline
import ./working { Working }

// There's a verdict if the exercise has a pupil's answer.
pub type Lesson { exercise: Exercise, correct: Working, verdict: Verdict? }

pub fn Lesson.new(take exercise: Exercise) -> Lesson {
  correct = working.correct(exercise.problem)
  var verdict: Verdict? = none
  if exercise.pupil_answer is some(pupil) {
    verdict = diagnosis.judge(exercise.problem, correct, pupil)
  }

  Lesson { exercise, correct, verdict }
}

fn Lesson.findings(self) -> List<Text> {
  (some(pupil), some(verdict)) = (@exercise.pupil_answer, @verdict) else return []
  [report.headline(pupil, verdict)] + report.blame_lines(verdict)
}

pub fn Lesson.summary(self) -> List<Text> {
  ["{@exercise.problem} = {@correct.answer()}"] + @findings()
}

pub fn Lesson.picture(self) -> Picture {
  paper = narration.narrate(@exercise.problem, @correct)
  starts = timeline.alone(paper)
  Picture {
    title: "{@exercise.problem}",
    panels: [Panel { role: :correct, paper, starts }],
    findings: @findings(),
  }
}
