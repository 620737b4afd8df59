// What's kept of each problem on a sheet. It leaves out the working, which may be very large.
import ./diagnosis { Verdict }
import ./lesson { Lesson }
import ./problem { Answer, Exercise }
import ./report
import ./slips { Mistake, Slip }
import ./working

pub type Marked {
  pub readonly exercise: Exercise,
  pub readonly exact: Answer,
  pub readonly verdict: Verdict?,
}

pub fn Marked.new(take exercise: Exercise) -> Marked {
  taught = Lesson(exercise)
  Marked { exercise: taught.exercise, exact: taught.correct.answer(), verdict: taught.verdict }
}

pub fn Marked.is_right(self) -> Bool { @verdict is some(:right) }
pub fn Marked.is_wrong(self) -> Bool { @verdict is some(:wrong(_)) }
pub fn Marked.is_unanswered(self) -> Bool { @verdict is none }

pub fn Marked.is_for(self, slip: Slip) -> Bool {
  @verdict is some(:wrong(blamed)) and blamed.any(mistake => mistake.slip == slip)
}

// The habit would have shown here, and it didn't.
pub fn Marked.is_against(self, slip: Slip) -> Bool {
  if @is_unanswered() or @is_for(slip) { return false }
  working.mistaken(@exercise.problem, Mistake { slip }) is some(made) and made.answer() != @exact
}

// Such as "503 − 278 = 225: wrote 325 (zero-becomes-nine; nines-for-free)".
pub fn Marked.summary(self) -> Text { "{@exercise.problem} = {@exact}: {@remark()}" }

fn Marked.remark(self) -> Text {
  pupil = @exercise.pupil_answer else return "unanswered"
  some(:wrong(blamed)) = @verdict else return "right"
  "wrote {pupil} ({listed(blamed)})"
}

fn listed(blamed: [Mistake]) -> Text {
  if blamed.is_empty() { return "no slip fits" }
  blamed.map(mistake => report.title(mistake)).join("; ")
}
