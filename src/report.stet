// The findings in words.
import ./diagnosis { Verdict }
import ./problem { Answer }

pub fn headline(pupil: Answer, verdict: Verdict) -> Text {
  match verdict {
    :right => "The pupil's answer is right."
    :wrong([]) => "The pupil's answer, {pupil}, is wrong. No slip in the catalog gives it."
    :wrong([_]) => "The pupil's answer, {pupil}, is wrong. This slip gives it:"
    :wrong(_) => "The pupil's answer, {pupil}, is wrong. Each of these slips gives it:"
  }
}

pub fn blame_lines(verdict: Verdict) -> List<Text> {
  :wrong(blamed) = verdict else return []
  blamed.map(slip => "{slip.label()}: {slip.description}")
}
