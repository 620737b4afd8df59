// Puts together all that's said and shown about a whole sheet.
import ./marking { Marked }
import ./problem { Exercise }
import ./ranking { Standing }

pub type Survey { marks: List<Marked>, pub readonly ranked: List<Standing> }

pub fn Survey.new(exercises: [Exercise]) -> Survey {
  require exercises.size > 0

  marks = exercises.map(exercise => Marked(exercise))
  Survey { marks, ranked: ranking.rank(marks) }
}

fn Survey.totals(self) -> Text {
  right = @marks.count(marked => marked.is_right())
  wrong = @marks.count(marked => marked.is_wrong())
  unanswered = @marks.count(marked => marked.is_unanswered())
  "Right: {right}. Wrong: {wrong}. Unanswered: {unanswered}."
}

pub fn Survey.summary(self) -> List<Text> {
  var lines = numbered(@marks.map(marked => marked.summary())) + [@totals()]
  if not @ranked.is_empty() { lines.push("Slips, best supported first:") }
  lines + numbered(@ranked.map(standing => standing.summary()))
}

fn numbered(lines: [Text]) -> List<Text> {
  List<Text>.filled_by(lines.size, at => "{at + 1}. {lines[at]}")
}

// The exercise to draw.
pub fn Survey.example(self) -> Exercise {
  @marks[@marks.find_where(marked => marked.is_wrong()) else 0].exercise
}
