// Puts together all that's said and shown about a whole sheet.
import ./marking { Marked }
import ./problem { Exercise }

pub type Survey { marks: List<Marked> }

pub fn Survey.new(exercises: [Exercise]) -> Survey {
  require exercises.size > 0

  Survey { marks: exercises.map(exercise => Marked(exercise)) }
}

fn Survey.totals(self) -> Text {
  right = @marks.count(marked => marked.is_right())
  wrong = @marks.count(marked => marked.is_wrong())
  unanswered = @marks.count(marked => marked.is_unanswered())
  "Right: {right}. Wrong: {wrong}. Unanswered: {unanswered}."
}

pub fn Survey.summary(self) -> List<Text> {
  List<Text>.filled_by(@marks.size, at => "{at + 1}. {@marks[at].summary()}") + [@totals()]
}

// The exercise to draw.
pub fn Survey.example(self) -> Exercise {
  @marks[@marks.find_where(marked => marked.is_wrong()) else 0].exercise
}
