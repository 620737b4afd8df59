// Puts together all that's said and shown about a whole sheet.
import ./follow_up { FollowUp, Twins }
import ./lesson { Lesson }
import ./marking { Marked }
import ./picture { Picture }
import ./problem { Exercise }
import ./ranking { Standing }

pub type Survey { marks: List<Marked>, pub readonly ranked: List<Standing> }

pub fn Survey.new(exercises: [Exercise]) -> Survey {
  require exercises.size > 0

  marks = exercises.map(exercise => Marked(exercise))
  Survey { marks, ranked: ranking.rank(marks) }
}

fn Survey.totals(self) -> Text {
  right = @marks.count(marked => marked.is_right())
  wrong = @marks.count(marked => marked.is_wrong())
  unanswered = @marks.count(marked => marked.is_unanswered())
  "Right: {right}. Wrong: {wrong}. Unanswered: {unanswered}."
}

fn Survey.follow_up(self) -> FollowUp? {
  second = try ranking.twin_of_first(@ranked)
  best = @ranked[0]
  problems = @marks.map(marked => marked.exercise.problem)
  twins = Twins { first: best.slip, second, operation: problems[best.in_favor[0]].operation() }
  twins.follow_up(asked: Set.of(problems))
}

pub fn Survey.summary(self) -> List<Text> {
  var lines = numbered(@marks.map(marked => marked.summary())) + [@totals()]
  if not @ranked.is_empty() { lines.push("Slips, best supported first:") }
  lines.append(numbered(@ranked.map(standing => standing.summary())))
  if @follow_up() is some(next) { lines.push(next.summary()) }
  lines
}

fn numbered(lines: [Text]) -> List<Text> {
  List<Text>.filled_by(lines.size, at => "{at + 1}. {lines[at]}")
}

// Replays the slip at this position in the ranking, in the first problem that's for it.
pub fn Survey.picture(self, at: Size) -> Picture {
  require at == 0 or at < @ranked.size

  if @ranked.is_empty() {
    marked = @marks[@marks.find_where(each => each.is_wrong()) else 0]
    return Lesson(marked.exercise).picture(none)
  }

  standing = @ranked[at]
  taught = Lesson(@marks[standing.in_favor[0]].exercise)
  taught.picture(taught.blamed().first_where(mistake => mistake.slip == standing.slip))
}
