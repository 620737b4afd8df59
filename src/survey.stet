// Puts together all that's said and shown about a whole sheet.
import ./follow_up { FollowUp, Twins }
import ./lesson { Lesson }
import ./marking { Marked }
import ./picture { Picture }
import ./problem { Exercise }
import ./ranking { Standing }

pub type Survey { pub readonly problems: List<Marked>, pub readonly ranked: List<Standing> }
  claim @problems.size > 0 and if ranking.rank(@problems) returns ranked { @ranked == ranked }

pub fn Survey.new(exercises: [Exercise]) -> Survey {
  require exercises.size > 0
  claim result.problems.map(marked => marked.exercise) == exercises

  problems = exercises.map(exercise => Marked(exercise))
  Survey { problems, ranked: ranking.rank(problems) }
}

fn Survey.totals(self) -> Text {
  right = @problems.count(marked => marked.is_right())
  wrong = @problems.count(marked => marked.is_wrong())
  unanswered = @problems.count(marked => marked.is_unanswered())
  "Right: {right}. Wrong: {wrong}. Unanswered: {unanswered}."
}

fn Survey.follow_up(self) -> FollowUp? {
  claim if result is some(next) {
    next.tells_apart(Twins {
      first: @ranked[0].slip,
      second: next.second.slip,
      operation: next.problem.operation(),
    })
      and ranking.twin_of_first(@ranked) == next.second.slip
      and every marked in @problems { marked.exercise.problem != next.problem }
  }

  second = try ranking.twin_of_first(@ranked)
  best = @ranked[0]
  operation = @problems[best.in_favor[0]].exercise.problem.operation()
  asked = Set.of(@problems.map(marked => marked.exercise.problem))
  Twins { first: best.slip, second, operation }.follow_up(asked)
}

// Calls each problem by the name at its position.
pub fn Survey.summary(self, names: [Text]) -> List<Text> {
  require names.size == @problems.size
  claim every at, marked in @problems { result[at] == "{names[at]}. {marked.summary()}" }
  claim every at, standing in @ranked {
    result[@problems.size + 2 + at] == "{at + 1}. {standing.summary(names)}"
  }

  var lines = List<Text>.filled_by(@problems.size, at => "{names[at]}. {@problems[at].summary()}")
  lines.push(@totals())
  if not @ranked.is_empty() { lines.push("Slips, best supported first:") }
  lines.append(numbered(@ranked.map(standing => standing.summary(names))))
  if @follow_up() is some(next) { lines.push(next.summary()) }
  lines
}

fn numbered(lines: [Text]) -> List<Text> {
  claim result.size == lines.size and every at, line in lines { result[at] == "{at + 1}. {line}" }

  List<Text>.filled_by(lines.size, at => "{at + 1}. {lines[at]}")
}

// Replays the slip at this position in the ranking, in the first problem that's for it.
pub fn Survey.picture(self, at: Size) -> Picture {
  require at == 0 or at < @ranked.size

  if @ranked.is_empty() {
    marked = @problems[@problems.find_where(each => each.is_wrong()) else 0]
    return Lesson(marked.exercise).picture(none)
  }

  standing = @ranked[at]
  taught = Lesson(@problems[standing.in_favor[0]].exercise)
  taught.picture(taught.blamed().first_where(mistake => mistake.slip == standing.slip))
}
