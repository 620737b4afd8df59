// Puts together all that's found and shown about a whole sheet. Its wording is in
// sheet_report.stet.
import ./follow_up { FollowUp, Twins }
import ./lesson { Lesson }
import ./marking { Marked }
import ./picture { Picture }
import ./problem { Exercise }
import ./ranking { Standing }

pub type Survey { pub readonly problems: List<Marked>, pub readonly ranked: List<Standing> }
  claim @problems.size > 0 and if ranking.rank(@problems) returns ranked { @ranked == ranked }

pub fn Survey.new(exercises: [Exercise]) -> Survey {
  require exercises.size > 0
  claim result.problems.map(marked => marked.exercise) == exercises

  problems = exercises.map(exercise => Marked(exercise))
  Survey { problems, ranked: ranking.rank(problems) }
}

pub fn Survey.follow_up(self) -> FollowUp? {
  claim if result is some(next) {
    next.tells_apart(Twins {
      first: @ranked[0].slip,
      second: next.second.slip,
      operation: next.problem.operation(),
    })
      and ranking.twin_of_first(@ranked) == next.second.slip
      and every marked in @problems { marked.exercise.problem != next.problem }
  }

  second = try ranking.twin_of_first(@ranked)
  best = @ranked[0]
  operation = @problems[best.in_favor[0]].exercise.problem.operation()
  asked = Set.of(@problems.map(marked => marked.exercise.problem))
  Twins { first: best.slip, second, operation }.follow_up(asked)
}

// Replays the slip at this position in the ranking, in the first problem that's for it.
pub fn Survey.picture(self, at: Size) -> Picture {
  require at == 0 or at < @ranked.size

  if @ranked.is_empty() {
    marked = @problems[@problems.find_where(each => each.is_wrong()) else 0]
    return Lesson(marked.exercise).picture(none)
  }

  standing = @ranked[at]
  taught = Lesson(@problems[standing.in_favor[0]].exercise)
  taught.picture(taught.blamed().first_where(mistake => mistake.slip == standing.slip))
}
