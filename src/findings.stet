// Lets the command treat one problem and a whole sheet alike.
import ./lesson { Lesson }
import ./picture { Picture }
import ./problem { Exercise }
import ./sheet { Sheet }
import ./sheet_report
import ./survey { Survey }

pub type Input = problem(Exercise) | sheet(Sheet)

pub type Findings = problem(Lesson) | sheet(Survey, names: List<Text>)

pub spec fn Findings.are_about(self, input: Input) -> Bool {
  match (self, input) {
    (:problem(taught), :problem(exercise)) => taught.exercise == exercise
    (:sheet(surveyed, names), :sheet(page)) =>
      surveyed.problems.map(marked => marked.exercise) == page.exercises and names == page.names
    else => false
  }
}

pub fn Findings.new(take input: Input) -> Findings {
  claim result.are_about(old input)

  match take input {
    :problem(exercise) => :problem(Lesson(exercise))
    :sheet(Sheet { names, exercises }) => :sheet(Survey(exercises), names)
  }
}

pub fn Findings.summary(self) -> List<Text> {
  claim match self {
    :problem(taught) => result == taught.summary()
    :sheet(surveyed, names) => result == sheet_report.summary(surveyed, names)
  }

  match self {
    :problem(taught) => taught.summary()
    :sheet(surveyed, names) => sheet_report.summary(surveyed, names)
  }
}

// Why the slip with this number in the list can't be replayed, or none if it can.
pub fn Findings.replay_refusal(self, rank: Int) -> Text? {
  (listed, reason) = match self {
    :problem(taught) => (taught.blamed().size, "the answer fits")
    :sheet(surveyed, _) => (surveyed.ranked.size, "the sheet ranks")
  }

  if rank <= listed { return none }
  "there's no slip {rank} to replay, as {reason} {listed.with_noun("slip", "slips")}"
}

// Replays the slip with this number in the list, if any slip is listed.
pub fn Findings.picture(self, rank: Int) -> Picture {
  claim if self is :problem(taught) { result == taught.picture(taught.blamed().get(rank - 1)) }

  match self {
    :problem(taught) => taught.picture(taught.blamed().get(rank - 1))
    :sheet(surveyed, _) => surveyed.picture(rank - 1)
  }
}
