// Finds a problem to ask next, when a sheet supports two slips equally.
import ./marking { Marked }
import ./number { Number }
import ./problem { Answer, Exercise, Operation, Problem }
import ./slips { Mistake, Slip }
import ./working

const most_digits = 4

pub data Twins { first: Slip, second: Slip, operation: Operation }

// What a habit makes of the problem.
pub data Outcome { slip: Slip, answer: Answer }

pub data FollowUp { problem: Problem, first: Outcome, second: Outcome }

pub fn FollowUp.summary(self) -> Text {
  "To tell them apart, ask {@problem}: {@first.summary()}, and {@second.summary()}."
}

fn Outcome.summary(self) -> Text { "{@slip.label()} gives {@answer}" }

// Returns none if the habit gives no answer.
fn Outcome.of(slip: Slip, problem: Problem) -> Outcome? {
  Outcome { slip, answer: (try working.mistaken(problem, Mistake { slip })).answer() }
}

// On the sheet, this answer would be for its own slip and against the other.
fn Outcome.rules_out(self, other: Slip, problem: Problem) -> Bool {
  marked = Marked(Exercise { problem, pupil_answer: @answer })
  marked.is_for(@slip) and marked.is_against(other)
}

fn Twins.told_apart_by(self, problem: Problem) -> FollowUp? {
  if problem.refusal() is not none { return none }
  (first, second) = (try Outcome.of(@first, problem), try Outcome.of(@second, problem))

  // Twins mostly agree, which is much quicker to see than marking their answers.
  if first.answer == second.answer { return none }
  if not (first.rules_out(@second, problem) and second.rules_out(@first, problem)) { return none }
  FollowUp { problem, first, second }
}

fn problem_of(operation: Operation, a: Size, b: Size) -> Problem {
  (top, bottom) = (Number.from_written([a]), Number.from_written([b]))
  match operation {
    :addition => :add([top, bottom])
    :subtraction => :subtract(top, bottom)
    :multiplication => :multiply(top, bottom)
    :division => :divide(top, bottom)
  }
}

// The smallest number that has more than this many digits.
const wider_than: [Size] = [0, 10, 100, 1000, 10_000]

// Large numbers come first, since a pupil might do 100 ÷ 1 or 1000 − 1 in her head.
fn Twins.search(self, asked: Set<Problem>, top_width: Size, bottom_width: Size) -> FollowUp? {
  for a in reverse wider_than[top_width - 1]..wider_than[top_width] {
    for b in reverse wider_than[bottom_width - 1]..wider_than[bottom_width] {
      problem = problem_of(@operation, a, b)
      if not asked.has(problem) and @told_apart_by(problem) is some(found) { return found }
    }
  }

  none
}

// Of the problems that tell them apart and haven't been asked, one with the fewest digits.
pub fn Twins.follow_up(self, asked: Set<Problem>) -> FollowUp? {
  for digits in 2..2 * most_digits + 1 {
    for bottom_width in max(1, digits - most_digits)..min(digits, most_digits + 1) {
      if @search(asked, digits - bottom_width, bottom_width) is some(found) { return found }
    }
  }

  none
}
