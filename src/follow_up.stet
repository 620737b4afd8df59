// Finds a problem to ask next, when a sheet supports two slips equally.
import ./marking { Marked }
import ./number { Number }
import ./problem { Answer, Exercise, Operation, Problem }
import ./slips { Mistake, Slip }
import ./working

pub data Twins { first: Slip, second: Slip, operation: Operation }

// What a habit makes of the problem.
pub data Outcome { slip: Slip, answer: Answer }

pub data FollowUp { problem: Problem, first: Outcome, second: Outcome }

pub fn FollowUp.summary(self) -> Text {
  "To tell them apart, ask {@problem}: {@first.summary()}, and {@second.summary()}."
}

fn Outcome.summary(self) -> Text { "{@slip.label()} gives {@answer}" }

// Returns none if the habit gives no answer.
fn Outcome.of(slip: Slip, problem: Problem) -> Outcome? {
  Outcome { slip, answer: (try working.mistaken(problem, Mistake { slip })).answer() }
}

// On the sheet, this answer would be for its own slip and against the other.
fn Outcome.rules_out(self, other: Slip, problem: Problem) -> Bool {
  marked = Marked(Exercise { problem, pupil_answer: @answer })
  marked.is_for(@slip) and marked.is_against(other)
}

fn Twins.told_apart_by(self, problem: Problem) -> FollowUp? {
  if problem.refusal() is not none { return none }
  (first, second) = (try Outcome.of(@first, problem), try Outcome.of(@second, problem))

  // Twins mostly agree, which is much quicker to see than marking their answers.
  if first.answer == second.answer { return none }
  if not (first.rules_out(@second, problem) and second.rules_out(@first, problem)) { return none }
  FollowUp { problem, first, second }
}

fn problem_of(operation: Operation, a: Size, b: Size) -> Problem {
  (top, bottom) = (Number.from_written([a]), Number.from_written([b]))
  match operation {
    :addition => :add([top, bottom])
    :subtraction => :subtract(top, bottom)
    :multiplication => :multiply(top, bottom)
    :division => :divide(top, bottom)
  }
}

// False only if the habit can't give a wrong answer. There are 100 million problems to try, and
// this saves working most of them for the slips that seldom have a chance.
fn has_chance(slip: Slip, a: Size, b: Size) -> Bool {
  match slip {
    // The ones or the tens have to borrow from a 0.
    :stops_at_zero | :zero_becomes_nine | :nines_for_free | :zeros_stay_ten | :skips_over_zero =>
      a % 100 < b % 10 or a % 1000 < b % 100
    :skips_zeros | :loses_leftovers => a >= 10 * b
    :drops_last_zero => b > 0 and a >= 10 * b and a / b % 10 == 0
    :each_digit_alone | :each_digit_no_remainder => b <= 9
    else => true
  }
}

// Counting up would try thousands of alike problems in a row, and end at one such as 100 ÷ 1, which
// a pupil does in her head. This stride scatters them. It has no factor in common with 10, so it
// still reaches every one.
const stride = 61_803_399

// Tries each pair of numbers below `limit`, which is a power of ten.
fn Twins.search(self, asked: Set<Problem>, limit: Size) -> FollowUp? {
  for step in 0..limit * limit {
    pair = step * stride % (limit * limit)
    (a, b) = (pair / limit, pair % limit)
    if not (has_chance(@first, a, b) and has_chance(@second, a, b)) { continue }
    problem = problem_of(@operation, a, b)
    if not asked.has(problem) and @told_apart_by(problem) is some(found) { return found }
  }

  none
}

// A problem that tells them apart and hasn't been asked. Its longer number is as short as it can
// be, and has at most four digits.
pub fn Twins.follow_up(self, asked: Set<Problem>) -> FollowUp? {
  @search(asked, 10) else @search(asked, 100) else @search(asked, 1000) else @search(asked, 10_000)
}
