// Finds a problem to ask next, when a sheet supports two slips equally.
import ./marking { Marked }
import ./number { Number }
import ./problem { Answer, Exercise, Operation, Problem }
import ./slips { Mistake, Slip }
import ./working

pub data Twins { first: Slip, second: Slip, operation: Operation }

// What a habit makes of the problem.
pub data Outcome { slip: Slip, answer: Answer }

pub data FollowUp { problem: Problem, first: Outcome, second: Outcome }

// Returns none if the habit gives no answer.
fn Outcome.of(slip: Slip, problem: Problem) -> Outcome? {
  Outcome { slip, answer: (try working.mistaken(problem, Mistake { slip })).answer() }
}

// On the sheet, this answer would be for its own slip and against the other.
fn Outcome.rules_out(self, other: Slip, problem: Problem) -> Bool {
  marked = Marked(Exercise { problem, pupil_answer: @answer })
  marked.is_for(@slip) and marked.is_against(other)
}

// Added to a sheet with either answer, the problem is for that slip and against the other.
pub spec fn FollowUp.tells_apart(self, twins: Twins) -> Bool {
  @first.slip == twins.first
    and @second.slip == twins.second
    and @first.settles(@problem, twins.second)
    and @second.settles(@problem, twins.first)
}

spec fn Outcome.settles(self, problem: Problem, other: Slip) -> Bool {
  problem.refusal() is none
    and working.mistaken(problem, Mistake { slip: @slip }) is some(made)
    and made.answer() == @answer
    and Marked(Exercise { problem, pupil_answer: @answer }).is_for(@slip)
    and Marked(Exercise { problem, pupil_answer: @answer }).is_against(other)
}

spec fn is_askable(problem: Problem, operation: Operation) -> Bool {
  problem.operation() == operation
    and problem.numbers().size == 2
    and every each in problem.numbers() { each.value() <= 9999 }
}

fn Twins.told_apart_by(self, problem: Problem) -> FollowUp? {
  claim if result is some(found) { found.problem == problem and found.tells_apart(self) }
  claim if result is none {
    every other: FollowUp {
      if other.problem == problem { not other.tells_apart(self) }
    }
  }

  if problem.refusal() is not none { return none }
  (first, second) = (try Outcome.of(@first, problem), try Outcome.of(@second, problem))

  // Twins mostly agree, which is much quicker to see than marking their answers.
  if first.answer == second.answer { return none }
  if not (first.rules_out(@second, problem) and second.rules_out(@first, problem)) { return none }
  FollowUp { problem, first, second }
}

spec fn is_made_of(problem: Problem, operation: Operation, a: Int, b: Int) -> Bool {
  problem.operation() == operation
    and problem.numbers()[..] is [top, bottom]
    and top.value() == a
    and bottom.value() == b
}

fn problem_of(operation: Operation, a: Size, b: Size) -> Problem {
  claim every other: Problem { is_made_of(other, operation, a, b) == (other == result) }

  (top, bottom) = (Number.from_written([a]), Number.from_written([b]))
  prove every other: Number {
    (other.value() == a) == (other == top) and (other.value() == b) == (other == bottom)
  } by {
    number.only_one_spelling(other, top)
    number.only_one_spelling(other, bottom)
  }

  match operation {
    :addition => :add([top, bottom])
    :subtraction => :subtract(top, bottom)
    :multiplication => :multiply(top, bottom)
    :division => :divide(top, bottom)
  }
}

// False only if the habit can't give a wrong answer. There are 100 million problems to try, and
// this saves working most of them for the slips that seldom have a chance.
fn has_chance(slip: Slip, a: Size, b: Size) -> Bool {
  match slip {
    // The ones or the tens have to borrow from a 0.
    :stops_at_zero | :zero_becomes_nine | :nines_for_free | :zeros_stay_ten | :skips_over_zero =>
      a % 100 < b % 10 or a % 1000 < b % 100
    :skips_zeros | :loses_leftovers => a >= 10 * b
    :drops_last_zero => b > 0 and a >= 10 * b and a / b % 10 == 0
    :each_digit_alone | :each_digit_no_remainder => b <= 9
    else => true
  }
}

fn Twins.attempt(self, asked: Set<Problem>, a: Size, b: Size) -> FollowUp? {
  claim if result is some(found) and a <= 9999 and b <= 9999 {
    found.tells_apart(self)
      and is_askable(found.problem, @operation)
      and not asked.has(found.problem)
  }

  claim if result is none { @rejects(asked, a, b) }

  if not (has_chance(@first, a, b) and has_chance(@second, a, b)) { return none }
  problem = problem_of(@operation, a, b)
  if asked.has(problem) { none } else { @told_apart_by(problem) }
}

// No problem of these two numbers will do, if `has_chance` is right about them.
spec fn Twins.rejects(self, asked: Set<Problem>, a: Size, b: Size) -> Bool {
  if has_chance(@first, a, b) and has_chance(@second, a, b) {
    every other: FollowUp {
      if is_made_of(other.problem, @operation, a, b) and not asked.has(other.problem) {
        not other.tells_apart(self)
      }
    }
  }
}

// Counting up would try thousands of alike problems in a row, and end at one such as 100 ÷ 1, which
// a pupil does in her head. This stride scatters them. It has no factor in common with 10, so it
// still reaches every one.
const stride = 61_803_399

// The step at which a search of four-digit numbers reaches this pair. The factor is the stride's
// inverse, modulo 100 million.
spec fn step_to(pair: Int) -> Int {
  claim if 0 <= pair < 100_000_000 {
    0 <= result < 100_000_000 and result * stride % 100_000_000 == pair
  }

  pair * 82_636_599 % 100_000_000
}

// Tries each pair of numbers below `limit`, which is a power of ten.
fn Twins.search(self, asked: Set<Problem>, limit: Size) -> FollowUp? {
  require limit <= 10_000
  claim if result is some(found) {
    found.tells_apart(self)
      and is_askable(found.problem, @operation)
      and not asked.has(found.problem)
  }

  claim if result is none and limit == 10_000 {
    every a in 0..10_000 {
      every b in 0..10_000 { @rejects(asked, a, b) }
    }
  }

  for step in 0..limit * limit {
    invariant if limit == 10_000 {
      every a in 0..10_000 {
        every b in 0..10_000 {
          if step_to(a * 10_000 + b) < step { @rejects(asked, a, b) }
        }
      }
    }

    pair = step * stride % (limit * limit)
    if @attempt(asked, pair / limit, pair % limit) is some(found) { return found }
  }

  none
}

// A problem that tells them apart and hasn't been asked. Its longer number is as short as it can
// be, and has at most four digits.
pub fn Twins.follow_up(self, asked: Set<Problem>) -> FollowUp? {
  claim if result is some(found) {
    found.tells_apart(self)
      and is_askable(found.problem, @operation)
      and not asked.has(found.problem)
  }

  claim if result is none {
    every a in 0..10_000 {
      every b in 0..10_000 { @rejects(asked, a, b) }
    }
  }

  @search(asked, 10) else @search(asked, 100) else @search(asked, 1000) else @search(asked, 10_000)
}
