// Compares the report on a generated sheet with one that's tallied by hand, as the tutor used to.
import random
import ./helpers { Sample, every_attempt, n, question_of }
import ./problem { Answer }
import ./report
import ./slips { Mistake, Slip }

// A line of a sheet. The pupil's answer may be right, or that of any mistake.
data Line { sample: Sample, reply: Reply }
type Reply = blank | guess(u8) | attempt(u8)
type Page = List<Line> where 1 <= it.size <= 8

fn Line.exercise(self) -> Exercise {
  problem = @sample.problem()
  attempts = every_attempt(problem)
  pupil_answer: Answer? = match @reply {
    :blank => none
    :guess(number) => Answer { number: n("{number}") }
    :attempt(choice) => attempts[choice % attempts.size].worked.answer()
  }

  Exercise { problem, pupil_answer }
}

fn marked_alone(exercise: Exercise) -> Text {
  taught = Lesson(exercise)
  said = taught.summary()
  titles = taught.blamed().map(mistake => report.title(mistake))
  pupil = exercise.pupil_answer else return "{said[0]}: unanswered"
  if said[1] == "The pupil's answer is right." { return "{said[0]}: right" }
  "{said[0]}: wrote {pupil} ({if titles.is_empty() { "no slip fits" } else { titles.join("; ") }})"
}

data Tally { slip: Slip, pros: List<Text> = [], cons: List<Text> = [] }

fn Tally.new(slip: Slip, exercises: [Exercise]) -> Tally {
  var tally = Tally { slip }
  for at, exercise in exercises {
    question = question_of(exercise.problem)
    if Lesson(exercise).blamed().any(mistake => mistake.slip == slip) {
      tally.pros.push("{at + 1}")
    } else if exercise.pupil_answer is not none
        and slip.operations.has(question.operation)
        and question.answer_with(Mistake { slip }) is some(answer)
        and answer != question.exact() {
      tally.cons.push("{at + 1}")
    }
  }

  tally
}

fn ranked_by_hand(exercises: [Exercise]) -> List<Tally> {
  tallies = Slip.all.map(slip => Tally(slip, exercises))
  var ranked = List<Tally>()
  for pros in reverse 1..=exercises.size {
    for cons in 0..exercises.size {
      ranked.append(tallies.filter(tally => (tally.pros.size, tally.cons.size) == (pros, cons)))
    }
  }

  ranked
}

fn report_by_hand(exercises: [Exercise]) -> List<Text> {
  var lines = List<Text>()
  for at, exercise in exercises { lines.push("{at + 1}. {marked_alone(exercise)}") }

  counts =
    [": right", ": wrote", ": unanswered"].map(word => lines.count(line => line.contains(word)))
  lines.push("Right: {counts[0]}. Wrong: {counts[1]}. Unanswered: {counts[2]}.")
  for at, tally in ranked_by_hand(exercises) {
    if at == 0 { lines.push("Slips, best supported first:") }
    (pros, cons) =
      (tally.pros.join(", "), if tally.cons.is_empty() { "none" } else { tally.cons.join(", ") })
    lines.push(
      "{at + 1}. {tally.slip.label()} (for: {pros}; against: {cons}): {tally.slip.description}"
    )
  }

  lines
}

test "the report is what I'd get by running each problem alone, and tallying" (page: Page) {
  exercises = page.map(line => line.exercise())
  expect Survey(exercises).summary() == report_by_hand(exercises)
}

fn Survey.counts(self) -> List<(Slip, Int, Int)> {
  @ranked.map(standing => (standing.slip, standing.in_favor.size, standing.against.size))
}

test "shuffling a sheet changes neither the ranking nor the counts" (page: Page, seed: u64) {
  exercises = page.map(line => line.exercise())
  var shuffled = copy exercises, rng = random.new(seed)
  rng.shuffle(edit shuffled)
  expect Survey(shuffled).counts() == Survey(exercises).counts()
}
