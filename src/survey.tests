// Compares the report on a generated sheet with one that's tallied by hand, as the tutor used to.
import random
import ./helpers { Sample, every_attempt, n, question_of }
import ./number { Digit }
import ./problem as problems { Answer }
import ./report
import ./sheet
import ./sheet_report { summary }
import ./slips { Mistake, Slip }

// A line of a sheet. The pupil's answer may be right, or that of any mistake.
data Line { sample: Sample, reply: Reply }
type Reply = blank | guess(u8) | attempt(u8)
type Page = List<Line> where 1 <= it.size <= 8

fn Line.exercise(self) -> Exercise {
  problem = @sample.problem()
  attempts = every_attempt(problem)
  pupil_answer: Answer? = match @reply {
    :blank => none
    :guess(number) => Answer { number: n("{number}") }
    :attempt(choice) => attempts[choice % attempts.size].worked.answer()
  }

  Exercise { problem, pupil_answer }
}

fn marked_alone(exercise: Exercise) -> Text {
  taught = Lesson(exercise)
  said = taught.summary()
  titles = taught.blamed().map(mistake => report.title(mistake))
  pupil = exercise.pupil_answer else return "{said[0]}: unanswered"
  if said[1] == "The pupil's answer is right." { return "{said[0]}: right" }
  "{said[0]}: wrote {pupil} ({if titles.is_empty() { "no slip fits" } else { titles.join("; ") }})"
}

data Tally { slip: Slip, pros: List<Int> = [], cons: List<Int> = [] }

fn Tally.new(slip: Slip, exercises: [Exercise]) -> Tally {
  var tally = Tally { slip }
  for at, exercise in exercises {
    question = question_of(exercise.problem)
    if Lesson(exercise).blamed().any(mistake => mistake.slip == slip) {
      tally.pros.push(at + 1)
    } else if exercise.pupil_answer is not none
        and slip.operations.has(question.operation)
        and question.answer_with(Mistake { slip }) is some(answer)
        and answer != question.exact() {
      tally.cons.push(at + 1)
    }
  }

  tally
}

fn ranked_by_hand(exercises: [Exercise]) -> List<Tally> {
  tallies = Slip.all.map(slip => Tally(slip, exercises))
  var ranked = List<Tally>()
  for pros in reverse 1..=exercises.size {
    for cons in 0..exercises.size {
      ranked.append(tallies.filter(tally => (tally.pros.size, tally.cons.size) == (pros, cons)))
    }
  }

  ranked
}

fn with_commas(numbers: [Int], names: [Text]) -> Text {
  if numbers.is_empty() { "none" } else { numbers.map(number => names[number - 1]).join(", ") }
}

fn report_by_hand(exercises: [Exercise], names: [Text]) -> List<Text> {
  var lines = List<Text>()
  for at, exercise in exercises { lines.push("{names[at]}. {marked_alone(exercise)}") }

  counts =
    [": right", ": wrote", ": unanswered"].map(word => lines.count(line => line.contains(word)))
  lines.push("Right: {counts[0]}. Wrong: {counts[1]}. Unanswered: {counts[2]}.")
  for at, tally in ranked_by_hand(exercises) {
    if at == 0 { lines.push("Slips, best supported first:") }
    (pros, cons) = (with_commas(tally.pros, names), with_commas(tally.cons, names))
    lines.push(
      "{at + 1}. {tally.slip.printed_name()} (for: {pros}; against: {cons}): {tally.slip.description}"
    )
  }

  lines
}

test "the report is what I'd get by running each problem alone, and tallying" (page: Page) {
  exercises = page.map(line => line.exercise())
  names = List<Text>.filled_by(page.size, at => "{at + 1}")
  (said, expected) = (summary(Survey(exercises), names), report_by_hand(exercises, names))
  expect said.first_items(expected.size) == expected

  ranked = ranked_by_hand(exercises)
  twins =
    ranked.filter(tally => tally.pros == ranked[0].pros and tally.cons.size == ranked[0].cons.size)
  expect said.size == expected.size + if twins.size > 1 { 1 } else { 0 }
  if twins.size > 1 {
    check_follow_up(said[expected.size], twins[0], twins[1], exercises)
  }
}

// Does as the line says, and adds each of its answers to the sheet in turn.
fn check_follow_up(line: Str, first: Tally, second: Tally, exercises: [Exercise]) {
  [asked, one, other] = line.trim_prefix("To tell them apart, ask ")
      .replace(": {first.slip.printed_name()} gives ", "|")
      .replace(", and {second.slip.printed_name()} gives ", "|")
      .split('|')
      .map(part => Text(part))[..]
    else panic("it names the wrong slips: {line}")
  problem = problems.parse(asked).problem
  expect problem.numbers().map(number => number.width() <= 4) == [true, true]
  expect problem.operation() == exercises[first.pros[0] - 1].problem.operation()
  expect exercises.all(exercise => exercise.problem != problem)

  for (answer, fits, ruled_out) in [
    (one[..], first, second),
    (other.trim_suffix("."), second, first),
  ] {
    expect question_of(problem).answer_with(Mistake { slip: fits.slip }) == answer
    longer = exercises + [problems.parse("{asked} = {answer}")]
    expect Tally(fits.slip, longer).pros == fits.pros + [longer.size]
    expect Tally(ruled_out.slip, longer).cons == ruled_out.cons + [longer.size]
  }
}

fn Survey.counts(self) -> List<(Slip, Int, Int)> {
  @ranked.map(standing => (standing.slip, standing.in_favor.size, standing.against.size))
}

test "shuffling a sheet changes neither the ranking nor the counts" (page: Page, seed: u64) {
  exercises = page.map(line => line.exercise())
  var shuffled = copy exercises, rng = random.new(seed)
  rng.shuffle(edit shuffled)
  expect Survey(shuffled).counts() == Survey(exercises).counts()
}

fn last_line(page: Str) -> Text {
  read = sheet.parse(page)
  summary(Survey(read.exercises), read.names).last() else panic("no report")
}

test "a twin is told from the first slip by a problem that isn't on the sheet" {
  expect last_line("503 - 278 = 325")
    == "To tell them apart, ask 7008 − 729: zero-becomes-nine gives 6379, and nines-for-free gives 7279."

  next = last_line("7,008 - 0729\n503 - 278 = 325")
  expect next.starts_with("To tell them apart, ask ") and not next.contains("7008 − 729")
}

// The slips that the last line tells apart.
fn twins_in(page: Str) -> List<Text> {
  words = last_line(page).words().map(word => Text(word))
  words.filter(word => words.join(" ").contains(" {word} gives "))
}

test "of several twins, the highest ranked is the one" {
  expect twins_in("7 / 3 = 2") == ["ignores-remainders", "each-digit-no-remainder"]
}

test "a twin needn't be ranked second, or have the same problems against it" {
  expect twins_in("52 - 17 = 45\n52 - 17 = 40") == ["smaller-from-larger", "forgets-to-reduce"]
  expect twins_in("75 / 3 = 21 r 2\n156 / 12 = 13\n120 / 3 = 40")
    == ["loses-leftovers", "each-digit-alone"]
}

test "other problems for a slip, or more against it, make it no twin" {
  expect twins_in("45 x 26 = 360\n4239 / 7 = 604 r 11") == []
  expect twins_in("75 / 3 = 21 r 2\n156 / 12 = 13") == []
}

test "only a twin of the first slip counts" {
  expect twins_in("58 + 67 = 1115\n156 / 3 = 12") == []
}

// Labels are short, so that they often repeat, or match another line's number.
data Label {
  digits: List<Digit>,
  letter: Letter?,
  has_bracket: Bool,
  before: Spaces,
  after: Spaces,
} where digits.size <= 2 and (digits.size > 0 or letter is not none)

type Letter = Int where 0 <= it < 52

table Spaces | typed: Str {
  no_space   | ""
  plain      | " "
  pasted     | "\u{a0}\t\u{202f}"
}

fn Label.name(self) -> Text {
  alphabet = "abcdefghijklmnopqrstuvwxyzABCDEFGHIJKLMNOPQRSTUVWXYZ"
  @digits.map(digit => "{digit}").join("")
    + if @letter is some(at) { alphabet[at..at + 1] } else { "" }
}

fn Label.typed(self) -> Text {
  "{@before.typed}{@name()}{if @has_bracket { ")" } else { "." }}{@after.typed}"
}

fn Label.could_be_decimal(self) -> Bool {
  @letter is none and not @has_bracket and @after is :no_space
}

fn typed_line(exercise: Exercise) -> Text {
  pupil = exercise.pupil_answer else return "{exercise.problem}"
  "{exercise.problem} = {pupil}"
}

type LabeledPage = List<(Label?, Line)> where 1 <= it.size <= 8

test "labels change only the names in the report" (page: LabeledPage) {
  var plain = "", labeled = "", names = List<Text>()
  for at, (label, line) in page {
    typed = typed_line(line.exercise())
    plain.add("{typed}\n")
    labeled.add("{label?.typed() else ""}{typed}\n")
    names.push(label?.name() else "{at + 1}")
  }

  if page.find_where(((label, _)) => label?.could_be_decimal() else false) is some(at) {
    refusal: sheet.SheetError? = {
      _ = sheet.parse(labeled)
      none
    } catch e {
      e
    }

    expect refusal == :bad_line(at + 1, :could_be_decimal)
    return
  }

  (with_labels, without) = (sheet.parse(labeled), sheet.parse(plain))
  expect with_labels.exercises == without.exercises

  surveyed = Survey(with_labels.exercises)
  expected = report_by_hand(without.exercises, names)
  follow_up = summary(surveyed, without.names)[expected.size..]
  expect summary(surveyed, with_labels.names) == expected + follow_up
}
