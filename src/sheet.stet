// Reads a worksheet, which has a problem on each line.
import ./pasting { as_typed }
import ./problem { Exercise, Refusal }

// A line's number counts the lines that are skipped too.
pub type SheetError = bad_line(number: Int, reason: Refusal) | no_problems

pub fn SheetError.message(self) -> Text {
  match self {
    :bad_line(number, reason) => "line {number}: {reason.message}"
    :no_problems => "the sheet has no problems"
  }
}

fn is_skipped(line: Str) -> Bool {
  typed = as_typed(line)
  typed.is_blank() or typed.trim().starts_with("#")
}

pub fn parse(text: Str) -> List<Exercise> {
  spec kept = text.lines().filter(line => not is_skipped(line))
  claim if succeeds { result.size > 0 and result.size == kept.size }
  claim if succeeds {
    every at, line in kept { problem.parse(line) returns read and read == result[at] }
  }

  claim if fails SheetError.no_problems { kept.size == 0 }

  var exercises = List<Exercise>()
  lines = text.lines()
  for at, line in lines {
    invariant exercises.size == lines[..at].filter(each => not is_skipped(each)).size
    invariant every done, each in lines[..at].filter(each => not is_skipped(each)) {
      problem.parse(each) returns read and read == exercises[done]
    }

    if is_skipped(line) { continue }
    exercise = problem.parse(line) catch reason { fail SheetError.bad_line(at + 1, reason) }
    exercises.push(exercise)
  }

  if exercises.is_empty() { fail SheetError.no_problems }
  exercises
}
