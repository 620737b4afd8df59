// Reads a worksheet, which has a problem on each line, perhaps after a label.
import ./comments { Doubt }
import ./labels { CouldBeDecimal }
import ./pasting { as_typed }
import ./problem { Exercise, Refusal }

// Why a line is bad.
pub type Fault = bad_problem(Refusal) | could_be_decimal | bad_comment(Doubt)

fn Fault.message(self) -> Text {
  match self {
    :bad_problem(refusal) => refusal.message
    :could_be_decimal => "{Refusal.bad_number.message}. If the line begins with a label, put a space after its full stop"
    :bad_comment(doubt) => doubt.message
  }
}

// A line's number counts the lines that are skipped too.
pub type SheetError = bad_line(number: Int, fault: Fault) | no_problems

pub fn SheetError.message(self) -> Text {
  match self {
    :bad_line(number, fault) => "line {number}: {fault.message()}"
    :no_problems => "the sheet has no problems"
  }
}

// The report calls each exercise by the name at the same position. Names are kept apart, so that
// marking, ranking and drawing never see them.
pub data Sheet { names: List<Text>, exercises: List<Exercise> }

data Entry { label: Text?, exercise: Exercise }

fn parse_entry(line: Str) -> Entry {
  claim if succeeds {
    labels.split(line) returns found
      and result.label == found?.label
      and problem.parse(found?.rest else line) returns alone
      and result.exercise == alone
  }

  // A line that's a problem by itself is read as it was before there were labels.
  claim if problem.parse(line) returns alone {
    succeeds and result == Entry { label: none, exercise: alone }
  }

  proof labels.problem_has_no_label(line)
  labeled = labels.split(line) else return Entry { label: none, exercise: problem.parse(line) }
  Entry { label: labeled.label, exercise: problem.parse(labeled.rest) }
}

fn is_blank(line: Str) -> Bool { as_typed(line).is_blank() }

spec fn is_skipped(line: Str) -> Bool { comments.find(line) is not none or is_blank(line) }

spec fn may_hide_a_problem(line: Str) -> Bool {
  comments.find(line) is some(comment) and comments.doubt(comment) is not none
}

// Returns none if the line is skipped, and fails if it's bad.
fn parse_line(line: Str) -> Entry? {
  claim if is_skipped(line) {
    fails == may_hide_a_problem(line) and if succeeds { result is none }
  } else {
    if parse_entry(line) returns read { succeeds and result == read } else { fails }
  }

  if comments.find(line) is some(comment) {
    if comments.doubt(comment) is some(doubt) { fail Fault.bad_comment(doubt) }
    return none
  }

  if is_blank(line) { return none }
  parse_entry(line) catch e {
    match e {
      Refusal(refusal) => fail Fault.bad_problem(refusal)
      CouldBeDecimal(_) => fail Fault.could_be_decimal
    }
  }
}

pub fn parse(text: Str) -> Sheet {
  spec kept = text.lines().filter(line => not is_skipped(line))
  claim if succeeds {
    kept.size > 0 and result.exercises.size == kept.size and result.names.size == kept.size
  }

  claim if succeeds {
    every at, line in kept {
      parse_entry(line) returns read
        and result.exercises[at] == read.exercise
        and result.names[at] == (read.label else "{at + 1}")
    }
  }

  spec hides_nothing = every line in text.lines() { not may_hide_a_problem(line) }

  claim if succeeds { hides_nothing }
  claim if kept.size > 0
      and hides_nothing
      and (every line in kept { parse_entry(line) returns _ }) {
    succeeds
  }

  claim if fails SheetError.no_problems { kept.size == 0 }

  var names = List<Text>(), exercises = List<Exercise>()
  lines = text.lines()
  for at, line in lines {
    invariant exercises.size == lines[..at].filter(each => not is_skipped(each)).size
    invariant names.size == exercises.size
    invariant every done, each in lines[..at].filter(each => not is_skipped(each)) {
      parse_entry(each) returns read
        and exercises[done] == read.exercise
        and names[done] == (read.label else "{done + 1}")
    }

    invariant every each in lines[..at] { not may_hide_a_problem(each) }

    entry = parse_line(line) catch fault { fail SheetError.bad_line(at + 1, fault) }
    Entry { label, exercise } = take entry else continue
    names.push(label else "{exercises.size + 1}")
    exercises.push(exercise)
  }

  if exercises.is_empty() { fail SheetError.no_problems }
  Sheet { names, exercises }
}
