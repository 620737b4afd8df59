// Reads a worksheet, which has a problem on each line, perhaps after a label.
import ./comments { Doubt }
import ./labels { CouldBeDecimal }
import ./pasting { as_typed }
import ./problem { Exercise, Refusal }

// A line's number counts the lines that are skipped too.
pub type SheetError =
  | bad_line(number: Int, reason: Refusal)
  | could_be_decimal(number: Int)
  | bad_comment(number: Int, doubt: Doubt)
  | no_problems

pub fn SheetError.message(self) -> Text {
  match self {
    :bad_line(number, reason) => "line {number}: {reason.message}"
    :could_be_decimal(number) => "line {number}: {Refusal.bad_number.message}. If the line begins with a label, put a space after its full stop"
    :bad_comment(number, doubt) => "line {number}: {doubt.message}"
    :no_problems => "the sheet has no problems"
  }
}

fn is_skipped(line: Str) -> Bool {
  typed = as_typed(line)
  typed.is_blank() or typed.trim().starts_with("#")
}

// The report calls each exercise by the name at the same position. Names are kept apart, so that
// marking, ranking and drawing never see them.
pub data Sheet { names: List<Text>, exercises: List<Exercise> }

data Entry { label: Text?, exercise: Exercise }

fn parse_line(line: Str) -> Entry {
  claim if succeeds {
    labels.split(line) returns found
      and result.label == found?.label
      and problem.parse(found?.rest else line) returns alone
      and result.exercise == alone
  }

  // A line that's a problem by itself is read as it was before there were labels.
  claim if problem.parse(line) returns alone {
    succeeds and result == Entry { label: none, exercise: alone }
  }

  proof labels.problem_has_no_label(line)
  labeled = labels.split(line) else return Entry { label: none, exercise: problem.parse(line) }
  Entry { label: labeled.label, exercise: problem.parse(labeled.rest) }
}

pub fn parse(text: Str) -> Sheet {
  spec kept = text.lines().filter(line => not is_skipped(line))
  claim if succeeds {
    kept.size > 0 and result.exercises.size == kept.size and result.names.size == kept.size
  }

  claim if succeeds {
    every at, line in kept {
      parse_line(line) returns read
        and result.exercises[at] == read.exercise
        and result.names[at] == (read.label else "{at + 1}")
    }
  }

  spec hides_nothing = every line in text.lines() {
    if is_skipped(line) { comments.doubt(line) is none }
  }

  claim if succeeds { hides_nothing }
  claim if kept.size > 0 and hides_nothing and (every line in kept { parse_line(line) returns _ }) {
    succeeds
  }

  claim if fails SheetError.no_problems { kept.size == 0 }

  var names = List<Text>(), exercises = List<Exercise>()
  lines = text.lines()
  for at, line in lines {
    invariant exercises.size == lines[..at].filter(each => not is_skipped(each)).size
    invariant names.size == exercises.size
    invariant every done, each in lines[..at].filter(each => not is_skipped(each)) {
      parse_line(each) returns read
        and exercises[done] == read.exercise
        and names[done] == (read.label else "{done + 1}")
    }

    invariant every each in lines[..at] {
      if is_skipped(each) { comments.doubt(each) is none }
    }

    if is_skipped(line) {
      if comments.doubt(line) is some(doubt) { fail SheetError.bad_comment(at + 1, doubt) }
      continue
    }

    Entry { label, exercise } = parse_line(line) catch e {
      match e {
        Refusal(reason) => fail SheetError.bad_line(at + 1, reason)
        CouldBeDecimal(_) => fail SheetError.could_be_decimal(at + 1)
      }
    }

    names.push(label else "{exercises.size + 1}")
    exercises.push(exercise)
  }

  if exercises.is_empty() { fail SheetError.no_problems }
  Sheet { names, exercises }
}
