// A line of a sheet may begin with the page's own name for its question, such as "9b." or "7)".
import ./pasting { as_typed }

const digits = ascii_set("0123456789")
const marks = ascii_set(".)")

// `rest` is what follows the mark and any spaces.
pub data Labeled { label: Text, rest: Text }

// Nothing says whether "2.5 x 4" is question 2 or begins with a decimal, and a wrong guess would
// mark the pupil on a problem that she wasn't set.
pub data CouldBeDecimal {}

fn is_label(text: Str) -> Bool {
  match text.bytes[text.skip(0, digits)..] {
    [] => not text.is_empty()
    [last] => last.is_letter()
    else => false
  }
}

// Returns none if the line has no label.
pub fn split(line: Str) -> Labeled? {
  typed = as_typed(line).trim_start()
  at = try typed.bytes.find_in(marks)
  (label, rest) = (typed[..at], typed[at + 1..])
  if not is_label(label) { return none }
  if typed[at - 1].is_digit() and typed[at] == '.' and rest.get(0) is some('0'..='9') {
    fail CouldBeDecimal {}
  }

  Labeled { label, rest: rest.trim_start() }
}
