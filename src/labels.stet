// A line of a sheet may begin with the page's own name for its question, such as "9b." or "7)".
import ./pasting { as_typed }
import ./problem

const digits = ascii_set("0123456789")
const punctuation = ascii_set(".)")

// `rest` is what follows its punctuation and any spaces.
pub data Labeled { label: Text, rest: Text }

// Nothing says whether "2.5 x 4" is question 2 or begins with a decimal, and a wrong guess would
// mark the pupil on a problem that she wasn't set.
pub data CouldBeDecimal {}

// The text begins with a label of this size, and then its punctuation.
spec fn has_label(text: [u8], size: Int) -> Bool {
  0 < size < text.size
    and (every byte in text[..size - 1] { byte is '0'..='9' })
    and text[size - 1] is '0'..='9' | 'a'..='z' | 'A'..='Z'
    and text[size] is '.' | ')'
}

spec fn is_decimal_point(text: [u8], at: Int) -> Bool {
  0 < at < text.size - 1
    and (every byte in text[..at] { byte is '0'..='9' })
    and text[at] == '.'
    and text[at + 1] is '0'..='9'
}

fn is_label(text: Str) -> Bool {
  match text.bytes[text.skip(0, digits)..] {
    [] => not text.is_empty()
    [last] => last.is_letter()
    else => false
  }
}

// Returns none if the line has no label.
pub fn split(line: Str) -> Labeled? {
  spec text = as_typed(line).trim_start().bytes
  claim fails == any point in 0..text.size { is_decimal_point(text, point) }
  claim if succeeds and result is some(found) {
    has_label(text, found.label.size)
      and found.label == text[..found.label.size]
      and found.rest == text[found.label.size + 1..].trim_start()
  }

  claim if succeeds and result is none {
    every size in 0..text.size { not has_label(text, size) }
  }

  typed = as_typed(line).trim_start()
  at = try typed.bytes.find_in(punctuation)
  (label, rest) = (typed[..at], typed[at + 1..])
  if not is_label(label) { return none }
  if typed[at - 1].is_digit() and typed[at] == '.' and rest.get(0) is some('0'..='9') {
    fail CouldBeDecimal {}
  }

  Labeled { label, rest: rest.trim_start() }
}

// Labels take over no line that's a problem by itself.
pub proof fn problem_has_no_label(line: Str) {
  claim if problem.parse(line) returns _ { split(line) returns found and found is none }

  problem.question_has_no(line, '.')
  problem.question_has_no(line, ')')
}
