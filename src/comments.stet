// A comment is skipped, unless there's reason to think that a problem would be skipped with it.
import ./pasting { as_typed }

pub table Doubt | message: Str {
  numbered      | "# can't number a question. Write 2. for a label, or put a space after # for a comment"
  runs_on       | "the comment goes on after an unusual line break, which could hide a problem. Replace that break with an ordinary one"
}

// An editor may start a new line at these, though a sheet's lines end only at a line feed.
fn is_break(char: Char) -> Bool {
  char is '\u{b}'..='\u{d}' | '\u{85}' | '\u{2028}' | '\u{2029}'
}

spec fn has_text_after_a_break(chars: [Char]) -> Bool {
  any at in 0..chars.size {
    Int(chars[at]) is 0x0b | 0x0c | 0x0d | 0x85 | 0x2028 | 0x2029
      and any later in at + 1..chars.size { not chars[later].is_space() }
  }
}

// What follows the #, or none if the line isn't a comment.
pub fn find(line: Str) -> Str? {
  claim if result is some(comment) { line.cut('#').1 == comment }

  (indent, after_hash) = line.cut('#')
  comment = try after_hash
  if as_typed(indent).trim().is_empty() { comment } else { none }
}

pub fn doubt(comment: Str) -> Doubt? {
  claim if comment.get(0) is some('0'..='9') {
    result is some(:numbered)
  } else if has_text_after_a_break(comment.char_list()) {
    result is some(:runs_on)
  } else {
    result is none
  }

  if comment.get(0) is some('0'..='9') { return :numbered }

  // The breaks count as spaces too.
  chars = comment.char_list()
  first_break = try chars.find_where(char => is_break(char))
  if chars[first_break + 1..].all(char => char.is_space()) { none } else { :runs_on }
}
