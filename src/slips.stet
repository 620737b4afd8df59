// The catalog of slips. Each written method knows how to make the ones that belong to it.
import ./problem { Operation }

pub table Slip        | operations: [Operation] | description: Str {
  forgets_carries     | [:addition]             | "Writes each column's last digit, but never carries."
  drops_last_carry    | [:addition]             | "Writes only one digit of the last column's total."
  writes_whole_totals | [:addition]             | "Writes each column's whole total instead of carrying."
  carries_wrong_digit | [:addition]             | "Writes the tens digit and carries the ones digit."
  lines_up_left       | [:addition]             | "Lines the numbers up on the left instead of the right."
}

// The name that's printed and typed.
pub fn Slip.label(self) -> Text { @name.replace("_", "-") }
