// Acts out a column addition.
import ../addition
import ../carrying
import ../number { Number }
import ../problem { Answer }
import ../script { Beat, Script, Span, cell_at }
import ../slips { Slip }
import ./columns { Pencil, Placed }

// A longer column isn't read out term by term.
const most_terms_said = 8

fn sum_in_words(terms: [Text], total: Size) -> Text {
  if terms.size > most_terms_said { return "This column comes to {total}." }
  if terms.size <= 1 { "There's only {total} here." } else { "{terms.join(" + ")} = {total}." }
}

// Adds up numbers that are already on the paper. The carries go above the first, and the sum below
// the last.
pub fn add_up(edit paper: Script, addends: [Placed], sum: carrying.Line) {
  carry_y = addends[0].y - 1
  var pencil = Pencil { y: addends[addends.size - 1].y + 1 }, carried = 0
  for place, column in sum.columns {
    var terms = List<Text>(), focus = List<Span>()
    for addend in addends {
      digit = addend.digit(place) else continue
      terms.push("{digit}")
      focus.push(cell_at(place, addend.y).span())
    }

    if carried > 0 {
      terms.push("{carried} carried")
      focus.push(cell_at(place, carry_y).span())
    }

    caption = "{sum_in_words(terms, column.total)} {columns.what_is_written(column)}"
    paper.add(Beat { caption, focus, strokes: pencil.settle(column, cell_at(place + 1, carry_y)) })
    carried = column.carry
  }

  paper.conclude(Answer { number: sum.number }, pencil.span_of(sum.number))
}

pub fn narrate(typed: [Number], working: addition.Working, slip: Slip?) -> Script {
  addends = columns.stack(typed, slip)
  var paper = Script { beats: [columns.set_out(addends, :addition)] }
  add_up(edit paper, addends, working.sum)
  paper
}
