// Acts out a column subtraction.
import ../number { Number }
import ../problem { Answer }
import ../script { Beat, Cell, Script, Stroke, cell_at, write }
import ../slips { Slip }
import ../subtraction { Borrow, Change, Column }
import ./columns { Pencil }

const units = ["one", "ten", "hundred", "thousand"]

// The top number. Each time that a digit is rewritten, the new one goes a square higher.
type TopRow { rewrites: List<Size> }

fn TopRow.cell(self, place: Size) -> Cell { cell_at(place, -@rewrites[place]) }

fn TopRow.rewrite(edit self, change: Change) -> List<Stroke> {
  if change.after == change.before { return [] }
  crossed = Stroke.cross_out(@cell(change.place), is_small: @rewrites[change.place] > 0)
  @rewrites[change.place] += 1
  [crossed, write(@cell(change.place), "{change.after}", :borrow)]
}

fn borrow_in_words(borrow: Borrow) -> Text {
  Borrow { lender, receiver } = borrow
  action = match (units.get(lender.place), units.get(receiver.place)) {
    _ if lender.before == 0 => "Borrow from the 0"
    (some(large), some(small)) => "Break a {large} into ten {small}s"
    else => "Break one from the left into ten"
  }

  fate = if lender.after == lender.before { "stays as it is" } else { "becomes {lender.after}" }
  "{action}: {lender.before} {fate}, and {receiver.before} becomes {receiver.after}."
}

fn act_borrow(edit top: TopRow, borrow: Borrow, reason: Str) -> Beat {
  from = top.cell(borrow.lender.place)
  focus = [from.span(), top.cell(borrow.receiver.place).span()]
  lent = top.rewrite(borrow.lender)
  received = top.rewrite(borrow.receiver)
  breaking = Stroke.break_ten(from, to: top.cell(borrow.receiver.place))
  Beat {
    caption: "{reason}{borrow_in_words(borrow)}",
    focus,
    strokes: lent + [breaking] + received,
  }
}

fn difference_in_words(column: Column) -> Text {
  Column { top, bottom, written, .. } = column
  if top >= bottom { return "{top} − {bottom} = {written}." }
  if written == bottom - top {
    "Turn it around: {bottom} − {top} = {written}."
  } else {
    "{top} − {bottom} can't be done, so write {written}."
  }
}

pub fn narrate(typed: [Number], working: subtraction.Working, slip: Slip?) -> Script {
  numbers = columns.stack(typed, slip)
  var paper = Script { beats: [columns.set_out(numbers, :subtraction)] }
  var top = TopRow { rewrites: List.filled(working.columns.size, 0) }, pencil = Pencil { y: 2 }
  for place, column in working.columns {
    for at, borrow in column.borrows {
      had = column.borrows[column.borrows.size - 1].receiver.before
      reason = if at == 0 { "{had} is less than {column.bottom}. " } else { "" }
      paper.add(act_borrow(edit top, borrow, reason))
    }

    focus = [top.cell(place).span(), cell_at(place, 1).span()]
    caption = if numbers[1].digit(place) is none {
      "There's nothing to take from {column.top}."
    } else {
      difference_in_words(column)
    }

    paper.add(Beat { caption, focus, strokes: pencil.write(column.written) })
  }

  paper.conclude(Answer { number: working.difference }, pencil.span_of(working.difference))
  paper
}
