// Acts out a long division. The dividend starts at x = 0, with the quotient in the row above it.
import ../division { Step, Working }
import ../number { Number }
import ../problem { Answer }
import ../script { Beat, Cell, Figure, Script, Span, Stroke, span_of, write, write_number }
import ../slips { Slip }

const divisor_ones = Cell { x: -1, y: 0 }
const quotient_y = -1

fn set_out(working: Working) -> Beat {
  last = Cell { x: working.dividend.width() - 1, y: 0 }
  strokes = write_number(working.divisor, divisor_ones, :printed)
    + [Stroke.bracket(span_of(working.dividend, last))]
    + write_number(working.dividend, last, :printed)
  Beat { caption: "Set out the division, with {working.dividend} under the bar.", strokes }
}

// Begins a beat by crossing out what the step before left over, which ends at `ones`.
fn forget(edit beat: Beat, leftover: Number, ones: Cell) {
  var crossings = List<Stroke>()
  for place in reverse 0..leftover.width() {
    crossings.push(:cross_out(Cell { ..ones, x: ones.x - place }, is_small: false))
  }

  beat.caption = "The {leftover} left over is forgotten. {beat.caption}"
  beat.strokes = crossings + beat.strokes
}

fn bring_down(digit: Int, to: Cell, step: Step) -> Beat {
  from = Cell { ..to, y: 0 }
  Beat {
    caption: "Bring down the {digit} to make {step.part}.",
    focus: [from.span()],
    strokes: [:write(Figure { cell: to, text: "{digit}", ink: :pencil, from })],
  }
}

// `ones` is where the part that's being divided ends.
fn divide(divisor: Number, step: Step, ones: Cell) -> Beat {
  focus = [span_of(divisor, divisor_ones), span_of(step.part, ones)]
  finding = match step.digit {
    0 => "{divisor} doesn't go into {step.part}."
    1 => "{divisor} goes into {step.part} once."
    else => "{divisor} goes into {step.part}, {step.digit} times."
  }

  if not step.is_written {
    return Beat { caption: "{finding} Write nothing, and move on.", focus }
  }

  digit = write(Cell { x: ones.x, y: quotient_y }, "{step.digit}", :pencil)
  Beat { caption: "{finding} Write {step.digit}.", focus, strokes: [digit] }
}

fn take_away(edit paper: Script, divisor: Number, step: Step, ones: Cell) {
  part = span_of(step.part, ones)
  under = Cell { ..ones, y: ones.y + 1 }
  paper.add(Beat {
    caption: "{step.digit} × {divisor} = {step.product}.",
    focus: [Cell { x: ones.x, y: quotient_y }.span(), span_of(divisor, divisor_ones)],
    strokes: write_number(step.product, under, :pencil),
  })

  signs: List<Stroke> = [
    write(Cell { ..under, x: part.left - 1 }, "−", :pencil),
    :rule_under(Span { ..part, y: under.y }),
  ]
  paper.add(Beat {
    caption: "{step.part} − {step.product} = {step.left}.",
    focus: [part, span_of(step.product, under)],
    strokes: signs + write_number(step.left, Cell { ..ones, y: ones.y + 2 }, :pencil),
  })
}

// Floats what's left over, which ends at `ones`, up to the end of the quotient.
fn lift_remainder(remainder: Number, ones: Cell) -> Beat {
  var strokes: List<Stroke> = [write(Cell { x: ones.x + 1, y: quotient_y }, "r", :pencil)]
  for place, digit in reverse remainder.digits {
    cell = Cell { x: ones.x + 1 + remainder.width() - place, y: quotient_y }
    from = Cell { ..ones, x: ones.x - place }
    strokes.push(:write(Figure { cell, text: "{digit}", ink: :pencil, from }))
  }

  Beat {
    caption: "The {remainder} left over is the remainder.",
    focus: [span_of(remainder, ones)],
    strokes,
  }
}

pub fn narrate(working: Working, slip: Slip?) -> Script {
  var paper = Script { beats: [set_out(working)] }
  first = working.steps.find_where(step => step.is_written) else panic("a quotient has a digit")
  last = working.steps.size - 1

  // Of the steps before the quotient is due to begin, only the last is worth showing, unless each
  // digit is divided alone. A pupil who stops before then still starts where the correct working
  // does.
  due = working.steps.find_where(step => step.digit > 0) else working.dividend.width() - 1
  start = if division.divides_each_digit(slip) { 0 } else { max(due - 1, 0) }
  var y = 0
  for x in start..=last {
    step = working.steps[x]
    var beats = List<Beat>()
    if x > first {
      digit = working.dividend.digits[working.dividend.width() - 1 - x]
      beats.push(bring_down(digit, Cell { x, y }, step))
    }

    beats.push(divide(working.divisor, step, Cell { x, y }))
    if division.loses_leftover(has_begun: x > first, slip)
        and working.steps.get(x - 1) is some(before)
        and not before.left.is_zero() {
      forget(edit beats[0], before.left, Cell { x: x - 1, y })
    }

    paper.beats.append(beats)
    if step.digit > 0 {
      take_away(edit paper, working.divisor, step, Cell { x, y })
      y += 2
    }
  }

  var answer = Span { left: first, right: last, y: quotient_y }
  left = working.steps[last].left
  if not working.remainder.is_zero() {
    paper.add(lift_remainder(working.remainder, Cell { x: last, y }))
    answer.right += 1 + working.remainder.width()
  } else if not left.is_zero() {
    paper.add(Beat {
      caption: "The {left} left over is ignored.",
      focus: [span_of(left, Cell { x: last, y })],
    })
  }

  paper.conclude(Answer { number: working.quotient, remainder: working.remainder }, answer)
  paper
}
