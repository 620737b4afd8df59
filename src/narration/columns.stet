// What the methods that work in columns, from the right, have in common.
import ../carrying
import ../number { Number }
import ../problem { Operation }
import ../script { Beat, Cell, Figure, Span, Stroke, cell_at, write }
import ../slips { Slip }

// A number on the paper. `indent` is how many columns to the left of the ones it ends, which is 0
// unless the pupil lined it up wrongly.
pub data Placed { number: Number, y: Int, indent: Size = 0 }

// The digit that's written in this column, if any.
pub fn Placed.digit(self, place: Size) -> Int? { @number.digits.get(place - @indent) }

// Stacks the numbers that were typed, lined up on the right unless the slip is not to.
pub fn stack(typed: [Number], slip: Slip?) -> List<Placed> {
  widest = typed.map(each => each.width()).max() else panic("a problem has numbers")
  List.filled_by(typed.size, y => Placed {
    number: typed[y],
    y,
    indent: if slip is some(:lines_up_left) { widest - typed[y].width() } else { 0 },
  })
}

// Copies out the problem. The rule under it is at least `answer_width` long.
pub fn set_out(numbers: [Placed], operation: Operation, answer_width: Size = 0) -> Beat {
  var strokes = List<Stroke>(), width = 0
  for each in numbers {
    strokes.append(script.write_number(each.number, cell_at(each.indent, each.y), :printed))
    width = max(width, each.indent + each.number.width())
  }

  y = numbers.size - 1
  strokes.push(write(cell_at(width, y), operation.sign, :printed))
  strokes.push(:rule_under(Span { left: min(-width, 1 - answer_width), right: 0, y }))
  side = if numbers.any(each => each.indent > 0) { "left" } else { "right" }
  Beat {
    caption: "Set out the {operation.name}, with the numbers lined up on the {side}.",
    strokes,
  }
}

// Writes a line of digits from the right. A slip may put two under one column, which pushes the
// rest to the left, so this keeps its own position.
pub data Pencil { y: Int, next_place: Size = 0 }

pub fn Pencil.write(edit self, amount: Int) -> List<Stroke> {
  digits = "{amount}".char_list()
  @next_place += digits.size
  List.filled_by(
    digits.size,
    at => write(cell_at(@next_place - 1 - at, @y), "{digits[at]}", :pencil),
  )
}

// Writes a column's digit, and floats its carry from beside that digit to `carry_cell`.
pub fn Pencil.settle(edit self, column: carrying.Column, carry_cell: Cell) -> List<Stroke> {
  var strokes = @write(column.written)
  if column.carry > 0 {
    from = cell_at(@next_place, @y)
    strokes.push(:write(Figure { cell: carry_cell, text: "{column.carry}", ink: :carry, from }))
  }

  strokes
}

// Where the number that has been written stands, without any leading zeros.
pub fn Pencil.span_of(self, number: Number) -> Span { script.span_of(number, cell_at(0, @y)) }

pub fn what_is_written(column: carrying.Column) -> Text {
  if column.carry > 0 { return "Write {column.written} and carry {column.carry}." }
  if column.written == column.total {
    "Write {column.written}."
  } else {
    "Write {column.written}, and carry nothing."
  }
}
