// A working as it's acted out on squared paper: what's said and what's drawn, a beat at a time.
// Nothing here knows about pixels or seconds.
import ./number { Number }
import ./problem { Answer }

// A square of the paper. `x` grows to the right and `y` downward, and either may be negative.
pub data Cell { x: Int, y: Int }

// The squares from `left` to `right`, inclusive, in one row.
pub data Span { left: Int, right: Int, y: Int }

pub table Ink | is_small: Bool {
  printed     | false
  pencil      | false
  placeholder | false
  carry       | true
  borrow      | true
}

// A digit or a sign, or a small note such as 13. It floats in if it has a `from`.
pub data Figure { cell: Cell, text: Text, ink: Ink, from: Cell? = none }

pub type Stroke =
  | write(Figure)
  | cross_out(cell: Cell, is_small: Bool)
  | rule_under(Span)
  | bracket(Span)
  | break_ten(from: Cell, to: Cell)
  | box_answer(Span)

// `focus` has the squares that the caption speaks of.
pub data Beat { caption: Text, focus: List<Span> = [], strokes: List<Stroke> = [] }

pub data Script { beats: List<Beat> = [] }

pub fn Cell.span(self) -> Span { Span { left: @x, right: @x, y: @y } }

// The squares that a stroke is drawn on.
pub fn Stroke.span(self) -> Span {
  match self {
    :write(figure) => figure.cell.span()
    :cross_out(cell, _) | :break_ten(_, cell) => cell.span()
    :rule_under(span) | :bracket(span) | :box_answer(span) => span
  }
}

// Methods that work from the right keep the ones at x = 0.
pub fn cell_at(place: Int, y: Int) -> Cell { Cell { x: -place, y } }

pub fn span_of(number: Number, ones: Cell) -> Span {
  Span { left: ones.x - number.width() + 1, right: ones.x, y: ones.y }
}

pub fn write(cell: Cell, text: Str, ink: Ink) -> Stroke { :write(Figure { cell, text, ink }) }

// Writes a number from left to right, so that it ends at `ones`.
pub fn write_number(number: Number, ones: Cell, ink: Ink) -> List<Stroke> {
  var strokes = List<Stroke>()
  for place, digit in reverse number.digits {
    strokes.push(write(Cell { ..ones, x: ones.x - place }, "{digit}", ink))
  }

  strokes
}

pub fn Script.add(edit self, take beat: Beat) { @beats.push(beat) }

pub fn Script.conclude(edit self, answer: Answer, span: Span) {
  @add(Beat { caption: "So the answer is {answer}.", strokes: [:box_answer(span)] })
}
