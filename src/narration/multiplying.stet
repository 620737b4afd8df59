// Acts out a long multiplication.
import ../carrying
import ../multiplication { Pair, Row, Working }
import ../number
import ../problem { Answer }
import ../script { Beat, Cell, Script, Span, Stroke, cell_at, write }
import ../slips { Slip }
import ./adding
import ./columns { Pencil, Placed }

// The carries above the top number. Each row's go a square higher than the last row's.
type Carries { y: Int = -1, in_use: List<Cell> = [] }

fn Carries.cross_out(edit self) -> List<Stroke> {
  if not @in_use.is_empty() { @y -= 1 }
  replace(edit @in_use, []).map(cell => Stroke.cross_out(cell, is_small: true))
}

// Gets ready for any row but the first.
fn begin_row(edit carries: Carries, working: Working, at: Size, y: Int) -> Beat {
  shift = working.rows[at].shift
  var strokes = carries.cross_out()
  tidying = if strokes.is_empty() { "" } else { "Cross out the old carries. " }
  for place in 0..shift { strokes.push(write(cell_at(place, y), "0", :placeholder)) }

  digit = working.bottom.digits[at]
  plan = if shift == 0 {
    "Now multiply by {digit}, starting in the ones column."
  } else {
    "The {digit} is in {number.column_name(at)}, so start this row with {shift.with_noun("zero", "zeros")}."
  }

  Beat { caption: "{tidying}{plan}", focus: [cell_at(at, 1).span()], strokes }
}

fn product_in_words(working: Working, pair: Pair, carried: Int, total: Int, slip: Slip?) -> Text {
  (a, b) = (working.top.digits[pair.top], working.bottom.digits[pair.bottom])
  if carried == 0 { return "{a} × {b} = {total}." }
  if slip is some(:adds_carry_first) {
    return "{a} + {carried} carried = {a + carried}, and {a + carried} × {b} = {total}."
  }

  "{a} × {b} = {total - carried}, and {carried} carried makes {total}."
}

// Several columns are multiplied by 0 all at once, even by a pupil who thinks that changes nothing.
fn is_one_step(line: carrying.Line, factor: Int, slip: Slip?) -> Bool {
  is_by_zero = line.columns.all(column => column.total == 0)
    or (factor == 0 and slip is some(:times_zero_is_same))
  is_by_zero and line.columns.size > 1
}

fn work_row(
  edit paper: Script,
  edit carries: Carries,
  working: Working,
  at: Size,
  y: Int,
  slip: Slip?,
  beside: Slip?,
) {
  row = working.rows[at]
  factor = working.bottom.digits[at]
  is_whole = is_one_step(row.line, factor, slip)

  // A pupil who goes column by column gets the ones right, so they need a step of their own.
  is_split = is_whole and at == 0 and beside is some(:column_by_column)
  if is_whole and not is_split {
    caption = "{working.top} × {factor} = {row.line.number}."
    focus = [script.span_of(working.top, cell_at(0, 0)), cell_at(at, 1).span()]
    strokes = script.write_number(row.line.number, cell_at(row.shift, y), :pencil)
    paper.add(Beat { caption, focus, strokes })
    return
  }

  var pencil = Pencil { y, next_place: row.shift }, carried = 0
  for place, column in row.line.columns {
    pair = multiplication.pair_at(working.top, working.bottom, at, place, slip)
    var focus: List<Span> = [cell_at(pair.top, 0).span(), cell_at(pair.bottom, 1).span()]
    if carried > 0 { focus.push(cell_at(place, carries.y).span()) }

    product = product_in_words(working, pair, carried, column.total, slip)
    if is_split and place > 0 {
      paper.add(Beat { caption: "{product} Write nothing, as the row is still 0.", focus })
      continue
    }

    carry_cell = cell_at(place + 1, carries.y)
    caption = "{product} {columns.what_is_written(column)}"
    paper.add(Beat { caption, focus, strokes: pencil.settle(column, carry_cell) })
    if column.carry > 0 { carries.in_use.push(carry_cell) }
    carried = column.carry
  }
}

pub fn narrate(working: Working, slip: Slip?, beside: Slip?) -> Script {
  factors = [working.top, working.bottom]
  width = working.top.width() + working.bottom.width()
  var paper = Script {
    beats: [columns.set_out(columns.stack(factors, slip), :multiplication, width)],
  }

  // If there will be rows to add, a line is left above them for the carries. That goes by the
  // problem, so that a pupil who stops after one row doesn't seem to differ until she stops.
  first_y = if working.bottom.width() > 1 { 3 } else { 2 }
  var carries = Carries {}, rows = List<Placed>()
  for at, addend in working.total.addends {
    y = first_y + at
    if at > 0 { paper.add(begin_row(edit carries, working, at, y)) }
    work_row(edit paper, edit carries, working, at, y, slip, beside)
    rows.push(Placed { number: addend, y })
  }

  if rows is [only] {
    paper.conclude(Answer { number: only.number }, script.span_of(only.number, cell_at(0, only.y)))
    return paper
  }

  y = first_y + rows.size - 1
  sign = cell_at(max(width, working.total.sum.columns.size), y)
  strokes = carries.cross_out()
    + [write(sign, "+", :pencil), :rule_under(Span { left: sign.x, right: 0, y })]
  paper.add(Beat { caption: "Now add up the rows.", strokes })
  adding.add_up(edit paper, rows, working.total.sum)
  paper
}
