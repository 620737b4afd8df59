// Acts out a long multiplication.
import ../multiplication { Pair, Working }
import ../number
import ../problem { Answer }
import ../script { Beat, Cell, Script, Span, Stroke, cell_at, write }
import ../slips { Slip }
import ./adding
import ./columns { Pencil, Placed }

// The carries above the top number. Each row's go a square higher than the last row's.
type Carries { y: Int = -1, in_use: List<Cell> = [] }

fn Carries.cross_out(edit self) -> List<Stroke> {
  if not @in_use.is_empty() { @y -= 1 }
  replace(edit @in_use, []).map(cell => Stroke.cross_out(cell, is_small: true))
}

// A multiplication that's being acted out. `slip` is the one that it was worked with, if any.
type Narrator { working: read Working, slip: Slip?, paper: Script, carries: Carries = Carries {} }

// Begins by setting out the problem.
fn Narrator.new(working: Working, slip: Slip?) -> Narrator {
  factors = columns.stack([working.top, working.bottom], slip)
  opening = columns.set_out(factors, :multiplication, widest_product(working))
  Narrator { working, slip, paper: Script { beats: [opening] } }
}

fn widest_product(working: Working) -> Size { working.top.width() + working.bottom.width() }

// If there will be rows to add, a line is left above them for the carries. That goes by the
// problem, so that a pupil who stops after one row doesn't seem to differ until she stops.
fn Narrator.row_y(self, at: Size) -> Int {
  at + if @working.bottom.width() > 1 { 3 } else { 2 }
}

// Gets ready for any row but the first.
fn Narrator.begin_row(edit self, at: Size) {
  shift = @working.rows[at].shift
  var strokes = @carries.cross_out()
  tidying = if strokes.is_empty() { "" } else { "Cross out the old carries. " }
  for place in 0..shift {
    strokes.push(write(cell_at(place, @row_y(at)), "0", :placeholder))
  }

  digit = @working.bottom.digits[at]
  plan = if shift == 0 {
    "Now multiply by {digit}, starting in the ones column."
  } else {
    "The {digit} is in {number.column_name(at)}, so start this row with {shift.with_noun("zero", "zeros")}."
  }

  @paper.add(Beat { caption: "{tidying}{plan}", focus: [cell_at(at, 1).span()], strokes })
}

// Several columns are multiplied by 0 all at once, even by a pupil who thinks that changes nothing.
fn Narrator.is_one_step(self, at: Size) -> Bool {
  line = @working.rows[at].line
  is_by_zero = line.columns.all(column => column.total == 0)
    or (@working.bottom.digits[at] == 0 and @slip is some(:times_zero_is_same))
  is_by_zero and line.columns.size > 1
}

fn Narrator.work_row(edit self, at: Size) {
  if at > 0 { @begin_row(at) }
  if @is_one_step(at) { @work_all_at_once(at) } else { @work_each_column(at) }
}

fn Narrator.work_all_at_once(edit self, at: Size) {
  row = @working.rows[at]
  caption = "{@working.top} × {@working.bottom.digits[at]} = {row.line.number}."
  focus = [script.span_of(@working.top, cell_at(0, 0)), cell_at(at, 1).span()]
  strokes = script.write_number(row.line.number, cell_at(row.shift, @row_y(at)), :pencil)
  @paper.add(Beat { caption, focus, strokes })
}

fn Narrator.work_each_column(edit self, at: Size) {
  row = @working.rows[at]
  var pencil = Pencil { y: @row_y(at), next_place: row.shift }, carried = 0
  for place, column in row.line.columns {
    pair = multiplication.pair_at(@working.top, @working.bottom, at, place, @slip)
    var focus = squares_of(pair)
    if carried > 0 { focus.push(cell_at(place, @carries.y).span()) }

    product = @product_in_words(pair, carried, column.total)
    carry_cell = cell_at(place + 1, @carries.y)
    caption = "{product} {columns.what_is_written(column)}"
    @paper.add(Beat { caption, focus, strokes: pencil.settle(column, carry_cell) })
    if column.carry > 0 { @carries.in_use.push(carry_cell) }
    carried = column.carry
  }
}

fn squares_of(pair: Pair) -> List<Span> {
  [cell_at(pair.top, 0).span(), cell_at(pair.bottom, 1).span()]
}

fn Narrator.product_in_words(self, pair: Pair, carried: Int, total: Int) -> Text {
  (a, b) = (@working.top.digits[pair.top], @working.bottom.digits[pair.bottom])
  if carried == 0 { return "{a} × {b} = {total}." }
  if @slip is some(:adds_carry_first) {
    return "{a} + {carried} carried = {a + carried}, and {a + carried} × {b} = {total}."
  }

  "{a} × {b} = {total - carried}, and {carried} carried makes {total}."
}

// Adds up the rows, if there are several, and gives the answer.
fn Narrator.finish(take self) -> Script {
  total = @working.total
  rows =
    List.filled_by(total.addends.size, at => Placed { number: total.addends[at], y: @row_y(at) })
  if rows is [only] {
    @paper.conclude(Answer { number: only.number }, script.span_of(only.number, cell_at(0, only.y)))
    return @paper
  }

  y = @row_y(rows.size - 1)
  sign = cell_at(max(widest_product(@working), total.sum.columns.size), y)
  strokes = @carries.cross_out()
    + [write(sign, "+", :pencil), :rule_under(Span { left: sign.x, right: 0, y })]
  @paper.add(Beat { caption: "Now add up the rows.", strokes })
  adding.add_up(edit @paper, rows, total.sum)
  @paper
}

pub fn narrate(working: Working, slip: Slip?) -> Script {
  var narrator = Narrator(working, slip)
  for at in 0..working.rows.size { narrator.work_row(at) }

  narrator.finish()
}

// A pupil who goes column by column gets the ones right. So beside hers, the correct working gives
// the ones a step of their own, even if its first row is 0.
pub fn narrate_beside_column_by_column(correct: Working) -> Script {
  var narrator = Narrator(correct, none)
  if narrator.is_one_step(0) {
    narrator.spell_out_first_row_of_zero()
  } else {
    narrator.work_row(0)
  }

  for at in 1..correct.rows.size { narrator.work_row(at) }

  narrator.finish()
}

// Takes a step for each digit, but still writes just one 0.
fn Narrator.spell_out_first_row_of_zero(edit self) {
  for place in 0..@working.top.width() {
    pair = Pair { top: place, bottom: 0 }
    (product, focus) = (@product_in_words(pair, carried: 0, total: 0), squares_of(pair))
    if place == 0 {
      zero = write(cell_at(0, @row_y(0)), "0", :pencil)
      @paper.add(Beat { caption: "{product} Write 0.", focus, strokes: [zero] })
    } else {
      @paper.add(Beat { caption: "{product} Write nothing, as the row is still 0.", focus })
    }
  }
}
