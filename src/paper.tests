// Checks that the finished paper has every digit of the working in its square, and no other digit.
import ./carrying
import ./division
import ./helpers { Sample, every_telling, n }
import ./multiplication
import ./number { Number }
import ./problem { Problem }
import ./script { Cell, Script }
import ./slips { Slip }
import ./subtraction
import ./working { Working }

// The squares that have digits in them, and those that are crossed out. Signs are kept apart.
data Page { digits: Map<Cell, Text> = Map(), crossed: Set<Cell> = Set(), signs: Text = "" }

fn finished(paper: Script) -> Page {
  var page = Page {}
  for stroke in paper.beats.flat_map(beat => beat.strokes) {
    if stroke is :cross_out(cell, _) { page.crossed.add(cell) }
    :write(figure) = stroke else continue
    if figure.text.to_int() is none {
      page.signs.add(figure.text)
    } else {
      page.note(figure.cell.x, figure.cell.y, figure.text)
    }
  }

  page
}

fn Page.note(edit self, x: Int, y: Int, text: Str) {
  expect not @digits.has(Cell { x, y })
  @digits[Cell { x, y }] = text
}

// One digit to a square, ending at `x`.
fn Page.spell(edit self, x: Int, y: Int, digits: Str) {
  for at, digit in digits.char_list() { @note(x - digits.size + 1 + at, y, "{digit}") }
}

fn Page.set_out(edit self, typed: [Number], slip: Slip?) {
  widest = typed.map(each => each.width()).max() else panic("a problem has numbers")
  for y, each in typed {
    @spell(if slip is some(:lines_up_left) { each.width() - widest } else { 0 }, y, "{each}")
  }
}

fn written(line: carrying.Line) -> Text {
  line.columns.reversed().map(column => "{column.written}").join("")
}

fn Page.carries(edit self, line: carrying.Line, y: Int, are_crossed: Bool = false) {
  for place, column in line.columns {
    if column.carry == 0 { continue }
    @note(-place - 1, y, "{column.carry}")
    if are_crossed { @crossed.add(Cell { x: -place - 1, y }) }
  }
}

fn Page.subtraction(edit self, taken: subtraction.Working) {
  changes = taken.columns.flat_map(column => column.borrows.flat_map(borrow => [
    borrow.lender,
    borrow.receiver,
  ]))
  for place in 0..taken.columns.size {
    for height, change in changes.filter(
      each => each.place == place and each.after != each.before
    ) {
      @crossed.add(Cell { x: -place, y: -height })
      @note(-place, -height - 1, "{change.after}")
    }
  }

  @spell(0, 2, taken.columns.reversed().map(column => "{column.written}").join(""))
}

fn Page.multiplication(edit self, multiplied: multiplication.Working) {
  (rows, sum) = (multiplied.rows, multiplied.total.sum)
  first_y = if multiplied.bottom.width() > 1 { 3 } else { 2 }
  var carry_y = -1
  for at, row in rows {
    is_nothing = row.line.columns.all(column => column.total == 0)
    @spell(
      0,
      first_y + at,
      (if is_nothing { "0" } else { written(row.line) }) + "0".repeat(row.shift),
    )
    @carries(row.line, carry_y, are_crossed: rows.size > 1)
    if row.line.columns.any(column => column.carry > 0) { carry_y -= 1 }
  }

  if rows.size > 1 {
    @signs.add("+")
    @carries(sum, first_y - 1)
    @spell(0, first_y + rows.size, written(sum))
  }
}

fn Page.division(edit self, divided: division.Working, slip: Slip?) {
  dividend = "{divided.dividend}"
  @spell(-1, 0, "{divided.divisor}")
  @spell(dividend.size - 1, 0, dividend)
  var y = 0
  for x, step in divided.steps {
    if step.is_written { @note(x, -1, "{step.digit}") }
    if slip is some(:each_digit_alone | :each_digit_no_remainder)
        and x > 0
        and not divided.steps[x - 1].left.is_zero() {
      @crossed.add(Cell { x: x - 1, y })
    }

    if y > 0 {
      @note(x, y, dividend[x..x + 1])
      lost = divided.steps[x - 1].left
      if slip is some(:loses_leftovers | :ignores_remainders) and not lost.is_zero() {
        for at in x - lost.width()..x { @crossed.add(Cell { x: at, y }) }
      }
    }

    if step.digit > 0 {
      @signs.add("−")
      @spell(x, y + 1, "{step.product}")
      @spell(x, y + 2, "{step.left}")
      y += 2
    }
  }

  if not divided.remainder.is_zero() {
    @signs.add("r")
    @spell(divided.steps.size + divided.remainder.width(), -1, "{divided.remainder}")
  }
}

fn expected(problem: Problem, worked: Working, slip: Slip?) -> Page {
  typed = problem.numbers()
  var page = Page {}
  if worked is not :division(_) { page.set_out(typed, slip) }
  match worked {
    :addition(added) => {
      page.signs.add("+")
      page.carries(added.sum, -1)
      page.spell(0, typed.size, written(added.sum))
    }
    :subtraction(taken) => {
      page.signs.add("−")
      page.subtraction(taken)
    }
    :multiplication(multiplied) => {
      page.signs.add("×")
      page.multiplication(multiplied)
    }
    :division(divided) => page.division(divided, slip)
  }

  page
}

fn check_pages(problem: Problem) {
  for (attempt, paper) in every_telling(problem) {
    expect finished(paper) == expected(problem, attempt.worked, attempt.slip)
  }
}

test "the paper has the working's digits, each in its square, and no others" (sample: Sample) {
  check_pages(sample.problem())
}

test "the paper has just the working's digits with long carries, and with long numbers" {
  check_pages(:add(List.filled(each(12, 200), n("989"))))
  (a, b) = (n("900000000000100000000000007"), n("99999990000001"))
  check_pages(each(Problem.add([a, b]), :subtract(a, b), :multiply(a, b), :divide(a, b)))
}
