import ./helpers { Sample, figures_in }
import ./problem as problems
import ./script { Cell, Figure, Stroke }
import ./slips { Mistake, Slip }

fn acted(line: Str, slip: Slip? = none) -> Script {
  problem = problems.parse(line).problem
  worked = if slip is some(made) {
    working.mistaken(problem, Mistake { slip: made }) else panic("the pupil is stuck")
  } else {
    working.correct(problem)
  }

  narrate(problem, worked, slip)
}

fn Script.captions(self) -> List<Text> { @beats.map(beat => beat.caption) }

fn Script.strokes(self) -> List<Stroke> { @beats.flat_map(beat => beat.strokes) }

// The finished paper, with three characters to a square, and a / after what's crossed out.
fn Script.page(self) -> List<Text> {
  figures = figures_in(@strokes())
  xs = figures.map(figure => figure.cell.x).sorted()
  ys = figures.map(figure => figure.cell.y).sorted()
  var rows = List<Text>()
  for y in ys[0]..=ys[ys.size - 1] {
    var row = ""
    for x in xs[0]..=xs[xs.size - 1] {
      cell = Cell { x, y }
      is_crossed =
        @beats.any(beat => beat.strokes.any(stroke => stroke is :cross_out(at, _) and at == cell))
      text = figures.first_where(figure => figure.cell == cell)?.text else ""
      row.add("{" ".repeat(2 - text.char_count()) + text}{if is_crossed { "/" } else { " " }}")
    }

    rows.push(row.trim_end())
  }

  rows
}

test "an addition is worked a column at a time" {
  paper = acted("958 + 67")
  expect paper.captions() == [
    "Set out the addition, with the numbers lined up on the right.",
    "8 + 7 = 15. Write 5 and carry 1.",
    "5 + 6 + 1 carried = 12. Write 2 and carry 1.",
    "9 + 1 carried = 10. Write 10.",
    "So the answer is 1025.",
  ]
  expect paper.page().join("\n") == """
        1  1
        9  5  8
     +     6  7
     1  0  2  5
    """
}

test "a carry floats from beside its digit to the top of the next column" {
  expect figures_in(acted("58 + 67").strokes()).filter(figure => figure.ink is :carry)
    == [Figure { cell: Cell { x: -1, y: -1 }, text: "1", ink: :carry, from: Cell { x: -1, y: 2 } }]
}

test "numbers that are lined up on the left are drawn so" {
  expect acted("345 + 12", :lines_up_left).page().join("\n") == """
        3  4  5
     +  1  2
        4  6  5
    """
}

test "a 0 among numbers that are lined up on the left is drawn on the left too" {
  expect acted("345 + 12 + 0", :lines_up_left).page().join("\n") == """
        3  4  5
        1  2
     +  0
        4  6  5
    """
}

test "a borrow across a zero breaks a hundred, and then a ten" {
  paper = acted("503 - 78")
  expect paper.captions()[1..] == [
    "3 is less than 8. Break a hundred into ten tens: 5 becomes 4, and 0 becomes 10.",
    "Break a ten into ten ones: 10 becomes 9, and 3 becomes 13.",
    "13 − 8 = 5.",
    "9 − 7 = 2.",
    "There's nothing to take from 4.",
    "So the answer is 425.",
  ]
  expect paper.beats[2].strokes.has(:break_ten(Cell { x: -1, y: -1 }, Cell { x: 0, y: -1 }))
  expect paper.page().join("\n") == """
           9
        4 10/13
        5/ 0/ 3/
     −     7  8
        4  2  5
    """
}

test "slips in subtraction are told as the pupil sees them" {
  expect acted("52 - 38", :smaller_from_larger).captions()[1] == "Turn it around: 8 − 2 = 6."
  expect acted("52 - 38", :zero_when_short).captions()[1] == "2 − 8 can't be done, so write 0."
  expect acted("502 - 38", :stops_at_zero).captions()[1]
    == "2 is less than 8. Borrow from the 0: 0 stays as it is, and 2 becomes 12."
}

test "a multiplication is worked a row at a time, and then added up" {
  paper = acted("47 x 26")
  expect paper.captions()[1..7] == [
    "7 × 6 = 42. Write 2 and carry 4.",
    "4 × 6 = 24, and 4 carried makes 28. Write 28.",
    "Cross out the old carries. The 2 is in the tens column, so start this row with 1 zero.",
    "7 × 2 = 14. Write 4 and carry 1.",
    "4 × 2 = 8, and 1 carried makes 9. Write 9.",
    "Now add up the rows.",
  ]
  expect paper.page().join("\n") == """
              1/
              4/
              4  7
           ×  2  6
           1
           2  8  2
     +     9  4  0
        1  2  2  2
    """
}

test "multiplying by 0 takes one step" { expect acted("347 x 20").captions()[1] == "347 × 0 = 0." }

test "a carry that's added too soon is told so" {
  expect acted("47 x 6", :adds_carry_first).captions()[2]
    == "4 + 4 carried = 8, and 8 × 6 = 48. Write 48."
}

test "a long division brings down a digit at a time" {
  paper = acted("4239 / 7")
  expect paper.captions()[1..] == [
    "7 doesn't go into 4. Write nothing, and move on.",
    "7 goes into 42, 6 times. Write 6.",
    "6 × 7 = 42.",
    "42 − 42 = 0.",
    "Bring down the 3 to make 3.",
    "7 doesn't go into 3. Write 0.",
    "Bring down the 9 to make 39.",
    "7 goes into 39, 5 times. Write 5.",
    "5 × 7 = 35.",
    "39 − 35 = 4.",
    "The 4 left over is the remainder.",
    "So the answer is 605 r 4.",
  ]
  expect paper.page().join("\n") == """
           6  0  5  r  4
     7  4  2  3  9
     −  4  2
           0  3  9
           −  3  5
                 4
    """
}

test "a leftover that's lost before the quotient begins is crossed out in the dividend" {
  paper = acted("156 / 3", :each_digit_alone)
  expect paper.captions()[1..6] == [
    "3 doesn't go into 1. Write nothing, and move on.",
    "The 1 left over is forgotten. 3 goes into 5 once. Write 1.",
    "1 × 3 = 3.",
    "5 − 3 = 2.",
    "The 2 left over is forgotten. Bring down the 6 to make 6.",
  ]
  expect paper.page()[..2] == ["       1  2", " 3  1/ 5  6"]
}

test "each digit that's divided alone is shown, and so is each leftover that's lost" (
  dividend: u32,
) {
  slip = each(Slip.each_digit_alone, :each_digit_no_remainder)
  digits = "{dividend}".bytes.map(byte => Int(byte - '0'))
  last_fate = if slip is :each_digit_alone { "the remainder" } else { "ignored" }
  for divisor in 1..10 {
    var expected = List<Text>()
    for at, digit in digits {
      expected.push("into {digit}")
      fate = if at < digits.size - 1 { "forgotten" } else { last_fate }
      if digit % divisor > 0 { expected.push("The {digit % divisor} left over is {fate}") }
    }

    var heard = List<Text>()
    for sentence in acted("{dividend} / {divisor}", slip).captions().join(" ").split_text(". ") {
      if sentence.contains("left over") { heard.push(sentence) }
      if sentence.cut_text("into ").1 is some(rest) {
        heard.push("into {rest[..rest.skip(0, ascii_set("0123456789"))]}")
      }
    }

    expect heard == expected
  }
}

// What a reader of the finished paper finds in the box around the answer.
fn Script.boxed(self) -> Text {
  [:box_answer(box)] = @beats[@beats.size - 1].strokes[..] else panic("the answer isn't boxed")
  inside = figures_in(@strokes())
    .filter(figure => figure.cell.y == box.y and box.left <= figure.cell.x <= box.right)
  inside.sorted_by(figure => figure.cell.x).map(figure => figure.text).join("").replace("r", " r ")
}

fn check_paper(problem: Problem, worked: Working, slip: Slip?) {
  paper = narrate(problem, worked, slip)
  expect paper.boxed() == "{worked.answer()}"

  var used = Set<Cell>()
  for stroke in paper.strokes() {
    if stroke is :cross_out(cell, _) { expect used.has(cell) }
    if stroke is :write(figure) {
      expect not used.has(figure.cell)
      used.add(figure.cell)
    }
  }
}

test "the paper shows the working's answer, and no square is written on twice" (sample: Sample) {
  problem = sample.problem()
  check_paper(problem, working.correct(problem), none)
  for slip in Slip.all {
    if working.mistaken(problem, Mistake { slip }) is some(worked) {
      check_paper(problem, worked, slip)
    }
  }
}
