import ./problem as problems
import ./script { Cell, Figure }
import ./slips { Mistake, Slip }

fn acted(line: Str, slip: Slip? = none) -> Script {
  problem = problems.parse(line).problem
  worked = if slip is some(made) {
    working.mistaken(problem, Mistake { slip: made }) else panic("the pupil is stuck")
  } else {
    working.correct(problem)
  }

  narrate(problem, worked)
}

fn Script.captions(self) -> List<Text> { @beats.map(beat => beat.caption) }

fn Script.figures(self) -> List<Figure> {
  @beats.flat_map(beat => beat.strokes.filter_map(stroke => if stroke is :write(figure) {
    figure
  } else {
    none
  }))
}

// The finished paper, with three characters to a square, and a / after what's crossed out.
fn Script.page(self) -> List<Text> {
  figures = @figures()
  xs = figures.map(figure => figure.cell.x).sorted()
  ys = figures.map(figure => figure.cell.y).sorted()
  var rows = List<Text>()
  for y in ys[0]..=ys[ys.size - 1] {
    var row = ""
    for x in xs[0]..=xs[xs.size - 1] {
      cell = Cell { x, y }
      is_crossed =
        @beats.any(beat => beat.strokes.any(stroke => stroke is :cross_out(at, _) and at == cell))
      text = figures.first_where(figure => figure.cell == cell)?.text else ""
      row.add("{text.pad_start(2)}{if is_crossed { "/" } else { " " }}")
    }

    rows.push(row.trim_end())
  }

  rows
}

test "an addition is worked a column at a time" {
  paper = acted("958 + 67")
  expect paper.captions() == [
    "Set out the addition, with the numbers lined up on the right.",
    "8 + 7 = 15. Write 5 and carry 1.",
    "5 + 6 + 1 carried = 12. Write 2 and carry 1.",
    "9 + 1 carried = 10. Write 10.",
    "So the answer is 1025.",
  ]
  expect paper.page().join("\n") == """
        1  1
        9  5  8
     +     6  7
     1  0  2  5
    """
}

test "a carry floats from beside its digit to the top of the next column" {
  expect acted("58 + 67").figures().filter(figure => figure.ink is :carry)
    == [Figure { cell: Cell { x: -1, y: -1 }, text: "1", ink: :carry, from: Cell { x: -1, y: 2 } }]
}

test "numbers that are lined up on the left are drawn so" {
  expect acted("345 + 12", :lines_up_left).page().join("\n") == """
        3  4  5
     +  1  2
        4  6  5
    """
}
