test "a floating figure starts over the square that it comes from" {
  brought_down = Figure {
    cell: Cell { x: 2, y: 2 },
    text: "3",
    ink: :pencil,
    from: Cell { x: 2, y: 0 },
  }

  expect stroke(:write(brought_down), Bounds {}, 2s).text()
    == `<text class="figure pencil floats" x="110" y="121" style="--t:2000ms;--x:0px;--y:-88px">3</text>`
}

test "a ten breaks into ten cubes, in room that's kept for it" {
  breaking = Stroke.break_ten(Cell { x: -1, y: 0 }, Cell { x: 0, y: -1 })
  paper = Script { beats: [script.Beat { caption: "", strokes: [breaking] }] }
  bounds = bounds_of(paper)
  expect bounds.top == -3
  expect stroke(breaking, bounds, 0s).text().count("<rect") == 10
}
