test "a beat lasts until it's drawn, and until its caption can be read" {
  carry = script.Figure {
    cell: script.cell_at(1, 0),
    text: "1",
    ink: :carry,
    from: script.cell_at(1, 2),
  }

  beats: List<Beat> = [
    Beat { caption: "", strokes: [:write(carry)] },
    Beat { caption: "×".repeat(100) },
    Beat { caption: "" },
  ]
  expect alone(Script { beats }) == [0ms, 3100ms, 8600ms]
}
