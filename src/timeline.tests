test "a beat lasts until it's drawn, and until its caption can be read" {
  carry = script.Figure {
    cell: script.cell_at(1, 0),
    text: "1",
    ink: :carry,
    from: script.cell_at(1, 2),
  }

  beats: List<Beat> = [
    Beat { caption: "", strokes: [:write(carry)] },
    Beat { caption: "×".repeat(100) },
    Beat { caption: "" },
  ]
  expect alone(Script { beats }) == [0ms, 3100ms, 8600ms]
}

test "two workings keep in step, pause where they part, and then finish in turn" {
  (short, long) = (Beat { caption: "" }, Beat { caption: "×".repeat(100) })
  correct = Script { beats: [short, short, short, short] }
  pupil = Script { beats: [short, long, short] }
  expect side_by_side(correct, pupil, parting: 1) == Comparison {
    correct: [0ms, 1600ms, 13700ms, 15300ms],
    pupil: [0ms, 1600ms, 12100ms],
    pause_start: 7100ms,
    pause_end: 12100ms,
    pupil_end: 13700ms,
    end: 16900ms,
  }
}
