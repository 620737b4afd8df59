import ./helpers { Sample, every_lapse }
import ./narration
import ./number
import ./problem as problems { Problem }
import ./report
import ./script { cell_at }
import ./slips { Mistake, Site, Slip }
import ./working

fn both_papers(problem: Problem, mistake: Mistake) -> (Script, Script)? {
  (correct, mistaken) = (working.correct(problem), try working.mistaken(problem, mistake))
  if mistaken.answer() == correct.answer() { return none }
  (
    narration.narrate_beside(problem, correct, mistake.slip),
    narration.narrate(problem, mistaken, mistake.slip),
  )
}

// What each working says where they part.
fn at_parting(line: Str, slip: Slip, only_at: Site? = none) -> Text {
  (a, b) =
    both_papers(problems.parse(line).problem, Mistake { slip, only_at }) else panic("no slip")
  at = first_difference(a, b) else panic("no parting")
  "{a.beats[at].caption} | {b.beats[at].caption}"
}

test "workings part at the slip itself, and not before or after" {
  expect at_parting("152 + 361", :forgets_carries)
    == "5 + 6 = 11. Write 1 and carry 1. | 5 + 6 = 11. Write 1, and carry nothing."
  expect at_parting("478 + 365", :forgets_carries, Site { place: 1 })
    .starts_with("7 + 6 + 1 carried")
  expect at_parting("503 - 278", :zeros_stay_ten).ends_with("10 stays as it is, and 3 becomes 13.")
  expect at_parting("47 x 26", :stops_after_one_row).ends_with("1 zero. | So the answer is 282.")
  expect at_parting("47 x 26", :no_placeholders).ends_with("starting in the ones column.")
  expect at_parting("47 x 26", :adds_rows_without_carries).starts_with("8 + 4 = 12.")
  expect at_parting("4239 / 7", :skips_zeros)
    == "7 doesn't go into 3. Write 0. | 7 doesn't go into 3. Write nothing, and move on."
  expect at_parting("4239 / 7", :drops_remainder).ends_with("| The 4 left over is ignored.")
  expect at_parting("75 / 3", :loses_leftovers).ends_with("forgotten. Bring down the 5 to make 5.")
}

test "workings part at a slip that happens to write the right digit" {
  expect at_parting("105 x 26", :column_by_column)
    == "0 × 6 = 0, and 3 carried makes 3. Write 3. | 0 × 2 = 0, and 3 carried makes 3. Write 3."
  expect at_parting("12 x 33", :column_by_column) == "1 × 3 = 3. Write 3. | 1 × 3 = 3. Write 3."
}

test "workings are at the same step when they part" {
  expect at_parting("34 x 20", :column_by_column)
    == "3 × 0 = 0. Write nothing, as the row is still 0. | 3 × 2 = 6. Write 6."
  expect at_parting("340 x 20", :times_zero_is_same) == "340 × 0 = 0. | 340 × 0 = 340."
  expect at_parting("125 / 25", :stops_early)
    == "25 doesn't go into 12. Write nothing, and move on. | 25 doesn't go into 12. Write 0."
}

test "a missing carry's square is the one in dispute" {
  (a, b) = both_papers(problems.parse("58 + 67").problem, Mistake { slip: :forgets_carries })
    else panic("no slip")
  expect disputed(a.beats[1], b.beats[1]) == [cell_at(1, -1).span()]
}

test "if two workings write the same from different digits, those digits are in dispute" {
  (a, b) = both_papers(problems.parse("105 x 26").problem, Mistake { slip: :column_by_column })
    else panic("no slip")
  expect disputed(a.beats[2], b.beats[2]) == [cell_at(0, 1).span(), cell_at(1, 1).span()]
}

test "a disputed borrow is pointed out by its new digit alone" {
  (a, b) = both_papers(problems.parse("52 - 38").problem, Mistake { slip: :forgets_to_reduce })
    else panic("no slip")
  expect disputed(a.beats[1], b.beats[1]) == [cell_at(1, -1).span()]
}

test "workings with different answers always part, over something that can be seen" (
  sample: Sample,
) {
  for slip in Slip.all {
    (a, b) = both_papers(sample.problem(), Mistake { slip }) else continue
    at = first_difference(a, b) else panic("{slip.name} never parts")
    expect a.beats[..at] == b.beats[..at]
    expect not disputed(a.beats[at], b.beats[at]).is_empty()
  }
}

test "a lapse parts in the column that it names, over what the next column should get" (
  sample: Sample,
) {
  for lapse in every_lapse(sample.problem()) {
    (a, b) = both_papers(sample.problem(), lapse) else continue
    place = lapse.only_at?.place else panic("a lapse has a site")
    at = first_difference(a, b) else panic("it never parts")
    expect b.beats[at].focus.any(span => span.left == -place)
    expect disputed(a.beats[at], b.beats[at]).any(span => span.left < -place)
    expect a.beats[..at] == b.beats[..at]
  }
}

test "the words for a lapse name the column that the pupil is writing in" (sample: Sample) {
  for lapse in every_lapse(sample.problem()) {
    (a, b) = both_papers(sample.problem(), lapse) else continue
    at = first_difference(a, b) else panic("it never parts")
    [:write(figure)] = b.beats[at].strokes.filter(stroke => stroke is :write(_))[..]
      else panic("she writes one figure, and no carry or reduced digit")
    expect report.title(lapse).contains(", in {number.column_name(-figure.cell.x)}")
  }
}
