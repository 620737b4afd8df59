// Turns a working into the script that acts it out.
import ./narration/adding
import ./narration/dividing
import ./narration/multiplying
import ./narration/subtracting
import ./problem { Problem }
import ./script { Script }
import ./slips { Slip }
import ./working { Working }

// `slip` is the one that the working was made with, if any.
pub fn narrate(problem: Problem, worked: Working, slip: Slip? = none) -> Script {
  match worked {
    :addition(added) => adding.narrate(problem.numbers(), added, slip)
    :subtraction(subtracted) => subtracting.narrate(problem.numbers(), subtracted, slip)
    :multiplication(multiplied) => multiplying.narrate(multiplied, slip)
    :division(divided) => dividing.narrate(divided, slip)
  }
}

// Tells the correct working so that it keeps in step with a pupil's, until she makes her slip.
pub fn narrate_beside(problem: Problem, correct: Working, pupils_slip: Slip) -> Script {
  if pupils_slip is :column_by_column and correct is :multiplication(multiplied) {
    multiplying.narrate_beside_column_by_column(multiplied)
  } else {
    narrate(problem, correct)
  }
}
