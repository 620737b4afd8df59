// Turns a working into the script that acts it out.
import ./narration/adding
import ./narration/dividing
import ./narration/multiplying
import ./narration/subtracting
import ./problem { Problem }
import ./script { Script }
import ./slips { Slip }
import ./working { Working }

// `slip` is the one that the working was made with, if any.
pub fn narrate(problem: Problem, worked: Working, slip: Slip? = none) -> Script {
  match worked {
    :addition(added) => adding.narrate(problem.numbers(), added, slip)
    :subtraction(subtracted) => subtracting.narrate(problem.numbers(), subtracted, slip)
    :multiplication(multiplied) => multiplying.narrate(multiplied, slip)
    :division(divided) => dividing.narrate(divided, slip)
  }
}
