// Turns a working into the script that acts it out.
import ./narration/adding
import ./narration/dividing
import ./narration/multiplying
import ./narration/subtracting
import ./problem { Problem }
import ./script { Script }
import ./slips { Slip }
import ./working { Working }

// `slip` is the one that the working was made with, if any. `beside` is that of a pupil whose
// working this one has to keep in step with.
pub fn narrate(
  problem: Problem,
  worked: Working,
  slip: Slip? = none,
  beside: Slip? = none,
) -> Script {
  match worked {
    :addition(added) => adding.narrate(problem.numbers(), added, slip)
    :subtraction(subtracted) => subtracting.narrate(problem.numbers(), subtracted, slip)
    :multiplication(multiplied) => multiplying.narrate(multiplied, slip, beside)
    :division(divided) => dividing.narrate(divided, slip)
  }
}
