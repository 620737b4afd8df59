// Turns a working into the script that acts it out.
import ./narration/adding
import ./narration/subtracting
import ./problem { Problem }
import ./script { Script }
import ./working { Working }

pub fn narrate(problem: Problem, worked: Working) -> Script {
  match worked {
    :addition(added) => adding.narrate(problem.numbers(), added)
    :subtraction(subtracted) => subtracting.narrate(problem.numbers(), subtracted)
    else => panic("only addition and subtraction are acted out so far")
  }
}
