// Turns a working into the script that acts it out.
import ./narration/adding
import ./problem { Problem }
import ./script { Script }
import ./working { Working }

pub fn narrate(problem: Problem, worked: Working) -> Script {
  match worked {
    :addition(added) => adding.narrate(problem.numbers(), added)
    else => panic("only addition is acted out so far")
  }
}
