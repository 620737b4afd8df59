import cli
import io
import system
import ./diagnosis
import ./problem
import ./report
import ./working

// Works a written sum as on paper.
data Options {
  // such as 503 - 278, or with the pupil's answer, 503 - 278 = 325. Give - to read it from standard
  // input
  words: Words,
}

type Words = List<Text> where it.size > 0

Options is cli.Cli { words as "PROBLEM" }

const bad_input: u8 = 2
const output_lost: u8 = 3

fn typed_text(words: [Text]) -> Text {
  if words is [word] and word == "-" { io.read_stdin().utf8_lossy() } else { words.join(" ") }
}

fn stop(exit_code: u8, message: Str) -> u8 {
  io.report(exit_code, "arithmetic: {system.unquoted_line(message)}")
}

fn main() -> u8 {
  options = cli.read<Options>("arithmetic") catch e { return cli.report(e) }
  typed = typed_text(options.words) catch e { return stop(bad_input, "{e}") }
  exercise = problem.parse(typed) catch refusal { return stop(bad_input, refusal.message) }
  correct = working.correct(exercise.problem)
  var text = "{exercise.problem} = {correct.answer()}\n"
  if exercise.pupil_answer is some(pupil) {
    verdict = diagnosis.judge(exercise.problem, correct, pupil)
    text.add("{report.headline(pupil, verdict)}\n")
    for line in report.blame_lines(verdict) { text.add("  {line}\n") }
  }

  io.with_stdout(add => add(text)) catch e { return stop(output_lost, "{e}") }

  0
}
