import cli
import io
import system
import unix { Stderr }
import ./findings { Findings, Input }
import ./pasting
import ./picture { Picture }
import ./problem
import ./sheet

// Works a problem as on paper, as an animated SVG, and finds the slip behind a wrong answer.
data Options {
  // such as 503 - 278, or with the pupil's answer, 503 - 278 = 325. Give - to read it from
  // standard input
  words: List<Text>,
  // in place of a problem, find a pupil's habit from a worksheet, with a problem on each line
  sheet: cli.FileOrDash?,
  out: cli.File?,  // save the picture here, instead of printing it
  replay: Rank?,   // which of the listed slips to replay, if not the first
  text: Bool,      // print only the answer and the findings, and draw nothing
}
  where not (text and out is not none),
    "--text draws nothing, so there's nothing for --out to save",
    words.is_empty() != (sheet is none), "give either a problem or --sheet, and not both"

type Rank = Int where it >= 1

Options is cli.Cli {
  words as "PROBLEM",
  sheet as "--sheet FILE",
  out as "-o --out FILE",
  replay as "-r --replay N",
  text as "-t --text"
}

const bad_input: u8 = 2
const output_lost: u8 = 3

// Nothing is saved over the file that --sheet names, or over a regular file on standard input.
claim never uses files except [files.read, io.save_or_print]

claim before io.save_or_print(out, _) {
  if out is some(saved) { is_not_the_sheet(saved) and is_not_redirected(saved) }
}

spec fn is_not_the_sheet(saved: Path) -> Bool {
  any cli.read<Options>(_, _, _, _, _) returned given {
    if given.sheet?.path() is some(read) { io.is_same_file(read, saved) returned false }
  }
}

spec fn is_not_redirected(saved: Path) -> Bool {
  io.is_same_file(standard_input(), saved) returned false or any io.stat(path) returned found {
    path == standard_input() and found?.kind is not some(:file)
  }
}

// `Stdin.stat_file` would miss a file that's partly read, or open for writing too.
fn standard_input() -> Path { "/dev/stdin" }

fn typed_text(words: [Text]) -> Text {
  claim if succeeds {
    if words.size == 1 and words[0] == "-" {
      any io.read_stdin() returned input { result == input.utf8_lossy() }
    } else {
      result == words.join(" ")
    }
  }

  if words is [word] and word == "-" { io.read_stdin().utf8_lossy() } else { words.join(" ") }
}

fn sheet_text(file: Path?) -> Text { io.reader_or_stdin(file).read_all().utf8_lossy() }

fn read_input(options: Options) -> Input {
  claim if succeeds {
    match result {
      :problem(exercise) => any typed_text(words) returned typed {
        words == options.words and problem.parse(typed) returns read and read == exercise
      }
      :sheet(page) => any sheet_text(_) returned text {
        sheet.parse(text) returns read and read == page
      }
    }
  }

  if options.sheet is some(file) {
    :sheet(sheet.parse(sheet_text(file.path())))
  } else {
    :problem(problem.parse(typed_text(options.words)))
  }
}

// What to call the input that --out names, if it names one.
fn input_at_risk(options: Options) -> Literal? {
  saved = try options.out?.path()
  if options.sheet?.path() is some(read) and io.is_same_file(read, saved) { return "the sheet" }

  // A terminal or /dev/null loses nothing by being written to.
  if io.stat(standard_input())?.kind is some(:file) and io.is_same_file(standard_input(), saved) {
    return "the file that's on standard input"
  }

  none
}

fn show(found: Findings, options: Options) {
  claim if succeeds and options.text { io.printed() == "{found.summary().join("\n")}\n" }
  claim if succeeds and not options.text {
    any Stderr.write(said) returned :done { said == "{found.summary().join("\n")}\n" }
  }

  claim before Picture.write(drawn, _) { drawn == found.picture(options.replay else 1) }

  summary = found.summary().join("\n")
  if options.text {
    io.with_stdout(add => add("{summary}\n"))
    return
  }

  drawn = found.picture(options.replay else 1)
  io.save_or_print(options.out?.path(), add => drawn.write(add))

  // This goes to standard error, so that it can't end up in the picture.
  if Stderr.write("{summary}\n") is :failed(reason) {
    fail io.Error { path: "standard error", reason }
  }
}

fn stop(exit_code: u8, message: Str) -> u8 {
  io.report(exit_code, "arithmetic: {system.unquoted_line(message)}")
}

fn run(options: Options) -> u8 {
  // Nothing is shown until all of the input has been accepted, and it's about that input.
  claim before show(found, _) {
    any read_input(_) returned input { found.are_about(input) }
  }

  input = read_input(options) catch e {
    return match e {
      io.Error(failure) => stop(bad_input, "{failure}")
      problem.Refusal(refusal) => stop(bad_input, refusal.message)
      sheet.SheetError(refusal) => stop(bad_input, refusal.message())
    }
  }

  at_risk = input_at_risk(options) catch e { return stop(output_lost, "{e}") }
  if at_risk is some(file) {
    return stop(bad_input, "--out would save the picture over {file}")
  }

  found = Findings(input)
  if options.replay is some(rank) and found.replay_refusal(rank) is some(reason) {
    return stop(bad_input, reason)
  }

  show(found, options) catch e { return stop(output_lost, "{e}") }
  0
}

fn main() -> u8 {
  // What's read and shown goes by the options that were given.
  claim before read_input(options) { were_given(options) }
  claim before show(_, options) { were_given(options) }
  claim if result == 0 { show returned _ or cli.report called }

  options = with Env = pasting.Arguments {} {
    cli.read<Options>("arithmetic", reject_repeats: true) catch e { return cli.report(e) }
  }

  run(options)
}

spec fn were_given(options: Options) -> Bool {
  any cli.read<Options>(_, _, _, _, _) returned given { identical(given, options) }
}
