// A problem that's pasted from a document brings characters that the tutor can't see.
import system { Setting }

// The no-break, thin and narrow no-break spaces.
const spaces: [Literal] = ["\u{a0}", "\u{2009}", "\u{202f}"]
const byte_order_mark = "\u{feff}"

// The line as she would have typed it.
pub fn as_typed(line: Str) -> Text {
  var typed: Text = line.trim_prefix(byte_order_mark)
  for space in spaces { typed = typed.replace(space, " ") }

  typed
}

// std/cli knows that "- 278" isn't an option, but only if that space is a plain one. These are the
// program's arguments, with a plain space in place of a pasted one after a leading dash.
pub data Arguments {}

pub Arguments is Env {
  forward get, get_hidden, get_any, names

  fn args(self) -> List<Setting> { Env.args().map(argument => with_plain_dash(argument)) }
}

fn with_plain_dash(argument: Setting) -> Setting {
  after_dash = argument.after_prefix("-") else return argument
  for space in spaces {
    if after_dash.after_prefix(space) is some(rest) { return "- {rest}" }
  }

  argument
}
