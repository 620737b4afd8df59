const breaks: [Str] = ["\u{b}", "\u{c}", "\r", "\u{85}", "\u{2028}", "\u{2029}"]

fn doubt_in(line: Str) -> Doubt? { doubt(try find(line)) }

test "a comment begins at a # that has only spaces before it" {
  expect find("{each("", " \t", "\u{feff}\u{a0}", "\u{c}", "\r")}# Page #2") == " Page #2"
  expect find(each("", "1 + 2", "1 + 2 # neat", "4. # skipped")) is none
}

test "only a digit straight after the opening # looks like a question's number" {
  expect doubt_in(each("#0", "#9b) 1 + 2", "\u{feff} \u{a0}#2.5 x 4", "#2\r1 + 2")) == :numbered
  expect doubt_in(each("#", "# 2", "#\t2", "#\u{a0}2", "##2", "#a2", "#Page #2", "#/", "#:"))
    is none
}

test "anything after a break is in doubt, even another comment" {
  after = each("1 + 2", "x", "# Part C", " \r\u{a0}é ", "\u{fffd}")
  expect doubt_in("#{each("", " Part B")}{each(breaks)}{after}") == :runs_on
}

test "spaces and more breaks after a break put no comment in doubt" {
  after = each("", " \t", "\u{a0}\u{2009}\u{202f}\u{3000}")
  expect doubt_in("# Part B{each(breaks)}{after}{each(breaks)}{after}") is none
}

test "a break hides nothing before the #, or in a blank line" {
  expect doubt_in(each("\u{c}# Page 2", "\r# Page 2", "\u{2028}\u{200b}", "")) is none
}

test "a character that's only like a break is none" {
  expect doubt_in("# a{each("\t", "\u{e}", "\u{84}", "Å", "…", "\u{2027}", "\u{202a}")}b") is none
}
