test "a label is digits, a letter, or digits and then a letter, and is kept as it was typed" {
  label = each("4", "0", "02", "123456789012345678901234567890", "a", "Z", "x", "9b", "10X")
  expect split("{label}{each(".", ")")} 1 + 2") == Labeled { label, rest: "1 + 2" }
}

test "only digits, a letter, or digits and a letter, with their punctuation, are a label" {
  label = each("", "ii", "b9", "9bb", "9b2", "9 b", "4 ", "(4", "-4", "1,000", "é", "4é", "٤", "_")
  expect split("{label}{each(".", ")")} 1 + 2") is none
  expect split(each("4 1 + 2", "4: 1 + 2", "4] 1 + 2", "1 + 2.", "4", "")) is none
}

test "spaces of any kind are optional, before a label and after its punctuation" {
  spaces = ["", "  ", "\t", "\u{a0}", " \u{2009}\u{202f}"]
  line = "{each("", "\u{feff}")}{each(spaces)}{each("9b.", "9b)")}{each(spaces)}1 + 2"
  expect split(line) == Labeled { label: "9b", rest: "1 + 2" }
}

test "only the first full stop or bracket ends a label" {
  expect split("4.a) 1 + 2") == Labeled { label: "4", rest: "a) 1 + 2" }
  expect split("6.") == Labeled { label: "6", rest: "" }
}

test "what could be a decimal isn't taken for a label" {
  line = each("2.5 x 4 = 10", "0.5 + 1", "4.503 - 278", "1.234,567 + 1")
  expect split("{each("", " ", "\u{feff}\u{a0}")}{line}") fails CouldBeDecimal {}
}

test "a space, a bracket or a letter shows that a label is no decimal" {
  expect split(each("2. 5 x 4", "2.\u{2009}5 x 4", "2)5 x 4"))
    == Labeled { label: "2", rest: "5 x 4" }
  expect split("2a.5 x 4") == Labeled { label: "2a", rest: "5 x 4" }
}

test "no text makes splitting off a label panic" (text: Text) {
  _ = split(text) catch _ {}
}
