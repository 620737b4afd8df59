import ./helpers { Sample }

fn problems_in(text: Str) -> List<Text> {
  parse(text).exercises.map(exercise => "{exercise.problem}")
}

test "operations may vary, and a repeat is kept" {
  expect problems_in("1 + 2\n7 / 2 = 3 r 1\n1 + 2") == ["1 + 2", "7 ÷ 2", "1 + 2"]
}

test "blank lines and comments are skipped, whatever spaces they begin with" {
  spaces = each("", "  ", "\t", "\u{a0}", " \u{2009}\u{202f}")
  expect problems_in("{spaces}\n{spaces}# 5 / 0\n1 + 2\n{spaces}#\n{spaces}") == ["1 + 2"]
}

test "a sheet from Windows is taken, whatever its first line is" {
  first = each("", "\r\n", "# Page 1\r\n")
  expect problems_in("\u{feff}{first}1 + 2 = 3\r\n\r\n3 x 4\r\n") == ["1 + 2", "3 × 4"]
}

test "the first bad line is named, counting those that were skipped" {
  expect parse("# Page 3\n52 - 17 = 45\n\n17 - 52 = 35\n5 / 0\n") fails :bad_line(
    4,
    :bad_problem(:below_zero),
  )
  expect parse("1 + 2 = 3 # neat") fails :bad_line(1, :bad_problem(:bad_answer))
  expect parse("1 + 2\r\n-\r\n") fails :bad_line(2, :bad_problem(:bad_number))
}

test "a sheet needs a problem" {
  expect parse(each("", "\u{feff}", "\n \n", "# Page 4\n\n")) fails :no_problems
}

test "each line is read as it is alone" (first: Sample, rest: List<Sample>, answer: u16) {
  lines = ["{first.problem()} = {answer}"] + rest.map(sample => "{sample.problem()}")
  expect parse(lines.join(each("\n", "\r\n", "\n\n# Next\n"))).exercises
    == lines.map(line => problem.parse(line))
}

test "a problem is named by its label, or else by its place among all the problems" {
  expect parse("9b. 1 + 2\n# Part B\n3 + 4\n\n2) 5 + 6\n02.\t7 + 8\n9 + 0").names
    == ["9b", "2", "2", "02", "5"]
}

test "a problem that was pasted after its label may bring a byte-order mark" {
  expect problems_in("4.{each("", " ")}\u{feff}1 + 2") == ["1 + 2"]
  expect parse(
    each("4\u{feff}. 1 + 2", "4. 1 \u{feff}+ 2", "\u{feff}\u{feff}\u{feff}4. 1 + 2")
  ) fails :bad_line(1, :bad_problem(:bad_number))
}

test "a label needs a problem after it, and only one label is taken" {
  expect parse("1 + 2\n{each("6.", " a) ", "6. # skipped", "6. = 3", "6) 12")}") fails :bad_line(
    2,
    :bad_problem(:no_operation),
  )
  expect parse(
    each("4. a) 1 + 2", "4.. 1 + 2", "4.) 1 + 2", "4. 2.5 x 4", "4).5 x 4")
  ) fails :bad_line(1, :bad_problem(:bad_number))
}

test "a comment may have a label in it" {
  expect problems_in("# 4. 5 / 0\n# 2.5 x 4\n1 + 2") == ["1 + 2"]
}

test "a comment that may hide a problem is a bad line like any other" {
  expect parse("# 4. 5 / 0\n#2.5 x 4\n5 / 0") fails :bad_line(2, :bad_comment(:numbered))
  expect parse("# Monday\r1 + 2\r3 + 4\r") fails :bad_line(1, :bad_comment(:runs_on))
  expect parse("# One\u{2028}\n\u{c}\n5 / 0\n#2 1 + 2") fails :bad_line(
    3,
    :bad_problem(:division_by_zero),
  )
}

// Whatever an editor may show as the end of a line.
table Ending          | text: Str {
  lf                  | "\n"
  cr_lf               | "\r\n"
  cr                  | "\r"
  vertical_tab        | "\u{b}"
  form_feed           | "\u{c}"
  next_line           | "\u{85}"
  line_separator      | "\u{2028}"
  paragraph_separator | "\u{2029}"
}

table Writing  | text: Str   | is_problem: Bool {
  nothing      | ""          | false
  bare_comment | "#"         | false
  heading      | "# 7/1"     | false
  remark       | "#Page #2"  | false
  plain        | "1 + 2 = 3" | true
  unanswered   | "1 + 2"     | true
  labeled      | "b) 1 + 2"  | true
  numbered     | "#2 1 + 2"  | true
}

table Indent | text: Str {
  flush      | ""
  typed      | " \t"
  pasted     | "\u{a0}\u{2009}\u{202f}"
}

data SeenLine { indent: Indent, writing: Writing, ending: Ending }

fn check_none_lost(seen: [SeenLine]) {
  text = seen.map(line => "{line.indent.text}{line.writing.text}{line.ending.text}").join("")
  page = parse("3 x 4\n{text}") catch _ {
    expect seen.any(line => line.writing is :numbered or line.ending is not :lf | :cr_lf)
    return
  }

  expect page.exercises.size == 1 + seen.count(line => line.writing.is_problem)
}

test "a sheet that's accepted has every problem that she sees on it" (seen: List<SeenLine>) {
  for count in 0..=seen.size { check_none_lost(seen[..count]) }
}

test "no problem is lost from any two lines, however they're written and ended" {
  var lines = List<SeenLine>()
  for indent in Indent.all {
    for writing in Writing.all {
      for ending in Ending.all { lines.push(SeenLine { indent, writing, ending }) }
    }
  }

  for first in lines {
    for second in lines { check_none_lost([first, second]) }
  }
}
