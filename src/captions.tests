// Watches a script as a pupil would. Each sentence has to speak of the digits that are highlighted,
// to say what's then written, and to have its sums right. A sentence of an unknown form fails.
import ./helpers { Sample, every_telling, figures_in, n }
import ./problem { Problem }
import ./script { Beat, Cell, Ink, Span }
import ./slips { Slip }

// A sentence such as "8 + 7 = 15" has the form "# + # = #", and the numbers 8, 7 and 15.
data Sentence { form: Text = "", numbers: List<Int> = [] }

fn Sentence.new(words: Str) -> Sentence {
  var sentence = Sentence {}
  for run in words.char_list().chunks_by(char => char.is_digit()) {
    text = Text.from_chars(run)
    if run[0].is_digit() { sentence.numbers.push(read(text)) }
    sentence.form.add(if run[0].is_digit() { "#" } else { text })
  }

  sentence
}

fn read(digits: Str) -> Int { digits.to_int() else panic("not a number: {digits}") }

// The number that a beat writes in this ink, if any.
fn Beat.writes(self, ink: Ink) -> Int? {
  digits =
    figures_in(@strokes).filter(figure => figure.ink == ink and figure.text.to_int() is not none)
  digits.sorted_by(figure => figure.cell.x).map(figure => figure.text).join("").to_int()
}

type Viewer {
  problem: Problem,
  answer: Text,
  slip: Slip?,
  squares: Map<Cell, Text> = Map(),  // what's been written, and isn't crossed out
  total: Int = 0,                    // what the last sum came to
  short: (Int, Int)? = none,         // the digits of a column that's being borrowed for
}

fn Viewer.read(self, span: Span) -> Int? {
  var digits = ""
  for x in span.left..=span.right { digits.add(@squares.get(Cell { x, y: span.y }) else "") }
  digits.to_int()
}

// Returns false if the sentence is wrong, and none if it isn't about adding or multiplying.
fn Viewer.hears_carrying(edit self, said: Sentence, seen: [Int], beat: Beat) -> Bool? {
  (pencil, carry) = (beat.writes(:pencil), beat.writes(:carry))
  total = replace(edit @total, said.numbers.last() else 0)
  match (said.form[..], said.numbers[..]) {
    ("There's only # here" | "This column comes to #", [sum]) => seen.sum() == sum
    ("# × # = #", [a, b, product]) => seen == [a, b]
      and @is_product(a, b, product)
      and (beat.caption.contains("Write") or pencil == product)
    ("# × # = #, and # carried makes #", [a, b, product, carried, sum]) =>
      seen == [a, b, carried] and @is_product(a, b, product) and sum == product + carried
    ("# + # carried = #, and # × # = #", [a, carried, sum, again, b, product]) =>
      seen == [a, b, carried] and sum == a + carried and again == sum and product == sum * b
    (form, [.., sum]) if form.starts_with("# + #") and form.ends_with(" = #") =>
      said.numbers == seen + [sum] and seen.sum() == sum
    ("Write #", [digit]) => pencil == digit and carry is none and digit == total
    ("Write # and carry #", [digit, carried]) => pencil == digit
      and carry == carried
      and total
        == if @slip is some(:carries_wrong_digit) {
          digit * 10 + carried
        } else {
          carried * 10 + digit
        }
    ("Write #, and carry nothing", [digit]) if @slip is some(:carries_wrong_digit) =>
      pencil == digit and carry is none and total == digit * 10
    ("Write #, and carry nothing", [digit]) =>
      @slip is not none and pencil == digit and carry is none and digit == total % 10
    ("Write nothing, as the row is still #", [0]) => total == 0 and beat.strokes.is_empty()
    ("Now multiply by #, starting in the ones column", [digit]) =>
      @slip is some(:no_placeholders) and seen == [digit]
    (form, [digit, .., zeros]) if form.starts_with("The # is in ") => seen == [digit]
      and zeros == -beat.focus[0].left
      and figures_in(beat.strokes).size == zeros
      and form.contains(" in {column_words(zeros)}, so")
      and (zeros < 6 or said.numbers[1] == zeros + 1)
    ("Cross out the old carries", []) => beat.strokes.any(stroke => stroke is :cross_out(_, _))
    ("Now add up the rows", []) => {
      // A habit in carrying applies to the rows, and not to their sum.
      if @slip is some(:carries_wrong_digit) { @slip = none }
      true
    }
    else => none
  }
}

fn column_words(place: Int) -> Text {
  names = ["ones", "tens", "hundreds", "thousands", "ten thousands", "hundred thousands"]
  if place < names.size { "the {names[place]} column" } else { "column # from the right" }
}

fn Viewer.is_product(self, a: Int, b: Int, product: Int) -> Bool {
  product == if @slip is some(:times_zero_is_same) and min(a, b) == 0 { max(a, b) } else { a * b }
}

fn Viewer.hears_borrowing(edit self, said: Sentence, seen: [Int], beat: Beat) -> Bool? {
  pencil = beat.writes(:pencil)
  rewritten = figures_in(beat.strokes)
    .filter(figure => figure.ink is :borrow)
    .map(figure => read(figure.text))
  (action, fate) = said.form.cut_text(": ")
  numbers = said.numbers[action.count("#") * Int(fate is not none)..]
  match (fate else action, numbers) {
    ("# is less than #", [top, bottom]) => {
      @short = (top, bottom)
      top < bottom
    }
    ("# becomes #, and # becomes #", [lender, left, had, has]) => names_the_ten(
      action, beat, lender,
    )
      and seen == [lender, had]
      and rewritten == [left, has]
      and has == had + 10
      and left == if @slip is some(:zero_becomes_nine) and lender == 0 { 9 } else { lender - 1 }
    ("# stays as it is, and # becomes #", [lender, had, has]) => names_the_ten(action, beat, lender)
      and @slip is not none
      and seen == [lender, had]
      and rewritten == [has]
      and has == had + 10
    ("# − # = #", _) if action == "Turn it around" => @slip is not none
      and numbers == seen.reversed() + [seen[1] - seen[0]]
      and pencil == numbers[2]
    ("# − # = #", [top, bottom, difference]) => seen == [top, bottom]
      and difference == top - bottom
      and pencil == difference
      and (@short.take() else (top - 10, bottom)) == (top - 10, bottom)
    ("# − # can't be done, so write #", [top, bottom, digit]) =>
      @slip is not none and seen == [top, bottom] and top < bottom and pencil == digit
    ("There's nothing to take from #", [top]) => seen == [top] and pencil == top
    else => none
  }
}

// The words and the rod both go from the lender's column to the receiver's.
fn names_the_ten(action: Str, beat: Beat, lender: Int) -> Bool {
  (from, to) = (beat.focus[0].left, beat.focus[1].left)
  units = ["one", "ten", "hundred", "thousand"]
  words = if lender == 0 {
    "Borrow from the #"
  } else if -from < units.size {
    "Break a {units[-from]} into ten {units[-to]}s"
  } else {
    "Break one from the left into ten"
  }

  action == words
    and beat.strokes.count(stroke => stroke is :break_ten(a, b) and (a.x, b.x) == (from, to)) == 1
}

fn Viewer.hears_dividing(edit self, said: Sentence, seen: [Int], beat: Beat) -> Bool? {
  pencil = beat.writes(:pencil)
  match (said.form[..], said.numbers[..]) {
    ("# doesn't go into #", [divisor, part]) => @hears_times(divisor, part, 0, seen)
    ("# goes into # once", [divisor, part]) => @hears_times(divisor, part, 1, seen)
    ("# goes into #, # times", [divisor, part, times]) => @hears_times(divisor, part, times, seen)
    ("Write nothing, and move on", []) => beat.strokes.size == beat.caption.count("is forgotten")
      and beat.strokes.all(stroke => stroke is :cross_out(_, _))
    ("Bring down the # to make #", [digit, part]) => {
      to = figures_in(beat.strokes)[0].cell
      crossed = beat.strokes.any(stroke => stroke is :cross_out(_, _))
      beside = if crossed { 0 } else { @read(Span { left: 0, right: to.x, y: to.y }) else 0 }
      seen == [digit] and pencil == digit and part == beside * 10 + digit
    }
    ("The # left over is forgotten", [left]) => {
      // It stands where the next digit is brought down to, or else in the dividend, before that
      // digit.
      row = if beat.caption.contains("Bring down") {
        Span { left: 0, right: beat.focus[0].left, y: figures_in(beat.strokes)[0].cell.y }
      } else {
        Span { left: 0, right: beat.focus[1].left - 1, y: 0 }
      }

      @slip is not none and @read(row) == left
    }
    ("The # left over is the remainder", [left]) => seen == [left] and pencil == left
    ("The # left over is ignored", [left]) => @slip is not none and seen == [left]
    else => none
  }
}

fn Viewer.hears_times(edit self, divisor: Int, part: Int, times: Int, seen: [Int]) -> Bool {
  @total = times
  seen == [divisor, part]
    and (times == part / divisor
      or (@slip is some(:remainder_too_big) and times == part / divisor - 1))
}

fn Viewer.hears(edit self, words: Str, beat: Beat) -> Bool {
  if words.starts_with("So the answer is ") { return words == "So the answer is {@answer}" }
  if words.starts_with("Set out the ") { return words == @opening(beat) }
  said = Sentence(words)
  seen = beat.focus.filter_map(span => @read(span))
  @hears_dividing(said, seen, beat)
    else @hears_borrowing(said, seen, beat)
    else @hears_carrying(said, seen, beat)
    else false
}

fn Viewer.opening(self, beat: Beat) -> Text {
  if @problem is :divide(dividend, _) {
    return "Set out the division, with {dividend} under the bar"
  }

  name = if @slip is some(:adds_instead) { "addition" } else { @problem.operation().name }
  are_ones_aligned =
    figures_in(beat.strokes).count(figure => figure.cell.x == 0) == @problem.numbers().size
  "Set out the {name}, with the numbers lined up on the {if are_ones_aligned { "right" } else { "left" }}"
}

fn Viewer.watch(edit self, beat: Beat) {
  for words in beat.caption.trim_suffix(".").split_text(". ") {
    is_true = @hears(words, beat)
    complaint = if is_true { "" } else { "{@problem}, with {@slip?.name else "no slip"}: {words}" }
    expect complaint == ""
  }

  for stroke in beat.strokes {
    if stroke is :cross_out(cell, _) { _ = @squares.swap_remove(cell) }
    if stroke is :write(figure) { @squares[figure.cell] = figure.text }
  }
}

fn check_captions(problem: Problem) {
  for (attempt, paper) in every_telling(problem) {
    var viewer = Viewer { problem, answer: "{attempt.worked.answer()}", slip: attempt.slip }
    for beat in paper.beats { viewer.watch(beat) }
  }
}

test "each caption is true of the paper as it stands" (sample: Sample) {
  check_captions(sample.problem())
}

test "each caption is true in a long column, and beyond the columns that have names" {
  check_captions(:add(List.filled(each(8, 9, 200), n("989"))))
  (a, b) = (n("900010007"), n("12345678"))
  check_captions(each(Problem.subtract(a, b), :multiply(n("47"), b), :divide(a, b)))
}
