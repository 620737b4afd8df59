// Reads the SVG back, and compares it with the Picture that it was written from.
import ./helpers { Sample, every_attempt }
import ./lesson { Lesson }
import ./problem as problems { Exercise }
import ./script { Cell, Stroke }

fn Picture.svg(self) -> Text {
  var bytes = List<u8>()
  @write(piece => bytes.extend(piece))
  bytes.into_text() else panic("it isn't UTF-8")
}

// The whole number that follows a marker, such as `--t:`.
fn number_after(element: Str, marker: Str) -> Int {
  rest = element.cut_text(marker).1 else panic("no {marker} in {element}")
  rest[..rest.skip(0, ascii_set("-0123456789"))].to_int() else panic("no number in {element}")
}

fn square_at(x: Int, y: Int) -> Cell { Cell { x: x.floor_div(44), y: y.floor_div(44) } }

// What the <text> elements say, without the spaces that wrapping may change.
fn words_in(markup: Str) -> Text {
  texts = markup.split_text("<text ").list()[1..].map(rest => rest.cut('>').1 else "")
  unspaced(texts.map(text => text.cut('<').0).join("").replace("&#39;", "'"))
}

fn unspaced(text: Str) -> Text { text.replace(" ", "") }

fn check_stroke(element: Str, stroke: Stroke) {
  span = stroke.span()
  corner = Cell { x: span.left, y: span.y }
  match stroke {
    :write(figure) => {
      expect element.starts_with("<text class=\"figure {figure.ink.name}")
      expect words_in(element) == figure.text
      expect square_at(number_after(element, ` x="`), number_after(element, ` y="`)) == figure.cell
    }
    :break_ten(from, to) => {
      expect element.contains(`class="rod"`)
      x = number_after(element, "translate(")
      expect (x.floor_div(44), (x + number_after(element, "--x:")).floor_div(44)) == (to.x, from.x)
    }
    :cross_out(_, _) => {
      expect element.starts_with(`<path class="line cross"`)
      x = number_after(element, ` d="M`)
      expect square_at(x, number_after(element, " d=\"M{x} ")) == corner
    }
    :box_answer(_) => {
      (x, y) = (number_after(element, ` x="`), number_after(element, ` y="`))
      expect square_at(x, y) == corner
      expect square_at(x + number_after(element, ` width="`), y).x == span.right
    }
    :rule_under(_) => expect element.contains("M{span.left * 44} {(span.y + 1) * 44}h")
    :bracket(_) => expect element.contains(" {(span.y + 1) * 44}q")
  }
}

fn check_card(card: Str, panel: Panel, parting: Parting?) {
  beats = panel.paper.beats
  (head, some(paper)) = card
      .cut_text("\n<g transform=\"translate(").1
      ?.cut_text("\n<g transform=\"translate(")
    else panic("no paper in {card}")
  expect card.lines()
      .count(line => line.contains(`"heading"`) and words_in(line) == unspaced(panel.heading))
    == 1
  captions = head.lines().filter(line => line.contains("--t:"))
  expect captions.map(line => (number_after(line, "--t:"), words_in(line)))
    == List.filled_by(beats.size, at => (panel.starts[at].ms(), unspaced(beats[at].caption)))

  // Every stroke is drawn once, in order, and is over before the next beat or the pause begins.
  elements = paper.lines()
    .filter(line => ["figure", "line", "rod"].any(class => line.contains("class=\"{class}")))
  expect elements.size == beats.sum(beat => beat.strokes.size)
  var next = 0
  for at, beat in beats {
    var now = panel.starts[at]
    for stroke in beat.strokes {
      check_stroke(elements[next], stroke)
      start = number_after(elements[next], "--t:") * 1ms
      expect start >= now
      now = start + timeline.stroke_time(stroke)
      if parting is some(parted) {
        expect now <= parted.times.pause_start or start >= parted.times.pause_end
      }

      next += 1
    }

    expect now <= (panel.starts.get(at + 1) else now)
  }

  rings = paper.lines().filter(line => line.contains(`class="disputed"`))
  expect rings.map(line => (number_after(line, "--t:"), line.count("<rect")))
    == if parting is some(parted) {
      [(parted.times.pause_start.ms(), parted.squares.size)]
    } else {
      []
    }
}

fn check_svg(drawn: Picture) {
  svg = drawn.svg()
  (top, some(rest)) = svg.cut_text(`<g class="correct"`) else panic("no card")
  cards = rest.split_text(`<g class="pupil"`).list()
  expect cards.size == drawn.panels.size
  for at, panel in drawn.panels { check_card(cards[at], panel, drawn.parting) }

  expect words_in(top).starts_with(unspaced(drawn.title + drawn.findings.join("")))
  banners = top.split_text(`<g class="passing"`).filter(group => group.contains(`class="banner"`))
  expect banners.map(group => (number_after(group, "--t:"), number_after(group, "--d:")))
    == if drawn.parting is some(parted) { [(parted.times.pause_start.ms(), 5000)] } else { [] }
}

fn lesson_on(sample: Sample, choice: u8) -> Lesson {
  problem = sample.problem()
  attempts = every_attempt(problem)
  answer = attempts[choice % attempts.size].worked.answer()
  Lesson(Exercise { problem, pupil_answer: answer })
}

test "the SVG has each word and stroke of the picture, in its place and at its time" (
  sample: Sample,
  choice: u8,
) {
  taught = lesson_on(sample, choice)
  check_svg(taught.picture(taught.blamed().last()))
}

fn picture_of(line: Str) -> Picture {
  taught = Lesson(problems.parse(line))
  taught.picture(taught.blamed().first())
}

// The tags that can be seen at this time, each with the text that follows it.
fn frame(svg: Str, time: Duration) -> Text {
  var seen = "", groups = List<Bool>()
  for tag in svg.split('<').list()[1..] {
    start = if tag.contains("\"--t:") { number_after(tag, "--t:") } else { 0 }
    is_over = tag.contains(`class="passing"`) and time.ms() >= start + number_after(tag, "--d:")
    is_due = start <= time.ms() and not is_over
    if is_due and not groups.has(false) { seen.add("<{tag}") }
    if tag.starts_with("g ") { groups.push(is_due) }
    if tag.starts_with("/g>") { _ = groups.pop() }
  }

  seen
}

// What one card shows in a frame. A square that's crossed out has a / after its figure, and a
// placeholder is in parentheses.
data Side { squares: Map<Cell, Text> = Map(), rings: List<Span> = [] }

fn Side.new(card: Str) -> Side {
  var side = Side {}
  for tag in card.split('<') {
    if tag.contains(`class="figure`) {
      cell = square_at(number_after(tag, ` x="`), number_after(tag, ` y="`))
      figure = words_in("<{tag}")
      side.squares[cell] = if tag.contains("placeholder") { "({figure})" } else { figure }
    } else if tag.contains(`class="line cross"`) {
      x = number_after(tag, ` d="M`)
      side.squares[square_at(x, number_after(tag, " d=\"M{x} "))].add("/")
    } else if tag.contains(`class="disputed"`) {
      (x, y) = (number_after(tag, ` x="`), number_after(tag, ` y="`))
      (first, last) = (square_at(x, y), square_at(x + number_after(tag, ` width="`), y))
      side.rings.push(Span { left: first.x, right: last.x, y: first.y })
    }
  }

  side.rings.sort_by(ring => (ring.y, ring.left, ring.right))
  side
}

fn Side.inside(self, ring: Span) -> Text {
  cells = List.filled_by(ring.right - ring.left + 1, at => Cell { x: ring.left + at, y: ring.y })
  cells.map(cell => "{@squares.get(cell) else ""}").join(" ")
}

fn Side.ringed(self) -> List<Text> { @rings.map(ring => @inside(ring)) }

// The correct side, and then the pupil's.
fn sides(svg: Str, time: Duration) -> List<Side> {
  frame(svg, time).split_text(`<g class="pupil"`).map(card => Side(card))
}

test "digits that end up the same on both sides aren't left ringed" {
  expect sides(picture_of("503 - 278 = 325").svg(), 1h).map(side => side.ringed())
    == [["4", "10/"], ["", "9"]]
  for side in sides(picture_of("3004 - 1678 = 1436").svg(), 1h) {
    expect not side.rings.is_empty() and not side.ringed().has("2") and not side.ringed().has("14")
  }

  // The rings were on the 2 and the 6 of the problem itself.
  last = frame(picture_of("105 x 26 = 230").svg(), 1h)
  expect not last.contains(`class="disputed"`) and not last.contains("red rings")
}

test "a placeholder 0 stays ringed where the pupil has a 0 in pencil" {
  svg = picture_of("45 x 26 = 360").svg()
  expect sides(svg, 1h).map(side => side.ringed()) == [["(0)"], ["0"]]
  expect frame(svg, 1h).contains("red rings")
}

// What the pupil's card says in this font, in a frame. A caption's font is `words`.
fn on_pupils_card(seen: Str, font: Font) -> Text {
  card = seen.cut_text(`<g class="pupil"`).1 else panic("there's no pupil's card")
  lines = card.split('<').filter(tag => tag.starts_with("text class=\"{font.name}\""))
  lines.map(tag => words_in("<{tag}")).join("")
}

test "a pupil who goes column by column isn't stopped at a 0 in the ones, which she gets right" {
  (line, replay, step, ringed) = each(
    ("34 x 20 = 60", 1, "3 × 2 = 6. Write 6.", "6"),
    ("50 x 20 = 100", 2, "5 × 2 = 10. Write 10.", "10"),
    ("205 x 30 = 600", 1, "0 × 3 = 0. Write 0.", "0"),
    ("34 x 200 = 600", 1, "3 × 0 = 0. Write 0.", "0"),
  )
  taught = Lesson(problems.parse(line))
  drawn = taught.picture(taught.blamed()[replay - 1])
  (svg, times) = (drawn.svg(), drawn.parting?.times else panic("a replay parts"))
  expect on_pupils_card(frame(svg, times.pause_start), :words) == unspaced(step)
  for time in [times.pause_start, times.end + 1h] {
    expect sides(svg, time).map(side => side.ringed().join("")) == ["", ringed]
  }
}

// A picture for each slip that's blamed for one of the answers that a pupil might get.
fn replays(sample: Sample, choice: u8) -> List<Picture> {
  taught = lesson_on(sample, choice)
  taught.blamed().map(mistake => taught.picture(mistake))
}

test "every ring stays from the pause to the end, and then only where the sides differ" (
  sample: Sample,
  choice: u8,
) {
  for drawn in replays(sample, choice) {
    parted = drawn.parting else panic("a replay parts")
    (svg, times) = (drawn.svg(), parted.times)
    all = parted.squares.sorted_by(ring => (ring.y, ring.left, ring.right))
    expect sides(svg, times.pause_start - 1ms).all(side => side.rings.is_empty())
    for time in [times.pause_start, times.end - 1ms] {
      expect sides(svg, time).map(side => side.rings) == [all, all]
    }

    for time in [times.end, times.end + 1h] {
      both = sides(svg, time)
      differing = all.filter(ring => both[0].inside(ring) != both[1].inside(ring))
      expect both.map(side => side.rings) == [differing, differing]
      expect frame(svg, time).contains("red rings") == (differing.size > 0)
    }
  }
}

test "the first frame doesn't give the slip away" {
  first = frame(picture_of("503 - 278 = 325").svg(), 0s)
  expect not first.contains("zero-becomes-nine") and not first.contains("nines-for-free")
  expect words_in(first).contains(unspaced("The pupil's working"))
}

test "no slip is named or described until the pause begins, and then all are" (
  sample: Sample,
  choice: u8,
) {
  taught = lesson_on(sample, choice)
  for drawn in replays(sample, choice) {
    (svg, times) = (drawn.svg(), drawn.parting?.times else panic("a replay parts"))
    for time in [0s, times.pause_start - 1ms, times.pause_start, times.pause_end, times.end + 1h] {
      seen = frame(svg, time)
      (words, is_told) = (words_in(seen), time >= times.pause_start)
      expect on_pupils_card(seen, :heading)
        == unspaced(if is_told { drawn.panels[1].heading } else { "The pupil's working" })
      expect words.contains(unspaced("The correct working"))
      expect words.contains(unspaced(drawn.findings[0]))
      for mistake in taught.blamed() {
        expect words.contains(mistake.slip.printed_name()) == is_told
        expect words.contains(unspaced(mistake.slip.description)) == is_told
      }
    }
  }
}

test "a picture with no replay has its findings from the start" (sample: Sample, choice: u8) {
  drawn = lesson_on(sample, choice).picture(none)
  expect words_in(frame(drawn.svg(), 0s)).contains(unspaced(drawn.findings.join("")))
}
