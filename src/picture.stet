// Lays out the whole SVG: a title, a card for each working, and the findings.
import io
import markup
import ./drawing { Bounds, square }
import ./script { Script, Span }
import ./timeline
import ./wrapping { wrap }

pub type Role = correct | pupil

// `starts` has the time of each of the script's beats.
pub data Panel { role: Role, heading: Text, paper: Script, starts: List<Duration> }
  where starts.size == paper.beats.size

// Where and when two workings part. All of `squares` are ringed from the pause, and those in
// `lasting` stay ringed once both workings have finished.
pub data Parting { squares: List<Span>, lasting: List<Span>, times: timeline.Comparison }

pub data Picture {
  title: Text,
  panels: List<Panel>,
  parting: Parting? = none,
  findings: List<Text>,  // the verdict, and then a line for each slip
}

const style: Html = embed "style.html"

const margin = 24
const padding = 16
const toolbar_height = 46
const fewest_columns = 12

// The viewer chooses the font, so a character's width is a generous guess.
table Font | line_height: Int | character_width: Int {
  title    | 38               | 20
  heading  | 23               | 10
  words    | 23               | 9
}

fn Font.wrap(self, text: Str, width: Int) -> List<Text> { wrap(text, width / @character_width) }

fn Font.draw(self, lines: [Text], x: Int, top: Int) -> List<Html> {
  List<Html>.filled_by(lines.size, at => """
    <text class="{@name}" x="{x}" y="{top + (at + 1) * @line_height - 6}">{lines[at]}</text>
    """)
}

// Every card has the same shape, so that the same square is in the same place on each.
data Card { bounds: Bounds, columns: Int, tab_height: Int, paper_top: Int }

fn Card.new(panels: [Panel]) -> Card {
  var bounds = Bounds {}
  for panel in panels { bounds = bounds.around(drawing.bounds_of(panel.paper)) }
  columns = max(bounds.columns() + 2, fewest_columns)

  text_width = columns * square - 2 * padding
  var heading_lines = 0, caption_lines = 0
  for panel in panels {
    heading_lines = max(heading_lines, Font.heading.wrap(panel.heading, text_width).size)
    for beat in panel.paper.beats {
      caption_lines = max(caption_lines, Font.words.wrap(beat.caption, text_width).size)
    }
  }

  tab_height = heading_lines * Font.heading.line_height + 13
  Card {
    bounds,
    columns,
    tab_height,
    paper_top: tab_height + caption_lines * Font.words.line_height + 24,
  }
}

fn Card.width(self) -> Int { @columns * square }
fn Card.paper_height(self) -> Int { (@bounds.rows() + 1) * square }
fn Card.height(self) -> Int { @paper_top + @paper_height() }

fn Card.heading(self, words: Str) -> List<Html> {
  Font.heading.draw(Font.heading.wrap(words, @width() - 2 * padding), padding, 7)
}

// The pupil is asked to watch for the slip, so her heading doesn't name it until the pause.
fn Card.headings(self, panel: Panel, parting: Parting?) -> Html {
  named = @heading(panel.heading)
  (:pupil, some(pause)) = (panel.role, parting?.times.pause_start) else return "{named}"
  """
    {drawing.timed(@heading("The pupil's working"), 0s, pause)}
    {drawing.timed(named, pause, none)}
    """
}

// The page is written a piece at a time, since a long working makes a very large one.
fn Card.write(self, panel: Panel, parting: Parting?, x: Int, y: Int, put: fn(Html) fails io.Error) {
  put("""
    <g class="{panel.role.name}" transform="translate({x} {y})">
    <rect class="card" width="{@width()}" height="{@height()}"/>
    <rect class="tab" width="{@width()}" height="{@tab_height}"/>
    {@headings(panel, parting)}
    <g transform="translate(0 {@paper_top})"><rect fill="url(#grid)" width="{@width()}" height="{@paper_height()}"/></g>
    """)
  for at, beat in panel.paper.beats {
    lines = Font.words.wrap(beat.caption, @width() - 2 * padding)
    caption = Font.words.draw(lines, padding, @tab_height + 12)
    put(drawing.timed(caption, panel.starts[at], panel.starts.get(at + 1)))
  }

  left = ((@columns - @bounds.columns()) / 2 - @bounds.left) * square
  put("<g transform=\"translate({left} {@paper_top - @bounds.top * square})\">")
  for at, beat in panel.paper.beats {
    if beat.focus.is_empty() { continue }
    patches = beat.focus.map(span => drawing.patch(span, "focus"))
    put(drawing.timed(patches, panel.starts[at], panel.starts.get(at + 1)))
  }

  if parting is some(parted) { put(parted.rings()) }

  for at, beat in panel.paper.beats {
    var now = panel.starts[at] + timeline.lead_in
    for stroke in beat.strokes {
      put(drawing.stroke(stroke, @bounds, now))
      now += timeline.stroke_time(stroke)
    }
  }

  put("</g></g>")
}

fn Parting.rings(self) -> Html {
  lasting = Set.of(@lasting)
  rings = @squares.map(span => {
    ring = drawing.patch(span, "disputed")
    if lasting.has(span) { ring } else { drawing.timed([ring], @times.pause_start, @times.end) }
  })

  drawing.timed(rings, @times.pause_start, none)
}

// A line above the cards that says what to watch.
fn commentary(parted: Parting, y: Int) -> List<Html> {
  times = parted.times
  banner: Html = """
    <g transform="translate({margin} {y})"><rect class="banner" width="260" height="30" rx="15"/><path class="heading" d="M18 8h5v14h-5zM27 8h5v14h-5z"/><text class="heading" x="44" y="21">This is where they part</text></g>
    """
  var lines: List<Html> = [
    remark("Watch for where the two workings part.", y, 0s, times.pause_start),
    drawing.timed([banner], times.pause_start, times.pause_end),
    remark("The pupil goes on…", y, times.pause_end, times.pupil_end),
    remark("…and this is how it should go.", y, times.pupil_end, times.end),
  ]
  if not parted.lasting.is_empty() {
    lines.push(remark("The red rings mark where they parted.", y, times.end, none))
  }

  lines
}

fn remark(words: Text, y: Int, start: Duration, end: Duration?) -> Html {
  drawing.timed(Font.words.draw([words], margin, y + 4), start, end)
}

// The style sheet makes these work, so the picture needs no script.
fn buttons(right: Int, y: Int) -> Html {
  """
    <g transform="translate({right - 216} {y})">
    <g id="hold" class="button"><rect width="124" height="30" rx="15"/><text x="62" y="20">Point to pause</text></g>
    <g id="replay" class="button"><rect x="132" width="84" height="30" rx="15"/><text x="174" y="20">Replay</text></g>
    </g>
    """
}

// `lines` has the findings, wrapped to `width`. In a replay, the list of slips waits for the pause.
fn Picture.draw_findings(self, lines: [Text], width: Int, top: Int) -> List<Html> {
  drawn = Font.words.draw(lines, margin, top)
  parted = @parting else return drawn
  verdict_lines = Font.words.wrap(@findings[0], width).size
  drawn[..verdict_lines] + [drawing.timed(drawn[verdict_lines..], parted.times.pause_start, none)]
}

pub fn Picture.write(self, add: fn([u8]) fails io.Error) {
  card = Card(@panels)
  inner_width = @panels.size * (card.width() + margin) - margin
  title = Font.title.wrap(@title, inner_width)
  findings = @findings.flat_map(finding => Font.words.wrap(finding, inner_width))

  toolbar_top = margin + title.size * Font.title.line_height + 6
  cards_top = toolbar_top + toolbar_height
  findings_top = cards_top + card.height() + padding
  width = inner_width + 2 * margin
  height = findings_top + findings.size * Font.words.line_height + padding

  put_line(
    """
      <svg xmlns="http://www.w3.org/2000/svg" width="{width}" height="{height}" viewBox="0 0 {width} {height}">
      <title>{@title}</title>
      {style}<pattern id="grid" width="{square}" height="{square}" patternUnits="userSpaceOnUse"><path class="grid" d="M0 {square}V0H{square}V{square}z"/></pattern>
      <rect class="desk" width="{width}" height="{height}"/>
      {Font.title.draw(title, margin, margin)}
      {@draw_findings(findings, inner_width, findings_top)}
      {buttons(width - margin, toolbar_top)}
      """,
    add,
  )
  if @parting is some(parted) { put_line("{commentary(parted, toolbar_top)}", add) }
  for at, panel in @panels {
    card.write(
      panel,
      @parting,
      margin + at * (card.width() + margin),
      cards_top,
      piece => put_line(piece, add),
    )
  }

  put_line("</svg>", add)
}

fn put_line(piece: Html, add: fn([u8]) fails io.Error) { add(piece.xml() + "\n") }
