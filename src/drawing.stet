// Draws a script's strokes as SVG. The square at x = 0, y = 0 has its corner at the origin.
import markup
import ./script { Cell, Figure, Script, Span, Stroke }

pub const square = 44

// A rectangle of squares, inclusive.
pub data Bounds { left: Int = 0, right: Int = 0, top: Int = 0, bottom: Int = 0 }

pub fn Bounds.columns(self) -> Int { @right - @left + 1 }
pub fn Bounds.rows(self) -> Int { @bottom - @top + 1 }

pub fn Bounds.around(self, other: Bounds) -> Bounds {
  Bounds {
    left: min(@left, other.left),
    right: max(@right, other.right),
    top: min(@top, other.top),
    bottom: max(@bottom, other.bottom),
  }
}

// Tens are broken up in this many rows, which are kept clear at the top of the paper.
const tray_rows = 2

// The squares that are drawn on, and some room above them.
pub fn bounds_of(paper: Script) -> Bounds {
  var bounds = Bounds {}, needs_tray = false
  for beat in paper.beats {
    for stroke in beat.strokes {
      Span { left, right, y } = stroke.span()
      bounds = bounds.around(Bounds { left, right, top: y, bottom: y })
      if stroke is :break_ten(_, _) { needs_tray = true }
    }
  }

  bounds.top -= if needs_tray { tray_rows } else { 1 }
  bounds
}

fn middle(square_index: Int) -> Int { square_index * square + square / 2 }

// Small figures sit low in their square, close to the digit that they belong to.
fn baseline(y: Int, is_small: Bool) -> Int {
  y * square + if is_small { 37 } else { 33 }
}

fn figure(drawn: Figure, ms: Int) -> Html {
  Figure { cell, text, ink, .. } = drawn
  (x, y) = (middle(cell.x), baseline(cell.y, ink.is_small))
  from = drawn.from else return """
    <text class="figure {ink.name}" x="{x}" y="{y}" style="--t:{ms}ms">{text}</text>
    """

  dx = (from.x - cell.x) * square
  dy = (from.y - cell.y) * square - if ink.is_small { 8 } else { 0 }
  """
    <text class="figure {ink.name} floats" x="{x}" y="{y}" style="--t:{ms}ms;--x:{dx}px;--y:{dy}px">{text}</text>
    """
}

// A rod of ten cubes rises from the lender, crosses over, bursts, and falls into the receiver.
fn breaking_ten(from: Cell, to: Cell, tray_top: Int, ms: Int) -> Html {
  var cubes = List<Html>()
  for at in 0..10 {
    y = at * 8 - 40
    (dx, dy) = (at % 2 * 16 - 8, at / 2 * 15 - 34 - y)
    cubes.push("""
      <rect x="-4" y="{y}" width="8" height="8" style="--dx:{dx}px;--dy:{dy}px"/>
      """)
  }

  tray_y = tray_top * square + tray_rows * square / 2
  (dx, dy, fall) = ((from.x - to.x) * square, middle(from.y) - tray_y, middle(to.y) - tray_y)
  """
    <g transform="translate({middle(to.x)} {tray_y})"><g class="rod" style="--t:{ms}ms;--x:{dx}px;--y:{dy}px;--fall:{fall}px">{cubes}</g></g>
    """
}

pub fn stroke(drawn: Stroke, bounds: Bounds, start: Duration) -> Html {
  ms = start.ms()
  span = drawn.span()
  (left, top) = (span.left * square, span.y * square)
  width = (span.right - span.left + 1) * square
  match drawn {
    :write(written) => figure(written, ms)
    :break_ten(from, to) => breaking_ten(from, to, bounds.top, ms)
    :cross_out(_, is_small) => {
      (bottom, rise) = (baseline(span.y, is_small) + 2, if is_small { 19 } else { 27 })
      """
        <path class="line cross" pathLength="1" d="M{left + 10} {bottom}l24 -{rise}" style="--t:{ms}ms"/>
        """
    }
    :rule_under(_) => """
      <path class="line" pathLength="1" d="M{left} {top + square}h{width}" style="--t:{ms}ms"/>
      """
    :bracket(_) => """
      <path class="line" pathLength="1" d="M{left - 3} {top + square}q14 -22 0 -{square}h{width + 3}" style="--t:{ms}ms"/>
      """
    :box_answer(_) => """
      <rect class="line box" pathLength="1" x="{left + 2}" y="{top + 4}" width="{width - 4}" height="{square - 8}" rx="9" style="--t:{ms}ms"/>
      """
  }
}

// A patch of color behind some squares.
pub fn patch(span: Span, class: Literal) -> Html {
  width = (span.right - span.left + 1) * square
  """
    <rect class="{class}" x="{span.left * square + 2}" y="{span.y * square + 2}" width="{width - 4}" height="{square - 4}" rx="8"/>
    """
}

// Shows something from `start` until `end`, or for good if there's no end.
pub fn timed(content: [Html], start: Duration, end: Duration?) -> Html {
  until = end else return """
    <g class="lasting" style="--t:{start.ms()}ms">{content}</g>
    """

  """
    <g class="passing" style="--t:{start.ms()}ms;--d:{(until - start).ms()}ms">{content}</g>
    """
}
