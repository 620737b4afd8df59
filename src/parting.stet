// Finds where two workings of one problem go different ways.
import ./script { Beat, Cell, Script, Span }

// The first beat in which they say, highlight or draw different things, or none if there's no such
// beat.
pub fn first_difference(a: Script, b: Script) -> Size? {
  claim every at in 0..(result else min(a.beats.size, b.beats.size)) { a.beats[at] == b.beats[at] }
  claim if result is some(at) { a.beats[at] != b.beats[at] }

  for at in 0..min(a.beats.size, b.beats.size) {
    if a.beats[at] != b.beats[at] { return at }
  }

  none
}

// The squares to point out, of those that one beat draws on and the other doesn't. If they differ
// in what they write, the crossing out and ruling that go with it would only be clutter. If they
// draw the same, then it's from different digits, and those are pointed out.
pub fn disputed(a: Beat, b: Beat) -> List<Span> {
  if a.strokes == b.strokes { return in_only_one(highlighted(a), highlighted(b)) }

  var differing = in_only_one(a.strokes, b.strokes)
  if differing.any(stroke => stroke is :write(_)) {
    differing.retain(stroke => stroke is :write(_))
  }

  Set.of(differing.map(stroke => stroke.span())).keys()
}

// Of these spans, those with a square that isn't the same on the two finished papers.
pub fn still_disputed(spans: [Span], a: Script, b: Script) -> List<Span> {
  ringed = Set.of(spans.flat_map(span => cells(span)))
  differing = Set.of(in_only_one(contents(a, ringed), contents(b, ringed)).map(((cell, _)) => cell))
  spans.filter(span => cells(span).any(cell => differing.has(cell)))
}

// What a reader finds in a square, whenever it was put there. Its ink counts only in that a
// placeholder 0 differs from a 0 that was worked out.
type Content = figure(text: Text, is_placeholder: Bool) | crossing_out

fn contents(paper: Script, among: Set<Cell>) -> List<(Cell, Content)> {
  var found = List<(Cell, Content)>()
  for beat in paper.beats {
    for stroke in beat.strokes {
      match stroke {
        :write(figure) if among.has(figure.cell) =>
          found.push((figure.cell, :figure(figure.text, figure.ink is :placeholder)))
        :cross_out(cell, _) if among.has(cell) => found.push((cell, :crossing_out))
        else => {}
      }
    }
  }

  found
}

fn cells(span: Span) -> List<Cell> {
  List.filled_by(span.right - span.left + 1, at => Cell { x: span.left + at, y: span.y })
}

// One square at a time.
fn highlighted(beat: Beat) -> List<Span> {
  beat.focus.flat_map(span => cells(span)).map(cell => cell.span())
}

fn in_only_one<T: Key + Copy>(a: [T], b: [T]) -> List<T> {
  (in_a, in_b) = (Set.of(a), Set.of(b))
  (a + b).filter(item => not (in_a.has(item) and in_b.has(item)))
}
