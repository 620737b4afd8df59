// Finds where two workings of one problem go different ways.
import ./script { Beat, Cell, Script, Span }

// The first beat in which they say, highlight or draw different things, or none if there's no such
// beat.
pub fn first_difference(a: Script, b: Script) -> Size? {
  claim every at in 0..(result else min(a.beats.size, b.beats.size)) { a.beats[at] == b.beats[at] }
  claim if result is some(at) { a.beats[at] != b.beats[at] }

  for at in 0..min(a.beats.size, b.beats.size) {
    if a.beats[at] != b.beats[at] { return at }
  }

  none
}

// The squares to point out, of those that one beat marks and the other doesn't. If they differ in
// what they write, the crossing out and ruling that go with it would only be clutter. If they draw
// the same, then it's from different digits, and those are pointed out.
pub fn disputed(a: Beat, b: Beat) -> List<Span> {
  if a.strokes == b.strokes { return in_only_one(highlighted(a), highlighted(b)) }

  var differing = in_only_one(a.strokes, b.strokes)
  if differing.any(stroke => stroke is :write(_)) {
    differing.retain(stroke => stroke is :write(_))
  }

  Set.of(differing.map(stroke => stroke.span())).keys()
}

// One square at a time.
fn highlighted(beat: Beat) -> List<Span> {
  beat.focus.flat_map(
    span => List.filled_by(
      span.right - span.left + 1,
      at => Cell { x: span.left + at, y: span.y }.span(),
    )
  )
}

fn in_only_one<T: Key + Copy>(a: [T], b: [T]) -> List<T> {
  (in_a, in_b) = (Set.of(a), Set.of(b))
  (a + b).filter(item => not (in_a.has(item) and in_b.has(item)))
}
