// Finds where two workings of one problem go different ways.
import ./script { Script, Span, Stroke }

// The first beat in which they draw different things, or none if there's no such beat. What the
// captions say doesn't count.
pub fn first_difference(a: Script, b: Script) -> Size? {
  claim every at in 0..(result else min(a.beats.size, b.beats.size)) {
    a.beats[at].strokes == b.beats[at].strokes
  }

  claim if result is some(at) { a.beats[at].strokes != b.beats[at].strokes }

  for at in 0..min(a.beats.size, b.beats.size) {
    if a.beats[at].strokes != b.beats[at].strokes { return at }
  }

  none
}

// The squares to point out, of those that one beat marks and the other doesn't. If they differ in
// what they write, the crossing out and ruling that go with it would only be clutter.
pub fn disputed(a: [Stroke], b: [Stroke]) -> List<Span> {
  (in_a, in_b) = (Set.of(a), Set.of(b))
  var differing = (a + b).filter(stroke => not (in_a.has(stroke) and in_b.has(stroke)))
  if differing.any(stroke => stroke is :write(_)) {
    differing.retain(stroke => stroke is :write(_))
  }

  Set.of(differing.map(stroke => stroke.span())).keys()
}
