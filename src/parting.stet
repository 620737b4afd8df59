// Finds where two workings of one problem go different ways.
import ./script { Script, Span, Stroke }

// The first beat in which they draw different things, or none if there's no such beat. What the
// captions say doesn't count.
pub fn first_difference(a: Script, b: Script) -> Size? {
  claim every at in 0..(result else min(a.beats.size, b.beats.size)) {
    a.beats[at].strokes == b.beats[at].strokes
  }

  claim if result is some(at) { a.beats[at].strokes != b.beats[at].strokes }

  for at in 0..min(a.beats.size, b.beats.size) {
    if a.beats[at].strokes != b.beats[at].strokes { return at }
  }

  none
}

// The squares that one beat marks and the other doesn't, or marks differently.
pub fn disputed(a: [Stroke], b: [Stroke]) -> List<Span> {
  (in_a, in_b) = (Set.of(a), Set.of(b))
  var squares = Set<Span>()
  for stroke in a + b {
    if not (in_a.has(stroke) and in_b.has(stroke)) and stroke is not :rule_under(_) {
      squares.add(stroke.span())
    }
  }

  squares.keys()
}
