// Weighs the problems of a sheet for and against each slip.
import ./marking { Marked }
import ./slips { Slip }

// Problems are given by their positions on the sheet, from 0.
pub data Standing { slip: Slip, in_favor: List<Size>, against: List<Size> }

fn Standing.new(slip: Slip, marks: [Marked]) -> Standing {
  var in_favor = List<Size>(), against = List<Size>()
  for at, marked in marks {
    if marked.is_for(slip) { in_favor.push(at) }
    if marked.is_against(slip) { against.push(at) }
  }

  Standing { slip, in_favor, against }
}

// Each slip that has a problem for it, best supported first.
pub fn rank(marks: [Marked]) -> List<Standing> {
  Slip.all
    .filter(slip => marks.any(marked => marked.is_for(slip)))
    .map(slip => Standing(slip, marks))
    .sorted_by(standing => (-standing.in_favor.size, standing.against.size, Int(standing.slip)))
}

// The highest-ranked slip with the same problems for it as the first, and as many against.
pub fn twin_of_first(ranked: [Standing]) -> Slip? {
  first = try ranked.first()
  ranked[1..].first_where(
    other => other.in_favor == first.in_favor and other.against.size == first.against.size
  )?.slip
}

// Such as "nines-for-free (for: 1, 3; against: 2): Borrows across zeros, but …".
pub fn Standing.summary(self) -> Text {
  "{@slip.label()} (for: {numbered(@in_favor)}; against: {numbered(@against)}): {@slip.description}"
}

fn numbered(positions: [Size]) -> Text {
  if positions.is_empty() { "none" } else { positions.map(at => "{at + 1}").join(", ") }
}
