// A sheet's findings in words. One problem's are in report.stet.
import ./follow_up { FollowUp, Outcome }
import ./marking { Marked }
import ./ranking { Standing }
import ./report
import ./slips { Mistake }
import ./survey { Survey }

// Calls each problem by the name at its position.
pub fn summary(surveyed: Survey, names: [Text]) -> List<Text> {
  require names.size == surveyed.problems.size
  claim every at, marked in surveyed.problems {
    result[at] == "{names[at]}. {problem_line(marked)}"
  }

  claim every at, standing in surveyed.ranked {
    result[surveyed.problems.size + 2 + at] == "{at + 1}. {standing_line(standing, names)}"
  }

  (problems, ranked) = (surveyed.problems, surveyed.ranked)
  var lines = List<Text>.filled_by(problems.size, at => "{names[at]}. {problem_line(problems[at])}")
  lines.push(totals(problems))
  if not ranked.is_empty() { lines.push("Slips, best supported first:") }
  lines.append(report.numbered(ranked.map(standing => standing_line(standing, names))))
  if surveyed.follow_up() is some(next) { lines.push(suggestion(next)) }
  lines
}

// Such as "503 − 278 = 225: wrote 325 (zero-becomes-nine; nines-for-free)".
fn problem_line(marked: Marked) -> Text {
  "{marked.exercise.problem} = {marked.exact}: {remark(marked)}"
}

fn remark(marked: Marked) -> Text {
  pupil = marked.exercise.pupil_answer else return "unanswered"
  some(:wrong(blamed)) = marked.verdict else return "right"
  "wrote {pupil} ({listed(blamed)})"
}

fn listed(blamed: [Mistake]) -> Text {
  if blamed.is_empty() { return "no slip fits" }
  blamed.map(mistake => report.title(mistake)).join("; ")
}

fn totals(problems: [Marked]) -> Text {
  right = problems.count(marked => marked.is_right())
  wrong = problems.count(marked => marked.is_wrong())
  unanswered = problems.count(marked => marked.is_unanswered())
  "Right: {right}. Wrong: {wrong}. Unanswered: {unanswered}."
}

// Such as "nines-for-free (for: 1, 3; against: 2): Borrows across zeros, but …".
fn standing_line(standing: Standing, names: [Text]) -> Text {
  slip = standing.slip
  (in_favor, against) = (named(standing.in_favor, names), named(standing.against, names))
  "{slip.printed_name()} (for: {in_favor}; against: {against}): {slip.description}"
}

fn named(positions: [Size], names: [Text]) -> Text {
  if positions.is_empty() { "none" } else { positions.map(at => names[at]).join(", ") }
}

fn suggestion(next: FollowUp) -> Text {
  "To tell them apart, ask {next.problem}: {prediction(next.first)}, and {prediction(next.second)}."
}

fn prediction(outcome: Outcome) -> Text { "{outcome.slip.printed_name()} gives {outcome.answer}" }
