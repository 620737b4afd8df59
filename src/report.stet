// One problem's findings in words. A sheet's are in sheet_report.stet.
import ./diagnosis { Verdict }
import ./number
import ./problem { Answer }
import ./slips { Mistake }

pub fn headline(pupil: Answer, verdict: Verdict) -> Text {
  claim if verdict is :right {
    result == "The pupil's answer is right."
  } else {
    result.starts_with("The pupil's answer, " + pupil.in_decimal() + ", is wrong. ")
  }

  match verdict {
    :right => "The pupil's answer is right."
    :wrong([]) => "The pupil's answer, {pupil}, is wrong. No slip in the catalog gives it."
    :wrong([_]) => "The pupil's answer, {pupil}, is wrong. This slip gives it:"
    :wrong(_) => "The pupil's answer, {pupil}, is wrong. Each of these slips gives it:"
  }
}

// Such as "forgets-carries, once, in the tens column of row 2". The column is the paper's, so it
// counts a row's placeholder zeros.
pub fn title(mistake: Mistake) -> Text {
  claim result.starts_with(mistake.slip.printed_name())

  site = mistake.only_at else return mistake.slip.printed_name()
  of_row = if site.row is some(row) { " of row {row + 1}" } else { "" }
  column = number.column_name(site.place + (site.row else 0))
  "{mistake.slip.printed_name()}, once, in {column}{of_row}"
}

pub fn blame_lines(verdict: Verdict) -> List<Text> {
  claim match verdict {
    :right => result.size == 0
    :wrong(blamed) => result.size == blamed.size and every at, mistake in blamed {
      result[at] == "{at + 1}. {title(mistake)}: {mistake.slip.description}"
    }
  }

  :wrong(blamed) = verdict else return []
  numbered(blamed.map(mistake => "{title(mistake)}: {mistake.slip.description}"))
}

pub fn numbered(lines: [Text]) -> List<Text> {
  claim result.size == lines.size and every at, line in lines { result[at] == "{at + 1}. {line}" }

  List<Text>.filled_by(lines.size, at => "{at + 1}. {lines[at]}")
}
