// Weighs the problems of a sheet for and against each slip.
import ./marking { Marked }
import ./slips { Slip }

// Problems are given by their positions on the sheet, from 0.
pub data Standing { slip: Slip, in_favor: List<Size>, against: List<Size> }

// It has every problem that's for its slip and every one against, each once and in order.
pub spec fn Standing.is_true_to(self, problems: [Marked]) -> Bool {
  @in_favor == range_list(0, problems.size)
      .filter(at => problems.get(at) is some(marked) and marked.is_for(@slip))
    and @against == range_list(0, problems.size)
      .filter(at => problems.get(at) is some(marked) and marked.is_against(@slip))
}

// How many problems are for a slip, and how many are against it.
pub spec data Score { slip: Slip, in_favor: Int, against: Int }

pub spec fn Standing.score(self) -> Score {
  Score { slip: @slip, in_favor: @in_favor.size, against: @against.size }
}

spec fn score_of(slip: Slip, problems: [Marked]) -> Score {
  Score {
    slip,
    in_favor: problems.count(marked => marked.is_for(slip)),
    against: problems.count(marked => marked.is_against(slip)),
  }
}

spec fn Score.outranks(self, other: Score) -> Bool {
  if @in_favor != other.in_favor { return @in_favor > other.in_favor }
  if @against != other.against { return @against < other.against }
  Int(@slip) < Int(other.slip)
}

fn Standing.new(slip: Slip, problems: [Marked]) -> Standing {
  claim result.slip == slip
    and result.is_true_to(problems)
    and result.score() == score_of(slip, problems)

  var in_favor = List<Size>(), against = List<Size>()
  for at, marked in problems {
    if marked.is_for(slip) { in_favor.push(at) }
    if marked.is_against(slip) { against.push(at) }
  }

  Standing { slip, in_favor, against }
}

// Each slip that has a problem for it, best supported first.
pub fn rank(problems: [Marked]) -> List<Standing> {
  claim every standing in result { standing.is_true_to(problems) and standing.in_favor.size > 0 }
  claim every standing in result { standing.score() == score_of(standing.slip, problems) }
  claim every slip in Slip.all {
    if problems.any(marked => marked.is_for(slip)) { result.any(standing => standing.slip == slip) }
  }

  claim every later in 0..result.size {
    every at in 0..later { result[at].score().outranks(result[later].score()) }
  }

  supported = Slip.all.filter(slip => problems.any(marked => marked.is_for(slip)))
  standings = supported.map(slip => Standing(slip, problems))
  spec unsorted = standings
  prove unsorted.all_distinct(standing => standing.slip)
  prove every standing in unsorted { standing.in_favor.size > 0 }
  prove every slip in supported { unsorted.any(standing => standing.slip == slip) }
  standings.sorted_by(
    standing => (-standing.in_favor.size, standing.against.size, Int(standing.slip))
  )
}

pub proof fn shuffling_changes_nothing(problems: [Marked], shuffled: [Marked]) {
  require is_permutation(problems, shuffled)
  claim if rank(problems) returns a and rank(shuffled) returns b {
    a.map(standing => standing.score()) == b.map(standing => standing.score())
  }

  prove every slip: Slip { score_of(slip, problems) == score_of(slip, shuffled) } by {
    permutation_filter(problems, shuffled, marked => marked.is_for(slip))
    permutation_filter(problems, shuffled, marked => marked.is_against(slip))
  }

  if rank(problems) returns a and rank(shuffled) returns b {
    same_members_sorted(
      a.map(standing => standing.score()),
      b.map(standing => standing.score()),
      (x, y) => x.outranks(y),
    )
  }
}

// The highest-ranked slip with the same problems for it as the first, and as many against.
pub fn twin_of_first(ranked: [Standing]) -> Slip? {
  first = try ranked.first()
  ranked[1..].first_where(
    other => other.in_favor == first.in_favor and other.against.size == first.against.size
  )?.slip
}
