// One problem: how it's typed, answered, judged and replayed.
import server/scenarios { CommandResult, run_command }
import ../main { refused, with_tool }

test "a problem may be several words, or come from standard input" with scenarios {
  with_tool(() => {
    expected = CommandResult { stdout: "503 − 278 = 225\n" }
    expect run_command("-t 503-278") == expected
    expect run_command("-t 503 - 278") == expected
    expect run_command("-t 503 -278") == expected
    expect run_command("-t -", input: "503 - 278\n") == expected
  })
}

test "a problem may be pasted from a document" with scenarios {
  with_tool(() => {
    expected = run_command("503 - 278 = 325 --text")
    pasted = "\u{feff}503\u{a0}-\u{2009}278\u{202f}=\u{a0}325\u{a0}"
    expect run_command("- --text", input: "{pasted}\n") == expected
    expect run_command("'{pasted}' --text") == expected
    expect run_command("503 '-\u{a0}278' = 325 --text") == expected
    expect run_command("'1\u{a0}250 + 3' --text")
      == refused("each side of the sign needs a whole number, such as 1234 or 1,234")
  })
}

test "a pasted space does what a plain one does, wherever it is in any argument" with scenarios {
  line = each("1,250-78=1228", "17/5=2rem7", "1+2=?")
  space = each("\u{a0}", "\u{2009}", "\u{202f}")
  with_tool(() => {
    for at in 0..=line.size {
      spaced = "{line[..at]} {line[at..]}"
      for cut in 0..=spaced.size {
        words = [spaced[..cut], spaced[cut..]].map(word => "'{word}'")
        expect run_command("-t {words.map(word => word.replace(" ", space)).join(" ")}")
          == run_command("-t {words.join(" ")}")
      }
    }
  })
}

test "a problem that can't be worked is refused" with scenarios {
  with_tool(() => {
    expect run_command("-t 7 / 0") == refused("nothing can be divided by zero")
    expect run_command("").exit_code == 2
    expect run_command("--help").stdout.contains("usage")
  })
}

test "each operation is answered" with scenarios {
  with_tool(() => {
    expect run_command("-t 958 + 67 + 5").stdout == "958 + 67 + 5 = 1030\n"
    expect run_command("-t 347 x 26").stdout == "347 × 26 = 9022\n"
    expect run_command("-t 4239 / 7").stdout == "4239 ÷ 7 = 605 r 4\n"
    expect run_command("-t 3 / 7").stdout == "3 ÷ 7 = 0 r 3\n"
  })
}

test "the pupil's answer is judged" with scenarios {
  with_tool(() => {
    expect run_command("-t 58 + 67 = 125").stdout == "58 + 67 = 125\nThe pupil's answer is right.\n"
    expect run_command("-t 58 + 67 = 9").stdout
      == "58 + 67 = 125\nThe pupil's answer, 9, is wrong. No slip in the catalog gives it.\n"
    expect run_command("-t 58 + 67 = 25").stdout.lines() == [
      "58 + 67 = 125",
      "The pupil's answer, 25, is wrong. This slip gives it:",
      "1. drops-last-carry: Writes only one digit of the last column's total.",
    ]
  })
}

test "a leading 0 in the pupil's answer doesn't make it wrong" with scenarios {
  with_tool(() => {
    expect run_command("503 - 478 = 025 --text")
      == CommandResult { stdout: "503 − 478 = 25\nThe pupil's answer is right.\n" }
  })
}

test "a borrow that's forgotten once is listed with its column" with scenarios {
  with_tool(() => {
    expect run_command("'642 - 278 = 464' --text") == CommandResult {
      stdout: """
        642 − 278 = 364
        The pupil's answer, 464, is wrong. This slip gives it:
        1. forgets-to-reduce, once, in the tens column: Borrows ten, but doesn't reduce the digit that lent it.

        """,
    }
  })
}

test "a pupil who never carries is recognized, if she has rows to add" with scenarios {
  with_tool(() => {
    expect run_command("58 x 67 = 3336 --text").stdout.lines() == [
      "58 × 67 = 3886",
      "The pupil's answer, 3336, is wrong. This slip gives it:",
      "1. never-carries: Doesn't carry, either in the rows or when adding them up.",
    ]
    expect run_command("56 x 7 = 352 --text").stdout.lines() == [
      "56 × 7 = 392",
      "The pupil's answer, 352, is wrong. This slip gives it:",
      "1. forgets-carries: Writes a column's last digit, but doesn't carry the rest.",
    ]
  })
}

test "a pupil who divides each digit alone is recognized, if the divisor has one digit"
    with scenarios {
  with_tool(() => {
    alone = "Divides each digit alone, even the first, and keeps"
    expect run_command("156 / 3 = 12 --text").stdout.lines() == [
      "156 ÷ 3 = 52",
      "The pupil's answer, 12, is wrong. Each of these slips gives it:",
      "1. each-digit-alone: {alone} only the last remainder.",
      "2. each-digit-no-remainder: {alone} no remainder.",
    ]
    expect run_command("457 / 3 = 112 r 1 --text").stdout.lines() == [
      "457 ÷ 3 = 152 r 1",
      "The pupil's answer, 112 r 1, is wrong. Each of these slips gives it:",
      "1. loses-leftovers: Starts correctly, then divides each digit alone, and keeps only the last remainder.",
      "2. each-digit-alone: {alone} only the last remainder.",
    ]
    expect run_command("7 / 3 = 2 --text").stdout.lines()[2..] == [
      "1. ignores-remainders: Starts correctly, then divides each digit alone, and keeps no remainder.",
      "2. each-digit-no-remainder: {alone} no remainder.",
      "3. drops-remainder: Leaves the remainder out of the answer.",
    ]
    expect run_command("156 / 12 = 0 r 6 --text").stdout
      == "156 ÷ 12 = 13\nThe pupil's answer, 0 r 6, is wrong. No slip in the catalog gives it.\n"
  })
}

test "every slip that fits is listed, and any of them can be replayed" with scenarios {
  with_tool(() => {
    first = run_command("503 - 278 = 325")
    expect first.stderr.lines() == [
      "503 − 278 = 225",
      "The pupil's answer, 325, is wrong. Each of these slips gives it:",
      "1. zero-becomes-nine: Borrows from a 0 by making it 9, and goes no further left.",
      "2. nines-for-free: Borrows across zeros, but doesn't reduce the digit beyond them.",
    ]
    expect first.stdout.contains("with zero-becomes-nine<")
      and first.stdout.contains(">2. nines-for-free")
    expect first.stdout.contains("This is where they part")
    expect run_command("503 - 278 = 325 --replay 2").stdout.contains("with nines-for-free<")
    expect run_command("503 - 278 = 325 --replay 3")
      == refused("there's no slip 3 to replay, as the answer fits 2 slips")
  })
}

test "a replayed lapse's heading says which lapse it is" with scenarios {
  with_tool(() => {
    expect run_command("478 + 365 = 833").stdout.contains("with forgets-carries, once, in")
  })
}

test "a lapse in a late row is listed, and can be drawn" with scenarios {
  with_tool(() => {
    line = "15 x 3000000000000000000000000000003 = 35000000000000000000000000000045"
    listed = run_command("{line} --text").stdout
    expect listed.lines() == [
      "15 × 3000000000000000000000000000003 = 45000000000000000000000000000045",
      "The pupil's answer, 35000000000000000000000000000045, is wrong. This slip gives it:",
      "1. forgets-carries, once, in column 31 from the right of row 31: Writes a column's last digit, but doesn't carry the rest.",
    ]
    expect run_command("{line} -o late.svg") == CommandResult { stderr: listed }
  })
}

test "with no slip to blame, only the correct working is drawn" with scenarios {
  with_tool(() => {
    drawn = run_command(each("503 - 278", "503 - 278 = 225", "503 - 278 = 7")).stdout
    expect drawn.contains(`<g class="correct"`) and not drawn.contains(`<g class="pupil"`)
  })
}
