// These tests run the real main on a simulated machine.
import server/scenarios { CommandResult, read_file, run_command, write_file }

fn with_tool(scene: fn()) { scenarios.run(main, autostart: false, scene) }

fn refused(message: Str) -> CommandResult {
  CommandResult { exit_code: 2, stderr: "arithmetic: {message}\n" }
}

test "a problem may be several words, or come from standard input" with scenarios {
  with_tool(() => {
    expected = CommandResult { stdout: "503 − 278 = 225\n" }
    expect run_command("-t 503-278") == expected
    expect run_command("-t 503 - 278") == expected
    expect run_command("-t 503 -278") == expected
    expect run_command("-t -", input: "503 - 278\n") == expected
  })
}

test "a problem may be pasted from a document" with scenarios {
  with_tool(() => {
    expected = run_command("503 - 278 = 325 --text")
    pasted = "\u{feff}503\u{a0}-\u{2009}278\u{202f}=\u{a0}325\u{a0}"
    expect run_command("- --text", input: "{pasted}\n") == expected
    expect run_command("'{pasted}' --text") == expected
    expect run_command("503 '-\u{a0}278' = 325 --text") == expected
    expect run_command("'1\u{a0}250 + 3' --text")
      == refused("each side of the sign needs a whole number, such as 1234 or 1,234")
  })
}

test "a pasted space does what a plain one does, wherever it is in any argument" with scenarios {
  line = each("1,250-78=1228", "17/5=2rem7", "1+2=?")
  space = each("\u{a0}", "\u{2009}", "\u{202f}")
  with_tool(() => {
    for at in 0..=line.size {
      spaced = "{line[..at]} {line[at..]}"
      for cut in 0..=spaced.size {
        words = [spaced[..cut], spaced[cut..]].map(word => "'{word}'")
        expect run_command("-t {words.map(word => word.replace(" ", space)).join(" ")}")
          == run_command("-t {words.join(" ")}")
      }
    }
  })
}

test "a problem that can't be worked is refused" with scenarios {
  with_tool(() => {
    expect run_command("-t 7 / 0") == refused("nothing can be divided by zero")
    expect run_command("").exit_code == 2
    expect run_command("--help").stdout.contains("usage")
  })
}

test "each operation is answered" with scenarios {
  with_tool(() => {
    expect run_command("-t 958 + 67 + 5").stdout == "958 + 67 + 5 = 1030\n"
    expect run_command("-t 347 x 26").stdout == "347 × 26 = 9022\n"
    expect run_command("-t 4239 / 7").stdout == "4239 ÷ 7 = 605 r 4\n"
    expect run_command("-t 3 / 7").stdout == "3 ÷ 7 = 0 r 3\n"
  })
}

test "the pupil's answer is judged" with scenarios {
  with_tool(() => {
    expect run_command("-t 58 + 67 = 125").stdout == "58 + 67 = 125\nThe pupil's answer is right.\n"
    expect run_command("-t 58 + 67 = 9").stdout
      == "58 + 67 = 125\nThe pupil's answer, 9, is wrong. No slip in the catalog gives it.\n"
    expect run_command("-t 58 + 67 = 25").stdout.lines() == [
      "58 + 67 = 125",
      "The pupil's answer, 25, is wrong. This slip gives it:",
      "1. drops-last-carry: Writes only one digit of the last column's total.",
    ]
  })
}

test "a pupil who never carries is recognized, if she has rows to add" with scenarios {
  with_tool(() => {
    expect run_command("58 x 67 = 3336 --text").stdout.lines() == [
      "58 × 67 = 3886",
      "The pupil's answer, 3336, is wrong. This slip gives it:",
      "1. never-carries: Doesn't carry, either in the rows or when adding them up.",
    ]
    expect run_command("56 x 7 = 352 --text").stdout.lines() == [
      "56 × 7 = 392",
      "The pupil's answer, 352, is wrong. This slip gives it:",
      "1. forgets-carries: Writes a column's last digit, but doesn't carry the rest.",
    ]
  })
}

test "so is one who divides each digit alone, if the divisor has one digit" with scenarios {
  with_tool(() => {
    alone = "Divides each digit alone, even the first, and keeps"
    expect run_command("156 / 3 = 12 --text").stdout.lines() == [
      "156 ÷ 3 = 52",
      "The pupil's answer, 12, is wrong. Each of these slips gives it:",
      "1. each-digit-alone: {alone} only the last remainder.",
      "2. each-digit-no-remainder: {alone} no remainder.",
    ]
    expect run_command("457 / 3 = 112 r 1 --text").stdout.lines() == [
      "457 ÷ 3 = 152 r 1",
      "The pupil's answer, 112 r 1, is wrong. Each of these slips gives it:",
      "1. loses-leftovers: Starts correctly, then divides each digit alone, and keeps only the last remainder.",
      "2. each-digit-alone: {alone} only the last remainder.",
    ]
    expect run_command("7 / 3 = 2 --text").stdout.lines()[2..] == [
      "1. ignores-remainders: Starts correctly, then divides each digit alone, and keeps no remainder.",
      "2. each-digit-no-remainder: {alone} no remainder.",
      "3. drops-remainder: Leaves the remainder out of the answer.",
    ]
    expect run_command("156 / 12 = 0 r 6 --text").stdout
      == "156 ÷ 12 = 13\nThe pupil's answer, 0 r 6, is wrong. No slip in the catalog gives it.\n"
  })
}

test "the picture is printed or saved, and the answer goes to standard error" with scenarios {
  with_tool(() => {
    printed = run_command("58 + 67")
    expect printed.stdout.starts_with("<svg ") and printed.stdout.ends_with("</svg>\n")
    expect printed.stderr == "58 + 67 = 125\n"
    expect run_command("58 + 67 -o sum.svg") == CommandResult { stderr: printed.stderr }
    expect read_file("sum.svg") == printed.stdout
  })
}

test "a picture that can't be saved is reported" with scenarios {
  with_tool(() => {
    expect run_command("58 + 67 -o nowhere/sum.svg").exit_code == 3
    expect run_command("'58 + 67 = 115' -o nowhere/sum.svg") == CommandResult {
      exit_code: 3,
      stderr: "arithmetic: \"nowhere/sum.svg\": no such file or folder\n",
    }

    expect run_command("58 + 67 --text -o sum.svg").exit_code == 2
  })
}

test "every slip that fits is listed, and any of them can be replayed" with scenarios {
  with_tool(() => {
    first = run_command("503 - 278 = 325")
    expect first.stderr.lines() == [
      "503 − 278 = 225",
      "The pupil's answer, 325, is wrong. Each of these slips gives it:",
      "1. zero-becomes-nine: Borrows from a 0 by making it 9, and goes no further left.",
      "2. nines-for-free: Borrows across zeros, but doesn't reduce the digit beyond them.",
    ]
    expect first.stdout.contains("with zero-becomes-nine<")
      and first.stdout.contains(">2. nines-for-free")
    expect first.stdout.contains("This is where they part")
    expect run_command("503 - 278 = 325 --replay 2").stdout.contains("with nines-for-free<")
    expect run_command("503 - 278 = 325 --replay 3")
      == refused("there's no slip 3 to replay, as the answer fits 2 slips")
  })
}

test "a replayed lapse's heading says which lapse it is" with scenarios {
  with_tool(() => {
    expect run_command("478 + 365 = 833").stdout.contains("with forgets-carries, once, in")
  })
}

test "a lapse in a late row is listed, and can be drawn" with scenarios {
  with_tool(() => {
    line = "15 x 3000000000000000000000000000003 = 35000000000000000000000000000045"
    listed = run_command("{line} --text").stdout
    expect listed.lines() == [
      "15 × 3000000000000000000000000000003 = 45000000000000000000000000000045",
      "The pupil's answer, 35000000000000000000000000000045, is wrong. This slip gives it:",
      "1. forgets-carries, once, in column 31 from the right of row 31: Writes a column's last digit, but doesn't carry the rest.",
    ]
    expect run_command("{line} -o late.svg") == CommandResult { stderr: listed }
  })
}

test "with no slip to blame, only the correct working is drawn" with scenarios {
  with_tool(() => {
    drawn = run_command(each("503 - 278", "503 - 278 = 225", "503 - 278 = 7")).stdout
    expect drawn.contains(`<g class="correct"`) and not drawn.contains(`<g class="pupil"`)
  })
}

test "each problem on a sheet is marked, from a file or standard input" with scenarios {
  with_tool(() => {
    page =
      "\u{feff}# Page 12\r\n958 + 67 + 1,200 = 2225\r\n\r\n45\u{a0}+\u{a0}38 = 84\r\n \u{a0}\r\n"
        + "  # She ran out of time\r\n700 - 1\r\n12 x 34 = ?\r\n17 / 5 = 3 r 2"
    expected = CommandResult {
      stdout: """
        1. 958 + 67 + 1200 = 2225: right
        2. 45 + 38 = 83: wrote 84 (no slip fits)
        3. 700 − 1 = 699: unanswered
        4. 12 × 34 = 408: unanswered
        5. 17 ÷ 5 = 3 r 2: right
        Right: 2. Wrong: 1. Unanswered: 2.

        """,
    }

    write_file("page.txt", page)
    expect run_command("--sheet page.txt --text") == expected
    expect run_command("--sheet - --text", input: page) == expected
  })
}

test "a sheet that can't be marked is refused, and nothing is printed or saved" with scenarios {
  options = each("--text", "", "-o page.svg")
  with_tool(() => {
    write_file("page.txt", "# Page 3\n52 - 17 = 45\n\n17 - 52 = 35\n5 / 0\n")
    expect run_command("--sheet page.txt {options}")
      == refused("line 4: the answer would be below zero, so put the larger number first")
    expect run_command("--sheet - {options}", input: "# Page 4\n\n")
      == refused("the sheet has no problems")
    expect run_command("--sheet lost.txt {options}")
      == refused(`"lost.txt": no such file or folder`)
    expect read_file("page.svg") is none
  })
}

test "bytes that aren't UTF-8 spoil a problem, but not a comment" with scenarios {
  with_tool(() => {
    expect run_command("--sheet - -t", input: concat(["# Zo", [0xeb], "\n1 + 2\n3 ", [0xd7], " 4"]))
      == refused("line 3: expected a problem such as 503 - 278, or with an answer, 503 - 278 = 325")
  })
}

test "either a problem or a sheet is needed, and not both" with scenarios {
  with_tool(() => {
    write_file("page.txt", "52 - 17 = 45\n")
    expect run_command(each("--sheet page.txt --text 12 + 3", "--sheet page.txt -", "--text"))
      == refused("give either a problem or --sheet, and not both (see --help)")
  })
}

// The sheet's picture is the one that `alone` makes, and its report goes to standard error.
fn check_drawn(page: Str, options: Str, alone: Str) {
  (stdout, stderr) = (run_command(alone).stdout, run_command("--sheet - -t", input: page).stdout)
  expect stdout.starts_with("<svg ")
  expect run_command("--sheet - {options}", input: page) == CommandResult { stdout, stderr }
  expect run_command("--sheet - {options} -opage.svg", input: page) == CommandResult { stderr }
  expect read_file("page.svg") == stdout
}

test "with no slip to blame, a sheet's first wrong problem is drawn, or else its first"
    with scenarios {
  with_tool(() => {
    check_drawn("1 + 2 = 3\n7 - 1\n45 + 38 = 84\n2 x 2 = 9", "", "45 + 38 = 84")
    check_drawn("7 - 1\n1 + 2 = 3", "", "7 - 1")
    expect run_command("--sheet - -o nowhere/page.svg", input: "1 + 2").exit_code == 3
  })
}

fn check_report(page: Str, options: Str, report: Str) {
  with_tool(() => {
    write_file("page.txt", page)
    expected = CommandResult { stdout: "{report}\n" }
    expect run_command("--sheet page.txt {options}") == expected
    expect run_command("--sheet - {options}", input: page) == expected
  })
}

test "a sheet's slips are ranked by the problems for and against them" with scenarios {
  check_report(
    "503 - 278 = 325\n62 - 38 = 24\n4003 - 1278 = 3725\n700 - 256 = 544\n801 - 345 = 456\n",
    "--text",
    """
      1. 503 − 278 = 225: wrote 325 (zero-becomes-nine; nines-for-free)
      2. 62 − 38 = 24: right
      3. 4003 − 1278 = 2725: wrote 3725 (nines-for-free)
      4. 700 − 256 = 444: wrote 544 (zero-becomes-nine; nines-for-free)
      5. 801 − 345 = 456: right
      Right: 2. Wrong: 3. Unanswered: 0.
      Slips, best supported first:
      1. nines-for-free (for: 1, 3, 4; against: 5): Borrows across zeros, but doesn't reduce the digit beyond them.
      2. zero-becomes-nine (for: 1, 4; against: 3, 5): Borrows from a 0 by making it 9, and goes no further left.
      """,
  )
}

test "a problem counts once for a slip, even as a lapse in several columns" with scenarios {
  check_report(
    "478 + 256 = 724\n58 + 27 = 85\n21 + 13 = 35\n56 x 7 = 352\n43 x 49 = 2007\n52 - 17 = 35\n",
    "--text",
    """
      1. 478 + 256 = 734: wrote 724 (forgets-carries, once, in the ones column)
      2. 58 + 27 = 85: right
      3. 21 + 13 = 34: wrote 35 (no slip fits)
      4. 56 × 7 = 392: wrote 352 (forgets-carries)
      5. 43 × 49 = 2107: wrote 2007 (forgets-carries, once, in the tens column of row 2; forgets-carries, once, in the tens column)
      6. 52 − 17 = 35: right
      Right: 2. Wrong: 4. Unanswered: 0.
      Slips, best supported first:
      1. forgets-carries (for: 1, 4, 5; against: 2): Writes a column's last digit, but doesn't carry the rest.
      """,
  )
}

test "a habit that gives the right answer, or none, isn't counted against" with scenarios {
  check_report(
    "156 / 3 = 12\n457 / 3 = 112 r 1\n156 / 12 = 13\n84 / 4 = 21\n612 / 6\n",
    "--text",
    """
      1. 156 ÷ 3 = 52: wrote 12 (each-digit-alone; each-digit-no-remainder)
      2. 457 ÷ 3 = 152 r 1: wrote 112 r 1 (loses-leftovers; each-digit-alone)
      3. 156 ÷ 12 = 13: right
      4. 84 ÷ 4 = 21: right
      5. 612 ÷ 6 = 102: unanswered
      Right: 2. Wrong: 2. Unanswered: 1.
      Slips, best supported first:
      1. each-digit-alone (for: 1, 2; against: none): Divides each digit alone, even the first, and keeps only the last remainder.
      2. loses-leftovers (for: 2; against: 3): Starts correctly, then divides each digit alone, and keeps only the last remainder.
      3. each-digit-no-remainder (for: 1; against: 2): Divides each digit alone, even the first, and keeps no remainder.
      """,
  )
}

test "a repeated problem counts again, and a slip's other operations count too" with scenarios {
  check_report(
    "45 x 26 = 360\n62 - 38 = 36\n62 - 38 = 36\n81 - 36 = 45\n93 - 48 = 45\n58 + 27 = 715\n31 x 12 = 372\n",
    "--text --replay 2",
    """
      1. 45 × 26 = 1170: wrote 360 (no-placeholders)
      2. 62 − 38 = 24: wrote 36 (smaller-from-larger)
      3. 62 − 38 = 24: wrote 36 (smaller-from-larger)
      4. 81 − 36 = 45: right
      5. 93 − 48 = 45: right
      6. 58 + 27 = 85: wrote 715 (writes-whole-totals)
      7. 31 × 12 = 372: right
      Right: 3. Wrong: 4. Unanswered: 0.
      Slips, best supported first:
      1. smaller-from-larger (for: 2, 3; against: 4, 5): Takes the smaller digit from the larger, whichever is on top.
      2. writes-whole-totals (for: 6; against: 1): Writes each column's whole total instead of carrying.
      3. no-placeholders (for: 1; against: 7): Starts every row in the ones column, with no placeholder zeros.
      """,
  )
}

test "a ranked slip is replayed in the first problem for it, as that would be alone"
    with scenarios {
  with_tool(() => {
    page = "62 - 38 = 24\n45 + 38 = 84\n503 - 278 = 325\n4003 - 1278 = 3725\n45 x 26 = 360"
    check_drawn(page, "", "503 - 278 = 325 --replay 2")
    check_drawn(page, "--replay 2", "45 x 26 = 360")
    check_drawn(page, "-r3", "503 - 278 = 325")
  })
}

test "a slip that's listed several times is replayed by its first entry" with scenarios {
  with_tool(() => {
    check_drawn("47 x 26 = 1122\n56 x 7 = 352", "", "47 x 26 = 1122 -r2")
    check_drawn("42 x 74 = 3008", "", "42 x 74 = 3008")
  })
}

test "a replay beyond the ranking's end is refused" with scenarios {
  options = each("--text", "", "-o page.svg")
  with_tool(() => {
    expect run_command("--sheet - -r2 {options}", input: "43 x 49 = 2007")
      == refused("there's no slip 2 to replay, as the sheet ranks 1 slip")
    expect run_command("--sheet - -r1 {options}", input: "45 + 38 = 84")
      == refused("there's no slip 1 to replay, as the sheet ranks 0 slips")
    expect run_command("--sheet - -r 2 {options}", input: "45 x 26 = 360\n31 x 12 = 372\n")
      == refused("there's no slip 2 to replay, as the sheet ranks 1 slip")
    expect read_file("page.svg") is none
  })
}

test "the picture is saved over an old one, but never over the sheet" with scenarios {
  with_tool(() => {
    write_file("page.txt", "52 - 17 = 45\n")
    expect run_command("--sheet page.txt -o {each("page.txt", "./page.txt")}")
      == refused("--out would save the picture over the sheet")
    expect read_file("page.txt") == "52 - 17 = 45\n"

    write_file("page.svg", "old")
    expect run_command("--sheet page.txt -o page.svg").exit_code == 0
    expect read_file("page.svg") == run_command("52 - 17 = 45").stdout
    expect run_command("--sheet page.txt -o {each("nowhere", "page.txt")}/page.svg").exit_code == 3
  })
}

test "a sheet's problems are called by their labels" with scenarios {
  check_report(
    "4. 503 - 278 = 325\n7) 801 - 345 = 456\n9b. 4003 - 1278 = 3725\n",
    "--text",
    """
      4. 503 − 278 = 225: wrote 325 (zero-becomes-nine; nines-for-free)
      7. 801 − 345 = 456: right
      9b. 4003 − 1278 = 2725: wrote 3725 (nines-for-free)
      Right: 1. Wrong: 2. Unanswered: 0.
      Slips, best supported first:
      1. nines-for-free (for: 4, 9b; against: 7): Borrows across zeros, but doesn't reduce the digit beyond them.
      2. zero-becomes-nine (for: 4; against: 7, 9b): Borrows from a 0 by making it 9, and goes no further left.
      """,
  )
}

test "a label needs no space after it" with scenarios {
  check_report(
    "a)45 + 38 = 73\nB.27+15=32\n12)68 + 7 = 75\n13c.1,250 + 9\n",
    "--text",
    """
      a. 45 + 38 = 83: wrote 73 (forgets-carries)
      B. 27 + 15 = 42: wrote 32 (forgets-carries)
      12. 68 + 7 = 75: right
      13c. 1250 + 9 = 1259: unanswered
      Right: 1. Wrong: 2. Unanswered: 1.
      Slips, best supported first:
      1. forgets-carries (for: a, B; against: 12): Writes a column's last digit, but doesn't carry the rest.
      """,
  )
}

test "labels may repeat, be out of order or be left off" with scenarios {
  check_report(
    "\u{feff}10. 4239 / 7 = 65 r 4\r\n# Part B\r\n618 / 6 = 13\r\n\r\n  02)\u{a0}816 / 4 = 204\r\n10.   915 : 3 = 35\r\n",
    "--text",
    """
      10. 4239 ÷ 7 = 605 r 4: wrote 65 r 4 (skips-zeros)
      2. 618 ÷ 6 = 103: wrote 13 (skips-zeros)
      02. 816 ÷ 4 = 204: right
      10. 915 ÷ 3 = 305: wrote 35 (skips-zeros)
      Right: 1. Wrong: 3. Unanswered: 0.
      Slips, best supported first:
      1. skips-zeros (for: 10, 2, 10; against: 02): Writes nothing, instead of 0, when the divisor doesn't go in.
      """,
  )
}

test "the label x is no sign" with scenarios {
  check_report(
    "w) 12 x 3 = 36\nx) 45 x 26 = 360\n2x. 6 x 7 = 43\n",
    "--text",
    """
      w. 12 × 3 = 36: right
      x. 45 × 26 = 1170: wrote 360 (no-placeholders)
      2x. 6 × 7 = 42: wrote 43 (no slip fits)
      Right: 1. Wrong: 2. Unanswered: 0.
      Slips, best supported first:
      1. no-placeholders (for: x; against: none): Starts every row in the ones column, with no placeholder zeros.
      """,
  )
}

test "a refusal gives the line's number in the file, and not its label" with scenarios {
  with_tool(() => {
    expect run_command("--sheet - --text", input: "# Monday\n5. 12 + 3 = 15\n6.\n7. 12 + 4 = 16\n")
      == refused("line 3: expected a problem such as 503 - 278, or with an answer, 503 - 278 = 325")
    expect run_command("--sheet - --text", input: "20. 9 - 5 = 4\n21. 5 - 9 = 4\n")
      == refused("line 2: the answer would be below zero, so put the larger number first")
    expect run_command("--sheet - --text", input: "i) 12 + 3 = 15\nii) 12 + 4 = 16\n")
      == refused("line 2: each side of the sign needs a whole number, such as 1234 or 1,234")
  })
}

test "a right answer in decimals isn't called wrong as a labeled problem" with scenarios {
  with_tool(() => {
    expect run_command("--sheet - --text", input: "7. 1 + 2 = 3\n2.5 x 4 = 10\n") == refused(
      "line 2: each side of the sign needs a whole number, such as 1234 or 1,234. If the line begins with a label, put a space after its full stop"
    )
  })
}

test "a problem that's given alone takes no label" with scenarios {
  with_tool(() => {
    expected = refused("each side of the sign needs a whole number, such as 1234 or 1,234")
    expect run_command("'7) 12 + 3 = 15' --text") == expected
    expect run_command("- --text", input: "7. 12 + 3 = 15\n") == expected
  })
}

test "labels change neither the picture nor the suggested problem" with scenarios {
  with_tool(() => {
    page = "9) 62 - 38 = 24\n3. 503 - 278 = 325\n1. 700 - 256 = 544"
    check_drawn(page, "", "503 - 278 = 325")
    check_drawn(page, "--replay 2", "503 - 278 = 325 --replay 2")
    check_drawn("b. 7 - 1\na. 1 + 2 = 3", "", "7 - 1")
    expect run_command("--sheet - --text", input: page).stdout.lines().last()
      == "To tell them apart, ask 7008 − 729: zero-becomes-nine gives 6379, and nines-for-free gives 7279."
  })
}

test "a second sheet is refused, and the first isn't saved over" with scenarios {
  with_tool(() => {
    monday = "45 + 38 = 73\n68 + 7 = 75\n"
    write_file("monday.txt", monday)
    write_file("tuesday.txt", "503 - 278 = 325\n")
    first = each("--sheet monday.txt", "--sheet=monday.txt", "--sheet -")
    second = each("--sheet tuesday.txt", "--sheet=monday.txt", "--sheet -")
    expect run_command("{first} {second} {each("-o monday.txt", "--text", "")}", input: monday)
      == refused("--sheet was given twice (see --help)")
    expect read_file("monday.txt") == monday
  })
}

test "so is a second --out or --replay, in any spelling" with scenarios {
  with_tool(() => {
    line = each("503 - 278 = 325", "--sheet -")
    for first in ["-o a.svg", "-oa.svg", "--out a.svg", "--out=b.svg"] {
      for second in ["-o b.svg", "--out b.svg"] {
        expect run_command("{first} {line} {second}", input: "503 - 278 = 325")
          == refused("--out was given twice (see --help)")
      }
    }

    for first in ["-r 1", "-r1", "--replay 1", "--replay=2"] {
      for second in ["-r 2 -o a.svg", "--replay 2 --text", "-tr2"] {
        expect run_command("{first} {line} {second}", input: "503 - 278 = 325")
          == refused("--replay was given twice (see --help)")
      }
    }

    expect read_file("a.svg") is none and read_file("b.svg") is none
  })
}

test "--text may be repeated, since that replaces nothing" with scenarios {
  with_tool(() => {
    expect run_command("1 + 2 {each("-t --text", "-tt")}")
      == CommandResult { stdout: "1 + 2 = 3\n" }
  })
}

test "a question that's numbered with # refuses the sheet" with scenarios {
  with_tool(() => {
    page = "# Monday\n1. 503 - 278 = 325\n  #2 801 - 345 = 466\n"
    expect run_command("--sheet - --text", input: page) == refused(
      "line 3: # can't number a question. Write 2. for a label, or put a space after # for a comment"
    )
  })
}

test "so does a problem that follows a comment and an unusual line break" with scenarios {
  with_tool(() => {
    page = "45 + 38 = 73\n# Part B{each("\u{2028}", "\r")}503 - 278 = 325\n68 + 7 = 75\n"
    expect run_command("--sheet - --text", input: page) == refused(
      "line 2: the comment goes on after an unusual line break, which could hide a problem. Replace that break with an ordinary one"
    )
  })
}

test "other comments are skipped" with scenarios {
  check_report(
    "# 7/1\r\n#Page #2\r\r\n45 + 38 = 73\r\n# 2 801 - 345 = 466\r\n#\r\n# Part B\u{2028} \n68 + 7 = 75\n# End\r",
    "--text",
    """
      1. 45 + 38 = 83: wrote 73 (forgets-carries)
      2. 68 + 7 = 75: right
      Right: 1. Wrong: 1. Unanswered: 0.
      Slips, best supported first:
      1. forgets-carries (for: 1; against: 2): Writes a column's last digit, but doesn't carry the rest.
      """,
  )
}

test "a leading 0 in the pupil's answer doesn't make it wrong" with scenarios {
  with_tool(() => {
    expect run_command("503 - 478 = 025 --text")
      == CommandResult { stdout: "503 − 478 = 25\nThe pupil's answer is right.\n" }
  })
}

test "a borrow that's forgotten once is listed with its column" with scenarios {
  with_tool(() => {
    expect run_command("'642 - 278 = 464' --text") == CommandResult {
      stdout: """
        642 − 278 = 364
        The pupil's answer, 464, is wrong. This slip gives it:
        1. forgets-to-reduce, once, in the tens column: Borrows ten, but doesn't reduce the digit that lent it.

        """,
    }
  })
}

test "the suggested problem follows the ranking" with scenarios {
  check_report(
    "3a) 503 - 278 = 325\n700 - 1\n",
    "--text",
    """
      3a. 503 − 278 = 225: wrote 325 (zero-becomes-nine; nines-for-free)
      2. 700 − 1 = 699: unanswered
      Right: 0. Wrong: 1. Unanswered: 1.
      Slips, best supported first:
      1. zero-becomes-nine (for: 3a; against: none): Borrows from a 0 by making it 9, and goes no further left.
      2. nines-for-free (for: 3a; against: none): Borrows across zeros, but doesn't reduce the digit beyond them.
      To tell them apart, ask 7008 − 729: zero-becomes-nine gives 6379, and nines-for-free gives 7279.
      """,
  )
}

test "a replay beyond the list's end is refused, even if nothing is to be drawn" with scenarios {
  with_tool(() => {
    expect run_command("'503 - 278 = 325' --replay 3 --text")
      == refused("there's no slip 3 to replay, as the answer fits 2 slips")
  })
}

test "saving over the sheet is refused before a replay that's too high" with scenarios {
  with_tool(() => {
    write_file("page.txt", "45 + 38 = 73\n")
    expect run_command("--sheet page.txt -r 9 -o ./page.txt")
      == refused("--out would save the picture over the sheet")
    expect read_file("page.txt") == "45 + 38 = 73\n"
  })
}

test "a decimal is named as the first bad line, though a bad comment follows" with scenarios {
  with_tool(() => {
    page = "# Monday\n7. 1 + 2 = 3\n2.5 x 4 = 10\n#4 5 / 0\n"
    expect run_command("--sheet - --text", input: page) == refused(
      "line 3: each side of the sign needs a whole number, such as 1234 or 1,234. If the line begins with a label, put a space after its full stop"
    )
  })
}
