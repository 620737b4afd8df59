// A whole sheet: how it's marked, how its slips are ranked, and what's drawn.
import server/scenarios { CommandResult, read_file, run_command, write_file }
import ../main { check_drawn, check_report, refused, with_tool }

test "each problem on a sheet is marked, from a file or standard input" with scenarios {
  with_tool(() => {
    page =
      "\u{feff}# Page 12\r\n958 + 67 + 1,200 = 2225\r\n\r\n45\u{a0}+\u{a0}38 = 84\r\n \u{a0}\r\n"
        + "  # She ran out of time\r\n700 - 1\r\n12 x 34 = ?\r\n17 / 5 = 3 r 2"
    expected = CommandResult {
      stdout: """
        1. 958 + 67 + 1200 = 2225: right
        2. 45 + 38 = 83: wrote 84 (no slip fits)
        3. 700 − 1 = 699: unanswered
        4. 12 × 34 = 408: unanswered
        5. 17 ÷ 5 = 3 r 2: right
        Right: 2. Wrong: 1. Unanswered: 2.

        """,
    }

    write_file("page.txt", page)
    expect run_command("--sheet page.txt --text") == expected
    expect run_command("--sheet - --text", input: page) == expected
  })
}

test "a sheet that can't be marked is refused, and nothing is printed or saved" with scenarios {
  options = each("--text", "", "-o page.svg")
  with_tool(() => {
    write_file("page.txt", "# Page 3\n52 - 17 = 45\n\n17 - 52 = 35\n5 / 0\n")
    expect run_command("--sheet page.txt {options}")
      == refused("line 4: the answer would be below zero, so put the larger number first")
    expect run_command("--sheet - {options}", input: "# Page 4\n\n")
      == refused("the sheet has no problems")
    expect run_command("--sheet lost.txt {options}")
      == refused(`"lost.txt": no such file or folder`)
    expect read_file("page.svg") is none
  })
}

test "a sheet's slips are ranked by the problems for and against them" with scenarios {
  with_tool(() => {
    check_report(
      "503 - 278 = 325\n62 - 38 = 24\n4003 - 1278 = 3725\n700 - 256 = 544\n801 - 345 = 456\n",
      "--text",
      """
        1. 503 − 278 = 225: wrote 325 (zero-becomes-nine; nines-for-free)
        2. 62 − 38 = 24: right
        3. 4003 − 1278 = 2725: wrote 3725 (nines-for-free)
        4. 700 − 256 = 444: wrote 544 (zero-becomes-nine; nines-for-free)
        5. 801 − 345 = 456: right
        Right: 2. Wrong: 3. Unanswered: 0.
        Slips, best supported first:
        1. nines-for-free (for: 1, 3, 4; against: 5): Borrows across zeros, but doesn't reduce the digit beyond them.
        2. zero-becomes-nine (for: 1, 4; against: 3, 5): Borrows from a 0 by making it 9, and goes no further left.
        """,
    )
  })
}

test "a problem counts once for a slip, even as a lapse in several columns" with scenarios {
  with_tool(() => {
    check_report(
      "478 + 256 = 724\n58 + 27 = 85\n21 + 13 = 35\n56 x 7 = 352\n43 x 49 = 2007\n52 - 17 = 35\n",
      "--text",
      """
        1. 478 + 256 = 734: wrote 724 (forgets-carries, once, in the ones column)
        2. 58 + 27 = 85: right
        3. 21 + 13 = 34: wrote 35 (no slip fits)
        4. 56 × 7 = 392: wrote 352 (forgets-carries)
        5. 43 × 49 = 2107: wrote 2007 (forgets-carries, once, in the tens column of row 2; forgets-carries, once, in the tens column)
        6. 52 − 17 = 35: right
        Right: 2. Wrong: 4. Unanswered: 0.
        Slips, best supported first:
        1. forgets-carries (for: 1, 4, 5; against: 2): Writes a column's last digit, but doesn't carry the rest.
        """,
    )
  })
}

test "a habit that gives the right answer, or none, isn't counted against" with scenarios {
  with_tool(() => {
    check_report(
      "156 / 3 = 12\n457 / 3 = 112 r 1\n156 / 12 = 13\n84 / 4 = 21\n612 / 6\n",
      "--text",
      """
        1. 156 ÷ 3 = 52: wrote 12 (each-digit-alone; each-digit-no-remainder)
        2. 457 ÷ 3 = 152 r 1: wrote 112 r 1 (loses-leftovers; each-digit-alone)
        3. 156 ÷ 12 = 13: right
        4. 84 ÷ 4 = 21: right
        5. 612 ÷ 6 = 102: unanswered
        Right: 2. Wrong: 2. Unanswered: 1.
        Slips, best supported first:
        1. each-digit-alone (for: 1, 2; against: none): Divides each digit alone, even the first, and keeps only the last remainder.
        2. loses-leftovers (for: 2; against: 3): Starts correctly, then divides each digit alone, and keeps only the last remainder.
        3. each-digit-no-remainder (for: 1; against: 2): Divides each digit alone, even the first, and keeps no remainder.
        """,
    )
  })
}

test "a repeated problem counts again, and a slip's other operations count too" with scenarios {
  with_tool(() => {
    check_report(
      "45 x 26 = 360\n62 - 38 = 36\n62 - 38 = 36\n81 - 36 = 45\n93 - 48 = 45\n58 + 27 = 715\n31 x 12 = 372\n",
      "--text --replay 2",
      """
        1. 45 × 26 = 1170: wrote 360 (no-placeholders)
        2. 62 − 38 = 24: wrote 36 (smaller-from-larger)
        3. 62 − 38 = 24: wrote 36 (smaller-from-larger)
        4. 81 − 36 = 45: right
        5. 93 − 48 = 45: right
        6. 58 + 27 = 85: wrote 715 (writes-whole-totals)
        7. 31 × 12 = 372: right
        Right: 3. Wrong: 4. Unanswered: 0.
        Slips, best supported first:
        1. smaller-from-larger (for: 2, 3; against: 4, 5): Takes the smaller digit from the larger, whichever is on top.
        2. writes-whole-totals (for: 6; against: 1): Writes each column's whole total instead of carrying.
        3. no-placeholders (for: 1; against: 7): Starts every row in the ones column, with no placeholder zeros.
        """,
    )
  })
}

test "the suggested problem follows the ranking" with scenarios {
  with_tool(() => {
    check_report(
      "3a) 503 - 278 = 325\n700 - 1\n",
      "--text",
      """
        3a. 503 − 278 = 225: wrote 325 (zero-becomes-nine; nines-for-free)
        2. 700 − 1 = 699: unanswered
        Right: 0. Wrong: 1. Unanswered: 1.
        Slips, best supported first:
        1. zero-becomes-nine (for: 3a; against: none): Borrows from a 0 by making it 9, and goes no further left.
        2. nines-for-free (for: 3a; against: none): Borrows across zeros, but doesn't reduce the digit beyond them.
        To tell them apart, ask 7008 − 729: zero-becomes-nine gives 6379, and nines-for-free gives 7279.
        """,
    )
  })
}

test "a ranked slip is replayed in the first problem for it, as that would be alone"
    with scenarios {
  with_tool(() => {
    page = "62 - 38 = 24\n45 + 38 = 84\n503 - 278 = 325\n4003 - 1278 = 3725\n45 x 26 = 360"
    check_drawn(page, "", "503 - 278 = 325 --replay 2")
    check_drawn(page, "--replay 2", "45 x 26 = 360")
    check_drawn(page, "-r3", "503 - 278 = 325")
  })
}

test "a slip that's listed several times is replayed by its first entry" with scenarios {
  with_tool(() => {
    check_drawn("47 x 26 = 1122\n56 x 7 = 352", "", "47 x 26 = 1122 -r2")
    check_drawn("42 x 74 = 3008", "", "42 x 74 = 3008")
  })
}

test "with no slip to blame, a sheet's first wrong problem is drawn, or else its first"
    with scenarios {
  with_tool(() => {
    check_drawn("1 + 2 = 3\n7 - 1\n45 + 38 = 84\n2 x 2 = 9", "", "45 + 38 = 84")
    check_drawn("7 - 1\n1 + 2 = 3", "", "7 - 1")
    expect run_command("--sheet - -o nowhere/page.svg", input: "1 + 2").exit_code == 3
  })
}
