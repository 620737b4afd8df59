// Sheets that have the page's own question numbers.
import server/scenarios { run_command }
import ../main { check_drawn, check_report, refused, with_tool }

test "a sheet's problems are called by their labels" with scenarios {
  with_tool(() => {
    check_report(
      "4. 503 - 278 = 325\n7) 801 - 345 = 456\n9b. 4003 - 1278 = 3725\n",
      "--text",
      """
        4. 503 − 278 = 225: wrote 325 (zero-becomes-nine; nines-for-free)
        7. 801 − 345 = 456: right
        9b. 4003 − 1278 = 2725: wrote 3725 (nines-for-free)
        Right: 1. Wrong: 2. Unanswered: 0.
        Slips, best supported first:
        1. nines-for-free (for: 4, 9b; against: 7): Borrows across zeros, but doesn't reduce the digit beyond them.
        2. zero-becomes-nine (for: 4; against: 7, 9b): Borrows from a 0 by making it 9, and goes no further left.
        """,
    )
  })
}

test "a label needs no space after it" with scenarios {
  with_tool(() => {
    check_report(
      "a)45 + 38 = 73\nB.27+15=32\n12)68 + 7 = 75\n13c.1,250 + 9\n",
      "--text",
      """
        a. 45 + 38 = 83: wrote 73 (forgets-carries)
        B. 27 + 15 = 42: wrote 32 (forgets-carries)
        12. 68 + 7 = 75: right
        13c. 1250 + 9 = 1259: unanswered
        Right: 1. Wrong: 2. Unanswered: 1.
        Slips, best supported first:
        1. forgets-carries (for: a, B; against: 12): Writes a column's last digit, but doesn't carry the rest.
        """,
    )
  })
}

test "labels may repeat, be out of order or be left off" with scenarios {
  with_tool(() => {
    check_report(
      "\u{feff}10. 4239 / 7 = 65 r 4\r\n# Part B\r\n618 / 6 = 13\r\n\r\n  02)\u{a0}816 / 4 = 204\r\n10.   915 : 3 = 35\r\n",
      "--text",
      """
        10. 4239 ÷ 7 = 605 r 4: wrote 65 r 4 (skips-zeros)
        2. 618 ÷ 6 = 103: wrote 13 (skips-zeros)
        02. 816 ÷ 4 = 204: right
        10. 915 ÷ 3 = 305: wrote 35 (skips-zeros)
        Right: 1. Wrong: 3. Unanswered: 0.
        Slips, best supported first:
        1. skips-zeros (for: 10, 2, 10; against: 02): Writes nothing, instead of 0, when the divisor doesn't go in.
        """,
    )
  })
}

test "the label x is no sign" with scenarios {
  with_tool(() => {
    check_report(
      "w) 12 x 3 = 36\nx) 45 x 26 = 360\n2x. 6 x 7 = 43\n",
      "--text",
      """
        w. 12 × 3 = 36: right
        x. 45 × 26 = 1170: wrote 360 (no-placeholders)
        2x. 6 × 7 = 42: wrote 43 (no slip fits)
        Right: 1. Wrong: 2. Unanswered: 0.
        Slips, best supported first:
        1. no-placeholders (for: x; against: none): Starts every row in the ones column, with no placeholder zeros.
        """,
    )
  })
}

test "labels change neither the picture nor the suggested problem" with scenarios {
  with_tool(() => {
    page = "9) 62 - 38 = 24\n3. 503 - 278 = 325\n1. 700 - 256 = 544"
    check_drawn(page, "", "503 - 278 = 325")
    check_drawn(page, "--replay 2", "503 - 278 = 325 --replay 2")
    check_drawn("b. 7 - 1\na. 1 + 2 = 3", "", "7 - 1")
    expect run_command("--sheet - --text", input: page).stdout.lines().last()
      == "To tell them apart, ask 7008 − 729: zero-becomes-nine gives 6379, and nines-for-free gives 7279."
  })
}

test "a refusal gives the line's number in the file, and not its label" with scenarios {
  with_tool(() => {
    expect run_command("--sheet - --text", input: "# Monday\n5. 12 + 3 = 15\n6.\n7. 12 + 4 = 16\n")
      == refused("line 3: expected a problem such as 503 - 278, or with an answer, 503 - 278 = 325")
    expect run_command("--sheet - --text", input: "20. 9 - 5 = 4\n21. 5 - 9 = 4\n")
      == refused("line 2: the answer would be below zero, so put the larger number first")
    expect run_command("--sheet - --text", input: "i) 12 + 3 = 15\nii) 12 + 4 = 16\n")
      == refused("line 2: each side of the sign needs a whole number, such as 1234 or 1,234")
  })
}

test "a right answer in decimals isn't called wrong as a labeled problem" with scenarios {
  with_tool(() => {
    expect run_command("--sheet - --text", input: "7. 1 + 2 = 3\n2.5 x 4 = 10\n") == refused(
      "line 2: each side of the sign needs a whole number, such as 1234 or 1,234. If the line begins with a label, put a space after its full stop"
    )
  })
}

test "a decimal is named as the first bad line, though a bad comment follows" with scenarios {
  with_tool(() => {
    page = "# Monday\n7. 1 + 2 = 3\n2.5 x 4 = 10\n#4 5 / 0\n"
    expect run_command("--sheet - --text", input: page) == refused(
      "line 3: each side of the sign needs a whole number, such as 1234 or 1,234. If the line begins with a label, put a space after its full stop"
    )
  })
}

test "a problem that's given alone takes no label" with scenarios {
  with_tool(() => {
    expected = refused("each side of the sign needs a whole number, such as 1234 or 1,234")
    expect run_command("'7) 12 + 3 = 15' --text") == expected
    expect run_command("- --text", input: "7. 12 + 3 = 15\n") == expected
  })
}
