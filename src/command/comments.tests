// Comments on a sheet, and those that could hide a problem.
import server/scenarios { run_command }
import ../main { check_report, refused, with_tool }

test "comments that can't hide a problem are skipped" with scenarios {
  with_tool(() => {
    check_report(
      "# 7/1\r\n#Page #2\r\r\n45 + 38 = 73\r\n# 2 801 - 345 = 466\r\n#\r\n# Part B\u{2028} \n68 + 7 = 75\n# End\r",
      "--text",
      """
        1. 45 + 38 = 83: wrote 73 (forgets-carries)
        2. 68 + 7 = 75: right
        Right: 1. Wrong: 1. Unanswered: 0.
        Slips, best supported first:
        1. forgets-carries (for: 1; against: 2): Writes a column's last digit, but doesn't carry the rest.
        """,
    )
  })
}

test "bytes that aren't UTF-8 spoil a problem, but not a comment" with scenarios {
  with_tool(() => {
    expect run_command("--sheet - -t", input: concat(["# Zo", [0xeb], "\n1 + 2\n3 ", [0xd7], " 4"]))
      == refused("line 3: expected a problem such as 503 - 278, or with an answer, 503 - 278 = 325")
  })
}

test "a question that's numbered with # refuses the sheet" with scenarios {
  with_tool(() => {
    page = "# Monday\n1. 503 - 278 = 325\n  #2 801 - 345 = 466\n"
    expect run_command("--sheet - --text", input: page) == refused(
      "line 3: # can't number a question. Write 2. for a label, or put a space after # for a comment"
    )
  })
}

test "a problem that follows a comment and an unusual line break refuses the sheet" with scenarios {
  with_tool(() => {
    page = "45 + 38 = 73\n# Part B{each("\u{2028}", "\r")}503 - 278 = 325\n68 + 7 = 75\n"
    expect run_command("--sheet - --text", input: page) == refused(
      "line 2: the comment goes on after an unusual line break, which could hide a problem. Replace that break with an ordinary one"
    )
  })
}
