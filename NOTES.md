# Notes

## Open questions about the spec
- **Is a leading 0 in a quotient a wrong step?** `125 / 25 = 0 r 12`, with stops-early, pauses at her "25 doesn't go into 12. Write 0", where the correct working writes nothing. She only stops after that. It's taken as her first wrong step, since that 0 is her whole quotient and isn't on the correct paper.

## Rules that must always hold
1. The working that's shown as correct is of the problem that I typed, and is exact in every step, however many digits there are, remainder included.
2. A slip is blamed only if it gives my pupil's answer, digit for digit.
3. Every slip in the catalog that gives her answer is listed, and only once.
4. A right answer is never called wrong or blamed on a slip, and a wrong one is never called right.
5. The digits and captions in the picture are those of the working, and no digit is written over another. The pupil's working is that of the slip which its heading names.
6. The animation pauses at the first step where the two workings differ, and never before the pupil's first wrong step.
7. Every listed slip can be replayed, and ends in her answer.
8. A new slip takes nothing away: every problem that was accepted keeps its answer and its old slips, in their order.
9. Each problem gets the same answer, verdict and slips on a sheet as alone.
10. Shuffling a sheet never changes the slips' ranking or counts.
11. When I add the suggested problem with either answer, it's for that slip and against the other.
12. Labels change only the names in the report, and never the ranking, the suggested problem or the picture.
13. Every sheet that was accepted before there were labels keeps its report, unless it has one of the two kinds of comment that README.md calls bad lines.
14. `-o` never saves over a file that I gave as input, by name or by redirection.
15. No problem on a sheet is left out, unless its own line is a comment.

## Other rules that a user would notice
- Numbers are whole. A subtraction that would go below zero is refused.
- Leading zeros and "r 0" don't count: a pupil who writes 025 under 503 − 478 is right, and "r 0" and no remainder are one answer.
- Slips aren't combined. Each that's listed gives the pupil's answer by itself.
- Only an addition may have more than two numbers, and a problem can't mix operations.
- The signs are `+`, then `-` `−` `–`, then `x` `X` `*` `×`, and then `/` `÷` `:`. A remainder follows `r`, `rem` or `remainder`.
- U+00A0, U+2009 and U+202F are taken wherever a plain space is, and nowhere else, so "1 250" is refused. One byte-order mark is ignored, at the very start of the problem.
- A comma in a number has to mark thousands, so "3,5" and "0,125" are refused, even as a pupil's answer to 1,000 − 875. "1,250" is always 1250.
- Subtraction is by decomposition, and multiplication starts with the ones digit and writes placeholder zeros.
- Slips are listed in the catalog's order, with lapses in a single column last. That isn't an order of likelihood.
- A habit is listed wherever it fits, even beside another with the same working.
- Each column where a lapse fits is listed, unless its slip as a habit makes the very same working. Then only the habit is.
- A lapse is placed in the column where the pupil was writing: the one that should have carried, or that borrowed. A row's placeholder zeros count as columns.
- In a multiplication, a lapse with no row named is in the final addition. Of the habits, only adds-rows-without-carries and never-carries spoil that addition.
- In never-carries, as in forgets-carries, each line's last column is written whole. It gives no answer when the second number has one digit.
- A slip that would leave the pupil with nothing to borrow from gives no answer, and so is never blamed.
- A slip in subtraction goes by the top digit as it stands after any borrows, so a 1 that has lent counts as a 0.
- In column-by-column, the shorter number's first digit is used again once it runs out. In loses-leftovers and ignores-remainders, the quotient's first digit is found as usual.
- each-digit-alone and each-digit-no-remainder give no answer when the divisor has more than one digit. Their replays show every digit being divided, and say when a leftover is lost and cross it out. As in any division, the quotient's leading zeros aren't written.
- If the answer is right, or no slip fits, only the correct working is drawn, with the verdict under it.
- Until the pause begins, the pupil's side is headed "The pupil's working", and the list of slips is hidden. The verdict above that list is shown from the start.
- Two steps differ if they use different digits, even if they write the same. Then the digits that they use are ringed.
- Multiplying by 0 takes one step. Beside column-by-column, the correct working takes its first row a digit at a time instead, and still writes just one 0.
- After the pause, which lasts 5 seconds, the pupil's working finishes first, and then the correct one.
- Once both have finished, a ring goes if its squares have the same figures and crossing out on both sides. A placeholder 0 differs from a pencil 0, so 45 × 26 = 360 keeps its ring. Ruled lines and the answer's box don't keep one. If none is left, the line about red rings isn't shown.
- In long division, each product and each subtraction is one step, with no carries or borrows shown.
- An option's value may be joined to its letter, as in `-oFILE` and `-r2`. The price is that a pasted problem may need quotes, if it's used with `-o`.
- A line of a sheet may begin with a label: some digits, one letter from a to z in either case, or digits and then one letter, followed at once by `.` or `)`. Spaces before it and after the mark are optional, except that a line which begins with digits, a full stop and at once another digit is refused, since it could be a decimal. A label with no problem is a bad line, and a problem that's given alone takes no label.
- The report calls a problem by its label, as typed, or else by its place among all of the sheet's problems. Names may repeat or be out of order, and the lists for and against a slip keep the sheet's order.
- After any label and its spaces, a line is read as a problem is alone. So a byte-order mark may begin any line, and the problem after a label. Tabs and pasted spaces count as spaces, in a blank line, around a label and before a `#`. A `#` after a label or a problem isn't a comment.
- `-o` may not name a regular file that standard input is redirected from, even if the problem or the sheet comes from elsewhere. A terminal or /dev/null may be both input and output.
- A comment starts at its `#`, so a form feed or a carriage return before that is harmless. Only 0 to 9 are digits after it. After an unusual line break in a comment, a tab or any Unicode space counts as a space.
- A sheet's first bad line refuses all of it, and is named by its number in the file. A sheet with no problems is refused too.
- A problem is for each slip that it lists, as a habit or a lapse, and counts once. Any other answered problem is against a slip whose habit would give a wrong answer there.
- Slips with a problem for them are ranked by most for, then fewest against, then the catalog's order.
- A twin of the first slip has the same problems for it, and as many against. A problem is suggested for the highest-ranked twin alone, unless no problem of two numbers, of up to four digits, tells them apart and isn't on the sheet.
- The suggested problem has the operation of the first problem for the twins, and its longer number is as short as it can be. An unanswered problem counts as being on the sheet, and 12 × 5 isn't the same problem as 5 × 12.
- A sheet's picture is that of the first problem for the chosen slip, replaying that slip's first entry in its list. With no slip ranked, it's that of the first wrong problem, or else the first. `--replay` beyond the ranking's end is refused, even with `--text`.
