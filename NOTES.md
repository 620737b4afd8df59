# Notes

## Rules that must always hold
1. The working that's shown as correct is of the problem that I typed, and is exact in every step, however many digits there are, remainder included.
2. A right answer is never called wrong or blamed on a slip, and a wrong one is never called right.
3. A wrong answer is blamed on every slip in the catalog that gives it digit for digit, and on no other. Each is listed once, and can be replayed to my pupil's answer.
4. The digits and captions in the picture are those of the working, and no digit is written over another. The pupil's working is that of the slip which its heading names.
5. The animation pauses at the first step where the two workings differ, and never before the pupil's first wrong step.
6. No problem on a sheet is left out, unless its own line is a comment, and each gets the answer, verdict and slips that it gets alone.
7. Shuffling a sheet never changes the slips' ranking or counts.
8. Labels change only the names in the report, and never the ranking, the suggested problem or the picture.
9. When I add the suggested problem with either answer, it's for that slip and against the other.
10. `-o` never saves over a file that I gave as input, by name or by redirection.

## Other rules that a user would notice
### Typing a problem
- Only an addition may have more than two numbers, and a problem can't mix operations.
- The signs are `+`, then `-` `−` `–`, then `x` `X` `*` `×`, and then `/` `÷` `:`. A remainder follows `r`, `rem` or `remainder`.
- Leading zeros and "r 0" don't count: a pupil who writes 025 under 503 − 478 is right, and "r 0" and no remainder are one answer.
- "1,250" is always 1250. "3,5" and "0,125" are refused, even as a pupil's answer to 1,000 − 875.
- The pasted spaces are U+00A0, U+2009 and U+202F. They're taken wherever a plain space is, and nowhere else, so "1 250" is refused. One byte-order mark is ignored, at the very start of the problem.

### Options
- An option's value may be joined to its letter, as in `-oFILE` and `-r2`.
- A `--replay` beyond the end of the list or the ranking is refused, even with `--text`.
- A regular file on standard input isn't saved over even if the problem or the sheet comes from elsewhere. A terminal or /dev/null may be both input and output.

### Slips
- Slips aren't combined. Each that's listed gives the pupil's answer by itself.
- Slips are listed in the catalog's order, with lapses last. That isn't an order of likelihood.
- A habit is listed even beside another habit with the same working.
- A lapse is placed in the column where the pupil was writing: the one that should have carried, or that borrowed. A row's placeholder zeros count as columns. In a multiplication, a lapse with no row named is in the final addition.
- Some slips give no answer, and so aren't blamed: any that would leave the pupil with nothing to borrow from, never-carries when the second number has one digit, and each-digit-alone and each-digit-no-remainder when the divisor has more than one.
- A slip in subtraction goes by the top digit as it stands after any borrows, so a 1 that has lent counts as a 0.
- In never-carries, as in forgets-carries, each line's last column is written whole.
- In column-by-column, the shorter number's first digit is used again once it runs out.
- In loses-leftovers and ignores-remainders, the quotient's first digit is found as usual.

### The picture
- Subtraction is by decomposition, and multiplication starts with the ones digit and writes placeholder zeros.
- Multiplying by 0 takes one step. Beside column-by-column, the correct working takes its first row a digit at a time instead, and still writes just one 0.
- In long division, each product and each subtraction is one step, with no carries or borrows shown, and the quotient's leading zeros aren't written.
- The replays of each-digit-alone and each-digit-no-remainder show every digit being divided, and say when a leftover is lost and cross it out.
- If the answer is right, or no slip fits, only the correct working is drawn, with the verdict under it.
- The verdict is shown from the start. Until the pause begins, the pupil's side is headed "The pupil's working".
- Two steps differ if they use different digits, even if they write the same. Then the digits that they use are ringed.
- A 0 that the pupil writes in the quotient, where the correct working writes nothing, is a wrong step. So `125 / 25 = 0 r 12` pauses at that 0, one step before she stops early.
- After the pause, the pupil's working finishes first, and then the correct one.
- At the end, only figures and crossing out keep a ring, and not ruled lines or the answer's box. A placeholder 0 differs from a pencil 0, so 45 × 26 = 360 keeps its ring. If none is left, the line about red rings isn't shown.

### Reading a sheet
- A bad line is named by its number in the file. A sheet with no problems is refused too.
- After any label and its spaces, a line is read as a problem is alone. So a byte-order mark may begin any line, and the problem after a label. Tabs and pasted spaces count as spaces, in a blank line, around a label and before a `#`.
- A label's letter is from a to z, in either case. A label with no problem is a bad line, and a problem that's given alone takes no label.
- A `#` after a label or a problem isn't a comment. A comment starts at its `#`, so a form feed or a carriage return before that is harmless. Only 0 to 9 are digits after it. After an unusual line break in a comment, a tab or any Unicode space counts as a space.

### A sheet's report
- A label is printed as it was typed, and the lists for and against a slip keep the sheet's order.
- A problem counts once for a slip, whether it lists that slip as a habit or as lapses. The picture replays the slip's first entry in that list.
- A problem is suggested for the highest-ranked twin alone, and none is if no problem would tell them apart.
- The suggested problem has the operation of the first problem for the twins, and its longer number is as short as it can be. An unanswered problem counts as being on the sheet, and 12 × 5 isn't the same problem as 5 × 12.
