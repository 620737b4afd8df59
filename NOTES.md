# Notes

## Open questions about the spec
- **Is it worth giving up `-oFILE` and `-r2` for one more way to paste?** If an argument begins with `-` and a pasted space, as in an unquoted `503 - 278` with a plain space before the sign and a no-break one after it, `-o` is denied its file. The runtime finds the file that package.stet allows from the raw arguments, and takes that one for an unknown option. Declaring the problem as `cli.AnyText` should cure that, but an option's value could no longer be joined to its letter, and a mistyped option would be read as part of the problem.
- **Does a pale placeholder 0 "look the same" as a 0 in pencil?** It's taken to, since a pupil would read the same digit on both sides. So 45 × 26 = 360 ends with no ring. Nor do ruled lines or the answer's box keep a ring.

## Rules that must always hold
1. The working that's shown as correct is of the problem that I typed, and is exact in every step, however many digits there are, remainder included.
2. A slip is blamed only if it gives my pupil's answer, digit for digit.
3. Every slip in the catalog that gives her answer is listed, and only once.
4. A right answer is never called wrong or blamed on a slip, and a wrong one is never called right.
5. The digits and captions in the picture are those of the working, and no digit is written over another. The pupil's working is that of the slip which its heading names.
6. The animation pauses at the first step where the two workings differ, and not before.
7. Every listed slip can be replayed, and ends in her answer.
8. A new slip takes nothing away: every problem that was accepted keeps its answer and its old slips, in their order.

## Other rules that a user would notice
- Numbers are whole. A subtraction that would go below zero is refused.
- Leading zeros and "r 0" don't count: a pupil who writes 025 under 503 − 478 is right, and "r 0" and no remainder are one answer.
- Slips aren't combined. Each that's listed gives the pupil's answer by itself.
- Only an addition may have more than two numbers, and a problem can't mix operations.
- The signs are `+`, then `-` `−` `–`, then `x` `X` `*` `×`, and then `/` `÷` `:`. A remainder follows `r`, `rem` or `remainder`.
- U+00A0, U+2009 and U+202F are taken wherever a plain space is, and nowhere else, so "1 250" is refused. One byte-order mark is ignored, at the very start of the problem.
- A comma in a number has to mark thousands, so "3,5" and "0,125" are refused, even as a pupil's answer to 1,000 − 875. "1,250" is always 1250.
- Subtraction is by decomposition, and multiplication starts with the ones digit and writes placeholder zeros.
- Slips are listed in the catalog's order, with lapses in a single column last. That isn't an order of likelihood.
- A habit is listed wherever it fits, even beside another with the same working.
- Each column where a lapse fits is listed, unless its slip as a habit makes the very same working. Then only the habit is.
- A lapse is placed in the column where the pupil was writing: the one that should have carried, or that borrowed. A row's placeholder zeros count as columns.
- In a multiplication, a lapse with no row named is in the final addition. Of the habits, only adds-rows-without-carries and never-carries spoil that addition.
- In never-carries, as in forgets-carries, each line's last column is written whole. It gives no answer when the second number has one digit.
- A slip that would leave the pupil with nothing to borrow from gives no answer, and so is never blamed.
- A slip in subtraction goes by the top digit as it stands after any borrows, so a 1 that has lent counts as a 0.
- In column-by-column, the shorter number's first digit is used again once it runs out. In loses-leftovers and ignores-remainders, the quotient's first digit is found as usual.
- each-digit-alone and each-digit-no-remainder give no answer when the divisor has more than one digit. Their replays show every digit being divided, and say when a leftover is lost and cross it out. As in any division, the quotient's leading zeros aren't written.
- If the answer is right, or no slip fits, only the correct working is drawn, with the verdict under it.
- Until the pause begins, the pupil's side is headed "The pupil's working", and the list of slips is hidden. The verdict above that list is shown from the start.
- Two steps differ if they use different digits, even if they write the same. Then the digits that they use are ringed.
- After the pause, which lasts 5 seconds, the pupil's working finishes first, and then the correct one.
- Once both have finished, a ring goes if its squares have the same figures and crossing out on both sides. If none is left, the line about red rings isn't shown.
- In long division, each product and each subtraction is one step, with no carries or borrows shown.
