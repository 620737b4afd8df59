# Notes

## Open questions about the spec
- **Are decimals and negative numbers meant?** The spec speaks of digits and remainders, so only whole numbers are taken. A subtraction that would go below zero is refused, since the column method has no working for it.
- **Do leading zeros count in "digit for digit"?** They don't: a pupil who writes 025 under 503 − 478 is right. In the same way, "r 0" and no remainder are one answer.
- **May two different slips be blamed together?** They aren't. With enough slips combined, almost any answer can be made, and the blame would mean little.

## Rules that must always hold
1. The working that's shown as correct is exact, however many digits there are, remainder included.
2. A slip is blamed only if it gives my pupil's answer, digit for digit.
3. Every slip in the catalog that gives her answer is listed.
4. A right answer is never called wrong or blamed on a slip, and a wrong one is never called right.
5. The digits in the picture are those of the working, and none is written over another.
6. The animation pauses at the first step where the two workings differ, and not before.
