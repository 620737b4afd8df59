# Arithmetic in Motion

Animates written addition, subtraction, multiplication and long division, digit by digit. Given a pupil's wrong answer, it lists every slip in its catalog that gives exactly that answer, and replays one beside the correct working, pausing where they part.

## Using it
Build it with `stet release -o out/arithmetic`, and then:

    $ out/arithmetic 503 - 278 = 325 -o borrow.svg
    503 − 278 = 225
    The pupil's answer, 325, is wrong. Each of these slips gives it:
    1. zero-becomes-nine: Borrows from a 0 by making it 9, and goes no further left.
    2. nines-for-free: Borrows across zeros, but doesn't reduce the digit beyond them.

Open the SVG in a browser. Carries float to the next column, and each borrowed ten is a rod that breaks into cubes. It plays once, and has buttons to pause and to replay.

    out/arithmetic 958 + 67 + 1,200 > sum.svg               # only the correct working
    out/arithmetic 4239 / 7 = 65 r 4 -o division.svg        # an answer with a remainder
    out/arithmetic 503 - 278 = 325 --replay 2 -o other.svg  # replay the second slip in the list
    out/arithmetic 347 x 26 = 2776 --text                   # the findings, with no picture
    echo '12 * 34' | out/arithmetic - --text                # from standard input

The findings go to standard error, except with `--text`. The exit code is 2 if the problem or an option is refused, 3 if the output can't be written, and otherwise 0, even for a wrong answer.

Numbers are whole, and may be of any length. Multiplication and division take time and memory in proportion to the two lengths multiplied: 1,000 digits by 1,000 makes a 660 MB picture in 4 seconds, and 5,000 by 5,000 needs 3 GB of memory even with `--text`.

## The slips
[src/slips.stet](src/slips.stet) describes each one.

| In | Slips |
|-|-|
| + and × | forgets-carries, drops-last-carry, writes-whole-totals, carries-wrong-digit |
| + and − | lines-up-left |
| − and × | adds-instead |
| − | smaller-from-larger, zero-when-short, zero-minus-n-is-n, zero-minus-n-is-zero, forgets-to-reduce |
| − across a zero | stops-at-zero, zero-becomes-nine, nines-for-free, zeros-stay-ten, skips-over-zero |
| × | no-placeholders, stops-after-one-row, column-by-column, adds-carry-first, times-zero-is-same, adds-rows-without-carries |
| ÷ | skips-zeros, drops-last-zero, stops-early, loses-leftovers, ignores-remainders, drops-remainder, remainder-too-big |

Each is tried as a habit, made at every chance. forgets-carries and forgets-to-reduce are also tried as a lapse in a single column.

## How sure it is
**Proved, for numbers of any length:**
- The answer that the correct working reaches is exact. A division's remainder is exact too, and less than the divisor.
- The pupil's answer is called right if it's exact, and only then.
- A slip is blamed only if working the problem with it gives the pupil's answer, remainder included.
- Every habit in the catalog that gives a wrong answer is blamed for it.
- The step that's chosen for the pause is the first in which the two workings draw different things.

**Only tested:**
- Reading what's typed, and printing the answer and the findings.
- That each slip does what its description says. Each has an example that was worked by hand.
- That every lapse in a single column is found.
- That the steps, captions and digits in the picture are those of the working, that none is written over another, and that the pause comes at the chosen step.

**Checked on every run:** indexes and overflow, and that a replayed slip parts from the correct working somewhere. A failed check ends the program with code 101.

How the animation looks, and its buttons, were only tried by hand, in Chromium.
