# Arithmetic in Motion

This is a command for tutors. It works an addition, a subtraction, a multiplication or a long division as on paper, and saves it as an animated picture. Give it your pupil's wrong answer, and it lists every slip in its catalog that gives exactly that answer. It then replays one beside the correct working, and pauses where they part. Give it a whole worksheet, and it ranks the slips by how well they explain her answers.

Build it with `stet release -o out/arithmetic`.

## Find the slip behind a wrong answer
Type the problem and the pupil's answer, and say where to save the picture.

    $ out/arithmetic 503 - 278 = 325 -o borrow.svg
    503 − 278 = 225
    The pupil's answer, 325, is wrong. Each of these slips gives it:
    1. zero-becomes-nine: Borrows from a 0 by making it 9, and goes no further left.
    2. nines-for-free: Borrows across zeros, but doesn't reduce the digit beyond them.

Open borrow.svg in a browser. Carries float to the next column, and each borrowed ten is a rod that breaks into cubes. No slip is named until the pause, when red rings show where the workings part. At the end, a ring stays only if its squares still differ. The picture plays once, and has buttons to pause and to replay.

Here are some other ways to run it.

    out/arithmetic 958 + 67 + 1,200 > sum.svg               # only the correct working
    out/arithmetic 4239 / 7 = 65 r 4 -o division.svg        # an answer with a remainder
    out/arithmetic 503 - 278 = 325 --replay 2 -o other.svg  # replay the second slip in the list
    out/arithmetic 347 x 26 = 2776 --text                   # the findings, with no picture
    echo '12 * 34' | out/arithmetic - --text                # from standard input

## Find a habit from a whole worksheet
Put a problem on each line of a file, and give `--sheet FILE` in place of a problem, or `--sheet -` for standard input.

    $ printf '503 - 278 = 325\n801 - 345 = 456\n45 + 38 = 84\n700 - 1\n' > page.txt
    $ out/arithmetic --sheet page.txt -o habit.svg
    1. 503 − 278 = 225: wrote 325 (zero-becomes-nine; nines-for-free)
    2. 801 − 345 = 456: right
    3. 45 + 38 = 83: wrote 84 (no slip fits)
    4. 700 − 1 = 699: unanswered
    Right: 1. Wrong: 2. Unanswered: 1.
    Slips, best supported first:
    1. zero-becomes-nine (for: 1; against: 2): Borrows from a 0 by making it 9, and goes no further left.
    2. nines-for-free (for: 1; against: 2): Borrows across zeros, but doesn't reduce the digit beyond them.
    To tell them apart, ask 7008 − 729: zero-becomes-nine gives 6379, and nines-for-free gives 7279.

A problem is *for* each slip that it lists. Any other answered problem is *against* a slip that would have given a wrong answer there, if it were a habit. The slips that have a problem for them are ranked by most for, then fewest against, and then the catalog's order.

The last line suggests a problem to ask next. It appears if the first slip has a *twin*, which is a slip with the same problems for it and as many against.

The picture replays the first slip, in the first problem that's for it, and `--replay 2` takes the second slip in the ranking. If no slip is ranked, it shows the first wrong problem, or else the first problem.

Blank lines are skipped, and so are comments, which begin with `#`. Begin a heading with `#` and a space, or one such as `7/1` is read as a problem. The first bad line refuses the whole sheet.

### Use the page's own question numbers
A line may begin with a *label*, which is some digits, one letter, or digits and then one letter, followed at once by `.` or `)`. The report then calls the problem by that label. A line with none is called by its place among all the problems. Labels may repeat or be out of order.

    $ printf '4. 503 - 278 = 325\n7) 801 - 345 = 456\n9b.4003 - 1278 = 3725\n' | out/arithmetic --sheet - --text
    4. 503 − 278 = 225: wrote 325 (zero-becomes-nine; nines-for-free)
    7. 801 − 345 = 456: right
    9b. 4003 − 1278 = 2725: wrote 3725 (nines-for-free)
    Right: 1. Wrong: 2. Unanswered: 0.
    Slips, best supported first:
    1. nines-for-free (for: 4, 9b; against: 7): Borrows across zeros, but doesn't reduce the digit beyond them.
    2. zero-becomes-nine (for: 4; against: 7, 9b): Borrows from a 0 by making it 9, and goes no further left.

## The slips
The catalog is in [src/slips.stet](src/slips.stet), which describes each slip.

| In | Slips |
|-|-|
| + and × | forgets-carries, drops-last-carry, writes-whole-totals, carries-wrong-digit |
| + and − | lines-up-left |
| − and × | adds-instead |
| − | smaller-from-larger, zero-when-short, zero-minus-n-is-n, zero-minus-n-is-zero, forgets-to-reduce |
| − across a zero | stops-at-zero, zero-becomes-nine, nines-for-free, zeros-stay-ten, skips-over-zero |
| × | no-placeholders, stops-after-one-row, column-by-column, adds-carry-first, times-zero-is-same, adds-rows-without-carries, never-carries |
| ÷ | skips-zeros, drops-last-zero, stops-early, loses-leftovers, ignores-remainders, each-digit-alone, each-digit-no-remainder, drops-remainder, remainder-too-big |

Each slip is tried as a *habit*, which is made at every chance, except that only adds-rows-without-carries and never-carries spoil a multiplication's final addition. forgets-carries and forgets-to-reduce are also tried as a *lapse*, which is made in just one column.

## Limits and refusals
### Problems
Numbers are whole, and may be of any length. A comma is taken only where it could mark thousands. A problem is refused if it goes below zero or divides by zero.

A problem may be pasted from a document, with its no-break or thin spaces. Put it in quotes if you use `-o`, which fails when an argument begins with `-` and such a space.

### Bad lines on a sheet
Spaces around a label are optional, with one exception. `4.503 - 278` could begin with a decimal, as `2.5 x 4` does, so it's refused. Type `4. 503 - 278` or `4)503 - 278`.

Two kinds of comment are bad lines, because they could hide a problem.
- The first has a digit straight after its `#`, as in `#2 801 - 345 = 466`. Write `2.` for a label, or put a space after `#` for a comment.
- The second has an unusual line break, and then anything but spaces or more such breaks. These are U+000B to U+000D, which include a bare carriage return, and U+0085, U+2028 and U+2029. An editor may start a new line at them, but a sheet's lines end only at a line feed.

### Options, saving and exit codes
A second `--sheet`, `--out` or `--replay` is refused.

`-o` won't save over the file that `--sheet` names, or one that standard input is redirected from, by any path or link. But a pipe hides where its text came from, so `cat page.txt | out/arithmetic --sheet - -o page.txt` does replace page.txt.

The findings go to standard error, except with `--text`. The exit code is 2 if the problem, the sheet or an option is refused, 3 if the picture or the findings can't be written, and otherwise 0, even for a wrong answer. The picture is still saved if only the findings are lost. A closed pipe on standard output ends the program with 141.

### Time and memory
Multiplication and division take time and memory in proportion to the second number's length times the longer one's. 1,000 digits by 1,000 makes a 660 MB picture in 4 seconds, and 5,000 by 5,000 needs 3 GB of memory even with `--text`. So put the shorter factor second: 7 times a number of 10,000 digits needs 1 GB, and the other way round needs next to nothing.

A sheet of 100,000 short problems takes about a second. Finding what to ask takes at most a fraction of a second, unless the sheet already has thousands of the problems that would do.

## What's proved
The proofs cover numbers of any length, and say what's true of a run that finishes. They don't rule out running out of memory. Except where it says so below, they don't rule out stopping at a failed check either.

### The arithmetic
- The numbers that are worked are those that were typed, in their order, and so are the pupil's answer and remainder.
- A well-formed problem is accepted, unless it goes below zero or divides by zero. A comma is taken only where it could mark thousands.
- The correct working's answer is exact. A division's remainder is exact too, and less than the divisor.
- Each step of the correct working is right. That covers each column, carry and borrow, each row of a multiplication, and each step of a long division.

Cutting the line at its signs, and the words for "remainder", are only tested.

### The verdict and the slips
- The pupil's answer is called right if it's exact, and only then.
- A slip is blamed only if working the problem with it gives her answer, remainder included. That working comes to an end, and fails no check.
- Every habit that gives her wrong answer is listed. So is every lapse, unless the same slip as a habit makes the very same working. Nothing is listed twice.
- What's printed for one problem is that problem and its exact answer, then the verdict, and then a numbered line for each blamed slip. With `--text`, that's what goes to standard output.

It's only tested that the program makes each slip as its description says. So are the order of the list, the signs that are printed, the words that place a lapse in its column, and the rest of the wording.

### The picture
- For one problem, the picture is given the correct working, and beside it the working of the blamed slip that was asked for, under that slip's name.
- The pause lasts 5 seconds. It comes just after the first step in which the two sides say, highlight or draw different things. They keep in step until then, and neither starts a step during it.

It's only tested that this step is the pupil's first wrong one, and that the slip's name and the list are hidden until then. So are which squares are ringed, and that each step is fully drawn in its time.

### Reading a sheet
- A sheet is shown only if every line is skipped or accepted. Its problems keep their order, and each gets the answer, verdict and slips that it gets alone.
- A sheet isn't shown if it has either kind of comment that could hide a problem. No other comment counts as a bad line.
- A label at the start of a line is read as one, and nothing else is. If its full stop could be a decimal point, the sheet is refused.
- A sheet with no labels is accepted if it has a problem, no comment is a bad line, and each line that isn't skipped would be accepted alone. No such line is mistaken for one with a label or a decimal.

Which lines count as blank or as comments is only tested, and so is that a good sheet with labels is accepted.

### A sheet's report
- A problem's line begins with its label, or else its place on the sheet. Labels change no verdict, slip or ranking.
- The ranking has each slip with a problem for it, and no other, with just the problems that are for and against it. It's in the order that's given above, and shuffling the problems changes no rank or count.
- The suggested problem isn't on the sheet, and has two numbers of at most four digits. With either slip's answer, it's for that slip and against the other.
- The search finds such a problem if there is one, apart from those that a shortcut skips.

It's only tested that the shortcut skips no problem that would do, and that labels change neither the suggested problem nor the picture. So are the labels in the lists for and against a slip, the choice of the twin and the operation, and which problem and slip are drawn.

### Saving and exit codes
- Nothing is saved until the system has said that the file is neither the one that `--sheet` names nor a regular file on standard input.
- For a problem or a sheet, the exit code is 0 only if all of the findings were written.

It's only tested that the system knows a file by any path or link, that other files are saved, and that a second `--sheet` is refused. So is that lost findings give 3, with the picture still saved.

## What's only tested
Besides the points above, the proofs leave out four whole jobs.
- **Taking in the text.** This is reading a sheet's file, and deciding which characters count as signs, pasted spaces and byte-order marks.
- **Accepting and refusing.** No proof says that the command goes on to show what it has accepted, or that a refusal gives the right reason and line number.
- **Printing a sheet's report.** Its answers, verdicts, slips, ranking and suggested problem are proved as they're worked out. That the report then prints them faithfully is only tested, as are its totals and its wording.
- **Drawing.** This is turning a working into captions and figures on the paper, and saving those as an SVG, with the right timing and without a failed check.

The tests mostly use generated problems with numbers of up to six digits, and a few longer ones.
- [The command's tests](src/command) run the whole program on a simulated machine, and compare what it prints and saves.
- Each slip, and the whole list of blame, is compared with a [model](src/model.tests) that shares no code with the written methods. It was written from the same descriptions, and not from real pupils' work.
- For the correct working and for each mistake, [the finished paper](src/paper.tests) has every digit of the working in its square, with no other digit, and none written over another.
- [Each caption](src/captions.tests) speaks of the highlighted digits, says what's then written, and has its sums right, apart from the slip that it acts out.
- [The SVG is read back](src/picture.tests), and has each caption and stroke of the working, in its place and at its time. Its frames have the right rings, headings and list, before the pause, during it and at the end.
- [Every habit and lapse is replayed](src/lesson.tests), in problems with 42 rows or columns too. Each has to pause at a step where the pupil draws something wrong, leaves something out or takes the wrong digit.
- [Sheets with every kind of line ending](src/sheet.tests) are refused, or keep all of their problems.
- [A sheet's report](src/survey.tests), with labels and without, is compared with a tally of its problems, run one by one. The suggested problem is then added with each answer. [Every two slips](src/follow_up.tests) that could be twins are told apart.
- Scripts try the built program. They [compare its answers with Python's](test/pictures.py), on up to 100,000 digits, and [try to save over an input](test/saving.py) by each of its names. They [give it 100,000 problems](test/sheets.py), and sheets that leave one problem to ask, or none. They also [check that finding many lapses](test/speed.py) takes about as long as finding none.

Indexes and overflow are checked on every run, and so is that a replayed slip parts from the correct working somewhere. A failed check ends the program with code 101.

How the animation looks, and its buttons, were only tried by hand, in Chromium.

To run all of the proofs and tests, use `stet prove --thorough`, and then `stet test --thorough --scripts`.
