# Reviews

## 2027-01-07, of fc7c321
### Bug: a sheet that's read from standard input can be saved over
    printf '4. 503 - 278 = 325\n7) 801 - 345 = 456\n' > page.txt
    arithmetic --sheet - -o page.txt < page.txt

- **The right answer:** a refusal with exit code 2, and page.txt as it was. NOTES.md says "`-o` may not name the sheet itself", and the owner confirmed that in TICKET.md. README.md promises it only for the file that `--sheet` names, but this is the sheet too, and `--sheet /dev/stdin -o page.txt < page.txt` is refused.
- **What it did:** it printed the report, replaced page.txt with the SVG, and exited with 0. The typed sheet is lost, with no warning. (`cat page.txt | arithmetic --sheet - -o page.txt` loses it too, but there the program can't know the file.)

### For the owner to decide
- **A second `--sheet` silently replaces the first.** `--sheet monday.txt --sheet tuesday.txt` ranks only Tuesday's problems, and exits with 0. With `-o monday.txt` as well, it saves the picture over Monday's sheet.
- **`4.503 - 278 = 325` refuses the whole sheet,** though the ticket makes the space after a label optional. That's the likeliest way to type a line in a hurry. The message says what to do, and it's the open question in NOTES.md.
- **A pasted space after the minus sign can stop `-o` from saving.** `arithmetic 503 $'-\u00a0278' -o x.svg` exits with 3 and says `"x.svg": access is denied`, which points at the file and not the space. README.md says to use quotes.
- **A very long second factor takes a great deal of memory,** even with `--text`. 7 times a number of 10,000 digits took 1.1 GB, and one of 20,000 took 4.5 GB. README.md warns of it, and no pupil would be set one.

### What else was tried, and found no bug
- 200,000 wrong answers, in all four operations, with many zeros and nines, and up to 30 addends. The answers and the slips named agreed with a separate model in Python, which was written after reading the code.
- 40,000 of their replays. Each was well-formed SVG, with a ring, the right digits in both answer boxes, and no figure over another. Twelve frames were looked at in Chromium, from before the pause, during it and at the end.
- 6,000 small sheets, as they were, shuffled and with labels. Shuffling changed no rank or count, and labels changed no picture or suggestion. Each of the 525 suggested problems, added with either answer, was for that slip and against the other. The slowest sheet took a quarter of a second.
- Odd labels, decimals, pasted spaces, byte-order marks, bare carriage returns, repeated lines, zeros, and spellings of a remainder.
- `-o` naming the sheet by a symbolic link, a hard link and another path. A missing folder, a full disk, a sheet from a pipe, and the program's own report and picture given back as a sheet.

## 2027-01-07, of 4812022
A second look at the same code, where the review above didn't look. **It found no new bug.** The bug above is still there: `--sheet - -o page.txt < page.txt` replaces the sheet.

### For the owner to decide
- **column-by-column pauses before the slip, when the second number ends in 0.** `34 x 20 = 60` pauses at "34 × 0 = 0" beside "4 × 0 = 0", with the same 0 on both papers, and rings the 3. The pupil has done nothing wrong yet. Her slip, "3 × 2 = 6", comes after the pause, and no ring is left at the end. `34 x 21 = 64` does pause at that step. NOTES.md allows it, since steps differ "if they use different digits", but it's hardly what rule 6 is for. `50 x 20 = 100 -r 2` and `205 x 30 = 600` do the same.
- **A question that's numbered `#2` is left out with no warning.** `#2 801 - 345 = 466` is a comment, as README.md says, so it's in neither the report, the totals nor the ranking. The other ways of numbering that I tried and that aren't labels, such as `4:` and `(a)`, refuse the sheet.
- **A date or time on a line of its own is taken as a problem.** A sheet headed `7/1` begins "1. 7 ÷ 1 = 7: unanswered", and each unlabeled problem's number is one higher than on the page. `10:30` and `2026-27` are taken too.
- **A report that can't be written still exits with 0, unless `--text` is given.** `--sheet page.txt -o x.svg 2>/dev/full` saves the picture and loses the report. README.md gives 3 "if the output can't be written", and doesn't say whether that includes the findings.
- **Ctrl-C during a save leaves a hidden file** beside the picture, `.NAME.….saving~`, which was 50 MB here. Only a huge picture takes long enough to interrupt.

### What else was tried, and found no bug
- The two buttons, in Chromium, in real time, by mouse and by touch: pausing many times, replaying midway and after the end, and very quick clicks. With its animation off, the picture I compared was the same as its last frame.
- 176 pictures, measured in Chromium, with all 32 slips, zeros, 130 addends and an answer of 70 digits. No text, ring, floating digit or rod left its card, no stroke outlasted its caption, and none was drawn during the pause. I looked at 36 frames, and read what both sides say at the pause, for each slip that parts after the setting out. A replay of 12 digits by 12 plays at 60 frames a second.
- Options that are joined, repeated, misplaced or missing their value, and a minus sign that's joined to its number.
- Saving through a dangling link, to a pipe, to odd names, from six runs at once, and with standard output or error closed. A save that's killed leaves the old picture as it was.
- Sheets in UTF-16 and Latin-1, with form feeds, with a tab after the question's number, and with `7)4239` for a division. Each was read rightly or refused. A comment that ends in a bare carriage return or U+2028 takes the next problem with it.
- 22 pairs of twins, adding the suggested problem 40 times over for each. None was suggested twice, and the slowest run took 0.2 seconds. A sheet of 100,000 wrong answers, in all four operations, took 1.1 seconds.
- Wrong answers to a borrow across 50,000 zeros, to a division of 50,000 digits and to 50,000 addends, and an answer of a million digits. Each took under a second.
