# Reviews

## 2027-01-07, of fc7c321
### Bug: a sheet that's read from standard input can be saved over
    printf '4. 503 - 278 = 325\n7) 801 - 345 = 456\n' > page.txt
    arithmetic --sheet - -o page.txt < page.txt

- **The right answer:** a refusal with exit code 2, and page.txt as it was. NOTES.md says "`-o` may not name the sheet itself", and the owner confirmed that in TICKET.md. README.md promises it only for the file that `--sheet` names, but this is the sheet too, and `--sheet /dev/stdin -o page.txt < page.txt` is refused.
- **What it did:** it printed the report, replaced page.txt with the SVG, and exited with 0. The typed sheet is lost, with no warning. (`cat page.txt | arithmetic --sheet - -o page.txt` loses it too, but there the program can't know the file.)

### For the owner to decide
- **A second `--sheet` silently replaces the first.** `--sheet monday.txt --sheet tuesday.txt` ranks only Tuesday's problems, and exits with 0. With `-o monday.txt` as well, it saves the picture over Monday's sheet.
- **`4.503 - 278 = 325` refuses the whole sheet,** though the ticket makes the space after a label optional. That's the likeliest way to type a line in a hurry. The message says what to do, and it's the open question in NOTES.md.
- **A pasted space after the minus sign can stop `-o` from saving.** `arithmetic 503 $'-\u00a0278' -o x.svg` exits with 3 and says `"x.svg": access is denied`, which points at the file and not the space. README.md says to use quotes.
- **A very long second factor takes a great deal of memory,** even with `--text`. 7 times a number of 10,000 digits took 1.1 GB, and one of 20,000 took 4.5 GB. README.md warns of it, and no pupil would be set one.

### What else was tried, and found no bug
- 200,000 wrong answers, in all four operations, with many zeros and nines, and up to 30 addends. The answers and the slips named agreed with a separate model in Python, which was written after reading the code.
- 40,000 of their replays. Each was well-formed SVG, with a ring, the right digits in both answer boxes, and no figure over another. Twelve frames were looked at in Chromium, from before the pause, during it and at the end.
- 6,000 small sheets, as they were, shuffled and with labels. Shuffling changed no rank or count, and labels changed no picture or suggestion. Each of the 525 suggested problems, added with either answer, was for that slip and against the other. The slowest sheet took a quarter of a second.
- Odd labels, decimals, pasted spaces, byte-order marks, bare carriage returns, repeated lines, zeros, and spellings of a remainder.
- `-o` naming the sheet by a symbolic link, a hard link and another path. A missing folder, a full disk, a sheet from a pipe, and the program's own report and picture given back as a sheet.
