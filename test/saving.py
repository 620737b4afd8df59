#!/usr/bin/env python3
"""Gives the built program a file in every way, and asks it to save over that file by every name."""
import itertools
import os
import subprocess
from pathlib import Path

typed = "503 - 278 = 325\n503 - 278 = 325\n"
page = Path("page.txt")
page.touch()
Path("other.txt").write_text(typed)
os.mkdir("folder")
os.symlink("page.txt", "soft")
os.symlink(".", "here")
os.link("page.txt", "hard")
names = ["page.txt", "folder/../page.txt", page.resolve(), "soft", "here/page.txt", "hard"]


def run(command, text=typed):
    page.write_text(text)
    shell = f'arithmetic() {{ "$PROGRAM" "$@"; }}; {command}'
    return subprocess.run(
        shell, shell=True, stdin=subprocess.DEVNULL, capture_output=True, encoding="utf-8"
    )


def check_refused(command, kept, text=typed):
    done = run(command, text)
    assert page.read_text() == Path("hard").read_text() == text, command
    assert (done.returncode, done.stdout) == (2, ""), command
    assert done.stderr == f"arithmetic: --out would save the picture over {kept}\n", command


def check_saved(command, saved):
    Path("old.svg").write_text(typed)
    assert run(command).returncode == 0, command
    assert Path(saved).read_text().startswith("<svg "), command


for given, out in itertools.product(names, names):
    check_refused(f"arithmetic --sheet '{given}' -o '{out}'", "the sheet")
    check_refused(f"arithmetic --sheet /dev/fd/3 -o '{out}' 3< '{given}'", "the sheet")

# A file on standard input is kept even if it isn't read, or is open for writing too.
redirected = "the file that's on standard input"
sources = {
    "--sheet -": redirected,
    "--sheet /dev/stdin": "the sheet",
    "--sheet other.txt": redirected,
    "-": redirected,
    "1 + 2": redirected,
}
for (source, kept), redirection in itertools.product(sources.items(), ["<", "<>"]):
    for given, out in itertools.product(names, [*names, "/dev/stdin"]):
        check_refused(f"arithmetic {source} -o '{out}' {redirection} '{given}'", kept, "1 + 2\n")

# So it is once a script has read its first line.
for (source, kept), out in itertools.product(sources.items(), names):
    check_refused(f"{{ read -r first; arithmetic {source} -o '{out}'; }} < page.txt", kept)

# Any other file is saved over, even one with the same text. A pipe hides where its text came from.
check_saved("arithmetic --sheet - -o old.svg < page.txt", "old.svg")
check_saved("arithmetic --sheet - -o new.svg < page.txt", "new.svg")
check_saved("arithmetic 1 + 2 -o old.svg <&-", "old.svg")
check_saved("cat old.svg | arithmetic --sheet - -o old.svg", "old.svg")
assert run("arithmetic --sheet - -o /dev/stdout < page.txt").stdout.startswith("<svg ")
assert run("arithmetic 1 + 2 -o /dev/null < /dev/null").returncode == 0
