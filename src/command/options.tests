// Options that clash, are repeated or ask for too much.
import server/scenarios { CommandResult, read_file, run_command, write_file }
import ../main { refused, with_tool }

test "either a problem or a sheet is needed, and not both" with scenarios {
  with_tool(() => {
    write_file("page.txt", "52 - 17 = 45\n")
    expect run_command(each("--sheet page.txt --text 12 + 3", "--sheet page.txt -", "--text"))
      == refused("give either a problem or --sheet, and not both (see --help)")
  })
}

test "a second sheet is refused, and the first isn't saved over" with scenarios {
  with_tool(() => {
    monday = "45 + 38 = 73\n68 + 7 = 75\n"
    write_file("monday.txt", monday)
    write_file("tuesday.txt", "503 - 278 = 325\n")
    first = each("--sheet monday.txt", "--sheet=monday.txt", "--sheet -")
    second = each("--sheet tuesday.txt", "--sheet=monday.txt", "--sheet -")
    expect run_command("{first} {second} {each("-o monday.txt", "--text", "")}", input: monday)
      == refused("--sheet was given twice (see --help)")
    expect read_file("monday.txt") == monday
  })
}

test "a second --out or --replay is refused, in any spelling" with scenarios {
  with_tool(() => {
    line = each("503 - 278 = 325", "--sheet -")
    for first in ["-o a.svg", "-oa.svg", "--out a.svg", "--out=b.svg"] {
      for second in ["-o b.svg", "--out b.svg"] {
        expect run_command("{first} {line} {second}", input: "503 - 278 = 325")
          == refused("--out was given twice (see --help)")
      }
    }

    for first in ["-r 1", "-r1", "--replay 1", "--replay=2"] {
      for second in ["-r 2 -o a.svg", "--replay 2 --text", "-tr2"] {
        expect run_command("{first} {line} {second}", input: "503 - 278 = 325")
          == refused("--replay was given twice (see --help)")
      }
    }

    expect read_file("a.svg") is none and read_file("b.svg") is none
  })
}

test "--text may be repeated, since that replaces nothing" with scenarios {
  with_tool(() => {
    expect run_command("1 + 2 {each("-t --text", "-tt")}")
      == CommandResult { stdout: "1 + 2 = 3\n" }
  })
}

test "a replay beyond the list's end is refused, even if nothing is to be drawn" with scenarios {
  with_tool(() => {
    expect run_command("'503 - 278 = 325' --replay 3 --text")
      == refused("there's no slip 3 to replay, as the answer fits 2 slips")
  })
}

test "a replay beyond the ranking's end is refused" with scenarios {
  options = each("--text", "", "-o page.svg")
  with_tool(() => {
    expect run_command("--sheet - -r2 {options}", input: "43 x 49 = 2007")
      == refused("there's no slip 2 to replay, as the sheet ranks 1 slip")
    expect run_command("--sheet - -r1 {options}", input: "45 + 38 = 84")
      == refused("there's no slip 1 to replay, as the sheet ranks 0 slips")
    expect run_command("--sheet - -r 2 {options}", input: "45 x 26 = 360\n31 x 12 = 372\n")
      == refused("there's no slip 2 to replay, as the sheet ranks 1 slip")
    expect read_file("page.svg") is none
  })
}
