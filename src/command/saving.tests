// Where the picture goes. test/saving.py tries real links and redirections.
import server/scenarios { CommandResult, read_file, run_command, write_file }
import ../main { refused, with_tool }

test "the picture is printed or saved, and the answer goes to standard error" with scenarios {
  with_tool(() => {
    printed = run_command("58 + 67")
    expect printed.stdout.starts_with("<svg ") and printed.stdout.ends_with("</svg>\n")
    expect printed.stderr == "58 + 67 = 125\n"
    expect run_command("58 + 67 -o sum.svg") == CommandResult { stderr: printed.stderr }
    expect read_file("sum.svg") == printed.stdout
  })
}

test "a picture that can't be saved is reported" with scenarios {
  with_tool(() => {
    expect run_command("58 + 67 -o nowhere/sum.svg").exit_code == 3
    expect run_command("'58 + 67 = 115' -o nowhere/sum.svg") == CommandResult {
      exit_code: 3,
      stderr: "arithmetic: \"nowhere/sum.svg\": no such file or folder\n",
    }

    expect run_command("58 + 67 --text -o sum.svg").exit_code == 2
  })
}

test "the picture is saved over an old one, but never over the sheet" with scenarios {
  with_tool(() => {
    write_file("page.txt", "52 - 17 = 45\n")
    expect run_command("--sheet page.txt -o {each("page.txt", "./page.txt")}")
      == refused("--out would save the picture over the sheet")
    expect read_file("page.txt") == "52 - 17 = 45\n"

    write_file("page.svg", "old")
    expect run_command("--sheet page.txt -o page.svg").exit_code == 0
    expect read_file("page.svg") == run_command("52 - 17 = 45").stdout
    expect run_command("--sheet page.txt -o {each("nowhere", "page.txt")}/page.svg").exit_code == 3
  })
}

test "saving over the sheet is refused before a replay that's too high" with scenarios {
  with_tool(() => {
    write_file("page.txt", "45 + 38 = 73\n")
    expect run_command("--sheet page.txt -r 9 -o ./page.txt")
      == refused("--out would save the picture over the sheet")
    expect read_file("page.txt") == "45 + 38 = 73\n"
  })
}
