// How the real main reads its files and writes its output. Each command's tests are in commands/.
import unicode
import server/scenarios { CommandResult, run_command, start_command }
import ./commands/fixtures { aft_cover, coverless, fore_cover, lines, with_ship }

test "a list may be empty, or come from a Windows editor" with scenarios {
  with_ship(coverless, () => {
    expect run_command("describe ship -", input: "") == CommandResult {}

    scenarios.write_file("list", "\u{feff}010002\r\n\r\n")
    expect run_command("describe ship list") == run_command("describe ship -", input: "010002")
  })
}

test "a comment ends with its line, however lines end" with scenarios {
  line_end = each("\n", "\r\n", "\r", "\u{85}", "\u{c}", "\n\u{c}", "\u{c}\r\n")
  with_ship(coverless, () => {
    input = ["010002 # reefer", "", "010002 # tank", ""].join(line_end)
    expect run_command("check ship -", input: input)
      == CommandResult { exit_code: 1, stdout: "overlap: 010002 is listed 2 times\n" }

    scenarios.write_file("list", "{input}0100")
    expect run_command("check ship list") == CommandResult {
      exit_code: 2,
      stderr: "slots: list: line 4: expected six digits, not \"0100\"\n",
    }
  })
}

test "a comment hides no box or cover in text from a mainframe or a word processor" with scenarios {
  with_ship("{coverless}\n# Hatch 1\u{2028}{fore_cover}\n", () => {
    expect run_command("check ship -", input: "# Voyage 12\u{85}010182\u{85}010182\u{85}")
      == CommandResult { exit_code: 1, stdout: "overlap: 010182 is listed 2 times\n" }

    expect run_command("lift ship - 010182", input: "010182 # reefer\u{2028}010184\n")
      == CommandResult { stdout: "010184\n" }

    expect run_command("lift ship - 010002", input: "010002 030382")
      == CommandResult { stdout: "030382\n" }
  })
}

// By Unicode's tables, white space either moves along a line or begins a new one.
fn breaks_a_line(character: Char) -> Bool {
  character.is_space() and character != '\t' and unicode.category(character) != :space_separator
}

test "a comment ends at each of Unicode's line breaks, and at no other character" with scenarios {
  // Each character is followed by its name, which is refused by that name if it's read as a code.
  var input = "", expected = List<Text>()
  for number in 0..=0x206f {  // To the end of General Punctuation, which has the last line break.
    character = Char.of(u32(number)) else panic("surrogates come later")
    name = "U+{number.hex(4)}"
    input.add("# note{character}{name}\n")
    if breaks_a_line(character) { expected.push("\"{name}\"") }
  }

  with_ship(coverless, () => {
    refusals = run_command("check ship -", input: input).stderr
    expect refusals.lines().map(line => "{line.cut_text(" not ").1 else line}") == expected
  })
}

test "a code that names no place is refused, and nothing else is printed" with scenarios {
  with_ship(coverless, () => {
    expect run_command("describe ship -", input: "010002\n10002\n080102\n010082\n")
      == CommandResult {
        exit_code: 2,
        stderr: lines([
          "slots: standard input: line 2: expected six digits, not \"10002\"",
          "slots: standard input: line 3: 080102: the ship has no bay 09",
          "slots: standard input: line 4: 010082: bay 01 has no slot in that row and tier",
        ]),
      }
  })
}

test "describe, check and lift answer as they would without ports" with scenarios {
  command = each("describe ship -", "check ship -", "lift ship - 020002")
  with_ship(coverless, () => {
    expect run_command(command, input: "020002:NLRTM 020004 020182:US2AB 020182:DEHAM# twice")
      == run_command(command, input: "020002 020004 020182 020182")
  })
}

test "anything but a port after the colon is a mistake in the file" with scenarios {
  with_ship(coverless, () => {
    input = "010002:\n010002:nlrtm\n010002: NLRTM\n010002:NLRTM:DEHAM\n01002:NLRTM\n090002:NLRTM"
    expect run_command("check ship -", input: input) == CommandResult {
      exit_code: 2,
      stderr: lines([
        `slots: standard input: line 1: 010002: expected a port like NLRTM, not ""`,
        `slots: standard input: line 2: 010002: expected a port like NLRTM, not "nlrtm"`,
        `slots: standard input: line 3: 010002: expected a port like NLRTM, not ""`,
        `slots: standard input: line 4: 010002: expected a port like NLRTM, not "NLRTM:DEHAM"`,
        `slots: standard input: line 5: expected six digits, not "01002:NLRTM"`,
        "slots: standard input: line 6: 090002: the ship has no bay 09",
      ]),
    }
  })
}

test "a long box is refused where only one of its bays has a center row" with scenarios {
  with_ship("{coverless}\ndeck bays 01 rows 00 tiers 82", () => {
    expect run_command("check ship -", input: "020182") == CommandResult {
      exit_code: 2,
      stderr: "slots: standard input: line 1: 020182: only one of its two bays has a center row,"
        + " so their rows don't line up\n",
    }
  })
}

test "a bulkhead rules out its own bay and nothing else, wherever it's written" with scenarios {
  covered = "{coverless}\n{fore_cover}\n{aft_cover}"
  divided = each("{covered}\nbulkhead bay 04", "bulkhead bay 04\n{covered}")
  code = each("040002", "040182", "049998")
  reason = "{code}: there's a bulkhead between its two bays\n"
  with_ship(divided, () => {
    expect run_command("check ship -", input: "020102 {code}")
      == CommandResult { exit_code: 2, stderr: "slots: standard input: line 1: {reason}" }

    scenarios.write_file("list", "020002 060002 030182 050182")
    expect run_command("check ship list") == CommandResult { stdout: "no problems in 4 boxes\n" }
    expect run_command("lift ship list {code}")
      == CommandResult { exit_code: 2, stderr: "slots: {reason}" }
  })
}

test "a file that's missing or wrong is named" with scenarios {
  with_ship(coverless, () => {
    expect run_command(each("describe x -", "describe ship x"))
      == CommandResult { exit_code: 2, stderr: "slots: x: no such file or folder\n" }

    scenarios.write_file("empty", "")
    expect run_command("describe empty ship") == CommandResult {
      exit_code: 2,
      stderr: "slots: empty: the profile has no hold or deck line\n",
    }

    expect run_command("describe").exit_code == 2
  })
}

test "a reader that goes away ends the tool with 141" with scenarios {
  with_ship(coverless, () => {
    scenarios.write_file("list", "010002")
    process = start_command("describe ship list")
    process.close_output()
    expect process.wait_for_exit(1m) == 141
  })
}
