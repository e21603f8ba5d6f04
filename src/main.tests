// These tests run the real main on a simulated machine.
import unicode
import server/scenarios { CommandResult, run_command, start_command }
import ./commands/fixtures { aft_cover, coverless, fore_cover, lines, with_ship }

test "describe puts each position into words, in the order listed" with scenarios {
  alone = "nothing to port, nothing to starboard"
  with_ship(coverless, () => {
    expect run_command("describe ship -", input: "060684 010002\n050304 # reefer\n010002")
      == CommandResult {
        stdout: lines([
          "060684: long box in bays 05 and 07, 3rd row to port, 2nd tier on deck; {alone}",
          "010002: short box in bay 01, center row, 1st tier in the hold; {alone}",
          "050304: short box in bay 05, 2nd row to starboard, 2nd tier in the hold; {alone}",
        ]),
      }
  })
}

test "describe finds neighbors across the centerline, with or without a center row" with scenarios {
  with_ship(coverless, () => {
    output =
      run_command("describe ship -", input: "020182 010282 030282 010102 010202 020002").stdout
    expect output.lines().map(line => "{line[..6]}:{line.cut(';').1 else ""}") == [
      "020182: 010282 and 030282 to port, nothing to starboard",
      "010282: nothing to port, 020182 to starboard",
      "030282: nothing to port, 020182 to starboard",
      "010102: 020002 to port, nothing to starboard",
      "010202: nothing to port, 020002 to starboard",
      "020002: 010202 to port, 010102 to starboard",
    ]
  })
}

test "check passes boxes that only touch" with scenarios {
  with_ship(coverless, () => {
    expect run_command("check ship -", input: "020102 050102 070102 020002 060002 020104")
      == CommandResult { stdout: "no problems in 6 boxes\n" }
  })
}

test "check reports each overlap once" with scenarios {
  with_ship(coverless, () => {
    input = "030102 020102 010102  020202 040202  070002 070002 070002"
    expect run_command("check ship -", input: input) == CommandResult {
      exit_code: 1,
      stdout: lines([
        "overlap: 070002 is listed 3 times",
        "overlap: 020102 and 030102 both take up bay 03",
        "overlap: 010102 and 020102 both take up bay 01",
        "overlap: 020202 and 040202 both take up bay 03",
      ]),
    }
  })
}

test "a box may stand on the hull's flare, on deck over an empty hold, or on two short ones"
    with scenarios {
  with_ship(coverless, () => {
    expect run_command("check ship -", input: "010304  020184 010182 030182 020186")
      == CommandResult { stdout: "no problems in 5 boxes\n" }
  })
}

test "check says which end of a box has nothing to stand on" with scenarios {
  with_ship(coverless, () => {
    input = """
      010104 010106
      010282 020284
      020382 010384 030384
      020482 060482 040484
      020582 040584
      """
    expect run_command("check ship -", input: input) == CommandResult {
      exit_code: 1,
      stdout: lines([
        "unsupported: 010104 has nothing under it",
        "unsupported: 020284 has nothing under its aft end in bay 03",
        "unsupported: 010384 has its aft end on the middle of 020382",
        "unsupported: 030384 has its fore end on the middle of 020382",
        "unsupported: 040484 has its fore end on the middle of 020482,"
          + " and its aft end on the middle of 060482",
        "unsupported: 040584 has its fore end on the middle of 020582,"
          + " and nothing under its aft end in bay 05",
      ]),
    }
  })
}

test "lift names what's above a box from the top down, and nothing else" with scenarios {
  with_ship(coverless, () => {
    scenarios.write_file("list", "010182 030182 030184 010184 020186 010382 010384 050182")
    expect run_command("lift ship list 010182") == CommandResult { stdout: "020186\n010184\n" }
    expect run_command("lift ship list 020186") == CommandResult {}
  })
}

test "lift clears both deck rows that straddle a hold row, and all that's on them" with scenarios {
  with_ship(coverless, () => {
    input = "010002 030002 020004 030182 010182 020184 030282 030382 050182"
    expect run_command("lift ship - 010002", input: input)
      == CommandResult { stdout: lines(["020184", "010182", "030182", "030282", "020004"]) }
  })
}

test "lift warns when the stow has problems" with scenarios {
  with_ship(coverless, () => {
    expect run_command("lift ship - 010182", input: "010182 010186 010186") == CommandResult {
      exit_code: 1,
      stdout: "010186\n",
      stderr: "slots: don't rely on this list: check finds 2 problems\n",
    }
  })
}

test "lift refuses a box that isn't on board" with scenarios {
  (code, message) = each(
    ("1018", "expected six digits, not \"1018\""),
    ("020182:NLRTM", "expected six digits, not \"020182:NLRTM\""),
    ("090182", "090182: the ship has no bay 09"),
    ("050182", "050182 isn't in the list of positions"),
    ("010182", "010182 isn't in the list of positions, but its space is taken by 020182"),
  )
  with_ship(coverless, () => {
    expect run_command("lift ship - {code}", input: "020182")
      == CommandResult { exit_code: 2, stderr: "slots: {message}\n" }
  })
}

test "a list may be empty, or come from a Windows editor" with scenarios {
  with_ship(coverless, () => {
    expect run_command("describe ship -", input: "") == CommandResult {}

    scenarios.write_file("list", "\u{feff}010002\r\n\r\n")
    expect run_command("describe ship list") == run_command("describe ship -", input: "010002")
  })
}

test "a comment ends with its line, however lines end" with scenarios {
  line_end = each("\n", "\r\n", "\r", "\u{85}", "\u{c}", "\n\u{c}", "\u{c}\r\n")
  with_ship(coverless, () => {
    input = ["010002 # reefer", "", "010002 # tank", ""].join(line_end)
    expect run_command("check ship -", input: input)
      == CommandResult { exit_code: 1, stdout: "overlap: 010002 is listed 2 times\n" }

    scenarios.write_file("list", "{input}0100")
    expect run_command("check ship list") == CommandResult {
      exit_code: 2,
      stderr: "slots: list: line 4: expected six digits, not \"0100\"\n",
    }
  })
}

test "a comment hides no box or cover in text from a mainframe or a word processor" with scenarios {
  with_ship("{coverless}\n# Hatch 1\u{2028}{fore_cover}\n", () => {
    expect run_command("check ship -", input: "# Voyage 12\u{85}010182\u{85}010182\u{85}")
      == CommandResult { exit_code: 1, stdout: "overlap: 010182 is listed 2 times\n" }

    expect run_command("lift ship - 010182", input: "010182 # reefer\u{2028}010184\n")
      == CommandResult { stdout: "010184\n" }

    expect run_command("lift ship - 010002", input: "010002 030382")
      == CommandResult { stdout: "030382\n" }
  })
}

// By Unicode's tables, white space either moves along a line or begins a new one.
fn breaks_a_line(character: Char) -> Bool {
  character.is_space() and character != '\t' and unicode.category(character) != :space_separator
}

test "a comment ends at each of Unicode's line breaks, and at no other character" with scenarios {
  // Each character is followed by its name, which is refused by that name if it's read as a code.
  var input = "", expected = List<Text>()
  for number in 0..=0x206f {  // To the end of General Punctuation, which has the last line break.
    character = Char.of(u32(number)) else panic("surrogates come later")
    name = "U+{number.hex(4)}"
    input.add("# note{character}{name}\n")
    if breaks_a_line(character) { expected.push("\"{name}\"") }
  }

  with_ship(coverless, () => {
    refusals = run_command("check ship -", input: input).stderr
    expect refusals.lines().map(line => "{line.cut_text(" not ").1 else line}") == expected
  })
}

test "a code that names no place is refused, and nothing else is printed" with scenarios {
  with_ship(coverless, () => {
    expect run_command("describe ship -", input: "010002\n10002\n080102\n010082\n")
      == CommandResult {
        exit_code: 2,
        stderr: lines([
          "slots: standard input: line 2: expected six digits, not \"10002\"",
          "slots: standard input: line 3: 080102: the ship has no bay 09",
          "slots: standard input: line 4: 010082: bay 01 has no slot in that row and tier",
        ]),
      }
  })
}

test "describe, check and lift answer as they would without ports" with scenarios {
  command = each("describe ship -", "check ship -", "lift ship - 020002")
  with_ship(coverless, () => {
    expect run_command(command, input: "020002:NLRTM 020004 020182:US2AB 020182:DEHAM# twice")
      == run_command(command, input: "020002 020004 020182 020182")
  })
}

test "anything but a port after the colon is a mistake in the file" with scenarios {
  with_ship(coverless, () => {
    input = "010002:\n010002:nlrtm\n010002: NLRTM\n010002:NLRTM:DEHAM\n01002:NLRTM\n090002:NLRTM"
    expect run_command("check ship -", input: input) == CommandResult {
      exit_code: 2,
      stderr: lines([
        `slots: standard input: line 1: 010002: expected a port like NLRTM, not ""`,
        `slots: standard input: line 2: 010002: expected a port like NLRTM, not "nlrtm"`,
        `slots: standard input: line 3: 010002: expected a port like NLRTM, not ""`,
        `slots: standard input: line 4: 010002: expected a port like NLRTM, not "NLRTM:DEHAM"`,
        `slots: standard input: line 5: expected six digits, not "01002:NLRTM"`,
        "slots: standard input: line 6: 090002: the ship has no bay 09",
      ]),
    }
  })
}

test "a long box is refused where only one of its bays has a center row" with scenarios {
  with_ship("{coverless}\ndeck bays 01 rows 00 tiers 82", () => {
    expect run_command("check ship -", input: "020182") == CommandResult {
      exit_code: 2,
      stderr: "slots: standard input: line 1: 020182: only one of its two bays has a center row,"
        + " so their rows don't line up\n",
    }
  })
}

test "a bulkhead rules out its own bay and nothing else, wherever it's written" with scenarios {
  covered = "{coverless}\n{fore_cover}\n{aft_cover}"
  divided = each("{covered}\nbulkhead bay 04", "bulkhead bay 04\n{covered}")
  code = each("040002", "040182", "049998")
  reason = "{code}: there's a bulkhead between its two bays\n"
  with_ship(divided, () => {
    expect run_command("check ship -", input: "020102 {code}")
      == CommandResult { exit_code: 2, stderr: "slots: standard input: line 1: {reason}" }

    scenarios.write_file("list", "020002 060002 030182 050182")
    expect run_command("check ship list") == CommandResult { stdout: "no problems in 4 boxes\n" }
    expect run_command("lift ship list {code}")
      == CommandResult { exit_code: 2, stderr: "slots: {reason}" }
  })
}

test "a file that's missing or wrong is named" with scenarios {
  with_ship(coverless, () => {
    expect run_command(each("describe x -", "describe ship x"))
      == CommandResult { exit_code: 2, stderr: "slots: x: no such file or folder\n" }

    scenarios.write_file("empty", "")
    expect run_command("describe empty ship") == CommandResult {
      exit_code: 2,
      stderr: "slots: empty: the profile has no hold or deck line\n",
    }

    expect run_command("describe").exit_code == 2
  })
}

test "a reader that goes away ends the tool with 141" with scenarios {
  with_ship(coverless, () => {
    scenarios.write_file("list", "010002")
    process = start_command("describe ship list")
    process.close_output()
    expect process.wait_for_exit(1m) == 141
  })
}
