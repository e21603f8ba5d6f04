// What `describe` says of each box, and which problems `check` reports.
import server/scenarios { CommandResult, run_command }
import ./fixtures { coverless, feeder, lines, with_ship }

test "describe puts each position into words, in the order listed" with scenarios {
  alone = "nothing to port, nothing to starboard"
  with_ship(coverless, () => {
    expect run_command("describe ship -", input: "060684 010002\n050304 # reefer\n010002")
      == CommandResult {
        stdout: lines([
          "060684: long box in bays 05 and 07, 3rd row to port, 2nd tier on deck; {alone}",
          "010002: short box in bay 01, center row, 1st tier in the hold; {alone}",
          "050304: short box in bay 05, 2nd row to starboard, 2nd tier in the hold; {alone}",
        ]),
      }
  })
}

test "describe finds neighbors across the centerline, with or without a center row" with scenarios {
  with_ship(coverless, () => {
    output =
      run_command("describe ship -", input: "020182 010282 030282 010102 010202 020002").stdout
    expect output.lines().map(line => "{line[..6]}:{line.cut(';').1 else ""}") == [
      "020182: 010282 and 030282 to port, nothing to starboard",
      "010282: nothing to port, 020182 to starboard",
      "030282: nothing to port, 020182 to starboard",
      "010102: 020002 to port, nothing to starboard",
      "010202: nothing to port, 020002 to starboard",
      "020002: 010202 to port, 010102 to starboard",
    ]
  })
}

test "check passes boxes that only touch" with scenarios {
  with_ship(coverless, () => {
    expect run_command("check ship -", input: "020102 050102 070102 020002 060002 020104")
      == CommandResult { stdout: "no problems in 6 boxes\n" }
  })
}

test "check reports each overlap once" with scenarios {
  with_ship(coverless, () => {
    input = "030102 020102 010102  020202 040202  070002 070002 070002"
    expect run_command("check ship -", input: input) == CommandResult {
      exit_code: 1,
      stdout: lines([
        "overlap: 070002 is listed 3 times",
        "overlap: 020102 and 030102 both take up bay 03",
        "overlap: 010102 and 020102 both take up bay 01",
        "overlap: 020202 and 040202 both take up bay 03",
      ]),
    }
  })
}

test "a box may stand on the hull's flare, on deck over an empty hold, or on two short ones"
    with scenarios {
  with_ship(coverless, () => {
    expect run_command("check ship -", input: "010304  020184 010182 030182 020186")
      == CommandResult { stdout: "no problems in 5 boxes\n" }
  })
}

test "check says which end of a box has nothing to stand on" with scenarios {
  with_ship(coverless, () => {
    input = """
      010104 010106
      010282 020284
      020382 010384 030384
      020482 060482 040484
      020582 040584
      """
    expect run_command("check ship -", input: input) == CommandResult {
      exit_code: 1,
      stdout: lines([
        "unsupported: 010104 has nothing under it",
        "unsupported: 020284 has nothing under its aft end in bay 03",
        "unsupported: 010384 has its aft end on the middle of 020382",
        "unsupported: 030384 has its fore end on the middle of 020382",
        "unsupported: 040484 has its fore end on the middle of 020482,"
          + " and its aft end on the middle of 060482",
        "unsupported: 040584 has its fore end on the middle of 020582,"
          + " and nothing under its aft end in bay 05",
      ]),
    }
  })
}

test "describe leaves out ports, and says nothing more of a repeated code" with scenarios {
  input = "020182 030282 010282 050304 020002:NLRTM 010202 020182\n"
  with_ship(feeder, () => {
    expect run_command("describe ship -", input: input) == CommandResult {
      stdout: lines([
        "020182: long box in bays 01 and 03, 1st row to starboard, 1st tier on deck;"
          + " 010282 and 030282 to port, nothing to starboard",
        "030282: short box in bay 03, 1st row to port, 1st tier on deck;"
          + " nothing to port, 020182 to starboard",
        "010282: short box in bay 01, 1st row to port, 1st tier on deck;"
          + " nothing to port, 020182 to starboard",
        "050304: short box in bay 05, 2nd row to starboard, 2nd tier in the hold;"
          + " nothing to port, nothing to starboard",
        "020002: long box in bays 01 and 03, center row, 1st tier in the hold;"
          + " 010202 to port, nothing to starboard",
        "010202: short box in bay 01, 1st row to port, 1st tier in the hold;"
          + " nothing to port, 020002 to starboard",
      ]),
    }
  })
}

test "check reports repeated codes, then other overlaps, then unsupported boxes" with scenarios {
  input = "050284 030182 020182 010184 070002 070002\n"
  with_ship(feeder, () => {
    expect run_command("check ship -", input: input) == CommandResult {
      exit_code: 1,
      stdout: lines([
        "overlap: 070002 is listed 2 times",
        "overlap: 020182 and 030182 both take up bay 03",
        "unsupported: 050284 has nothing under it",
        "unsupported: 010184 has its aft end on the middle of 020182",
      ]),
    }
  })
}
