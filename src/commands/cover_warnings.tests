// The warnings of an uncovered box and of an exposed row.
import server/scenarios { CommandResult, run_command }
import ./fixtures {
  aft_cover, coverless, exposed_row_warning, lines, mistyped_cover, mistyped_feeder,
  no_cover_warning, port_cover, starboard_cover, with_ship, without_aft_cover, without_port_cover,
}

test "lift warns of a box whose cover was forgotten, unless the profile has no covers"
    with scenarios {
  with_ship(without_aft_cover, () => {
    scenarios.write_file("list", "060002 060182 060382 060482")
    expect run_command("lift ship list 060002")
      == CommandResult { exit_code: 1, stdout: "060182\n", stderr: no_cover_warning("060002") }

    scenarios.write_file("coverless", coverless)
    expect run_command("lift coverless list 060002") == CommandResult { stdout: "060182\n" }
  })
}

test "an uncovered box brings no warning unless it's to be lifted" with scenarios {
  with_ship(without_aft_cover, () => {
    scenarios.write_file("list", "010304 020182 020582 020682 060002 060182")
    expect run_command("lift ship list 010304") == CommandResult { stdout: "020182\n020582\n" }
    expect run_command("lift ship list 060182") == CommandResult {}
    expect run_command("check ship list") == CommandResult { stdout: "no problems in 6 boxes\n" }

    scenarios.write_file("coverless", coverless)
    expect run_command("describe ship list") == run_command("describe coverless list")
  })
}

test "lift names the wanted box if that's uncovered, or else the first on the list" with scenarios {
  with_ship("{coverless}\ncover bays 01 from row 04 to row 03", () => {
    expect run_command("lift ship - 010002", input: "010002 030002 020004 010382 030382")
      == CommandResult {
        exit_code: 1,
        stdout: "010382\n020004\n",
        stderr: no_cover_warning("020004"),
      }

    scenarios.write_file("list", "010002 030002 020004 020006")
    expect run_command("lift ship list 010002").stderr == no_cover_warning("020006")
    expect run_command("lift ship list 030002").stderr == no_cover_warning("030002")
  })
}

test "a box with half its width under a cover is covered, and one beside it isn't" with scenarios {
  with_ship("{coverless}\ncover bays 01 from row 01 to row 05", () => {
    scenarios.write_file("list", "010002 010202")
    expect run_command("lift ship list 010002")
      == CommandResult { exit_code: 1, stderr: exposed_row_warning(row: 2, bay: 1) }
    expect run_command("lift ship list 010202")
      == CommandResult { exit_code: 1, stderr: no_cover_warning("010202") }
  })
}

test "a row with half its width under a cover isn't exposed" with scenarios {
  with_ship(without_aft_cover, () => {
    expect run_command("lift ship - 010404", input: "010404") == CommandResult {}
  })
}

test "lift warns of a cover that misses a row, though the row is empty" with scenarios {
  warning = exposed_row_warning(row: 3, bay: 1)
  with_ship(mistyped_feeder, () => {
    expect run_command("lift ship - 020002", input: "020002 020382")
      == CommandResult { exit_code: 1, stderr: warning }
    expect run_command("lift ship - 020004", input: "020004").stderr
      == "slots: don't rely on this list: check finds 1 problem\n{warning}"
    expect run_command("lift ship - 030304", input: "030304").stderr == no_cover_warning("030304")
  })
}

test "an exposed row brings no warning unless its bay's hold is worked" with scenarios {
  with_ship(mistyped_feeder, () => {
    scenarios.write_file("list", "020002:DEHAM 020182:NLRTM 060002:NLRTM 060382")
    expect run_command("discharge ship list NLRTM") == CommandResult {
      stdout: lines([
        "discharge 020182",
        "set aside 060382",
        "open {aft_cover}",
        "discharge 060002",
        "close {aft_cover}",
        "put back 060382 at 060382",
        "total: discharge 2, set aside 1, open 1",
      ]),
    }

    expect run_command("lift ship list 020182") == CommandResult {}
    expect run_command("check ship list") == CommandResult { stdout: "no problems in 4 boxes\n" }

    scenarios.write_file("coverless", coverless)
    expect run_command("describe ship list") == run_command("describe coverless list")
  })
}

test "a box may move to a part of the hold that no cover is over, with a warning" with scenarios {
  with_ship("{coverless}\ncover bays 01-03 from row 01 to row 01", () => {
    expect run_command("sail ship - NLRTM", input: "010002:NLRTM 030002 020004:DEHAM 010102")
      == CommandResult {
        exit_code: 1,
        stdout: lines(["010102", "020202:DEHAM", "030002"]),
        stderr: exposed_row_warning(row: 2, bay: 1),
      }
  })
}

test "a plan that moves a box beneath a forgotten cover warns" with scenarios {
  input = "010102:NLRTM 030102 020104:DEHAM 020482"
  with_ship(without_port_cover(hold_rows: "01-04"), () => {
    expect run_command("discharge ship - NLRTM", input: input) == CommandResult {
      exit_code: 1,
      stdout: lines([
        "open {starboard_cover}",
        "set aside 020104",
        "discharge 010102",
        "put back 020104 at 020202",
        "close {starboard_cover}",
        "total: discharge 1, set aside 1, open 1",
      ]),
      stderr: exposed_row_warning(row: 2, bay: 1),
    }
  })
}

test "a plan that takes a box from half under a forgotten cover warns, for either of its bays"
    with scenarios {
  in_bay_01 = "cover bays 01 from row 02 to row 02\ncover bays 01 from row 04 to row 04"
  (port_covers, bay) = each(("", 1), (in_bay_01, 3))
  with_ship("{without_port_cover(hold_rows: "00-04")}\n{port_covers}", () => {
    expect run_command("sail ship - NLRTM", input: "020002:NLRTM 020482:DEHAM") == CommandResult {
      exit_code: 1,
      stdout: "020482:DEHAM\n",
      stderr: exposed_row_warning(row: 2, bay: bay),
    }
  })
}

test "discharge names covers as the profile does, and warns of the first uncovered box"
    with scenarios {
  profile = """
    hold bays 01-07 rows 01-04 tiers 02-04
    deck bays 01-07 rows 01-04 tiers 82-84
    cover  bays 01-03   from row 03 to row 01 # starboard
    {port_cover}
    """
  with_ship(profile, () => {
    input = "010402:NLRTM 030102:NLRTM 020382:DEHAM 070102:NLRTM 050102:NLRTM 070182:DEHAM"
    expect run_command("discharge ship - NLRTM", input: input) == CommandResult {
      exit_code: 1,
      stdout: lines([
        "set aside 020382",
        "open cover bays 01-03 from row 03 to row 01",
        "open {port_cover}",
        "discharge 010402",
        "discharge 030102",
        "close cover bays 01-03 from row 03 to row 01",
        "close {port_cover}",
        "put back 020382 at 020382",
        "discharge 050102",
        "set aside 070182",
        "discharge 070102",
        "put back 070182 at 070182",
        "total: discharge 4, set aside 2, open 2",
      ]),
      stderr: no_cover_warning("050102"),
    }
  })
}

test "lift warns of the stow's problems before an uncovered box" with scenarios {
  with_ship(without_aft_cover, () => {
    expect run_command("lift ship - 060004", input: "060004") == CommandResult {
      exit_code: 1,
      stderr: "slots: don't rely on this list: check finds 1 problem\n"
        + no_cover_warning("060004"),
    }
  })
}

test "a call warns of an uncovered box before one that has no place" with scenarios {
  command = each("discharge", "sail")
  with_ship(without_aft_cover, () => {
    input = "050002:NLRTM 070002 060004:DEHAM 050102 050202 050304 050404"
    run = run_command("{command} ship - NLRTM", input: input)
    expect run.exit_code == 1
    expect run.stderr == no_cover_warning("060004") + "slots: no place for 060004\n"
  })
}

test "lift prints its list, and warns of the stow's problems before an exposed row" with scenarios {
  with_ship("{coverless}\n{mistyped_cover}", () => {
    expect run_command("lift ship - 020002", input: "020002 020006 020482\n") == CommandResult {
      exit_code: 1,
      stdout: lines(["020482", "020006"]),
      stderr: "slots: don't rely on this list: check finds 1 problem\n"
        + exposed_row_warning(row: 3, bay: 1),
    }
  })
}

test "a call warns of an exposed row before a box that has no place" with scenarios {
  cover = "cover bays 01-03 from row 01 to row 01"
  profile = """
    hold bays 01-03 rows 01-02 tiers 02-04
    deck bays 01-03 rows 01-02 tiers 82-84
    {cover}
    """
  input = "010102:NLRTM 030102 020104:DEHAM 010202\n"
  with_ship(profile, () => {
    expect run_command("discharge ship - NLRTM", input: input) == CommandResult {
      exit_code: 1,
      stdout: lines([
        "open {cover}",
        "set aside 020104",
        "discharge 010102",
        "no place for 020104",
        "close {cover}",
        "total: discharge 1, set aside 1, open 1",
      ]),
      stderr: exposed_row_warning(row: 2, bay: 1) + "slots: no place for 020104\n",
    }
  })
}
