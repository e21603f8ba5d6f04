// What a hatch cover adds to a lifting list, and which covers are refused.
import server/scenarios { CommandResult, run_command }
import ./fixtures {
  center_to_starboard, centered_rows, coverless, fore_cover, lines, long_cover, narrow_bow,
  port_to_center, with_ship,
}

test "lift clears the hatch covers over a box in the hold, and no others" with scenarios {
  profile = """
    {coverless}
    cover bays 01-03 from row 06 to row 02
    cover bays 01-03 from row 05 to row 01
    cover bays 05-07 from row 06 to row 05
    """
  with_ship(profile, () => {
    scenarios.write_file("list", "010002 010102 010104 020682 030582 030584 010382 050182")
    expect run_command("lift ship list 010102")
      == CommandResult { stdout: lines(["030584", "010382", "030582", "010104"]) }
    expect run_command("lift ship list 010002")
      == CommandResult { stdout: lines(["030584", "010382", "020682", "030582"]) }
    expect run_command("lift ship list 010382") == CommandResult {}
  })
}

test "a box on two covers comes off for either, and the other cover stays loaded" with scenarios {
  covers = "cover bays 01 from row 06 to row 05\ncover bays 03 from row 06 to row 05"
  with_ship("{coverless}\n{covers}", () => {
    scenarios.write_file("list", "010002 030002 020582 010682 030682")
    expect run_command("lift ship list 010002") == CommandResult { stdout: "010682\n020582\n" }
    expect run_command("lift ship list 030002") == CommandResult { stdout: "020582\n030682\n" }
  })
}

test "a cover may reach across a bulkhead" with scenarios {
  with_ship("{coverless}\nbulkhead bay 04\n{long_cover}", () => {
    expect run_command("lift ship - 030002", input: "030002 050382")
      == CommandResult { stdout: "050382\n" }
  })
}

test "both covers open for a box that's under their seam" with scenarios {
  with_ship("{centered_rows}\n{port_to_center}\n{center_to_starboard}", () => {
    input = "020002:NLRTM 020482 020382:DEHAM 020582\n"
    expect run_command("discharge ship - NLRTM", input: input) == CommandResult {
      stdout: lines([
        "set aside 020382",
        "set aside 020482",
        "open {port_to_center}",
        "open {center_to_starboard}",
        "discharge 020002",
        "close {port_to_center}",
        "close {center_to_starboard}",
        "put back 020382 at 020382",
        "put back 020482 at 020482",
        "total: discharge 1, set aside 2, open 2",
      ]),
    }
  })
}

test "a cover that reaches across a bulkhead makes one section of both sides" with scenarios {
  with_ship("{coverless}\n{long_cover}\nbulkhead bay 04", () => {
    input = "020002:NLRTM 060182:NLRTM 060184:DEHAM 020382\n"
    expect run_command("discharge ship - NLRTM", input: input) == CommandResult {
      stdout: lines([
        "set aside 060184",
        "set aside 020382",
        "discharge 060182",
        "open {long_cover}",
        "discharge 020002",
        "close {long_cover}",
        "put back 020382 at 020382",
        "put back 060184 at 060182",
        "total: discharge 2, set aside 2, open 1",
      ]),
    }
  })
}

test "every box on a cover comes off, where the deck narrows over it" with scenarios {
  with_ship("{narrow_bow}\n{fore_cover}", () => {
    scenarios.write_file("list", "010102:NLRTM 030382 030384 010282")
    expect run_command("lift ship list 010102")
      == CommandResult { stdout: lines(["030384", "010282", "030382"]) }
    expect run_command("discharge ship list NLRTM") == CommandResult {
      stdout: lines([
        "set aside 030384",
        "set aside 010282",
        "set aside 030382",
        "open {fore_cover}",
        "discharge 010102",
        "close {fore_cover}",
        "put back 010282 at 010282",
        "put back 030382 at 030382",
        "put back 030384 at 030384",
        "total: discharge 1, set aside 3, open 1",
      ]),
    }
  })
}

test "a cover has its full width over the hold, in a bay whose deck is narrower" with scenarios {
  with_ship("{narrow_bow}\nhold bays 01 rows 03-04 tiers 04\n{fore_cover}", () => {
    expect run_command("lift ship - 010304", input: "010304 030482")
      == CommandResult { stdout: "030482\n" }
  })
}

test "two covers may meet under one row, but not lie on each other" with scenarios {
  with_ship("{centered_rows}\n{port_to_center}\n{center_to_starboard}", () => {
    scenarios.write_file("list", "020402 020482 020082 020382")
    expect run_command("lift ship list 020402") == CommandResult { stdout: "020082\n020482\n" }

    scenarios.write_file(
      "typo",
      "{centered_rows}\ncover bays 01-03 from row 04 to row 01\n{center_to_starboard}",
    )
    expect run_command("lift typo list 020402") == CommandResult {
      exit_code: 2,
      stderr: "slots: typo: line 4: it overlaps an earlier cover by more than one row in bay 01\n",
    }
  })
}

test "a cover that's inside another gets no plan, whichever line is later" with scenarios {
  inner = "cover bays 01-03 from row 01 to row 01"
  (earlier, later, bay) = each(
    (fore_cover, inner, "01"),
    (inner, inner, "01"),
    ("cover bays 03 from row 03 to row 03", fore_cover, "03"),
  )
  with_ship("{coverless}\n{earlier}\n{later}", () => {
    expect run_command("discharge ship - NLRTM", input: "020002:NLRTM") == CommandResult {
      exit_code: 2,
      stderr: "slots: ship: line 5: it overlaps an earlier cover in bay {bay},"
        + " and a cover that's one row wide can't share its row\n",
    }
  })
}

test "a cover is refused for a row that none of its bays has, and not for the other"
    with scenarios {
  with_ship("{narrow_bow}\ncover bays 01-03 from row 04 to row 05", () => {
    expect run_command("check ship -", input: "010102") == CommandResult {
      exit_code: 2,
      stderr: "slots: ship: line 4: bays 01-03 have no row 05 on deck\n",
    }
  })
}

test "a misspelled cover line is answered with the words that it could begin with" with scenarios {
  with_ship("{coverless}\ncovr bays 01-03 from row 04 to row 03", () => {
    expect run_command("check ship -", input: "020002") == CommandResult {
      exit_code: 2,
      stderr: "slots: ship: line 4: expected hold, deck, cover or bulkhead, not \"covr\"\n",
    }
  })
}

test "a cover that clashes in both ways is refused for the wider overlap" with scenarios {
  profile = """
    deck bays 01-03 rows 01-06 tiers 82-84
    cover bays 01 from row 06 to row 06
    cover bays 03 from row 01 to row 05
    cover bays 01-03 from row 06 to row 05
    """
  with_ship(profile, () => {
    expect run_command("check ship -", input: "020182\n") == CommandResult {
      exit_code: 2,
      stderr: "slots: ship: line 4: it overlaps an earlier cover by more than one row in bay 03\n",
    }
  })
}
