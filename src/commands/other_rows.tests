// Where a box goes when its own row has no place for it.
import server/scenarios { CommandResult, run_command }
import ./fixtures {
  coverless, feeder, fore_cover, lines, port_cover, starboard_cover, two_rows, with_ship,
}

test "boxes over uneven stacks wait, and then go to the nearest row" with scenarios {
  input = """
    010182:NLRTM 030182:DEHAM 020184:DEHAM 020186
    010282:NLRTM 030282:NLRTM 020284:US2AB
    """
  with_ship(feeder, () => {
    expect run_command("discharge ship - NLRTM", input: input) == CommandResult {
      stdout: lines([
        "set aside 020186",
        "set aside 020184",
        "set aside 020284",
        "discharge 010182",
        "discharge 010282",
        "discharge 030282",
        "put back 020284 at 020282",
        "put back 020184 at 020284",
        "put back 020186 at 020286",
        "total: discharge 3, set aside 3, open 0",
      ]),
    }

    expect run_command("sail ship - NLRTM", input: input)
      == CommandResult { stdout: lines(["020282:US2AB", "020284:DEHAM", "020286", "030182:DEHAM"]) }
  })
}

test "a box in the hold changes its row before the cover closes" with scenarios {
  input = "010002:NLRTM 030002:DEHAM 020004:DEHAM 020182:BEANR"
  with_ship(feeder, () => {
    expect run_command("discharge ship - NLRTM", input: input) == CommandResult {
      stdout: lines([
        "set aside 020182",
        "open {fore_cover}",
        "set aside 020004",
        "discharge 010002",
        "put back 020004 at 020102",
        "close {fore_cover}",
        "put back 020182 at 020182",
        "total: discharge 1, set aside 2, open 1",
      ]),
    }
  })
}

test "a box passes rows that are uneven or full, and crosses the centerline" with scenarios {
  input = "010382:NLRTM 030382:DEHAM 020384:BEANR\n010182 020582 020584 020586 020282:DEHAM"
  with_ship(feeder, () => {
    expect run_command("discharge ship - NLRTM", input: input) == CommandResult {
      stdout: lines([
        "set aside 020384",
        "discharge 010382",
        "put back 020384 at 020284",
        "total: discharge 1, set aside 1, open 0",
      ]),
    }

    expect run_command("sail ship - NLRTM", input: input) == CommandResult {
      stdout: lines([
        "010182", "020282:DEHAM", "020284:BEANR", "020582", "020584", "020586", "030382:DEHAM",
      ]),
    }
  })
}

test "a waiting box doesn't take the place of a higher one that keeps its row" with scenarios {
  input = "010182:NLRTM 030182 020184:DEHAM\n010282:NLRTM 010284:NLRTM 010286:BEANR"
  with_ship(feeder, () => {
    expect run_command("discharge ship - NLRTM", input: input) == CommandResult {
      stdout: lines([
        "set aside 010286",
        "discharge 010284",
        "set aside 020184",
        "discharge 010182",
        "discharge 010282",
        "put back 010286 at 010282",
        "put back 020184 at 020382",
        "total: discharge 3, set aside 2, open 0",
      ]),
    }
  })
}

test "a box that no row has a place for stays on the quay, and the plan goes on" with scenarios {
  input = "010102:NLRTM 030102 020104:DEHAM\n010202:NLRTM 010204:BEANR 030202 030204"
  with_ship(two_rows("82-84"), () => {
    expect run_command("discharge ship - NLRTM", input: input) == CommandResult {
      exit_code: 1,
      stdout: lines([
        "open cover bays 01-03 from row 02 to row 01",
        "set aside 010204",
        "set aside 020104",
        "discharge 010102",
        "discharge 010202",
        "put back 010204 at 010202",
        "no place for 020104",
        "close cover bays 01-03 from row 02 to row 01",
        "total: discharge 2, set aside 2, open 1",
      ]),
      stderr: "slots: no place for 020104\n",
    }
  })
}

test "the lower of two waiting boxes gets the last place" with scenarios {
  input = "010182:NLRTM 030182:DEHAM 020184:DEHAM 020186:BEANR\n020282 020284"
  with_ship(two_rows("82-86"), () => {
    expect run_command("sail ship - NLRTM", input: input) == CommandResult {
      exit_code: 1,
      stdout: lines([
        "020282",
        "020284",
        "020286:DEHAM",
        "030182:DEHAM",
        "no place for 020186:BEANR",
      ]),
      stderr: "slots: no place for 020186\n",
    }
  })
}

test "a box isn't put under a closed cover, and no cover is opened for it" with scenarios {
  (also_listed, step) = each(("", "put back 020104 at 020302"), ("010302", "no place for 020104"))
  profile = """
    hold bays 01-03 rows 01-04 tiers 02-04
    deck bays 01-03 rows 01-04 tiers 82-84
    {port_cover}
    {starboard_cover}
    """
  with_ship(profile, () => {
    input = "010102:NLRTM 030102 020104 {also_listed}"
    expect run_command("discharge ship - NLRTM", input: input).stdout == lines([
      "open {starboard_cover}",
      "set aside 020104",
      "discharge 010102",
      step,
      "close {starboard_cover}",
      "total: discharge 1, set aside 1, open 1",
    ])
  })
}

test "a box isn't put under a deck box that stays on board" with scenarios {
  with_ship(coverless, () => {
    expect run_command("sail ship - NLRTM", input: "010002:NLRTM 030002 020004:DEHAM 030382")
      == CommandResult { stdout: lines(["020202:DEHAM", "030002", "030382"]) }
  })
}
