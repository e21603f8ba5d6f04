// What the two commands for a port call print, and what they refuse.
import server/scenarios { CommandResult, run_command }
import ./fixtures { feeder, fore_cover, lines, two_rows, voyage, with_ship }

test "discharge works one section at a time, and moves what lift would" with scenarios {
  with_ship(feeder, () => {
    expect run_command("discharge ship - NLRTM", input: voyage) == CommandResult {
      stdout: lines([
        "set aside 020384",
        "set aside 010482",
        "discharge 020382",
        "open {fore_cover}",
        "discharge 020006",
        "set aside 020004",
        "discharge 020002",
        "put back 020004 at 020002",
        "close {fore_cover}",
        "put back 010482 at 010482",
        "put back 020384 at 020382",
        "set aside 060186",
        "discharge 060184",
        "discharge 060182",
        "put back 060186 at 060182",
        "total: discharge 5, set aside 4, open 1",
      ]),
    }

    expect run_command("lift ship - 020002", input: voyage)
      == CommandResult { stdout: lines(["020384", "010482", "020382", "020006", "020004"]) }
  })
}

test "sail lists the positions after the call, ready for the next port" with scenarios {
  with_ship(feeder, () => {
    sailed = run_command("sail ship - NLRTM", input: voyage)
    expect sailed == CommandResult {
      stdout: lines([
        "010482", "020002:DEHAM", "020382:BEANR", "020582:DEHAM", "060002:DEHAM", "060182:DEHAM",
      ]),
    }

    expect run_command("sail ship - DEHAM", input: sailed.stdout)
      == CommandResult { stdout: "010482\n020382:BEANR\n" }
    expect run_command("sail ship - BEANR", input: "020382:BEANR") == CommandResult {}
  })
}

test "sail ends with the boxes that have no place, so its list is refused" with scenarios {
  input = "010182:NLRTM 030182:DEHAM 020184:DEHAM 020186 010282:NLRTM 010284:US2AB"
  with_ship(two_rows("82-86"), () => {
    sailed = run_command("sail ship - NLRTM", input: input)
    expect sailed == CommandResult {
      exit_code: 1,
      stdout: lines([
        "010282:US2AB",
        "030182:DEHAM",
        "no place for 020184:DEHAM",
        "no place for 020186",
      ]),
      stderr: "slots: no place for 020184\n",
    }

    expect run_command("check ship -", input: sailed.stdout).exit_code == 2
  })
}

test "a call refuses a bad file as check does" with scenarios {
  command = each("discharge", "sail")
  files = each("ship -", "ship x", "x -")
  input = "020182:NLRTM 040182:NLRTM"
  with_ship(feeder, () => {
    refused = run_command("{command} {files} NLRTM", input: input)
    expect refused.exit_code == 2
    expect refused == run_command("check {files}", input: input)
  })
}

test "a port that's badly formed, or that no box has, is refused before any problem"
    with scenarios {
  command = each("discharge", "sail")
  input = each("020182:NLRTM 020184", "020184:NLRTM", "")
  with_ship(feeder, () => {
    expect run_command("{command} ship - NLRMT", input: input)
      == CommandResult { exit_code: 2, stderr: "slots: no box is for NLRMT\n" }
    expect run_command("{command} ship - nlrtm", input: input) == CommandResult {
      exit_code: 2,
      stderr: "slots: expected a port like NLRTM, not \"nlrtm\"\n",
    }
  })
}

test "a stow with problems gets no plan, for either port of a repeated code" with scenarios {
  command = each("discharge", "sail")
  name = each("NLRTM", "DEHAM")
  input = each("020182:NLRTM 020182:DEHAM 060284:DEHAM", "020182:NLRTM 020182:DEHAM 060284")
  with_ship(feeder, () => {
    expect run_command("{command} ship - {name}", input: input)
      == CommandResult { exit_code: 1, stderr: "slots: check finds 2 problems\n" }
  })
}
