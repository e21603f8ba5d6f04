// What `lift` lists and refuses where no cover is in the way.
import server/scenarios { CommandResult, run_command }
import ./fixtures { coverless, feeder, lines, with_ship }

test "lift names what's above a box from the top down, and nothing else" with scenarios {
  with_ship(coverless, () => {
    scenarios.write_file("list", "010182 030182 030184 010184 020186 010382 010384 050182")
    expect run_command("lift ship list 010182") == CommandResult { stdout: "020186\n010184\n" }
    expect run_command("lift ship list 020186") == CommandResult {}
  })
}

test "lift clears both deck rows that straddle a hold row, and all that's on them" with scenarios {
  with_ship(coverless, () => {
    input = "010002 030002 020004 030182 010182 020184 030282 030382 050182"
    expect run_command("lift ship - 010002", input: input)
      == CommandResult { stdout: lines(["020184", "010182", "030182", "030282", "020004"]) }
  })
}

test "lift warns when the stow has problems" with scenarios {
  with_ship(coverless, () => {
    expect run_command("lift ship - 010182", input: "010182 010186 010186") == CommandResult {
      exit_code: 1,
      stdout: "010186\n",
      stderr: "slots: don't rely on this list: check finds 2 problems\n",
    }
  })
}

test "lift refuses a box that isn't on board" with scenarios {
  (code, message) = each(
    ("1018", "expected six digits, not \"1018\""),
    ("020182:NLRTM", "expected six digits, not \"020182:NLRTM\""),
    ("090182", "090182: the ship has no bay 09"),
    ("050182", "050182 isn't in the list of positions"),
    ("010182", "010182 isn't in the list of positions, but its space is taken by 020182"),
  )
  with_ship(coverless, () => {
    expect run_command("lift ship - {code}", input: "020182")
      == CommandResult { exit_code: 2, stderr: "slots: {message}\n" }
  })
}

test "lift names both short boxes that take the space of a long one" with scenarios {
  with_ship(feeder, () => {
    expect run_command("lift ship - 020182", input: "030182 010182\n") == CommandResult {
      exit_code: 2,
      stderr: "slots: 020182 isn't in the list of positions,"
        + " but its space is taken by 010182 and 030182\n",
    }
  })
}
