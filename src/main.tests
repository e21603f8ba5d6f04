// These tests run the real main on a simulated machine.
import server/scenarios { CommandResult, run_command, start_command }
import ./model

// The hold has a center row and the deck has none, so their rows are half a box apart.
const profile = """
  hold bays 01-07 rows 00-02 tiers 02-06
  hold bays 01-07 rows 03-04 tiers 04-06
  deck bays 01-07 rows 01-06 tiers 82-86
  """

fn with_tool(scene: fn()) {
  scenarios.run(main, autostart: false, files: [("ship", profile)], scene)
}

fn lines(texts: [Str]) -> Text { texts.map(text => "{text}\n").join("") }

test "describe puts each position into words, in the order listed" with scenarios {
  alone = "nothing to port, nothing to starboard"
  with_tool(() => {
    expect run_command("describe ship -", input: "060684 010002\n050304 # reefer\n010002")
      == CommandResult {
        stdout: lines([
          "060684: long box in bays 05 and 07, 3rd row to port, 2nd tier on deck; {alone}",
          "010002: short box in bay 01, center row, 1st tier in the hold; {alone}",
          "050304: short box in bay 05, 2nd row to starboard, 2nd tier in the hold; {alone}",
        ]),
      }
  })
}

test "describe finds neighbors across the centerline, with or without a center row" with scenarios {
  with_tool(() => {
    output =
      run_command("describe ship -", input: "020182 010282 030282 010102 010202 020002").stdout
    expect output.lines().map(line => "{line[..6]}:{line.cut(';').1 else ""}") == [
      "020182: 010282 and 030282 to port, nothing to starboard",
      "010282: nothing to port, 020182 to starboard",
      "030282: nothing to port, 020182 to starboard",
      "010102: 020002 to port, nothing to starboard",
      "010202: nothing to port, 020002 to starboard",
      "020002: 010202 to port, 010102 to starboard",
    ]
  })
}

test "check passes boxes that only touch" with scenarios {
  with_tool(() => {
    expect run_command("check ship -", input: "020102 050102 070102 020002 060002 020104")
      == CommandResult { stdout: "no problems in 6 boxes\n" }
  })
}

test "check reports each overlap once" with scenarios {
  with_tool(() => {
    input = "030102 020102 010102  020202 040202  070002 070002 070002"
    expect run_command("check ship -", input: input) == CommandResult {
      exit_code: 1,
      stdout: lines([
        "overlap: 070002 is listed 3 times",
        "overlap: 020102 and 030102 both take up bay 03",
        "overlap: 010102 and 020102 both take up bay 01",
        "overlap: 020202 and 040202 both take up bay 03",
      ]),
    }
  })
}

test "a box may stand on the hull's flare, on deck over an empty hold, or on two short ones"
    with scenarios {
  with_tool(() => {
    expect run_command("check ship -", input: "010304  020184 010182 030182 020186")
      == CommandResult { stdout: "no problems in 5 boxes\n" }
  })
}

test "check says which end of a box has nothing to stand on" with scenarios {
  with_tool(() => {
    input = """
      010104 010106
      010282 020284
      020382 010384 030384
      020482 060482 040484
      020582 040584
      """
    expect run_command("check ship -", input: input) == CommandResult {
      exit_code: 1,
      stdout: lines([
        "unsupported: 010104 has nothing under it",
        "unsupported: 020284 has nothing under its aft end in bay 03",
        "unsupported: 010384 has its aft end on the middle of 020382",
        "unsupported: 030384 has its fore end on the middle of 020382",
        "unsupported: 040484 has its fore end on the middle of 020482,"
          + " and its aft end on the middle of 060482",
        "unsupported: 040584 has its fore end on the middle of 020582,"
          + " and nothing under its aft end in bay 05",
      ]),
    }
  })
}

test "lift names what's above a box from the top down, and nothing else" with scenarios {
  with_tool(() => {
    scenarios.write_file("list", "010182 030182 030184 010184 020186 010382 010384 050182")
    expect run_command("lift ship list 010182") == CommandResult { stdout: "020186\n010184\n" }
    expect run_command("lift ship list 020186") == CommandResult {}
  })
}

test "lift clears both deck rows that straddle a hold row, and all that's on them" with scenarios {
  with_tool(() => {
    input = "010002 030002 020004 030182 010182 020184 030282 030382 050182"
    expect run_command("lift ship - 010002", input: input)
      == CommandResult { stdout: lines(["020184", "010182", "030182", "030282", "020004"]) }
  })
}

test "lift clears the hatch covers over a box in the hold, and no others" with scenarios {
  with_tool(() => {
    scenarios.write_file(
      "covered",
      """
        {profile}
        cover bays 01-03 from row 06 to row 02
        cover bays 01-03 from row 05 to row 01
        cover bays 05-07 from row 06 to row 05
        """,
    )
    scenarios.write_file("list", "010002 010102 010104 020682 030582 030584 010382 050182")
    expect run_command("lift covered list 010102")
      == CommandResult { stdout: lines(["030584", "010382", "030582", "010104"]) }
    expect run_command("lift covered list 010002")
      == CommandResult { stdout: lines(["030584", "010382", "020682", "030582"]) }
    expect run_command("lift covered list 010382") == CommandResult {}
  })
}

test "lift warns when the stow has problems" with scenarios {
  with_tool(() => {
    expect run_command("lift ship - 010182", input: "010182 010186 010186") == CommandResult {
      exit_code: 1,
      stdout: "010186\n",
      stderr: "slots: don't rely on this list: check finds 2 problems\n",
    }
  })
}

test "lift refuses a box that isn't on board" with scenarios {
  (code, message) = each(
    ("1018", "expected six digits, not \"1018\""),
    ("090182", "090182: the ship has no bay 09"),
    ("050182", "050182 isn't in the list of positions"),
    ("010182", "010182 isn't in the list of positions, but its space is taken by 020182"),
  )
  with_tool(() => {
    expect run_command("lift ship - {code}", input: "020182")
      == CommandResult { exit_code: 2, stderr: "slots: {message}\n" }
  })
}

test "a list may be empty, or come from a Windows editor" with scenarios {
  with_tool(() => {
    expect run_command("describe ship -", input: "") == CommandResult {}

    scenarios.write_file("list", "\u{feff}010002\r\n\r\n")
    expect run_command("describe ship list") == run_command("describe ship -", input: "010002")
  })
}

test "a comment ends with its line, however lines end" with scenarios {
  line_end = each("\n", "\r\n", "\r")
  with_tool(() => {
    input = ["010002 # reefer", "", "010002 # tank", ""].join(line_end)
    expect run_command("check ship -", input: input)
      == CommandResult { exit_code: 1, stdout: "overlap: 010002 is listed 2 times\n" }

    scenarios.write_file("list", "{input}0100")
    expect run_command("check ship list") == CommandResult {
      exit_code: 2,
      stderr: "slots: list: line 4: expected six digits, not \"0100\"\n",
    }
  })
}

test "a code that names no place is refused, and nothing else is printed" with scenarios {
  with_tool(() => {
    expect run_command("describe ship -", input: "010002\n10002\n080102\n010082\n")
      == CommandResult {
        exit_code: 2,
        stderr: lines([
          "slots: standard input: line 2: expected six digits, not \"10002\"",
          "slots: standard input: line 3: 080102: the ship has no bay 09",
          "slots: standard input: line 4: 010082: bay 01 has no slot in that row and tier",
        ]),
      }
  })
}

test "a file that's missing or wrong is named" with scenarios {
  with_tool(() => {
    expect run_command(each("describe x -", "describe ship x"))
      == CommandResult { exit_code: 2, stderr: "slots: x: no such file or folder\n" }

    scenarios.write_file("empty", "")
    expect run_command("describe empty ship") == CommandResult {
      exit_code: 2,
      stderr: "slots: empty: the profile has no hold or deck line\n",
    }

    expect run_command("describe").exit_code == 2
  })
}

test "a reader that goes away ends the tool with 141" with scenarios {
  with_tool(() => {
    scenarios.write_file("list", "010002")
    process = start_command("describe ship list")
    process.close_output()
    expect process.wait_for_exit(1m) == 141
  })
}

// Runs `scene` with the files "ship" and "list", and gives it the different boxes in the list.
fn with_stow(design: model.Design, drawn: [model.Box], scene: fn([model.Box])) {
  boxes = Set.of(drawn.filter(box => design.has_room_for(box))).keys()
  with_tool(() => {
    scenarios.write_file("ship", design.profile())
    scenarios.write_file("list", codes_of(boxes).join("\n"))
    scene(boxes)
  })
}

fn codes_of(boxes: [model.Box]) -> List<Text> { boxes.map(box => box.code()) }

// The six-digit words in a line.
fn codes_in(line: Str) -> List<Text> {
  line.words()
    .filter(word => word.size == 6 and word.parse_digits(10) is not none)
    .map(word => "{word}")
}

test "describe agrees with the model on neighbors" (design: model.Design, drawn: List<model.Box>)
    with scenarios {
  with_stow(design, drawn, boxes => {
    output = run_command("describe ship list").stdout
    expect output.lines().size == boxes.size
    for at, line in output.lines() {
      (_, some(sides)) = line.cut(';') else panic("a description ends with its neighbors")
      expected = [-2, 2].map(strips => {
        codes_of(boxes.filter(other => design.would_hit(boxes[at], other, strips))).sorted()
      })

      expect sides.split(',').map(codes_in) == expected
    }
  })
}

test "check agrees with the model" (design: model.Design, drawn: List<model.Box>) with scenarios {
  with_stow(design, drawn, boxes => {
    var expected = List<Text>()
    for box in boxes {
      if not model.is_supported(boxes, box) { expected.push("unsupported: {box.code()}") }
      for other in boxes {
        if box.code() < other.code() and design.would_hit(box, other, 0) {
          expected.push("overlap: {box.code()} and {other.code()}")
        }
      }
    }

    run = run_command("check ship list")
    expect run.exit_code == if expected.is_empty() { 0 } else { 1 }
    if expected.is_empty() { return }

    reported = run.stdout.lines().map(line => "{line.cut_text(" has ").0.cut_text(" both ").0}")
    expect reported.sorted() == expected.sorted()
  })
}

test "lift agrees with the model" (design: model.Design, drawn: List<model.Box>) with scenarios {
  with_stow(
    design,
    drawn,
    boxes => for wanted in boxes.first_items(4) {
      expected = codes_of(design.to_lift(boxes, wanted)).map(code => "{code}\n").join("")
      expect run_command("lift ship list {wanted.code()}").stdout == expected
    },
  )
}
