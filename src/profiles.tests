import random
import ./codes { Code }
import ./samples

fn read(text: Str) -> Ship { parse(text.lines().map(line => "{line}")) }

fn refusal(text: Str) -> Text {
  _ = read(text) catch e { return e.messages.join("\n") }
  "accepted"
}

test "each line adds its stacks, and comments and blank lines are passed over" {
  ship = read("""
    # A barge
    hold bays 01-03 rows 00-02 tiers 02-04

    \tdeck  bays 03 rows 01 tiers 82  # one slot
    """)
  expect ship.misfit(Code { bay: 2, row: 2, tier: 4 }) is none
  expect ship.misfit(Code { bay: 3, row: 1, tier: 82 }) is none
  expect ship.misfit(Code { bay: 3, row: 2, tier: 82 }) == :no_slot(3)
  expect ship.misfit(Code { bay: 1, row: 1, tier: 82 }) == :no_slot(1)
}

test "every bad line is reported, by its number" {
  profile = """
    hold bays 01-03 rows 00-02 tiers 02-04
    # This line counts too.
    hold bays 01-03 rows 00-02
    hull bays 01-03 rows 00-02 tiers 02-04
    deck bays 1-3 rows 00-02 tiers 82
    deck bays 01- rows 00-02 tiers 82
    deck bays 03-01 rows 00-02 tiers 82
    deck bays 02 rows 00-02 tiers 82
    deck bays 01 rows 00-02 tiers 81
    deck bays 01 rows 00-02 tiers 04
    hold bays 03 rows 02-04 tiers 06
    """
  expect refusal(profile) == """
    line 3: expected a line like: hold bays 01-07 rows 00-04 tiers 02-08
    line 4: expected hold, deck, cover or bulkhead, not "hull"
    line 5: expected two digits, not "1"
    line 6: expected two digits, not ""
    line 7: 03-01 has to begin with its lower number
    line 8: give the short bays, which have odd numbers
    line 9: tiers have even numbers, from 02 up
    line 10: every hold tier has to be below every deck tier
    line 11: bay 03 row 02 is already given
    """
}

// The word with one letter dropped, doubled or in upper case, or with a colon after it.
fn misspellings(word: Str) -> List<Text> {
  var found: List<Text> = ["{word}:"]
  for at in 0..word.size {
    letter = word[at..at + 1]
    slips: List<Text> = ["", letter.repeat(2), letter.upper_ascii()]
    for slip in slips { found.push("{word[..at]}{slip}{word[at + 1..]}") }
  }

  found
}

test "an unknown first word is named, whatever follows it" {
  rest = each(
    "",
    "bays 01 rows 01 tiers 02",
    "bays 1 rows 02-01 tiers 03",
    "bays 01 from row 01 to row 02",
    "bay 02",
    "cover bays 01 from row 01 to row 02",
  )
  for word in misspellings(each("hold", "deck", "cover", "bulkhead", "020182")) {
    expect refusal("deck bays 01-03 rows 01-02 tiers 82\n{word} {rest}")
      == "line 2: expected hold, deck, cover or bulkhead, not \"{word}\""
  }
}

test "a refused line leaves nothing behind for later lines to clash with" {
  profile = """
    hold bays 03 rows 01 tiers 02
    hold bays 01-03 rows 01 tiers 02-84
    hold bays 01 rows 01 tiers 02
    deck bays 01 rows 01 tiers 82
    """
  expect refusal(profile) == "line 2: bay 03 row 01 is already given"
}

test "a cover is named in its line's own words, with single spaces" {
  ship = read("""
    cover  bays 03-03\tfrom row 01   to row 02 # aft
    deck bays 01-03 rows 01-02 tiers 82
      cover bays 01 from row 02 to row 01
    """)
  expect ship.covers.map(cover => cover.name)
    == ["cover bays 03-03 from row 01 to row 02", "cover bays 01 from row 02 to row 01"]
}

test "a cover has to lie under rows that the deck has" {
  profile = """
    cover bays 01-03 from row 02 to row 01
    deck bays 01-05 rows 01-02 tiers 82
    deck bays 05 rows 00 tiers 82
    cover bays 01-03 rows 01-02
    cover bays 02 from row 02 to row 01
    cover bays 01-03 from row 02 to row 03
    cover bays 03-05 from row 02 to row 01
    """
  expect refusal(profile) == """
    line 4: expected a line like: cover bays 01-03 from row 04 to row 03
    line 5: give the short bays, which have odd numbers
    line 6: bays 01-03 have no row 03 on deck
    line 7: only some of the cover's bays have a center row on deck
    """
}

test "a cover's rows may be in different bays, but each bay needs slots on deck" {
  profile = """
    hold bays 01-09 rows 01-04 tiers 02
    deck bays 01 rows 03 tiers 82
    deck bays 03 rows 04 tiers 82
    deck bays 07-09 rows 01-04 tiers 82
    deck bays 09 rows 00 tiers 82
    cover bays 01-03 from row 04 to row 03
    cover bays 03-07 from row 04 to row 03
    cover bays 05 from row 04 to row 03
    cover bays 07-09 from row 00 to row 03
    """
  expect refusal(profile) == """
    line 7: bay 05 has no slots on deck
    line 8: bay 05 has no row 04 on deck
    line 9: only some of the cover's bays have a center row on deck
    """
}

test "covers overlap by their full width, in a bay whose deck lacks those rows" {
  profile = """
    deck bays 01-05 rows 01-02 tiers 82
    deck bays 01 rows 03-06 tiers 82
    deck bays 05 rows 03-06 tiers 82
    cover bays 01-03 from row 03 to row 05
    cover bays 03-05 from row 01 to row 05
    """
  expect refusal(profile) == "line 5: it overlaps an earlier cover by more than one row in bay 03"
}

test "a cover is refused for overlapping an earlier one, unless that was refused too" {
  profile = """
    deck bays 01-07 rows 01-06 tiers 82
    cover bays 01-03 from row 06 to row 01
    cover bays 03-05 from row 05 to row 02
    cover bays 05-07 from row 06 to row 05
    cover bays 05-07 from row 06 to row 05
    """
  expect refusal(profile) == """
    line 3: it overlaps an earlier cover by more than one row in bay 03
    line 5: it overlaps an earlier cover by more than one row in bay 05
    """
}

test "a one-row cover may lie beside another cover, or end to end with one" {
  profile = """
    deck bays 01-05 rows 01-06 tiers 82
    cover bays 01-03 from row 01 to row 01
    cover bays 01-03 from row 06 to row 02
    cover bays 01-03 from row 03 to row 03
    cover bays 05 from row 01 to row 01
    """
  expect refusal(profile) == "accepted"
}

test "just the covers that the model's ship can't have are refused" (seed: u64) {
  var rng = random.new(seed)
  var design = samples.draw_design(edit rng)
  var written = copy design, expected = List<Text>()
  for _ in 0..30 {
    cover = samples.draw_cover(edit rng)
    written.covers.push(cover)
    if design.can_have(cover) {
      design.covers.push(cover)
    } else {
      expected.push("line {written.profile_lines().size}")
    }
  }

  if expected.is_empty() { expected.push("accepted") }
  messages = refusal(written.profile_lines().join("\n"))
  expect messages.lines().map(line => "{line.cut(':').0}") == expected
}

test "a bulkhead takes one even number, with slots at any level in both bays beside it" {
  profile = """
    bulkhead bay 04
    hold bays 01-03 rows 01 tiers 02
    deck bays 05 rows 02 tiers 82
    deck bays 97-99 rows 02 tiers 82
    bulkhead bay 04
    bulkhead bay 98
    bulkhead bay 03
    bulkhead bay 00
    bulkhead bay 06
    bulkhead bay 96
    cover bays 05 from row 02 to row 01
    bulkhead bay 4
    bulkhead bay 02-04
    bulkhead bay 02 04
    bulkhead
    """
  expect refusal(profile) == """
    line 7: a bulkhead takes the even number between two short bays
    line 8: a bulkhead needs slots in both bays beside it
    line 9: a bulkhead needs slots in both bays beside it
    line 10: a bulkhead needs slots in both bays beside it
    line 11: bay 05 has no row 01 on deck
    line 12: expected two digits, not "4"
    line 13: expected two digits, not "02-04"
    line 14: expected a line like: bulkhead bay 04
    line 15: expected a line like: bulkhead bay 04
    """
}

test "a bulkhead isn't blamed for a bay that's missing because its line was refused" {
  expect refusal("bulkhead bay 02\nhold bays 01 rows 01 tiers 02\nhold bays 03 rows 01 tiers 03")
    == "line 3: tiers have even numbers, from 02 up"
}

expect refusal("# nothing\n") == "the profile has no hold or deck line"
