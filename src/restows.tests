import ./profiles

// The hold has a step in its bottom, and the deck's tiers follow straight on from its own.
fn place_among(listed: Str, digits: Str) -> Text? {
  ship = profiles.parse([
    "hold bays 01 rows 01 tiers 04-08",
    "hold bays 03-07 rows 01 tiers 02-08",
    "deck bays 01-07 rows 01 tiers 10-14",
  ])
  code = Code.parse(digits) else panic("a test's code has six digits")
  place_for(stows.parse(ship, ["{listed}"]), code).map(place => "{place}")
}

test "a box takes the lowest free tier of its own level" {
  expect place_among("", "030108") == "030102"
  expect place_among("", "010108") == "010104"
  expect place_among("", "030114") == "030110"
  expect place_among("050102 070102", "060108") == "060104"
  expect place_among("030102", "020108") == "020104"
}

test "a long box has no place over uneven stacks, or over a step that's not filled" {
  expect place_among(each("050102", "070102", "050102 070102 070104"), "060108") is none
  expect place_among("", "020104") is none
}
