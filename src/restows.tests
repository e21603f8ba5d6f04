import ./profiles

fn code_of(digits: Str) -> Code {
  Code.parse(digits) else panic("a test's code has six digits")
}

// The hold has a step in its bottom, and the deck's tiers follow straight on from its own.
fn place_among(listed: Str, digits: Str) -> Text? {
  ship = profiles.parse([
    "hold bays 01 rows 01 tiers 04-08",
    "hold bays 03-07 rows 01 tiers 02-08",
    "deck bays 01-07 rows 01 tiers 10-14",
  ])
  place_in_row(stows.parse(ship, ["{listed}"]), code_of(digits)).map(place => "{place}")
}

test "a box takes the lowest free tier of its own level" {
  expect place_among("", "030108") == "030102"
  expect place_among("", "010108") == "010104"
  expect place_among("", "030114") == "030110"
  expect place_among("050102 070102", "060108") == "060104"
  expect place_among("030102", "020108") == "020104"
}

test "a long box has no place over uneven stacks, or over a step that's not filled" {
  expect place_among(each("050102", "070102", "050102 070102 070104"), "060108") is none
  expect place_among("", "020104") is none
}

// Lists the places that a box would try, by filling each in turn. The hold has a center row, and
// the deck has neither that nor a row 03.
fn places_in_turn(digits: Str, overhead_at: [Str] = []) -> Text {
  var stow = Stow.new(profiles.parse([
    "hold bays 01-03 rows 00-04 tiers 02",
    "deck bays 01-03 rows 01-02 tiers 82",
    "deck bays 01-03 rows 04-06 tiers 82",
  ]))
  overhead = Strips.of(overhead_at.map(word => stow.ship.block_of(code_of(word))))
  var found = List<Text>(), rows_left = rows.all()
  while nearest_place(stow, code_of(digits), overhead, edit rows_left) is some(place) {
    stow.add(place, none)
    found.push("{place}")
  }

  found.join(" ")
}

test "rows are tried as they lie across the ship, and the lower number wins a tie" {
  expect places_in_turn("020002") == "020002 020102 020202 020302 020402"
  expect places_in_turn("020102") == "020102 020002 020302 020202 020402"
  expect places_in_turn("020402") == "020402 020202 020002 020102 020302"
  expect places_in_turn("020282") == "020282 020182 020482 020682 020582"
}

test "a row that the bay lacks still counts toward nearness" {
  expect places_in_turn("020182") == "020182 020282 020482 020582 020682"
}

test "a place with something over any part of it is passed over" {
  expect places_in_turn("020002", overhead_at: ["030182"]) == "020202 020302 020402"
  expect places_in_turn("010002", overhead_at: ["030182"]) == "010002 010102 010202 010302 010402"
}
