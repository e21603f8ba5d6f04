fn span(first: TwoDigits, last: TwoDigits) -> Span { Span { first, last } }

// The hull flares, and the deck of bay 05 has no center row.
fn small_ship() -> Ship {
  var ship = Ship.new()
  ship.add_stacks(:hold, span(1, 5), span(0, 2), span(2, 6))
  ship.add_stacks(:hold, span(3, 5), span(3, 4), span(4, 6))
  ship.add_stacks(:deck, span(1, 3), span(0, 4), span(82, 84))
  ship.add_stacks(:deck, span(5, 5), span(1, 4), span(82, 84))
  ship
}

fn misfit(digits: Str) -> Misfit? {
  small_ship().misfit(Code.parse(digits) else panic("a test's code has six digits"))
}

test "a box fits where both its ends have a slot" {
  expect misfit(each("010002", "050206", "020002", "040304", "020484", "050182")) is none
}

test "a code outside the ship is refused, with the bay at fault" {
  expect misfit("000102") == :no_bay(0)
  expect misfit(each("070102", "060102")) == :no_bay(7)
  expect misfit(each("010100", "010103", "010108", "010180", "010186", "010582")) == :no_slot(1)
  expect misfit("020304") == :no_slot(1)
  expect misfit("030302") == :no_slot(3)
  expect misfit("040082") == :no_slot(5)
}

test "a long box can't join two bays whose rows are half a box apart" {
  expect misfit("040182") == :rows_out_of_line
}

test "stacks that no ship could have are refused" {
  var ship = small_ship()
  inner = span(1, 2)
  expect ship.add_stacks(:hold, each(span(8, 9), span(7, 8)), inner, span(2, 4)) fails :even_bay
  expect ship.add_stacks(
    :hold,
    span(7, 7),
    inner,
    each(span(0, 2), span(1, 2), span(2, 3)),
  ) fails :odd_tier
  expect ship.add_stacks(:hold, span(7, 7), inner, span(2, 82)) fails :hold_not_below_deck
  expect ship.add_stacks(:deck, span(7, 7), inner, span(6, 8)) fails :hold_not_below_deck
  expect ship.add_stacks(:hold, span(5, 7), inner, span(8, 10)) fails :repeated(5, 1)
}
