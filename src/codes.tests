expect Code.parse("140384") == Code { bay: 14, row: 3, tier: 84 }
expect "{Code { bay: 1, row: 0, tier: 2 }}" == "010002"

test "only six digits make a code" {
  expect Code.parse(each("", "10382", "0140384", "14038a", "+10382", "14 384", "１４")) is none
}

test "a code reads back as it's written" (code: Code) { expect Code.parse("{code}") == code }

test "a long box reaches into the odd bays on both sides" {
  long = Code { bay: 6, row: 1, tier: 2 }
  expect (long.fore_bay(), long.aft_bay()) == (5, 7)

  short = Code { bay: 7, row: 1, tier: 2 }
  expect (short.fore_bay(), short.aft_bay()) == (7, 7)
}
