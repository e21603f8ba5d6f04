// The terms and lemmas for the proof that a lifting list has just the boxes that are in the way.
part of lifts

spec fn is_on_board(stow: Stow, block: Block) -> Bool {
  if block.code is some(code) {
    stow.has(code) and block == stow.ship.block_of(code)
  } else {
    stow.ship.has_cover(block)
  }
}

// `lifted` is what `in_the_way` returns, and `list` has its boxes.
spec fn is_answer(stow: Stow, wanted: [Code], lifted: [Block], list: [Code]) -> Bool {
  (every block: Block {
    lifted.has(block)
      == (is_on_board(stow, block)
        and blocks.is_in_the_way(block, wanted.map(code => stow.ship.block_of(code)), lifted))
  }) and every code: Code { list.has(code) == lifted.has(stow.ship.block_of(code)) }
}

proof fn nothing_is_left(stow: Stow, wanted: [Code], lifted: [Block], list: [Code], code: Code) {
  require is_answer(stow, wanted, lifted, list), stow.has(code)
  claim if pins_any(stow.ship, code, wanted, list) { list.has(code) }
}

proof fn is_needed(stow: Stow, wanted: [Code], lifted: [Block], list: [Code], code: Code) {
  require is_answer(stow, wanted, lifted, list), list.has(code)
  claim pins_any(stow.ship, code, wanted, list)

  ship = stow.ship
  block = ship.block_of(code)
  if wanted.any(lower => block.is_above(ship.block_of(lower))) { return }
  under = lifted.first_where(other => block.is_above(other)) else return
  if under.code is some(lower) {
    prove list.has(lower) and pins(ship, code, lower)
    return
  }

  // It's over a cover. All covers are at one height, so that was lifted for the sake of a box.
  if wanted.any(lower => under.is_above(ship.block_of(lower))) { return }
  covered = lifted.first_where(other => under.is_above(other)) else return
  prove covered.code is some(lower) and list.has(lower) and pins(ship, code, lower)
}
