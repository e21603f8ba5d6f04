// Which boxes to lift off to reach others, and in what order.
import ./blocks { Block, Strips }
import ./codes { Code, TwoDigits, fills, share_a_bay }
import ./rows
import ./ships { Level, Ship }
import ./stows { Stow }

// Returns the boxes to lift off, a tier at a time from the top, and within a tier by code. A wanted
// box is among them only if it's in the way of another.
pub fn lifting_list(stow: Stow, wanted: [Code]) -> List<Code> {
  // No box is named before one that's higher, so none comes before one that rests on it.
  claim every first in 0..result.size {
    every later in first..result.size { result[later].tier <= result[first].tier }
  }

  // No box comes out of the hold while one that has to come off is still on deck.
  claim every first in 0..result.size {
    every later in first..result.size {
      not (is_in(stow.ship, :hold, result[first]) and is_in(stow.ship, :deck, result[later]))
    }
  }

  // When its turn comes, a box is free: all that pinned it down is earlier on the list.
  claim every at, lower in result {
    every upper, _ in stow.counts {
      if pins(stow.ship, upper, lower) { result[..at].has(upper) }
    }
  }

  // Nothing that stays on board pins down a wanted box, or a box that's lifted.
  claim every code, _ in stow.counts {
    if pins_any(stow.ship, code, wanted, result) { result.has(code) }
  }

  // No box is lifted without need, or twice.
  claim every code in result { stow.has(code) and pins_any(stow.ship, code, wanted, result) }
  claim every code: Code { result.count_of(code) <= 1 }

  // A hatch cover is lifted like a box, so all that stands on it has to come off too.
  lifted = blocks.in_the_way(blocks_on_board(stow), wanted.map(code => stow.ship.block_of(code)))
  list = codes_in_order(lifted)

  prove every block in lifted {
    stow.ship.has_cover(block)
      or (block.code is some(code)
        and list.has(code)
        and stow.has(code)
        and block == stow.ship.block_of(code))
  }

  prove every code, _ in stow.counts {
    if pins_any(stow.ship, code, wanted, list) { list.has(code) }
  } by {
    nothing_is_left(stow, wanted, lifted, list, code)
  }

  prove every code in list { pins_any(stow.ship, code, wanted, list) } by {
    is_needed(stow, wanted, lifted, list, code)
  }

  prove every code: Code { list.count_of(code) <= 1 } by {
    own = stow.ship.block_of(code)
    count_same(lifted, block => block.code == code, block => block == own)
    prove lifted.count(block => block == own) == lifted.count_of(own)
  }

  list
}

fn blocks_on_board(stow: Stow) -> List<Block> {
  claim every block: Block { result.has(block) == is_on_board(stow, block) }
  claim every block: Block { block.code is none or result.count_of(block) <= 1 }

  stow.counts.keys().map(code => stow.ship.block_of(code)) + stow.ship.cover_blocks()
}

spec fn is_on_board(stow: Stow, block: Block) -> Bool {
  if block.code is some(code) {
    stow.has(code) and block == stow.ship.block_of(code)
  } else {
    stow.ship.has_cover(block)
  }
}

fn codes_in_order(lifted: [Block]) -> List<Code> {
  claim every code: Code {
    result.has(code) == any block in lifted { block.code == code }
  }

  claim every code: Code {
    result.count_of(code) == lifted.count(block => block.code == code)
  }

  lifted.filter_map(block => block.code).sorted_by(code => (-code.tier, code.bay, code.row))
}

// Returns the box to warn of, if a forgotten `cover` line may have left boxes off `list`.
pub fn first_uncovered(ship: Ship, list: [Code]) -> Code? {
  proved require every code in list { ship.fits(code) }
  claim (result is not none) == misses_a_cover(ship, list)
  claim if result is some(code) { is_uncovered(ship, code) and list.has(code) }

  if ship.covers.is_empty() { return none }
  covers = Strips.of(ship.cover_blocks())
  list.first_where(code => lacks_a_cover(ship, covers, code))
}

// Returns a slot in the row to warn of, if a bay that `list` works has a row with no cover over it.
pub fn first_exposed(ship: Ship, list: [Code]) -> Code? {
  proved require every code in list { ship.fits(code) }
  claim (result is not none) == works_an_exposed_bay(ship, list)

  // It's in the lowest such bay, and in that bay's lowest-numbered exposed row.
  claim if result is some(slot) {
    works(ship, list, slot.bay) and is_exposed(ship, slot.bay, slot.row)
  }

  claim every bay: TwoDigits, row: TwoDigits {
    if works(ship, list, bay) and is_exposed(ship, bay, row) {
      result is some(slot) and (slot.bay, slot.row) <= (bay, row)
    }
  }

  if ship.covers.is_empty() { return none }
  covers = Strips.of(ship.cover_blocks())
  worked = worked_bays(ship, list)
  for bay in 0..100 {
    invariant every earlier in 0..bay {
      every row: TwoDigits { not (worked.has(earlier) and is_exposed(ship, earlier, row)) }
    }

    if worked.has(bay) and first_exposed_in(ship, covers, bay) is some(slot) { return slot }
  }

  none
}

fn worked_bays(ship: Ship, list: [Code]) -> Set<Int> {
  proved require every code in list { ship.fits(code) }
  claim every bay: Int { result.has(bay) == works(ship, list, bay) }

  var worked = Set<Int>()
  for at, code in list {
    invariant every bay: Int { worked.has(bay) == works(ship, list[..at], bay) }

    if ship.level_of(code.tier) == :deck { continue }
    worked.add(code.fore_bay())
    worked.add(code.aft_bay())
  }

  worked
}

fn first_exposed_in(ship: Ship, covers: Strips, bay: TwoDigits) -> Code? {
  proved require bay % 2 == 1 and not ship.covers.is_empty()
  proved require every cover: Block { covers.has(cover) == ship.has_cover(cover) }
  claim if result is some(slot) { slot.bay == bay and is_exposed(ship, bay, slot.row) }
  claim every row: TwoDigits {
    if is_exposed(ship, bay, row) { result is some(slot) and slot.row <= row }
  }

  for row in 0..100 {
    invariant every earlier: TwoDigits { earlier >= row or not is_exposed(ship, bay, earlier) }

    slot = ship.bottom_of_hold(bay, row) else continue
    prove ship.fits(slot) and is_uncovered(ship, slot) == is_exposed(ship, bay, row)
    if lacks_a_cover(ship, covers, slot) { return slot }
  }

  none
}

fn lacks_a_cover(ship: Ship, covers: Strips, code: Code) -> Bool {
  claim if ship.fits(code) and (every cover: Block { covers.has(cover) == ship.has_cover(cover) }) {
    result == is_uncovered(ship, code)
  }

  ship.level_of(code.tier) == :hold and [code.fore_bay(), code.aft_bay()].any(bay => {
    end = Block { ..ship.block_of(code), fore_bay: bay, aft_bay: bay }
    not covers.has_any_above(end)
  })
}

// A box in the hold is uncovered if, in one of its short bays, no cover reaches even its middle.
spec fn is_uncovered(ship: Ship, code: Code) -> Bool {
  is_in(ship, :hold, code) and any bay in [code.fore_bay(), code.aft_bay()] {
    not any cover in ship.covers {
      cover.block.fore_bay <= bay <= cover.block.aft_bay
        and cover.block.port_edge <= ship.offset(code) <= cover.block.starboard_edge
    }
  }
}

// Whether the profile gives covers, and yet a box that has to come out of the hold is uncovered.
spec fn misses_a_cover(ship: Ship, list: [Code]) -> Bool {
  not ship.covers.is_empty() and any code in list { is_uncovered(ship, code) }
}

// On a ship with covers, a bay's hold row is exposed if no cover reaches even its middle.
spec fn is_exposed(ship: Ship, bay: Int, row: TwoDigits) -> Bool {
  middle = rows.offset(row, ship.has_stack(:hold, bay, 0))
  not ship.covers.is_empty() and ship.has_stack(:hold, bay, row) and not any cover in ship.covers {
    cover.block.fore_bay <= bay <= cover.block.aft_bay
      and cover.block.port_edge <= middle <= cover.block.starboard_edge
  }
}

// Taking a box out of the hold works its short bays.
spec fn works(ship: Ship, list: [Code], bay: Int) -> Bool {
  any code in list { is_in(ship, :hold, code) and fills(code, bay) }
}

spec fn works_an_exposed_bay(ship: Ship, list: [Code]) -> Bool {
  any bay: TwoDigits, row: TwoDigits { works(ship, list, bay) and is_exposed(ship, bay, row) }
}

// Whether a `cover` line may be wrong or missing where the boxes on `list` come out.
pub spec fn are_covers_in_doubt(ship: Ship, list: [Code]) -> Bool {
  misses_a_cover(ship, list) or works_an_exposed_bay(ship, list)
}

pub proof fn doubt_comes_from_one_box(ship: Ship, list: [Code]) {
  claim are_covers_in_doubt(ship, list) == any code in list { are_covers_in_doubt(ship, [code]) }
}

spec fn is_in(ship: Ship, level: Level, code: Code) -> Bool {
  ship.has_slot_in(level, code.fore_bay(), code.row, code.tier)
}

// One box pins another down if it's over any part of it, or over a hatch cover that is.
pub spec fn pins(ship: Ship, upper: Code, lower: Code) -> Bool {
  is_over = upper.tier > lower.tier
    and share_a_bay(upper, lower)
    and -2 < ship.offset(upper) - ship.offset(lower) < 2
  is_over or any cover in ship.covers {
    ship.block_of(upper).is_above(cover.block) and cover.block.is_above(ship.block_of(lower))
  }
}

spec fn pins_any(ship: Ship, upper: Code, wanted: [Code], lifted: [Code]) -> Bool {
  (any lower in wanted { pins(ship, upper, lower) })
    or any lower in lifted { pins(ship, upper, lower) }
}

// `pins` shares `is_above` with the code, so this says what that means where a box meets a cover.
pub proof fn a_cover_is_under_the_deck_and_over_the_hold(ship: Ship, cover: Block, code: Code) {
  require ship.has_cover(cover), ship.fits(code)

  spec is_in_line = (cover.fore_bay <= code.fore_bay() <= cover.aft_bay
      or cover.fore_bay <= code.aft_bay() <= cover.aft_bay)
    and cover.port_edge <= ship.offset(code) <= cover.starboard_edge
  claim ship.block_of(code).is_above(cover) == (is_in_line and is_in(ship, :deck, code))
  claim cover.is_above(ship.block_of(code)) == (is_in_line and is_in(ship, :hold, code))
}

// `lifted` is what `in_the_way` returns, and `list` has its boxes.
spec fn is_answer(stow: Stow, wanted: [Code], lifted: [Block], list: [Code]) -> Bool {
  (every block: Block {
    lifted.has(block)
      == (is_on_board(stow, block)
        and blocks.is_in_the_way(block, wanted.map(code => stow.ship.block_of(code)), lifted))
  }) and every code: Code { list.has(code) == lifted.has(stow.ship.block_of(code)) }
}

proof fn nothing_is_left(stow: Stow, wanted: [Code], lifted: [Block], list: [Code], code: Code) {
  require is_answer(stow, wanted, lifted, list), stow.has(code)
  claim if pins_any(stow.ship, code, wanted, list) { list.has(code) }
}

proof fn is_needed(stow: Stow, wanted: [Code], lifted: [Block], list: [Code], code: Code) {
  require is_answer(stow, wanted, lifted, list), list.has(code)
  claim pins_any(stow.ship, code, wanted, list)

  ship = stow.ship
  block = ship.block_of(code)
  if wanted.any(lower => block.is_above(ship.block_of(lower))) { return }
  under = lifted.first_where(other => block.is_above(other)) else return
  if under.code is some(lower) {
    prove list.has(lower) and pins(ship, code, lower)
    return
  }

  // It's over a cover. All covers are at one height, so that was lifted for the sake of a box.
  if wanted.any(lower => under.is_above(ship.block_of(lower))) { return }
  covered = lifted.first_where(other => under.is_above(other)) else return
  prove covered.code is some(lower) and list.has(lower) and pins(ship, code, lower)
}
