// Which boxes to lift off to reach others, and in what order.
part proofs/lifts

import ./blocks { Block }
import ./codes { Code, share_a_bay }
import ./ships { Ship }
import ./stows { Stow }

// Returns the boxes to lift off, a tier at a time from the top, and within a tier by code. A wanted
// box is among them only if it's in the way of another.
pub fn lifting_list(stow: Stow, wanted: [Code]) -> List<Code> {
  // No box is named before one that's higher, so none comes before one that rests on it.
  claim every first in 0..result.size {
    every later in first..result.size { result[later].tier <= result[first].tier }
  }

  // No box comes out of the hold while one that has to come off is still on deck.
  claim every first in 0..result.size {
    every later in first..result.size {
      not (stow.ship.is_in(:hold, result[first]) and stow.ship.is_in(:deck, result[later]))
    }
  }

  // When its turn comes, a box is free: all that pinned it down is earlier on the list.
  claim every at, lower in result {
    every upper, _ in stow.counts {
      if pins(stow.ship, upper, lower) { result[..at].has(upper) }
    }
  }

  // Nothing that stays on board pins down a wanted box, or a box that's lifted.
  claim every code, _ in stow.counts {
    if pins_any(stow.ship, code, wanted, result) { result.has(code) }
  }

  // No box is lifted without need, or twice.
  claim every code in result { stow.has(code) and pins_any(stow.ship, code, wanted, result) }
  claim every code: Code { result.count_of(code) <= 1 }

  // A hatch cover is lifted like a box, so all that stands on it has to come off too.
  lifted = blocks.in_the_way(blocks_on_board(stow), wanted.map(code => stow.ship.block_of(code)))
  list = codes_in_order(lifted)

  prove every block in lifted {
    stow.ship.has_cover(block)
      or (block.code is some(code)
        and list.has(code)
        and stow.has(code)
        and block == stow.ship.block_of(code))
  }

  prove every code, _ in stow.counts {
    if pins_any(stow.ship, code, wanted, list) { list.has(code) }
  } by {
    nothing_is_left(stow, wanted, lifted, list, code)
  }

  prove every code in list { pins_any(stow.ship, code, wanted, list) } by {
    is_needed(stow, wanted, lifted, list, code)
  }

  prove every code: Code { list.count_of(code) <= 1 } by {
    own = stow.ship.block_of(code)
    count_same(lifted, block => block.code == code, block => block == own)
    prove lifted.count(block => block == own) == lifted.count_of(own)
  }

  list
}

fn blocks_on_board(stow: Stow) -> List<Block> {
  claim every block: Block { result.has(block) == is_on_board(stow, block) }
  claim every block: Block { block.code is none or result.count_of(block) <= 1 }

  stow.counts.keys().map(code => stow.ship.block_of(code)) + stow.ship.cover_blocks()
}

fn codes_in_order(lifted: [Block]) -> List<Code> {
  claim every code: Code {
    result.has(code) == any block in lifted { block.code == code }
  }

  claim every code: Code {
    result.count_of(code) == lifted.count(block => block.code == code)
  }

  lifted.filter_map(block => block.code).sorted_by(code => (-code.tier, code.bay, code.row))
}

// One box pins another down if it's over any part of it, or over a hatch cover that is.
pub spec fn pins(ship: Ship, upper: Code, lower: Code) -> Bool {
  is_over = upper.tier > lower.tier
    and share_a_bay(upper, lower)
    and -2 < ship.offset(upper) - ship.offset(lower) < 2
  is_over or any cover in ship.covers {
    ship.block_of(upper).is_above(cover.block) and cover.block.is_above(ship.block_of(lower))
  }
}

spec fn pins_any(ship: Ship, upper: Code, wanted: [Code], lifted: [Code]) -> Bool {
  (any lower in wanted { pins(ship, upper, lower) })
    or any lower in lifted { pins(ship, upper, lower) }
}

// `pins` shares `is_above` with the code, so this says what that means where a box meets a cover.
pub proof fn a_cover_is_under_the_deck_and_over_the_hold(ship: Ship, cover: Block, code: Code) {
  require ship.has_cover(cover), ship.fits(code)

  spec is_in_line = (cover.fore_bay <= code.fore_bay() <= cover.aft_bay
      or cover.fore_bay <= code.aft_bay() <= cover.aft_bay)
    and cover.port_edge <= ship.offset(code) <= cover.starboard_edge
  claim ship.block_of(code).is_above(cover) == (is_in_line and ship.is_in(:deck, code))
  claim cover.is_above(ship.block_of(code)) == (is_in_line and ship.is_in(:hold, code))
}
