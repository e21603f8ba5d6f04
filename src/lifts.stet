// Which boxes to lift off to reach one, and in what order.
import ./blocks
import ./codes { Code }
import ./stows { Stow }

// Returns the boxes to lift off, a tier at a time from the top, and within a tier by code.
pub fn lifting_list(stow: Stow, wanted: Code) -> List<Code> {
  // No box is named before one that's higher, so none comes before one that rests on it.
  claim every first in 0..result.size {
    every later in first..result.size { result[later].tier <= result[first].tier }
  }

  // A hatch cover is lifted like a box, so all that stands on it has to come off too.
  on_board = stow.counts.keys().map(code => stow.ship.block_of(code)) + stow.ship.covers
  blocks.in_the_way(on_board, stow.ship.block_of(wanted))
    .filter_map(block => block.code)
    .sorted_by(code => (-code.tier, code.bay, code.row))
}
