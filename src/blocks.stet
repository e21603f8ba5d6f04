// The room that things take up on board, and which of them are in the way of lifting another.
import ./codes { Code }

// A rectangle as seen from above, at a height that's measured in tier numbers.
pub data Block {
  code: Code?,  // A hatch cover has none.
  height: Int,
  fore_bay: Int,  // The first and last short bays that it fills.
  aft_bay: Int,
  port_edge: Int,  // Its two sides, as `rows.offset` measures them.
  starboard_edge: Int,
}

// Whether lifting `lower` straight up would hit this block.
pub fn Block.is_above(self, lower: Block) -> Bool {
  @height > lower.height
    and @fore_bay <= lower.aft_bay
    and lower.fore_bay <= @aft_bay
    and @port_edge < lower.starboard_edge
    and lower.port_edge < @starboard_edge
}

// How much of their width two blocks share. It's 0 if they have no bay in common.
pub fn Block.width_shared_with(self, other: Block) -> Int {
  if @aft_bay < other.fore_bay or other.aft_bay < @fore_bay { return 0 }
  max(min(@starboard_edge, other.starboard_edge) - max(@port_edge, other.port_edge), 0)
}

// Whether this block is wholly over `lower`, so that whatever is above it is above `lower` too.
fn Block.is_within(self, lower: Block) -> Bool {
  @height >= lower.height
    and lower.fore_bay <= @fore_bay
    and @aft_bay <= lower.aft_bay
    and lower.port_edge <= @port_edge
    and @starboard_edge <= lower.starboard_edge
}

pub spec fn is_in_the_way(block: Block, wanted: Block, lifted: [Block]) -> Bool {
  block.is_above(wanted) or any other in lifted { block.is_above(other) }
}

// Returns the blocks that are above `wanted`, or above another of those, from the bottom up.
pub fn in_the_way(blocks: [Block], wanted: Block) -> List<Block> {
  claim every block: Block {
    result.has(block) == (blocks.has(block) and is_in_the_way(block, wanted, result))
  }

  claim every block: Block { result.count_of(block) <= blocks.count_of(block) }

  // Each block is compared only with those that made the cleared space wider. On a large ship they
  // are far fewer than all that are lifted.
  var lifted = List<Block>(), wideners: List<Block> = [wanted]
  rising = blocks.sorted_by(block => block.height)
  for at, block in rising {
    // The wideners stand for all that's lifted so far.
    invariant every lower in wideners { lower == wanted or lifted.has(lower) }
    invariant every other in lifted {
      any lower in wideners { other.is_within(lower) }
    }

    // Nothing later is lower, so what was decided about each earlier block stays right.
    invariant every other in lifted {
      rising[..at].has(other) and is_in_the_way(other, wanted, lifted)
    }

    invariant every other in rising[..at] {
      if is_in_the_way(other, wanted, lifted) { lifted.has(other) }
    }

    invariant every other: Block { lifted.count_of(other) <= rising[..at].count_of(other) }

    if not wideners.any(lower => block.is_above(lower)) { continue }
    if not wideners.any(lower => block.is_within(lower)) { wideners.push(block) }
    lifted.push(block)
  }

  lifted
}
