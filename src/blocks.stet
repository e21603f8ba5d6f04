// The room that things take up on board, and which of them are in the way of lifting another.
import ./codes { Code }

// A rectangle as seen from above, at a height that's measured in tier numbers.
pub data Block {
  code: Code?,  // A hatch cover has none.
  height: Int,
  fore_bay: Int,  // The first and last short bays that it fills.
  aft_bay: Int,
  port_edge: Int,  // Its two sides, as `rows.offset` measures them.
  starboard_edge: Int,
} where port_edge < starboard_edge

// Whether lifting `lower` straight up would hit this block.
pub fn Block.is_above(self, lower: Block) -> Bool {
  @height > lower.height
    and @fore_bay <= lower.aft_bay
    and lower.fore_bay <= @aft_bay
    and @port_edge < lower.starboard_edge
    and lower.port_edge < @starboard_edge
}

// How much of their width two blocks share. It's 0 if they have no bay in common.
pub fn Block.width_shared_with(self, other: Block) -> Int {
  if @aft_bay < other.fore_bay or other.aft_bay < @fore_bay { return 0 }
  max(min(@starboard_edge, other.starboard_edge) - max(@port_edge, other.port_edge), 0)
}

// Whether two blocks share the whole width of one of them, in some bay.
pub fn Block.shares_a_whole_width_with(self, other: Block) -> Bool {
  @width_shared_with(other) == min(@width(), other.width())
}

fn Block.width(self) -> Int { @starboard_edge - @port_edge }

// Whether this block is wholly over `lower`, so that whatever is above it is above `lower` too.
fn Block.is_cleared_along_with(self, lower: Block) -> Bool {
  @height >= lower.height
    and lower.fore_bay <= @fore_bay
    and @aft_bay <= lower.aft_bay
    and lower.port_edge <= @port_edge
    and @starboard_edge <= lower.starboard_edge
}

// Blocks, filed under each fore-and-aft strip of the ship that they lie in. A strip is half a box
// wide, and goes by its port edge. A search then looks at few of the blocks on a large ship.
pub type Strips { blocks: Map<Int, List<Block>> = Map() }
  claim every strip: Int, block: Block {
    lying_in(@blocks, strip).has(block)
      == (lying_in(@blocks, block.port_edge).has(block)
        and block.port_edge <= strip < block.starboard_edge)
  }

fn lying_in(blocks: Map<Int, List<Block>>, strip: Int) -> [Block] {
  found = blocks.get(strip) else return []
  found
}

pub spec fn Strips.has(self, block: Block) -> Bool { lying_in(@blocks, block.port_edge).has(block) }

pub fn Strips.of(blocks: [Block]) -> Strips {
  claim every block: Block { result.has(block) == blocks.has(block) }

  var strips = Strips {}
  for block in blocks { strips.add(block) }
  strips
}

fn Strips.add(edit self, block: Block) {
  claim every other: Block { @has(other) == (other == block or (old self).has(other)) }

  for strip in block.port_edge..block.starboard_edge {
    invariant every at: Int, other: Block {
      lying_in(@blocks, at).has(other)
        == (lying_in(old @blocks, at).has(other)
          or (other == block and block.port_edge <= at < strip))
    }

    @blocks.get_or_insert(strip, []).push(block)
  }
}

// Tries the blocks that have some of their width in common with `block`.
inline fn Strips.any_in_line(self, block: Block, passes: fn(Block) -> Bool) -> Bool {
  any strip in block.port_edge..block.starboard_edge { lying_in(@blocks, strip).any(passes) }
}

pub fn Strips.has_any_above(self, lower: Block) -> Bool {
  claim result == any upper: Block { @has(upper) and upper.is_above(lower) }

  @any_in_line(lower, upper => upper.is_above(lower))
}

pub fn Strips.has_any_below(self, upper: Block) -> Bool {
  claim result == any lower: Block { @has(lower) and upper.is_above(lower) }

  @any_in_line(upper, lower => upper.is_above(lower))
}

// Adds a block, unless it's wholly over one that's there already.
fn Strips.widen(edit self, block: Block) {
  claim every upper: Block {
    @has_any_below(upper) == ((old self).has_any_below(upper) or upper.is_above(block))
  }

  if not @any_in_line(block, lower => block.is_cleared_along_with(lower)) { @add(block) }
}

pub spec fn is_in_the_way(block: Block, wanted: [Block], lifted: [Block]) -> Bool {
  (any other in wanted { block.is_above(other) }) or any other in lifted { block.is_above(other) }
}

// Returns the blocks that are above any of `wanted`, or above another of those, from the bottom up.
pub fn in_the_way(blocks: [Block], wanted: [Block]) -> List<Block> {
  claim every block: Block {
    result.has(block) == (blocks.has(block) and is_in_the_way(block, wanted, result))
  }

  claim every block: Block { result.count_of(block) <= blocks.count_of(block) }

  // Each block is compared only with those that made the cleared space wider. On a large ship they
  // are far fewer than all that are lifted.
  var lifted = List<Block>(), wideners = Strips {}
  for block in wanted.sorted_by(block => block.height) { wideners.widen(block) }

  rising = blocks.sorted_by(block => block.height)
  for at, block in rising {
    // The wideners stand for all that's lifted so far.
    invariant every other: Block {
      wideners.has_any_below(other) == is_in_the_way(other, wanted, lifted)
    }

    // Nothing later is lower, so what was decided about each earlier block stays right.
    invariant every other in lifted {
      rising[..at].has(other) and is_in_the_way(other, wanted, lifted)
    }

    invariant every other in rising[..at] {
      if is_in_the_way(other, wanted, lifted) { lifted.has(other) }
    }

    invariant every other: Block { lifted.count_of(other) <= rising[..at].count_of(other) }

    if not wideners.has_any_below(block) { continue }
    wideners.widen(block)
    lifted.push(block)
  }

  lifted
}
