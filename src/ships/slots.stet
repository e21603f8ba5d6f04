// Whether a code names a place on the ship, where that is, and what's over or under it.
part of ships

// Whether the ship has this short slot. It goes by the stacks alone, and not by `level_of`.
pub spec fn Ship.has_slot_in(self, level: Level, bay: Int, row: Int, tier: Int) -> Bool {
  any stack, tiers in @stacks {
    stack.level == level
      and stack.bay == bay
      and stack.row == row
      and tiers.first <= tier <= tiers.last
      and tier % 2 == 0
  }
}

pub spec fn Ship.is_in(self, level: Level, code: Code) -> Bool {
  @has_slot_in(level, code.fore_bay(), code.row, code.tier)
}

pub spec fn Ship.has_stack(self, level: Level, bay: Int, row: Int) -> Bool {
  any stack, _ in @stacks {
    stack.level == level and stack.bay == bay and stack.row == row
  }
}

// A box fits if the ship has a slot for each of its ends, in line and with no bulkhead between.
pub spec fn Ship.fits(self, code: Code) -> Bool {
  level = @level_of(code.tier)
  code.bay > 0
    and @has_slot(code.fore_bay(), code.row, code.tier)
    and @has_slot(code.aft_bay(), code.row, code.tier)
    and @has_center_row(code.fore_bay(), level) == @has_center_row(code.aft_bay(), level)
    and not any bay in @bulkheads { code.fore_bay() < bay < code.aft_bay() }
}

pub fn Ship.misfit(self, code: Code) -> Misfit? {
  claim (result is none) == @fits(code)

  if code.bay == 0 { return :no_bay(0) }
  if @bulkheads.has(code.bay) { return :crosses_bulkhead }

  for bay in [code.fore_bay(), code.aft_bay()] {
    if @has_slot(bay, code.row, code.tier) { continue }
    return if @has_stacks_in_bay(bay) { :no_slot(bay) } else { :no_bay(bay) }
  }

  level = @level_of(code.tier)
  if @has_center_row(code.fore_bay(), level) != @has_center_row(code.aft_bay(), level) {
    return :rows_out_of_line
  }

  none
}

// This is quicker than `misfit` where there's no slot, since it doesn't look for the reason.
pub fn Ship.has_slots_for(self, code: Code) -> Bool {
  claim result == @fits(code)

  End.all.all(end => @has_slot(code.bay_at(end), code.row, code.tier)) and @misfit(code) is none
}

fn Ship.has_stacks_in_bay(self, bay: Int) -> Bool {
  claim result == any row: Int { @has_stack(:hold, bay, row) or @has_stack(:deck, bay, row) }

  prove every stack, _ in @stacks {
    @has_stack(:hold, stack.bay, stack.row) or @has_stack(:deck, stack.bay, stack.row)
  }

  @stacks.any((stack, _) => stack.bay == bay)
}

fn Ship.has_slot(self, bay: Int, row: Int, tier: Int) -> Bool {
  claim result == (@has_slot_in(:hold, bay, row, tier) or @has_slot_in(:deck, bay, row, tier))

  @stack_at(bay, row, tier) is some(tiers)
    and tiers.first <= tier <= tiers.last
    and tier % tier_step == 0
}

fn Ship.stack_at(self, bay: Int, row: Int, tier: Int) -> Span? {
  @stacks.get(Stack { level: @level_of(tier), bay, row })
}

pub fn Ship.level_of(self, tier: Int) -> Level {
  claim every level: Level, bay: Int, row: Int {
    if @has_slot_in(level, bay, row, tier) { result == level }
  }

  if @tiers.get(:deck) is some(deck) and tier >= deck.first { :deck } else { :hold }
}

// Counts from 1 at the ship's lowest tier in the same level.
pub fn Ship.tier_rank(self, tier: Int) -> Int {
  tiers = @tiers.get(@level_of(tier)) else panic("only a tier that the ship has can be ranked")
  (tier - tiers.first) / tier_step + 1
}

// Whether a box in this slot stands on the ship itself.
pub fn Ship.is_bottom_slot(self, bay: Int, row: Int, tier: Int) -> Bool {
  claim every level: Level {
    if @has_slot_in(level, bay, row, tier) { result == not @has_slot_in(level, bay, row, tier - 2) }
  }

  @stack_at(bay, row, tier) is some(tiers) and tier == tiers.first
}

// Returns the lowest slot of a short bay's hold row, or none if the bay has no such row.
pub fn Ship.bottom_of_hold(self, bay: TwoDigits, row: TwoDigits) -> Code? {
  claim (result is not none) == @has_stack(:hold, bay, row)
  claim if result is some(slot) {
    slot.bay == bay and slot.row == row and @has_slot_in(:hold, bay, row, slot.tier)
  }

  tiers = try @stacks.get(Stack { level: :hold, bay, row })
  Code { bay, row, tier: tiers.first }
}

// A bay's hold and its deck can differ in this.
fn Ship.has_center_row(self, bay: Int, level: Level) -> Bool {
  claim result == @has_stack(level, bay, 0)

  @stacks.has(Stack { level, bay, row: 0 })
}

pub fn Ship.has_center_row_at(self, code: Code) -> Bool {
  @has_center_row(code.fore_bay(), @level_of(code.tier))
}

// Where the box is across the ship, as `rows.offset` measures it.
pub fn Ship.offset(self, code: Code) -> Int {
  claim every level: Level, bay: Int {
    if @fits(code) and fills(code, bay) and @has_slot_in(level, bay, code.row, code.tier) {
      result == rows.offset(code.row, @has_stack(level, bay, 0))
    }
  }

  rows.offset(code.row, @has_center_row_at(code))
}

pub fn Ship.block_of(self, code: Code) -> Block {
  claim result.code == code and result.height == code.tier
  claim every bay: Int {
    fills(code, bay) == (bay % 2 != 0 and result.fore_bay <= bay <= result.aft_bay)
  }

  claim result.port_edge == @offset(code) - 1 and result.starboard_edge == @offset(code) + 1

  Block {
    code,
    height: code.tier,
    fore_bay: code.fore_bay(),
    aft_bay: code.aft_bay(),
    port_edge: @offset(code) - rows.box_width / 2,
    starboard_edge: @offset(code) + rows.box_width / 2,
  }
}

pub spec fn Ship.is_over(self, upper: Code, lower: Code) -> Bool {
  @block_of(upper).is_above(@block_of(lower))
}

pub fn Ship.cover_blocks(self) -> List<Block> { @covers.map(cover => cover.block) }

pub spec fn Ship.has_cover(self, block: Block) -> Bool {
  any cover in @covers { cover.block == block }
}

// These two take a cover's index.
pub spec fn Ship.is_on_cover(self, code: Code, cover: Int) -> Bool {
  0 <= cover < @covers.size and @block_of(code).is_above(@covers[cover].block)
}

pub spec fn Ship.is_under_cover(self, code: Code, cover: Int) -> Bool {
  0 <= cover < @covers.size and @covers[cover].block.is_above(@block_of(code))
}

// Going by heights, a hatch cover is above every slot in the hold and below every slot on deck.
pub proof fn covers_are_between_the_levels(ship: Ship, bay: Int, row: Int, tier: Int) {
  claim every cover in ship.covers {
    if ship.has_slot_in(:hold, bay, row, tier) { tier < cover.block.height }
  }

  claim every cover in ship.covers {
    if ship.has_slot_in(:deck, bay, row, tier) { tier > cover.block.height }
  }
}

pub proof fn the_deck_is_on_the_covers(ship: Ship, code: Code, cover: Int) {
  require ship.fits(code)
  claim if ship.is_on_cover(code, cover) { ship.level_of(code.tier) == :deck }
  claim if ship.is_under_cover(code, cover) { ship.level_of(code.tier) == :hold }
}
