// The slots that a ship has, and whether a code names one of them.
part ships/covers, ships/refusals

import ./blocks { Block }
import ./codes { Code, End, TwoDigits, fills, tier_step }
import ./rows

pub table Level | words: Str {
  hold          | "in the hold"
  deck          | "on deck"
}

// The numbers from `first` to `last`, both included.
pub data Span { first: TwoDigits, last: TwoDigits } where first <= last

pub spec fn Span.has(self, number: Int) -> Bool { @first <= number <= @last }
pub spec fn Span.has_short_bay(self, bay: Int) -> Bool { @has(bay) and bay % 2 == 1 }

// A column of short slots, one above another.
data Stack { level: Level, bay: Int, row: Int }

// A hatch cover. Its name is its line of the profile, with single spaces.
pub data Cover { name: Text, block: Block }

pub type Ship {
  stacks: Map<Stack, Span> = Map(),          // The tiers of each stack.
  tiers: Map<Level, Span> = Map(),           // The lowest and highest tier of each level.
  pub readonly covers: List<Cover> = [],     // The hatch covers.
  pub readonly bulkheads: Set<Int> = Set(),  // The even bays that they rule out.
}
  // Every hold tier is below every deck tier, so a tier's number gives its height and its level.
  claim if @tiers.get(:hold) is some(hold) and @tiers.get(:deck) is some(deck) {
    hold.last < deck.first
  }

  // A level's tiers run from the bottom of its lowest stack to the top of its highest.
  claim every stack, tiers in @stacks {
    are_tiers(tiers)
      and @tiers.get(stack.level) is some(all)
      and all.first <= tiers.first
      and tiers.last <= all.last
  }

  claim every level, all in @tiers {
    (any stack, tiers in @stacks { stack.level == level and tiers.first == all.first })
      and any stack, tiers in @stacks { stack.level == level and tiers.last == all.last }
  }

  // Tiers are even, so the covers have a height of their own between the hold and the deck.
  claim every _, tiers in @tiers { are_tiers(tiers) }
  claim every cover in @covers {
    cover.block.code is none
      and @tiers.get(:deck) is some(deck)
      and cover.block.height == deck.first - 1
  }

  claim every cover in @covers {
    cover.block.fore_bay % 2 == 1
      and cover.block.aft_bay % 2 == 1
      and cover.block.fore_bay <= cover.block.aft_bay <= 99
      and cover.block.port_edge + rows.box_width <= cover.block.starboard_edge
  }

  // Two covers share at most one row in a bay, counting rows that the bay's deck lacks.
  claim every at, cover in @covers {
    every earlier in @covers[..at] {
      every bay: Int, a: TwoDigits, b: TwoDigits {
        if is_under_both(@stacks, cover.block, bay, a, b)
            and is_under_both(@stacks, earlier.block, bay, a, b) {
          a == b
        }
      }
    }
  }

  // In no bay is one cover's whole width within another's.
  claim every at, cover in @covers {
    every earlier in @covers[..at] {
      not lies_within(cover.block, earlier.block) and not lies_within(earlier.block, cover.block)
    }
  }

  claim every bay in @bulkheads { bay % 2 == 0 }

spec fn are_tiers(tiers: Span) -> Bool {
  tiers.first >= 2 and tiers.first % 2 == 0 and tiers.last % 2 == 0
}

// Whether the ship has this short slot. It goes by the stacks alone, and not by `level_of`.
pub spec fn Ship.has_slot_in(self, level: Level, bay: Int, row: Int, tier: Int) -> Bool {
  any stack, tiers in @stacks {
    stack.level == level
      and stack.bay == bay
      and stack.row == row
      and tiers.first <= tier <= tiers.last
      and tier % 2 == 0
  }
}

pub spec fn Ship.is_in(self, level: Level, code: Code) -> Bool {
  @has_slot_in(level, code.fore_bay(), code.row, code.tier)
}

pub spec fn Ship.has_stack(self, level: Level, bay: Int, row: Int) -> Bool {
  any stack, _ in @stacks {
    stack.level == level and stack.bay == bay and stack.row == row
  }
}

pub spec fn Ship.has_same_slots_as(self, other: Ship) -> Bool {
  identical(@stacks, other.stacks) and identical(@tiers, other.tiers)
}

pub fn Ship.new() -> Ship { Ship {} }

pub fn Ship.is_empty(self) -> Bool { @stacks.is_empty() }

fn are_short_bays(bays: Span) -> Bool { bays.first % 2 == 1 and bays.last % 2 == 1 }

// New stacks can't repeat one that the ship has, or put any of the hold as high as any of the deck.
spec fn Ship.has_room_for(self, level: Level, bays: Span, row_numbers: Span, tiers: Span) -> Bool {
  every stack, taken in @stacks {
    if stack.level == level {
      not (bays.has_short_bay(stack.bay) and row_numbers.has(stack.row))
    } else if level == :hold {
      tiers.last < taken.first
    } else {
      taken.last < tiers.first
    }
  }
}

// Adds a stack of `tiers` for each of `row_numbers` in each odd bay of `bays`.
pub fn Ship.add_stacks(edit self, level: Level, bays: Span, row_numbers: Span, tiers: Span) {
  require @covers.is_empty()  // A new stack could move the rows that a cover was measured by.
  claim succeeds
    == (bays.first % 2 == 1
      and bays.last % 2 == 1
      and are_tiers(tiers)
      and (old self).has_room_for(level, bays, row_numbers, tiers))

  // The ship gains those slots and no others, and loses none.
  claim if succeeds {
    every part: Level, bay: Int, row: Int, tier: Int {
      is_new = part == level
        and bays.has_short_bay(bay)
        and row_numbers.has(row)
        and tiers.has(tier)
        and tier % 2 == 0
      @has_slot_in(part, bay, row, tier) == (is_new or (old self).has_slot_in(part, bay, row, tier))
    }
  }

  claim @covers.is_empty()
  claim if fails { identical(self, old self) }

  if not are_short_bays(bays) { fail BadLayout.even_bay }
  if tiers.first == 0 or tiers.first % 2 == 1 or tiers.last % 2 == 1 { fail BadLayout.odd_tier }

  is_out_of_order = match level {
    :hold => @tiers.get(:deck) is some(deck) and tiers.last >= deck.first
    :deck => @tiers.get(:hold) is some(hold) and tiers.first <= hold.last
  }

  if is_out_of_order { fail BadLayout.hold_not_below_deck }

  // Nothing changes until all is checked, or a refused line could get a later one refused too.
  added = stacks_in(level, bays, row_numbers)
  if added.first_where(stack => @stacks.has(stack)) is some(stack) {
    fail BadLayout.repeated(stack.bay, stack.row)
  }

  known = @tiers.get(level) else tiers
  @tiers[level] = Span { first: min(known.first, tiers.first), last: max(known.last, tiers.last) }

  for at, stack in added {
    invariant every other: Stack {
      @stacks.get(other)
        == if added[..at].has(other) { some(tiers) } else { (old @stacks).get(other) }
    }

    @stacks[stack] = tiers
  }

  prove @stacks.get(Stack { level, bay: bays.first, row: row_numbers.first }) == tiers
  prove every stack, taken in old @stacks { @stacks.get(stack) == taken }
  prove every bay: Int, row: Int, tier: Int {
    if bays.has_short_bay(bay) and row_numbers.has(row) and tiers.has(tier) and tier % 2 == 0 {
      @has_slot_in(level, bay, row, tier)
    }
  } by {
    prove @stacks.get(Stack { level, bay, row }) == tiers
  }
}

fn stacks_in(level: Level, bays: Span, row_numbers: Span) -> List<Stack> {
  require are_short_bays(bays)
  claim every stack: Stack {
    result.has(stack)
      == (stack.level == level and bays.has_short_bay(stack.bay) and row_numbers.has(stack.row))
  }

  var stacks = List<Stack>()
  for bay in bays.first..bays.last + 1 {
    if bay % 2 == 0 { continue }
    for row in row_numbers.first..row_numbers.last + 1 {
      invariant every stack: Stack {
        stacks.has(stack)
          == (stack.level == level
            and bays.has_short_bay(stack.bay)
            and row_numbers.has(stack.row)
            and (stack.bay, stack.row) < (bay, row))
      }

      stacks.push(Stack { level, bay, row })
    }
  }

  stacks
}

pub fn Ship.cover_blocks(self) -> List<Block> { @covers.map(cover => cover.block) }

pub spec fn Ship.has_cover(self, block: Block) -> Bool {
  any cover in @covers { cover.block == block }
}

fn Ship.has_short_bay(self, bay: Int) -> Bool {
  claim result == any row: Int { @has_stack(:hold, bay, row) or @has_stack(:deck, bay, row) }

  prove every stack, _ in @stacks {
    @has_stack(:hold, stack.bay, stack.row) or @has_stack(:deck, stack.bay, stack.row)
  }

  @stacks.any((stack, _) => stack.bay == bay)
}

// Adds a bulkhead between the two short bays that are beside `bay`.
pub fn Ship.add_bulkhead(edit self, bay: TwoDigits) {
  claim succeeds == (bay % 2 == 0 and @has_short_bay(bay - 1) and @has_short_bay(bay + 1))
  claim every other: Int {
    @bulkheads.has(other) == ((old @bulkheads).has(other) or (succeeds and other == bay))
  }

  // It rules out the boxes that would have an end on each side of it, and no others.
  claim if succeeds {
    every code: Code {
      @fits(code) == ((old self).fits(code) and not (code.fore_bay() < bay < code.aft_bay()))
    }
  }

  claim @has_same_slots_as(old self) and @covers == old @covers

  if bay % 2 == 1 { fail BadLayout.odd_bulkhead }
  if not (@has_short_bay(bay - 1) and @has_short_bay(bay + 1)) {
    fail BadLayout.bulkhead_not_between_bays
  }

  @bulkheads.add(bay)
}

pub fn Ship.level_of(self, tier: Int) -> Level {
  claim every level: Level, bay: Int, row: Int {
    if @has_slot_in(level, bay, row, tier) { result == level }
  }

  if @tiers.get(:deck) is some(deck) and tier >= deck.first { :deck } else { :hold }
}

// Going by heights, a hatch cover is above every slot in the hold and below every slot on deck.
pub proof fn covers_are_between_the_levels(ship: Ship, bay: Int, row: Int, tier: Int) {
  claim every cover in ship.covers {
    if ship.has_slot_in(:hold, bay, row, tier) { tier < cover.block.height }
  }

  claim every cover in ship.covers {
    if ship.has_slot_in(:deck, bay, row, tier) { tier > cover.block.height }
  }
}

fn Ship.stack_at(self, bay: Int, row: Int, tier: Int) -> Span? {
  @stacks.get(Stack { level: @level_of(tier), bay, row })
}

fn Ship.has_slot(self, bay: Int, row: Int, tier: Int) -> Bool {
  claim result == (@has_slot_in(:hold, bay, row, tier) or @has_slot_in(:deck, bay, row, tier))

  @stack_at(bay, row, tier) is some(tiers)
    and tiers.first <= tier <= tiers.last
    and tier % tier_step == 0
}

// Whether a box in this slot stands on the ship itself.
pub fn Ship.is_bottom_slot(self, bay: Int, row: Int, tier: Int) -> Bool {
  claim every level: Level {
    if @has_slot_in(level, bay, row, tier) { result == not @has_slot_in(level, bay, row, tier - 2) }
  }

  @stack_at(bay, row, tier) is some(tiers) and tier == tiers.first
}

// Returns the lowest slot of a short bay's hold row, or none if the bay has no such row.
pub fn Ship.bottom_of_hold(self, bay: TwoDigits, row: TwoDigits) -> Code? {
  claim (result is not none) == @has_stack(:hold, bay, row)
  claim if result is some(slot) {
    slot.bay == bay and slot.row == row and @has_slot_in(:hold, bay, row, slot.tier)
  }

  tiers = try @stacks.get(Stack { level: :hold, bay, row })
  Code { bay, row, tier: tiers.first }
}

// A bay's hold and its deck can differ in this.
fn Ship.has_center_row(self, bay: Int, level: Level) -> Bool {
  claim result == @has_stack(level, bay, 0)

  @stacks.has(Stack { level, bay, row: 0 })
}

pub fn Ship.has_center_row_at(self, code: Code) -> Bool {
  @has_center_row(code.fore_bay(), @level_of(code.tier))
}

// Where the box is across the ship, as `rows.offset` measures it.
pub fn Ship.offset(self, code: Code) -> Int {
  claim every level: Level, bay: Int {
    if @fits(code) and fills(code, bay) and @has_slot_in(level, bay, code.row, code.tier) {
      result == rows.offset(code.row, @has_stack(level, bay, 0))
    }
  }

  rows.offset(code.row, @has_center_row_at(code))
}

pub fn Ship.block_of(self, code: Code) -> Block {
  claim result.code == code and result.height == code.tier
  claim every bay: Int {
    fills(code, bay) == (bay % 2 != 0 and result.fore_bay <= bay <= result.aft_bay)
  }

  claim result.port_edge == @offset(code) - 1 and result.starboard_edge == @offset(code) + 1

  Block {
    code,
    height: code.tier,
    fore_bay: code.fore_bay(),
    aft_bay: code.aft_bay(),
    port_edge: @offset(code) - rows.box_width / 2,
    starboard_edge: @offset(code) + rows.box_width / 2,
  }
}

pub spec fn Ship.is_over(self, upper: Code, lower: Code) -> Bool {
  @block_of(upper).is_above(@block_of(lower))
}

// These two take a cover's index.
pub spec fn Ship.is_on_cover(self, code: Code, cover: Int) -> Bool {
  0 <= cover < @covers.size and @block_of(code).is_above(@covers[cover].block)
}

pub spec fn Ship.is_under_cover(self, code: Code, cover: Int) -> Bool {
  0 <= cover < @covers.size and @covers[cover].block.is_above(@block_of(code))
}

pub proof fn the_deck_is_on_the_covers(ship: Ship, code: Code, cover: Int) {
  require ship.fits(code)
  claim if ship.is_on_cover(code, cover) { ship.level_of(code.tier) == :deck }
  claim if ship.is_under_cover(code, cover) { ship.level_of(code.tier) == :hold }
}

pub fn Ship.misfit(self, code: Code) -> Misfit? {
  claim (result is none) == @fits(code)

  if code.bay == 0 { return :no_bay(0) }
  if @bulkheads.has(code.bay) { return :crosses_bulkhead }

  for bay in [code.fore_bay(), code.aft_bay()] {
    if @has_slot(bay, code.row, code.tier) { continue }
    return if @has_short_bay(bay) { :no_slot(bay) } else { :no_bay(bay) }
  }

  level = @level_of(code.tier)
  if @has_center_row(code.fore_bay(), level) != @has_center_row(code.aft_bay(), level) {
    return :rows_out_of_line
  }

  none
}

// This is quicker than `misfit` where there's no slot, since it doesn't look for the reason.
pub fn Ship.has_slots_for(self, code: Code) -> Bool {
  claim result == @fits(code)

  End.all.all(end => @has_slot(code.bay_at(end), code.row, code.tier)) and @misfit(code) is none
}

// A box fits if the ship has a slot for each of its ends, in line and with no bulkhead between.
pub spec fn Ship.fits(self, code: Code) -> Bool {
  level = @level_of(code.tier)
  code.bay > 0
    and @has_slot(code.fore_bay(), code.row, code.tier)
    and @has_slot(code.aft_bay(), code.row, code.tier)
    and @has_center_row(code.fore_bay(), level) == @has_center_row(code.aft_bay(), level)
    and not any bay in @bulkheads { code.fore_bay() < bay < code.aft_bay() }
}

// Counts from 1 at the ship's lowest tier in the same level.
pub fn Ship.tier_rank(self, tier: Int) -> Int {
  tiers = @tiers.get(@level_of(tier)) else panic("only a tier that the ship has can be ranked")
  (tier - tiers.first) / tier_step + 1
}
