// The slots that a ship has, and whether a code names one of them.
import ./blocks { Block }
import ./codes { Code, TwoDigits, tier_step }
import ./rows

pub table Level | words: Str {
  hold          | "in the hold"
  deck          | "on deck"
}

// The numbers from `first` to `last`, both included.
pub data Span { first: TwoDigits, last: TwoDigits } where first <= last

// A column of short slots, one above another.
data Stack { level: Level, bay: Int, row: Int }

pub type Ship {
  stacks: Map<Stack, Span> = Map(),       // The tiers of each stack.
  tiers: Map<Level, Span> = Map(),        // The lowest and highest tier of each level.
  pub readonly covers: List<Block> = [],  // The hatch covers.
}
  // Every hold tier is below every deck tier, so a tier's number gives its height and its level.
  claim if @tiers.get(:hold) is some(hold) and @tiers.get(:deck) is some(deck) {
    hold.last < deck.first
  }

  claim every stack, tiers in @stacks {
    are_tiers(tiers)
      and @tiers.get(stack.level) is some(all)
      and all.first <= tiers.first
      and tiers.last <= all.last
  }

  // Tiers are even, so the covers have a height of their own between the hold and the deck.
  claim every _, tiers in @tiers { are_tiers(tiers) }
  claim every cover in @covers {
    cover.code is none and @tiers.get(:deck) is some(deck) and cover.height == deck.first - 1
  }

spec fn are_tiers(tiers: Span) -> Bool {
  tiers.first >= 2 and tiers.first % 2 == 0 and tiers.last % 2 == 0
}

// Whether the ship has this short slot. It goes by the stacks alone, and not by `level_of`.
pub spec fn Ship.has_slot_in(self, level: Level, bay: Int, row: Int, tier: Int) -> Bool {
  any stack, tiers in @stacks {
    stack.level == level
      and stack.bay == bay
      and stack.row == row
      and tiers.first <= tier <= tiers.last
      and tier % 2 == 0
  }
}

pub type BadLayout =
  | even_bay
  | odd_tier
  | hold_not_below_deck
  | repeated(bay: Int, row: Int)
  | no_deck_row(bay: Int, row: Int)
  | cover_out_of_line

pub BadLayout is Shown {
  fn text(self) -> Text {
    match self {
      :even_bay => "give the short bays, which have odd numbers"
      :odd_tier => "tiers have even numbers, from 02 up"
      :hold_not_below_deck => "every hold tier has to be below every deck tier"
      :repeated(bay, row) => "bay {bay.zero_pad(2)} row {row.zero_pad(2)} is already given"
      :no_deck_row(bay, row) => "bay {bay.zero_pad(2)} has no row {row.zero_pad(2)} on deck"
      :cover_out_of_line => "only some of the cover's bays have a center row on deck"
    }
  }
}

// Why a code names no place on a ship.
pub type Misfit = no_bay(Int) | no_slot(Int) | rows_out_of_line

pub Misfit is Shown {
  fn text(self) -> Text {
    match self {
      :no_bay(bay) => "the ship has no bay {bay.zero_pad(2)}"
      :no_slot(bay) => "bay {bay.zero_pad(2)} has no slot in that row and tier"
      :rows_out_of_line => "only one of its two bays has a center row, so their rows don't line up"
    }
  }
}

pub fn Ship.new() -> Ship { Ship {} }

pub fn Ship.is_empty(self) -> Bool { @stacks.is_empty() }

fn are_short_bays(bays: Span) -> Bool { bays.first % 2 == 1 and bays.last % 2 == 1 }

// Adds a stack of `tiers` for each of `row_numbers` in each odd bay of `bays`.
pub fn Ship.add_stacks(edit self, level: Level, bays: Span, row_numbers: Span, tiers: Span) {
  require @covers.is_empty()  // A new stack could move the rows that a cover was measured by.

  if not are_short_bays(bays) { fail BadLayout.even_bay }
  if tiers.first == 0 or tiers.first % 2 == 1 or tiers.last % 2 == 1 { fail BadLayout.odd_tier }

  is_out_of_order = match level {
    :hold => @tiers.get(:deck) is some(deck) and tiers.last >= deck.first
    :deck => @tiers.get(:hold) is some(hold) and tiers.first <= hold.last
  }

  if is_out_of_order { fail BadLayout.hold_not_below_deck }

  // Nothing changes until all is checked, or a refused line could get a later one refused too.
  for bay in bays.first..=bays.last by 2 {
    for row in row_numbers.first..=row_numbers.last {
      if @stacks.has(Stack { level, bay, row }) { fail BadLayout.repeated(bay, row) }
    }
  }

  known = @tiers.get(level) else tiers
  @tiers[level] = Span { first: min(known.first, tiers.first), last: max(known.last, tiers.last) }

  for bay in bays.first..=bays.last by 2 {
    for row in row_numbers.first..=row_numbers.last { @stacks[Stack { level, bay, row }] = tiers }
  }
}

// Adds a hatch cover that lies under two deck rows and all that are physically between them.
pub fn Ship.add_cover(edit self, bays: Span, from_row: TwoDigits, to_row: TwoDigits) {
  if not are_short_bays(bays) { fail BadLayout.even_bay }

  has_center_row = @has_center_row(bays.first, :deck)
  for bay in bays.first..=bays.last by 2 {
    for row in [from_row, to_row] {
      if not @stacks.has(Stack { level: :deck, bay, row }) { fail BadLayout.no_deck_row(bay, row) }
    }

    if @has_center_row(bay, :deck) != has_center_row { fail BadLayout.cover_out_of_line }
  }

  deck = @tiers.get(:deck) else panic("a ship with a deck stack has deck tiers")
  from = rows.offset(from_row, has_center_row)
  to = rows.offset(to_row, has_center_row)
  @covers.push(Block {
    code: none,
    height: deck.first - 1,
    fore_bay: bays.first,
    aft_bay: bays.last,
    port_edge: min(from, to) - rows.box_width / 2,
    starboard_edge: max(from, to) + rows.box_width / 2,
  })
}

pub fn Ship.level_of(self, tier: Int) -> Level {
  claim every level: Level, bay: Int, row: Int {
    if @has_slot_in(level, bay, row, tier) { result == level }
  }

  if @tiers.get(:deck) is some(deck) and tier >= deck.first { :deck } else { :hold }
}

// Going by heights, a hatch cover is above every slot in the hold and below every slot on deck.
pub proof fn covers_are_between_the_levels(ship: Ship, bay: Int, row: Int, tier: Int) {
  claim every cover in ship.covers {
    if ship.has_slot_in(:hold, bay, row, tier) { tier < cover.height }
  }

  claim every cover in ship.covers {
    if ship.has_slot_in(:deck, bay, row, tier) { tier > cover.height }
  }
}

fn Ship.stack_at(self, bay: Int, row: Int, tier: Int) -> Span? {
  @stacks.get(Stack { level: @level_of(tier), bay, row })
}

fn Ship.has_slot(self, bay: Int, row: Int, tier: Int) -> Bool {
  claim result == (@has_slot_in(:hold, bay, row, tier) or @has_slot_in(:deck, bay, row, tier))

  @stack_at(bay, row, tier) is some(tiers)
    and tiers.first <= tier <= tiers.last
    and tier % tier_step == 0
}

// Whether a box in this slot stands on the ship itself.
pub fn Ship.is_bottom_slot(self, bay: Int, row: Int, tier: Int) -> Bool {
  claim every level: Level {
    if @has_slot_in(level, bay, row, tier) { result == not @has_slot_in(level, bay, row, tier - 2) }
  }

  @stack_at(bay, row, tier) is some(tiers) and tier == tiers.first
}

// A bay's hold and its deck can differ in this.
fn Ship.has_center_row(self, bay: Int, level: Level) -> Bool {
  @stacks.has(Stack { level, bay, row: 0 })
}

pub fn Ship.has_center_row_at(self, code: Code) -> Bool {
  @has_center_row(code.fore_bay(), @level_of(code.tier))
}

// Where the box is across the ship, as `rows.offset` measures it.
pub fn Ship.offset(self, code: Code) -> Int { rows.offset(code.row, @has_center_row_at(code)) }

pub fn Ship.block_of(self, code: Code) -> Block {
  Block {
    code,
    height: code.tier,
    fore_bay: code.fore_bay(),
    aft_bay: code.aft_bay(),
    port_edge: @offset(code) - rows.box_width / 2,
    starboard_edge: @offset(code) + rows.box_width / 2,
  }
}

pub fn Ship.misfit(self, code: Code) -> Misfit? {
  claim (result is none) == @fits(code)

  if code.bay == 0 { return :no_bay(0) }

  for bay in [code.fore_bay(), code.aft_bay()] {
    if @has_slot(bay, code.row, code.tier) { continue }
    return if @stacks.any((stack, _) => stack.bay == bay) { :no_slot(bay) } else { :no_bay(bay) }
  }

  level = @level_of(code.tier)
  if @has_center_row(code.fore_bay(), level) != @has_center_row(code.aft_bay(), level) {
    return :rows_out_of_line
  }

  none
}

// A box fits if the ship has a slot for each of its ends, and the two are in line.
pub spec fn Ship.fits(self, code: Code) -> Bool {
  level = @level_of(code.tier)
  code.bay > 0
    and @has_slot(code.fore_bay(), code.row, code.tier)
    and @has_slot(code.aft_bay(), code.row, code.tier)
    and @has_center_row(code.fore_bay(), level) == @has_center_row(code.aft_bay(), level)
}

// Counts from 1 at the ship's lowest tier in the same level.
pub fn Ship.tier_rank(self, tier: Int) -> Int {
  tiers = @tiers.get(@level_of(tier)) else panic("only a tier that the ship has can be ranked")
  (tier - tiers.first) / tier_step + 1
}
