// Builds a ship from its stacks and bulkheads.
part of ships

pub fn Ship.new() -> Ship { Ship {} }

pub fn Ship.is_empty(self) -> Bool { @stacks.is_empty() }

// Adds a stack of `tiers` for each of `row_numbers` in each odd bay of `bays`.
pub fn Ship.add_stacks(edit self, level: Level, bays: Span, row_numbers: Span, tiers: Span) {
  require @covers.is_empty()  // A new stack could move the rows that a cover was measured by.
  claim succeeds
    == (bays.first % 2 == 1
      and bays.last % 2 == 1
      and are_tiers(tiers)
      and (old self).has_room_for(level, bays, row_numbers, tiers))

  // The ship gains those slots and no others, and loses none.
  claim if succeeds {
    every part: Level, bay: Int, row: Int, tier: Int {
      is_new = part == level
        and bays.has_short_bay(bay)
        and row_numbers.has(row)
        and tiers.has(tier)
        and tier % 2 == 0
      @has_slot_in(part, bay, row, tier) == (is_new or (old self).has_slot_in(part, bay, row, tier))
    }
  }

  claim @covers.is_empty()
  claim if fails { identical(self, old self) }

  if not are_short_bays(bays) { fail BadLayout.even_bay }
  if tiers.first == 0 or tiers.first % 2 == 1 or tiers.last % 2 == 1 { fail BadLayout.odd_tier }

  is_out_of_order = match level {
    :hold => @tiers.get(:deck) is some(deck) and tiers.last >= deck.first
    :deck => @tiers.get(:hold) is some(hold) and tiers.first <= hold.last
  }

  if is_out_of_order { fail BadLayout.hold_not_below_deck }

  // Nothing changes until all is checked, or a refused line could get a later one refused too.
  added = stacks_in(level, bays, row_numbers)
  if added.first_where(stack => @stacks.has(stack)) is some(stack) {
    fail BadLayout.repeated(stack.bay, stack.row)
  }

  known = @tiers.get(level) else tiers
  @tiers[level] = Span { first: min(known.first, tiers.first), last: max(known.last, tiers.last) }

  for at, stack in added {
    invariant every other: Stack {
      @stacks.get(other)
        == if added[..at].has(other) { some(tiers) } else { (old @stacks).get(other) }
    }

    @stacks[stack] = tiers
  }

  prove @stacks.get(Stack { level, bay: bays.first, row: row_numbers.first }) == tiers
  prove every stack, taken in old @stacks { @stacks.get(stack) == taken }
  prove every bay: Int, row: Int, tier: Int {
    if bays.has_short_bay(bay) and row_numbers.has(row) and tiers.has(tier) and tier % 2 == 0 {
      @has_slot_in(level, bay, row, tier)
    }
  } by {
    prove @stacks.get(Stack { level, bay, row }) == tiers
  }
}

fn are_short_bays(bays: Span) -> Bool { bays.first % 2 == 1 and bays.last % 2 == 1 }

// New stacks can't repeat one that the ship has, or put any of the hold as high as any of the deck.
spec fn Ship.has_room_for(self, level: Level, bays: Span, row_numbers: Span, tiers: Span) -> Bool {
  every stack, taken in @stacks {
    if stack.level == level {
      not (bays.has_short_bay(stack.bay) and row_numbers.has(stack.row))
    } else if level == :hold {
      tiers.last < taken.first
    } else {
      taken.last < tiers.first
    }
  }
}

fn stacks_in(level: Level, bays: Span, row_numbers: Span) -> List<Stack> {
  require are_short_bays(bays)
  claim every stack: Stack {
    result.has(stack)
      == (stack.level == level and bays.has_short_bay(stack.bay) and row_numbers.has(stack.row))
  }

  var stacks = List<Stack>()
  for bay in bays.first..bays.last + 1 {
    if bay % 2 == 0 { continue }
    for row in row_numbers.first..row_numbers.last + 1 {
      invariant every stack: Stack {
        stacks.has(stack)
          == (stack.level == level
            and bays.has_short_bay(stack.bay)
            and row_numbers.has(stack.row)
            and (stack.bay, stack.row) < (bay, row))
      }

      stacks.push(Stack { level, bay, row })
    }
  }

  stacks
}

// Adds a bulkhead between the two short bays that are beside `bay`.
pub fn Ship.add_bulkhead(edit self, bay: TwoDigits) {
  claim succeeds == (bay % 2 == 0 and @has_stacks_in_bay(bay - 1) and @has_stacks_in_bay(bay + 1))
  claim every other: Int {
    @bulkheads.has(other) == ((old @bulkheads).has(other) or (succeeds and other == bay))
  }

  // It rules out the boxes that would have an end on each side of it, and no others.
  claim if succeeds {
    every code: Code {
      @fits(code) == ((old self).fits(code) and not (code.fore_bay() < bay < code.aft_bay()))
    }
  }

  claim @has_same_slots_as(old self) and @covers == old @covers

  if bay % 2 == 1 { fail BadLayout.odd_bulkhead }
  if not (@has_stacks_in_bay(bay - 1) and @has_stacks_in_bay(bay + 1)) {
    fail BadLayout.bulkhead_not_between_bays
  }

  @bulkheads.add(bay)
}

pub spec fn Ship.has_same_slots_as(self, other: Ship) -> Bool {
  identical(@stacks, other.stacks) and identical(@tiers, other.tiers)
}
