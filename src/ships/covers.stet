// Which hatch covers a ship may be given, and where each one lies.
part of ships

// Adds a hatch cover that lies under two deck rows and all that are physically between them. It has
// that width in each of its bays, even in one whose deck is narrower.
pub fn Ship.add_cover(edit self, name: Str, bays: Span, from_row: TwoDigits, to_row: TwoDigits) {
  claim succeeds
    == ((old self).has_deck_for_cover(bays, from_row, to_row)
      and (old self).has_room_for_cover(bays, from_row, to_row))

  claim if succeeds {
    @covers.last() is some(cover)
      and @covers == old @covers + [cover]
      and cover.name == name
      and @is_cover_for(cover.block, bays, from_row, to_row)
  }

  claim @has_same_slots_as(old self)
  claim if fails { @covers == old @covers }

  @check_deck_for_cover(bays, from_row, to_row)
  block = @measure_cover(bays, from_row, to_row)
  if @clash_with(block) is some(clash) { fail clash }
  @covers.push(Cover { name, block })
}

fn Ship.check_deck_for_cover(self, bays: Span, from_row: TwoDigits, to_row: TwoDigits) {
  claim succeeds == @has_deck_for_cover(bays, from_row, to_row)

  if not are_short_bays(bays) { fail BadLayout.even_bay }

  for row in [from_row, to_row] {
    if not @has_deck_row_in(bays, row) { fail BadLayout.no_deck_row(bays, row) }
  }

  has_center_row = @has_center_row(bays.first, :deck)
  for bay in bays.first..=bays.last by 2 {
    if not @has_deck_slots(bay) { fail BadLayout.no_deck_slots(bay) }
    if @has_center_row(bay, :deck) != has_center_row { fail BadLayout.cover_out_of_line }
  }
}

fn Ship.has_deck_row_in(self, bays: Span, row: TwoDigits) -> Bool {
  claim result == any bay: Int { bays.has_short_bay(bay) and @has_stack(:deck, bay, row) }

  any bay in bays.first..=bays.last {
    bay % 2 == 1 and @stacks.has(Stack { level: :deck, bay, row })
  }
}

fn Ship.has_deck_slots(self, bay: Int) -> Bool {
  claim result == any row: TwoDigits { @has_stack(:deck, bay, row) }

  any row in 0..100 { @stacks.has(Stack { level: :deck, bay, row }) }
}

fn Ship.measure_cover(self, bays: Span, from_row: TwoDigits, to_row: TwoDigits) -> Block {
  deck = @tiers.get(:deck) else panic("a ship with a deck stack has deck tiers")
  has_center_row = @has_center_row(bays.first, :deck)
  from = rows.offset(from_row, has_center_row)
  to = rows.offset(to_row, has_center_row)
  Block {
    code: none,
    height: deck.first - 1,
    fore_bay: bays.first,
    aft_bay: bays.last,
    port_edge: min(from, to) - rows.box_width / 2,
    starboard_edge: max(from, to) + rows.box_width / 2,
  }
}

// Returns why a new cover can't lie beside those that the ship has, or none if it can.
fn Ship.clash_with(self, cover: Block) -> BadLayout? {
  // Two covers may share one row, since a box can stand on their seam.
  if @covers.first_where(other => cover.width_shared_with(other.block) > rows.box_width)
      is some(other) {
    return :covers_overlap(max(cover.fore_bay, other.block.fore_bay))
  }

  // It's no seam if that row is all of one cover.
  if @covers.first_where(other => cover.shares_a_whole_width_with(other.block)) is some(other) {
    return :cover_within_another(max(cover.fore_bay, other.block.fore_bay))
  }

  none
}

// Each of a cover's rows is on deck in one of its short bays. All of those have slots on deck, and
// either all or none have a center row there.
spec fn Ship.has_deck_for_cover(self, bays: Span, from_row: TwoDigits, to_row: TwoDigits) -> Bool {
  bays.first % 2 == 1
    and bays.last % 2 == 1
    and (any bay: Int { bays.has_short_bay(bay) and @has_stack(:deck, bay, from_row) })
    and (any bay: Int { bays.has_short_bay(bay) and @has_stack(:deck, bay, to_row) })
    and every bay in bays.first..=bays.last {
      if bay % 2 == 1 {
        (any row: TwoDigits { @has_stack(:deck, bay, row) })
          and @has_stack(:deck, bay, 0) == @has_stack(:deck, bays.first, 0)
      }
    }
}

// Whether `cover` is as long as `bays`, and in each of them ends at the outer sides of the two
// rows.
pub spec fn Ship.is_cover_for(
  self,
  cover: Block,
  bays: Span,
  from_row: TwoDigits,
  to_row: TwoDigits,
) -> Bool {
  cover.fore_bay == bays.first
    and cover.aft_bay == bays.last
    and every bay in bays.first..=bays.last {
      from = @deck_offset(bay, from_row)
      to = @deck_offset(bay, to_row)
      if bay % 2 == 1 {
        cover.port_edge == min(from, to) - 1 and cover.starboard_edge == max(from, to) + 1
      }
    }
}

// How far the middle of a deck row is to starboard, in one bay.
spec fn Ship.deck_offset(self, bay: Int, row: TwoDigits) -> Int {
  rows.offset(row, @has_stack(:deck, bay, 0))
}

// In a bay, a new cover and an earlier one share no row, or just one if both are wider than that.
spec fn Ship.has_room_for_cover(self, bays: Span, from_row: TwoDigits, to_row: TwoDigits) -> Bool {
  from = @deck_offset(bays.first, from_row)
  to = @deck_offset(bays.first, to_row)
  every cover in @covers {
    block = cover.block
    first_shared = max(min(from, to), block.port_edge + 1)
    last_shared = min(max(from, to), block.starboard_edge - 1)
    are_both_wider = from_row != to_row and block.port_edge + 1 < block.starboard_edge - 1
    if block.fore_bay <= bays.last and bays.first <= block.aft_bay {
      first_shared > last_shared or (first_shared == last_shared and are_both_wider)
    }
  }
}

// Whether both covers lie where this deck row is in a bay, or where it would be.
spec fn share_a_row(
  stacks: Map<Stack, Span>,
  a: Block,
  b: Block,
  bay: Int,
  row: TwoDigits,
) -> Bool {
  middle = rows.offset(row, stacks.has(Stack { level: :deck, bay, row: 0 }))
  every cover in [a, b] {
    cover.fore_bay <= bay <= cover.aft_bay and cover.port_edge < middle < cover.starboard_edge
  }
}

// Whether two covers have a bay in common, and all of `inner`'s width is within `outer`'s.
spec fn spans_the_width_of(outer: Block, inner: Block) -> Bool {
  inner.fore_bay <= outer.aft_bay
    and outer.fore_bay <= inner.aft_bay
    and outer.port_edge <= inner.port_edge
    and inner.starboard_edge <= outer.starboard_edge
}
