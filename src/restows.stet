// Where a box that was set aside goes back.
import ./blocks { Strips }
import ./codes { Code, End, TwoDigits, fills, share_a_bay }
import ./problems { has_both_ends_held_up, is_held_up, is_sound }
import ./rows
import ./ships { Ship }
import ./stows { Stow }

// Returns the lowest free place in the bay, row and level of `code`, if a box is supported there.
pub fn place_in_row(stow: Stow, code: Code) -> Code? {
  claim every place: Code {
    (result == place) == (is_lowest_free(stow, code, place) and has_both_ends_held_up(stow, place))
  }

  place = try lowest_free(stow, code)
  if problems.is_supported(stow, place) { place } else { none }
}

fn lowest_free(stow: Stow, code: Code) -> Code? {
  claim every place: Code { (result == place) == is_lowest_free(stow, code, place) }

  level = stow.ship.level_of(code.tier)
  for tier in 0..100 by codes.tier_step {
    invariant every other: Code {
      if is_free_for(stow, code, other) { tier <= other.tier }
    }

    place = Code { ..code, tier }
    if stow.ship.level_of(tier) == level
        and stow.abreast(place, place.row, tier).is_empty()
        and stow.ship.has_slots_for(place) {
      return place
    }
  }

  none
}

// Returns the place in the nearest of `rows_left` that has one with none of `overhead` above it.
// Drops the rows that it finds to have none, so that the bay's next box needn't try them.
pub fn nearest_place(
  stow: Stow,
  code: Code,
  overhead: Strips,
  edit rows_left: List<TwoDigits>,
) -> Code? {
  proved require has_every_row_left(stow, code, overhead, rows_left)
  claim has_every_row_left(stow, code, overhead, rows_left)
  claim if result is some(place) {
    rows_left.has(place.row)
      and is_unblocked_place(stow, code, overhead, place)
      and every other: Code {
        if is_unblocked_place(stow, code, overhead, other) {
          is_no_farther(stow.ship, code, place.row, other.row)
        }
      }
  } else {
    every place: Code { not is_unblocked_place(stow, code, overhead, place) }
  }

  has_center_row = stow.ship.has_center_row_at(code)
  while rows_left.min_by(row => (rows.distance(code.row, row, has_center_row), row)) is some(row) {
    // Only rows with no place are dropped, so the first place that's found is the nearest.
    invariant has_every_row_left(stow, code, overhead, rows_left)

    if place_in_row(stow, Code { ..code, row }) is some(place)
        and not overhead.has_any_above(stow.ship.block_of(place)) {
      return place
    }

    rows_left.retain(other => other != row)
  }

  none
}

// Whether `place` has the bay, row and level of `code`, and a free slot in each of its short bays.
pub spec fn is_free_for(stow: Stow, code: Code, place: Code) -> Bool {
  place.bay == code.bay
    and place.row == code.row
    and stow.ship.level_of(place.tier) == stow.ship.level_of(code.tier)
    and stow.ship.fits(place)
    and not any other, _ in stow.counts {
      other.row == place.row and other.tier == place.tier and share_a_bay(place, other)
    }
}

pub spec fn is_lowest_free(stow: Stow, code: Code, place: Code) -> Bool {
  is_free_for(stow, code, place) and every other: Code {
    if is_free_for(stow, code, other) { place.tier <= other.tier }
  }
}

// Whether `place` is the lowest free one of some row in the bay and level of `code`, and supported.
pub spec fn is_place_for(stow: Stow, code: Code, place: Code) -> Bool {
  is_lowest_free(stow, Code { ..code, row: place.row }, place)
    and has_both_ends_held_up(stow, place)
}

pub spec fn is_unblocked_place(stow: Stow, code: Code, overhead: Strips, place: Code) -> Bool {
  is_place_for(stow, code, place) and not overhead.has_any_above(stow.ship.block_of(place))
}

// Whether no row that's been dropped from `rows_left` has a place.
pub spec fn has_every_row_left(
  stow: Stow,
  code: Code,
  overhead: Strips,
  rows_left: [TwoDigits],
) -> Bool {
  every place: Code {
    if is_unblocked_place(stow, code, overhead, place) { rows_left.has(place.row) }
  }
}

// Whether `row` is nearer to `code` than `other` is, or as near and with no higher a number.
pub spec fn is_no_farther(ship: Ship, code: Code, row: TwoDigits, other: TwoDigits) -> Bool {
  to_row = (ship.offset(Code { ..code, row }) - ship.offset(code)).abs()
  to_other = (ship.offset(Code { ..code, row: other }) - ship.offset(code)).abs()
  to_row < to_other or (to_row == to_other and row <= other)
}

// A row's place depends on no other row.
pub proof fn a_row_keeps_its_place(before: Stow, after: Stow, box: Code, place: Code) {
  require identical(after.ship, before.ship)
  require every code: Code {
    if code.row == place.row { after.has(code) == before.has(code) }
  }

  claim is_place_for(after, box, place) == is_place_for(before, box, place)

  prove every code, _ in before.counts { code.row != place.row or after.has(code) }
  prove every code, _ in after.counts { code.row != place.row or before.has(code) }
  prove every other: Code {
    is_free_for(after, Code { ..box, row: place.row }, other)
      == is_free_for(before, Code { ..box, row: place.row }, other)
  }

  prove is_held_up(after, place, :fore) == is_held_up(before, place, :fore)
  prove is_held_up(after, place, :aft) == is_held_up(before, place, :aft)
}

pub proof fn the_own_row_is_nearest(ship: Ship, code: Code, other: TwoDigits) {
  claim is_no_farther(ship, code, code.row, other)
}

pub proof fn a_restow_keeps_the_stow_sound(before: Stow, after: Stow, code: Code, place: Code) {
  require is_sound(before), identical(after.ship, before.ship), is_free_for(before, code, place)
  require has_both_ends_held_up(before, place)
  require after.counts.get(place) == 1
  require every other: Code {
    other == place or after.counts.get(other) == before.counts.get(other)
  }

  claim is_sound(after)

  prove every other: Code, end: End {
    if is_held_up(before, other, end) { is_held_up(after, other, end) }
  }
}

// A sound stack has no gaps. So whatever is over a free place is on deck, and the place in the
// hold.
pub proof fn only_the_deck_is_over_a_free_place(stow: Stow, code: Code, place: Code, upper: Code) {
  require is_sound(stow),
    is_free_for(stow, code, place),
    stow.has(upper),
    stow.ship.is_over(upper, place)
  claim stow.ship.level_of(upper.tier) == :deck and stow.ship.level_of(code.tier) == :hold
  claim stow.ship.is_over(upper, code)

  ship = stow.ship
  if ship.level_of(upper.tier) == ship.level_of(place.tier) {
    bay = max(upper.fore_bay(), place.fore_bay())
    prove fills(upper, bay) and fills(place, bay)
    prove upper.row == place.row
    is_filled_below(stow, upper, place, bay)
  }
}

proof fn is_filled_below(stow: Stow, upper: Code, place: Code, bay: Int) {
  require is_sound(stow), stow.has(upper), stow.ship.fits(place)
  require fills(upper, bay), fills(place, bay), upper.row == place.row, place.tier <= upper.tier
  require stow.ship.level_of(upper.tier) == stow.ship.level_of(place.tier)
  decreases upper.tier
  claim any other, _ in stow.counts {
    other.row == place.row and other.tier == place.tier and fills(other, bay)
  }

  if upper.tier == place.tier { return }
  end: End = if bay == upper.fore_bay() { :fore } else { :aft }
  prove is_held_up(stow, upper, end) and not stow.ship.is_bottom_slot(bay, upper.row, upper.tier)
  prove every below, _ in stow.counts {
    if below.row == upper.row and below.tier == upper.tier - 2 and below.bay_at(end) == bay {
      any other, _ in stow.counts {
        other.row == place.row and other.tier == place.tier and fills(other, bay)
      }
    }
  } by {
    is_filled_below(stow, below, place, bay)
  }
}

pub proof fn a_box_keeps_its_covers(stow: Stow, code: Code, place: Code, cover: Size) {
  require stow.ship.fits(code), is_free_for(stow, code, place)
  claim stow.ship.is_on_cover(place, cover) == stow.ship.is_on_cover(code, cover)
  claim stow.ship.is_under_cover(place, cover) == stow.ship.is_under_cover(code, cover)
}
