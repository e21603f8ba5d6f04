// Where a box that was set aside goes back.
import ./codes { Code, End, share_a_bay }
import ./problems { is_held_up, is_sound }
import ./stows { Stow }

// Returns the new position of the box that was at `code`, or none if it has to stay on the quay.
pub fn place_for(stow: Stow, code: Code) -> Code? {
  claim every place: Code {
    (result == place)
      == (is_lowest_free(stow, code, place)
        and is_held_up(stow, place, :fore)
        and is_held_up(stow, place, :aft))
  }

  place = try lowest_free(stow, code)
  if problems.is_supported(stow, place) { place } else { none }
}

fn lowest_free(stow: Stow, code: Code) -> Code? {
  claim every place: Code { (result == place) == is_lowest_free(stow, code, place) }

  level = stow.ship.level_of(code.tier)
  for tier in 0..100 by codes.tier_step {
    invariant every other: Code {
      if is_free_for(stow, code, other) { tier <= other.tier }
    }

    place = Code { ..code, tier }
    if stow.ship.level_of(tier) == level
        and stow.abreast(place, place.row, tier).is_empty()
        and stow.ship.misfit(place) is none {
      return place
    }
  }

  none
}

// Whether `place` has the bay, row and level of `code`, and a free slot in each of its short bays.
pub spec fn is_free_for(stow: Stow, code: Code, place: Code) -> Bool {
  place.bay == code.bay
    and place.row == code.row
    and stow.ship.level_of(place.tier) == stow.ship.level_of(code.tier)
    and stow.ship.fits(place)
    and not any other, _ in stow.counts {
      other.row == place.row and other.tier == place.tier and share_a_bay(place, other)
    }
}

pub spec fn is_lowest_free(stow: Stow, code: Code, place: Code) -> Bool {
  is_free_for(stow, code, place) and every other: Code {
    if is_free_for(stow, code, other) { place.tier <= other.tier }
  }
}

pub proof fn a_restow_keeps_the_stow_sound(before: Stow, after: Stow, code: Code, place: Code) {
  require is_sound(before), identical(after.ship, before.ship), is_free_for(before, code, place)
  require is_held_up(before, place, :fore), is_held_up(before, place, :aft)
  require after.counts.get(place) == 1
  require every other: Code {
    other == place or after.counts.get(other) == before.counts.get(other)
  }

  claim is_sound(after)

  prove every other: Code, end: End {
    if is_held_up(before, other, end) { is_held_up(after, other, end) }
  }
}
