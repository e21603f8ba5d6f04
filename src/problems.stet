// What can be wrong with a stow. Each kind is found in the order that the boxes were listed.
import ./codes { Code, End, share_a_bay, tier_step }
import ./ships { Ship }
import ./stows { Stow }

// Two boxes that need the same space. `fore` has the lower bay number.
pub data Overlap { fore: Code, aft: Code }

// Returns the codes that were listed more than once.
pub fn repeated(stow: Stow) -> List<Code> {
  claim every code: Code { result.has(code) == (stow.count(code) > 1) }
  claim result.all_distinct(code => code)

  stow.counts.keys().filter(code => stow.count(code) > 1)
}

pub fn overlaps(stow: Stow) -> List<Overlap> {
  claim every fore: Code, aft: Code {
    result.has(Overlap { fore, aft }) == (stow.has(fore) and overlaps_from_aft(stow, fore, aft))
  }

  claim result.all_distinct(overlap => overlap)

  var found = List<Overlap>()
  for code, _ in stow.counts {
    invariant found.all_distinct(overlap => overlap)
    invariant every overlap: Overlap {
      found.has(overlap)
        == (stow.has(overlap.fore)
          and not _rest.has(overlap.fore)
          and overlaps_from_aft(stow, overlap.fore, overlap.aft))
    }

    found.append(overlaps_aft_of(stow, code))
  }

  found
}

fn overlaps_aft_of(stow: Stow, code: Code) -> List<Overlap> {
  claim every overlap: Overlap {
    result.has(overlap) == (overlap.fore == code and overlaps_from_aft(stow, code, overlap.aft))
  }

  claim result.all_distinct(overlap => overlap)

  stow.abreast(code, code.row, code.tier)
    .filter(other => other.bay > code.bay)
    .map(other => Overlap { fore: code, aft: other })
}

spec fn overlaps_from_aft(stow: Stow, fore: Code, aft: Code) -> Bool {
  stow.has(aft)
    and fore.bay < aft.bay
    and fore.row == aft.row
    and fore.tier == aft.tier
    and share_a_bay(fore, aft)
}

// Why one end of a box isn't held up.
pub type Gap = nothing_below | middle_of(Code)

// A box stands on its corner posts, so each end needs the ship, or the same end of a box, under it.
pub spec fn is_held_up(stow: Stow, code: Code, end: End) -> Bool {
  stow.ship.is_bottom_slot(code.bay_at(end), code.row, code.tier) or any below, _ in stow.counts {
    below.row == code.row and below.tier == code.tier - 2 and below.bay_at(end) == code.bay_at(end)
  }
}

pub spec fn has_both_ends_held_up(stow: Stow, code: Code) -> Bool {
  is_held_up(stow, code, :fore) and is_held_up(stow, code, :aft)
}

// A box on board is known to fit, which is quicker to test.
fn is_a_place(stow: Stow, code: Code) -> Bool { stow.has(code) or stow.ship.misfit(code) is none }

pub fn gap_under(stow: Stow, code: Code, end: End) -> Gap? {
  require is_a_place(stow, code)
  claim (result is none) == is_held_up(stow, code, end)

  bay = code.bay_at(end)
  if stow.ship.is_bottom_slot(bay, code.row, code.tier) { return none }

  boxes_below = stow.abreast(code, code.row, code.tier - tier_step)
  if boxes_below.any(below => below.bay_at(end) == bay) { return none }

  long = boxes_below.first_where(below => below.fore_bay() <= bay <= below.aft_bay())
    else return :nothing_below
  :middle_of(long)
}

pub fn is_supported(stow: Stow, code: Code) -> Bool {
  require is_a_place(stow, code)
  claim result == has_both_ends_held_up(stow, code)

  gap_under(stow, code, :fore) is none and gap_under(stow, code, :aft) is none
}

pub fn unsupported(stow: Stow) -> List<Code> {
  claim every code: Code {
    result.has(code) == (stow.has(code) and not has_both_ends_held_up(stow, code))
  }

  claim result.all_distinct(code => code)

  stow.counts.keys().filter(code => not is_supported(stow, code))
}

pub spec fn collide(a: Code, b: Code) -> Bool {
  a != b and a.row == b.row and a.tier == b.tier and share_a_bay(a, b)
}

// Every box is listed once, is held up at both ends, and has its space to itself.
pub spec fn is_sound(stow: Stow) -> Bool {
  every code, count in stow.counts {
    count == 1
      and has_both_ends_held_up(stow, code)
      and every other, _ in stow.counts { not collide(code, other) }
  }
}

pub proof fn a_free_box_holds_nothing_up(before: Stow, after: Stow, box: Code) {
  require is_sound(before), before.has(box), identical(after.ship, before.ship)
  require every upper, _ in before.counts { not before.ship.is_over(upper, box) }
  require not after.has(box)
  require every other: Code {
    other == box or after.counts.get(other) == before.counts.get(other)
  }

  claim is_sound(after)

  prove every code: Code, end: End {
    if after.has(code) { is_held_up(after, code, end) }
  } by {
    prove before.has(code) and is_held_up(before, code, end) and not before.ship.is_over(code, box)
    a_box_is_over_what_holds_it(before.ship, code, box, end)
  }
}

proof fn a_box_is_over_what_holds_it(ship: Ship, code: Code, below: Code, end: End) {
  require ship.fits(code), ship.fits(below)
  claim if below.row == code.row
      and below.tier == code.tier - 2
      and below.bay_at(end) == code.bay_at(end) {
    ship.is_bottom_slot(code.bay_at(end), code.row, code.tier) or ship.is_over(code, below)
  }
}
