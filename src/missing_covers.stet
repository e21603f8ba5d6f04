// The two signs that a profile's covers are wrong: an uncovered box, and an exposed row.
import ./blocks { Block, Strips }
import ./codes { Code, TwoDigits, fills }
import ./rows
import ./ships { Ship }

// Whether a `cover` line may be wrong or missing where the boxes on `list` come out.
pub spec fn are_covers_in_doubt(ship: Ship, list: [Code]) -> Bool {
  lifts_an_uncovered_box(ship, list) or works_an_exposed_bay(ship, list)
}

// Whether the profile gives covers, and yet a box that has to come out of the hold is uncovered.
spec fn lifts_an_uncovered_box(ship: Ship, list: [Code]) -> Bool {
  not ship.covers.is_empty() and any code in list { is_uncovered(ship, code) }
}

// A box in the hold is uncovered if, in one of its short bays, no cover reaches even its middle.
spec fn is_uncovered(ship: Ship, code: Code) -> Bool {
  ship.is_in(:hold, code) and any bay in [code.fore_bay(), code.aft_bay()] {
    not any cover in ship.covers {
      cover.block.fore_bay <= bay <= cover.block.aft_bay
        and cover.block.port_edge <= ship.offset(code) <= cover.block.starboard_edge
    }
  }
}

spec fn works_an_exposed_bay(ship: Ship, list: [Code]) -> Bool {
  any bay: TwoDigits, row: TwoDigits { works(ship, list, bay) and is_exposed(ship, bay, row) }
}

// Taking a box out of the hold works its short bays.
spec fn works(ship: Ship, list: [Code], bay: Int) -> Bool {
  any code in list { ship.is_in(:hold, code) and fills(code, bay) }
}

// On a ship with covers, a bay's hold row is exposed if no cover reaches even its middle.
spec fn is_exposed(ship: Ship, bay: Int, row: TwoDigits) -> Bool {
  middle = rows.offset(row, ship.has_stack(:hold, bay, 0))
  not ship.covers.is_empty() and ship.has_stack(:hold, bay, row) and not any cover in ship.covers {
    cover.block.fore_bay <= bay <= cover.block.aft_bay
      and cover.block.port_edge <= middle <= cover.block.starboard_edge
  }
}

pub proof fn doubt_comes_from_one_box(ship: Ship, list: [Code]) {
  claim are_covers_in_doubt(ship, list) == any code in list { are_covers_in_doubt(ship, [code]) }
}

// Returns the box to warn of, if a forgotten `cover` line may have left boxes off `list`.
pub fn first_uncovered(ship: Ship, list: [Code]) -> Code? {
  proved require every code in list { ship.fits(code) }
  claim (result is not none) == lifts_an_uncovered_box(ship, list)
  claim if result is some(code) { is_uncovered(ship, code) and list.has(code) }

  if ship.covers.is_empty() { return none }
  covers = Strips.of(ship.cover_blocks())
  list.first_where(code => is_uncovered_by_lookup(ship, covers, code))
}

// Works out `is_uncovered`, but looks only at the covers that are in line with the box.
fn is_uncovered_by_lookup(ship: Ship, covers: Strips, code: Code) -> Bool {
  claim if ship.fits(code) and (every cover: Block { covers.has(cover) == ship.has_cover(cover) }) {
    result == is_uncovered(ship, code)
  }

  ship.level_of(code.tier) == :hold and [code.fore_bay(), code.aft_bay()].any(bay => {
    end = Block { ..ship.block_of(code), fore_bay: bay, aft_bay: bay }
    not covers.has_any_above(end)
  })
}

// One row of one short bay's hold.
pub data HoldRow { bay: TwoDigits, row: TwoDigits }

// Returns the row to warn of, if a bay that `list` works has a row with no cover over it.
pub fn first_exposed(ship: Ship, list: [Code]) -> HoldRow? {
  proved require every code in list { ship.fits(code) }
  claim (result is not none) == works_an_exposed_bay(ship, list)

  // It's in the lowest such bay, and in that bay's lowest-numbered exposed row.
  claim if result is some(first) {
    works(ship, list, first.bay) and is_exposed(ship, first.bay, first.row)
  }

  claim every bay: TwoDigits, row: TwoDigits {
    if works(ship, list, bay) and is_exposed(ship, bay, row) {
      result is some(first) and (first.bay, first.row) <= (bay, row)
    }
  }

  if ship.covers.is_empty() { return none }
  covers = Strips.of(ship.cover_blocks())
  worked = worked_bays(ship, list)
  for bay in 0..100 {
    invariant every earlier in 0..bay {
      every row: TwoDigits { not (worked.has(earlier) and is_exposed(ship, earlier, row)) }
    }

    if worked.has(bay) and first_exposed_in(ship, covers, bay) is some(row) {
      return HoldRow { bay, row }
    }
  }

  none
}

fn worked_bays(ship: Ship, list: [Code]) -> Set<Int> {
  proved require every code in list { ship.fits(code) }
  claim every bay: Int { result.has(bay) == works(ship, list, bay) }

  var worked = Set<Int>()
  for at, code in list {
    invariant every bay: Int { worked.has(bay) == works(ship, list[..at], bay) }

    if ship.level_of(code.tier) == :deck { continue }
    worked.add(code.fore_bay())
    worked.add(code.aft_bay())
  }

  worked
}

fn first_exposed_in(ship: Ship, covers: Strips, bay: TwoDigits) -> TwoDigits? {
  proved require bay % 2 == 1 and not ship.covers.is_empty()
  proved require every cover: Block { covers.has(cover) == ship.has_cover(cover) }
  claim if result is some(first) { is_exposed(ship, bay, first) }
  claim every row: TwoDigits {
    if is_exposed(ship, bay, row) { result is some(first) and first <= row }
  }

  for row in 0..100 {
    invariant every earlier: TwoDigits { earlier >= row or not is_exposed(ship, bay, earlier) }

    slot = ship.bottom_of_hold(bay, row) else continue
    prove ship.fits(slot) and is_uncovered(ship, slot) == is_exposed(ship, bay, row)
    if is_uncovered_by_lookup(ship, covers, slot) { return row }
  }

  none
}
