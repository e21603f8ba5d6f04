// The terms and lemmas for the proof that each step of a plan can be done.
part of plans

spec fn are_untouched(call: Call, boxes: [Code]) -> Bool {
  every box in boxes { call.arrival.has(box) and call.fate_of(box) == :untouched }
}

spec fn is_settled(call: Call, box: Code) -> Bool {
  call.fate_of(box) is :discharged | :put_back(_) | :no_place
}

spec fn leaves_the_rest(before: Call, after: Call, boxes: [Code]) -> Bool {
  every box: Code { boxes.has(box) or after.fate_of(box) == before.fate_of(box) }
}

spec fn leaves_the_covers(before: Call, after: Call) -> Bool {
  every cover: Size { after.is_open(cover) == before.is_open(cover) }
}

spec fn are_at_one_level(ship: Ship, boxes: [Code]) -> Bool {
  every a in boxes {
    every b in boxes { ship.level_of(a.tier) == ship.level_of(b.tier) }
  }
}

// Whether no deck box is over any of `boxes` that belongs in the hold.
spec fn is_deck_clear_over(stow: Stow, boxes: [Code]) -> Bool {
  every box: Code, upper: Code {
    if boxes.has(box) and stow.has(upper) and stow.ship.is_over(upper, box) {
      stow.ship.level_of(upper.tier) == :hold or stow.ship.level_of(box.tier) == :deck
    }
  }
}

// Whether these boxes are off the ship, and neither a cover nor a deck box shuts them out.
spec fn are_ready_to_go_back(call: Call, boxes: [Code]) -> Bool {
  is_deck_clear_over(call.stow, boxes) and every box in boxes {
    call.fate_of(box) is :discharged | :set_aside and call.covers_allow(box)
  }
}

// Whether just these covers are open. None is while the deck is worked.
spec fn are_open_for(call: Call, level: Level, covers: [Size]) -> Bool {
  (level == :hold or covers.is_empty())
    and every cover: Size { call.is_open(cover) == covers.has(cover) }
}

// Whether every box that's over one of `boxes` is among them too.
spec fn has_all_over(stow: Stow, boxes: [Code]) -> Bool {
  every box: Code, upper: Code {
    if boxes.has(box) and stow.has(upper) and stow.ship.is_over(upper, box) { boxes.has(upper) }
  }
}

// Whether these boxes and covers can be lifted without moving any other.
spec fn has_all_in_the_way(stow: Stow, boxes: [Code], covers: [Size]) -> Bool {
  has_all_over(stow, boxes)
    and (every cover in covers { cover < stow.ship.covers.size })
    and (every box: Code, cover: Size {
      if boxes.has(box) and stow.ship.is_under_cover(box, cover) { covers.has(cover) }
    })
    and every box: Code, cover: Size {
      if covers.has(cover) and stow.has(box) and stow.ship.is_on_cover(box, cover) {
        boxes.has(box)
      }
    }
}

// Whether `bay` is an even bay that none of these boxes and covers reaches across.
spec fn is_a_boundary(ship: Ship, boxes: [Code], covers: [Size], bay: Int) -> Bool {
  bay % 2 == 0 and (every box in boxes { box.bay != bay }) and every at in covers {
    ship.covers.get(at) is some(cover) and not (cover.block.fore_bay < bay < cover.block.aft_bay)
  }
}

// Whether those of `boxes` that are forward of `bay` are settled, and nothing else is changed.
spec fn is_done_up_to(call: Call, boxes: [Code], bay: Int) -> Bool {
  (every cover: Size { not call.is_open(cover) }) and every box: Code {
    if boxes.has(box) and box.bay < bay {
      is_settled(call, box)
    } else {
      call.fate_of(box) == :untouched
    }
  }
}

proof fn pinned_boxes_are_all_in_the_way(stow: Stow, boxes: [Code], covers: [Size]) {
  require every box: Code, upper: Code {
    if boxes.has(box) and stow.has(upper) and lifts.pins(stow.ship, upper, box) { boxes.has(upper) }
  }

  require every cover: Size {
    covers.has(cover) == any box in boxes { stow.ship.is_under_cover(box, cover) }
  }

  claim has_all_in_the_way(stow, boxes, covers)
}

// Whatever is in the way of a section shares a bay with it, so it's in that section too. A box that
// was put back earlier has kept its bay, so it can't have come to be in the way.
proof fn a_section_stands_alone(
  call: Call,
  boxes: [Code],
  covers: [Size],
  start: Int,
  end: Int,
  boxes_here: [Code],
  covers_here: [Size],
) {
  spec ship = call.arrival.ship

  require has_all_in_the_way(call.arrival, boxes, covers), is_done_up_to(call, boxes, start)
  require is_a_boundary(ship, boxes, covers, start), is_a_boundary(ship, boxes, covers, end)
  require every box: Code {
    boxes_here.has(box) == (boxes.has(box) and start < box.bay < end)
  }

  require every cover: Size {
    covers_here.has(cover)
      == (covers.has(cover) and start < ship.covers[cover].block.fore_bay < end)
  }

  claim has_all_in_the_way(call.stow, boxes_here, covers_here)

  prove every code: Code {
    if call.stow.has(code) and code.bay >= start { call.arrival.has(code) }
  }

  prove has_all_over(call.stow, boxes_here)
}

proof fn a_free_place_can_be_reached(call: Call, boxes: [Code], box: Code, place: Code) {
  require boxes.has(box),
    call.arrival.has(box),
    call.covers_allow(box),
    is_deck_clear_over(call.stow, boxes)
  require restows.is_free_for(call.stow, box, place)
  claim call.can_reach(place)

  prove every upper, _ in call.stow.counts { not call.stow.ship.is_over(upper, place) } by {
    if call.stow.ship.is_over(upper, place) {
      restows.only_the_deck_is_over_a_free_place(call.stow, box, place, upper)
    }
  }

  ship = call.stow.ship
  prove every cover: Size {
    ship.is_on_cover(place, cover) == ship.is_on_cover(box, cover)
      and ship.is_under_cover(place, cover) == ship.is_under_cover(box, cover)
  } by {
    restows.a_box_keeps_its_covers(call.stow, box, place, cover)
  }
}

spec fn is_over_the_hold(stow: Stow, open_covers: [Size], block: Block) -> Bool {
  if block.code is some(code) {
    stow.has(code) and stow.ship.level_of(code.tier) == :deck and block == stow.ship.block_of(code)
  } else {
    any at, cover in stow.ship.covers { cover.block == block and not open_covers.has(at) }
  }
}

// Whether the covers allow a place and, if it's in the hold, no deck box is over it.
spec fn is_clear_of_deck_and_covers(call: Call, place: Code) -> Bool {
  ship = call.arrival.ship
  call.covers_allow(place) and every upper, _ in call.stow.counts {
    if ship.level_of(place.tier) == :hold and ship.level_of(upper.tier) == :deck {
      not ship.is_over(upper, place)
    }
  }
}

// Whether `overhead` is above just those places of one level that the deck or a cover shuts out.
spec fn shuts_out(overhead: Strips, call: Call, level: Level) -> Bool {
  ship = call.arrival.ship
  every place: Code {
    if ship.fits(place) and ship.level_of(place.tier) == level {
      overhead.has_any_above(ship.block_of(place)) == not is_clear_of_deck_and_covers(call, place)
    }
  }
}

proof fn the_deck_and_covers_shut_out_the_hold(call: Call, covers: [Size], overhead: Strips) {
  require every cover: Size { call.is_open(cover) == covers.has(cover) }
  require every block: Block {
    overhead.has(block) == is_over_the_hold(call.stow, covers, block)
  }

  claim shuts_out(overhead, call, :hold)

  ship = call.arrival.ship
  prove every place: Code {
    if ship.fits(place) and ship.level_of(place.tier) == :hold {
      overhead.has_any_above(ship.block_of(place)) == not is_clear_of_deck_and_covers(call, place)
    }
  } by {
    if ship.fits(place) and ship.level_of(place.tier) == :hold {
      // A place in the hold is on no cover, so an open cover never rules it out.
      prove every cover: Size { not ship.is_on_cover(place, cover) }

      prove every upper, _ in call.stow.counts {
        if ship.level_of(upper.tier) == :deck { overhead.has(ship.block_of(upper)) }
      }

      prove every at, cover in ship.covers { call.is_open(at) or overhead.has(cover.block) }
      prove is_clear_of_deck_and_covers(call, place) or overhead.has_any_above(ship.block_of(place))
      prove every block: Block {
        if overhead.has(block) and block.is_above(ship.block_of(place)) {
          not is_clear_of_deck_and_covers(call, place)
        }
      }
    }
  }
}

proof fn a_restow_shuts_nothing_out(before: Call, after: Call, overhead: Strips, level: Level) {
  require after.follows(before),
    leaves_the_covers(before, after),
    shuts_out(overhead, before, level)
  require every code: Code {
    after.stow.has(code) == before.stow.has(code)
      or before.arrival.ship.level_of(code.tier) == level
  }

  claim shuts_out(overhead, after, level)

  prove every place: Code {
    if before.arrival.ship.level_of(place.tier) == level {
      is_clear_of_deck_and_covers(after, place) == is_clear_of_deck_and_covers(before, place)
    }
  }
}

proof fn an_unblocked_place_can_be_reached(call: Call, overhead: Strips, box: Code, place: Code) {
  require shuts_out(overhead, call, call.arrival.ship.level_of(box.tier))
  claim call.can_put(box, place) == restows.is_unblocked_place(call.stow, box, overhead, place)

  moved = Code { ..box, row: place.row }
  if not restows.is_free_for(call.stow, moved, place) { return }
  prove every upper, _ in call.stow.counts {
    if call.stow.ship.is_over(upper, place) {
      call.stow.ship.level_of(upper.tier) == :deck and call.stow.ship.level_of(place.tier) == :hold
    }
  } by {
    restows.only_the_deck_is_over_a_free_place(call.stow, moved, place, upper)
  }
}
