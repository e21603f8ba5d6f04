// The terms and lemmas for the proof that each step of a plan can be done.
part of plans

spec fn are_untouched(call: Call, boxes: [Code]) -> Bool {
  every box in boxes { call.arrival.has(box) and call.fate_of(box) == :untouched }
}

spec fn is_settled(call: Call, box: Code) -> Bool {
  call.fate_of(box) is :discharged | :put_back(_) | :no_place
}

spec fn leaves_the_rest(before: Call, after: Call, boxes: [Code]) -> Bool {
  every box: Code { boxes.has(box) or after.fate_of(box) == before.fate_of(box) }
}

spec fn leaves_the_covers(before: Call, after: Call) -> Bool {
  every cover: Size { after.is_open(cover) == before.is_open(cover) }
}

spec fn are_at_one_level(ship: Ship, boxes: [Code]) -> Bool {
  every a in boxes {
    every b in boxes { ship.level_of(a.tier) == ship.level_of(b.tier) }
  }
}

// Whether no deck box is over any of `boxes` that belongs in the hold.
spec fn is_deck_clear_over(stow: Stow, boxes: [Code]) -> Bool {
  every box: Code, upper: Code {
    if boxes.has(box) and stow.has(upper) and stow.ship.is_over(upper, box) {
      stow.ship.level_of(upper.tier) == :hold or stow.ship.level_of(box.tier) == :deck
    }
  }
}

// Whether every box that's over one of `boxes` is among them too.
spec fn has_all_over(stow: Stow, boxes: [Code]) -> Bool {
  every box: Code, upper: Code {
    if boxes.has(box) and stow.has(upper) and stow.ship.is_over(upper, box) { boxes.has(upper) }
  }
}

// Whether these boxes and covers can be lifted without moving any other.
spec fn has_all_in_the_way(stow: Stow, boxes: [Code], covers: [Size]) -> Bool {
  has_all_over(stow, boxes)
    and (every cover in covers { cover < stow.ship.covers.size })
    and (every box: Code, cover: Size {
      if boxes.has(box) and stow.ship.is_under_cover(box, cover) { covers.has(cover) }
    })
    and every box: Code, cover: Size {
      if covers.has(cover) and stow.has(box) and stow.ship.is_on_cover(box, cover) {
        boxes.has(box)
      }
    }
}

// Whether `bay` is an even bay that none of these boxes and covers reaches across.
spec fn is_a_boundary(ship: Ship, boxes: [Code], covers: [Size], bay: Int) -> Bool {
  bay % 2 == 0 and (every box in boxes { box.bay != bay }) and every at in covers {
    ship.covers.get(at) is some(cover) and not (cover.block.fore_bay < bay < cover.block.aft_bay)
  }
}

// Whether those of `boxes` that are forward of `bay` are settled, and nothing else is changed.
spec fn is_done_up_to(call: Call, boxes: [Code], bay: Int) -> Bool {
  (every cover: Size { not call.is_open(cover) }) and every box: Code {
    if boxes.has(box) and box.bay < bay {
      is_settled(call, box)
    } else {
      call.fate_of(box) == :untouched
    }
  }
}

proof fn pinned_boxes_are_all_in_the_way(stow: Stow, boxes: [Code], covers: [Size]) {
  require every box: Code, upper: Code {
    if boxes.has(box) and stow.has(upper) and lifts.pins(stow.ship, upper, box) { boxes.has(upper) }
  }

  require every cover: Size {
    covers.has(cover) == any box in boxes { stow.ship.is_under_cover(box, cover) }
  }

  claim has_all_in_the_way(stow, boxes, covers)
}

// Whatever is in the way of a section shares a bay with it, so it's in that section too. A box that
// was put back earlier has kept its bay, so it can't have come to be in the way.
proof fn a_section_stands_alone(
  call: Call,
  boxes: [Code],
  covers: [Size],
  start: Int,
  end: Int,
  boxes_here: [Code],
  covers_here: [Size],
) {
  spec ship = call.arrival.ship

  require has_all_in_the_way(call.arrival, boxes, covers), is_done_up_to(call, boxes, start)
  require is_a_boundary(ship, boxes, covers, start), is_a_boundary(ship, boxes, covers, end)
  require every box: Code {
    boxes_here.has(box) == (boxes.has(box) and start < box.bay < end)
  }

  require every cover: Size {
    covers_here.has(cover)
      == (covers.has(cover) and start < ship.covers[cover].block.fore_bay < end)
  }

  claim has_all_in_the_way(call.stow, boxes_here, covers_here)

  prove every code: Code {
    if call.stow.has(code) and code.bay >= start { call.arrival.has(code) }
  }

  prove has_all_over(call.stow, boxes_here)
}

proof fn a_free_place_can_be_reached(call: Call, boxes: [Code], box: Code, place: Code) {
  require boxes.has(box),
    call.arrival.has(box),
    call.covers_allow(box),
    is_deck_clear_over(call.stow, boxes)
  require restows.is_free_for(call.stow, box, place)
  claim call.can_reach(place)

  prove every upper, _ in call.stow.counts { not call.stow.ship.is_over(upper, place) } by {
    if call.stow.ship.is_over(upper, place) {
      restows.only_the_deck_is_over_a_free_place(call.stow, box, place, upper)
    }
  }

  ship = call.stow.ship
  prove every cover: Size {
    ship.is_on_cover(place, cover) == ship.is_on_cover(box, cover)
      and ship.is_under_cover(place, cover) == ship.is_under_cover(box, cover)
  } by {
    restows.a_box_keeps_its_covers(call.stow, box, place, cover)
  }
}
