// Plans a port call: which boxes and covers move, and in what order.
part proofs/plans

import ./blocks { Block, Strips }
import ./calls { Call }
import ./codes { Code, TwoDigits }
import ./lifts
import ./ports { Port }
import ./problems { is_sound }
import ./restows
import ./rows
import ./ships { Level, Ship }
import ./stows { Stow }

pub fn plan(arrival: Stow, port: Port) -> Call {
  proved require is_sound(arrival)
  claim identical(result.arrival, arrival) and result.port == port

  // Exactly the port's boxes are discharged, each once.
  claim every box: Code {
    result.steps.count_of(:discharge(box)) == if arrival.is_for(box, port) { 1 } else { 0 }
  }

  // Every other box either sails or is named as having no place, and the covers are closed.
  claim every box, _ in arrival.counts {
    if not arrival.is_for(box, port) {
      (result.place_of(box) is none) == result.steps.has(:no_place(box))
    }
  }

  claim every cover: Size { not result.is_open(cover) }

  // A box comes off only if it's for the port, or pins down another that comes off.
  claim every box: Code {
    if result.fate_of(box) != :untouched {
      arrival.is_for(box, port) or any lower: Code {
        result.fate_of(lower) != :untouched and lifts.pins(arrival.ship, box, lower)
      }
    }
  }

  ship = arrival.ship
  boxes = boxes_to_move(arrival, port)
  covers = covers_over(ship, boxes)
  spanned = spanned_bays(
    boxes.map(box => ship.block_of(box)) + covers.map(cover => ship.covers[cover].block)
  )

  proof pinned_boxes_are_all_in_the_way(arrival, boxes, covers)
  prove not spanned.has(0) and not spanned.has(100)

  // A section lies between two even bays that nothing which moves reaches across.
  var call = Call.new(arrival, port), start = 0
  for end in 2..102 by 2 {
    // All that's forward of the latest such bay is done, and the rest is as it arrived.
    invariant 0 <= start < end
      and start % 2 == 0
      and not spanned.has(start)
      and (start == end - 2 or spanned.has(end - 2))
      and is_done_up_to(call, boxes, start)

    if spanned.has(end) { continue }
    boxes_here = boxes.filter(box => start < box.bay < end)
    covers_here = covers.filter(cover => start < ship.covers[cover].block.fore_bay < end)
    prove is_a_boundary(ship, boxes, covers, start) and is_a_boundary(ship, boxes, covers, end)
    proof a_section_stands_alone(call, boxes, covers, start, end, boxes_here, covers_here)
    work_section(edit call, boxes_here, covers_here)
    start = end
  }

  prove every box: Code { boxes.has(box) == (call.fate_of(box) != :untouched) }
  prove every box: Code { call.fate_of(box) != :set_aside }
  prove every box: Code {
    arrival.is_for(box, port) == (call.fate_of(box) == :discharged)
  }

  prove every box: Code {
    call.steps.has(:no_place(box)) == (call.fate_of(box) == :no_place)
  } by {
    prove (call.steps.count_of(:no_place(box)) > 0) == (call.fate_of(box) == :no_place)
  }

  call
}

// Returns the port's boxes, and those that are in their way.
fn boxes_to_move(stow: Stow, port: Port) -> List<Code> {
  claim result.all_distinct(box => box)
  claim every box: Code {
    result.has(box)
      == (stow.has(box)
        and (stow.is_for(box, port) or any lower in result { lifts.pins(stow.ship, box, lower) }))
  }

  wanted = stow.boxes_for(port)
  in_the_way = lifts.lifting_list(stow, wanted)
  boxes = wanted + in_the_way.filter(box => not stow.is_for(box, port))
  prove every box: Code {
    boxes.has(box) == (stow.is_for(box, port) or in_the_way.has(box))
  }

  prove every box in in_the_way { boxes.has(box) }
  prove every box in in_the_way {
    any lower in boxes { lifts.pins(stow.ship, box, lower) }
  }

  boxes
}

// Returns the indexes of the covers that are over any part of the boxes, in the profile's order.
fn covers_over(ship: Ship, boxes: [Code]) -> List<Size> {
  proved require every box in boxes { ship.fits(box) }
  claim result.all_distinct(cover => cover)
  claim every cover: Size {
    result.has(cover) == any box in boxes { ship.is_under_cover(box, cover) }
  }

  in_hold = boxes.filter(box => ship.level_of(box.tier) == :hold)
  leaving = Strips.of(in_hold.map(box => ship.block_of(box)))
  var found = List<Size>()
  for at, cover in ship.covers {
    invariant found.all_distinct(other => other)
    invariant every other: Size {
      found.has(other) == (other < at and any box in boxes { ship.is_under_cover(box, other) })
    }

    prove every box in boxes {
      if ship.is_under_cover(box, at) { leaving.has(ship.block_of(box)) }
    } by {
      ships.the_deck_is_on_the_covers(ship, box, at)
      prove in_hold.has(box)
    }

    if leaving.has_any_below(cover.block) { found.push(at) }
  }

  found
}

// Returns the bays that one of the blocks reaches across.
fn spanned_bays(moving: [Block]) -> Set<Int> {
  claim every bay: Int {
    result.has(bay) == any block in moving { block.fore_bay < bay < block.aft_bay }
  }

  var spanned = Set<Int>()
  for block in moving {
    spec before = spanned
    for bay in block.fore_bay + 1..block.aft_bay {
      invariant every other: Int {
        spanned.has(other) == (before.has(other) or block.fore_bay < other < bay)
      }

      spanned.add(bay)
    }
  }

  spanned
}

fn work_section(edit call: Call, boxes: [Code], covers: [Size]) {
  proved require boxes.all_distinct(box => box) and covers.all_distinct(cover => cover)
  proved require are_untouched(call, boxes) and has_all_in_the_way(call.stow, boxes, covers)
  proved require every cover: Size { not call.is_open(cover) }
  claim call.follows(old call) and leaves_the_rest(old call, call, boxes)
  claim every box in boxes { is_settled(call, box) }
  claim every cover: Size { not call.is_open(cover) }

  on_deck = boxes.filter(box => call.arrival.ship.level_of(box.tier) == :deck)
  in_hold = boxes.filter(box => call.arrival.ship.level_of(box.tier) == :hold)
  spec ship = call.arrival.ship
  prove every box: Code {
    on_deck.has(box) == (boxes.has(box) and ship.level_of(box.tier) == :deck)
  }

  prove every box: Code {
    in_hold.has(box) == (boxes.has(box) and ship.level_of(box.tier) == :hold)
  }

  prove every box: Code, cover: Size {
    if boxes.has(box) {
      (on_deck.has(box) or not ship.is_on_cover(box, cover))
        and (in_hold.has(box) or not ship.is_under_cover(box, cover))
    }
  } by {
    ships.the_deck_is_on_the_covers(ship, box, cover)
  }

  take_off(edit call, on_deck)
  open(edit call, covers)
  take_off(edit call, in_hold)
  put_back(edit call, in_hold, :hold, open_covers: covers)
  close(edit call, covers)
  put_back(edit call, on_deck, :deck, open_covers: [])
}

fn take_off(edit call: Call, boxes: [Code]) {
  proved require boxes.all_distinct(box => box) and are_untouched(call, boxes)
  proved require every box in boxes { call.covers_allow(box) }
  proved require has_all_over(call.stow, boxes)
  claim call.follows(old call)
    and leaves_the_rest(old call, call, boxes)
    and leaves_the_covers(old call, call)
  claim every box in boxes { call.fate_of(box) is :discharged | :set_aside }
  claim every code: Code {
    call.stow.has(code) == ((old call.stow).has(code) and not boxes.has(code))
  }

  falling = boxes.sorted_by(box => (-box.tier, box.bay, box.row))
  for at, box in falling {
    invariant call.follows(old call)
      and leaves_the_rest(old call, call, falling[..at])
      and leaves_the_covers(old call, call)
    invariant every code: Code {
      call.stow.has(code) == ((old call.stow).has(code) and not falling[..at].has(code))
    }

    prove boxes.has(box) and not falling[..at].has(box)
    prove every upper in falling {
      if upper.tier > box.tier { falling[..at].has(upper) }
    }

    call.take_off(box)
  }
}

fn open(edit call: Call, covers: [Size]) {
  proved require covers.all_distinct(cover => cover)
  proved require every cover in covers { not call.is_open(cover) and call.is_bare(cover) }
  claim call.follows(old call)
    and identical(call.stow, old call.stow)
    and leaves_the_rest(old call, call, [])
  claim every cover: Size {
    call.is_open(cover) == ((old call).is_open(cover) or covers.has(cover))
  }

  for at, cover in covers {
    invariant every other: Size {
      call.is_open(other) == ((old call).is_open(other) or covers[..at].has(other))
    }

    call.open(cover)
  }
}

fn close(edit call: Call, covers: [Size]) {
  proved require covers.all_distinct(cover => cover)
  proved require every cover in covers { call.is_open(cover) }
  claim call.follows(old call)
    and identical(call.stow, old call.stow)
    and leaves_the_rest(old call, call, [])
  claim every cover: Size {
    call.is_open(cover) == ((old call).is_open(cover) and not covers.has(cover))
  }

  for at, cover in covers {
    invariant every other: Size {
      call.is_open(other) == ((old call).is_open(other) and not covers[..at].has(other))
    }

    call.close(cover)
  }
}

// Puts back those of one level's boxes that were set aside. All try their own rows before any tries
// another, so that none loses its place to a box from another row.
fn put_back(edit call: Call, boxes: [Code], level: Level, open_covers: [Size]) {
  proved require boxes.all_distinct(box => box) and are_ready_to_go_back(call, boxes)
  proved require every box in boxes { call.arrival.ship.level_of(box.tier) == level }
  proved require are_open_for(call, level, open_covers)
  claim call.follows(old call)
    and leaves_the_rest(old call, call, boxes)
    and leaves_the_covers(old call, call)
  claim every box in boxes { is_settled(call, box) }

  waiting = try_own_rows(edit call, boxes)

  // Finding what's overhead can take a pass over the whole ship, which few sections need.
  if waiting.is_empty() { return }
  overhead = overhead_at(call, level, open_covers)
  try_other_rows(edit call, waiting, overhead)
}

// Puts back the boxes that have a place in their own row, and returns the rest, lowest first.
fn try_own_rows(edit call: Call, boxes: [Code]) -> List<Code> {
  proved require boxes.all_distinct(box => box) and are_ready_to_go_back(call, boxes)
  proved require are_at_one_level(call.arrival.ship, boxes)
  claim call.follows(old call)
    and leaves_the_rest(old call, call, boxes)
    and leaves_the_covers(old call, call)
  claim result.all_distinct(box => box)
  claim every box: Code {
    result.has(box) == (boxes.has(box) and call.fate_of(box) == :set_aside)
  }

  claim every box in boxes { is_settled(call, box) or result.has(box) }

  set_aside = boxes.filter(box => not call.arrival.is_for(box, call.port))
  rising = set_aside.sorted_by(box => (box.tier, box.bay, box.row))
  prove every box: Code {
    rising.has(box) == (boxes.has(box) and call.fate_of(box) == :set_aside)
  }

  var waiting = List<Code>()
  for at, box in rising {
    invariant call.follows(old call)
      and leaves_the_rest(old call, call, rising[..at])
      and leaves_the_covers(old call, call)
    invariant every done in rising[..at] { is_settled(call, done) or waiting.has(done) }
    invariant every other in waiting {
      rising[..at].has(other) and call.fate_of(other) == :set_aside
    }

    invariant is_deck_clear_over(call.stow, boxes)

    prove boxes.has(box) and not rising[..at].has(box)
    prove call.fate_of(box) == :set_aside and call.covers_allow(box)
    prove every place: Code {
      if restows.is_free_for(call.stow, box, place) { call.can_reach(place) }
    } by {
      a_free_place_can_be_reached(call, boxes, box, place)
    }

    if restows.place_in_row(call.stow, box) is some(place) {
      prove every other: TwoDigits {
        restows.is_no_farther(call.stow.ship, box, place.row, other)
      } by {
        restows.the_own_row_is_nearest(call.stow.ship, box, other)
      }

      call.put_back(box, place)
    } else {
      waiting.push(box)
    }
  }

  waiting
}

// Puts each box in the nearest row that has a place for it, or else leaves it on the quay.
fn try_other_rows(edit call: Call, waiting: [Code], overhead: Strips) {
  proved require waiting.all_distinct(box => box) and are_at_one_level(call.arrival.ship, waiting)
  proved require every box in waiting {
    call.fate_of(box) == :set_aside
      and shuts_out(overhead, call, call.arrival.ship.level_of(box.tier))
  }

  claim call.follows(old call)
    and leaves_the_rest(old call, call, waiting)
    and leaves_the_covers(old call, call)
  claim every box in waiting { is_settled(call, box) }

  // A row that has no place for one box has none for the next, as long as they're from one bay.
  var rows_left = List<TwoDigits>()
  for at, box in waiting {
    invariant call.follows(old call)
      and leaves_the_rest(old call, call, waiting[..at])
      and leaves_the_covers(old call, call)
    invariant every done in waiting[..at] { is_settled(call, done) }
    invariant every other in waiting {
      shuts_out(overhead, call, call.arrival.ship.level_of(other.tier))
    }

    invariant at == 0 or restows.has_every_row_left(call.stow, waiting[at - 1], overhead, rows_left)

    prove waiting.has(box) and not waiting[..at].has(box)
    if at == 0 or box.bay != waiting[at - 1].bay { rows_left = rows.all() }
    nearest = restows.nearest_place(call.stow, box, overhead, edit rows_left)
    prove every other: Code {
      call.can_put(box, other) == restows.is_unblocked_place(call.stow, box, overhead, other)
    } by {
      an_unblocked_place_can_be_reached(call, overhead, box, other)
    }

    spec before = call
    if nearest is some(place) { call.put_back(box, place) } else { call.leave_on_quay(box) }
    proof a_restow_shuts_nothing_out(before, call, overhead, call.arrival.ship.level_of(box.tier))
    prove every other: Code {
      if restows.is_unblocked_place(call.stow, box, overhead, other) { rows_left.has(other.row) }
    } by {
      if not rows_left.has(other.row) {
        restows.a_row_keeps_its_place(before.stow, call.stow, box, other)
      }
    }
  }
}

fn overhead_at(call: Call, level: Level, open_covers: [Size]) -> Strips {
  proved require are_open_for(call, level, open_covers)
  claim shuts_out(result, call, level)

  if level == :deck { return Strips.of([]) }
  overhead = over_the_hold(call.stow, open_covers)
  proof the_deck_and_covers_shut_out_the_hold(call, open_covers, overhead)
  overhead
}

// Returns what shuts the crane out of parts of the hold: the closed covers, and the boxes on deck.
fn over_the_hold(stow: Stow, open_covers: [Size]) -> Strips {
  claim every block: Block {
    result.has(block) == is_over_the_hold(stow, open_covers, block)
  }

  ship = stow.ship
  on_deck = stow.counts.keys().filter(code => ship.level_of(code.tier) == :deck)
  opened = Set.of(open_covers)
  var overhead = on_deck.map(code => ship.block_of(code))
  prove every block: Block {
    overhead.has(block) == (block.code is not none and is_over_the_hold(stow, open_covers, block))
  } by {
    if block.code is some(code) {
      prove on_deck.has(code) == (stow.has(code) and ship.level_of(code.tier) == :deck)
    }
  }

  spec deck_boxes = overhead
  for at, cover in ship.covers {
    invariant every block: Block {
      overhead.has(block)
        == (deck_boxes.has(block) or any other in 0..at {
          ship.covers[other].block == block and not open_covers.has(other)
        })
    }

    if not opened.has(at) { overhead.push(cover.block) }
  }

  Strips.of(overhead)
}
