// Plans a port call: which boxes and covers move, and in what order.
import ./blocks { Block, Strips }
import ./calls { Call }
import ./codes { Code }
import ./lifts
import ./ports { Port }
import ./ships { Ship }
import ./stows { Stow }

pub fn plan(arrival: Stow, port: Port) -> Call {
  ship = arrival.ship
  boxes = boxes_to_move(arrival, port)
  covers = covers_over(ship, boxes)
  spanned = spanned_bays(
    boxes.map(box => ship.block_of(box)) + covers.map(cover => ship.covers[cover].block)
  )

  // A section lies between two even bays that nothing which moves reaches across.
  var call = Call.new(arrival, port), start = 0
  for end in 2..102 by 2 {
    if spanned.has(end) { continue }
    work_section(
      edit call,
      boxes.filter(box => start < box.bay < end),
      covers.filter(cover => start < ship.covers[cover].block.fore_bay < end),
    )
    start = end
  }

  call
}

// Returns the port's boxes, and those that are in their way.
fn boxes_to_move(stow: Stow, port: Port) -> List<Code> {
  wanted = stow.boxes_for(port)
  wanted + lifts.lifting_list(stow, wanted).filter(box => not stow.is_for(box, port))
}

// Returns the indexes of the covers that are over any part of the boxes, in the profile's order.
fn covers_over(ship: Ship, boxes: [Code]) -> List<Size> {
  in_hold = boxes.filter(box => ship.level_of(box.tier) == :hold)
  leaving = Strips.of(in_hold.map(box => ship.block_of(box)))
  var found = List<Size>()
  for at, cover in ship.covers {
    if leaving.has_any_below(cover.block) { found.push(at) }
  }

  found
}

// Returns the bays that one of the blocks reaches across.
fn spanned_bays(moving: [Block]) -> Set<Int> {
  var spanned = Set<Int>()
  for block in moving {
    for bay in block.fore_bay + 1..block.aft_bay { spanned.add(bay) }
  }

  spanned
}

fn work_section(edit call: Call, boxes: [Code], covers: [Size]) {
  on_deck = boxes.filter(box => call.arrival.ship.level_of(box.tier) == :deck)
  in_hold = boxes.filter(box => call.arrival.ship.level_of(box.tier) == :hold)
  take_off(edit call, on_deck)
  for cover in covers { call.open(cover) }
  take_off(edit call, in_hold)
  put_back(edit call, in_hold)
  for cover in covers { call.close(cover) }
  put_back(edit call, on_deck)
}

fn take_off(edit call: Call, boxes: [Code]) {
  for box in boxes.sorted_by(box => (-box.tier, box.bay, box.row)) { call.take_off(box) }
}

fn put_back(edit call: Call, boxes: [Code]) {
  set_aside = boxes.filter(box => not call.arrival.is_for(box, call.port))
  for box in set_aside.sorted_by(box => (box.tier, box.bay, box.row)) { call.put_back(box) }
}
