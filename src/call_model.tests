// A slow and obvious port call on the model's ship. It calls nothing of the program's.
import ./model { Box, Design, is_on_deck, layer_count }

// The boxes on board, each with its port, or "" if it has none.
pub type Cargo = Map<Box, Text>

pub data Outcome {
  cargo: Cargo,
  steps: List<Text> = [],
  taken_off: List<Box> = [],
  without_place: List<Box> = [],
}

pub fn listing(design: Design, cargo: Cargo, box: Box) -> Text {
  if cargo[box] == "" { design.code(box) } else { "{design.code(box)}:{cargo[box]}" }
}

// Merges the lists of bays that have one in common.
fn sections(moving: [List<Int>]) -> List<List<Int>> {
  var found = List<List<Int>>()
  for bays in moving {
    joined = found.filter(section => bays.any(bay => section.has(bay)))
    found.retain(section => not joined.has(section))
    found.push((joined.flat_map(section => section) + bays).sorted())
  }

  found.sorted()
}

pub fn call(design: Design, arrival: Cargo, port: Str) -> Outcome {
  boxes = arrival.keys()
  wanted = boxes.filter(box => arrival[box] == port)
  moved = Set.of(wanted + wanted.flat_map(box => design.to_lift(boxes, box))).keys()
  opened = design.covers.filter(cover => moved.any(box => {
    not is_on_deck(box.layer) and design.area(cover).has_any(design.footprint(box))
  }))

  var outcome = Outcome { cargo: arrival }
  for bays in sections(moved.map(box => box.bays()) + opened.map(cover => cover.bays)) {
    here = moved.filter(box => bays.has(box.bays()[0]))
    staying = here.filter(box => not wanted.has(box))
    covers = opened.filter(cover => bays.has(cover.bays[0]))
    outcome.take_off(design, here.filter(box => is_on_deck(box.layer)), wanted)
    for cover in covers { outcome.steps.push("open {cover.line()}") }
    outcome.take_off(design, here.filter(box => not is_on_deck(box.layer)), wanted)
    outcome.put_back(design, staying.filter(box => not is_on_deck(box.layer)), arrival)
    for cover in covers { outcome.steps.push("close {cover.line()}") }
    outcome.put_back(design, staying.filter(box => is_on_deck(box.layer)), arrival)
  }

  set_aside = moved.size - wanted.size
  outcome.steps.push("total: discharge {wanted.size}, set aside {set_aside}, open {opened.size}")
  outcome
}

fn Outcome.take_off(edit self, design: Design, boxes: [Box], wanted: [Box]) {
  for box in boxes.sorted_by(box => (-box.layer, design.code(box))) {
    @steps.push("{if wanted.has(box) { "discharge" } else { "set aside" }} {design.code(box)}")
    @cargo.swap_remove(box)
    @taken_off.push(box)
  }
}

fn Outcome.put_back(edit self, design: Design, boxes: [Box], arrival: Cargo) {
  for box in boxes.sorted_by(box => (box.layer, design.code(box))) {
    on_board = @cargo.keys()
    free = List.filled_by(layer_count, layer => Box { ..box, layer }).filter(place => {
      is_on_deck(place.layer) == is_on_deck(box.layer)
        and design.has_room_for(place)
        and not on_board.any(other => design.would_hit(place, other, 0))
    })

    if design.is_supported(on_board, free[0]) {
      @steps.push("put back {design.code(box)} at {design.code(free[0])}")
      @cargo[free[0]] = arrival[box]
    } else {
      @steps.push("no place for {design.code(box)}")
      @without_place.push(box)
    }
  }
}
