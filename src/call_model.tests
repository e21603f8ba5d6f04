// A slow and obvious port call on the model's ship. It calls nothing of the program's.
import ./model { Box, Cover, Design, is_on_deck, layer_count }

// The boxes on board, each with its port, or "" if it has none.
pub type Cargo = Map<Box, Text>

pub data Outcome {
  cargo: Cargo,
  tries_other_rows: Bool,
  steps: List<Text> = [],
  taken_off: List<Box> = [],
  without_place: List<Box> = [],
  changed_row: List<Box> = [],
  shut_out: List<Box> = [],  // Each nearest place that couldn't be reached.
}

pub fn listing(design: Design, cargo: Cargo, box: Box) -> Text {
  if cargo[box] == "" { design.code(box) } else { "{design.code(box)}:{cargo[box]}" }
}

// Merges the lists of bays that have one in common.
fn sections(moving: [List<Int>]) -> List<List<Int>> {
  var found = List<List<Int>>()
  for bays in moving {
    joined = found.filter(section => bays.any(bay => section.has(bay)))
    found.retain(section => not joined.has(section))
    found.push((joined.flat_map(section => section) + bays).sorted())
  }

  found.sorted()
}

pub fn call(design: Design, arrival: Cargo, port: Str, tries_other_rows: Bool = true) -> Outcome {
  boxes = arrival.keys()
  wanted = boxes.filter(box => arrival[box] == port)
  moved = Set.of(wanted + wanted.flat_map(box => design.to_lift(boxes, box))).keys()
  opened = design.covers.filter(cover => moved.any(box => {
    not is_on_deck(box.layer) and design.area(cover).has_any(design.footprint(box))
  }))

  var outcome = Outcome { cargo: arrival, tries_other_rows }
  for bays in sections(moved.map(box => box.bays()) + opened.map(cover => cover.bays)) {
    here = moved.filter(box => bays.has(box.bays()[0]))
    staying = here.filter(box => not wanted.has(box))
    covers = opened.filter(cover => bays.has(cover.bays[0]))
    outcome.take_off(design, here.filter(box => is_on_deck(box.layer)), wanted)
    for cover in covers { outcome.steps.push("open {cover.line()}") }
    outcome.take_off(design, here.filter(box => not is_on_deck(box.layer)), wanted)
    closed = design.covers.filter(cover => not covers.has(cover))
    outcome.put_back(design, staying.filter(box => not is_on_deck(box.layer)), arrival, closed)
    for cover in covers { outcome.steps.push("close {cover.line()}") }
    outcome.put_back(design, staying.filter(box => is_on_deck(box.layer)), arrival, design.covers)
  }

  set_aside = moved.size - wanted.size
  outcome.steps.push("total: discharge {wanted.size}, set aside {set_aside}, open {opened.size}")
  outcome
}

fn Outcome.take_off(edit self, design: Design, boxes: [Box], wanted: [Box]) {
  for box in boxes.sorted_by(box => (-box.layer, design.code(box))) {
    @steps.push("{if wanted.has(box) { "discharge" } else { "set aside" }} {design.code(box)}")
    @cargo.swap_remove(box)
    @taken_off.push(box)
  }
}

fn Outcome.put_back(edit self, design: Design, boxes: [Box], arrival: Cargo, closed: [Cover]) {
  var waiting = List<Box>()
  for box in boxes.sorted_by(box => (box.layer, design.code(box))) {
    if @place_in_row(design, box, box.row) is some(place) {
      @put(design, box, place, arrival)
    } else {
      waiting.push(box)
    }
  }

  for box in waiting {
    across = Set.of(design.strips(box.bays()[0], box.layer)).keys().filter(row => row >= 0)
    position = across.find(box.row) else panic("a box is in one of its bay's rows")
    places = List
      .filled_by(across.size, at => ((at - position).abs(), across[at]))
      .sorted()
      .filter_map(((_, row)) => @place_in_row(design, box, row))
    nearest = places.first_where(place => @can_reach(design, place, closed))
    if nearest != places.first() { @shut_out.push(places[0]) }
    if @tries_other_rows and nearest is some(place) {
      @put(design, box, place, arrival)
      @changed_row.push(box)
    } else {
      @steps.push("no place for {design.code(box)}")
      @without_place.push(box)
    }
  }
}

fn Outcome.place_in_row(self, design: Design, box: Box, row: Int) -> Box? {
  on_board = @cargo.keys()
  free = List.filled_by(layer_count, layer => Box { bay: box.bay, row, layer }).filter(place => {
    is_on_deck(place.layer) == is_on_deck(box.layer)
      and design.has_room_for(place)
      and not on_board.any(other => design.would_hit(place, other, 0))
  })

  lowest = try free.first()
  if design.is_supported(on_board, lowest) { lowest } else { none }
}

fn Outcome.can_reach(self, design: Design, place: Box, closed: [Cover]) -> Bool {
  squares = design.footprint(place)
  is_under_a_cover =
    not is_on_deck(place.layer) and closed.any(cover => design.area(cover).has_any(squares))
  is_under_a_box =
    @cargo.any((other, _) => other.layer > place.layer and design.footprint(other).has_any(squares))
  not is_under_a_cover and not is_under_a_box
}

fn Outcome.put(edit self, design: Design, box: Box, place: Box, arrival: Cargo) {
  @steps.push("put back {design.code(box)} at {design.code(place)}")
  @cargo[place] = arrival[box]
}
