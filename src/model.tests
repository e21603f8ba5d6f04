// A slow and obvious model of a small ship, drawn as a grid. It calls nothing of the program's.

// Layers 0 to 2 are in the hold, 3 to 5 are on deck, and the covers lie between them.
pub const deck_layer = 3
pub const layer_count = 6

pub data Box { bay: Int, row: Int, layer: Int }

// Each of these is one line of a profile. Their lists are in rising order.
pub data Stacks { bays: List<Int>, rows: List<Int>, layers: List<Int> }
pub data Cover { bays: List<Int>, from_row: Int, to_row: Int }

pub data Design {
  tiers: List<Int>,  // The number of each layer.
  stacks: List<Stacks> = [],
  bulkheads: List<Int> = [],
  covers: List<Cover> = [],
}

// One short bay long, and half a box wide.
pub type Square = (Int, Int)

pub fn Box.bays(self) -> List<Int> {
  if @bay % 2 == 1 { [@bay] } else { [@bay - 1, @bay + 1] }
}

pub fn is_on_deck(layer: Int) -> Bool { layer >= deck_layer }

pub fn Design.code(self, box: Box) -> Text {
  "{box.bay.zero_pad(2)}{box.row.zero_pad(2)}{@tiers[box.layer].zero_pad(2)}"
}

fn range_word(numbers: [Int]) -> Text {
  if numbers is [only] { return only.zero_pad(2) }
  "{numbers[0].zero_pad(2)}-{numbers[numbers.size - 1].zero_pad(2)}"
}

pub fn Cover.line(self) -> Text {
  "cover bays {range_word(@bays)} from row {@from_row.zero_pad(2)} to row {@to_row.zero_pad(2)}"
}

pub fn Design.profile_lines(self) -> List<Text> {
  var lines = List<Text>()
  for given in @stacks {
    level = if is_on_deck(given.layers[0]) { "deck" } else { "hold" }
    tiers = range_word(given.layers.map(layer => @tiers[layer]))
    lines.push("{level} bays {range_word(given.bays)} rows {range_word(given.rows)} tiers {tiers}")
  }

  for bay in @bulkheads { lines.push("bulkhead bay {bay.zero_pad(2)}") }
  for cover in @covers { lines.push(cover.line()) }

  lines
}

// The stacks of the hold or of the deck, whichever has this layer.
fn Design.stacks_around(self, layer: Int) -> List<Stacks> {
  @stacks.filter(given => is_on_deck(given.layers[0]) == is_on_deck(layer))
}

pub fn Design.lowest_layer_around(self, layer: Int) -> Int {
  @stacks_around(layer).map(given => given.layers[0]).min() else panic("a box's level has stacks")
}

// The layers of one stack, in the same level as `layer`. It's empty if there's no such stack.
pub fn Design.stack(self, bay: Int, row: Int, layer: Int) -> List<Int> {
  for given in @stacks {
    if is_on_deck(given.layers[0]) != is_on_deck(layer) { continue }
    if given.bays.has(bay) and given.rows.has(row) { return given.layers }
  }

  []
}

// The row in each half-box strip, from port to starboard. -1 is the ship's side.
pub fn Design.strips(self, bay: Int, layer: Int) -> [Int; 10] {
  has_center = not @stack(bay, 0, layer).is_empty()
  if has_center { [4, 4, 2, 2, 0, 0, 1, 1, 3, 3] } else { [-1, 4, 4, 2, 2, 1, 1, 3, 3, -1] }
}

fn Design.are_in_line(self, bays: [Int], layer: Int) -> Bool {
  bays.all(bay => @strips(bay, layer) == @strips(bays[0], layer))
}

pub fn Design.has_room_for(self, box: Box) -> Bool {
  box.bays().all(bay => @stack(bay, box.row, box.layer).has(box.layer))
    and @are_in_line(box.bays(), box.layer)
    and not @bulkheads.has(box.bay)
}

pub fn Design.has_deck_row(self, bay: Int, row: Int) -> Bool {
  not @stack(bay, row, deck_layer).is_empty()
}

pub fn Design.can_have(self, cover: Cover) -> Bool {
  @are_in_line(cover.bays, deck_layer)
    and cover.bays.all(bay => @stacks_around(deck_layer).any(given => given.bays.has(bay)))
    and [cover.from_row, cover.to_row].all(row => cover.bays.any(bay => @has_deck_row(bay, row)))
    and not @covers.any(other => @share_two_rows(cover, other))
    and @covers_meeting(@area(cover)).all(other => cover.is_wide() and other.is_wide())
}

fn Cover.is_wide(self) -> Bool { @from_row != @to_row }

fn Design.share_two_rows(self, a: Cover, b: Cover) -> Bool {
  common = @area(a).intersection(@area(b))
  a.bays.any(bay => {
    squares = common.keys().filter(square => square.0 == bay)
    Set.of(squares.map(((_, strip)) => @strips(bay, deck_layer)[strip])).size >= 2
  })
}

// The squares of the given rows, and of all that lie between them.
fn Design.squares(self, bays: [Int], layer: Int, rows: [Int]) -> Set<Square> {
  var squares = Set<Square>()
  for bay in bays {
    strips = @strips(bay, layer)
    first = strips.find_where(row => rows.has(row)) else panic("the bay has these rows")
    last = strips.find_last_where(row => rows.has(row)) else panic("the bay has these rows")
    for strip in first..=last { squares.add((bay, strip)) }
  }

  squares
}

pub fn Design.footprint(self, box: Box) -> Set<Square> {
  @squares(box.bays(), box.layer, [box.row])
}

pub fn Design.area(self, cover: Cover) -> Set<Square> {
  @squares(cover.bays, deck_layer, [cover.from_row, cover.to_row])
}

pub fn Design.covers_meeting(self, squares: Set<Square>) -> List<Cover> {
  @covers.filter(cover => @area(cover).has_any(squares))
}

// Whether `box` would share a square with `other` if it moved `strips` to starboard.
pub fn Design.would_hit(self, box: Box, other: Box, strips: Int) -> Bool {
  if box.layer != other.layer { return false }
  taken = @footprint(other)
  @footprint(box).any(((bay, strip)) => taken.has((bay, strip + strips)))
}

pub fn Design.is_supported(self, boxes: [Box], box: Box) -> Bool {
  below = boxes.filter(other => other.row == box.row and other.layer == box.layer - 1)
  on_ship = box.bays().map(bay => @stack(bay, box.row, box.layer).first() == box.layer)
  (on_ship.first() == true or below.any(other => other.bays().first() == box.bays().first()))
    and (on_ship.last() == true or below.any(other => other.bays().last() == box.bays().last()))
}

// Goes up a layer at a time, and lifts whatever is in the space that has to be clear.
pub fn Design.to_lift(self, boxes: [Box], wanted: Box) -> List<Box> {
  var clear = @footprint(wanted), lifted = List<Box>()
  for layer in wanted.layer + 1..layer_count {
    if layer == deck_layer {
      for cover in @covers_meeting(clear) { clear.add_all(@area(cover)) }
    }

    hit = boxes.filter(box => box.layer == layer and @footprint(box).has_any(clear))
    for box in hit { clear.add_all(@footprint(box)) }
    lifted = hit.sorted_by(box => @code(box)) + lifted
  }

  lifted
}

pub fn Design.is_uncovered(self, box: Box) -> Bool {
  not is_on_deck(box.layer)
    and box.bays().any(bay => @covers_meeting(@footprint(Box { ..box, bay })).is_empty())
}

// A short box in each exposed row of the bays that taking `boxes` off works, by bay and then row.
pub fn Design.exposed_beside(self, boxes: [Box]) -> List<Box> {
  if @covers.is_empty() { return [] }
  worked = boxes.filter(box => not is_on_deck(box.layer)).flat_map(box => box.bays())
  worked.sorted()
    .flat_map(bay => List.filled_by(5, row => Box { bay, row, layer: 0 }))
    .filter(box => not @stack(box.bay, box.row, 0).is_empty() and @is_uncovered(box))
}
