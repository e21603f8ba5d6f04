// A slow and obvious model of a small ship, drawn as a grid. It calls nothing of the program's.

pub data Design { hold_has_center: Bool, deck_has_center: Bool, has_cover: Bool }

// The numbers are few, so that generated boxes often meet.
type Bay = Int where 1 <= it <= 5
type Row = Int where 0 <= it <= 3
type Layer = Int where 0 <= it <= 3
pub data Box { bay: Bay, row: Row, layer: Layer }

// Layers 0 and 1 are in the hold, and the cover lies between layers 1 and 2.
const tiers = [2, 4, 82, 84]

// One short bay long, and half a box wide.
type Square = (Int, Int)

pub fn Box.code(self) -> Text {
  "{@bay.zero_pad(2)}{@row.zero_pad(2)}{tiers[@layer].zero_pad(2)}"
}

fn Box.bays(self) -> List<Int> {
  if @bay % 2 == 1 { [@bay] } else { [@bay - 1, @bay + 1] }
}

pub fn Design.profile(self) -> Text {
  """
    hold bays 01-05 rows {if @hold_has_center { "00" } else { "01" }}-04 tiers 02-04
    deck bays 01-05 rows {if @deck_has_center { "00" } else { "01" }}-04 tiers 82-84
    {if @has_cover { "cover bays 01-03 from row 02 to row 03" } else { "" }}
    """
}

// The row in each half-box strip, from port to starboard. -1 is the ship's side.
fn Design.strips(self, layer: Int) -> List<Int> {
  has_center = if layer < 2 { @hold_has_center } else { @deck_has_center }
  if has_center { [4, 4, 2, 2, 0, 0, 1, 1, 3, 3] } else { [-1, 4, 4, 2, 2, 1, 1, 3, 3, -1] }
}

pub fn Design.has_room_for(self, box: Box) -> Bool { @strips(box.layer).has(box.row) }

fn Design.squares(self, bays: [Int], layer: Int, rows: [Int]) -> Set<Square> {
  var squares = Set<Square>()
  for strip, row in @strips(layer) {
    for bay in bays {
      if rows.has(row) { squares.add((bay, strip)) }
    }
  }

  squares
}

fn Design.footprint(self, box: Box) -> Set<Square> { @squares(box.bays(), box.layer, [box.row]) }

// Whether `box` would share a square with `other` if it moved `strips` to starboard.
pub fn Design.would_hit(self, box: Box, other: Box, strips: Int) -> Bool {
  box.layer == other.layer
    and @footprint(box).any(((bay, strip)) => @footprint(other).has((bay, strip + strips)))
}

pub fn is_supported(boxes: [Box], box: Box) -> Bool {
  below = boxes.filter(other => other.row == box.row and other.layer == box.layer - 1)
  box.layer == 0
    or box.layer == 2
    or (below.any(other => other.bays().first() == box.bays().first())
      and below.any(other => other.bays().last() == box.bays().last()))
}

// Goes up a layer at a time, and lifts whatever is in the space that has to be clear.
pub fn Design.to_lift(self, boxes: [Box], wanted: Box) -> List<Box> {
  cover = @squares([1, 3], 2, [2, 0, 1, 3])
  var clear = @footprint(wanted), lifted = List<Box>()
  for layer in wanted.layer + 1..4 {
    if layer == 2 and @has_cover and clear.has_any(cover) { clear.add_all(cover) }
    hit = boxes.filter(box => box.layer == layer and @footprint(box).has_any(clear))
    for box in hit { clear.add_all(@footprint(box)) }
    lifted = hit.sorted_by(box => box.code()) + lifted
  }

  lifted
}
