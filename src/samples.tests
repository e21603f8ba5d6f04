// Draws the model's ships and stows from a seed. A box is drawn to suit the ship and the boxes
// before it, since boxes that were generated one by one would seldom fit, or make a sound stow.
import random { Rng }
import ./call_model { Cargo }
import ./model { Box, Cover, Design, Stacks, deck_layer, layer_count }

// Every run tries the seeds below this one, as well as generated ones.
pub const fixed_seeds = 100

pub data Sample { design: Design, profile: Text, listed: List<Box> }

// The different boxes, in the order listed.
pub fn Sample.boxes(self) -> List<Box> { Set.of(@listed).keys() }

pub fn draw(seed: Int) -> Sample {
  var rng = random.new(u64.wrap(seed))
  design = draw_design(edit rng)
  var lines = design.profile_lines()
  rng.shuffle(edit lines)
  Sample { design, profile: lines.join("\n"), listed: draw_boxes(edit rng, design) }
}

const short_bays = [1, 3, 5, 7]

// Some numbers that are next to each other in the list.
fn draw_run(edit rng: Rng, numbers: [Int]) -> List<Int> {
  (a, b) = (rng.below(numbers.size), rng.below(numbers.size))
  copy numbers[min(a, b)..max(a, b) + 1]
}

pub fn draw_design(edit rng: Rng) -> Design {
  // The deck's tiers may follow straight on from the hold's.
  var design = Design {
    tiers: if rng.below(2) == 0 { [2, 4, 6, 8, 10, 12] } else { [2, 4, 6, 82, 84, 86] },
  }

  for layers in [[0, 1, 2], [3, 4, 5]] {
    rows: List<Int> = if rng.below(3) == 0 { [1, 2, 3, 4] } else { [0, 1, 2, 3, 4] }
    if rng.below(4) == 0 {
      design.stacks.push(Stacks { bays: copy short_bays[..], rows, layers: copy layers[..] })
      continue
    }

    for _ in 0..20 {
      given = Stacks {
        bays: draw_run(edit rng, short_bays),
        rows: draw_run(edit rng, rows),
        layers: draw_run(edit rng, layers),
      }

      is_new =
        given.bays.all(bay => given.rows.all(row => design.stack(bay, row, layers[0]).is_empty()))
      if is_new { design.stacks.push(given) }
    }
  }

  cover_limit = rng.below(6)
  for _ in 0..20 {
    cover = draw_cover(edit rng)
    if design.covers.size >= cover_limit or not design.can_have(cover) { continue }

    // Some are cut into one for each bay, so that a long box can stand on two.
    if rng.below(3) == 0 {
      parts = cover.bays.map(bay => Cover { ..cover, bays: [bay] })
      design.covers += parts.filter(part => design.can_have(part))
    } else {
      design.covers.push(cover)
    }
  }

  for bay in [2, 4, 6] {
    has_both_sides =
      [bay - 1, bay + 1].all(side => design.stacks.any(given => given.bays.has(side)))
    if has_both_sides and rng.below(4) == 0 { design.bulkheads.push(bay) }
  }

  design
}

pub fn draw_cover(edit rng: Rng) -> Cover {
  Cover { bays: draw_run(edit rng, short_bays), from_row: rng.below(5), to_row: rng.below(5) }
}

// Every place that a drawn ship could have, and those just beyond its bow, stern and side.
pub fn all_places() -> List<Box> {
  var places = List<Box>()
  for layer in 0..layer_count {
    for bay in 0..=9 {
      for row in 0..=5 { places.push(Box { bay, row, layer }) }
    }
  }

  places
}

fn draw_places(edit rng: Rng, design: Design) -> List<Box> {
  var places = all_places().filter(box => design.has_room_for(box))
  rng.shuffle(edit places)
  places
}

// Loads a sound stow from the bottom up.
fn draw_sound_boxes(edit rng: Rng, design: Design, places: [Box]) -> List<Box> {
  var boxes = List<Box>()
  fullness = 1 + rng.below(4)
  for box in places.sorted_by(box => box.layer) {
    if rng.below(4) >= fullness or not design.is_supported(boxes, box) { continue }
    if not boxes.any(other => design.would_hit(box, other, 0)) { boxes.push(box) }
  }

  boxes
}

// Makes no mistake in a sound stow, or one, or many.
fn draw_boxes(edit rng: Rng, design: Design) -> List<Box> {
  places = draw_places(edit rng, design)
  var boxes = draw_sound_boxes(edit rng, design, places)
  for _ in 0..[0, 1, 15][rng.below(3)] {
    if rng.below(3) == 0 and not boxes.is_empty() {
      boxes.remove(rng.below(boxes.size))
    } else {
      boxes.push(places[rng.below(places.size)])
    }
  }

  rng.shuffle(edit boxes)
  boxes
}

pub const ports_of_call = ["NLRTM", "DEHAM"]

// Draws a sound stow, with a few boxes for the first port or many, and some for no port.
pub fn draw_voyage(seed: Int) -> (Design, Cargo) {
  var rng = random.new(u64.wrap(seed))
  design = draw_design(edit rng)
  places = draw_places(edit rng, design)
  var boxes = draw_sound_boxes(edit rng, design, places), cargo = Cargo()
  rng.shuffle(edit boxes)
  odds = 2 + rng.below(12)
  for box in boxes {
    cargo[box] = if rng.below(odds) == 0 {
      ports_of_call[0]
    } else {
      [ports_of_call[1], ""][rng.below(2)]
    }
  }

  (design, cargo)
}

// Draws a voyage in which boxes often have to wait: long ones stand on short ones, and only short
// ones are for a port of call. Some rows are left empty.
pub fn draw_uneven_voyage(seed: Int) -> (Design, Cargo) {
  var rng = random.new(u64.wrap(seed))
  design = draw_design(edit rng)
  empty_rows = List.filled_by(2, _ => [rng.below(5), rng.below(5)])
  var cargo = Cargo()
  for box in draw_places(edit rng, design).sorted_by(box => box.layer) {
    is_short = box.bays().size == 1
    boxes = cargo.keys()
    is_lowest = box.bays().all(bay => design.stack(bay, box.row, box.layer)[0] == box.layer)
    if is_short != is_lowest
        or empty_rows[box.layer / deck_layer].has(box.row)
        or not design.is_supported(boxes, box)
        or boxes.any(other => design.would_hit(box, other, 0)) {
      continue
    }

    cargo[box] = if is_short {
      [ports_of_call[0], ports_of_call[1], "", ""][rng.below(4)]
    } else {
      "BEANR"
    }
  }

  (design, cargo)
}
