// A comparison with the model shows little unless the hard cases come up, so these check that they
// do on the fixed seeds.
import ./call_model
import ./model { Box, Cover, Design, deck_layer }
import ./samples { Sample, fixed_seeds, ports_of_call }

// A case's name, and whether it's met.
type HardCase = (Text, Bool)

// Returns the names of the cases that fewer than three of the fixed seeds meet.
fn rare_cases(cases_for: fn(Int) -> List<HardCase>) -> List<Text> {
  var seeds_meeting = Map<Text, Set<Int>>()
  for seed in 0..fixed_seeds {
    for (name, is_met) in cases_for(seed) {
      edit seeds = seeds_meeting.get_or_insert(name, Set())
      if is_met { seeds.add(seed) }
    }
  }

  expect not seeds_meeting.is_empty()
  seeds_meeting.filter((_, seeds) => seeds.size < 3).keys()
}

test "the fixed seeds meet each hard case several times" {
  expect rare_cases(cases_of_a_stow) == []
}

test "the fixed voyages meet each hard case of a call several times" {
  expect rare_cases(cases_of_a_call) == []
}

test "the fixed uneven voyages meet each hard case of a waiting box several times" {
  expect rare_cases(cases_of_a_waiting_box) == []
}

fn cases_of_a_stow(seed: Int) -> List<HardCase> {
  sample = samples.draw(seed)
  has_exposed_row = not sample.design.exposed_beside(sample.listed).is_empty()
  sample.listed.flat_map(box => cases_of_a_box(sample, box, has_exposed_row))
}

fn cases_of_a_box(sample: Sample, box: Box, has_exposed_row: Bool) -> List<HardCase> {
  Sample { design, listed, .. } = sample
  bottoms = box.bays().map(bay => design.stack(bay, box.row, box.layer)[0])
  is_at_a_bottom = bottoms.has(box.layer)
  strips = design.strips(box.bays()[0], box.layer)
  has_rows_out_of_line = listed.any(other => {
    other.layer == box.layer and design.strips(other.bays()[0], box.layer) != strips
  })

  is_uncovered = design.is_uncovered(box)
  meets_a_cover = not design.covers_meeting(design.footprint(box)).is_empty()
  is_beside_an_exposed_row = not design.exposed_beside([box]).is_empty()
  is_exposed_elsewhere = has_exposed_row and not is_beside_an_exposed_row
  [
    ("on a raised bottom", is_at_a_bottom and box.layer > design.lowest_layer_around(box.layer)),
    ("across a step", is_at_a_bottom and bottoms.min() != bottoms.max()),
    ("center row in some bays", has_rows_out_of_line),
    ("lifted off one of two covers", box.layer == deck_layer and bridges_two_covers(sample, box)),
    ("on a cover where the deck widens", not narrowing_covers_under(design, box).is_empty()),
    ("covered at one end", is_uncovered and meets_a_cover),
    ("covered beside an exposed row", not is_uncovered and is_beside_an_exposed_row),
    ("away from an exposed row", box.layer < deck_layer and is_exposed_elsewhere),
    ("beside a bulkhead", box.bays().any(bay => design.bulkheads.has(bay + 1))),
    ("listed twice", listed.count(other => other == box) > 1),
  ]
}

// The covers that end under a deck box, and have a bay whose deck lacks the box's row.
fn narrowing_covers_under(design: Design, box: Box) -> List<Cover> {
  design.covers_meeting(design.footprint(box)).filter(cover => {
    box.layer >= deck_layer
      and [cover.from_row, cover.to_row].has(box.row)
      and cover.bays.any(bay => not design.has_deck_row(bay, box.row))
  })
}

// Whether a box stands on two separate covers, and some box in the hold is under only one of them.
fn bridges_two_covers(sample: Sample, box: Box) -> Bool {
  Sample { design, listed, .. } = sample
  areas = design.covers_meeting(design.footprint(box)).map(cover => design.area(cover))
  in_hold = listed.filter(other => other.layer < deck_layer).map(other => design.footprint(other))
  areas.any(lifted => areas.any(stays => {
    not lifted.has_any(stays)
      and in_hold.any(under => under.has_any(lifted) and not under.has_any(stays))
  }))
}

fn cases_of_a_call(seed: Int) -> List<HardCase> {
  (design, cargo) = samples.draw_voyage(seed)
  outcome = call_model.call(design, cargo, ports_of_call[0])
  verbs = outcome.steps.map(step => "{step.cut(' ').0}")
  is_uncovered =
    not design.covers.is_empty() and outcome.taken_off.any(box => design.is_uncovered(box))
  has_exposed_row = not design.exposed_beside(outcome.taken_off).is_empty()
  narrowing = cargo.keys().flat_map(box => narrowing_covers_under(design, box))
  [
    ("no place in the hold", outcome.without_place.any(box => box.layer < deck_layer)),
    ("no place on deck", outcome.without_place.any(box => box.layer >= deck_layer)),
    ("both warnings", is_uncovered and not outcome.without_place.is_empty()),
    ("only a row is exposed", has_exposed_row and not is_uncovered),
    ("the deck narrows", narrowing.any(cover => outcome.steps.has("open {cover.line()}"))),
    ("two covers open at once", verbs.join(" ").contains("open open")),
    ("covers in two sections", verbs.find("close") is some(at) and verbs[at..].has("open")),
    (
      "put back lower",
      outcome.steps.any(step => step.words().list() is ["put", _, a, _, b] and a != b),
    ),
  ]
}

fn cases_of_a_waiting_box(seed: Int) -> List<HardCase> {
  (design, cargo) = samples.draw_uneven_voyage(seed)
  outcome = call_model.call(design, cargo, ports_of_call[0])
  moved = outcome.changed_row
  covers_over = outcome.shut_out.map(place => design.covers_meeting(design.footprint(place)))
  [
    ("another row in the hold", moved.any(box => box.layer < deck_layer)),
    ("another row on deck", moved.any(box => box.layer >= deck_layer)),
    ("moves in bays that overlap", moved.any(a => moved.any(b => b.bay == a.bay + 2))),
    ("shut out under a cover", covers_over.any(covers => not covers.is_empty())),
    ("shut out by a deck box alone", covers_over.any(covers => covers.is_empty())),
    ("no place in any row", not outcome.without_place.is_empty()),
  ]
}
