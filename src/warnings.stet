// The warnings that follow a lifting list or a port call, in the order that they're given.
import ./calls { Call }
import ./codes { Code }
import ./missing_covers { are_covers_in_doubt }
import ./problems { is_sound }
import ./ships { Ship }
import ./stows { Stow }
import ./wording

// `boxes` has the wanted box, and then its lifting list.
pub fn for_lift(stow: Stow, boxes: [Code]) -> List<Text> {
  proved require every box in boxes { stow.ship.fits(box) }
  claim result.is_empty() == (is_sound(stow) and not are_covers_in_doubt(stow.ship, boxes))

  // A problem means that the list of positions is wrong somewhere, so a box may be missing above.
  var warnings = List<Text>()
  problem_count = wording.problem_lines(stow).size
  if problem_count > 0 { warnings.push(doubt(wording.problems_found(problem_count))) }
  if cover_warning(stow.ship, boxes) is some(warning) { warnings.push(warning) }
  warnings
}

pub fn for_call(call: Call) -> List<Text> {
  claim result.is_empty() == not needs_a_warning(call)

  proof missing_covers.doubt_comes_from_one_box(call.arrival.ship, call.taken_off())
  var warnings = List<Text>()
  if cover_warning(call.arrival.ship, call.taken_off()) is some(warning) { warnings.push(warning) }
  if call.without_place().first() is some(box) { warnings.push("no place for {box}") }
  warnings
}

pub spec fn needs_a_warning(call: Call) -> Bool {
  any box: Code {
    call.fate_of(box) == :no_place
      or (call.fate_of(box) != :untouched and are_covers_in_doubt(call.arrival.ship, [box]))
  }
}

// Returns the one warning about covers, if any, for taking these boxes off.
fn cover_warning(ship: Ship, boxes: [Code]) -> Text? {
  proved require every box in boxes { ship.fits(box) }
  claim (result is not none) == are_covers_in_doubt(ship, boxes)

  if missing_covers.first_uncovered(ship, boxes) is some(box) {
    return doubt("no cover is over {box}")
  }

  exposed = try missing_covers.first_exposed(ship, boxes)
  doubt("no cover is over row {exposed.row.zero_pad(2)} in bay {exposed.bay.zero_pad(2)}")
}

// A warning that a list may leave out boxes that are in the way.
fn doubt(reason: Str) -> Text { "don't rely on this list: {reason}" }
