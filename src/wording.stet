// Puts places, problems and plans into words.
import ./calls { Call, Step }
import ./codes { Code, End }
import ./problems { Gap, Overlap }
import ./rows { Side }
import ./ships { Ship }
import ./stows { Stow }

pub fn describe(stow: Stow, code: Code) -> Text {
  tier = "{ordinal(stow.ship.tier_rank(code.tier))} tier {stow.ship.level_of(code.tier).words}"
  sides = Side.all.map(side => neighbor_words(side, stow.neighbors(code, side))).join(", ")
  "{code}: {length_and_bays(code)}, {row_words(code)}, {tier}; {sides}"
}

fn neighbor_words(side: Side, neighbors: [Code]) -> Text {
  if neighbors.is_empty() { return "nothing to {side.name}" }
  "{code_words(neighbors)} to {side.name}"
}

fn code_words(boxes: [Code]) -> Text { boxes.map(code => "{code}").join(" and ") }

fn length_and_bays(code: Code) -> Text {
  if not code.is_long() { return "short box in bay {code.bay.zero_pad(2)}" }
  "long box in bays {code.fore_bay().zero_pad(2)} and {code.aft_bay().zero_pad(2)}"
}

fn row_words(code: Code) -> Text {
  side = rows.side_of(code.row) else return "center row"
  "{ordinal(rows.rank(code.row))} row to {side.name}"
}

// Says that a code isn't listed, and what's in its place, since 01 is easily given for 02.
pub fn not_on_board(stow: Stow, code: Code) -> Text {
  if stow.ship.misfit(code) is some(misfit) { return "{code}: {misfit}" }

  others = stow.abreast(code, code.row, code.tier)
  if others.is_empty() { return "{code} isn't in the list of positions" }
  "{code} isn't in the list of positions, but its space is taken by {code_words(others)}"
}

// Returns one line for each problem.
pub fn problem_lines(stow: Stow) -> List<Text> {
  claim result.is_empty() == problems.is_sound(stow)

  // Each problem that's found has its line, and there are no more lines than that.
  claim every code in problems.repeated(stow) {
    result.has("overlap: {code} is listed {stow.count(code)} times")
  }

  claim every overlap in problems.overlaps(stow) { result.has(overlap_line(overlap)) }
  claim every code in problems.unsupported(stow) { result.has(unsupported_line(stow, code)) }
  claim result.size
    == problems.repeated(stow).size + problems.overlaps(stow).size + problems.unsupported(stow).size

  repeated = problems.repeated(stow)
  overlaps = problems.overlaps(stow)
  unsupported = problems.unsupported(stow)

  // Any one problem makes the stow unsound, and boxes that collide are an overlap in some order.
  prove if repeated.first() is some(code) { repeated.has(code) and not problems.is_sound(stow) }
  prove if unsupported.first() is some(code) {
    unsupported.has(code) and not problems.is_sound(stow)
  }

  prove if overlaps.first() is some(Overlap { fore, aft }) {
    overlaps.has(Overlap { fore, aft }) and not problems.is_sound(stow)
  }

  prove every a: Code, b: Code {
    if overlaps.is_empty() and stow.has(a) and stow.has(b) { not problems.collide(a, b) }
  }

  repeated.map(code => "overlap: {code} is listed {stow.count(code)} times")
    + overlaps.map(overlap_line)
    + unsupported.map(code => unsupported_line(stow, code))
}

pub fn problems_found(count: Int) -> Text { "check finds {count.with_noun("problem", "problems")}" }

fn overlap_line(overlap: Overlap) -> Text {
  bay = overlap.fore.aft_bay()
  "overlap: {overlap.fore} and {overlap.aft} both take up bay {bay.zero_pad(2)}"
}

fn unsupported_line(stow: Stow, code: Code) -> Text {
  if End.all.all(end => problems.gap_under(stow, code, end) == :nothing_below) {
    return "unsupported: {code} has nothing under it"
  }

  gaps = End.all.filter_map(end => gap_words(code, end, try problems.gap_under(stow, code, end)))
  "unsupported: {code} has {gaps.join(", and ")}"
}

fn gap_words(code: Code, end: End, gap: Gap) -> Text {
  match gap {
    :nothing_below => "nothing under its {end.name} end in bay {code.bay_at(end).zero_pad(2)}"
    :middle_of(below) => "its {end.name} end on the middle of {below}"
  }
}

// Returns a line for each step, and then the totals.
pub fn plan_lines(call: Call) -> List<Text> {
  claim result.size == call.steps.size + 1
  claim every at, step in call.steps { result.get(at) == step_line(call.arrival.ship, step) }

  call.steps.map(step => step_line(call.arrival.ship, step)) + [total_line(call.steps)]
}

fn step_line(ship: Ship, step: Step) -> Text {
  match step {
    :discharge(box) => "discharge {box}"
    :set_aside(box) => "set aside {box}"
    :open(cover) => "open {ship.covers[cover].name}"
    :put_back(box, place) => "put back {box} at {place}"
    :no_place(box) => "no place for {box}"
    :close(cover) => "close {ship.covers[cover].name}"
  }
}

fn total_line(steps: [Step]) -> Text {
  discharged = steps.count(step => step is :discharge(_))
  set_aside = steps.count(step => step is :set_aside(_))
  opened = steps.count(step => step is :open(_))
  "total: discharge {discharged}, set aside {set_aside}, open {opened}"
}

// Returns the positions after a call. A line for a box with no place gets the whole list refused.
pub fn sailing_lines(call: Call) -> List<Text> {
  // Each box on board has its line, as has each with no place, and there are no more lines than
  // that.
  claim every code, _ in call.stow.counts { result.has(with_port(call.stow, code)) }
  claim every box in call.without_place() { result.has(no_place_line(call, box)) }
  claim result.size == call.stow.counts.size + call.without_place().size

  on_board = call.stow.counts.keys().sorted_by(code => (code.bay, code.row, code.tier))
  on_board.map(code => with_port(call.stow, code))
    + call.without_place().map(box => no_place_line(call, box))
}

fn no_place_line(call: Call, box: Code) -> Text { "no place for {with_port(call.arrival, box)}" }

fn with_port(stow: Stow, code: Code) -> Text {
  if stow.ports_of(code).first() is some(port) { "{code}:{port}" } else { "{code}" }
}

fn ordinal(number: Int) -> Text { "{number}{ordinal_suffix(number / 10 % 10, number % 10)}" }

table ordinal_suffix(tens: Int, ones: Int) -> Str {
  1 | _ => "th"
  _ | 1 => "st"
  _ | 2 => "nd"
  _ | 3 => "rd"
  _ | _ => "th"
}

expect [1, 2, 3, 4, 10, 11, 12, 13, 21, 42].map(ordinal).join(" ")
  == "1st 2nd 3rd 4th 10th 11th 12th 13th 21st 42nd"
