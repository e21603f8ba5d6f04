// Compares each command's whole answer with the model's, on ships and stows that are drawn.
import server/scenarios { CommandResult, run_command }
import ../call_model { Cargo }
import ../model { Box, Design }
import ../samples { Sample, fixed_seeds }
import ./fixtures { exposed_row_warning, lines, no_cover_warning, with_ship }

fn Sample.codes(self, boxes: [Box]) -> List<Text> { boxes.map(box => @design.code(box)) }

const row_names = [
  "center row",
  "1st row to starboard",
  "1st row to port",
  "2nd row to starboard",
  "2nd row to port",
]

fn Sample.description(self, box: Box) -> Text {
  length = if box.bays().size == 1 { "short box in bay" } else { "long box in bays" }
  bays = box.bays().map(bay => bay.zero_pad(2)).join(" and ")
  tier = ["1st", "2nd", "3rd"][box.layer - @design.lowest_layer_around(box.layer)]
  level = if model.is_on_deck(box.layer) { "on deck" } else { "in the hold" }
  sides = [-2, 2].map(strips => {
    beside = @boxes().filter(other => @design.would_hit(box, other, strips))
    if beside.is_empty() { "nothing" } else { @codes(beside).sorted().join(" and ") }
  })

  "{@design.code(box)}: {length} {bays}, {row_names[box.row]}, {tier} tier {level};"
    + " {sides[0]} to port, {sides[1]} to starboard"
}

// What `check` should print, without its reasons for calling a box unsupported.
fn Sample.problem_lines(self) -> List<Text> {
  var repeated = List<Text>(), overlaps = List<Text>(), unsupported = List<Text>()
  boxes = @boxes()
  for box in boxes {
    code = @design.code(box)
    times = @listed.count(other => other == box)
    if times > 1 { repeated.push("overlap: {code} is listed {times} times") }
    if not @design.is_supported(boxes, box) { unsupported.push("unsupported: {code}") }
    for aft in boxes.filter(other => other.bay > box.bay).sorted_by(other => other.bay) {
      if not @design.would_hit(box, aft, 0) { continue }
      for bay in box.bays().filter(bay => aft.bays().has(bay)) {
        overlaps.push("overlap: {code} and {@design.code(aft)} both take up bay {bay.zero_pad(2)}")
      }
    }
  }

  repeated + overlaps + unsupported
}

fn compare_describe(sample: Sample) {
  expect run_command("describe ship list")
    == CommandResult { stdout: lines(sample.boxes().map(box => sample.description(box))) }
}

fn compare_check(sample: Sample) {
  expected = sample.problem_lines()
  run = run_command("check ship list")
  if expected.is_empty() {
    expect run
      == CommandResult { stdout: "no problems in {sample.listed.size.with_noun("box", "boxes")}\n" }
    return
  }

  expect run.exit_code == 1
  expect run.stdout.lines().map(line => "{line.cut_text(" has ").0}") == expected
}

// The warning for taking these boxes off, or "" if there's none.
fn expected_cover_warning(design: Design, boxes: [Box]) -> Text {
  if design.covers.is_empty() { return "" }
  if boxes.first_where(box => design.is_uncovered(box)) is some(box) {
    return no_cover_warning(design.code(box))
  }

  exposed = design.exposed_beside(boxes).first() else return ""
  exposed_row_warning(exposed.row, exposed.bay)
}

fn compare_lift(sample: Sample) {
  design = sample.design
  boxes = sample.boxes()
  count = sample.problem_lines().size
  warning = "slots: don't rely on this list: check finds {count.with_noun("problem", "problems")}\n"
  for wanted in boxes {
    lifted = design.to_lift(boxes, wanted)
    var warnings: Text = if count == 0 { "" } else { warning }
    warnings.add(expected_cover_warning(design, [wanted] + lifted))
    expect run_command("lift ship list {design.code(wanted)}") == CommandResult {
      exit_code: if warnings.is_empty() { 0 } else { 1 },
      stdout: lines(sample.codes(lifted)),
      stderr: warnings,
    }
  }
}

// Lists every place, one on each line. Just those that the ship has no room for are refused.
fn compare_refusals(sample: Sample) {
  places = samples.all_places()
  var expected = List<Text>()
  for at, box in places {
    if sample.design.has_room_for(box) { continue }
    expected.push("slots: standard input: line {at + 1}: {sample.design.code(box)}")
  }

  run = run_command("check ship -", input: sample.codes(places).join("\n"))
  expect (run.exit_code, run.stdout) == (2, "")
  expect run.stderr.lines().map(line => "{line.cut_last(':').0}") == expected
}

fn compare_with_model(sample: Sample) {
  with_ship(sample.profile, () => {
    scenarios.write_file("list", sample.codes(sample.listed).join("\n"))
    compare_describe(sample)
    compare_check(sample)
    compare_lift(sample)
    compare_refusals(sample)
  })
}

test "each command agrees with the model, on the fixed seeds" with scenarios {
  compare_with_model(samples.draw(each(0..fixed_seeds)))
}

test "each command agrees with the model, on generated seeds" (seed: Int) with scenarios {
  compare_with_model(samples.draw(seed))
}

test "the fixed seeds have sound stows, and stows with just one problem" {
  counts = List.filled_by(fixed_seeds, seed => samples.draw(seed).problem_lines().size)
  expect counts.count(count => count == 0) >= 3
  expect counts.count(count => count == 1) >= 3
}

// Returns the cargo that sails.
fn compare_call(design: Design, arrival: Cargo, port: Str) -> Cargo {
  outcome = call_model.call(design, arrival, port)
  var stderr = expected_cover_warning(design, outcome.taken_off)
  if outcome.without_place.first() is some(box) {
    stderr.add("slots: no place for {design.code(box)}\n")
  }

  warned = CommandResult { exit_code: if stderr.is_empty() { 0 } else { 1 }, stderr }

  input = lines(arrival.map((box, _) => call_model.listing(design, arrival, box)))
  expect run_command("discharge ship - {port}", input: input)
    == CommandResult { ..warned, stdout: lines(outcome.steps) }

  // Trying other rows costs no box the place that it would have had without that.
  in_own_rows = call_model.call(design, arrival, port, tries_other_rows: false)
  expect in_own_rows.steps.all(step => step.starts_with("no place") or outcome.steps.has(step))

  sailing = outcome.cargo.map((box, _) => call_model.listing(design, outcome.cargo, box)).sorted()
    + outcome.without_place.map(box => "no place for {call_model.listing(design, arrival, box)}")
  expect run_command("sail ship - {port}", input: input)
    == CommandResult { ..warned, stdout: lines(sailing) }
  outcome.cargo
}

fn compare_voyage(drawn: (Design, Cargo)) {
  (design, loaded) = drawn
  with_ship(design.profile_lines().join("\n"), () => {
    var cargo = copy loaded
    for port in samples.ports_of_call {
      if cargo.values().has(port) { cargo = compare_call(design, cargo, port) }
    }
  })
}

test "each call of a voyage agrees with the model, on the fixed seeds" with scenarios {
  compare_voyage(samples.draw_voyage(each(0..fixed_seeds)))
}

test "each call of a voyage agrees with the model, on generated seeds" (seed: Int) with scenarios {
  compare_voyage(samples.draw_voyage(seed))
}

test "uneven voyages agree with the model, on the fixed seeds" with scenarios {
  compare_voyage(samples.draw_uneven_voyage(each(0..fixed_seeds)))
}

test "uneven voyages agree with the model, on generated seeds" (seed: Int) with scenarios {
  compare_voyage(samples.draw_uneven_voyage(seed))
}
