import ./profiles
import ./samples

fn as_lines(text: Str) -> List<Text> { text.lines().map(line => "{line}") }

test "the list for several boxes has just what's on the model's list for each" (seed: Int) {
  sample = samples.draw(seed)
  design = sample.design
  boxes = sample.boxes()
  stow = stows.parse(profiles.parse(as_lines(sample.profile)), boxes.map(box => design.code(box)))
  count = each(0, 2, 6)
  expected = Set.of(boxes.first_items(count).flat_map(box => design.to_lift(boxes, box))).keys()
  expect lifting_list(stow, stow.counts.keys().first_items(count)).map(code => "{code}")
    == expected.sorted_by(box => (-box.layer, design.code(box))).map(box => design.code(box))
}
