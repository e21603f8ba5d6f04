// The terms and lemmas for the proof that a step changes only what it names.
part of calls

spec fn Step.names_box(self, box: Code) -> Bool {
  self is :discharge(code) | :set_aside(code) | :put_back(code, _) | :no_place(code) and code == box
}

spec fn Step.names_cover(self, cover: Size) -> Bool {
  self == :open(cover) or self == :close(cover)
}

proof fn a_move_frees_no_other_place(arrival: Stow, before: [Step], after: [Step], box: Code) {
  require every other: Code {
    other == box or fate_after(after, other) == fate_after(before, other)
  }

  claim every place: Code {
    if place_after(arrival, after, box) == place
        or (is_taken_after(arrival, before, place) and place_after(arrival, before, box) != place) {
      is_taken_after(arrival, after, place)
    }
  }
}
