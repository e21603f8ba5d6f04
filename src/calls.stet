// A call at one port: the steps that have been taken, and the stow that they leave. Only the
// methods here add a step, and each makes its caller prove that the step can be done.
part proofs/calls

import ./codes { Code }
import ./ports { Port }
import ./problems { is_sound }
import ./restows
import ./stows { Stow }

// A box goes by the code that it arrived at, and a cover by its index among the ship's covers.
pub type Step =
  | discharge(Code)
  | set_aside(Code)
  | open(cover: Size)
  | put_back(box: Code, place: Code)
  | no_place(Code)
  | close(cover: Size)

pub type Call {
  pub readonly port: Port,
  pub readonly arrival: Stow,
  pub readonly stow: Stow,
  pub readonly steps: List<Step> = [],
}
  // The stow never has an overlap or an unsupported box, and no box stands on an open cover.
  claim is_sound(@arrival) and identical(@stow.ship, @arrival.ship)
  claim is_sound(@stow)
  claim every code: Code, cover: Size {
    if @stow.has(code) and is_open_after(@steps, cover) {
      not @arrival.ship.is_on_cover(code, cover)
    }
  }

  // The stow has the boxes that the steps leave on board and no others, each once and with its
  // port.
  claim every box: Code {
    if place_after(@arrival, @steps, box) is some(place) {
      @stow.has(place) and place.bay == box.bay and @stow.ports_of(place) == @arrival.ports_of(box)
    }
  }

  claim every code, _ in @stow.counts { is_taken_after(@arrival, @steps, code) }
  claim every a: Code, b: Code {
    if place_after(@arrival, @steps, a) is some(place)
        and place_after(@arrival, @steps, b) == place {
      a == b
    }
  }

  // No box changes its bay or its level.
  claim every box: Code {
    if fate_after(@steps, box) is :put_back(place) {
      place.bay == box.bay
        and @arrival.ship.level_of(place.tier) == @arrival.ship.level_of(box.tier)
    }
  }

  // A box that comes off is discharged if it's for this port, and only then.
  claim every box: Code {
    fate = fate_after(@steps, box)
    fate == :untouched
      or (@arrival.has(box) and (fate == :discharged) == @arrival.is_for(box, @port))
  }

  // No step for a box is given twice.
  claim every box: Code {
    fate = fate_after(@steps, box)
    @steps.count_of(:discharge(box)) == (if fate == :discharged { 1 } else { 0 })
      and @steps.count_of(:set_aside(box)) == (if fate is :untouched | :discharged { 0 } else { 1 })
      and @steps.count_of(:no_place(box)) == if fate == :no_place { 1 } else { 0 }
  }

// What the latest step for a box did with it.
pub type Fate = untouched | discharged | set_aside | put_back(Code) | no_place

spec fn fate_after(steps: [Step], box: Code) -> Fate {
  last = steps.last() else return :untouched
  match last {
    :discharge(code) if code == box => :discharged
    :set_aside(code) if code == box => :set_aside
    :put_back(code, place) if code == box => :put_back(place)
    :no_place(code) if code == box => :no_place
    else => fate_after(steps[..steps.size - 1], box)
  }
}

// Where the box that arrived at `box` is, if it's on board.
spec fn place_after(arrival: Stow, steps: [Step], box: Code) -> Code? {
  match fate_after(steps, box) {
    :untouched if arrival.has(box) => box
    :put_back(place) => place
    else => none
  }
}

spec fn is_taken_after(arrival: Stow, steps: [Step], place: Code) -> Bool {
  any box: Code { place_after(arrival, steps, box) == place }
}

spec fn is_open_after(steps: [Step], cover: Size) -> Bool {
  last = steps.last() else return false
  last == :open(cover) or (last != :close(cover) and is_open_after(steps[..steps.size - 1], cover))
}

pub spec fn Call.fate_of(self, box: Code) -> Fate { fate_after(@steps, box) }
pub spec fn Call.place_of(self, box: Code) -> Code? { place_after(@arrival, @steps, box) }
pub spec fn Call.is_open(self, cover: Size) -> Bool { is_open_after(@steps, cover) }

// Whether every cover that's over a place is open, and every cover that's under it is closed.
pub spec fn Call.covers_allow(self, place: Code) -> Bool {
  every cover: Size {
    if @is_open(cover) {
      not @arrival.ship.is_on_cover(place, cover)
    } else {
      not @arrival.ship.is_under_cover(place, cover)
    }
  }
}

pub spec fn Call.can_reach(self, place: Code) -> Bool {
  @covers_allow(place)
    and every upper, _ in @stow.counts { not @arrival.ship.is_over(upper, place) }
}

pub spec fn Call.can_put(self, box: Code, place: Code) -> Bool {
  restows.is_place_for(@stow, box, place) and @can_reach(place)
}

// Whether the ship has this cover, and no box is on it.
pub spec fn Call.is_bare(self, cover: Size) -> Bool {
  cover < @arrival.ship.covers.size
    and every code, _ in @stow.counts { not @arrival.ship.is_on_cover(code, cover) }
}

pub spec fn Call.follows(self, earlier: Call) -> Bool {
  identical(@arrival, earlier.arrival) and @port == earlier.port
}

pub fn Call.new(arrival: Stow, port: Port) -> Call {
  proved require is_sound(arrival)

  prove every code, _ in arrival.counts { place_after(arrival, [], code) == code }
  Call { port, arrival, stow: arrival }
}

pub fn Call.take_off(edit self, box: Code) {
  proved require @arrival.has(box) and @fate_of(box) == :untouched and @can_reach(box)
  claim @follows(old self)
  claim @fate_of(box) is :discharged | :set_aside
  claim every other: Code { other == box or @fate_of(other) == (old self).fate_of(other) }
  claim every code: Code { @stow.has(code) == (code != box and (old @stow).has(code)) }
  claim every cover: Size { @is_open(cover) == (old self).is_open(cover) }

  @stow.remove(box)
  proof problems.a_free_box_holds_nothing_up(old @stow, @stow, box)
  step: Step = if @arrival.is_for(box, @port) { :discharge(box) } else { :set_aside(box) }
  add_step(edit @steps, step)
  proof a_move_frees_no_other_place(@arrival, old @steps, @steps, box)
}

pub fn Call.open(edit self, cover: Size) {
  proved require not @is_open(cover) and @is_bare(cover)
  claim @follows(old self) and identical(@stow, old @stow)
  claim every other: Size {
    @is_open(other) == (other == cover or (old self).is_open(other))
  }

  claim every box: Code { @fate_of(box) == (old self).fate_of(box) }

  add_step(edit @steps, :open(cover))
}

pub fn Call.close(edit self, cover: Size) {
  proved require @is_open(cover)
  claim @follows(old self) and identical(@stow, old @stow)
  claim every other: Size {
    @is_open(other) == (other != cover and (old self).is_open(other))
  }

  claim every box: Code { @fate_of(box) == (old self).fate_of(box) }

  add_step(edit @steps, :close(cover))
}

pub fn Call.put_back(edit self, box: Code, place: Code) {
  proved require @fate_of(box) == :set_aside and @can_put(box, place)

  // It goes to the nearest row that has a place, which is its own if that has one.
  proved require every other: Code {
    if @can_put(box, other) { restows.is_no_farther(@stow.ship, box, place.row, other.row) }
  }

  claim @follows(old self)
  claim @fate_of(box) == :put_back(place)
  claim every other: Code { other == box or @fate_of(other) == (old self).fate_of(other) }
  claim every code: Code { @stow.has(code) == (code == place or (old @stow).has(code)) }
  claim every cover: Size { @is_open(cover) == (old self).is_open(cover) }

  spec moved = Code { ..box, row: place.row }
  prove restows.is_free_for(@stow, moved, place) and not @stow.has(place)
  @stow.add(place, @arrival.ports_of(box).first()) catch _ { panic("a free place is on the ship") }
  proof restows.a_restow_keeps_the_stow_sound(old @stow, @stow, moved, place)
  prove @stow.ports_of(place) == @arrival.ports_of(box)
  add_step(edit @steps, :put_back(box, place))
  proof a_move_frees_no_other_place(@arrival, old @steps, @steps, box)
}

pub fn Call.leave_on_quay(edit self, box: Code) {
  proved require @fate_of(box) == :set_aside and every place: Code { not @can_put(box, place) }
  claim @follows(old self) and identical(@stow, old @stow)
  claim @fate_of(box) == :no_place
  claim every other: Code { other == box or @fate_of(other) == (old self).fate_of(other) }
  claim every cover: Size { @is_open(cover) == (old self).is_open(cover) }

  add_step(edit @steps, :no_place(box))
}

// A step changes nothing for the boxes and covers that it doesn't name.
fn add_step(edit steps: List<Step>, step: Step) {
  claim steps == old steps + [step]
  claim every box: Code {
    step.names_box(box) or fate_after(steps, box) == fate_after(old steps, box)
  }

  claim every cover: Size {
    step.names_cover(cover) or is_open_after(steps, cover) == is_open_after(old steps, cover)
  }

  steps.push(step)
}

// Returns the boxes that were discharged or set aside, in the order of their steps.
pub fn Call.taken_off(self) -> List<Code> {
  claim every box: Code { result.has(box) == (@fate_of(box) != :untouched) }

  @steps.filter_map(step => if step is :discharge(box) | :set_aside(box) { box } else { none })
}

pub fn Call.without_place(self) -> List<Code> {
  claim every box: Code { result.has(box) == (@fate_of(box) == :no_place) }

  @steps.filter_map(step => if step is :no_place(box) { box } else { none })
}
