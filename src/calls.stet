// A call at one port: the steps that have been taken, and the stow that they leave.
import ./codes { Code }
import ./ports { Port }
import ./restows
import ./stows { Stow }

// A box goes by the code that it arrived at, and a cover by its index among the ship's covers.
pub type Step =
  | discharge(Code)
  | set_aside(Code)
  | open(cover: Size)
  | put_back(box: Code, place: Code)
  | no_place(Code)
  | close(cover: Size)

pub type Call {
  pub readonly port: Port,
  pub readonly arrival: Stow,
  pub readonly stow: Stow,
  pub readonly steps: List<Step> = [],
}

pub fn Call.new(arrival: Stow, port: Port) -> Call { Call { port, arrival, stow: arrival } }

pub fn Call.take_off(edit self, box: Code) {
  @stow.remove(box)
  @steps.push(if @arrival.is_for(box, @port) { :discharge(box) } else { :set_aside(box) })
}

pub fn Call.open(edit self, cover: Size) { @steps.push(:open(cover)) }

pub fn Call.close(edit self, cover: Size) { @steps.push(:close(cover)) }

pub fn Call.put_back(edit self, box: Code) {
  place = restows.place_for(@stow, box) else {
    @steps.push(:no_place(box))
    return
  }

  @stow.add(place, @arrival.ports_of(box).first()) catch _ { panic("a free place is on the ship") }
  @steps.push(:put_back(box, place))
}

// Returns the boxes that were discharged or set aside, in the order of their steps.
pub fn Call.taken_off(self) -> List<Code> {
  @steps.filter_map(step => if step is :discharge(box) | :set_aside(box) { box } else { none })
}

pub fn Call.without_place(self) -> List<Code> {
  @steps.filter_map(step => if step is :no_place(box) { box } else { none })
}
