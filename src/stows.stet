// The boxes on board a ship.
import ./codes { Code }
import ./entries { BadEntry }
import ./ships { Ship }

pub type Stow {
  pub readonly ship: Ship,
  pub readonly counts: Map<Code, Int> = Map(),  // How often each code was listed, in listed order.
}
  claim every code, _ in @counts { @ship.fits(code) }

pub fn Stow.new(take ship: Ship) -> Stow { Stow { ship } }

pub fn Stow.add(edit self, code: Code) {
  claim succeeds == (old @ship).fits(code)
  claim if succeeds { @counts.get(code) == ((old @counts).get(code) else 0) + 1 }
  claim every other: Code {
    other == code or @counts.get(other) == (old @counts).get(other)
  }

  if @ship.misfit(code) is some(misfit) { fail BadEntry { message: "{code}: {misfit}" } }
  @counts.get_or_insert(code, 0) += 1
}

// Reads a list of positions, with any number of codes on each line.
pub fn parse(take ship: Ship, lines: [Text]) -> Stow {
  var stow = Stow.new(ship)
  entries.read_each(entries.split(lines), words => {
    for word in words {
      code = Code.parse(word) else fail BadEntry { message: "expected six digits, not \"{word}\"" }
      stow.add(code)
    }
  })

  stow
}
