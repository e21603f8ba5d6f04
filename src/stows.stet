// The boxes on board a ship.
import ./codes { Code, TwoDigits, share_a_bay }
import ./entries { BadEntry }
import ./rows { Side }
import ./ships { Ship }

pub type Stow {
  pub readonly ship: Ship,
  pub readonly counts: Map<Code, Int> = Map(),  // How often each code was listed, in listed order.
}
  claim every code, _ in @counts { @ship.fits(code) }

pub fn Stow.new(take ship: Ship) -> Stow { Stow { ship } }

pub fn Stow.add(edit self, code: Code) {
  claim succeeds == (old @ship).fits(code)
  claim if succeeds { @counts.get(code) == ((old @counts).get(code) else 0) + 1 }
  claim every other: Code {
    other == code or @counts.get(other) == (old @counts).get(other)
  }

  if @ship.misfit(code) is some(misfit) { fail BadEntry { message: "{code}: {misfit}" } }
  @counts.get_or_insert(code, 0) += 1
}

pub fn Stow.has(self, code: Code) -> Bool { @counts.has(code) }

pub fn Stow.count(self, code: Code) -> Int { @counts.get(code) else 0 }

// Returns the boxes in `row` and `tier` that share a short bay with `code`, from the bow aft.
pub fn Stow.abreast(self, code: Code, row: TwoDigits, tier: TwoDigits) -> List<Code> {
  claim every other: Code {
    result.has(other)
      == (@has(other) and other.row == row and other.tier == tier and share_a_bay(code, other))
  }

  claim result.all_distinct(other => other)

  // A long box that's numbered one bay beyond either end still reaches into that end's bay.
  var found = List<Code>()
  for bay in max(code.fore_bay() - 1, 0)..min(code.aft_bay() + 2, 100) {
    invariant every other: Code {
      found.has(other)
        == (@has(other)
          and other.row == row
          and other.tier == tier
          and code.fore_bay() - 1 <= other.bay < bay)
    }

    candidate = Code { bay, row, tier }
    if @has(candidate) { found.push(candidate) }
  }

  found
}

// Returns the boxes that touch one side of a box.
pub fn Stow.neighbors(self, code: Code, side: Side) -> List<Code> {
  require @has(code)
  claim every other: Code {
    result.has(other)
      == (@has(other)
        and other.tier == code.tier
        and share_a_bay(code, other)
        and @ship.offset(other) == @ship.offset(code) + rows.step_toward(side))
  }

  row = rows.beside(code.row, side, @ship.has_center_row_at(code)) else return []
  @abreast(code, row, code.tier)
}

// Reads a list of positions, with any number of codes on each line.
pub fn parse(take ship: Ship, lines: [Text]) -> Stow {
  var stow = Stow.new(ship)
  entries.read_each(entries.split(lines), words => {
    for word in words {
      code = Code.parse(word) else fail BadEntry { message: "expected six digits, not \"{word}\"" }
      stow.add(code)
    }
  })

  stow
}
