// The boxes on board a ship.
import ./codes { Code, TwoDigits, share_a_bay }
import ./entries { BadEntry, words_in, words_of }
import ./rows { Side }
import ./ships { Ship }

pub type Stow {
  pub readonly ship: Ship,
  pub readonly counts: Map<Code, Int> = Map(),  // How often each code was listed, in listed order.
}
  claim every code, count in @counts { @ship.fits(code) and count >= 1 }

pub fn Stow.new(take ship: Ship) -> Stow { Stow { ship } }

pub fn Stow.add(edit self, code: Code) {
  claim succeeds == (old @ship).fits(code)
  claim if succeeds { @counts.get(code) == ((old @counts).get(code) else 0) + 1 }
  claim every other: Code {
    other == code or @counts.get(other) == (old @counts).get(other)
  }

  if @ship.misfit(code) is some(misfit) { fail BadEntry { message: "{code}: {misfit}" } }
  @counts.get_or_insert(code, 0) += 1
}

pub fn Stow.has(self, code: Code) -> Bool { @counts.has(code) }

pub fn Stow.count(self, code: Code) -> Int { @counts.get(code) else 0 }

// Returns the boxes in `row` and `tier` that share a short bay with `code`, from the bow aft.
pub fn Stow.abreast(self, code: Code, row: TwoDigits, tier: TwoDigits) -> List<Code> {
  claim every other: Code {
    result.has(other)
      == (@has(other) and other.row == row and other.tier == tier and share_a_bay(code, other))
  }

  claim result.all_distinct(other => other)

  // A long box that's numbered one bay beyond either end still reaches into that end's bay.
  var found = List<Code>()
  for bay in max(code.fore_bay() - 1, 0)..min(code.aft_bay() + 2, 100) {
    invariant every other: Code {
      found.has(other)
        == (@has(other)
          and other.row == row
          and other.tier == tier
          and code.fore_bay() - 1 <= other.bay < bay)
    }

    candidate = Code { bay, row, tier }
    if @has(candidate) { found.push(candidate) }
  }

  found
}

// Returns the boxes that touch one side of a box.
pub fn Stow.neighbors(self, code: Code, side: Side) -> List<Code> {
  require @has(code)
  claim every other: Code {
    result.has(other)
      == (@has(other)
        and other.tier == code.tier
        and share_a_bay(code, other)
        and @ship.offset(other) == @ship.offset(code) + rows.step_toward(side))
  }

  row = rows.beside(code.row, side, @ship.has_center_row_at(code)) else return []
  @abreast(code, row, code.tier)
}

// Reads a list of positions, with any number of codes on each line.
pub fn parse(take ship: Ship, lines: [Text]) -> Stow {
  // No code is skipped: either the list is refused, or each is counted as often as it's written.
  claim succeeds == are_places(old ship, words_in(lines))
  claim if succeeds {
    every code: Code { result.count(code) == times_written(code, words_in(lines)) }
  }

  claim if succeeds { identical(result.ship, old ship) }

  var stow = Stow.new(ship), mistakes = List<Text>()
  all = entries.split(lines)
  for at, entry in all {
    invariant identical(stow.ship, old ship)
    invariant mistakes.is_empty() == are_places(old ship, words_of(all[..at]))
    invariant if mistakes.is_empty() {
      every code: Code { stow.count(code) == times_written(code, words_of(all[..at])) }
    }

    add_words(edit stow, entry.words) catch bad { mistakes.push(entry.blame(bad)) }
  }

  entries.refuse_if_any(mistakes)
  stow
}

fn add_words(edit stow: Stow, words: [Str]) {
  claim succeeds == are_places(stow.ship, words)
  claim if succeeds {
    every code: Code {
      stow.count(code) == (old stow).count(code) + times_written(code, words)
    }
  }

  claim identical(stow.ship, old stow.ship)

  for at, word in words {
    invariant identical(stow.ship, old stow.ship) and are_places(stow.ship, words[..at])
    invariant every code: Code {
      stow.count(code) == (old stow).count(code) + times_written(code, words[..at])
    }

    code = Code.parse(word) else fail BadEntry { message: "expected six digits, not \"{word}\"" }
    stow.add(code)
  }
}

spec fn are_places(ship: Ship, words: [List<u8>]) -> Bool {
  every word in words {
    word.size == 6 and Code.parse(word) is some(code) and ship.fits(code)
  }
}

spec fn times_written(code: Code, words: [List<u8>]) -> Int {
  words.count(word => word.size == 6 and Code.parse(word) == code)
}
