// The boxes on board a ship.
import ./codes { Code, TwoDigits, share_a_bay }
import ./entries { BadEntry, words_in, words_of }
import ./ports { Port }
import ./rows { Side }
import ./ships { Ship }

pub type Stow {
  pub readonly ship: Ship,
  pub readonly counts: Map<Code, Int> = Map(),  // How often each code was listed, in listed order.
  ports: Map<Code, List<Port>> = Map(),
}
  claim every code, count in @counts { @ship.fits(code) and count >= 1 }
  claim every code, listed in @ports { listed.size <= (@counts.get(code) else 0) }

pub fn Stow.new(take ship: Ship) -> Stow { Stow { ship } }

pub fn Stow.add(edit self, code: Code, port: Port?) {
  claim succeeds == (old @ship).fits(code)
  claim if succeeds { @counts.get(code) == ((old @counts).get(code) else 0) + 1 }
  claim every other: Code {
    other == code or @counts.get(other) == (old @counts).get(other)
  }

  claim if succeeds {
    @ports_of(code)
      == if port is some(name) {
        (old self).ports_of(code) + [name]
      } else {
        (old self).ports_of(code)
      }
  }

  claim every other: Code {
    other == code or @ports_of(other) == (old self).ports_of(other)
  }

  if @ship.misfit(code) is some(misfit) { fail BadEntry { message: "{code}: {misfit}" } }
  @counts.get_or_insert(code, 0) += 1
  if port is some(name) { @ports.get_or_insert(code, []).push(name) }
}

// The last box in the list takes the place of the one that's removed.
pub fn Stow.remove(edit self, code: Code) {
  claim not @has(code)
  claim every other: Code {
    other == code
      or (@counts.get(other) == (old @counts).get(other)
        and @ports_of(other) == (old self).ports_of(other))
  }

  @counts.swap_remove(code)
  @ports.swap_remove(code)
}

pub fn Stow.has(self, code: Code) -> Bool { @counts.has(code) }

pub fn Stow.count(self, code: Code) -> Int { @counts.get(code) else 0 }

// Only a code that was listed more than once can have several ports.
pub fn Stow.ports_of(self, code: Code) -> [Port] {
  listed = @ports.get(code) else return []
  listed
}

pub fn Stow.is_for(self, code: Code, port: Port) -> Bool { @ports_of(code).has(port) }

pub fn Stow.boxes_for(self, port: Port) -> List<Code> {
  claim every code: Code { result.has(code) == @is_for(code, port) }
  claim result.all_distinct(code => code)

  @ports.keys().filter(code => @is_for(code, port))
}

// Returns the boxes in `row` and `tier` that share a short bay with `code`, from the bow aft.
pub fn Stow.abreast(self, code: Code, row: TwoDigits, tier: TwoDigits) -> List<Code> {
  claim every other: Code {
    result.has(other)
      == (@has(other) and other.row == row and other.tier == tier and share_a_bay(code, other))
  }

  claim result.all_distinct(other => other)

  // A long box that's numbered one bay beyond either end still reaches into that end's bay.
  var found = List<Code>()
  for bay in max(code.fore_bay() - 1, 0)..min(code.aft_bay() + 2, 100) {
    invariant every other: Code {
      found.has(other)
        == (@has(other)
          and other.row == row
          and other.tier == tier
          and code.fore_bay() - 1 <= other.bay < bay)
    }

    candidate = Code { bay, row, tier }
    if @has(candidate) { found.push(candidate) }
  }

  found
}

// Returns the boxes that touch one side of a box.
pub fn Stow.neighbors(self, code: Code, side: Side) -> List<Code> {
  require @has(code)
  claim every other: Code {
    result.has(other)
      == (@has(other)
        and other.tier == code.tier
        and share_a_bay(code, other)
        and @ship.offset(other) == @ship.offset(code) + rows.step_toward(side))
  }

  row = rows.beside(code.row, side, @ship.has_center_row_at(code)) else return []
  @abreast(code, row, code.tier)
}

// Reads a list of positions, with any number of codes on each line.
pub fn parse(take ship: Ship, lines: [Text]) -> Stow {
  // No code is skipped: either the list is refused, or each is counted as often as it's written.
  claim succeeds == are_places(old ship, words_in(lines))
  claim if succeeds {
    every code: Code { result.count(code) == times_written(code, words_in(lines)) }
  }

  // A code has the ports that are written with it, and no others.
  claim if succeeds {
    every code: Code, port: Port {
      result.is_for(code, port) == is_written_for(code, port, words_in(lines))
    }
  }

  claim if succeeds { identical(result.ship, old ship) }

  var stow = Stow.new(ship), mistakes = List<Text>()
  all = entries.split(lines)
  for at, entry in all {
    invariant identical(stow.ship, old ship)
    invariant mistakes.is_empty() == are_places(old ship, words_of(all[..at]))
    invariant if mistakes.is_empty() {
      every code: Code { stow.count(code) == times_written(code, words_of(all[..at])) }
    }

    invariant if mistakes.is_empty() {
      every code: Code, port: Port {
        stow.is_for(code, port) == is_written_for(code, port, words_of(all[..at]))
      }
    }

    add_words(edit stow, entry.words) catch bad { mistakes.push(entry.blame(bad)) }
  }

  entries.refuse_if_any(mistakes)
  stow
}

fn add_words(edit stow: Stow, words: [Str]) {
  claim succeeds == are_places(stow.ship, words)
  claim if succeeds {
    every code: Code {
      stow.count(code) == (old stow).count(code) + times_written(code, words)
    }
  }

  claim if succeeds {
    every code: Code, port: Port {
      stow.is_for(code, port)
        == ((old stow).is_for(code, port) or is_written_for(code, port, words))
    }
  }

  claim identical(stow.ship, old stow.ship)

  for at, word in words {
    invariant identical(stow.ship, old stow.ship) and are_places(stow.ship, words[..at])
    invariant every code: Code {
      stow.count(code) == (old stow).count(code) + times_written(code, words[..at])
    }

    invariant every code: Code, port: Port {
      stow.is_for(code, port)
        == ((old stow).is_for(code, port) or is_written_for(code, port, words[..at]))
    }

    (code, port) = parse_word(word)
    stow.add(code, port)
  }
}

// Reads "020182:NLRTM", or "020182" by itself.
fn parse_word(word: Str) -> (Code, Port?) {
  claim succeeds == (code_in(word) is not none)
  claim if succeeds {
    code_in(word) == result.0
      and if result.1 is some(port) {
        word.size == 12 and word[7..] == port
      } else {
        word.size == 6
      }
  }

  (digits, after) = word.cut(':')
  code = Code.parse(digits) else fail BadEntry { message: "expected six digits, not \"{word}\"" }
  name = after else return (code, none)
  port = Port.of(name) else fail BadEntry { message: "{code}: {ports.refusal(name)}" }
  (code, port)
}

spec fn code_in(word: [u8]) -> Code? {
  has_port = word.size == 12 and word[6] == ':' and ports.is_port(word[7..])
  if word.size == 6 or has_port { Code.parse(word[..6]) } else { none }
}

spec fn are_places(ship: Ship, words: [List<u8>]) -> Bool {
  every word in words { code_in(word) is some(code) and ship.fits(code) }
}

spec fn times_written(code: Code, words: [List<u8>]) -> Int {
  words.count(word => code_in(word) == code)
}

spec fn is_written_for(code: Code, port: Port, words: [List<u8>]) -> Bool {
  any word in words {
    code_in(word) == code and word.size == 12 and word[7..] == port
  }
}
