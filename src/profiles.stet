// Reads a ship profile. README.md describes the format.
import ./codes { TwoDigits }
import ./entries { BadEntry, BadFile }
import ./ships { Level, Ship, Span }

pub fn parse(lines: [Text]) -> Ship {
  var ship = Ship.new()
  entries.read_each(entries.split(lines), words => add_stacks(edit ship, words))
  if ship.is_empty() {
    fail BadFile { messages: ["the profile has no hold or deck line"] }
  }

  ship
}

const stacks_usage = "expected a line like: hold bays 01-07 rows 00-04 tiers 02-08"

fn add_stacks(edit ship: Ship, words: [Str]) {
  [name, "bays", bays, "rows", rows, "tiers", tiers] = words
    else fail BadEntry { message: stacks_usage }
  level = Level.from_name(name)
    else fail BadEntry { message: "expected hold or deck, not \"{name}\"" }
  ship.add_stacks(
    level,
    parse_span(bays),
    parse_span(rows),
    parse_span(tiers),
  ) catch ships.BadStacks(e) {
    fail BadEntry { message: "{e}" }
  }
}

// Reads "03-07", or "03" by itself.
fn parse_span(word: Str) -> Span {
  (before, after) = word.cut('-')
  first = parse_number(before)
  last = parse_number(after else before)
  if first > last {
    fail BadEntry { message: "{word} has to begin with its lower number" }
  }

  Span { first, last }
}

fn parse_number(word: Str) -> TwoDigits {
  codes.parse_two_digits(word) else fail BadEntry { message: "expected two digits, not \"{word}\"" }
}
