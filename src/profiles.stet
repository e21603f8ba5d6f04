// Reads a ship profile. README.md describes the format.
import ./codes { TwoDigits }
import ./entries { BadEntry, BadFile, Entry }
import ./ships { BadLayout, Level, Ship, Span }

const stacks_usage = "expected a line like: hold bays 01-07 rows 00-04 tiers 02-08"
const cover_usage = "expected a line like: cover bays 01-03 from row 04 to row 03"

pub fn parse(lines: [Text]) -> Ship {
  all = entries.split(lines)
  var ship = read_stacks(all.filter(entry => not is_cover(entry)))
  if ship.is_empty() {
    fail BadFile { messages: ["the profile has no hold or deck line"] }
  }

  // Covers are measured by the deck's rows, so they're read last, wherever they're written.
  read_covers(edit ship, all.filter(is_cover))
  ship
}

fn read_stacks(given: [Entry]) -> Ship {
  var ship = Ship.new(), mistakes = List<Text>()
  for entry in given {
    add_stacks(edit ship, entry.words) catch bad { mistakes.push(entry.blame(bad)) }
  }

  entries.refuse_if_any(mistakes)
  ship
}

fn read_covers(edit ship: Ship, given: [Entry]) {
  var mistakes = List<Text>()
  for entry in given {
    add_cover(edit ship, entry.words) catch bad { mistakes.push(entry.blame(bad)) }
  }

  entries.refuse_if_any(mistakes)
}

fn is_cover(entry: Entry) -> Bool { entry.words is ["cover", ..] }

fn add_stacks(edit ship: Ship, words: [Str]) {
  [name, "bays", bays, "rows", rows, "tiers", tiers] = words
    else fail BadEntry { message: stacks_usage }
  level = Level.from_name(name)
    else fail BadEntry { message: "expected hold, deck or cover, not \"{name}\"" }
  ship.add_stacks(level, parse_span(bays), parse_span(rows), parse_span(tiers)) catch BadLayout(e) {
    fail BadEntry { message: "{e}" }
  }
}

fn add_cover(edit ship: Ship, words: [Str]) {
  [_, "bays", bays, "from", "row", from, "to", "row", to] = words
    else fail BadEntry { message: cover_usage }
  ship.add_cover(parse_span(bays), parse_number(from), parse_number(to)) catch BadLayout(e) {
    fail BadEntry { message: "{e}" }
  }
}

// Reads "03-07", or "03" by itself.
fn parse_span(word: Str) -> Span {
  (before, after) = word.cut('-')
  first = parse_number(before)
  last = parse_number(after else before)
  if first > last {
    fail BadEntry { message: "{word} has to begin with its lower number" }
  }

  Span { first, last }
}

fn parse_number(word: Str) -> TwoDigits {
  codes.parse_two_digits(word) else fail BadEntry { message: "expected two digits, not \"{word}\"" }
}
