// Reads a ship profile. README.md describes the format.
import ./codes { TwoDigits }
import ./entries { BadEntry, BadFile, Entry, words_on }
import ./ships { BadLayout, Cover, Level, Ship, Span }

const stacks_usage = "expected a line like: hold bays 01-07 rows 00-04 tiers 02-08"
const cover_usage = "expected a line like: cover bays 01-03 from row 04 to row 03"
const bulkhead_usage = "expected a line like: bulkhead bay 04"

pub fn parse(lines: [Text]) -> Ship {
  // The ship has the slots that the profile gives, and no others.
  claim if succeeds {
    every level: Level, bay: Int, row: Int, tier: Int {
      result.has_slot_in(level, bay, row, tier)
        == any line in lines { gives_slot(words_on(line), level, bay, row, tier) }
    }
  }

  // The same goes for its covers.
  claim if succeeds {
    every cover in result.covers {
      any line in lines { gives_cover(words_on(line), result, cover) }
    }
  }

  claim if succeeds {
    every line in lines {
      if is_cover_line(words_on(line)) {
        any cover in result.covers { gives_cover(words_on(line), result, cover) }
      }
    }
  }

  // And for its bulkheads.
  claim if succeeds {
    every bay: Int {
      result.bulkheads.has(bay) == any line in lines { gives_bulkhead(words_on(line), bay) }
    }
  }

  all = entries.split(lines)
  var ship = read_stacks(all.filter(entry => not is_fitting(entry)))
  prove every level: Level, bay: Int, row: Int, tier: Int {
    ship.has_slot_in(level, bay, row, tier)
      == any line in lines { gives_slot(words_on(line), level, bay, row, tier) }
  }

  if ship.is_empty() {
    fail BadFile { messages: ["the profile has no hold or deck line"] }
  }

  // Covers and bulkheads are placed by the stacks, so they're read last, wherever they're written.
  read_fittings(edit ship, all.filter(is_fitting))
  ship
}

fn read_stacks(given: [Entry]) -> Ship {
  claim if succeeds {
    result.covers.is_empty() and result.bulkheads.is_empty() and has_slots_of(result, given)
  }

  var ship = Ship.new(), mistakes = List<Text>()
  for at, entry in given {
    invariant if mistakes.is_empty() { has_slots_of(ship, given[..at]) }

    add_stacks(edit ship, entry.words) catch bad { mistakes.push(entry.blame(bad)) }
  }

  entries.refuse_if_any(mistakes)
  ship
}

fn read_fittings(edit ship: Ship, given: [Entry]) {
  require ship.covers.is_empty(), ship.bulkheads.is_empty()
  claim ship.has_same_slots_as(old ship)
  claim if succeeds { has_covers_of(ship, given) and has_bulkheads_of(ship, given) }

  var mistakes = List<Text>()
  for at, entry in given {
    invariant if mistakes.is_empty() { has_covers_of(ship, given[..at]) }
    invariant if mistakes.is_empty() { has_bulkheads_of(ship, given[..at]) }

    add_fitting(edit ship, entry) catch bad { mistakes.push(entry.blame(bad)) }
  }

  entries.refuse_if_any(mistakes)
}

fn is_cover(entry: Entry) -> Bool { entry.words is ["cover", ..] }
fn is_fitting(entry: Entry) -> Bool { is_cover(entry) or entry.words is ["bulkhead", ..] }

fn add_fitting(edit ship: Ship, entry: Entry) {
  if is_cover(entry) {
    add_cover(edit ship, entry.words)
  } else {
    add_bulkhead(edit ship, entry.words)
  }
}

fn add_stacks(edit ship: Ship, words: [Str]) {
  claim if succeeds {
    every level: Level, bay: Int, row: Int, tier: Int {
      ship.has_slot_in(level, bay, row, tier)
        == ((old ship).has_slot_in(level, bay, row, tier)
          or gives_slot(words, level, bay, row, tier))
    }
  }

  // A misspelled cover or bulkhead line comes here too, so the first word is checked first.
  level = Level.from_name(words[0])
    else fail BadEntry { message: "expected hold, deck, cover or bulkhead, not \"{words[0]}\"" }
  [_, "bays", bays, "rows", rows, "tiers", tiers] = words
    else fail BadEntry { message: stacks_usage }
  ship.add_stacks(level, parse_span(bays), parse_span(rows), parse_span(tiers)) catch BadLayout(e) {
    fail BadEntry { message: "{e}" }
  }
}

fn add_cover(edit ship: Ship, words: [Str]) {
  claim ship.has_same_slots_as(old ship)
  claim if succeeds {
    ship.covers.last() is some(cover)
      and ship.covers == old ship.covers + [cover]
      and gives_cover(words, ship, cover)
  }

  ["cover", "bays", bays, "from", "row", from, "to", "row", to] = words
    else fail BadEntry { message: cover_usage }
  name = words.join(" ")
  ship.add_cover(name, parse_span(bays), parse_number(from), parse_number(to)) catch BadLayout(e) {
    fail BadEntry { message: "{e}" }
  }
}

fn add_bulkhead(edit ship: Ship, words: [Str]) {
  claim ship.has_same_slots_as(old ship) and ship.covers == old ship.covers
  claim if succeeds {
    every bay: Int {
      ship.bulkheads.has(bay) == ((old ship).bulkheads.has(bay) or gives_bulkhead(words, bay))
    }
  }

  ["bulkhead", "bay", number] = words else fail BadEntry { message: bulkhead_usage }
  ship.add_bulkhead(parse_number(number)) catch BadLayout(e) { fail BadEntry { message: "{e}" } }
}

// Reads "03-07", or "03" by itself.
fn parse_span(word: Str) -> Span {
  claim if succeeds { span_in(word) == result }

  (before, after) = word.cut('-')
  first = parse_number(before)
  last = parse_number(after else before)
  if first > last {
    fail BadEntry { message: "{word} has to begin with its lower number" }
  }

  Span { first, last }
}

fn parse_number(word: Str) -> TwoDigits {
  codes.parse_two_digits(word) else fail BadEntry { message: "expected two digits, not \"{word}\"" }
}

// A range runs from the two digits at the start of its word to the two at its end.
spec fn span_in(word: [u8]) -> Span? {
  if word.size != 2 and word.size != 5 { return none }
  first = try codes.parse_two_digits(word[..2])
  last = try codes.parse_two_digits(word[word.size - 2..])
  if first <= last { Span { first, last } } else { none }
}

spec fn gives_slot(words: [List<u8>], level: Level, bay: Int, row: Int, tier: Int) -> Bool {
  [name, _, bay_word, _, row_word, _, tier_word] = words else return false
  name == level.name
    and span_in(bay_word) is some(bays)
    and bays.has_short_bay(bay)
    and span_in(row_word) is some(rows)
    and rows.has(row)
    and span_in(tier_word) is some(tiers)
    and tiers.has(tier)
    and tier % 2 == 0
}

spec fn is_cover_line(words: [List<u8>]) -> Bool { words.size > 0 and words[0] == "cover" }

spec fn gives_cover(words: [List<u8>], ship: Ship, cover: Cover) -> Bool {
  [_, _, bay_word, _, _, from_word, _, _, to_word] = words else return false
  is_cover_line(words)
    and span_in(bay_word) is some(bays)
    and span_in(from_word) is some(from)
    and span_in(to_word) is some(to)
    and ship.is_cover_for(cover.block, bays, from.first, to.first)
}

spec fn gives_bulkhead(words: [List<u8>], bay: Int) -> Bool {
  [name, _, bay_word] = words else return false
  name == "bulkhead" and span_in(bay_word) is some(bays) and bays.has(bay)
}

spec fn has_slots_of(ship: Ship, given: [Entry]) -> Bool {
  every level: Level, bay: Int, row: Int, tier: Int {
    ship.has_slot_in(level, bay, row, tier)
      == any entry in given { gives_slot(entry.words, level, bay, row, tier) }
  }
}

spec fn has_covers_of(ship: Ship, given: [Entry]) -> Bool {
  covers = given.filter(is_cover)
  ship.covers.size == covers.size
    and every at, entry in covers { gives_cover(entry.words, ship, ship.covers[at]) }
}

spec fn has_bulkheads_of(ship: Ship, given: [Entry]) -> Bool {
  every bay: Int {
    ship.bulkheads.has(bay) == any entry in given { gives_bulkhead(entry.words, bay) }
  }
}
