// What the two input files have in common: lines of words, with comments after #.

// What's wrong with one entry.
pub data BadEntry { message: Text }

// Everything that's wrong with a file, so that one round of corrections is enough.
pub data BadFile { messages: List<Text> }

pub data Entry { line_number: Int, words: List<Str> }

// Returns the lines that have words on them.
pub fn split(lines: [Text]) -> List<Entry> {
  var entries = List<Entry>()
  for index, line in lines {
    (before_comment, _) = line.cut('#')
    words = before_comment.words().list()
    if not words.is_empty() { entries.push(Entry { line_number: index + 1, words }) }
  }

  entries
}

// Passes every entry to `read`, and then fails if it refused any.
pub fn read_each(entries: [Entry], read: fn([Str]) fails BadEntry) {
  var messages = List<Text>()
  for entry in entries {
    read(entry.words) catch e { messages.push("line {entry.line_number}: {e.message}") }
  }

  if not messages.is_empty() { fail BadFile { messages } }
}
