// What the two input files have in common: lines of words, with comments after #.
import unicode

// What's wrong with one entry.
pub data BadEntry { message: Text }

// Everything that's wrong with a file, so that one round of corrections is enough.
pub data BadFile { messages: List<Text> }

pub data Entry { line_number: Int, words: List<Str> }

// Unicode's line breaks. If one didn't end its line, a comment would hide the codes after it.
fn is_line_break(character: Char) -> Bool {
  character is '\n' | '\u{b}' | '\u{c}' | '\r' | '\u{85}' | '\u{2028}' | '\u{2029}'
}

// Adds the lines in a piece of a file that's been split only at LF and CR LF.
pub fn add_lines(edit lines: List<Text>, piece: [u8]) {
  // A page break between two lines doesn't add a third, so that line numbers match an editor's.
  text = piece.trim_chars("\u{c}").utf8_lossy()
  for line in unicode.split_where(text, is_line_break) { lines.push(line) }
}

pub spec fn words_on(line: [u8]) -> List<List<u8>> { line.cut('#').0.word_list() }

// Every word of a file that's not in a comment.
pub spec fn words_in(lines: [Text]) -> List<List<u8>> { lines.flat_map(line => words_on(line)) }

pub spec fn words_of(entries: [Entry]) -> List<List<u8>> { entries.flat_map(entry => entry.words) }

// Returns the lines that have words on them.
pub fn split(lines: [Text]) -> List<Entry> {
  claim words_of(result) == words_in(lines)
  claim every entry in result {
    any line in lines { entry.words == words_on(line) }
  }

  claim every line in lines {
    words_on(line).is_empty() or any entry in result { entry.words == words_on(line) }
  }

  var entries = List<Entry>()
  for index, line in lines {
    (before_comment, _) = line.cut('#')
    words = before_comment.words().list()
    if not words.is_empty() { entries.push(Entry { line_number: index + 1, words }) }
  }

  entries
}

pub fn Entry.blame(self, bad: BadEntry) -> Text { "line {@line_number}: {bad.message}" }

pub fn refuse_if_any(take mistakes: List<Text>) {
  if not mistakes.is_empty() { fail BadFile { messages: mistakes } }
}
