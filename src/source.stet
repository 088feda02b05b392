// A typed file, and all the cleaning that's done before its rows are read or quoted.
import ./layout { Layout }

const tab_width = 8
const form_feed: Char = '\u{c}'

// A file's name and what's in it.
pub type Source { pub readonly name: Text, pub readonly text: Text }

// Pages that were saved separately and joined may each begin with a byte-order mark. Nobody can see
// one, so it's left out before the text is read or quoted.
pub fn Source.new(name: Str, text: Str) -> Source {
  Source { name, text: text.replace("\u{feff}", "") }
}

// A row with one character for each column. A form feed takes up none. Any other kind of space
// becomes a blank, since a typist can't tell them apart.
pub fn expand_tabs(text: Str) -> List<Char> {
  var row = List<Char>()
  for c in text.chars {
    if c == '\t' {
      row.grow_by(tab_width - row.size % tab_width, ' ')
    } else if c != form_feed {
      row.push(if c.is_space() { ' ' } else { c })
    }
  }

  row
}

// A row as the report quotes it, without the ordinary spaces at its end.
//
// Other kinds, such as no-break ones, are only trimmed under [lines continued]. There a row with no
// number is quoted, and may be filled out to where a number on the right would be. Without the
// setting they're quoted as blanks, just so that those reports are the same as before it existed.
pub fn as_quoted(text: Str, layout: Layout) -> List<Char> {
  var row = expand_tabs(text.trim_end())
  while layout.has_continued_lines and row.last() == ' ' { _ = row.pop() }
  row
}
