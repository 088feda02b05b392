// What the two typed files have in common: pages, places on them, and the typist's own lines,
// which are in square brackets.
import unicode

pub type Side = listing | index

// `position` counts the typed rows on the page, and `row` counts those in the file, both from 1.
pub data Place { side: Side, page: Text, position: Int, row: Int }

// A file that can't be checked, as opposed to one that was typed wrongly.
pub data Unusable { side: Side, row: Int?, message: Text }

// A mark is a [checked] line. `above` is the printed row that it's below, if it's below one.
pub type Row =
  | printed(Place, Str)
  | bracketed(row: Int, words: List<Str>)
  | mark(row: Int, above: Int?)

pub spec fn row_at(text: Str, row: Int) -> Str? { text.lines().get(row - 1) }

// Returns all but the blank rows, the page breaks and the notes.
pub fn rows(side: Side, text: Str) -> List<Row> {
  // A printed row is the one that its place names in the file.
  claim if succeeds {
    every each in result {
      if each is :printed(place, line) { place.side == side and row_at(text, place.row) == line }
    }
  }

  var found = List<Row>(), page: Str? = none, position = 0, above: Int? = none
  for at, line in text.lines() {
    row = at + 1
    if line.is_blank() { continue }
    if after_bracket(line) is some(opened) {
      inside = opened.strip_suffix("]")
        else fail Unusable { side, row, message: "this [ has no ] at the end of its line" }
      words = unicode.words(inside)
      match words[..] {
        ["page", name] => {
          page = name
          position = 0
        }
        ["page", ..] => fail Unusable { side, row, message: "expected one word, as in [page 12]" }
        ["note", ..] => continue
        ["checked", ..] => {
          found.push(:mark(row, above))
          continue
        }
        ["lost", name, ..] if page != name => {
          page = none  // Unless just a part of this page is lost, the next one has to be named.
          found.push(:bracketed(row, words))
        }
        else => found.push(:bracketed(row, words))
      }

      above = none
    } else {
      name = page
        else fail Unusable { side, row, message: "a line such as [page 1] has to come first" }
      position += 1
      found.push(:printed(Place { side, page: name, position, row }, line))
      above = row
    }
  }

  found
}

// What follows the [ of a typist's own line. Code may have a literal in brackets, so an indented
// row only counts if it's one of the lines that are typed among the paper's.
fn after_bracket(line: Str) -> Str? {
  opened = try unicode.trim(line).strip_prefix("[")
  is_own = line.starts_with("[")
    or unicode.words(opened).first() is some("page" | "lost" | "note" | "checked" | "checked]")
  if is_own { opened } else { none }
}
