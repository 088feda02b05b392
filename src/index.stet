// Reads the typed index. An entry is a symbol at the margin and then its line numbers, which may go
// on in indented rows.
import ./layout { Layout, illegible }
import ./lost { LostSymbols }
import ./paper { Place, Row, Unusable }
import ./statement

const separators = ascii_set(" ,")
const definition_marks = ascii_set("*#")

// A definition may be printed ahead of the other numbers, so it's exempt from their order.
pub data Number { place: Place, column: Int, text: Text, is_definition: Bool }

pub data Entry { place: Place, symbol: Text, numbers: List<Number>, is_checked: Bool = false }

pub data Index { entries: List<Entry> = [], lost: List<LostSymbols> = [] }

spec fn has_entry_beyond(page: LostSymbols, entries: [Entry]) -> Bool {
  (page.first.is_empty() and 0 < page.entries_before <= entries.size)
    or (page.last is none and 0 <= page.entries_before < entries.size)
}

spec fn is_contradicted(page: LostSymbols, entries: [Entry], layout: Layout) -> Bool {
  has_entry_beyond(page, entries) or any start in [page.entries_before - 3, page.entries_before] {
    0 <= start <= entries.size - 3
      and every at in start..start + 3 { page.is_around(entries[at].symbol, layout) }
  }
}

// `symbols` are the listing's.
pub fn parse(text: Str, layout: Layout, symbols: Set<Text>) -> Index {
  claim if succeeds {
    every page in result.lost { not is_contradicted(page, result.entries, layout) }
  }

  rows = paper.rows(:index, text)
  at_margin = Set.of(rows.filter_map(row => symbol_at_margin(row)))
  var index = Index {}, is_in_entry = false
  for row in rows {
    match row {
      :bracketed(number, words) => {
        index.add_lost(number, words, layout)
        is_in_entry = false
      }
      :printed(place, with_tabs) => {
        typed = Text.from_chars(statement.expand_tabs(with_tabs))
        if is_indented(typed) {
          check_not_entry(place.row, typed, symbols, at_margin)
          if not is_in_entry {
            fail unusable(place.row, "this row is indented, but there's no symbol above it")
          }
        }

        index.add_row(place, typed, layout)
        is_in_entry = true
      }
      :mark(number, above) => index.add_mark(number, above)
    }
  }

  if index.entries.is_empty() { fail unusable(none, "there are no entries to compare with") }

  for page in index.lost { check_lost(page, index.entries, layout) }

  index
}

fn symbol_at_margin(row: Row) -> Text? {
  :printed(_, with_tabs) = row else return none
  typed = Text.from_chars(statement.expand_tabs(with_tabs))
  if is_indented(typed) { none } else { "{words_of(typed)[0].1}" }
}

// Refuses an indented row that was meant to be an entry. If its first word has a ?, or an entry of
// its own, that may just be a number which is faded or mistyped.
fn check_not_entry(row: Int, typed: Str, symbols: Set<Text>, at_margin: Set<Text>) {
  (_, word) = words_of(typed).first() else return
  if symbols.has(word) and not word.chars.has(illegible) and not at_margin.has(word) {
    fail unusable(
      row,
      "this row is indented, but it begins with the symbol {word}, which has no entry. "
        + "An entry starts at the margin",
    )
  }
}

// Refuses a [lost] line that the typed entries contradict.
fn check_lost(page: LostSymbols, entries: [Entry], layout: Layout) {
  claim fails == is_contradicted(page, entries, layout)

  // A right range has no entry inside it, and two slips can put only two there.
  claim if entries.count(entry => page.is_around(entry.symbol, layout)) <= 2
      and not has_entry_beyond(page, entries) {
    succeeds
  }

  if page.first.is_empty() and entries.get(page.entries_before - 1) is some(entry) {
    fail beyond_open_end(page, entry, "before")
  }

  if page.last is none and entries.get(page.entries_before) is some(entry) {
    fail beyond_open_end(page, entry, "after")
  }

  inside = lost.neighbors_inside(
    entries,
    page.entries_before,
    entry => page.is_around(entry.symbol, layout),
  ) else return
  fail unusable(
    page.row,
    "this range takes in the typed entries {inside.map(entry => entry.symbol).join(", ")}. "
      + "Give the entries just before and after the lost page",
  )
}

fn beyond_open_end(page: LostSymbols, entry: Entry, side: Str) -> Unusable {
  unusable(
    page.row,
    "this range is left open, but the entry {entry.symbol} comes {side} it, "
      + "in row {entry.place.row}. Give the entry just {side} the lost page, "
      + "or move this to where the page would be",
  )
}

fn is_indented(typed: Str) -> Bool { separators.has(typed[0]) }

// Each word, and the column where it begins.
fn words_of(typed: Str) -> List<(Int, Str)> {
  var words = List<(Int, Str)>(), column = 0
  for part in typed.split_in(separators) {
    if not part.is_empty() { words.push((column, part)) }
    column += part.char_count() + 1
  }

  words
}

fn Index.add_lost(edit self, row: Int, words: [Str], layout: Layout) {
  if words.first() != "lost" {
    fail unusable(row, "settings belong at the top of the listing")
  }

  @lost.push(
    lost.parse_symbols(words[1..], row, @entries.size, layout) else fail unusable(
      row,
      "expected a page and its range of symbols, as in [lost 9 COUNT-LOOP] or "
        + "[lost 9 END-JOB - LOOP]",
    )
  )
}

fn Index.add_mark(edit self, row: Int, above: Int?) {
  if above is none {
    fail unusable(row, "a [checked] mark has to be below a row of an entry")
  }

  edit entry = @entries.last() else panic("every printed row is an entry's")
  entry.is_checked = true
}

fn Index.add_row(edit self, place: Place, typed: Str, layout: Layout) {
  var words = words_of(typed)
  if not is_indented(typed) {
    @entries.push(Entry { place, symbol: words.remove(0).1, numbers: [] })
    words.remove_range(0, min(layout.skipped_index_words, words.size))
  }

  edit entry = @entries.last() else panic("an indented row follows an entry")
  var is_mark_waiting = false
  for at, (start, word) in words {
    text = word.trim_chars(definition_marks)

    // A mark that stands alone is for the number before it on its row, or else the one after it.
    if text.is_empty() {
      if at == 0 or is_mark_waiting {
        is_mark_waiting = true
      } else {
        entry.numbers[entry.numbers.size - 1].is_definition = true
      }

      continue
    }

    is_definition =
      text != word or is_mark_waiting or (layout.definitions is :first and entry.numbers.is_empty())
    is_mark_waiting = false
    column = start + word.skip(0, definition_marks)
    entry.numbers.push(Number { place, column, text, is_definition })
  }
}

fn unusable(row: Int?, message: Str) -> Unusable { Unusable { side: :index, row, message } }
