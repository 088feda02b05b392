// Reads the typed index. An entry is a symbol at the margin and then its line numbers, which may go
// on in indented rows.
import ./layout { Layout, illegible }
import ./listing { Listing }
import ./lost { LostSymbols }
import ./paper { Place, Row, Unusable }
import ./source

const separators = ascii_set(" ,")
const definition_marks = ascii_set("*#")

// A definition may be printed ahead of the other numbers, so it's exempt from their order.
pub data Number { place: Place, column: Int, text: Text, is_definition: Bool }

pub data Entry { place: Place, symbol: Text, numbers: List<Number>, is_checked: Bool = false }

pub data Index { entries: List<Entry> = [], lost: List<LostSymbols> = [] }

spec fn has_entry_beyond(page: LostSymbols, entries: [Entry]) -> Bool {
  (page.first.is_empty() and 0 < page.entries_before <= entries.size)
    or (page.last is none and 0 <= page.entries_before < entries.size)
}

spec fn is_contradicted(page: LostSymbols, entries: [Entry], layout: Layout) -> Bool {
  has_entry_beyond(page, entries) or any start in [page.entries_before - 3, page.entries_before] {
    0 <= start <= entries.size - 3
      and every at in start..start + 3 { page.is_around(entries[at].symbol, layout) }
  }
}

pub fn parse(text: Str, listing: Listing) -> Index {
  claim if succeeds {
    every page in result.lost { not is_contradicted(page, result.entries, listing.layout) }
  }

  layout = listing.layout
  rows = paper.rows(:index, text)
  indented_entry = first_indented_entry(rows, listing)
  var index = Index {}, is_in_entry = false
  for row in rows {
    match row {
      :bracketed(number, words) => {
        index.add_lost(number, words, layout)
        is_in_entry = false
      }
      :printed(place, with_tabs) => {
        typed = Text.from_chars(source.expand_tabs(with_tabs))
        if indented_entry is some(start) and start.row == place.row {
          fail unusable(
            place.row,
            "this row is indented, but it begins with the symbol {start.word}, which has no entry. "
              + "An entry starts at the margin",
          )
        }

        if is_indented(typed) and not is_in_entry {
          fail unusable(place.row, "this row is indented, but there's no symbol above it")
        }

        index.add_row(place, typed, layout)
        is_in_entry = true
      }
      :mark(number, above) => index.add_mark(number, above)
    }
  }

  if index.entries.is_empty() { fail unusable(none, "there are no entries to compare with") }

  for page in index.lost { check_lost(page, index.entries, layout) }

  index
}

data RowStart { row: Int, word: Text, is_indented: Bool }

fn start_of(row: Row) -> RowStart? {
  :printed(place, with_tabs) = row else return none
  typed = Text.from_chars(source.expand_tabs(with_tabs))
  word = try typed.split_in(separators).first_where(part => not part.is_empty())
  RowStart { row: place.row, word, is_indented: is_indented(typed) }
}

// The first indented row that begins with a symbol of the listing. If that has a ?, or an entry of
// its own, it may just be a number which is faded or mistyped.
fn first_indented_entry(rows: [Row], listing: Listing) -> RowStart? {
  suspects = rows.filter_map(row => {
    start = try start_of(row)
    is_clear = listing.layout.is_symbol(start.word) and not start.word.chars.has(illegible)
    if start.is_indented and is_clear { start } else { none }
  })

  if suspects.is_empty() { return none }

  words = listing.words()
  starts = rows.filter_map(row => start_of(row))
  entries = Set.of(starts.filter(start => not start.is_indented).map(start => start.word))
  suspects.first_where(start => words.has(start.word) and not entries.has(start.word))
}

// Refuses a [lost] line that the typed entries contradict.
fn check_lost(page: LostSymbols, entries: [Entry], layout: Layout) {
  claim fails == is_contradicted(page, entries, layout)

  // A right range has no entry inside it, and two slips can put only two there.
  claim if entries.count(entry => page.is_around(entry.symbol, layout)) <= 2
      and not has_entry_beyond(page, entries) {
    succeeds
  }

  if page.first.is_empty() and entries.get(page.entries_before - 1) is some(entry) {
    fail beyond_open_end(page, entry, "before")
  }

  if page.last is none and entries.get(page.entries_before) is some(entry) {
    fail beyond_open_end(page, entry, "after")
  }

  inside = lost.neighbors_inside(
    entries,
    page.entries_before,
    entry => page.is_around(entry.symbol, layout),
  ) else return
  fail unusable(
    page.row,
    "this range takes in the typed entries {inside.map(entry => entry.symbol).join(", ")}. "
      + "Give the entries just before and after the lost page",
  )
}

fn beyond_open_end(page: LostSymbols, entry: Entry, side: Str) -> Unusable {
  unusable(
    page.row,
    "this range is left open, but the entry {entry.symbol} comes {side} it, "
      + "in row {entry.place.row}. Give the entry just {side} the lost page, "
      + "or move this to where the page would be",
  )
}

fn is_indented(typed: Str) -> Bool { separators.has(typed[0]) }

// Each word, and the column where it begins.
fn words_of(typed: Str) -> List<(Int, Str)> {
  var words = List<(Int, Str)>(), column = 0
  for part in typed.split_in(separators) {
    if not part.is_empty() { words.push((column, part)) }
    column += part.char_count() + 1
  }

  words
}

fn Index.add_lost(edit self, row: Int, words: [Str], layout: Layout) {
  if words.first() != "lost" {
    fail unusable(row, "settings belong at the top of the listing")
  }

  @lost.push(
    lost.parse_symbols(words[1..], row, @entries.size, layout) else fail unusable(
      row,
      "expected a page and its range of symbols, as in [lost 9 COUNT-LOOP] or "
        + "[lost 9 END-JOB - LOOP]",
    )
  )
}

fn Index.add_mark(edit self, row: Int, above: Int?) {
  if above is none {
    fail unusable(row, "a [checked] mark has to be below a row of an entry")
  }

  edit entry = @entries.last() else panic("every printed row is an entry's")
  entry.is_checked = true
}

fn Index.add_row(edit self, place: Place, typed: Str, layout: Layout) {
  var words = words_of(typed)
  if not is_indented(typed) {
    @entries.push(Entry { place, symbol: words.remove(0).1, numbers: [] })
    words.remove_range(0, min(layout.skipped_index_words, words.size))
  }

  edit entry = @entries.last() else panic("an indented row follows an entry")
  var is_mark_waiting = false
  for at, (start, word) in words {
    text = word.trim_chars(definition_marks)

    // A mark that stands alone is for the number before it on its row, or else the one after it.
    if text.is_empty() {
      if at == 0 or is_mark_waiting {
        is_mark_waiting = true
      } else {
        entry.numbers[entry.numbers.size - 1].is_definition = true
      }

      continue
    }

    is_definition =
      text != word or is_mark_waiting or (layout.definitions is :first and entry.numbers.is_empty())
    is_mark_waiting = false
    column = start + word.skip(0, definition_marks)
    entry.numbers.push(Number { place, column, text, is_definition })
  }
}

fn unusable(row: Int?, message: Str) -> Unusable { Unusable { side: :index, row, message } }
