// Reads the typed index. An entry is a symbol at the margin and then its line numbers, which may go
// on in indented rows.
import ./layout { Layout, illegible }
import ./listing { Listing }
import ./lost { LostSymbols }
import ./paper { Place, Row, Unusable }
import ./source

const separators = ascii_set(" ,")
const definition_marks = ascii_set("*#")

// A definition may be printed ahead of the other numbers, so it's exempt from their order.
pub data Number { place: Place, column: Int, text: Text, is_definition: Bool }

pub data Entry { place: Place, symbol: Text, numbers: List<Number>, is_checked: Bool = false }

pub data Index { entries: List<Entry> = [], lost: List<LostSymbols> = [] }

data RowWord { text: Text, column: Int }

// A row that isn't indented has at least one word.
data SplitRow { place: Place, is_indented: Bool, words: List<RowWord> }

spec fn has_entry_beyond(page: LostSymbols, entries: [Entry]) -> Bool {
  (page.first.is_empty() and 0 < page.entries_before <= entries.size)
    or (page.last is none and 0 <= page.entries_before < entries.size)
}

spec fn is_contradicted(page: LostSymbols, entries: [Entry], layout: Layout) -> Bool {
  has_entry_beyond(page, entries) or any start in [page.entries_before - 3, page.entries_before] {
    0 <= start <= entries.size - 3
      and every at in start..start + 3 { page.is_around(entries[at].symbol, layout) }
  }
}

pub fn parse(text: Str, listing: Listing) -> Index {
  claim if succeeds {
    every page in result.lost { not is_contradicted(page, result.entries, listing.layout) }
  }

  layout = listing.layout
  rows = paper.rows(:index, text)

  // All are split first, since a later row may show that an indented one isn't an entry.
  printed = rows.filter_map(row => split(row))
  indented_entry = first_indented_entry(printed, listing)
  var index = Index {}, is_in_entry = false, printed_so_far = 0
  for row in rows {
    match row {
      :bracketed(number, words) => {
        index.add_lost(number, words, layout)
        is_in_entry = false
      }
      :printed(place, _) => {
        typed = printed[printed_so_far]
        printed_so_far += 1
        if indented_entry?.place == place {
          fail unusable(
            place.row,
            "this row is indented, but it begins with the symbol {typed.words[0].text}, "
              + "which has no entry. An entry starts at the margin",
          )
        }

        if typed.is_indented and not is_in_entry {
          fail unusable(place.row, "this row is indented, but there's no symbol above it")
        }

        index.add_row(typed, layout)
        is_in_entry = true
      }
      :mark(number, above) => index.add_mark(number, above)
    }
  }

  if index.entries.is_empty() { fail unusable(none, "there are no entries to compare with") }

  for page in index.lost { check_lost(page, index.entries, layout) }

  index
}

// Returns none for a typist's own line.
fn split(row: Row) -> SplitRow? {
  :printed(place, with_tabs) = row else return none
  typed = Text.from_chars(source.expand_tabs(with_tabs))
  var words = List<RowWord>(), column = 0
  for part in typed.split_in(separators) {
    if not part.is_empty() { words.push(RowWord { text: part, column }) }
    column += part.char_count() + 1
  }

  SplitRow { place, is_indented: separators.has(typed[0]), words }
}

// The first indented row that begins with a symbol of the listing. If that has a ?, or an entry of
// its own, it may just be a number which is faded or mistyped.
fn first_indented_entry(rows: [SplitRow], listing: Listing) -> SplitRow? {
  suspects = rows.filter(row => {
    word = row.words.first()?.text else return false
    row.is_indented and listing.layout.is_symbol(word) and not word.chars.has(illegible)
  })

  if suspects.is_empty() { return none }

  words = listing.words()
  entries = Set.of(rows.filter_map(row => if row.is_indented { none } else { row.words[0].text }))
  suspects.first_where(row => words.has(row.words[0].text) and not entries.has(row.words[0].text))
}

// Refuses a [lost] line that the typed entries contradict.
fn check_lost(page: LostSymbols, entries: [Entry], layout: Layout) {
  claim fails == is_contradicted(page, entries, layout)

  // A right range has no entry inside it, and two slips can put only two there.
  claim if entries.count(entry => page.is_around(entry.symbol, layout)) <= 2
      and not has_entry_beyond(page, entries) {
    succeeds
  }

  if page.first.is_empty() and entries.get(page.entries_before - 1) is some(entry) {
    fail beyond_open_end(page, entry, "before")
  }

  if page.last is none and entries.get(page.entries_before) is some(entry) {
    fail beyond_open_end(page, entry, "after")
  }

  inside = lost.neighbors_inside(
    entries,
    page.entries_before,
    entry => page.is_around(entry.symbol, layout),
  ) else return
  fail unusable(
    page.row,
    "this range takes in the typed entries {inside.map(entry => entry.symbol).join(", ")}. "
      + "Give the entries just before and after the lost page",
  )
}

fn beyond_open_end(page: LostSymbols, entry: Entry, side: Str) -> Unusable {
  unusable(
    page.row,
    "this range is left open, but the entry {entry.symbol} comes {side} it, "
      + "in row {entry.place.row}. Give the entry just {side} the lost page, "
      + "or move this to where the page would be",
  )
}

fn Index.add_lost(edit self, row: Int, words: [Str], layout: Layout) {
  if words.first() != "lost" {
    fail unusable(row, "settings belong at the top of the listing")
  }

  @lost.push(
    lost.parse_symbols(words[1..], row, @entries.size, layout) else fail unusable(
      row,
      "expected a page and its range of symbols, as in [lost 9 COUNT-LOOP] or "
        + "[lost 9 END-JOB - LOOP]",
    )
  )
}

fn Index.add_mark(edit self, row: Int, above: Int?) {
  if above is none {
    fail unusable(row, "a [checked] mark has to be below a row of an entry")
  }

  edit entry = @entries.last() else panic("every printed row is an entry's")
  entry.is_checked = true
}

fn Index.add_row(edit self, row: SplitRow, layout: Layout) {
  place = row.place
  var words = row.words[..]
  if not row.is_indented {
    @entries.push(Entry { place, symbol: words[0].text, numbers: [] })
    words = words[1..]
    words = words[min(layout.skipped_index_words, words.size)..]
  }

  edit entry = @entries.last() else panic("an indented row follows an entry")
  var is_mark_waiting = false
  for at, word in words {
    text = word.text.trim_chars(definition_marks)

    // A mark that stands alone is for the number before it on its row, or else the one after it.
    if text.is_empty() {
      if at == 0 or is_mark_waiting {
        is_mark_waiting = true
      } else {
        entry.numbers[entry.numbers.size - 1].is_definition = true
      }

      continue
    }

    is_definition = text != word.text
      or is_mark_waiting
      or (layout.definitions is :first and entry.numbers.is_empty())
    is_mark_waiting = false
    column = word.column + word.text.skip(0, definition_marks)
    entry.numbers.push(Number { place, column, text, is_definition })
  }
}

fn unusable(row: Int?, message: Str) -> Unusable { Unusable { side: :index, row, message } }
