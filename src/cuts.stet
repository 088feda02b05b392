// Lines that a lost page may have cut short. A reference to one is set aside if its typed rows lack
// the symbol, so unlike a page's range, that depends on words that a reading can change.
import ./comparison { Reading }
import ./facts { Reference }
import ./index { Entry, Index }
import ./listing { Listing }
import ./lost { LostLines }
import ./paper { Place }
import ./transcription { Word }

// A line or an entry is known by its first row.
pub type Cuts {
  pub readonly pages: List<LostLines>,  // Those that may have cut a line.
  pages_by_line: Map<Text, List<LostLines>> = Map(),
  uses: Set<Reference> = Set(),     // All of the listing's.
  lines: Set<Place> = Set(),        // Those that may be cut.
  excusing: Set<Place> = Set(),     // The lines and entries that have a reference set aside.
  untidy: Set<Place> = Set(),       // Such an entry, if it's out of order or that number is faded.
  out_of_order: Set<Text> = Set(),  // Every number of each entry that's out of order.
}
  claim every _, pages in @pages_by_line {
    every page in pages { @pages.has(page) }
  }

// Whether this could be a reference to the line that the page may have cut, whose rows lack it.
pub spec fn is_in_rest(symbol: Str, number: Str, page: LostLines) -> Bool {
  line = page.cut_line else return false
  lost.could_be(number, line.number) and not line.symbols.has(symbol)
}

pub fn Cuts.new(listing: Listing, index: Index) -> Cuts {
  claim every page in result.pages { listing.lost.has(page) }

  var cuts = Cuts { pages: listing.lost.filter(page => page.cut_line is not none) }
  if cuts.pages.is_empty() { return cuts }

  for page in listing.lost {
    line = page.cut_line else continue
    cuts.lines.put(line.place)
    cuts.pages_by_line.get_or_insert(facts.line_of(line.number), []).push(page)
  }

  for line in listing.lines {
    for symbol in line.symbols_used(listing.layout) {
      cuts.uses.put(facts.reference(symbol, line.number))
    }
  }

  for entry in index.entries { cuts.add_entry(entry, listing.lost) }
  cuts
}

// The lost page that may have held this reference. Another line with its number may bear it out.
pub fn Cuts.page_with(self, symbol: Str, number: Str) -> LostLines? {
  claim if result is some(page) { @pages.has(page) and is_in_rest(symbol, number, page) }

  if @pages.is_empty() or @uses.has(facts.reference(symbol, number)) { return none }
  pages = if number.has('?') { @pages } else { try @pages_by_line.get(facts.line_of(number)) }
  pages.first_where(page => page.has_rest_with(symbol, number))
}

pub fn Cuts.has_line(self, line: Word) -> Bool { @lines.has(line.place) }

fn Cuts.add_entry(edit self, entry: Entry, lost_pages: [LostLines]) {
  ordered = entry.numbers.filter(number => not number.is_definition)
  is_in_order = ordered.filter_map(number => number.text.parse_digits(10)).is_sorted()
  if not is_in_order { @out_of_order.extend(ordered.map(number => number.text)) }

  for number in entry.numbers {
    line = @page_with(entry.symbol, number.text)?.cut_line else continue
    if lost_pages.any(page => page.has(number.text)) { continue }
    @excusing.extend([line.place, entry.place])
    if not is_in_order or number.text.parse_digits(10) is none { @untidy.put(entry.place) }
  }
}

// Whether the reading could create a disagreement that the comparison can't foresee. Once it's
// typed in, a reference may come back with nothing to bear it out. Or one may come or go between
// two numbers, and so make a new break in their order.
pub fn Cuts.may_be_upset_by(self, reading: Reading, words: [Word]) -> Bool {
  reading.any((id, _) => {
    head = words[words[id].head]
    match words[id].role {
      :entry_symbol => @untidy.has(head.place)
      :entry_number => @excusing.has(head.place) and reading.size > 1
      :line_number if @excusing.has(head.place) => true
      else => @is_in_disorder(head, reading.get(head.head) else head.text)
    }
  })
}

// Whether the line is cut or shares a cut one's number, and an entry that's out of order has it.
fn Cuts.is_in_disorder(self, line: Word, number: Str) -> Bool {
  (@has_line(line) or @pages_by_line.has(facts.line_of(number)))
    and @out_of_order.any(listed => lost.could_be(listed, number))
}
