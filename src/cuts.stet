// Lines that a lost page may have cut short. A reference to one is set aside if its typed rows lack
// the symbol, so unlike a page's range, that depends on words that a reading can change.
import ./facts { Reference }
import ./listing { Listing }
import ./lost { LostLines }
import ./paper { Place }
import ./transcription { Word }

// A line is known by its first row.
pub type Cuts {
  pub readonly pages: List<LostLines>,  // Those that may have cut a line.
  pages_by_line: Map<Text, List<LostLines>> = Map(),
  uses: Set<Reference> = Set(),  // All of the listing's.
  lines: Set<Place> = Set(),     // Those that may be cut.
}
  claim every _, pages in @pages_by_line {
    every page in pages { @pages.has(page) }
  }

// Whether this could be a reference to the line that the page may have cut, whose rows lack it.
pub spec fn is_in_rest(symbol: Str, number: Str, page: LostLines) -> Bool {
  line = page.cut_line else return false
  lost.could_be(number, line.number) and not line.symbols.has(symbol)
}

pub fn Cuts.new(listing: Listing) -> Cuts {
  claim every page in result.pages { listing.lost.has(page) }

  var cuts = Cuts { pages: listing.lost.filter(page => page.cut_line is not none) }
  if cuts.pages.is_empty() { return cuts }

  for page in listing.lost {
    line = page.cut_line else continue
    cuts.lines.put(line.place)
    cuts.pages_by_line.get_or_insert(facts.line_of(line.number), []).push(page)
  }

  for line in listing.lines {
    for symbol in line.symbols_used(listing.layout) {
      cuts.uses.put(facts.reference(symbol, line.number))
    }
  }

  cuts
}

// The lost page that may have held this reference. Another line with its number may bear it out.
pub fn Cuts.page_with(self, symbol: Str, number: Str) -> LostLines? {
  claim if result is some(page) { @pages.has(page) and is_in_rest(symbol, number, page) }

  if @pages.is_empty() or @uses.has(facts.reference(symbol, number)) { return none }
  pages = if number.has('?') { @pages } else { try @pages_by_line.get(facts.line_of(number)) }
  pages.first_where(page => page.has_rest_with(symbol, number))
}

pub fn Cuts.has_line(self, line: Word) -> Bool { @lines.has(line.place) }

pub fn Cuts.has_number(self, number: Str) -> Bool { @pages_by_line.has(facts.line_of(number)) }
