// A cut line is one that may have gone on into a lost page. A reference to it is set aside if its
// typed rows lack the symbol.
import ./facts { Reference }
import ./listing { Listing }
import ./lost { LostLines }
import ./paper { Place }

// `place` is its first row, and `symbols` are those that its typed rows use.
pub data CutLine { place: Place, number: Text, symbols: Set<Text>, lost_page: Text }

pub type Cuts {
  pub readonly lines: List<CutLine> = [],  // In the listing's order.
  positions_by_number: Map<Text, List<Size>> = Map(),
  listing_uses: Set<Reference> = Set(),  // Of every line, since several may share a number.
}

// Whether this could be a reference to the line that the page may have cut, whose rows lack it.
pub spec fn is_in_rest(symbol: Str, number: Str, page: LostLines, listing: Listing) -> Bool {
  line = listing.lines.get(page.lines_before - 1) else return false
  page.may_cut_line
    and lost.could_be(number, line.number)
    and not line.has_use_of(symbol, listing.layout)
}

// Whether each is the line above a lost page that may have cut it, and has all of its symbols.
pub spec fn are_from(lines: [CutLine], listing: Listing) -> Bool {
  every cut in lines {
    any page in listing.lost { is_above(cut, page, listing) }
  }
}

spec fn is_above(cut: CutLine, page: LostLines, listing: Listing) -> Bool {
  line = listing.lines.get(page.lines_before - 1) else return false
  page.may_cut_line
    and cut.lost_page == page.place.page
    and cut.number == line.number
    and every symbol: Text {
      if line.has_use_of(symbol, listing.layout) { cut.symbols.has(symbol) }
    }
}

pub fn Cuts.new(listing: Listing) -> Cuts {
  claim are_from(result.lines, listing)

  var cuts = Cuts {}
  for page in listing.lost {
    if not page.may_cut_line { continue }
    line = listing.lines[page.lines_before - 1]
    cuts.positions_by_number.get_or_insert(facts.line_of(line.number), []).push(cuts.lines.size)
    cuts.lines.push(CutLine {
      place: line.place(),
      number: line.number,
      symbols: Set.of(line.symbols_used(listing.layout)),
      lost_page: page.place.page,
    })
  }

  if cuts.lines.is_empty() { return cuts }

  for line in listing.lines {
    for symbol in line.symbols_used(listing.layout) {
      cuts.listing_uses.put(facts.reference(symbol, line.number))
    }
  }

  cuts
}

// The first cut line whose lost rows may have had this reference, unless a typed line bears it out.
pub fn Cuts.line_lacking(self, symbol: Str, number: Str) -> read CutLine? {
  claim if result is some(line) {
    @lines.has(line) and lost.could_be(number, line.number) and not line.symbols.has(symbol)
  }

  if @lines.is_empty() or @listing_uses.has(facts.reference(symbol, number)) { return none }
  if number.has('?') {
    return @lines.first_where(line => line.lacks(symbol, number))
  }

  positions = try @positions_by_number.get(facts.line_of(number))
  @lines[try positions.first_where(at => @lines[at].lacks(symbol, number))]
}

fn CutLine.lacks(self, symbol: Str, number: Str) -> Bool {
  lost.could_be(number, @number) and not @symbols.has(symbol)
}

// Whether a cut line begins in this row.
pub fn Cuts.has_line_at(self, place: Place) -> Bool {
  @lines.get(@lines.partition_point(line => line.place.row < place.row))?.place == place
}

pub fn Cuts.has_number(self, number: Str) -> Bool {
  @positions_by_number.has(facts.line_of(number))
}
