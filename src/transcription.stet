// Both files as one list of typed words, with a link between each two that say something together.
// A reading changes only how words are spelled, so the links stay as they are.
import ./cuts { Cuts }
import ./facts { Reference }
import ./hazards { Hazards }
import ./index { Index, Number }
import ./layout { Layout }
import ./listing { CodeRow, Line, Listing }
import ./lost { LostLines, LostSymbols }
import ./paper { Place, Side }
import ./statement { CodeWord }

// Positions in a Transcription's lists.
pub type WordId = Size
pub type LinkId = Size

// A lost_end is the first or the last line number that a lost page is declared to have. A
// misaligned_row stands for a row that runs outside its columns, whose own words may all be set
// aside. It has no text and no links, and a line's come straight after its number.
pub type Role =
  | label
  | operand
  | line_number
  | lost_end
  | misaligned_row
  | entry_symbol
  | entry_number

pub data Word {
  text: Text,
  role: Role,
  place: Place,
  column: Int,        // Where it begins in its row, from 0 and with tabs expanded.
  head: WordId,       // The number of the word's line, or the symbol of its entry.
  room: Int? = none,  // The longest spelling that fits its columns.
}

// The first two join a symbol to a line number. The others join a word to the next of its kind.
pub type LinkKind = used | listed | line_order | symbol_order | number_order

pub data Link { kind: LinkKind, first: WordId, second: WordId }

// A reference that can't be checked, because `page` of the file on `side` is lost.
pub data SetAside { side: Side, page: Text, symbol: Text, number: Text }

// What's set aside doesn't become a word, so nothing can blame it or suggest a reading for it.
pub data Transcription {
  layout: Layout,
  lost_lines: List<LostLines>,
  lost_symbols: List<LostSymbols>,
  cuts: Cuts,
  hazards: Hazards,
  unnumbered_rows: Int,
  words: List<Word> = [],
  links: List<Link> = [],
  set_aside: List<SetAside> = [],
  unlisted_labels: List<Text> = [],  // They need no reference, but bear out a spelling.
  checked: Set<WordId> = Set(),      // The heads of the lines and entries that match the paper.
}

spec fn is_lost(number: Str, pages: [LostLines]) -> Bool {
  any page in pages {
    (number.parse_digits(10) else lost.fill_in(number, page.first)) is some(line)
      and page.first <= line <= (page.last else line)
  }
}

spec fn has_no_lost_reference(words: [Word], pages: [LostLines]) -> Bool {
  every word in words {
    not (word.role is :entry_number and is_lost(word.text, pages))
  }
}

spec fn is_set_aside(symbol: Str, number: Str, set_aside: [SetAside]) -> Bool {
  any each in set_aside {
    each.side is :listing and each.symbol == symbol and each.number == number
  }
}

spec fn sets_aside_lost(
  symbol: Str,
  numbers: [Number],
  pages: [LostLines],
  set_aside: [SetAside],
) -> Bool {
  every number in numbers {
    if is_lost(number.text, pages) { is_set_aside(symbol, number.text, set_aside) }
  }
}

// Whether the page of this name held the reference's line, or may have held the rest of it.
spec fn may_be_on(name: Str, symbol: Str, number: Str, listing: Listing) -> Bool {
  any page in listing.lost {
    page.place.page == name
      and (is_lost(number, [page]) or cuts.is_in_rest(symbol, number, page, listing))
  }
}

// Whether the page that it's listed under is a lost one that may have held it.
spec fn is_under_its_page(each: SetAside, listing: Listing, index: Index) -> Bool {
  match each.side {
    :listing => may_be_on(each.page, each.symbol, each.number, listing)
    :index => any page in index.lost {
      page.page == each.page and is_in_range(each.symbol, page, listing.layout)
    }
  }
}

spec fn is_in_range(symbol: Str, page: LostSymbols, layout: Layout) -> Bool {
  layout.is_alphabetical(page.first, symbol)
    and if page.last is some(last) { layout.is_alphabetical(symbol, last) }
}

// Whether the word is in the code of the row at its place, and that row's line has this number.
spec fn is_in_code(word: Word, number: Str, lines: [Line]) -> Bool {
  any line in lines {
    line.number == number and any row in line.rows {
      row.place == word.place and any each in row.words { each.text == word.text }
    }
  }
}

// Whether this is a use that only a lost page of the index could bear out.
spec fn needs_lost_page(symbol: Str, number: Str, listing: Listing, index: Index) -> Bool {
  listing.layout.is_symbol(symbol)
    and (any page in index.lost { is_in_range(symbol, page, listing.layout) })
    and not is_listed(facts.reference(symbol, number), index, listing.lost)
}

spec fn is_listed(reference: Reference, index: Index, pages: [LostLines]) -> Bool {
  any entry in index.entries {
    any number in entry.numbers {
      not is_lost(number.text, pages) and facts.reference(entry.symbol, number.text) == reference
    }
  }
}

spec fn is_fair_use(link: Link, words: [Word], listing: Listing, index: Index) -> Bool {
  word = words.get(link.first) else return false
  number = words.get(link.second) else return false
  is_in_code(word, number.text, listing.lines)
    and not needs_lost_page(word.text, number.text, listing, index)
}

spec fn has_only_fair_uses(links: [Link], words: [Word], listing: Listing, index: Index) -> Bool {
  every link in links {
    link.kind is not :used or is_fair_use(link, words, listing, index)
  }
}

spec fn has_only_lost(set_aside: [SetAside], listing: Listing, index: Index) -> Bool {
  every each in set_aside { is_under_its_page(each, listing, index) }
}

pub fn Transcription.new(listing: Listing, index: Index) -> Transcription {
  // Each reference into a lost page of the listing is set aside, and isn't among the words.
  claim every entry in index.entries {
    sets_aside_lost(entry.symbol, entry.numbers, listing.lost, result.set_aside)
  }

  claim has_no_lost_reference(result.words, listing.lost)

  // Nothing is set aside but what a lost page held, since that would hide mistakes.
  claim has_only_lost(result.set_aside, listing, index)

  // Each use that's compared was read from the code of the line whose number it's given, and needs
  // no lost page of the index.
  claim has_only_fair_uses(result.links, result.words, listing, index)

  cut_lines = Cuts(listing)
  var typed = Transcription {
    layout: listing.layout,
    lost_lines: listing.lost,
    lost_symbols: index.lost,
    cuts: cut_lines,
    hazards: Hazards(cut_lines, index, listing.lost),
    unnumbered_rows: listing.unnumbered_rows,
  }

  typed.add_listing(listing, index)
  typed.add_index(listing, index)
  typed
}

// What every step of building a Transcription keeps true.
spec fn Transcription.is_sound(self, listing: Listing, index: Index) -> Bool {
  @layout == listing.layout
    and @lost_lines == listing.lost
    and cuts.are_from(@cuts.lines, listing)
    and has_no_lost_reference(@words, listing.lost)
    and has_only_lost(@set_aside, listing, index)
    and has_only_fair_uses(@links, @words, listing, index)
}

fn Transcription.add_listing(edit self, listing: Listing, index: Index) {
  proved require @is_sound(listing, index)
  claim @is_sound(listing, index)

  listed = @listed_in(index)
  number_width = @layout.fields.map(fields => fields.number.end - fields.number.start)
  var previous: WordId? = none
  for at, line in listing.lines {
    invariant @is_sound(listing, index)

    @add_lost_ends(at, edit previous)
    head = @add_head(line.number, :line_number, line.place(), line.number_column, number_width)
    @chain(:line_order, edit previous, head)
    if line.is_checked { @checked.put(head) }
    for row in line.rows {
      if row.is_misaligned {
        _ = @add(Word { text: "", role: :misaligned_row, place: row.place, column: 0, head })
      }
    }

    for row in line.rows {
      for word in row.words {
        if not word.is_unlisted_label(@layout) {
          @add_use(word, row, line, head, listed, listing, index)
        } else if @layout.is_symbol(word.text) {
          @unlisted_labels.push(word.text)
        }
      }
    }
  }

  @add_lost_ends(listing.lines.size, edit previous)
}

// A reference that's set aside can't bear a use out, so it's left out here.
fn Transcription.listed_in(self, index: Index) -> Set<Reference> {
  claim every reference: Reference {
    result.has(reference) == is_listed(reference, index, @lost_lines)
  }

  var listed = Set<Reference>()
  for entry in index.entries {
    for number in entry.numbers {
      if not @is_in_lost_range(number.text) {
        listed.put(facts.reference(entry.symbol, number.text))
      }
    }
  }

  listed
}

fn Transcription.add_use(
  edit self,
  word: CodeWord,
  row: CodeRow,
  line: Line,
  head: WordId,
  listed: Set<Reference>,
  listing: Listing,
  index: Index,
) {
  proved require @is_sound(listing, index)
  proved require listing.lines.has(line), line.rows.has(row), row.words.has(word)
  proved require head < @words.size and @words[head].text == line.number
  proved require every reference: Reference {
    listed.has(reference) == is_listed(reference, index, listing.lost)
  }

  claim @is_sound(listing, index)
  claim head < @words.size and @words[head].text == line.number

  // An entry at either end of a lost range may have survived in part.
  if @layout.is_symbol(word.text)
      and index.lost.first_where(page => page.has(word.text, @layout)) is some(lost)
      and not listed.has(facts.reference(word.text, line.number)) {
    @set_aside.push(SetAside {
      side: :index,
      page: lost.page,
      symbol: word.text,
      number: line.number,
    })

    return
  }

  role: Role = if word.is_label { :label } else { :operand }
  id = @add(Word {
    text: word.text,
    role,
    place: row.place,
    column: word.column,
    head,
    room: word.room,
  })

  @links.push(Link { kind: :used, first: id, second: head })
}

// The numbering has to run up to a lost page, and go on from it.
fn Transcription.add_lost_ends(edit self, lines_before: Int, edit previous: WordId?) {
  for lost in @lost_lines.filter(page => page.lines_before == lines_before) {
    @chain(:line_order, edit previous, @add_head("{lost.first}", :lost_end, lost.place))
    previous = none
    if lost.last is some(last) { previous = @add_head("{last}", :lost_end, lost.place) }
  }
}

fn Transcription.add_index(edit self, listing: Listing, index: Index) {
  proved require @is_sound(listing, index)
  claim @is_sound(listing, index)
  claim every entry in index.entries {
    sets_aside_lost(entry.symbol, entry.numbers, listing.lost, @set_aside)
  }

  var previous: WordId? = none
  for entry in index.entries {
    head = @add_head(entry.symbol, :entry_symbol, entry.place)
    @chain(:symbol_order, edit previous, head)
    if entry.is_checked { @checked.put(head) }
    var previous_number: WordId? = none
    for number in entry.numbers {
      invariant @is_sound(listing, index)

      if @page_to_set_aside_under(entry.symbol, number.text, listing) is some(page) {
        @set_aside.push(SetAside {
          side: :listing,
          page,
          symbol: entry.symbol,
          number: number.text,
        })

        continue
      }

      id = @add(Word {
        text: number.text,
        role: :entry_number,
        place: number.place,
        column: number.column,
        head,
      })

      @links.push(Link { kind: :listed, first: head, second: id })
      if not number.is_definition { @chain(:number_order, edit previous_number, id) }
    }
  }
}

// The lost page that held this reference's line, or may have held the rest of it.
fn Transcription.page_to_set_aside_under(
  self,
  symbol: Str,
  number: Str,
  listing: Listing,
) -> Text? {
  proved require cuts.are_from(@cuts.lines, listing)
  claim if result is some(name) { may_be_on(name, symbol, number, listing) }
  claim if is_lost(number, listing.lost) {
    any page in listing.lost { result == page.place.page and is_lost(number, [page]) }
  }

  listing.lost.first_where(page => page.has(number))?.place.page
    else @cuts.line_lacking(symbol, number)?.lost_page
}

// What's set aside because a page of this file is lost.
pub fn Transcription.set_aside_for(self, side: Side) -> List<Reference> {
  @set_aside
    .filter(each => each.side == side)
    .map(each => facts.reference(each.symbol, each.number))
}

// Whether a lost page of the listing is declared to have a line with this number.
pub fn Transcription.is_in_lost_range(self, number: Str) -> Bool {
  claim result == is_lost(number, @lost_lines)

  @lost_lines.any(page => page.has(number))
}

// Whether the word's line has a misaligned row, so that what was read may be just a part of it.
pub fn Transcription.is_misaligned(self, word: WordId) -> Bool {
  @words.get(@words[word].head + 1)?.role == :misaligned_row
}

pub fn Transcription.misaligned_rows(self, line: WordId) -> List<WordId> {
  var rows = List<WordId>()
  for id in line + 1..@words.size {
    if @words[id].role is not :misaligned_row { break }
    rows.push(id)
  }

  rows
}

// Sorts words as their rows are typed, with the listing's first. An id alone wouldn't do for a
// misaligned_row.
pub fn Transcription.typing_order(self, id: WordId) -> (Bool, Int, WordId) {
  place = @words[id].place
  (place.side is :index, place.row, id)
}

// A word that stands for this one's row, if that's a row of `line`. The first has its number.
pub fn Transcription.row_in(self, line: WordId, id: WordId) -> WordId? {
  if @words[id].head != @words[line].head { return none }
  if @words[id].place == @words[line].place { line } else { id }
}

// Whether the word's line or entry is marked as matching the paper.
pub fn Transcription.is_checked(self, word: WordId) -> Bool { @checked.has(@words[word].head) }

pub spec fn Transcription.is_unchecked(self, word: WordId) -> Bool {
  word < @words.size and not @checked.has(@words[word].head)
}

// Whether these spellings fit their columns all at once. A field's words share what it has to
// spare.
pub fn Transcription.has_room_for(self, spellings: [(WordId, Text)]) -> Bool {
  by_field = spellings.group_by(((id, _)) => (@words[id].place.row, @words[id].role))
  by_field.all((_, field) => {
    first = @words[field[0].0]
    room = first.room else return true
    growth = field.sum(((id, spelling)) => spelling.char_count() - @words[id].text.char_count())
    growth <= room - first.text.char_count()
  })
}

fn Transcription.add(edit self, take word: Word) -> WordId {
  @words.push(word)
  @words.size - 1
}

fn Transcription.add_head(
  edit self,
  text: Str,
  role: Role,
  place: Place,
  column: Int = 0,
  room: Int? = none,
) -> WordId {
  @add(Word { text, role, place, column, head: @words.size, room })
}

fn Transcription.chain(edit self, kind: LinkKind, edit previous: WordId?, next: WordId) {
  if previous is some(first) { @links.push(Link { kind, first, second: next }) }
  previous = next
}

pub fn Transcription.words_with(self, role: Role) -> List<WordId> {
  var found = List<WordId>()
  for id, word in @words {
    if word.role == role { found.push(id) }
  }

  found
}
