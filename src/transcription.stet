// Both files as one list of typed words, with a link between each two that say something together.
// A reading changes only how words are spelled, so the links stay as they are.
import ./facts
import ./index { Index, Number }
import ./layout { Layout }
import ./listing { Line, Listing }
import ./lost { LostLines }
import ./paper { Place, Side }

// Positions in a Transcription's lists.
pub type WordId = Size
pub type LinkId = Size

// A lost_end is the first or the last line number that a lost page is declared to have.
pub type Role = label | operand | line_number | lost_end | entry_symbol | entry_number

pub data Word {
  text: Text,
  role: Role,
  place: Place,
  head: WordId,       // The number of the word's line, or the symbol of its entry.
  room: Int? = none,  // The longest spelling that fits its columns.
}

// The first two join a symbol to a line number. The others join a word to the next of its kind.
pub type LinkKind = used | listed | line_order | symbol_order | number_order

pub data Link { kind: LinkKind, first: WordId, second: WordId }

// A reference that can't be checked, because `page` of the file on `side` is lost.
pub data SetAside { side: Side, page: Text, symbol: Text, number: Text }

// What's set aside doesn't become a word, so nothing can blame it or suggest a reading for it.
pub data Transcription {
  layout: Layout,
  lost_lines: List<LostLines>,
  unnumbered_rows: Int,
  words: List<Word> = [],
  links: List<Link> = [],
  set_aside: List<SetAside> = [],
}

spec fn is_lost(number: Str, pages: [LostLines]) -> Bool {
  line = number.parse_digits(10) else return false
  any page in pages { page.first <= line <= (page.last else line) }
}

spec fn has_no_lost_reference(words: [Word], pages: [LostLines]) -> Bool {
  every word in words {
    not (word.role is :entry_number and is_lost(word.text, pages))
  }
}

spec fn is_set_aside(symbol: Str, number: Str, set_aside: [SetAside]) -> Bool {
  any each in set_aside {
    each.side is :listing and each.symbol == symbol and each.number == number
  }
}

spec fn sets_aside_lost(
  symbol: Str,
  numbers: [Number],
  pages: [LostLines],
  set_aside: [SetAside],
) -> Bool {
  every number in numbers {
    if is_lost(number.text, pages) { is_set_aside(symbol, number.text, set_aside) }
  }
}

pub fn Transcription.new(listing: Listing, index: Index) -> Transcription {
  // Each reference into a lost page of the listing is set aside, and isn't among the words.
  claim every entry in index.entries {
    sets_aside_lost(entry.symbol, entry.numbers, listing.lost, result.set_aside)
  }

  claim has_no_lost_reference(result.words, listing.lost)

  var typed = Transcription {
    layout: listing.layout,
    lost_lines: listing.lost,
    unnumbered_rows: listing.unnumbered_rows,
  }

  typed.add_listing(listing.lines, index)
  typed.add_index(index)
  typed
}

fn Transcription.add_listing(edit self, lines: [Line], index: Index) {
  // A reference that's set aside can't bear a use out.
  listed = Set.of(index.entries.flat_map(entry => {
    entry.numbers
      .filter(number => @lost_page_of(number.text) is none)
      .map(number => facts.reference(entry.symbol, number.text))
  }))

  number_width = @layout.fields.map(fields => fields.number.end - fields.number.start)
  var previous: WordId? = none
  for at, line in lines {
    @add_lost_ends(at, edit previous)
    head = @add_head(line.number, :line_number, line.place, number_width)
    @chain(:line_order, edit previous, head)
    for word in line.words {
      if word.is_label and @layout.definitions is :unlisted { continue }

      // An entry at either end of a lost range may have survived in part.
      if @layout.is_symbol(word.text)
          and index.lost.first_where(page => page.has(word.text, @layout)) is some(lost)
          and not listed.has(facts.reference(word.text, line.number)) {
        @set_aside.push(SetAside {
          side: :index,
          page: lost.page,
          symbol: word.text,
          number: line.number,
        })

        continue
      }

      role: Role = if word.is_label { :label } else { :operand }
      id = @add(Word { text: word.text, role, place: line.place, head, room: word.room })
      @links.push(Link { kind: :used, first: id, second: head })
    }
  }

  @add_lost_ends(lines.size, edit previous)
}

// The numbering has to run up to a lost page, and go on from it.
fn Transcription.add_lost_ends(edit self, lines_before: Int, edit previous: WordId?) {
  for lost in @lost_lines.filter(page => page.lines_before == lines_before) {
    @chain(:line_order, edit previous, @add_head("{lost.first}", :lost_end, lost.place))
    previous = none
    if lost.last is some(last) { previous = @add_head("{last}", :lost_end, lost.place) }
  }
}

fn Transcription.add_index(edit self, index: Index) {
  var previous: WordId? = none
  for entry in index.entries {
    head = @add_head(entry.symbol, :entry_symbol, entry.place)
    @chain(:symbol_order, edit previous, head)
    var previous_number: WordId? = none
    for number in entry.numbers {
      if @lost_page_of(number.text) is some(page) {
        @set_aside.push(SetAside {
          side: :listing,
          page,
          symbol: entry.symbol,
          number: number.text,
        })

        continue
      }

      id = @add(Word { text: number.text, role: :entry_number, place: number.place, head })
      @links.push(Link { kind: :listed, first: head, second: id })
      if not number.is_definition { @chain(:number_order, edit previous_number, id) }
    }
  }
}

pub fn Transcription.lost_page_of(self, number: Str) -> Text? {
  claim (result is not none) == is_lost(number, @lost_lines)

  @lost_lines.first_where(page => page.has(number))?.place.page
}

fn Transcription.add(edit self, take word: Word) -> WordId {
  @words.push(word)
  @words.size - 1
}

fn Transcription.add_head(
  edit self,
  text: Str,
  role: Role,
  place: Place,
  room: Int? = none,
) -> WordId {
  @add(Word { text, role, place, head: @words.size, room })
}

fn Transcription.chain(edit self, kind: LinkKind, edit previous: WordId?, next: WordId) {
  if previous is some(first) { @links.push(Link { kind, first, second: next }) }
  previous = next
}

pub fn Transcription.words_with(self, role: Role) -> List<WordId> {
  var found = List<WordId>()
  for id, word in @words {
    if word.role == role { found.push(id) }
  }

  found
}
