// Both files as one list of typed words, with a link between each two that say something together.
// A reading changes only how words are spelled, so the links stay as they are.
import ./index { Index }
import ./layout { Layout }
import ./listing { Listing }
import ./paper { Place }

// Positions in a Transcription's lists.
pub type WordId = Size
pub type LinkId = Size

pub type Role = label | operand | line_number | entry_symbol | entry_number

pub data Word {
  text: Text,
  role: Role,
  place: Place,
  head: WordId,       // The number of the word's line, or the symbol of its entry.
  room: Int? = none,  // The longest spelling that fits its columns.
}

// The first two join a symbol to a line number. The others join a word to the next of its kind.
pub type LinkKind = used | listed | line_order | symbol_order | number_order

pub data Link { kind: LinkKind, first: WordId, second: WordId }

pub data Transcription { layout: Layout, words: List<Word> = [], links: List<Link> = [] }

pub fn Transcription.new(listing: Listing, index: Index) -> Transcription {
  var typed = Transcription { layout: listing.layout }
  typed.add_listing(listing)
  typed.add_index(index)
  typed
}

fn Transcription.add_listing(edit self, listing: Listing) {
  var previous: WordId? = none
  for line in listing.lines {
    head = @add_head(line.number, :line_number, line.place)
    @chain(:line_order, edit previous, head)
    for word in line.words {
      if word.is_label and @layout.definitions is :unlisted { continue }
      role: Role = if word.is_label { :label } else { :operand }
      id = @add(Word { text: word.text, role, place: line.place, head, room: word.room })
      @links.push(Link { kind: :used, first: id, second: head })
    }
  }
}

fn Transcription.add_index(edit self, index: Index) {
  var previous: WordId? = none
  for entry in index.entries {
    head = @add_head(entry.symbol, :entry_symbol, entry.place)
    @chain(:symbol_order, edit previous, head)
    var previous_number: WordId? = none
    for number in entry.numbers {
      id = @add(Word { text: number.text, role: :entry_number, place: number.place, head })
      @links.push(Link { kind: :listed, first: head, second: id })
      if not number.is_definition { @chain(:number_order, edit previous_number, id) }
    }
  }
}

fn Transcription.add(edit self, take word: Word) -> WordId {
  @words.push(word)
  @words.size - 1
}

fn Transcription.add_head(edit self, text: Str, role: Role, place: Place) -> WordId {
  @add(Word { text, role, place, head: @words.size })
}

fn Transcription.chain(edit self, kind: LinkKind, edit previous: WordId?, next: WordId) {
  if previous is some(first) { @links.push(Link { kind, first, second: next }) }
  previous = next
}
