// What a link says, given how its two words are spelled.
import ./layout { Layout }
import ./transcription { Link, WordId }

// `line` has no leading zeros, or is as it was typed if it isn't a number.
pub data Reference { symbol: Text, line: Text }

pub type Fact =
  | used(Reference)    // The listing has this symbol on this line.
  | listed(Reference)  // The index says that it does.
  | out_of_order(after: WordId, first: Text, second: Text)

// Returns none for a constant, and for two words that are in order.
pub fn fact_of(link: Link, first: Str, second: Str, layout: Layout) -> Fact? {
  is_in_order = match link.kind {
    :used if not layout.is_symbol(first) => return none
    :used => return :used(reference(first, second))
    :listed => return :listed(reference(first, second))
    :line_order => is_next_line(first, second, layout.step)
    :symbol_order => layout.is_alphabetical(first, second)
    :number_order => is_ascending(first, second)
  }

  if is_in_order { none } else { :out_of_order(link.first, first, second) }
}

// The fact from the other file that would bear this one out.
pub fn Fact.counterpart(self) -> Fact? {
  match self {
    :used(reference) => :listed(reference)
    :listed(reference) => :used(reference)
    :out_of_order(_, _, _) => none
  }
}

pub fn reference(symbol: Str, number: Str) -> Reference {
  Reference { symbol, line: line_of(number) }
}

pub fn line_of(number: Str) -> Text {
  if number.parse_digits(10) is some(n) { "{n}" } else { number }
}

fn is_next_line(first: Str, second: Str, step: Int?) -> Bool {
  earlier = first.parse_digits(10) else return false
  later = second.parse_digits(10) else return false
  if step is some(size) { later - earlier == size } else { earlier < later }
}

// A word that isn't a number has no order, and it disagrees with the listing anyway.
fn is_ascending(first: Str, second: Str) -> Bool {
  earlier = first.parse_digits(10) else return true
  later = second.parse_digits(10) else return true
  earlier <= later
}
