// Pages that are declared lost, as in [lost 7 120-159] in the listing, or [lost 9 COUNT-LOOP] in
// the index. Both ends of a range are included, and none means that it runs to the end.
import ./layout { Layout }
import ./paper { Place }

// `lines_before` is how many typed lines come before the page.
pub data LostLines {
  place: Place,
  first: Int,
  last: Int?,
  lines_before: Int,
  may_cut_line: Bool = false,  // The last of those may have gone on into it.
}

// `first` is empty if that end is open.
pub data LostSymbols { page: Text, row: Int, first: Text, last: Text?, entries_before: Int }

// It takes this many neighbors to contradict a range, since one or two may be mistyped themselves.
const witnesses = 3

// `words` are those that follow "lost".
pub fn parse_lines(words: [Str], row: Int, lines_before: Int) -> LostLines? {
  [page, range] = words else return none
  (first_digits, some(last_digits)) = range.cut('-') else return none
  first = try first_digits.parse_digits(10)
  last = last_digits.parse_digits(10)
  if not (last_digits.is_empty() or (last is some(end) and first <= end)) { return none }
  LostLines { place: Place { side: :listing, page, position: 0, row }, first, last, lines_before }
}

pub fn parse_symbols(words: [Str], row: Int, entries_before: Int, layout: Layout) -> LostSymbols? {
  page = try words.first()
  (first, last) = try symbol_ends(words[1..])
  if last.is_empty() {
    return LostSymbols { page, row, first, last: none, entries_before }
  }

  if layout.is_alphabetical(first, last) {
    LostSymbols { page, row, first, last, entries_before }
  } else {
    none
  }
}

// If a symbol has a hyphen of its own, only blanks can show which one divides the range.
fn symbol_ends(range: [Str]) -> (Str, Str)? {
  match range {
    [first, "-", last] => (first, last)
    [first, "-"] => (first, "")
    ["-", last] => ("", last)
    [joined] if joined.split('-').list()[..] is [first, last] => (first, last)
    else => none
  }
}

// A number with a digit that can't be made out counts if it could be one of these lines.
pub fn LostLines.has(self, number: Str) -> Bool {
  line = number.parse_digits(10) else fill_in(number, @first) else return false
  @first <= line and not (@last is some(last) and last < line)
}

// Whether the index's number is this line's, or would be with some digit for each ?.
pub fn could_be(number: Str, line_number: Str) -> Bool {
  line = line_number.parse_digits(10) else return number == line_number
  (number.parse_digits(10) else fill_in(number, line)) == line
}

// Gives each ? the lowest digit that lets the number reach `first`.
pub fn fill_in(number: Str, first: Int) -> Int? {
  var filled = "{number}"
  while filled.cut('?') is (start, some(rest)) {
    digit = try "0123456789".chars.first_where(
      each => highest_line("{start}{each}{rest}") is some(highest) and highest >= first
    )
    filled = "{start}{digit}{rest}"
  }

  filled.parse_digits(10)
}

fn highest_line(number: Str) -> Int? { number.replace("?", "9").parse_digits(10) }

pub fn LostSymbols.has(self, symbol: Str, layout: Layout) -> Bool {
  if @last is some(last) and not layout.is_alphabetical(symbol, last) { return false }
  layout.is_alphabetical(@first, symbol)
}

// Unlike `has`, this gives a ? no benefit of the doubt.
pub fn LostLines.is_around(self, number: Str) -> Bool {
  // Digits that are too many for an Int are beyond any end that can be given.
  line = number.parse_digits(10) else return @last is none and number.bytes.all(c => c.is_digit())
  @first <= line <= (@last else line)
}

// Unlike `has`, this leaves out the ends, which are the entries that survived.
pub fn LostSymbols.is_around(self, symbol: Str, layout: Layout) -> Bool {
  if @last is some(last) and layout.is_alphabetical(last, symbol) { return false }
  @first.is_empty() or not layout.is_alphabetical(symbol, @first)
}

// The nearest lines or entries on one side of a [lost] line, if they're all inside its range.
// `before` is how many come before it.
pub fn neighbors_inside<T>(typed: [T], before: Int, is_inside: fn(T) -> Bool) -> [T]? {
  claim result is none or typed.count(is_inside) >= 3

  for start in [before - witnesses, before] {
    if typed.slice(start, start + witnesses) is some(side) and side.all(is_inside) { return side }
  }

  none
}
