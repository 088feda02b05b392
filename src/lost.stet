// Pages that are declared lost, as in [lost 7 120-159] in the listing, or [lost 9 COUNT-LOOP] in
// the index. Both ends of a range are included, and none means that it runs to the end.
import ./layout { Layout }
import ./paper { Place }

// `lines_before` is how many typed lines come before the page.
pub data LostLines { place: Place, first: Int, last: Int?, lines_before: Int }

pub data LostSymbols { page: Text, first: Text, last: Text? }

// `words` are those that follow "lost".
pub fn parse_lines(words: [Str], row: Int, lines_before: Int) -> LostLines? {
  [page, range] = words else return none
  (first_digits, some(last_digits)) = range.cut('-') else return none
  first = try first_digits.parse_digits(10)
  last = last_digits.parse_digits(10)
  if not (last_digits.is_empty() or (last is some(end) and first <= end)) { return none }
  LostLines { place: Place { side: :listing, page, position: 0, row }, first, last, lines_before }
}

pub fn parse_symbols(words: [Str], layout: Layout) -> LostSymbols? {
  page = try words.first()
  (first, last) = try symbol_ends(words[1..])
  if last.is_empty() { return LostSymbols { page, first, last: none } }
  if layout.is_alphabetical(first, last) { LostSymbols { page, first, last } } else { none }
}

// If a symbol has a hyphen of its own, only blanks can show which one divides the range.
fn symbol_ends(range: [Str]) -> (Str, Str)? {
  match range {
    [first, "-", last] => (first, last)
    [first, "-"] => (first, "")
    ["-", last] => ("", last)
    [joined] if joined.split('-').list()[..] is [first, last] => (first, last)
    else => none
  }
}

// A number with a digit that can't be made out counts if it could be one of these lines.
pub fn LostLines.has(self, number: Str) -> Bool {
  line = number.parse_digits(10) else fill_in(number, @first) else return false
  @first <= line and not (@last is some(last) and last < line)
}

// Gives each ? the lowest digit that lets the number reach `first`.
pub fn fill_in(number: Str, first: Int) -> Int? {
  var filled = "{number}"
  while filled.cut('?') is (start, some(rest)) {
    digit = try "0123456789".chars.first_where(
      each => highest_line("{start}{each}{rest}") is some(highest) and highest >= first
    )
    filled = "{start}{digit}{rest}"
  }

  filled.parse_digits(10)
}

fn highest_line(number: Str) -> Int? { number.replace("?", "9").parse_digits(10) }

pub fn LostSymbols.has(self, symbol: Str, layout: Layout) -> Bool {
  if @last is some(last) and not layout.is_alphabetical(symbol, last) { return false }
  layout.is_alphabetical(@first, symbol)
}
