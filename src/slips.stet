// How one spelling could have been typed for another, and how surprising that would be.
import ./layout { illegible }

// Characters that are easily taken for each other in faded capitals from a line printer.
const lookalike_groups: List<Text> =
  "0OQDØ 1IL 2Z 4A 5S 6G 8B 08 17 38 56 68 89 7T BR CG CO EF FP HMN IJ IT KX PR UV VY XY".words()
    .map(group => "{group}")

pub type Slip =
  | lookalikes(List<(Char, Char)>)  // Each pair is what was typed, and what it's read as.
  | unread  // The only differences are characters that were marked illegible.
  | swapped
  | wrong_char
  | extra_char
  | missing_char
  | unlike

// Lower is likelier. For scale, each disagreement that a reading mends is worth 4.
pub fn Slip.cost(self) -> Int {
  match self {
    :unread => 0
    :lookalikes(pairs) => pairs.size
    :swapped => 3
    :wrong_char | :extra_char | :missing_char => 4
    :unlike => 7
  }
}

const max_lookalikes = 3

pub fn between(typed_text: Str, reading_text: Str) -> Slip {
  typed = typed_text.char_list()
  reading = reading_text.char_list()
  if has_one_more(typed, reading) { return :extra_char }
  if has_one_more(reading, typed) { return :missing_char }
  if typed.size != reading.size { return :unlike }

  var differences = List<Int>()
  for at, c in typed {
    if c != reading[at] and c != illegible { differences.push(at) }
  }

  // Confusing the same two characters again is a habit, and not another slip.
  pairs = Set.of(differences.map(at => (typed[at], reading[at]))).keys()
  if pairs.is_empty() { return :unread }
  if pairs.size <= max_lookalikes and pairs.all(((a, b)) => look_alike(a, b)) {
    return :lookalikes(pairs)
  }

  match differences[..] {
    [_] => :wrong_char
    [a, b] if b == a + 1 and typed[a] == reading[b] and typed[b] == reading[a] => :swapped
    else => :unlike
  }
}

fn has_one_more(longer: [Char], shorter: [Char]) -> Bool {
  same = longer.common_prefix(shorter).size
  longer.size == shorter.size + 1 and longer[same + 1..] == shorter[same..]
}

fn look_alike(typed: Char, other: Char) -> Bool {
  a = typed.upper_ascii()
  b = other.upper_ascii()
  a == b or lookalike_groups.any(group => group.chars.has(a) and group.chars.has(b))
}

// Reads each letter as the digit that it looks like, if they all look like one.
pub fn as_digits(word: Str) -> Text? {
  var digits = ""
  for c in word.chars {
    digits.push_char(
      if c.is_digit() { c } else { try "0123456789".chars.first_where(d => look_alike(c, d)) }
    )
  }

  digits
}

// Programmers seldom put a digit before a letter or mix cases, but a misread character often does.
pub fn looks_odd(symbol: Str) -> Bool {
  has_inner_digit = symbol.bytes.find_where(b => b.is_digit()) is some(at)
    and symbol.bytes[at..].any(b => b.is_letter())
  has_inner_digit or (symbol != symbol.upper_ascii() and symbol != symbol.lower_ascii())
}
