// A slow and obvious model of the spec, and programs with planted slips to try it on. It calls
// nothing of the checker's.
import random

pub data Line { number: Text, words: List<Text>, comment: Text }  // The first word is the label.
pub data Entry { symbol: Text, numbers: List<Text> }

// The lines from `lost_first` to `lost_last` are on a lost page, and aren't in `lines`.
pub data Printout { lines: List<Line>, entries: List<Entry>, lost_first: Int, lost_last: Int }

// The word at `column` of a line or an entry, where 0 is the line's number or the entry's symbol.
pub data Spot { is_index: Bool, item: Int, column: Int }

pub fn Printout.word(self, spot: Spot) -> edit Text {
  if spot.is_index {
    if spot.column == 0 { return @entries[spot.item].symbol }
    return @entries[spot.item].numbers[spot.column - 1]
  }

  if spot.column == 0 { return @lines[spot.item].number }
  @lines[spot.item].words[spot.column - 1]
}

// A faithful transcription. Its lines are numbered from 1, and every comment names a symbol.
pub fn generate(edit rng: random.Rng, symbols: [Text], size: Int, lost_size: Int) -> Printout {
  var lines = List<Line>()
  for number in 1..=size {
    var words: List<Text> = [if number % 2 == 1 { symbols.get(number / 2) else "" } else { "" }]
    for _ in 0..rng.below(3) {
      words.push(if rng.below(8) == 0 { "10" } else { symbols[rng.below(symbols.size)] })
    }

    lines.push(Line {
      number: number.zero_pad(4),
      words,
      comment: symbols[rng.below(symbols.size)],
    })
  }

  entries = symbols.sorted().map(symbol => Entry {
    symbol,
    numbers: lines.filter(line => line.words.has(symbol)).map(line => plain(line.number)),
  })

  lost_first = size / 2 + 1
  lines.remove_range(lost_first - 1, lost_first - 1 + lost_size)
  Printout { lines, entries, lost_first, lost_last: lost_first + lost_size - 1 }
}

// Any word that isn't an empty label.
pub fn Printout.random_spot(self, edit rng: random.Rng) -> Spot {
  loop {
    is_index = rng.below(2) == 0
    item = rng.below(if is_index { @entries.size } else { @lines.size })
    size = if is_index { @entries[item].numbers.size } else { @lines[item].words.size }
    spot = Spot { is_index, item, column: rng.below(size + 1) }
    if not @word(spot).is_empty() { return spot }
  }
}

// The listing's rows are 3 onward, with two more at a lost page. The index's are 2 onward.
pub fn Printout.listing_text(self) -> Text {
  var text = "[columns number 1-7 label 9-18 operation 20-22 operand 24-60]\n[page 1]\n"
  for at, line in @lines {
    if @is_after_loss(at) { text.add("[lost 2 {@lost_first}-{@lost_last}]\n[page 3]\n") }
    operand = with_quotes(line.words[1..], at)
    comment = if at % 2 == 0 { line.comment } else { "IT'S,{line.comment}" }
    text.add("{line.number.pad_end(8)}{line.words[0].pad_end(11)}ADD {operand} {comment}\n")
  }

  text
}

// An operand that uses just these words. Most lines have quotes too, lone or paired.
fn with_quotes(words: [Text], line: Int) -> Text {
  match line % 5 {
    0 => words.join(",")
    1 => words.map(word => "L'{word}").join(",")
    2 => "#'A,{words.join(",")}"
    3 => "#\"AB,{words.join(",")}"
    else => "{words.map(word => "L'{word}").join(",")},C'A B'"
  }
}

pub fn Printout.index_text(self) -> Text {
  "[page 4]\n" + @entries.map(entry => "{entry.symbol} {entry.numbers.join(" ")}\n").join("")
}

fn Printout.is_after_loss(self, at: Int) -> Bool {
  @lost_first <= @lost_last and at == @lost_first - 1
}

pub fn Printout.item_at_row(self, is_index: Bool, row: Int) -> Int {
  if is_index {
    row - 2
  } else if @lost_first <= @lost_last and row > @lost_first + 1 {
    row - 5
  } else {
    row - 3
  }
}

pub fn plain(number: Str) -> Text {
  if number.to_int() is some(n) { "{n}" } else { number }
}

pub fn Printout.is_lost(self, number: Str) -> Bool {
  number.to_int() is some(n) and @lost_first <= n <= @lost_last
}

pub fn Printout.lost_references(self) -> List<Text> {
  @entries.flat_map(entry => entry.numbers.filter(n => @is_lost(n)).map(n => "{entry.symbol} {n}"))
}

// The number tells apart two breaks in the order that have the same words.
pub fn Printout.disagreements(self) -> Set<(Text, Int)> {
  var rebuilt = Set<Text>()
  var printed = Set<Text>()
  var found = Set<(Text, Int)>()
  var numbering = List<Text>()
  for at, line in @lines {
    for word in line.words {
      if not word.is_empty() and not word[0].is_digit() {
        rebuilt.add("{word} {plain(line.number)}")
      }
    }

    if @is_after_loss(at) { numbering.append(["{@lost_first}", "", "{@lost_last}"]) }
    numbering.push(line.number)
  }

  for at in 1..numbering.size {
    (a, b) = (numbering[at - 1], numbering[at])
    if a.is_empty() or b.is_empty() { continue }
    if not (a.to_int() is some(n) and b.to_int() == n + 1) { found.add(("line_order {a} {b}", at)) }
  }

  for at, entry in @entries {
    if at > 0 and @entries[at - 1].symbol > entry.symbol {
      found.add(("symbol_order {@entries[at - 1].symbol} {entry.symbol}", at))
    }

    numbers = entry.numbers.filter(number => not @is_lost(number))
    for i, number in numbers {
      printed.add("{entry.symbol} {plain(number)}")
      if i > 0 and numbers[i - 1].to_int() is some(a) and number.to_int() is some(b) and a > b {
        found.add(("number_order {numbers[i - 1]} {number}", at))
      }
    }
  }

  for each in rebuilt.difference(printed) { found.add(("used {each}", 0)) }
  for each in printed.difference(rebuilt) { found.add(("listed {each}", 0)) }
  found
}

const confusions = "O0 0O I1 1I S5 5S B8 8B 38 83 17 71 56 65 EF FE UV PR RP CG MN NM Z2 2Z"

// The word with one slip in it, which is a lookalike as often as not.
pub fn slipped(word: Str, edit rng: random.Rng) -> Text {
  var chars = word.char_list()
  at = rng.below(chars.size)
  keys =
    (if chars[at].is_digit() { "0123456789" } else { "ABCDEFGHIJKLMNOPQRSTUVWXYZ" }).char_list()
  lookalike = confusions.words().first_where(pair => Char(pair[0]) == chars[at])
  match rng.below(8) {
    0 if chars.size > 1 => chars.remove(at)
    1 if chars.size < 7 => chars.insert(at, chars[at])
    2 if at > 0 => chars.swap(at - 1, at)
    4..=7 if lookalike is some(pair) => chars[at] = Char(pair[1])
    else => chars[at] = keys[rng.below(keys.size)]
  }

  Text.from_chars(chars)
}
