// Makes up programs for the model, and puts a typist's mistakes into them.
import random { Rng }
import ./model { Printout, Row, Spot, plain }

// These are so alike that a slip often makes another of them.
const close_symbols: List<Text> = ["A", "AB", "B", "BO", "I", "LOOP", "LOOP1", "S", "SO"]

type SlipCount = Int where 0 <= it <= 12
type LostSize = Int where 0 <= it <= 4

// What a generated test draws.
pub data Recipe { seed: u64, slips: SlipCount, lost: LostSize }

pub fn Recipe.printout(self) -> Printout {
  var rng = random.new(@seed)
  var printout = generate(edit rng, close_symbols, 20, @lost)
  expect printout.disagreements().is_empty()
  for _ in 0..@slips {
    spot = random_spot(printout, edit rng)
    printout.word(spot) = slipped(printout.word(spot), edit rng)
  }

  printout
}

// A faithful transcription. Its lines are numbered from 1, and every comment names a symbol.
pub fn generate(edit rng: Rng, symbols: [Text], size: Int, lost_size: Int) -> Printout {
  var lines = List<Row>()
  for number in 1..=size {
    label = if number % 2 == 1 { symbols.get(number / 2) else "" } else { "" }
    var words: List<Text> = [number.zero_pad(4), label]
    for _ in 0..rng.below(3) {
      words.push(if rng.below(8) == 0 { "10" } else { symbols[rng.below(symbols.size)] })
    }

    comment = symbols[rng.below(symbols.size)]
    lines.push(Row { kind: :line, words, comment, style: number - 1 })
  }

  entries = symbols.sorted().map(symbol => {
    numbers = lines.filter(line => line.words.has(symbol)).map(line => plain(line.words[0]))
    Row { kind: :entry, words: [symbol] + numbers }
  })

  if lost_size > 0 {
    at = size / 2
    lines.remove_range(at, at + lost_size)
    lines.insert(at, Row { kind: :lost, words: ["2", "{at + 1}", "{at + lost_size}"] })
    lines.insert(at + 1, page(3))
  }

  columns = "[columns number 1-7 label 9-18 operation 20-22 operand 24-60]"
  Printout {
    listing: [Row { kind: :aside, words: [columns] }, page(1)] + lines,
    index: [page(4)] + entries,
  }
}

fn page(number: Int) -> Row { Row { kind: :page, words: ["{number}"] } }

// Any word of a line or an entry, but not an empty label.
pub fn random_spot(printout: Printout, edit rng: Rng) -> Spot {
  loop {
    is_index = rng.below(2) == 0
    rows = printout.spots(is_index, [:line, :entry])
    row = rows[rng.below(rows.size)].row
    spot = Spot { is_index, row, column: rng.below(printout.rows(is_index)[row].words.size) }
    if not printout.word(spot).is_empty() { return spot }
  }
}

const confusions = "O0 0O I1 1I S5 5S B8 8B 38 83 17 71 56 65 EF FE UV PR RP CG MN NM Z2 2Z"

// The word with one slip in it, which is a lookalike as often as not.
pub fn slipped(word: Str, edit rng: Rng) -> Text {
  var chars = word.char_list()
  at = rng.below(chars.size)
  keys =
    (if chars[at].is_digit() { "0123456789" } else { "ABCDEFGHIJKLMNOPQRSTUVWXYZ" }).char_list()
  lookalike = confusions.words().first_where(pair => Char(pair[0]) == chars[at])
  match rng.below(8) {
    0 if chars.size > 1 => chars.remove(at)
    1 if chars.size < 7 => chars.insert(at, chars[at])
    2 if at > 0 => chars.swap(at - 1, at)
    4..=7 if lookalike is some(pair) => chars[at] = Char(pair[1])
    else => chars[at] = keys[rng.below(keys.size)]
  }

  Text.from_chars(chars)
}
