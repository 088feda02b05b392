// Makes up programs for the model, and puts a typist's mistakes into them.
import random { Rng }
import ./dialect { Dialect, registers }
import ./model { Printout, Row, Spot, plain }
import ./pages { page }

// These are so alike that a slip often makes another of them.
const close_symbols: List<Text> = ["A", "AB", "B", "BO", "I", "LOOP", "LOOP1", "S", "SO"]

type SlipCount = Int where 0 <= it <= 12
type UpToThree = Int where 0 <= it <= 3

// What a generated test draws.
pub data Recipe {
  seed: u64,
  dialect: Dialect,
  slips: SlipCount,
  listing_losses: UpToThree,
  index_losses: UpToThree,
  fillers: UpToThree,
  miscopied_rows: UpToThree,
}

pub fn Recipe.printout(self) -> Printout {
  var rng = random.new(@seed), symbols = close_symbols
  if @dialect.has_digit_symbols { symbols.push("1ST") }
  if @dialect.has_own_alphabet { symbols.extend(["$S", "B1"]) }

  var printout = generate(edit rng, @dialect, symbols, 20)
  pages.divide(edit printout, edit rng)
  for _ in 0..@listing_losses { pages.lose(edit printout, false, edit rng) }
  for _ in 0..@index_losses { pages.lose(edit printout, true, edit rng) }
  for _ in 0..@fillers { pages.add_filler(edit printout, edit rng) }
  expect printout.disagreements().is_empty()
  for _ in 0..@miscopied_rows { _ = miscopy_row(edit printout, edit rng) }
  for _ in 0..@slips { mistype(edit printout, edit rng) }
  printout
}

// Drops or repeats a row, and returns where it was. The checker refuses a file that has no lines or
// entries, or an indented row with no symbol above it, so a row that would leave one is repeated.
pub fn miscopy_row(edit printout: Printout, edit rng: Rng) -> Spot {
  spot = Spot { ..random_spot(printout, edit rng), column: 0 }
  edit rows = printout.rows(spot.is_index)
  row = copy rows[spot.row]
  rows.remove(spot.row)
  if rng.below(2) == 0 or not is_usable(rows, spot.is_index) {
    for _ in 0..2 { rows.insert(spot.row, row) }
  }

  spot
}

fn is_usable(rows: [Row], is_index: Bool) -> Bool {
  kinds = rows.map(row => row.kind).filter(kind => kind is :line | :entry | :continued | :lost)
  if not is_index { return kinds.has(:line) }
  kinds.has(:entry)
    and kinds.first() != :continued
    and every at in 1..kinds.size { kinds[at] is not :continued or kinds[at - 1] is not :lost }
}

// Types an entry's first row as if it were more numbers for the entry above.
pub fn indent(edit row: Row) {
  row.kind = :continued
  row.words.insert(0, "")
  row.marked = row.marked.map(column => column + 1)
}

// A slip that the columns have no room for isn't made.
fn mistype(edit printout: Printout, edit rng: Rng) {
  spot = random_spot(printout, edit rng)
  word = printout.word(spot)
  typed = if rng.below(10) == 0 { "?{word[1..]}" } else { slipped(word, edit rng) }
  if printout.with_word(spot, typed).fits() { printout.word(spot) = typed }
}

// A faithful transcription, in which every comment names a symbol.
pub fn generate(edit rng: Rng, dialect: Dialect, symbols: [Text], size: Int) -> Printout {
  lines = generate_lines(edit rng, dialect, symbols, size)
  var entries = List<Row>()
  for at, symbol in symbols.sorted_by(symbol => dialect.rank(symbol)) {
    entries.append(entry_rows(symbol, lines, dialect, at))
  }

  settings = dialect.settings().map(setting => Row { kind: :aside, words: [setting] })
  rows = lines.flat_map(line => line_rows(line, dialect, edit rng))
  Printout { dialect, listing: settings + [page("1")] + rows, index: [page("1")] + entries }
}

// Each row gets one or two of the operand's words. A comment may go on too, and name a symbol.
fn line_rows(line: Row, dialect: Dialect, edit rng: Rng) -> List<Row> {
  if not dialect.has_continued_lines { return [line] }

  var parts = line.words[2..].chunks(rng.between(1, 2)).map(part => part.list())
  if parts.is_empty() { parts.push([]) }
  if line.is_commentary(dialect) and rng.below(2) == 0 { parts.push([line.comment]) }

  var rows: List<Row> = [Row { ..line, words: line.words[..2].list() + parts[0] }]
  for part in parts[1..] {
    rows.push(Row { ..line, kind: :continued, words: ["", ""] + part, style: rng.below(30) })
  }

  rows
}

fn generate_lines(edit rng: Rng, dialect: Dialect, symbols: [Text], size: Int) -> List<Row> {
  var others: List<Text> = ["10"]
  if not dialect.has_digit_symbols { others.push("0FF") }
  if dialect.has_registers { others.extend(registers) }

  var lines = List<Row>(), number = if dialect.is_narrow { 9790 } else { 0 }
  for at in 0..size {
    number += match dialect.step {
      :one => 1
      :ten => 10
      :uneven => rng.between(1, 9)
    }

    label = if at % 2 == 0 { symbols.get(at / 2) else "" } else { "" }
    var words: List<Text> = [number.zero_pad(4), label]
    for _ in 0..rng.below(if dialect.has_continued_lines { 5 } else { 3 }) {
      is_symbol = rng.below(8) > 0
      words.push(
        if is_symbol { symbols[rng.below(symbols.size)] } else { others[at % others.size] }
      )
    }

    lines.push(Row { kind: :line, words, comment: symbols[rng.below(symbols.size)], style: at })
  }

  lines
}

fn entry_rows(symbol: Text, lines: [Row], dialect: Dialect, style: Int) -> List<Row> {
  definition = lines.first_where(line => line.words[1] == symbol)?.words[0]
  uses = lines.filter(line => line.words[2..].has(symbol)).map(line => line.words[0])
  defined = if definition is some(number) { [number].list() } else { List<Text>() }
  numbers = match dialect.definitions {
    :in_order | :marked_in_order => Set.of(defined + uses).keys().sorted()
    :marked_ahead | :first => defined + uses
    :unlisted => uses
  }

  var rows: List<Row> = [Row { kind: :entry, words: [symbol], style }]
  var is_mark_due = dialect.definitions is :marked_in_order | :marked_ahead
  for at, number in numbers {
    if dialect.has_short_rows and at > 0 and at % 2 == 0 {
      rows.push(Row { kind: :continued, words: [""], style })
    }

    edit row = rows[rows.size - 1]
    row.words.push(if dialect.has_padded_entries { number } else { plain(number) })
    if is_mark_due and number == definition {
      row.marked = row.words.size - 1
      is_mark_due = false
    }
  }

  rows
}

// Any word of a line or an entry, but not an empty one.
pub fn random_spot(printout: Printout, edit rng: Rng) -> Spot {
  loop {
    is_index = rng.below(2) == 0
    rows = printout.spots(is_index, [:line, :entry, :continued])
    row = rows[rng.below(rows.size)].row
    spot = Spot { is_index, row, column: rng.below(printout.rows(is_index)[row].words.size) }
    if not printout.word(spot).is_empty() { return spot }
  }
}

const confusions = "O0 0O I1 1I S5 5S B8 8B 38 83 17 71 56 65 EF FE UV PR RP CG MN NM Z2 2Z"

// The word with one slip in it, which is a lookalike as often as not.
pub fn slipped(word: Str, edit rng: Rng) -> Text {
  var chars = word.char_list()
  at = rng.below(chars.size)
  keys =
    (if chars[at].is_digit() { "0123456789" } else { "ABCDEFGHIJKLMNOPQRSTUVWXYZ" }).char_list()
  lookalike = confusions.words().first_where(pair => Char(pair[0]) == chars[at])
  match rng.below(8) {
    0 if chars.size > 1 => chars.remove(at)
    1 if chars.size < 7 => chars.insert(at, chars[at])
    2 if at > 0 => chars.swap(at - 1, at)
    4..=7 if lookalike is some(pair) => chars[at] = Char(pair[1])
    else => chars[at] = keys[rng.below(keys.size)]
  }

  Text.from_chars(chars)
}
