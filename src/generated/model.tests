// A slow and obvious model of the spec. It calls nothing of the checker's.
import ./dialect { Dialect }

// The comments say what a row of each kind has in `words`.
pub type Kind =
  | aside       // A setting, a note or nothing, as one word.
  | mark        // A [checked] line, as one word.
  | page        // Its name.
  | lost        // The page's name, and the two ends of its range, where "" is open.
  | line        // Its number, its label or "", and the words of its operand.
  | unnumbered  // The same, with "" for a number.
  | entry       // Its symbol, and then its numbers.
  | continued   // "", and then more numbers of the entry above. In the listing, as `unnumbered`.

// `style` chooses among ways to type the row, and `marked` is the word with a definition's mark.
pub data Row {
  kind: Kind,
  words: List<Text>,
  comment: Text = "",
  style: Int = 0,
  marked: Int? = none,
}

pub fn Row.is_comment_line(self) -> Bool {
  @words[1..].all(word => word.is_empty()) and @style % 7 < 6
}

// Whether this line has a comment in place of an operand.
pub fn Row.is_commentary(self, dialect: Dialect) -> Bool {
  @is_comment_line() or (dialect.has_prose and @words[2..].is_empty())
}

// This word of an entry, with a definition's mark if one is typed against it.
fn Row.with_mark(self, column: Int) -> Text {
  word = @words[column]
  if @marked != column { return word }
  match @style % 3 {
    0 => "{word}*"
    1 => "#{word}"
    else => word
  }
}

// The rows of the two files.
pub data Printout { dialect: Dialect, listing: List<Row>, index: List<Row> }

// A word of a row. Both count from 0.
pub data Spot { is_index: Bool, row: Int, column: Int = 0 }

pub fn Printout.rows(self, is_index: Bool) -> edit List<Row> {
  if is_index { @index } else { @listing }
}

pub fn Printout.word(self, spot: Spot) -> edit Text {
  @rows(spot.is_index)[spot.row].words[spot.column]
}

pub fn Printout.with_word(self, spot: Spot, spelling: Str) -> Printout {
  var changed = self
  changed.word(spot) = spelling
  changed
}

// The number of the word's line, or the symbol of its entry.
pub fn Printout.head_of(self, spot: Spot) -> Text { @word(@head_at(spot)) }

pub fn Printout.head_at(self, spot: Spot) -> Spot {
  var row = spot.row
  while @rows(spot.is_index)[row].kind is not (:line | :entry | :lost) { row -= 1 }
  Spot { is_index: spot.is_index, row }
}

// Whether a numbered line could go on in this row of the listing.
fn Printout.continues_line(self, row: Int) -> Bool {
  above = @listing[..row].last_where(each => each.kind is not (:aside | :mark | :page | :continued))
  @dialect.has_continued_lines and above?.kind == :line
}

// Where each row of these kinds begins. One that continues nothing counts as unnumbered.
pub fn Printout.spots(self, is_index: Bool, kinds: [Kind]) -> List<Spot> {
  var spots = List<Spot>()
  for row, each in @rows(is_index) {
    is_passed_over = each.kind is :continued and not is_index and not @continues_line(row)
    if kinds.has(if is_passed_over { :unnumbered } else { each.kind }) {
      spots.push(Spot { is_index, row })
    }
  }

  spots
}

pub fn plain(number: Str) -> Text {
  if number.to_int() is some(n) { "{n}" } else { number }
}

// Each line that this could be, with any digit for each that can't be made out.
fn possible_lines(number: Str) -> List<Int> {
  (start, some(rest)) = number.cut('?') else return [number].filter_map(each => each.to_int())
  "0123456789".char_list().flat_map(digit => possible_lines("{start}{digit}{rest}"))
}

// The first lost page of the listing that may have held this line.
pub fn Printout.lost_page_of(self, number: Str) -> Text? {
  lines = possible_lines(number)
  for row in @listing.filter(row => row.kind is :lost) {
    first = try row.words[1].to_int()
    if lines.any(line => first <= line <= (row.words[2].to_int() else line)) { return row.words[0] }
  }

  none
}

// The line that may have gone on into the page of this [lost] line.
fn Printout.line_cut_by(self, lost: Spot) -> Spot? {
  if @continues_line(lost.row) { @head_at(Spot { ..lost, row: lost.row - 1 }) } else { none }
}

// The lost page of the listing that may have borne this reference out. `uses` are the listing's.
fn Printout.lost_page_for(self, listed: Reference, uses: [Reference]) -> Text? {
  if @lost_page_of(listed.number) is some(page) { return page }
  if uses.any(used => used.name() == listed.name()) { return none }
  for lost in @spots(false, [:lost]) {
    line = @line_cut_by(lost) else continue
    is_to_line = listed.number == @word(line)
      or (@word(line).to_int() is some(n) and possible_lines(listed.number).has(n))
    if is_to_line
        and not uses.any(used => used.number_at == line and used.symbol == listed.symbol) {
      return @word(lost)
    }
  }

  none
}

// The index's references that only a lost page of the listing could bear out.
pub fn Printout.lost_in_index(self) -> List<Reference> {
  uses = @in_listing()
  @in_index().filter(each => @lost_page_for(each, uses) is not none)
}

// The lost page of the index that held this symbol's entry.
fn Printout.lost_page_with(self, symbol: Str) -> Text? {
  rank = @dialect.rank(symbol)
  for row in @index.filter(row => row.kind is :lost) {
    is_before_end = row.words[2].is_empty() or rank <= @dialect.rank(row.words[2])
    if @dialect.rank(row.words[1]) <= rank and is_before_end { return row.words[0] }
  }

  none
}

// A [lost] line, and all the lines or entries that contradict it.
pub data Contradiction { lost: Spot, typing: List<Spot> }

// The listing's first, or else the index's.
pub fn Printout.contradiction(self) -> Contradiction? {
  (@spots(false, [:lost]) + @spots(true, [:lost]))
    .map(lost => Contradiction { lost, typing: @typing_against(lost) })
    .first_where(each => not each.typing.is_empty())
}

fn Printout.typing_against(self, lost: Spot) -> List<Spot> {
  typed = @spots(lost.is_index, [:line, :entry])
  above = typed.filter(spot => spot.row < lost.row).reversed()
  below = typed.filter(spot => spot.row > lost.row)
  var found = List<Spot>()
  for (column, side) in [(1, above), (2, below)] {
    if @word(Spot { ..lost, column }).is_empty() { found.extend(side) }
    if side.size >= 3 and side[..3].all(spot => @is_inside(@word(spot), lost)) {
      found.extend(side[..3])
    }
  }

  found
}

// The first word of the first indented row that has to be an entry, since that word is a symbol of
// the listing with no ? and no entry.
pub fn Printout.indented_symbol(self) -> Spot? {
  symbols = @in_listing().map(each => each.symbol) + @labels()
  entries = @spots(true, [:entry]).map(spot => @word(spot))
  @spots(true, [:continued]).map(row => Spot { ..row, column: 1 }).first_where(spot => {
    word = @index[spot.row].with_mark(1)
    symbols.has(word) and not word.has('?') and not entries.has(word)
  })
}

fn Printout.labels(self) -> List<Text> {
  @spots(false, [:line])
    .map(line => @word(Spot { ..line, column: 1 }))
    .filter(word => @dialect.is_symbol(word))
}

// The listing's faults are named ahead of the index's.
pub fn Printout.is_listing_refused(self) -> Bool { @contradiction()?.lost.is_index == false }

pub fn Printout.is_refused(self) -> Bool {
  @indented_symbol() is not none or @contradiction() is not none
}

// Whether this line number or symbol is inside the range of that [lost] line.
pub fn Printout.is_inside(self, word: Str, lost: Spot) -> Bool {
  [_, first, last] = @rows(lost.is_index)[lost.row].words[..] else panic("this isn't a [lost] line")
  if lost.is_index {
    rank = @dialect.rank(word)
    return (first.is_empty() or @dialect.rank(first) < rank)
      and (last.is_empty() or rank < @dialect.rank(last))
  }

  line = word.to_int() else return false
  first.to_int() is some(start) and start <= line <= (last.to_int() else line)
}

// A symbol and a line number that one of the files puts together.
pub data Reference { symbol: Text, number: Text, symbol_at: Spot, number_at: Spot }

fn Reference.name(self) -> Text { "{@symbol} {plain(@number)}" }

fn Printout.reference(self, symbol_at: Spot, number_at: Spot) -> Reference {
  Reference { symbol: @word(symbol_at), number: @word(number_at), symbol_at, number_at }
}

pub fn Printout.in_listing(self) -> List<Reference> {
  var found = List<Reference>()
  for row in @spots(false, [:line, :continued]) {
    line = @head_at(row)
    if row != line and @listing[line.row].is_commentary(@dialect) { continue }
    for column, word in @listing[row.row].words {
      first_listed = if @dialect.definitions is :unlisted { 2 } else { 1 }
      if column >= first_listed and @dialect.is_symbol(word) {
        found.push(@reference(Spot { ..row, column }, line))
      }
    }
  }

  found
}

pub fn Printout.in_index(self) -> List<Reference> {
  var found = List<Reference>()
  for row in @spots(true, [:entry, :continued]) {
    for column in 1..@index[row.row].words.size {
      found.push(@reference(@head_at(row), Spot { ..row, column }))
    }
  }

  found
}

fn Printout.checked_in_index(self) -> List<Reference> {
  uses = @in_listing()
  @in_index().filter(each => @lost_page_for(each, uses) is none)
}

// A reference that can't be checked, and the lost page that would have borne it out.
pub data Unchecked { file: Text, page: Text, symbol: Text, number: Text }

pub fn Printout.lost_references(self) -> List<Unchecked> {
  used = @in_listing()
  uses = unmatched(used, @checked_in_index()).filter_map(each => Unchecked {
    file: "index",
    page: try @lost_page_with(each.symbol),
    symbol: each.symbol,
    number: each.number,
  })

  uses + @in_index().filter_map(each => Unchecked {
    file: "listing",
    page: try @lost_page_for(each, used),
    symbol: each.symbol,
    number: each.number,
  })
}

// There's one for each pair of words that's at fault, so a name may come up twice.
pub data Disagreement { name: Text, first: Spot, second: Spot, is_break: Bool = false }

pub fn Disagreement.is_on(self, row: Spot) -> Bool {
  Spot { ..@first, column: 0 } == row or Spot { ..@second, column: 0 } == row
}

// What has to stay the same for this not to be a new disagreement.
pub fn Disagreement.identity(self) -> (Text, Spot?) {
  (@name, if @is_break { @first } else { none })
}

pub fn Printout.disagreements(self) -> List<Disagreement> {
  used = @in_listing()
  listed = @checked_in_index()
  unlisted = unmatched(used, listed).filter(each => @lost_page_with(each.symbol) is none)
  unlisted.map(each => each.disagreement("used"))
    + unmatched(listed, used).map(each => each.disagreement("listed"))
    + @line_breaks()
    + @symbol_breaks()
    + @number_breaks()
}

// Whether each line's number and label can be typed in their columns.
pub fn Printout.fits(self) -> Bool {
  @listing.filter(row => row.kind is :line).all(line => {
    line.words[0].size <= @dialect.number_width() and line.words[1].size <= @dialect.label_width()
  })
}

// Whether `corrected` can be typed, and has lost a disagreement and gained none.
pub fn Printout.is_improved_in(self, corrected: Printout) -> Bool {
  before = Set.of(@disagreements().map(each => each.identity()))
  after = Set.of(corrected.disagreements().map(each => each.identity()))
  corrected.fits() and before.has_all(after) and after.size < before.size
}

fn unmatched(references: [Reference], others: [Reference]) -> List<Reference> {
  matched = Set.of(others.map(each => each.name()))
  references.filter(each => not matched.has(each.name()))
}

fn Reference.disagreement(self, kind: Str) -> Disagreement {
  Disagreement { name: "{kind} {@name()}", first: @symbol_at, second: @number_at }
}

fn Printout.break_at(self, kind: Str, first: Spot, second: Spot) -> Disagreement {
  Disagreement { name: "{kind} {@word(first)} {@word(second)}", first, second, is_break: true }
}

fn Printout.line_breaks(self) -> List<Disagreement> {
  var found = List<Disagreement>()
  rows = @spots(false, [:line, :lost])
  for at in 1..rows.size {
    (above, below) = (rows[at - 1], rows[at])
    first = Spot { ..above, column: if @listing[above.row].kind is :lost { 2 } else { 0 } }
    second = Spot { ..below, column: if @listing[below.row].kind is :lost { 1 } else { 0 } }
    if not (@word(first).to_int() is some(a)
        and @word(second).to_int() is some(b)
        and @dialect.follows(a, b)) {
      found.push(@break_at("line_order", first, second))
    }
  }

  found
}

fn Printout.symbol_breaks(self) -> List<Disagreement> {
  var found = List<Disagreement>()
  entries = @spots(true, [:entry])
  for at in 1..entries.size {
    if @dialect.rank(@word(entries[at - 1])) > @dialect.rank(@word(entries[at])) {
      found.push(@break_at("symbol_order", entries[at - 1], entries[at]))
    }
  }

  found
}

fn Printout.is_definition(self, listed: Reference) -> Bool {
  if @index[listed.number_at.row].marked == listed.number_at.column { return true }
  @dialect.definitions is :first
    and @in_index().first_where(each => each.symbol_at == listed.symbol_at) == listed
}

fn Printout.number_breaks(self) -> List<Disagreement> {
  var found = List<Disagreement>()
  listed = @checked_in_index().filter(each => not @is_definition(each))
  for at in 1..listed.size {
    (first, second) = (listed[at - 1], listed[at])
    if first.symbol_at != second.symbol_at { continue }
    if first.number.to_int() is some(a) and second.number.to_int() is some(b) and a > b {
      found.push(@break_at("number_order", first.number_at, second.number_at))
    }
  }

  found
}

// Whether a mark covers the line or the entry that this word is in.
pub fn Printout.is_checked(self, spot: Spot) -> Bool {
  rows = @rows(spot.is_index)
  if rows[spot.row].kind is :lost { return false }
  below = rows[@head_at(spot).row + 1..]
  end = below.find_where(row => row.kind is :line | :entry) else below.size
  below[..end].any(row => row.kind is :mark)
}

// Where each of a disagreement's places begins, with the listing's first.
pub fn Printout.places(self, disagreement: Disagreement) -> List<Spot> {
  Disagreement { name, first, second, is_break } = disagreement
  others = if is_break {
    @sharing(second)
  } else if name.starts_with("used") {
    @entries_nearest(@word(first))
  } else {
    @lines_nearest(@word(second))
  }

  Set.of(@sharing(first) + others).keys().sorted_by(spot => (spot.is_index, spot.row))
}

pub fn Printout.unchecked_places(self, disagreement: Disagreement) -> List<Spot> {
  @places(disagreement).filter(spot => not @is_checked(spot))
}

pub fn Printout.is_settled(self, disagreement: Disagreement) -> Bool {
  @unchecked_places(disagreement).is_empty()
}

// The word's line or entry, and all that share its number or its symbol.
fn Printout.sharing(self, spot: Spot) -> List<Spot> {
  if @rows(spot.is_index)[spot.row].kind is :lost { return [Spot { ..spot, column: 0 }] }
  head = @head_of(spot)
  if spot.is_index {
    return @spots(true, [:entry]).filter(each => @word(each) == head)
  }

  @spots(false, [:line]).filter(each => plain(@word(each)) == plain(head))
}

// If the symbol has an entry, that's the nearest on both sides.
fn Printout.entries_nearest(self, symbol: Str) -> List<Spot> {
  entries = @spots(true, [:entry])
  ranks = entries.map(each => @dialect.rank(@word(each))).sorted()
  sought = @dialect.rank(symbol)
  entries.filter(each => {
    rank = @dialect.rank(@word(each))
    rank == ranks.last_where(other => other <= sought)
      or rank == ranks.first_where(other => other >= sought)
  })
}

fn Printout.lines_nearest(self, number: Str) -> List<Spot> {
  sought = number.to_int() else return []
  lines = @spots(false, [:line])
  numbers = lines.filter_map(each => @word(each).to_int())
  nearest = [numbers.filter(n => n <= sought).max(), numbers.filter(n => n >= sought).min()]
  lines.filter(each => @word(each).to_int() is some(n) and nearest.has(n))
}
