// The rules in NOTES.md, tried against the model on programs with planted slips.
import random
import ../comparison { Comparison }
import ../paper { Unusable }
import ../samples { findings_in }
import ../transcription { LinkId, Transcription, WordId }
import ./dialect { Dialect }
import ./model { Printout, Spot }
import ./pages
import ./programs { Recipe }
import ./typist

const usual_symbols: List<Text> = "BUFFER COUNT DONE ERROR FLAG GETCH INDEX LIMIT LOOP LOOP2 MASK NEXT ONE OUT PRINT PUTCH READ RETURN SAVE SIGN START SUM TABLE TEMP1 TEMP2 TEN WORD X Y ZERO".words()
  .map(word => "{word}")

fn transcribe(printout: Printout) -> Transcription { typist.files(printout).transcription() }

// Where the model has this word. A row may have the same spelling twice.
fn spot_of(id: WordId, typed: Transcription, printout: Printout) -> Spot {
  word = typed.words[id]
  head = Spot { is_index: word.place.side is :index, row: word.place.row - 1 }
  if id == word.head { return head }
  if word.role is :label { return Spot { ..head, column: 1 } }
  first_column = if head.is_index { 1 } else { 2 }
  var repeats = typed.words[word.head + 1..id].count(
    earlier => (earlier.text, earlier.place, earlier.role) == (word.text, word.place, word.role)
  )
  for column, text in printout.rows(head.is_index)[head.row].words {
    if column < first_column or text != word.text { continue }
    if repeats == 0 { return Spot { ..head, column } }
    repeats -= 1
  }

  panic("the model has no {word.text}")
}

fn in_model_words(id: LinkId, typed: Transcription) -> Text {
  link = typed.links[id]
  second = typed.words[link.second].text
  shown = if link.kind is :used | :listed { model.plain(second) } else { second }
  "{link.kind.name} {typed.words[link.first].text} {shown}"
}

fn names_in(printout: Printout) -> List<Text> {
  printout.disagreements().map(each => each.name).sorted()
}

fn in_lost_ranges(printout: Printout) -> Int {
  printout.in_index().count(each => printout.lost_page_of(each.number) is not none)
}

fn check_rules(printout: Printout) {
  if printout.is_refused() {
    expect transcribe(printout) fails Unusable { .. }
    return
  }

  typed = transcribe(printout)
  found = findings_in(typed)

  // Every disagreement is reported once, and nothing else is.
  links = found.flat_map(finding => finding.links)
  expect Set.of(links).size == links.size
  expect links.map(link => in_model_words(link, typed)).sorted() == names_in(printout)

  expect typed.set_aside.map(each => ("{each.side.name}", each.page, each.symbol, each.number))
    == printout.lost_references().map(each => (each.file, each.page, each.symbol, each.number))

  lost = printout.lost_in_index().map(each => each.number_at)
  for finding in found {
    expect not finding.words.is_empty() and not finding.links.is_empty()
    for id in finding.words + finding.otherwise {
      expect typed.words[id].role is not :entry_number or not lost.has(spot_of(id, typed, printout))
    }

    reading = finding.suggestion else continue
    var corrected = printout
    for id, spelling in reading { corrected.word(spot_of(id, typed, printout)) = spelling }
    expect printout.is_improved_in(corrected)
    expect in_lost_ranges(corrected) == in_lost_ranges(printout)
    reread = reading.keys().map(id => spot_of(id, typed, printout))
    expect not corrected.lost_in_index().any(each => reread.has(each.number_at))

    // The checker agrees, when it's run again on the corrected files.
    retyped = transcribe(corrected)
    expect Comparison(retyped).broken_links().map(link => in_model_words(link, retyped)).sorted()
      == names_in(corrected)
  }
}

test "the rules hold whatever is mistyped" (recipe: Recipe) { check_rules(recipe.printout()) }

test "the rules hold for lines that go on into lost pages" (recipe: Recipe) {
  dialect = Dialect { ..recipe.dialect, has_continued_lines: true }
  check_rules(Recipe { ..recipe, dialect, listing_losses: 3 }.printout())
}

test "with no reading in play, marks change only what's settled or at a checked place" (
  recipe: Recipe,
  marked: u8,
) {
  var printout = Recipe { ..recipe, slips: 0 }.printout(), rng = random.new(recipe.seed)
  if printout.is_refused() { return }
  before = findings_in(transcribe(printout))
  if before.any(finding => finding.basis is :explained(_)) { return }

  // Marks add no words or links, so the ids are the same in both.
  pages.add_marks(edit printout, marked % 10, edit rng)
  typed = transcribe(printout)
  after = findings_in(typed)
  open =
    printout.disagreements().filter(each => not printout.is_settled(each)).map(each => each.name)
  for was in before {
    for link in was.links.filter(id => open.has(in_model_words(id, typed))) {
      now = after.first_where(finding => finding.links.has(link)) else panic("{link} is hidden")
      if typed.is_checked(was.words[0]) {
        expect now.basis is :unexplained(:moved_to_line | :moved_to_entry)
      } else {
        expect now.verdict == was.verdict and now.words == was.words and now.basis == was.basis
        expect now.links != was.links
          or now.otherwise == was.otherwise.filter(id => not typed.is_checked(id))
      }
    }
  }
}

test "references into lost pages get no complaint, however faded they are" (recipe: Recipe) {
  var printout = Recipe { ..recipe, slips: 0, miscopied_rows: 0 }.printout()
  var rng = random.new(recipe.seed)
  for lost in printout.lost_in_index() {
    faded = lost.number.char_list().map(digit => if rng.below(2) == 0 { '?' } else { digit })
    printout.word(lost.number_at) = Text.from_chars(faded)
  }

  typed = transcribe(printout)
  expect findings_in(typed).is_empty()
}

test "a lone slip is pointed to, and nearly always read correctly" {
  var rng = random.new(1), noticed = 0, restored = 0
  for _ in 0..400 {
    faithful = programs.generate(edit rng, Dialect {}, usual_symbols, 70)
    spot = programs.random_spot(faithful, edit rng)
    var printout = copy faithful
    printout.word(spot) = programs.slipped(faithful.word(spot), edit rng)
    if printout.disagreements().is_empty() { continue }

    typed = transcribe(printout)
    found = findings_in(typed)
    noticed += 1

    // The slip's row is always among the places, and the other file is never blamed.
    places = found
      .flat_map(finding => finding.words + finding.otherwise)
      .map(id => spot_of(id, typed, printout))
    expect places.any(place => place.is_index == spot.is_index and place.row == spot.row)
    expect found.all(
      finding => finding.verdict != :one(if spot.is_index { :listing } else { :index })
    )
    if found[..] is [only] and only.suggestion?.values() == [faithful.word(spot)] { restored += 1 }
  }

  // The rest are mostly symbols on just one line, where either spelling could be right.
  expect noticed > 350 and restored * 100 >= noticed * 95
}

// If symbols are alike, the use that a dropped row leaves over may just as well be a slip.
const unlike_symbols: List<Text> = ["COUNT", "DONE", "ERROR", "FLAG", "LIMIT", "MASK", "OUT", "SUM"]

test "a mistyped entry isn't blamed on the listing because a page of the index is lost" (
  seed: u64,
  dialect: Dialect,
) {
  var rng = random.new(seed)
  var printout = programs.generate(edit rng, dialect, unlike_symbols, 20)
  pages.divide(edit printout, edit rng)
  for _ in 0..2 { pages.lose(edit printout, true, edit rng) }
  for entry in printout.spots(true, [:entry]) {
    typed = transcribe(printout.with_word(entry, programs.slipped(printout.word(entry), edit rng)))
    expect findings_in(typed).all(finding => finding.verdict != :one(:listing))
  }
}

test "a row that's dropped or repeated is pointed to, in its own file" (
  seed: u64,
  dialect: Dialect,
) {
  var rng = random.new(seed)
  var printout = programs.generate(edit rng, dialect, unlike_symbols, 20)
  lines = printout.spots(false, [:line]).size
  spot = programs.miscopy_row(edit printout, edit rng)
  disagreements = printout.disagreements()
  if disagreements.is_empty() { return }

  typed = transcribe(printout)
  places = findings_in(typed)
    .flat_map(finding => finding.words + finding.otherwise)
    .map(id => spot_of(id, typed, printout))

  // Without its first row, the rest of a line joins the line above. Unless that breaks the
  // numbering, it may just as well be the index that has the wrong numbers.
  rows = printout.spots(spot.is_index, [:line, :entry, :continued])
  has_joined =
    printout.spots(false, [:line]).size < lines and printout.spots(false, [:continued]).has(spot)
  if has_joined and not disagreements.any(each => each.is_break) {
    expect not places.is_empty()
    return
  }

  // The place is on either side of where the row was, or at the top of a line or an entry that is.
  below = rows.first_where(each => each.row >= spot.row)
  neighbors = rows.filter(each => (each.row - spot.row).abs() <= 1 or each == below)
  expect places.any(
    place => neighbors.any(each => printout.head_at(each) == printout.head_at(place))
  )
}

// Each could be read as a constant, a register or another of them.
const readable_symbols: List<Text> = ["ACT", "BIN", "BIT", "DONE", "LOOP", "LOOP1", "SO", "SUB"]

// Each finding's verdict and suggestion, once the symbol's entry is skipped.
fn without_entry(symbol: Str, seed: u64, dialect: Dialect) -> List<Text> {
  var rng = random.new(seed)
  var printout = programs.generate(edit rng, dialect, readable_symbols, 16)
  for spot in reverse printout.spots(true, [:entry, :continued]) {
    if printout.head_of(spot) == symbol { printout.index.remove(spot.row) }
  }

  // A label that's never used needs no entry, if definitions aren't listed.
  if not printout.in_listing().any(each => each.symbol == symbol and each.symbol_at.column > 1) {
    return []
  }

  findings_in(transcribe(printout))
    .map(finding => "{finding.verdict} {finding.suggestion?.values() else []}")
}

test "a skipped entry is the index's fault, whether or not it would list the definition" (
  seed: u64,
  dialect: Dialect,
) {
  for symbol in readable_symbols {
    found = without_entry(symbol, seed, Dialect { ..dialect, definitions: :unlisted })
    expect found == without_entry(symbol, seed, Dialect { ..dialect, definitions: :in_order })
    expect found.all(each => each == "one(index) []")
  }
}

test "a blank too many or too few is never taken for a misspelling, or blamed on the index" (
  seed: u64,
  dialect: Dialect,
  is_extra: Bool,
) {
  var rng = random.new(seed)
  printout = programs.generate(edit rng, dialect, unlike_symbols, 20)
  lines = printout.spots(false, [:line])
  shifted = lines[rng.below(lines.size)].row
  row = typist.row_text(printout.listing[shifted], false, dialect)

  // A blank that's alone stays, since dropping it would join two words.
  var at = rng.below(row.size)
  while not (row[at..].starts_with("  ") or (is_extra and at == 0)) { at = rng.below(row.size) }

  var files = typist.files(printout)
  files.listing = files.listing.replace(
    row,
    if is_extra { "{row[..at]} {row[at..]}" } else { "{row[..at]}{row[at + 1..]}" },
  )

  typed = files.transcription()
  found = findings_in(typed)

  // A remark that moves into an empty operand's first column looks just like an operand.
  may_be_operand = not is_extra and printout.listing[shifted].words.size == 2
  expect may_be_operand
    or found.all(finding => finding.suggestion is none and finding.verdict == :one(:listing))
  expect found.is_empty()
    or found.any(
      finding => (finding.words + finding.otherwise).any(
        id => typed.words[id].place.row == shifted + 1
      )
    )
}
