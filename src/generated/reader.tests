// Reads the printed report as a volunteer would, and holds it against the model.
import ./model { Disagreement, Printout, Spot, plain }
import ./typist

// A printed finding, with the lines under each of its headings.
data Printed { verdict: Text, items: Map<Text, List<Text>> }

fn Printed.under(self, heading: Str) -> List<Text> { @items.get(heading) else [] }

fn Printed.has_moved(self) -> Bool { @under("Why:") == ["The likelier place is already checked."] }

fn read_finding(block: Str, number: Int) -> Printed {
  lines = block.lines()
  verdict = lines[0].strip_prefix("{number}. ") else panic("this isn't finding {number}: {block}")
  var items = Map<Text, List<Text>>(), heading = ""
  for line in lines[1..] {
    if not line[..14].is_blank() { heading = line[..14].trim() }
    items.get_or_insert(heading, []).push(line[14..])
  }

  Printed { verdict, items }
}

// The rows that the report sends a volunteer to first.
pub fn rows_to_inspect(report: Str) -> List<Spot> {
  report.lines().filter(line => line.starts_with("   Inspect:")).filter_map(line => row_named(line))
}

// The files have to be named listing and index.
pub fn check_report(report: Str, printout: Printout) {
  blocks = report.split_text("\n\n").list()
  count = blocks.count(block => block[0].is_digit())
  expect blocks[count..].join("\n\n")
    == settled(printout) + lost_pages(printout) + summary(printout, count)

  disagreements = printout.disagreements().filter(each => not printout.is_settled(each))
  sentences = disagreements.map(each => sentence(each, printout))
  var reported = List<Text>(), moved_to = Set<Spot>()
  for at, block in blocks[..count] {
    finding = read_finding(block, at + 1)
    said = finding.under("Disagrees:").flat_map(each => line_by_line(each))
    reported.extend(said)
    own = disagreements.filter(each => said.has(sentence(each, printout)))
    check_places(finding, own, printout)
    check_rows(finding, own, printout)
    check_suggestion(finding, printout)

    // Those that move to one place make one finding.
    if finding.has_moved() {
      expect moved_to.add(check_move(finding, told_apart(own, said, finding, printout), printout))
    }
  }

  // Every disagreement that isn't settled is in one finding, and nothing else is.
  expect reported.sorted() == sentences.sorted()
}

// Uses of one symbol in several rows of a line are worded alike, and a reading may take just some
// of them. Then only the rows that a finding shows can tell which are its own.
fn told_apart(
  own: [Disagreement],
  said: [Text],
  finding: Printed,
  printout: Printout,
) -> List<Disagreement> {
  shown = places(finding, "Inspect:", printout) + places(finding, "Or else:", printout)
  own.group_by(each => sentence(each, printout)).values().flat_map(alike => {
    is_shared = said.count(each => each == sentence(alike[0], printout)) < alike.size
    here = alike.filter(each => row_of_use(each, each.second) is some(row) and shown.has(row))
    if is_shared and not here.is_empty() { here } else { alike }
  })
}

fn settled(printout: Printout) -> Text {
  disagreements = printout.disagreements()
    .filter(each => printout.is_settled(each))
    .sorted_by(each => {
      at = if each.name.starts_with("used") { each.first } else { each.second }
      (at.is_index, at.row, at.column)
    })

  if disagreements.is_empty() { return "" }

  // One sentence has all of a symbol's lines.
  groups = disagreements.group_by(each => { (each.name.cut_last(' ').0, each.identity().1) })

  var text = "Settled, because the paper is so:\n"
  for _, group in groups {
    numbers = group.map(each => printout.word(each.second))
    said = sentence(group[0], printout)
    lines = "{if numbers.size == 1 { "line" } else { "lines" }} {numbers.join(", ")}"
    text.add("   {said.replace(" on line {numbers[0]},", " on {lines},")}\n")
  }

  text + "\n"
}

fn lost_pages(printout: Printout) -> Text {
  var text = ""
  for (file, page), references in printout.lost_references()
      .group_by(each => (each.file, each.page)) {
    text.add("Not checked, because {file} page {page} is lost:\n")
    for symbol, uses in references.group_by(each => each.symbol) {
      text.add("   {symbol}: {uses.map(each => each.number).join(", ")}\n")
    }

    text.add("\n")
  }

  text
}

fn summary(printout: Printout, places: Int) -> Text {
  lines = printout.spots(false, [:line]).size.with_noun("line", "lines")
  entries = printout.spots(true, [:entry]).size.with_noun("index entry", "index entries")
  outcome = match places {
    0 if printout.disagreements().is_empty() => "no disagreements"
    0 => "nothing to inspect"
    1 => "1 place to inspect"
    else => "{places} places to inspect"
  }

  checked = "Checked {lines} against {entries}: {outcome}.\n"
  unnumbered = printout.spots(false, [:unnumbered]).size
  if unnumbered == 0 { return checked }
  "{checked}Passed over {unnumbered.with_noun("row", "rows")} with no line number.\n"
}

fn sentence(disagreement: Disagreement, printout: Printout) -> Text {
  first = named(disagreement.first, printout)
  second = named(disagreement.second, printout)
  match disagreement.name.cut(' ').0 {
    "used" => "The listing has {first} on line {second}, but the index doesn't."
    "listed" => "The index has {first} on line {second}, but the listing doesn't."
    "line_order" => "Line {second} follows line {first}."
    "symbol_order" => "The index has {first} before {second}."
    else => "The entry {printout.head_of(disagreement.first)} has {first} before {second}."
  }
}

fn named(spot: Spot, printout: Printout) -> Text {
  row = printout.rows(spot.is_index)[spot.row]
  word = printout.word(spot)
  if row.kind is :lost { "{word} (on lost page {row.words[0]})" } else { word }
}

// Splits a sentence about several lines into one for each.
fn line_by_line(said: Str) -> List<Text> {
  (start, some(rest)) = said.cut_text(" on lines ") else return ["{said}"]
  (numbers, some(end)) = rest.cut_text(", but ") else panic("this has no ending: {said}")
  expect numbers.contains(", ")
  numbers.split_text(", ").map(number => "{start} on line {number}, but {end}")
}

// The row that's named at the end of this text, as in (listing:12).
fn row_named(text: Str) -> Spot? {
  inside = try text.cut_last('(').1
  (file, some(row)) = inside.cut(')').0.cut(':') else return none
  Spot { is_index: file == "index", row: (try row.to_int()) - 1 }
}

// What the report has to say of a row: where it's on paper and in its file, and what's typed there.
fn description(spot: Spot, printout: Printout) -> List<Text> {
  rows = printout.rows(spot.is_index)
  row = rows[spot.row]
  file = if spot.is_index { "index" } else { "listing" }
  top = rows[..spot.row].find_last_where(each => each.kind is :page) else 0
  position =
    rows[top..spot.row + 1].count(each => each.kind is not (:aside | :mark | :page | :lost))
  on_paper = if row.kind is :lost {
    "page {row.words[0]}, which is declared lost"
  } else {
    head = "{if spot.is_index { "entry" } else { "line" }} {printout.head_of(spot)}"
    "page {rows[top].words[0]}, {head}, row {position} of the page"
  }

  [
    "{file} {on_paper} ({file}:{spot.row + 1})",
    "| {typist.row_text(row, spot.is_index, printout.dialect).trim_end()}",
  ]
}

fn places(finding: Printed, heading: Str, printout: Printout) -> List<Spot> {
  lines = finding.under(heading)
  spots = lines.chunks(2).map(pair => row_named(pair[0]) else panic("no row in {pair[0]}"))
  expect lines == spots.flat_map(spot => description(spot, printout))
  spots
}

fn check_places(finding: Printed, own: [Disagreement], printout: Printout) {
  inspected = places(finding, "Inspect:", printout)
  expect not inspected.is_empty() and not own.is_empty() and not finding.under("Why:").is_empty()

  // It sends the reader to the file that it blames.
  files = Set.of(inspected.map(spot => spot.is_index))
  expect match finding.verdict {
    "The listing is more likely wrong." => files == Set.of([false])
    "The index is more likely wrong." => files == Set.of([true])
    "The listing and the index are both likely to be wrong." => files.size == 2
    else => finding.verdict == "The listing and the index are equally likely to be wrong."
  }

  // The index isn't blamed for lacking a reference that it has, but that was set aside.
  set_aside = printout.lost_references().map(each => "used {each.symbol} {plain(each.number)}")
  expect files.has(false) or own.any(each => not set_aside.has(each.name))

  shown = inspected + places(finding, "Or else:", printout)
  expect not shown.any(spot => printout.is_checked(spot))

  // It shows a row that has to do with what disagrees, unless it has left out a checked one.
  checked = (printout.spots(false, [:line]) + printout.spots(true, [:entry, :continued])).filter(
    spot => printout.is_checked(spot)
  )
  expect (shown + checked).any(spot => own.any(each => concerns(each, spot, printout)))
}

// A finding about a word shows the row that has it, and one about a line shows its first.
fn check_rows(finding: Printed, own: [Disagreement], printout: Printout) {
  shown = places(finding, "Inspect:", printout) + places(finding, "Or else:", printout)
  why = finding.under("Why:")[0]
  if ["This word is", "A number may have", "An entry may be missing"].any(s => why.starts_with(s)) {
    for _, alike in own.group_by(each => each.name) {
      expect alike.any(
        each => printout.is_checked(each.first) or shown.has(Spot { ..each.first, column: 0 })
      )
    }
  }

  if ["A line may", "A symbol may", "The index refers"].any(s => why.starts_with(s)) {
    expect shown.all(spot => spot.is_index or spot == printout.head_at(spot))
  }
}

// The row with the disagreement's word, if it's a use on this line.
fn row_of_use(disagreement: Disagreement, line: Spot) -> Spot? {
  is_on_line = disagreement.name.starts_with("used") and disagreement.second == line
  if is_on_line { Spot { ..disagreement.first, column: 0 } } else { none }
}

fn in_order(spots: [Spot]) -> List<Spot> {
  Set.of(spots).keys().sorted_by(spot => (spot.is_index, spot.row))
}

// Returns the place that these disagreements have moved to.
fn check_move(finding: Printed, own: [Disagreement], printout: Printout) -> Spot {
  inspected = places(finding, "Inspect:", printout)
  place = printout.head_at(inspected[0])
  expect inspected == in_order(own.map(each => row_of_use(each, place) else place))
  expect finding.verdict
    == "The {if place.is_index { "index" } else { "listing" }} is more likely wrong."
  expect finding.under("Suggested:").is_empty()

  set_aside = printout.lost_references().map(each => "used {each.symbol} {plain(each.number)}")
  for each in own {
    first = printout.unchecked_places(each)[0]
    if first.is_index and set_aside.has(each.name) {
      row = printout.rows(place.is_index)[place.row]
      expect not place.is_index and row.kind is :lost
      expect row.words[0] == printout.lost_page_of(printout.word(each.second))
    } else {
      expect place == first
    }
  }

  others = own
    .flat_map(each => printout.unchecked_places(each))
    .filter(spot => spot != place)
    .flat_map(spot => {
      rows = own.filter_map(each => row_of_use(each, spot))
      if rows.is_empty() { [spot].list() } else { rows }
    })

  expect places(finding, "Or else:", printout) == in_order(others)
  place
}

fn concerns(disagreement: Disagreement, spot: Spot, printout: Printout) -> Bool {
  if disagreement.is_on(spot) { return true }

  // A use that the index lacks also concerns its symbol's entry, which may be mistyped.
  if spot.is_index and disagreement.name.starts_with("used") {
    entry = printout.head_of(spot)
    return entry == printout.word(disagreement.first)
      or printout.disagreements().any(each => each.name.starts_with("listed {entry} "))
  }

  // A reference that the listing lacks also concerns its line, which may be misnumbered, or the end
  // that it's beyond.
  if spot.is_index or not disagreement.name.starts_with("listed") { return false }
  number = plain(printout.word(disagreement.second))
  lines = printout.spots(false, [:line])
  plain(printout.head_of(spot)) == number
    or printout.disagreements().any(each => each.is_on(printout.head_at(spot)))
    or (number.to_int() is some(n)
      and printout.head_of(spot).to_int() is some(here)
      and ((spot == lines.first() and n < here) or (spot == lines.last() and n > here)))
}

// Makes the corrections as they're printed.
fn check_suggestion(finding: Printed, printout: Printout) {
  suggested = finding.under("Suggested:")
  if suggested.is_empty() { return }

  inspected = places(finding, "Inspect:", printout)
  var corrected = copy printout
  for correction in suggested {
    (wrong, some(rest)) = correction.trim_prefix("Read ").trim_suffix(".").cut_text(" as ")
      else panic("this isn't a reading: {correction}")
    reading = rest.cut(' ').0
    row = row_named(rest) else inspected[0]
    expect inspected.has(row) and not reading.has('?')
    expect inspected.size == 1 or row_named(rest) is not none

    corrected.word(word_meant(wrong, row, printout)) = reading
  }

  expect printout.is_improved_in(corrected)
}

const word_chars = ascii_set_where(c => c is 'A'..='Z' | '0'..='9' | '?' | '$')

// `named_as` is like "the 2nd 14", or else a word that's only once in the row, comment and all.
fn word_meant(named_as: Str, row: Spot, printout: Printout) -> Spot {
  parts = named_as.words().list()
  word = parts[parts.size - 1]
  typed = printout.rows(row.is_index)[row.row]
  count = times_in(typist.row_text(typed, row.is_index, printout.dialect), word)
  expect count > 0 and (count == 1) == (parts.size == 1)

  position = if parts[..] is ["the", ordinal, _] { ordinal[..ordinal.size - 2].to_int() } else { 1 }
  for column, each in typed.words {
    if each != word { continue }
    var marked = copy typed
    marked.words[column] = "@".repeat(word.size)
    ahead = typist.row_text(marked, row.is_index, printout.dialect).cut('@').0
    if times_in(ahead, word) + 1 == position { return Spot { ..row, column } }
  }

  panic("{named_as} is neither code nor a reference")
}

fn times_in(text: Str, word: Str) -> Int {
  text.bytes.split_where(c => not word_chars.has(c)).count(each => each == word.bytes)
}
