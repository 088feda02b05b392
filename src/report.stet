// Lays out the report, for someone who has the paper in front of them.
import printf
import ./comparison { Reading }
import ./findings { Finding }
import ./paper { Place, Side }
import ./source { Source }
import ./transcription { LinkId, Transcription, WordId }
import ./wording

const heading_width = 11

type Writer {
  typed: read Transcription,
  listing_name: Str,
  listing_rows: List<Str>,
  index_name: Str,
  index_rows: List<Str>,
  output: Text = "",
}

pub fn write(
  found: [Finding],
  settled: [LinkId],
  typed: Transcription,
  listing: Source,
  index: Source,
) -> Text {
  var writer = Writer {
    typed,
    listing_name: listing.name,
    listing_rows: listing.text.lines(),
    index_name: index.name,
    index_rows: index.text.lines(),
  }

  for at, finding in found { writer.add_finding(at + 1, finding) }
  writer.add_settled(settled)
  writer.add_lost_pages()
  writer.add_summary(found, settled)
  writer.output
}

// The typed files may hold anything, so control characters never reach the terminal.
fn Writer.add_line(edit self, line: Str) { @output.add("{printf.replace_control_chars(line)}\n") }

fn Writer.add_item(edit self, heading: Str, lines: [Text]) {
  for at, line in lines {
    @add_line("   {(if at == 0 { heading } else { "" }).pad_end(heading_width)}{line}")
  }
}

fn Writer.add_finding(edit self, number: Int, finding: Finding) {
  @add_line("{number}. {wording.verdict(finding.verdict)}")
  @add_item("Inspect:", @quoted(finding.words))
  if finding.suggestion is some(reading) { @add_item("Suggested:", @suggestion(reading)) }
  @add_item("Why:", wording.reasons(finding, @typed))
  @add_item("Disagrees:", wording.disagreements(finding.links, @typed))
  @add_item("Or else:", @quoted(finding.otherwise))
  @add_line("")
}

fn Writer.suggestion(self, reading: Reading) -> List<Text> {
  reading.map((id, spelling) => {
    word = @typed.words[id]
    place = if reading.size > 1 { " ({@file_position(word.place)})" } else { "" }
    "Read {@word_name(id)} as {spelling}{place}."
  })
}

// Rereading the wrong one of two equal words would make a new mistake. They're counted in the whole
// row, as the volunteer sees it.
fn Writer.word_name(self, id: WordId) -> Text {
  word = @typed.words[id]
  row = @row_at(word.place)
  spelling = word.text.char_list()
  var ahead = 0, others = 0
  for start in 0..=row.size - spelling.size {
    end = start + spelling.size
    if start == word.column or row[start..end] != spelling { continue }
    if [row.get(start - 1), row.get(end)].any(c => @continues_word(c, word.place.side)) { continue }
    others += 1
    if start < word.column { ahead += 1 }
  }

  if others == 0 { word.text } else { "the {wording.ordinal(ahead + 1)} {word.text}" }
}

// The alphabet may have a character that marks a definition in the index.
fn Writer.continues_word(self, neighbor: Char?, side: Side) -> Bool {
  c = neighbor else return false
  @typed.layout.is_word_char(c) and not (side is :index and c is '*' | '#')
}

fn Writer.row_at(self, place: Place) -> List<Char> {
  rows = if place.side is :listing { @listing_rows[..] } else { @index_rows[..] }
  source.as_quoted(rows[place.row - 1], @typed.layout)
}

// Says where each word's row is, on paper and in its file, and shows it.
fn Writer.quoted(self, words: [WordId]) -> List<Text> {
  var lines = List<Text>(), seen = Set<Place>()
  for id in words {
    place = @typed.words[id].place
    if not seen.add(place) { continue }
    lines.push("{@paper_position(id)} ({@file_position(place)})")
    lines.push("| {Text.from_chars(@row_at(place))}")
  }

  lines
}

// The row is given as well as the line number, since that may be the very thing that's mistyped.
fn Writer.paper_position(self, id: WordId) -> Text {
  word = @typed.words[id]
  head = @typed.words[word.head].text
  page = "{word.place.side.name} page {word.place.page}"
  match word.role {
    :label | :operand | :line_number | :misaligned_row =>
      "{page}, line {head}, row {word.place.position} of the page"
    :entry_symbol | :entry_number => "{page}, entry {head}, row {word.place.position} of the page"
    :lost_end => "{page}, which is declared lost"
  }
}

fn Writer.file_position(self, place: Place) -> Text {
  "{if place.side is :listing { @listing_name } else { @index_name }}:{place.row}"
}

fn Writer.add_settled(edit self, settled: [LinkId]) {
  if settled.is_empty() { return }
  @add_line("Settled, because the paper is so:")
  for sentence in wording.disagreements(settled, @typed) { @add_line("   {sentence}") }
  @add_line("")
}

fn Writer.add_lost_pages(edit self) {
  for (side, page), references in @typed.set_aside.group_by(each => (each.side, each.page)) {
    @add_line("Not checked, because {side.name} page {page} is lost:")
    for symbol, uses in references.group_by(each => each.symbol) {
      @add_line("   {symbol}: {uses.map(each => each.number).join(", ")}")
    }

    @add_line("")
  }
}

fn Writer.add_summary(edit self, found: [Finding], settled: [LinkId]) {
  lines = @typed.words_with(:line_number).size.with_noun("line", "lines")
  entries = @typed.words_with(:entry_symbol).size.with_noun("index entry", "index entries")
  outcome = if found.is_empty() {
    if settled.is_empty() { "no disagreements" } else { "nothing to inspect" }
  } else {
    "{found.size.with_noun("place", "places")} to inspect"
  }

  @add_line("Checked {lines} against {entries}: {outcome}.")
  if @typed.unnumbered_rows > 0 {
    @add_line("Passed over {@typed.unnumbered_rows.with_noun("row", "rows")} with no line number.")
  }
}
