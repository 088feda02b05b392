// Reads the typed listing: its settings, and then its pages of numbered lines.
import ./layout { Layout }
import ./lost { LostLines }
import ./paper { Place, Unusable }
import ./source
import ./statement { CodeWord }

pub data CodeRow { place: Place, words: List<CodeWord> = [], is_misaligned: Bool = false }

pub data Line {
  number: Text,
  number_column: Int,
  rows: List<CodeRow>,  // The first has the number.
  is_checked: Bool = false,
}

pub fn Line.place(self) -> Place { @rows[0].place }

pub spec fn Line.has_use_of(self, symbol: Str, layout: Layout) -> Bool {
  layout.is_symbol(symbol) and any row in @rows {
    any word in row.words {
      word.text == symbol and not (word.is_label and layout.definitions is :unlisted)
    }
  }
}

// The symbols that the index has to have on this line.
pub fn Line.symbols_used(self, layout: Layout) -> List<Text> {
  claim every symbol: Text { result.has(symbol) == @has_use_of(symbol, layout) }

  @rows.flat_map(row => row.words.filter_map(word => {
    is_use = layout.is_symbol(word.text) and not word.is_unlisted_label(layout)
    if is_use { word.text } else { none }
  }))
}

pub data Listing {
  layout: Layout = Layout {},
  lines: List<Line> = [],
  lost: List<LostLines> = [],
  unnumbered_rows: Int = 0,  // Headings and the like, which the index can't refer to.
}

// All that are in a label or an operand.
pub fn Listing.words(self) -> Set<Text> {
  Set.of(@lines.flat_map(line => line.rows.flat_map(row => row.words.map(word => word.text))))
}

// What a row would go on with, if it continued the row above it.
type Above = operand | comment | nothing

// Whether each of the line's words is from the code, and not a comment, in its row of the file.
spec fn has_only_code(line: Line, text: Str, layout: Layout) -> Bool {
  fields = layout.fields else return false
  every row in line.rows {
    paper.row_at(text, row.place.row) is some(typed) and every word in row.words {
      statement.is_from_code(word.text, source.expand_tabs(typed), fields, layout)
    }
  }
}

// Whether each row after the line's first has only an operand, which isn't read if the first has a
// comment for one. Without the setting, there's no such row.
spec fn is_rightly_continued(line: Line, text: Str, layout: Layout) -> Bool {
  fields = layout.fields else return false
  line.rows.size > 0 and every at in 1..line.rows.size {
    layout.has_continued_lines
      and paper.row_at(text, line.rows[at].place.row) is some(typed)
      and statement.is_bare_operand(source.expand_tabs(typed), fields)
      and (line.rows[at].words.is_empty() or has_operand(line, text, layout))
  }
}

spec fn has_operand(line: Line, text: Str, layout: Layout) -> Bool {
  fields = layout.fields else return false
  first = line.rows.first() else return false
  typed = paper.row_at(text, first.place.row) else return false
  not statement.has_comment_for_operand(source.expand_tabs(typed), fields, layout)
}

// What reading each row keeps true.
spec fn Listing.is_sound(self, text: Str, above: Above) -> Bool {
  (every line in @lines {
    has_only_code(line, text, @layout) and is_rightly_continued(line, text, @layout)
  })
    and (above is :nothing or (@layout.has_continued_lines and @lines.size > 0))
    and (above is not :operand or has_operand(@lines[@lines.size - 1], text, @layout))
}

spec fn has_line_beyond(page: LostLines, lines: [Line]) -> Bool {
  page.last is none and 0 <= page.lines_before < lines.size
}

spec fn is_contradicted(page: LostLines, lines: [Line]) -> Bool {
  has_line_beyond(page, lines) or any start in [page.lines_before - 3, page.lines_before] {
    0 <= start <= lines.size - 3
      and every at in start..start + 3 { page.is_around(lines[at].number) }
  }
}

pub fn parse(text: Str) -> Listing {
  claim if succeeds {
    every line in result.lines { has_only_code(line, text, result.layout) }
  }

  claim if succeeds {
    every line in result.lines { is_rightly_continued(line, text, result.layout) }
  }

  claim if succeeds {
    every page in result.lost { not is_contradicted(page, result.lines) }
  }

  // Without the setting, no line goes on into a lost page.
  claim if succeeds {
    every page in result.lost { not page.may_cut_line or result.layout.has_continued_lines }
  }

  var listing = Listing {}, above: Above = :nothing
  for row in paper.rows(:listing, text) {
    invariant listing.is_sound(text, above)

    match row {
      :bracketed(number, words) if words.first() == "lost" => {
        listing.add_lost(number, words[1..], above)
        above = :nothing
      }
      :bracketed(number, words) => listing.apply_setting(number, words)
      :printed(place, typed) => listing.add_row(place, typed, edit above, text)
      :mark(number, marked) => listing.add_mark(number, marked)
    }
  }

  if listing.lines.is_empty() {
    fail unusable(none, "no row has a line number in its columns")
  }

  for page in listing.lost { check_lost(page, listing.lines) }

  listing
}

// Refuses a [lost] line that the typed lines contradict.
fn check_lost(page: LostLines, lines: [Line]) {
  claim fails == is_contradicted(page, lines)

  // A right range has no line inside it, and two slips can put only two there.
  claim if lines.count(line => page.is_around(line.number)) <= 2
      and not has_line_beyond(page, lines) {
    succeeds
  }

  if page.last is none and lines.get(page.lines_before) is some(line) {
    fail unusable(
      page.place.row,
      "this range runs to the end, but line {line.number} comes after it, "
        + "in row {line.place().row}. Give the lost page's last line, "
        + "or move this to where the page would be",
    )
  }

  inside =
    lost.neighbors_inside(lines, page.lines_before, line => page.is_around(line.number)) else return
  fail unusable(
    page.place.row,
    "this range takes in the typed lines {inside.map(line => line.number).join(", ")}. "
      + "Give just the lost page's first and last line",
  )
}

fn Listing.apply_setting(edit self, row: Int, words: [Str]) {
  @layout.set(words) catch bad { fail unusable(row, bad.message) }
  if not @lines.is_empty() {
    fail unusable(row, "settings have to come before the first line")
  }
}

fn Listing.add_lost(edit self, row: Int, words: [Str], above: Above) {
  var page = lost.parse_lines(words, row, @lines.size)
    else fail unusable(row, "expected a page and its first and last line, as in [lost 7 120-159]")
  page.may_cut_line = above is not :nothing
  @lost.push(page)
}

fn Listing.add_mark(edit self, row: Int, above: Int?) {
  claim @layout == old @layout and @lines.size == (old @lines).size
  claim every at, line in @lines { line.rows == (old @lines)[at].rows }

  if edit @lines.last() is some(line) and above == line.rows[line.rows.size - 1].place.row {
    line.is_checked = true
  } else {
    fail unusable(row, "a [checked] mark has to be below a numbered line")
  }
}

fn Listing.add_row(edit self, place: Place, typed: Str, edit above: Above, text: Str) {
  proved require @is_sound(text, above), paper.row_at(text, place.row) == typed
  claim @is_sound(text, above)

  fields = @layout.fields else fail unusable(place.row, "a [columns …] setting has to come first")
  found = statement.parse(typed, fields, @layout)
  row = CodeRow { place, words: found.words, is_misaligned: found.is_misaligned }
  if not found.number.is_empty() {
    @lines.push(Line { number: found.number, number_column: found.number_column, rows: [row] })
    if @layout.has_continued_lines {
      above = if statement.is_commentary(typed, fields, @layout) { :comment } else { :operand }
    }
  } else if above is not :nothing and statement.has_only_operand(typed, fields) {
    edit line = @lines.last() else panic("only a numbered line can be continued")
    line.rows.push(if above is :operand { row } else { CodeRow { place } })
  } else {
    @unnumbered_rows += 1
    above = :nothing
  }
}

fn unusable(row: Int?, message: Str) -> Unusable { Unusable { side: :listing, row, message } }
