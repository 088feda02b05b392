// Splits one row of the listing into its line number and the words of its code.
import ./layout { Columns, Fields, Layout }
import ./source { expand_tabs }

// A word in the label or the operand. `room` is the longest spelling that would fit in its place.
pub data CodeWord { text: Text, column: Int, is_label: Bool, room: Int }

// Under [definitions unlisted], the index isn't expected to have a label's own line.
pub fn CodeWord.is_unlisted_label(self, layout: Layout) -> Bool {
  @is_label and layout.definitions is :unlisted
}

pub data Statement {
  number: Text,
  number_column: Int,
  words: List<CodeWord>,
  is_misaligned: Bool = false,  // The number or a word runs outside its columns.
}

// The columns from `start` up to but not including `end`, which may be empty.
data Span { start: Int, end: Int }

pub fn parse(text: Str, fields: Fields, layout: Layout) -> Statement {
  // Each word is a copy of some columns, none of which is in a comment.
  claim every word in result.words { is_from_code(word.text, expand_tabs(text), fields, layout) }

  // It can't keep that rule by reading too little.
  claim every at, _ in expand_tabs(text) {
    if must_be_read(expand_tabs(text), at, fields, layout) {
      any word in result.words { is_copied_around(word.text, expand_tabs(text), at) }
    }
  }

  row = expand_tabs(text)
  spans = word_spans(row, fields, layout)
  words = spans.map(span => CodeWord {
    text: Text.from_chars(row[span.start..span.end]),
    column: span.start,
    is_label: span.start < fields.label.end,
    room: room_at(span, row, fields, layout),
  })

  prove every at, span in spans { is_copy(words[at].text, row, span.start, span.end) }

  Statement {
    number: line_number(row, fields, layout),
    number_column: first_nonblank(row, fields.number.start, fields.number.end)
      else fields.number.start,
    words,
    is_misaligned: is_number_misaligned(row, fields)
      or spans.any(span => is_word_misaligned(span, row, fields, layout)),
  }
}

// Whether the operand's columns are the only field that has anything typed in it.
pub fn has_only_operand(text: Str, fields: Fields) -> Bool {
  claim result == is_bare_operand(expand_tabs(text), fields)

  row = expand_tabs(text)
  is_blank(row, fields.number)
    and is_blank(row, fields.label)
    and is_blank(row, fields.operation)
    and not is_blank(row, fields.operand)
}

fn is_blank(row: [Char], columns: Columns) -> Bool {
  first_nonblank(row, columns.start, columns.end) is none
}

// Whether the row has a comment in place of an operand, as a comment line and [prose] do.
pub fn is_commentary(text: Str, fields: Fields, layout: Layout) -> Bool {
  claim result == has_comment_for_operand(expand_tabs(text), fields, layout)

  row = expand_tabs(text)
  end = code_end(row, fields, layout)
  is_comment_line = end < row.size and first_nonblank(row, fields.label.start, end) is none
  is_comment_line or has_prose_operation(row, fields, layout)
}

// Only a digit counts, since a card's number may follow the name of its deck, as in PAY00120.
fn is_number_misaligned(row: [Char], fields: Fields) -> Bool {
  Columns { start, end } = fields.number
  [(start, start - 1), (end - 1, end)].any(((inside, outside)) => {
    (row.get(inside) else ' ') != ' ' and between_fields(row, outside, fields).is_digit()
  })
}

fn is_word_misaligned(word: Span, row: [Char], fields: Fields, layout: Layout) -> Bool {
  [word.start - 1, word.end].any(at => layout.is_word_char(between_fields(row, at, fields)))
}

// What's typed in this column, or a blank if it's a field's, since two fields may touch.
fn between_fields(row: [Char], at: Int, fields: Fields) -> Char {
  all = [fields.number, fields.label, fields.operation, fields.operand]
  if all.any(columns => columns.start <= at < columns.end) { ' ' } else { row.get(at) else ' ' }
}

fn room_at(word: Span, row: [Char], fields: Fields, layout: Layout) -> Int {
  (code, columns) = if word.start < fields.label.end {
    (label_span(row, fields, layout), fields.label)
  } else {
    (operand_span(row, fields, layout), fields.operand)
  }

  spare = columns.end - code.start - cell(row, code.start, code.end).char_count()
  word.end - word.start + spare
}

// Returns "" if a comment was typed over the number's columns, with its mark in them or before
// them.
fn line_number(row: [Char], fields: Fields, layout: Layout) -> Text {
  number = cell(row, fields.number.start, fields.number.end)
  is_run_over = fields.number.end <= fields.label.start
    and begins_with_mark(row, 0, fields.number.start, layout)
    and number.parse_digits(10) is none
  is_marked = begins_with_mark(row, fields.number.start, fields.number.end, layout)
  if is_run_over or is_marked { "" } else { number }
}

fn begins_with_mark(row: [Char], start: Int, end: Int, layout: Layout) -> Bool {
  first_nonblank(row, start, end) is some(at) and layout.begins_comment(row[at])
}

// What's typed in these columns. A row may end before they do.
fn cell(row: [Char], start: Int, end: Int) -> Text {
  Text.from_chars(row[min(start, row.size)..min(end, row.size)]).trim()
}

// Whether this column has the first thing that's typed from `start` on.
spec fn is_first_from(row: [Char], start: Int, at: Int) -> Bool {
  0 <= start <= at < row.size and every before in start..at { row[before] == ' ' }
}

// Whether this column begins the row, or what follows a number on the left, or the code.
spec fn begins_line(row: [Char], at: Int, fields: Fields) -> Bool {
  is_first_from(row, 0, at)
    or (fields.number.end <= fields.label.start and is_first_from(row, fields.number.end, at))
    or is_first_from(row, fields.label.start, at)
}

// Whether a comment has been marked at or before this column.
spec fn follows_mark(row: [Char], at: Int, fields: Fields, layout: Layout) -> Bool {
  any mark, c in row {
    mark <= at
      and (layout.comment_marks.has(c)
        or (layout.comment_line_marks.has(c) and begins_line(row, mark, fields)))
  }
}

// Whether this column has a quote that could end quoted text in the operand. The one in USER'S
// couldn't, and nor could one that's past the operand's columns or a comment mark.
spec fn could_close(row: [Char], at: Int, fields: Fields, layout: Layout) -> Bool {
  (operand_char(row, at, fields, layout) is some('\'' | '"'))
    and not (operand_char(row, at + 1, fields, layout) is some(next) and layout.is_word_char(next))
}

spec fn operand_char(row: [Char], at: Int, fields: Fields, layout: Layout) -> Char? {
  if at < fields.operand.end and not follows_mark(row, at, fields, layout) {
    row.get(at)
  } else {
    none
  }
}

// Whether this column has a quote, and the next one of its kind could close it.
spec fn is_paired(row: [Char], at: Int, fields: Fields, layout: Layout) -> Bool {
  any close in at + 1..row.size {
    row.get(close) == row.get(at)
      and could_close(row, close, fields, layout)
      and every between in at + 1..close { row.get(between) != row.get(at) }
  }
}

// The quote that's open at column `at` of the operand.
spec fn open_quote(row: [Char], at: Int, fields: Fields, layout: Layout) -> Char? {
  if at <= fields.operand.start { return none }
  c = row.get(at - 1) else return none
  match open_quote(row, at - 1, fields, layout) {
    some(quote) => if c == quote { none } else { quote }
    none => if is_paired(row, at - 1, fields, layout) { c } else { none }
  }
}

// Whether `start..end` is the first word in these columns.
spec fn is_first_word(row: [Char], start: Int, end: Int, columns: Columns) -> Bool {
  columns.start <= start < end <= min(columns.end, row.size)
    and (every at in columns.start..start { row[at] == ' ' })
    and (every at in start..end { row[at] != ' ' })
    and (end == min(columns.end, row.size) or row[end] == ' ')
}

// Whether [prose] names the row's operation, in either case.
spec fn is_prose(row: [Char], fields: Fields, layout: Layout) -> Bool {
  any start: Int, end: Int {
    is_first_word(row, start, end, fields.operation)
      and layout.prose_operations.has(Text.from_chars(row[start..end]).upper_ascii())
  }
}

// Whether this column is in the prose that takes an operand's place, or the remark after one.
spec fn is_remark(row: [Char], at: Int, fields: Fields, layout: Layout) -> Bool {
  is_prose(row, fields, layout)
    or (not layout.has_spaced_operands and any blank, c in row {
      fields.operand.start <= blank <= at
        and c == ' '
        and open_quote(row, blank, fields, layout) is none
    })
}

spec fn is_comment(row: [Char], at: Int, fields: Fields, layout: Layout) -> Bool {
  is_label = fields.label.start <= at < fields.label.end
  is_operand =
    fields.operand.start <= at < fields.operand.end and not is_remark(row, at, fields, layout)
  follows_mark(row, at, fields, layout) or not (is_label or is_operand)
}

spec fn has_typing(row: [Char], columns: Columns) -> Bool {
  any at, c in row { columns.start <= at < columns.end and c != ' ' }
}

pub spec fn is_bare_operand(row: [Char], fields: Fields) -> Bool {
  has_typing(row, fields.operand)
    and not has_typing(row, fields.number)
    and not has_typing(row, fields.label)
    and not has_typing(row, fields.operation)
}

// Whether the operation is prose, or a comment is marked before any code is typed.
pub spec fn has_comment_for_operand(row: [Char], fields: Fields, layout: Layout) -> Bool {
  is_prose(row, fields, layout) or any mark, _ in row {
    follows_mark(row, mark, fields, layout)
      and every before in fields.label.start..mark { row[before] == ' ' }
  }
}

spec fn is_copy(word: Str, row: [Char], start: Int, end: Int) -> Bool {
  0 <= start < end <= row.size and word == Text.from_chars(row[start..end])
}

pub spec fn is_from_code(word: Str, row: [Char], fields: Fields, layout: Layout) -> Bool {
  any start: Int, end: Int {
    is_copy(word, row, start, end)
      and every at in start..end { not is_comment(row, at, fields, layout) }
  }
}

spec fn is_copied_around(word: Str, row: [Char], at: Int) -> Bool {
  any start: Int, end: Int { start <= at < end and is_copy(word, row, start, end) }
}

// Whether this column has a word's character, in the code of a row that has no quotes.
spec fn must_be_read(row: [Char], at: Int, fields: Fields, layout: Layout) -> Bool {
  (row.get(at) is some(c) and layout.is_word_char(c))
    and not is_comment(row, at, fields, layout)
    and every each in row { each is not ('\'' | '"') }
}

fn word_spans(row: [Char], fields: Fields, layout: Layout) -> List<Span> {
  // No part of a word that's read is in a comment.
  claim every word in result {
    every at in word.start..word.end { not is_comment(row, at, fields, layout) }
  }

  claim every word in result { 0 <= word.start < word.end <= row.size }
  claim every at, _ in row {
    if must_be_read(row, at, fields, layout) {
      any word in result { word.start <= at < word.end }
    }
  }

  words_within(row, label_span(row, fields, layout), layout)
    + words_within(row, operand_span(row, fields, layout), layout)
}

// Where a marked comment or the row's end stops the code. A mark counts even between quotes, so
// that a missing quote can't turn a comment into code.
fn code_end(row: [Char], fields: Fields, layout: Layout) -> Int {
  claim every at in 0..result { not follows_mark(row, at, fields, layout) }
  claim result == row.size or follows_mark(row, result, fields, layout)

  // Some listings give a comment line's mark a column of its own before the label, and a typist
  // may start early.
  margin = if fields.number.end <= fields.label.start { fields.number.end } else { 0 }
  var is_blank_so_far = true
  for at, c in row {
    invariant at == row.size
      or begins_line(row, at, fields)
        == (is_blank_so_far or at == margin or at == fields.label.start)

    if at == margin or at == fields.label.start { is_blank_so_far = true }
    if layout.comment_marks.has(c) { return at }
    if is_blank_so_far and layout.comment_line_marks.has(c) { return at }
    if c != ' ' { is_blank_so_far = false }
  }

  row.size
}

fn label_span(row: [Char], fields: Fields, layout: Layout) -> Span {
  end = min(fields.label.end, code_end(row, fields, layout))
  Span { start: min(fields.label.start, end), end }
}

fn operand_span(row: [Char], fields: Fields, layout: Layout) -> Span {
  claim 0 <= result.start <= result.end <= row.size
  claim every at in result.start..result.end { not is_comment(row, at, fields, layout) }
  claim every at in fields.operand.start..row.size {
    is_comment(row, at, fields, layout) or result.start <= at < result.end
  }

  // However quotes are paired, a remark isn't read if it has none, or only ones as in USER'S.
  claim layout.has_spaced_operands or every blank in result.start..result.end {
    if row[blank] == ' ' {
      any at in blank..row.size { could_close(row, at, fields, layout) }
    }
  }

  end = min(fields.operand.end, code_end(row, fields, layout))
  start = min(fields.operand.start, end)
  if has_prose_operation(row, fields, layout) { return Span { start, end: start } }
  if layout.has_spaced_operands { return Span { start, end } }

  var quote: Char? = none
  for at in start..end {
    invariant quote == open_quote(row, at, fields, layout)
    invariant if quote is some(open) {
      any close in at..end {
        row[close] == open and could_close(row, close, fields, layout)
      }
    }

    if quote is none and row[at] == ' ' { return Span { start, end: at } }
    quote = quote_after(quote, row, at, end, layout)
  }

  Span { start, end }
}

// The operation is the first word in its columns, since its prose may begin in them too.
fn has_prose_operation(row: [Char], fields: Fields, layout: Layout) -> Bool {
  claim result == is_prose(row, fields, layout)

  limit = min(fields.operation.end, row.size)
  start = first_nonblank(row, fields.operation.start, limit) else return false
  var end = start + 1
  while end < limit and row[end] != ' ' { end += 1 }
  prove is_first_word(row, start, end, fields.operation)

  layout.prose_operations.has(Text.from_chars(row[start..end]).upper_ascii())
}

fn first_nonblank(row: [Char], start: Int, end: Int) -> Int? {
  for at in start..min(end, row.size) {
    if row[at] != ' ' { return at }
  }

  none
}

fn is_quote(c: Char) -> Bool { c is '\'' | '"' }

// The quote that's open after column `at`, given the one that was open before it.
fn quote_after(open: Char?, row: [Char], at: Int, end: Int, layout: Layout) -> Char? {
  if open is none and opens_text(row, at, end, layout) { return row[at] }
  if open == row[at] { none } else { open }
}

// A quote opens text if the next of its kind comes before `end`, and doesn't lead into a word.
// Otherwise it's a lone quote, as in L'NAME and #'A.
fn opens_text(row: [Char], at: Int, end: Int, layout: Layout) -> Bool {
  if not is_quote(row[at]) { return false }
  for close in at + 1..end {
    if row[close] == row[at] {
      return close + 1 == end or not layout.is_word_char(row[close + 1])
    }
  }

  false
}

// Leaves out quoted text, a word that leads straight into a quote, as the type in CL8'NAME' and the
// L in L'NAME do, and a word after a lone quote that no word leads into, as in #'A.
fn words_within(row: [Char], code: Span, layout: Layout) -> List<Span> {
  claim every word in result { code.start <= word.start < word.end <= code.end }
  claim if row.all(c => not is_quote(c)) {
    every at in code.start..code.end {
      if row.get(at) is some(c) and layout.is_word_char(c) {
        any word in result { word.start <= at < word.end }
      }
    }
  }

  var words = List<Span>(), quote: Char? = none, start = code.start, is_text = false
  for at in code.start..code.end {
    invariant if row.all(c => not is_quote(c)) {
      quote is none and not is_text and every done in code.start..start {
        if row.get(done) is some(c) and layout.is_word_char(c) {
          any word in words { word.start <= done < word.end }
        }
      }
    }

    if quote is none and layout.is_word_char(row[at]) { continue }
    if start < at and not is_text and not is_quote(row[at]) { words.push(Span { start, end: at }) }
    is_text = is_quote(row[at]) and start == at
    quote = quote_after(quote, row, at, code.end, layout)
    start = at + 1
  }

  if start < code.end and not is_text { words.push(Span { start, end: code.end }) }

  words
}
