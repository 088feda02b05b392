// Types the model's printouts into files.
import ./dialect { Dialect, operand_width }
import ./model { Printout, Row }
import ../samples { Typed }

pub fn files(printout: Printout) -> Typed {
  Typed {
    listing: printout.listing.map(row => "{row_text(row, false, printout.dialect)}\n").join(""),
    index: printout.index.map(row => "{row_text(row, true, printout.dialect)}\n").join(""),
  }
}

pub fn row_text(row: Row, is_index: Bool, dialect: Dialect) -> Text {
  words = row.words
  match row.kind {
    :aside | :mark => words[0]
    :page => "[page {words[0]}]"
    :lost => "[lost {words[0]} {words[1]}-{words[2]}]"
    :unnumbered if row.style % 2 == 0 and dialect.margin is not :number_last =>
      "{line_mark(dialect)} {"{row.comment},".repeat(20)}"
    _ if is_index => entry_text(row, dialect)
    else => line_text(row, dialect)
  }
}

fn entry_text(row: Row, dialect: Dialect) -> Text {
  var words = row.words
  if row.marked is some(at) {
    words[at] = match row.style % 3 {
      0 => "{words[at]}*"
      1 => "#{words[at]}"
      else => "{words[at]} *"
    }
  }

  if dialect.has_addresses and row.kind is :entry { words.insert(1, "00017") }
  words.join(if row.style % 2 == 0 { " " } else { ", " })
}

// Each piece is a column, and what's typed from there on.
type Pieces = List<(Int, Text)>

fn line_text(line: Row, dialect: Dialect) -> Text {
  rest = if line.is_comment_line() {
    comment_line(line, dialect)
  } else {
    object_code(dialect) + [(dialect.margin.label_at, line.words[1])] + statement(line, dialect)
  }

  var text = ""
  for (column, piece) in (rest + [(dialect.margin.number_at, line.words[0])]).sorted() {
    expect text.size <= column
    text = text.pad_end(column) + piece
  }

  text
}

fn object_code(dialect: Dialect) -> Pieces {
  if dialect.margin is :indented { [(10, "7FA0*")] } else { [] }
}

// The mark is just before the label's columns, in the first of them, or further on.
fn comment_line(line: Row, dialect: Dialect) -> Pieces {
  column = dialect.margin.label_at + line.style % 3 - 1
  text = "{line.comment},".repeat(6)
  if dialect.has_comment_mark and line.style % 4 == 1 {
    object_code(dialect) + [(column, ";{text}")]
  } else {
    [(column, "{line_mark(dialect)}{text}")]
  }
}

fn line_mark(dialect: Dialect) -> Str {
  if dialect.has_slash_lines { "/" } else { "*" }
}

fn statement(line: Row, dialect: Dialect) -> Pieces {
  words = line.words[2..]
  if dialect.has_prose and words.is_empty() {
    operation = if line.style % 2 == 0 { "REM" } else { " ttl" }
    return [(dialect.operation_at(), "{operation} {"{line.comment},".repeat(6)}")]
  }

  operand = with_quotes(words, if dialect.is_spaced { " + " } else { "," }, line.style)
  remark = if line.style % 2 == 0 { line.comment } else { "IT'S,{line.comment}" }
  text = if dialect.has_comment_mark and line.style % 3 > 0 {
    "{operand};{remark}',{line.comment}"
  } else if dialect.is_spaced {
    operand.pad_end(operand_width) + remark
  } else {
    "{operand} {remark}"
  }

  operation = if line.kind is :continued { "" } else { "ADD" }
  [(dialect.operation_at(), "{operation}"), (dialect.operand_at(), text)]
}

// An operand that uses just these words. Most lines have quotes too, lone or paired.
fn with_quotes(words: [Text], separator: Str, style: Int) -> Text {
  match style % 5 {
    0 => words.join(separator)
    1 => words.map(word => "L'{word}").join(separator)
    2 => "#'A,{words.join(separator)}"
    3 => "#\"AB,{words.join(separator)}"
    else => "{words.map(word => "L'{word}").join(separator)},C'A B'"
  }
}
