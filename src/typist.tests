// Types the model's printouts into files.
import ./model { Printout, Row }
import ./samples { Typed }

pub fn files(printout: Printout) -> Typed {
  Typed {
    listing: printout.listing.map(row => "{row_text(row)}\n").join(""),
    index: printout.index.map(row => "{row_text(row)}\n").join(""),
  }
}

pub fn row_text(row: Row) -> Text {
  words = row.words
  match row.kind {
    :aside => words[0]
    :page => "[page {words[0]}]"
    :lost => "[lost {words[0]} {words[1]}-{words[2]}]"
    :line => {
      operand = with_quotes(words[2..], row.style)
      comment = if row.style % 2 == 0 { row.comment } else { "IT'S,{row.comment}" }
      "{words[0].pad_end(8)}{words[1].pad_end(11)}ADD {operand} {comment}"
    }
    :entry => words.join(" ")
  }
}

// An operand that uses just these words. Most lines have quotes too, lone or paired.
fn with_quotes(words: [Text], style: Int) -> Text {
  match style % 5 {
    0 => words.join(",")
    1 => words.map(word => "L'{word}").join(",")
    2 => "#'A,{words.join(",")}"
    3 => "#\"AB,{words.join(",")}"
    else => "{words.map(word => "L'{word}").join(",")},C'A B'"
  }
}
