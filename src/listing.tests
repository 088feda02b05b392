const columns = "[columns number 1-4 label 6-11 operation 13-16 operand 18-40]\n"

test "a line knows its page, and unnumbered rows are only counted" {
  listing = parse(
    "\u{feff}" + columns + """
      [page 1]
      0001 START  CLA  ONE

      [note the corner is torn]
      [page 1a]\r
           PAGE TWO OF THE PROGRAM
      *    TYPED FROM  THE MARGIN
      0002        HLT
      """
  )

  expect listing.lines.map(line => (line.number, line.place())) == [
    ("0001", Place { side: :listing, page: "1", position: 1, row: 3 }),
    ("0002", Place { side: :listing, page: "1a", position: 3, row: 9 }),
  ]

  expect listing.unnumbered_rows == 2
}

test "a no-break space separates the words of a setting" {
  listing = parse(columns + "[prose REM\u{a0}HLT]\n[page 1]\n0001        HLT  ALL DONE")
  expect listing.lines[0].rows[0].words.is_empty()
}

test "an indented literal in brackets isn't the typist's own line" {
  expect parse(columns + "[page 1]\n0001\n                 [XWD 1,2]").unnumbered_rows == 1
}

test "a listing that can't be checked is refused, with the row at fault" {
  expect parse("") fails Unusable { row: none, .. }
  expect parse(columns + "0001") fails Unusable { row: some(2), .. }
  expect parse("[page 1]\n0001") fails Unusable { row: some(2), .. }
  expect parse(columns + "[page 1\n0001") fails Unusable { row: some(2), .. }
  expect parse(columns + "[page]\n0001") fails Unusable { row: some(2), .. }
  expect parse(columns + "[step 0]") fails Unusable { row: some(2), .. }
  expect parse(columns + "[page 1]\n0001\n[step 2]") fails Unusable { row: some(4), .. }
}

test "a mark is for the line above it, and isn't a row of the page" {
  mark = each("[checked]", "[checked JM 9 Jan]", "  [checked]", "\t[checked JM]", " [ checked ] ")
  between = each("", "\n", "[note faint]\n", "[checked]\n", "\n [note faint]\n\n")
  listing = parse(columns + "[page 1]\n0001\n0002\n{between}{mark}\n0003")
  expect listing.lines.map(line => (line.is_checked, line.place().position))
    == [(false, 1), (true, 2), (false, 3)]
  expect listing.unnumbered_rows == 0
}

test "a mark that isn't below a numbered line is refused by its own row" {
  above = each("[page 2]", "[lost 2 2-3]", "[lost 1 2-3]", "     A HEADING")
  expect parse(
    columns + "[page 1]\n0001\n{above}\n[note faint]\n  [checked]\n[page 3]\n[checked]"
  ) fails Unusable { row: some(6), .. }
  expect parse("[checked]\n" + columns) fails Unusable { row: some(1), .. }
  expect parse(columns + "[checked]") fails Unusable { row: some(2), .. }
}

test "a mark that isn't closed is refused, even if it's indented" {
  mark = each("[checked", "  [checked", "  [checked JM", "  [checked] JM")
  expect parse(columns + "[page 1]\n0001\n{mark}") fails Unusable { row: some(4), .. }
}

// Each line's words, with a | between its rows, and then how many rows were passed over.
fn continued(rows: [Str], settings: Str = "") -> Text {
  listing = parse("{columns}[lines continued]\n{settings}\n[page 1]\n{rows.join("\n")}")
  lines = listing.lines.map(line => {
    line.rows.map(row => row.words.map(word => word.text).join(" ")).join("|")
  })

  "{lines.join(", ")} +{listing.unnumbered_rows}"
}

const call = "0001 TOP    CALL A,"

// A row that has this from the operand's first column on.
fn operand(text: Str) -> Text { " ".repeat(17) + text }

test "a line goes on past blank rows, notes, marks and page breaks" {
  between = each("", "\u{a0}", "[note faint]", " [checked]", "[page 2]")
  expect continued([call, between, operand("B,"), between, "\t\t C", "0002        TRA  D"])
    == "TOP A|B|C, D +0"
}

test "a row that has anything but an operand in its fields is passed over, and ends the line" {
  other = each(
    "     L           B",
    "            MAC  B",
    "               C B",
    "*                B",
    "     HEADING",
    "{" ".repeat(40)}B",
  )

  expect continued([call, other, operand("C")]) == "TOP A +2"
}

test "a row continues nothing at the top of the listing or after a [lost] line" {
  expect continued([operand("B"), call]) == "TOP A +1"
  lost = each("[lost 1 2-3]", "[lost 2 2-3]\n[page 3]")
  expect continued([call, lost, operand("B"), operand("C")]) == "TOP A +2"
}

test "what's outside the fields has no say in whether a row continues a line" {
  expect continued([call, "    +{" ".repeat(12)}{"B".pad_end(30)}X"]) == "TOP A|B +0"
}

test "a word or a quote never runs into the next row" {
  expect continued(["0001        DC   AL", operand("PHA")]) == "AL|PHA +0"
  expect continued(["0001        DC   C'A,", operand("B,C'")]) == "A|B +0"
}

test "each row has its own comment" {
  rows = ["0001        CALL A, NOT X", operand("B, NOR Y"), operand(" NOR Z"), operand("C;W")]
  expect continued(rows.map(row => row[..]), "[comment ;]") == "A|B||C +0"
  expect continued([call, operand("*B"), operand(";C"), operand("D")], "[comment ;]")
    == "TOP A|||D +0"
}

test "a row that continues a comment line or prose is a comment too" {
  first = each("0001 * SEE", "0001*SEE", "0001             ; SEE", "0001        rem  SEE")
  rows = [first, operand("A"), operand("B"), "0002        TRA  C;", operand("D")]
  expect continued(rows, "[comment ;]\n[prose REM]") == "||, C|D +0"
}

test "an operand may begin in a line's second row" {
  first = each("0001        CALL", "0001        CALL ; SEE", "0001")
  expect continued([first, operand("A")], "[comment ;]") == "|A +0"
}

test "a mark below any row of a line covers it, but not one below a page break inside it" {
  top = "{columns}[lines continued]\n[page 1]\n"
  var rows: List<Text> = [call, operand("B,"), operand("C"), "0002"]
  rows.insert(each(1..4), "[checked]")
  expect parse(top + rows.join("\n")).lines.map(line => line.is_checked) == [true, false]
  expect parse("{top}{call}\n[page 2]\n[checked]\n{operand("B")}") fails Unusable {
    row: some(6),
    ..,
  }
}

test "without the setting, a mark below a continuation row is refused" {
  expect parse("{columns}[page 1]\n{call}\n{operand("B")}\n[checked]") fails Unusable {
    row: some(5),
    ..,
  }
}
