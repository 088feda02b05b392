const columns = "[columns number 1-4 label 6-11 operation 13-16 operand 18-40]\n"

test "a line knows its page, and unnumbered rows are only counted" {
  listing = parse(
    "\u{feff}" + columns + """
      [page 1]
      0001 START  CLA  ONE

      [note the corner is torn]
      [page 1a]\r
           PAGE TWO OF THE PROGRAM
      *    TYPED FROM  THE MARGIN
      0002        HLT
      """
  )

  expect listing.lines.map(line => (line.number, line.place())) == [
    ("0001", Place { side: :listing, page: "1", position: 1, row: 3 }),
    ("0002", Place { side: :listing, page: "1a", position: 3, row: 9 }),
  ]

  expect listing.unnumbered_rows == 2
}

test "a no-break space separates the words of a setting" {
  listing = parse(columns + "[prose REM\u{a0}HLT]\n[page 1]\n0001        HLT  ALL DONE")
  expect listing.lines[0].rows[0].words.is_empty()
}

test "an indented literal in brackets isn't the typist's own line" {
  expect parse(columns + "[page 1]\n0001\n                 [XWD 1,2]").unnumbered_rows == 1
}

test "a listing that can't be checked is refused, with the row at fault" {
  expect parse("") fails Unusable { row: none, .. }
  expect parse(columns + "0001") fails Unusable { row: some(2), .. }
  expect parse("[page 1]\n0001") fails Unusable { row: some(2), .. }
  expect parse(columns + "[page 1\n0001") fails Unusable { row: some(2), .. }
  expect parse(columns + "[page]\n0001") fails Unusable { row: some(2), .. }
  expect parse(columns + "[step 0]") fails Unusable { row: some(2), .. }
  expect parse(columns + "[page 1]\n0001\n[step 2]") fails Unusable { row: some(4), .. }
}

test "a mark is for the line above it, and isn't a row of the page" {
  mark = each("[checked]", "[checked JM 9 Jan]", "  [checked]", "\t[checked JM]", " [ checked ] ")
  between = each("", "\n", "[note faint]\n", "[checked]\n", "\n [note faint]\n\n")
  listing = parse(columns + "[page 1]\n0001\n0002\n{between}{mark}\n0003")
  expect listing.lines.map(line => (line.is_checked, line.place().position))
    == [(false, 1), (true, 2), (false, 3)]
  expect listing.unnumbered_rows == 0
}

test "a mark that isn't below a numbered line is refused by its own row" {
  above = each("[page 2]", "[lost 2 2-3]", "[lost 1 2-3]", "     A HEADING")
  expect parse(
    columns + "[page 1]\n0001\n{above}\n[note faint]\n  [checked]\n[page 3]\n[checked]"
  ) fails Unusable { row: some(6), .. }
  expect parse("[checked]\n" + columns) fails Unusable { row: some(1), .. }
  expect parse(columns + "[checked]") fails Unusable { row: some(2), .. }
}

test "a mark that isn't closed is refused, even if it's indented" {
  mark = each("[checked", "  [checked", "  [checked JM", "  [checked] JM")
  expect parse(columns + "[page 1]\n0001\n{mark}") fails Unusable { row: some(4), .. }
}
