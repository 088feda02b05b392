fn parse_with(row: Str, settings: [Str]) -> Statement {
  var layout = Layout {}
  layout.set("columns number 1-4 label 6-11 operation 13-16 operand 18-40".words().list())
  for setting in settings { layout.set(setting.words().list()) }
  parse(row, layout.fields else panic("the columns were just set"), layout)
}

fn words_of(row: Str, settings: [Str] = []) -> Text {
  parse_with(row, settings).words.map(word => word.text).join(" ")
}

test "the label and the operand are read from their columns" {
  expect parse_with("0012 LOOP   ADD  TABLE+1,X2", []) == Statement {
    number: "0012",
    number_column: 0,
    words: [
      CodeWord { text: "LOOP", column: 5, is_label: true, room: 6 },
      CodeWord { text: "TABLE", column: 17, is_label: false, room: 18 },
      CodeWord { text: "1", column: 23, is_label: false, room: 14 },
      CodeWord { text: "X2", column: 25, is_label: false, room: 15 },
    ],
  }

  expect parse_with("", []) == Statement { number: "", number_column: 0, words: [] }
  expect words_of("0012 L?OP:  ADD  TØP") == "L?OP TØP"
  expect words_of("0012 LOOP\t TOP") == "LOOP TOP"
}

test "words in comments aren't read" {
  expect words_of("0012 * LOOP ADD  TOTAL") == ""
  expect words_of("0012*LOOP   ADD  TOTAL") == ""
  expect words_of("0012    * A LONG COMMENT") == ""
  expect words_of("0012        ADD  TOTAL  AND COUNT") == "TOTAL"
  expect words_of("0012        HLT    TOTAL IS DONE") == ""
  expect words_of("0012        ADD  TOTAL;COUNT", ["comment ;"]) == "TOTAL"
  expect words_of("0012 A;LOOP ADD  TOTAL", ["comment ;"]) == "A"
  expect words_of("0012 /LOOP  ADD  TOTAL", ["comment-line /"]) == ""
  expect words_of("0012 LOOP   REM  TOTAL", ["prose rem"]) == "LOOP"
  expect words_of("0012        ADD  A, B                   COUNT", ["operands spaced"]) == "A B"
  expect words_of("0012        ADD  \"A ;SAY \"HI THERE\"", ["operands spaced", "comment ;"]) == ""
}

test "a no-break space sets a comment apart as a blank does" {
  expect words_of("0012        ADD  TOTAL\u{a0}AND COUNT") == "TOTAL"
  expect words_of("0012\u{a0}\u{a0}* KEEP A RUNNING TOTAL") == ""
}

test "prose may begin in the operation's own columns" {
  expect words_of("0012 LOOP   Z A TOTAL", ["prose Z"]) == "LOOP"
  expect words_of("0012 LOOP    z A TOTAL", ["prose Z"]) == "LOOP"
  expect words_of("0012 LOOP   ZZ   TOTAL", ["prose Z"]) == "LOOP TOTAL"
  expect words_of("0012 LOOP   A Z  TOTAL", ["prose Z"]) == "LOOP TOTAL"
  expect words_of("0012 LOOP   Z    TOTAL", ["prose ZZ"]) == "LOOP TOTAL"
}

const wide_margins = "columns number 3-6 label 14-19 operation 21-24 operand 26-40"

test "a comment mark counts anywhere to the left of the label" {
  expect words_of("  0012 0100 ;KEEP A RUNNING TOTAL", [wide_margins, "comment ;"]) == ""
  expect words_of("  0012 0100* LOOP   ADD  TOTAL", [wide_margins]) == "LOOP TOTAL"
}

test "a comment line may begin to the left of the number's columns" {
  expect parse_with("* KEEP A RUNNING TOTAL", [wide_margins])
    == Statement { number: "", number_column: 2, words: [] }
  expect parse_with("* 0012       KEEP A TOTAL", [wide_margins])
    == Statement { number: "0012", number_column: 2, words: [] }
}

test "a comment line keeps a number that's on its right, even a mistyped one" {
  columns = "columns number 20-23 label 3-8 operation 10-12 operand 14-18"
  expect parse_with("* KEEP THE TOTAL   00I2", [columns])
    == Statement { number: "00I2", number_column: 19, words: [] }
}

test "a row is misaligned if its number or a word runs into a column that's no field's" {
  expect parse_with("0012        ADD TOTAL", []).is_misaligned
  expect parse_with("0012  BUFFER BSS 1", []).is_misaligned
  expect parse_with(" 0012", []).is_misaligned
  expect not parse_with("0012 BUFFER:BSS  1", []).is_misaligned
  expect not parse_with("0012 * A COMMENT RUNS OVER EVERY EDGE OF THE COLUMNS", []).is_misaligned

  touching = "columns number 4-7 label 8-11 operation 12-14 operand 15-20"
  expect not parse_with("PAY0012LOOPADDTOTAL", [touching]).is_misaligned
}

test "a star doesn't always begin a comment" {
  expect words_of("0012*LOOP   ADD  TOTAL", ["comment-line /"]) == "LOOP TOTAL"
  expect words_of("0012        TRA  *+SIZE*TWO") == "SIZE TWO"
}

test "quoted text and its type aren't read" {
  expect words_of("0012        CLC  =CL4'END ',CARD LAST") == "CARD"
  expect words_of("0012        DC   \"IT'S A\",B C") == "B"
  expect words_of("0012        DC   A,'NEVER CLOSED") == "A"
}

test "the word after a lone quote is read only if a word leads into the quote" {
  expect words_of("0012        MVC  OUT(L'NAME),IN") == "OUT NAME IN"
  expect words_of("0012        MOV  #\"AB,WORD") == "WORD"
  expect words_of("0012        MOV  WORD,#'A") == "WORD"
  expect words_of("0012        MOV  #'+,WORD") == "WORD"
  expect words_of("0012        DC   C'A''B,WORD") == "WORD"
  expect words_of("0012        DC   C'HELLO THERE") == "HELLO"
  expect words_of("0012        DC   C'HELLO THERE", ["operands spaced"]) == "HELLO THERE"
  expect words_of("0012 L'TOP  DC  X'A,B") == "TOP B"
}

test "a quote looks no further than its columns or a comment mark" {
  expect words_of("0012 A'B    DC'  C'") == "B"
  expect words_of("0012        DC   C'A B                 'X") == ""
  expect words_of("0012        DC   C'A B                  '") == "A"
  expect words_of("0012        DC   C'A B;'", ["comment ;"]) == "A"
  expect words_of("0012        DC   C'A B'#X", ["comment #", "alphabet #A-Z0-9"]) == ""
}

test "only the next quote of its kind can close a quote" {
  expect words_of("0012        LA   L'A  SAY \"B\" C") == "A"
  expect words_of("0012        LA   L'A  SAY 'B' C") == "A"
  expect words_of("0012        LA   L'A  IT'? B") == "A"
  expect words_of("0012        LA   L'A  IT'$ B", ["alphabet $A-Z0-9"]) == "A"
}

test "the wrong quotes can still be paired, as README.md says" {
  expect words_of("0012        LA   L'NAME  USERS' NAMES") == ""
  expect words_of("0012        LA   L'NAME  USERS',NAMES") == "NAMES"
  expect words_of("0012        MVC  OUT(L'IN),=C' '") == "OUT"
}

test "a quote that's in the alphabet is part of a symbol" {
  expect words_of("0012 A'     MOV  A',B  COPY IT", ["alphabet 'A-Z0-9"]) == "A' A' B"
}

test "a word after a lone quote has the room that the operand leaves" {
  expect parse_with("0012        LA   L'NAME  THE USER'S NAME", []).words
    == [CodeWord { text: "NAME", column: 19, is_label: false, room: 21 }]
}

// Each part of an operand, and the symbols that it uses. The test tries both kinds of quote.
table Term      | typed: Str         | symbols: Str {
  symbol        | "NAME"             | "NAME"
  length        | "L'SIZE"           | "SIZE"
  indexed       | "OUT(L'IN+N)"      | "OUT IN N"
  character     | "#'A"              | ""
  characters    | "#\"AB+BIAS"       | "BIAS"
  string        | "=CL8'NOT, THIS '" | ""
  doubled_quote | "C'IT''S OUT'"     | ""
  other_quote   | "\"DON'T READ\""   | ""
}

// A remark that nothing sets apart has its quotes inside words, which is README.md's limit.
table Remark | typed: Str {
  missing    | ""
  plain      | " COPY IT"
  apostrophe | " THE USER'S NAME"
  several    | "  IT'S,OUT OR 5\"X O'CLOCK"
}

// What may follow a comment mark, or the operand's last column.
table Aside | typed: Str {
  missing   | ""
  closing   | "' END"
  quoted    | "IS IT 'A' OR \"B\" THEN"
}

test "an operand gives just its symbols, whatever quotes it and its comment have" (
  terms: List<Term>,
  remark: Remark,
  aside: Aside,
  is_marked: Bool,
  is_spaced: Bool,
  swaps_quotes: Bool,
) {
  operand = terms.map(term => term.typed).join(if is_spaced { ", " } else { "," })
  code = "0012 LOOP   MVC  {operand}{if is_spaced { "" } else { remark.typed }} "
  row = if is_marked { "{code};{aside.typed}" } else { "{code} {aside.typed}" }
  last_column = if is_marked { row.size } else { code.size + 1 }
  columns = "columns number 1-4 label 6-11 operation 13-16 operand 18-{last_column}"
  var settings: List<Str> = [columns, "comment ;"]
  if is_spaced { settings.push("operands spaced") }

  swapped = row.replace("'", "`").replace("\"", "'").replace("`", "\"")
  symbols = terms.flat_map(term => term.symbols.words().list())
  expect words_of(if swaps_quotes { swapped } else { row }, settings).words().list()
    == ["LOOP"] + symbols
}
