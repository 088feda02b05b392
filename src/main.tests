// These tests run the real main on a simulated machine.
import server/scenarios { CommandResult, run_command, start_command }
import ./samples { Typed, mistyped, usual_columns, wide_columns }
import ./tool { expect_result, outcome_of, report_on, with_files }
import ./generated/reader

test "a faithful transcription exits with 0" with scenarios {
  expect_result(
    Typed {},
    CommandResult { stdout: "Checked 14 lines against 7 index entries: no disagreements.\n" },
  )
}

test "a disagreement exits with 1" with scenarios {
  stdout = """
    1. The listing is more likely wrong.
       Inspect:   listing page 2, line 0016, row 2 of the page (listing:10)
                  | 0016        DIV  C0UNT
       Suggested: Read C0UNT as COUNT.
       Why:       0 looks like O.
                  COUNT is on other lines of the listing.
                  C0UNT is an odd spelling for a symbol.
       Disagrees: The listing has C0UNT on line 0016, but the index doesn't.
                  The index has COUNT on line 16, but the listing doesn't.

    Checked 14 lines against 7 index entries: 1 place to inspect.

    """
  expect_result(mistyped([("DIV  COUNT", "DIV  C0UNT")]), CommandResult { exit_code: 1, stdout })
}

test "a file that can't be used exits with 2, and is named" with scenarios {
  with_files(mistyped([("[page 5]", "[page 5")]), () => {
    stderr = "proofread: index:5: this [ has no ] at the end of its line\n"
    expect run_command("listing index") == CommandResult { exit_code: 2, stderr }
    expect run_command("listing x")
      == CommandResult { exit_code: 2, stderr: "proofread: x: no such file or folder\n" }
    expect run_command("listing").exit_code == 2
    expect run_command("--help").stdout.contains("usage")
  })
}

test "a listing with no lines is named, without a row" with scenarios {
  stderr = "proofread: listing: no row has a line number in its columns\n"
  expect_result(Typed { listing: "" }, CommandResult { exit_code: 2, stderr })
}

test "a reader that goes away ends the tool with 141" with scenarios {
  with_files(Typed {}, () => {
    process = start_command("listing index")
    process.close_output()
    expect process.wait_for_exit(1m) == 141
  })
}

test "a length attribute's symbol is a use, and the comment after it isn't" with scenarios {
  listing_text = """
    [page 1]
    0001  START    LA    1,L'NAME          THE USER'S NAME
    0002           MVC   OUT(L'NAME),NAME  COPY IT
    0003  NAME     DS    8C
    0004  OUT      DS    8C
    """
  typed = Typed {
    listing: wide_columns + listing_text,
    index: "[page 2]\nNAME 3* 1 2\nOUT 4* 2\nSTART 1*\n",
  }

  stdout = "Checked 4 lines against 3 index entries: no disagreements.\n"
  expect_result(typed, CommandResult { stdout })
}

test "a character constant doesn't hide the symbol after it" with scenarios {
  listing_text = """
    [comment ;]
    [page 1]
    0001  START:   CMPB  #'A,CHAR          ; IS IT 'A'
    0002           MOV   #"AB,WORD         ; CHAR
    0003  CHAR:    .BYTE 0
    0004  WORD:    .WORD 0
    """
  typed = Typed {
    listing: wide_columns + listing_text,
    index: "[page 2]\nCHAR 3# 1\nSTART 1#\nWORD 4# 2\n",
  }

  stdout = "Checked 4 lines against 3 index entries: no disagreements.\n"
  expect_result(typed, CommandResult { stdout })
}

test "a lone quote doesn't pair with a string's or a comment's" with scenarios {
  listing_text = """
    [page 1]
    0001  START    CMP   #'A,NAME          IT'S,OUT OR A
    0002           MVC   0(L'OUT,1),=C'START NAME'  DON'T WAIT
    0003  NAME     DS    8C
    0004  OUT      DS    8C
    """
  typed = Typed {
    listing: wide_columns + listing_text,
    index: "[page 2]\nNAME 3* 1\nOUT 4* 2\nSTART 1*\n",
  }

  stdout = "Checked 4 lines against 3 index entries: no disagreements.\n"
  expect_result(typed, CommandResult { stdout })
}

test "paired quotes hide their text" with scenarios {
  listing_text = """
    [ignore A]
    [page 1]
    0001  START    DC    C'OUT OF IT',A(NAME)  IT'S OUT
    0002           DC    C'IT''S NAME',A(OUT)  THE USER'S NAME
    0003           DC    "DON'T NAME",OUT      START
    0004  NAME     DS    8C
    0005  OUT      DS    8C
    """
  typed = Typed {
    listing: wide_columns + listing_text,
    index: "[page 2]\nNAME 4* 1\nOUT 5* 2 3\nSTART 1*\n",
  }

  stdout = "Checked 5 lines against 3 index entries: no disagreements.\n"
  expect_result(typed, CommandResult { stdout })
}

test "a slip after a lone quote is read correctly" with scenarios {
  listing_text = """
    [page 1]
    0001  START    LA    1,L'NANE          THE USER'S NAME
    0002           MVC   OUT,NAME
    0003  NAME     DS    8C
    0004  OUT      DS    8C
    """
  typed = Typed {
    listing: wide_columns + listing_text,
    index: "[page 2]\nNAME 3* 1 2\nOUT 4* 2\nSTART 1*\n",
  }

  stdout = """
    1. The listing is more likely wrong.
       Inspect:   listing page 1, line 0001, row 1 of the page (listing:3)
                  | 0001  START    LA    1,L'NANE          THE USER'S NAME
       Suggested: Read NANE as NAME.
       Why:       N looks like M.
                  NAME is on other lines of the listing.
       Disagrees: The listing has NANE on line 0001, but the index doesn't.
                  The index has NAME on line 1, but the listing doesn't.

    Checked 4 lines against 3 index entries: 1 place to inspect.

    """
  expect_result(typed, CommandResult { exit_code: 1, stdout })
}

test "a comment after a lone quote doesn't bear out a reference" with scenarios {
  listing_text = """
    [page 1]
    0001  START    LA    1,L'OUT           USER'S,NAME
    0002           MVC   OUT,NAME
    0003  NAME     DS    8C
    0004  OUT      DS    8C
    """
  typed = Typed {
    listing: wide_columns + listing_text,
    index: "[page 2]\nNAME 3* 1 2\nOUT 4* 1 2\nSTART 1*\n",
  }

  stdout = """
    1. The listing is more likely wrong.
       Inspect:   listing page 1, line 0001, row 1 of the page (listing:3)
                  | 0001  START    LA    1,L'OUT           USER'S,NAME
       Why:       A symbol may be missing here, or typed outside its columns or in a comment.
       Disagrees: The index has NAME on line 1, but the listing doesn't.
       Or else:   index page 2, entry NAME, row 1 of the page (index:2)
                  | NAME 3* 1 2

    Checked 4 lines against 3 index entries: 1 place to inspect.

    """
  expect_result(typed, CommandResult { exit_code: 1, stdout })
}

test "a dropped closing quote points to its line" with scenarios {
  listing_text = """
    [page 1]
    0001  START    DC    C'HELLO THERE     IT'S,OUT
    0002           MVC   OUT,NAME
    0003  NAME     DS    8C
    0004  OUT      DS    8C
    """
  typed = Typed {
    listing: wide_columns + listing_text,
    index: "[page 2]\nNAME 3* 2\nOUT 4* 2\nSTART 1*\n",
  }

  stdout = """
    1. The listing is more likely wrong.
       Inspect:   listing page 1, line 0001, row 1 of the page (listing:3)
                  | 0001  START    DC    C'HELLO THERE     IT'S,OUT
       Why:       This word is on no other line, and has no entry in the index.
       Disagrees: The listing has HELLO on line 0001, but the index doesn't.
       Or else:   index page 2, entry NAME, row 1 of the page (index:2)
                  | NAME 3* 2

    Checked 4 lines against 3 index entries: 1 place to inspect.

    """
  expect_result(typed, CommandResult { exit_code: 1, stdout })
}

const continued_top = usual_columns + "[lines continued]\n[page 1]\n"

// These rows, and then lines 2 to 4. The index has all of their symbols on line 1.
fn with_call(rows: Str) -> Typed {
  Typed {
    listing: "{continued_top}{rows}\n"
      + "0002  ALPHA  BSS   1\n0003  BETA   BSS   1\n0004  COUNT  BSS   1\n",
    index: "[page 3]\nALPHA  2* 1\nBETA   3* 1\nCOUNT  4* 1\nSTART  1*\n",
  }
}

test "the symbols in a line's further rows are uses on that line" with scenarios {
  rows = """
    0001  START  CALL  ALPHA,
                       BETA,

    [note faint]
                       COUNT
    """
  stdout = "Checked 4 lines against 4 index entries: no disagreements.\n"
  expect_result(with_call(rows), CommandResult { stdout })
}

test "without the setting, a line's further rows are passed over" with scenarios {
  rows = """
    0001  START  CALL  ALPHA,
                       BETA,
                       COUNT
    """
  var typed = with_call(rows)
  typed.listing = typed.listing.replace("[lines continued]\n", "")
  stdout = """
    1. The listing is more likely wrong.
       Inspect:   listing page 1, line 0001, row 1 of the page (listing:3)
                  | 0001  START  CALL  ALPHA,
       Why:       A symbol may be missing here, or typed outside its columns or in a comment.
       Disagrees: The index has BETA on line 1, but the listing doesn't.
                  The index has COUNT on line 1, but the listing doesn't.
       Or else:   index page 3, entry BETA, row 2 of the page (index:3)
                  | BETA   3* 1
                  index page 3, entry COUNT, row 3 of the page (index:4)
                  | COUNT  4* 1

    Checked 4 lines against 4 index entries: 1 place to inspect.
    Passed over 2 rows with no line number.

    """
  expect_result(typed, CommandResult { exit_code: 1, stdout })
}

test "a slip is shown in its own row, on that row's page" with scenarios {
  rows = """
    0001  START  CALL  ALPHA,
                       BETA,
    [page 2]
                       C0UNT
    """
  stdout = """
    1. The listing is more likely wrong.
       Inspect:   listing page 2, line 0001, row 1 of the page (listing:7)
                  |                    C0UNT
       Suggested: Read C0UNT as COUNT.
       Why:       0 looks like O.
                  COUNT is on other lines of the listing.
                  C0UNT is an odd spelling for a symbol.
                  Changing the index instead would break references that now agree.
       Disagrees: The listing has C0UNT on line 0001, but the index doesn't.
                  The index has COUNT on line 1, but the listing doesn't.

    Checked 4 lines against 4 index entries: 1 place to inspect.

    """
  expect_result(with_call(rows), CommandResult { exit_code: 1, stdout })
}

test "a symbol that a continued line lacks is shown at its first row" with scenarios {
  rows = """
    0001  START  CALL  ALPHA,
                       BETA
    """
  stdout = """
    1. The listing is more likely wrong.
       Inspect:   listing page 1, line 0001, row 1 of the page (listing:4)
                  | 0001  START  CALL  ALPHA,
       Why:       A symbol may be missing here, or typed outside its columns or in a comment.
       Disagrees: The index has COUNT on line 1, but the listing doesn't.
       Or else:   index page 3, entry COUNT, row 3 of the page (index:4)
                  | COUNT  4* 1

    Checked 4 lines against 4 index entries: 1 place to inspect.

    """
  expect_result(with_call(rows), CommandResult { exit_code: 1, stdout })
}

test "a row that would continue anything but a numbered line is passed over" with scenarios {
  rows = """
                       PAYROLL
    0001  START  CALL  ALPHA,
                       BETA,COUNT
                 MAC   OTHER,
                       MORE
    """
  stdout = """
    Checked 4 lines against 4 index entries: no disagreements.
    Passed over 3 rows with no line number.

    """
  expect_result(with_call(rows), CommandResult { stdout })
}

test "a mark covers the rows of its line that come after it" with scenarios {
  rows = """
    0001  START  CALL  ALPHA,
                       BETA,
    [checked]
                       COUNT
    """
  var typed = with_call(rows)
  typed.index = typed.index.replace("4* 1", "4*\n[checked]")
  stdout = """
    Settled, because the paper is so:
       The listing has COUNT on line 0001, but the index doesn't.

    Checked 4 lines against 4 index entries: nothing to inspect.

    """
  expect_result(typed, CommandResult { stdout })
}

test "a continued line's number is shown at its first row" with scenarios {
  rows = """
    0001  START  BSS   1
    0002  ALPHA  BSS   1
    0003  BETA   BSS   1
    0004  COUNT  BSS   1
    0006         CALL  ALPHA,
                       BETA,COUNT
    0006         HLT
    """
  typed = Typed {
    listing: continued_top + rows,
    index: "[page 3]\nALPHA  2* 5\nBETA   3* 5\nCOUNT  4* 5\nSTART  1*\n",
  }

  stdout = """
    1. The listing is more likely wrong.
       Inspect:   listing page 1, line 0006, row 5 of the page (listing:8)
                  | 0006         CALL  ALPHA,
       Suggested: Read 0006 as 0005.
       Why:       6 looks like 5.
                  It restores the line numbering.
                  A slip in the index fits less well.
       Disagrees: Line 0006 follows line 0004.
                  The listing has ALPHA on line 0006, but the index doesn't.
                  The listing has BETA on line 0006, but the index doesn't.
                  The listing has COUNT on line 0006, but the index doesn't.
                  Line 0006 follows line 0006.
                  The index has ALPHA on line 5, but the listing doesn't.
                  The index has BETA on line 5, but the listing doesn't.
                  The index has COUNT on line 5, but the listing doesn't.
       Or else:   index page 3, entry ALPHA, row 1 of the page (index:2)
                  | ALPHA  2* 5

    Checked 6 lines against 4 index entries: 1 place to inspect.

    """
  expect_result(typed, CommandResult { exit_code: 1, stdout })
}

// These rows end page 1, and the lines from `first_lost` to 5 are lost.
fn with_lost_rest(rows: Str, first_lost: Int, entries: Str) -> Typed {
  Typed {
    listing: "{continued_top}{rows}\n[lost 2 {first_lost}-5]\n[page 3]\n0006  TOTAL  BSS   1\n",
    index: "[page 4]\n{entries}\n",
  }
}

test "a symbol that a line lacks is set aside if the line may have gone on" with scenarios {
  stdout = """
    Not checked, because listing page 2 is lost:
       TOTAL: 1

    Checked 2 lines against 2 index entries: no disagreements.

    """
  typed = with_lost_rest("0001  ONE    ADD   ONE,", 2, "ONE 1* 1\nTOTAL 6* 1")
  expect_result(typed, CommandResult { stdout })
}

test "only the last line above a lost page may have gone on" with scenarios {
  rows = """
    0001  ONE    HLT
    0002         ADD   ONE,
                       ONE,
    [note the next page is torn off]
    """
  stdout = """
    1. The listing is more likely wrong.
       Inspect:   listing page 1, line 0001, row 1 of the page (listing:4)
                  | 0001  ONE    HLT
       Why:       A symbol may be missing here, or typed outside its columns or in a comment.
       Disagrees: The index has TOTAL on line 1, but the listing doesn't.
       Or else:   index page 4, entry TOTAL, row 2 of the page (index:3)
                  | TOTAL 6* 1 2 4

    Not checked, because listing page 2 is lost:
       TOTAL: 2, 4

    Checked 3 lines against 2 index entries: 1 place to inspect.

    """
  typed = with_lost_rest(rows, 3, "ONE 1* 2\nTOTAL 6* 1 2 4")
  expect_result(typed, CommandResult { exit_code: 1, stdout })
}

test "a word that the index lacks is reported, even if its line may have gone on" with scenarios {
  stdout = """
    1. The index is more likely wrong.
       Inspect:   index page 4, entry TOTAL, row 2 of the page (index:3)
                  | TOTAL 6*
       Why:       A number may have been left out of this entry.
       Disagrees: The listing has TOTAL on line 0001, but the index doesn't.
       Or else:   listing page 1, line 0001, row 1 of the page (listing:4)
                  | 0001  ONE    ADD   TOTAL,

    Checked 2 lines against 2 index entries: 1 place to inspect.

    """
  typed = with_lost_rest("0001  ONE    ADD   TOTAL,", 2, "ONE 1*\nTOTAL 6*")
  expect_result(typed, CommandResult { exit_code: 1, stdout })
}

// The rows of the listing that the first finding shows, before "Or else:" and after it.
fn rows_shown(typed: Typed) -> Text {
  finding = report_on(typed).cut_text("\n\n").0
  finding.split_text("Or else:")
    .map(part => part.split_text("(listing:").list()[1..].map(rest => rest.cut(')').0).join(" "))
    .filter(rows => not rows.is_empty())
    .join(", or else ")
}

const three_rows = """
  0001  START  CALL  ALPHA,
                     BETA,
                     COUNT
  """

test "a use that moves to its line is shown in its own row" {
  var typed = with_call(three_rows)
  typed.index = typed.index.replace("4* 1", "4*\n[checked]")
  expect rows_shown(typed) == "6"

  // A line is one place, however many of its rows are shown.
  typed.index = typed.index.replace("2* 1", "2*\n[checked]")
  expect rows_shown(typed) == "4 6" and report_on(typed).ends_with(": 1 place to inspect.\n")
}

test "a use that moves to another line with its number has its own row under Or else" {
  var typed = with_call("0001         NOP\n{three_rows}")
  typed.index = typed.index.replace("4* 1", "4*\n[checked]")
  expect rows_shown(typed) == "4, or else 7"
}

test "a word that runs outside its columns is shown in its own row" {
  typed = with_call(three_rows.replace(" BETA", "BETA"))
  expect rows_shown(typed) == "5" and report_on(typed).contains("runs outside its columns")
  expect rows_shown(with_call(three_rows.replace(" BETA", "BETA").replace(" COUNT", "COUNT")))
    == "5 6"

  // Here what's read of it is set aside.
  lost = Typed { ..typed, index: typed.index.replace("START", "[lost 3 COUNT-START]\nSTART") }
  expect report_on(lost).contains("   ETA: 0001\n") and rows_shown(lost) == "5"
}

test "a row that strays from its columns doesn't hide a slip in another row of its line" {
  rows = three_rows.replace(" BETA", "BETA")
  expect rows_shown(with_call(rows.replace("COUNT", "C0UNT"))) == "5 6"
  expect rows_shown(with_call(rows.replace("0001", "0007"))).starts_with("4 5")
}

test "a continuation row is shown without the spaces that fill it out" {
  expect report_on(with_call(three_rows.replace("COUNT", "C0UNT\u{a0}\u{a0}")))
    .contains(" C0UNT\n   Suggested:")
}

test "an entry that's indented is refused by its row" with scenarios {
  listing_text = """
    [page 1]
    0001  TABLE  ADD   TOTAL
    0002  TOTAL  ADD   TABLE
    0003         STO   TOTAL
    """
  typed = Typed {
    listing: usual_columns + listing_text,
    index: "[page 2]\nTABLE 1* 2\n TOTAL 2* 1 3\n",
  }

  stderr = "proofread: index:3: this row is indented, but it begins with the symbol TOTAL, "
    + "which has no entry. An entry starts at the margin\n"
  expect_result(typed, CommandResult { exit_code: 2, stderr })
}

test "an indented row is read as numbers unless it begins with a clear symbol of the listing" {
  // These are a comment's word, a constant, a register, a faded symbol, and one that isn't first.
  row = each("YET", "0FF", "AC", "?NE", "17 ONE")
  typed = mistyped([
    ("[page 1]", "[ignore AC]\n[page 1]"),
    ("DEC  10", "DEC  0FF,AC,?NE,ONE"),
    ("23* 17", "23* 17\n  {row}"),
  ])

  expect report_on(typed).contains("The index has TEMP2 on line {row.words().last() else ""},")
}

test "an indented symbol that has an entry is a mistyped number" with scenarios {
  listing_text = """
    [page 1]
    0008  IO     HLT
    0009  TOTAL  BSS   1
    0010         ADD   TOTAL
    """
  typed = Typed {
    listing: usual_columns + listing_text,
    index: "[page 2]\nIO 8*\nTOTAL 9*\n      IO\n",
  }

  stdout = """
    1. The index is more likely wrong.
       Inspect:   index page 2, entry TOTAL, row 3 of the page (index:4)
                  |       IO
       Suggested: Read IO as 10.
       Why:       I looks like 1, and O looks like 0.
       Disagrees: The listing has TOTAL on line 0010, but the index doesn't.
                  The index has TOTAL on line IO, but the listing doesn't.

    Checked 3 lines against 2 index entries: 1 place to inspect.

    """
  expect_result(typed, CommandResult { exit_code: 1, stdout })
}

test "a skipped entry is the index's fault, even if it leaves out definitions" with scenarios {
  label = each("BIT", "DONE")
  listing_text = """
    [definitions unlisted]
    [page 1]
    0001  START  TRA   {label}
    0002  {label.pad_end(6)} TRA   START
    """
  stdout = """
    1. The index is more likely wrong.
       Inspect:   index page 2, entry START, row 1 of the page (index:2)
                  | START 2
       Why:       An entry may be missing near here. If the paper has none, [ignore] the name.
       Disagrees: The listing has {label} on line 0001, but the index doesn't.
       Or else:   listing page 1, line 0001, row 1 of the page (listing:4)
                  | 0001  START  TRA   {label}

    Checked 2 lines against 1 index entry: 1 place to inspect.

    """
  typed = Typed { listing: usual_columns + listing_text, index: "[page 2]\nSTART 2\n" }
  expect_result(typed, CommandResult { exit_code: 1, stdout })
}

const example_listing: [u8] = embed "../example/listing.txt"
const example_index: [u8] = embed "../example/index.txt"
const example_report: [u8] = embed "../example/report.txt"

test "the example gives the report that's kept beside it" with scenarios {
  files = [("example/listing.txt", example_listing), ("example/index.txt", example_index)]
  scenarios.run(main, autostart: false, files: files, () => {
    expect run_command("example/listing.txt example/index.txt")
      == CommandResult { exit_code: 1, stdout: example_report.utf8_lossy() }
  })
}

test "README.md's rounds of marking end with nothing to inspect" {
  var typed = Typed {
    listing: example_listing.utf8_lossy().replace("T0TAL", "TOTAL").replace("0070", "0010"),
    index: example_index.utf8_lossy(),
  }.with_marks(["21*  5"])

  expect reader.rows_to_inspect(report_on(typed)).map(spot => spot.row + 1) == [7, 20]

  typed = typed.with_marks(["ONE TO THE TOTAL", "BSS   50"])
  expect report_on(typed).contains("entry TOTAL, row 7 of the page (index:9)")

  expected = """
    Settled, because the paper is so:
       The listing has TABLE on lines 0005, 0021, but the index doesn't.
       The index has TA8LE on lines 21, 5, but the listing doesn't.

    Not checked, because listing page 3 is lost:
       MEAN: 14
       PRINT: 13

    Checked 16 lines against 7 index entries: nothing to inspect.

    """
  expect outcome_of(typed.with_marks(["6  8"])) == Outcome { report: expected, is_clean: true }
}

test "a form feed at the top of a page takes up no column" {
  expect outcome_of(mistyped([("START  11*", "\u{c}START  11*")])).is_clean
  expect outcome_of(mistyped([("0015", "\u{c}0015")])).is_clean
}

test "pages that each begin with a byte-order mark may be joined" with scenarios {
  typed = Typed {
    listing: "\u{feff}{usual_columns}[page 1]\n0001  START  HLT\n"
      + "\u{feff}[page 2]\n\u{feff}0002  TOTAL  TRA   START\n",
    index: "\u{feff}[page 8]\nSTART 1* 2\n\u{feff}[page 9]\nTOTAL 2*\n",
  }

  stdout = "Checked 2 lines against 2 index entries: no disagreements.\n"
  expect_result(typed, CommandResult { stdout })
}

test "a slip after a byte-order mark is reported on its own page" with scenarios {
  listing_text = """
    [columns number 33-36 label 1-6 operation 8-12 operand 14-30]
    [page 1]
    TOTAL  BSS   1                  0001
    \u{feff}[page 2]
           ADD   T0TAL              0002
    """
  stdout = """
    1. The listing is more likely wrong.
       Inspect:   listing page 2, line 0002, row 1 of the page (listing:5)
                  |        ADD   T0TAL              0002
       Suggested: Read T0TAL as TOTAL.
       Why:       0 looks like O.
                  TOTAL is on other lines of the listing.
                  T0TAL is an odd spelling for a symbol.
                  Changing the index instead would break references that now agree.
       Disagrees: The listing has T0TAL on line 0002, but the index doesn't.
                  The index has TOTAL on line 2, but the listing doesn't.

    Checked 2 lines against 1 index entry: 1 place to inspect.

    """
  typed = Typed { listing: listing_text, index: "[page 9]\nTOTAL 1* 2\n" }
  expect_result(typed, CommandResult { exit_code: 1, stdout })
}

test "an indented page break or lost page still counts" {
  expect report_on(mistyped([("[page 2]", "     [page 2]"), ("DIV  COUNT", "DIV  C0UNT")]))
    .contains("listing page 2, line 0016, row 2 of the page")
  expect outcome_of(Typed {}.without_page(2, "     [lost 2 15-18]")).is_clean
  expect outcome_of(mistyped([("[page 5]", " [page 5]")])).is_clean
}

test "a joint suggestion says where each of its words is" {
  text = report_on(mistyped([("COUNT  20*", "C0UNT  20*"), ("DIV  COUNT", "DIV  COUNY")]))
  expect text.starts_with("1. The listing and the index are both likely to be wrong.")
  expect text.contains("Read COUNY as COUNT (listing:10).\n")
  expect text.contains("Read C0UNT as COUNT (index:2).\n")
}

test "a suggestion says which of two equal numbers it's for" {
  text = report_on(mistyped([("13 15", "18 18")]))
  expect text.contains("Read the 1st 18 as 13") and text.contains("Read the 2nd 18 as 15")
  expect report_on(mistyped([("13 15", "18\n  18")])).contains("Read 18 as 13")

  typed = Typed { listing: wide_columns + "[page 1]\n0008  B", index: "[page 2]\nB B" }
  expect report_on(typed).contains("Read the 2nd B as 8.")
}

test "a suggestion says which of two equal words in a row it's for" {
  listing_text = """
    [definitions unlisted]
    [page 1]
    0001  LOOP1    TRA   LOOP1
    0002  LOOP2    TRA   LOOP1
       8           BSS   8
    0004           TRA   LOOP2
    """
  text =
    report_on(Typed { listing: wide_columns + listing_text, index: "[page 2]\nLOOP1 2\nLOOP2 1 4" })
  expect text.contains("Read the 2nd LOOP1 as LOOP2.") and text.contains("Read the 1st 8 as 0003.")

  typed = Typed {
    listing: wide_columns + "[skip 1]\n[page 1]\n0013  B",
    index: "[page 2]\nB 18 18",
  }

  expect report_on(typed).contains("Read the 2nd 18 as 13.")

  marked = Typed {
    listing: wide_columns + "[alphabet #A-Z0-9]\n[page 1]\n0013  B\n0014           TRA   B",
    index: "[page 2]\nB\t#18 18",
  }

  expect report_on(marked).contains("Read the 1st 18 as 13")
}

test "the report says why the other file is cleared" {
  expect report_on(mistyped([("0011 START", "0011 XTART")]))
    .contains("Changing the index instead would break the alphabetical order.")
  expect report_on(mistyped([("13 15", "18 15")]))
    .contains("Changing the listing instead would break the line numbering.")
}

test "a disagreement with no reading still has a page and a line" {
  expect report_on(mistyped([("0016        DIV  COUNT", "            DIV  COUNT")])) == """
    1. The listing is more likely wrong.
       Inspect:   listing page 2, line 0017, row 3 of the page (listing:11)
                  | 0017        STO  TEMP2
       Why:       A line may have been skipped, repeated or misnumbered here.
       Disagrees: Line 0017 follows line 0015.
                  The index has COUNT on line 16, but the listing doesn't.
       Or else:   listing page 2, line 0015, row 1 of the page (listing:9)
                  | 0015        CLA  TEMP1

    Checked 13 lines against 7 index entries: 1 place to inspect.
    Passed over 1 row with no line number.

    """
}

test "a control character in a file doesn't reach the terminal" {
  expect not report_on(mistyped([("12* 14", "12* 14\u{1b}[2J")])).contains("\u{1b}")
}

test "the largest numbers and columns don't overflow" {
  huge = "9223372036854775807"
  columns = "[columns number 1-20 label 22-25 operation 27-29 operand 31-{huge}]"
  listing_text =
    "{columns}\n[step {huge}]\n[page 1]\n{huge}  A\n{huge}0 A\n0\n[lost 2 {huge}-{huge}]"
  expect report_on(Typed { listing: listing_text, index: "[page 3]\nA 1 {huge}0" })
    .contains("to inspect")
}
