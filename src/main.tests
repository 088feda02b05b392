// These tests run the real main on a simulated machine.
import server/scenarios { CommandResult, run_command, start_command }
import ./samples { Typed, mistyped, usual_columns, wide_columns }
import ./tool { expect_result, outcome_of, report_on, with_files }
import ./generated/reader

test "a faithful transcription exits with 0" with scenarios {
  expect_result(
    Typed {},
    CommandResult { stdout: "Checked 14 lines against 7 index entries: no disagreements.\n" },
  )
}

test "a disagreement exits with 1" with scenarios {
  stdout = """
    1. The listing is more likely wrong.
       Inspect:   listing page 2, line 0016, row 2 of the page (listing:10)
                  | 0016        DIV  C0UNT
       Suggested: Read C0UNT as COUNT.
       Why:       0 looks like O.
                  COUNT is on other lines of the listing.
                  C0UNT is an odd spelling for a symbol.
       Disagrees: The listing has C0UNT on line 0016, but the index doesn't.
                  The index has COUNT on line 16, but the listing doesn't.

    Checked 14 lines against 7 index entries: 1 place to inspect.

    """
  expect_result(mistyped([("DIV  COUNT", "DIV  C0UNT")]), CommandResult { exit_code: 1, stdout })
}

test "a file that can't be used exits with 2, and is named" with scenarios {
  with_files(mistyped([("[page 5]", "[page 5")]), () => {
    stderr = "proofread: index:5: this [ has no ] at the end of its line\n"
    expect run_command("listing index") == CommandResult { exit_code: 2, stderr }
    expect run_command("listing x")
      == CommandResult { exit_code: 2, stderr: "proofread: x: no such file or folder\n" }
    expect run_command("listing").exit_code == 2
    expect run_command("--help").stdout.contains("usage")
  })
}

test "a listing with no lines is named, without a row" with scenarios {
  stderr = "proofread: listing: no row has a line number in its columns\n"
  expect_result(Typed { listing: "" }, CommandResult { exit_code: 2, stderr })
}

test "a reader that goes away ends the tool with 141" with scenarios {
  with_files(Typed {}, () => {
    process = start_command("listing index")
    process.close_output()
    expect process.wait_for_exit(1m) == 141
  })
}

test "an entry that's indented is refused by its row" with scenarios {
  listing_text = """
    [page 1]
    0001  TABLE  ADD   TOTAL
    0002  TOTAL  ADD   TABLE
    0003         STO   TOTAL
    """
  typed = Typed {
    listing: usual_columns + listing_text,
    index: "[page 2]\nTABLE 1* 2\n TOTAL 2* 1 3\n",
  }

  stderr = "proofread: index:3: this row is indented, but it begins with the symbol TOTAL, "
    + "which has no entry. An entry starts at the margin\n"
  expect_result(typed, CommandResult { exit_code: 2, stderr })
}

test "an indented row is read as numbers unless it begins with a clear symbol of the listing" {
  // These are a comment's word, a constant, a register, a faded symbol, and one that isn't first.
  row = each("YET", "0FF", "AC", "?NE", "17 ONE")
  typed = mistyped([
    ("[page 1]", "[ignore AC]\n[page 1]"),
    ("DEC  10", "DEC  0FF,AC,?NE,ONE"),
    ("23* 17", "23* 17\n  {row}"),
  ])

  expect report_on(typed).contains("The index has TEMP2 on line {row.words().last() else ""},")
}

test "an indented symbol that has an entry is a mistyped number" with scenarios {
  listing_text = """
    [page 1]
    0008  IO     HLT
    0009  TOTAL  BSS   1
    0010         ADD   TOTAL
    """
  typed = Typed {
    listing: usual_columns + listing_text,
    index: "[page 2]\nIO 8*\nTOTAL 9*\n      IO\n",
  }

  stdout = """
    1. The index is more likely wrong.
       Inspect:   index page 2, entry TOTAL, row 3 of the page (index:4)
                  |       IO
       Suggested: Read IO as 10.
       Why:       I looks like 1, and O looks like 0.
       Disagrees: The listing has TOTAL on line 0010, but the index doesn't.
                  The index has TOTAL on line IO, but the listing doesn't.

    Checked 3 lines against 2 index entries: 1 place to inspect.

    """
  expect_result(typed, CommandResult { exit_code: 1, stdout })
}

test "a skipped entry is the index's fault, even if it leaves out definitions" with scenarios {
  label = each("BIT", "DONE")
  listing_text = """
    [definitions unlisted]
    [page 1]
    0001  START  TRA   {label}
    0002  {label.pad_end(6)} TRA   START
    """
  stdout = """
    1. The index is more likely wrong.
       Inspect:   index page 2, entry START, row 1 of the page (index:2)
                  | START 2
       Why:       An entry may be missing near here. If the paper has none, [ignore] the name.
       Disagrees: The listing has {label} on line 0001, but the index doesn't.
       Or else:   listing page 1, line 0001, row 1 of the page (listing:4)
                  | 0001  START  TRA   {label}

    Checked 2 lines against 1 index entry: 1 place to inspect.

    """
  typed = Typed { listing: usual_columns + listing_text, index: "[page 2]\nSTART 2\n" }
  expect_result(typed, CommandResult { exit_code: 1, stdout })
}

const example_listing: [u8] = embed "../example/listing.txt"
const example_index: [u8] = embed "../example/index.txt"
const example_report: [u8] = embed "../example/report.txt"

test "the example gives the report that's kept beside it" with scenarios {
  files = [("example/listing.txt", example_listing), ("example/index.txt", example_index)]
  scenarios.run(main, autostart: false, files: files, () => {
    expect run_command("example/listing.txt example/index.txt")
      == CommandResult { exit_code: 1, stdout: example_report.utf8_lossy() }
  })
}

test "README.md's rounds of marking end with nothing to inspect" {
  var typed = Typed {
    listing: example_listing.utf8_lossy().replace("T0TAL", "TOTAL").replace("0070", "0010"),
    index: example_index.utf8_lossy(),
  }.with_marks(["21*  5"])

  expect reader.rows_to_inspect(report_on(typed)).map(spot => spot.row + 1) == [7, 20]

  typed = typed.with_marks(["ONE TO THE TOTAL", "BSS   50"])
  expect report_on(typed).contains("entry TOTAL, row 7 of the page (index:9)")

  expected = """
    Settled, because the paper is so:
       The listing has TABLE on lines 0005, 0021, but the index doesn't.
       The index has TA8LE on lines 21, 5, but the listing doesn't.

    Not checked, because listing page 3 is lost:
       MEAN: 14
       PRINT: 13

    Checked 16 lines against 7 index entries: nothing to inspect.

    """
  expect outcome_of(typed.with_marks(["6  8"])) == Outcome { report: expected, is_clean: true }
}

test "a form feed at the top of a page takes up no column" {
  expect outcome_of(mistyped([("START  11*", "\u{c}START  11*")])).is_clean
  expect outcome_of(mistyped([("0015", "\u{c}0015")])).is_clean
}

test "pages that each begin with a byte-order mark may be joined" with scenarios {
  typed = Typed {
    listing: "\u{feff}{usual_columns}[page 1]\n0001  START  HLT\n"
      + "\u{feff}[page 2]\n\u{feff}0002  TOTAL  TRA   START\n",
    index: "\u{feff}[page 8]\nSTART 1* 2\n\u{feff}[page 9]\nTOTAL 2*\n",
  }

  stdout = "Checked 2 lines against 2 index entries: no disagreements.\n"
  expect_result(typed, CommandResult { stdout })
}

test "a slip after a byte-order mark is reported on its own page" with scenarios {
  listing_text = """
    [columns number 33-36 label 1-6 operation 8-12 operand 14-30]
    [page 1]
    TOTAL  BSS   1                  0001
    \u{feff}[page 2]
           ADD   T0TAL              0002
    """
  stdout = """
    1. The listing is more likely wrong.
       Inspect:   listing page 2, line 0002, row 1 of the page (listing:5)
                  |        ADD   T0TAL              0002
       Suggested: Read T0TAL as TOTAL.
       Why:       0 looks like O.
                  TOTAL is on other lines of the listing.
                  T0TAL is an odd spelling for a symbol.
                  Changing the index instead would break references that now agree.
       Disagrees: The listing has T0TAL on line 0002, but the index doesn't.
                  The index has TOTAL on line 2, but the listing doesn't.

    Checked 2 lines against 1 index entry: 1 place to inspect.

    """
  typed = Typed { listing: listing_text, index: "[page 9]\nTOTAL 1* 2\n" }
  expect_result(typed, CommandResult { exit_code: 1, stdout })
}

test "an indented page break or lost page still counts" {
  expect report_on(mistyped([("[page 2]", "     [page 2]"), ("DIV  COUNT", "DIV  C0UNT")]))
    .contains("listing page 2, line 0016, row 2 of the page")
  expect outcome_of(Typed {}.without_page(2, "     [lost 2 15-18]")).is_clean
  expect outcome_of(mistyped([("[page 5]", " [page 5]")])).is_clean
}

test "a joint suggestion says where each of its words is" {
  text = report_on(mistyped([("COUNT  20*", "C0UNT  20*"), ("DIV  COUNT", "DIV  COUNY")]))
  expect text.starts_with("1. The listing and the index are both likely to be wrong.")
  expect text.contains("Read COUNY as COUNT (listing:10).\n")
  expect text.contains("Read C0UNT as COUNT (index:2).\n")
}

test "a suggestion says which of two equal numbers it's for" {
  text = report_on(mistyped([("13 15", "18 18")]))
  expect text.contains("Read the 1st 18 as 13") and text.contains("Read the 2nd 18 as 15")
  expect report_on(mistyped([("13 15", "18\n  18")])).contains("Read 18 as 13")

  typed = Typed { listing: wide_columns + "[page 1]\n0008  B", index: "[page 2]\nB B" }
  expect report_on(typed).contains("Read the 2nd B as 8.")
}

test "a suggestion says which of two equal words in a row it's for" {
  listing_text = """
    [definitions unlisted]
    [page 1]
    0001  LOOP1    TRA   LOOP1
    0002  LOOP2    TRA   LOOP1
       8           BSS   8
    0004           TRA   LOOP2
    """
  text =
    report_on(Typed { listing: wide_columns + listing_text, index: "[page 2]\nLOOP1 2\nLOOP2 1 4" })
  expect text.contains("Read the 2nd LOOP1 as LOOP2.") and text.contains("Read the 1st 8 as 0003.")

  typed = Typed {
    listing: wide_columns + "[skip 1]\n[page 1]\n0013  B",
    index: "[page 2]\nB 18 18",
  }

  expect report_on(typed).contains("Read the 2nd 18 as 13.")

  marked = Typed {
    listing: wide_columns + "[alphabet #A-Z0-9]\n[page 1]\n0013  B\n0014           TRA   B",
    index: "[page 2]\nB\t#18 18",
  }

  expect report_on(marked).contains("Read the 1st 18 as 13")
}

test "the report says why the other file is cleared" {
  expect report_on(mistyped([("0011 START", "0011 XTART")]))
    .contains("Changing the index instead would break the alphabetical order.")
  expect report_on(mistyped([("13 15", "18 15")]))
    .contains("Changing the listing instead would break the line numbering.")
}

test "a disagreement with no reading still has a page and a line" {
  expect report_on(mistyped([("0016        DIV  COUNT", "            DIV  COUNT")])) == """
    1. The listing is more likely wrong.
       Inspect:   listing page 2, line 0017, row 3 of the page (listing:11)
                  | 0017        STO  TEMP2
       Why:       A line may have been skipped, repeated or misnumbered here.
       Disagrees: Line 0017 follows line 0015.
                  The index has COUNT on line 16, but the listing doesn't.
       Or else:   listing page 2, line 0015, row 1 of the page (listing:9)
                  | 0015        CLA  TEMP1

    Checked 13 lines against 7 index entries: 1 place to inspect.
    Passed over 1 row with no line number.

    """
}

test "a control character in a file doesn't reach the terminal" {
  expect not report_on(mistyped([("12* 14", "12* 14\u{1b}[2J")])).contains("\u{1b}")
}

test "the largest numbers and columns don't overflow" {
  huge = "9223372036854775807"
  columns = "[columns number 1-20 label 22-25 operation 27-29 operand 31-{huge}]"
  listing_text =
    "{columns}\n[step {huge}]\n[page 1]\n{huge}  A\n{huge}0 A\n0\n[lost 2 {huge}-{huge}]"
  expect report_on(Typed { listing: listing_text, index: "[page 3]\nA 1 {huge}0" })
    .contains("to inspect")
}
