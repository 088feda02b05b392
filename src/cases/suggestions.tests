// How a suggestion is worded, and which file it blames.
import server/scenarios { CommandResult }
import ../samples { Typed, mistyped, usual_columns, wide_columns }
import ../tool { expect_result, report_on }

test "a joint suggestion says where each of its words is" {
  text = report_on(mistyped([("COUNT  20*", "C0UNT  20*"), ("DIV  COUNT", "DIV  COUNY")]))
  expect text.starts_with("1. The listing and the index are both likely to be wrong.")
  expect text.contains("Read COUNY as COUNT (listing:10).\n")
  expect text.contains("Read C0UNT as COUNT (index:2).\n")
}

test "a suggestion says which of two equal numbers it's for" {
  text = report_on(mistyped([("13 15", "18 18")]))
  expect text.contains("Read the 1st 18 as 13") and text.contains("Read the 2nd 18 as 15")
  expect report_on(mistyped([("13 15", "18\n  18")])).contains("Read 18 as 13")

  typed = Typed { listing: wide_columns + "[page 1]\n0008  B", index: "[page 2]\nB B" }
  expect report_on(typed).contains("Read the 2nd B as 8.")
}

test "a suggestion says which of two equal words in a row it's for" {
  listing_text = """
    [definitions unlisted]
    [page 1]
    0001  LOOP1    TRA   LOOP1
    0002  LOOP2    TRA   LOOP1
       8           BSS   8
    0004           TRA   LOOP2
    """
  text =
    report_on(Typed { listing: wide_columns + listing_text, index: "[page 2]\nLOOP1 2\nLOOP2 1 4" })
  expect text.contains("Read the 2nd LOOP1 as LOOP2.") and text.contains("Read the 1st 8 as 0003.")

  typed = Typed {
    listing: wide_columns + "[skip 1]\n[page 1]\n0013  B",
    index: "[page 2]\nB 18 18",
  }

  expect report_on(typed).contains("Read the 2nd 18 as 13.")

  marked = Typed {
    listing: wide_columns + "[alphabet #A-Z0-9]\n[page 1]\n0013  B\n0014           TRA   B",
    index: "[page 2]\nB\t#18 18",
  }

  expect report_on(marked).contains("Read the 1st 18 as 13")
}

test "the report says why the other file is cleared" {
  expect report_on(mistyped([("0011 START", "0011 XTART")]))
    .contains("Changing the index instead would break the alphabetical order.")
  expect report_on(mistyped([("13 15", "18 15")]))
    .contains("Changing the listing instead would break the line numbering.")
}

test "a tie between the files is said to be one, and both places are given" with scenarios {
  listing_text = """
    [page 1]
    0001  START  HLT

    """
  typed = Typed { listing: usual_columns + listing_text, index: "[page 2]\nSTARY 1*\n" }
  stdout = """
    1. The listing and the index are equally likely to be wrong.
       Inspect:   listing page 1, line 0001, row 1 of the page (listing:3)
                  | 0001  START  HLT
       Suggested: Read START as STARY.
       Why:       Just one character differs.
       Disagrees: The listing has START on line 0001, but the index doesn't.
                  The index has STARY on line 1, but the listing doesn't.
       Or else:   index page 2, entry STARY, row 1 of the page (index:2)
                  | STARY 1*

    Checked 1 line against 1 index entry: 1 place to inspect.

    """
  expect_result(typed, CommandResult { exit_code: 1, stdout })
}

test "readings in both files that only work together are one finding" with scenarios {
  listing_text = """
    [page 1]
    0001  COUNT  DEC   5
    0002         CLA   COUNT
    0003         DIV   COUNY
    0004         STO   COUNT

    """
  typed = Typed { listing: usual_columns + listing_text, index: "[page 2]\nC0UNT 1* 2 3 4\n" }
  stdout = """
    1. The listing and the index are both likely to be wrong.
       Inspect:   listing page 1, line 0003, row 3 of the page (listing:5)
                  | 0003         DIV   COUNY
                  index page 2, entry C0UNT, row 1 of the page (index:2)
                  | C0UNT 1* 2 3 4
       Suggested: Read COUNY as COUNT (listing:5).
                  Read C0UNT as COUNT (index:2).
       Why:       0 looks like O.
                  C0UNT is an odd spelling for a symbol.
                  A slip in the listing fits less well.
                  Just one character differs.
                  COUNT is on other lines of the listing.
       Disagrees: The listing has COUNT on lines 0001, 0002, 0004, but the index doesn't.
                  The listing has COUNY on line 0003, but the index doesn't.
                  The index has C0UNT on lines 1, 2, 3, 4, but the listing doesn't.
       Or else:   listing page 1, line 0001, row 1 of the page (listing:3)
                  | 0001  COUNT  DEC   5

    Checked 4 lines against 1 index entry: 1 place to inspect.

    """
  expect_result(typed, CommandResult { exit_code: 1, stdout })
}

test "two equal numbers in a row each get their own reading" with scenarios {
  listing_text = """
    [page 1]
    0012  TEMP   BSS   1
    0013         STO   TEMP
    0014         NOP
    0015         CLA   TEMP

    """
  typed = Typed { listing: usual_columns + listing_text, index: "[page 2]\nTEMP 12* 18 18\n" }
  stdout = """
    1. The index is more likely wrong.
       Inspect:   index page 2, entry TEMP, row 1 of the page (index:2)
                  | TEMP 12* 18 18
       Suggested: Read the 1st 18 as 13 (index:2).
                  Read the 2nd 18 as 15 (index:2).
       Why:       8 looks like 3.
                  Changing the listing instead would break the line numbering.
                  Just one character differs.
       Disagrees: The listing has TEMP on lines 0013, 0015, but the index doesn't.
                  The index has TEMP on lines 18, 18, but the listing doesn't.

    Checked 4 lines against 1 index entry: 1 place to inspect.

    """
  expect_result(typed, CommandResult { exit_code: 1, stdout })
}
