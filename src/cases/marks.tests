// Places that are marked as checked: what is settled, and where the rest moves.
import server/scenarios { CommandResult }
import ../samples { Typed, mistyped, usual_columns }
import ../tool { expect_result, report_on }

test "a mark below a page break is refused" with scenarios {
  typed = Typed {
    listing: usual_columns + "[page 1]\n0001  START  CLA   COUNT\n0002  COUNT  DEC   5\n",
    index: "[page 2]\nCOUNT   2*  1\n[page 3]\n[checked]\nSTART   1*\n",
  }

  stderr = "proofread: index:4: a [checked] mark has to be below a row of an entry\n"
  expect_result(typed, CommandResult { exit_code: 2, stderr })
}

const six_lines = usual_columns + """
  [page 1]
  0001  START  CLA   COUNT
  0002  LOOP   ADD   TOTAL
  0003         STO   TOTAL
  0004         TRA   LOOP
  0005  COUNT  DEC   5
  0006  TOTAL  BSS   1

  """

test "if the likelier reading would change a checked line, the other is suggested" with scenarios {
  typed = Typed {
    listing: six_lines.replace("START  CLA   COUNT", "STARK  CLA   COUNT\n[checked]"),
    index: "[page 2]\nCOUNT   5*  1\nLOOP    2*  4\n[checked]\nSTART   1*\nTOTAL   6*  2  3\n",
  }

  stdout = """
    1. The index is more likely wrong.
       Inspect:   index page 2, entry START, row 3 of the page (index:5)
                  | START   1*
       Suggested: Read START as STARK.
       Why:       Just one character differs.
       Disagrees: The listing has STARK on line 0001, but the index doesn't.
                  The index has START on line 1, but the listing doesn't.

    Checked 6 lines against 4 index entries: 1 place to inspect.

    """
  expect_result(typed, CommandResult { exit_code: 1, stdout })
}

test "disagreements whose places are all checked are settled, and exit with 0" with scenarios {
  listing_text = six_lines
    .replace(
      "STO   TOTAL",
      "STO   TOTAL\n[note clear print]\n\n[checked JM 9 Jan]\n[checked again]",
    )
    .replace("TRA   LOOP", "TRA   LOOP\n      [checked]")
  index_text = """
    [page 2]
    COUNT   5*  1
    [checked]
            4
    LOOP    2*  4
    START   1*
    TOTAL   6*
            2
    [checked]

    """
  stdout = """
    Settled, because the paper is so:
       The listing has TOTAL on line 0003, but the index doesn't.
       The index has COUNT on line 4, but the listing doesn't.

    Checked 6 lines against 4 index entries: nothing to inspect.

    """
  expect_result(Typed { listing: listing_text, index: index_text }, CommandResult { stdout })
}

test "what's settled comes between the findings and the lost pages" with scenarios {
  listing_text = """
    [page 1]
    0001  START  CLA   COUNT
    0002  LOOP   ADD   TOTAL
    [checked]
    0004         TRA   LOOP
    [checked]
    0005         STO   T0TAL
    [lost 2 6-7]
    [page 3]
    0008  COUNT  DEC   5
    0009  TOTAL  BSS   1

    """
  typed = Typed {
    listing: usual_columns + listing_text,
    index: "[page 4]\nCOUNT   8*  1  7\n[checked]\nLOOP    2*  4\nSTART   1*\nTOTAL   9*  2  5\n",
  }

  stdout = """
    1. The listing is more likely wrong.
       Inspect:   listing page 1, line 0005, row 4 of the page (listing:8)
                  | 0005         STO   T0TAL
       Suggested: Read T0TAL as TOTAL.
       Why:       0 looks like O.
                  TOTAL is on other lines of the listing.
                  T0TAL is an odd spelling for a symbol.
       Disagrees: The listing has T0TAL on line 0005, but the index doesn't.
                  The index has TOTAL on line 5, but the listing doesn't.

    Settled, because the paper is so:
       Line 0004 follows line 0002.

    Not checked, because listing page 2 is lost:
       COUNT: 7

    Checked 6 lines against 4 index entries: 1 place to inspect.

    """
  expect_result(typed, CommandResult { exit_code: 1, stdout })
}

test "a disagreement moves from a checked entry to its line" with scenarios {
  typed = Typed {
    listing: six_lines,
    index: "[page 2]\nCOUNT   5*  1\nLOOP    2*  4\nSTART   1*\nTOTAL   6*  2\n[checked]\n",
  }

  stdout = """
    1. The listing is more likely wrong.
       Inspect:   listing page 1, line 0003, row 3 of the page (listing:5)
                  | 0003         STO   TOTAL
       Why:       The likelier place is already checked.
       Disagrees: The listing has TOTAL on line 0003, but the index doesn't.

    Checked 6 lines against 4 index entries: 1 place to inspect.

    """
  expect_result(typed, CommandResult { exit_code: 1, stdout })
}

test "a use with no entry moves from its checked line to the nearest entries" with scenarios {
  typed = Typed {
    listing: six_lines.replace("STO   TOTAL", "TSX   PRINT\n[checked]"),
    index: "[page 2]\nCOUNT   5*  1\nLOOP    2*  4\nSTART   1*\nTOTAL   6*  2\n",
  }

  stdout = """
    1. The index is more likely wrong.
       Inspect:   index page 2, entry LOOP, row 2 of the page (index:3)
                  | LOOP    2*  4
       Why:       The likelier place is already checked.
       Disagrees: The listing has PRINT on line 0003, but the index doesn't.
       Or else:   index page 2, entry START, row 3 of the page (index:4)
                  | START   1*

    Checked 6 lines against 4 index entries: 1 place to inspect.

    """
  expect_result(typed, CommandResult { exit_code: 1, stdout })
}

test "an unchecked place keeps its finding, and a checked one isn't offered too" with scenarios {
  listing_text = """
    [step any]
    [page 1]
    0010  START  CLA   COUNT
    0020  LOOP   ADD   TOTAL
    [checked]
    0040         TRA   LOOP
    0050  COUNT  DEC   5
    0060  TOTAL  BSS   1

    """
  index_text = """
    [page 2]
    COUNT   50*  10
    LOOP    20*  40
    START   10*
    TOTAL   60*  20  30
    [checked]

    """
  stdout = """
    1. The listing is more likely wrong.
       Inspect:   listing page 1, line 0040, row 3 of the page (listing:7)
                  | 0040         TRA   LOOP
       Why:       The index refers to lines that would be here, so they may have been skipped.
       Disagrees: The index has TOTAL on line 30, but the listing doesn't.

    Checked 5 lines against 4 index entries: 1 place to inspect.

    """
  typed = Typed { listing: usual_columns + listing_text, index: index_text }
  expect_result(typed, CommandResult { exit_code: 1, stdout })
}

test "a break moves from a checked line to the [lost] line beside it" with scenarios {
  listing_text = """
    [page 1]
    0001  START  CLA   COUNT
    0002  LOOP   ADD   TOTAL
    0003         TRA   LOOP
    [checked]
    [lost 2 5-7]
    [page 3]
    0008  COUNT  DEC   5
    0009  TOTAL  BSS   1

    """
  typed = Typed {
    listing: usual_columns + listing_text,
    index: "[page 4]\nCOUNT   8*  1\nLOOP    2*  3\nSTART   1*\nTOTAL   9*  2\n",
  }

  stdout = """
    1. The listing is more likely wrong.
       Inspect:   listing page 2, which is declared lost (listing:7)
                  | [lost 2 5-7]
       Why:       The likelier place is already checked.
       Disagrees: Line 5 (on lost page 2) follows line 0003.

    Checked 5 lines against 4 index entries: 1 place to inspect.

    """
  expect_result(typed, CommandResult { exit_code: 1, stdout })
}

test "a checked line in a lost range doesn't get the index blamed for its reference"
    with scenarios {
  listing_text = """
    [page 1]
    0001  START  TRA   LOOP
    [lost 2 2-5]
    [page 3]
    0005  LOOP   NOP
    [checked]
    """
  typed = Typed { listing: usual_columns + listing_text, index: "[page 4]\nLOOP 5* 1\nSTART 1*\n" }
  stdout = """
    1. The listing is more likely wrong.
       Inspect:   listing page 2, which is declared lost (listing:4)
                  | [lost 2 2-5]
       Why:       The likelier place is already checked.
       Disagrees: Line 0005 follows line 5 (on lost page 2).
                  The listing has LOOP on line 0005, but the index doesn't.
       Or else:   index page 4, entry LOOP, row 1 of the page (index:2)
                  | LOOP 5* 1

    Not checked, because listing page 2 is lost:
       LOOP: 5

    Checked 2 lines against 2 index entries: 1 place to inspect.

    """
  expect_result(typed, CommandResult { exit_code: 1, stdout })
}

test "a reading of a checked entry isn't even a reason" {
  text =
    report_on(mistyped([("0011 START", "0011 XTART"), ("START  11*", "START  11*\n[checked]")]))
  expect text.contains("Read XTART as START.") and not text.contains("Changing the index")
}

test "a settled disagreement is in no finding, even if its reading would mend it" {
  text =
    report_on(mistyped([("START  11", "XTART  11")]).with_marks(["COUNT,1", "19* 18", "21* 12"]))
  sentence = "The listing has START on line 0011, but the index doesn't."
  expect text.contains("Read XTART as START.") and text.count(sentence) == 1
  expect text.contains("Settled, because the paper is so:\n   {sentence}\n\n")
}
