// Indented rows of the index, which may be an entry with a blank before it.
import server/scenarios { CommandResult }
import ../samples { Typed, mistyped, usual_columns }
import ../tool { expect_result, report_on }

test "an entry that's indented is refused by its row" with scenarios {
  listing_text = """
    [page 1]
    0001  TABLE  ADD   TOTAL
    0002  TOTAL  ADD   TABLE
    0003         STO   TOTAL
    """
  typed = Typed {
    listing: usual_columns + listing_text,
    index: "[page 2]\nTABLE 1* 2\n TOTAL 2* 1 3\n",
  }

  stderr = "proofread: index:3: this row is indented, but it begins with the symbol TOTAL, "
    + "which has no entry. An entry starts at the margin\n"
  expect_result(typed, CommandResult { exit_code: 2, stderr })
}

test "an indented row is read as numbers unless it begins with a clear symbol of the listing" {
  // These are a comment's word, a constant, a register, a faded symbol, and one that isn't first.
  row = each("YET", "0FF", "AC", "?NE", "17 ONE")
  typed = mistyped([
    ("[page 1]", "[ignore AC]\n[page 1]"),
    ("DEC  10", "DEC  0FF,AC,?NE,ONE"),
    ("23* 17", "23* 17\n  {row}"),
  ])

  expect report_on(typed).contains("The index has TEMP2 on line {row.words().last() else ""},")
}

test "an indented symbol that has an entry is a mistyped number" with scenarios {
  listing_text = """
    [page 1]
    0008  IO     HLT
    0009  TOTAL  BSS   1
    0010         ADD   TOTAL
    """
  typed = Typed {
    listing: usual_columns + listing_text,
    index: "[page 2]\nIO 8*\nTOTAL 9*\n      IO\n",
  }

  stdout = """
    1. The index is more likely wrong.
       Inspect:   index page 2, entry TOTAL, row 3 of the page (index:4)
                  |       IO
       Suggested: Read IO as 10.
       Why:       I looks like 1, and O looks like 0.
       Disagrees: The listing has TOTAL on line 0010, but the index doesn't.
                  The index has TOTAL on line IO, but the listing doesn't.

    Checked 3 lines against 2 index entries: 1 place to inspect.

    """
  expect_result(typed, CommandResult { exit_code: 1, stdout })
}
