// Form feeds, byte-order marks, and indenting the typist's own lines.
import server/scenarios { CommandResult }
import ../samples { Typed, mistyped, usual_columns }
import ../tool { expect_result, outcome_of, report_on }

test "a form feed at the top of a page takes up no column" {
  expect outcome_of(mistyped([("START  11*", "\u{c}START  11*")])).is_clean
  expect outcome_of(mistyped([("0015", "\u{c}0015")])).is_clean
}

test "pages that each begin with a byte-order mark may be joined" with scenarios {
  typed = Typed {
    listing: "\u{feff}{usual_columns}[page 1]\n0001  START  HLT\n"
      + "\u{feff}[page 2]\n\u{feff}0002  TOTAL  TRA   START\n",
    index: "\u{feff}[page 8]\nSTART 1* 2\n\u{feff}[page 9]\nTOTAL 2*\n",
  }

  stdout = "Checked 2 lines against 2 index entries: no disagreements.\n"
  expect_result(typed, CommandResult { stdout })
}

test "a slip after a byte-order mark is reported on its own page" with scenarios {
  listing_text = """
    [columns number 33-36 label 1-6 operation 8-12 operand 14-30]
    [page 1]
    TOTAL  BSS   1                  0001
    \u{feff}[page 2]
           ADD   T0TAL              0002
    """
  stdout = """
    1. The listing is more likely wrong.
       Inspect:   listing page 2, line 0002, row 1 of the page (listing:5)
                  |        ADD   T0TAL              0002
       Suggested: Read T0TAL as TOTAL.
       Why:       0 looks like O.
                  TOTAL is on other lines of the listing.
                  T0TAL is an odd spelling for a symbol.
                  Changing the index instead would break references that now agree.
       Disagrees: The listing has T0TAL on line 0002, but the index doesn't.
                  The index has TOTAL on line 2, but the listing doesn't.

    Checked 2 lines against 1 index entry: 1 place to inspect.

    """
  typed = Typed { listing: listing_text, index: "[page 9]\nTOTAL 1* 2\n" }
  expect_result(typed, CommandResult { exit_code: 1, stdout })
}

test "an indented page break or lost page still counts" {
  expect report_on(mistyped([("[page 2]", "     [page 2]"), ("DIV  COUNT", "DIV  C0UNT")]))
    .contains("listing page 2, line 0016, row 2 of the page")
  expect outcome_of(Typed {}.without_page(2, "     [lost 2 15-18]")).is_clean
  expect outcome_of(mistyped([("[page 5]", " [page 5]")])).is_clean
}
