// Lines and entries that were left out, which no reading can mend.
import server/scenarios { CommandResult }
import ../samples { Typed, mistyped, usual_columns }
import ../tool { expect_result, report_on }

test "a disagreement with no reading still has a page and a line" {
  expect report_on(mistyped([("0016        DIV  COUNT", "            DIV  COUNT")])) == """
    1. The listing is more likely wrong.
       Inspect:   listing page 2, line 0017, row 3 of the page (listing:11)
                  | 0017        STO  TEMP2
       Why:       A line may have been skipped, repeated or misnumbered here.
       Disagrees: Line 0017 follows line 0015.
                  The index has COUNT on line 16, but the listing doesn't.
       Or else:   listing page 2, line 0015, row 1 of the page (listing:9)
                  | 0015        CLA  TEMP1

    Checked 13 lines against 7 index entries: 1 place to inspect.
    Passed over 1 row with no line number.

    """
}

test "a skipped entry is the index's fault, even if it leaves out definitions" with scenarios {
  label = each("BIT", "DONE")
  listing_text = """
    [definitions unlisted]
    [page 1]
    0001  START  TRA   {label}
    0002  {label.pad_end(6)} TRA   START
    """
  stdout = """
    1. The index is more likely wrong.
       Inspect:   index page 2, entry START, row 1 of the page (index:2)
                  | START 2
       Why:       An entry may be missing near here. If the paper has none, [ignore] the name.
       Disagrees: The listing has {label} on line 0001, but the index doesn't.
       Or else:   listing page 1, line 0001, row 1 of the page (listing:4)
                  | 0001  START  TRA   {label}

    Checked 2 lines against 1 index entry: 1 place to inspect.

    """
  typed = Typed { listing: usual_columns + listing_text, index: "[page 2]\nSTART 2\n" }
  expect_result(typed, CommandResult { exit_code: 1, stdout })
}

test "references past the last line mean that the listing may end early" with scenarios {
  listing_text = """
    [page 1]
    0001  START  CLA   COUNT
    0002         STO   TOTAL

    """
  typed = Typed {
    listing: usual_columns + listing_text,
    index: "[page 3]\nCOUNT 3* 1\nSTART 1*\nTOTAL 4* 2\n",
  }

  stdout = """
    1. The listing is more likely wrong.
       Inspect:   listing page 1, line 0002, row 2 of the page (listing:4)
                  | 0002         STO   TOTAL
       Why:       The index refers to later lines, so the listing's end may be missing.
       Disagrees: The index has COUNT on line 3, but the listing doesn't.
                  The index has TOTAL on line 4, but the listing doesn't.

    Checked 2 lines against 3 index entries: 1 place to inspect.

    """
  expect_result(typed, CommandResult { exit_code: 1, stdout })
}
