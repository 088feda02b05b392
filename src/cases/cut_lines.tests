// Lines that may have gone on into a lost page.
import server/scenarios { CommandResult }
import ../samples { Typed, usual_columns }
import ../tool { expect_result }
import ./continued_lines { continued_top }

// These rows end page 1, and the lines from `first_lost` to 5 are lost.
fn with_lost_rest(rows: Str, first_lost: Int, entries: Str) -> Typed {
  Typed {
    listing: "{continued_top}{rows}\n[lost 2 {first_lost}-5]\n[page 3]\n0006  TOTAL  BSS   1\n",
    index: "[page 4]\n{entries}\n",
  }
}

test "a symbol that a line lacks is set aside if the line may have gone on" with scenarios {
  stdout = """
    Not checked, because listing page 2 is lost:
       TOTAL: 1

    Checked 2 lines against 2 index entries: no disagreements.

    """
  typed = with_lost_rest("0001  ONE    ADD   ONE,", 2, "ONE 1* 1\nTOTAL 6* 1")
  expect_result(typed, CommandResult { stdout })
}

test "only the last line above a lost page may have gone on" with scenarios {
  rows = """
    0001  ONE    HLT
    0002         ADD   ONE,
                       ONE,
    [note the next page is torn off]
    """
  stdout = """
    1. The listing is more likely wrong.
       Inspect:   listing page 1, line 0001, row 1 of the page (listing:4)
                  | 0001  ONE    HLT
       Why:       A symbol may be missing here, or typed outside its columns or in a comment.
       Disagrees: The index has TOTAL on line 1, but the listing doesn't.
       Or else:   index page 4, entry TOTAL, row 2 of the page (index:3)
                  | TOTAL 6* 1 2 4

    Not checked, because listing page 2 is lost:
       TOTAL: 2, 4

    Checked 3 lines against 2 index entries: 1 place to inspect.

    """
  typed = with_lost_rest(rows, 3, "ONE 1* 2\nTOTAL 6* 1 2 4")
  expect_result(typed, CommandResult { exit_code: 1, stdout })
}

test "a word that the index lacks is reported, even if its line may have gone on" with scenarios {
  stdout = """
    1. The index is more likely wrong.
       Inspect:   index page 4, entry TOTAL, row 2 of the page (index:3)
                  | TOTAL 6*
       Why:       A number may have been left out of this entry.
       Disagrees: The listing has TOTAL on line 0001, but the index doesn't.
       Or else:   listing page 1, line 0001, row 1 of the page (listing:4)
                  | 0001  ONE    ADD   TOTAL,

    Checked 2 lines against 2 index entries: 1 place to inspect.

    """
  typed = with_lost_rest("0001  ONE    ADD   TOTAL,", 2, "ONE 1*\nTOTAL 6*")
  expect_result(typed, CommandResult { exit_code: 1, stdout })
}

test "a reading is withheld if it would bring back a reference that then disagrees" with scenarios {
  listing_text = """
    [lines continued]
    [page 1]
    0017  ONE    ADD   TOTAL
    0018         ADD   TOTAL
    0079         ADD   ONE,
    [lost 2 20-25]
    [page 3]
    0026  TOTAL  BSS   1

    """
  typed = Typed {
    listing: usual_columns + listing_text,
    index: "[page 4]\nONE 17* 19\nTOTAL 26* 17 18 79\n",
  }

  stdout = """
    1. The listing is more likely wrong.
       Inspect:   listing page 1, line 0079, row 3 of the page (listing:6)
                  | 0079         ADD   ONE,
       Why:       It looks mistyped, but its likeliest reading would create another disagreement.
       Disagrees: Line 0079 follows line 0018.
                  The listing has ONE on line 0079, but the index doesn't.
                  Line 20 (on lost page 2) follows line 0079.
                  The index has ONE on line 19, but the listing doesn't.
       Or else:   index page 4, entry ONE, row 1 of the page (index:2)
                  | ONE 17* 19

    Not checked, because listing page 2 is lost:
       TOTAL: 79

    Checked 4 lines against 2 index entries: 1 place to inspect.

    """
  expect_result(typed, CommandResult { exit_code: 1, stdout })
}
