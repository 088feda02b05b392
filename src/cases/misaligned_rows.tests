// Rows whose number or words run outside their columns.
import server/scenarios { CommandResult }
import ../samples { Typed, usual_columns }
import ../tool { expect_result, report_on }
import ./continued_lines { rows_shown, three_rows, with_call }

test "a word that runs outside its columns is shown in its own row" {
  typed = with_call(three_rows.replace(" BETA", "BETA"))
  expect rows_shown(typed) == "5" and report_on(typed).contains("runs outside its columns")
  expect rows_shown(with_call(three_rows.replace(" BETA", "BETA").replace(" COUNT", "COUNT")))
    == "5 6"

  // Here what's read of it is set aside.
  lost = Typed { ..typed, index: typed.index.replace("START", "[lost 3 COUNT-START]\nSTART") }
  expect report_on(lost).contains("   ETA: 0001\n") and rows_shown(lost) == "5"
}

test "a misaligned row doesn't hide a slip in another row of its line" {
  rows = three_rows.replace(" BETA", "BETA")
  expect rows_shown(with_call(rows.replace("COUNT", "C0UNT"))) == "5 6"
  expect rows_shown(with_call(rows.replace("0001", "0007"))).starts_with("4 5")
}

test "a line's rows are shown in their order, whichever of them is misaligned" {
  rows = three_rows.replace("BETA", "BEIA").replace(" COUNT", "COUNT")
  expect rows_shown(with_call(rows)) == "5 6"
}

test "a misaligned row gets no reading, and is given as the reason" with scenarios {
  listing_text = """
    [lines continued]
    [page 1]
    0001  START  CALL  ALPHA,
                      BETA,
                       COUNT
    0002  ALPHA  BSS   1
    0003  BETA   BSS   1
    0004  COUNT  BSS   1

    """
  typed = Typed {
    listing: usual_columns + listing_text,
    index: "[page 2]\nALPHA 2* 1\nBETA 3* 1\nCOUNT 4* 1\nSTART 1*\n",
  }

  stdout = """
    1. The listing is more likely wrong.
       Inspect:   listing page 1, line 0001, row 2 of the page (listing:5)
                  |                   BETA,
       Why:       A word or the number runs outside its columns, so only a part of it was read.
       Disagrees: The listing has ETA on line 0001, but the index doesn't.
                  The index has BETA on line 1, but the listing doesn't.
       Or else:   index page 2, entry BETA, row 2 of the page (index:3)
                  | BETA 3* 1

    Checked 4 lines against 4 index entries: 1 place to inspect.

    """
  expect_result(typed, CommandResult { exit_code: 1, stdout })
}
