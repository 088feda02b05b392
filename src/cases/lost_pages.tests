// Pages that are declared lost, and [lost] lines that the typed pages contradict.
import server/scenarios { CommandResult }
import ../samples { Typed, mistyped, usual_columns }
import ../tool { expect_refusal, expect_result }

test "references into a lost page are listed separately, and aren't a disagreement" with scenarios {
  stdout = """
    Not checked, because listing page 1 is lost:
       COUNT: 11
       LOOP: 12, 14
       START: 11
       TABLE: 12
       TEMP1: 13

    Checked 9 lines against 7 index entries: no disagreements.

    """
  expect_result(Typed {}.without_page(1, "[lost 1 10-14]"), CommandResult { stdout })
}

test "a lost range that's left open is refused if a line comes after it" with scenarios {
  listing_text = """
    [page 1]
    0001  START  TRA   LOOP
    [lost 2 2-]
    [page 3]
    0005  LOOP   TRA   START
    """
  typed = Typed {
    listing: usual_columns + listing_text,
    index: "[page 4]\nLOOP 5* 1 3\nSTART 1* 5\n",
  }

  expect_refusal(typed, "listing:4", "0005")
}

test "a lost range is refused if it takes in the three lines after it" with scenarios {
  listing_text = """
    [page 1]
    0001  START  TRA   LOOP
    [lost 2 2-40]
    [page 3]
    0005  LOOP   TRA   START
                 PAGE HEADING
    0006         TRA   LOOP
    0007         TRA   LOOP
    """
  index_text = "[page 4]\nLOOP 5* 1 3 6 7\nSTART 1* 5\n"
  expect_refusal(
    Typed { listing: usual_columns + listing_text, index: index_text },
    "listing:4",
    "0005",
  )
}

test "a lost range is refused if it takes in the three lines before it" with scenarios {
  listing_text = """
    [page 1]
    0010  START  TRA   LOOP
    0011         TRA   LOOP
    0012         TRA   LOOP
    [note torn off]
    [lost 2 3-15]
    [page 3]
    0016  LOOP   TRA   START
    """
  index_text = "[page 4]\nLOOP 16* 10 11 12\nSTART 10* 14 16\n"
  expect_refusal(
    Typed { listing: usual_columns + listing_text, index: index_text },
    "listing:7",
    "0012",
  )
}

test "two lines in a lost range may be mistyped, so they're only reported" with scenarios {
  listing_text = """
    [page 1]
    0001  START  TRA   LOOP
    [lost 2 2-6]
    [page 3]
    0005         NOP
    0006         NOP
    0007  LOOP   TRA   START
    """
  typed = Typed {
    listing: usual_columns + listing_text,
    index: "[page 4]\nLOOP 7* 1 3\nSTART 1* 7\n",
  }

  stdout = """
    1. The listing is more likely wrong.
       Inspect:   listing page 3, line 0005, row 1 of the page (listing:6)
                  | 0005         NOP
       Why:       A line may have been skipped, repeated or misnumbered here.
       Disagrees: Line 0005 follows line 6 (on lost page 2).
       Or else:   listing page 2, which is declared lost (listing:4)
                  | [lost 2 2-6]

    Not checked, because listing page 2 is lost:
       LOOP: 3

    Checked 4 lines against 2 index entries: 1 place to inspect.

    """
  expect_result(typed, CommandResult { exit_code: 1, stdout })
}

const five_symbols = usual_columns + """
  [page 1]
  0001  ALPHA  TRA   COUNT
  0002  COUNT  TRA   LOOP
  0003  LOOP   TRA   MEAN
  0004  MEAN   TRA   START
  0005  START  TRA   ALPHA

  """

test "a lost range of the index is refused if the typed entries contradict it" with scenarios {
  (rows, place, entry) = each(
    ("ALPHA 1* 5\n[lost 3 ALPHA-]\n[page 4]\n", "index:3", "START"),
    ("ALPHA 1*\n      5\n[lost 3 -LOOP]\n[page 4]\nLOOP 3* 2\nMEAN 4* 3\n", "index:4", "ALPHA"),
    ("ALPHA 1* 5\n[lost 3 ALPHA-TOOP]\n[page 4]\nLOOP 3*\n     2\nMEAN 4* 3\n", "index:3", "LOOP"),
  )

  expect_refusal(
    Typed { listing: five_symbols, index: "[page 2]\n{rows}START 5* 4\n" },
    place,
    entry,
  )
}

test "an end may be left open if no line or entry is beyond it" with scenarios {
  typed = Typed {
    listing: five_symbols + "[lost 2 6-]\n[page 3]\n             NO ERRORS\n",
    index: "[lost 4 -LOOP]\n[page 5]\nLOOP 3* 2 9\nMEAN 4* 3\n[lost 6 MEAN-]\n",
  }

  stdout = """
    Not checked, because index page 4 is lost:
       ALPHA: 0001, 0005
       COUNT: 0001, 0002

    Not checked, because index page 6 is lost:
       START: 0004, 0005

    Not checked, because listing page 2 is lost:
       LOOP: 9

    Checked 5 lines against 2 index entries: no disagreements.
    Passed over 1 row with no line number.

    """
  expect_result(typed, CommandResult { stdout })
}

test "a contradicted [lost] line of the listing is named ahead of an indented entry"
    with scenarios {
  typed = mistyped([("TEMP2  23*", " TEMP2  23*")]).without_page(2, "[lost 2 15-]")
  expect_refusal(typed, "listing:8", "0019")
}

test "a mistyped entry beside a lost page is pointed to, with no suggestion" with scenarios {
  listing_text = """
    [page 1]
    0001  COUNT  DEC   5
    0002  LOOP   CLA   COUNT
    0003  OUT    TRA   LOOP

    """
  typed = Typed {
    listing: usual_columns + listing_text,
    index: "[page 2]\nC0UNT 1* 2\n[lost 3 COUNT-OUT]\n[page 4]\nOUT 3*\n",
  }

  stdout = """
    1. The index is more likely wrong.
       Inspect:   index page 2, entry C0UNT, row 1 of the page (index:2)
                  | C0UNT 1* 2
       Why:       The listing has a similar symbol on its lines, in a lost page's range.
       Disagrees: The index has C0UNT on lines 1, 2, but the listing doesn't.
       Or else:   listing page 1, line 0001, row 1 of the page (listing:3)
                  | 0001  COUNT  DEC   5
                  listing page 1, line 0002, row 2 of the page (listing:4)
                  | 0002  LOOP   CLA   COUNT

    Not checked, because index page 3 is lost:
       COUNT: 0001, 0002
       LOOP: 0002, 0003

    Checked 3 lines against 2 index entries: 1 place to inspect.

    """
  expect_result(typed, CommandResult { exit_code: 1, stdout })
}
