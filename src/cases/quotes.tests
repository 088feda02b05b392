// Lone and paired quotes, in an operand and in its comment.
import server/scenarios { CommandResult }
import ../samples { Typed, wide_columns }
import ../tool { expect_result }

test "a length attribute's symbol is a use, and the comment after it isn't" with scenarios {
  listing_text = """
    [page 1]
    0001  START    LA    1,L'NAME          THE USER'S NAME
    0002           MVC   OUT(L'NAME),NAME  COPY IT
    0003  NAME     DS    8C
    0004  OUT      DS    8C
    """
  typed = Typed {
    listing: wide_columns + listing_text,
    index: "[page 2]\nNAME 3* 1 2\nOUT 4* 2\nSTART 1*\n",
  }

  stdout = "Checked 4 lines against 3 index entries: no disagreements.\n"
  expect_result(typed, CommandResult { stdout })
}

test "a character constant doesn't hide the symbol after it" with scenarios {
  listing_text = """
    [comment ;]
    [page 1]
    0001  START:   CMPB  #'A,CHAR          ; IS IT 'A'
    0002           MOV   #"AB,WORD         ; CHAR
    0003  CHAR:    .BYTE 0
    0004  WORD:    .WORD 0
    """
  typed = Typed {
    listing: wide_columns + listing_text,
    index: "[page 2]\nCHAR 3# 1\nSTART 1#\nWORD 4# 2\n",
  }

  stdout = "Checked 4 lines against 3 index entries: no disagreements.\n"
  expect_result(typed, CommandResult { stdout })
}

test "a lone quote doesn't pair with a string's or a comment's" with scenarios {
  listing_text = """
    [page 1]
    0001  START    CMP   #'A,NAME          IT'S,OUT OR A
    0002           MVC   0(L'OUT,1),=C'START NAME'  DON'T WAIT
    0003  NAME     DS    8C
    0004  OUT      DS    8C
    """
  typed = Typed {
    listing: wide_columns + listing_text,
    index: "[page 2]\nNAME 3* 1\nOUT 4* 2\nSTART 1*\n",
  }

  stdout = "Checked 4 lines against 3 index entries: no disagreements.\n"
  expect_result(typed, CommandResult { stdout })
}

test "paired quotes hide their text" with scenarios {
  listing_text = """
    [ignore A]
    [page 1]
    0001  START    DC    C'OUT OF IT',A(NAME)  IT'S OUT
    0002           DC    C'IT''S NAME',A(OUT)  THE USER'S NAME
    0003           DC    "DON'T NAME",OUT      START
    0004  NAME     DS    8C
    0005  OUT      DS    8C
    """
  typed = Typed {
    listing: wide_columns + listing_text,
    index: "[page 2]\nNAME 4* 1\nOUT 5* 2 3\nSTART 1*\n",
  }

  stdout = "Checked 5 lines against 3 index entries: no disagreements.\n"
  expect_result(typed, CommandResult { stdout })
}

test "a slip after a lone quote is read correctly" with scenarios {
  listing_text = """
    [page 1]
    0001  START    LA    1,L'NANE          THE USER'S NAME
    0002           MVC   OUT,NAME
    0003  NAME     DS    8C
    0004  OUT      DS    8C
    """
  typed = Typed {
    listing: wide_columns + listing_text,
    index: "[page 2]\nNAME 3* 1 2\nOUT 4* 2\nSTART 1*\n",
  }

  stdout = """
    1. The listing is more likely wrong.
       Inspect:   listing page 1, line 0001, row 1 of the page (listing:3)
                  | 0001  START    LA    1,L'NANE          THE USER'S NAME
       Suggested: Read NANE as NAME.
       Why:       N looks like M.
                  NAME is on other lines of the listing.
       Disagrees: The listing has NANE on line 0001, but the index doesn't.
                  The index has NAME on line 1, but the listing doesn't.

    Checked 4 lines against 3 index entries: 1 place to inspect.

    """
  expect_result(typed, CommandResult { exit_code: 1, stdout })
}

test "a comment after a lone quote doesn't bear out a reference" with scenarios {
  listing_text = """
    [page 1]
    0001  START    LA    1,L'OUT           USER'S,NAME
    0002           MVC   OUT,NAME
    0003  NAME     DS    8C
    0004  OUT      DS    8C
    """
  typed = Typed {
    listing: wide_columns + listing_text,
    index: "[page 2]\nNAME 3* 1 2\nOUT 4* 1 2\nSTART 1*\n",
  }

  stdout = """
    1. The listing is more likely wrong.
       Inspect:   listing page 1, line 0001, row 1 of the page (listing:3)
                  | 0001  START    LA    1,L'OUT           USER'S,NAME
       Why:       A symbol may be missing here, or typed outside its columns or in a comment.
       Disagrees: The index has NAME on line 1, but the listing doesn't.
       Or else:   index page 2, entry NAME, row 1 of the page (index:2)
                  | NAME 3* 1 2

    Checked 4 lines against 3 index entries: 1 place to inspect.

    """
  expect_result(typed, CommandResult { exit_code: 1, stdout })
}

test "a dropped closing quote points to its line" with scenarios {
  listing_text = """
    [page 1]
    0001  START    DC    C'HELLO THERE     IT'S,OUT
    0002           MVC   OUT,NAME
    0003  NAME     DS    8C
    0004  OUT      DS    8C
    """
  typed = Typed {
    listing: wide_columns + listing_text,
    index: "[page 2]\nNAME 3* 2\nOUT 4* 2\nSTART 1*\n",
  }

  stdout = """
    1. The listing is more likely wrong.
       Inspect:   listing page 1, line 0001, row 1 of the page (listing:3)
                  | 0001  START    DC    C'HELLO THERE     IT'S,OUT
       Why:       This word is on no other line, and has no entry in the index.
       Disagrees: The listing has HELLO on line 0001, but the index doesn't.
       Or else:   index page 2, entry NAME, row 1 of the page (index:2)
                  | NAME 3* 2

    Checked 4 lines against 3 index entries: 1 place to inspect.

    """
  expect_result(typed, CommandResult { exit_code: 1, stdout })
}
