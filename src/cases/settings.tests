// Settings in combination. Each has its own tests in the module that obeys it.
import server/scenarios { CommandResult }
import ../samples { Typed, usual_columns }
import ../tool { expect_result }

test "nine settings work together" with scenarios {
  listing_text = """
    [step 10]
    [alphabet $A-Z0-9]
    [definitions first]
    [skip 1]
    [comment ;]
    [operands spaced]
    [prose TTL]
    [ignore AC]
    [constants digits-only]
    [page 1]
    0010         TTL   ADD TO TA
    0020  $GO    MOV   AC, TA + T1 ; NOT 1ST
    0030  1ST    JMP   $GO
    0040  TA     WORD  1ST
    0050  T1     WORD  10

    """
  typed = Typed {
    listing: usual_columns + listing_text,
    index: "[page 2]\n$GO 0100 20 30\nTA  0102 40 20\nT1  0103 50 20\n1ST 0101 30 40\n",
  }

  stdout = """
    Checked 5 lines against 4 index entries: no disagreements.

    """
  expect_result(typed, CommandResult { stdout })
}
