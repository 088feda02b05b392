// Lines that run on over several rows, and which of those rows a finding shows.
import server/scenarios { CommandResult }
import ../samples { Typed, usual_columns }
import ../tool { expect_result, report_on }

pub const continued_top = usual_columns + "[lines continued]\n[page 1]\n"

// These rows, and then lines 2 to 4. The index has all of their symbols on line 1.
pub fn with_call(rows: Str) -> Typed {
  Typed {
    listing: "{continued_top}{rows}\n"
      + "0002  ALPHA  BSS   1\n0003  BETA   BSS   1\n0004  COUNT  BSS   1\n",
    index: "[page 3]\nALPHA  2* 1\nBETA   3* 1\nCOUNT  4* 1\nSTART  1*\n",
  }
}

pub const three_rows = """
  0001  START  CALL  ALPHA,
                     BETA,
                     COUNT
  """

// The rows of the listing that the first finding shows, before "Or else:" and after it.
pub fn rows_shown(typed: Typed) -> Text {
  finding = report_on(typed).cut_text("\n\n").0
  finding.split_text("Or else:")
    .map(part => part.split_text("(listing:").list()[1..].map(rest => rest.cut(')').0).join(" "))
    .filter(rows => not rows.is_empty())
    .join(", or else ")
}

test "the symbols in a line's further rows are uses on that line" with scenarios {
  rows = """
    0001  START  CALL  ALPHA,
                       BETA,

    [note faint]
                       COUNT
    """
  stdout = "Checked 4 lines against 4 index entries: no disagreements.\n"
  expect_result(with_call(rows), CommandResult { stdout })
}

test "without the setting, a line's further rows are passed over" with scenarios {
  rows = """
    0001  START  CALL  ALPHA,
                       BETA,
                       COUNT
    """
  var typed = with_call(rows)
  typed.listing = typed.listing.replace("[lines continued]\n", "")
  stdout = """
    1. The listing is more likely wrong.
       Inspect:   listing page 1, line 0001, row 1 of the page (listing:3)
                  | 0001  START  CALL  ALPHA,
       Why:       A symbol may be missing here, or typed outside its columns or in a comment.
       Disagrees: The index has BETA on line 1, but the listing doesn't.
                  The index has COUNT on line 1, but the listing doesn't.
       Or else:   index page 3, entry BETA, row 2 of the page (index:3)
                  | BETA   3* 1
                  index page 3, entry COUNT, row 3 of the page (index:4)
                  | COUNT  4* 1

    Checked 4 lines against 4 index entries: 1 place to inspect.
    Passed over 2 rows with no line number.

    """
  expect_result(typed, CommandResult { exit_code: 1, stdout })
}

test "a slip is shown in its own row, on that row's page" with scenarios {
  rows = """
    0001  START  CALL  ALPHA,
                       BETA,
    [page 2]
                       C0UNT
    """
  stdout = """
    1. The listing is more likely wrong.
       Inspect:   listing page 2, line 0001, row 1 of the page (listing:7)
                  |                    C0UNT
       Suggested: Read C0UNT as COUNT.
       Why:       0 looks like O.
                  COUNT is on other lines of the listing.
                  C0UNT is an odd spelling for a symbol.
                  Changing the index instead would break references that now agree.
       Disagrees: The listing has C0UNT on line 0001, but the index doesn't.
                  The index has COUNT on line 1, but the listing doesn't.

    Checked 4 lines against 4 index entries: 1 place to inspect.

    """
  expect_result(with_call(rows), CommandResult { exit_code: 1, stdout })
}

test "a symbol that a continued line lacks is shown at its first row" with scenarios {
  rows = """
    0001  START  CALL  ALPHA,
                       BETA
    """
  stdout = """
    1. The listing is more likely wrong.
       Inspect:   listing page 1, line 0001, row 1 of the page (listing:4)
                  | 0001  START  CALL  ALPHA,
       Why:       A symbol may be missing here, or typed outside its columns or in a comment.
       Disagrees: The index has COUNT on line 1, but the listing doesn't.
       Or else:   index page 3, entry COUNT, row 3 of the page (index:4)
                  | COUNT  4* 1

    Checked 4 lines against 4 index entries: 1 place to inspect.

    """
  expect_result(with_call(rows), CommandResult { exit_code: 1, stdout })
}

test "a row that would continue anything but a numbered line is passed over" with scenarios {
  rows = """
                       PAYROLL
    0001  START  CALL  ALPHA,
                       BETA,COUNT
                 MAC   OTHER,
                       MORE
    """
  stdout = """
    Checked 4 lines against 4 index entries: no disagreements.
    Passed over 3 rows with no line number.

    """
  expect_result(with_call(rows), CommandResult { stdout })
}

test "a mark covers the rows of its line that come after it" with scenarios {
  rows = """
    0001  START  CALL  ALPHA,
                       BETA,
    [checked]
                       COUNT
    """
  var typed = with_call(rows)
  typed.index = typed.index.replace("4* 1", "4*\n[checked]")
  stdout = """
    Settled, because the paper is so:
       The listing has COUNT on line 0001, but the index doesn't.

    Checked 4 lines against 4 index entries: nothing to inspect.

    """
  expect_result(typed, CommandResult { stdout })
}

test "a continued line's number is shown at its first row" with scenarios {
  rows = """
    0001  START  BSS   1
    0002  ALPHA  BSS   1
    0003  BETA   BSS   1
    0004  COUNT  BSS   1
    0006         CALL  ALPHA,
                       BETA,COUNT
    0006         HLT
    """
  typed = Typed {
    listing: continued_top + rows,
    index: "[page 3]\nALPHA  2* 5\nBETA   3* 5\nCOUNT  4* 5\nSTART  1*\n",
  }

  stdout = """
    1. The listing is more likely wrong.
       Inspect:   listing page 1, line 0006, row 5 of the page (listing:8)
                  | 0006         CALL  ALPHA,
       Suggested: Read 0006 as 0005.
       Why:       6 looks like 5.
                  It restores the line numbering.
                  A slip in the index fits less well.
       Disagrees: Line 0006 follows line 0004.
                  The listing has ALPHA on line 0006, but the index doesn't.
                  The listing has BETA on line 0006, but the index doesn't.
                  The listing has COUNT on line 0006, but the index doesn't.
                  Line 0006 follows line 0006.
                  The index has ALPHA on line 5, but the listing doesn't.
                  The index has BETA on line 5, but the listing doesn't.
                  The index has COUNT on line 5, but the listing doesn't.
       Or else:   index page 3, entry ALPHA, row 1 of the page (index:2)
                  | ALPHA  2* 5

    Checked 6 lines against 4 index entries: 1 place to inspect.

    """
  expect_result(typed, CommandResult { exit_code: 1, stdout })
}

test "a use that moves to its line is shown in its own row" {
  var typed = with_call(three_rows)
  typed.index = typed.index.replace("4* 1", "4*\n[checked]")
  expect rows_shown(typed) == "6"

  // A line is one place, however many of its rows are shown.
  typed.index = typed.index.replace("2* 1", "2*\n[checked]")
  expect rows_shown(typed) == "4 6" and report_on(typed).ends_with(": 1 place to inspect.\n")
}

test "a use that moves to another line with its number has its own row under Or else" {
  var typed = with_call("0001         NOP\n{three_rows}")
  typed.index = typed.index.replace("4* 1", "4*\n[checked]")
  expect rows_shown(typed) == "4, or else 7"
}

test "a continuation row is shown without the spaces that fill it out" {
  expect report_on(with_call(three_rows.replace("COUNT", "C0UNT\u{a0}\u{a0}")))
    .contains(" C0UNT\n   Suggested:")
}
