// How a suggestion is worded, and which file it blames.
import ../samples { Typed, mistyped, wide_columns }
import ../tool { report_on }

test "a joint suggestion says where each of its words is" {
  text = report_on(mistyped([("COUNT  20*", "C0UNT  20*"), ("DIV  COUNT", "DIV  COUNY")]))
  expect text.starts_with("1. The listing and the index are both likely to be wrong.")
  expect text.contains("Read COUNY as COUNT (listing:10).\n")
  expect text.contains("Read C0UNT as COUNT (index:2).\n")
}

test "a suggestion says which of two equal numbers it's for" {
  text = report_on(mistyped([("13 15", "18 18")]))
  expect text.contains("Read the 1st 18 as 13") and text.contains("Read the 2nd 18 as 15")
  expect report_on(mistyped([("13 15", "18\n  18")])).contains("Read 18 as 13")

  typed = Typed { listing: wide_columns + "[page 1]\n0008  B", index: "[page 2]\nB B" }
  expect report_on(typed).contains("Read the 2nd B as 8.")
}

test "a suggestion says which of two equal words in a row it's for" {
  listing_text = """
    [definitions unlisted]
    [page 1]
    0001  LOOP1    TRA   LOOP1
    0002  LOOP2    TRA   LOOP1
       8           BSS   8
    0004           TRA   LOOP2
    """
  text =
    report_on(Typed { listing: wide_columns + listing_text, index: "[page 2]\nLOOP1 2\nLOOP2 1 4" })
  expect text.contains("Read the 2nd LOOP1 as LOOP2.") and text.contains("Read the 1st 8 as 0003.")

  typed = Typed {
    listing: wide_columns + "[skip 1]\n[page 1]\n0013  B",
    index: "[page 2]\nB 18 18",
  }

  expect report_on(typed).contains("Read the 2nd 18 as 13.")

  marked = Typed {
    listing: wide_columns + "[alphabet #A-Z0-9]\n[page 1]\n0013  B\n0014           TRA   B",
    index: "[page 2]\nB\t#18 18",
  }

  expect report_on(marked).contains("Read the 1st 18 as 13")
}

test "the report says why the other file is cleared" {
  expect report_on(mistyped([("0011 START", "0011 XTART")]))
    .contains("Changing the index instead would break the alphabetical order.")
  expect report_on(mistyped([("13 15", "18 15")]))
    .contains("Changing the listing instead would break the line numbering.")
}
